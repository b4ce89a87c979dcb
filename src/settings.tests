const ready = "G21\nT1 M6\nG0 X10 Y20 Z5 F100 S900 M3"

// Fails if the last line, or any other, is refused.
fn run(lines: Str) -> Settings {
  var settings = Settings {}
  for line in lines.lines() {
    block = gcode.parse(line)
    settings.check(block)
    settings = settings.after(block)
  }

  settings
}

fn position_after(lines: Str) -> Text {
  settings = run("{ready}\n{lines}")
  [settings.x, settings.y, settings.z]
    .map(axis => if axis is some(at) { at.text().without_trailing_zeros() } else { "?" })
    .join(" ")
}

test "a setting stays in force until a line changes it" {
  expect run("G20 G56\nT3 M6\nT4\nS800 M4 M8\nG0 X1 Y2\nG43 H3 Z0.5\nG1 Z-0.1 F12.5\nG91\nX0.25")
    == Settings {
      units: :inches,
      distance: :incremental,
      work_offset: :g56,
      length_offset: 3,
      motion: :straight,
      feed: 12.5,
      speed: 800,
      spindle: :backward,
      coolant: :on,
      tool: 3,
      next_tool: 4,
      x: 1.25,
      y: 2,
      z: -0.1,
    }
}

test "the position is followed exactly, and forgotten when it can't be known" {
  for (lines, position) in [
    ("X1", "1 20 5"),
    ("G91 X0.1\nX0.2 Z-6\nG90 Y0", "10.3 0 -1"),
    ("G2 X20 I5\nX10 R5", "10 20 5"),
    ("G3 J5", "10 20 5"),
    ("G21 G54 G49 T2", "10 20 5"),
    ("G91 G28 Z0", "10 20 ?"),
    ("G91 G28 X0 Y0", "? ? 5"),
    ("G43 H1", "10 20 ?"),
    ("G43 H1 Z9\nG43 H1", "10 20 9"),
    ("G43 H1 Z9\nG49", "10 20 ?"),
    ("G55 X1", "1 ? ?"),
    ("G20", "? ? ?"),
    ("M6", "? ? ?"),
  ] {
    expect position_after(lines) == position
  }
}

test "a tool change stops the spindle, and a change of units drops the feed rate" {
  expect run("{ready}\nT2 M6")
    is Settings { tool: some(2), spindle: some(:stopped), speed: 900, .. }
  expect run("{ready}\nG20").feed == 0
  expect run("{ready}\nF4 G20").feed == 4
}

test "a program begins in G98, and G99 stays until G98" {
  expect run(ready).retract == :to_start
  expect run("G99\n{ready}\nG80 T2 M6").retract == :to_r
  expect run("G99\nG98").retract == :to_start
}

test "a dwell changes nothing, whatever is in force" {
  before = each("", "{ready}\nG91", "{ready}\nG2 X20 I5", "{ready}\nG55")
  dwell = each("G4 P0", "N7 G4 P99999", "G4 X0", "G4 X0.5")
  expect run("{before}\n{dwell}") == run(before)
}

test "a dwell has one time, and no other word but N" {
  words = each("", "X-1", "P5 X1", "P5 Y1", "X1 Z1", "P5 G0", "X1 G80", "P5 F9", "P5 M30")
  expect run("{ready}\nG4 {words}") fails Mistake(:unclear_dwell)
}

test "a line is refused if a restart couldn't be sure to repeat it" {
  for (lines, mistake) in [
    ("G0 X1", Mistake.no_units),
    ("F100", :no_units),
    ("G21 G0 X1", :no_tool),
    ("M6", :no_next_tool),
    ("M3", :no_speed),
    ("{ready}\nS0", :no_speed),
    ("{ready}\nG43 Z1", :offset_without_slot),
    ("{ready}\nG49 H1", :offset_without_slot),
    ("{ready}\nG1 X1 R1", :stray_arc_word),
    ("{ready}\nX1 P5", :stray_cycle_word),
    ("{ready}\nG2 X1", :arc_without_center),
    ("{ready}\nG2 X1 I1 R1", :arc_without_center),
    ("{ready}\nG28 Z0", :indirect_home),
    ("{ready}\nG91 G28", :indirect_home),
    ("{ready}\nG91 G28 Z1", :indirect_home),
    ("{ready}\nM6 Z9", :change_while_moving),
    ("{ready}\nG1 X1 F0", :no_feed),
    ("{ready}\nG55 G1 X1 Y1 Z1", :unknown_start),
    ("{ready}\nG91 G28 Z0\nZ-1", :lost_position),
    ("{ready}\nG91 X9990", :lost_position),
  ] {
    expect run(lines) fails Mistake(found) and found == mistake
  }
}

// ## Cycles

// The tool is at X10 Y20 Z5, the starting height.
const pecking = "{ready}\nG83 Z-8 R2 Q3"

test "a hole leaves the tool at the starting height under G98, and at R under G99" {
  for (lines, position) in [
    ("G81 X1 Z-8 R2", "1 20 5"),
    ("G99 G85 Z-8 R2", "10 20 2"),
    ("G99 G81 Z-8 R2\nG98", "10 20 2"),
    ("G99 G81 Z-8 R2\nG98 Y1", "10 1 5"),
    ("G99 G81 Z-8 R2\nX1 R3\nG91 X1", "2 20 3"),
    ("G81 Z-8 R2\nG99 M8\nG4 X1", "10 20 5"),
    ("G99 G81 Z-8 R2\nG98 G73 Z-8 R4 Q1", "10 20 5"),
    ("G99 G81 Z-8 R2\nG80\nG98 G81 Z-8 R1", "10 20 2"),
    ("G99 G81 Z-8 R2\nG0 Z9\nG81 Z-8 R1", "10 20 1"),
  ] {
    expect position_after(lines) == position
  }
}

test "L repeats a step and its hole, and L0 moves across and leaves the tool's height" {
  for (lines, position) in [
    ("G91 X1 Y-2 L3", "13 14 5"),
    ("G91 X1 L3\nX1", "14 20 5"),
    ("G91 G99 X0.0001 L9999", "10.9999 20 2"),
    ("G99 X1 L1", "1 20 2"),
    ("G99 X1 L0", "1 20 5"),
    ("G91 G99 X1 L0", "11 20 5"),
    ("G99 X1\nG98 X2 R4 L0", "2 20 2"),
    ("G99 X1 R4 L0\nX2", "2 20 4"),
    ("G99 G81 Z-1 R1 L0", "10 20 5"),
  ] {
    expect position_after("G81 Z-8 R2\n{lines}") == position
  }
}

test "a cycle's values stay until a line changes them, and a dwell leaves its P alone" {
  expect run("{pecking}\nX1 Z-9\nX2 R1\nG91 X1 Q0.5\nX1").cycle
    == Cycle { kind: :peck, start: 5, bottom: -9, r: 1, dwell: none, peck: 0.5 }
  expect run("{pecking}\nG82 Z-1 R5 P0\nX1 P200\nG4 P500").cycle
    == Cycle { kind: :drill_and_dwell, start: 5, bottom: -1, r: 5, dwell: 200, peck: none }
}

test "a cycle ends before the rest of its line, and G80 brings back the earlier move" {
  expect run("{ready}\nG1\nG81 Z-8 R2\nG80 Z-1") == run("{ready}\nG1 Z-1")
  expect run("{ready}\nG2\nG81 Z-8 R2\nG80 X20 R5") == run("{ready}\nG2 X20 R5")
  line = each("G80 T2 M6", "G80 G91 G28 Z0", "G0 G55 X1", "G1 Z-1", "G2 X20 I5", "G3 X20 R5")
  expect run("{pecking}\n{line}") == run("{ready}\n{line}")
}

test "a line in a cycle may repeat what's in force" {
  expect run("{pecking}\nG17 G21 G49 G54 X1") == run("{pecking}\nX1")
  expect run("{ready}\nG43 H1 Z5\nG81 Z-8 R2\nG43 H1").cycle is not none
}

test "a line that breaks a cycle's rules is refused" {
  for (lines, mistake) in [
    ("{ready}\nX1 Q1", Mistake.stray_cycle_word),
    ("{pecking}\nG80 Q1", :stray_cycle_word),
    ("{pecking}\nG80 X1 R1", :stray_arc_word),
    ("{ready}\nG80 G81 Z-8 R2", :cycle_and_its_end),
    ("{pecking}\nG1 G81 Z-8 R2", :cycle_and_its_end),
    ("{pecking}\nT2 M6", :not_in_cycle),
    ("{pecking}\nG91 G28 X0", :not_in_cycle),
    ("{ready}\nG2\nG81 Z-8 R2 I1", :not_in_cycle),
    ("{pecking}\nX1 J1", :not_in_cycle),
    ("{pecking}\nG20 F4", :change_in_cycle),
    ("{pecking}\nG55", :change_in_cycle),
    ("{ready}\nG43 H1 G81 Z-8 R2", :change_in_cycle),
    ("{ready}\nG43 H1 Z5\nG81 Z-8 R2\nG49", :change_in_cycle),
    ("{ready}\nG81 Z-8 R2 F0", :no_feed),
    ("{pecking}\nF0", :no_feed),
    ("{pecking}\nX1 S0", :no_speed),
    ("{ready}\nG55 Z5\nG81 X1 Y1 Z-8 R2", :unknown_start),
    ("{ready}\nG43 H1\nG81 Z-8 R2", :unknown_start),
    ("{ready}\nG81 R2", :no_heights),
    ("{pecking}\nG83 Z-9 Q3", :no_heights),
    ("{ready}\nG82 Z-8 R2", :wrong_cycle_word),
    ("{pecking}\nG73 Z-8 R2", :wrong_cycle_word),
    ("{ready}\nG85 Z-8 R2 Q1", :wrong_cycle_word),
    ("{pecking}\nX1 P5", :wrong_cycle_word),
    ("{pecking}\nX1 Z2", :heights_out_of_order),
    ("{pecking}\nX1 R-8", :heights_out_of_order),
    ("{pecking}\nX1 R5.0001", :heights_out_of_order),
    ("{pecking}\nG91 X1 R1", :incremental_height),
    ("{pecking}\nR1", :no_hole),
    ("{pecking}\nQ1", :no_hole),
    ("{pecking}\nG91 Y9990", :lost_position),
    ("{ready}\nX1 L1", :stray_cycle_word),
    ("{pecking}\nL0", :no_hole),
    ("{pecking}\nX1 L2", :absolute_repeat),
    ("{ready}\nG81 Z-8 R2 L2", :absolute_repeat),
    ("{ready}\nG81 Z-8 R2 L0 F0", :no_feed),
    ("{pecking}\nG91 X5000 L2", :lost_position),
    ("{pecking}\nG91 X-9999.9999 L9999", :lost_position),
  ] {
    expect run(lines) fails Mistake(found) and found == mistake
  }
}

// ## Stops

test "M0 does what M5 and M9 do, whatever is in force" {
  before = each("", "{ready} M8", "{ready}\nG91 M4", "{ready}\nG2 X20 I5", "{pecking} G99 M8")
  expect run("{before}\n{each("M0", "N7 M0")}") == run("{before}\nM5 M9")
}

test "M1 makes a turning spindle and running coolant unknown, and changes nothing else" {
  before = each(ready, "{ready}\nG91 M4", "{ready}\nG2 X20 I5", "{pecking} G99")
  expect run("{before}\nM8\nM1") == Settings { ..run(before), spindle: none, coolant: none }
  expect run("{before}\nM1") == Settings { ..run(before), spindle: none }
  expect run("{before}\nM5 M8\nM1") == Settings { ..run("{before}\nM5"), coolant: none }
  expect run("{before}\nM5\nM1") == run("{before}\nM5")
}

test "S0 is refused while M1 may have left the spindle turning" {
  expect run("{ready}\nM1\nS0") fails Mistake(:no_speed)
  expect run("{ready}\n{each("M0", "M1\nM5", "M5\nM1")}\nS0").speed == 0
}

test "a stop has no other word but N" {
  words = each("X1", "Z1", "G0", "G17", "G80", "G4 P5", "F9", "S9", "T2", "M5", "M6", "M9", "M30")
  expect run("{each(ready, pecking)}\n{each("M0", "M1")} {words}") fails Mistake(:crowded_stop)
}
