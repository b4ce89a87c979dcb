const ready = "G21\nT1 M6\nG0 X10 Y20 Z5 F100 S900 M3"

// Fails if the last line, or any other, is refused.
fn run(lines: Str) -> Settings {
  var settings = Settings {}
  for line in lines.lines() {
    block = gcode.parse(line)
    settings.check(block)
    settings = settings.after(block)
  }

  settings
}

fn position_after(lines: Str) -> Text {
  settings = run("{ready}\n{lines}")
  [settings.x, settings.y, settings.z]
    .map(axis => if axis is some(at) { at.text().without_trailing_zeros() } else { "?" })
    .join(" ")
}

test "a setting stays in force until a line changes it" {
  expect run("G20 G56\nT3 M6\nT4\nS800 M4 M8\nG0 X1 Y2\nG43 H3 Z0.5\nG1 Z-0.1 F12.5\nG91\nX0.25")
    == Settings {
      units: :inches,
      distance: :incremental,
      work_offset: :g56,
      length_offset: 3,
      motion: :straight,
      feed: 12.5,
      speed: 800,
      spindle: :backward,
      coolant: :on,
      tool: 3,
      next_tool: 4,
      x: 1.25,
      y: 2,
      z: -0.1,
    }
}

test "the position is followed exactly, and forgotten when it can't be known" {
  for (lines, position) in [
    ("X1", "1 20 5"),
    ("G91 X0.1\nX0.2 Z-6\nG90 Y0", "10.3 0 -1"),
    ("G2 X20 I5\nX10 R5", "10 20 5"),
    ("G3 J5", "10 20 5"),
    ("G21 G54 G49 T2", "10 20 5"),
    ("G91 G28 Z0", "10 20 ?"),
    ("G91 G28 X0 Y0", "? ? 5"),
    ("G43 H1", "10 20 ?"),
    ("G43 H1 Z9\nG43 H1", "10 20 9"),
    ("G43 H1 Z9\nG49", "10 20 ?"),
    ("G55 X1", "1 ? ?"),
    ("G20", "? ? ?"),
    ("M6", "? ? ?"),
  ] {
    expect position_after(lines) == position
  }
}

test "a tool change stops the spindle, and a change of units drops the feed rate" {
  expect run("{ready}\nT2 M6") is Settings { tool: some(2), spindle: :stopped, speed: 900, .. }
  expect run("{ready}\nG20").feed == 0
  expect run("{ready}\nF4 G20").feed == 4
}

test "a program begins in G98, and G99 stays until G98" {
  expect run(ready).retract == :to_start
  expect run("G99\n{ready}\nG80 T2 M6").retract == :to_r
  expect run("G99\nG98").retract == :to_start
}

test "a dwell changes nothing, whatever is in force" {
  before = each("", "{ready}\nG91", "{ready}\nG2 X20 I5", "{ready}\nG55")
  dwell = each("G4 P0", "N7 G4 P99999", "G4 X0", "G4 X0.5")
  expect run("{before}\n{dwell}") == run(before)
}

test "a dwell has one time, and no other word but N" {
  words = each("", "X-1", "P5 X1", "P5 Y1", "X1 Z1", "P5 G0", "X1 G80", "P5 F9", "P5 M30")
  expect run("{ready}\nG4 {words}") fails Mistake(:unclear_dwell)
}

test "a line is refused if a restart couldn't be sure to repeat it" {
  for (lines, mistake) in [
    ("G0 X1", Mistake.no_units),
    ("F100", :no_units),
    ("G21 G0 X1", :no_tool),
    ("M6", :no_next_tool),
    ("M3", :no_speed),
    ("{ready}\nS0", :no_speed),
    ("{ready}\nG43 Z1", :offset_without_slot),
    ("{ready}\nG49 H1", :offset_without_slot),
    ("{ready}\nG1 X1 R1", :stray_arc_word),
    ("{ready}\nX1 P5", :stray_dwell_time),
    ("{ready}\nG2 X1", :arc_without_center),
    ("{ready}\nG2 X1 I1 R1", :arc_without_center),
    ("{ready}\nG28 Z0", :indirect_home),
    ("{ready}\nG91 G28", :indirect_home),
    ("{ready}\nG91 G28 Z1", :indirect_home),
    ("{ready}\nM6 Z9", :change_while_moving),
    ("{ready}\nG1 X1 F0", :no_feed),
    ("{ready}\nG55 G1 X1 Y1 Z1", :unknown_start),
    ("{ready}\nG91 G28 Z0\nZ-1", :lost_position),
    ("{ready}\nG91 X9990", :lost_position),
  ] {
    expect run(lines) fails Mistake(found) and found == mistake
  }
}
