import ./samples { bracket, plate, read }

test "a preamble raises the tool, and then restores the settings one by one" {
  expect lines(restart.find(read(bracket), 12)) == [
    "G17 G40 G80 G94",
    "G91 G28 Z0.",
    "M5",
    "G98 M9",
    "G0 G21 G49 G55 G90",
    "T1 M6",
    "S1200 T2 M3",
    "G0 X0. Y20.",
    "G0 G43 Z5. H1 M8",
    "G0 G90 F250.",
  ]
}

test "inside a cycle, a preamble gives the cycle with L0 once the tool is at its starting height" {
  expect lines(restart.find(read(plate), 8))[7..]
    == ["G0 X40. Y40.", "G0 G49 Z10. M9", "G0 F100.", "G83 Z-4. R2. Q3. L0", "G91"]
}

test "the beginning's preamble only raises the tool and clears what an earlier job left" {
  expect lines(restart.beginning)
    == ["G17 G40 G80 G94", "G91 G28 Z0.", "M5", "G98 M9", "G0 G49 G54 G90", "F0. S0"]
}

test "as text, a preamble restores the settings too" (left: Settings, given: Settings) {
  wanted = Settings {
    ..given,
    units: given.units else :inches,
    motion: if given.motion.is_arc() { :straight } else { given.motion },
    spindle: given.spindle else :backward,
    coolant: given.coolant else :on,
    tool: given.tool else 1,
    next_tool: given.next_tool else 2,
    x: given.x else 1.5,
    y: given.y else -2,
    z: given.z else 3,
    cycle: given.cycle.map(cycle => Cycle { ..cycle, start: given.z else 3 }),
  }

  var mill = left
  for block in blocks(wanted) { mill = mill.after(gcode.parse(block.text())) }
  expect mill == wanted
}
