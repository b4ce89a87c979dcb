// Programs that the tests share.
import ./program { Draft, Height, Program }

// Two slots and a hole, with a clearance of 5 mm. It can restart at lines 6, 9, 10, 18 and 20.
pub const bracket = """
  (bracket)
  G21 G90 G55
  T1 M6
  S1200 M3 T2
  G0 G43 H1 X0 Y0 Z5 M8
  G1 Z-1 F100
  X40 F250
  G0 Z5
  X0 Y20
  G1 Z-1 F100
  G91 X20
  G2 X10 Y10 R10
  G90 G0 Z4.9
  M6
  G20 S3000 M3
  X1 Y1
  G43 H2 Z0.2
  G1 Z-0.5 F4
  G0 Z1
  M30
  """

// README.md's program. It can restart at lines 3 and 6.
pub const slot = """
  G21 T1 M6
  G0 X0 Y0 Z5 S900 M3
  G1 Z-1 F100
  X40
  G0 Z5
  M30
  """

// Eight holes. With a clearance of 5 mm, it can restart at lines 3, 4, 5, 8, 9 and 10.
pub const plate = """
  G21 T1 M6
  G0 X0 Y0 Z10 S900 M3
  G98 G83 X10 Y10 Z-8 R2 Q3 F100
  X20
  G99 X30 Z-4
  X40
  G98 G91 Y10 L3
  X-5
  G80 G90 Z20
  M30
  """

// Two holes and two stops. Its M1 comes with the spindle and the coolant off.
pub const pair = """
  G21 T1 M6
  G0 X0 Y0 Z10 S900 M3 M8
  G81 Z-8 R2 F100
  M00 (clear the chips)
  M3 M8
  X20
  G80 M5 M9
  N80 M01
  T2 M6
  M30
  """

// The part is turned over at line 7. It can restart at lines 3 and 11.
pub const flip = """
  G21 T1 M6
  G0 X0 Y0 Z10 S900 M3 M8
  G1 Z-3 F100
  X40
  G91 G28 Z0
  G91 G28 Y0
  M0
  G90 S900 M3 M8
  G0 X5 Y5
  G0 Z10
  G1 Z-1
  M30
  """

// A file that was cut short in the part, with another after it from line 6 on.
pub const joined = """
  %
  O1
  G21 T1 M6
  G0 X0 Y0 Z10 S900 M3
  G1 Z-5 F100
  %
  O2
  G21
  G0 X50 Y50
  Z10
  M30
  %
  """

// Returns `plate` with other text in place of its lines from `first` on, a line for a line.
pub fn plate_with(first: Int, text: Str) -> Text {
  var lines = plate.lines()
  for at, line in text.lines() { lines[first - 1 + at] = line }
  lines.join("\n")
}

pub fn read(source: Str, clearance: Str = "5mm") -> Program {
  var draft = Draft()
  for line in source.lines() { draft.add(line) }
  draft.finish(Height.read(clearance) else panic("that's not a height"))
}
