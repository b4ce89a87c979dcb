import random
import ./gcode
import ./model_mill { ModelMill, top }
import ./program { Draft, Height }
import ./samples { bracket, plate, read }
import ./settings { Settings }

// The bits of `flips` say, over and over, at which of the program's lines the optional stop is on.
fn run_lines(edit mill: ModelMill, run: Script, flips: u64, end: Int, first: Int = 0) {
  for index in first..end {
    mill.optional_stop = ((flips >> (run.program_line(index) % 64)) & 1) == 1
    mill.run(run.line(index))
  }
}

// Interrupts the program after `confirmed` lines, when the mill has really done `overrun` more, and
// expects the restart to finish the part just as an unbroken run would.
fn expect_same_part(sample: Program, confirmed: Int, overrun: Int, flips: u64 = 0) {
  whole = Script(sample, restart.beginning)
  var unbroken = ModelMill {}, broken = ModelMill {}
  run_lines(edit unbroken, whole, flips, whole.size())
  run_lines(edit broken, whole, flips, min(whole.preamble.size + confirmed + overrun, whole.size()))

  var trusted = ModelMill {}
  run_lines(edit trusted, whole, flips, whole.preamble.size + confirmed)

  again = Script(sample, restart.find(sample, confirmed + 1))
  var skipped = ModelMill {}
  run_lines(edit skipped, whole, flips, whole.preamble.size + again.skipped)

  broken.cuts = []
  for line in again.preamble {
    from = broken.at
    broken.run(line)
    if from[..2] != broken.at[..2] { expect from[2] == top and broken.at[2] == top }
  }

  expect broken.cuts == []
  run_lines(edit broken, again, flips, again.size(), first: again.preamble.size)
  expect broken.cuts == unbroken.cuts[skipped.cuts.size..]
  expect trusted.cuts.size + broken.cuts.size >= unbroken.cuts.size
}

test "wherever the bracket or the plate is interrupted, a restart cuts the same part" {
  sample = read(each(bracket, plate))
  for confirmed in 0..sample.lines.size {
    for overrun in 0..=sample.lines.size - confirmed {
      expect_same_part(sample, confirmed, overrun)
    }
  }
}

const repertoire: List<Text> = [
  "G20 G90 G0 X1 Y2 Z0.3 F9",
  "G21 G90 G0 X7 Y8 Z6 F300",
  "G90 G0 X3.5 Y-4 Z5",
  "G90 G0 Z9",
  "G90 G1 Z-0.25",
  "G90 G1 Z7",
  "G0 X2",
  "G1 X1.0001 Y3",
  "G91 G1 Z6",
  "Y-1",
  "G2 X4 Y4 R9",
  "G3 X1 Z8 I2",
  "G91",
  "G90",
  "G20",
  "G21",
  "G54",
  "G57",
  "G43 H1",
  "G90 G0 G43 H2 Z5",
  "G49",
  "G91 G28 Z0",
  "G91 G28 X0 Y0",
  "F55.5",
  "S700 M3",
  "S950",
  "M4",
  "M5",
  "M8",
  "M9",
  "T2",
  "T3 M6",
  "M6",
  "G4 P500",
  "G4 X1.5",
  "M0",
  "M1",
  "G90 G81 X2 Y2 Z-1 R0.2",
  "G90 G99 G82 Z-2 R5 P200",
  "G90 G98 G83 Y6 Z-3 R0.1 Q0.5 L0",
  "G90 G73 X4 Z-0.5 R0.3 Q1 F70",
  "G90 G85 Z-4 R6",
  "X1",
  "X3 Z-0.75",
  "Y2 R0.25 L0",
  "X2 P50",
  "Y1 Q2",
  "G91 X0.5 Y-1 L3",
  "G98",
  "G99",
  "G80",
  "G80 Z6",
  "(a comment)",
]

test "wherever any program is interrupted, a restart cuts the same part" (seed: u64, flips: u64) {
  var rng = random.new(seed), draft = Draft()
  for line in ["G21", "T1 M6"] { draft.add(line) }

  // A line that the spool refuses is left out.
  for _ in 0..90 {
    draft.add(repertoire[rng.below(repertoire.size)]) catch _ {}
  }

  draft.add("M30")
  sample = draft.finish(Height { amount: 5, units: :millimeters })
  for _ in 0..4 {
    expect_same_part(sample, rng.below(sample.lines.size), rng.below(20), flips)
  }
}

// Each row is a group of words that a line may have, and "" leaves that group out.
const hole_words: List<List<Text>> = [
  ["", "", "", "", "G80", "G0", "G1", "G2", "G81 Z-3 R2", "G82 Z-2 R10 P7", "G83 Z-8 R6 Q3"],
  ["", "", "G90", "G91"],
  ["", "", "G98", "G99"],
  ["", "X1", "X-4 Y2", "Y3"],
  ["", "", "", "Z-5", "Z10", "R10", "R1", "P90", "Q0.5", "G4"],
  ["", "", "", "L0", "L1", "L3", "F0", "F60"],
]

// Returns a program that keeps its units and its offsets, and so always knows its position.
fn draw_holes(seed: u64) -> Program {
  var rng = random.new(seed), draft = Draft()
  for line in ["G21 T1 M6", "G0 X0 Y0 Z10 F100"] { draft.add(line) }
  for _ in 0..200 {
    draft.add(hole_words.map(group => group[rng.below(group.size)]).join(" ")) catch _ {}
  }

  draft.add("M30")
  draft.finish(Height { amount: 5, units: :millimeters })
}

test "among any holes, a restart is made just where the model allows, and drills the rest" (
  seed: u64,
) {
  sample = draw_holes(seed)
  var mill = ModelMill.left_drilling()
  for line in preamble.lines(restart.beginning) { mill.run(line) }
  mill.run(sample.lines[0])
  for done in 2..sample.lines.size {
    mill.run(sample.lines[done - 1])
    is_allowed = mill.height() >= 5_000_000
      and mill.in_force("motion") is "G0" | "G1"
      and (mill.in_force("cycle") == "G80" or mill.at[2] == mill.starting_height)
    point = restart.find(sample, done + 1)
    expect (point.line == done + 1) == is_allowed
    if not is_allowed { continue }

    expect_same_part(sample, done, done % 4)
    expect_acceptable(preamble.lines(point))
  }
}

// A preamble keeps to the rules that a program has to.
fn expect_acceptable(lines: [Text]) {
  var settings = Settings {}
  for line in lines {
    block = gcode.parse(line)
    settings.check(block)
    settings = settings.after(block)
  }
}

test "restoring G98 or G99 doesn't make a run need a larger buffer" {
  small = read("G21 T1 M6\nG0 X0 Y0 Z5\n{each("G98", "G99")}\nM30")
  expect Script(small, restart.beginning).longest_line() == room_for("G17 G40 G80 G94")
  expect Script(small, restart.find(small, 4)).longest_line() == room_for("G0 G21 G49 G54 G90")
}

const around_stops: List<Text> = [
  "M0",
  "M1",
  "N7 M1",
  "M3",
  "M4",
  "M5",
  "M8",
  "M9",
  "M3 M8",
  "M5 M9",
  "S500",
  "X1",
  "Y2",
  "G81 Z-8 R2",
  "G80",
  "G80 T2 M6\nG0 X0 Y0 Z10",
]

test "among any stops, a restart is made just where the switch makes no difference" (
  seed: u64,
  flips: u64,
) {
  var rng = random.new(seed), source = "G21 T1 M6\nG0 X0 Y0 Z10 F100 S900\n"
  for _ in 0..30 { source.add("{around_stops[rng.below(around_stops.size)]}\n") }
  sample = read("{source}M30")

  var pausing = ModelMill { optional_stop: true }, passing = ModelMill {}
  for line in preamble.lines(restart.beginning) + sample.lines[..1] {
    pausing.run(line)
    passing.run(line)
  }

  for done in 2..sample.lines.size {
    pausing.run(sample.lines[done - 1])
    passing.run(sample.lines[done - 1])
    is_allowed = pausing.modes == passing.modes and passing.at[2] != top
    point = restart.find(sample, done + 1)
    expect (point.line == done + 1) == is_allowed
    expect_same_part(sample, done, done % 4, flips)
    if not is_allowed { continue }

    var restored = ModelMill.left_drilling()
    for line in preamble.lines(point) { restored.run(line) }
    expect restored.in_force("S spindle coolant") == passing.in_force("S spindle coolant")
  }
}
