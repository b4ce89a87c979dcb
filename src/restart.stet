// Finds where an interrupted program can begin again.
import bytes { Bytes }
import json { Json }
import ./gcode { Block, Length, Units }
import ./program { Height, Program }
import ./settings { Settings }

// A line to begin at, counted from 1, and the settings in force just before it.
pub type Point { pub readonly line: Int, pub readonly settings: Settings }
  where (line == 1 and settings == Settings {}) or (line > 1 and is_restorable(settings))

pub Point is Bytes, Json, Equal

pub const beginning = Point { line: 1, settings: Settings {} }

// Whether a program may begin again at this point: its settings are those that the earlier lines
// leave, and the tool is at that program's clearance or above.
pub spec fn is_point_in(program: Program, point: Point) -> Bool {
  opaque
  point.line <= program.lines.size
    and point.settings == settings_after(program.lines[..point.line - 1])
    and (point.line == 1 or is_raised(point.settings, program.clearance))
}

// A point, with the program that it was found in, so that an approval can check whose it is.
pub type Restart { pub readonly program: Program, pub readonly point: Point }
  claim is_point_in(@program, @point)

pub fn Restart.new(program: Program, latest: Int) -> Restart {
  require 1 <= latest <= program.lines.size

  claim result.program == program and result.point == find(program, latest)

  Restart { program, point: find(program, latest) }
}

// Returns the last point that's no later than the line `latest`. The beginning always is one.
pub fn find(program: Program, latest: Int) -> Point {
  require 1 <= latest <= program.lines.size

  claim result.line <= latest
  claim result.settings == settings_after(program.lines[..result.line - 1])
  claim result.line == 1 or can_restart(result.settings, program.clearance)

  // Inside a cycle, the tool is never at a lower R.
  claim if result.settings.cycle is some(cycle) { result.settings.z == cycle.start }

  // No more is cut again than has to be.
  claim every done in result.line..latest {
    not can_restart(settings_after(program.lines[..done]), program.clearance)
  }

  var point = beginning, settings = Settings {}
  for done in 1..latest {
    invariant settings == settings_after(program.lines[..done - 1])

    // The prover can find these three, but they say why the point so far is a good one.
    invariant point.line <= done
    invariant point.settings == settings_after(program.lines[..point.line - 1])
    invariant point.line == 1 or can_restart(point.settings, program.clearance)
    invariant every earlier in point.line..done {
      not can_restart(settings_after(program.lines[..earlier]), program.clearance)
    }

    settings = settings.after(read_saved(program.lines[done - 1]))
    if can_restart(settings, program.clearance) { point = Point { line: done + 1, settings } }
  }

  point
}

spec fn settings_after(lines: [Text]) -> Settings { run(Settings {}, lines) }

// Returns the settings that a mill is left with.
pub spec fn run(start: Settings, lines: [Text]) -> Settings {
  last = lines.last() else return start
  run(start, lines[..lines.size - 1]).after(reading(last))
}

// A line that can't be read says nothing, though no program or preamble has one.
pub spec fn reading(line: [u8]) -> Block {
  gcode.parse(line) catch _ { Block {} }
}

fn read_saved(line: Str) -> Block {
  gcode.parse(line) catch _ { panic("a saved line was read when it was uploaded") }
}

fn can_restart(settings: Settings, clearance: Height) -> Bool {
  claim result == (is_restorable(settings) and is_raised(settings, clearance))

  if not is_restorable(settings) { return false }
  z = settings.z else return false
  units = settings.units else return false
  Height { amount: z, units }.nanometers() >= clearance.nanometers()
}

// An inch is 25.4 mm.
spec fn is_raised(settings: Settings, clearance: Height) -> Bool {
  z = settings.z else return false
  match (settings.units, clearance.units) {
    (none, _) => false
    (some(:inches), :millimeters) => z.units * 254 >= clearance.amount.units * 10
    (some(:millimeters), :inches) => z.units * 10 >= clearance.amount.units * 254
    else => z >= clearance.amount
  }
}

// Most mills refuse G2 or G3 without a move, so a preamble can't leave one of those in force.
// A cycle can only be put back with the tool at its starting height, since no word gives that.
// After an M1, a guess at the spindle or the coolant could start one that had stopped, or cut
// without one that hadn't.
pub fn is_restorable(settings: Settings) -> Bool {
  settings.knows_position()
    and settings.units is not none
    and settings.tool is not none
    and settings.next_tool is not none
    and settings.spindle is not none
    and settings.coolant is not none
    and not settings.motion.is_arc()
    and if settings.cycle is some(cycle) { settings.z == cycle.start } else { true }
}

// ## Going back before an M0

// Returns the first line with an M0 that's after the point's, and no later than `reached`. The part
// may have been turned over or clamped again there, which the spool can't see.
pub fn Restart.first_m0(self, reached: Int) -> Int? {
  require reached <= @program.lines.size

  claim if result is some(line) { @point.line < line <= reached and has_m0(@program, line) }
  claim every line in @point.line + 1..reached + 1 {
    if has_m0(@program, line) { result is some(first) and first <= line }
  }

  for done in @point.line..reached {
    if read_saved(@program.lines[done]).stop is some(:always) { return done + 1 }
  }

  none
}

pub spec fn has_m0(program: Program, line: Int) -> Bool {
  program.lines.get(line - 1) is some(text) and reading(text).stop is some(:always)
}

// ## The optional-stop switch

// However the switch was flipped, a point has the settings that the mill really had there.
// `switched_on` has the numbers of the lines at which it was on.
pub proof fn holds_for_any_switch(program: Program, point: Point, switched_on: Set<Int>) {
  require is_point_in(program, point)

  claim point.settings == switched_run(program.lines[..point.line - 1], switched_on)

  knows_only_the_truth(program.lines[..point.line - 1], switched_on)
}

proof fn knows_only_the_truth(lines: [Text], switched_on: Set<Int>) {
  claim is_true_of(settings_after(lines), switched_run(lines, switched_on))

  if lines.size > 0 { knows_only_the_truth(lines[..lines.size - 1], switched_on) }
}

// Returns a mill's own settings. A stop that pauses it does what M5 and M9 do, and any other does
// nothing.
spec fn switched_run(lines: [Text], switched_on: Set<Int>) -> Settings {
  last = lines.last() else return Settings {}
  before = switched_run(lines[..lines.size - 1], switched_on)
  match reading(last).stop {
    none => before.after(reading(last))
    some(:optional) if not switched_on.has(lines.size) => before
    some(_) => before.after(Block { spindle: :stopped, coolant: :off })
  }
}

// Whether these are the mill's settings, though the spindle or the coolant may be unknown.
spec fn is_true_of(known: Settings, mill: Settings) -> Bool {
  mill == Settings {
    ..known,
    spindle: known.spindle else mill.spindle,
    coolant: known.coolant else mill.coolant,
  }
}
