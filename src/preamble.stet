// The lines that take a mill from whatever state it was left in to the settings of a restart point.
import ./gcode { Block }
import ./restart { is_restorable, Point }
import ./settings { Cycle, Settings }

// A first run gets one too, so that it has the same settings as a restart would restore.
pub fn lines(point: Point) -> List<Text> {
  // Read as a program's lines are, the text leaves the point's settings on a mill in any state.
  claim every left: Settings { is_restored(restart.run(left, result), point.settings) }
  claim stays_clear(readings(result), point.settings)
  claim only_sets_up(readings(result))
  claim every left: Settings { drills_nothing(left, readings(result)) }

  steps = blocks(point.settings)
  written = steps.map(block => write(block))
  prove readings(written) == steps
  prove every left: Settings { restart.run(left, written) == run(left, steps) } by {
    runs_as_read(left, written)
  }

  written
}

// Writing G-code isn't proved, so each line is read back before a mill can be sent it.
fn write(block: Block) -> Text {
  claim restart.reading(result) == block

  line = block.text()
  read_back = gcode.parse(line) catch _ { panic("a preamble's line can't be read") }
  if read_back != block { panic("a preamble's line doesn't say what was meant") }
  line
}

const usual_modes = Block {
  xy_plane: true,
  no_cutter_offset: true,
  no_canned_cycle: true,
  feed_per_minute: true,
}

// This goes straight to the top of the mill's travel, whatever tool and offsets it has.
const raise = Block { distance: :incremental, goes_home: true, z: 0 }

fn blocks(wanted: Settings) -> List<Block> {
  require is_restorable(wanted) or wanted == Settings {}

  claim every left: Settings { is_restored(run(left, result), wanted) }
  claim stays_clear(result, wanted)
  claim only_sets_up(result)
  claim every left: Settings { drills_nothing(left, result) }

  var steps: List<Block> = [
    usual_modes,
    raise,
    Block { spindle: :stopped },
    // G98 or G99 goes on a short line, so that it never makes a job need a larger buffer.
    Block { retract: wanted.retract, coolant: :off },
    Block {
      motion: :rapid,
      units: wanted.units,
      compensation: :off,
      work_offset: wanted.work_offset,
      distance: :absolute,
    },
  ]

  if is_restorable(wanted) {
    steps.extend([
      Block { tool: wanted.tool, changes_tool: true },
      Block { speed: wanted.speed, tool: wanted.next_tool, spindle: wanted.spindle },
      Block { motion: :rapid, x: wanted.x, y: wanted.y },
      Block {
        motion: :rapid,
        compensation: if wanted.length_offset is none { :off } else { :on },
        length_offset: wanted.length_offset,
        z: wanted.z,
        coolant: wanted.coolant,
      },
    ])

    if wanted.cycle is some(cycle) {
      // The move that G80 brings back has to come first, and Z and R have to be given in G90.
      steps.extend([
        Block { motion: wanted.motion, feed: wanted.feed },
        without_drilling(cycle),
        Block { distance: wanted.distance },
      ])
    } else {
      steps.push(Block { motion: wanted.motion, distance: wanted.distance, feed: wanted.feed })
    }
  } else {
    steps.push(Block { feed: 0, speed: 0 })
  }

  steps
}

// Puts a cycle in force, with the tool's height as its starting height.
fn without_drilling(cycle: Cycle) -> Block {
  Block {
    cycle: cycle.kind,
    z: cycle.bottom,
    r: cycle.r,
    dwell_time: cycle.dwell,
    peck: cycle.peck,
    repeats: 0,
  }
}

// ## Terms for the claims

spec fn is_restored(mill: Settings, wanted: Settings) -> Bool {
  if is_restorable(wanted) { return mill == wanted }

  // A program has to give its own units, tool and position before it uses them.
  Settings { ..mill, units: none, tool: none, next_tool: none, x: none, y: none } == wanted
}

// The tool leaves the part before anything else happens to it. After that, it comes down at most
// once, as the last move, and only to the restart's height.
spec fn stays_clear(steps: [Block], wanted: Settings) -> Bool {
  steps.size >= 2
    and steps[0] == usual_modes
    and not crosses(steps[0])
    and steps[0].z is none
    and steps[1] == Block { distance: :incremental, goes_home: true, z: 0 }
    and every at in 2..steps.size {
      if moves_z(steps[at]) {
        steps[at].z == wanted.z and not crosses(steps[at]) and every later in at + 1..steps.size {
          not crosses(steps[later]) and not moves_z(steps[later])
        }
      }
    }
}

// These are the effects that `Settings` doesn't show. The fixed modes and G80 come first, every
// move but going home is a rapid, and nothing pauses or ends the program.
spec fn only_sets_up(steps: [Block]) -> Bool {
  steps.first() is some(first)
    and first.xy_plane
    and first.no_cutter_offset
    and first.no_canned_cycle
    and first.feed_per_minute
    and every step in steps {
      only_sets_cycle(step)
        or (step.ending is none
          and step.stop is none
          and step.cycle is none
          and step.i is none
          and step.j is none
          and step.r is none
          and if step.x is not none or step.y is not none or step.z is not none {
            step.goes_home or step.motion is some(:rapid)
          })
    }
}

// The mill may have been left in a cycle, where any X or Y would drill.
spec fn drills_nothing(left: Settings, steps: [Block]) -> Bool {
  every at in 0..steps.size { run(left, steps[..at]).hole_count(steps[at]) == 0 }
}

// Whether a line has a cycle's code and values, L0, and nothing else. Its Z and R aren't moves.
spec fn only_sets_cycle(block: Block) -> Bool {
  block.cycle is not none
    and Block { ..block, cycle: none, z: none, r: none, dwell_time: none, peck: none }
      == Block { repeats: 0 }
}

spec fn moves_z(block: Block) -> Bool { block.z is not none and not only_sets_cycle(block) }

spec fn readings(written: [Text]) -> [Block] { written.map(line => restart.reading(line)) }

proof fn runs_as_read(start: Settings, written: [Text]) {
  claim restart.run(start, written) == run(start, readings(written))
}

spec fn run(start: Settings, steps: [Block]) -> Settings {
  last = steps.last() else return start
  run(start, steps[..steps.size - 1]).after(last)
}

// Whether a line may move the tool sideways, as a tool change does.
spec fn crosses(block: Block) -> Bool {
  if only_sets_cycle(block) { return false }
  block.changes_tool or [block.x, block.y, block.i, block.j, block.r].any(word => word is not none)
}
