// The lines that take a mill from whatever state it was left in to the settings of a restart point.
import ./gcode { Block }
import ./restart { is_restorable, Point }
import ./settings { Settings }

// A first run gets one too, so that it has the same settings as a restart would restore.
pub fn lines(point: Point) -> List<Text> { blocks(point.settings).map(block => block.text()) }

const usual_modes = Block {
  xy_plane: true,
  no_cutter_offset: true,
  no_canned_cycle: true,
  feed_per_minute: true,
}

// This goes straight to the top of the mill's travel, whatever tool and offsets it has.
const raise = Block { distance: :incremental, goes_home: true, z: 0 }

fn blocks(wanted: Settings) -> List<Block> {
  require is_restorable(wanted) or wanted == Settings {}

  claim if is_restorable(wanted) {
    every left: Settings { run(left, result) == wanted }
  }

  // A program has to give its own units, tool and position before it uses them.
  claim if not is_restorable(wanted) {
    every left: Settings {
      Settings { ..run(left, result), units: none, tool: none, next_tool: none, x: none, y: none }
        == wanted
    }
  }

  // The tool leaves the part before anything else happens to it.
  claim result[0] == usual_modes and result[1] == raise

  // After that, it comes down at most once, as the last move, and only to the restart's height.
  claim every at in 2..result.size {
    if result[at].z is not none {
      result[at].z == wanted.z and not crosses(result[at]) and every later in at + 1..result.size {
        not crosses(result[later]) and result[later].z is none
      }
    }
  }

  var steps: List<Block> = [
    usual_modes,
    raise,
    Block { spindle: :stopped },
    Block { coolant: :off },
    Block {
      motion: :rapid,
      units: wanted.units,
      compensation: :off,
      work_offset: wanted.work_offset,
      distance: :absolute,
    },
  ]

  if is_restorable(wanted) {
    steps.extend([
      Block { tool: wanted.tool, changes_tool: true },
      Block { speed: wanted.speed, tool: wanted.next_tool, spindle: wanted.spindle },
      Block { motion: :rapid, x: wanted.x, y: wanted.y },
      Block {
        motion: :rapid,
        compensation: if wanted.length_offset is none { :off } else { :on },
        length_offset: wanted.length_offset,
        z: wanted.z,
        coolant: wanted.coolant,
      },
      Block { motion: wanted.motion, distance: wanted.distance, feed: wanted.feed },
    ])
  } else {
    steps.push(Block { feed: 0, speed: 0 })
  }

  steps
}

spec fn run(start: Settings, steps: [Block]) -> Settings {
  last = steps.last() else return start
  run(start, steps[..steps.size - 1]).after(last)
}

// Whether a line may move the tool sideways, as a tool change does.
spec fn crosses(block: Block) -> Bool {
  block.changes_tool or [block.x, block.y, block.i, block.j, block.r].any(word => word is not none)
}
