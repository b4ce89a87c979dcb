// The settings in force on a mill, and what each line of G-code does to them.
must only panic explicitly

import ./gcode {
  Block, Coolant, Distance, FeedRate, Length, Motion, Retract, Slot, Speed, Spindle, Units,
  WorkOffset,
}

// A program begins with `Settings {}`. None means that the lines so far don't tell, except in
// `length_offset`, where it means that there isn't one.
pub data Settings {
  units: Units? = none,
  distance: Distance = :absolute,
  work_offset: WorkOffset = :g54,
  length_offset: Slot? = none,
  motion: Motion = :rapid,
  feed: FeedRate = 0,
  speed: Speed = 0,
  spindle: Spindle = :stopped,
  coolant: Coolant = :off,
  tool: Slot? = none,       // the one in the spindle
  next_tool: Slot? = none,  // the one that M6 would load
  x: Length? = none,
  y: Length? = none,
  z: Length? = none,
  retract: Retract = :to_start,
}

pub fn Settings.knows_position(self) -> Bool {
  @x is not none and @y is not none and @z is not none
}

// ## What a line does

pub fn Settings.after(self, block: Block) -> Settings {
  claim never panics

  if block.dwells { return self }  // Its X is a time.

  var next = @before_moving(block)
  if block.goes_home {
    // Where home is depends on offsets that only the mill has.
    if block.x is not none { next.x = none }
    if block.y is not none { next.y = none }
    if block.z is not none { next.z = none }
  } else {
    next.x = moved(next.x, block.x, next.distance)
    next.y = moved(next.y, block.y, next.distance)
    next.z = moved(next.z, block.z, next.distance)
  }

  next
}

// A line's other codes take effect before its move, in whatever order they're written.
fn Settings.before_moving(self, block: Block) -> Settings {
  var next = self
  if block.units is some(units) and units != @units {
    // Mills disagree on what becomes of the old numbers, so the program has to give them again.
    next.units = units
    next.feed = 0
    next.forget_position()
  }

  if block.work_offset is some(offset) and offset != @work_offset {
    next.work_offset = offset
    next.forget_position()
  }

  if block.compensation is not none and block.length_offset != @length_offset {
    next.length_offset = block.length_offset
    next.z = none
  }

  if block.tool is some(tool) { next.next_tool = tool }
  if block.changes_tool {
    next.tool = next.next_tool
    next.spindle = :stopped
    next.forget_position()
  }

  next.distance = block.distance else next.distance
  next.retract = block.retract else next.retract
  next.motion = block.motion else next.motion
  next.feed = block.feed else next.feed
  next.speed = block.speed else next.speed
  next.spindle = block.spindle else next.spindle
  next.coolant = block.coolant else next.coolant
  next
}

fn Settings.forget_position(edit self) {
  @x = none
  @y = none
  @z = none
}

// Returns none for a step that starts at an unknown place, or ends out of range.
fn moved(from: Length?, word: Length?, distance: Distance) -> Length? {
  amount = word else return from
  match distance {
    :absolute => amount
    :incremental => Length.of(try from + amount)
  }
}

// ## What a line may not do

// Each of these would leave the outcome to the make of the mill, or to what it did earlier. A
// restart couldn't then be sure to repeat it.
pub table Mistake     | explanation: Str {
  offset_without_slot | "needs G43 and H together"
  stray_arc_word      | "has I, J or R outside an arc"
  arc_without_center  | "needs either I and J or else R for its arc"
  indirect_home       | "has to write G28 as in G91 G28 Z0"
  change_while_moving | "moves and changes the tool at once"
  no_next_tool        | "changes the tool before T has chosen one"
  no_speed            | "turns the spindle with no speed"
  no_units            | "needs G20 or G21 first"
  no_tool             | "moves before M6 has loaded a tool"
  no_feed             | "cuts with no feed rate"
  unknown_start       | "cuts from a position that the program hasn't given"
  lost_position       | "steps from an unknown position, or out of range"
  unclear_dwell       | "has to write G4 with either P or an X that isn't negative, and no other word but N"
  stray_dwell_time    | "has P outside a dwell"
}

pub fn Settings.check(self, block: Block) {
  if block.dwells { return check_dwell(block) }

  modes = @before_moving(block)
  has_axis = block.x is not none or block.y is not none or block.z is not none
  has_arc_word = block.i is not none or block.j is not none or block.r is not none

  if (block.compensation is some(:on)) != (block.length_offset is not none) {
    fail Mistake.offset_without_slot
  }

  if block.dwell is not none { fail Mistake.stray_dwell_time }
  if has_arc_word and (block.goes_home or not modes.motion.is_arc()) { fail Mistake.stray_arc_word }
  if block.changes_tool and (has_axis or has_arc_word) { fail Mistake.change_while_moving }
  if block.changes_tool and modes.tool is none { fail Mistake.no_next_tool }
  if modes.spindle is not :stopped and modes.speed == 0 { fail Mistake.no_speed }
  if modes.feed != 0 and modes.units is none { fail Mistake.no_units }

  if block.goes_home {
    is_direct = modes.distance is :incremental
      and [block.x, block.y, block.z].all(word => word is none or word == 0)
    if not has_axis or not is_direct { fail Mistake.indirect_home }
  } else if has_axis or has_arc_word {
    check_move(block, modes, @after(block))
  }
}

fn check_dwell(block: Block) {
  bare = Block { label: block.label, dwells: true }
  is_clear = match block.x {
    some(seconds) => seconds >= 0 and block == Block { ..bare, x: seconds }
    none => block.dwell is not none and block == Block { ..bare, dwell: block.dwell }
  }

  if not is_clear { fail Mistake.unclear_dwell }
}

fn check_move(block: Block, start: Settings, end: Settings) {
  if start.units is none { fail Mistake.no_units }
  if start.tool is none { fail Mistake.no_tool }

  if start.motion is not :rapid {
    if start.feed == 0 { fail Mistake.no_feed }
    if not start.knows_position() { fail Mistake.unknown_start }
  }

  has_center = block.i is not none or block.j is not none
  if start.motion.is_arc() and has_center == (block.r is not none) {
    fail Mistake.arc_without_center
  }

  for (word, position) in [(block.x, end.x), (block.y, end.y), (block.z, end.z)] {
    if word is not none and position is none { fail Mistake.lost_position }
  }
}
