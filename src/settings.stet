// The settings in force on a mill, and what each line of G-code does to them.
must only panic explicitly

import ./gcode {
  Block, Coolant, CycleKind, Distance, FeedRate, Length, Milliseconds, Motion, Peck, Repeats,
  Retract, Slot, Speed, Spindle, Stop, Units, WorkOffset,
}

// A program begins with `Settings {}`. None means that the lines so far don't tell, except in
// `length_offset` and `cycle`, where it means that there isn't one.
pub data Settings {
  units: Units? = none,
  distance: Distance = :absolute,
  work_offset: WorkOffset = :g54,
  length_offset: Slot? = none,
  motion: Motion = :rapid,  // In a cycle, this is the one that G80 brings back.
  feed: FeedRate = 0,
  speed: Speed = 0,
  spindle: Spindle? = :stopped,
  coolant: Coolant? = :off,
  tool: Slot? = none,       // the one in the spindle
  next_tool: Slot? = none,  // the one that M6 would load
  x: Length? = none,
  y: Length? = none,
  z: Length? = none,
  retract: Retract = :to_start,
  cycle: Cycle? = none,
}

// A canned cycle, with the values that its next hole would have.
pub data Cycle {
  kind: CycleKind,
  start: Length,  // the tool's Z when a cycle came into force
  bottom: Length,
  r: Length,             // where feeding begins
  dwell: Milliseconds?,  // P. Saved data has this name for `Block.dwell_time`.
  peck: Peck?,           // Q
}

pub fn Settings.knows_position(self) -> Bool {
  @x is not none and @y is not none and @z is not none
}

// ## What a line does

pub fn Settings.after(self, block: Block) -> Settings {
  claim never panics

  if block.stop is some(stop) { return @after_stop(stop) }
  if block.is_dwell { return self }  // Its X is a time.

  var next = @before_moving(block)
  if next.cycle is some(cycle) {
    holes = @hole_count(block)
    steps = max(holes, 1)  // L0 still moves across.
    next.x = moved(next.x, block.x, next.distance, steps)
    next.y = moved(next.y, block.y, next.distance, steps)
    if holes > 0 {
      next.z = if next.retract is :to_r { cycle.r } else { cycle.start }
    }
  } else if block.goes_home {
    // Where home is depends on offsets that only the mill has.
    if block.x is not none { next.x = none }
    if block.y is not none { next.y = none }
    if block.z is not none { next.z = none }
  } else {
    next.x = moved(next.x, block.x, next.distance)
    next.y = moved(next.y, block.y, next.distance)
    next.z = moved(next.z, block.z, next.distance)
  }

  next
}

fn Settings.after_stop(self, stop: Stop) -> Settings {
  match stop {
    :always => Settings { ..self, spindle: :stopped, coolant: :off }
    // The spool can't see the switch, so it only knows about what was already off.
    :optional => Settings {
      ..self,
      spindle: if @spindle is some(:stopped) { @spindle } else { none },
      coolant: if @coolant is some(:off) { @coolant } else { none },
    }
  }
}

// Returns how many holes a line drills.
pub fn Settings.hole_count(self, block: Block) -> Repeats {
  if @cycle_for(block) is none or not block.names_hole() or block.is_dwell { return 0 }
  block.repeats else 1
}

// Returns the cycle that's in force for a line, with any values that the line gives.
fn Settings.cycle_for(self, block: Block) -> Cycle? {
  if block.cycle is some(kind) {
    return Cycle {
      kind,
      start: try (@cycle?.start else @z),
      bottom: try block.z,
      r: try block.r,
      dwell: block.dwell_time,
      peck: block.peck,
    }
  }

  if block.ends_cycle() { return none }
  cycle = try @cycle
  Cycle {
    ..cycle,
    bottom: block.z else cycle.bottom,
    r: block.r else cycle.r,
    dwell: block.dwell_time else cycle.dwell,
    peck: block.peck else cycle.peck,
  }
}

// A line's other codes take effect before its move, in whatever order they're written.
fn Settings.before_moving(self, block: Block) -> Settings {
  var next = self
  if block.units is some(units) and units != @units {
    // Mills disagree on what becomes of the old numbers, so the program has to give them again.
    next.units = units
    next.feed = 0
    next.forget_position()
  }

  if block.work_offset is some(offset) and offset != @work_offset {
    next.work_offset = offset
    next.forget_position()
  }

  if block.compensation is not none and block.length_offset != @length_offset {
    next.length_offset = block.length_offset
    next.z = none
  }

  if block.tool is some(tool) { next.next_tool = tool }
  if block.changes_tool {
    next.tool = next.next_tool
    next.spindle = :stopped
    next.forget_position()
  }

  next.distance = block.distance else next.distance
  next.cycle = @cycle_for(block)
  next.retract = block.retract else next.retract
  next.motion = block.motion else next.motion
  next.feed = block.feed else next.feed
  next.speed = block.speed else next.speed
  next.spindle = block.spindle else next.spindle
  next.coolant = block.coolant else next.coolant
  next
}

fn Settings.forget_position(edit self) {
  @x = none
  @y = none
  @z = none
}

// Returns none for a step that starts at an unknown place, or ends out of range.
fn moved(from: Length?, word: Length?, distance: Distance, steps: Repeats = 1) -> Length? {
  amount = word else return from
  match distance {
    :absolute => amount
    :incremental => Length.of(try from + amount * steps)
  }
}

// ## What a line may not do

// Each of these would leave the outcome to the make of the mill, or to what it did earlier. A
// restart couldn't then be sure to repeat it.
pub table Mistake      | explanation: Str {
  offset_without_slot  | "needs G43 and H together"
  stray_arc_word       | "has I, J or R outside an arc"
  arc_without_center   | "needs either I and J or else R for its arc"
  indirect_home        | "has to write G28 as in G91 G28 Z0"
  change_while_moving  | "moves and changes the tool at once"
  no_next_tool         | "changes the tool before T has chosen one"
  no_speed             | "turns the spindle with no speed"
  no_units             | "needs G20 or G21 first"
  no_tool              | "moves before M6 has loaded a tool"
  no_feed              | "cuts with no feed rate"
  unknown_start        | "cuts from a position that the program hasn't given"
  lost_position        | "steps from an unknown position, or out of range"
  unclear_dwell        | "has to write G4 with either P or an X that isn't negative, and no other word but N"
  crowded_stop         | "has to write M0 or M1 with no other word but N"
  stray_cycle_word     | "has P, Q or L outside a cycle"
  cycle_and_its_end    | "has a cycle's code with G80, G0, G1, G2 or G3"
  not_in_cycle         | "has M6, G28, I or J in a cycle"
  change_in_cycle      | "changes the units, the work offset or the length offset in a cycle"
  no_heights           | "needs Z and R with its cycle's code"
  wrong_cycle_word     | "needs P for G82 and Q for G83 or G73, and may not have them otherwise"
  heights_out_of_order | "needs R above the bottom Z, and no higher than the starting height"
  incremental_height   | "gives a cycle's Z or R in G91"
  no_hole              | "has Z, R, P, Q or L in a cycle, with no X, Y or cycle's code"
  absolute_repeat      | "repeats a hole in G90, which allows only L0 and L1"
}

pub fn Settings.check(self, block: Block) {
  // A hole is drilled at a known place and feed, and never leaves the tool down at its bottom.
  claim if succeeds and @hole_count(block) > 0 {
    @after(block).knows_position()
      and @after(block).feed > 0
      and @after(block).cycle is some(cycle)
      and @after(block).z is some(z)
      and cycle.bottom < z <= cycle.start
  }

  // In a cycle, nothing but a hole changes the tool's height.
  claim if succeeds and @after(block).cycle is not none and @hole_count(block) == 0 {
    @after(block).z == @z
  }

  // Whatever is in force, a stop is allowed just if it's alone with its N. It then drills nothing.
  claim if block.stop is not none {
    succeeds == (Block { ..block, label: none, stop: none } == Block {})
  }

  claim if succeeds and block.stop is not none { @hole_count(block) == 0 }

  if block.stop is not none { return check_stop(block) }
  if block.is_dwell { return check_dwell(block) }

  modes = @before_moving(block)
  has_axis = block.x is not none or block.y is not none or block.z is not none
  in_cycle = block.cycle is not none or modes.cycle is not none
  has_arc_word =
    block.i is not none or block.j is not none or (block.r is not none and not in_cycle)

  if (block.compensation is some(:on)) != (block.length_offset is not none) {
    fail Mistake.offset_without_slot
  }

  if in_cycle {
    check_cycle(block, self, modes)
  } else if has_cycle_word(block) {
    fail Mistake.stray_cycle_word
  }

  if has_arc_word and (block.goes_home or not modes.motion.is_arc()) { fail Mistake.stray_arc_word }
  if block.changes_tool and (has_axis or has_arc_word) { fail Mistake.change_while_moving }
  if block.changes_tool and modes.tool is none { fail Mistake.no_next_tool }
  if modes.spindle is not some(:stopped) and modes.speed == 0 { fail Mistake.no_speed }
  if modes.feed != 0 and modes.units is none { fail Mistake.no_units }

  if block.goes_home {
    is_direct = modes.distance is :incremental
      and [block.x, block.y, block.z].all(word => word is none or word == 0)
    if not has_axis or not is_direct { fail Mistake.indirect_home }
  } else if not in_cycle and (has_axis or has_arc_word) {
    check_move(block, modes, @after(block))
  }
}

// A stop stands alone on its line. A Block doesn't keep an O number, so `check_beside_o_number` in
// gcode.stet refuses that one word.
fn check_stop(block: Block) {
  if block != (Block { label: block.label, stop: block.stop }) { fail Mistake.crowded_stop }
}

// A dwell stands alone with its time, and `check_beside_o_number` does the same for it.
fn check_dwell(block: Block) {
  bare = Block { label: block.label, is_dwell: true }
  is_clear = match block.x {
    some(seconds) => seconds >= 0 and block == Block { ..bare, x: seconds }
    none => block.dwell_time is not none and block == Block { ..bare, dwell_time: block.dwell_time }
  }

  if not is_clear { fail Mistake.unclear_dwell }
}

fn has_cycle_word(block: Block) -> Bool {
  block.dwell_time is not none or block.peck is not none or block.repeats is not none
}

// `modes` is what's in force for the line's move.
fn check_cycle(block: Block, before: Settings, modes: Settings) {
  if block.ends_cycle() { fail Mistake.cycle_and_its_end }
  if block.changes_tool or block.goes_home or block.i is not none or block.j is not none {
    fail Mistake.not_in_cycle
  }

  if modes.units != before.units
      or modes.work_offset != before.work_offset
      or modes.length_offset != before.length_offset {
    fail Mistake.change_in_cycle
  }

  // This holds even for a line that drills nothing, since a preamble has to give the cycle again.
  if modes.feed == 0 { fail Mistake.no_feed }
  if not modes.knows_position() { fail Mistake.unknown_start }

  cycle = modes.cycle else fail Mistake.no_heights
  has_height = block.z is not none or block.r is not none
  if has_height and modes.distance is :incremental { fail Mistake.incremental_height }
  if (has_height or has_cycle_word(block)) and not block.names_hole() { fail Mistake.no_hole }
  if (block.repeats else 1) > 1 and modes.distance is :absolute { fail Mistake.absolute_repeat }
  if not (cycle.bottom < cycle.r <= cycle.start) { fail Mistake.heights_out_of_order }
  if (cycle.dwell is not none) != cycle.kind.needs_p
      or (cycle.peck is not none) != cycle.kind.needs_q {
    fail Mistake.wrong_cycle_word
  }

  if not before.after(block).knows_position() { fail Mistake.lost_position }
}

fn check_move(block: Block, start: Settings, end: Settings) {
  if start.units is none { fail Mistake.no_units }
  if start.tool is none { fail Mistake.no_tool }

  if start.motion is not :rapid {
    if start.feed == 0 { fail Mistake.no_feed }
    if not start.knows_position() { fail Mistake.unknown_start }
  }

  has_center = block.i is not none or block.j is not none
  if start.motion.is_arc() and has_center == (block.r is not none) {
    fail Mistake.arc_without_center
  }

  for (word, position) in [(block.x, end.x), (block.y, end.y), (block.z, end.z)] {
    if word is not none and position is none { fail Mistake.lost_position }
  }
}
