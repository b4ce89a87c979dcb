// A model of a mill, for the tests. It reads the text that it's sent, and shares no code with the
// spool. Unlike the spool, it knows its own offsets, so it knows where the tool really is.

pub data ModelMill {
  modes: Map<Text, Text> = Map(),  // The last word of each kind, such as "units" => "G21".
  at: [Int; 3] = [0, 0, top],  // In nanometers, from the mill's own origin.
  cuts: List<Text> = [],  // Each cutting move, dwell or pause, with all that was in force for it.
  holes: List<Text> = [],  // The bottom of each hole, such as "X10 Y10 Z-8". Each is a cut too.
  starting_height: Int = 0,
  optional_stop: Bool = false,  // The switch on the panel.
}

pub const top = 20_000_000_000_000

fn kind_of(word: Str) -> Text {
  match word {
    "G0" | "G1" | "G2" | "G3" => "motion"
    "G20" | "G21" => "units"
    "G90" | "G91" => "distance"
    "G73" | "G80" | "G81" | "G82" | "G83" | "G85" => "cycle"
    "G98" | "G99" => "retract"
    "G43" | "G49" => "length"
    "G54" | "G55" | "G56" | "G57" | "G58" | "G59" => "offset"
    "M3" | "M4" | "M5" => "spindle"
    "M8" | "M9" => "coolant"
    else => if word[0] is 'F' | 'S' | 'T' | 'H' { word[..1] } else { "" }
  }
}

fn ModelMill.mode(self, kind: Str) -> Text { @modes.get(kind) else "" }

fn number_in(word: Str) -> F64 { word[1..].to_float() else panic("that's not a number") }

// Returns where the program's zero is on an axis.
fn ModelMill.zero(self, axis: Int) -> Int {
  offset = (@mode("offset").last_bytes(1).to_int() else 0) * 1_000_003 * (axis + 1)
  if axis < 2 or @mode("length") != "G43" { return offset }
  offset + (@mode("H")[1..].to_int() else panic("G43 had no H")) * 7_000_001
}

pub fn ModelMill.run(edit self, line: Str) {
  words = line.words().list()
  was_in_cycle = @is_in_cycle()
  if words.has("G4") {
    @cuts.push("{line} at {@at}")
    return
  }

  if words.has("M0") or (words.has("M1") and @optional_stop) { @pause(line) }

  for word in words {
    if kind_of(word) != "" { @modes[kind_of(word)] = word }
  }

  if words.has("M6") {
    @modes["tool"] = @mode("T")
    @modes["spindle"] = "M5"
    @at = [-5, -5, top]
  }

  if words.any(word => kind_of(word) == "motion") { @modes["cycle"] = "G80" }
  if @is_in_cycle() {
    if not was_in_cycle { @starting_height = @at[2] }
    @run_in_cycle(words)
    return
  }

  from = @at
  @move_along("XYZ", words)
  if @at != from and @mode("motion") != "G0" and not words.has("G28") {
    @cuts.push("{from} to {@at} by {line} with {@mode("motion")} {@in_force(used_to_cut)}")
  }
}

fn ModelMill.pause(edit self, line: Str) {
  @cuts.push("{line} at {@at}")
  @modes["spindle"] = "M5"
  @modes["coolant"] = "M9"
}

const used_to_cut = "units tool F S spindle coolant"

// Returns the last word of each of these kinds.
pub fn ModelMill.in_force(self, kinds: Str) -> Text {
  kinds.words().filter_map(kind => @modes.get(kind)).join(" ")
}

fn ModelMill.nanometers(self, word: Str) -> Int {
  per_unit = if @mode("units") == "G20" { 25_400_000.0 } else { 1_000_000.0 }
  (number_in(word) * per_unit).round().to_int() else panic("that's out of range")
}

fn ModelMill.move_along(edit self, axes: Str, words: [Str]) {
  for word in words {
    axis = axes.find(word[0]) else continue
    @at[axis] = if words.has("G28") {
      [0, 0, top][axis]
    } else if @mode("distance") == "G91" {
      @at[axis] + @nanometers(word)
    } else {
      @zero(axis) + @nanometers(word)
    }
  }
}

// Returns where the tool is in millimeters from the program's zero, such as "X10 Y10 Z2".
pub fn ModelMill.position(self) -> Text { @describe(@at) }

// Returns how far the tool is above the program's zero, in nanometers.
pub fn ModelMill.height(self) -> Int { @at[2] - @zero(2) }

fn ModelMill.describe(self, place: [Int; 3]) -> Text {
  List
    .filled_by(3, axis => "{"XYZ"[axis..axis + 1]}{F64(place[axis] - @zero(axis)) / 1e6}")
    .join(" ")
}

// ## Cycles

fn ModelMill.is_in_cycle(self) -> Bool { @mode("cycle") is not "" | "G80" }

fn ModelMill.run_in_cycle(edit self, words: [Str]) {
  // A real mill would stop with an alarm.
  expect not words.has("M6") and not words.has("G28") and number_in(@mode("F")) > 0.0

  has_code = words.has(@mode("cycle"))
  if has_code {
    @modes.retain((kind, _) => kind is not "Z" | "R" | "P" | "Q")
  }

  for word in words {
    if word[0] is 'Z' | 'R' { expect @mode("distance") == "G90" }
    if word[0] is 'Z' | 'R' | 'P' | 'Q' { @modes[word[..1]] = word }
  }

  if not has_code and not words.any(word => word[0] is 'X' | 'Y') { return }
  repeats = (words.first_where(word => word[0] == 'L') else "L1")[1..].to_int() else panic("bad L")
  if repeats == 0 { @move_along("XY", words) }
  for _ in 0..repeats {
    @move_along("XY", words)
    @drill()
  }
}

fn ModelMill.drill(edit self) {
  from = @at
  bottom = [from[0], from[1], @zero(2) + @nanometers(@mode("Z"))]
  r = @zero(2) + @nanometers(@mode("R"))
  expect bottom[2] < r <= @starting_height

  @at[2] = if @mode("retract") == "G99" { r } else { @starting_height }
  @holes.push(@describe(bottom))
  @cuts.push("{from} to {bottom} to {@at} with {@in_force("cycle R P Q {used_to_cut}")}")
}

// Returns a mill that another job left in G99, in the middle of a cycle.
pub fn ModelMill.left_drilling() -> ModelMill {
  var mill = ModelMill {}
  for line in ["G20 G57 G90 T9 M6", "G1 G43 X1. Y1. Z3. H9 F5.", "G99 G82 Z-1. R2. P9", "G91"] {
    mill.run(line)
  }

  ModelMill { ..mill, cuts: [], holes: [] }
}

// Returns a mill that was left in another cycle, once it has run these lines.
pub fn mill_after(lines: [Text]) -> ModelMill {
  var mill = ModelMill.left_drilling()
  for line in lines { mill.run(line) }
  mill
}
