// A model of a mill, for the tests. It reads the text that it's sent, and shares no code with the
// spool. Unlike the spool, it knows its own offsets, so it knows where the tool really is.

pub data ModelMill {
  modes: Map<Text, Text> = Map(),  // The last word of each kind, such as "units" => "G21".
  at: [Int; 3] = [0, 0, top],      // In nanometers, from the mill's own origin.
  cuts: List<Text> = [],           // Each cutting move or dwell, with all that was in force for it.
}

pub const top = 20_000_000_000_000

fn kind_of(word: Str) -> Text {
  match word {
    "G0" | "G1" | "G2" | "G3" => "motion"
    "G20" | "G21" => "units"
    "G90" | "G91" => "distance"
    "G98" | "G99" => "retract"
    "G43" | "G49" => "length"
    "G54" | "G55" | "G56" | "G57" | "G58" | "G59" => "offset"
    "M3" | "M4" | "M5" => "spindle"
    "M8" | "M9" => "coolant"
    else => if word[0] is 'F' | 'S' | 'T' | 'H' { word[..1] } else { "" }
  }
}

fn ModelMill.mode(self, kind: Str) -> Text { @modes.get(kind) else "" }

fn number_in(word: Str) -> F64 { word[1..].to_float() else panic("that's not a number") }

// Returns where the program's zero is on an axis.
fn ModelMill.zero(self, axis: Int) -> Int {
  offset = (@mode("offset").last_bytes(1).to_int() else 0) * 1_000_003 * (axis + 1)
  if axis < 2 or @mode("length") != "G43" { return offset }
  offset + (@mode("H")[1..].to_int() else panic("G43 had no H")) * 7_000_001
}

pub fn ModelMill.run(edit self, line: Str) {
  words = line.words().list()
  if words.has("G4") {
    @cuts.push("{line} at {@at}")
    return
  }

  for word in words {
    if kind_of(word) != "" { @modes[kind_of(word)] = word }
  }

  if words.has("M6") {
    @modes["tool"] = @mode("T")
    @modes["spindle"] = "M5"
    @at = [-5, -5, top]
  }

  from = @at
  for word in words {
    axis = "XYZ".find(word[0]) else continue
    per_unit = if @mode("units") == "G20" { 25_400_000.0 } else { 1_000_000.0 }
    amount = (number_in(word) * per_unit).round().to_int() else panic("that's out of range")
    @at[axis] = if words.has("G28") {
      [0, 0, top][axis]
    } else if @mode("distance") == "G91" {
      @at[axis] + amount
    } else {
      @zero(axis) + amount
    }
  }

  if @at != from and @mode("motion") != "G0" and not words.has("G28") {
    used = ["motion", "units", "tool", "F", "S", "spindle", "coolant"].map(kind => @mode(kind))
    @cuts.push("{from} to {@at} by {line} with {used}")
  }
}
