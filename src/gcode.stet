// The subset of G-code that the spool knows: how a line is read, and how it's written for a mill.
// What a line does is in settings.stet.
must only panic explicitly

pub type Number = Decimal(4)
pub type Length = Number where -9_999.9999 <= it <= 9_999.9999  // in the units in force
pub type Peck = Length where it > 0
pub type FeedRate = Number where 0 <= it <= 99_999.9999  // in those units per minute
pub type Speed = Int where 0 <= it <= 99_999             // in turns per minute
pub type Slot = Int where 0 <= it <= 9_999               // a tool or a length offset
pub type Label = Int where 0 <= it <= 999_999_999
pub type Milliseconds = Int where 0 <= it <= 99_999
pub type Repeats = Int where 0 <= it <= 9_999

pub table Motion   | code: Str {
  rapid            | "G0"
  straight         | "G1"
  clockwise        | "G2"
  counterclockwise | "G3"
}

pub fn Motion.is_arc(self) -> Bool { self is :clockwise | :counterclockwise }

pub table CycleKind | code: Str | needs_p: Bool | needs_q: Bool {
  drill             | "G81"     | false         | false
  drill_and_dwell   | "G82"     | true          | false
  peck              | "G83"     | false         | true
  break_chips       | "G73"     | false         | true
  ream              | "G85"     | false         | false
}

pub table Units | code: Str {
  inches        | "G20"
  millimeters   | "G21"
}

pub table Distance | code: Str {
  absolute         | "G90"
  incremental      | "G91"
}

// Where a hole leaves the tool.
pub table Retract | code: Str {
  to_start        | "G98"
  to_r            | "G99"
}

// for the tool's length
pub table Compensation | code: Str {
  on                   | "G43"
  off                  | "G49"
}

pub table Spindle | code: Str {
  forward         | "M3"
  backward        | "M4"
  stopped         | "M5"
}

pub table Coolant | code: Str {
  on              | "M8"
  off             | "M9"
}

// A pause, until the mill's start button is pressed.
pub table Stop | code: Str {
  always       | "M0"
  optional     | "M1"  // only if a switch on the mill's panel is on
}

pub table Ending | code: Str {
  end            | "M2"
  rewind         | "M30"
}

pub table WorkOffset | code: Str {
  g54                | "G54"
  g55                | "G55"
  g56                | "G56"
  g57                | "G57"
  g58                | "G58"
  g59                | "G59"
}

// What one line says. A line with nothing but comments is `Block {}`.
pub data Block {
  label: Label? = none,  // N
  motion: Motion? = none,
  cycle: CycleKind? = none,
  units: Units? = none,
  distance: Distance? = none,
  retract: Retract? = none,
  work_offset: WorkOffset? = none,
  compensation: Compensation? = none,
  goes_home: Bool = false,         // G28
  is_dwell: Bool = false,          // G4
  no_canned_cycle: Bool = false,   // G80
  // These three modes are always in force, since the subset has no code that leaves them.
  xy_plane: Bool = false,          // G17
  no_cutter_offset: Bool = false,  // G40
  feed_per_minute: Bool = false,   // G94
  x: Length? = none,
  y: Length? = none,
  z: Length? = none,
  i: Length? = none,
  j: Length? = none,
  r: Length? = none,
  dwell_time: Milliseconds? = none,  // P
  peck: Peck? = none,                // Q
  repeats: Repeats? = none,          // L
  length_offset: Slot? = none,       // H
  feed: FeedRate? = none,            // F
  speed: Speed? = none,              // S
  tool: Slot? = none,                // T
  changes_tool: Bool = false,        // M6
  spindle: Spindle? = none,
  coolant: Coolant? = none,
  stop: Stop? = none,
  ending: Ending? = none,
}

pub fn Block.ends_cycle(self) -> Bool { @no_canned_cycle or @motion is not none }

// Whether the line says where to drill, if it's in a cycle.
pub fn Block.names_hole(self) -> Bool { @cycle is not none or @x is not none or @y is not none }

// Why a line can't be read.
pub table Unreadable | explanation: Str {
  character          | "has a character that isn't G-code"
  comment            | "has a comment that isn't closed"
  number             | "has a number that's missing, out of range or finer than 0.0001"
  dwell_time         | "needs P to be 0 to 99999 milliseconds, with no point"
  numbered_dwell     | "has an O number beside a dwell"
  numbered_stop      | "has an O number beside M0 or M1"
  repeat             | "says the same kind of thing twice"
  letter_o           | "has a letter O after another word, perhaps for a zero"
  line_break         | "has a line break that's only a CR"
  semicolon          | "has something after a semicolon that isn't a comment in parentheses"
}

// A word that isn't in the subset, such as "G84" or "A90". It holds no text, since the proofs
// about saved jobs need `parse` to return, which code that allocates may not.
pub data UnknownCode { letter: u8, number: Number? }

pub fn UnknownCode.explanation(self) -> Text {
  digits = if @number is some(number) { number.text().without_trailing_zeros() } else { "" }
  "has a code that the spool doesn't know: {Char(@letter.upper_ascii())}{digits}"
}

// ## Reading

const number_characters = ascii_set("+-.0123456789")

// A line of a file, with what its block leaves out.
pub data SourceLine {
  block: Block,
  has_word: Bool,     // even if it's only an O number
  is_boundary: Bool,  // a % or an O number, which stand at the ends of a program
}

pub fn parse(line: [u8]) -> Block {
  claim never panics
  claim terminates

  parse_source(line).block
}

pub fn parse_source(line: [u8]) -> SourceLine {
  claim never panics
  claim terminates

  var block = Block {}, rest = line.trim(), has_word = false, has_program_number = false
  if rest == "%" { return SourceLine { block, has_word, is_boundary: true } }

  // An editor shows this as two lines, which mustn't be run as one, or dropped as one comment.
  if rest.has('\r') { fail Unreadable.line_break }

  while rest.first() is some(first) and first != ';' {
    if first == '(' {
      rest = rest.cut(')').1 else fail Unreadable.comment
    } else if first.is_letter() {
      // A program's number is dropped, so "Z1O0" would pass for "Z1".
      if first is 'O' | 'o' {
        if has_word { fail Unreadable.letter_o }
        has_program_number = true
      }

      has_word = true

      rest = rest[1..].trim_start()
      size = rest.skip(0, number_characters)
      block.add_word(first.lower_ascii(), rest[..size])
      rest = rest[size..]
    } else {
      fail Unreadable.character
    }

    rest = rest.trim_start()
  }

  check_block_end(rest)
  if has_program_number { check_beside_o_number(block) }
  SourceLine { block, has_word, is_boundary: has_program_number }
}

// A stop or a dwell stands alone on its line. `check_stop` and `check_dwell` in settings.stet
// refuse every other word, but they can't see an O number, since a Block doesn't keep it.
fn check_beside_o_number(block: Block) {
  if block.is_dwell { fail Unreadable.numbered_dwell }
  if block.stop is not none { fail Unreadable.numbered_stop }
}

// A semicolon ends a block, and a line is sent as one block, so a word after it would be lost.
fn check_block_end(ending: [u8]) {
  var rest = ending
  while rest.first() is some(first) {
    match first {
      ';' => rest = rest[1..]
      '(' => rest = rest.cut(')').1 else fail Unreadable.semicolon
      else => fail Unreadable.semicolon
    }

    rest = rest.trim_start()
  }
}

fn Block.add_word(edit self, letter: u8, number: [u8]) {
  match letter {
    'g' => @add_g_code(number)
    'm' => @add_m_code(number)
    'x' => set_once(edit @x, Length.of(decimal(number)))
    'y' => set_once(edit @y, Length.of(decimal(number)))
    'z' => set_once(edit @z, Length.of(decimal(number)))
    'i' => set_once(edit @i, Length.of(decimal(number)))
    'j' => set_once(edit @j, Length.of(decimal(number)))
    'r' => set_once(edit @r, Length.of(decimal(number)))
    'p' => set_once(edit @dwell_time, milliseconds(number))
    'q' => set_once(edit @peck, Peck.of(decimal(number)))
    'l' => set_once(edit @repeats, Repeats.of(whole(number)))
    'f' => set_once(edit @feed, FeedRate.of(decimal(number)))
    's' => set_once(edit @speed, Speed.of(whole(number)))
    't' => set_once(edit @tool, Slot.of(whole(number)))
    'h' => set_once(edit @length_offset, Slot.of(whole(number)))
    'n' => set_once(edit @label, Label.of(whole(number)))
    'o' => _ = whole(number)  // A program's number means nothing to a mill that doesn't store it.
    else => fail unknown(letter, number)
  }
}

fn Block.add_g_code(edit self, number: [u8]) {
  code = code_number('g', number)
  match code {
    0..=3 => set_once(edit @motion, Motion.all[code])
    4 if @is_dwell => fail Unreadable.repeat
    4 => @is_dwell = true
    17 => @xy_plane = true
    20 => set_once(edit @units, Units.inches)
    21 => set_once(edit @units, Units.millimeters)
    28 => @goes_home = true
    40 => @no_cutter_offset = true
    43 => set_once(edit @compensation, Compensation.on)
    49 => set_once(edit @compensation, Compensation.off)
    54..=59 => set_once(edit @work_offset, WorkOffset.all[code - 54])
    73 => set_once(edit @cycle, CycleKind.break_chips)
    80 => @no_canned_cycle = true
    81 => set_once(edit @cycle, CycleKind.drill)
    82 => set_once(edit @cycle, CycleKind.drill_and_dwell)
    83 => set_once(edit @cycle, CycleKind.peck)
    85 => set_once(edit @cycle, CycleKind.ream)
    90 => set_once(edit @distance, Distance.absolute)
    91 => set_once(edit @distance, Distance.incremental)
    94 => @feed_per_minute = true
    98 => set_once(edit @retract, Retract.to_start)
    99 => set_once(edit @retract, Retract.to_r)
    else => fail unknown('g', number)
  }
}

fn Block.add_m_code(edit self, number: [u8]) {
  match code_number('m', number) {
    0 => set_once(edit @stop, Stop.always)
    1 => set_once(edit @stop, Stop.optional)
    2 => set_once(edit @ending, Ending.end)
    3 => set_once(edit @spindle, Spindle.forward)
    4 => set_once(edit @spindle, Spindle.backward)
    5 => set_once(edit @spindle, Spindle.stopped)
    6 => @changes_tool = true
    8 => set_once(edit @coolant, Coolant.on)
    9 => set_once(edit @coolant, Coolant.off)
    30 => set_once(edit @ending, Ending.rewind)
    else => fail unknown('m', number)
  }
}

// Some mills have codes with a fraction, such as G84.2 for tapping.
fn code_number(letter: u8, number: [u8]) -> Int {
  whole(number) catch _ { fail UnknownCode { letter, number: decimal(number) } }
}

fn unknown(letter: u8, number: [u8]) -> UnknownCode {
  UnknownCode { letter, number: decimal(number) catch _ { none } }
}

// `value` is none for a number that's out of range.
fn set_once<T: Copy>(edit field: T?, take value: T?) {
  if value is none { fail Unreadable.number }
  if field is not none { fail Unreadable.repeat }
  field = value
}

fn decimal(number: [u8]) -> Number {
  text = number.utf8() else fail Unreadable.number
  Number.read(text) else fail Unreadable.number
}

// Some programs write a whole number with a point, as in "S1200.".
fn whole(number: [u8]) -> Int {
  (digits, fraction) = number.cut('.')
  if fraction is some(places) and places.any(digit => digit != '0') { fail Unreadable.number }
  digits.parse_digits(10) else fail Unreadable.number
}

// Some mills read "P1." as a second.
fn milliseconds(number: [u8]) -> Milliseconds {
  count = number.parse_digits(10) else fail Unreadable.dwell_time
  Milliseconds.of(count) else fail Unreadable.dwell_time
}

// ## Writing

// Returns the line as a mill is sent it, in capitals and without comments.
pub fn Block.text(self) -> Text {
  // A line break would let one line pass for two, in the protocol and in a mill's buffer.
  claim not result.has('\n')

  var line = ""
  if @label is some(label) { add(edit line, "N{label}") }
  if @motion is some(motion) { add(edit line, motion.code) }
  if @xy_plane { add(edit line, "G17") }
  if @units is some(units) { add(edit line, units.code) }
  if @no_cutter_offset { add(edit line, "G40") }
  if @compensation is some(compensation) { add(edit line, compensation.code) }
  if @work_offset is some(offset) { add(edit line, offset.code) }
  if @no_canned_cycle { add(edit line, "G80") }
  if @distance is some(distance) { add(edit line, distance.code) }
  if @feed_per_minute { add(edit line, "G94") }
  if @retract is some(retract) { add(edit line, retract.code) }
  if @cycle is some(kind) { add(edit line, kind.code) }
  if @goes_home { add(edit line, "G28") }
  if @is_dwell { add(edit line, "G4") }
  if @x is some(x) { add(edit line, "X{with_point(x)}") }
  if @y is some(y) { add(edit line, "Y{with_point(y)}") }
  if @z is some(z) { add(edit line, "Z{with_point(z)}") }
  if @i is some(i) { add(edit line, "I{with_point(i)}") }
  if @j is some(j) { add(edit line, "J{with_point(j)}") }
  if @r is some(r) { add(edit line, "R{with_point(r)}") }
  if @dwell_time is some(time) { add(edit line, "P{time}") }
  if @peck is some(depth) { add(edit line, "Q{with_point(depth)}") }
  if @repeats is some(count) { add(edit line, "L{count}") }
  if @length_offset is some(slot) { add(edit line, "H{slot}") }
  if @feed is some(feed) { add(edit line, "F{with_point(feed)}") }
  if @speed is some(speed) { add(edit line, "S{speed}") }
  if @tool is some(tool) { add(edit line, "T{tool}") }
  if @changes_tool { add(edit line, "M6") }
  if @spindle is some(spindle) { add(edit line, spindle.code) }
  if @coolant is some(coolant) { add(edit line, coolant.code) }
  if @stop is some(stop) { add(edit line, stop.code) }
  if @ending is some(ending) { add(edit line, ending.code) }
  line
}

fn add(edit line: Text, word: Str) {
  proved require not line.has('\n') and not word.has('\n')

  claim not line.has('\n')

  if not line.is_empty() { line.push(' ') }
  line.add(word)
}

// Many older mills read "X10" as ten of their smallest steps, but all read "X10." as ten units.
fn with_point(number: Number) -> Text {
  claim not result.has('\n')

  text = number.text().without_trailing_zeros()
  if text.has('.') { text } else { "{text}." }
}
