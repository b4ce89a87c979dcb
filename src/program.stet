// A cutting program, and how one is put together from an upload.
import ./gcode { Block, Length, SourceLine, Units, UnknownCode, Unreadable }
import ./settings { Settings }

const max_lines = 1_000_000
const max_bytes = 48 << 20  // as it's uploaded or as it's sent, whichever is less

// The store can't hold a row of over 64 MiB, and adds a little to each line.
const max_sent_bytes = 60 << 20

const too_big = "makes the program too big"

pub data Height { amount: Length, units: Units }

// Reads a height such as "5mm" or "0.2in".
pub fn Height.read(text: Str) -> Height? {
  units: Units = if text.ends_with("in") { :inches } else { :millimeters }
  number = try text.strip_suffix(suffix(units))
  Height { amount: try Length.of(try gcode.Number.read(number)), units }
}

pub fn Height.text(self) -> Text { "{@amount.text().without_trailing_zeros()}{suffix(@units)}" }

table suffix(units: Units) -> Str {
  :inches      => "in"
  :millimeters => "mm"
}

// A ten-thousandth of either unit is a whole number of nanometers.
pub fn Height.nanometers(self) -> Int {
  @amount.units * if @units is :inches { 2_540 } else { 100 }
}

// The tool counts as raised when its Z is at least `clearance`, in any work offset.
//
// Each line is as a mill is sent it. One that had only comments is kept as an empty line, so that
// lines have the numbers that they have in the operator's file.
pub data Program { clearance: Height, lines: Frozen<List<Text>> }

// Why a program is refused.
pub data Flaw { line: Int, explanation: Text }

// The size of some lines, without their ends.
data ByteCount { uploaded: Int = 0, sent: Int = 0 }

fn ByteCount.with_line(self, source: [u8], sent: Str) -> ByteCount {
  ByteCount { uploaded: @uploaded + source.size, sent: @sent + sent.size }
}

fn is_too_big(line_count: Int, bytes: ByteCount) -> Bool {
  line_count > max_lines
    or min(bytes.uploaded, bytes.sent) > max_bytes
    or bytes.sent > max_sent_bytes
}

// The lines of an upload that have arrived so far.
pub type Draft {
  lines: List<Text> = [],
  lines_after_end: Int = 0,  // These are dropped, but a flaw's line number counts them.
  bytes: ByteCount = ByteCount {},
  settings: Settings = Settings {},
  has_begun: Bool = false,  // whether any line has had a word
  has_ended: Bool = false,
}

pub fn Draft.new() -> Draft { Draft {} }

pub fn Draft.add(edit self, source: [u8]) {
  // Each line up to the end is kept, in its place, and no code after the end is accepted.
  claim if succeeds {
    gcode.parse(source) returns block
      and if old @has_ended {
        block.text() == "" and @lines == old @lines
      } else {
        @lines == old @lines + [block.text()]
      }
  }

  // Within a million lines, a program is only too big if it's sent as over 60 MiB, or has over 48
  // both as it's uploaded and as it's sent. These are README.md's figures, written out so that a
  // slip in one of the constants above breaks the claim, and doesn't change it too.
  claim if fails Flaw(flaw) and flaw.explanation == too_big and old @lines.size < 1_000_000 {
    gcode.parse(source) returns block
      and old @bytes.sent + block.text().size
        > if old @bytes.uploaded + source.size > 48 << 20 { 48 << 20 } else { 60 << 20 }
  }

  parsed = @parse(source)
  block = parsed.block
  if @has_ended { return @drop_after_end(block) }
  @check_not_joined(parsed)
  @settings.check(block) catch mistake { fail @flaw(mistake.explanation) }

  line = block.text()
  bytes = @bytes.with_line(source, line)
  if is_too_big(@lines.size + 1, bytes) { fail @flaw(too_big) }

  @lines.push(line)
  @bytes = bytes
  @settings = @settings.after(block)
  @has_begun = @has_begun or parsed.has_word
  @has_ended = block.ending is not none
}

fn Draft.parse(self, source: [u8]) -> SourceLine {
  gcode.parse_source(source) catch e {
    match e {
      Unreadable(reason) => fail @flaw(reason.explanation)
      UnknownCode(code) => fail @flaw(code.explanation())
    }
  }
}

// A mill stops at the end, so it would never confirm a line after that, even an empty one.
fn Draft.drop_after_end(edit self, block: Block) {
  if not block.text().is_empty() {
    fail Flaw { line: @lines.size, explanation: "ends the program, but more code follows" }
  }

  @lines_after_end += 1
}

// A file that was cut short mustn't be finished by the one after it.
fn Draft.check_not_joined(self, line: SourceLine) {
  if @has_begun and line.is_boundary {
    fail @flaw("has a % or an O number before M2 or M30, so the program may have been cut short")
  }
}

// Returns a flaw in the line that comes next.
fn Draft.flaw(self, explanation: Str) -> Flaw {
  Flaw { line: @lines.size + @lines_after_end + 1, explanation }
}

pub fn Draft.finish(take self, clearance: Height) -> Program {
  claim if succeeds { result.lines == @lines and result.clearance == clearance }

  // The file may have been cut short, which would leave the tool spinning in the part.
  if not @has_ended { fail @flaw("should be M2 or M30, to end the program") }
  Program { clearance, lines: Frozen.of(@lines) }
}
