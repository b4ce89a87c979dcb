// A cutting program, and how one is put together from an upload.
import ./gcode
import ./settings { Settings }

const max_lines = 1_000_000
const max_bytes = 48 << 20

// Each line is as a mill is sent it. One that had only comments is kept as an empty line, so that
// lines have the numbers that they have in the operator's file.
pub data Program { lines: Frozen<List<Text>> }

// Why a program is refused.
pub data Flaw { line: Int, explanation: Text }

// The lines of an upload that have arrived so far.
pub type Draft {
  lines: List<Text> = [],
  bytes: Int = 0,
  settings: Settings = Settings {},
  has_ended: Bool = false,
}

pub fn Draft.new() -> Draft { Draft {} }

pub fn Draft.add(edit self, source: [u8]) {
  block = gcode.parse(source) catch reason { fail @flaw(reason.explanation) }
  line = block.text()

  // A mill stops at the end, so it would never confirm a line after that, even an empty one.
  if @has_ended {
    if line.is_empty() { return }
    fail Flaw { line: @lines.size, explanation: "ends the program, but more code follows" }
  }

  @settings.check(block) catch mistake { fail @flaw(mistake.explanation) }
  if @lines.size >= max_lines or line.size > max_bytes - @bytes {
    fail @flaw("makes the program too big")
  }

  @bytes += line.size
  @lines.push(line)
  @settings = @settings.after(block)
  @has_ended = block.ending is not none
}

// Returns a flaw in the line that comes next.
fn Draft.flaw(self, explanation: Str) -> Flaw { Flaw { line: @lines.size + 1, explanation } }

pub fn Draft.finish(take self) -> Program {
  // The file may have been cut short, which would leave the tool spinning in the part.
  if not @has_ended { fail @flaw("should be M2 or M30, to end the program") }
  Program { lines: Frozen.of(@lines) }
}
