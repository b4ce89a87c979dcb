// A cutting program, and how one is put together from an upload.
import ./gcode

const max_lines = 1_000_000
const max_bytes = 48 << 20

// Each line is as a mill is sent it. One that had only comments is kept as an empty line, so that
// lines have the numbers that they have in the operator's file.
pub data Program { lines: Frozen<List<Text>> }

// Why a program is refused.
pub data Flaw { line: Int, explanation: Text }

// The lines of an upload that have arrived so far.
pub type Draft { lines: List<Text> = [], bytes: Int = 0 }

pub fn Draft.new() -> Draft { Draft {} }

pub fn Draft.add(edit self, source: [u8]) {
  block = gcode.parse(source) catch reason { fail @flaw(reason.explanation) }
  line = block.text()
  if @lines.size >= max_lines or line.size > max_bytes - @bytes {
    fail @flaw("makes the program too big")
  }

  @bytes += line.size
  @lines.push(line)
}

// Returns a flaw in the line that comes next.
fn Draft.flaw(self, explanation: Str) -> Flaw { Flaw { line: @lines.size + 1, explanation } }

pub fn Draft.finish(take self) -> Program { Program { lines: Frozen.of(@lines) } }
