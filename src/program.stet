// A cutting program, and how one is put together from an upload.
import ./rejection { Rejection }

const max_lines = 1_000_000
const max_bytes = 48 << 20

// The lines are shared, so a copy of a Program costs nothing.
pub data Program { lines: Frozen<List<Text>> }

// The lines of an upload that have arrived so far.
pub type Draft { lines: List<Text> = [], bytes: Int = 0 }

pub fn Draft.new() -> Draft { Draft {} }

pub fn Draft.add(edit self, line: Str) {
  if @lines.size >= max_lines or line.size > max_bytes - @bytes { fail Rejection.too_big }
  @bytes += line.size
  @lines.push(line)
}

pub fn Draft.finish(take self) -> Program { Program { lines: Frozen.of(@lines) } }
