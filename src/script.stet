// The lines of one run of a job: a preamble, and then the program from a restart point on.
import ./preamble
import ./program { Program }
import ./restart { is_point_in, Point }
import ./settings { Settings }

pub type Script {
  pub readonly preamble: List<Text>,
  pub readonly program: Frozen<List<Text>>,
  pub readonly skipped: Int,  // how many of the program's lines come before the restart point
} where 0 <= skipped < program.size

pub spec fn Script.lines(self) -> [Text] { @preamble + @program[@skipped..] }

pub spec fn is_script_for(script: Script, program: Program, from: Point) -> Bool {
  script.preamble == preamble.lines(from)
    and script.program == program.lines
    and script.skipped == from.line - 1
}

pub fn Script.new(program: Program, from: Point) -> Script {
  require from.line <= program.lines.size

  claim result.lines() == preamble.lines(from) + program.lines[from.line - 1..]
  claim is_script_for(result, program, from)

  Script { preamble: preamble.lines(from), program: program.lines, skipped: from.line - 1 }
}

// Whatever a mill was left in, it meets each line after a restart with the settings that an
// unbroken run has there. So that line makes the same move, or drills the same holes.
pub proof fn resumes_as_written(program: Program, from: Point, left: Settings, done: Int) {
  require is_point_in(program, from) and 1 < from.line <= done + 1 <= program.lines.size

  claim if preamble.lines(from) returns lead_in {
    restart.run(left, lead_in + program.lines[from.line - 1..done])
      == restart.run(Settings {}, program.lines[..done])
  }

  skipped = program.lines[..from.line - 1]
  rest = program.lines[from.line - 1..done]
  runs_in_turn(Settings {}, skipped, rest)
  prove skipped + rest == program.lines[..done]
  prove restart.run(Settings {}, skipped) == from.settings
  if preamble.lines(from) returns lead_in { runs_in_turn(left, lead_in, rest) }
}

proof fn runs_in_turn(start: Settings, first: [Text], rest: [Text]) {
  claim restart.run(start, first + rest) == restart.run(restart.run(start, first), rest)

  if rest.size > 0 { runs_in_turn(start, first, rest[..rest.size - 1]) }
}

pub fn Script.size(self) -> Int {
  claim result == @lines().size

  @preamble.size + @program.size - @skipped
}

pub fn Script.line(self, index: Int) -> Str {
  require 0 <= index < @size()

  claim result == @lines()[index]

  if index < @preamble.size {
    @preamble[index]
  } else {
    @program[@skipped + index - @preamble.size]
  }
}

// Returns the number of the program's last line that's behind the mill, once it has got through
// `count` of this run's.
pub fn Script.program_line(self, count: Int) -> Int {
  require 0 <= count <= @size()

  claim @skipped <= result <= @program.size
  claim if count <= @preamble.size { result == @skipped }
  claim if count > @preamble.size { @lines()[..count] == @preamble + @program[@skipped..result] }

  @skipped + max(count - @preamble.size, 0)
}

// Returns the room that a line takes in a mill's buffer, which includes a byte to end it.
pub fn room_for(line: Str) -> Int { line.size + 1 }

pub fn Script.longest_line(self) -> Int {
  claim every line in @lines() { line.size + 1 <= result }
  claim any line in @lines() { line.size + 1 == result }

  var longest = 0
  for index in 0..@size() {
    invariant if index == 0 {
      longest == 0
    } else {
      any at in 0..index { @lines()[at].size + 1 == longest }
    }

    longest = max(longest, room_for(@line(index)))
  }

  longest
}
