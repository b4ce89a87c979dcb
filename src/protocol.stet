// Parses the lines that clients send. README.md lists them.
import ./feed { BufferSize }
import ./job { JobId }
import ./name { Name }
import ./program { Height }
import ./rejection { Rejection }

// The first line of a connection.
pub type Greeting = operator(token: Text) | machine(token: Text, buffer_size: BufferSize)

pub fn parse_greeting(line: Str) -> Greeting {
  claim if succeeds and result is :machine(_, size) { has_number(line, 2, size) }

  match line.words().list() {
    ["OPERATOR", token] => :operator(token)
    ["MACHINE", token, size] =>
      :machine(token, BufferSize.of(parse_number(size)) else fail Rejection.bad)
    else => fail Rejection.sign_in
  }
}

pub type LineNumber = Int where it >= 1

// What an operator sends.
pub type Request =
  | upload(program: Name, clearance: Height)
  | delete(program: Name)
  | programs
  | queue(program: Name, machine: Name)
  | cancel(JobId)
  | jobs(machine: Name)
  | status(JobId)
  | offer(job: JobId, latest_line: LineNumber?)
  | approve(job: JobId, run: Int, line: LineNumber)
  | hold(JobId)

pub fn parse_request(request: Str) -> Request {
  claim if succeeds and result is :approve(id, run, line) {
    request.word_list().first() == "APPROVE"
      and has_number(request, 1, Int(id))
      and has_number(request, 2, run)
      and has_number(request, 3, line)
  }

  claim if succeeds and result is :hold(id) { says(request, "HOLD", Int(id)) }

  match request.words().list() {
    ["UPLOAD", program, clearance] => :upload(parse_name(program), parse_height(clearance))
    ["DELETE", program] => :delete(parse_name(program))
    ["PROGRAMS"] => :programs
    ["QUEUE", program, machine] => :queue(parse_name(program), parse_name(machine))
    ["CANCEL", id] => :cancel(parse_id(id))
    ["JOBS", machine] => :jobs(parse_name(machine))
    ["STATUS", id] => :status(parse_id(id))
    ["OFFER", id] => :offer(parse_id(id), none)
    ["OFFER", id, line] => :offer(parse_id(id), parse_line_number(line))
    ["APPROVE", id, run, line] => :approve(parse_id(id), parse_number(run), parse_line_number(line))
    ["HOLD", id] => :hold(parse_id(id))
    [
      "UPLOAD" | "DELETE" | "PROGRAMS" | "QUEUE" | "CANCEL" | "JOBS" | "STATUS" | "OFFER"
        | "APPROVE" | "HOLD",
      ..,
    ] => fail Rejection.bad
    else => fail Rejection.unknown
  }
}

// What a mill sends.
pub type Report = next | ready(JobId) | received(Int) | executed(Int) | space(Int) | stop

pub fn parse_report(line: Str) -> Report {
  claim if succeeds {
    match result {
      :next => line.word_list() == ["NEXT"]
      :ready(id) => says(line, "READY", Int(id))
      :received(count) => says(line, "RECEIVED", count)
      :executed(count) => says(line, "EXECUTED", count)
      :space(free) => says(line, "SPACE", free)
      :stop => line.word_list() == ["STOP"]
    }
  }

  match line.words().list() {
    ["NEXT"] => :next
    ["READY", id] => :ready(parse_id(id))
    ["RECEIVED", count] => :received(parse_number(count))
    ["EXECUTED", count] => :executed(parse_number(count))
    ["SPACE", free] => :space(parse_number(free))
    ["STOP"] => :stop
    ["NEXT" | "READY" | "RECEIVED" | "EXECUTED" | "SPACE" | "STOP", ..] => fail Rejection.bad
    else => fail Rejection.unknown
  }
}

spec fn says(line: Str, word: Str, number: Int) -> Bool {
  words = line.word_list()
  words.size == 2 and words[0] == word and has_number(line, 1, number)
}

spec fn has_number(line: Str, at: Int, number: Int) -> Bool {
  line.word_list().get(at) is some(word) and word.parse_digits(10) == number
}

fn parse_number(word: Str) -> Int { word.parse_digits(10) else fail Rejection.bad }
fn parse_id(word: Str) -> JobId { JobId(parse_number(word)) }
fn parse_name(word: Str) -> Name { Name.of(word) else fail Rejection.bad }
fn parse_height(word: Str) -> Height { Height.read(word) else fail Rejection.bad }

fn parse_line_number(word: Str) -> LineNumber {
  LineNumber.of(parse_number(word)) else fail Rejection.bad
}
