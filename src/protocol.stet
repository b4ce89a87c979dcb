// Parses the lines that clients send. README.md lists them.
import ./feed { BufferSize }
import ./job { JobId }
import ./name { Name }
import ./program { Height }
import ./rejection { Rejection }

// The first line of a connection.
pub type Greeting = operator(token: Text) | machine(token: Text, buffer_size: BufferSize)

pub fn parse_greeting(line: Str) -> Greeting {
  match line.words().list() {
    ["OPERATOR", token] => :operator(token)
    ["MACHINE", token, size] =>
      :machine(token, BufferSize.of(parse_number(size)) else fail Rejection.bad)
    else => fail Rejection.sign_in
  }
}

// What an operator sends.
pub type Request =
  | upload(program: Name, clearance: Height)
  | delete(program: Name)
  | programs
  | queue(program: Name, machine: Name)
  | cancel(JobId)
  | jobs(machine: Name)
  | status(JobId)

pub fn parse_request(line: Str) -> Request {
  match line.words().list() {
    ["UPLOAD", program, clearance] => :upload(parse_name(program), parse_height(clearance))
    ["DELETE", program] => :delete(parse_name(program))
    ["PROGRAMS"] => :programs
    ["QUEUE", program, machine] => :queue(parse_name(program), parse_name(machine))
    ["CANCEL", id] => :cancel(parse_id(id))
    ["JOBS", machine] => :jobs(parse_name(machine))
    ["STATUS", id] => :status(parse_id(id))
    ["UPLOAD" | "DELETE" | "PROGRAMS" | "QUEUE" | "CANCEL" | "JOBS" | "STATUS", ..] =>
      fail Rejection.bad
    else => fail Rejection.unknown
  }
}

// What a mill sends.
pub type Report = ready | received(Int) | executed(Int) | space(Int) | stop

pub fn parse_report(line: Str) -> Report {
  match line.words().list() {
    ["READY"] => :ready
    ["RECEIVED", count] => :received(parse_number(count))
    ["EXECUTED", count] => :executed(parse_number(count))
    ["SPACE", free] => :space(parse_number(free))
    ["STOP"] => :stop
    ["READY" | "RECEIVED" | "EXECUTED" | "SPACE" | "STOP", ..] => fail Rejection.bad
    else => fail Rejection.unknown
  }
}

fn parse_number(word: Str) -> Int { word.parse_digits(10) else fail Rejection.bad }
fn parse_id(word: Str) -> JobId { JobId(parse_number(word)) }
fn parse_name(word: Str) -> Name { Name.of(word) else fail Rejection.bad }
fn parse_height(word: Str) -> Height { Height.read(word) else fail Rejection.bad }
