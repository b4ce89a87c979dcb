// Parses the lines that clients send. README.md lists them.
import ./job { JobId }
import ./name { Name }
import ./program { Height }
import ./rejection { Rejection }

// What an operator sends.
pub type Request =
  | upload(program: Name, clearance: Height)
  | delete(program: Name)
  | programs
  | queue(program: Name, machine: Name)
  | cancel(JobId)
  | jobs(machine: Name)
  | status(JobId)

pub fn parse_request(line: Str) -> Request {
  match line.words().list() {
    ["UPLOAD", program, clearance] => :upload(parse_name(program), parse_height(clearance))
    ["DELETE", program] => :delete(parse_name(program))
    ["PROGRAMS"] => :programs
    ["QUEUE", program, machine] => :queue(parse_name(program), parse_name(machine))
    ["CANCEL", id] => :cancel(parse_id(id))
    ["JOBS", machine] => :jobs(parse_name(machine))
    ["STATUS", id] => :status(parse_id(id))
    ["UPLOAD" | "DELETE" | "PROGRAMS" | "QUEUE" | "CANCEL" | "JOBS" | "STATUS", ..] =>
      fail Rejection.bad
    else => fail Rejection.unknown
  }
}

fn parse_number(word: Str) -> Int { word.parse_digits(10) else fail Rejection.bad }
fn parse_id(word: Str) -> JobId { JobId(parse_number(word)) }
fn parse_name(word: Str) -> Name { Name.of(word) else fail Rejection.bad }
fn parse_height(word: Str) -> Height { Height.read(word) else fail Rejection.bad }
