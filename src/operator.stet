// An operator's connection: one request at a time, each answered once its change is on disk.
import server/listener
import ./name { Name }
import ./program { Draft, Flaw, Height, Program }
import ./rejection { Rejection }
import ./state { change }

const max_line_size = 1_024

pub fn serve(edit connection: listener.Connection, operator: Str) {
  connection.idle_timeout = 15m  // A person may be typing.
  connection.read_timeout = 60s
  connection.send("OK {operator}\n")
  loop {
    connection.mark_idle()  // A shutdown doesn't wait for a connection that is between requests.
    line = connection.read_line(max_line_size).utf8_lossy()
    reply = respond(edit connection, line) catch Rejection(reason) {
      connection.send(reason.reply())

      // The client may be speaking another protocol, so its later lines mustn't run as commands.
      if reason is :unknown { return }
      continue
    }

    connection.send("{reply}\n")
  }
}

fn respond(edit connection: listener.Connection, line: Str) -> Text {
  match line.words().list() {
    ["UPLOAD", name, clearance] =>
      upload(edit connection, parse_name(name), parse_height(clearance))
    ["UPLOAD", ..] => fail Rejection.bad
    else => fail Rejection.unknown
  }
}

fn parse_name(word: Str) -> Name { Name.of(word) else fail Rejection.bad }

fn parse_height(word: Str) -> Height { Height.read(word) else fail Rejection.bad }

fn upload(edit connection: listener.Connection, name: Name, clearance: Height) -> Text {
  uploaded = read_program(edit connection, clearance) catch Flaw(flaw) {
    return "ERR gcode line {flaw.line} {flaw.explanation}"
  }

  change(state => state.add_program(name, uploaded))
  "OK {uploaded.lines.size}"
}

// Reads through END even if it fails, so that the rest of a program isn't taken for commands.
fn read_program(edit connection: listener.Connection, clearance: Height) -> Program {
  var draft = Draft()
  while read_program_line(edit connection) is some(line) {
    draft.add(line) catch flaw {
      while read_program_line(edit connection) is not none {}
      fail flaw
    }
  }

  draft.finish(clearance)
}

// Returns none at END.
fn read_program_line(edit connection: listener.Connection) -> List<u8>? {
  line = connection.read_line(max_line_size)
  if line.trim() == "END" { none } else { line }
}
