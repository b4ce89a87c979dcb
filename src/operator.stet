// An operator's connection: one request at a time, each answered once its change is on disk.
import server/config
import server/listener
import ./name { Name }
import ./program { Draft, Flaw, Height, Program }
import ./protocol { Request }
import ./rejection { Rejection }
import ./reports
import ./state { change, database }

const max_line_size = 1_024

pub fn serve(edit connection: listener.Connection, operator: Str, machines: config.Tokens) {
  connection.idle_timeout = 15m  // A person may be typing.
  connection.read_timeout = 60s
  connection.send("OK {operator}\n")
  loop {
    connection.mark_idle()  // A shutdown doesn't wait for a connection that is between requests.
    line = connection.read_line(max_line_size).utf8_lossy()
    reply = respond(
      edit connection,
      protocol.parse_request(line),
      machines,
    ) catch Rejection(reason) {
      connection.send(reason.reply())

      // The client may be speaking another protocol, so its later lines mustn't run as commands.
      if reason is :unknown { return }
      continue
    }

    connection.send("{reply}\n")
  }
}

fn respond(
  edit connection: listener.Connection,
  request: Request,
  machines: config.Tokens,
) -> Text {
  match request {
    :upload(name, clearance) => upload(edit connection, name, clearance)
    :delete(name) => {
      change(state => state.delete_program(name))
      "OK"
    }
    :programs => reports.programs(database.state())
    :queue(name, machine) => {
      if not machines.has(machine) { fail Rejection.missing }
      "OK {change(state => state.add_job(name, machine))}"
    }
    :cancel(id) => {
      change(state => state.cancel(id))
      "OK"
    }
    :jobs(machine) => {
      if not machines.has(machine) { fail Rejection.missing }
      reports.queue(database.state(), machine)
    }
    :status(id) => reports.status(database.state(), id)
  }
}

fn upload(edit connection: listener.Connection, name: Name, clearance: Height) -> Text {
  uploaded = read_program(edit connection, clearance) catch Flaw(flaw) {
    return "ERR gcode line {flaw.line} {flaw.explanation}"
  }

  change(state => state.add_program(name, uploaded))
  "OK {uploaded.lines.size}"
}

// Reads through END even if it fails, so that the rest of a program isn't taken for commands.
fn read_program(edit connection: listener.Connection, clearance: Height) -> Program {
  var draft = Draft()
  while read_program_line(edit connection) is some(line) {
    draft.add(line) catch flaw {
      while read_program_line(edit connection) is not none {}
      fail flaw
    }
  }

  draft.finish(clearance)
}

// Returns none at END.
fn read_program_line(edit connection: listener.Connection) -> List<u8>? {
  line = connection.read_line(max_line_size)
  if line.trim() == "END" { none } else { line }
}
