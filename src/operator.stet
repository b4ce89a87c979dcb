// An operator's connection: one request at a time, each answered once its change is on disk.
import cores
import server/config
import server/listener
import ./job { JobId }
import ./name { Name }
import ./offer { Offer }
import ./program { Draft, Flaw, Height, Program }
import ./protocol { LineNumber, Request }
import ./rejection { Rejection }
import ./replies
import ./restart { Restart }
import ./state { change, database, State }

const max_line_size = 1_024

pub fn serve(edit connection: listener.Connection, operator: Str, machines: config.Tokens) {
  // Only APPROVE approves, and just what it names.
  claim before approve(id, run, line) {
    last protocol.parse_request returned request and request == :approve(id, run, line)
  }

  // What's answered is the request that was just read.
  claim before respond(_, request, _, _) {
    last protocol.parse_request returned parsed and parsed == request
  }

  connection.idle_timeout = 15m  // A person may be typing, even in the middle of a request.
  connection.send("OK {operator}\n")
  loop {
    connection.mark_idle()  // A shutdown doesn't wait for a connection that is between requests.
    line = connection.read_line(max_line_size).utf8_lossy()
    reply = respond(
      edit connection,
      protocol.parse_request(line),
      operator,
      machines,
    ) catch Rejection(reason) {
      connection.send(reason.reply())

      // The client may be speaking another protocol, so its later lines mustn't run as commands.
      if reason is :unknown { return }
      continue
    }

    connection.send("{reply}\n")
  }
}

fn respond(
  edit connection: listener.Connection,
  request: Request,
  operator: Str,
  machines: config.Tokens,
) -> Text {
  // A change only gets OK once the store has saved it.
  claim if succeeds and request is :delete(_) | :queue(_, _) | :cancel(_) | :approve(_, _, _) {
    change returned _
  }

  // A HOLD that gets OK has held the job that it names.
  claim if succeeds and request is :hold(id) {
    change returned _ and any State.hold(_, held) returned _ { held == id }
  }

  match request {
    :upload(name, clearance) => upload(edit connection, name, clearance)
    :delete(name) => {
      change(state => state.delete_program(name))
      "OK"
    }
    :programs => replies.programs(database.state())
    :queue(name, machine) => {
      if not machines.has(machine) { fail Rejection.missing }
      "OK {change(state => state.add_job(name, machine))}"
    }
    :cancel(id) => {
      change(state => state.cancel(id))
      "OK"
    }
    :jobs(machine) => {
      if not machines.has(machine) { fail Rejection.missing }
      replies.queue(database.state(), machine)
    }
    :status(id) => replies.status(database.state(), id)
    :offer(id, latest_line) => replies.offer(find_offer(id, latest_line))
    :approve(id, run, line) => {
      approve(id, run, line)
      Log.line("{operator} approved restarting job {id} at line {line}, after run {run}")
      "OK"
    }
    :hold(id) => {
      change(state => state.hold(id))
      Log.line("{operator} held job {id}")
      "OK"
    }
  }
}

// ## Restarts

// A search for a restart point reads the program from its top, so it runs on another core while the
// mills are fed.

// An operator asks for an earlier line if the tool broke some time before the mill stopped.
fn find_offer(id: JobId, latest_line: LineNumber?) -> Offer {
  state = database.state()
  job = state.job(id)
  unconfirmed = job.first_unconfirmed_line()
  program = state.program(job.program)
  latest = min(latest_line else unconfirmed, unconfirmed)
  cores.compute(() => Offer(job, program, latest)) else fail Rejection.busy
}

fn approve(id: JobId, run: Int, line: LineNumber) {
  claim before State.approve(_, approved, after_run, found) {
    approved == id and after_run == run and found.point.line == line
  }

  claim if succeeds { State.approve returned _ and change returned _ }

  saved = database.state()
  job = saved.job(id)
  if line > job.first_unconfirmed_line() { fail Rejection.skips }
  program = saved.program(job.program)
  found = cores.compute(() => Restart(program, line)) else fail Rejection.busy
  if found.point.line != line { fail Rejection.not_raised }
  change(state => state.approve(id, run, found))
}

// ## Uploads

fn upload(edit connection: listener.Connection, name: Name, clearance: Height) -> Text {
  claim if succeeds and result.starts_with("OK") { change returned _ }
  claim before State.add_program(_, saved_name, saved) {
    saved_name == name and any read_program(_, _) returned uploaded { saved == uploaded }
  }

  uploaded = read_program(edit connection, clearance) catch Flaw(flaw) {
    return "ERR gcode line {flaw.line} {flaw.explanation}"
  }

  change(state => state.add_program(name, uploaded))
  "OK {uploaded.lines.size}"
}

// Reads through END even if it fails, so that the rest of a program isn't taken for commands.
fn read_program(edit connection: listener.Connection, clearance: Height) -> Program {
  var draft = Draft()
  while read_program_line(edit connection) is some(line) {
    draft.add(line) catch flaw {
      while read_program_line(edit connection) is not none {}
      fail flaw
    }
  }

  draft.finish(clearance)
}

// Returns none at END.
fn read_program_line(edit connection: listener.Connection) -> List<u8>? {
  line = connection.read_line(max_line_size)
  if line.trim() == "END" { none } else { line }
}
