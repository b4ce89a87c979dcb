// A mill's connection between runs, when it asks what's next and says which job it's ready for.
// run.stet feeds it that job.
import net
import server/listener
import ./feed { Buffer, BufferSize, Feed }
import ./inbox { read_report, Stopped }
import ./job { JobId }
import ./name { Name }
import ./outbox { notify, Outbox }
import ./presence { Presence, sign_out }
import ./rejection { Rejection }
import ./run { has_only_looked, Outcome, run_job }
import ./state { change, database, Session, State }

// However the connection ends, a job that it was running is then interrupted.
pub fn serve(edit connection: listener.Connection, machine: Name, buffer_size: BufferSize) {
  // Nothing that a mill sends can approve a restart.
  claim never uses job.Job.approve

  // Every LINE comes from `run.send_what_fits`. Whatever else a mill is sent is one line of another
  // kind.
  claim never uses network.io except [
    notify,
    Outbox.write_some,
    Outbox.finish,
    Net.peek,
    Net.wait_for_any,
    listener.Connection.flush,
    listener.Connection.read_line_or,
    listener.Connection.wait_for_more_input_or,
  ]
  claim never uses Outbox.add except [run.send_what_fits]
  claim never uses Outbox.write_some except [run.send_what_fits]
  claim never uses Outbox.finish except [run_job]
  claim never uses run.send_what_fits except [run.feed_to_end]
  claim never uses run.feed_to_end except [run_job]
  claim never uses run.next_batch except [run.send_what_fits]
  claim never uses Feed.next_line except [run.next_batch]

  // The claims on `run_jobs` cover every run.
  claim never uses run_job except [run_jobs]

  // Every run has the buffer size that the mill stated.
  claim before run_job(_, _, _, buffer) { buffer.size == buffer_size }

  present = Presence(change(state => state.sign_in(machine)))
  session = present.session

  // One line may take an hour to cut. TCP keepalive finds a mill that has gone.
  connection.idle_timeout = forever
  connection.read_timeout = 60s

  run_jobs(edit connection, session, buffer_size) catch e {
    sign_out(session)
    match e {
      Stopped(_) => notify(edit connection, "STOPPED")
      Rejection(reason) => fail reason
      listener.EndReason(reason) => fail reason
    }
  }
}

fn run_jobs(edit connection: listener.Connection, session: Session, buffer_size: BufferSize) {
  // A mill is only fed the job that its latest READY named, and each READY begins one run at most.
  claim before run.begin_run(_, id, _) { is_latest_named(id) }
  claim before run.begin_run(_, _, _) { has_unused_ready() }

  notify(edit connection, "OK {session.machine}")
  var buffer = Buffer.empty(buffer_size)
  var awaited: JobId? = none  // the job that the latest READY named, while it's interrupted
  loop {
    invariant if awaited is some(id) { is_latest_named(id) }
    invariant if awaited is not none { has_unused_ready() }

    named = read_ready(edit connection, session, edit buffer, state => {
      awaited is some(id) and not is_interrupted(state, id)
    })

    id = named else awaited else continue
    match answer_ready(edit connection, session, id, buffer) {
      :over => awaited = none
      :needs_approval => {
        if awaited != id { notify(edit connection, "WAIT {id}") }
        awaited = id
      }
    }
  }
}

// Runs the job that a READY named, or tells the mill that it's over. An interrupted job is left as
// it is.
fn answer_ready(
  edit connection: listener.Connection,
  session: Session,
  id: JobId,
  buffer: Buffer,
) -> Outcome {
  claim if succeeds and result is :needs_approval { has_only_looked() }

  match database.state().named_job(session, id).status {
    :interrupted => return :needs_approval
    :done => notify(edit connection, "DONE {id}")
    :canceled => notify(edit connection, "CANCELED {id}")
    else => return run_job(edit connection, session, id, buffer)
  }

  :over
}

fn is_interrupted(state: State, id: JobId) -> Bool {
  state.jobs.get(id)?.status is some(:interrupted)
}

// Reads a report between runs, and returns the job that it names if it's READY.
fn read_ready(
  edit connection: listener.Connection,
  session: Session,
  edit buffer: Buffer,
  has_news: pure fn(State) -> Bool,
) -> JobId? {
  claim buffer.size == old buffer.size

  // The next run begins with the room that was last reported.
  claim if succeeds {
    last read_report returned report
      and buffer.free == match report {
        some(:ready(_)) => buffer.size
        some(:space(free)) => free
        else => old buffer.free
      }
  }

  report = try read_report(edit connection, session, has_news)
  match report {
    :next => notify_next(edit connection, session.machine)
    :ready(_) => buffer.free = buffer.size
    :space(free) if 0 <= free <= buffer.size => buffer.free = free
    :space(_) => fail Rejection.bad
    :received(_) | :executed(_) => fail Rejection.order
    :stop => fail Stopped {}
  }

  if report is :ready(id) { id } else { none }
}

fn notify_next(edit connection: listener.Connection, machine: Name) {
  claim never uses change

  state = database.state()
  match state.next_job(machine) {
    some(id) => notify(edit connection, "NEXT {id} {state.job(id).program}")
    none => notify(edit connection, "NEXT none")
  }
}

// ## Terms for the claims

spec fn has_said_ready() -> Bool { read_report returned some(:ready(_)) }

// Whether the mill has said READY, and any that named another job was followed by a later one.
spec fn is_latest_named(id: JobId) -> Bool {
  has_said_ready()
    and after read_report(_, _, _) returned some(:ready(named)) { named == id or has_said_ready() }
}

// Whether each run so far was followed by a READY.
spec fn has_unused_ready() -> Bool {
  after run.begin_run returned _ { has_said_ready() }
}
