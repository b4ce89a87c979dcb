// A mill's connection. It says when it's ready, is fed a job, and reports on the lines.
import server/listener
import ./feed { BufferSize, Feed }
import ./job { JobId, Progress }
import ./name { Name }
import ./protocol { Report }
import ./rejection { Rejection }
import ./script { Script }
import ./state { change, database, Session, State }

const max_line_size = 64
const batch_size = 32 << 10

// A mill may acknowledge a whole buffer's lines, one by one, before it reads any more.
const max_unread_reports = 64 << 20

// The mill sent STOP.
data Stopped {}

// However the connection ends, a job that it was running is then interrupted.
pub fn serve(edit connection: listener.Connection, machine: Name, buffer_size: BufferSize) {
  // Nothing that a mill sends can approve a restart.
  claim never uses job.Job.approve

  session = change(state => state.sign_in(machine))

  // One line may take an hour to cut. TCP keepalive finds a mill that has gone.
  connection.idle_timeout = forever
  connection.read_timeout = 60s

  run_jobs(edit connection, session, buffer_size) catch e {
    // If this can't be saved, the mill's next sign-in or the server's next start does it.
    as_cleanup(() => change(state => state.sign_out(session))) catch _ {}
    match e {
      Stopped(_) => connection.send("STOPPED\n")
      Rejection(reason) => fail reason
      listener.EndReason(reason) => fail reason
    }
  }
}

fn run_jobs(edit connection: listener.Connection, session: Session, buffer_size: BufferSize) {
  connection.send("OK {session.machine}\n")
  loop {
    while not read_ready(edit connection, session, _ => false) {}
    id = wait_for_job(edit connection, session)
    wait_for_operator(edit connection, session, id)

    // The mill was set up for this job, so if it's canceled, the next one needs a new READY.
    run_job(edit connection, session, id, buffer_size) catch Rejection(:over) {
      connection.send("CANCELED {id}\n")
    }
  }
}

fn wait_for_job(edit connection: listener.Connection, session: Session) -> JobId {
  loop {
    if database.state().next_job(session.machine) is some(id) { return id }
    _ = read_ready(edit connection, session, state => state.next_job(session.machine) is not none)
  }
}

fn wait_for_operator(edit connection: listener.Connection, session: Session, id: JobId) {
  if is_held(database.state(), id) { connection.send("WAIT {id}\n") }
  while is_held(database.state(), id) {
    _ = read_ready(edit connection, session, state => not is_held(state, id))
  }
}

fn is_held(state: State, id: JobId) -> Bool { state.jobs.get(id)?.status is some(:interrupted) }

fn run_job(edit connection: listener.Connection, session: Session, id: JobId, size: BufferSize) {
  // A line is only saved as executed if it was skipped, or the mill said EXECUTED for it in this
  // run.
  claim before save_progress(by, saved_id, progress) {
    by == session
      and saved_id == id
      and last begin_run returned feed
      and is_confirmed(feed.script, progress.executed)
      and last Feed.progress returned latest
      and latest == progress
  }

  claim before begin_run(by, begun, stated) { by == session and begun == id and stated == size }
  claim begin_run.calls.size <= 1

  connection.flush()

  // The run is on disk before its first line goes out, so a crash can't make it look unstarted.
  var feed = begin_run(session, id, size)
  script = feed.script
  connection.send(
    "JOB {id} {database.state().job(id).program} from={script.skipped + 1}"
      + " preamble={script.preamble.size} lines={script.size()}\n"
  )
  feed_to_end(edit connection, session, id, edit feed) catch e {
    // If this can't be saved, a restart only goes back further than it had to.
    as_cleanup(() => save_progress(session, id, feed.progress())) catch _ {}
    fail e
  }

  save_progress(session, id, feed.progress())
  connection.send("DONE {id}\n")
}

spec fn is_confirmed(script: Script, line: Int) -> Bool {
  line == script.skipped or any read_report(_, _, _) returned some(:executed(count)) {
    line == script.skipped + max(count - script.preamble.size, 0)
  }
}

spec fn was_reported(count: Int) -> Bool {
  count == 0 or any read_report(_, _, _) returned some(:executed(reported)) { reported == count }
}

fn begin_run(session: Session, id: JobId, size: BufferSize) -> Feed {
  claim if succeeds {
    any State.begin(_, by, begun, stated) returned feed {
      by == session and begun == id and stated == size and feed == result
    }
  }

  claim if succeeds { result.sent.lines == 0 }

  change(state => state.begin(session, id, size))
}

fn feed_to_end(edit connection: listener.Connection, session: Session, id: JobId, edit feed: Feed) {
  proved require feed.executed.lines == 0

  claim feed.script == old feed.script
  claim was_reported(feed.executed.lines)
  claim if succeeds { feed.executed.lines == feed.script.lines().size }

  // Each report reaches the feed as what it is.
  claim before Feed.note_received(_, count) {
    last read_report returned some(:received(reported)) and reported == count
  }

  claim before Feed.note_executed(_, count) {
    last read_report returned some(:executed(reported)) and reported == count
  }

  claim before Feed.note_space(_, free) {
    last read_report returned some(:space(reported)) and reported == free
  }

  claim before save_progress(by, saved_id, progress) {
    by == session
      and saved_id == id
      and is_confirmed(old feed.script, progress.executed)
      and last Feed.progress returned latest
      and latest == progress
  }

  var saved = feed.progress()
  while not feed.is_finished() {
    invariant feed.script == old feed.script
    invariant was_reported(feed.executed.lines)

    // Reports that arrive together are answered and saved together.
    if not connection.buffered().has('\n') {
      send_what_fits(edit connection, edit feed)
      if feed.progress() != saved {
        saved = feed.progress()

        // A full disk is no reason to stall in the middle of a cut.
        save_progress(session, id, saved) catch Rejection(:down) {}
      }
    }

    match read_report(edit connection, session, _ => false) else continue {
      :received(count) => feed.note_received(count)
      :executed(count) => feed.note_executed(count)
      :space(free) => feed.note_space(free)
      :ready => fail Rejection.order
      :stop => fail Stopped {}
    }
  }
}

fn send_what_fits(edit connection: listener.Connection, edit feed: Feed) {
  loop {
    var batch = ""
    while batch.size < batch_size and feed.next_line() is some(line) {
      batch.add("LINE {feed.sent.lines} {line}\n")
    }

    if batch.is_empty() { return }
    connection.send_while_reading(batch, max_unread_reports)
  }
}

fn save_progress(session: Session, id: JobId, progress: Progress) {
  claim before State.record(_, by, saved_id, saved) {
    by == session and saved_id == id and saved == progress
  }

  change(state => state.record(session, id, progress))
}

// Reads a report between runs, and returns whether it was READY.
fn read_ready(
  edit connection: listener.Connection,
  session: Session,
  has_news: pure fn(State) -> Bool,
) -> Bool {
  match read_report(edit connection, session, has_news) else return false {
    :ready => true
    :space(_) => false  // This may follow a run's last EXECUTED.
    :received(_) | :executed(_) => fail Rejection.order
    :stop => fail Stopped {}
  }
}

// Returns none when `has_news` may have become true.
fn read_report(
  edit connection: listener.Connection,
  session: Session,
  has_news: pure fn(State) -> Bool,
) -> Report? {
  // A report is the line that was just read, and no line is dropped or read twice.
  claim if succeeds {
    last listener.Connection.read_line_or returned line and match line {
      some(bytes) => result == protocol.parse_report(bytes.utf8_lossy())
      none => result is none
    }
  }

  claim listener.Connection.read_line_or.calls.size <= 1

  news = database.watch(state => not state.is_current(session) or has_news(state)) catch _ {
    fail Rejection.down
  }

  connection.mark_idle()
  line = connection.read_line_or(max_line_size, news.key, () => news.is_due())
  database.state().check_session(session)
  protocol.parse_report((try line).utf8_lossy())
}
