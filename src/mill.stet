// A mill's connection. It says which job it's ready for, is fed that job, and reports on the lines.
import net
import tasks
import server/listener
import ./feed { Buffer, BufferSize, Feed }
import ./inbox { has_report, read_report, Stopped }
import ./job { JobId, Progress }
import ./name { Name }
import ./outbox { Outbox }
import ./presence { Presence }
import ./rejection { Rejection }
import ./script { Script }
import ./state { change, database, Session, State }

const batch_size = 32 << 10

// However the connection ends, a job that it was running is then interrupted.
pub fn serve(edit connection: listener.Connection, machine: Name, buffer_size: BufferSize) {
  // Nothing that a mill sends can approve a restart.
  claim never uses job.Job.approve

  // Every LINE comes from `send_what_fits`. Whatever else a mill is sent is one line of another
  // kind.
  claim never uses network.io except [
    notify,
    Outbox.write_some,
    Outbox.finish,
    Net.peek,
    Net.wait_for_any,
    listener.Connection.flush,
    listener.Connection.read_line_or,
    listener.Connection.wait_for_more_input_or,
  ]
  claim never uses Outbox.add except [send_what_fits]
  claim never uses Outbox.write_some except [send_what_fits]
  claim never uses Outbox.finish except [run_job]
  claim never uses send_what_fits except [feed_to_end]
  claim never uses feed_to_end except [run_job]
  claim never uses next_batch except [send_what_fits]
  claim never uses Feed.next_line except [next_batch]

  // The claims on `run_jobs` cover every run.
  claim never uses run_job except [run_jobs]

  // Every run has the buffer size that the mill stated.
  claim before run_job(_, _, _, buffer) { buffer.size == buffer_size }

  present = Presence(change(state => state.sign_in(machine)))
  session = present.session

  // One line may take an hour to cut. TCP keepalive finds a mill that has gone.
  connection.idle_timeout = forever
  connection.read_timeout = 60s

  run_jobs(edit connection, session, buffer_size) catch e {
    sign_out(session)
    match e {
      Stopped(_) => notify(edit connection, "STOPPED")
      Rejection(reason) => fail reason
      listener.EndReason(reason) => fail reason
    }
  }
}

// If this can't be saved, `presence.keep_checking` does it later.
fn sign_out(session: Session) {
  as_cleanup(() => change(state => state.sign_out(session))) catch _ {}
}

// Sends one line that isn't part of a run.
fn notify(edit connection: listener.Connection, notice: Str) {
  proved require not notice.has('\n') and not notice.starts_with("LINE")

  claim before listener.Connection.send(_, bytes) { bytes == "{notice}\n".bytes }
  claim never uses network.io except [listener.Connection.send]

  connection.send("{notice}\n")
}

fn run_jobs(edit connection: listener.Connection, session: Session, buffer_size: BufferSize) {
  // A mill is only fed the job that its latest READY named, and each READY begins one run at most.
  claim before begin_run(_, id, _) { is_latest_named(id) }
  claim before begin_run(_, _, _) { has_unused_ready() }

  notify(edit connection, "OK {session.machine}")
  var buffer = Buffer.empty(buffer_size)
  var awaited: JobId? = none  // the job that the latest READY named, while it's held
  loop {
    invariant if awaited is some(id) { is_latest_named(id) }
    invariant if awaited is not none { has_unused_ready() }

    named = read_ready(edit connection, session, edit buffer, state => {
      awaited is some(id) and not is_held(state, id)
    })

    id = named else awaited else continue
    match answer_ready(edit connection, session, id, buffer) {
      :over => awaited = none
      :held => {
        if awaited != id { notify(edit connection, "WAIT {id}") }
        awaited = id
      }
    }
  }
}

type Outcome = over | held

// Runs the job that a READY named, or tells the mill that it's over. A held job is left as it is.
fn answer_ready(
  edit connection: listener.Connection,
  session: Session,
  id: JobId,
  buffer: Buffer,
) -> Outcome {
  claim if succeeds and result is :held { has_only_looked() }

  match database.state().named_job(session, id).status {
    :interrupted => return :held
    :done => notify(edit connection, "DONE {id}")
    :canceled => notify(edit connection, "CANCELED {id}")
    else => return run_job(edit connection, session, id, buffer)
  }

  :over
}

fn is_held(state: State, id: JobId) -> Bool { state.jobs.get(id)?.status is some(:interrupted) }

// ## One run

fn run_job(
  edit connection: listener.Connection,
  session: Session,
  id: JobId,
  buffer: Buffer,
) -> Outcome {
  claim if succeeds and result is :held { has_only_looked() }

  // A line is only saved as executed if it was skipped, or the mill said EXECUTED for it in this
  // run.
  claim before save_progress(by, saved_id, progress) {
    by == session
      and saved_id == id
      and last begin_run returned feed
      and is_confirmed(feed.script, progress.executed)
      and last Feed.progress returned latest
      and latest == progress
  }

  claim before begin_run(by, begun, stated) { by == session and begun == id and stated == buffer }
  claim begin_run.calls.size <= 1

  // The feed that's sent is the one that was saved as begun, and it's sent once.
  claim before feed_to_end(_, _, _, feed, outbox) {
    last begin_run returned begun and feed == begun and outbox.is_empty() and not feed_to_end called
  }

  // What the run left unwritten goes out once, as it is, before the mill is told anything else.
  claim before Outbox.finish(rest, _) {
    feed_to_end called
      and not Outbox.finish called
      and (every feed_to_end(outbox: left) returned _ { left == rest })
      and every feed_to_end(outbox: left) failed _ { left == rest }
  }

  claim before notify(_, _) { not feed_to_end called or Outbox.finish returned _ }

  connection.flush()

  // The run is on disk before its first line goes out, so a crash can't make it look unstarted.
  var feed = begin_run(session, id, buffer) catch Rejection(reason) {
    // An operator may have held or canceled the job since it was looked at.
    if reason is :held { return :held }
    if reason is not :over { fail reason }
    notify(edit connection, "CANCELED {id}")
    return :over
  }

  script = feed.script
  notify(
    edit connection,
    "JOB {id} {database.state().job(id).program} from={script.skipped + 1}"
      + " preamble={script.preamble.size} lines={script.size()}",
  )
  connection.flush()  // The outbox writes straight to the socket.

  var outbox = Outbox()
  feed_to_end(edit connection, session, id, edit feed, edit outbox) catch e {
    // If this can't be saved, a restart only goes back further than it had to.
    as_cleanup(() => save_progress(session, id, feed.progress())) catch _ {}
    sign_out(session)  // The job is held at once, however long the mill takes to read the rest.
    outbox.finish(edit connection)
    fail e
  }

  outbox.finish(edit connection)
  save_progress(session, id, feed.progress())
  notify(edit connection, "DONE {id}")
  :over
}

fn begin_run(session: Session, id: JobId, buffer: Buffer) -> Feed {
  claim if succeeds {
    any State.begin(_, by, begun, stated) returned feed {
      by == session and begun == id and stated == buffer and feed == result
    }
  }

  // The feed is only returned once its run has been saved.
  claim if succeeds { change returned _ and result.sent.lines == 0 }

  change(state => state.begin(session, id, buffer))
}

fn feed_to_end(
  edit connection: listener.Connection,
  session: Session,
  id: JobId,
  edit feed: Feed,
  edit outbox: Outbox,
) {
  proved require feed.sent.lines == 0

  claim never uses Outbox.new  // Swapping it for another would lose what it holds.
  claim feed.script == old feed.script
  claim was_reported(feed.executed.lines)
  claim if succeeds { feed.executed.lines == feed.script.lines().size }

  // Sending carries on from where it left off, and counts on no room that the mill hasn't freed.
  claim before send_what_fits(_, _, given, _) {
    is_same_run(old feed, given)
      and was_reported(given.executed.lines)
      and has_sent_through(given.sent.lines)
  }

  // Each report reaches the feed as what it is.
  claim before Feed.note_received(_, count) {
    last read_report returned some(:received(reported)) and reported == count
  }

  claim before Feed.note_executed(_, count) {
    last read_report returned some(:executed(reported)) and reported == count
  }

  claim before Feed.note_space(_, free) {
    last read_report returned some(:space(reported)) and reported == free
  }

  // What's saved is the feed's own progress.
  claim before save_progress(by, saved_id, progress) {
    by == session
      and saved_id == id
      and is_confirmed(old feed.script, progress.executed)
      and last Feed.progress returned latest
      and latest == progress
  }

  var saved = feed.progress()
  while not feed.is_finished() {
    invariant was_reported(feed.executed.lines)

    // Reports that arrive together, or during a save, are answered and saved together.
    inbox.catch_up(edit connection)
    if not has_report(connection) {
      send_what_fits(edit connection, session, edit feed, edit outbox)
      if feed.progress() != saved {
        saved = feed.progress()

        // A full disk is no reason to stall in the middle of a cut.
        save_progress(session, id, saved) catch Rejection(:down) {}
      }

      // While lines wait for the connection, a read mustn't begin unless it has something to find.
      if not outbox.is_empty() and inbox.wait_for_input_or_room(edit connection) is :nothing {
        continue
      }
    }

    match read_report(edit connection, session, _ => false) else continue {
      :received(count) => feed.note_received(count)
      :executed(count) => feed.note_executed(count)
      :space(free) => feed.note_space(free)
      :next | :ready(_) => fail Rejection.order
      :stop => fail Stopped {}
    }
  }
}

fn send_what_fits(
  edit connection: listener.Connection,
  session: Session,
  edit feed: Feed,
  edit outbox: Outbox,
) {
  // No write begins while a report is waiting, since that may be a STOP or take back some space.
  claim before Outbox.write_some(_, writer) { not has_report(writer) }

  claim has_only_sent(old feed, feed)

  // No trouble with a write ends a run, which would drop the reports that are still unread.
  claim if fails { fails Rejection(:replaced) or inbox.read_socket failed _ }

  // Each batch is added once, as it is, before the next is taken.
  claim before Outbox.add(_, bytes) {
    last next_batch returned batch
      and bytes == batch.bytes
      and Outbox.add.calls.size + 1 == next_batch.calls.size
  }

  claim before next_batch(given) {
    Outbox.add.calls.size == next_batch.calls.size and is_as_left(old feed, given)
  }

  claim is_as_left(old feed, feed)

  // It only stops for a report, or when the connection is full, or when no more fits the mill.
  claim if succeeds and not has_report(connection) and outbox.is_empty() {
    last next_batch returned "" and not feed.has_room()
  }

  loop {
    inbox.catch_up(edit connection)
    if has_report(connection) { return }

    // The job may have been interrupted since the last write.
    database.state().check_session(session)
    if outbox.is_empty() {
      batch = next_batch(edit feed)
      if batch.is_empty() { return }
      outbox.add(batch)
    }

    outbox.write_some(connection)
    if not outbox.is_empty() { return }
    _ = tasks.yield_now()  // One fast reader mustn't hold up the other mills.
  }
}

// Returns the messages for the next lines that fit, and counts those as sent.
fn next_batch(edit feed: Feed) -> Text {
  claim has_only_sent(old feed, feed)
  claim result == messages(feed.script.lines()[..feed.sent.lines], old feed.sent.lines)
  claim result.is_empty() == not (old feed).has_room()

  var batch = ""
  while batch.size < batch_size and feed.next_line() is some(line) {
    batch.add("LINE {feed.sent.lines} {line}\n")
  }

  batch
}

fn save_progress(session: Session, id: JobId, progress: Progress) {
  claim before State.record(_, by, saved_id, saved) {
    by == session and saved_id == id and saved == progress
  }

  change(state => state.record(session, id, progress))
}

// ## Between runs

// Reads a report between runs, and returns the job that it names if it's READY.
fn read_ready(
  edit connection: listener.Connection,
  session: Session,
  edit buffer: Buffer,
  has_news: pure fn(State) -> Bool,
) -> JobId? {
  claim buffer.size == old buffer.size

  // The next run begins with the room that was last reported.
  claim if succeeds {
    last read_report returned report
      and buffer.free == match report {
        some(:ready(_)) => buffer.size
        some(:space(free)) => free
        else => old buffer.free
      }
  }

  report = try read_report(edit connection, session, has_news)
  match report {
    :next => notify_next(edit connection, session.machine)
    :ready(_) => buffer.free = buffer.size
    :space(free) if 0 <= free <= buffer.size => buffer.free = free
    :space(_) => fail Rejection.bad
    :received(_) | :executed(_) => fail Rejection.order
    :stop => fail Stopped {}
  }

  if report is :ready(id) { id } else { none }
}

fn notify_next(edit connection: listener.Connection, machine: Name) {
  claim never uses change

  state = database.state()
  match state.next_job(machine) {
    some(id) => notify(edit connection, "NEXT {id} {state.job(id).program}")
    none => notify(edit connection, "NEXT none")
  }
}

// ## Terms for the claims

spec fn has_said_ready() -> Bool { read_report returned some(:ready(_)) }

// Whether the mill has said READY, and any that named another job was followed by a later one.
spec fn is_latest_named(id: JobId) -> Bool {
  has_said_ready()
    and after read_report(_, _, _) returned some(:ready(named)) { named == id or has_said_ready() }
}

// Whether each run so far was followed by a READY.
spec fn has_unused_ready() -> Bool {
  after begin_run returned _ { has_said_ready() }
}

// Whether no run has begun, and no report has been read.
spec fn has_only_looked() -> Bool { not begin_run returned _ and not read_report called }

// Whether the run skipped the program's lines through `line`, or the mill has reported executing
// them.
spec fn is_confirmed(script: Script, line: Int) -> Bool {
  line == script.skipped or any read_report(_, _, _) returned some(:executed(count)) {
    line == script.skipped + max(count - script.preamble.size, 0)
  }
}

// Whether the mill has said EXECUTED for this many of the run's lines.
spec fn was_reported(count: Int) -> Bool {
  count == 0 or any read_report(_, _, _) returned some(:executed(reported)) { reported == count }
}

// Whether `count` is how many lines `send_what_fits` has sent so far.
spec fn has_sent_through(count: Int) -> Bool {
  (count == 0 and not send_what_fits called)
    or (last send_what_fits(_, _, left, _) returned _ and left.sent.lines == count)
}

// Whether nothing but `next_batch` has changed the feed since it was `first`.
spec fn is_as_left(first: Feed, now: Feed) -> Bool {
  (now == first and not next_batch called) or (last next_batch(left) returned _ and now == left)
}

spec fn is_same_run(was: Feed, now: Feed) -> Bool {
  now.script == was.script and now.buffer_size == was.buffer_size
}

spec fn has_only_sent(was: Feed, now: Feed) -> Bool {
  is_same_run(was, now)
    and now.received == was.received
    and now.executed == was.executed
    and now.granted == was.granted
    and now.sent.lines >= was.sent.lines
}

// What a mill is sent for these lines of a run, apart from the first `skipped`.
spec fn messages(lines: [Text], skipped: Int) -> [u8] {
  if lines.size <= max(skipped, 0) { return [] }
  messages(lines[..lines.size - 1], skipped) + "LINE {lines.size} {lines[lines.size - 1]}\n".bytes
}
