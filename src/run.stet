// One run of a job: it's saved as begun, and then fed to the mill as the mill reports.
import tasks
import server/listener
import ./feed { Buffer, Feed }
import ./inbox { has_report, read_report, Stopped }
import ./job { JobId, Progress }
import ./outbox { notify, Outbox }
import ./presence { sign_out }
import ./rejection { Rejection }
import ./script { Script }
import ./state { change, database, Session, State }

const batch_size = 32 << 10

pub type Outcome = over | needs_approval

pub fn run_job(
  edit connection: listener.Connection,
  session: Session,
  id: JobId,
  buffer: Buffer,
) -> Outcome {
  claim if succeeds and result is :needs_approval { has_only_looked() }

  // A line is only saved as executed if it was skipped, or the mill said EXECUTED for it in this
  // run.
  claim before save_progress(by, saved_id, progress) {
    by == session
      and saved_id == id
      and last begin_run returned feed
      and is_confirmed(feed.script, progress.executed)
      and last Feed.progress returned latest
      and latest == progress
  }

  claim before begin_run(by, begun, stated) { by == session and begun == id and stated == buffer }
  claim begin_run.calls.size <= 1

  // The feed that's sent is the one that was saved as begun, and it's sent once.
  claim before feed_to_end(_, _, _, feed, outbox) {
    last begin_run returned begun and feed == begun and outbox.is_empty() and not feed_to_end called
  }

  // What the run left unwritten goes out once, as it is, before the mill is told anything else.
  claim before Outbox.finish(rest, _) {
    feed_to_end called
      and not Outbox.finish called
      and (every feed_to_end(outbox: left) returned _ { left == rest })
      and every feed_to_end(outbox: left) failed _ { left == rest }
  }

  claim before notify(_, _) { not feed_to_end called or Outbox.finish returned _ }

  connection.flush()

  // The run is on disk before its first line goes out, so a crash can't make it look unstarted.
  var feed = begin_run(session, id, buffer) catch Rejection(reason) {
    // A HOLD or a CANCEL may have come since the job was looked at.
    if reason is :held { return :needs_approval }
    if reason is not :over { fail reason }
    notify(edit connection, "CANCELED {id}")
    return :over
  }

  script = feed.script
  notify(
    edit connection,
    "JOB {id} {database.state().job(id).program} from={script.skipped + 1}"
      + " preamble={script.preamble.size} lines={script.size()}",
  )
  connection.flush()  // The outbox writes straight to the socket.

  var outbox = Outbox()
  feed_to_end(edit connection, session, id, edit feed, edit outbox) catch e {
    // If this can't be saved, a restart only goes back further than it had to.
    as_cleanup(() => save_progress(session, id, feed.progress())) catch _ {}

    // The job is interrupted at once, however long the mill takes to read the rest.
    sign_out(session)
    outbox.finish(edit connection)
    fail e
  }

  outbox.finish(edit connection)
  save_progress(session, id, feed.progress())
  notify(edit connection, "DONE {id}")
  :over
}

fn begin_run(session: Session, id: JobId, buffer: Buffer) -> Feed {
  claim if succeeds {
    any State.begin(_, by, begun, stated) returned feed {
      by == session and begun == id and stated == buffer and feed == result
    }
  }

  // The feed is only returned once its run has been saved.
  claim if succeeds { change returned _ and result.sent.lines == 0 }

  change(state => state.begin(session, id, buffer))
}

fn feed_to_end(
  edit connection: listener.Connection,
  session: Session,
  id: JobId,
  edit feed: Feed,
  edit outbox: Outbox,
) {
  proved require feed.sent.lines == 0

  claim never uses Outbox.new  // Swapping it for another would lose what it holds.
  claim feed.script == old feed.script
  claim was_reported(feed.executed.lines)
  claim if succeeds { feed.executed.lines == feed.script.lines().size }

  // Sending carries on from where it left off, and counts on no room that the mill hasn't freed.
  claim before send_what_fits(_, _, given, _) {
    is_same_run(old feed, given)
      and was_reported(given.executed.lines)
      and has_sent_through(given.sent.lines)
  }

  // Each report reaches the feed as what it is.
  claim before Feed.note_received(_, count) {
    last read_report returned some(:received(reported)) and reported == count
  }

  claim before Feed.note_executed(_, count) {
    last read_report returned some(:executed(reported)) and reported == count
  }

  claim before Feed.note_space(_, free) {
    last read_report returned some(:space(reported)) and reported == free
  }

  // What's saved is the feed's own progress.
  claim before save_progress(by, saved_id, progress) {
    by == session
      and saved_id == id
      and is_confirmed(old feed.script, progress.executed)
      and last Feed.progress returned latest
      and latest == progress
  }

  var saved = feed.progress()
  while not feed.is_finished() {
    invariant was_reported(feed.executed.lines)

    // Reports that arrive together, or during a save, are answered and saved together.
    inbox.catch_up(edit connection)
    if not has_report(connection) {
      send_what_fits(edit connection, session, edit feed, edit outbox)
      if feed.progress() != saved {
        saved = feed.progress()

        // A full disk is no reason to stall in the middle of a cut.
        save_progress(session, id, saved) catch Rejection(:down) {}
      }

      // While lines wait for the connection, a read mustn't begin unless it has something to find.
      if not outbox.is_empty() and inbox.wait_for_input_or_room(edit connection) is :nothing {
        continue
      }
    }

    match read_report(edit connection, session, _ => false) else continue {
      :received(count) => feed.note_received(count)
      :executed(count) => feed.note_executed(count)
      :space(free) => feed.note_space(free)
      :next | :ready(_) => fail Rejection.order
      :stop => fail Stopped {}
    }
  }
}

fn send_what_fits(
  edit connection: listener.Connection,
  session: Session,
  edit feed: Feed,
  edit outbox: Outbox,
) {
  // No write begins while a report is waiting, since that may be a STOP or take back some space.
  claim before Outbox.write_some(_, writer) { not has_report(writer) }

  claim has_only_sent(old feed, feed)

  // No trouble with a write ends a run, which would drop the reports that are still unread.
  claim if fails { fails Rejection(:replaced) or inbox.read_socket failed _ }

  // Each batch is added once, as it is, before the next is taken.
  claim before Outbox.add(_, bytes) {
    last next_batch returned batch
      and bytes == batch.bytes
      and Outbox.add.calls.size + 1 == next_batch.calls.size
  }

  claim before next_batch(given) {
    Outbox.add.calls.size == next_batch.calls.size and is_as_left(old feed, given)
  }

  claim is_as_left(old feed, feed)

  // It only stops for a report, or when the connection is full, or when no more fits the mill.
  claim if succeeds and not has_report(connection) and outbox.is_empty() {
    last next_batch returned "" and not feed.has_room()
  }

  loop {
    inbox.catch_up(edit connection)
    if has_report(connection) { return }

    // The job may have been interrupted since the last write.
    database.state().check_session(session)
    if outbox.is_empty() {
      batch = next_batch(edit feed)
      if batch.is_empty() { return }
      outbox.add(batch)
    }

    outbox.write_some(connection)
    if not outbox.is_empty() { return }
    _ = tasks.yield_now()  // One fast reader mustn't hold up the other mills.
  }
}

// Returns the messages for the next lines that fit, and counts those as sent.
fn next_batch(edit feed: Feed) -> Text {
  claim has_only_sent(old feed, feed)
  claim result == messages(feed.script.lines()[..feed.sent.lines], old feed.sent.lines)
  claim result.is_empty() == not (old feed).has_room()

  var batch = ""
  while batch.size < batch_size and feed.next_line() is some(line) {
    batch.add("LINE {feed.sent.lines} {line}\n")
  }

  batch
}

fn save_progress(session: Session, id: JobId, progress: Progress) {
  claim before State.record(_, by, saved_id, saved) {
    by == session and saved_id == id and saved == progress
  }

  change(state => state.record(session, id, progress))
}

// ## Terms for the claims

// Whether no run has begun, and no report has been read.
pub spec fn has_only_looked() -> Bool { not begin_run returned _ and not read_report called }

// Whether the run skipped the program's lines through `line`, or the mill has reported executing
// them.
spec fn is_confirmed(script: Script, line: Int) -> Bool {
  line == script.skipped or any read_report(_, _, _) returned some(:executed(count)) {
    line == script.skipped + max(count - script.preamble.size, 0)
  }
}

// Whether the mill has said EXECUTED for this many of the run's lines.
spec fn was_reported(count: Int) -> Bool {
  count == 0 or any read_report(_, _, _) returned some(:executed(reported)) { reported == count }
}

// Whether `count` is how many lines `send_what_fits` has sent so far.
spec fn has_sent_through(count: Int) -> Bool {
  (count == 0 and not send_what_fits called)
    or (last send_what_fits(_, _, left, _) returned _ and left.sent.lines == count)
}

// Whether nothing but `next_batch` has changed the feed since it was `first`.
spec fn is_as_left(first: Feed, now: Feed) -> Bool {
  (now == first and not next_batch called) or (last next_batch(left) returned _ and now == left)
}

spec fn is_same_run(was: Feed, now: Feed) -> Bool {
  now.script == was.script and now.buffer_size == was.buffer_size
}

spec fn has_only_sent(was: Feed, now: Feed) -> Bool {
  is_same_run(was, now)
    and now.received == was.received
    and now.executed == was.executed
    and now.granted == was.granted
    and now.sent.lines >= was.sent.lines
}

// What a mill is sent for these lines of a run, apart from the first `skipped`.
spec fn messages(lines: [Text], skipped: Int) -> [u8] {
  if lines.size <= max(skipped, 0) { return [] }
  messages(lines[..lines.size - 1], skipped) + "LINE {lines.size} {lines[lines.size - 1]}\n".bytes
}
