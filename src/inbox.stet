// The reports that a mill has sent. They go from the socket to the connection's input, where they
// wait until `read_report` takes them. The listener calls that input "buffered", which has nothing
// to do with a mill's own buffer.
import net
import tasks
import server/listener
import ./protocol { Report }
import ./rejection { Rejection }
import ./state { database, Session, State }

const max_line_size = 64

// While its connection is full, this is how soon a mill is found to have been replaced, or to have
// stopped in the middle of a report.
const recheck_interval = 1s

// The mill sent STOP.
pub data Stopped {}

// What `read_report` would find if it were called now. It has to wait only for `nothing`, which may
// be part of a report.
pub type Input = report | overlong_line | end_of_connection | nothing

// Whether a whole report is in the input. This doesn't look at the socket.
pub fn has_report(connection: listener.Connection) -> Bool { connection.buffered().has('\n') }

// Lets `has_report` see a report that's still in the socket. Call this before each write. A mill
// may have said STOP while its run was being saved as begun, or hung up after its last reports,
// which some systems drop once a write has failed.
pub fn catch_up(edit connection: listener.Connection) {
  if has_report(connection) or Net.peek(connection.socket) is :quiet { return }
  _ = read_socket(edit connection)
}

// Waits until the mill sends something or its full connection has room, or for `recheck_interval`.
// A mill may take as long as it likes to make room, since a slow link shows no progress for minutes
// at a time.
pub fn wait_for_input_or_room(edit connection: listener.Connection) -> Input {
  if has_report(connection) { return :report }

  connection.mark_idle()
  socket = connection.socket
  woken = tasks.limit_waits(recheck_interval, () => {
    Net.wait_for_any(to_read: [socket], to_write: [socket])
  })

  // The answer has positions in the two lists joined, so 0 is for reading and 1 is for writing.
  has_only_room = woken is :ready([1])

  // It reads after a timeout too, since only a read notices that a report has been left unfinished.
  if has_only_room { :nothing } else { read_socket(edit connection) }
}

// Moves what has arrived from the socket to the input, until there's something to read.
fn read_socket(edit connection: listener.Connection) -> Input {
  moment = 1ms  // With no time at all, nothing would be read.
  while not has_report(connection) {
    if connection.buffered_size() > max_line_size { return :overlong_line }

    // This call can also wake for other news, which isn't wanted here. So it gets a Notify that
    // nobody else has, and a test that's never true.
    found = connection.wait_for_more_input_or(tasks.Notify(), moment, () => false) catch :closed {
      return :end_of_connection
    }

    if found is not :input { return :nothing }
  }

  :report
}

// Waits for the next report, and takes it. Returns none when `has_news` may have become true.
pub fn read_report(
  edit connection: listener.Connection,
  session: Session,
  has_news: pure fn(State) -> Bool,
) -> Report? {
  // A report is what the one line that was just read says.
  claim if succeeds {
    last listener.Connection.read_line_or returned line and match line {
      some(bytes) => result == protocol.parse_report(bytes.utf8_lossy())
      none => result is none
    }
  }

  claim listener.Connection.read_line_or.calls.size <= 1

  news = database.watch(state => not state.is_current(session) or has_news(state)) catch _ {
    fail Rejection.down
  }

  connection.mark_idle()
  line = connection.read_line_or(max_line_size, news.key, () => news.is_due())
  database.state().check_session(session)
  protocol.parse_report((try line).utf8_lossy())
}
