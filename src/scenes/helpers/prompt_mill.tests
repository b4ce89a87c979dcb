// A mill that has room for a whole run, and reads it at once. Its methods count the program's
// lines, so a test needn't know the size of the preamble or of the run.
import server/scenarios { close, power_loss, start }
import ./shop { connect_mill, describe, send, status }

pub type Run {
  connection: Text,
  id: Int,
  skipped: Int,
  pub readonly lines: List<Text>,  // as they were sent, with the preamble first
  preamble_size: Int,
}

// Connects, says READY, and expects the job's program from its line `from` on.
pub fn Run.begin(
  id: Int,
  from: Int = 1,
  buffer_size: Int = 1_000,
  connection: Str = "mill",
) -> Run {
  job = describe(id)
  connect_mill(connection, buffer_size)
  messages = send(connection, "READY {id}").lines()
  lines = messages[1..].map(message => message.words().list()[2..].join(" "))

  skipped = from - 1
  preamble_size = lines.size - (job.line_count - skipped)
  expect from > 1 or preamble_size == 6
  expect messages[0]
    == "JOB {id} {job.program} from={from} preamble={preamble_size} lines={lines.size}"
  Run { connection, id, skipped, lines, preamble_size }
}

// Approves job 1's first restart, cuts the power, and expects a run with this preamble.
pub fn Run.restart(from: Int, preamble: [Text]) -> Run {
  expect send("ann", "APPROVE 1 1 {from}") == "OK"
  power_loss()
  start([])
  run = Run.begin(1, from)
  expect run.lines[..run.preamble_size] == preamble
  run
}

// Acknowledges the whole run, and confirms it as executed through the program's `line`.
pub fn Run.confirm_through(self, line: Int) {
  expect send(@connection, @reports(@last_line(), line)) == ""
}

// Does the same, or acknowledges only through the line `received`, and says STOP. The
// connection's name can then be used again.
pub fn Run.stop_after(self, line: Int, received: Int? = none) {
  acknowledged = received else @last_line()
  expect send(@connection, "{@reports(acknowledged, line)}\nSTOP") == "STOPPED"
  close(@connection)
  expect status(@id) == "interrupted received={acknowledged} executed={line}"
}

pub fn Run.finish(self) {
  expect send(@connection, @reports(@last_line(), @last_line())) == "DONE {@id}"
}

fn Run.last_line(self) -> Int { @skipped + @lines.size - @preamble_size }

fn Run.reports(self, received: Int, executed: Int) -> Text {
  shift = @preamble_size - @skipped
  "RECEIVED {received + shift}\nEXECUTED {executed + shift}"
}
