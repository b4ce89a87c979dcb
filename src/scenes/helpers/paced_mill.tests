// A mill that reads only as much as its test says, which a scene's named connection can't do. It
// runs the job that `with_long_job` queues, and has room for all of it.
import net
import server/scenarios { wait }
import ./office { queue }
import ./shop { with_server }

const cut = "G1 X1.2345 Y1.2345"
pub const run_size = 10_009

// Job 1 is several times what a connection holds, so the spool has to wait for the mill.
pub fn with_long_job(scenario: fn()) {
  with_server(() => {
    queue("long", "G21 T1 M6\nG0 X0 Y0 Z5 F9\n{"{cut}\n".repeat(10_000)}M30")
    scenario()
  })
}

pub type PacedMill {
  socket: net.Conn,
  unfinished: List<u8> = [],
  pub readonly arrived: Int = 0,
  notices: List<Text> = [],  // what it has been told since its JOB line
}

pub fn PacedMill.begin() -> PacedMill {
  var mill = PacedMill { socket: net.connect("127.0.0.1", 8090) }
  mill.say("MACHINE mill-0123456789abcdef 1000000\nREADY 1\n")
  wait(1s)
  mill.read(1_000)
  expect replace(edit mill.notices, []) == ["OK mill", "JOB 1 long from=1 preamble=6 lines=10009"]
  mill
}

pub fn PacedMill.say(self, text: Str) { expect Net.write(@socket, text) is :sent }

// Confirms every line that has arrived, except the last, which would finish the job.
pub fn PacedMill.confirm(self) {
  @say("RECEIVED {@arrived}\nEXECUTED {min(@arrived, run_size - 1)}\n")
}

// Confirms the same lines one by one.
pub fn PacedMill.confirm_each(self, first: Int) {
  var reports = ""
  for count in first..=min(@arrived, run_size - 1) {
    reports.add("RECEIVED {count}\nEXECUTED {count}\n")
  }

  @say(reports)
}

// Closing with input unread or on its way would reset the connection. The simulated network then
// drops the reports that the spool hasn't read, which Linux doesn't, so test/hang_ups.py has that
// case.
pub fn PacedMill.hang_up(self) {
  wait(10ms)
  var ignored = List<u8>()
  while Net.read_some(@socket, edit ignored, 1_000_000) is :ok(count) and count > 0 {}
  Net.close(@socket)
}

pub fn PacedMill.stop_sending(self) { Net.shutdown(@socket) }

// Reads what has arrived, up to `most` bytes, and expects each line whole, once and in order.
// None may follow the notice that ends the run.
pub fn PacedMill.read(edit self, most: Int) {
  var left = most
  while left > 0 and Net.read_some(@socket, edit @unfinished, left) is :ok(count) and count > 0 {
    left -= count
  }

  end = (@unfinished.find_last('\n') else return) + 1
  messages = @unfinished[..end].utf8_lossy()
  @unfinished.remove_range(0, end)
  for message in messages.lines() {
    if not message.starts_with("LINE") {
      @notices.push(message)
      continue
    }

    expect @notices.last() is none or @notices.last()?.starts_with("JOB ") == true
    @arrived += 1
    expect message.starts_with("LINE {@arrived} ")
    if 8 < @arrived < run_size { expect message.cut(' ').1?.cut(' ').1 == cut }
  }
}

type Pause = Int where 0 <= it <= 120

table Sip | bytes: Int {
  nothing | 0
  a_byte  | 1
  some_of | 960
  most_of | 50_000
}

type Saying = silence | received | executed | space

// The mill waits for some seconds, reads, and may then report.
pub data Turn { pause: Pause, sip: Sip, saying: Saying }
pub type Turns = List<Turn> where it.size <= 6

pub fn PacedMill.perform(edit self, turn: Turn) {
  wait(Duration.from_seconds(turn.pause))
  @read(turn.sip.bytes)
  match turn.saying {
    :silence => {}
    :received => @say("RECEIVED {@arrived}\n")
    :executed => @confirm()
    :space => @say("SPACE 1000000\n")
  }
}

// Reads at full speed, for long enough to get the whole run.
pub fn PacedMill.read_all(edit self) {
  for _ in 0..20 {
    wait(10ms)
    @read(1_000_000)
  }
}

// Expects part of the run and then one notice, which it returns.
pub fn PacedMill.read_early_end(edit self) -> Text {
  @read_all()
  expect 0 < @arrived < run_size and @notices.size == 1 and @unfinished.is_empty()
  @notices[0]
}

// Expects the rest of the run without acknowledging any of it, and then finishes the job.
pub fn PacedMill.finish(edit self) {
  @read_all()
  expect @arrived == run_size
  @say("RECEIVED {run_size}\nEXECUTED {run_size}\n")
  @read_all()
  expect @notices == ["DONE 1"]
}
