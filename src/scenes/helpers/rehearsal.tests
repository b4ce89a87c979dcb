// Plays a mill and an operator against the real server, with `bracket` as job 1. The mill keeps its
// own buffer and counts, and checks every line that arrives against the spec's rules.
import server/scenarios { close, kill, power_loss, set_disk_fault, start }
import ../../model_mill { ModelMill }
import ../../samples { bracket, read }
import ./shop { connect_mill, receive, send, sign_in }

pub type Mishap = stop | hang_up | reconnect | crash | power_cut | full_disk
type Few = Int where 0 <= it <= 9

// What a mill says while it waits for an approval.
pub type Aside = ready | space(Few)
type Asides = List<Aside> where it.size <= 3

pub type Step =
  | acknowledge
  | execute(lines: Few)
  | overrun  // The mill executes a line, and doesn't say so yet.
  | report_space
  | report_some_space(Few)
  | claim_all_space
  | interrupt(Mishap, back: Few, spare_bytes: Few, asides: Asides)

pub type Rehearsal {
  connection: Text = "",
  buffer_size: Int = 0,
  expected: List<Text> = [],  // this run's lines
  preamble_size: Int = 0,
  from: Int = 1,
  runs: Int = 0,
  arrived: Int = 0,
  acknowledged: Int = 0,
  granted: Int = 0,  // how many of this run's bytes the last report of space allows
  executed: Int = 0,
  confirmed: Int = 0,
  mill: ModelMill = ModelMill {},
  is_done: Bool = false,
}

const first_preamble: List<Text> = [
  "G17 G40 G80 G94", "G91 G28 Z0.", "M5", "G98 M9", "G0 G49 G54 G90", "F0. S0",
]

// The longest of `bracket`'s lines takes this much.
const smallest_buffer = 25

pub fn Rehearsal.begin() -> Rehearsal {
  var rehearsal = Rehearsal {}
  rehearsal.connect(smallest_buffer + 20)
  rehearsal.begin_run(first_preamble, 1, send(rehearsal.connection, "READY 1"))
  rehearsal
}

pub fn Rehearsal.perform(edit self, step: Step) {
  if @is_done { return }
  match step {
    :acknowledge => @say(@acknowledge())
    :execute(lines) => {
      for _ in 0..lines { @execute_line() }
      @confirmed = @executed
      @say("{@acknowledge()}\nEXECUTED {@confirmed}")
    }
    :overrun => @execute_line()
    :report_space => @say("{@acknowledge()}\n{@grant(@buffer_size - @used(@executed))}")
    :report_some_space(ninths) => @say(@grant(@buffer_size * ninths / 9))
    :claim_all_space => @say(@grant(@buffer_size))
    :interrupt(mishap, back, spare_bytes, asides) => @interrupt(mishap, back, spare_bytes, asides)
  }
}

// Lets the job run to its end, and expects every cut of an unbroken run, and no other.
pub fn Rehearsal.finish(edit self) {
  for _ in 0..@expected.size {
    @perform(:execute(9))
    @perform(:report_space)
  }

  var unbroken = ModelMill {}
  for line in first_preamble + read(bracket).lines.value { unbroken.run(line) }
  expect @is_done and Set.of(@mill.cuts) == Set.of(unbroken.cuts)
}

fn Rehearsal.connect(edit self, buffer_size: Int) {
  @connection = "mill {@runs}"
  @buffer_size = buffer_size
  @acknowledged = 0
  @granted = buffer_size
  connect_mill(@connection, buffer_size)
}

fn Rehearsal.begin_run(edit self, preamble: [Text], from: Int, reply: Str) {
  expected = preamble + read(bracket).lines[from - 1..]
  (heading, lines) = reply.cut('\n')
  expect heading == "JOB 1 bracket from={from} preamble={preamble.size} lines={expected.size}"
  self = Rehearsal {
    connection: @connection,
    buffer_size: @buffer_size,
    expected,
    preamble_size: preamble.size,
    from,
    runs: @runs + 1,
    granted: @granted,
    mill: @mill,
  }

  @hear(lines else "")
}

// Each of these two returns a report, and remembers what it tells the server.
fn Rehearsal.acknowledge(edit self) -> Text {
  @acknowledged = @arrived
  "RECEIVED {@arrived}"
}

fn Rehearsal.grant(edit self, free: Int) -> Text {
  @granted = room_for(@expected[..@acknowledged]) + free
  "SPACE {free}"
}

fn Rehearsal.say(edit self, reports: Str) { @hear(send(@connection, reports)) }

fn Rehearsal.hear(edit self, reply: Str) {
  for message in reply.lines() {
    if message == "DONE 1" {
      expect @confirmed == @expected.size
      @is_done = true
      continue
    }

    expect message.trim_end() == "LINE {@arrived + 1} {@expected[@arrived]}".trim_end()
    @arrived += 1
    expect @used(@confirmed) <= @buffer_size
    expect @used(0) <= @granted
  }

  // No line is held back that there's room for.
  if @arrived < @expected.size {
    next = room_for([@expected[@arrived]])
    expect @used(@confirmed) + next > @buffer_size or @used(0) + next > @granted
  }
}

// Returns the room that's taken by the lines that have arrived, apart from the first `gone`.
fn Rehearsal.used(self, gone: Int) -> Int { room_for(@expected[gone..@arrived]) }

fn room_for(lines: [Text]) -> Int { lines.sum(line => line.size + 1) }

fn Rehearsal.execute_line(edit self) {
  if @executed == @arrived { return }
  @mill.run(@expected[@executed])
  @executed += 1
}

// Ends the run, and has an operator restart it, no later than `back` lines before the first that
// wasn't confirmed.
fn Rehearsal.interrupt(edit self, mishap: Mishap, back: Int, spare_bytes: Int, asides: [Aside]) {
  match mishap {
    :stop => expect send(@connection, "STOP") == "STOPPED"
    :hang_up => close(@connection)
    :reconnect => {}
    :crash | :power_cut => {
      if mishap is :crash { kill() } else { power_loss() }
      start([])
    }
    :full_disk => {
      set_disk_fault(:full)
      expect send(@connection, "STOP") == "STOPPED"
      set_disk_fault(:ok)
    }
  }

  @connect(smallest_buffer + spare_bytes * spare_bytes)
  expect send(@connection, "READY 1") == "WAIT 1"
  for aside in asides {
    report = match aside {
      :ready => {
        @granted = @buffer_size
        "READY 1"
      }
      :space(ninths) => @grant(@buffer_size * ninths / 9)
    }

    expect send(@connection, report) == ""
  }

  operator = "operator {@runs}"
  sign_in(operator)
  confirmed_line = @from - 1 + max(@confirmed - @preamble_size, 0)
  latest = max(confirmed_line + 1 - back, 1)
  line = [1, 6, 9, 10, 18, 20].last_where(point => point <= latest) else panic("1 is always one")
  offer = send(operator, "OFFER 1 {latest}").lines().map(text => Text(text))
  expect offer[0] == "OK {offer.size - 1} run={@runs} line={line} executed={confirmed_line}"
  expect send(operator, "APPROVE 1 {@runs} {confirmed_line + 2}").starts_with("ERR skips")
  expect send(operator, "APPROVE 1 {@runs - 1} {line}").starts_with("ERR stale")
  expect receive(@connection) == ""

  expect send(operator, "APPROVE 1 {@runs} {line}") == "OK"
  @begin_run(offer[1..], line, receive(@connection))
}
