// These tests run the real main on a simulated network, disk and clock.
import server/scenarios { kill, power_loss, start, wait }
import ./model_mill { mill_after }
import ./samples { flip, pair, plate, plate_with }
import ./scenes/helpers/day { Day, Event }
import ./scenes/helpers/office { ask_offer, expect_refused, queue, upload }
import ./scenes/helpers/openings {
  with_approved_slot, with_slot_and_face, with_stopped_slot, with_two_brackets, with_waiting_mill,
}
import ./scenes/helpers/prompt_mill { Run }
import ./scenes/helpers/rehearsal { Aside, Mishap, Rehearsal, Step }
import ./scenes/helpers/shop { connect_mill, receive, send, sign_in, status, with_server }

with scenarios

// ## Holes

const plate_holes: List<Text> = [
  "X10 Y10 Z-8", "X20 Y10 Z-8", "X30 Y10 Z-4", "X40 Y10 Z-4", "X40 Y20 Z-4", "X40 Y30 Z-4",
  "X40 Y40 Z-4", "X35 Y40 Z-4",
]

test "cycles are sent a line for a line, and the mill drills the program's holes" {
  with_server(() => {
    queue("plate", plate)
    run = Run.begin(1)
    expect run.lines[8] == "G98 G83 X10. Y10. Z-8. R2. Q3. F100."
      and run.lines[12] == "G91 G98 Y10. L3"
    mill = mill_after(run.lines)
    expect mill.holes == plate_holes and mill.cuts.size == 8
    expect mill.position() == "X35 Y40 Z20"
  })
}

test "a cycle's code with no X or Y drills where the tool is" {
  with_server(() => {
    queue("plate", plate_with(4, "G81 Z-9 R2"))
    run = Run.begin(1)
    expect mill_after(run.lines[..10]).holes == ["X10 Y10 Z-8", "X10 Y10 Z-9"]
  })
}

test "a program begins in G98 on a mill that was left in G99, and P is sent with no point" {
  with_server(() => {
    queue("plate", plate_with(3, "G82 X10 Y10 Z-8 R2 P200 F100\nG4 P500"))
    run = Run.begin(1)
    expect run.lines[8..10] == ["G82 X10. Y10. Z-8. R2. P200 F100.", "G4 P500"]
    expect mill_after(run.lines[..9]).position() == "X10 Y10 Z10"
  })
}

test "a line that can't begin a cycle is refused by its number" {
  with_server(() => {
    for line in [
      "G81 X10 Z-8 F100",
      "G83 X10 Z-8 R2 F100",
      "G81 X10 Z-8 R2 Q3 F100",
      "G81 X10 Z2 R2 F100",
      "G81 X10 Z-8 R11 F100",
      "G81 X10 Z-8 R2",
      "G91 G81 X10 Z-8 R2 F100",
      "G0 G81 X10 Z-8 R2 F100",
      "X10 L1",
    ] {
      expect_refused(plate_with(3, line), 3)
    }

    expect upload("plate", plate_with(3, "G84 X10 Z-8 R2 F100"))
      == "ERR gcode line 3 has a code that the spool doesn't know: G84"
  })
}

test "a line that can't be in a cycle is refused by its number" {
  with_server(() => {
    for line in [
      "Z-9", "X20 Q0", "X20 L2", "G91 X10 Z-1", "G91 X5000 L2", "T2 M6", "G91 G28 Z0", "G55 X20",
      "G4 P1.", "G4 P500 Y1",
    ] {
      expect_refused(plate_with(4, line), 4)
    }
  })
}

test "a restart between two holes restores the cycle, and drills only the holes that are left" {
  with_server(() => {
    queue("plate", plate)
    Run.begin(1).stop_after(4)
    offer = ask_offer("OFFER 1")
    expect offer.heading == "OK 12 run=1 line=5 executed=4"
    mill = mill_after(offer.preamble)
    expect mill.cuts == [] and mill.position() == "X20 Y10 Z10"
    expect mill.in_force("distance retract cycle Z R Q F motion")
      == "G90 G98 G83 Z-8. R2. Q3. F100. G0"
    expect mill.starting_height == mill.at[2]

    earlier = ask_offer("OFFER 1 4")
    expect earlier.heading.contains(" line=4 ")
    expect mill_after(earlier.preamble).position() == "X10 Y10 Z10"
    expect mill_after(Run.restart(5, offer.preamble).lines).holes == plate_holes[2..]
  })
}

test "a restart at a lower R is neither offered nor approved, even above the clearance" {
  with_server(() => {
    queue("plate", plate, each("5mm", "1mm"))
    Run.begin(1).stop_after(6)
    expect ask_offer("OFFER 1").heading == "OK 12 run=1 line=5 executed=6"
    for line in [6, 7] {
      expect send("ann", "APPROVE 1 1 {line}").starts_with("ERR not_raised")
    }
  })
}

test "a restart is made in G99 where R is the starting height" {
  with_server(() => {
    queue("plate", plate.replace("R2", "R10"))
    Run.begin(1).stop_after(6)
    offer = ask_offer("OFFER 1")
    expect offer.heading == "OK 12 run=1 line=7 executed=6"
    expect mill_after(offer.preamble).in_force("retract") == "G99"
    expect mill_after(Run.restart(7, offer.preamble).lines).holes == plate_holes[4..]
  })
}

test "no restart is made in a cycle that starts below the clearance" {
  with_server(() => {
    queue("plate", plate, "15mm")
    (done, line, size) = each((8, 1, 6), (9, 10, 10))
    Run.begin(1).stop_after(done)
    offer = ask_offer("OFFER 1")
    expect offer.heading == "OK {size} run=1 line={line} executed={done}"
    expect mill_after(offer.preamble).in_force("cycle retract") == "G80 G98"
  })
}

test "a restart after repeated steps has the position, G91 and the values that were last given" {
  with_server(() => {
    queue("plate", plate)
    Run.begin(1).stop_after(7)
    offer = ask_offer("OFFER 1")
    expect offer.heading == "OK 12 run=1 line=8 executed=7"
    mill = mill_after(offer.preamble)
    expect mill.position() == "X40 Y40 Z10"
    expect mill.in_force("distance retract Z R") == "G91 G98 Z-4. R2."
    expect mill_after(Run.restart(8, offer.preamble).lines).holes == ["X35 Y40 Z-4"]
  })
}

test "a restart after a dwell or L0 has the cycle's own P, and the tool where it was left" {
  with_server(() => {
    (line, position, retract) = each(
      ("G4 P500", "X10 Y10 Z10", "G98"),
      ("G4 X1.5", "X10 Y10 Z10", "G98"),
      ("G99 X20 L0", "X20 Y10 Z10", "G99"),
    )
    queue("plate", plate_with(3, "G82 X10 Y10 Z-8 R2 P200 F100\n{line}"))
    run = Run.begin(1)
    expect mill_after(run.lines[..10]).holes == ["X10 Y10 Z-8"]
    run.stop_after(4)
    offer = ask_offer("OFFER 1")
    expect offer.heading == "OK 12 run=1 line=5 executed=4"
    mill = mill_after(offer.preamble)
    expect mill.position() == position and mill.in_force("cycle P retract") == "G82 P200 {retract}"
  })
}

// ## Stops

const pair_as_sent: List<Text> = [
  "G21 T1 M6",
  "G0 X0. Y0. Z10. S900 M3 M8",
  "G81 Z-8. R2. F100.",
  "M0",
  "M3 M8",
  "X20.",
  "G80 M5 M9",
  "N80 M1",
  "T2 M6",
  "M30",
]

test "stops are sent in their places, and drill nothing in a cycle" {
  with_server(() => {
    queue("pair", pair)
    run = Run.begin(1)
    expect run.lines[6..] == pair_as_sent
    expect mill_after(run.lines).holes == ["X0 Y0 Z-8", "X20 Y0 Z-8"]
  })
}

test "a pause holds back no lines, and the job is running for as long as it lasts" {
  with_server(() => {
    queue("pair", pair)
    run = Run.begin(1, buffer_size: 256)
    expect run.lines[6..] == pair_as_sent
    run.confirm_through(3)
    wait(2h)
    expect status(1) == "running received=10 executed=3"
    expect send("mill", "EXECUTED 16") == "DONE 1"
  })
}

test "a stop that wasn't confirmed is sent again, with the spindle and the coolant on before it" {
  with_server(() => {
    queue("pair", pair)
    Run.begin(1).stop_after(3)
    offer = ask_offer("OFFER 1")
    expect offer.heading == "OK 12 run=1 line=4 executed=3"
    expect mill_after(offer.preamble).in_force("S spindle coolant") == "S900 M3 M8"
    expect Run.restart(4, offer.preamble).lines == offer.preamble + pair_as_sent[3..]
  })
}

test "a restart just after M0 leaves the spindle and the coolant off, and doesn't pause again" {
  with_server(() => {
    queue("pair", pair)
    Run.begin(1).stop_after(4)
    offer = ask_offer("OFFER 1")
    expect offer.heading == "OK 12 run=1 line=5 executed=4"
    mill = mill_after(offer.preamble)
    expect mill.position() == "X0 Y0 Z10"
    expect mill.in_force("cycle S spindle coolant") == "G81 S900 M5 M9"

    run = Run.restart(5, offer.preamble)
    expect not run.lines.has("M0") and run.lines == offer.preamble + pair_as_sent[4..]
    expect mill_after(run.lines).holes == ["X20 Y0 Z-8"]
  })
}

test "a restart is made just after an M1 that came with the spindle and the coolant off" {
  with_server(() => {
    queue("pair", pair)
    Run.begin(1).stop_after(8)
    offer = ask_offer("OFFER 1")
    expect offer.heading == "OK 10 run=1 line=9 executed=8"
    mill = mill_after(offer.preamble)
    expect mill.position() == "X20 Y0 Z10"
    expect mill.in_force("tool cycle spindle coolant") == "T1 G80 M5 M9"
  })
}

test "a restart just after an M1 that may have stopped the spindle is neither offered nor approved" {
  with_server(() => {
    queue("pair", pair.replace("M00", "M01"))
    Run.begin(1).stop_after(4)
    offer = ask_offer("OFFER 1")
    expect offer.heading == "OK 12 run=1 line=4 executed=4"
    expect send("ann", "APPROVE 1 1 5").starts_with("ERR not_raised")
    expect mill_after(offer.preamble).in_force("spindle coolant") == "M3 M8"
    expect Run.restart(4, offer.preamble).lines[offer.preamble.size] == "M1"
  })
}

test "a stop with another word is refused by its number, and a stop doesn't end a program" {
  with_server(() => {
    for line in ["M0 M1", "M0 M0", "M0 X20", "M0 M5", "M0 M30", "G4 P500 M0", "O7 M1"] {
      expect_refused(pair.replace("M00", line), 4)
    }

    for stop in ["M0", "M1"] { expect_refused(pair.replace("M30", stop), 11) }
  })
}

// ## Going back before an M0

test "an offer that goes back before an M0 that the mill reached says so, and can be approved" {
  with_server(() => {
    (done, warning) = each((8, " before_m0=7"), (6, " before_m0=7"), (5, ""))
    queue("flip", flip)
    Run.begin(1).stop_after(done, received: done)
    expect ask_offer("OFFER 1").heading == "OK 10 run=1 line=3 executed={done}{warning}"
    expect send("ann", "APPROVE 1 1 3") == "OK"
    expect ask_offer("OFFER 1").heading == "OK 10 run=1 line=3 executed={done}{warning}"
  })
}

test "an operator who asks to go back before an M0 is warned too" {
  with_server(() => {
    queue("flip", flip)
    Run.begin(1).stop_after(10, received: 10)
    expect ask_offer("OFFER 1").heading == "OK 10 run=1 line=11 executed=10"
    expect ask_offer("OFFER 1 5").heading == "OK 10 run=1 line=3 executed=10 before_m0=7"
  })
}

test "going back before an M1 brings no warning" {
  with_server(() => {
    queue("flip", flip.replace("M0", "M1"))
    Run.begin(1).stop_after(8, received: 8)
    expect ask_offer("OFFER 1").heading == "OK 10 run=1 line=3 executed=8"
  })
}

test "the warning names the first M0 after the offered line" {
  with_server(() => {
    queue("part", "G21 T1 M6\nG0 X0 Y0 Z10\nM0\nM0\nM0\nM30")
    Run.begin(1).stop_after(5, received: 5)
    expect ask_offer("OFFER 1 3").heading == "OK 10 run=1 line=3 executed=5 before_m0=4"
    expect ask_offer("OFFER 1").heading == "OK 10 run=1 line=6 executed=5"
  })
}

table Deed      | written: Str      | frees_the_part: Bool {
  rise          | "G0 Z10"          | false
  descend       | "G0 Z-1"          | false
  stop          | "M0"              | true
  labeled_stop  | "m00 n5 (turn)"   | true
  optional_stop | "M01"             | false
  coolant       | "M08"             | false
  remark        | "N10 (before M0)" | false
}

type Deeds = List<Deed> where it.size <= 8

test "any offer names the first later line at which the part may already have been moved" (
  deeds: Deeds,
  place: u8,
) {
  lines: List<Text> = ["G21 T1 M6", "G0 X0 Y0 Z10"]
  source = (lines + deeds.map(deed => Text(deed.written))).join("\n")
  done = 2 + Int(place) % (deeds.size + 1)

  // The mill has finished `done` lines, and may be paused at the next.
  var reached = List<Int>()
  for at, deed in deeds.first_items(done - 1) {
    if deed.frees_the_part { reached.push(at + 3) }
  }

  with_server(() => {
    queue("part", "{source}\nM30")
    Run.begin(1).stop_after(done, received: done)
    for latest in 1..=done + 2 {
      words = ask_offer("OFFER 1 {latest}").heading.words().list()
      line = words[3].trim_prefix("line=").to_int() else panic("an offer has a line")
      warnings = reached.filter(stop => stop > line).map(stop => "before_m0={stop}")
      expect words[5..].join(" ") == (warnings.first() else "")
    }
  })
}

// ## Whole jobs

fn rehearse(steps: [Step]) {
  with_two_brackets(() => {
    var play = Rehearsal.begin()
    for step in steps { play.perform(step) }
    play.finish()
    expect status(1) == "done received=20 executed=20"
    expect status(2) == "queued received=0 executed=0"
  })
}

type Steps = List<Step> where it.size <= 24
type Rounds = Int where 0 <= it <= 8

// Random steps seldom get far into the program, so some rounds of steady cutting come first.
test "whatever a mill reports and however it's interrupted, it cuts the same part" (
  rounds: Rounds,
  steps: Steps,
) {
  rehearse(cutting(rounds) + steps)
}

fn cutting(rounds: Int) -> List<Step> {
  round: List<Step> = [:execute(9), :report_space]
  List.filled(rounds, round).flat_map(steps => steps)
}

test "a job that's interrupted again and again, further on each time, cuts the same part" {
  mishap: List<Step> = [:overrun, :interrupt(each(Mishap.all), 0, 6, [])]
  rehearse(cutting(3) + mishap + cutting(4) + mishap + cutting(1) + mishap + cutting(5) + mishap)
}

test "whatever a mill says while it waits, a restart sends all that it has room for, and no more" {
  choices: List<Aside> = [:ready, :space(0), :space(4)]
  asides = [choices[each(0..3)], choices[each(0..3)]]
  restart: List<Step> = [:interrupt(:stop, 0, 6, asides)]
  rehearse(cutting(3) + restart)
}

type Events = List<Event> where it.size <= 16

// Random events seldom leave a mill waiting, so most days begin that way.
test "whatever a mill and the office do in turn, it's fed just the job that it last named" (
  events: Events,
) {
  opening: List<Event> =
    each([], [:ready(1), :stop, :ready(1)], [:ready(1), :finish, :ready(2), :stop, :ready(2)])

  with_slot_and_face(() => {
    var today = Day.begin()
    for event in opening + events { today.perform(event) }
  })
}

// ## Crashes and bad disks

// Each of these runs many times, with a different fault inside `simulate`: a crash, a power cut, a
// full disk or a failed sync, at each write and sync in turn.

test "whatever fails, a program or a job that got an OK is kept" {
  with_server(() => {
    replies = simulate(() => send("ann", "UPLOAD slot 5mm\nG21\nM30\nEND\nQUEUE slot mill"))
    power_loss()
    start([])
    sign_in("after")
    programs = send("after", "PROGRAMS")
    expect programs == "OK 1\nslot lines=2 clearance=5mm"
      or (programs == "OK 0" and not replies.contains("OK 2"))
    if replies.contains("OK 1") { expect status(1) == "queued received=0 executed=0" }
  })
}

test "whatever fails, a job that a mill has begun needs approval, and skips nothing unconfirmed" {
  with_two_brackets(() => {
    connect_mill("mill")
    fed = simulate(() => {
      lines = send("mill", "READY 1")
      _ = send("mill", "RECEIVED 26\nEXECUTED 15")
      lines
    })

    connect_mill("again")
    resumed = send("again", "READY 1")
    if resumed != "WAIT 1" {
      expect not fed.contains("LINE") and resumed.starts_with("JOB 1 bracket from=1 ")
      return
    }

    // The report was either saved or lost.
    sign_in("after")
    expect send("after", "OFFER 1").lines()[0] is "OK 10 run=1 line=10 executed=9"
      | "OK 6 run=1 line=1 executed=0"
  })
}

test "whatever fails, an approval is kept until it's used, and is used once" {
  with_waiting_mill(() => {
    (reply, fed) = simulate(() => (send("ann", "APPROVE 1 1 10"), receive("again")))

    connect_mill("third")
    resumed = send("third", "READY 1")
    expect resumed == "WAIT 1"
      or (resumed.starts_with("JOB 1 bracket from=10 ") and not fed.contains("LINE"))

    sign_in("after")
    if reply == "OK" { expect send("after", "STATUS 1").contains(" runs=2 ") }
  })
}

test "whatever fails, a job doesn't move after a HOLD that got an OK" {
  with_approved_slot(() => {
    // The second HOLD may come after the first has failed to be saved.
    replies = simulate(() => [send("ann", "HOLD 1"), send("ann", "HOLD 1")])
    if each(true, false) { kill() } else { power_loss() }
    start([])
    connect_mill("again", 256)
    told = send("again", "READY 1")
    expect told == "WAIT 1" or (told.starts_with("JOB 1 slot from=3 ") and not replies.has("OK"))
  })
}

test "a HOLD that gets OK outlasts an approval whose save had failed" {
  with_stopped_slot(() => {
    (_, reply) = simulate(() => (send("ann", "APPROVE 1 1 3"), send("ann", "HOLD 1")))
    if each(true, false) { kill() } else { power_loss() }
    start([])
    connect_mill("again", 256)
    told = send("again", "READY 1")
    expect told == "WAIT 1" or (told.starts_with("JOB 1 slot from=3 ") and reply != "OK")
  })
}
