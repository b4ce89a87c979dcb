// Programs that pause with M0 or M1.
import server/scenarios { wait }
import ../model_mill { mill_after }
import ../samples { pair }
import ./helpers/office { ask_offer, expect_refused, queue }
import ./helpers/prompt_mill { Run }
import ./helpers/shop { send, status, with_server }

with scenarios

const pair_as_sent: List<Text> = [
  "G21 T1 M6",
  "G0 X0. Y0. Z10. S900 M3 M8",
  "G81 Z-8. R2. F100.",
  "M0",
  "M3 M8",
  "X20.",
  "G80 M5 M9",
  "N80 M1",
  "T2 M6",
  "M30",
]

test "stops are sent in their places, and drill nothing in a cycle" {
  with_server(() => {
    queue("pair", pair)
    run = Run.begin(1)
    expect run.lines[6..] == pair_as_sent
    expect mill_after(run.lines).holes == ["X0 Y0 Z-8", "X20 Y0 Z-8"]
  })
}

test "a pause holds back no lines, and the job is running for as long as it lasts" {
  with_server(() => {
    queue("pair", pair)
    run = Run.begin(1, buffer_size: 256)
    expect run.lines[6..] == pair_as_sent
    run.confirm_through(3)
    wait(2h)
    expect status(1) == "running received=10 executed=3"
    expect send("mill", "EXECUTED 16") == "DONE 1"
  })
}

test "a stop that wasn't confirmed is sent again, with the spindle and the coolant on before it" {
  with_server(() => {
    queue("pair", pair)
    Run.begin(1).stop_after(3)
    offer = ask_offer("OFFER 1")
    expect offer.heading == "OK 12 run=1 line=4 executed=3"
    expect mill_after(offer.preamble).in_force("S spindle coolant") == "S900 M3 M8"
    expect Run.restart(4, offer.preamble).lines == offer.preamble + pair_as_sent[3..]
  })
}

test "a restart just after M0 leaves the spindle and the coolant off, and doesn't pause again" {
  with_server(() => {
    queue("pair", pair)
    Run.begin(1).stop_after(4)
    offer = ask_offer("OFFER 1")
    expect offer.heading == "OK 12 run=1 line=5 executed=4"
    mill = mill_after(offer.preamble)
    expect mill.position() == "X0 Y0 Z10"
    expect mill.in_force("cycle S spindle coolant") == "G81 S900 M5 M9"

    run = Run.restart(5, offer.preamble)
    expect not run.lines.has("M0") and run.lines == offer.preamble + pair_as_sent[4..]
    expect mill_after(run.lines).holes == ["X20 Y0 Z-8"]
  })
}

test "a restart is made just after an M1 that came with the spindle and the coolant off" {
  with_server(() => {
    queue("pair", pair)
    Run.begin(1).stop_after(8)
    offer = ask_offer("OFFER 1")
    expect offer.heading == "OK 10 run=1 line=9 executed=8"
    mill = mill_after(offer.preamble)
    expect mill.position() == "X20 Y0 Z10"
    expect mill.in_force("tool cycle spindle coolant") == "T1 G80 M5 M9"
  })
}

test "a restart just after an M1 that may have stopped the spindle is neither offered nor approved" {
  with_server(() => {
    queue("pair", pair.replace("M00", "M01"))
    Run.begin(1).stop_after(4)
    offer = ask_offer("OFFER 1")
    expect offer.heading == "OK 12 run=1 line=4 executed=4"
    expect send("ann", "APPROVE 1 1 5").starts_with("ERR not_raised")
    expect mill_after(offer.preamble).in_force("spindle coolant") == "M3 M8"
    expect Run.restart(4, offer.preamble).lines[offer.preamble.size] == "M1"
  })
}

test "a stop with another word is refused by its number, and a stop doesn't end a program" {
  with_server(() => {
    for line in ["M0 M1", "M0 M0", "M0 X20", "M0 M5", "M0 M30", "G4 P500 M0", "O7 M1"] {
      expect_refused(pair.replace("M00", line), 4)
    }

    for stop in ["M0", "M1"] { expect_refused(pair.replace("M30", stop), 11) }
  })
}
