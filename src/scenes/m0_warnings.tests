// The warning in an offer that goes back before an M0.
import server/scenarios
import ../samples { flip }
import ./helpers/office { ask_offer, queue }
import ./helpers/prompt_mill { Run }
import ./helpers/shop { send, with_server }

with scenarios

test "an offer that goes back before an M0 that the mill reached says so, and can be approved" {
  with_server(() => {
    (done, warning) = each((8, " before_m0=7"), (6, " before_m0=7"), (5, ""))
    queue("flip", flip)
    Run.begin(1).stop_after(done, received: done)
    expect ask_offer("OFFER 1").heading == "OK 10 run=1 line=3 executed={done}{warning}"
    expect send("ann", "APPROVE 1 1 3") == "OK"
    expect ask_offer("OFFER 1").heading == "OK 10 run=1 line=3 executed={done}{warning}"
  })
}

test "an operator who asks to go back before an M0 is warned too" {
  with_server(() => {
    queue("flip", flip)
    Run.begin(1).stop_after(10, received: 10)
    expect ask_offer("OFFER 1").heading == "OK 10 run=1 line=11 executed=10"
    expect ask_offer("OFFER 1 5").heading == "OK 10 run=1 line=3 executed=10 before_m0=7"
  })
}

test "the warning goes by what the latest run skipped or confirmed" {
  with_server(() => {
    queue("flip", flip)
    Run.begin(1).stop_after(10)
    expect send("ann", "APPROVE 1 1 11") == "OK"

    Run.begin(1, from: 11).stop_after(10)  // This confirms only the preamble.
    expect ask_offer("OFFER 1 5").heading == "OK 10 run=2 line=3 executed=10 before_m0=7"
    expect send("ann", "APPROVE 1 2 3") == "OK"

    Run.begin(1, from: 3).stop_after(4)
    expect ask_offer("OFFER 1").heading == "OK 10 run=3 line=3 executed=4"
  })
}

test "going back before an M1 brings no warning" {
  with_server(() => {
    queue("flip", flip.replace("M0", "M1"))
    Run.begin(1).stop_after(8, received: 8)
    expect ask_offer("OFFER 1").heading == "OK 10 run=1 line=3 executed=8"
  })
}

test "the warning names the first M0 after the offered line" {
  with_server(() => {
    queue("part", "G21 T1 M6\nG0 X0 Y0 Z10\nM0\nM0\nM0\nM30")
    Run.begin(1).stop_after(5, received: 5)
    expect ask_offer("OFFER 1 3").heading == "OK 10 run=1 line=3 executed=5 before_m0=4"
    expect ask_offer("OFFER 1").heading == "OK 10 run=1 line=6 executed=5"
  })
}

table Deed      | written: Str      | frees_the_part: Bool {
  rise          | "G0 Z10"          | false
  descend       | "G0 Z-1"          | false
  stop          | "M0"              | true
  labeled_stop  | "m00 n5 (turn)"   | true
  optional_stop | "M01"             | false
  coolant       | "M08"             | false
  remark        | "N10 (before M0)" | false
}

type Deeds = List<Deed> where it.size <= 8

test "any offer names the first later line at which the part may already have been moved" (
  deeds: Deeds,
  place: u8,
) {
  lines: List<Text> = ["G21 T1 M6", "G0 X0 Y0 Z10"]
  source = (lines + deeds.map(deed => Text(deed.written))).join("\n")
  done = 2 + Int(place) % (deeds.size + 1)

  // The mill has finished `done` lines, and may be paused at the next.
  var reached = List<Int>()
  for at, deed in deeds.first_items(done - 1) {
    if deed.frees_the_part { reached.push(at + 3) }
  }

  with_server(() => {
    queue("part", "{source}\nM30")
    Run.begin(1).stop_after(done, received: done)
    for latest in 1..=done + 2 {
      words = ask_offer("OFFER 1 {latest}").heading.words().list()
      line = words[3].trim_prefix("line=").to_int() else panic("an offer has a line")
      warnings = reached.filter(stop => stop > line).map(stop => "before_m0={stop}")
      expect words[5..].join(" ") == (warnings.first() else "")
    }
  })
}
