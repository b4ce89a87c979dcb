// Offering, approving and running a restart.
import tasks
import server/scenarios { power_loss, start }
import ./helpers/office { ask_offer, queue }
import ./helpers/openings { with_two_brackets, with_waiting_mill }
import ./helpers/prompt_mill { Run }
import ./helpers/shop { connect_mill, receive, send, sign_in, status, with_server }

with scenarios

test "an approved restart sends the preamble that was offered, and then the rest of the program" {
  with_waiting_mill(() => {
    offer = ask_offer("OFFER 1")
    expect offer.heading == "OK 10 run=1 line=10 executed=12"
    expect receive("again") == ""

    expect send("ann", "APPROVE 1 1 10") == "OK"
    run = receive("again").lines()
    expect run[0] == "JOB 1 bracket from=10 preamble=10 lines=21"
    for number in 1..=10 {
      expect run[number] == "LINE {number} {offer.preamble[number - 1]}"
    }

    expect run[11] == "LINE 11 G1 Z-1. F100." and run[21] == "LINE 21 M30"
    expect send("again", "RECEIVED 21\nEXECUTED 21") == "DONE 1"
  })
}

test "an offer restores inches, both offsets, the next tool and G91" {
  with_server(() => {
    queue(
      "part",
      """
        G20 G59 T3 M6
        T4 S800 M4
        G0 X1 Y2
        G43 H3 Z0.5 M8
        G91 G1 X.25 F12.5
        Z-.6
        M30
        """,
    )
    Run.begin(1).stop_after(6)
    expect send("ann", "OFFER 1") == """
      OK 10 run=1 line=6 executed=6
      G17 G40 G80 G94
      G91 G28 Z0.
      M5
      G98 M9
      G0 G20 G49 G59 G90
      T3 M6
      S800 T4 M4
      G0 X1.25 Y2.
      G0 G43 Z0.5 H3 M8
      G1 G91 F12.5
      """
  })
}

test "an approval isn't used up by a mill whose buffer is too small for the preamble" {
  with_server(() => {
    queue("part", "G21 T1 M6\nG0 X0 Y0\nS900 M3 F100\nG43 H1 Z12.3456\nM8\nG1 Z-1\nM30")
    Run.begin(1).stop_after(5)
    expect send("ann", "APPROVE 1 1 6") == "OK"

    connect_mill("small", 21)
    expect send("small", "READY 1").starts_with("ERR small_buffer ")
    expect send("ann", "STATUS 1")
      == "OK 1 approved machine=mill program=part lines=7 runs=1 received=7 executed=5 line=6"
    expect ask_offer("OFFER 1 6").preamble.has("G0 G43 Z12.3456 H1 M8")

    connect_mill("larger", 22)
    expect send("larger", "READY 1").starts_with("JOB 1 part from=6 preamble=10 lines=12\n")
  })
}

test "an operator may go further back, but never forward or to where the tool is down" {
  with_waiting_mill(() => {
    expect ask_offer("OFFER 1 8").heading.starts_with("OK 10 run=1 line=6 ")
    expect ask_offer("OFFER 1 5").heading.starts_with("OK 6 run=1 line=1 ")
    expect ask_offer("OFFER 1 20").heading.starts_with("OK 10 run=1 line=10 ")
    for (request, word) in [
      ("APPROVE 1 1 18", "skips"),
      ("APPROVE 1 1 999", "skips"),
      ("APPROVE 1 1 13", "not_raised"),
      ("APPROVE 1 1 0", "bad"),
      ("APPROVE 1 2 10", "stale"),
      ("APPROVE 2 0 1", "not_held"),
      ("APPROVE 3 1 1", "missing"),
      ("OFFER 2", "not_held"),
    ] {
      expect send("ann", request).starts_with("ERR {word} ")
    }

    expect receive("again") == ""
    expect send("ann", "APPROVE 1 1 6") == "OK"
    expect receive("again").starts_with("JOB 1 bracket from=6 ")
  })
}

test "a second interruption needs a new approval, and a preamble's lines aren't the program's" {
  with_waiting_mill(() => {
    expect send("ann", "APPROVE 1 1 6") == "OK"
    expect receive("again").starts_with("JOB 1 ")
    expect send("again", "RECEIVED 25\nEXECUTED 10\nSTOP") == "STOPPED"
    expect status(1) == "interrupted received=20 executed=5"

    connect_mill("third")
    expect send("third", "READY 1") == "WAIT 1"
    expect send("ann", "APPROVE 1 1 6").starts_with("ERR stale")
    expect ask_offer("OFFER 1").heading == "OK 10 run=2 line=6 executed=5"
    expect receive("third") == ""
  })
}

test "an approval survives a power cut, and the restart still waits for the mill to be ready" {
  with_two_brackets(() => {
    Run.begin(1).stop_after(12)
    expect send("ann", "APPROVE 1 1 10") == "OK"
    power_loss()
    start([])
    connect_mill("again")
    expect status(1) == "approved received=20 executed=12"
    expect send("again", "READY 1").starts_with("JOB 1 bracket from=10 ")
  })
}

test "a mill that stops while it waits isn't fed by a later approval" {
  with_waiting_mill(() => {
    expect send("again", "STOP") == "STOPPED"
    expect send("ann", "APPROVE 1 1 10") == "OK"
    expect status(1) == "approved received=20 executed=12"
  })
}

test "when operators approve and cancel at once, the mill only does what got an OK" {
  with_waiting_mill(() => {
    for name in ["bo", "cy"] { sign_in(name) }
    (early, late, canceled) = simulate(only: [], () => {
      tasks.all(
        () => send("ann", "APPROVE 1 1 6"),
        () => send("bo", "APPROVE 1 1 10"),
        () => send("cy", "CANCEL 1"),
      )
    })

    told = receive("again")
    expect (told == "CANCELED 1") == (canceled == "OK")
    expect canceled == "OK"
      or (early == "OK" and told.starts_with("JOB 1 bracket from=6 "))
      or (late == "OK" and told.starts_with("JOB 1 bracket from=10 "))
  })
}
