// Offering, approving and running a restart.
import tasks
import server/scenarios { power_loss, start }
import ./helpers/office { ask_offer }
import ./helpers/openings { with_two_brackets, with_waiting_mill }
import ./helpers/prompt_mill { Run }
import ./helpers/shop { connect_mill, receive, send, sign_in, status }

with scenarios

test "an approved restart sends the preamble that was offered, and then the rest of the program" {
  with_waiting_mill(() => {
    offer = ask_offer("OFFER 1")
    expect offer.heading == "OK 10 run=1 line=10 executed=12"
    expect receive("again") == ""

    expect send("ann", "APPROVE 1 1 10") == "OK"
    run = receive("again").lines()
    expect run[0] == "JOB 1 bracket from=10 preamble=10 lines=21"
    for number in 1..=10 {
      expect run[number] == "LINE {number} {offer.preamble[number - 1]}"
    }

    expect run[11] == "LINE 11 G1 Z-1. F100." and run[21] == "LINE 21 M30"
    expect send("again", "RECEIVED 21\nEXECUTED 21") == "DONE 1"
  })
}

test "an operator may go further back, but never forward or to where the tool is down" {
  with_waiting_mill(() => {
    expect ask_offer("OFFER 1 8").heading.starts_with("OK 10 run=1 line=6 ")
    expect ask_offer("OFFER 1 5").heading.starts_with("OK 6 run=1 line=1 ")
    expect ask_offer("OFFER 1 20").heading.starts_with("OK 10 run=1 line=10 ")
    for (request, word) in [
      ("APPROVE 1 1 18", "skips"),
      ("APPROVE 1 1 999", "skips"),
      ("APPROVE 1 1 13", "not_raised"),
      ("APPROVE 1 1 0", "bad"),
      ("APPROVE 1 2 10", "stale"),
      ("APPROVE 2 0 1", "not_held"),
      ("APPROVE 3 1 1", "missing"),
      ("OFFER 2", "not_held"),
    ] {
      expect send("ann", request).starts_with("ERR {word} ")
    }

    expect receive("again") == ""
    expect send("ann", "APPROVE 1 1 6") == "OK"
    expect receive("again").starts_with("JOB 1 bracket from=6 ")
  })
}

test "a second interruption needs a new approval, and a preamble's lines aren't the program's" {
  with_waiting_mill(() => {
    expect send("ann", "APPROVE 1 1 6") == "OK"
    expect receive("again").starts_with("JOB 1 ")
    expect send("again", "RECEIVED 25\nEXECUTED 10\nSTOP") == "STOPPED"
    expect status(1) == "interrupted received=20 executed=5"

    connect_mill("third")
    expect send("third", "READY 1") == "WAIT 1"
    expect send("ann", "APPROVE 1 1 6").starts_with("ERR stale")
    expect ask_offer("OFFER 1").heading == "OK 10 run=2 line=6 executed=5"
    expect receive("third") == ""
  })
}

test "an approval survives a power cut, and the restart still waits for the mill to be ready" {
  with_two_brackets(() => {
    Run.begin(1).stop_after(12)
    expect send("ann", "APPROVE 1 1 10") == "OK"
    power_loss()
    start([])
    connect_mill("again")
    expect status(1) == "approved received=20 executed=12"
    expect send("again", "READY 1").starts_with("JOB 1 bracket from=10 ")
  })
}

test "a mill that stops while it waits isn't fed by a later approval" {
  with_waiting_mill(() => {
    expect send("again", "STOP") == "STOPPED"
    expect send("ann", "APPROVE 1 1 10") == "OK"
    expect status(1) == "approved received=20 executed=12"
  })
}

test "when operators approve and cancel at once, the mill only does what got an OK" {
  with_waiting_mill(() => {
    for name in ["bo", "cy"] { sign_in(name) }
    (early, late, canceled) = simulate(only: [], () => {
      tasks.all(
        () => send("ann", "APPROVE 1 1 6"),
        () => send("bo", "APPROVE 1 1 10"),
        () => send("cy", "CANCEL 1"),
      )
    })

    told = receive("again")
    expect (told == "CANCELED 1") == (canceled == "OK")
    expect canceled == "OK"
      or (early == "OK" and told.starts_with("JOB 1 bracket from=6 "))
      or (late == "OK" and told.starts_with("JOB 1 bracket from=10 "))
  })
}
