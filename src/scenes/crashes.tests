// Each of these tests runs many times, with a different fault inside `simulate`: a crash, a power
// cut, a full disk or a failed sync, at each write and sync in turn.
import server/scenarios { kill, power_loss, start }
import ./helpers/openings {
  with_approved_slot, with_stopped_slot, with_two_brackets, with_waiting_mill,
}
import ./helpers/shop { connect_mill, receive, send, sign_in, status, with_server }

with scenarios

test "whatever fails, a program or a job that got an OK is kept" {
  with_server(() => {
    replies = simulate(() => send("ann", "UPLOAD slot 5mm\nG21\nM30\nEND\nQUEUE slot mill"))
    power_loss()
    start([])
    sign_in("after")
    programs = send("after", "PROGRAMS")
    expect programs == "OK 1\nslot lines=2 clearance=5mm"
      or (programs == "OK 0" and not replies.contains("OK 2"))
    if replies.contains("OK 1") { expect status(1) == "queued received=0 executed=0" }
  })
}

test "whatever fails, a job that a mill has begun needs approval, and skips nothing unconfirmed" {
  with_two_brackets(() => {
    connect_mill("mill")
    fed = simulate(() => {
      lines = send("mill", "READY 1")
      _ = send("mill", "RECEIVED 26\nEXECUTED 15")
      lines
    })

    connect_mill("again")
    resumed = send("again", "READY 1")
    if resumed != "WAIT 1" {
      expect not fed.contains("LINE") and resumed.starts_with("JOB 1 bracket from=1 ")
      return
    }

    // The report was either saved or lost.
    sign_in("after")
    expect send("after", "OFFER 1").lines()[0] is "OK 10 run=1 line=10 executed=9"
      | "OK 6 run=1 line=1 executed=0"
  })
}

test "whatever fails, an approval is kept until it's used, and is used once" {
  with_waiting_mill(() => {
    (reply, fed) = simulate(() => (send("ann", "APPROVE 1 1 10"), receive("again")))

    connect_mill("third")
    resumed = send("third", "READY 1")
    expect resumed == "WAIT 1"
      or (resumed.starts_with("JOB 1 bracket from=10 ") and not fed.contains("LINE"))

    sign_in("after")
    if reply == "OK" { expect send("after", "STATUS 1").contains(" runs=2 ") }
  })
}

test "whatever fails, a job doesn't move after a HOLD that got an OK" {
  with_approved_slot(() => {
    // The second HOLD may come after the first has failed to be saved.
    replies = simulate(() => [send("ann", "HOLD 1"), send("ann", "HOLD 1")])
    if each(true, false) { kill() } else { power_loss() }
    start([])
    connect_mill("again", 256)
    told = send("again", "READY 1")
    expect told == "WAIT 1" or (told.starts_with("JOB 1 slot from=3 ") and not replies.has("OK"))
  })
}

test "a HOLD that gets OK outlasts an approval whose save had failed" {
  with_stopped_slot(() => {
    (_, reply) = simulate(() => (send("ann", "APPROVE 1 1 3"), send("ann", "HOLD 1")))
    if each(true, false) { kill() } else { power_loss() }
    start([])
    connect_mill("again", 256)
    told = send("again", "READY 1")
    expect told == "WAIT 1" or (told.starts_with("JOB 1 slot from=3 ") and reply != "OK")
  })
}
