// Seeing an approval, and taking it back with HOLD.
import tasks
import server/scenarios { checkpoint, kill, power_loss, set_disk_fault, start, wait, write_bytes }
import ./helpers/openings {
  untouched_face, with_approved_slot, with_slot_and_face, with_stopped_slot,
}
import ./helpers/shop { connect_mill, receive, send, sign_in }

with scenarios

const stopped_slot = "machine=mill program=slot lines=6 runs=1 received=6 executed=3"

test "an approved job shows the line that was last approved, and no other job shows one" {
  with_stopped_slot(() => {
    expect send("ann", "APPROVE 1 1 3") == "OK"
    expect send("ann", "STATUS 1") == "OK 1 approved {stopped_slot} line=3"
    expect send("ann", "APPROVE 1 1 1") == "OK"
    expect send("ann", "STATUS 1") == "OK 1 approved {stopped_slot} line=1"
    expect send("ann", "JOBS mill").lines()
      == ["OK 2", "1 approved {stopped_slot} line=1", untouched_face.trim_prefix("OK ")]
  })
}

test "HOLD takes back an approval, even across a crash, and the same one can be given again" {
  with_approved_slot(() => {
    since = checkpoint()
    expect send("ann", "HOLD 1") == "OK"
    expect since.log_lines() == [`"ann" held job 1`]
    expect send("ann", "HOLD 1") == "OK"

    if each(true, false) { kill() } else { power_loss() }
    start([])
    sign_in("after")
    connect_mill("again", 256)
    expect send("after", "STATUS 1") == "OK 1 interrupted {stopped_slot}"
    expect send("again", "READY 1") == "WAIT 1"
    expect send("after", "APPROVE 1 1 3") == "OK"
    expect receive("again").starts_with("JOB 1 slot from=3 preamble=10 lines=14\n")
    expect send("after", "HOLD 1").starts_with("ERR running ")
    expect send("again", "RECEIVED 14\nEXECUTED 14") == "DONE 1"
    expect send("after", "HOLD 1").starts_with("ERR over ")
  })
}

test "a refused HOLD is told why" {
  with_slot_and_face(() => {
    expect send("ann", "HOLD 2").starts_with("ERR not_held ")
    expect send("ann", "HOLD 99").starts_with("ERR missing ")
    expect send("ann", "HOLD").starts_with("ERR bad ")
    expect send("ann", "CANCEL 2") == "OK"
    expect send("ann", "HOLD 2").starts_with("ERR over ")
    connect_mill("mill", 256)
    expect send("mill", "HOLD 1").starts_with("ERR unknown ")
  })
}

// Either the HOLD was too late, or the mill was told `while_held` and nothing else, and still
// waits.
fn expect_held_or_running(reply: Str, told: Str, while_held: Str) {
  if reply == "OK" {
    expect told == while_held
    expect send("ann", "STATUS 1") == "OK 1 interrupted {stopped_slot}"
    expect send("ann", "APPROVE 1 1 1") == "OK"
    expect receive("mill").starts_with("JOB 1 slot from=1 ")
  } else {
    expect reply.starts_with("ERR running ") and told.starts_with("JOB 1 slot from=3 ")
  }
}

test "when a HOLD and a READY come together, the HOLD is refused or the mill waits" {
  with_approved_slot(() => {
    (reply, told) = simulate(only: [], () => {
      tasks.all(() => send("ann", "HOLD 1"), () => send("mill", "READY 1"))
    })

    expect_held_or_running(reply, told, "WAIT 1")
  })
}

test "a mill that's ready while a HOLD is still being saved is told to wait" {
  with_approved_slot(() => {
    set_disk_fault(:slow(2s))
    _ = write_bytes("ann", "HOLD 1\n", 0s)
    _ = write_bytes("mill", "READY 1\n", 0s)
    wait(10s)
    set_disk_fault(:ok)
    expect receive("ann") == "OK"
    expect_held_or_running("OK", receive("mill"), "WAIT 1")
  })
}

test "when a HOLD follows an approval at once, it's refused or the waiting mill goes on waiting" {
  with_stopped_slot(() => {
    expect send("mill", "READY 1") == "WAIT 1"
    replies = simulate(only: [], () => send("ann", "APPROVE 1 1 3\nHOLD 1")).lines()
    expect replies[0] == "OK"
    expect_held_or_running(replies[1], receive("mill"), "")
  })
}
