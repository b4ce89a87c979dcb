// NEXT and READY: a mill is only fed the job that it names.
import server/scenarios { set_disk_fault, wait, write_bytes }
import ./helpers/openings {
  untouched_face, with_slot_and_face, with_stopped_slot, with_two_brackets,
}
import ./helpers/prompt_mill { Run }
import ./helpers/shop { connect_mill, receive, send, status }

with scenarios

test "a mill that's set up for a job that was canceled while it was away isn't fed the next" {
  with_stopped_slot(() => {
    expect send("ann", "CANCEL 1") == "OK"
    expect send("mill", "READY 1") == "CANCELED 1"
    expect receive("mill") == ""
    expect send("ann", "STATUS 2") == untouched_face
    expect send("mill", "READY 2").starts_with("JOB 2 face from=1 preamble=6 lines=12\n")
  })
}

test "a mill that names a finished job is told so, and isn't fed the next" {
  with_slot_and_face(() => {
    Run.begin(1, connection: "first").finish()
    connect_mill("mill", 256)
    expect send("mill", "READY 1") == "DONE 1"
    expect receive("mill") == ""
    expect send("ann", "STATUS 2") == untouched_face
  })
}

test "a READY for no job, a later job or another machine's is refused, and begins nothing" {
  with_slot_and_face(() => {
    expect send("ann", "QUEUE slot bridgeport\nQUEUE slot bridgeport\nCANCEL 4") == "OK 3\nOK 4\nOK"
    for (report, word) in [
      ("READY", "bad"),
      ("READY one", "bad"),
      ("READY 1 2", "bad"),
      ("READY 2", "not_next"),
      ("READY 3", "missing"),
      ("READY 4", "missing"),
      ("READY 0", "missing"),
      ("READY 99", "missing"),
    ] {
      connect_mill(report, 256)
      reply = write_bytes(report, "{report}\n", 1s)
      expect reply.bytes().starts_with("ERR {word} ") and reply.is_closed()
    }

    for id in 1..=3 { expect status(id) == "queued received=0 executed=0" }
  })
}

test "only a mill's latest READY counts" {
  with_slot_and_face(() => {
    expect send("ann", "CANCEL 1") == "OK"
    Run.begin(2).stop_after(3)
    connect_mill("mill", 256)
    expect send("mill", "READY 2") == "WAIT 2"
    expect send("mill", "NEXT") == "NEXT 2 face"
    expect send("mill", "READY 1") == "CANCELED 1"
    expect send("ann", "APPROVE 2 1 3") == "OK"
    expect receive("mill") == ""
    expect send("mill", "READY 2").starts_with("JOB 2 face from=3 preamble=10 lines=14\n")
  })
}

test "a mill that names another job while a run is being saved as begun isn't fed that run" {
  with_slot_and_face(() => {
    expect send("ann", "CANCEL 1") == "OK"
    connect_mill("mill", 256)
    set_disk_fault(:slow(2s))
    _ = write_bytes("mill", "READY 2\n", 0s)
    wait(1s)
    _ = write_bytes("mill", "READY 1\n", 0s)
    wait(10s)
    expect receive("mill").lines()
      == ["JOB 2 face from=1 preamble=6 lines=12", "ERR order that report is out of order"]
  })
}

test "whatever a mill says before a run's start is saved, it counts before the first line" {
  with_slot_and_face(() => {
    (report, replies) = each(
      ("READY 2", "ERR order that report is out of order"),
      ("STOP", "STOPPED"),
      ("SPACE 16", "LINE 1 G17 G40 G80 G94"),
      ("SPACE 0", ""),
    )

    // Some of it comes with the READY, and the rest during the save.
    said = "{each("", "SPACE 200\n")}{report}\n"
    at = each(0..=said.size)
    connect_mill("mill", 256)
    set_disk_fault(:slow(2s))
    _ = write_bytes("mill", "READY 1\n{said[..at]}", 0s)
    wait(1s)
    _ = write_bytes("mill", said[at..], 0s)
    wait(10s)
    expect receive("mill") == "JOB 1 slot from=1 preamble=6 lines=12\n{replies}".trim_end()
  })
}

test "NEXT tells a mill what to set up, and begins nothing" {
  with_slot_and_face(() => {
    connect_mill("early", 256)
    expect send("early", "NEXT") == "NEXT 1 slot"
    expect receive("early") == ""
    Run.begin(1).stop_after(3)
    connect_mill("mill", 256)
    expect send("ann", "CANCEL 1") == "OK"
    expect send("mill", "READY 1") == "CANCELED 1"
    expect send("mill", "NEXT") == "NEXT 2 face"
    expect send("ann", "STATUS 2") == untouched_face

    expect send("mill", "READY 2").starts_with("JOB 2 face from=1 preamble=6 lines=12\n")
    expect send("mill", "NEXT").starts_with("ERR order ")
    expect status(2) == "interrupted received=0 executed=0"
  })
}

test "NEXT says none once a mill's own jobs are over" {
  with_slot_and_face(() => {
    Run.begin(1).finish()
    expect send("ann", "CANCEL 2\nQUEUE slot bridgeport") == "OK\nOK 3"
    expect send("mill", "NEXT") == "NEXT none"
  })
}

test "canceling the job that a mill waits for doesn't begin the next one on the same part" {
  with_two_brackets(() => {
    Run.begin(1).confirm_through(12)
    connect_mill("again")
    expect send("again", "READY 1") == "WAIT 1"
    expect send("ann", "CANCEL 1") == "OK"
    expect receive("again") == "CANCELED 1"
    expect send("again", "READY 2").starts_with("JOB 2 ")
  })
}
