// Feeding a run as its mill reports.
import tasks
import server/scenarios { set_disk_fault, wait }
import ./helpers/openings { with_two_brackets, with_waiting_mill }
import ./helpers/prompt_mill { Run }
import ./helpers/shop { connect_mill, receive, send, sign_in, status }

with scenarios

test "a mill is fed as it reports space, and the next job waits for it to be ready again" {
  with_two_brackets(() => {
    connect_mill("mill", 38)
    expect receive("mill") == ""
    expect send("mill", "READY 1").lines() == [
      "JOB 1 bracket from=1 preamble=6 lines=26",
      "LINE 1 G17 G40 G80 G94",
      "LINE 2 G91 G28 Z0.",
      "LINE 3 M5",
      "LINE 4 G98 M9",
    ]
    expect send("mill", "RECEIVED 4\nEXECUTED 1") == ""
    expect send("mill", "SPACE 16") == "LINE 5 G0 G49 G54 G90"
    expect status(1) == "running received=0 executed=0"

    var sent = 5
    while sent < 26 {
      lines = send("mill", "RECEIVED {sent}\nEXECUTED {sent}\nSPACE 38").lines()
      expect lines[0].starts_with("LINE {sent + 1}")
      sent += lines.size
    }

    expect send("mill", "RECEIVED 26\nEXECUTED 26\nSPACE 38") == "DONE 1"
    expect status(1) == "done received=20 executed=20"
    expect status(2) == "queued received=0 executed=0"
    expect send("mill", "READY 2").starts_with("JOB 2 ")
  })
}

test "an idle mill stays connected, and gets a new job only once it names it" {
  with_two_brackets(() => {
    expect send("other", "MACHINE bridgeport-0123456789abcdef 100") == "OK bridgeport"
    wait(2h)
    sign_in("bo")
    expect send("bo", "QUEUE bracket bridgeport") == "OK 3"
    expect receive("other") == ""
    expect send("other", "READY 3").starts_with("JOB 3 ")
  })
}

test "a run begins within the space that its mill reported while it waited" {
  with_waiting_mill(() => {
    expect send("again", "SPACE 20\nNEXT") == "NEXT 1 bracket"
    expect send("ann", "APPROVE 1 1 10") == "OK"
    expect receive("again").lines()[1..] == ["LINE 1 G17 G40 G80 G94"]
    expect send("again", "RECEIVED 1\nSPACE 12") == "LINE 2 G91 G28 Z0."
  })
}

test "more space than the buffer has is refused between runs too" {
  with_two_brackets(() => {
    connect_mill("mill")
    expect send("mill", "SPACE 1001\nREADY 1").starts_with("ERR bad")
    expect status(1) == "queued received=0 executed=0"
  })
}

test "a job isn't begun on a buffer that one of its lines wouldn't fit" {
  with_two_brackets(() => {
    connect_mill("mill", 24)
    expect send("mill", "READY 1").starts_with("ERR small_buffer")
    expect status(1) == "queued received=0 executed=0"
  })
}

test "a report at the wrong time is refused, and confirms nothing" {
  with_two_brackets(() => {
    connect_mill("mill")
    expect send("mill", "READY 1").starts_with("JOB 1 ")
    (report, word) = each(
      ("READY 1", "order"),
      ("READY 2", "order"),
      ("NEXT", "order"),
      ("NEXT 1", "bad"),
      ("EXECUTED 18", "order"),
      ("RECEIVED 27", "order"),
      ("SPACE 1001", "bad"),
      ("EXECUTED", "bad"),
      ("EXECUTED 18 19", "bad"),
      ("EXECUTED -1", "bad"),
      ("APPROVE 1 1 1", "unknown"),
    )
    expect send("mill", "RECEIVED 17\nEXECUTED 7\n{report}\nEXECUTED 17").starts_with("ERR {word} ")
    expect status(1) == "interrupted received=11 executed=1"
  })
}

test "a report that's left over from one run doesn't count in the next" {
  with_two_brackets(() => {
    Run.begin(1).confirm_through(12)
    expect send("mill", "EXECUTED 26\n{each("RECEIVED", "EXECUTED")} 26\nREADY 2").lines()
      == ["DONE 1", "ERR order that report is out of order"]
    expect status(2) == "queued received=0 executed=0"
  })
}

test "one mill's reports and interruptions don't touch another's job" {
  with_two_brackets(() => {
    expect send("ann", "QUEUE bracket bridgeport") == "OK 3"
    connect_mill("mill")
    expect send("mill", "READY 1").starts_with("JOB 1 ")
    expect send("other", "MACHINE bridgeport-0123456789abcdef 1000\nREADY 3").contains("JOB 3 ")
    replies = simulate(only: [], () => {
      tasks.all(
        () => send("mill", "RECEIVED 26\nEXECUTED 18"),
        () => send("other", "RECEIVED 16\nEXECUTED 9\nSTOP"),
      )
    })

    expect replies.0 == "" and replies.1 == "STOPPED"
    expect status(1) == "running received=20 executed=12"
    expect status(3) == "interrupted received=10 executed=3"
  })
}

test "a mill may be silent for as long as a cut takes" {
  with_two_brackets(() => {
    Run.begin(1).confirm_through(12)
    wait(8h, jumps: 10)
    expect send("mill", "EXECUTED 26") == "DONE 1"
  })
}

test "a full disk doesn't stall a cut" {
  with_two_brackets(() => {
    connect_mill("mill", 100)
    expect send("mill", "READY 1").ends_with("LINE 10 S1200 T2 M3")
    set_disk_fault(:full)
    expect send("mill", "RECEIVED 10\nEXECUTED 8\nSPACE 40").starts_with("LINE 11 ")
    expect send("mill", "RECEIVED 11\nEXECUTED 11\nSPACE 80").starts_with("LINE ")
  })
}
