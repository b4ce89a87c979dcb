// Runs that are longer than a connection holds, with a mill or a disk that is slow.
import server/scenarios { send_sigterm, set_disk_fault, start, wait, write_bytes }
import ./helpers/paced_mill { PacedMill, Turns, with_long_job }
import ./helpers/shop { connect_mill, send, status }

with scenarios

test "a mill that keeps reporting is fed to the end, though its connection is full for minutes" {
  with_long_job(() => {
    var mill = PacedMill.begin()
    for _ in 0..6 {
      wait(50s)
      mill.confirm()
    }

    expect status(1).starts_with("running ")
    mill.finish()
  })
}

test "at whatever pace a mill reads and reports, it gets each line once, and finishes" (
  turns: Turns,
) {
  with_long_job(() => {
    var mill = PacedMill.begin()
    for turn in turns { mill.perform(turn) }
    mill.finish()
  })
}

test "a mill whose connection is full may stop in the middle of a report for under a minute" {
  with_long_job(() => {
    var mill = PacedMill.begin()
    mill.say("RECEI")
    if each(true, false) {
      wait(55s)
      mill.read_all()
      expect mill.arrived == paced_mill.run_size
      mill.say("VED 1\n")
      mill.finish()
    } else {
      wait(65s)
      expect status(1) == "interrupted received=0 executed=0"
    }
  })
}

test "a mill that hangs up while the spool is busy saving has all of its confirmations counted" {
  with_long_job(() => {
    var mill = PacedMill.begin()
    set_disk_fault(:slow(100ms))
    mill.read(30_000)
    mill.confirm_each(1)
    if each(true, false) { mill.say("STOP\n") }
    mill.hang_up()
    wait(5s)
    expect status(1) == "interrupted received={mill.arrived - 6} executed={mill.arrived - 6}"
  })
}

// What a mill says last, and how its connection then ends.
table LastWords | said: Str         | reply: Str {
  nothing       | ""                | ""
  half_a_report | "EXECUTED 9"      | ""
  stop          | "STOP\n"          | "STOPPED"
  false_report  | "EXECUTED 9999\n" | "ERR order"
  nonsense      | "EXECUTED all\n"  | "ERR bad"
  long_line     | overlong_report   | "ERR too_long"
}

const overlong_report = "RECEIVED 000000000000000000000000000000000000000000000000000000000001\n"

type Parting = hang_up | stop_sending | shutdown | stay

test "however a connection ends, just the reports before a STOP or a refusal count" {
  set_time_limit(120s)
  with_long_job(() => {
    var mill = PacedMill.begin()
    words = each(LastWords.all)
    parting = each(Parting.all)
    if each(false, true) { set_disk_fault(:slow(300ms)) }
    mill.confirm()
    first = mill.arrived + 1
    wait(each(0s, 100ms))
    mill.read(each(0, 30_000))
    mill.confirm_each(first)
    confirmed = mill.arrived - 6

    mill.say(words.said)
    has_ended_run = not words.reply.is_empty()
    if has_ended_run {
      mill.say("RECEIVED {mill.arrived + 1}\nEXECUTED {mill.arrived + 1}\n")
    }

    match parting {
      :hang_up => mill.hang_up()
      :stop_sending => mill.stop_sending()
      :shutdown => {
        send_sigterm()
        start([])
      }
      :stay => {}
    }

    // None of this waits for the mill to read.
    wait(5s)
    stage = if parting is :stay and not has_ended_run { "running" } else { "interrupted" }
    expect status(1) == "{stage} received={confirmed} executed={confirmed}"

    if has_ended_run and parting is :stay | :stop_sending {
      expect mill.read_early_end().starts_with(words.reply)
    }
  })
}

test "a mill that reports more often than the disk can save is still sent lines as it makes room" {
  with_long_job(() => {
    connect_mill("mill")
    expect send("mill", "READY 1").lines().size == 56
    set_disk_fault(:slow(200ms))

    // The spool begins behind, with more reports than it reads at once.
    backlog = "RECEIVED 55\nEXECUTED 7\n{"SPACE 1000\n".repeat(500)}EXECUTED 8\n"
    var fed = write_bytes("mill", backlog, 0s).bytes().utf8_lossy()
    for count in 9..=50 {
      reports = "RECEIVED 55\nEXECUTED {count}\nSPACE 1000\n"
      fed.add(write_bytes("mill", reports, 0s).bytes().utf8_lossy())
      wait(50ms)
    }

    expect fed.contains("LINE 80 ")
  })
}

test "a connection that's replaced while it's slow to read isn't sent the rest of its run" {
  with_long_job(() => {
    var mill = PacedMill.begin()
    wait(1s)
    connect_mill("again")
    expect status(1) == "interrupted received=0 executed=0"
    expect mill.read_early_end().starts_with("ERR replaced")
  })
}

test "a mill that stops while it's slow to read isn't sent the rest of its run" {
  with_long_job(() => {
    var mill = PacedMill.begin()
    wait(1s)
    mill.say("RECEIVED 100\nEXECUTED 90\nSTOP\n")
    wait(1s)
    expect mill.read_early_end() == "STOPPED"
    expect status(1) == "interrupted received=94 executed=84"
  })
}
