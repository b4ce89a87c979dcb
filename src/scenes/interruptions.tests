// The ways in which a run can end early.
import tasks
import server/scenarios { checkpoint, close, power_loss, send_sigterm, set_disk_fault, start, wait }
import ./helpers/office { ask_offer }
import ./helpers/openings { with_two_brackets }
import ./helpers/prompt_mill { Run }
import ./helpers/shop { connect_mill, receive, send, status }

with scenarios

type Interruption = stop | hang_up | false_report | nonsense | reconnect | shutdown | power_cut

fn end_run(how: Interruption) {
  match how {
    :stop => expect send("mill", "STOP") == "STOPPED"
    :hang_up => close("mill")
    :false_report => expect send("mill", "EXECUTED 27").starts_with("ERR order")
    :nonsense => expect send("mill", "EXECUTED all").starts_with("ERR bad")
    :reconnect => {
      connect_mill("second")
      expect receive("mill").starts_with("ERR replaced")
    }
    :shutdown => {
      send_sigterm()
      start([])
    }
    :power_cut => {
      power_loss()
      start([])
    }
  }
}

test "however a run ends early, its job is interrupted, and the queue waits for it" {
  with_two_brackets(() => {
    Run.begin(1).confirm_through(12)
    expect send("ann", "CANCEL 1").starts_with("ERR running")
    end_run(each(Interruption.all))
    expect status(1) == "interrupted received=20 executed=12"
    connect_mill("again")
    expect send("again", "READY 1") == "WAIT 1"
    wait(1h)
    expect receive("again") == ""
  })
}

// A new connection is left out, since it can't sign in on such a disk, and so ends no run.
test "however a run ends on a bad disk, just its job is interrupted once the disk works" {
  with_two_brackets(() => {
    Run.begin(1).confirm_through(12)
    expect send("ann", "QUEUE bracket bridgeport") == "OK 3"
    expect send("other", "MACHINE bridgeport-0123456789abcdef 1000\nREADY 3").contains("JOB 3 ")

    how = each(Interruption.stop, :hang_up, :false_report, :nonsense, :shutdown, :power_cut)
    is_full = each(true, false)
    since = checkpoint()
    set_disk_fault(if is_full { :full } else { :error })
    end_run(how)
    wait(10s)
    set_disk_fault(:ok)

    // The store doesn't open on a failing disk, and takes half a minute to try a full one again.
    has_restarted = how is :shutdown | :power_cut
    if has_restarted and not is_full {
      expect since.exit_codes() == if how is :shutdown { [0, 1][..] } else { [1][..] }
      start([])
    }

    wait(if has_restarted { 1m } else { 10s })
    expect status(1) == "interrupted received=20 executed=12"
    expect status(3).starts_with(if has_restarted { "interrupted" } else { "running" })
  })
}

test "a job whose end can't be saved isn't called done, and is interrupted" {
  with_two_brackets(() => {
    Run.begin(1).confirm_through(12)
    set_disk_fault(:full)
    expect send("mill", "EXECUTED 26").starts_with("ERR down")
    set_disk_fault(:ok)
    connect_mill("again")
    expect send("again", "READY 1") == "WAIT 1"
    expect status(1) == "interrupted received=20 executed=12"
  })
}

test "a job whose mill stopped while the disk was full can be offered once there's room" {
  with_two_brackets(() => {
    Run.begin(1).confirm_through(12)
    set_disk_fault(:full)
    expect send("mill", "STOP") == "STOPPED"
    set_disk_fault(:ok)
    wait(10s)
    expect ask_offer("OFFER 1").heading == "OK 10 run=1 line=10 executed=12"
    expect send("ann", "CANCEL 1") == "OK"
  })
}

test "when two connections claim to be the same mill, a job is begun at most once" {
  with_two_brackets(() => {
    greeting = "MACHINE mill-0123456789abcdef 1000\nREADY 1"
    replies = simulate(only: [], () => tasks.map(["a", "b", "c"], name => send(name, greeting)))
    expect replies.count(reply => reply.contains("JOB ")) <= 1
    expect replies.count(reply => reply.contains("ERR replaced")) == 2
    expect send("ann", "STATUS 1").contains(" runs=1 ")
  })
}
