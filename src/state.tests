// These tests break each rule in `State.rules` on purpose, which the commands never do.
import ./restart
import ./samples { bracket, read }

const id = JobId(1)

fn queued_job() -> Job { Job("mill", "bracket", 20) }

fn running_job(executed: Int) -> Job {
  var job = queued_job()
  _ = job.begin()
  job.record(Progress { received: executed, executed })
  job
}

fn interrupted_job(executed: Int) -> Job {
  var job = running_job(executed)
  job.interrupt()
  job
}

fn approved_job(line: Int) -> Job {
  var job = interrupted_job(12)
  job.approve(1, restart.find(read(bracket), line))
  job
}

fn restarted_job(line: Int) -> Job {
  var job = approved_job(line)
  _ = job.begin()
  job
}

fn canceled(take job: Job) -> Job {
  job.cancel()
  job
}

// Returns whether the rules allow this edit. Unless another is given, it starts from a job that was
// interrupted at line 12.
fn is_allowed<E>(make_edit: fn(edit State) fails E, start: Job? = none) -> Bool {
  var before = State {}
  before.add_program("bracket", read(bracket))
  before.jobs.put(id, start else interrupted_job(12))

  var after = copy before, tx = saved_state.fake_tx("", Moment.epoch())
  make_edit(edit after)
  saved_state.run_rules(before, after, edit tx)
  tx.broken_rule is none
}

test "an interrupted job can be approved or canceled" {
  expect is_allowed(state => state.approve(id, 1, Restart(read(bracket), 1)))
  expect is_allowed(state => state.cancel(id))
}

test "it can't run, be queued again or disappear" {
  expect not is_allowed(state => state.jobs.put(id, running_job(0)))
  expect not is_allowed(state => state.jobs.put(id, queued_job()))
  expect not is_allowed(state => state.jobs.remove(id))
}

test "it can't get further" {
  expect not is_allowed(state => state.jobs.put(id, interrupted_job(13)))
}

test "its program can't be changed or removed" {
  expect not is_allowed(state => state.programs.put("bracket", read("M30")))
  expect not is_allowed(state => state.programs.remove("bracket"))
}

fn may_become(was: Job, now: Job) -> Bool { is_allowed(state => state.jobs.put(id, now), was) }

test "only a job that was interrupted can be approved" {
  expect may_become(approved_job(10), approved_job(6))
  expect not may_become(running_job(12), approved_job(10))
  expect not may_become(canceled(interrupted_job(12)), approved_job(10))
  expect not may_become(running_job(20), approved_job(10))
}

test "a job that's over stays over, and a running one can't be canceled" {
  expect not may_become(canceled(interrupted_job(12)), interrupted_job(12))
  expect not may_become(running_job(20), canceled(interrupted_job(12)))
  expect not may_become(running_job(12), canceled(interrupted_job(12)))
}

test "an interruption confirms no line" {
  expect may_become(running_job(12), interrupted_job(12))
  expect not may_become(running_job(12), interrupted_job(13))
}

test "taking back an approval confirms no line, and loses none" {
  expect may_become(approved_job(10), interrupted_job(12))
  expect not may_become(approved_job(10), interrupted_job(each(9, 13)))
  expect not may_become(queued_job(), interrupted_job(0))
}

test "a run begins at the approved line, with a new number" {
  expect may_become(queued_job(), running_job(0))
  expect may_become(approved_job(6), restarted_job(6))
  expect not may_become(approved_job(6), restarted_job(each(1, 10)))
  expect not may_become(approved_job(6), running_job(5))
}

test "a job can't move to another machine or program" {
  expect not may_become(queued_job(), Job("bridgeport", "bracket", 20))
  expect not may_become(queued_job(), Job("mill", "slot", 20))
  expect not may_become(queued_job(), Job("mill", "bracket", 19))
}

test "a point that was found in another program, or with another clearance, isn't approved" {
  other = each(read(bracket.replace("T1 M6", "T7 M6")), read(bracket, "4mm"))
  expect is_allowed(state => state.approve(id, 1, Restart(read(bracket), 10)))
  expect is_allowed(state => state.approve(id, 1, Restart(other, 10))) fails :not_raised
}

// ## Runs

test "a run is its job's program from the approved point, in the stated buffer" {
  sample = read(bracket)
  var state = State {}
  state.add_program("bracket", sample)
  state.jobs.put(id, interrupted_job(12))
  session = state.sign_in("mill")
  state.approve(id, 1, Restart(sample, 6))

  feed = state.begin(session, id, Buffer.empty(80))
  expect feed.script.line(feed.script.preamble.size) == "G1 Z-1. F100."
  expect feed.script.skipped == 5 and feed.buffer_size == 80
  expect state.job(id).progress == Progress { received: 5, executed: 5 }
}

test "only the latest connection of its own machine can begin a job, or confirm its lines" {
  var state = State {}
  state.add_program("bracket", read(bracket))
  _ = state.add_job("bracket", "mill")
  replaced = state.sign_in("mill")
  latest = state.sign_in("mill")
  other = state.sign_in("bridgeport")
  expect state.begin(replaced, id, Buffer.empty(80)) fails :replaced
  expect state.begin(other, id, Buffer.empty(80)) fails :missing
  _ = state.begin(latest, id, Buffer.empty(80))

  progress = Progress { received: 3, executed: 2 }
  expect state.record(replaced, id, progress) fails :replaced
  expect state.record(other, id, progress) fails :missing
  state.record(latest, id, progress)
  expect state.job(id).progress == progress
}

// ## Limits

test "a machine's queue holds 1,000 jobs, and they come up in order" {
  var state = State {}
  state.add_program("end", read("M30"))
  for _ in 0..1_000 { _ = state.add_job("end", "mill") }

  expect state.add_job("end", "mill") fails :full
  expect state.add_job("end", "bridgeport") == JobId(1_001)
  for number in 1..=1_000 {
    expect state.next_job("mill") == JobId(number)
    state.cancel(JobId(number))
  }

  expect state.add_job("end", "mill") == JobId(1_002)
}

test "the spool holds 10,000 programs" {
  sample = read("M30")
  var state = State {}
  for number in 0..10_000 { state.add_program("part{number}", sample) }

  expect state.add_program("another", sample) fails :full
}
