// These tests break each rule in `State.rules` on purpose, which the commands never do.
import ./restart
import ./samples { bracket, read }

const id = JobId(1)

fn queued_job() -> Job { Job("mill", "bracket", 20) }

fn running_job(executed: Int) -> Job {
  var job = queued_job()
  _ = job.begin()
  job.record(Progress { received: executed, executed })
  job
}

fn interrupted_job(executed: Int) -> Job {
  var job = running_job(executed)
  job.interrupt()
  job
}

// Returns whether the rules allow this edit, starting from a job that was interrupted at line 12.
fn is_allowed<E>(make_edit: fn(edit State) fails E) -> Bool {
  var before = State {}
  before.add_program("bracket", read(bracket))
  before.jobs.put(id, interrupted_job(12))

  var after = copy before, tx = saved_state.fake_tx("", Moment.epoch())
  make_edit(edit after)
  saved_state.run_rules(before, after, edit tx)
  tx.broken_rule is none
}

test "an interrupted job can be approved or canceled" {
  expect is_allowed(state => state.approve(id, 1, restart.beginning))
  expect is_allowed(state => state.cancel(id))
}

test "it can't run, be queued again or disappear" {
  expect not is_allowed(state => state.jobs.put(id, running_job(0)))
  expect not is_allowed(state => state.jobs.put(id, queued_job()))
  expect not is_allowed(state => state.jobs.remove(id))
}

test "it can't get further" {
  expect not is_allowed(state => state.jobs.put(id, interrupted_job(13)))
}

test "its program can't be changed or removed" {
  expect not is_allowed(state => state.programs.put("bracket", read("M30")))
  expect not is_allowed(state => state.programs.remove("bracket"))
}
