// One job: a program that's to be cut on a machine, and how far it has got. Other modules can't
// write its fields.
import server/store
import ./name { Name }
import ./rejection { Rejection }
import ./restart { Point }

pub type JobId = distinct Int  // These count from 1.

pub type Status = queued | running | interrupted | approved(Point) | done | canceled

// The last of the program's lines that the mill has confirmed, in each of the two ways.
pub data Progress { received: Int = 0, executed: Int = 0 } where 0 <= executed <= received

pub type Job {
  pub readonly machine: Name,
  pub readonly program: Name,
  pub readonly line_count: Int,
  pub readonly status: Status = :queued,
  pub readonly runs: Size = 0,  // how many times it has begun
  pub readonly progress: Progress = Progress {},
}
  where progress.received <= line_count
    and (status is :done) == (progress.executed == line_count)
    and (status is not :queued or (runs == 0 and progress.executed == 0))
    and if status is :approved(point) { point.line - 1 <= progress.executed } else { true }
  // Only `approve` leaves a job approved.
  claim every method except [approve] {
    if @status is :approved(_) { @status == old @status }
  }

  // Only a run changes what's confirmed.
  claim every method except [begin, record] { @progress == old @progress }

pub Job is store.Row
pub Job is Equal

pub fn Job.new(machine: Name, program: Name, line_count: Int) -> Job {
  require line_count >= 1

  Job { machine, program, line_count }
}

pub fn Job.is_over(self) -> Bool { @status is :done | :canceled }

// Where a job's next run is to begin.
pub spec fn start_of(job: Job) -> Point {
  if job.status is :approved(point) { point } else { restart.beginning }
}

// Returns where the run begins.
pub fn Job.begin(edit self) -> Point {
  require @status is :queued | :approved(_)

  // Every line that's skipped was confirmed as executed.
  claim result.line - 1 <= old @progress.executed
  claim result == start_of(old self)

  point = if @status is :approved(approved) { approved } else { restart.beginning }

  // The lines from there on are cut again, so they count only when they're confirmed again.
  progress = Progress { received: point.line - 1, executed: point.line - 1 }
  self = Job { ..self, status: :running, runs: @runs + 1, progress }
  point
}

pub fn Job.record(edit self, progress: Progress) {
  require @status is :running and progress.received <= @line_count

  claim @progress == progress
  claim if progress.executed == @line_count { @status is :done } else { @status is :running }

  self = Job {
    ..self,
    progress,
    status: if progress.executed == @line_count { :done } else { :running },
  }
}

pub fn Job.interrupt(edit self) {
  require @status is :running

  @status = :interrupted
}

// Returns the latest line that a restart may begin at.
pub fn Job.first_unconfirmed_line(self) -> Int {
  if @status is not :interrupted | :approved(_) { fail Rejection.not_held }
  @progress.executed + 1
}

// `run` is the one that the operator saw interrupted, so that a late or repeated approval can't
// apply to a later interruption.
pub fn Job.approve(edit self, run: Int, point: Point) {
  claim succeeds
    == (old @status is :interrupted | :approved(_)
      and run == @runs
      and point.line - 1 <= @progress.executed)
  claim @status == if succeeds { :approved(point) } else { old @status }

  latest = @first_unconfirmed_line()
  if run != @runs { fail Rejection.stale }
  if point.line > latest { fail Rejection.skips }
  @status = :approved(point)
}

// Takes back an approval, if there is one. The run's number stays, so it can be given again.
pub fn Job.hold(edit self) {
  claim succeeds == (old @status is :interrupted | :approved(_))
  claim self == if succeeds { Job { ..old self, status: :interrupted } } else { old self }

  match @status {
    :approved(_) | :interrupted => @status = :interrupted
    :running => fail Rejection.running
    :queued => fail Rejection.not_held
    :done | :canceled => fail Rejection.over
  }
}

pub fn Job.cancel(edit self) {
  if @is_over() { fail Rejection.over }

  // Only the mill can stop safely. If its feed just ended, it would stall in the part.
  if @status is :running { fail Rejection.running }
  @status = :canceled
}
