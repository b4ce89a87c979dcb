// One job: a program that's to be cut on a machine, and how far it has got. Other modules can't
// write its fields.
import server/store
import ./name { Name }
import ./rejection { Rejection }
import ./restart { Point }

pub type JobId = distinct Int  // These count from 1.

pub type Status = queued | running | interrupted | done | canceled

// The last of the program's lines that the mill has confirmed, in each of the two ways.
pub data Progress { received: Int = 0, executed: Int = 0 } where 0 <= executed <= received

pub type Job {
  pub readonly machine: Name,
  pub readonly program: Name,
  pub readonly line_count: Int,
  pub readonly status: Status = :queued,
  pub readonly runs: Size = 0,  // how many times it has begun
  pub readonly progress: Progress = Progress {},
}
  where progress.received <= line_count
    and (status is :done) == (progress.executed == line_count)
    and (status is not :queued or runs == 0)

pub Job is store.Row
pub Job is Equal

pub fn Job.new(machine: Name, program: Name, line_count: Int) -> Job {
  require line_count >= 1

  Job { machine, program, line_count }
}

pub fn Job.is_over(self) -> Bool { @status is :done | :canceled }

pub fn Job.may_begin(self) -> Bool { @status is :queued }

// Returns where the run begins.
pub fn Job.begin(edit self) -> Point {
  require @may_begin()

  self = Job { ..self, status: :running, runs: @runs + 1, progress: Progress {} }
  restart.beginning
}

pub fn Job.record(edit self, progress: Progress) {
  require @status is :running and progress.received <= @line_count

  self = Job {
    ..self,
    progress,
    status: if progress.executed == @line_count { :done } else { :running },
  }
}

pub fn Job.interrupt(edit self) {
  require @status is :running

  @status = :interrupted
}

pub fn Job.cancel(edit self) {
  if @is_over() { fail Rejection.over }

  // Only the mill can stop safely. If its feed just ended, it would stall in the part.
  if @status is :running { fail Rejection.running }
  @status = :canceled
}
