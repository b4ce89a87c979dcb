// One job: a program that's to be cut on a machine, and how far it has got. Other modules can't
// write its fields.
import server/store
import ./name { Name }
import ./rejection { Rejection }

pub type JobId = distinct Int  // These count from 1.

pub type Status = queued | canceled

pub type Job {
  pub readonly machine: Name,
  pub readonly program: Name,
  pub readonly line_count: Int,
  pub readonly status: Status = :queued,
} where line_count >= 1

pub Job is store.Row
pub Job is Equal

pub fn Job.new(machine: Name, program: Name, line_count: Int) -> Job {
  require line_count >= 1

  Job { machine, program, line_count }
}

pub fn Job.is_over(self) -> Bool { @status is :canceled }

pub fn Job.cancel(edit self) {
  if @is_over() { fail Rejection.over }
  @status = :canceled
}
