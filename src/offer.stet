// Works out what an operator is shown before approving a restart. replies.stet writes it out.
import ./job { Job }
import ./program { Program }
import ./restart { has_m0, Restart }

pub type Offer {
  pub readonly job: Job,
  pub readonly restart: Restart,
  pub readonly before_m0: Int?,  // the line of the first M0 that the restart goes back before
}
  // No M0 is overlooked that the mill has passed, or may be paused at.
  claim every line in @restart.point.line + 1..@job.progress.executed + 2 {
    if has_m0(@restart.program, line) { @before_m0 is not none }
  }

// Offers the last restart point that's no later than the line `latest`. This reads the program from
// its top through the first line that isn't confirmed, so it can take long.
pub fn Offer.new(job: Job, program: Program, latest: Int) -> Offer {
  claim result.job == job and result.restart.program == program

  restart = Restart(program, latest)
  Offer { job, restart, before_m0: restart.first_m0(job.progress.executed + 1) }
}
