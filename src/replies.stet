// The replies to an operator's questions.
import ./job { Job, JobId, Status }
import ./name { Name }
import ./offer { Offer }
import ./preamble
import ./restart { has_m0 }
import ./state { State }

pub fn programs(state: State) -> Text {
  listing(state.programs.all().map(row => {
    program = row.value()
    "{row.key()} lines={program.lines.size} clearance={program.clearance.text()}"
  }))
}

pub fn queue(state: State, machine: Name) -> Text {
  listing(state.queue(machine).map(((id, job)) => describe(id, job)))
}

pub fn status(state: State, id: JobId) -> Text { "OK {describe(id, state.job(id))}" }

pub fn offer(offered: Offer) -> Text {
  // It never goes back in silence before an M0 that the mill has passed, or may be paused at.
  claim before listing(_, heading) {
    every line in offered.restart.point.line + 1..offered.job.progress.executed + 2 {
      if has_m0(offered.restart.program, line) { heading.contains(" before_m0=") }
    }
  }

  point = offered.restart.point
  listing(
    preamble.lines(point),
    " run={offered.job.runs} line={point.line} executed={offered.job.progress.executed}"
      + if offered.before_m0 is some(line) { " before_m0={line}" } else { "" },
  )
}

fn describe(id: JobId, job: Job) -> Text {
  "{id} {status_word(job.status)} machine={job.machine} program={job.program} lines={job.line_count}"
    + " runs={job.runs} received={job.progress.received} executed={job.progress.executed}"
    + if job.status is :approved(point) { " line={point.line}" } else { "" }
}

table status_word(status: Status) -> Str {
  :queued      => "queued"
  :running     => "running"
  :interrupted => "interrupted"
  :approved(_) => "approved"
  :done        => "done"
  :canceled    => "canceled"
}

fn listing(lines: [Text], heading: Str = "") -> Text {
  var reply = "OK {lines.size}{heading}"
  for line in lines { reply.add("\n{line}") }
  reply
}
