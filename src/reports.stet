// The replies to an operator's questions.
import ./job { Job, JobId }
import ./name { Name }
import ./state { State }

pub fn programs(state: State) -> Text {
  listing(state.programs.all().map(row => {
    program = row.value()
    "{row.key()} lines={program.lines.size} clearance={program.clearance.text()}"
  }))
}

pub fn queue(state: State, machine: Name) -> Text {
  listing(state.queue(machine).map(((id, job)) => describe(id, job)))
}

pub fn status(state: State, id: JobId) -> Text { "OK {describe(id, state.job(id))}" }

fn describe(id: JobId, job: Job) -> Text {
  "{id} {job.status.name} machine={job.machine} program={job.program} lines={job.line_count}"
    + " runs={job.runs} received={job.progress.received} executed={job.progress.executed}"
}

fn listing(lines: [Text]) -> Text {
  var reply = "OK {lines.size}"
  for line in lines { reply.add("\n{line}") }
  reply
}
