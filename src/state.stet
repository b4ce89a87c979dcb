// The saved data, and the changes that can be made to it.
import error
import server/rules
import server/saved_state
import server/store
import ./job { Job, JobId }
import ./name { Name }
import ./program { Program }
import ./rejection { Rejection }

const max_programs = 10_000
const max_queue_size = 1_000

// Only the jobs that aren't over are indexed.
pub data JobIndexes { machine: store.Index<Name>, program: store.Index<Name> }

pub JobIndexes is store.Indexes<JobId, Job> {
  fn add_keys(edit self, _id: JobId, job: Job) {
    if job.is_over() { return }
    @machine.add(job.machine)
    @program.add(job.program)
  }
}

pub type State {
  pub readonly programs: store.Table<Name, Program> = store.Table(max_rows: max_programs),
  // A job is kept after it's over, so its id is never used again.
  jobs: store.Table<JobId, Job, store.InMemory, JobIndexes> = store.Table(),
}

pub State is store.Tables

pub State is saved_state.Stored {
  fn rules(_before: State, _after: State, edit _tx: saved_state.Tx) {}
}

pub const database = saved_state.Database<State>.new()

// Runs `apply` on a draft of the State, and waits until its edits are on disk.
pub fn change<T: Copy + Owned>(apply: pure fn(edit State) -> T fails Rejection uses nothing) -> T {
  database.change(rules.no_caller(), (state, _) => apply(edit state)) catch error.Error(failure) {
    Log.line("can't save a change: {failure}")
    fail Rejection.down
  }
}

// ## Programs

pub fn State.add_program(edit self, name: Name, take program: Program) {
  if @programs.has(name) { fail Rejection.exists }
  if @programs.size() >= max_programs { fail Rejection.full }
  @programs.insert(name, program)
}

pub fn State.program(self, name: Name) -> Program {
  @programs.get(name) else fail Rejection.missing
}

pub fn State.delete_program(edit self, name: Name) {
  if not @programs.has(name) { fail Rejection.missing }
  if @jobs.count_by(it => it.program, name) > 0 { fail Rejection.in_use }
  @programs.remove(name)
}

// ## Jobs

pub fn State.job(self, id: JobId) -> Job { @jobs.get(id) else fail Rejection.missing }

// Returns a machine's jobs that aren't over, oldest first.
pub fn State.queue(self, machine: Name) -> List<(JobId, Job)> {
  @jobs.all_with_key(it => it.machine, machine).to_list()
}

pub fn State.add_job(edit self, program_name: Name, machine: Name) -> JobId {
  line_count = @program(program_name).lines.size
  if @jobs.count_by(it => it.machine, machine) >= max_queue_size { fail Rejection.full }
  id = JobId(@jobs.size() + 1)
  @jobs.insert(id, Job(machine, program_name, line_count))
  id
}

pub fn State.cancel(edit self, id: JobId) {
  if not @jobs.update(id, job => job.cancel()) { fail Rejection.missing }
}
