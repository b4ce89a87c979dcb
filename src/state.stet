// The saved data, and the changes that can be made to it.
import error
import server/rules
import server/saved_state
import server/store
import ./feed { Buffer, Feed }
import ./job { Job, JobId, Progress, start_of }
import ./name { Name }
import ./program { Program }
import ./rejection { Rejection }
import ./restart { is_point_in, Restart }
import ./script { is_script_for, Script }

const max_programs = 10_000
const max_queue_size = 1_000

// Only the jobs that aren't over are indexed.
pub data JobIndexes { machine: store.Index<Name>, program: store.Index<Name> }

pub JobIndexes is store.Indexes<JobId, Job> {
  fn add_keys(edit self, _id: JobId, job: Job) {
    if job.is_over() { return }
    @machine.add(job.machine)
    @program.add(job.program)
  }
}

pub type State {
  pub readonly programs: store.Table<Name, Program> = store.Table(max_rows: max_programs),
  // A job is kept after it's over, so its id is never used again.
  pub readonly jobs: store.Table<JobId, Job, store.InMemory, JobIndexes> = store.Table(),
  latest_sessions: store.Table<Name, Int> = store.Table(),
}

pub State is store.Tables

pub State is saved_state.Stored {
  // This runs after every change, and nothing is saved if a rule is broken.
  fn rules(before: State, after: State, edit tx: saved_state.Tx) {
    jobs = ChangedJobs { before, after }

    // `keeps_rule` checks a rule on every save, and `proved require` has it proved. Each rule needs
    // its own pair. With one in a helper, `stet prove` can't say which rule is broken, and
    // `stet review` doesn't stop the removal of one.
    waits = tx.keeps_rule("a job only runs again once it's approved", jobs.all(waits_for_approval))
    proved require waits

    skips_nothing = tx.keeps_rule("a job only gets further while it runs", jobs.all(skips_no_line))
    proved require skips_nothing

    in_order = tx.keeps_rule("a job takes its steps in order", jobs.all(moves_in_order))
    proved require in_order

    begins_right =
      tx.keeps_rule("a run begins at the line that was approved", jobs.all(begins_as_approved))
    proved require begins_right

    same_work = tx.keeps_rule("a job keeps its machine and its program", jobs.all(is_same_work))
    proved require same_work

    programs_stay = tx.keeps_rule(
      "the program of an unfinished job never changes",
      spares_needed_programs(before, after),
    )
    proved require programs_stay

    if not tx.skips_proof {
      proved require if before.is_valid() { after.is_valid() }
    }
  }
}

// Every unfinished job has its program, and an approved point is one of that program's. This is
// proved and never run, since it would read each program from its top.
pub spec fn State.is_valid(self) -> Bool {
  every id: JobId {
    if @jobs.row(id) is some(job) and not job.is_over() {
      @programs.row(job.program) is some(program) and fits(job, program)
    }
  }
}

spec fn fits(job: Job, program: Program) -> Bool {
  job.line_count == program.lines.size
    and if job.status is :approved(point) { is_point_in(program, point) } else { true }
}

pub proof fn new_state_is_valid() { claim State {}.is_valid() }

// The jobs that differ between two states.
data ChangedJobs { before: read State, after: read State }

// `allows` gets each job as it was and as it is. It's none before it's added, or once it's gone.
fn ChangedJobs.all(self, allows: pure fn(Job?, Job?) -> Bool) -> Bool {
  @after.jobs.all_changes(@before.jobs, (_, was, now) => allows(was, now))
}

fn waits_for_approval(was: Job?, now: Job?) -> Bool {
  new_job = now else return false
  old_job = was else return new_job.status is :queued
  match new_job.status {
    :queued => old_job.status is :queued
    :running if old_job.status is :running => new_job.runs == old_job.runs
    :running => old_job.status is :queued | :approved(_)
    else => true
  }
}

fn skips_no_line(was: Job?, now: Job?) -> Bool {
  was?.status is some(:running)
    or (now?.progress.executed else 0) <= (was?.progress.executed else 0)
}

fn moves_in_order(was: Job?, now: Job?) -> Bool {
  (some(old_job), some(new_job)) = (was, now) else return true
  match new_job.status {
    :queued => old_job.status is :queued
    :running => old_job.status is :queued | :approved(_) | :running
    :interrupted => old_job.status is :running | :interrupted | :approved(_)
      and new_job.progress == old_job.progress
    :approved(_) => old_job.status is :interrupted | :approved(_)
    :done => old_job.status is :running | :done
    :canceled => old_job.status is not :running | :done
  }
}

// Each run has a new number, so that an approval of an earlier one is stale.
fn begins_as_approved(was: Job?, now: Job?) -> Bool {
  (some(old_job), some(new_job)) = (was, now) else return true
  if old_job.status is :running or new_job.status is not :running {
    return new_job.runs == old_job.runs
  }

  line = if old_job.status is :approved(point) { point.line } else { 1 }
  new_job.runs - 1 == old_job.runs and new_job.progress.executed == line - 1
}

fn is_same_work(was: Job?, now: Job?) -> Bool {
  old_job = was else return true
  now is some(new_job)
    and new_job.machine == old_job.machine
    and new_job.program == old_job.program
    and new_job.line_count == old_job.line_count
}

fn spares_needed_programs(before: State, after: State) -> Bool {
  after.programs.all_changes(before.programs, (name, was, _) => {
    was is none or after.jobs.count_by(it => it.program, name) == 0
  })
}

pub const database = saved_state.Database<State>.new()

// Runs `apply` on a draft of the State, and waits until its edits are on disk.
pub fn change<T: Copy + Owned>(apply: pure fn(edit State) -> T fails Rejection uses nothing) -> T {
  claim if succeeds { saved_state.Database.change returned _ }

  database.change(rules.no_caller(), (state, _) => apply(edit state)) catch error.Error(failure) {
    Log.line("can't save a change: {failure}")
    fail Rejection.down
  }
}

// ## Programs

pub fn State.add_program(edit self, name: Name, take program: Program) {
  if @programs.has(name) { fail Rejection.exists }
  if @programs.size() >= max_programs { fail Rejection.full }
  @programs.insert(name, program)
}

pub fn State.program(self, name: Name) -> Program {
  @programs.get(name) else fail Rejection.missing
}

pub fn State.delete_program(edit self, name: Name) {
  if not @programs.has(name) { fail Rejection.missing }
  if @jobs.count_by(it => it.program, name) > 0 { fail Rejection.in_use }
  @programs.remove(name)
}

// ## Jobs

pub fn State.job(self, id: JobId) -> Job { @jobs.get(id) else fail Rejection.missing }

// Returns a machine's jobs that aren't over, oldest first.
pub fn State.queue(self, machine: Name) -> List<(JobId, Job)> {
  @jobs.all_with_key(it => it.machine, machine).to_list()
}

pub fn State.add_job(edit self, program_name: Name, machine: Name) -> JobId {
  line_count = @program(program_name).lines.size
  if @jobs.count_by(it => it.machine, machine) >= max_queue_size { fail Rejection.full }
  id = JobId(@jobs.size() + 1)
  @jobs.insert(id, Job(machine, program_name, line_count))
  id
}

pub fn State.cancel(edit self, id: JobId) {
  if not @jobs.update(id, job => job.cancel()) { fail Rejection.missing }
}

pub fn State.approve(edit self, id: JobId, run: Int, found: Restart) {
  claim if succeeds {
    @jobs.row(id) is some(job)
      and job.status == :approved(found.point)
      and job.runs == run
      and @programs.row(job.program) == found.program
  }

  claim succeeds
    == ((old self).jobs.row(id) is some(job)
      and job.status is :interrupted | :approved(_)
      and job.runs == run
      and found.point.line - 1 <= job.progress.executed
      and @programs.row(job.program) == found.program)

  var job = @job(id)
  job.approve(run, found.point)
  if found.program != @program(job.program) { fail Rejection.not_raised }
  @jobs.put(id, job)
}

pub fn State.hold(edit self, id: JobId) {
  claim succeeds
    == ((old self).jobs.row(id) is some(job) and job.status is :interrupted | :approved(_))
  claim if succeeds {
    (old self).jobs.row(id) is some(was)
      and @jobs.row(id) is some(job)
      and job.status is :interrupted
      and job.progress == was.progress
      and job.runs == was.runs
  }

  if not @jobs.update(id, job => job.hold()) { fail Rejection.missing }
}

// ## Mills

// One connection of a mill. Only the latest counts, since an earlier one may be dead without the
// server knowing, as it is after the mill loses power.
pub type Session { pub readonly machine: Name, number: Int }

pub Session is Equal

pub fn State.sign_in(edit self, machine: Name) -> Session {
  @interrupt(machine)
  number = (@latest_sessions.get(machine) else 0) + 1
  @latest_sessions.put(machine, number)
  Session { machine, number }
}

pub fn State.sign_out(edit self, session: Session) {
  if @is_current(session) { @interrupt(session.machine) }
}

// Returns the latest connection of each machine that has a job saved as running.
pub fn State.running_sessions(self) -> List<Session> {
  @latest_sessions.all()
    .to_list()
    .filter(((machine, _)) => @running_job(machine) is not none)
    .map(((machine, number)) => Session { machine, number })
}

pub fn State.is_current(self, session: Session) -> Bool {
  @latest_sessions.get(session.machine) == session.number
}

pub fn State.check_session(self, session: Session) {
  if not @is_current(session) { fail Rejection.replaced }
}

// The rest wait behind an interrupted job, since its part is still on the table.
pub fn State.next_job(self, machine: Name) -> JobId? {
  @jobs.all_with_key(it => it.machine, machine).limit(1).keys().first()
}

fn State.running_job(self, machine: Name) -> JobId? {
  id = try @next_job(machine)
  if @jobs.get(id) is some(job) and job.status is :running { id } else { none }
}

fn State.interrupt(edit self, machine: Name) {
  id = @running_job(machine) else return
  _ = @jobs.update(id, running => running.interrupt())
}

// Returns a job that this connection may run.
fn State.job_of(self, session: Session, id: JobId) -> Job {
  @check_session(session)
  job = @job(id)
  if job.machine != session.machine { fail Rejection.missing }
  job
}

// Returns the job that a mill names in READY, which has to be its next one, or one that's over.
pub fn State.named_job(self, session: Session, id: JobId) -> Job {
  job = @job_of(session, id)
  if not job.is_over() and @next_job(session.machine) != id { fail Rejection.not_next }
  job
}

pub fn State.begin(edit self, session: Session, id: JobId, buffer: Buffer) -> Feed {
  // The feed has this job's program from where it's to begin, and nothing sent or confirmed.
  claim if succeeds {
    (old self).jobs.row(id) is some(job)
      and job.machine == session.machine
      and job.status is :queued | :approved(_)
      and @programs.row(job.program) is some(program)
      and is_script_for(result.script, program, start_of(job))
      and result.buffer_size == buffer.size
      and result.granted == buffer.free
      and result.sent.lines == 0
  }

  // Its preamble restores that program's settings, with the tool raised.
  claim if succeeds and (old self).is_valid() {
    (old self).jobs.row(id) is some(job)
      and @programs.row(job.program) is some(program)
      and is_point_in(program, start_of(job))
  }

  // The job is saved as running, with just the skipped lines counted as executed.
  claim if succeeds {
    @jobs.row(id) is some(job) and job.status is :running and job.progress == result.progress()
  }

  // Nothing else stops a run from beginning.
  claim if @is_current(session)
      and (old self).jobs.row(id) is some(job)
      and job.status is :queued | :approved(_)
      and job.machine == session.machine
      and (old self).is_valid() {
    succeeds or fails Rejection(:small_buffer)
  }

  var job = @job_of(session, id)
  if job.is_over() { fail Rejection.over }
  if job.status is :interrupted { fail Rejection.held }
  point = job.begin()
  @jobs.put(id, job)
  Feed(Script(@program(job.program), point), buffer)
}

pub fn State.record(edit self, session: Session, id: JobId, progress: Progress) {
  claim succeeds == (@is_current(session) and (old self).jobs.row(id)?.machine == session.machine)
  claim if succeeds { @jobs.row(id)?.progress == progress }
  claim if succeeds { @jobs.differs_only_at((old self).jobs, id) }

  var job = @job_of(session, id)
  job.record(progress)
  @jobs.put(id, job)
}
