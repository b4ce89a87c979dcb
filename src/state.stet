// The saved data, and the changes that can be made to it.
import error
import server/rules
import server/saved_state
import server/store
import ./name { Name }
import ./program { Program }
import ./rejection { Rejection }

const max_programs = 10_000

pub type State { programs: store.Table<Name, Program> = store.Table(max_rows: max_programs) }

pub State is store.Tables

pub State is saved_state.Stored {
  fn rules(_before: State, _after: State, edit _tx: saved_state.Tx) {}
}

pub const database = saved_state.Database<State>.new()

// Runs `apply` on a draft of the State, and waits until its edits are on disk.
pub fn change<T: Copy + Owned>(apply: pure fn(edit State) -> T fails Rejection uses nothing) -> T {
  database.change(rules.no_caller(), (state, _) => apply(edit state)) catch error.Error(failure) {
    Log.line("can't save a change: {failure}")
    fail Rejection.down
  }
}

// ## Programs

pub fn State.add_program(edit self, name: Name, take program: Program) {
  if @programs.has(name) { fail Rejection.exists }
  if @programs.size() >= max_programs { fail Rejection.full }
  @programs.insert(name, program)
}
