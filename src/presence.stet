// Knows which mills are connected, and interrupts any job that's saved as running without one. That
// happens when the server stops, or when the end of a connection can't be saved.
import tasks
import ./state { change, database, Session }

const check_interval = 2s

pub shared port Connected = Sessions { add, remove, has }

pub type Sessions { open: List<Session> = [] }

pub fn Sessions.new() -> Sessions { Sessions {} }
fn Sessions.add(edit self, session: Session) { @open.push(session) }
fn Sessions.remove(edit self, session: Session) { @open.retain(other => other != session) }
fn Sessions.has(self, session: Session) -> Bool { @open.has(session) }

// A session counts as connected until this is dropped, even by a panic or a limit.
pub unique type Presence { pub readonly session: Session } cleanup Connected.remove(session)

pub fn Presence.new(session: Session) -> Presence {
  Connected.add(session)
  Presence { session }
}

// Interrupts any job that the session was running. If that can't be saved, `keep_checking` does it
// later.
pub fn sign_out(session: Session) {
  as_cleanup(() => change(state => state.sign_out(session))) catch _ {}
}

// A session that has ended never comes back, so it doesn't matter how long the change waits.
pub fn interrupt_abandoned_jobs() {
  claim before state.State.sign_out(_, ended) { Connected.has(ended) returned false }

  for session in database.state().running_sessions() {
    if Connected.has(session) { continue }
    change(state => state.sign_out(session)) catch _ {}  // The next check tries again.
  }
}

pub fn keep_checking() {
  while tasks.sleep(check_interval) is :woke { interrupt_abandoned_jobs() }
}
