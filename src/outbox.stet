// What's written to a mill: a notice at once, and a run's lines as its connection has room.
import net
import server/listener

// Sends one line that isn't part of a run.
pub fn notify(edit connection: listener.Connection, notice: Str) {
  proved require not notice.has('\n') and not notice.starts_with("LINE")

  claim before listener.Connection.send(_, bytes) { bytes == "{notice}\n".bytes }
  claim never uses network.io except [listener.Connection.send]

  connection.send("{notice}\n")
}

// The part of a run's messages that its connection hasn't had room for yet. Keeping it here, and
// not waiting in a write, leaves the spool free to act on the mill's reports.
pub unique type Outbox { pub readonly unsent: List<u8> = [] }

pub fn Outbox.new() -> Outbox { Outbox {} }
pub fn Outbox.is_empty(self) -> Bool { @unsent.is_empty() }

pub fn Outbox.add(edit self, messages: [u8]) {
  claim @unsent == old @unsent + messages

  @unsent.extend(messages)
}

// Writes as much as there's room for, without waiting.
pub fn Outbox.write_some(edit self, connection: listener.Connection) {
  // Bytes go out in order, and just those that were written are gone.
  claim before Net.write_some(_, bytes) { bytes == old @unsent and not Net.write_some called }
  claim last Net.write_some returned outcome
    and @unsent == if outcome is :sent(count) { (old @unsent)[count..] } else { old @unsent }
  claim never uses network.io except [Net.write_some]

  match Net.write_some(connection.socket, @unsent) {
    :sent(count) => @unsent.remove_range(0, count)
    :closed => {}  // The mill's last reports may be unread. Reading finds the end after them.
    :secured => panic("no connection has TLS")
  }
}

// Sends the rest, so that whatever a mill is told next doesn't land in the middle of a line.
pub fn Outbox.finish(take self, edit connection: listener.Connection) {
  claim before listener.Connection.send(_, bytes) {
    bytes == @unsent and not listener.Connection.send called
  }

  claim if succeeds and not @is_empty() { listener.Connection.send returned _ }
  claim never uses network.io except [listener.Connection.send, listener.Connection.flush]

  if @is_empty() { return }
  connection.send(@unsent)
  connection.flush()
  connection.mark_idle()  // Otherwise the listener would reset the connection, and send no goodbye.
}
