// Handles one connection.
import net
import tasks
import server/listener
import ./operator

pub const options: listener.Options = listener.Options {
  shutdown_timeout: 4s,
  // An upload is held in memory until it ends.
  limits: tasks.Limits { cpu: :per_slice(10s), memory: 512 << 20 },
}

pub fn handle_connection(edit connection: listener.Connection) { operator.serve(edit connection) }

pub fn send_goodbye(socket: net.Conn, reason: listener.EndReason) {
  match reason {
    :full => _ = Net.write(socket, "ERR busy the server is full\n")
    :too_long => _ = Net.write(socket, "ERR too_long the line is too long\n")
    :draining | :idle | :stopped(_) | :closed | :aborted => {}
  }
}
