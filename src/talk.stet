// Handles one connection, whose first line says who is calling.
import net
import tasks
import server/auth_throttle
import server/config
import server/listener
import ./callers { Callers }
import ./mill
import ./name { Name }
import ./operator
import ./protocol { Greeting }
import ./rejection { Rejection }

const max_greeting_size = 512

pub const options: listener.Options = listener.Options {
  shutdown_timeout: 4s,
  // An upload stays in memory until it ends.
  limits: tasks.Limits { cpu: :per_slice(10s), memory: 512 << 20 },
}

pub fn handle_connection(edit connection: listener.Connection, known: Callers) {
  // A mill's buffer is the size that its greeting states.
  claim before mill.serve(_, _, size) {
    last protocol.parse_greeting returned :machine(_, stated) and size == stated
  }

  // Only a caller with an operator's token can approve.
  claim before operator.serve(_, _, _) {
    any auth_throttle.verify_token_text(_, _, tokens) returned :valid(_) {
      identical(tokens, known.operators)
    }
  }

  connection.mark_idle()
  greeting = connection.read_line(max_greeting_size).utf8_lossy()
  serve(edit connection, protocol.parse_greeting(greeting), known) catch Rejection(reason) {
    connection.send(reason.reply())
  }
}

fn serve(edit connection: listener.Connection, greeting: Greeting, known: Callers) {
  match greeting {
    :operator(token) => {
      name = owner(connection, token, known.operators)
      operator.serve(edit connection, name, known.machines)
    }
    :machine(token, buffer_size) => {
      name = Name.of(owner(connection, token, known.machines))
        else panic("the machines' names were checked at startup")
      mill.serve(edit connection, name, buffer_size)
    }
  }
}

fn owner(connection: listener.Connection, token: Str, tokens: config.Tokens) -> Text {
  match auth_throttle.verify_token_text(connection.socket, token, tokens) {
    :valid(name) => name
    :invalid => fail Rejection.denied
    :try_later => fail Rejection.busy
  }
}

pub fn send_goodbye(socket: net.Conn, reason: listener.EndReason) {
  match reason {
    :full => _ = Net.write(socket, Rejection.busy.reply())
    :too_long => _ = Net.write(socket, Rejection.too_long.reply())
    :draining | :idle | :stopped(_) | :closed | :aborted => {}
  }
}
