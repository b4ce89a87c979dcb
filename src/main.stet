// OPERATORS=NAME:TOKEN,... MACHINES=NAME:TOKEN,... spool --listen HOST:PORT [--data DIR]
//
// Feeds cutting programs to mills, and restarts interrupted jobs. README.md has the protocol.
import cli
import net
import system
import tasks
import server/listener
import server/saved_state
import ./callers { Callers }
import ./job
import ./mill
import ./operator
import ./presence
import ./run
import ./state { database }
import ./talk

// The claims on these functions cover the whole program, since there's no way round them.
claim never uses job.Job.approve except [state.State.approve]
claim never uses state.State.approve except [operator.approve]
claim never uses operator.approve except [operator.serve]
claim never uses operator.serve except [talk.handle_connection]
claim never uses run.run_job except [mill.serve]
claim never uses mill.serve except [talk.handle_connection]
claim never uses job.Job.begin except [state.State.begin]
claim never uses job.Job.record except [state.State.record]
claim never uses state.State.begin except [run.begin_run]
claim never uses state.State.record except [run.save_progress]
claim never uses run.begin_run except [run.run_job]
claim never uses run.save_progress except [run.run_job]

data Options is cli.Cli {
  listen: net.Address,  // where operators and mills connect
  data: cli.File?,      // the folder that holds the programs and jobs (data by default)
}

fn run_listener(address: net.Address, known: Callers) {
  has_listened = listener.serve(
    address.host,
    address.port,
    talk.options,
    port => Console.line("listening on {address.line_with_port(port)}"),
    connection => talk.handle_connection(edit connection, known),
    talk.send_goodbye,
    background: presence.keep_checking,
  )
  if not has_listened { tasks.quit(1) }
}

// The exit code is 2 for a bad setting, 3 if the data is in use, 4 if it's damaged, and 1 for any
// other failure.
fn main() {
  system.private_file_modes()  // so that this machine's other users can't read what it saves
  options = cli.read<Options>("spool")
  known = callers.from_env()
  data: Path = options.data?.path() else "data"
  with saved_state.Store = database.open_in(data, saved_state.Options {}),
      presence.Connected = presence.Sessions() {
    presence.interrupt_abandoned_jobs()  // Nothing is being fed yet.
    database.upkeep().run(() => run_listener(options.listen, known))
  }
}
