// Why a request was refused. The client gets "ERR", the case's name and its explanation.
// So these names are the protocol's, in which `held` and `not_held` are about any interrupted job,
// whether or not it had a HOLD. Everywhere else, to hold a job is to take back its approval.
pub table Rejection | explanation: Str {
  unknown           | "there's no such command"
  bad               | "an argument is missing, malformed or out of range"
  exists            | "a program already has that name"
  full              | "there's no room for another"
  down              | "the change may not have been saved"
  sign_in           | "the first line has to say who is calling"
  denied            | "that token isn't accepted"
  busy              | "try again later"
  too_long          | "the line is too long"
  missing           | "there's no such program, machine or job"
  in_use            | "an unfinished job needs that program"
  over              | "the job is over"
  order             | "that report is out of order"
  not_next          | "an earlier job in the queue isn't over"
  small_buffer      | "the job has a line that's longer than the buffer"
  running           | "the job is running, so stop it at the mill first"
  replaced          | "this machine has signed in on another connection"
  held              | "the job is waiting for an approval"
  not_held          | "the job isn't interrupted"
  stale             | "that isn't the run that was last interrupted"
  skips             | "that would skip a line that wasn't confirmed as executed"
  not_raised        | "that line isn't a restart point"
}

pub fn Rejection.reply(self) -> Text { "ERR {@name} {@explanation}\n" }
