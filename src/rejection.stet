// Why a request was refused. The client gets "ERR", the case's name and its explanation.
pub table Rejection | explanation: Str {
  unknown           | "there's no such command"
  bad               | "an argument is missing, malformed or out of range"
  exists            | "a program already has that name"
  too_big           | "the program is too big"
  full              | "there's no room for another"
  down              | "the change may not have been saved"
}

pub fn Rejection.reply(self) -> Text { "ERR {@name} {@explanation}\n" }
