// Who may connect, and as what.
import server/config
import ./name { Name }

pub data Callers { operators: config.Tokens, machines: config.Tokens }

pub fn from_env() -> Callers {
  operators = config.tokens_from_env("OPERATORS")
  machines = config.tokens_from_env("MACHINES")

  // A mill that had an operator's token could approve its own restart.
  if machines.overlaps(operators) {
    fail config.invalid("MACHINES", "it shares a token with OPERATORS")
  }

  if machines.names().any(machine => Name.of(machine) is none) {
    fail config.invalid("MACHINES", "a name has to be 1 to 64 letters, digits, dots, - or _")
  }

  Callers { operators, machines }
}
