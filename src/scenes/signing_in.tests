// Who may connect, and what ends a connection before it does anything.
import server/scenarios { write_bytes }
import ./helpers/office { upload }
import ./helpers/openings { with_two_brackets }
import ./helpers/shop { connect_mill, send, sign_in, with_server }

with scenarios

test "without a good token, the connection is closed and nothing on it is run" {
  with_server(() => {
    for (greeting, word) in [
      ("OPERATOR guess", "denied"),
      ("OPERATOR", "sign_in"),
      ("", "sign_in"),
    ] {
      reply = write_bytes("stranger {greeting}", "{greeting}\nUPLOAD slot 5mm\nM30\nEND\n", 1s)
      expect reply.bytes().starts_with("ERR {word} ") and reply.is_closed()
    }

    expect upload("slot", "M30") == "OK 1"
  })
}

test "a line that isn't a command closes the connection, and the lines after it aren't run" {
  with_server(() => {
    sign_in("stranger")
    reply = write_bytes("stranger", "HELLO\nUPLOAD slot 5mm\nM30\nEND\n", 1s)
    expect reply.bytes() == "ERR unknown there's no such command\n"
    expect reply.is_closed()
    expect upload("slot", "M30") == "OK 1"
  })
}

test "a token only works for its own kind of caller" {
  with_two_brackets(() => {
    expect send("a", "OPERATOR mill-0123456789abcdef").starts_with("ERR denied")
    expect send("b", "MACHINE ann-0123456789abcdef 100").starts_with("ERR denied")
    expect send("c", "MACHINE mill-0123456789abcdef 0").starts_with("ERR bad")
    connect_mill("mill")
    expect send("mill", "CANCEL 1").starts_with("ERR unknown")
  })
}
