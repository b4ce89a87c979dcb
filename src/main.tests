// These tests run the real main on a simulated network, disk and clock.
import server/scenarios { power_loss, set_disk_fault, start, write_bytes }
import ./shop { send, shop_settings, sign_in }

with scenarios

// Starts the server, with an operator signed in on the connection "ann".
fn with_server(scenario: fn()) {
  scenarios.run(main, settings: shop_settings.map(setting => setting[..]), () => {
    sign_in("ann")
    scenario()
  })
}

// ## Signing in

test "without a good token, the connection is closed and nothing on it is run" {
  with_server(() => {
    for (greeting, word) in [
      ("OPERATOR guess", "denied"),
      ("OPERATOR", "sign_in"),
      ("", "sign_in"),
    ] {
      reply = write_bytes("stranger {greeting}", "{greeting}\nUPLOAD slot 5mm\nM30\nEND\n", 1s)
      expect reply.bytes().starts_with("ERR {word} ") and reply.is_closed()
    }

    expect send("ann", "UPLOAD slot 5mm\nM30\nEND") == "OK 1"
  })
}

test "a line that isn't a command closes the connection, and the lines after it aren't run" {
  with_server(() => {
    sign_in("stranger")
    reply = write_bytes("stranger", "HELLO\nUPLOAD slot 5mm\nM30\nEND\n", 1s)
    expect reply.bytes() == "ERR unknown there's no such command\n"
    expect reply.is_closed()
    expect send("ann", "UPLOAD slot 5mm\nM30\nEND") == "OK 1"
  })
}

// ## Programs

test "an uploaded program survives a power cut" {
  with_server(() => {
    expect send("ann", "UPLOAD slot 5mm\nG21\nM30\nEND") == "OK 2"
    power_loss()
    start([])
    sign_in("after")
    expect send("after", "UPLOAD slot 5mm\nM30\nEND").starts_with("ERR exists")
  })
}

test "an upload that can't be saved is refused, and works later" {
  with_server(() => {
    set_disk_fault(:full)
    expect send("ann", "UPLOAD slot 5mm\nM30\nEND").starts_with("ERR down")
    set_disk_fault(:ok)
    expect send("ann", "UPLOAD slot 5mm\nM30\nEND") == "OK 1"
  })
}

test "a program with a bad line isn't saved, and its other lines aren't taken for commands" {
  with_server(() => {
    expect send("ann", "UPLOAD slot 5mm\nG21\nG81 Z-1\nG82\nM30\nEND")
      == "ERR gcode line 2 has a code that the spool doesn't know"
    expect send("ann", "UPLOAD slot 5mm\nM30\nEND") == "OK 1"
  })
}
