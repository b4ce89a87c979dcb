// These tests run the real main on a simulated network, disk and clock.
import server/scenarios { power_loss, set_disk_fault, start, write_bytes }

with scenarios

fn with_server(scenario: fn()) {
  scenarios.run(main, settings: ["--listen", "127.0.0.1:8090"], scenario)
}

// Sends lines on the named connection, which stays open, and returns what arrives.
fn send(connection: Str, lines: Str) -> Text {
  write_bytes(connection, "{lines}\n", 2s).bytes().utf8_lossy().trim_end()
}

test "an uploaded program survives a power cut" {
  with_server(() => {
    expect send("before", "UPLOAD slot\nG21\nM30\nEND") == "OK 2"
    power_loss()
    start([])
    expect send("after", "UPLOAD slot\nM30\nEND").starts_with("ERR exists")
  })
}

test "an upload that can't be saved is refused, and works later" {
  with_server(() => {
    set_disk_fault(:full)
    expect send("ann", "UPLOAD slot\nM30\nEND").starts_with("ERR down")
    set_disk_fault(:ok)
    expect send("ann", "UPLOAD slot\nM30\nEND") == "OK 1"
  })
}

test "a line that isn't a command closes the connection, and the lines after it aren't run" {
  with_server(() => {
    reply = write_bytes("stranger", "HELLO\nUPLOAD slot\nM30\nEND\n", 1s)
    expect reply.bytes() == "ERR unknown there's no such command\n"
    expect reply.is_closed()
    expect send("ann", "UPLOAD slot\nM30\nEND") == "OK 1"
  })
}
