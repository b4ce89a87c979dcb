// Starts the server, and talks to it. The tests in this folder run the real main on a simulated
// network, disk and clock, and call each connection by a name of their own.
import server/scenarios { close, write_bytes }
import ../main

const settings: List<Text> = [
  "--listen",
  "127.0.0.1:8090",
  "OPERATORS=ann:ann-0123456789abcdef",
  "MACHINES=mill:mill-0123456789abcdef,bridgeport:bridgeport-0123456789abcdef",
]

// Starts the server, with an operator signed in on the connection "ann".
pub fn with_server(scenario: fn()) {
  scenarios.run(main.main, settings: settings.map(setting => setting[..]), () => {
    sign_in("ann")
    scenario()
  })
}

// Sends lines on the named connection, which stays open, and returns what arrives.
pub fn send(connection: Str, lines: Str) -> Text {
  write_bytes(connection, "{lines}\n", 2s).bytes().utf8_lossy().trim_end()
}

// Returns what arrives on the named connection.
pub fn receive(connection: Str) -> Text {
  write_bytes(connection, "", 1s).bytes().utf8_lossy().trim_end()
}

pub fn sign_in(connection: Str) {
  expect send(connection, "OPERATOR ann-0123456789abcdef") == "OK ann"
}

pub fn connect_mill(connection: Str, buffer_size: Int = 1_000) {
  expect send(connection, "MACHINE mill-0123456789abcdef {buffer_size}") == "OK mill"
}

// Returns a job's status and progress, on a new connection.
pub fn status(id: Int) -> Text {
  sign_in("asking")
  words = send("asking", "STATUS {id}").words().list()
  close("asking")
  "{words[2]} {words[7]} {words[8]}"
}
