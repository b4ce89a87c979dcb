// Starts the server, and talks to it. The tests in src/scenes run the real main on a simulated
// network, disk and clock, and call each connection by a name of their own.
import server/scenarios { close, write_bytes }
import ../../main

const settings: List<Text> = [
  "--listen",
  "127.0.0.1:8090",
  "OPERATORS=ann:ann-0123456789abcdef",
  "MACHINES=mill:mill-0123456789abcdef,bridgeport:bridgeport-0123456789abcdef",
]

// Starts the server, with an operator signed in on the connection "ann".
pub fn with_server(scenario: fn()) {
  scenarios.run(main.main, settings: settings.map(setting => setting[..]), () => {
    sign_in("ann")
    scenario()
  })
}

// Sends lines on the named connection, which stays open, and returns what arrives.
pub fn send(connection: Str, lines: Str) -> Text {
  write_bytes(connection, "{lines}\n", 2s).bytes().utf8_lossy().trim_end()
}

// Returns what arrives on the named connection.
pub fn receive(connection: Str) -> Text {
  write_bytes(connection, "", 1s).bytes().utf8_lossy().trim_end()
}

pub fn sign_in(connection: Str) {
  expect send(connection, "OPERATOR ann-0123456789abcdef") == "OK ann"
}

pub fn connect_mill(connection: Str, buffer_size: Int = 1_000) {
  expect send(connection, "MACHINE mill-0123456789abcdef {buffer_size}") == "OK mill"
}

pub data Description { stage: Text, program: Text, line_count: Int, progress: Text }

// Asks for a job's STATUS on a new connection, which works even after the server has restarted.
pub fn describe(id: Int) -> Description {
  sign_in("asking")
  words = send("asking", "STATUS {id}").words().list()
  close("asking")
  Description {
    stage: words[2],
    program: words[4].trim_prefix("program="),
    line_count: words[5].trim_prefix("lines=").to_int() else panic("a job has a count of lines"),
    progress: "{words[7]} {words[8]}",
  }
}

// Returns a text such as "running received=20 executed=12".
pub fn status(id: Int) -> Text {
  job = describe(id)
  "{job.stage} {job.progress}"
}
