// Helpers for the tests that run the real main on a simulated network, disk and clock.
import server/scenarios { write_bytes }

pub const shop_settings: List<Text> = [
  "--listen",
  "127.0.0.1:8090",
  "OPERATORS=ann:ann-0123456789abcdef",
  "MACHINES=mill:mill-0123456789abcdef,bridgeport:bridgeport-0123456789abcdef",
]

// Sends lines on the named connection, which stays open, and returns what arrives.
pub fn send(connection: Str, lines: Str) -> Text {
  write_bytes(connection, "{lines}\n", 2s).bytes().utf8_lossy().trim_end()
}

pub fn sign_in(connection: Str) {
  expect send(connection, "OPERATOR ann-0123456789abcdef") == "OK ann"
}

// Returns what arrives on the named connection.
pub fn receive(connection: Str) -> Text {
  write_bytes(connection, "", 1s).bytes().utf8_lossy().trim_end()
}

pub fn connect_mill(connection: Str, buffer_size: Int = 1_000) {
  expect send(connection, "MACHINE mill-0123456789abcdef {buffer_size}") == "OK mill"
}
