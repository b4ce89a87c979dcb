// What the operator on the connection "ann" does.
import ./shop { send }

// Returns the reply.
pub fn upload(name: Str, source: Str, clearance: Str = "5mm") -> Text {
  send("ann", "UPLOAD {name} {clearance}\n{source}\nEND")
}

// Expects a program to be refused at this line, with an explanation that has `naming` in it.
pub fn expect_refused(source: Str, line: Int, naming: Str = "") {
  reply = upload("part", source)
  expect reply.starts_with("ERR gcode line {line} ") and reply.contains(naming)
}

// Uploads a program, and queues it for "mill" as job `id`.
pub fn queue(name: Str, source: Str, clearance: Str = "5mm", id: Int = 1) {
  size = source.lines().size
  expect upload(name, source, clearance) == "OK {size}"
  expect send("ann", "QUEUE {name} mill") == "OK {id}"
  expect send("ann", "STATUS {id}")
    .starts_with("OK {id} queued machine=mill program={name} lines={size} ")
}

pub data Offer { heading: Text, preamble: List<Text> }

// Sends an OFFER that's expected to succeed.
pub fn ask_offer(request: Str) -> Offer {
  reply = send("ann", request).lines().map(line => Text(line))
  expect reply[0].starts_with("OK {reply.size - 1} ")
  Offer { heading: reply[0], preamble: reply[1..] }
}
