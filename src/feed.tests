import ./restart
import ./samples { bracket, read }

// The preamble's lines take 16, 12, 3, 7, 15 and 7 bytes, and `bracket`'s longest line takes 25.
fn from_the_top(buffer_size: BufferSize) -> Feed {
  Feed(Script(read(bracket), restart.beginning), Buffer.empty(buffer_size))
}

fn Feed.drain(edit self) -> List<Text> {
  var lines = List<Text>()
  while @next_line() is some(line) { lines.push(line) }
  lines
}

test "a buffer is filled to its last byte, and no further" {
  var exact = from_the_top(38), short = from_the_top(37)
  expect exact.drain() == ["G17 G40 G80 G94", "G91 G28 Z0.", "M5", "G98 M9"]
  expect short.drain().size == 3
}

test "more is sent only once lines are executed and the space is reported" {
  var feed = from_the_top(38)
  _ = feed.drain()
  feed.note_received(4)
  feed.note_executed(1)
  expect feed.drain() == []
  feed.note_space(16)
  expect feed.drain() == ["G0 G49 G54 G90"]

  // The space is real only as far as lines have been executed.
  feed.note_received(5)
  feed.note_space(38)
  expect feed.drain() == []
  feed.note_executed(2)
  expect feed.drain() == ["F0. S0", ""]
}

test "lines that are on their way count against the space that's reported" {
  var feed = from_the_top(38)
  _ = feed.drain()
  feed.note_received(2)
  feed.note_executed(2)
  feed.note_space(24)
  expect feed.drain() == []
  feed.note_space(25)
  expect feed.drain() == ["G0 G49 G54 G90"]
}

test "a report that can't be true is refused" {
  var feed = from_the_top(38)
  _ = feed.drain()
  feed.note_received(2)
  feed.note_executed(1)
  expect feed.note_received(each(1, 5)) fails :order
  expect feed.note_executed(each(0, 3)) fails :order
  expect feed.note_space(39) fails :bad
}

test "a run doesn't begin unless each of its lines fits the buffer" {
  expect from_the_top(24) fails :small_buffer
  expect from_the_top(25).buffer_size == 25
}

type Move = deliver | acknowledge | execute | report_space | claim_all_space

test "a mill's buffer never overflows, and it gets the whole run" (moves: List<Move>, extra: u8) {
  size = 25 + Int(extra) % 40
  sample = read(bracket)
  var feed = Feed(Script(sample, restart.find(sample, 12)), Buffer.empty(size))
  var wire = List<Text>(), buffer = List<Text>(), done = List<Text>()
  finish: List<Move> = [:deliver, :acknowledge, :execute, :report_space]
  for move in moves + List.filled(21, finish).flat_map(round => round) {
    wire.append(feed.drain())
    used = buffer.sum(line => line.size + 1)
    expect used + wire.sum(line => line.size + 1) <= size

    match move {
      :deliver => if not wire.is_empty() { buffer.push(wire.remove(0)) }
      :acknowledge => feed.note_received(done.size + buffer.size)
      :execute => if done.size < feed.received.lines {
        done.push(buffer.remove(0))
        feed.note_executed(done.size)
      }
      :report_space => feed.note_space(size - used)
      :claim_all_space => feed.note_space(size)
    }
  }

  expect done == feed.script.preamble + sample.lines[9..]
}
