// Decides when each line of a run may be sent, from what the mill has reported.
import ./job { Progress }
import ./rejection { Rejection }
import ./script { room_for, Script }

pub type BufferSize = Int where 1 <= it <= 1 << 30

// A mill's buffer between runs: the size that it stated, and the room that it last reported.
pub data Buffer { size: BufferSize, free: Int } where 0 <= free <= size

pub fn Buffer.empty(size: BufferSize) -> Buffer { Buffer { size, free: size } }

// A place in a run: how many lines come before it, and the room that they take.
pub data Mark { lines: Int = 0, bytes: Int = 0 }

spec fn bytes_in(lines: [Text]) -> Int { lines.sum(line => line.size + 1) }

spec fn is_mark_in(script: Script, mark: Mark) -> Bool {
  0 <= mark.lines <= script.lines().size and mark.bytes == bytes_in(script.lines()[..mark.lines])
}

pub type Feed {
  pub readonly script: Script,
  pub readonly buffer_size: BufferSize,
  pub readonly sent: Mark = Mark {},
  pub readonly received: Mark = Mark {},
  pub readonly executed: Mark = Mark {},
  pub readonly granted: Int,  // how far `sent.bytes` may go, by the mill's last report of space
}
  claim is_mark_in(@script, @sent)
  claim is_mark_in(@script, @received)
  claim is_mark_in(@script, @executed)
  claim @executed.lines <= @received.lines <= @sent.lines

  // The lines that may still be in the mill always fit its buffer, whatever space it reports.
  claim bytes_in(@script.lines()[@executed.lines..@sent.lines]) <= @buffer_size

  // No report changes what's to be sent, or how much fits.
  claim every method { @script == old @script and @buffer_size == old @buffer_size }

  // Each count moves only with its own event.
  claim every method except [next_line] { @sent == old @sent }
  claim every method except [note_received] { @received == old @received }
  claim every method except [note_executed] { @executed == old @executed }
  claim every method except [note_space] { @granted == old @granted }

// A line that could never fit is found now, and not mid-cut.
pub fn Feed.new(take script: Script, buffer: Buffer) -> Feed {
  claim if succeeds {
    result.script == script and result.buffer_size == buffer.size
  }

  claim if succeeds { result.sent.lines == 0 and result.granted == buffer.free }
  claim succeeds == every line in script.lines() { line.size + 1 <= buffer.size }

  if script.longest_line() > buffer.size { fail Rejection.small_buffer }
  Feed { script, buffer_size: buffer.size, granted: buffer.free }
}

// Whether there's another line, and it fits both the space that was reported and the whole buffer.
pub spec fn Feed.has_room(self) -> Bool {
  @script.lines().get(@sent.lines) is some(line)
    and @sent.bytes + line.size + 1 <= min(@granted, @executed.bytes + @buffer_size)
}

// Returns the line to send next, and counts it as sent.
pub fn Feed.next_line(edit self) -> Text? {
  // Lines go out in order, each of them once.
  claim if result is some(line) {
    line == @script.lines()[old @sent.lines] and @sent.lines == old @sent.lines + 1
  } else {
    @sent == old @sent
  }

  // A line goes out exactly when there's room for it.
  claim (result is not none) == (old self).has_room()

  if @sent.lines == @script.size() { return none }
  next = advanced(@script, @sent, @sent.lines + 1)
  if next.bytes > @granted or next.bytes - @executed.bytes > @buffer_size { return none }
  @sent = next
  @script.line(next.lines - 1)
}

// The mill has received every line through number `count`.
pub fn Feed.note_received(edit self, count: Int) {
  claim succeeds == (old @received.lines <= count <= @sent.lines)
  claim @received.lines == if succeeds { count } else { old @received.lines }

  if not (@received.lines <= count <= @sent.lines) { fail Rejection.order }
  @received = advanced(@script, @received, count)
}

// The mill has finished every line through number `count`.
pub fn Feed.note_executed(edit self, count: Int) {
  claim succeeds == (old @executed.lines <= count <= @received.lines)
  claim @executed.lines == if succeeds { count } else { old @executed.lines }

  if not (@executed.lines <= count <= @received.lines) { fail Rejection.order }
  @executed = advanced(@script, @executed, count)
}

// The mill has `free` bytes for the lines that it hasn't acknowledged, some of which may already be
// on their way.
pub fn Feed.note_space(edit self, free: Int) {
  claim succeeds == (0 <= free <= @buffer_size)
  claim if succeeds { @granted == @received.bytes + free }

  if not (0 <= free <= @buffer_size) { fail Rejection.bad }
  @granted = @received.bytes + free
}

pub fn Feed.is_finished(self) -> Bool { @executed.lines == @script.size() }

pub fn Feed.progress(self) -> Progress {
  claim result.received == @script.program_line(@received.lines)
  claim result.executed == @script.program_line(@executed.lines)

  Progress {
    received: @script.program_line(@received.lines),
    executed: @script.program_line(@executed.lines),
  }
}

fn advanced(script: Script, from: Mark, to: Int) -> Mark {
  proved require is_mark_in(script, from) and from.lines <= to <= script.lines().size

  claim result.lines == to and is_mark_in(script, result)

  var bytes = from.bytes
  for index in from.lines..to { bytes += room_for(script.line(index)) }

  Mark { lines: to, bytes }
}
