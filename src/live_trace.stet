// Prints a trace, and sends its lines on soon even if the program hangs. Output to a file or a pipe
// is buffered, and flushing each line would make a long trace much slower.
import ./trace_text
import ./tracer { Traced }

// A line has to be out within a second. Reading the clock at every event would slow a trace by a
// quarter, and these two leave room for each event to take 100 ms, as copying a huge file might.
const flush_interval = 100ms
const events_per_reading = 8

pub type LiveTrace { flushed_at: MonotonicTime, event_count: Size = 0 }

pub fn LiveTrace.new() -> LiveTrace { LiveTrace { flushed_at: Clock.monotonic() } }

pub fn LiveTrace.show(edit self, traced: Traced) {
  if trace_text.line(traced) is some(line) { Console.print(line) }

  @event_count += 1
  if @event_count % events_per_reading != 0 { return }

  now = Clock.monotonic()
  if now - @flushed_at >= flush_interval {
    _ = Stdout.flush()  // If output was lost, the exit code says so.
    @flushed_at = now
  }
}
