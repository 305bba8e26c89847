// A tally of one run's crashes.
import ./trace_text
import ./tracer { Crash }

pub type Crashes { count: Size = 0, first: Text = "" }
  claim trace_text.is_printable(@first)

pub fn Crashes.new() -> Crashes { Crashes {} }

pub fn Crashes.add(edit self, crash: Crash) {
  if @count == 0 { @first = trace_text.crash_in_program(crash) }
  @count += 1
}

// Returns none if nothing crashed.
pub fn Crashes.summary(self) -> Text? {
  claim if result is some(text) { trace_text.is_printable(text) }

  if @count == 0 { return none }
  "{@count.with_noun("crash", "crashes")}, the first in {@first}"
}
