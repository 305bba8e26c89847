// A tally of the calls behind a rule or a refusal.
import ./policy_text { statements }
import ./trace_text
import ./tracer { TracedCall }

pub type Evidence { call_count: Size = 0, runs: Set<Int> = Set(), example: Text = "" }
  claim trace_text.is_printable(@example)

pub fn Evidence.new() -> Evidence { Evidence {} }

pub fn Evidence.add(edit self, run: Int, call: TracedCall) {
  if @call_count == 0 { @example = "run {run}: {trace_text.call_line(call)}" }
  @call_count += 1
  @runs.add(run)
}

pub fn Evidence.merge(edit self, other: Evidence) {
  if @call_count == 0 { @example = other.example }
  @call_count += other.call_count
  @runs.add_all(other.runs)
}

// Returns two lines: the heading with the tally beside it, and a call as an example. Both of those
// are comments, so that a policy can keep its evidence.
pub fn Evidence.describe(self, heading: Str) -> Text {
  claim if not heading.has('\n') and not heading.has('#') {
    statements(result) == statements(heading)
  }

  claim result.ends_with("\n")

  tally = "{@call_count.with_noun("call", "calls")} in {@runs.size.with_noun("run", "runs")}"
  first = "{heading.pad_end(40)}  # {tally}\n"
  second = policy_text.comment("  ", @example)

  spec padding = repeated_byte(' ', 40 - heading.char_count()) + "  "
  proof policy_text.comment_is_ignored(heading, padding, " " + tally.bytes)
  proof policy_text.statements_join(first, second)
  first + second
}
