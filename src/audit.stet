// Checks runs against a policy, and reports what it would have refused.
import ./evidence { Evidence }
import ./needs
import ./policy { Need, Rule }
import ./policy_text
import ./tracer { TracedCall }
import ./tree { Tree }

// Calls that the policy doesn't allow, grouped by the permission that they lack.
type Refusals { call_count: Size = 0, by_need: Map<Need, Evidence> = Map() }

pub type Audit {
  tree: Tree,
  call_count: Size = 0,
  refused: Refusals = Refusals {},
  // Kept apart because a harmless tool makes many, as when it searches folders for a header.
  failed_anyway: Refusals = Refusals {},
}

pub fn Audit.new(rules: [Rule]) -> Audit { Audit { tree: tree.compile(rules) } }

pub fn Audit.check(edit self, run: Int, call: TracedCall) {
  @call_count += 1
  var lacking = needs.of(call.request, call.origin)
  lacking.retain(need => not @tree.allows(need))
  if lacking.is_empty() { return }

  edit refusals = if call.outcome is :ok(_) { @refused } else { @failed_anyway }
  refusals.call_count += 1
  for need in lacking {
    refusals.by_need.get_or_insert_by(need, () => Evidence()).add(run, call)
  }
}

// Whether the policy allows every call that succeeded.
pub fn Audit.passed(self) -> Bool { @refused.call_count == 0 }

pub fn Audit.report(self) -> Text {
  total = @call_count.with_noun("call", "calls")
  var text = "# {@refused.call_count.with_commas()} of {total} would have been refused"
  if @failed_anyway.call_count > 0 {
    text.add(", apart from {@failed_anyway.call_count.with_commas()} that failed anyway")
  }

  "{text}.\n{@refused.describe("refused")}{@failed_anyway.describe("failed")}"
}

fn Refusals.describe(self, verdict: Str) -> Text {
  if @by_need.is_empty() { return "" }

  var text = "\n"
  for need, evidence in @by_need {
    text.add(evidence.describe("{verdict}: {policy_text.rule_text(need.exact_rule())}"))
  }

  text
}
