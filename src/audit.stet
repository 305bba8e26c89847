// Checks runs against a policy, and reports what it would have refused.
import ./evidence { Evidence }
import ./needs
import ./policy { Need, Rule, is_allowed }
import ./policy_text
import ./tracer { TracedCall }
import ./tree { Tree }

// Calls that the policy doesn't allow, grouped by the permission that they lack.
type Refusals { call_count: Size = 0, by_need: Map<Need, Evidence> = Map() }

pub type Audit {
  tree: Tree,
  call_count: Size = 0,
  refused: Refusals = Refusals {},
  // Kept apart because a harmless tool makes many, as when it searches folders for a header.
  failed_anyway: Refusals = Refusals {},
  pub readonly needed: ProofOnly<List<Need>> = proof_only([]),  // By the calls that succeeded.
}
  // It lists as refused just what a successful call needed and no rule allows.
  claim every need: Need {
    @refused.by_need.has(need) == (@needed.has(need) and not is_allowed(@tree.rules, need))
  }
  claim (@refused.call_count == 0) == @refused.by_need.is_empty()

pub fn Audit.new(rules: [Rule]) -> Audit {
  claim result.rules() == rules and result.needed.is_empty()

  Audit { tree: tree.compile(rules) }
}

pub spec fn Audit.rules(self) -> List<Rule> { @tree.rules }

pub fn Audit.check(edit self, run: Int, call: TracedCall) {
  spec asked = needs.of(call)
  spec succeeded = call.outcome is :ok(_)
  claim @rules() == old @rules()
  claim @needed == old @needed + if succeeded { asked } else { [] }

  // A call that lacks any permission counts once, as refused or else as failed.
  spec is_lacking = any need in asked { not is_allowed(old @rules(), need) }
  claim @call_count == old @call_count + 1
  claim @refused.call_count == old @refused.call_count + Int(is_lacking and succeeded)
  claim @failed_anyway.call_count
    == old @failed_anyway.call_count + Int(is_lacking and not succeeded)

  // What a failed call lacks is listed too, apart from the refusals.
  claim every need: Need {
    @failed_anyway.by_need.has(need)
      == ((old @failed_anyway.by_need).has(need)
        or (not succeeded and asked.has(need) and not is_allowed(@rules(), need)))
  }

  @call_count += 1
  var lacking = needs.of(call)
  @needed = proof_only(@needed + if call.outcome is :ok(_) { lacking } else { [] })
  lacking.retain(need => not @tree.allows(need))
  if lacking.is_empty() { return }

  edit refusals = if call.outcome is :ok(_) { @refused } else { @failed_anyway }
  refusals.add(lacking, run, call)
}

fn Refusals.add(edit self, lacking: [Need], run: Int, call: TracedCall) {
  claim @call_count == old @call_count + 1
  claim every need: Need {
    @by_need.has(need) == ((old @by_need).has(need) or lacking.has(need))
  }

  @call_count += 1
  for need in lacking {
    @by_need.get_or_insert_by(need, () => Evidence()).add(run, call)
  }
}

pub fn Audit.passed(self) -> Bool {
  // It passes just when the rules allow every call that succeeded.
  claim result == every need in @needed { is_allowed(@rules(), need) }

  @refused.call_count == 0
}

pub fn Audit.report(self) -> Text {
  total = @call_count.with_noun("call", "calls")
  var text = "# {@refused.call_count.with_commas()} of {total} would have been refused"
  if @failed_anyway.call_count > 0 {
    text.add(", apart from {@failed_anyway.call_count.with_commas()} that failed anyway")
  }

  "{text}.\n{@refused.describe("refused")}{@failed_anyway.describe("failed")}"
}

fn Refusals.describe(self, verdict: Str) -> Text {
  if @by_need.is_empty() { return "" }

  var text = "\n"
  for need, evidence in @by_need {
    text.add(evidence.describe("{verdict}: {policy_text.rule_text(need.exact_rule())}"))
  }

  text
}
