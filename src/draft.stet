// Generalizes what the training runs needed into a short list of rules.
import ./names
import ./policy { Need, Rule }

// How many different files it takes to earn a rule for their folder.
pub type Threshold = Int where it >= 2, "has to be at least 2"

// Returns each rule with its evidence, which is the needs that it stands for.
pub fn draft(observed: Set<Need>, threshold: Threshold) -> Map<Rule, List<Need>> {
  // All that was needed is allowed.
  claim every need in observed {
    any rule, _ in result { rule.covers(need) }
  }

  // Each rule has evidence, which was really observed, with the same kind of access.
  claim every rule, evidence in result {
    evidence.size > 0 and every need in evidence {
      observed.has(need) and need.access == rule.access and rule.covers(need)
    }
  }

  // A folder's rule takes enough different files in that folder.
  claim every rule, _ in result {
    if rule.scope is :folder {
      rule.access.widens and observed.keys().count(need => rule.covers(need)) >= threshold
    }
  }

  needs = observed.keys()
  neighbors = needs.group_by(need => widest_rule(need))
  needs.group_by(need => {
    widest = widest_rule(need)
    if neighbors[widest].size >= threshold { widest } else { need.exact_rule() }
  })
}

fn widest_rule(need: Need) -> Rule {
  claim result.covers(need)

  if need.access.widens and names.folder_of(need.target) is some(folder) {
    Rule { access: need.access, target: folder, scope: :folder }
  } else {
    need.exact_rule()
  }
}
