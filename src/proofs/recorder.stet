// Carries the drafter's claims about needs over to the recorder's history of calls.
part of recorder

proof fn draft_is_justified(recorder: Recorder, widening: Widening, rules: [Rule]) {
  spec observed = recorder.observed
  spec drafted = draft.draft(observed, recorder.started, widening)

  require draft.draft(observed, recorder.started, widening) returns _
  require every rule in rules { drafted.has(rule) }
  require every rule, _ in drafted { rules.has(rule) }

  claim recorder.justifies(rules, widening)

  history = recorder.history
  threshold = widening.folder_at
  prove every need, _ in observed {
    any use in history { use.need == need }
  }

  prove every use in history { observed.has(use.need) }
  prove allows_all(rules, history)
  prove every rule in rules {
    any use in history { rule.covers(use.need) }
  } by {
    prove observed.has(drafted[rule][0]) and rule.covers(drafted[rule][0])
  }

  prove every rule in rules {
    if rule.scope is :folder {
      has_enough_files(rule, history, threshold) and has_enough_paths(rule, history, threshold)
    }
  } by {
    counts_are_uses(rule, observed, history, threshold)
  }

  prove every rule in rules {
    if rule.scope is :tree and widening.tree_at is some(count) {
      has_enough_subfolders(rule, history, count)
        and has_enough_files(rule, history, max(count, threshold))
        and has_enough_paths(rule, history, threshold)
    }
  } by {
    if widening.tree_at is some(count) {
      subfolders_are_uses(rule, observed, history, count)
      counts_are_uses(rule, observed, history, max(count, threshold))
      counts_are_uses(rule, observed, history, threshold)
    }
  }

  prove protects_inputs(rules, history, recorder.started, widening)
  prove protects_private_paths(rules, history, widening)
}

// The paths and files that the drafter counted for a rule are all in the history.
proof fn counts_are_uses(rule: Rule, observed: Observations, history: [Use], count: Int) {
  require sums_up(history, observed)
  claim if observations.has_files(rule, observed, count) { has_enough_files(rule, history, count) }
  claim if observations.has_paths(rule, observed, count) { has_enough_paths(rule, history, count) }

  prove every need: Need {
    every file: List<u8> {
      if observations.is_counted(file, need, observed) {
        history.has(Use { need, first_path: file, counts: true })
      }
    }
  }
}

// The subfolders that it counted for a tree are in the history too.
proof fn subfolders_are_uses(tree: Rule, observed: Observations, history: [Use], count: Int) {
  require sums_up(history, observed)
  claim if whole_trees.has_subfolders(tree, observed, count) {
    has_enough_subfolders(tree, history, count)
  }

  prove every need, seen in observed {
    if seen.has_counted_file() {
      any use in history { use.counts and use.need == need }
    }
  } by {
    file = seen.renamed_files.keys().first() else need.target
    prove if seen.has_counted_file() { history.has(Use { need, first_path: file, counts: true }) }
  }
}
