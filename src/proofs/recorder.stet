// Carries the drafter's claims about needs over to the recorder's history of calls.
part of recorder

proof fn draft_is_justified(recorder: Recorder, widening: Widening, rules: [Rule]) {
  spec observed = recorder.observed
  spec drafted = draft.draft(observed, recorder.started, widening)

  require draft.draft(observed, recorder.started, widening) returns _
  require every rule in rules { drafted.has(rule) }
  require every rule, _ in drafted { rules.has(rule) }

  claim recorder.justifies(rules, widening)

  history = recorder.history
  threshold = widening.folder_at
  prove every need, _ in observed {
    any use in history { use.need == need }
  }

  prove every use in history { observed.has(use.need) }
  prove allows_all(rules, history)
  prove every rule in rules {
    any use in history { rule.covers(use.need) }
  } by {
    prove observed.has(drafted[rule][0]) and rule.covers(drafted[rule][0])
  }

  prove every rule in rules {
    if rule.scope is :folder {
      has_enough_files(rule, history, threshold) and has_enough_paths(rule, history, threshold)
    }
  } by {
    covered = observed.keys().filter(need => rule.covers(need))

    if rule.scope is :folder { counts_are_uses(rule, covered, observed, history, threshold) }
  }

  prove every rule in rules {
    if rule.scope is :tree and widening.tree_at is some(count) {
      has_enough_subfolders(rule, history, count)
        and has_enough_files(rule, history, max(count, threshold))
        and has_enough_paths(rule, history, threshold)
    }
  } by {
    if rule.scope is :tree and widening.tree_at is some(count) {
      tree_counts_are_uses(rule, observed.keys(), observed, history, count, threshold)
    }
  }

  prove protects_inputs(rules, history, recorder.started, widening)
  prove protects_private_paths(rules, history, widening)
}

// The paths and files that the drafter counted for a folder are all in the history.
proof fn counts_are_uses(
  rule: Rule,
  covered: [Need],
  observed: Observations,
  history: [Use],
  threshold: Int,
) {
  require observations.count_paths(covered, observed) >= threshold
  require observations.count_files(covered, observed) >= threshold
  require every need in covered { rule.covers(need) }
  require every need in covered {
    every file in observations.counted_files(need, observed) {
      history.has(Use { need, first_path: file, counts: true })
    }
  }

  claim has_enough_files(rule, history, threshold)
  claim has_enough_paths(rule, history, threshold)

  prove every need in covered {
    observations.counted_files(need, observed).is_empty()
      or any use in history { use.counts and use.need == need }
  } by {
    if observations.counted_files(need, observed).first() is some(file) {
      prove history.has(Use { need, first_path: file, counts: true })
    }
  }
}

// So are the subfolders, paths and files that it counted for a tree.
proof fn tree_counts_are_uses(
  tree: Rule,
  needs: [Need],
  observed: Observations,
  history: [Use],
  tree_at: Int,
  folder_at: Int,
) {
  require whole_trees.has_enough_uses(tree, needs, observed, tree_at, folder_at)
  require every need in needs {
    every file: List<u8> {
      if observations.is_counted(file, need, observed) {
        history.has(Use { need, first_path: file, counts: true })
      }
    }
  }

  claim has_enough_subfolders(tree, history, tree_at)
  claim has_enough_files(tree, history, max(tree_at, folder_at))
  claim has_enough_paths(tree, history, folder_at)
}
