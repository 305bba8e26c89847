// Carries the drafter's claims about needs over to the recorder's history of calls.
part of recorder

proof fn draft_is_justified(recorder: Recorder, threshold: Threshold, rules: [Rule]) {
  spec observed = Set.of(recorder.observed.keys())
  spec drafted = draft.draft(observed, recorder.started, recorder.renames, threshold)

  require Set.of(recorder.observed.keys()) returns _
  require draft.draft(observed, recorder.started, recorder.renames, threshold) returns _
  require every rule in rules { drafted.has(rule) }
  require every rule, _ in drafted { rules.has(rule) }

  claim recorder.justifies(rules, threshold)

  history = recorder.history
  prove every need in observed {
    any use in history { use.need == need }
  }

  prove every use in history { observed.has(use.need) }
  prove allows_all(rules, history)
  prove every rule in rules {
    any use in history { rule.covers(use.need) }
  } by {
    prove observed.has(drafted[rule][0]) and rule.covers(drafted[rule][0])
  }

  prove every rule in rules {
    if rule.scope is :folder { has_enough_files(rule, history, threshold) }
  } by {
    covered = observed.keys().filter(need => rule.covers(need))
    prove draft.count_files(covered, recorder.renames) >= threshold
    prove every need in covered {
      every file in recorder.renames.files_behind(need) {
        history.has(Use { need, file, counts: true })
      }
    }
  }
}
