// The checks that end each `add`: nothing was accepted that selects from a refused statement, or
// that an ALTER TABLE changes. They share no bookkeeping with dependencies, which decides what to
// accept.

// What became of a statement, in the file at this position. Names are given by their `name_key`.
// A table's sources are its parents.
pub data Outcome { file: Size, name: Text, sources: List<Text>, is_accepted: Bool }

// A name in a file stands for the statements that define it there or, if there are none, anywhere.
spec fn stands_for(name: Text, file: Size, definer: Outcome, outcomes: [Outcome]) -> Bool {
  definer.name == name
    and (definer.file == file
      or every other in outcomes { other.file != file or other.name != name })
}

pub spec fn rest_on_accepted(outcomes: [Outcome]) -> Bool {
  every query in outcomes {
    every source in query.sources {
      every definer in outcomes {
        if query.is_accepted and stands_for(source, query.file, definer, outcomes) {
          definer.is_accepted
        }
      }
    }
  }
}

pub fn check_outcomes(outcomes: [Outcome]) -> Bool {
  claim result == rest_on_accepted(outcomes)

  if outcomes.all(outcome => outcome.is_accepted) { return true }

  var defined_in = Set<(Size, Text)>(), refused_in = Set<(Size, Text)>(), refused = Set<Text>()
  for at, outcome in outcomes {
    invariant every place in defined_in {
      any done in outcomes { (done.file, done.name) == place }
    }

    invariant every place in refused_in {
      any done in outcomes { (done.file, done.name) == place and not done.is_accepted }
    }

    invariant every name in refused {
      any done in outcomes { done.name == name and not done.is_accepted }
    }

    invariant every done in outcomes[..at] {
      defined_in.has((done.file, done.name))
        and (done.is_accepted
          or (refused_in.has((done.file, done.name)) and refused.has(done.name)))
    }

    defined_in.add((outcome.file, outcome.name))
    if outcome.is_accepted { continue }
    refused_in.add((outcome.file, outcome.name))
    refused.add(outcome.name)
  }

  outcomes.all(
    query => not query.is_accepted or query.sources.all(source => {
      if defined_in.has((query.file, source)) {
        not refused_in.has((query.file, source))
      } else {
        not refused.has(source)
      }
    })
  )
}

// A name that an ALTER TABLE changes, by its `name_key`, in the file at this position.
pub data Changed { file: Size, name: Text }

// A changed name stands for nothing that was accepted. If it stands for nothing at all, it means
// what the catalog holds, and nothing that was accepted selects from it.
pub spec fn avoid_changes(outcomes: [Outcome], changes: [Changed]) -> Bool {
  every change in changes {
    every outcome in outcomes {
      if outcome.is_accepted {
        not stands_for(change.name, change.file, outcome, outcomes)
          and if outcome.sources.has(change.name) {
            any definer in outcomes { definer.name == change.name }
          }
      }
    }
  }
}

pub fn check_changes(outcomes: [Outcome], changes: [Changed]) -> Bool {
  claim result == avoid_changes(outcomes, changes)

  if changes.is_empty() { return true }

  defined_in = Set.of(outcomes.map(outcome => (outcome.file, outcome.name)))
  defined = Set.of(outcomes.map(outcome => outcome.name))
  changed_in = Set.of(changes.map(change => (change.file, change.name)))
  from_afar = changes.filter(change => not defined_in.has((change.file, change.name)))
  changed_everywhere = Set.of(from_afar.map(change => change.name))
  outcomes.all(
    outcome => not outcome.is_accepted
      or (not changed_in.has((outcome.file, outcome.name))
        and not changed_everywhere.has(outcome.name)
        and outcome.sources.all(
          source => defined.has(source) or not changed_everywhere.has(source)
        ))
  )
}

test "a change stands for its own file's statement, for all of the others, or for the catalog's" {
  accepted = Outcome { file: 0, name: "orders", sources: [], is_accepted: true }
  refused = Outcome { ..accepted, file: 1, is_accepted: false }
  heavy = Outcome { file: 0, name: "heavy", sources: ["orders"], is_accepted: true }
  change = Changed { file: 1, name: "orders" }
  expect check_changes([accepted, refused, heavy], [change])
  expect not check_changes([accepted, refused], [Changed { ..change, file: each(0, 2) }])
  expect not check_changes([heavy], [change])
}

test "a name stands for its own file's statement, or else for all of the others" {
  accepted = Outcome { file: 0, name: "query1", sources: [], is_accepted: true }
  refused = Outcome { ..accepted, file: 1, is_accepted: false }
  heavy = Outcome { file: 0, name: "heavy", sources: ["query1"], is_accepted: true }
  expect check_outcomes([accepted, refused, heavy])
  expect not check_outcomes([accepted, refused, Outcome { ..heavy, file: each(1, 2) }])
  expect check_outcomes([accepted, refused, Outcome { ..heavy, file: 1, is_accepted: false }])
}
