// Finds checks in the caller's list, and says what can be wrong with that list.

import ./checks { Check, Problem }

// Returns where each name is in the list, and refuses one that's there twice.
pub fn positions_in(checks: [Check]) -> Map<Text, Size> fails Problem {
  claim if succeeds {
    (every name, position in result { position < checks.size and checks[position].name == name })
      and every at, check in checks { result.get(check.name) == at }
  }

  claim if succeeds { describes_each(checks, []) }
  claim if fails problem {
    problem is :described_twice(_) and is_badly_described(problem, [], checks)
  }

  var positions = Map<Text, Size>()
  for at, check in checks {
    invariant every name, position in positions { position < at and checks[position].name == name }

    if positions.has(check.name) { fail :described_twice(check.name) }
    positions[check.name] = at
  }

  positions
}

// No name is described twice, and each of these has a cost and a pass rate that are possible.
pub spec fn describes_each(checks: [Check], names: [Text]) -> Bool {
  (every at, check in checks {
    every other in checks[..at] { other.name != check.name }
  })
    and every name in names {
      any check in checks { check.name == name and check.evidence.is_usable() }
    }
}

// The problem names a check that really is described wrongly.
pub spec fn is_badly_described(problem: Problem, names: [Text], checks: [Check]) -> Bool {
  match problem {
    :not_described(name) => names.has(name) and every check in checks { check.name != name }
    :described_twice(name) => any at, check in checks {
      check.name == name and any other in checks[..at] { other.name == name }
    }
    :bad_cost(name) | :bad_pass_rate(name) | :never_ran(name) => names.has(name)
      and any check in checks { check.name == name and not check.evidence.is_usable() }
    :unguarded(_) | :unguarded_by_any(_) | :cost_overflow | :no_samples | :not_in_tree(_) => false
  }
}
