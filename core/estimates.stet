// What the caller's evidence says of the checks that one tree uses.

import ./checks { Check, Estimate, Problem, estimate_for }
import ./listing { describes_each, is_badly_described, positions_in }
import ./usage { Usage }

// `agreeing` has the checks that are repeated and have no side effects. They're in the order of the
// caller's list, so that a cost is rounded in the same way whichever order of the tree it's for.
pub type Estimates { pub readonly by_name: Map<Text, Estimate>, pub readonly agreeing: List<Text> }

// A check that the tree doesn't use may have no runs yet, so its evidence isn't looked at.
pub fn Estimates.new(usage: Usage, checks: [Check]) -> Estimates fails Problem {
  claim if succeeds {
    result.come_from(checks) and describes_each(checks, usage.names)
  }

  claim if succeeds { result.agreeing == agreeing_among(usage.names, checks) }
  claim if fails problem { is_badly_described(problem, usage.names, checks) }

  positions = positions_in(checks)
  var by_name = Map<Text, Estimate>()
  for name in usage.used {
    invariant every done, estimate in by_name { identical(estimate, estimate_for(done, checks)) }
    invariant every done in usage.used {
      _rest.has(done) or any check in checks { check.name == done and check.evidence.is_usable() }
    }

    position = positions.get(name) else fail :not_described(name)
    by_name[name] = checks[position].estimate()
  }

  agreeing = checks
    .filter(check => usage.repeated.has(check.name) and not check.has_side_effects)
    .map(check => check.name)
  Estimates { by_name, agreeing }
}

pub fn Estimates.of(self, name: Str) -> Estimate {
  @by_name.get(name) else panic("every check of the tree has an estimate")
}

pub spec fn Estimates.come_from(self, checks: [Check]) -> Bool {
  every name, estimate in @by_name { identical(estimate, estimate_for(name, checks)) }
}

pub spec fn agreeing_among(names: [Text], checks: [Check]) -> [Text] {
  checks
    .filter(check => names.count_of(check.name) > 1 and not check.has_side_effects)
    .map(check => check.name)
}

pub proof fn the_same_checks_agree(moved: [Text], given: [Text], checks: [Check]) {
  require is_permutation(moved, given)
  claim agreeing_among(moved, checks) == agreeing_among(given, checks)
}
