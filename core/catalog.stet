// The checks that one tree uses, by name.

import ./checks { Check, Estimate, Problem }
import ./condition { Condition }

pub type Catalog { estimates: Map<Text, Estimate>, pub readonly effects: Set<Text> }

// A check that the tree doesn't use may have no runs yet, so its evidence isn't looked at.
pub fn Catalog.new(tree: Condition, checks: [Check]) -> Catalog fails Problem {
  var positions = Map<Text, Size>()
  for at, check in checks {
    if positions.has(check.name) { fail :described_twice(check.name) }
    positions[check.name] = at
  }

  var catalog = Catalog { estimates: Map(), effects: Set() }
  for name in tree.names() {
    at = positions.get(name) else fail :not_described(name)
    catalog.estimates[name] = checks[at].estimate()
    if checks[at].has_side_effects { catalog.effects.add(name) }
  }

  catalog
}

pub fn Catalog.estimate(self, name: Str) -> Estimate {
  @estimates.get(name) else panic("a catalog has every check of its tree")
}
