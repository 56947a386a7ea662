// Random trees, and random estimates and notes for their checks.

import checkorder { Check, Condition, reorder }
import random

pub const names: List<Text> = ["a", "b", "c", "d", "e", "f", "g"]

// Returns a tree of any shape that has these checks, in this order.
pub fn random_tree(edit rng: random.Rng, leaves: [Text]) -> Condition {
  if rng.below(6) == 0 { return :negated(random_tree(edit rng, leaves)) }
  if leaves.size == 1 and rng.below(8) > 0 { return :check(leaves[0]) }

  var parts = List<Condition>(), start = 0
  while start < leaves.size {
    size = if rng.below(2) == 0 { 1 } else { 1 + rng.below(leaves.size - start) }
    parts.push(random_tree(edit rng, leaves[start..start + size]))
    start += size
  }

  if rng.below(2) == 0 { :all(parts) } else { :any(parts) }
}

// Returns a tree in which checks may be repeated, and groups may be empty.
pub fn untidy_tree(edit rng: random.Rng) -> Condition {
  var leaves = List<Text>()
  for _ in 0..1 + rng.below(9) { leaves.push(names[rng.below(5)]) }

  var tree = random_tree(edit rng, leaves)
  add_empty_groups(edit rng, edit tree)
  tree
}

fn add_empty_groups(edit rng: random.Rng, edit tree: Condition) {
  match edit tree {
    :check(_) => {}
    :negated(inner) => add_empty_groups(edit rng, edit inner)
    :all(parts) | :any(parts) => {
      for edit part in parts { add_empty_groups(edit rng, edit part) }
      if rng.below(12) == 0 {
        empty: Condition = if rng.below(2) == 0 { :all([]) } else { :any([]) }
        parts.insert(rng.below(parts.size + 1), empty)
      }
    }
  }
}

// Describes each of `names`. Ties, free checks and certain answers are all common, and the numbers
// are so short that floats hold a small tree's costs exactly.
pub fn random_checks(edit rng: random.Rng) -> List<Check> {
  var checks = List<Check>()
  for name in names {
    cost = if rng.below(2) == 0 { rng.below(4) } else { rng.below(100) }
    checks.push(Check.estimated(name, F64(cost), F64(rng.below(9)) / 8.0))
  }

  checks
}

pub data Filter { tree: Condition, checks: List<Check> }

// Returns a tree with repeats and empty groups, and notes of each kind that it keeps to.
pub fn random_filter(edit rng: random.Rng) -> Filter {
  parts = List.filled_by(1 + rng.below(2), _ => untidy_tree(edit rng))
  given: Condition = if rng.below(2) == 0 { :all(parts) } else { :any(parts) }
  var checks = names.map(name => Check.estimated(name, 1.0, 0.5))
  if rng.below(2) == 0 {
    for edit check in checks { check.has_side_effects = rng.below(5) == 0 }
  }

  for _ in 0..rng.below(16) {
    at = rng.below(5)
    guards = List.filled_by(1 + rng.below(3), _ => names[rng.below(6)])
    var noted = copy checks
    if guards is [guard] {
      noted[at].guards.push(guard)
    } else {
      noted[at].guard_lists.push(guards)
    }

    _ = reorder(given, noted) catch :unguarded(_) | :unguarded_by_any(_) { continue }
    checks = noted
  }

  Filter { tree: given, checks }
}
