// On one input, a check gives the same answer each time that it appears.

import checkorder { Check, Condition, reorder }
import random
import ./notation { tree }
import ./samples { guards_seen, names, random_checks, untidy_tree }

test "a check stays behind a repeat that passes on its guard's answer" {
  checks = [
    Check.estimated("empty", 1.0, 0.5),
    Check.estimated("urgent", 20.0, 0.5),
    Check.estimated("parse", 2.0, 0.5).guarded_by("empty"),
    Check.estimated("vip", 1.0, 0.5),
  ]

  plan = reorder(tree("(empty and urgent) or (urgent and parse) or vip"), checks)
  expect "{plan.tree}" == "vip or (empty and urgent) or (urgent and parse)"
}

test "on any input, a check only runs on answers from its guards that it ran on before" (
  seed: u64,
) {
  var rng = random.new(seed)
  for _ in 0..50 {
    parts = List.filled_by(1 + rng.below(3), _ => untidy_tree(edit rng))
    given: Condition = if rng.below(2) == 0 { :all(parts) } else { :any(parts) }
    var checks = random_checks(edit rng)
    checks[rng.below(names.size)].has_side_effects = rng.below(4) == 0
    for _ in 0..8 {
      at = rng.below(5)
      checks[at].guards.push(names[rng.below(5)])
      _ = reorder(given, checks) catch :unguarded(_) { _ = checks[at].guards.pop() }
    }

    reordered = reorder(given, checks).tree
    for check in checks.filter(check => not check.guards.is_empty()) {
      expect guards_seen(given, check).has_all(guards_seen(reordered, check))
    }
  }
}
