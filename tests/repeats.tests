// On one input, a check gives the same answer each time that it appears.

import checkorder { Check, Condition, expected_cost, flatten, reorder }
import random
import ./notation { tree }
import ./samples { guards_seen, mean_cost, names, random_checks, untidy_tree }

test "a check stays behind a repeat that passes on its guard's answer" {
  checks = [
    Check.estimated("empty", 1.0, 0.5),
    Check.estimated("urgent", 20.0, 0.5),
    Check.estimated("parse", 2.0, 0.5).guarded_by("empty"),
    Check.estimated("vip", 1.0, 0.5),
  ]

  plan = reorder(tree("(empty and urgent) or (urgent and parse) or vip"), checks)
  expect "{plan.tree}" == "vip or (empty and urgent) or (urgent and parse)"
}

// Cost alone would put `a` and `b` first, and `slow` last.
const guarded: List<Check> = [
  Check.estimated("g", 1.0, 0.5),
  Check.estimated("h", 2.0, 0.5),
  Check.estimated("a", 0.5, 0.5).guarded_by("g"),
  Check.estimated("b", 0.25, 0.5).guarded_by("h"),
  Check.estimated("slow", 50.0, 0.5),
  Check.estimated("slower", 90.0, 0.5),
]

fn reordered(text: Str) -> Text { "{reorder(tree(text), guarded).tree}" }

test "a guard's answer can be passed on through several repeats" {
  text = "(g or slow) and (not slow or slower) and not slower and a"
  expect reordered(text).ends_with("and a")
}

test "a check that repeats rule out stays ruled out" {
  expect reordered("slow and not slow and g and a") == "g and slow and not slow and a"
}

test "a repeat that rules nothing out holds nothing back" {
  expect reordered("slow and g and a and (slow or h)") == "g and a and slow and (h or slow)"
  expect reordered("g and ((slow and a) or (slow and h))") == "g and ((a and slow) or (h and slow))"
  expect reordered("g and slow and g and a and h and slower and h and b")
    == "g and a and g and h and b and h and slow and slower"
}

test "on any input, a check only runs on answers from its guards that it ran on before" (
  seed: u64,
) {
  var rng = random.new(seed)
  for _ in 0..50 {
    parts = List.filled_by(1 + rng.below(3), _ => untidy_tree(edit rng))
    given: Condition = if rng.below(2) == 0 { :all(parts) } else { :any(parts) }
    var checks = random_checks(edit rng)
    checks[rng.below(names.size)].has_side_effects = rng.below(4) == 0
    for _ in 0..8 {
      at = rng.below(5)
      checks[at].guards.push(names[rng.below(5)])
      _ = reorder(given, checks) catch :unguarded(_) { _ = checks[at].guards.pop() }
    }

    reordered = reorder(given, checks).tree
    for check in checks.filter(check => not check.guards.is_empty()) {
      expect guards_seen(given, check).has_all(guards_seen(reordered, check))
    }
  }
}

test "a repeat that looks cheap isn't moved up to where it decides nothing" {
  checks = [Check.estimated("a", 40.0, 0.5), Check.estimated("x", 60.0, 0.5)]
  plan = reorder(tree("a or x or a"), checks)
  expect plan.tree == tree("a or x or a")
  expect plan.cost_before == 80.0 and plan.cost_after == 80.0
  expect expected_cost(tree("a or a or x"), checks) == 90.0
}

test "a swap that would only be cheaper if a repeat were a fresh draw isn't made" {
  checks = [
    Check.estimated("e", 50.0, 0.3),
    Check.estimated("g", 10.0, 0.85),
    Check.estimated("h", 2.0, 0.4),
  ]

  given = tree("(h and not g) or (e and g)")
  plan = reorder(given, checks)
  expect plan.tree == given and plan.saving() == 0.0
  expect (plan.cost_before - 55.82).abs() < 1e-12
  expect (expected_cost(tree("(h and not g) or (g and e)"), checks) - 57.9).abs() < 1e-12
}

test "however checks repeat, the costs are the means over inputs, and a new order is cheaper" (
  seed: u64,
) {
  var rng = random.new(seed)
  for _ in 0..20 {
    given = untidy_tree(edit rng)
    var checks = copy random_checks(edit rng)[..5]
    for edit check in checks { check.has_side_effects = rng.below(7) == 0 }

    plan = reorder(given, checks)
    expect expected_cost(given, checks) == mean_cost(given, checks)
    expect plan.cost_before == mean_cost(given, checks)
    expect plan.cost_after == mean_cost(plan.tree, checks)
    expect plan.cost_after < plan.cost_before or plan.tree == flatten(given)
  }
}
