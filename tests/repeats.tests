// On one input, a check gives the same answer each time that it appears.

import checkorder { Check, Condition, Plan, expected_cost, flatten, reorder }
import random
import ./helpers/models { guards_seen, mean_cost }
import ./helpers/notation { tree }
import ./helpers/random_trees { names, random_checks, untidy_tree }

test "a check stays behind a repeat that passes on its guard's answer" {
  checks = [
    Check.estimated("empty", 1.0, 0.5),
    Check.estimated("urgent", 20.0, 0.5),
    Check.estimated("parse", 2.0, 0.5).guarded_by("empty"),
    Check.estimated("vip", 1.0, 0.5),
  ]

  plan = reorder(tree("(empty and urgent) or (urgent and parse) or vip"), checks)
  expect "{plan.tree}" == "vip or (empty and urgent) or (urgent and parse)"
  expect plan.cost_before == 27.125 and plan.cost_after == 14.25 and plan.is_exact
}

// Cost alone would put `a` and `b` first, and `slow` last.
const guarded: List<Check> = [
  Check.estimated("g", 1.0, 0.5),
  Check.estimated("h", 2.0, 0.5),
  Check.estimated("a", 0.5, 0.5).guarded_by("g"),
  Check.estimated("b", 0.25, 0.5).guarded_by("h"),
  Check.estimated("slow", 50.0, 0.5),
  Check.estimated("slower", 90.0, 0.5),
]

fn reordered(text: Str) -> Text { "{reorder(tree(text), guarded).tree}" }

test "a guard's answer can be passed on through several repeats" {
  text = "(g or slow) and (not slow or slower) and not slower and a"
  expect reordered(text).ends_with("and a")
}

test "a check that repeats rule out stays ruled out" {
  expect reordered("slow and not slow and g and a") == "g and slow and not slow and a"
}

test "a repeat that rules nothing out holds nothing back" {
  expect reordered("slow and g and a and (slow or h)") == "g and a and slow and (h or slow)"
  expect reordered("g and ((slow and a) or (slow and h))") == "g and ((a and slow) or (h and slow))"
  expect reordered("g and slow and g and a and h and slower and h and b")
    == "g and a and g and h and b and h and slow and slower"
}

test "on any input, a check only runs on answers from its guards that it ran on before" (
  seed: u64,
) {
  var rng = random.new(seed)
  for _ in 0..50 {
    parts = List.filled_by(1 + rng.below(3), _ => untidy_tree(edit rng))
    given: Condition = if rng.below(2) == 0 { :all(parts) } else { :any(parts) }
    var checks = random_checks(edit rng)
    checks[rng.below(names.size)].has_side_effects = rng.below(4) == 0
    for _ in 0..8 {
      at = rng.below(5)
      checks[at].guards.push(names[rng.below(5)])
      _ = reorder(given, checks) catch :unguarded(_) { _ = checks[at].guards.pop() }
    }

    reordered = reorder(given, checks).tree
    for check in checks.filter(check => not check.guards.is_empty()) {
      expect guards_seen(given, check).has_all(guards_seen(reordered, check))
    }
  }
}

test "a repeat that looks cheap isn't moved up to where it decides nothing" {
  checks = [Check.estimated("a", 40.0, 0.5), Check.estimated("x", 60.0, 0.5)]
  plan = reorder(tree("a or x or a"), checks)
  expect plan.tree == tree("a or x or a")
  expect plan.cost_before == 80.0 and plan.cost_after == 80.0
  expect expected_cost(tree("a or a or x"), checks) == 90.0
}

test "a swap that would only be cheaper if a repeat were a fresh draw isn't made" {
  checks = [
    Check.estimated("e", 50.0, 0.3),
    Check.estimated("g", 10.0, 0.85),
    Check.estimated("h", 2.0, 0.4),
  ]

  given = tree("(h and not g) or (e and g)")
  plan = reorder(given, checks)
  expect plan.tree == given and plan.saving() == 0.0
  expect (plan.cost_before - 55.82).abs() < 1e-12
  expect (expected_cost(tree("(h and not g) or (g and e)"), checks) - 57.9).abs() < 1e-12
}

test "branches that repeat a guard still change places" {
  checks = [
    Check.estimated("g", 10.0, 0.5),
    Check.estimated("a", 100.0, 0.5).guarded_by("g"),
    Check.estimated("b", 4.0, 0.5).guarded_by("g"),
  ]

  plan = reorder(tree("(g and a) or (g and b)"), checks)
  expect plan.tree == tree("(g and b) or (g and a)")
  expect plan.cost_before == 68.5 and plan.cost_after == 44.5 and plan.is_exact
}

// Plans `c1 and c1 and c2 and c2`, and so on.
fn plan_for_pairs(count: Size, is_last_marked: Bool = false) -> Plan {
  var checks = List.filled_by(count, at => Check.estimated("c{at + 1}", 1.0, 0.5))
  checks[count - 1].has_side_effects = is_last_marked
  given = tree(checks.map(check => "{check.name} and {check.name}").join(" and "))
  plan = reorder(given, checks)
  expect expected_cost(given, checks) == plan.cost_before
  plan
}

test "costs are exact for up to twelve repeated checks, not counting those with side effects" {
  twelve = plan_for_pairs(12)
  expect twelve.cost_before == 2.999267578125 and twelve.is_exact

  thirteen = plan_for_pairs(13)
  expect thirteen.cost_before == 2.0 - F64(0.5).powi(25) and not thirteen.is_exact

  marked = plan_for_pairs(13, is_last_marked: true)
  expect marked.cost_before == 2.999267578125 + 1.5 / 4096.0 and marked.is_exact
}

test "a check with side effects is a fresh draw, and others agree across it" {
  checks = [Check.estimated("r", 8.0, 0.5).with_side_effects(), Check.estimated("x", 4.0, 0.5)]
  plan = reorder(tree("r or r or x"), checks)
  expect plan.cost_before == 13.0 and plan.is_exact
  expect expected_cost(tree("x or r or x or r"), checks) == 11.0
}

test "an order that only rounding favors isn't chosen" (seed: u64) {
  // Once `a` and `b` have passed, their repeats cost the same in either order.
  given = tree("a and log and b and log and {each("a and b", "b and a")} and log")
  var rng = random.new(seed)
  for _ in 0..50 {
    var checks = ["a", "b", "log"].map(name => Check.estimated(name, rng.float(), rng.float()))
    checks[2].has_side_effects = true
    expect reorder(given, checks).tree == given
  }
}

test "however checks repeat, the costs are the means over inputs, and a new order is cheaper" (
  seed: u64,
) {
  var rng = random.new(seed)
  for _ in 0..20 {
    given = untidy_tree(edit rng)
    var checks = copy random_checks(edit rng)[..5]
    for edit check in checks { check.has_side_effects = rng.below(7) == 0 }

    plan = reorder(given, checks)
    expect plan.is_exact
    expect expected_cost(given, checks) == mean_cost(given, checks)
    expect plan.cost_before == mean_cost(given, checks)
    expect plan.cost_after == mean_cost(plan.tree, checks)
    expect plan.cost_after < plan.cost_before or plan.tree == flatten(given)
  }
}
