// Tries the package's promises on random trees, for every input.

import checkorder { Check, Condition, expected_cost, flatten, reorder }
import random
import ./samples { mean_cost, names, passes, random_checks, random_tree, run, untidy_tree }

fn add_effects(edit rng: random.Rng, edit checks: List<Check>) {
  for edit check in checks { check.has_side_effects = rng.below(7) == 0 }
}

fn has_effects(checks: [Check], name: Str) -> Bool {
  checks.any(check => check.name == name and check.has_side_effects)
}

test "the answer and the checks stay the same, and the costs are the trees' own" (seed: u64) {
  var rng = random.new(seed)
  var checks = random_checks(edit rng)
  add_effects(edit rng, edit checks)
  given = untidy_tree(edit rng)
  plan = reorder(given, checks)

  for input in 0..32 {
    expect run(plan.tree, input).answer == run(given, input).answer
  }

  expect plan.tree.names().sorted() == given.names().sorted()
  expect plan.cost_before == expected_cost(given, checks)
  expect plan.cost_after == expected_cost(plan.tree, checks)
  expect plan.saving() >= 0.0
}

// Returns the answer and the side effects, where each side effect scrambles what every check says.
fn run_with_effects(tree: Condition, checks: [Check], first_input: Int) -> (Bool, List<Text>) {
  var input = first_input, effects = List<Text>()
  answer = tree.evaluate(name => {
    if has_effects(checks, name) {
      effects.push(name)
      input = (input * 13 + name[0]) % 32
    }

    passes(input, name)
  })

  (answer, effects)
}

// Pairs each check with the number of side effects to its left.
fn stretches(tree: Condition, checks: [Check]) -> List<(Int, Text)> {
  var pairs = List<(Int, Text)>(), effect_count = 0
  for name in tree.names() {
    pairs.push((effect_count, name))
    if has_effects(checks, name) { effect_count += 1 }
  }

  pairs.sorted()
}

test "nothing crosses a side effect, and the same ones happen" (seed: u64) {
  var rng = random.new(seed)
  var checks = random_checks(edit rng)
  add_effects(edit rng, edit checks)
  given = untidy_tree(edit rng)
  reordered = reorder(given, checks).tree

  expect stretches(reordered, checks) == stretches(given, checks)
  for input in 0..32 {
    expect run_with_effects(reordered, checks, input) == run_with_effects(given, checks, input)
  }
}

fn every_order(parts: [Condition]) -> List<List<Condition>> {
  if parts.is_empty() { return [[]] }

  var orders = List<List<Condition>>()
  for first in every_arrangement(parts[0]) {
    for rest in every_order(parts[1..]) {
      for at in 0..=rest.size { orders.push(rest[..at] + [first] + rest[at..]) }
    }
  }

  orders
}

fn every_arrangement(tree: Condition) -> List<Condition> {
  match tree {
    :check(_) | :negated(_) => [tree]
    :all(parts) => every_order(parts).map(order => Condition.all(order))
    :any(parts) => every_order(parts).map(order => Condition.any(order))
  }
}

test "no order of the siblings is cheaper" (seed: u64) {
  var rng = random.new(seed)
  size = 2 + rng.below(4)
  checks = copy random_checks(edit rng)[..size]
  given = random_tree(edit rng, names[..size])

  cheapest = every_arrangement(flatten(given)).map(other => mean_cost(other, checks)).min()
  expect mean_cost(reorder(given, checks).tree, checks) == cheapest
}
