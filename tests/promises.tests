// Tries the package's promises on random trees, for every input.

import checkorder { Condition, expected_cost, flatten, reorder }
import random
import ./samples { mean_cost, names, random_checks, random_tree, run, untidy_tree }

test "the answer and the checks stay the same, and the costs are the trees' own" (seed: u64) {
  var rng = random.new(seed)
  checks = random_checks(edit rng)
  given = untidy_tree(edit rng)
  plan = reorder(given, checks)

  for input in 0..32 {
    expect run(plan.tree, input).answer == run(given, input).answer
  }

  expect plan.tree.names().sorted() == given.names().sorted()
  expect plan.cost_before == expected_cost(given, checks)
  expect plan.cost_after == expected_cost(plan.tree, checks)
  expect plan.saving() >= 0.0
}

fn every_order(parts: [Condition]) -> List<List<Condition>> {
  if parts.is_empty() { return [[]] }

  var orders = List<List<Condition>>()
  for first in every_arrangement(parts[0]) {
    for rest in every_order(parts[1..]) {
      for at in 0..=rest.size { orders.push(rest[..at] + [first] + rest[at..]) }
    }
  }

  orders
}

fn every_arrangement(tree: Condition) -> List<Condition> {
  match tree {
    :check(_) | :negated(_) => [tree]
    :all(parts) => every_order(parts).map(order => Condition.all(order))
    :any(parts) => every_order(parts).map(order => Condition.any(order))
  }
}

test "no order of the siblings is cheaper" (seed: u64) {
  var rng = random.new(seed)
  size = 2 + rng.below(4)
  checks = copy random_checks(edit rng)[..size]
  given = random_tree(edit rng, names[..size])

  cheapest = every_arrangement(flatten(given)).map(other => mean_cost(other, checks)).min()
  expect mean_cost(reorder(given, checks).tree, checks) == cheapest
}
