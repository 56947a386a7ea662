// Tries the package's promises on random trees, for every input.

import checkorder { Check, Condition, expected_cost, flatten, reorder }
import random
import ./helpers/models { is_marked, mean_cost, passes, run }
import ./helpers/random_trees { names, random_checks, random_tree, untidy_tree }

fn add_effects(edit rng: random.Rng, edit checks: List<Check>) {
  for edit check in checks { check.has_side_effects = rng.below(7) == 0 }
}

test "the answer and the checks stay the same, and the costs are the trees' own" (seed: u64) {
  var rng = random.new(seed)
  var checks = random_checks(edit rng)
  add_effects(edit rng, edit checks)
  given = untidy_tree(edit rng)
  plan = reorder(given, checks)

  for input in 0..32 {
    expect run(plan.tree, input).answer == run(given, input).answer
  }

  expect plan.tree.names().sorted() == given.names().sorted()
  expect plan.cost_before == expected_cost(given, checks)
  expect plan.cost_after == expected_cost(plan.tree, checks)
  expect plan.saving() >= 0.0
}

test "estimates at the edges of a float's range still give honest costs" (seed: u64) {
  costs = [0.0, 5e-324, 1e-300, 0.1, 1.0, 1.0 + F64.epsilon(), 1e18, 1e300]
  rates = [0.0, 5e-324, 1e-200, 1e-17, 0.1, 0.7, 1.0 - F64.epsilon(), 1.0]
  var rng = random.new(seed), checks = List<Check>()
  for name in names {
    checks.push(Check.estimated(name, costs[rng.below(8)], rates[rng.below(8)]))
  }

  given = random_tree(edit rng, names)
  add_guards(edit rng, edit checks, given)
  plan = reorder(given, checks)
  expect plan.cost_after == expected_cost(plan.tree, checks)
  expect 0.0 <= plan.cost_after <= expected_cost(given, checks)
}

// Returns the answer and the side effects, where each side effect scrambles what every check says.
fn run_with_effects(tree: Condition, checks: [Check], first_input: Int) -> (Bool, List<Text>) {
  var input = first_input, effects = List<Text>()
  answer = tree.evaluate(name => {
    if is_marked(name, checks) {
      effects.push(name)
      input = (input * 13 + name[0]) % 32
    }

    passes(input, name)
  })

  (answer, effects)
}

// Pairs each check with the number of side effects to its left.
fn stretches(tree: Condition, checks: [Check]) -> List<(Int, Text)> {
  var pairs = List<(Int, Text)>(), effect_count = 0
  for name in tree.names() {
    pairs.push((effect_count, name))
    if is_marked(name, checks) { effect_count += 1 }
  }

  pairs.sorted()
}

fn keeps_effects(tree: Condition, given: Condition, checks: [Check]) -> Bool {
  for input in 0..32 {
    if run_with_effects(tree, checks, input) != run_with_effects(given, checks, input) {
      return false
    }
  }

  stretches(tree, checks) == stretches(given, checks)
}

test "nothing crosses a side effect, and the same ones happen" (seed: u64) {
  var rng = random.new(seed)
  var checks = random_checks(edit rng)
  add_effects(edit rng, edit checks)
  given = untidy_tree(edit rng)
  expect keeps_effects(reorder(given, checks).tree, given, checks)
}

fn every_order(parts: [Condition]) -> List<List<Condition>> {
  if parts.is_empty() { return [[]] }

  var orders = List<List<Condition>>()
  for first in every_arrangement(parts[0]) {
    for rest in every_order(parts[1..]) {
      for at in 0..=rest.size { orders.push(rest[..at] + [first] + rest[at..]) }
    }
  }

  orders
}

fn every_arrangement(tree: Condition) -> List<Condition> {
  match tree {
    :check(_) | :negated(_) => [tree]
    :all(parts) => every_order(parts).map(order => Condition.all(order))
    :any(parts) => every_order(parts).map(order => Condition.any(order))
  }
}

fn is_always_guarded(tree: Condition, checks: [Check]) -> Bool {
  for input in 0..1 << checks.size {
    ran = run(tree, input).ran
    for check in checks {
      at = ran.find(check.name) else continue
      if not check.guards.all(guard => ran[..at].has(guard)) { return false }
    }
  }

  true
}

// Adds some of the guards that the tree already keeps to.
fn add_guards(edit rng: random.Rng, edit checks: List<Check>, tree: Condition) {
  for _ in 0..rng.below(12) {
    at = rng.below(checks.size)
    checks[at].guards.push(names[rng.below(checks.size)])
    if not is_always_guarded(tree, checks) { _ = checks[at].guards.pop() }
  }
}

test "no order of the siblings that keeps the rules is cheaper" (seed: u64) {
  var rng = random.new(seed)
  size = 2 + rng.below(4)
  given = random_tree(edit rng, names[..size])
  var checks = copy random_checks(edit rng)[..size]
  add_effects(edit rng, edit checks)
  add_guards(edit rng, edit checks, given)

  allowed = every_arrangement(flatten(given)).filter(other => {
    is_always_guarded(other, checks) and keeps_effects(other, given, checks)
  })

  reordered = reorder(given, checks).tree
  expect allowed.has(reordered)
  expect mean_cost(reordered, checks) == allowed.map(other => mean_cost(other, checks)).min()
}

// Returns the answers that "a" can have given when another check is reached.
fn answers_of_a(tree: Condition, reached: Str) -> Set<Bool> {
  var answers = Set<Bool>()
  for input in 0..128 {
    if run(tree, input).ran.has(reached) { answers.add(passes(input, "a")) }
  }

  answers
}

test "a repeated guard still keeps the same answers away from its checks" (seed: u64) {
  var rng = random.new(seed), leaves = copy names[..2 + rng.below(5)]
  for _ in 0..rng.below(4) { leaves.insert(rng.below(leaves.size), "a") }

  given = random_tree(edit rng, leaves)
  var checks = random_checks(edit rng)
  for edit check in checks[1..] {
    if rng.below(2) == 0 { check.guards = ["a"] }
  }

  reordered = reorder(given, checks).tree catch :unguarded(_) { return }
  expect is_always_guarded(reordered, checks)
  for check in checks {
    // A check that could never be reached has no answers to compare.
    before = answers_of_a(given, check.name)
    if check.guards.is_empty() or before.is_empty() { continue }
    expect before.has_all(answers_of_a(reordered, check.name))
  }
}

test "guards run first in any tree that's accepted" (seed: u64) {
  var rng = random.new(seed)
  given = untidy_tree(edit rng)
  var checks = copy random_checks(edit rng)[..5]
  add_effects(edit rng, edit checks)
  add_guards(edit rng, edit checks, given)

  // A guard that only runs first because of how a repeated check agrees with itself is refused.
  plan = reorder(given, checks) catch :unguarded(_) { return }
  expect is_always_guarded(plan.tree, checks)
}

test "describing checks that the tree doesn't use changes nothing" (seed: u64) {
  var rng = random.new(seed)
  for _ in 0..20 {
    // Each branch begins with the one guard, so the tree is accepted and its guard is repeated.
    var branches = List<Condition>(), checks = random_checks(edit rng)
    for _ in 0..2 + rng.below(3) {
      leaves = List.filled_by(1 + rng.below(2), _ => names[1 + rng.below(4)])
      branches.push(:all([:check("a"), random_tree(edit rng, leaves)]))
    }

    for edit check in checks[1..] {
      if rng.below(2) == 0 { check.guards = ["a"] }
    }

    given: Condition = :any(branches)
    used = checks.filter(check => given.names().has(check.name))
    for edit check in checks {
      if given.names().has(check.name) { continue }
      check.guards = names.filter(_ => rng.below(2) == 0)
      check.has_side_effects = rng.below(2) == 0
    }

    expect reorder(given, checks) == reorder(given, used)
  }
}

// Returns each tree that can be made by swapping two neighbors in one group.
fn every_swap(tree: Condition) -> List<Condition> {
  var trees = List<Condition>()
  if tree is :all(parts) | :any(parts) {
    var groups = List<List<Condition>>()
    for at, part in parts {
      for other in every_swap(part) { groups.push(parts[..at] + [other] + parts[at + 1..]) }
      if at > 0 {
        groups.push(parts[..at - 1] + [part, parts[at - 1]] + parts[at + 1..])
      }
    }

    for group in groups {
      trees.push(if tree is :all(_) { :all(group) } else { :any(group) })
    }
  }

  trees
}

// Trying every order only reaches five checks.
test "in a tree of dozens of checks, no swap of neighbors that keeps the guards is cheaper" (
  seed: u64,
) {
  var rng = random.new(seed)
  leaves = List.filled_by(20 + rng.below(30), at => "c{at}")
  given = random_tree(edit rng, leaves)
  var checks = List<Check>()
  for name in leaves {
    checks.push(Check.estimated(name, 1.0 + 99.0 * rng.float(), 0.05 + 0.9 * rng.float()))
  }

  // One guard for each check at most, so that there's no large tangle to guess at.
  for at in 1..checks.size by 3 {
    checks[at].guards = [leaves[rng.below(at)]]
    _ = reorder(given, checks) catch :unguarded(_) { checks[at].guards = [] }
  }

  plan = reorder(given, checks)
  for other in every_swap(plan.tree) {
    swapped = reorder(other, checks) catch :unguarded(_) { continue }

    // Each group may pass up a billionth of its cost.
    expect swapped.cost_before >= plan.cost_after * (1.0 - 1e-9 * F64(leaves.size))
  }
}
