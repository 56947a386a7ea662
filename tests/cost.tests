import checkorder { Check, Counts, Problem, expected_cost, flatten }
import random
import ./helpers/models { mean_cost }
import ./helpers/notation { tree }
import ./helpers/random_trees { names, random_checks, random_tree }

fn cost_of(text: Str) -> F64 {
  expected_cost(tree(text), [Check.estimated("a", 2.0, 0.25), Check.estimated("b", 8.0, 0.5)])
}

expect cost_of("a and b") == 4.0
expect cost_of("a or b") == 8.0
expect cost_of("not a and b") == 8.0
expect cost_of("false and b") == 0.0

// Each appearance is paid for, and they all agree.
expect cost_of("a and a and b") == 4.5

test "the expected cost is the mean over all inputs" (seed: u64) {
  var rng = random.new(seed)
  checks = random_checks(edit rng)
  given = random_tree(edit rng, names[..1 + rng.below(names.size)])
  expect expected_cost(given, checks) == mean_cost(given, checks)
  expect expected_cost(flatten(given), checks) == mean_cost(given, checks)
}

test "recorded counts give the mean cost and the pass rate" {
  var counts = Counts {}
  for run in 0..4 { counts.record(passed: run == 0, cost: F64(run)) }
  expect counts == Counts { runs: 4, passes: 1, total_cost: 6.0 }

  checks = [Check.recorded("a", counts), Check.estimated("b", 8.0, 0.5)]
  expect expected_cost(tree("a and b"), checks) == 3.5
}

test "a check has to be described exactly once" {
  a = Check.estimated("a", 1.0, 0.5)
  expect expected_cost(tree("a and not b"), [a]) fails :not_described("b")
  expect expected_cost(tree("a"), [a, a]) fails :described_twice("a")
}

test "an impossible cost is refused" {
  cost = each(-0.5, F64.infinity(), 0.0 / 0.0)
  check = each(
    Check.estimated("a", cost, 0.5),
    Check.recorded("a", Counts { runs: 2, passes: 1, total_cost: cost }),
  )

  expect expected_cost(tree("a"), [check]) fails :bad_cost("a")
}

test "an impossible pass rate is refused" {
  check = each(
    Check.estimated("a", 1.0, -0.01),
    Check.estimated("a", 1.0, 1.01),
    Check.estimated("a", 1.0, 0.0 / 0.0),
    Check.recorded("a", Counts { runs: 2, passes: 3 }),
    Check.recorded("a", Counts { runs: 2, passes: -1 }),
    Check.recorded("a", Counts { runs: -2, passes: -1 }),
    Check.recorded("a", Counts { runs: Int.max_value() - 1, passes: Int.max_value() }),
  )

  expect expected_cost(tree("a"), [check]) fails :bad_pass_rate("a")
}

test "a check that never ran is refused only if the tree uses it" {
  checks = [Check.estimated("a", 1.0, 0.5), Check.recorded("b", Counts {})]
  expect expected_cost(tree("a and b"), checks) fails :never_ran("b")
  expect expected_cost(tree("a"), checks) == 1.0
}

test "a total that no float can hold is refused" {
  checks = [Check.estimated("a", F64.max_value(), 1.0)]
  expect expected_cost(tree("a and a"), checks) fails :cost_overflow
}

expect "{Problem.never_ran("b")}" == "b has no recorded runs, so it needs an estimate"
expect "{Problem.not_described("b")}" == "b is in the tree, but not in the list of checks"
expect "{Problem.described_twice("b")}" == "b is in the list of checks twice"
expect "{Problem.bad_cost("b")}" == "the cost of b has to be finite, and at least 0"
expect "{Problem.bad_pass_rate("b")}" == "b has to pass between none and all of its runs"
expect "{Problem.cost_overflow}" == "the expected cost is too large for a float"
