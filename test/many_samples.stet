// Reorders large filters from many samples, through the public interface.

import checkorder { Check, Condition, Plan, Reading, reorder_by_good_samples, reorder_by_samples }
import random
import ./common { expect_saving, in_time, leaves, nested }

const time_limit = 10s

// How the checks' answers and costs go together.
type Habit =
  | independent
  | nearly_always_pass
  | share_a_level
  | in_clusters
  | widely_priced
  | two_matter

// Returns a reading for each check.
fn random_sample(edit rng: random.Rng, habit: Habit, count: Size) -> List<Reading> {
  level = rng.float()
  cluster = rng.below(10)
  pair = [rng.below(count), rng.below(count)]
  List.filled_by(count, at => {
    share = F64(at * 37 % count) / F64(count)
    luck = rng.float()
    cost = 1.0 + 99.0 * rng.float()
    match habit {
      :independent => Reading { passed: luck < 0.2 + 0.6 * share, cost }
      :nearly_always_pass => Reading { passed: luck > 1.0 / F64(count), cost }
      :share_a_level => Reading { passed: level > share, cost: cost * F64(1e12).pow(share) }
      :in_clusters => Reading { passed: at % 10 != cluster or luck > 0.2, cost: cost * level }
      :widely_priced => Reading { passed: luck > 0.05, cost: F64(1e300).pow(rng.float()) }
      :two_matter => Reading {
        passed: not pair.has(at),
        cost: if at == pair[0] { F64(1e6).pow(luck) } else { 0.0 },
      }
    }
  })
}

fn numbers(count: Size) -> List<Text> { List.filled_by(count, at => "{at}") }

// Gathers parts into groups of one size, level by level. Each group is negated, so that none
// flattens into its parent.
fn in_groups_of(size: Size, take parts: List<Condition>) -> Condition {
  while parts.size > size {
    parts = parts.chunks(size).map(group => Condition.negated(:all(copy group)))
  }

  :all(parts)
}

fn reading_of(name: Str, sample: [Reading]) -> Reading {
  sample[name.to_int() else panic("a check's name is its number")]
}

fn real_cost(tree: Condition, samples: [List<Reading>]) -> F64 {
  var total = 0.0
  for sample in samples {
    _ = tree.evaluate(name => {
      total += reading_of(name, sample).cost
      reading_of(name, sample).passed
    })
  }

  total / F64(samples.size)
}

fn expect_real_saving(plan: Plan, given: Condition, samples: [List<Reading>]) {
  expect_saving(plan)
  if plan.cost_before != real_cost(given, samples) { panic("the old cost is wrong") }
  if plan.cost_after != real_cost(plan.tree, samples) { panic("the new cost is wrong") }
}

fn try_shape(shape: Str, tree: Condition, checks: [Check], samples: [List<Reading>]) {
  plan = in_time(shape, time_limit, () => {
    reorder_by_samples(tree, checks, samples, (name, sample) => reading_of(name, sample))
  })

  expect_real_saving(plan, tree, samples)
}

type Corrupt {}

// The tree is one group. One sample in every `period` is cut short, so that it gets as far as its
// last check, and that fails.
fn try_leaving_out(tree: Condition, take samples: List<List<Reading>>, period: Size) {
  var good = List<List<Reading>>(), bad = List<Int>()
  for at, edit sample in samples {
    if at % period == 0 {
      _ = sample.pop()
      for edit reading in sample { reading.passed = tree is :all(_) }
      bad.push(at)
    } else {
      good.push(sample)
    }
  }

  report = in_time("{bad.size} of {samples.size} left out", time_limit, () => {
    reorder_by_good_samples(tree, [], samples, (name, sample) => {
      if name.to_int() == sample.size { fail Corrupt {} }
      reading_of(name, sample)
    })
  })

  if report.left_out.map(sample => sample.position) != bad { panic("the wrong ones were left out") }
  expect_real_saving(report.plan, tree, good)
}

// The first check always passes, so each other call is an extra one, and all of those fail.
fn try_failed_calls(check_count: Size, sample_count: Size) {
  tree: Condition = :any(leaves(numbers(check_count)))
  extra_count = (check_count - 1) * sample_count
  report = in_time("{extra_count} failed calls", time_limit, () => {
    reorder_by_good_samples(tree, [], List.filled(sample_count, 0), (name, _) => {
      if name != "0" { fail Corrupt {} }
      Reading { passed: true, cost: 1.0 }
    })
  })

  if report.plan.tree != tree or not report.left_out.is_empty() { panic("the plan is wrong") }
  if report.failed_calls.size != extra_count { panic("a failure was lost") }
}

fn main() {
  var rng = random.new(1)
  guarded = List.filled_by(50, at => {
    Check { ..Check.named("{50 + at}"), guards: List.filled_by(at + 1, guard => "{guard}") }
  })

  hundred = numbers(100)
  for habit in Habit.all {
    samples = List.filled_by(10_000, _ => random_sample(edit rng, habit, 100))
    try_shape("{habit.name}, one group", :all(leaves(hundred)), [], samples)
    try_shape("{habit.name}, guarded", :all(leaves(hundred)), guarded, samples)
    try_shape("{habit.name}, groups of ten", in_groups_of(10, leaves(hundred)), [], samples)
    try_shape("{habit.name}, pairs", in_groups_of(2, leaves(hundred)), [], samples)
    try_shape("{habit.name}, deep", nested(hundred, alternates: true), [], samples)
  }

  few = List.filled_by(10, _ => random_sample(edit rng, :nearly_always_pass, 100_000))
  try_shape("100,000 checks", :all(leaves(numbers(100_000))), [], few)
  try_shape("10,000 levels", nested(numbers(10_000), alternates: true), [], few)

  traffic = List.filled_by(10_000, _ => random_sample(edit rng, :independent, 100))
  try_leaving_out(:all(leaves(hundred)), traffic, period: 3_000)

  flood = List.filled_by(500_000, _ => random_sample(edit rng, :independent, 3))
  try_leaving_out(:any(leaves(numbers(3))), flood, period: 2)

  try_failed_calls(100, 10_000)
  try_failed_calls(100_000, 10)
}
