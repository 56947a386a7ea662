// Reorders large filters from many samples, through the public interface.

import checkorder { Check, Condition, Reading, reorder_by_good_samples, reorder_by_samples }
import random

// How the checks' answers and costs go together.
type Habit =
  | independent
  | nearly_always_pass
  | share_a_level
  | in_clusters
  | widely_priced
  | two_matter

// Returns a reading for each check.
fn random_sample(edit rng: random.Rng, habit: Habit, count: Size) -> List<Reading> {
  level = rng.float()
  cluster = rng.below(10)
  pair = [rng.below(count), rng.below(count)]
  List.filled_by(count, at => {
    share = F64(at * 37 % count) / F64(count)
    luck = rng.float()
    cost = 1.0 + 99.0 * rng.float()
    match habit {
      :independent => Reading { passed: luck < 0.2 + 0.6 * share, cost }
      :nearly_always_pass => Reading { passed: luck > 1.0 / F64(count), cost }
      :share_a_level => Reading { passed: level > share, cost: cost * F64(1e12).pow(share) }
      :in_clusters => Reading { passed: at % 10 != cluster or luck > 0.2, cost: cost * level }
      :widely_priced => Reading { passed: luck > 0.05, cost: F64(1e300).pow(rng.float()) }
      :two_matter => Reading {
        passed: not pair.has(at),
        cost: if at == pair[0] { F64(1e6).pow(luck) } else { 0.0 },
      }
    }
  })
}

fn leaves(count: Size) -> List<Condition> { List.filled_by(count, at => Condition.check("{at}")) }

// Gathers parts into groups of one size, level by level. Each group is negated, so that none
// flattens into its parent.
fn in_groups_of(size: Size, take parts: List<Condition>) -> Condition {
  while parts.size > size {
    parts = parts.chunks(size).map(group => Condition.negated(:all(copy group)))
  }

  :all(parts)
}

fn nested(count: Size) -> Condition {
  var tree: Condition = :check("0")
  for at in 1..count {
    var pair = List<Condition>()
    pair.push(tree)
    pair.push(:check("{at}"))
    tree = if at % 2 == 0 { :any(pair) } else { :all(pair) }
  }

  tree
}

fn reading_of(name: Str, sample: [Reading]) -> Reading {
  sample[name.to_int() else panic("a check's name is its number")]
}

fn real_cost(tree: Condition, samples: [List<Reading>]) -> F64 {
  var total = 0.0
  for sample in samples {
    _ = tree.evaluate(name => {
      total += reading_of(name, sample).cost
      reading_of(name, sample).passed
    })
  }

  total / F64(samples.size)
}

fn expect_saving(shape: Str, tree: Condition, checks: [Check], samples: [List<Reading>]) {
  start = Clock.monotonic()
  plan = reorder_by_samples(tree, checks, samples, (name, sample) => reading_of(name, sample))
  time = Clock.monotonic() - start

  // This leaves room for a slow machine.
  if time > 10s { panic("it took too long") }
  if not (plan.saving() > 0.0) { panic("nothing was saved") }
  if plan.cost_before != real_cost(tree, samples) { panic("the old cost is wrong") }
  if plan.cost_after != real_cost(plan.tree, samples) { panic("the new cost is wrong") }

  Console.print("{shape}: {time.ms()} ms")
}

type Corrupt {}

// The tree is one group. One sample in every `period` is cut short, so that it gets as far as its
// last check, and that fails.
fn expect_left_out(tree: Condition, take samples: List<List<Reading>>, period: Size) {
  var good = List<List<Reading>>(), bad = List<Int>()
  for at, edit sample in samples {
    if at % period == 0 {
      _ = sample.pop()
      for edit reading in sample { reading.passed = tree is :all(_) }
      bad.push(at)
    } else {
      good.push(sample)
    }
  }

  start = Clock.monotonic()
  report = reorder_by_good_samples(tree, [], samples, (name, sample) => {
    if name.to_int() == sample.size { fail Corrupt {} }
    reading_of(name, sample)
  }) catch _ {
    panic("there's no plan")
  }

  time = Clock.monotonic() - start
  plan = report.plan
  if time > 10s { panic("it took too long") }
  if report.left_out.map(sample => sample.position) != bad { panic("the wrong ones were left out") }
  if not (plan.saving() > 0.0) { panic("nothing was saved") }
  if plan.cost_before != real_cost(tree, good) { panic("the old cost is wrong") }
  if plan.cost_after != real_cost(plan.tree, good) { panic("the new cost is wrong") }

  Console.print("{bad.size} of {samples.size} left out: {time.ms()} ms")
}

// The first check always passes, so each other call is an extra one, and all of those fail.
fn expect_failed_calls(check_count: Size, sample_count: Size) {
  tree: Condition = :any(leaves(check_count))
  start = Clock.monotonic()
  report = reorder_by_good_samples(tree, [], List.filled(sample_count, 0), (name, _) => {
    if name != "0" { fail Corrupt {} }
    Reading { passed: true, cost: 1.0 }
  }) catch _ {
    panic("there's no plan")
  }

  time = Clock.monotonic() - start
  if time > 10s { panic("it took too long") }
  if report.plan.tree != tree or not report.left_out.is_empty() { panic("the plan is wrong") }
  if report.failed_calls.size != (check_count - 1) * sample_count { panic("a failure was lost") }

  Console.print("{report.failed_calls.size} failed calls: {time.ms()} ms")
}

fn main() {
  var rng = random.new(1)
  guarded = List.filled_by(50, at => {
    Check { ..Check.named("{50 + at}"), guards: List.filled_by(at + 1, guard => "{guard}") }
  })

  for habit in Habit.all {
    samples = List.filled_by(10_000, _ => random_sample(edit rng, habit, 100))
    expect_saving("{habit.name}, one group", :all(leaves(100)), [], samples)
    expect_saving("{habit.name}, guarded", :all(leaves(100)), guarded, samples)
    expect_saving("{habit.name}, groups of ten", in_groups_of(10, leaves(100)), [], samples)
    expect_saving("{habit.name}, pairs", in_groups_of(2, leaves(100)), [], samples)
    expect_saving("{habit.name}, deep", nested(100), [], samples)
  }

  few = List.filled_by(10, _ => random_sample(edit rng, :nearly_always_pass, 100_000))
  expect_saving("100,000 checks", :all(leaves(100_000)), [], few)
  expect_saving("10,000 levels", nested(10_000), [], few)

  traffic = List.filled_by(10_000, _ => random_sample(edit rng, :independent, 100))
  expect_left_out(:all(leaves(100)), traffic, period: 3_000)

  flood = List.filled_by(500_000, _ => random_sample(edit rng, :independent, 3))
  expect_left_out(:any(leaves(3)), flood, period: 2)

  expect_failed_calls(100, 10_000)
  expect_failed_calls(100_000, 10)
}
