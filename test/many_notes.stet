// Times large groups with many notes, or long ones, through the public interface.

import checkorder { Check, Condition, Plan, Reading, reorder, reorder_by_samples }
import random
import ./common { expect_saving, in_time, leaves }

fn from_estimates(shape: Str, tree: Condition, checks: [Check]) -> Plan {
  in_time(shape, 8s, () => reorder(tree, checks))
}

// A sample has a reading for each check.
fn from_samples(
  shape: Str,
  tree: Condition,
  checks: [Check],
  samples: [Map<Text, Reading>],
) -> Plan {
  in_time(shape, 20s, () => {
    reorder_by_samples(tree, checks, samples, (name, sample) => sample[name])
  })
}

fn cost_of(number: Int) -> F64 { F64(1 + 37 * number % 100) }

fn numbered(letter: Str, number: Int) -> Check {
  Check.estimated("{letter}{number}", cost_of(number), 0.99999)
}

fn try_guards_that_always_pass() {
  guards = List.filled_by(50_000, at => numbered("g", at + 1))
  guarded = List.filled_by(50_000, at => numbered("c", at + 1).guarded_by(guards[at].name))
  parts = guards.map(guard => Condition.any([:check(guard.name), :all([])]))
    + leaves(guarded.map(check => check.name))
  expect_saving(from_estimates("guards written as (g or true)", :all(parts), guards + guarded))
}

fn try_a_list_each() {
  var plain = List.filled_by(100_000, at => numbered("c", at)), listed = copy plain
  for at in 1..plain.size {
    plain[at].guards = ["c0"]
    listed[at].guard_lists = [["c0", "token{at}"]]
  }

  tree: Condition = :all(leaves(plain.map(check => check.name)))
  plan = from_estimates("a list each", tree, listed)
  if plan.cost_before.to_fixed(1) != "3192207.2" { panic("the old cost is wrong") }
  if plan.cost_after.to_fixed(1) != "2674075.2" { panic("the new cost is wrong") }
  if plan != from_estimates("one plain guard", tree, plain) { panic("the plans differ") }

  var sample = Map<Text, Reading>()
  for at, check in plain {
    sample[check.name] = Reading { passed: true, cost: cost_of(at) }
  }

  sampled = from_samples("a list each, with samples", tree, listed, List.filled(10, sample))
  if sampled.tree != tree or sampled.cost_after != 5_050_000.0 { panic("the plan is wrong") }
}

// Each of 50 checks is guarded by any of the checks in the branch before it.
fn try_long_lists(length: Size) {
  var rng = random.new(1), parts = List<Condition>(), checks = List<Check>()
  var samples = List.filled(10, Map<Text, Reading>())
  for pair in 0..50 {
    guards = List.filled_by(length, at => "g{pair}_{at}")
    parts.push(:any(leaves(guards)))
    parts.push(:check("c{pair}"))
    checks.push(Check.named("c{pair}").guarded_by_any(guards))
    for edit sample in samples {
      sample["c{pair}"] = Reading { passed: rng.below(100) > 0, cost: cost_of(rng.below(100)) }
      for guard in guards {
        sample[guard] = Reading { passed: rng.below(length) < 5, cost: cost_of(rng.below(100)) }
      }
    }
  }

  expect_saving(from_samples("lists of {length}, with samples", :all(parts), checks, samples))
}

fn main() {
  try_guards_that_always_pass()
  try_a_list_each()
  try_long_lists(2_000)
  try_long_lists(4_000)
}
