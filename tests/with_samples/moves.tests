// An order from samples can't be improved by moving one sibling.

import checkorder { Check, Condition, Reading }
import random
import ../helpers/models { can_become, is_marked }
import ../helpers/notation { plan_of, tree }
import ../helpers/random_trees { names, random_tree, untidy_tree }
import ../helpers/samples {
  Sample, random_breaking_samples, random_samples, real_cost, real_failure, sample,
}
import ../helpers/session { Session }

test "a check's cost can go with its answer" {
  samples = [sample([("a", 30.0), ("b", 10.0)], ""), sample([("a", 2.0), ("b", 10.0)], "a b")]
  expect Session(tree("b or a"), [], samples).plan() == plan_of("a or b", 25.0, 21.0)
}

// Returns each tree that can be made by moving one sibling elsewhere in its group, and across no
// side effect.
fn every_move(given: Condition, checks: [Check]) -> List<Condition> {
  :all(parts) | :any(parts) = given else return []
  var groups = List<List<Condition>>()
  for from, part in parts {
    others = parts[..from] + parts[from + 1..]
    for moved in every_move(part, checks) { groups.push(others[..from] + [moved] + others[from..]) }
    for to in 0..parts.size {
      crossed = parts[min(from, to)..=max(from, to)].flat_map(other => other.names())
      if crossed.any(name => is_marked(name, checks)) { continue }
      groups.push(others[..to] + [part] + others[to..])
    }
  }

  groups.map(group => if given is :all(_) { Condition.all(group) } else { Condition.any(group) })
}

fn expect_no_better_move(given: Condition, checks: [Check], samples: [Sample]) {
  plan = Session(given, checks, samples).plan()
  expect plan.cost_after == real_cost(plan.tree, checks, samples)
  for other in every_move(plan.tree, checks) {
    expect real_cost(other, checks, samples) >= plan.cost_after * (1.0 - 1e-9)
  }
}

test "no move saves over a billionth, with repeats, empty groups and side effects" (seed: u64) {
  var rng = random.new(seed)
  for _ in 0..5 {
    checks = names.map(name => Check { ..Check.named(name), has_side_effects: rng.below(10) == 0 })
    expect_no_better_move(untidy_tree(edit rng), checks, random_samples(edit rng, can_change: true))
  }
}

test "nor in a larger tree, with costs of very different sizes" (seed: u64) {
  var rng = random.new(seed)
  leaves = List.filled_by(10 + rng.below(15), at => "c{at}")
  widest = [10.0, 1e12, 1e300][rng.below(3)]
  samples = List.filled_by(1 + rng.below(8), _ => {
    var readings = Map<Text, Reading>()
    for name in leaves {
      readings[name] = Reading { passed: rng.below(4) > 0, cost: widest.pow(rng.float()) }
    }

    Sample { tables: [readings] }
  })

  expect_no_better_move(random_tree(edit rng, leaves), [], samples)
}

test "nor where calls fail, unless it needs a missing answer or moves an unmeasured part" (
  seed: u64,
) {
  var rng = random.new(seed)
  for _ in 0..10 {
    checks = names.map(name => Check { ..Check.named(name), has_side_effects: rng.below(10) == 0 })
    given = untidy_tree(edit rng)
    good = random_breaking_samples(edit rng, can_change: true)
      .filter(one => real_failure(given, checks, one) is none)
    if good.is_empty() { continue }

    var session = Session(given, checks, good)
    plan = session.report().plan
    for other in every_move(plan.tree, checks) {
      if good.all(one => real_failure(other, checks, one) is none)
          and can_become(plan.tree, other, session.measured()) {
        expect real_cost(other, checks, good) >= plan.cost_after * (1.0 - 1e-9)
      }
    }
  }
}

// `quick` is dear on the sample that never reaches it, so its mean cost says to put it last.
fn misleading(fillers: [Text]) -> List<Sample> {
  costs = fillers.map(name => (name, 1.0))
  [
    sample(costs + [("gate", 0.0), ("quick", 1e6)], fillers.join(" ") + " quick"),
    sample(costs + [("gate", 0.0), ("quick", 1.0)], fillers.join(" ") + " gate"),
  ]
}

test "a sibling can move the whole length of a group of 100" {
  fillers = List.filled_by(98, at => "c{at}")
  given = tree((fillers + ["quick", "gate"]).join(" and "))
  expect Session(given, [], misleading(fillers)).plan().tree.names()[..2] == ["gate", "quick"]
}

test "a move stops at a guard, and the other siblings still move" {
  checks = [Check.named("quick").guarded_by("a")]
  plan =
    Session(tree("gate and a and b and c and quick"), checks, misleading(["a", "b", "c"])).plan()
  expect plan.tree.names()[..3] == ["gate", "a", "quick"] and plan.cost_after == 1.0
}

test "guards move forward with their checks, where no single move would help" {
  costs: List<(Text, F64)> = [("g", 10.0), ("c", 1.0), ("h", 4.0), ("d", 1.0)]
  checks = [Check.named("c").guarded_by("g"), Check.named("d").guarded_by("h")]
  samples = [sample(costs, "g h c"), sample(costs, "g h d")]
  expect Session(tree("g and c and h and d"), checks, samples).plan().tree
    == tree("h and d and g and c")
}

test "my tree isn't refused because another order's total overflows" {
  samples = List.filled(2, sample([("a", 1.0), ("b", 5.0), ("huge", 1e308)], "b"))
  plan = Session(tree("b and a and huge"), [], samples).plan()
  expect plan.tree.names()[0] == "a" and plan.cost_before == 6.0 and plan.cost_after == 1.0
}
