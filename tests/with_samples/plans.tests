// The trees and the costs in the plans that come from samples.

import checkorder { Check, Plan, flatten, reorder }
import random
import ../helpers/models { guards_seen, run }
import ../helpers/notation { plan_of, tree }
import ../helpers/random_trees { Filter, random_filter }
import ../helpers/samples {
  Sample, every_sample, random_samples, real_cost, real_run, sample, side_effects,
}
import ../helpers/session { Session }

test "checks that go together are costed as they really are" {
  costs: List<(Text, F64)> = [("a", 10.0), ("b", 15.0), ("c", 12.0)]
  samples = List.filled(4, sample(costs, "c"))
    + List.filled(4, sample(costs, "a b"))
    + List.filled(2, sample(costs, "a b c"))
  expect Session(tree("a and b and c"), [], samples).plan() == plan_of("a and c and b", 26.2, 20.2)
}

test "a check that my tree never runs can go first" {
  costs: List<(Text, F64)> = [("slow", 100.0), ("quick", 1.0)]
  samples = List.filled(3, sample(costs, "slow quick")) + [sample(costs, "slow")]
  expect Session(tree("slow or quick"), [], samples).plan() == plan_of("quick or slow", 100.0, 26.0)
}

test "a guard moves forward with its check, which is never asked about a missing file" {
  costs: List<(Text, F64)> = [("slow", 50.0), ("has_file", 2.0), ("bad_file", 1.0)]
  samples = [
    sample(costs[..2], "slow"),
    sample(costs[..2], ""),
    sample(costs, "slow has_file bad_file"),
    sample(costs, "has_file"),
  ]

  checks = [Check.named("bad_file").guarded_by("has_file")]
  expect Session(tree("slow and has_file and bad_file"), checks, samples).plan()
    == plan_of("has_file and bad_file and slow", 51.25, 15.0)
}

test "a check stays behind the repeat that protects it" {
  samples = every_sample([("empty", 1.0), ("urgent", 20.0), ("parse", 2.0), ("vip", 1.0)])
  given = tree("(empty and urgent) or (urgent and parse) or vip")
  expect Session(given, [Check.named("parse").guarded_by("empty")], samples).plan()
    == plan_of("vip or (empty and urgent) or (urgent and parse)", 27.125, 14.25)
}

test "a check stays behind its list of guards, which can change places" {
  samples = every_sample([("g", 1.0), ("h", 100.0), ("check", 2.0), ("z", 1.0)])
  checks = [Check.named("check").guarded_by_any(["g", "h"])]
  expect Session(tree("(g or h) and (g or check) and z"), checks, samples).plan()
    == plan_of("z and (g or h) and (g or check)", 52.875, 27.125)
  expect Session(tree("(h or g) and check"), checks, samples).plan().tree
    == tree("(g or h) and check")
}

test "each side of a side effect is measured and reordered by itself" {
  costs: List<(Text, F64)> = [
    ("slow", 10.0),
    ("quick", 1.0),
    ("log", 5.0),
    ("big", 20.0),
    ("small", 2.0),
  ]
  all = "slow quick log big small"
  samples =
    ["slow", "quick", "small", "none"].map(failing => sample(costs, all.replace(failing, "")))
  given = tree("slow and quick and log and big and small")
  var session = Session(given, [Check.named("log").with_side_effects()], samples)
  expect session.plan() == plan_of("quick and slow and log and small and big", 24.25, 17.0)
  expect session.called().map(calls => calls.join(" ")) == ["slow quick", "slow quick", all, all]
}

test "a side effect can change a check's answer" {
  costs: List<(Text, F64)> = [("cached", 1.0), ("fetch", 30.0), ("big", 20.0)]
  hit = sample(costs, "cached fetch big")
  miss = sample(costs, "fetch big")
  samples = [hit, Sample { tables: miss.tables + hit.tables }, miss, miss]
  given = tree("(cached or fetch) and big and cached")
  var session = Session(given, [Check.named("fetch").with_side_effects()], samples)
  expect session.plan() == plan_of("(cached or fetch) and cached and big", 44.5, 34.5)
  expect session.called().map(calls => calls.count(name => name == "cached")) == [1, 2, 2, 2]
}

test "an order has to save over a billionth of the cost" {
  (gap, text) = each((0.0, "a and b and c"), (0.9e-9, "a and b and c"), (1.1e-9, "b and a and c"))
  samples = [sample([("a", 1.0), ("b", 1.0 - gap), ("c", 1.0)], "c")]
  expect Session(tree("a and (b and c)"), [], samples).plan().tree == tree(text)
}

test "however many checks repeat, each is called once and each appearance is paid for" {
  repeated = List.filled_by(13, at => "c{at + 1}")
  given = tree(repeated.map(name => "{name} and {name}").join(" and "))
  var session = Session(given, [], [sample(repeated.map(name => (name, 1.0)), repeated.join(" "))])
  expect session.plan() == Plan { tree: given, cost_before: 26.0, cost_after: 26.0, is_exact: true }
  expect session.called() == [repeated]
}

test "the costs are what the two trees really cost on the samples" (seed: u64) {
  var rng = random.new(seed)
  for _ in 0..10 {
    Filter { tree: given, checks } = random_filter(edit rng)
    samples = random_samples(edit rng, can_change: true)
    plan = Session(given, checks, samples).plan()
    expect plan.cost_before == real_cost(given, checks, samples)
    expect plan.cost_after == real_cost(plan.tree, checks, samples)
    expect plan.saving() >= 0.0 and plan.is_exact
    expect plan.saving() > 0.0 or plan.tree == flatten(given)
  }
}

test "the new tree keeps the rules on every input, sampled or not" (seed: u64) {
  var rng = random.new(seed)
  for _ in 0..5 {
    Filter { tree: given, checks } = random_filter(edit rng)
    moved = Session(given, checks, random_samples(edit rng, can_change: true)).plan().tree
    expect moved.names().sorted() == given.names().sorted()
    for input in 0..32 { expect run(moved, input).answer == run(given, input).answer }

    // This would refuse a tree that skips a guard.
    expect reorder(moved, checks) succeeds
    for check in checks {
      if check.guards.is_empty() and check.guard_lists.is_empty() { continue }
      expect guards_seen(given, check).has_all(guards_seen(moved, check))
    }

    for other in random_samples(edit rng, can_change: true) {
      expect side_effects(real_run(moved, checks, other), checks)
        == side_effects(real_run(given, checks, other), checks)
    }
  }
}

test "a tree with no checks costs nothing" {
  text = each("true", "false")
  plan = Session(tree(text), [], [sample([], "")]).plan()
  expect plan.tree == tree(text) and plan.cost_before == 0.0 and plan.cost_after == 0.0
}

test "samples need no evidence and ignore any, though `reorder` needs it" {
  checks = [Check.named("a"), Check.estimated("b", -1.0, 2.0)]
  expect Session(tree("a or b"), checks, [sample([("a", 1.0), ("b", 2.0)], "")]).plan().cost_after
    == 3.0
  expect reorder(tree("a"), checks) fails :never_ran("a")
}
