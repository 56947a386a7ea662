// A check that no sample measured could be as slow as anything, so it doesn't move ahead.

import checkorder { Check, flatten }
import random
import ../helpers/models { can_become }
import ../helpers/notation { plan_of, tree }
import ../helpers/random_trees { Filter, random_filter }
import ../helpers/samples { random_breaking_samples, real_failure, sample }
import ../helpers/session { Session, bad }

test "a check that was never called stays behind the siblings that came before it" {
  checks = [Check.named("c").guarded_by("g"), Check.named("scan").guarded_by("c")]
  samples = [sample([("a", 5.0), ("b", 5.0), ("g", 1.0), ("c", 1.0)], "b g")]
  var session = Session(tree("a and b and g and c and scan"), checks, samples)
  expect session.plan() == plan_of("g and c and a and b and scan", 5.0, 2.0)
  expect session.log() == "a0 b0 g0 c0"
}

test "so does a branch of such checks, though one that's partly measured or empty can move" {
  (text, moved) = each(
    ("a and b and c and (scan or not deep)", "c and a and b and (scan or not deep)"),
    ("a and ((c and scan) or (c and deep))", "((c and scan) or (c and deep)) and a"),
    ("a and c and scan and deep and false", "false and c and a and scan and deep"),
  )

  checks = ["scan", "deep"].map(name => Check.named(name).guarded_by("c"))
  samples = [sample([("a", 5.0), ("b", 5.0), ("c", 1.0)], "b")]
  expect Session(tree(text), checks, samples).plan().tree == tree(moved)
}

test "a check that only answered on a sample that was left out is unmeasured" {
  given = tree("(a and g and scan) or z")
  checks = [Check.named("scan").guarded_by("g")]
  costs: List<(Text, F64)> = [("a", 5.0), ("g", 1.0), ("scan", 1.0), ("z", 2.0)]
  report = Session(given, checks, [sample(costs, ""), sample(costs, "a g", breaking: "z")]).report()
  expect report.left_out == [bad(1, "z")]
  expect report.plan == plan_of("(g and a and scan) or z", 7.0, 3.0)

  expect Session(given, checks, [sample(costs, ""), sample(costs, "a g")]).report().plan
    == plan_of("(g and scan and a) or z", 8.0, 3.5)
}

test "the siblings in a long group are still sorted around it" {
  dull = List.filled_by(300, at => "c{at}")
  given = tree((dull[..150] + ["g", "scan"] + dull[150..] + ["quick"]).join(" and "))
  costs = dull.map(name => (name, 1.0)) + [("g", 50.0), ("quick", 1.0)]
  samples = [sample(costs, dull.join(" "))]
  plan = Session(given, [Check.named("scan").guarded_by("g")], samples).plan()
  expect plan.cost_before == 200.0 and plan.cost_after == 1.0
  expect can_become(given, plan.tree, Set.of(costs.map(cost => cost.0)))
}

test "whatever kept a part from being measured, it stays behind its earlier siblings" (seed: u64) {
  var rng = random.new(seed)
  for _ in 0..20 {
    Filter { tree: given, checks } = random_filter(edit rng)

    // With few samples, more checks go unmeasured.
    samples = random_breaking_samples(edit rng, can_change: true).first_items(1 + rng.below(3))
    if samples.all(one => real_failure(given, checks, one) is not none) { continue }

    var session = Session(given, checks, samples)
    plan = session.report().plan
    expect can_become(flatten(given), plan.tree, session.measured())
  }
}
