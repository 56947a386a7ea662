// The plans and the refusals that come from samples.

import checkorder {
  Check, Condition, Guarding, Note, Problem, Reading, reorder, reorder_by_samples,
}
import random
import ./bench { random_samples, real_cost, sample, tried }
import ./notation { tree }
import ./samples { names, untidy_tree }

test "however many checks repeat, each is called once and each appearance is paid for" {
  repeated = List.filled_by(13, at => "c{at + 1}")
  given = tree(repeated.map(name => "{name} and {name}").join(" and "))
  session = tried(given, [], [sample(repeated.map(name => (name, 1.0)), repeated.join(" "))])
  expect session.plan.tree == given and session.plan.is_exact
  expect session.plan.cost_before == 26.0 and session.plan.cost_after == 26.0
  expect session.calls == [repeated]
}

test "the costs are what the two trees really cost on the samples" (seed: u64) {
  var rng = random.new(seed)
  for _ in 0..10 {
    given = untidy_tree(edit rng)
    checks = names.filter(_ => rng.below(5) == 0).map(name => Check.named(name).with_side_effects())
    samples = random_samples(edit rng, can_change: true)
    plan = tried(given, checks, samples).plan
    expect plan.cost_before == real_cost(given, checks, samples)
    expect plan.cost_after == real_cost(plan.tree, checks, samples)
    expect plan.saving() >= 0.0 and plan.is_exact
  }
}

test "a tree with no checks costs nothing" {
  text = each("true", "false")
  plan = reorder_by_samples(tree(text), [], [1], uncalled)
  expect plan.tree == tree(text) and plan.cost_before == 0.0 and plan.cost_after == 0.0
}

test "samples need no evidence and ignore any, though `reorder` needs it" {
  checks = [Check.named("a"), Check.estimated("b", -1.0, 2.0)]
  expect tried(tree("a or b"), checks, [sample([("a", 1.0), ("b", 2.0)], "")]).plan.cost_after
    == 3.0
  expect reorder(tree("a"), checks) fails :never_ran("a")
}

fn uncalled(name: Str, _sample: Int) -> Reading { panic("{name} was called") }

test "no samples, a name that's listed twice and a skipped guard are refused before any call" {
  expect reorder_by_samples(tree("a or b"), [], List<Int>(), uncalled) fails :refused(:no_samples)

  twice = each("a", "unused")
  expect reorder_by_samples(
    tree("a or b"),
    [Check.named(twice), Check.named(twice)],
    [1],
    uncalled,
  ) fails :refused(:described_twice(_))

  guarded = Check.named("bad_file").guarded_by("has_file")
  expect reorder_by_samples(tree("bad_file and has_file"), [guarded], [1], uncalled) fails :refused(
    :unguarded(Guarding { guard: "has_file", check: "bad_file" })
  )

  listed = Check.named("check").guarded_by_any(["g", "h"])
  expect reorder_by_samples(
    tree("(x or g or h) and check"),
    [listed],
    [1],
    uncalled,
  ) fails :refused(:unguarded_by_any(Note { guards: ["g", "h"], check: "check" }))
}

expect "{Problem.no_samples}" == "there are no samples to try the tree on"

test "a bad cost is refused by its check's name, and no call follows it" {
  bad = each(-1.0, F64.infinity(), 0.0 / 0.0)
  var calls = List<Text>()
  expect reorder_by_samples(tree("a or b"), [], [1, 2, 3], (name, number) => {
    calls.push("{name}{number}")
    Reading { passed: false, cost: if name == "a" and number == 2 { bad } else { 1.0 } }
  }) fails :refused(:bad_cost("a"))

  expect calls == ["a1", "b1", "a2"]
}

test "my function's failure isn't a refusal, even if it looks like one, and no call follows it" {
  var calls = List<Text>()
  expect reorder_by_samples(tree("a or b"), [], [1, 2, 3], (name, number) => {
    calls.push("{name}{number}")
    if name == "a" and number == 2 { fail Problem.bad_cost("mine") }
    Reading { passed: false, cost: 1.0 }
  }) fails :check_failed(:bad_cost("mine"))

  expect calls == ["a1", "b1", "a2"]
}

test "a total that overflows is refused, within one sample or over several" {
  (text, count) = each(("a and b", 1), ("a and a", 1), ("a", 2))
  samples = List.filled(count, sample([("a", 1e308), ("b", 1e308)], "a b"))
  expect tried(tree(text), [], samples) fails :refused(:cost_overflow)
}
