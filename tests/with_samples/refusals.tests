// What's refused with samples: first the notes, before any call, and then the costs.

import checkorder {
  Check, Guarding, Note, Problem, Reading, SamplingError, reorder_by_good_samples,
  reorder_by_samples,
}
import ../helpers/notation { plan_of, tree }
import ../helpers/samples { sample }
import ../helpers/session { Broken, Session }

fn uncalled(name: Str, _sample: Int) -> Reading { panic("{name} was called") }

test "no samples, a name that's listed twice and a skipped guard are refused before any call" {
  expect reorder_by_samples(tree("a or b"), [], List<Int>(), uncalled) fails :refused(:no_samples)

  twice = each("a", "unused")
  expect reorder_by_samples(
    tree("a or b"),
    [Check.named(twice), Check.named(twice)],
    [1],
    uncalled,
  ) fails :refused(:described_twice(_))

  guarded = Check.named("bad_file").guarded_by("has_file")
  expect reorder_by_samples(tree("bad_file and has_file"), [guarded], [1], uncalled) fails :refused(
    :unguarded(Guarding { guard: "has_file", check: "bad_file" })
  )

  listed = Check.named("check").guarded_by_any(["g", "h"])
  expect reorder_by_samples(
    tree("(x or g or h) and check"),
    [listed],
    [1],
    uncalled,
  ) fails :refused(:unguarded_by_any(Note { guards: ["g", "h"], check: "check" }))
}

test "bad notes are still refused before any call" {
  samples = [sample([], "", breaking: "a")]
  var twice = Session(tree("a or b"), [Check.named("a"), Check.named("a")], samples)
  expect twice.report() fails :refused(:described_twice("a"))

  var unguarded = Session(tree("a or b"), [Check.named("a").guarded_by("b")], samples)
  expect unguarded.report() fails :refused(:unguarded(_))
  expect twice.log() == "" and unguarded.log() == ""
}

fn marked(name: Str) -> Check { Check.named(name).with_side_effects() }

test "a misspelled note is refused before any call, in both ways of using samples" {
  given = tree("ok and charge")
  slip = Check.named("chrage")
  note = each(marked("chrage"), slip.guarded_by("ok"), slip.guarded_by_any(["ok", "paid"]))
  expect reorder_by_samples(given, [note], [1, 2], uncalled) fails :refused(:not_in_tree("chrage"))
  expect reorder_by_good_samples<Int, Broken>(given, [note], [1, 2], uncalled) fails :refused(
    :not_in_tree("chrage")
  )
}

test "the first such name is the one that's refused, even if its note is an empty list" {
  checks = [
    Check.named("refund"),
    marked("ok"),
    Check.named("zeta").guarded_by_any([]),
    marked("alpha"),
  ]

  expect reorder_by_samples(tree("ok and charge"), checks, [1], uncalled) fails :refused(
    :not_in_tree("zeta")
  )
}

test "the other early refusals come first" {
  given = tree("ok and charge")
  slip = marked("chrage")
  expect reorder_by_samples(given, [slip], List<Int>(), uncalled) fails :refused(:no_samples)
  expect reorder_by_samples(given, [slip, slip], [1], uncalled) fails :refused(:described_twice(_))

  late = Check.named("ok").guarded_by("charge")
  expect reorder_by_samples(given, [slip, late], [1], uncalled) fails :refused(:unguarded(_))
}

expect "{Problem.not_in_tree("b")}"
  == "b has a note, but isn't in the tree: mend its name, or list all of the tree's checks"

test "filters can share a list that has all of their checks, or no other notes" {
  checks: List<Check> = each(
    [Check.named("ok"), marked("charge"), marked("refund")],
    [marked("charge"), Check.named("refund")],
  )

  costs: List<(Text, F64)> = [("ok", 10.0), ("charge", 1.0)]
  given = tree("ok and charge")
  var session = Session(given, checks, [sample(costs, ""), sample(costs, "ok")])
  expect session.plan() == plan_of("ok and charge", 10.5, 10.5)
  expect session.log() == "ok0 ok1 charge1"
}

test "a bad cost is refused by its check's name, and no call follows it" {
  bad_cost = each(-1.0, F64.infinity(), 0.0 / 0.0)
  samples = [1.0, bad_cost, 1.0].map(cost => sample([("a", cost), ("b", 1.0)], ""))
  var session = Session(tree("a or b"), [], samples)
  expect session.plan() fails :refused(:bad_cost("a"))
  expect session.log() == "a0 b0 a1"
}

test "my function's failure isn't a refusal, even if it looks like one, and no call follows it" {
  var calls = List<Text>()
  expect reorder_by_samples(tree("a or b"), [], [1, 2, 3], (name, number) => {
    calls.push("{name}{number}")
    if name == "a" and number == 2 { fail Problem.bad_cost("mine") }
    Reading { passed: false, cost: 1.0 }
  }) fails :check_failed(:bad_cost("mine"))

  expect calls == ["a1", "b1", "a2"]
}

test "a total that overflows is refused, within one sample or over several" {
  (text, count) = each(("a and b", 1), ("a and a", 1), ("a", 2))
  samples = List.filled(count, sample([("a", 1e308), ("b", 1e308)], "a b"))
  expect Session(tree(text), [], samples).plan() fails :refused(:cost_overflow)
}

test "a bad cost isn't a bad sample, and is refused at once" {
  cost = each(-1.0, F64.infinity(), 0.0 / 0.0)
  samples = [
    sample([], "", breaking: "a"),
    sample([("a", cost)], "a", breaking: "b"),
    sample([("a", 1.0), ("b", 1.0)], "a b"),
  ]

  var session = Session(tree("a or b"), [], samples)
  expect session.report() fails :refused(:bad_cost("a"))
  expect session.log() == "a0 a1"
}

test "a bad cost from an extra call is refused too, whether or not I ask to leave samples out" {
  samples = [-1.0, 1.0].map(cost => sample([("a", 10.0), ("b", cost)], "a b"))
  var asked = Session(tree("a or b"), [], samples), unasked = Session(tree("a or b"), [], samples)
  expect asked.report() fails :refused(:bad_cost("b"))
  expect unasked.plan() fails :refused(:bad_cost("b"))
  expect asked.log() == "a0 b0" and unasked.log() == "a0 b0"
}

test "the good samples' total still mustn't overflow" {
  huge = sample([("a", 1e308)], "a")
  var session = Session(tree("a"), [], [huge, sample([], "", breaking: "a"), huge, huge])
  expect session.report() fails :refused(:cost_overflow)
  expect session.log() == "a0 a1 a2"
}

expect "{SamplingError<Int>.check_failed(7)}" == "a check failed: 7"
expect "{SamplingError<Int>.refused(:no_samples)}" == "there are no samples to try the tree on"
