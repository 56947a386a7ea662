// With samples, a note on a name that isn't in the tree could be a misspelling.

import checkorder { Check, Problem, reorder_by_good_samples, reorder_by_samples }
import ./helpers/notation { plan_of, tree }
import ./helpers/samples { sample }
import ./helpers/session { Broken, Session, uncalled }

fn marked(name: Str) -> Check { Check.named(name).with_side_effects() }

test "a misspelled note is refused before any call, in both ways of using samples" {
  given = tree("ok and charge")
  slip = Check.named("chrage")
  note = each(marked("chrage"), slip.guarded_by("ok"), slip.guarded_by_any(["ok", "paid"]))
  expect reorder_by_samples(given, [note], [1, 2], uncalled) fails :refused(:not_in_tree("chrage"))
  expect reorder_by_good_samples<Int, Broken>(given, [note], [1, 2], uncalled) fails :refused(
    :not_in_tree("chrage")
  )
}

test "the first such name is the one that's refused, even if its note is an empty list" {
  checks = [
    Check.named("refund"),
    marked("ok"),
    Check.named("zeta").guarded_by_any([]),
    marked("alpha"),
  ]

  expect reorder_by_samples(tree("ok and charge"), checks, [1], uncalled) fails :refused(
    :not_in_tree("zeta")
  )
}

test "the other early refusals come first" {
  given = tree("ok and charge")
  slip = marked("chrage")
  expect reorder_by_samples(given, [slip], List<Int>(), uncalled) fails :refused(:no_samples)
  expect reorder_by_samples(given, [slip, slip], [1], uncalled) fails :refused(:described_twice(_))

  late = Check.named("ok").guarded_by("charge")
  expect reorder_by_samples(given, [slip, late], [1], uncalled) fails :refused(:unguarded(_))
}

expect "{Problem.not_in_tree("b")}"
  == "b has a note, but isn't in the tree: mend its name, or list all of the tree's checks"

test "filters can share a list that has all of their checks, or no other notes" {
  checks: List<Check> = each(
    [Check.named("ok"), marked("charge"), marked("refund")],
    [marked("charge"), Check.named("refund")],
  )

  costs: List<(Text, F64)> = [("ok", 10.0), ("charge", 1.0)]
  given = tree("ok and charge")
  var session = Session(given, checks, [sample(costs, ""), sample(costs, "ok")])
  expect session.plan() == plan_of("ok and charge", 10.5, 10.5)
  expect session.log() == "ok0 ok1 charge1"
}
