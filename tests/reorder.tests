import checkorder { Check, reorder }
import ./helpers/notation { tree }

fn reordered(text: Str, known: [Check]) -> Text { "{reorder(tree(text), known).tree}" }

const checks: List<Check> = [
  Check.estimated("slow", 100.0, 0.5),
  Check.estimated("rare", 2.0, 0.125),
  Check.estimated("usual", 2.0, 0.875),
  Check.estimated("sure", 1.0, 1.0),
  Check.estimated("free", 0.0, 1.0),
  Check.estimated("log", 50.0, 0.5).with_side_effects(),
]

test "the plan has the new tree and the saving" {
  plan = reorder(tree("slow and rare"), checks)
  expect plan.tree == tree("rare and slow")
  expect plan.cost_before == 101.0 and plan.cost_after == 14.5 and plan.saving() == 86.5
}

test "an and starts with what's likely to fail, and an or with what's likely to pass" {
  expect reordered("slow and usual and rare", checks) == "rare and usual and slow"
  expect reordered("slow or rare or usual", checks) == "usual or rare or slow"
  expect reordered("not rare and not usual", checks) == "not usual and not rare"
}

test "a cheap check that never decides anything goes last" {
  expect reordered("sure and slow and free", checks) == "free and slow and sure"
}

test "checks move between groups that flatten into one" {
  expect reordered("slow and (usual and rare)", checks) == "rare and usual and slow"
  expect reordered("slow and not (rare or sure)", checks) == "not sure and not rare and slow"
}

test "a branch is ranked by its cost after its own parts are reordered" {
  // The branch costs 101 as written, which would leave it last, and 14.5 once it's reordered.
  both = checks + [Check.estimated("slower", 200.0, 0.5)]
  expect reordered("slower or (slow and rare)", both) == "(rare and slow) or slower"
}

test "a tie keeps the given order, even if rounding favors another" {
  ties = [
    Check.estimated("a", 0.1, 0.9),
    Check.estimated("b", 0.3, 0.7),
    Check.estimated("c", 0.7, 0.3),
  ]
  text = each("a and b and c", "c and b and a", "b and a and c", "b and c and a")
  expect reordered(text, ties) == text
  expect reorder(tree(text), ties).saving() == 0.0
}

test "a tree with nothing to reorder comes back flat" {
  expect reordered("rare and (usual and slow)", checks) == "rare and usual and slow"
  text = each("slow", "not slow", "true", "false")
  expect reordered(text, checks) == text
}

test "a name can be any text" {
  odd = [
    Check.estimated("a or b", 8.0, 0.5),
    Check.estimated("", 4.0, 0.5),
    Check.estimated("é", 2.0, 0.5),
  ]

  plan = reorder(:all([:check("a or b"), :check(""), :check("é")]), odd)
  expect plan.tree == :all([:check("é"), :check(""), :check("a or b")])
  expect plan.cost_before == 10.5 and plan.cost_after == 6.0
}

test "rare outcomes aren't rounded away" {
  // 1 - 1e-20 rounds to 1, which would make `a` look as if it never decided anything.
  tiny = [
    Check.estimated("a", 1e-30, 1e-20),
    Check.estimated("b", 1.0, 0.5),
    Check.estimated("c", 9.0, 0.5),
  ]
  expect reordered("c or b or a", tiny) == "a or b or c"
}

test "a tree whose cost fits in a float isn't refused because another order's doesn't" {
  // `never` belongs first, but the two behind it would then add up to more than a float holds.
  huge = [Check.estimated("huge", 1e308, 1.0), Check.estimated("never", 0.0, 0.0)]
  plan = reorder(tree("huge and never and huge"), huge)
  expect plan.tree == tree("huge and never and huge")
  expect plan.cost_before == 1e308 and plan.saving() == 0.0
}

test "each side of a side effect is reordered by itself" {
  expect reordered("slow and usual and log and slow and rare", checks)
    == "usual and slow and log and rare and slow"
}

test "nothing crosses a side effect that's deep in a branch" {
  expect reordered("slow and (slow or usual or not log) and rare", checks)
    == "slow and (usual or slow or not log) and rare"
}

test "a note on a check that the tree doesn't use holds nothing back" {
  used = checks + [Check.estimated("inner", 1.0, 0.875).guarded_by("usual")]
  unused = Check.estimated("elsewhere", 1.0, 0.5).guarded_by("slow")
  expect reordered("(usual and slow) or (usual and inner)", each(used, used + [unused]))
    == "(usual and inner) or (usual and slow)"
}
