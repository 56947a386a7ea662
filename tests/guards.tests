import checkorder { Check, Guarding, Problem, reorder }
import ./helpers/notation { tree }

// Cost alone would put `guard` last, and `check` first.
const checks: List<Check> = [
  Check.estimated("guard", 20.0, 0.5),
  Check.estimated("check", 1.0, 0.5).guarded_by("guard"),
  Check.estimated("other", 2.0, 0.5).guarded_by("guard"),
  Check.estimated("inner", 0.5, 0.5).guarded_by("guard").guarded_by("check"),
  Check.estimated("cheap", 3.0, 0.5),
  Check.estimated("fair", 6.0, 0.5),
  Check.estimated("slow", 19.0, 0.5),
  Check.estimated("log", 1.0, 0.5).with_side_effects(),
]

fn reordered(text: Str) -> Text { "{reorder(tree(text), checks).tree}" }

test "a guard stays ahead of its checks, and others move past them" {
  expect reordered("guard and other and check and cheap") == "cheap and guard and check and other"
  expect reordered("not guard or other or check") == "not guard or check or other"
  expect reordered("guard and (other or check)") == "guard and (check or other)"
  expect reordered("guard and other and check and inner") == "guard and check and inner and other"
}

test "a guard moves forward for the sake of the check behind it" {
  expect reordered("slow and guard and check") == "guard and check and slow"
}

test "a guard in a branch is never skipped" {
  expect reordered("(guard or fair or cheap) and check") == "(guard or cheap or fair) and check"
  expect reordered("((guard and cheap) or fair) and check")
    == "((guard and cheap) or fair) and check"
  expect reordered("(guard or fair) and check and cheap") == "cheap and (guard or fair) and check"
}

test "a guard with nothing to protect moves freely" {
  expect reordered("guard and cheap") == "cheap and guard"
  expect reordered("guard and check and (guard or cheap)") == "guard and check and (cheap or guard)"
}

test "branches that each have their own guard can change places" {
  expect reordered("(guard and other) or (guard and check)")
    == "(guard and check) or (guard and other)"
}

test "a guard that has to pass stays ahead, though it runs again nearer its check" {
  text = "guard and ((guard and cheap) or check)"
  expect reordered(text) == text
}

test "a guard protects a check beyond a side effect" {
  expect reordered("guard and log and cheap and check") == "guard and log and check and cheap"
}

test "a check can have both guards and side effects, noted in either order" {
  plain = Check.estimated("send", 1.0, 0.5)
  send = each(
    plain.guarded_by("guard").with_side_effects(),
    plain.with_side_effects().guarded_by("guard"),
  )
  given = tree("guard and send and cheap")
  expect reorder(given, checks + [send]).tree == given
  expect reorder(tree("send and guard"), checks + [send]) fails :unguarded(_)
}

test "a guard that only an empty group could skip is accepted" {
  expect reordered("((false and fair) or guard) and check and cheap")
    == "cheap and ((false and fair) or guard) and check"
  expect reordered("false and check") == "false and check"
  expect reordered("((true or fair) or guard) and check") fails :unguarded(_)
}

test "a tree in which a check can run unguarded is refused" {
  text = each("check and guard", "check", "(cheap or guard) and check")
  expect reordered(text) fails :unguarded(Guarding { guard: "guard", check: "check" })
}

test "notes that no order could meet are refused" {
  a = Check.estimated("a", 1.0, 0.5)
  b = Check.estimated("b", 1.0, 0.5)
  expect reorder(tree("a and a"), [a.guarded_by("a")]) fails :unguarded(_)
  expect reorder(tree("a and b"), [a.guarded_by("b"), b.guarded_by("a")]) fails :unguarded(_)
  expect reorder(tree("a and b"), [a, b.guarded_by("misspelled")]) fails :unguarded(_)
}

expect "{Problem.unguarded(Guarding { guard: "a", check: "b" })}"
  == "b can run without its guard a having run first"
