// A note can list guards of which any one will do.

import checkorder { Check, Condition, Guarding, Note, Problem, reorder }
import random
import ./helpers/models { guards_seen, has_path }
import ./helpers/notation { plan_of, tree }
import ./helpers/random_trees { names, random_checks, untidy_tree }

fn even(name: Str, cost: F64 = 1.0) -> Check { Check.estimated(name, cost, 0.5) }

test "a check stays behind whichever of its guards lets it run" {
  checks = [even("g"), even("h", 100.0), even("check", 2.0).guarded_by_any(["g", "h"]), even("z")]
  plan = reorder(tree("(g or h) and (g or check) and z"), checks)
  expect plan.tree == tree("z and (g or h) and (g or check)")
  expect plan.cost_before == 52.875 and plan.cost_after == 27.125
}

test "a list is met though no one of its guards is sure to run" {
  given = tree("((is_html and html_ok) or (is_text and text_ok)) and has_link")
  others = ["is_html", "html_ok", "is_text", "text_ok"].map(name => even(name, 8.0))
  plan = reorder(given, others + [even("has_link").guarded_by_any(["html_ok", "text_ok"])])
  expect plan.tree == given and plan.cost_before == 21.4375 and plan.cost_after == 21.4375

  alone = each(even("has_link").guarded_by("html_ok"), even("has_link").guarded_by_any(["html_ok"]))
  expect reorder(given, others + [alone]) fails :unguarded(Guarding {
    guard: "html_ok",
    check: "has_link",
  })
}

fn reordered(text: Str) -> Text {
  checks = [
    even("g", 50.0),
    even("h", 5.0),
    even("x"),
    even("y", 0.25),
    even("check", 0.5).guarded_by_any(["g", "h"]),
    even("inner", 0.5).guarded_by("x"),
  ]

  "{reorder(tree(text), checks).tree}"
}

test "guards of which either will do can change places" {
  expect reordered("(g or h) and check") == "(h or g) and check"
  expect reordered("((x and g) or (y and h)) and check") == "((y and h) or (x and g)) and check"
  expect reordered("(x or y) and inner and (g or h) and check")
    == "(x or y) and inner and (h or g) and check"
}

test "they keep their places if the cheapest order would skip them all" {
  expect reordered("(g or h or x) and check") == "(g or h or x) and check"
}

test "a tree with a path that skips a whole list is refused" {
  checks = [even("x"), even("g"), even("h"), even("check").guarded_by_any(["g", "h"])]

  // Only two appearances of `x` that disagree could take the second one's path.
  text = each("(x or g or h) and check", "(x or g) and not x and check", "check and g and h")
  expect reorder(tree(text), checks) fails :unguarded_by_any(Note {
    guards: ["g", "h"],
    check: "check",
  })
}

test "a listed guard needn't be in the tree, or be described" {
  given = tree("g and check")
  expect reorder(given, [even("g", 9.0), even("check").guarded_by_any(["g", "h"])]).tree == given
}

test "noting a guard again, alone or in a list, changes nothing" {
  c = each(
    even("c").guarded_by("g"),
    even("c").guarded_by("g").guarded_by("g"),
    even("c").guarded_by_any(["g", "g"]),
    even("c").guarded_by("g").guarded_by_any(["g", "h"]),
  )

  expect reorder(tree("slow and g and c"), [even("slow", 19.0), even("g", 20.0), c])
    == plan_of("g and c and slow", 29.25, 25.25)
}

test "an empty list can never be met" {
  checks = [even("g"), even("slow", 50.0), even("check", 0.0).guarded_by_any([])]
  expect reorder(tree("g and check"), checks) fails :unguarded_by_any(Note {
    guards: [],
    check: "check",
  })

  given = tree("slow and ((g and false) or (slow and false)) and check")
  expect not can_skip(reorder(given, checks).tree, "check", [])
}

test "every list has to be met, and every plain guard too" {
  check = even("check").guarded_by_any(["a", "b"]).guarded_by("g").guarded_by_any(["c", "d"])
  checks = ["a", "b", "c", "d", "g"].map(name => even(name, 9.0)) + [check]
  expect reorder(tree("b and g and c and check"), checks).tree == tree("b and g and c and check")
  expect reorder(tree("a and d and check"), checks) fails :unguarded(_)
  expect reorder(tree("a and b and g and check"), checks) fails :unguarded_by_any(Note {
    guards: ["c", "d"],
    check: "check",
  })
}

expect "{Problem.unguarded_by_any(Note { guards: ["g", "h"], check: "check" })}"
  == "check can run without any of its guards g, h having run first"

expect "{Problem.unguarded_by_any(Note { guards: [], check: "check" })}"
  == "check has an empty list of guards, which can never be met"

fn can_skip(given: Condition, check: Str, guards: [Text]) -> Bool {
  has_path(given, check, (name, _) => not guards.has(name))
}

test "a list is refused just if a path skips it, and otherwise it keeps its protection" (
  seed: u64,
) {
  var rng = random.new(seed)
  for _ in 0..20 {
    parts = List.filled_by(1 + rng.below(2), _ => untidy_tree(edit rng))
    given: Condition = if rng.below(2) == 0 { :all(parts) } else { :any(parts) }
    var checks = random_checks(edit rng)
    for _ in 0..6 {
      at = rng.below(5)
      guards = List.filled_by(rng.below(4), _ => names[rng.below(6)])
      checks[at].guard_lists.push(guards)
      if can_skip(given, names[at], guards) {
        expect reorder(given, checks) fails :unguarded(_) | :unguarded_by_any(_)
        _ = checks[at].guard_lists.pop()
      }
    }

    reordered = reorder(given, checks).tree
    for check in checks.filter(check => not check.guard_lists.is_empty()) {
      expect not check.guard_lists.any(guards => can_skip(reordered, check.name, guards))
      expect guards_seen(given, check).has_all(guards_seen(reordered, check))
    }
  }
}

test "a list of one gets the plan that a plain guard does" (seed: u64) {
  var rng = random.new(seed)
  given = untidy_tree(edit rng)
  var plain = random_checks(edit rng)
  for _ in 0..8 {
    at = rng.below(5)
    plain[at].guards.push(names[rng.below(5)])
    _ = reorder(given, plain) catch :unguarded(_) { _ = plain[at].guards.pop() }
  }

  var listed = copy plain
  for edit check in listed {
    for guard in replace(edit check.guards, []) { check.guard_lists.push([guard]) }
  }

  expect reorder(given, listed) == reorder(given, plain)
}
