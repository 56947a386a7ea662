// A guard that runs first is no protection if its check now runs on the other answer.

import checkorder { Check, Condition, reorder }
import random
import ./helpers/models { has_path, passes }
import ./helpers/notation { tree }
import ./helpers/random_trees { names, random_checks, untidy_tree }

// Says whether a check can run when its guards always answer as `input` says.
fn can_run(given: Condition, check: Check, input: Int) -> Bool {
  has_path(given, check.name, (name, answer) => {
    not check.guards.has(name) or answer == passes(input, name)
  })
}

// The guards have to be among the first three of `names`.
fn expect_no_new_answers(given: Condition, checks: [Check]) {
  reordered = reorder(given, checks).tree catch :unguarded(_) { return }
  for check in checks.filter(check => not check.guards.is_empty()) {
    for input in 0..8 {
      if can_run(reordered, check, input) { expect can_run(given, check, input) }
    }
  }
}

test "a check isn't moved to where its guard has given the other answer" {
  checks = [Check.estimated("a", 3.0, 9.0 / 16.0), Check.estimated("b", 3.0, 1.0).guarded_by("a")]
  given = tree("a or not b or not a or b")
  expect reorder(given, checks).tree == tree("a or not a or b or not b")
  expect_no_new_answers(given, checks)
}

// Cost alone would put `b` and `c` last.
const eager: List<Check> = [
  Check.estimated("a", 1.0, 0.5),
  Check.estimated("b", 50.0, 0.875),
  Check.estimated("c", 50.0, 0.875).guarded_by("b"),
  Check.estimated("d", 1.0, 0.125).guarded_by("a"),
  Check.estimated("e", 1.0, 0.125).guarded_by("a").guarded_by("b"),
  Check.estimated("f", 1.0, 0.125).guarded_by("b"),
]

test "an appearance that its guards rule out stays ruled out" {
  text = each(
    "b and ((not b and f) or (a and d))",
    "(not a or (not a and b)) and a and d",
    "(not a or not b) and a and b and e",
  )

  expect reorder(tree(text), eager) succeeds
  expect_no_new_answers(tree(text), eager)
}

test "an appearance that an empty group rules out stays ruled out" {
  given = tree("(a and d) or (not a and b and ((c and false) or (c and false)) and d)")
  expect not can_run(given, eager[3], input: 0)
  expect not can_run(reorder(given, eager).tree, eager[3], input: 0)
}

test "no short group of one guard and one check lets a new answer through" {
  literals = ["a", "not a", "b", "not b"]
  words = [each(0..2), each(0..4), each(0..4), each(0..4)].map(at => literals[at])
  given = tree(words.join(each(" and ", " or ")))
  for guard_rate in [0.125, 0.4375, 0.5625, 0.875] {
    for rate in [0.0, 0.5, 1.0] {
      check = Check.estimated("b", 3.0, rate).guarded_by("a")
      expect_no_new_answers(given, [Check.estimated("a", 3.0, guard_rate), check])
    }
  }
}

test "whatever is repeated, a check runs on no new answers from its guards" (seed: u64) {
  var rng = random.new(seed)
  for _ in 0..20 {
    var checks = random_checks(edit rng)
    for at in 1..5 {
      for guard in names[..min(at, 3)] {
        if rng.below(4) == 0 { checks[at].guards.push(guard) }
      }
    }

    // Few random trees would be accepted, unless some guards are put at the front.
    var parts = List<Condition>()
    for guard in names[..rng.below(4)] {
      parts.push(if rng.below(2) == 0 { :check(guard) } else { :negated(:check(guard)) })
    }

    parts.push(untidy_tree(edit rng))
    parts.push(untidy_tree(edit rng))
    expect_no_new_answers(if rng.below(2) == 0 { :all(parts) } else { :any(parts) }, checks)
  }
}
