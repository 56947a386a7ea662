import random
import ./catalog { Catalog }
import ./checks { Check }
import ./usage { Usage }
import /tests/helpers/models
import /tests/helpers/notation { tree }
import /tests/helpers/random_trees { names, random_tree, untidy_tree }

// Says whether "a" is found to be sure to run before "b".
fn is_guarded(given: Condition) -> Bool {
  var described = names.map(name => Check.estimated(name, 1.0, 0.5))
  described[1].guards = ["a"]
  first_unguarded(given, Catalog(given, Usage(given), described).notes) is none
}

test "a guard that always runs first is accepted, whatever its answer" {
  expect is_guarded(
    tree(
      each(
        "a and b",
        "not a or (c and b)",
        "(a or c) and b",
        "(c and a) and b",
        "(a and b) or (c and a and b)",
        "((c and a) or (d and a)) and b",
        "c and d",
      )
    )
  )
}

test "a guard that's late, missing or can be skipped is found" {
  expect not is_guarded(
    tree(
      each(
        "b and a",
        "b",
        "(c or a) and b",
        "(c and a) or b",
        "not (c and a) and b",
        "(c and a and b) or b",
      )
    )
  )
}

fn is_guarded_on_every_input(given: Condition) -> Bool {
  for input in 0..128 {
    ran = models.run(given, input).ran
    if ran.find("b") is some(at) and not ran[..at].has("a") { return false }
  }

  true
}

test "where no check is repeated, the verdict is exact" (seed: u64) {
  var rng = random.new(seed), leaves = copy names[..2 + rng.below(6)]
  rng.shuffle(edit leaves)
  given = random_tree(edit rng, leaves)
  expect is_guarded(given) == is_guarded_on_every_input(given)
}

test "no tree is accepted in which a check can run unguarded" (seed: u64) {
  var rng = random.new(seed)
  given = untidy_tree(edit rng)
  if is_guarded(given) { expect is_guarded_on_every_input(given) }
}
