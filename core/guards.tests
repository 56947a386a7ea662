import random
import ./catalog { Catalog }
import ./checks { Check }
import /tests/notation { tree }
import /tests/samples { names, random_tree, untidy_tree }

// Says whether "a" is found to be sure to run before "b".
fn is_guarded(sample: Condition) -> Bool {
  var described = names.map(name => Check.estimated(name, 1.0, 0.5))
  described[1].guards = ["a"]
  first_unguarded(sample, Catalog(sample, described).notes) is none
}

test "a guard that always runs first is accepted, whatever its answer" {
  expect is_guarded(
    tree(
      each(
        "a and b",
        "not a or (c and b)",
        "(a or c) and b",
        "(c and a) and b",
        "(a and b) or (c and a and b)",
        "((c and a) or (d and a)) and b",
        "c and d",
      )
    )
  )
}

test "a guard that's late, missing or can be skipped is found" {
  expect not is_guarded(
    tree(
      each(
        "b and a",
        "b",
        "(c or a) and b",
        "(c and a) or b",
        "not (c and a) and b",
        "(c and a and b) or b",
      )
    )
  )
}

fn is_guarded_on_every_input(sample: Condition) -> Bool {
  for input in 0..128 {
    ran = samples.run(sample, input).ran
    if ran.find("b") is some(at) and not ran[..at].has("a") { return false }
  }

  true
}

test "where no check is repeated, the verdict is exact" (seed: u64) {
  var rng = random.new(seed), leaves = copy names[..2 + rng.below(6)]
  rng.shuffle(edit leaves)
  sample = random_tree(edit rng, leaves)
  expect is_guarded(sample) == is_guarded_on_every_input(sample)
}

test "no tree is accepted in which a check can run unguarded" (seed: u64) {
  var rng = random.new(seed)
  sample = untidy_tree(edit rng)
  if is_guarded(sample) { expect is_guarded_on_every_input(sample) }
}
