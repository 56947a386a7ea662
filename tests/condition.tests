import checkorder { Condition }
import random
import ./helpers/models { Run, passes, run }
import ./helpers/notation { tree }
import ./helpers/random_trees { untidy_tree }

type Offline {}

test "a tree prints with its nesting" {
  nested: Condition = :all([:check("a"), :any([:check("b"), :negated(:check("c"))])])
  expect "{nested}" == "a and (b or not c)"

  text = each("a", "not not a", "not (a and b) or c", "(a and b) and c", "true or false")
  expect "{tree(text)}" == text
}

test "a group stops as soon as its answer is known" {
  var ran = ""
  answer = tree("(a or b or c) and not d and e and f").evaluate(name => {
    ran.add(name)
    name == "b"
  })

  expect not answer
  expect ran == "abde"
}

test "the checks are called just as a plain model calls them" (seed: u64) {
  var rng = random.new(seed)
  given = untidy_tree(edit rng)
  for input in 0..32 {
    var ran = List<Text>()
    answer = given.evaluate(name => {
      ran.push(name)
      passes(input, name)
    })

    expect Run { answer, ran } == run(given, input)
  }
}

test "an empty all passes, and an empty any fails" {
  expect Condition.all([]).evaluate(_ => false)
  expect not Condition.any([]).evaluate(_ => true)
}

test "a check's failure reaches the caller" {
  expect tree("a and b").evaluate(name => {
    if name == "b" { fail Offline {} }
    true
  }) fails Offline {}
}
