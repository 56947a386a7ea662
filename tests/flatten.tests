import checkorder { Condition, flatten }
import random
import ./helpers/models { passes, run }
import ./helpers/notation { tree }
import ./helpers/random_trees { untidy_tree }

fn flat(text: Str) -> Text { "{flatten(tree(text))}" }

expect flat("(a and b) and (c and (d or (e or f)))") == "a and b and c and (d or e or f)"
expect flat("a and not (b or not c)") == "a and not b and c"
expect flat("not not a") == "a"
expect flat("a and true") == "a"
expect flat("a and not true") == "a and false"
expect flat("a and (false or (b and c))") == "a and b and c"

fn is_flat(node: Condition) -> Bool {
  match node {
    :check(_) => true
    :negated(inner) => inner is :check(_)
    :all(parts) => parts.size != 1 and parts.all(part => part is not :all(_) and is_flat(part))
    :any(parts) => parts.size != 1 and parts.all(part => part is not :any(_) and is_flat(part))
  }
}

test "a flattened tree is flat, and runs just as the original does" (seed: u64) {
  var rng = random.new(seed)
  original = untidy_tree(edit rng)
  flattened = flatten(original)
  expect is_flat(flattened)
  for input in 0..32 {
    expect run(flattened, input) == run(original, input)
    expect original.evaluate(name => passes(input, name)) == run(original, input).answer
  }
}
