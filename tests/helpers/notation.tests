// Lets a test write a tree the way that it's printed.

import checkorder { Condition, Plan }

// Reads text such as "a and not (b or c)". A group can't mix `and` with `or`.
pub fn tree(text: Str) -> Condition {
  spaced = text.replace("(", " ( ").replace(")", " ) ")
  var words: List<Text> = spaced.words().map(word => "{word}").reversed()
  read_group(edit words)
}

fn read_group(edit words: List<Text>) -> Condition {
  var parts: List<Condition> = [read_part(edit words)], joiner = ""
  while words.pop() is some(word) and word != ")" {
    if joiner != "" and joiner != word { panic("a group mixes its joiners") }
    joiner = word
    parts.push(read_part(edit words))
  }

  match joiner {
    "" => parts[0]
    "and" => :all(parts)
    "or" => :any(parts)
    else => panic("expected and or or")
  }
}

fn read_part(edit words: List<Text>) -> Condition {
  word = words.pop() else panic("the text ends too soon")
  match word {
    "(" => read_group(edit words)
    "not" => :negated(read_part(edit words))
    "true" => :all([])
    "false" => :any([])
    else => :check(word)
  }
}

// A plan whose costs are exact.
pub fn plan_of(text: Str, cost_before: F64, cost_after: F64) -> Plan {
  Plan { tree: tree(text), cost_before, cost_after, is_exact: true }
}
