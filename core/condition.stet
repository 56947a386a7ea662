// A tree of named checks, and how it's run and printed.

// A group runs its parts in order, and stops as soon as its answer is known. So an empty `all`
// passes, and an empty `any` fails.
pub type Condition = check(Text) | negated(Condition) | all(List<Condition>) | any(List<Condition>)

// Returns the tree's answer. It calls `passes` with the name of each check that it reaches.
pub fn Condition.evaluate<E>(self, passes: fn(Str) -> Bool fails E) -> Bool fails E {
  match self {
    :check(name) => passes(name)
    :negated(inner) => not inner.evaluate(passes)
    :all(parts) => {
      for part in parts {
        if not part.evaluate(passes) { return false }
      }

      true
    }
    :any(parts) => {
      for part in parts {
        if part.evaluate(passes) { return true }
      }

      false
    }
  }
}

// Returns the name of each check, from left to right, as often as it appears.
pub fn Condition.names(self) -> List<Text> {
  var names = List<Text>()
  add_names(edit names, self)
  names
}

fn add_names(edit names: List<Text>, tree: Condition) {
  match tree {
    :check(name) => names.push(name)
    :negated(inner) => add_names(edit names, inner)
    :all(parts) | :any(parts) => {
      for part in parts { add_names(edit names, part) }
    }
  }
}

// Prints as `a and (b or not c)`. The text is for people, so names aren't quoted.
pub Condition is Shown {
  fn text(self) -> Text {
    var out = ""
    write(edit out, self, is_nested: false)
    out
  }
}

fn write(edit out: Text, tree: Condition, is_nested: Bool) {
  match tree {
    :check(name) => out.add(name)
    :negated(inner) => {
      out.add("not ")
      write(edit out, inner, is_nested: true)
    }
    :all(parts) | :any(parts) if parts.is_empty() => out.add("{tree is :all(_)}")
    :all(parts) | :any(parts) => {
      if is_nested { out.add("(") }
      for at, part in parts {
        if at > 0 {
          out.add(if tree is :all(_) { " and " } else { " or " })
        }

        write(edit out, part, is_nested: true)
      }

      if is_nested { out.add(")") }
    }
  }
}
