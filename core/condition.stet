// A tree of named checks, and how it's run and printed.

import ./layout { names_in }
import ./meaning { Call, History, Outcome, World, history_after, run, run_first, stays_stopped }

// A group runs its parts in order, and stops as soon as its answer is known. So an empty `all`
// passes, and an empty `any` fails.
pub type Condition = check(Text) | negated(Condition) | all(List<Condition>) | any(List<Condition>)

// Returns the tree's answer. It calls `passes` with the name of each check that it reaches.
pub fn Condition.evaluate<E>(self, passes: fn(Str) -> Bool fails E) -> Bool fails E {
  // A claim can only call a function that changes nothing. The first claim of `walk` covers any.
  claim if succeeds {
    every world: World {
      if is_described_by(passes, world) { result == run(self, world, History { names: [] }).answer }
    }
  }

  var calls: ProofOnly<List<Call>> = proof_only([])
  walk(self, passes, edit calls)
}

// `calls` lets claims speak of the calls of `passes`. It isn't compiled.
fn walk<E>(
  tree: Condition,
  passes: fn(Str) -> Bool fails E,
  edit calls: ProofOnly<List<Call>>,
) -> Bool fails E {
  // In any world that would have given the same answers to these calls, `run` gives this result and
  // has the same side effects.
  claim if succeeds {
    every world: World {
      if history_after(calls, world) is some(history) {
        history_after(old calls, world) is some(before)
          and run(tree, world, before) == Outcome { answer: result, history }
      }
    }
  }

  claim if succeeds {
    every world: World {
      if is_described_by(passes, world)
          and history_after(old calls, world) == History { names: [] } {
        history_after(calls, world) == History { names: [] }
      }
    }
  }

  match tree {
    :check(name) => {
      answer = passes(name)
      calls = proof_only(calls + [Call { name, answer }])
      answer
    }
    :negated(inner) => not walk(inner, passes, edit calls)
    :all(parts) | :any(parts) => {
      is_all = tree is :all(_)
      for at, part in parts {
        invariant every world: World {
          if history_after(calls, world) is some(history) {
            history_after(old calls, world) is some(before)
              and run_first(parts, at, is_all, world, before) == Outcome { answer: is_all, history }
          }
        }

        if walk(part, passes, edit calls) != is_all {
          proof stays_stopped(parts, at + 1, parts.size, is_all)
          return not is_all
        }
      }

      is_all
    }
  }
}

// The world has no side effects, and gives the answers that `passes` does.
spec fn is_described_by<E>(passes: fn(Str) -> Bool fails E, world: World) -> Bool {
  world.effects.is_empty() and every name: Text {
    passes(name) returns answer and answer == world.passing.has((name, 0))
  }
}

// Returns the name of each check, from left to right, as often as it appears.
pub fn Condition.names(self) -> List<Text> {
  claim result == names_in(self)

  var names = List<Text>()
  add_names(edit names, self)
  names
}

fn add_names(edit names: List<Text>, tree: Condition) {
  claim names == old names + names_in(tree)

  match tree {
    :check(name) => names.push(name)
    :negated(inner) => add_names(edit names, inner)
    :all(parts) | :any(parts) => {
      for part in parts { add_names(edit names, part) }
    }
  }
}

// Prints as `a and (b or not c)`. The text is for people, so names aren't quoted.
pub Condition is Shown {
  fn text(self) -> Text {
    var out = ""
    write(edit out, self, is_nested: false)
    out
  }
}

fn write(edit out: Text, tree: Condition, is_nested: Bool) {
  match tree {
    :check(name) => out.add(name)
    :negated(inner) => {
      out.add("not ")
      write(edit out, inner, is_nested: true)
    }
    :all(parts) | :any(parts) if parts.is_empty() => out.add("{tree is :all(_)}")
    :all(parts) | :any(parts) => {
      if is_nested { out.add("(") }
      for at, part in parts {
        if at > 0 {
          out.add(if tree is :all(_) { " and " } else { " or " })
        }

        write(edit out, part, is_nested: true)
      }

      if is_nested { out.add(")") }
    }
  }
}
