// What it means to run a tree. The package's claims are written in these terms, and none of this is
// compiled.

import ./checks { Note }
import ./condition { Condition }

// Stands for one input, and everything else that checks can see. A run of a check in `effects` is
// added to a history, and may change what any check says from then on. So a check passes if
// `passing` has its name with the length of the history.
pub data World { effects: Set<Text>, passing: Set<(Text, Int)> }

pub spec data History { names: List<Text> }
pub spec data Outcome { answer: Bool, history: History }

pub spec fn run(tree: Condition, world: World, history: History) -> Outcome {
  match tree {
    :check(name) => run_check(name, world, history)
    :negated(inner) => negated_if(true, run(inner, world, history))
    :all(parts) => run_first(parts, parts.size, true, world, history)
    :any(parts) => run_first(parts, parts.size, false, world, history)
  }
}

pub spec fn run_check(name: Str, world: World, history: History) -> Outcome {
  Outcome {
    answer: world.passing.has((name, history.names.size)),
    history: if world.effects.has(name) {
      History { names: history.names + [name] }
    } else {
      history
    },
  }
}

// Runs the first `count` parts of a group. An `all` carries on while they pass, and an `any` while
// they fail.
pub spec fn run_first(
  parts: [Condition],
  count: Int,
  is_all: Bool,
  world: World,
  history: History,
) -> Outcome {
  if count <= 0 or count > parts.size { return Outcome { answer: is_all, history } }

  so_far = run_first(parts, count - 1, is_all, world, history)
  if so_far.answer == is_all { run(parts[count - 1], world, so_far.history) } else { so_far }
}

pub spec fn run_group(parts: [Condition], is_all: Bool, world: World, history: History) -> Outcome {
  run_first(parts, parts.size, is_all, world, history)
}

pub spec fn negated_if(is_negated: Bool, outcome: Outcome) -> Outcome {
  Outcome { answer: outcome.answer != is_negated, history: outcome.history }
}

// One call of a check, and what it returned. A call that failed has no answer.
pub data Call { name: Text, answer: Bool? }

// Returns the history that some calls leave, or none if the world would have answered one
// otherwise. A call that failed could have had either answer, and its side effect counts.
pub spec fn history_after(calls: [Call], world: World) -> History? {
  last = calls.last() else return History { names: [] }
  before = try history_after(calls[..calls.size - 1], world)
  outcome = run_check(last.name, world, before)
  if last.answer is none or last.answer == outcome.answer { outcome.history } else { none }
}

// Each run of the check comes after a run of one of the guards.
pub spec fn History.keeps(self, note: Note) -> Bool {
  opaque
  every at in 0..@names.size {
    if @names[at] == note.check {
      any earlier in 0..at { note.guards.has(@names[earlier]) }
    }
  }
}

// Once a part has stopped a group, the parts after it make no difference.
pub proof fn stays_stopped(parts: [Condition], count: Int, later: Int, is_all: Bool) {
  require 0 <= count <= later <= parts.size
  claim every world: World, history: History {
    so_far = run_first(parts, count, is_all, world, history)
    if so_far.answer != is_all { run_first(parts, later, is_all, world, history) == so_far }
  }

  if count < later { stays_stopped(parts, count, later - 1, is_all) }
}

proof fn runs_on(
  front: [Condition],
  back: [Condition],
  count: Int,
  is_all: Bool,
  world: World,
  history: History,
) {
  require 0 <= count <= back.size

  spec so_far = run_group(front, is_all, world, history)
  claim run_first(front + back, front.size + count, is_all, world, history)
    == if so_far.answer == is_all {
      run_first(back, count, is_all, world, so_far.history)
    } else {
      so_far
    }

  if count > 0 { runs_on(front, back, count - 1, is_all, world, history) }
}

// Running two lists of parts as one group is running the first, and then perhaps the second.
pub proof fn groups_join(front: [Condition], back: [Condition], is_all: Bool) {
  claim every world: World, history: History {
    so_far = run_group(front, is_all, world, history)
    run_group(front + back, is_all, world, history)
      == if so_far.answer == is_all {
        run_group(back, is_all, world, so_far.history)
      } else {
        so_far
      }
  } by {
    runs_on(front, back, back.size, is_all, world, history)
  }
}

// Two trees give the same answer and have the same side effects, as long as the only checks with
// side effects are among `effects`.
pub spec fn are_equivalent(a: Condition, b: Condition, effects: Set<Text>) -> Bool {
  every world: World, history: History {
    if effects.has_all(world.effects) { run(a, world, history) == run(b, world, history) }
  }
}

pub spec fn has_no_effects(tree: Condition, effects: Set<Text>) -> Bool {
  every world: World {
    if effects.has_all(world.effects) { is_harmless(tree, world) }
  }
}

pub spec fn is_harmless(tree: Condition, world: World) -> Bool {
  every history: History { run(tree, world, history).history == history }
}

// Without side effects, a group's answer depends only on whether some part stops it.
proof fn order_is_irrelevant(
  parts: [Condition],
  count: Int,
  is_all: Bool,
  world: World,
  history: History,
) {
  require 0 <= count <= parts.size
  require every part in parts { run(part, world, history).history == history }

  spec outcome = run_first(parts, count, is_all, world, history)
  claim outcome.history == history
  claim (outcome.answer == is_all)
    == every at in 0..count { run(parts[at], world, history).answer == is_all }

  if count > 0 {
    order_is_irrelevant(parts, count - 1, is_all, world, history)
  }
}

proof fn shuffle_runs_alike(
  a: [Condition],
  b: [Condition],
  is_all: Bool,
  world: World,
  history: History,
) {
  require is_permutation(a, b)
  require every part in b { run(part, world, history).history == history }
  claim run_group(a, is_all, world, history) == run_group(b, is_all, world, history)

  order_is_irrelevant(a, a.size, is_all, world, history)
  order_is_irrelevant(b, b.size, is_all, world, history)
}

// The last parts of a group can be put in any order, if they have no side effects.
pub proof fn tail_can_be_shuffled(front: [Condition], shuffled: [Condition], tail: [Condition]) {
  require is_permutation(shuffled, tail)
  claim every is_all: Bool, world: World, history: History {
    if every part in tail { is_harmless(part, world) } {
      run_group(front + shuffled, is_all, world, history)
        == run_group(front + tail, is_all, world, history)
    }
  } by {
    runs_on(front, shuffled, shuffled.size, is_all, world, history)
    runs_on(front, tail, tail.size, is_all, world, history)
    shuffle_runs_alike(
      shuffled,
      tail,
      is_all,
      world,
      run_group(front, is_all, world, history).history,
    )
  }
}
