// A tree, unrolled into every path that a run of it could take. Costs are defined on this, and none
// of it is compiled.

import ./condition { Condition }
import ./meaning { History, Outcome, World, run, run_check, run_first }

// A check has what comes next if it passes, and what comes next if it fails.
pub spec type Flow = done(Bool) | check(Text, Flow, Flow)

pub spec fn flow_of(tree: Condition) -> Flow { flow_into(tree, :done(true), :done(false)) }

// Returns the paths through a tree, each followed by one of two flows, as its answer decides.
pub spec fn flow_into(tree: Condition, on_pass: Flow, on_fail: Flow) -> Flow {
  match tree {
    :check(name) => :check(name, on_pass, on_fail)
    :negated(inner) => flow_into(inner, on_fail, on_pass)
    :all(parts) => flow_of_group(parts, 0, true, on_pass, on_fail)
    :any(parts) => flow_of_group(parts, 0, false, on_fail, on_pass)
  }
}

// The same for the parts of a group from `start` on. It finishes if no part stops it.
pub spec fn flow_of_group(
  parts: [Condition],
  start: Int,
  is_all: Bool,
  on_finish: Flow,
  on_stop: Flow,
) -> Flow {
  if start < 0 or start >= parts.size { return on_finish }

  rest = flow_of_group(parts, start + 1, is_all, on_finish, on_stop)
  flow_of_part(parts[start], is_all, rest, on_stop)
}

pub spec fn flow_of_part(part: Condition, is_all: Bool, rest: Flow, on_stop: Flow) -> Flow {
  if is_all { flow_into(part, rest, on_stop) } else { flow_into(part, on_stop, rest) }
}

// The flow of two lists of parts as one group is that of the first, leading into the second.
pub proof fn flows_join(front: [Condition], back: [Condition], is_all: Bool) {
  claim every on_finish: Flow, on_stop: Flow {
    rest = flow_of_group(back, 0, is_all, on_finish, on_stop)
    flow_of_group(front + back, 0, is_all, on_finish, on_stop)
      == flow_of_group(front, 0, is_all, rest, on_stop)
  } by {
    flows_on(front, back, 0, is_all, on_finish, on_stop)
  }
}

proof fn flows_on(
  front: [Condition],
  back: [Condition],
  start: Int,
  is_all: Bool,
  on_finish: Flow,
  on_stop: Flow,
) {
  require 0 <= start <= front.size + back.size
  decreases front.size + back.size - start

  spec rest = flow_of_group(back, max(start - front.size, 0), is_all, on_finish, on_stop)
  claim flow_of_group(front + back, start, is_all, on_finish, on_stop)
    == flow_of_group(front, start, is_all, rest, on_stop)

  if start < front.size + back.size { flows_on(front, back, start + 1, is_all, on_finish, on_stop) }
}

// Takes the path that a world chooses.
pub spec fn follow(flow: Flow, world: World, history: History) -> Outcome {
  match flow {
    :done(answer) => Outcome { answer, history }
    :check(name, on_pass, on_fail) => {
      step = run_check(name, world, history)
      if step.answer {
        follow(on_pass, world, step.history)
      } else {
        follow(on_fail, world, step.history)
      }
    }
  }
}

// A tree's flow means just what the tree does.
pub proof fn flow_is_faithful(tree: Condition, world: World, history: History) {
  claim follow(flow_of(tree), world, history) == run(tree, world, history)

  follows_into(tree, :done(true), :done(false), world, history)
}

proof fn follows_into(
  tree: Condition,
  on_pass: Flow,
  on_fail: Flow,
  world: World,
  history: History,
) {
  spec outcome = run(tree, world, history)
  claim follow(flow_into(tree, on_pass, on_fail), world, history)
    == follow(if outcome.answer { on_pass } else { on_fail }, world, outcome.history)

  match tree {
    :check(_) => {}
    :negated(inner) => follows_into(inner, on_fail, on_pass, world, history)
    :all(parts) => follows_first(parts, parts.size, true, on_pass, on_fail, world, history)
    :any(parts) => follows_first(parts, parts.size, false, on_fail, on_pass, world, history)
  }
}

proof fn follows_first(
  parts: [Condition],
  count: Int,
  is_all: Bool,
  on_finish: Flow,
  on_stop: Flow,
  world: World,
  history: History,
) {
  require 0 <= count <= parts.size

  spec so_far = run_first(parts, count, is_all, world, history)
  spec rest = flow_of_group(parts, count, is_all, on_finish, on_stop)
  claim follow(flow_of_group(parts, 0, is_all, on_finish, on_stop), world, history)
    == follow(if so_far.answer == is_all { rest } else { on_stop }, world, so_far.history)

  if count > 0 {
    follows_first(parts, count - 1, is_all, on_finish, on_stop, world, history)
    before = run_first(parts, count - 1, is_all, world, history).history
    if is_all {
      follows_into(parts[count - 1], rest, on_stop, world, before)
    } else {
      follows_into(parts[count - 1], on_stop, rest, world, before)
    }
  }
}
