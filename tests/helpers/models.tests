// Slow, plain ways to work out what a tree does. They share nothing with the code that reorders.

import checkorder { Check, Condition, Estimate }

pub data Run { answer: Bool, ran: List<Text> }

// An input has a bit for each of `names`, which is set if that check passes.
pub fn passes(input: Int, name: Str) -> Bool { ((input >> (name[0] - 'a')) & 1) == 1 }

pub fn run(tree: Condition, input: Int) -> Run {
  match tree {
    :check(name) => Run { answer: passes(input, name), ran: [name] }
    :negated(inner) => {
      inside = run(inner, input)
      Run { answer: not inside.answer, ran: inside.ran }
    }
    :all(parts) | :any(parts) => {
      carries_on = tree is :all(_)
      var so_far = Run { answer: carries_on, ran: [] }
      for part in parts {
        if so_far.answer != carries_on { break }
        next = run(part, input)
        so_far = Run { answer: next.answer, ran: so_far.ran + next.ran }
      }

      so_far
    }
  }
}

// Returns what a check's guards say, or would say, on each input that runs the check. The tree only
// has the first five of `names`.
pub fn guards_seen(tree: Condition, check: Check) -> Set<List<Bool>> {
  guards = check.guards + check.guard_lists.flat_map(list => list)
  var seen = Set<List<Bool>>()
  for input in 0..32 {
    if run(tree, input).ran.has(check.name) { seen.add(guards.map(guard => passes(input, guard))) }
  }

  seen
}

// Adds up what each input costs, weighted by its chance. `checks` has estimates for the first few
// of `names`.
pub fn mean_cost(tree: Condition, checks: [Check]) -> F64 {
  var total = 0.0
  for input in 0..1 << checks.size {
    var chance = 1.0
    for check in checks {
      rate = estimate_of(check).pass_rate
      chance *= if passes(input, check.name) { rate } else { 1.0 - rate }
    }

    total += chance * run_on_average(tree, checks, input).cost
  }

  total
}

fn estimate_of(check: Check) -> Estimate {
  :estimate(given) = check.evidence else panic("expected an estimate")
  given
}

// The input decides every check but those with side effects, each run of which is a fresh draw.
fn run_on_average(tree: Condition, checks: [Check], input: Int) -> Estimate {
  match tree {
    :check(name) => {
      check = checks[name[0] - 'a']
      if check.has_side_effects { return estimate_of(check) }
      Estimate { ..estimate_of(check), pass_rate: if passes(input, name) { 1.0 } else { 0.0 } }
    }
    :negated(inner) => {
      inside = run_on_average(inner, checks, input)
      Estimate { ..inside, pass_rate: 1.0 - inside.pass_rate }
    }
    :all(parts) | :any(parts) => {
      is_all = tree is :all(_)
      var cost = 0.0, chance = 1.0
      for part in parts {
        next = run_on_average(part, checks, input)
        cost += chance * next.cost
        chance *= if is_all { next.pass_rate } else { 1.0 - next.pass_rate }
      }

      Estimate { cost, pass_rate: if is_all { chance } else { 1.0 - chance } }
    }
  }
}

pub fn is_marked(name: Str, checks: [Check]) -> Bool {
  checks.any(check => check.name == name and check.has_side_effects)
}

// Says whether one flat tree can be reordered into another, with no unmeasured part getting ahead
// of a sibling that came before it.
pub fn can_become(given: Condition, moved: Condition, measured: Set<Text>) -> Bool {
  match (given, moved) {
    (:all(parts), :all(others)) | (:any(parts), :any(others)) =>
      parts.size == others.size and can_line_up(parts, others, measured)
    else => given == moved
  }
}

fn can_line_up(parts: [Condition], moved: [Condition], measured: Set<Text>) -> Bool {
  for at, part in parts {
    inside = part.names()
    if (at == 0 or inside.is_empty() or inside.any(name => measured.has(name)))
        and can_become(part, moved[0], measured)
        and can_line_up(parts[..at] + parts[at + 1..], moved[1..], measured) {
      return true
    }
  }

  parts.is_empty()
}

type Halt = reached | ruled_out | out_of_tosses

// Says whether some path gets to the check, by answers that are all allowed. Each run of a check is
// the toss of a coin, even if it's a repeat, and `tosses` has those so far.
pub fn has_path(
  tree: Condition,
  check: Str,
  allows: fn(Str, Bool) -> Bool,
  tosses: [Bool] = [],
) -> Bool {
  var used = 0
  _ = tree.evaluate(name => {
    if name == check { fail Halt.reached }
    answer = tosses.get(used) else fail Halt.out_of_tosses
    if not allows(name, answer) { fail Halt.ruled_out }
    used += 1
    answer
  }) catch halt {
    if halt is not :out_of_tosses { return halt is :reached }
    return [true, false].any(toss => has_path(tree, check, allows, tosses + [toss]))
  }

  false
}
