// Random trees, and a plain way to run them that uses none of the package's code.

import checkorder { Check, Condition, Estimate }
import random

pub const names: List<Text> = ["a", "b", "c", "d", "e", "f", "g"]

// Returns a tree of any shape that has these checks, in this order.
pub fn random_tree(edit rng: random.Rng, leaves: [Text]) -> Condition {
  if rng.below(6) == 0 { return :negated(random_tree(edit rng, leaves)) }
  if leaves.size == 1 and rng.below(8) > 0 { return :check(leaves[0]) }

  var parts = List<Condition>(), start = 0
  while start < leaves.size {
    size = if rng.below(2) == 0 { 1 } else { 1 + rng.below(leaves.size - start) }
    parts.push(random_tree(edit rng, leaves[start..start + size]))
    start += size
  }

  if rng.below(2) == 0 { :all(parts) } else { :any(parts) }
}

// Returns a tree in which checks may be repeated, and groups may be empty.
pub fn untidy_tree(edit rng: random.Rng) -> Condition {
  var leaves = List<Text>()
  for _ in 0..1 + rng.below(9) { leaves.push(names[rng.below(5)]) }

  var tree = random_tree(edit rng, leaves)
  add_empty_groups(edit rng, edit tree)
  tree
}

fn add_empty_groups(edit rng: random.Rng, edit tree: Condition) {
  match edit tree {
    :check(_) => {}
    :negated(inner) => add_empty_groups(edit rng, edit inner)
    :all(parts) | :any(parts) => {
      for edit part in parts { add_empty_groups(edit rng, edit part) }
      if rng.below(12) == 0 {
        empty: Condition = if rng.below(2) == 0 { :all([]) } else { :any([]) }
        parts.insert(rng.below(parts.size + 1), empty)
      }
    }
  }
}

pub data Run { answer: Bool, ran: List<Text> }

// An input has a bit for each of `names`, which is set if that check passes.
pub fn passes(input: Int, name: Str) -> Bool { ((input >> (name[0] - 'a')) & 1) == 1 }

pub fn run(tree: Condition, input: Int) -> Run {
  match tree {
    :check(name) => Run { answer: passes(input, name), ran: [name] }
    :negated(inner) => {
      inside = run(inner, input)
      Run { answer: not inside.answer, ran: inside.ran }
    }
    :all(parts) | :any(parts) => {
      carries_on = tree is :all(_)
      var so_far = Run { answer: carries_on, ran: [] }
      for part in parts {
        if so_far.answer != carries_on { break }
        next = run(part, input)
        so_far = Run { answer: next.answer, ran: so_far.ran + next.ran }
      }

      so_far
    }
  }
}

// Returns what a check's guards say, or would say, on each input that runs the check. The tree only
// has the first five of `names`.
pub fn guards_seen(tree: Condition, check: Check) -> Set<List<Bool>> {
  guards = check.guards + check.guard_lists.flat_map(list => list)
  var seen = Set<List<Bool>>()
  for input in 0..32 {
    if run(tree, input).ran.has(check.name) { seen.add(guards.map(guard => passes(input, guard))) }
  }

  seen
}

// Describes each of `names`. Ties, free checks and certain answers are all common, and the numbers
// are so short that floats hold a small tree's costs exactly.
pub fn random_checks(edit rng: random.Rng) -> List<Check> {
  var checks = List<Check>()
  for name in names {
    cost = if rng.below(2) == 0 { rng.below(4) } else { rng.below(100) }
    checks.push(Check.estimated(name, F64(cost), F64(rng.below(9)) / 8.0))
  }

  checks
}

// Adds up what each input costs, weighted by its chance. `checks` has estimates for the first few
// of `names`.
pub fn mean_cost(tree: Condition, checks: [Check]) -> F64 {
  var total = 0.0
  for input in 0..1 << checks.size {
    var chance = 1.0
    for check in checks {
      rate = estimate_of(check).pass_rate
      chance *= if passes(input, check.name) { rate } else { 1.0 - rate }
    }

    total += chance * run_on_average(tree, checks, input).cost
  }

  total
}

fn estimate_of(check: Check) -> Estimate {
  :estimate(given) = check.evidence else panic("expected an estimate")
  given
}

// The input decides every check but those with side effects, each run of which is a fresh draw.
fn run_on_average(tree: Condition, checks: [Check], input: Int) -> Estimate {
  match tree {
    :check(name) => {
      check = checks[name[0] - 'a']
      if check.has_side_effects { return estimate_of(check) }
      Estimate { ..estimate_of(check), pass_rate: if passes(input, name) { 1.0 } else { 0.0 } }
    }
    :negated(inner) => {
      inside = run_on_average(inner, checks, input)
      Estimate { ..inside, pass_rate: 1.0 - inside.pass_rate }
    }
    :all(parts) | :any(parts) => {
      is_all = tree is :all(_)
      var cost = 0.0, chance = 1.0
      for part in parts {
        next = run_on_average(part, checks, input)
        cost += chance * next.cost
        chance *= if is_all { next.pass_rate } else { 1.0 - next.pass_rate }
      }

      Estimate { cost, pass_rate: if is_all { chance } else { 1.0 - chance } }
    }
  }
}
