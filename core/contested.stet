// Finds the repeated checks that could be keeping a guarded check from running.
//
// In `(empty and urgent) or (urgent and parse)`, an empty message only gets past the first branch
// if `urgent` fails, and only gets on to `parse` if it passes. So `urgent` is contested: it
// protects `parse` without being its guard. A check that's only ever needed to give one answer can
// give that answer everywhere, so its repeats rule nothing out.

part proofs/contested

import ./checks { Check }
import ./condition { Condition }
import ./flow { flow_of }
import ./inputs { Input, path_has_an_input, runs_on_one_like }
import ./layout { names_in }
import ./protection { first_have_an_answer }
import ./reach {
  Scenario, can_get_past, can_give, can_stop, one_part_further, paths_are_reaches, reaches,
  reaches_within,
}

// The checks that appear more than once, those that are guards, and those that have guards.
pub data Roles { repeated: Set<Text>, guards: Set<Text>, guarded: Set<Text> }

// An answer from a repeated check.
type Demand { name: Text, answer: Bool }

// What it takes for a branch to give one answer. It's free if it can whatever its guards and its
// repeated checks say. Otherwise it may make any of the demands.
type Way { is_free: Bool, demands: Set<Demand> = Set() }

type Ways { to_pass: Way, to_fail: Way, has_guarded: Bool }

pub fn contested_in(tree: Condition, roles: Roles) -> Set<Text> {
  claim roles.repeated.has_all(result)
  claim if lists_repeats(roles.repeated, tree) { settle_paths(result, tree, roles) }

  if roles.repeated.is_empty() or roles.guarded.is_empty() {
    proof nothing_to_contest(tree, roles)
    return Set()
  }

  var made = Set<Demand>()
  _ = ways_of(tree, roles, edit made)
  contested = roles.repeated.filter(name => {
    made.has(Demand { name, answer: true }) and made.has(Demand { name, answer: false })
  })

  proof demands_can_be_met(contested, made, tree, roles)
  contested
}

// Adds to `made` each demand that a run may make on its way to a guarded check in the tree. Those
// are left out of the result.
fn ways_of(tree: Condition, roles: Roles, edit made: Set<Demand>) -> Ways {
  claim made.has_all(old made) and describes(result, made, tree, roles)

  match tree {
    :check(name) => Ways {
      to_pass: way_to(Demand { name, answer: true }, roles),
      to_fail: way_to(Demand { name, answer: false }, roles),
      has_guarded: roles.guarded.has(name),
    }
    :negated(inner) => negated(ways_of(inner, roles, edit made))
    :all(parts) => ways_of_all(parts, are_negated: false, roles, edit made)
    :any(parts) => negated(ways_of_all(parts, are_negated: true, roles, edit made))
  }
}

fn way_to(demand: Demand, roles: Roles) -> Way {
  if not roles.repeated.has(demand.name) {
    return Way { is_free: not roles.guards.has(demand.name) }
  }

  var demands = Set<Demand>()
  demands.add(demand)
  Way { is_free: false, demands }
}

fn negated(take ways: Ways) -> Ways {
  Ways { to_pass, to_fail, has_guarded } = take ways
  Ways { to_pass: to_fail, to_fail: to_pass, has_guarded }
}

fn ways_of_all(
  parts: [Condition],
  are_negated: Bool,
  roles: Roles,
  edit made: Set<Demand>,
) -> Ways {
  claim made.has_all(old made)
  claim describes_first(result, made, parts, parts.size, not are_negated, roles)

  var ways = Ways {
    to_pass: Way { is_free: true },
    to_fail: Way { is_free: false },
    has_guarded: false,
  }

  for at, part in parts {
    invariant made.has_all(old made)
    invariant describes_first(ways, made, parts, at, not are_negated, roles)

    spec ways_before = ways
    spec made_before = made
    plain = ways_of(part, roles, edit made)
    spec made_between = made
    next = if are_negated { negated(plain) } else { plain }
    spec added = next
    ways.add_part(next, edit made)
    proof describes_one_more(
      ways,
      made,
      ways_before,
      made_before,
      added,
      made_between,
      parts,
      at,
      not are_negated,
      roles,
    )
  }

  ways
}

// Adds a part to the end of an `all`.
fn Ways.add_part(edit self, take next: Ways, edit made: Set<Demand>) {
  claim made.has_all(old made) and is_joined(self, made, old self, old next)

  if next.has_guarded {
    @has_guarded = true
    merge(edit made, replace(edit @to_pass.demands, Set()))
  }

  @to_pass.is_free = @to_pass.is_free and next.to_pass.is_free
  merge(edit @to_pass.demands, take next.to_pass.demands)

  if @to_fail.is_free or next.to_fail.is_free {
    @to_fail = Way { is_free: true }
  } else {
    merge(edit @to_fail.demands, take next.to_fail.demands)
  }
}

// Moving the fewer keeps a deep tree's time from growing with the square of its depth.
fn merge(edit demands: Set<Demand>, take others: Set<Demand>) {
  claim demands.has_all(old demands) and demands.has_all(old others)

  if others.size > demands.size { swap(edit others, edit demands) }
  demands.add_all(others)
}

pub spec fn lists_repeats(repeated: Set<Text>, tree: Condition) -> Bool {
  every name in names_in(tree) { repeated.has(name) or names_in(tree).count_of(name) == 1 }
}

// Suppose that some guards and all of the contested checks answer as they do on one input, and that
// this leaves a path to a guarded check. Then a real input with those answers runs that check.
pub spec fn settle_paths(contested: Set<Text>, tree: Condition, roles: Roles) -> Bool {
  opaque
  every check: Check, input: Input {
    guards = check.every_guard()
    if roles.guarded.has(check.name)
        and (every guard in guards { roles.guards.has(guard) })
        and reaches(tree, check.name, :given(watched(guards, contested), input)) {
      runs_on_one_like(check.name, flow_of(tree), input, guards)
    }
  }
}

pub spec fn watched(guards: [Text], contested: Set<Text>) -> SpecSet<Text> {
  SpecSet.of(guards).union(SpecSet.of(contested.keys()))
}
