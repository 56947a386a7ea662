// Checks that a group's time grows about as its size does, however its guards are arranged, both
// with estimates and with samples.

import checkorder { Check, Condition, Reading, reorder, reorder_by_samples }
import random
import ./common { leaves, timed }

// The hub is the group's first check. A part's `previous` is the last one that's sure to run its
// check, and its `own` guard is a name that's in no other note, nor in the tree.
type Kind =
  | unguarded
  | behind_hub
  | behind_previous
  | behind_previous_and_distant
  | branch_with_hub
  | branch_of_guards
  | behind_hub_or_own
  | behind_distant_or_own
  | always_passing

data Group { parts: List<Condition>, checks: List<Check> }

// The group is made of two kinds of part, which come in two halves or take turns.
fn two_kinds(size: Size, first: Kind, second: Kind, take_turns: Bool) -> Group {
  var rng = random.new(1), plain: List<Text> = ["hub"]
  var group = Group { parts: [:check("hub")], checks: [Check.estimated("hub", 1.0, 1.0)] }
  if first is :always_passing { group.parts = [:any([:check("hub"), :all([])])] }

  for at in 0..size {
    name = "c{at}"
    var check = Check.estimated(name, 1.0 + 99.0 * rng.float(), 1.0 - rng.float() / F64(size))
    var part: Condition = :check(name)
    is_first = if take_turns { at % 2 == 0 } else { at < size / 2 }
    previous = plain[plain.size - 1]
    match if is_first { first } else { second } {
      :unguarded => {}
      :behind_hub => check.guards = ["hub"]
      :behind_previous => check.guards = [previous]
      :behind_previous_and_distant => check.guards = [previous, plain[rng.below(plain.size)]]
      :branch_with_hub => part = :any([:negated(:check("hub")), :check(name)])
      :branch_of_guards => part = :any([:negated(:check("hub")), :check(previous), :check(name)])
      :behind_hub_or_own => check.guard_lists = [["hub", "own{at}"]]
      :behind_distant_or_own => check.guard_lists = [[plain[rng.below(plain.size)], "own{at}"]]
      :always_passing => part = :any([:check(name), :all([])])
    }

    if part is :check(_) | :any([:check(_), _]) { plain.push(name) }
    group.parts.push(part)
    group.checks.push(check)
  }

  // The last check is worth pulling forward, with all that it waits for.
  group.parts.push(:check("last"))
  group.checks.push(Check.estimated("last", 0.01, 0.01).guarded_by(plain[plain.size - 1]))
  group
}

// How a branch with many guards in it protects a later part.
type Bond = one_list | plain_guards | a_guard_each | a_list_each

// The group has ten pairs of parts whatever its size, so it's the parts and their notes that grow.
// The guards all come first, which puts the other pairs between each part and its own.
fn wide_pairs(width: Size, bond: Bond) -> Group {
  var group = Group { parts: [], checks: [Check.estimated("off", 1.0, 0.5)] }
  for pair in 0..10 {
    guards = List.filled_by(width, at => "g{pair}_{at}")
    one = Check.estimated("c{pair}", 1.0, 0.99)
    guarded: List<Check> = match bond {
      :one_list => [one.guarded_by_any(guards)]
      :plain_guards => [Check { ..one, guards }]
      :a_guard_each => guards.map(guard => Check { ..one, name: "c{guard}" }.guarded_by(guard))
      :a_list_each =>
        guards.map(guard => Check { ..one, name: "c{guard}" }.guarded_by_any([guard, guards[0]]))
    }

    // Plain guards all have to run, so they're joined by `and`, in a branch that won't flatten.
    checks = leaves(guards)
    group.parts.insert(
      pair,
      if bond is :one_list {
        :any(checks)
      } else {
        :any([:all(checks), :all([:check("off"), :any([])])])
      },
    )
    group.parts.push(:any(leaves(guarded.map(check => check.name))))
    group.checks.append(guards.map(guard => Check { ..one, name: guard }) + guarded)
  }

  group
}

// On each sample, about one check in the whole tree says no.
fn time_of(group: Group, uses_samples: Bool) -> Duration {
  tree: Condition = :all(group.parts)
  if not uses_samples { return timed(() => reorder(tree, group.checks)).1 }

  var rng = random.new(2)
  (_, time) = timed(() => {
    reorder_by_samples(tree, group.checks, [1, 2], (_, _) => {
      Reading { passed: rng.below(group.checks.size) > 0, cost: 1.0 + 99.0 * rng.float() }
    })
  })

  time
}

// Sixteen times the size would take 256 times as long, if time grew with its square. A busy machine
// can spoil a measurement, so there are a few tries.
fn grows_gently(shape: Str, make: fn(Size) -> Group) -> Bool {
  small = make(500)
  large = make(8_000)
  for uses_samples in [false, true] {
    if [1, 2, 3, 4, 5].all(_ => time_of(large, uses_samples) >= time_of(small, uses_samples) * 64) {
      source = if uses_samples { "samples" } else { "estimates" }
      Console.print("with {source}, time grows too fast for {shape}")
      return false
    }
  }

  true
}

// As README.md says, a guard that's both repeated and in many lists takes time for each pair.
fn has_repeats_in_many_lists(kinds: [Kind]) -> Bool {
  kinds.has(:behind_hub_or_own) and (kinds.has(:branch_with_hub) or kinds.has(:branch_of_guards))
}

fn main() -> u8 {
  var exit_code: u8 = 0
  for first in Kind.all {
    for second in Kind.all {
      if has_repeats_in_many_lists([first, second]) { continue }

      for take_turns in [false, true] {
        joiner = if take_turns { "by turns with" } else { "and then" }
        shape = "{first.name} {joiner} {second.name}"
        if not grows_gently(shape, size => two_kinds(size, first, second, take_turns)) {
          exit_code = 1
        }
      }
    }
  }

  for bond in Bond.all {
    if not grows_gently("wide parts with {bond.name}", size => wide_pairs(size / 2, bond)) {
      exit_code = 1
    }
  }

  exit_code
}
