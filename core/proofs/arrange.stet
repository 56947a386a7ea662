// The terms and lemmas that the proofs in arrange.stet use.

part of arrange

spec fn trees_of(parts: [Part]) -> [Condition] { parts.map(part => part.tree) }

spec fn positions_of(parts: [Part]) -> [Size] { parts.map(part => part.position) }

// The parts are the next ones from `start` on, in their given order, and none is held.
spec fn can_follow(parts: [Part], start: Int, rules: [Rules]) -> Bool {
  start + parts.size <= rules.size and every at, part in parts {
    part.position == start + at and not rules[part.position].is_held
  }
}

spec fn are_safe(parts: [Part], given: [Condition], rules: [Rules]) -> Bool {
  opaque
  every part in parts {
    at = part.position
    at < given.size and at < rules.size and is_as_safe(part.tree, given[at], rules[at].inside)
  }
}

spec fn are_inert(parts: [Condition], effects: Set<Text>) -> Bool {
  opaque
  has_none_of(names_in_each(parts), effects)
    and every part in parts { has_no_effects(part, effects) }
}

// The group `parts` runs just as the first `count` of the given parts do.
spec fn stands_for(
  parts: [Condition],
  given: [Condition],
  count: Int,
  is_all: Bool,
  effects: Set<Text>,
) -> Bool {
  every world: World, history: History {
    if effects.has_all(world.effects) {
      run_group(parts, is_all, world, history) == run_first(given, count, is_all, world, history)
    }
  }
}

// It also has the same checks, on the same sides of each side effect.
spec fn lines_up_with(
  parts: [Condition],
  given: [Condition],
  count: Int,
  is_all: Bool,
  effects: Set<Text>,
) -> Bool {
  opaque
  0 <= count <= given.size
    and stands_for(parts, given, count, is_all, effects)
    and nothing_crosses(names_in_each(parts), names_in_each(given[..count]), effects)
}

spec fn starts_without_effects(
  parts: [Condition],
  count: Int,
  is_all: Bool,
  effects: Set<Text>,
) -> Bool {
  every world: World, history: History {
    if effects.has_all(world.effects) {
      run_first(parts, count, is_all, world, history).history == history
    }
  }
}

proof fn one_more(
  parts: [Condition],
  next: Condition,
  given: [Condition],
  count: Int,
  is_all: Bool,
  effects: Set<Text>,
) {
  require 0 <= count < given.size
  require lines_up_with(parts, given, count, is_all, effects)
  require are_equivalent(next, given[count], effects),
    nothing_crosses(names_in(next), names_in(given[count]), effects)
  claim lines_up_with(parts + [next], given, count + 1, is_all, effects)

  groups_join(parts, [next], is_all)
  layouts_join(
    names_in_each(parts),
    names_in_each(given[..count]),
    names_in(next),
    names_in(given[count]),
    effects,
  )
}

proof fn tail_still_lines_up(front: [Condition], shuffled: [Condition], tail: [Condition]) {
  require is_permutation(shuffled, tail)
  claim every given: List<Condition>, count: Int, is_all: Bool, effects: Set<Text> {
    if are_inert(tail, effects) and lines_up_with(front + tail, given, count, is_all, effects) {
      lines_up_with(front + shuffled, given, count, is_all, effects)
    }
  }

  tail_can_be_shuffled(front, shuffled, tail)
  tail_crosses_nothing(names_in_each(front), shuffled, tail)
}

proof fn given_order_is_allowed(parts: [Part], start: Size, rules: [Rules]) {
  require can_follow(parts, start, rules)
  claim is_allowed(positions_of(parts), start, rules)
}

proof fn sorted_order_is_allowed(
  sorted: [Part],
  parts: [Part],
  turns: [Int],
  start: Size,
  rules: [Rules],
) {
  require can_follow(parts, start, rules), is_permutation(sorted, parts), turns.size == parts.size
  require every part in sorted { start <= part.position < start + parts.size }
  require every j in 0..sorted.size {
    every i in 0..j {
      turns[sorted[i].position - start] <= turns[sorted[j].position - start]
    }
  }

  require every at in 0..parts.size {
    every earlier in 0..at {
      if waits_for(ties_of(rules), start + at, start + earlier) { turns[earlier] < turns[at] }
    }
  }

  claim is_allowed(positions_of(sorted), start, rules)

  prove every position in start..start + parts.size {
    not rules[position].is_held and comes_before(position, sorted.size, positions_of(sorted))
  } by {
    prove any at in 0..sorted.size { identical(sorted[at], parts[position - start]) }
  }
}
