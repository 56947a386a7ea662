// Where a tree's checks stand, from left to right. None of this is compiled.

import ./condition { Condition }

pub spec fn names_in(tree: Condition) -> [Text] {
  match tree {
    :check(name) => [name]
    :negated(inner) => names_in(inner)
    :all(parts) | :any(parts) => names_in_each(parts)
  }
}

pub spec fn names_in_each(parts: [Condition]) -> [Text] { parts.flat_map(part => names_in(part)) }

pub spec fn is_group(tree: Condition, is_all: Bool) -> Bool {
  if is_all { tree is :all(_) } else { tree is :any(_) }
}

pub spec fn parts_of(tree: Condition) -> [Condition] {
  match tree {
    :all(parts) | :any(parts) => parts
    else => []
  }
}

// The two lists have the same checks, each as often. One with side effects is in the same place in
// both, and has the same checks to its left.
pub spec fn nothing_crosses(moved: [Text], given: [Text], effects: Set<Text>) -> Bool {
  opaque
  moved.size == given.size and is_permutation(moved, given) and every at, name in given {
    if effects.has(name) {
      moved[at] == name and is_permutation(moved[..at], given[..at])
    }
  }
}

pub spec fn has_none_of(names: [Text], effects: Set<Text>) -> Bool {
  every name in names { not effects.has(name) }
}

proof fn permutations_join(a: [Text], b: [Text], c: [Text], d: [Text]) {
  require is_permutation(a, b), is_permutation(c, d)
  claim is_permutation(a + c, b + d)
}

pub proof fn layouts_join(a: [Text], b: [Text], c: [Text], d: [Text], effects: Set<Text>) {
  require nothing_crosses(a, b, effects), nothing_crosses(c, d, effects)
  claim nothing_crosses(a + c, b + d, effects)

  permutations_join(a, b, c, d)
  prove every at in 0..d.size {
    if effects.has(d[at]) {
      is_permutation((a + c)[..b.size + at], (b + d)[..b.size + at])
    }
  } by {
    permutations_join(a, b, c[..at], d[..at])
  }
}

proof fn counts_add_up(parts: [Condition], name: Str) {
  claim names_in_each(parts).count_of(name) == parts.sum(part => names_in(part).count_of(name))

  if parts.size > 0 { counts_add_up(parts[..parts.size - 1], name) }
}

proof fn shuffle_keeps_names(shuffled: [Condition], parts: [Condition]) {
  require is_permutation(shuffled, parts)
  claim is_permutation(names_in_each(shuffled), names_in_each(parts))

  prove every name in names_in_each(shuffled) + names_in_each(parts) {
    names_in_each(shuffled).count_of(name) == names_in_each(parts).count_of(name)
  } by {
    counts_add_up(shuffled, name)
  }
}

// The last parts of a group can be put in any order, if they have no side effects.
pub proof fn tail_crosses_nothing(front: [Text], shuffled: [Condition], tail: [Condition]) {
  require is_permutation(shuffled, tail)
  claim every given: List<Condition>, effects: Set<Text> {
    if has_none_of(names_in_each(tail), effects)
        and nothing_crosses(front + names_in_each(tail), names_in_each(given), effects) {
      nothing_crosses(front + names_in_each(shuffled), names_in_each(given), effects)
    }
  } by {
    shuffle_keeps_names(shuffled, tail)
    layouts_join(front, front, names_in_each(shuffled), names_in_each(tail), effects)
  }
}
