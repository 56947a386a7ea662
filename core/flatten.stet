// Removes the nesting that makes no difference, so that more checks become siblings.

import ./condition { Condition }
import ./flow { Flow, flow_of, flow_of_group, flow_of_part, flows_join }
import ./layout { names_in, names_in_each }
import ./meaning { History, World, groups_join, negated_if, run, run_first, run_group }

// Returns a tree that runs the same checks in the same order, and gives the same answer. In it,
// only checks are negated, no group has just one part, and no group holds one of its own kind.
pub fn flatten(tree: Condition) -> Condition {
  claim every world: World, history: History {
    run(result, world, history) == run(tree, world, history)
  }

  claim flow_of(result) == flow_of(tree)
  claim names_in(result) == names_in(tree)

  var siblings = List<Condition>()
  add_flattened(edit siblings, is_all: true, tree, is_negated: false)
  group_of(is_all: true, siblings)
}

// Adds a tree to the end of a group, as one part or as several.
fn add_flattened(edit siblings: List<Condition>, is_all: Bool, tree: Condition, is_negated: Bool) {
  claim is_extended(siblings, old siblings, is_all, tree, is_negated)
  claim flows_on_into(siblings, old siblings, is_all, tree, is_negated)
  claim names_in_each(siblings) == names_in_each(old siblings) + names_in(tree)

  match tree {
    :check(_) => add_part(edit siblings, is_all, if is_negated { :negated(tree) } else { tree })
    :negated(inner) => add_flattened(edit siblings, is_all, inner, not is_negated)
    :all(parts) | :any(parts) => {
      // By De Morgan's laws, a negation turns one kind of group into the other.
      becomes_all = (tree is :all(_)) != is_negated
      if becomes_all == is_all {
        add_each(edit siblings, is_all, parts, is_negated)
      } else {
        var inner = List<Condition>()
        add_each(edit inner, becomes_all, parts, is_negated)
        add_part(edit siblings, is_all, group_of(becomes_all, inner))
      }
    }
  }
}

fn add_each(edit siblings: List<Condition>, is_all: Bool, parts: [Condition], is_negated: Bool) {
  claim has_first(siblings, old siblings, is_all, parts, parts.size, is_negated)
  claim flows_on_into_first(siblings, old siblings, is_all, parts, parts.size, is_negated)
  claim names_in_each(siblings) == names_in_each(old siblings) + names_in_each(parts)

  for part in parts { add_flattened(edit siblings, is_all, part, is_negated) }
}

fn add_part(edit siblings: List<Condition>, is_all: Bool, take part: Condition) {
  claim is_extended(siblings, old siblings, is_all, old part, false)
  claim flows_on_into(siblings, old siblings, is_all, old part, false)
  claim names_in_each(siblings) == names_in_each(old siblings) + names_in(old part)

  added: List<Condition> = match take part {
    :all(inner) if is_all => inner
    :any(inner) if not is_all => inner
    other => [other]
  }

  proof groups_join(siblings, added, is_all)
  proof flows_join(siblings, added, is_all)
  siblings.append(added)
}

fn group_of(is_all: Bool, take parts: List<Condition>) -> Condition {
  claim every world: World, history: History {
    run(result, world, history) == run_group(old parts, is_all, world, history)
  }

  claim every on_finish: Flow, on_stop: Flow {
    flow_of_part(result, is_all, on_finish, on_stop)
      == flow_of_group(old parts, 0, is_all, on_finish, on_stop)
  }

  claim names_in(result) == names_in_each(old parts)

  if parts.size == 1 { return parts.remove(0) }
  if is_all { :all(parts) } else { :any(parts) }
}

// The group `longer` runs as `shorter` would with the tree added to its end.
spec fn is_extended(
  longer: [Condition],
  shorter: [Condition],
  is_all: Bool,
  tree: Condition,
  is_negated: Bool,
) -> Bool {
  every world: World, history: History {
    so_far = run_group(shorter, is_all, world, history)
    run_group(longer, is_all, world, history)
      == if so_far.answer == is_all {
        negated_if(is_negated, run(tree, world, so_far.history))
      } else {
        so_far
      }
  }
}

// The same, with the first `count` of some parts added.
spec fn has_first(
  longer: [Condition],
  shorter: [Condition],
  is_all: Bool,
  parts: [Condition],
  count: Int,
  is_negated: Bool,
) -> Bool {
  every world: World, history: History {
    so_far = run_group(shorter, is_all, world, history)
    added = run_first(parts, count, is_all != is_negated, world, so_far.history)
    run_group(longer, is_all, world, history)
      == if so_far.answer == is_all { negated_if(is_negated, added) } else { so_far }
  }
}

// The group `longer` has the flow that `shorter` would with the tree added to its end.
spec fn flows_on_into(
  longer: [Condition],
  shorter: [Condition],
  is_all: Bool,
  tree: Condition,
  is_negated: Bool,
) -> Bool {
  every on_finish: Flow, on_stop: Flow {
    flow_of_group(longer, 0, is_all, on_finish, on_stop) == flow_of_group(
      shorter,
      0,
      is_all,
      flow_of_part(tree, is_all != is_negated, on_finish, on_stop),
      on_stop,
    )
  }
}

// The same with the first `count` of some parts added, where the rest of them are still to come.
spec fn flows_on_into_first(
  longer: [Condition],
  shorter: [Condition],
  is_all: Bool,
  parts: [Condition],
  count: Int,
  is_negated: Bool,
) -> Bool {
  every on_finish: Flow, on_stop: Flow {
    rest = flow_of_group(parts, count, is_all != is_negated, on_finish, on_stop)
    whole = flow_of_group(parts, 0, is_all != is_negated, on_finish, on_stop)
    flow_of_group(longer, 0, is_all, rest, on_stop)
      == flow_of_group(shorter, 0, is_all, whole, on_stop)
  }
}
