// Reorders the parts of each group, from the bottom of the tree up.

import ./catalog { Catalog }
import ./condition { Condition }
import ./layout {
  has_none_of, layouts_join, names_in, names_in_each, nothing_crosses, tail_crosses_nothing,
}
import ./meaning {
  History, World, are_equivalent, groups_join, has_no_effects, is_harmless, run_first, run_group,
  tail_can_be_shuffled,
}
import ./measure { Measure, free_pass }
import ./precedence { Rules, rules_for }
import ./schedule { Job }

// A branch whose insides have been reordered.
type Branch { tree: Condition, measure: Measure, has_side_effects: Bool }

// A branch, and where it stood in its group. The measure is of its role in that group: a part of an
// `any` is negated, so that passing always means that the group carries on.
type Part { position: Size, tree: Condition, measure: Measure }

// The tree has to be flat.
pub fn arrange(tree: Condition, catalog: Catalog) -> Condition {
  claim are_equivalent(result, tree, catalog.effects)
  claim nothing_crosses(names_in(result), names_in(tree), catalog.effects)

  arranged(tree, rules_for(tree, catalog), catalog).tree
}

fn arranged(tree: Condition, rules: [Rules], catalog: Catalog) -> Branch {
  claim are_equivalent(result.tree, tree, catalog.effects)
  claim result.has_side_effects or has_no_effects(result.tree, catalog.effects)
  claim nothing_crosses(names_in(result.tree), names_in(tree), catalog.effects)
  claim result.has_side_effects or has_none_of(names_in(result.tree), catalog.effects)

  match tree {
    :check(name) => {
      measure = Measure.of_check(catalog.estimate(name))
      Branch { tree, measure, has_side_effects: catalog.effects.has(name) }
    }
    :negated(inner) => {
      branch = arranged(inner, rules, catalog)
      Branch { ..branch, tree: :negated(branch.tree), measure: branch.measure.negated() }
    }
    :all(parts) => arranged_group(is_all: true, parts, rules, catalog)
    :any(parts) => arranged_group(is_all: false, parts, rules, catalog)
  }
}

// A part that's held, or has a side effect anywhere inside it, stays where it is. The parts on each
// side of it are reordered among themselves.
fn arranged_group(is_all: Bool, given: [Condition], rules: [Rules], catalog: Catalog) -> Branch {
  claim is_group(result.tree, is_all)
    and stands_for(parts_of(result.tree), given, given.size, is_all, catalog.effects)
  claim result.has_side_effects
    or starts_without_effects(given, given.size, is_all, catalog.effects)
  claim nothing_crosses(names_in(result.tree), names_in_each(given), catalog.effects)
  claim result.has_side_effects or has_none_of(names_in_each(given), catalog.effects)

  var placed = List<Part>(), movable = List<Part>(), has_side_effects = false
  for position, child in given {
    invariant stands_for(
      trees_of(placed) + trees_of(movable),
      given,
      position,
      is_all,
      catalog.effects,
    )
    invariant every tree in trees_of(movable) { has_no_effects(tree, catalog.effects) }
    invariant nothing_crosses(
      names_of(placed) + names_of(movable),
      names_in_each(given[..position]),
      catalog.effects,
    )
    invariant has_none_of(names_of(movable), catalog.effects)
    invariant has_side_effects or has_none_of(names_in_each(given[..position]), catalog.effects)

    spec done = names_in_each(given[..position])
    branch = arranged(child, rules[position].inside, catalog)
    measure = if is_all { branch.measure } else { branch.measure.negated() }
    part = Part { position, tree: branch.tree, measure }
    if branch.has_side_effects { has_side_effects = true }
    if branch.has_side_effects or rules[position].is_held {
      place(edit placed, replace(edit movable, []), rules)
      proof one_more(trees_of(placed), part.tree, given, position, is_all, catalog.effects)
      proof layouts_join(
        names_of(placed),
        done,
        names_in(part.tree),
        names_in(child),
        catalog.effects,
      )
      placed.push(part)
    } else {
      proof one_more(
        trees_of(placed) + trees_of(movable),
        part.tree,
        given,
        position,
        is_all,
        catalog.effects,
      )
      proof layouts_join(
        names_of(placed) + names_of(movable),
        done,
        names_in(part.tree),
        names_in(child),
        catalog.effects,
      )
      movable.push(part)
    }
  }

  place(edit placed, movable, rules)
  joined(is_all, placed, has_side_effects)
}

fn place(edit placed: List<Part>, take movable: List<Part>, rules: [Rules]) {
  claim every is_all: Bool, world: World, history: History {
    if every tree in trees_of(old movable) { is_harmless(tree, world) } {
      run_group(trees_of(placed), is_all, world, history)
        == run_group(trees_of(old placed) + trees_of(old movable), is_all, world, history)
    }
  }

  claim every given: List<Condition>, effects: Set<Text> {
    if has_none_of(names_of(old movable), effects)
        and nothing_crosses(
          names_of(old placed) + names_of(old movable),
          names_in_each(given),
          effects,
        ) {
      nothing_crosses(names_of(placed), names_in_each(given), effects)
    }
  }

  ordered = in_best_order(movable, rules)
  proof tail_can_be_shuffled(trees_of(placed), trees_of(ordered), trees_of(old movable))
  proof tail_crosses_nothing(names_of(placed), trees_of(ordered), trees_of(old movable))
  placed.append(ordered)
}

// The parts have to be neighbors, in their given order.
fn in_best_order(take parts: List<Part>, rules: [Rules]) -> List<Part> {
  claim is_permutation(trees_of(result), trees_of(old parts))

  if parts.size < 2 { return parts }

  start = parts[0].position
  jobs = parts.map(part => {
    // A sibling from before `start` has been placed already.
    after = rules[part.position].after.filter_map(earlier => Size.of(earlier - start))
    Job { measure: part.measure, after }
  })

  var turns = List.filled(parts.size, 0)
  for turn, at in schedule.choose_order(jobs) { turns[at] = turn }

  parts.sort_by(part => turns[part.position - start])
  parts
}

fn joined(is_all: Bool, take parts: List<Part>, has_side_effects: Bool) -> Branch {
  claim is_group(result.tree, is_all) and parts_of(result.tree) == trees_of(old parts)
  claim result.has_side_effects == has_side_effects

  var trees = List<Condition>(), measure = free_pass
  for part in take parts {
    measure = measure.then(part.measure)
    trees.push(part.tree)
  }

  if is_all {
    return Branch { tree: :all(trees), measure, has_side_effects }
  }

  Branch { tree: :any(trees), measure: measure.negated(), has_side_effects }
}

spec fn trees_of(parts: [Part]) -> [Condition] { parts.map(part => part.tree) }

spec fn names_of(parts: [Part]) -> [Text] { names_in_each(trees_of(parts)) }

spec fn is_group(tree: Condition, is_all: Bool) -> Bool {
  if is_all { tree is :all(_) } else { tree is :any(_) }
}

spec fn parts_of(tree: Condition) -> [Condition] {
  match tree {
    :all(parts) | :any(parts) => parts
    else => []
  }
}

// The group `parts` runs just as the first `count` of the given parts do.
spec fn stands_for(
  parts: [Condition],
  given: [Condition],
  count: Int,
  is_all: Bool,
  effects: Set<Text>,
) -> Bool {
  every world: World, history: History {
    if effects.has_all(world.effects) {
      run_group(parts, is_all, world, history) == run_first(given, count, is_all, world, history)
    }
  }
}

spec fn starts_without_effects(
  parts: [Condition],
  count: Int,
  is_all: Bool,
  effects: Set<Text>,
) -> Bool {
  every world: World, history: History {
    if effects.has_all(world.effects) {
      run_first(parts, count, is_all, world, history).history == history
    }
  }
}

proof fn one_more(
  parts: [Condition],
  next: Condition,
  given: [Condition],
  count: Int,
  is_all: Bool,
  effects: Set<Text>,
) {
  require 0 <= count < given.size
  require stands_for(parts, given, count, is_all, effects),
    are_equivalent(next, given[count], effects)
  claim stands_for(parts + [next], given, count + 1, is_all, effects)

  groups_join(parts, [next], is_all)
}
