// Reorders the parts of each group, from the bottom of the tree up.

part proofs/arrange

import ./catalog { Catalog }
import ./condition { Condition }
import ./guards { first_unguarded }
import ./layout {
  has_none_of, is_group, layouts_join, names_in, names_in_each, nothing_crosses, parts_of,
  tail_crosses_nothing,
}
import ./meaning {
  History, World, are_equivalent, groups_join, has_no_effects, is_harmless, run_first, run_group,
  tail_can_be_shuffled,
}
import ./measure { Measure, free_pass }
import ./moves { turns_by_trials }
import ./precedence { Rules, release, rules_for }
import ./protection {
  comes_before, is_allowed, is_as_safe, orders_join, reordering_is_safe, ties_of,
}
import ./trials { Trial }
import ./turns { Turn, choose_turns, keeps_waits, put_back }
import ./waits { waits_for }

// A branch whose insides have been reordered.
type Branch { tree: Condition, measure: Measure, has_side_effects: Bool }

// A branch, and where it stood in its group. The measure is of its role in that group: a part of an
// `any` is negated, so that passing always means that the group carries on.
type Part { position: Size, tree: Condition, measure: Measure }

// The tree has to be flat.
pub fn arrange(tree: Condition, catalog: Catalog) -> Condition {
  claim are_equivalent(result, tree, catalog.effects)
  claim nothing_crosses(names_in(result), names_in(tree), catalog.effects)
  claim catalog.keeps_protection(result, tree)

  rules = rules_for(tree, catalog)

  // In `(g or h) and check`, either guard can go first if either will do. That's hard to tell from
  // inside the branch, so the tree is first tried with such guards free to move.
  if catalog.notes.has_choices() {
    var looser = copy rules
    _ = release(edit looser, tree, catalog.notes)
    proposed = arranged(tree, looser, catalog, chosen: []).tree
    if first_unguarded(proposed, catalog.notes) is none { return proposed }
  }

  arranged(tree, rules, catalog, chosen: []).tree
}

// Moves siblings of a flat tree wherever that makes it cheaper on the samples.
pub fn tune(tree: Condition, catalog: Catalog, trials: [Trial]) -> Condition {
  claim catalog.allows(result, tree)

  rules = rules_for(tree, catalog)
  arranged(tree, rules, catalog, turns_by_trials(tree, rules, catalog.effects, trials)).tree
}

// If no turns have been `chosen`, each group's are chosen from the estimates.
fn arranged(tree: Condition, rules: [Rules], catalog: Catalog, chosen: [Turn]) -> Branch {
  claim are_equivalent(result.tree, tree, catalog.effects)
  claim result.has_side_effects or has_no_effects(result.tree, catalog.effects)
  claim nothing_crosses(names_in(result.tree), names_in(tree), catalog.effects)
  claim result.has_side_effects or has_none_of(names_in(result.tree), catalog.effects)
  claim is_as_safe(result.tree, tree, rules)

  match tree {
    :check(name) => {
      measure = Measure.of_check(catalog.estimate(name))
      Branch { tree, measure, has_side_effects: catalog.effects.has(name) }
    }
    :negated(inner) => {
      branch = arranged(inner, rules, catalog, chosen)
      Branch { ..branch, tree: :negated(branch.tree), measure: branch.measure.negated() }
    }
    :all(parts) => arranged_group(is_all: true, parts, rules, catalog, chosen)
    :any(parts) => arranged_group(is_all: false, parts, rules, catalog, chosen)
  }
}

// A part that's held, or has a side effect anywhere inside it, stays where it is. The parts on each
// side of it are reordered among themselves.
fn arranged_group(
  is_all: Bool,
  given: [Condition],
  rules: [Rules],
  catalog: Catalog,
  chosen: [Turn],
) -> Branch {
  claim is_group(result.tree, is_all)
    and stands_for(parts_of(result.tree), given, given.size, is_all, catalog.effects)
  claim result.has_side_effects
    or starts_without_effects(given, given.size, is_all, catalog.effects)
  claim nothing_crosses(names_in(result.tree), names_in_each(given), catalog.effects)
  claim result.has_side_effects or has_none_of(names_in_each(given), catalog.effects)
  claim is_as_safe(result.tree, if is_all { :all(given) } else { :any(given) }, rules)

  var placed = List<Part>(), movable = List<Part>(), has_side_effects = false
  for position, child in given {
    invariant lines_up_with(
      trees_of(placed) + trees_of(movable),
      given,
      position,
      is_all,
      catalog.effects,
    )
    invariant are_inert(trees_of(movable), catalog.effects)
    invariant has_side_effects or has_none_of(names_in_each(given[..position]), catalog.effects)

    // What's movable comes straight after what's placed.
    invariant placed.size + movable.size == position and can_follow(movable, placed.size, rules)

    // What's placed keeps to the rules.
    invariant is_allowed(positions_of(placed), 0, rules)
    invariant are_safe(placed, given, rules) and are_safe(movable, given, rules)

    chosen_inside: [Turn] = if chosen.is_empty() { [] } else { chosen[position].inside }
    branch = arranged(child, rules[position].inside, catalog, chosen_inside)
    measure = if is_all { branch.measure } else { branch.measure.negated() }
    part = Part { position, tree: branch.tree, measure }
    if branch.has_side_effects { has_side_effects = true }
    if branch.has_side_effects or rules[position].is_held {
      place(edit placed, replace(edit movable, []), rules, chosen)
      proof one_more(trees_of(placed), part.tree, given, position, is_all, catalog.effects)
      proof orders_join(positions_of(placed), [part.position], rules)
      placed.push(part)
    } else {
      proof one_more(
        trees_of(placed) + trees_of(movable),
        part.tree,
        given,
        position,
        is_all,
        catalog.effects,
      )
      movable.push(part)
    }
  }

  place(edit placed, movable, rules, chosen)
  spec order = positions_of(placed)
  branch = joined(is_all, placed, has_side_effects)
  proof reordering_is_safe(
    branch.tree,
    if is_all { :all(given) } else { :any(given) },
    order,
    rules,
    is_all,
  )
  branch
}

fn place(edit placed: List<Part>, take movable: List<Part>, rules: [Rules], chosen: [Turn]) {
  proved require is_allowed(positions_of(placed), 0, rules), can_follow(movable, placed.size, rules)
  claim is_allowed(positions_of(placed), 0, rules)
  claim placed.size == (old placed).size + (old movable).size
  claim every given: List<Condition> {
    if are_safe(old placed, given, rules) and are_safe(old movable, given, rules) {
      are_safe(placed, given, rules)
    }
  }

  claim every given: List<Condition>, count: Int, is_all: Bool, effects: Set<Text> {
    before = trees_of(old placed) + trees_of(old movable)
    if are_inert(trees_of(old movable), effects)
        and lines_up_with(before, given, count, is_all, effects) {
      lines_up_with(trees_of(placed), given, count, is_all, effects)
    }
  }

  ordered = in_best_order(movable, placed.size, rules, chosen)
  proof tail_still_lines_up(trees_of(placed), trees_of(ordered), trees_of(old movable))
  proof orders_join(positions_of(placed), positions_of(ordered), rules)
  placed.append(ordered)
}

fn in_best_order(
  take parts: List<Part>,
  start: Size,
  rules: [Rules],
  chosen: [Turn],
) -> List<Part> {
  proved require can_follow(parts, start, rules)
  claim is_permutation(result, old parts)
  claim is_permutation(trees_of(result), trees_of(old parts))
  claim is_allowed(positions_of(result), start, rules)

  proof given_order_is_allowed(parts, start, rules)
  if parts.size < 2 { return parts }

  // Any sibling from before `start` has been placed already.
  ties = parts.map(part => rules[part.position].ties)
  turns = if chosen.is_empty() {
    stay_behind = parts.map(part => rules[part.position].stays_behind)
    put_back(choose_turns(parts.map(part => part.measure), ties), ties, stay_behind)
  } else {
    parts.map(part => chosen[part.position].number)
  }

  // Neither search is proved, so an order is only used if it keeps every part behind those that
  // it waits for. The given order always does.
  if not keeps_waits(turns, ties) { return parts }

  parts.sort_by(part => turns[part.position - start])
  proof sorted_order_is_allowed(parts, old parts, turns, start, rules)
  parts
}

fn joined(is_all: Bool, take parts: List<Part>, has_side_effects: Bool) -> Branch {
  claim is_group(result.tree, is_all) and parts_of(result.tree) == trees_of(old parts)
  claim result.has_side_effects == has_side_effects

  var trees = List<Condition>(), measure = free_pass
  for part in take parts {
    measure = measure.then(part.measure)
    trees.push(part.tree)
  }

  if is_all {
    return Branch { tree: :all(trees), measure, has_side_effects }
  }

  Branch { tree: :any(trees), measure: measure.negated(), has_side_effects }
}
