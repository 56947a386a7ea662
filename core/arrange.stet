// Puts the parts of each group in the order that a search has chosen, if that keeps to the rules.
// The searches, in sorting.stet and moves.stet, only propose turns, so they needn't be proved.

part proofs/arrange

import ./catalog { Catalog }
import ./checks { Estimate }
import ./condition { Condition }
import ./guards { first_unguarded }
import ./layout {
  has_none_of, is_group, layouts_join, names_in, names_in_each, nothing_crosses, parts_of,
  tail_crosses_nothing,
}
import ./meaning {
  History, World, are_equivalent, groups_join, has_no_effects, run_first, run_group,
  tail_can_be_shuffled,
}
import ./moves { turns_by_trials }
import ./precedence { Rules, release, rules_for }
import ./protection {
  comes_before, is_allowed, is_as_safe, orders_join, reordering_is_safe, ties_of,
}
import ./sorting { turns_by_estimates }
import ./trials { Trial }
import ./turns { Turn, keeps_waits }
import ./unmeasured { gaps_in }
import ./waits { waits_for }

// A branch whose insides have been reordered.
type Branch { tree: Condition, has_side_effects: Bool }

// A branch, and where it stood in its group.
type Part { position: Size, tree: Condition }

// Sorts the siblings of a flat tree by their estimates.
pub fn arrange(
  tree: Condition,
  catalog: Catalog,
  estimates: Map<Text, Estimate>,
  unmeasured: Set<Text>,
) -> Condition {
  claim are_equivalent(result, tree, catalog.effects)
  claim nothing_crosses(names_in(result), names_in(tree), catalog.effects)
  claim catalog.keeps_protection(result, tree)

  rules = rules_for(tree, catalog)
  gaps = gaps_in(tree, unmeasured)

  // In `(g or h) and check`, either guard can go first if either will do. That's hard to tell from
  // inside the branch, so the tree is first tried with such guards free to move.
  if catalog.notes.has_choices() {
    var looser = copy rules
    _ = release(edit looser, tree, catalog.notes)
    turns = turns_by_estimates(tree, looser, gaps, catalog.effects, estimates)
    proposed = arranged(tree, looser, catalog.effects, turns).tree
    if first_unguarded(proposed, catalog.notes) is none { return proposed }
  }

  turns = turns_by_estimates(tree, rules, gaps, catalog.effects, estimates)
  arranged(tree, rules, catalog.effects, turns).tree
}

// Moves siblings of a flat tree wherever that makes it cheaper on the samples.
pub fn tune(
  tree: Condition,
  catalog: Catalog,
  trials: [Trial],
  unmeasured: Set<Text>,
) -> Condition {
  claim catalog.allows(result, tree)

  rules = rules_for(tree, catalog)
  gaps = gaps_in(tree, unmeasured)
  turns = turns_by_trials(tree, rules, gaps, catalog.effects, trials)
  arranged(tree, rules, catalog.effects, turns).tree
}

fn arranged(tree: Condition, rules: [Rules], effects: Set<Text>, turns: [Turn]) -> Branch {
  claim are_equivalent(result.tree, tree, effects)
  claim result.has_side_effects or has_no_effects(result.tree, effects)
  claim nothing_crosses(names_in(result.tree), names_in(tree), effects)
  claim result.has_side_effects or has_none_of(names_in(result.tree), effects)
  claim is_as_safe(result.tree, tree, rules)

  match tree {
    :check(name) => Branch { tree, has_side_effects: effects.has(name) }
    :negated(inner) => {
      branch = arranged(inner, rules, effects, turns)
      Branch { ..branch, tree: :negated(branch.tree) }
    }
    :all(parts) => arranged_group(is_all: true, parts, rules, effects, turns)
    :any(parts) => arranged_group(is_all: false, parts, rules, effects, turns)
  }
}

// A part that's held, or has a side effect anywhere inside it, keeps its place. The parts on each
// side of it are reordered among themselves.
fn arranged_group(
  is_all: Bool,
  given: [Condition],
  rules: [Rules],
  effects: Set<Text>,
  turns: [Turn],
) -> Branch {
  claim is_group(result.tree, is_all)
    and stands_for(parts_of(result.tree), given, given.size, is_all, effects)
  claim result.has_side_effects or starts_without_effects(given, given.size, is_all, effects)
  claim nothing_crosses(names_in(result.tree), names_in_each(given), effects)
  claim result.has_side_effects or has_none_of(names_in_each(given), effects)
  claim is_as_safe(result.tree, if is_all { :all(given) } else { :any(given) }, rules)

  var placed = List<Part>(), movable = List<Part>(), has_side_effects = false
  for position, child in given {
    invariant lines_up_with(trees_of(placed) + trees_of(movable), given, position, is_all, effects)
    invariant are_inert(trees_of(movable), effects)
    invariant has_side_effects or has_none_of(names_in_each(given[..position]), effects)

    // What's movable comes straight after what's placed.
    invariant placed.size + movable.size == position and can_follow(movable, placed.size, rules)

    // What's placed keeps to the rules.
    invariant is_allowed(positions_of(placed), 0, rules)
    invariant are_safe(placed, given, rules) and are_safe(movable, given, rules)

    branch = arranged(child, rules[position].inside, effects, turns[position].inside)
    part = Part { position, tree: branch.tree }
    if branch.has_side_effects { has_side_effects = true }
    if branch.has_side_effects or rules[position].is_held {
      place(edit placed, replace(edit movable, []), rules, turns)
      proof one_more(trees_of(placed), part.tree, given, position, is_all, effects)
      proof orders_join(positions_of(placed), [part.position], rules)
      placed.push(part)
    } else {
      proof one_more(
        trees_of(placed) + trees_of(movable),
        part.tree,
        given,
        position,
        is_all,
        effects,
      )
      movable.push(part)
    }
  }

  place(edit placed, movable, rules, turns)
  spec order = positions_of(placed)
  branch = joined(is_all, placed, has_side_effects)
  proof reordering_is_safe(
    branch.tree,
    if is_all { :all(given) } else { :any(given) },
    order,
    rules,
    is_all,
  )
  branch
}

fn place(edit placed: List<Part>, take movable: List<Part>, rules: [Rules], turns: [Turn]) {
  proved require is_allowed(positions_of(placed), 0, rules), can_follow(movable, placed.size, rules)
  claim is_allowed(positions_of(placed), 0, rules)
  claim placed.size == (old placed).size + (old movable).size
  claim every given: List<Condition> {
    if are_safe(old placed, given, rules) and are_safe(old movable, given, rules) {
      are_safe(placed, given, rules)
    }
  }

  claim every given: List<Condition>, count: Int, is_all: Bool, effects: Set<Text> {
    before = trees_of(old placed) + trees_of(old movable)
    if are_inert(trees_of(old movable), effects)
        and lines_up_with(before, given, count, is_all, effects) {
      lines_up_with(trees_of(placed), given, count, is_all, effects)
    }
  }

  ordered = in_turn(movable, placed.size, rules, turns)
  proof tail_still_lines_up(trees_of(placed), trees_of(ordered), trees_of(old movable))
  proof orders_join(positions_of(placed), positions_of(ordered), rules)
  placed.append(ordered)
}

fn in_turn(take parts: List<Part>, start: Size, rules: [Rules], turns: [Turn]) -> List<Part> {
  proved require can_follow(parts, start, rules)
  claim is_permutation(result, old parts)
  claim is_permutation(trees_of(result), trees_of(old parts))
  claim is_allowed(positions_of(result), start, rules)

  proof given_order_is_allowed(parts, start, rules)
  if parts.all(part => turns[part.position].number == part.position) { return parts }

  // Any sibling from before `start` has been placed already.
  ties = parts.map(part => rules[part.position].ties)
  numbers = parts.map(part => turns[part.position].number)

  // Neither search is proved, so an order is only used if it keeps every part behind those that
  // it waits for. The given order always does.
  if not keeps_waits(numbers, ties) { return parts }

  parts.sort_by(part => numbers[part.position - start])
  proof sorted_order_is_allowed(parts, old parts, numbers, start, rules)
  parts
}

fn joined(is_all: Bool, take parts: List<Part>, has_side_effects: Bool) -> Branch {
  claim is_group(result.tree, is_all) and parts_of(result.tree) == trees_of(old parts)
  claim result.has_side_effects == has_side_effects

  var trees = List<Condition>()
  for part in take parts { trees.push(part.tree) }
  Branch { tree: if is_all { :all(trees) } else { :any(trees) }, has_side_effects }
}
