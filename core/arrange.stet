// Reorders the parts of each group, from the bottom of the tree up.

import ./catalog { Catalog }
import ./condition { Condition }
import ./measure { Measure, free_pass }
import ./precedence { Rules, rules_for }
import ./schedule { Job }

// A branch whose insides have been reordered.
type Branch { tree: Condition, measure: Measure, has_side_effects: Bool }

// A branch, and where it stood in its group. The measure is of its role in that group: a part of an
// `any` is negated, so that passing always means that the group carries on.
type Part { position: Size, tree: Condition, measure: Measure }

// The tree has to be flat.
pub fn arrange(tree: Condition, catalog: Catalog) -> Condition {
  arranged(tree, rules_for(tree, catalog), catalog).tree
}

fn arranged(tree: Condition, rules: [Rules], catalog: Catalog) -> Branch {
  match tree {
    :check(name) => {
      measure = Measure.of_check(catalog.estimate(name))
      Branch { tree, measure, has_side_effects: catalog.effects.has(name) }
    }
    :negated(inner) => {
      branch = arranged(inner, rules, catalog)
      Branch { ..branch, tree: :negated(branch.tree), measure: branch.measure.negated() }
    }
    :all(parts) => arranged_group(is_all: true, parts, rules, catalog)
    :any(parts) => arranged_group(is_all: false, parts, rules, catalog)
  }
}

// A part that's held, or has a side effect anywhere inside it, stays where it is. The parts on each
// side of it are reordered among themselves.
fn arranged_group(is_all: Bool, given: [Condition], rules: [Rules], catalog: Catalog) -> Branch {
  var placed = List<Part>(), movable = List<Part>(), has_side_effects = false
  for position, child in given {
    branch = arranged(child, rules[position].inside, catalog)
    measure = if is_all { branch.measure } else { branch.measure.negated() }
    part = Part { position, tree: branch.tree, measure }
    if branch.has_side_effects { has_side_effects = true }
    if branch.has_side_effects or rules[position].is_held {
      placed.append(in_best_order(replace(edit movable, []), rules))
      placed.push(part)
    } else {
      movable.push(part)
    }
  }

  placed.append(in_best_order(movable, rules))
  joined(is_all, placed, has_side_effects)
}

// The parts have to be neighbors, in their given order.
fn in_best_order(take parts: List<Part>, rules: [Rules]) -> List<Part> {
  if parts.size < 2 { return parts }

  start = parts[0].position
  jobs = parts.map(part => {
    // A sibling from before `start` has been placed already.
    after = rules[part.position].after.filter_map(earlier => Size.of(earlier - start))
    Job { measure: part.measure, after }
  })

  var turns = List.filled(parts.size, 0)
  for turn, at in schedule.choose_order(jobs) { turns[at] = turn }

  parts.sort_by(part => turns[part.position - start])
  parts
}

fn joined(is_all: Bool, take parts: List<Part>, has_side_effects: Bool) -> Branch {
  var trees = List<Condition>(), measure = free_pass
  for part in take parts {
    measure = measure.then(part.measure)
    trees.push(part.tree)
  }

  if is_all {
    return Branch { tree: :all(trees), measure, has_side_effects }
  }

  Branch { tree: :any(trees), measure: measure.negated(), has_side_effects }
}
