// Reorders the parts of each group, from the bottom of the tree up.

import ./catalog { Catalog }
import ./condition { Condition }
import ./measure { Measure, free_pass }
import ./schedule

// A branch whose insides have been reordered.
type Branch { tree: Condition, measure: Measure }

// A branch, and where it stood in its group. The measure is of its role in that group: a part of an
// `any` is negated, so that passing always means that the group carries on.
type Part { position: Size, tree: Condition, measure: Measure }

pub fn arrange(tree: Condition, catalog: Catalog) -> Condition { arranged(tree, catalog).tree }

fn arranged(tree: Condition, catalog: Catalog) -> Branch {
  match tree {
    :check(name) => Branch { tree, measure: Measure.of_check(catalog.estimate(name)) }
    :negated(inner) => {
      branch = arranged(inner, catalog)
      Branch { tree: :negated(branch.tree), measure: branch.measure.negated() }
    }
    :all(parts) => arranged_group(is_all: true, parts, catalog)
    :any(parts) => arranged_group(is_all: false, parts, catalog)
  }
}

fn arranged_group(is_all: Bool, given: [Condition], catalog: Catalog) -> Branch {
  var parts = List<Part>()
  for position, child in given {
    Branch { tree, measure } = take arranged(child, catalog)
    parts.push(Part { position, tree, measure: if is_all { measure } else { measure.negated() } })
  }

  joined(is_all, in_best_order(parts))
}

fn in_best_order(take parts: List<Part>) -> List<Part> {
  var turns = List.filled(parts.size, 0)
  for turn, at in schedule.choose_order(parts.map(part => part.measure)) { turns[at] = turn }

  parts.sort_by(part => turns[part.position])
  parts
}

fn joined(is_all: Bool, take parts: List<Part>) -> Branch {
  var trees = List<Condition>(), measure = free_pass
  for part in take parts {
    measure = measure.then(part.measure)
    trees.push(part.tree)
  }

  if is_all { return Branch { tree: :all(trees), measure } }
  Branch { tree: :any(trees), measure: measure.negated() }
}
