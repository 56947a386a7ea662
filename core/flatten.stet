// Removes the nesting that makes no difference, so that more checks become siblings.

import ./condition { Condition }

// Returns a tree that runs the same checks in the same order, and gives the same answer. In it,
// only checks are negated, no group has just one part, and no group holds one of its own kind.
pub fn flatten(tree: Condition) -> Condition {
  var siblings = List<Condition>()
  add_flattened(edit siblings, is_all: true, tree, is_negated: false)
  group_of(is_all: true, siblings)
}

// Adds a tree to the end of a group, as one part or as several.
fn add_flattened(edit siblings: List<Condition>, is_all: Bool, tree: Condition, is_negated: Bool) {
  match tree {
    :check(_) => siblings.push(if is_negated { :negated(tree) } else { tree })
    :negated(inner) => add_flattened(edit siblings, is_all, inner, not is_negated)
    :all(parts) | :any(parts) => {
      // By De Morgan's laws, a negation turns one kind of group into the other.
      becomes_all = (tree is :all(_)) != is_negated
      if becomes_all == is_all {
        for part in parts { add_flattened(edit siblings, is_all, part, is_negated) }
      } else {
        var inner = List<Condition>()
        for part in parts { add_flattened(edit inner, becomes_all, part, is_negated) }
        add_part(edit siblings, is_all, group_of(becomes_all, inner))
      }
    }
  }
}

fn add_part(edit siblings: List<Condition>, is_all: Bool, take part: Condition) {
  match take part {
    :all(inner) if is_all => siblings.append(inner)
    :any(inner) if not is_all => siblings.append(inner)
    other => siblings.push(other)
  }
}

fn group_of(is_all: Bool, take parts: List<Condition>) -> Condition {
  if parts.size == 1 { return parts.remove(0) }
  if is_all { :all(parts) } else { :any(parts) }
}
