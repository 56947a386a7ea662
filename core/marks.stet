// Which branches of a tree have a side effect anywhere inside them.

import ./condition { Condition }

// `inside` has the marks of a group's parts.
pub data Marks { has_side_effects: Bool, inside: List<Marks> = [] }

pub fn marks_of(tree: Condition, effects: Set<Text>) -> Marks {
  claim are_marks(result, tree, effects)

  match tree {
    :check(name) => Marks { has_side_effects: effects.has(name) }
    :negated(inner) => marks_of(inner, effects)
    :all(parts) | :any(parts) => {
      var marks = Marks { has_side_effects: false }
      for part in parts {
        inside = marks_of(part, effects)
        if inside.has_side_effects { marks.has_side_effects = true }
        marks.inside.push(inside)
      }

      marks
    }
  }
}

pub spec fn are_marks(marks: Marks, tree: Condition, effects: Set<Text>) -> Bool {
  match tree {
    :check(name) => marks.has_side_effects == effects.has(name)
    :negated(inner) => are_marks(marks, inner, effects)
    :all(parts) | :any(parts) =>
      marks.inside.size == parts.size and are_first_marks(marks, parts, effects)
  }
}

spec fn are_first_marks(marks: Marks, parts: [Condition], effects: Set<Text>) -> Bool {
  every at, part in parts {
    if marks.inside.get(at) is some(inside) {
      are_marks(inside, part, effects) and (marks.has_side_effects or not inside.has_side_effects)
    }
  }
}
