// Which branches of a tree have a side effect anywhere inside them.

import ./condition { Condition }

// `inside` has the marks of a group's parts.
pub data Marks { has_side_effects: Bool, inside: List<Marks> = [] }

pub fn marks_of(tree: Condition, effects: Set<Text>) -> Marks {
  match tree {
    :check(name) => Marks { has_side_effects: effects.has(name) }
    :negated(inner) => marks_of(inner, effects)
    :all(parts) | :any(parts) => {
      var marks = Marks { has_side_effects: false }
      for part in parts {
        inside = marks_of(part, effects)
        if inside.has_side_effects { marks.has_side_effects = true }
        marks.inside.push(inside)
      }

      marks
    }
  }
}
