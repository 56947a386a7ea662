// Chooses each group's order from its parts' mean costs and pass rates, from the bottom of the tree
// up.

import ./checks { Estimate }
import ./condition { Condition }
import ./measure { Measure, free_pass }
import ./precedence { Rules }
import ./turns { Turn, choose_turns }
import ./unmeasured { Gaps, delay_unmeasured }

// Returns the turns of the parts of a flat tree's top group.
pub fn turns_by_estimates(
  tree: Condition,
  rules: [Rules],
  gaps: Gaps,
  effects: Set<Text>,
  estimates: Map<Text, Estimate>,
) -> List<Turn> {
  sorted(tree, rules, gaps, effects, estimates).turns
}

// The turns of a branch's parts, and its measure once they're taken.
type Branch { turns: List<Turn> = [], measure: Measure, has_side_effects: Bool }

fn sorted(
  tree: Condition,
  rules: [Rules],
  gaps: Gaps,
  effects: Set<Text>,
  estimates: Map<Text, Estimate>,
) -> Branch {
  match tree {
    :check(name) => {
      measure = Measure.of_check(estimates[name])
      Branch { measure, has_side_effects: effects.has(name) }
    }
    :negated(inner) => negated(sorted(inner, rules, gaps, effects, estimates))
    :all(parts) => sorted_all(parts, are_negated: false, rules, gaps, effects, estimates)
    :any(parts) => negated(sorted_all(parts, are_negated: true, rules, gaps, effects, estimates))
  }
}

fn negated(take branch: Branch) -> Branch {
  branch.measure = branch.measure.negated()
  branch
}

// The parts of an `any` are negated, so that passing always means that the group carries on. A part
// that's held, or has a side effect, keeps its place, and the row on each side of it is sorted.
fn sorted_all(
  parts: [Condition],
  are_negated: Bool,
  rules: [Rules],
  gaps: Gaps,
  effects: Set<Text>,
  estimates: Map<Text, Estimate>,
) -> Branch {
  var group = Branch { measure: free_pass, has_side_effects: false }, row = List<Measure>()
  for position, part in parts {
    plain = sorted(part, rules[position].inside, gaps.inside[position], effects, estimates)
    Branch { turns, measure, has_side_effects } = if are_negated { negated(plain) } else { plain }
    if has_side_effects { group.has_side_effects = true }
    if has_side_effects or rules[position].is_held {
      group.sort_last(replace(edit row, []), rules, gaps.inside)
      group.measure = group.measure.then(measure)
    } else {
      row.push(measure)
    }

    group.turns.push(Turn { number: position, inside: turns })
  }

  group.sort_last(row, rules, gaps.inside)
  group
}

// Gives new turns to the last few parts so far, and adds their measures to the group's.
fn Branch.sort_last(edit self, row: [Measure], rules: [Rules], gaps: [Gaps]) {
  if row.is_empty() { return }

  start = @turns.size - row.size
  for turn, at in order_of(row, rules[start..@turns.size], gaps[start..@turns.size]) {
    @turns[start + at].number = start + turn
    @measure = @measure.then(row[at])
  }
}

fn order_of(row: [Measure], rules: [Rules], gaps: [Gaps]) -> List<Int> {
  var order = List.filled_by(row.size, at => at)
  if row.size < 2 { return order }

  ties = rules.map(rule => rule.ties)
  turns = delay_unmeasured(choose_turns(row, ties), ties, gaps)
  order.sort_by_int(at => turns[at])
  order
}
