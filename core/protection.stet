// Why an order that keeps to the rules opens no new path to a check. None of this is compiled.

import ./condition { Condition }
import ./layout { is_group, names_in, parts_of }
import ./precedence { Rules }
import ./reach { Scenario, can_get_past, can_give, can_stop, reaches, reaches_within }
import ./waits { Ties, waits_for }

// Wherever the scenario can't get as far as the check, the rules keep it behind a part that's in
// the way, and that will still be in the way once its own parts are reordered.
pub spec fn protects(rules: [Rules], tree: Condition, check: Str, scenario: Scenario) -> Bool {
  match tree {
    :check(_) => true
    :negated(inner) => protects(rules, inner, check, scenario)
    :all(parts) | :any(parts) => protects_each(rules, parts, tree is :all(_), check, scenario)
  }
}

pub spec fn protects_each(
  rules: [Rules],
  parts: [Condition],
  is_all: Bool,
  check: Str,
  scenario: Scenario,
) -> Bool {
  rules.size == parts.size and every at, part in parts {
    is_blocked = reaches(part, check, scenario) and not can_get_past(parts, at, is_all, scenario)
    protects(rules[at].inside, part, check, scenario)
      and (not is_blocked or any earlier in 0..at {
        waits_for(ties_of(rules), at, earlier)
          and not can_give(parts[earlier], is_all, scenario)
          and is_steady(rules[earlier].inside, parts[earlier], scenario)
      })
  }
}

pub spec fn ties_of(rules: [Rules]) -> [Ties] { rules.map(rule => rule.ties) }

// The order within a branch can decide whether a guard runs, though never the branch's answer.
pub spec fn is_steady(rules: [Rules], tree: Condition, scenario: Scenario) -> Bool {
  :without(note) = scenario else return true
  every guard in note.guards { holds(rules, tree, guard) }
}

// Each part that has the guard in it is held, at every depth.
pub spec fn holds(rules: [Rules], tree: Condition, guard: Str) -> Bool {
  match tree {
    :check(_) => true
    :negated(inner) => holds(rules, inner, guard)
    :all(parts) | :any(parts) => holds_each(rules, parts, guard)
  }
}

pub spec fn holds_each(rules: [Rules], parts: [Condition], guard: Str) -> Bool {
  every at, part in parts {
    if names_in(part).has(guard) {
      at < rules.size and rules[at].is_held and holds(rules[at].inside, part, guard)
    }
  }
}

// A reordered tree can do nothing new in any scenario that the rules were made for.
pub spec fn is_as_safe(moved: Condition, given: Condition, rules: [Rules]) -> Bool {
  opaque
  (every scenario: Scenario, answer: Bool {
    if is_steady(rules, given, scenario) and can_give(moved, answer, scenario) {
      can_give(given, answer, scenario)
    }
  })
    and (every check: Text, scenario: Scenario {
      if protects(rules, given, check, scenario) and reaches(moved, check, scenario) {
        reaches(given, check, scenario)
      }
    })
}

// `order` has the positions of some neighbors in a group, from `start` on. Each comes after those
// of them that it waits for, and after any earlier one that's held.
pub spec fn is_allowed(order: [Size], start: Int, rules: [Rules]) -> Bool {
  opaque
  end = start + order.size
  0 <= start
    and end <= rules.size
    and (every position in start..end { comes_before(position, order.size, order) })
    and every turn, position in order {
      start <= position < end and every earlier in start..position {
        if waits_for(ties_of(rules), position, earlier) or rules[earlier].is_held {
          comes_before(earlier, turn, order)
        }
      }
    }
}

pub spec fn comes_before(position: Int, turn: Int, order: [Size]) -> Bool {
  any sooner, other in order { sooner < turn and other == position }
}

pub proof fn orders_join(front: [Size], back: [Size], rules: [Rules]) {
  require is_allowed(front, 0, rules), is_allowed(back, front.size, rules)
  claim is_allowed(front + back, 0, rules)
}

pub proof fn only_its_own_guards_need_holding(rules: [Rules], tree: Condition, scenario: Scenario) {
  claim if scenario is :without(note) {
    every guard in note.guards { names_in(tree).has(guard) or holds(rules, tree, guard) }
  }
}

pub spec fn has_missing_guard(tree: Condition, scenario: Scenario) -> Bool {
  scenario is :without(note) and any guard in note.guards { names_in(tree).has(guard) }
}

// A branch has some answer, unless it can't do without a guard that the scenario leaves out.
pub proof fn has_an_answer(tree: Condition, scenario: Scenario) {
  claim can_give(tree, true, scenario)
    or can_give(tree, false, scenario)
    or has_missing_guard(tree, scenario)

  match tree {
    :check(_) => {}
    :negated(inner) => has_an_answer(inner, scenario)
    :all(parts) | :any(parts) => first_have_an_answer(parts, parts.size, tree is :all(_), scenario)
  }
}

pub proof fn first_have_an_answer(
  parts: [Condition],
  count: Int,
  is_all: Bool,
  scenario: Scenario,
) {
  require 0 <= count <= parts.size
  claim can_get_past(parts, count, is_all, scenario)
    or can_stop(parts, count, is_all, scenario)
    or any at in 0..count {
      has_missing_guard(parts[at], scenario) and not can_give(parts[at], is_all, scenario)
    }

  if count > 0 {
    first_have_an_answer(parts, count - 1, is_all, scenario)
    has_an_answer(parts[count - 1], scenario)
  }
}

// `moved` has the given parts in an allowed order, and each has been reordered safely itself.
pub spec fn is_reordering(
  moved: [Condition],
  given: [Condition],
  order: [Size],
  rules: [Rules],
) -> Bool {
  moved.size == given.size
    and order.size == given.size
    and is_allowed(order, 0, rules)
    and every turn, position in order {
      is_as_safe(moved[turn], given[position], rules[position].inside)
    }
}

proof fn opens_no_path(
  moved: [Condition],
  given: [Condition],
  order: [Size],
  rules: [Rules],
  is_all: Bool,
  check: Str,
  scenario: Scenario,
  turn: Int,
) {
  require is_reordering(moved, given, order, rules)
  require protects_each(rules, given, is_all, check, scenario)
  require 0 <= turn < moved.size,
    can_get_past(moved, turn, is_all, scenario),
    reaches(moved[turn], check, scenario)
  claim reaches_within(given, given.size, is_all, check, scenario)

  position = order[turn]
  prove every earlier in 0..position {
    if waits_for(ties_of(rules), position, earlier)
        and is_steady(rules[earlier].inside, given[earlier], scenario) {
      can_give(given[earlier], is_all, scenario)
    }
  }
}

proof fn gives_no_new_answer(
  moved: [Condition],
  given: [Condition],
  order: [Size],
  rules: [Rules],
  is_all: Bool,
  scenario: Scenario,
) {
  require is_reordering(moved, given, order, rules)
  require if scenario is :without(note) {
    every guard in note.guards { holds_each(rules, given, guard) }
  }

  claim if can_get_past(moved, moved.size, is_all, scenario) {
    can_get_past(given, given.size, is_all, scenario)
  }

  claim if can_stop(moved, moved.size, is_all, scenario) {
    can_stop(given, given.size, is_all, scenario)
  }

  prove every at, part in given { is_steady(rules[at].inside, part, scenario) } by {
    only_its_own_guards_need_holding(rules[at].inside, part, scenario)
  }

  prove every at in 0..given.size, turn in 0..=moved.size {
    if can_get_past(moved, turn, is_all, scenario) and comes_before(at, turn, order) {
      can_give(given[at], is_all, scenario)
    }
  }

  prove every turn, position in order {
    if can_get_past(moved, turn, is_all, scenario) and can_give(moved[turn], not is_all, scenario) {
      can_stop(given, given.size, is_all, scenario)
    }
  } by {
    first_have_an_answer(given, position, is_all, scenario)
    prove can_give(given[position], not is_all, scenario)
  }
}

pub proof fn reordering_is_safe(
  moved: Condition,
  given: Condition,
  order: [Size],
  rules: [Rules],
  is_all: Bool,
) {
  require is_group(moved, is_all), is_group(given, is_all)
  require is_reordering(parts_of(moved), parts_of(given), order, rules)
  claim is_as_safe(moved, given, rules)

  prove every scenario: Scenario, answer: Bool {
    if is_steady(rules, given, scenario) and can_give(moved, answer, scenario) {
      can_give(given, answer, scenario)
    }
  } by {
    gives_no_new_answer(parts_of(moved), parts_of(given), order, rules, is_all, scenario)
  }

  prove every check: Text, scenario: Scenario {
    if protects(rules, given, check, scenario) and reaches(moved, check, scenario) {
      reaches(given, check, scenario)
    }
  } by {
    prove every turn, part in parts_of(moved) {
      if can_get_past(parts_of(moved), turn, is_all, scenario) and reaches(part, check, scenario) {
        reaches(given, check, scenario)
      }
    } by {
      opens_no_path(parts_of(moved), parts_of(given), order, rules, is_all, check, scenario, turn)
    }
  }
}
