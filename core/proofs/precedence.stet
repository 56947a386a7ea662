// The terms and lemmas that the proofs in precedence.stet use.

part of precedence

spec fn describes(found: Survey, tree: Condition, catalog: Catalog) -> Bool {
  lists_guards(found.guards, names_in(tree), catalog)
    and (found.has_contested or has_none_of(names_in(tree), catalog.contested))
    and is_leeway(found.to_pass, tree, true, catalog)
    and is_leeway(found.to_fail, tree, false, catalog)
    and covers_needs(found.rules, found.needs, tree, catalog)
}

spec fn lists_guards(guards: Set<Text>, names: [Text], catalog: Catalog) -> Bool {
  every name in names {
    if catalog.notes.by_guard.has(name) { guards.has(name) }
  }
}

// The rules protect each check inside the tree. If the tree can still reach one, it asks the groups
// around it for every clue that would rule the scenario out.
spec fn covers_needs(rules: [Rules], needs: Set<Clue>, tree: Condition, catalog: Catalog) -> Bool {
  opaque
  every check: Text, scenario: Scenario {
    if catalog.covers(check, scenario) {
      protects(rules, tree, check, scenario)
        and (not reaches(tree, check, scenario) or asks_for(needs, scenario, catalog))
    }
  }
}

spec fn asks_for(needs: Set<Clue>, scenario: Scenario, catalog: Catalog) -> Bool {
  every clue: Clue {
    if rules_out(clue, scenario, catalog) { needs.has(clue) }
  }
}

// A contested check's answer counts as a dead end, which every guarded check asks for.
spec fn rules_out(clue: Clue, scenario: Scenario, catalog: Catalog) -> Bool {
  match clue {
    :ran(guard) => scenario is :without(note) and note.guards.has(guard)
    :answered(guard, answer) => scenario is :given(_, _)
      and not scenario.allows(guard, answer)
      and not catalog.contested.has(guard)
    :dead_end => true
  }
}

spec fn asks_about(needs: Set<Clue>, guards: [Text]) -> Bool {
  every guard in guards {
    needs.has(:ran(guard))
      and needs.has(:answered(guard, true))
      and needs.has(:answered(guard, false))
  }
}

proof fn asks_for_its_own(needs: Set<Clue>, check: Str, catalog: Catalog) {
  require if catalog.notes.by_check.get(check) is some(lists) {
    needs.has(:dead_end) and every list in lists {
      catalog.notes.lists.get(list) is some(guards) and asks_about(needs, guards)
    }
  }

  claim covers_needs([], needs, :check(check), catalog)
}

spec fn only_restricts_watched(scenario: Scenario, catalog: Catalog) -> Bool {
  match scenario {
    :without(note) => every guard in note.guards { catalog.notes.by_guard.has(guard) }
    :given(fixed, _) => every name in fixed.keys() {
      catalog.notes.by_guard.has(name) or catalog.contested.has(name)
    }
  }
}

spec fn leaves_alone(scenario: Scenario, names: [Text]) -> Bool {
  every name in names { scenario.allows(name, true) and scenario.allows(name, false) }
}

// `can` says whether a branch with these names can give some answer in the scenario.
spec fn fits(
  leeway: Leeway,
  can: Bool,
  names: [Text],
  scenario: Scenario,
  catalog: Catalog,
) -> Bool {
  if leeway is :impossible { return not can }

  is_free =
    leeway is :free and scenario is :given(_, _) and only_restricts_watched(scenario, catalog)
  can or not (is_free or leaves_alone(scenario, names))
}

spec fn is_leeway(leeway: Leeway, tree: Condition, answer: Bool, catalog: Catalog) -> Bool {
  every scenario: Scenario {
    fits(leeway, can_give(tree, answer, scenario), names_in(tree), scenario, catalog)
  }
}

spec fn are_leeways(
  to_finish: Leeway,
  to_stop: Leeway,
  parts: [Condition],
  count: Int,
  is_all: Bool,
  catalog: Catalog,
) -> Bool {
  opaque
  0 <= count <= parts.size and every scenario: Scenario {
    names = names_in_each(parts[..count])
    fits(to_finish, can_get_past(parts, count, is_all, scenario), names, scenario, catalog)
      and fits(to_stop, can_stop(parts, count, is_all, scenario), names, scenario, catalog)
  }
}

proof fn leeways_combine(
  to_finish: Leeway,
  to_stop: Leeway,
  next: Survey,
  parts: [Condition],
  count: Int,
  is_all: Bool,
  catalog: Catalog,
) {
  require 0 <= count < parts.size, describes(next, parts[count], catalog)
  require are_leeways(to_finish, to_stop, parts, count, is_all, catalog)

  spec finish = least(to_finish, next.leeway(is_all))
  spec stop = most(to_stop, next.leeway(not is_all))
  claim are_leeways(finish, stop, parts, count + 1, is_all, catalog)

  names = names_in_each(parts[..count + 1])
  prove every scenario: Scenario {
    fits(finish, can_get_past(parts, count + 1, is_all, scenario), names, scenario, catalog)
      and fits(stop, can_stop(parts, count + 1, is_all, scenario), names, scenario, catalog)
  } by {
    first_have_an_answer(parts, count, is_all, scenario)
    prove leaves_alone(scenario, names)
      == (leaves_alone(scenario, names_in_each(parts[..count]))
        and leaves_alone(scenario, names_in(parts[count])))
  }
}

// A part is in a scenario's way if it's sure to show a clue that rules the scenario out. And
// whenever it's in the way, it's listed as perhaps showing one.
spec fn says_what_blocks(
  sibling: Sibling,
  part: Condition,
  answer: Bool,
  catalog: Catalog,
) -> Bool {
  opaque
  every scenario: Scenario {
    if can_give(part, answer, scenario) {
      every clue in sibling.shows { not rules_out(clue, scenario, catalog) }
    } else if scenario is :without(note) and has_missing_guard(part, scenario) {
      every guard in note.guards {
        if names_in(part).has(guard) and catalog.notes.by_guard.has(guard) {
          lists(sibling, :ran(guard))
        }
      }
    } else {
      not only_restricts_watched(scenario, catalog)
        or any clue: Clue { lists(sibling, clue) and rules_out(clue, scenario, catalog) }
    }
  }
}

spec fn lists(sibling: Sibling, clue: Clue) -> Bool {
  sibling.shows.has(clue) or sibling.may_show.has(clue)
}

spec fn are_surveyed(
  siblings: [Sibling],
  rules: [Rules],
  parts: [Condition],
  is_all: Bool,
  catalog: Catalog,
) -> Bool {
  siblings.size == rules.size and rules.size <= parts.size and every at, sibling in siblings {
    says_what_blocks(sibling, parts[at], is_all, catalog)
      and covers_needs(rules[at].inside, sibling.needs, parts[at], catalog)
  }
}

// The rules still do all that the earlier ones did.
spec fn is_as_strict(rules: [Rules], before: [Rules], tree: Condition) -> Bool {
  (every guard: Text {
    if holds(before, tree, guard) { holds(rules, tree, guard) }
  })
    and (every scenario: Scenario {
      if is_steady(before, tree, scenario) { is_steady(rules, tree, scenario) }
    })
    and every check: Text, scenario: Scenario {
      if protects(before, tree, check, scenario) { protects(rules, tree, check, scenario) }
    }
}

spec fn each_is_as_strict(rules: [Rules], before: [Rules], parts: [Condition]) -> Bool {
  rules.size == before.size and every at in 0..min(rules.size, parts.size) {
    (rules[at].is_held or not before[at].is_held)
      and is_as_strict(rules[at].inside, before[at].inside, parts[at])
  }
}

spec fn holds_relied(rules: [Rules], part: Condition, waits: Waits, position: Int) -> Bool {
  every guard: Text {
    if relies_on(waits.relied_on, position, guard) { holds(rules, part, guard) }
  }
}

spec fn are_imposed(rules: [Rules], before: [Rules], waits: Waits, parts: [Condition]) -> Bool {
  rules.size == parts.size
    and ties_of(rules) == waits.ties
    and each_is_as_strict(rules, before, parts)
    and every at, part in parts { holds_relied(rules[at].inside, part, waits, at) }
}

// Returns the nearest part before `count` that's in the scenario's way.
spec fn last_block(parts: [Condition], count: Int, is_all: Bool, scenario: Scenario) -> Int {
  claim if 0 <= count <= parts.size and not can_get_past(parts, count, is_all, scenario) {
    0 <= result < count
      and not can_give(parts[result], is_all, scenario)
      and every at in result + 1..count { can_give(parts[at], is_all, scenario) }
  }

  if count <= 0 or count > parts.size { return -1 }
  if can_give(parts[count - 1], is_all, scenario) {
    last_block(parts, count - 1, is_all, scenario)
  } else {
    count - 1
  }
}

// The nearest part that's in the way is still in sight, or one after it would be in the way too.
proof fn waits_for_block(
  waits: Waits,
  siblings: [Sibling],
  parts: [Condition],
  is_all: Bool,
  catalog: Catalog,
  scenario: Scenario,
  at: Int,
) {
  require siblings.size == parts.size, serves_first(waits, siblings, siblings.size)
  require every i, sibling in siblings { says_what_blocks(sibling, parts[i], is_all, catalog) }
  require 0 <= at < parts.size, asks_for(siblings[at].needs, scenario, catalog)
  require only_restricts_watched(scenario, catalog), not can_get_past(parts, at, is_all, scenario)

  spec block = last_block(parts, at, is_all, scenario)
  claim waits_for(waits.ties, at, block)
  claim if scenario is :without(note) {
    every guard in note.guards {
      if names_in(parts[block]).has(guard) { relies_on(waits.relied_on, block, guard) }
    }
  }

  prove every clue: Clue {
    if lists(siblings[block], clue) and rules_out(clue, scenario, catalog) {
      waits_for(waits.ties, at, block) and is_relied_on(clue, waits, block)
    }
  }
}

proof fn waits_protect(
  rules: [Rules],
  surveyed: [Rules],
  waits: Waits,
  siblings: [Sibling],
  parts: [Condition],
  is_all: Bool,
  catalog: Catalog,
) {
  require are_surveyed(siblings, surveyed, parts, is_all, catalog),
    are_imposed(rules, surveyed, waits, parts)
  require serves_first(waits, siblings, siblings.size)
  claim every check: Text, scenario: Scenario {
    if catalog.covers(check, scenario) { protects_each(rules, parts, is_all, check, scenario) }
  } by {
    prove every at, part in parts {
      block = last_block(parts, at, is_all, scenario)
      if reaches(part, check, scenario) and not can_get_past(parts, at, is_all, scenario) {
        waits_for(ties_of(rules), at, block)
          and is_steady(rules[block].inside, parts[block], scenario)
      }
    } by {
      waits_for_block(waits, siblings, parts, is_all, catalog, scenario, at)
      nearest = last_block(parts, at, is_all, scenario)
      only_its_own_guards_need_holding(rules[nearest].inside, parts[nearest], scenario)
    }
  }

  claim every check: Text, scenario: Scenario {
    if catalog.covers(check, scenario)
        and reaches_within(parts, parts.size, is_all, check, scenario) {
      asks_for(waits.unmet, scenario, catalog)
    }
  } by {
    prove every at, part in parts {
      if can_get_past(parts, at, is_all, scenario) and reaches(part, check, scenario) {
        asks_for(waits.unmet, scenario, catalog)
      }
    } by {
      prove asks_for(siblings[at].needs, scenario, catalog)
    }
  }
}
