// The terms and lemmas that the proofs in contested.stet use.

part of contested

// `narrow` restricts no checks but guards and repeated ones. Of the answers that `wide` allows, it
// only takes away some from repeated checks.
spec fn narrows(narrow: Scenario, wide: Scenario, roles: Roles) -> Bool {
  narrow is :given(_, _) and every name: Text, answer: Bool {
    narrow.allows(name, answer)
      or roles.repeated.has(name)
      or (roles.guards.has(name) and not wide.allows(name, answer))
  }
}

// It takes away none of these.
spec fn grants(narrow: Scenario, wide: Scenario, demands: Set<Demand>) -> Bool {
  every demand in demands {
    if wide.allows(demand.name, demand.answer) { narrow.allows(demand.name, demand.answer) }
  }
}

// The last two arguments say whether the branch can give the way's answer in each scenario.
spec fn fits(way: Way, narrow: Scenario, wide: Scenario, can_narrow: Bool, can_wide: Bool) -> Bool {
  can_narrow or not (way.is_free or (can_wide and grants(narrow, wide, way.demands)))
}

// Granting the demands that were made keeps every path to a guarded check open.
spec fn describes(ways: Ways, made: Set<Demand>, tree: Condition, roles: Roles) -> Bool {
  every narrow: Scenario, wide: Scenario {
    if narrows(narrow, wide, roles) and grants(narrow, wide, made) {
      fits(ways.to_pass, narrow, wide, can_give(tree, true, narrow), can_give(tree, true, wide))
        and fits(
          ways.to_fail,
          narrow,
          wide,
          can_give(tree, false, narrow),
          can_give(tree, false, wide),
        )
        and every check in roles.guarded {
          if reaches(tree, check, wide) { ways.has_guarded and reaches(tree, check, narrow) }
        }
    }
  }
}

// The same for the start of a group, where to pass is to carry on.
spec fn describes_first(
  ways: Ways,
  made: Set<Demand>,
  parts: [Condition],
  count: Int,
  is_all: Bool,
  roles: Roles,
) -> Bool {
  every narrow: Scenario, wide: Scenario {
    if narrows(narrow, wide, roles) and grants(narrow, wide, made) {
      fits(
        ways.to_pass,
        narrow,
        wide,
        can_get_past(parts, count, is_all, narrow),
        can_get_past(parts, count, is_all, wide),
      )
        and fits(
          ways.to_fail,
          narrow,
          wide,
          can_stop(parts, count, is_all, narrow),
          can_stop(parts, count, is_all, wide),
        )
        and every check in roles.guarded {
          if reaches_within(parts, count, is_all, check, wide) {
            ways.has_guarded and reaches_within(parts, count, is_all, check, narrow)
          }
        }
    }
  }
}

spec fn is_joined(ways: Ways, made: Set<Demand>, front: Ways, next: Ways) -> Bool {
  ways.has_guarded == (front.has_guarded or next.has_guarded)
    and ways.to_pass.is_free == (front.to_pass.is_free and next.to_pass.is_free)
    and ways.to_fail.is_free == (front.to_fail.is_free or next.to_fail.is_free)
    and (if next.has_guarded {
      made.has_all(front.to_pass.demands)
    } else {
      ways.to_pass.demands.has_all(front.to_pass.demands)
    })
    and ways.to_pass.demands.has_all(next.to_pass.demands)
    and (ways.to_fail.is_free
      or (ways.to_fail.demands.has_all(front.to_fail.demands)
        and ways.to_fail.demands.has_all(next.to_fail.demands)))
}

proof fn describes_one_more(
  ways: Ways,
  made: Set<Demand>,
  front: Ways,
  made_before: Set<Demand>,
  next: Ways,
  made_between: Set<Demand>,
  parts: [Condition],
  count: Int,
  is_all: Bool,
  roles: Roles,
) {
  require 0 <= count < parts.size
  require describes_first(front, made_before, parts, count, is_all, roles)
  require describes(
    next,
    made_between,
    if is_all { parts[count] } else { :negated(parts[count]) },
    roles,
  )
  require made.has_all(made_before), made.has_all(made_between), is_joined(ways, made, front, next)
  claim describes_first(ways, made, parts, count + 1, is_all, roles)

  one_part_further(parts, count, is_all)
  prove every narrow: Scenario {
    if narrow is :given(_, _) {
      can_get_past(parts, count, is_all, narrow) or can_stop(parts, count, is_all, narrow)
    }
  } by {
    first_have_an_answer(parts, count, is_all, narrow)
  }
}

spec fn keeps_paths(made: Set<Demand>, tree: Condition, roles: Roles) -> Bool {
  every check in roles.guarded, narrow: Scenario, wide: Scenario {
    if narrows(narrow, wide, roles) and grants(narrow, wide, made) and reaches(tree, check, wide) {
      reaches(tree, check, narrow)
    }
  }
}

// Each of the `others` gives the answer that's demanded of it, and the rest answer as they did.
spec fn obliging(input: Input, others: SpecSet<Text>, made: Set<Demand>) -> Input {
  claim every name: Text {
    result.passing.has(name)
      == if others.has(name) {
        made.has(Demand { name, answer: true })
      } else {
        input.passing.has(name)
      }
  }

  passing = others.keys().filter(name => made.has(Demand { name, answer: true }))
  Input { passing: passing + input.passing.filter(name => not others.has(name)) }
}

proof fn obliging_grants(
  input: Input,
  fixed: SpecSet<Text>,
  others: SpecSet<Text>,
  made: Set<Demand>,
) {
  require every name in others.keys() {
    not made.has(Demand { name, answer: true }) or not made.has(Demand { name, answer: false })
  }

  claim grants(
    :given(fixed.union(others), obliging(input, others, made)),
    :given(fixed, input),
    made,
  )
}

proof fn demands_can_be_met(
  contested: Set<Text>,
  made: Set<Demand>,
  tree: Condition,
  roles: Roles,
) {
  require keeps_paths(made, tree, roles)
  require every name in roles.repeated {
    contested.has(name)
      == (made.has(Demand { name, answer: true }) and made.has(Demand { name, answer: false }))
  }

  require roles.repeated.has_all(contested)
  claim if lists_repeats(roles.repeated, tree) { settle_paths(contested, tree, roles) }

  paths_are_reaches(tree)
  prove every check: Check, input: Input {
    guards = check.every_guard()
    if lists_repeats(roles.repeated, tree)
        and roles.guarded.has(check.name)
        and (every guard in guards { roles.guards.has(guard) })
        and reaches(tree, check.name, :given(watched(guards, contested), input)) {
      runs_on_one_like(check.name, flow_of(tree), input, guards)
    }
  } by {
    fixed = watched(check.every_guard(), contested)
    others = SpecSet.of(roles.repeated.keys()).difference(fixed)
    narrow: Scenario = :given(fixed.union(others), obliging(input, others, made))
    obliging_grants(input, fixed, others, made)
    prove narrows(narrow, :given(fixed, input), roles)
    prove reaches(tree, check.name, narrow)
    path_has_an_input(check.name, tree, fixed.union(others), obliging(input, others, made))

    // The guards keep their answers. Without this step, the proof takes a long search.
    prove every guard in check.every_guard() {
      fixed.union(others).has(guard)
        and obliging(input, others, made).passing.has(guard) == input.passing.has(guard)
    }
  }
}

// Where no check is repeated, each path is taken by some input. Where none is guarded, there's
// nothing to show.
proof fn nothing_to_contest(tree: Condition, roles: Roles) {
  require roles.repeated.is_empty() or roles.guarded.is_empty()
  claim if lists_repeats(roles.repeated, tree) { settle_paths(Set(), tree, roles) }

  paths_are_reaches(tree)
  prove every check: Check, input: Input {
    guards = check.every_guard()
    if lists_repeats(roles.repeated, tree)
        and roles.guarded.has(check.name)
        and reaches(tree, check.name, :given(watched(guards, Set()), input)) {
      runs_on_one_like(check.name, flow_of(tree), input, guards)
    }
  } by {
    path_has_an_input(check.name, tree, watched(check.every_guard(), Set()), input)
  }
}
