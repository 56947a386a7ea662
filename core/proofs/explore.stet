// The terms and lemmas that the proofs in explore.stet use.

part of explore

// The call failed, or gave an answer that the scenario allows.
spec fn is_within(call: Call, scenario: Scenario) -> Bool {
  if call.answer is some(answer) { scenario.allows(call.name, answer) } else { true }
}

// One of the first `count` calls gave an answer that the scenario doesn't allow.
spec fn has_strayed(calls: [Call], count: Int, scenario: Scenario) -> Bool {
  any at, call in calls { at < count and not is_within(call, scenario) }
}

spec fn Probe.has_left(self, scenario: Scenario) -> Bool {
  has_strayed(@calls, @calls.size, scenario)
}

// The check has only been called once the scenario no longer held.
spec fn Probe.keeps_out(self, check: Str, scenario: Scenario) -> Bool {
  every at, call in @calls {
    if call.name == check { has_strayed(@calls, at, scenario) }
  }
}

// Since `before`, no check has been called in a scenario in which the rules keep it out of reach.
spec fn Probe.keeps_to(self, rules: [Rules], tree: Condition, before: Probe<E>) -> Bool {
  every check: Text, scenario: Scenario {
    if before.keeps_out(check, scenario)
        and protects(rules, tree, check, scenario)
        and (before.has_left(scenario) or not reaches(tree, check, scenario)) {
      @keeps_out(check, scenario)
    }
  }
}

// If the branch has an answer, it's one that the scenario lets it give. That's only known if the
// scenario's guards are held, since a part with no answer is otherwise passed over.
spec fn could_be(answer: Bool?, tree: Condition, rules: [Rules], scenario: Scenario) -> Bool {
  given = answer else return true
  can_give(tree, given, scenario) or not is_steady(rules, tree, scenario)
}

// The scenario lets the first `count` parts get as far as they did. Each of them that can't let the
// group carry on has blocked its rosters.
spec fn is_possible(
  progress: Progress,
  blocked: Set<Roster>,
  parts: [Condition],
  rules: [Rules],
  count: Int,
  is_all: Bool,
  scenario: Scenario,
) -> Bool {
  is_allowed = match progress {
    :going => can_get_past(parts, count, is_all, scenario)
    :stopped => can_stop(parts, count, is_all, scenario)
    :in_doubt =>
      can_get_past(parts, count, is_all, scenario) or can_stop(parts, count, is_all, scenario)
    :stuck => true
  }

  (is_allowed or not is_steady(rules, :all(parts), scenario))
    and every at in 0..min(count, parts.size) {
      at < rules.size
        and (could_be(is_all, parts[at], rules[at].inside, scenario)
          or every roster in rules[at].ties.on { blocked.has(roster) })
    }
}

// A part that isn't held has none of a steady group's guards, so it has some answer without them.
proof fn can_pass_over(parts: [Condition], rules: [Rules], at: Int) {
  require 0 <= at < parts.size
  claim every scenario: Scenario {
    if at < rules.size and is_steady(rules, :all(parts), scenario) {
      is_steady(rules[at].inside, parts[at], scenario)
        and (rules[at].is_held
          or can_give(parts[at], true, scenario)
          or can_give(parts[at], false, scenario))
    }
  } by {
    has_an_answer(parts[at], scenario)
    only_its_own_guards_need_holding(rules[at].inside, parts[at], scenario)
  }
}

// Each reading comes from a call.
spec fn Probe.remembers_calls(self) -> Bool {
  every occasion, reading in @trial {
    any call in @calls { call.name == occasion.0 and call.answer == reading.passed }
  }
}

// In any world that would have given the same answers to the calls, each reading still holds after
// as many side effects. None of those is ever taken from an old reading.
spec fn Probe.is_up_to_date(self, effects: Set<Text>) -> Bool {
  opaque
  (every occasion, _ in @trial {
    occasion.1 < @effect_count or (occasion.1 == @effect_count and not effects.has(occasion.0))
  })
    and every world: World {
      if @history_in(world, effects) is some(history) {
        history.names.size == @effect_count
          and every occasion, reading in @trial { world.passing.has(occasion) == reading.passed }
      }
    }
}

// The side effects so far, if the world has just these and would have given the same answers.
spec fn Probe.history_in(self, world: World, effects: Set<Text>) -> History? {
  if world.effects == effects { history_after(@calls, world) } else { none }
}

// Since `before`, the calls have had the side effects of one run of a branch that gave this answer.
spec fn Probe.has_run(
  self,
  before: Probe<E>,
  tree: Condition,
  answer: Bool,
  effects: Set<Text>,
) -> Bool {
  every world: World {
    if @history_in(world, effects) is some(history) {
      before.history_in(world, effects) is some(earlier)
        and run(tree, world, earlier) == Outcome { answer, history }
    }
  }
}

// The same for the first `count` parts of a group.
spec fn Probe.has_run_first(
  self,
  before: Probe<E>,
  parts: [Condition],
  count: Int,
  is_all: Bool,
  answer: Bool,
  effects: Set<Text>,
) -> Bool {
  every world: World {
    if @history_in(world, effects) is some(history) {
      before.history_in(world, effects) is some(earlier)
        and run_first(parts, count, is_all, world, earlier) == Outcome { answer, history }
    }
  }
}

spec fn Probe.has_same_effects(self, before: Probe<E>, effects: Set<Text>) -> Bool {
  every world: World {
    if @history_in(world, effects) is some(history) { before.history_in(world, effects) == history }
  }
}
