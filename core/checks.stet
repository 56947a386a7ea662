// What the caller knows about each check, and the reasons for refusing it.

// `cost` is the mean cost of one run, in any unit that all of the checks share. `pass_rate` is the
// share of runs that pass, from 0 to 1.
pub data Estimate { cost: F64, pass_rate: F64 }

// What was seen as a check ran.
pub data Counts { runs: Int = 0, passes: Int = 0, total_cost: F64 = 0.0 }

pub fn Counts.record(edit self, passed: Bool, cost: F64) {
  @runs += 1
  if passed { @passes += 1 }
  @total_cost += cost
}

pub type Evidence = estimate(Estimate) | counts(Counts)

// `guards` names the checks that have to run before this one. So does at least one check from each
// of `guard_lists`.
pub data Check {
  name: Text,
  evidence: Evidence,
  guards: List<Text> = [],
  guard_lists: List<List<Text>> = [],
  has_side_effects: Bool = false,
}

pub fn Check.estimated(name: Str, cost: F64, pass_rate: F64) -> Check {
  Check { name, evidence: :estimate(Estimate { cost, pass_rate }) }
}

pub fn Check.recorded(name: Str, counts: Counts) -> Check {
  Check { name, evidence: :counts(counts) }
}

// A check with no runs yet, to put notes on. That's all that reordering from samples needs.
pub fn Check.named(name: Str) -> Check { Check.recorded(name, Counts {}) }

// Adds a check that has to run before this one. Call it once for each guard.
pub fn Check.guarded_by(take self, guard: Str) -> Check {
  claim identical(result, Check { ..old self, guards: result.guards })
  claim result.guards == old @guards + [guard]

  Check { ..self, guards: @guards + [guard] }
}

// Adds a list of checks, at least one of which has to run before this one. Call it once for each
// list.
pub fn Check.guarded_by_any(take self, guards: [Text]) -> Check {
  claim identical(result, Check { ..old self, guard_lists: result.guard_lists })
  claim result.guard_lists == old @guard_lists + [guards]

  @guard_lists.push(copy guards)
  self
}

// Marks a check that nothing may move across.
pub fn Check.with_side_effects(take self) -> Check {
  claim identical(result, Check { ..old self, has_side_effects: true })

  Check { ..self, has_side_effects: true }
}

// A guard, and a check that it protects.
pub data Guarding { guard: Text, check: Text }

// A check, and guards of which at least one has to run before it.
pub data Note { guards: List<Text>, check: Text }

// The note is one of this check's lists, or has just one of its plain guards.
pub spec fn Check.has_note(self, note: Note) -> Bool {
  note.check == @name
    and (@guard_lists.has(note.guards) or (note.guards is [guard] and @guards.has(guard)))
}

pub spec fn Check.is_guarded(self) -> Bool { @guards.size > 0 or @guard_lists.size > 0 }

pub spec fn Check.every_guard(self) -> [Text] { @guards + @guard_lists.flat_map(list => list) }

// A case that holds a Text has the name of the check that's at fault.
pub type Problem =
  | not_described(Text)
  | described_twice(Text)
  | bad_cost(Text)
  | bad_pass_rate(Text)
  | never_ran(Text)
  | unguarded(Guarding)
  | unguarded_by_any(Note)
  | cost_overflow
  | no_samples
  | not_in_tree(Text)

pub Problem is Shown {
  fn text(self) -> Text {
    match self {
      :not_described(name) => "{name} is in the tree, but not in the list of checks"
      :described_twice(name) => "{name} is in the list of checks twice"
      :bad_cost(name) => "the cost of {name} has to be finite, and at least 0"
      :bad_pass_rate(name) => "{name} has to pass between none and all of its runs"
      :never_ran(name) => "{name} has no recorded runs, so it needs an estimate"
      :unguarded(pair) => "{pair.check} can run without its guard {pair.guard} having run first"
      :unguarded_by_any(note) if note.guards.is_empty() =>
        "{note.check} has an empty list of guards, which can never be met"
      :unguarded_by_any(note) =>
        "{note.check} can run without any of its guards {note.guards.join(", ")} having run first"
      :cost_overflow => "the expected cost is too large for a float"
      :no_samples => "there are no samples to try the tree on"
      :not_in_tree(name) =>
        "{name} has a note, but isn't in the tree: mend its name, or list all of the tree's checks"
    }
  }
}

// What the evidence says, whether or not that's possible.
pub spec fn Evidence.as_estimate(self) -> Estimate {
  match self {
    :estimate(given) => given
    :counts(seen) => Estimate {
      cost: seen.total_cost / F64(seen.runs),
      pass_rate: F64(seen.passes) / F64(seen.runs),
    }
  }
}

pub spec fn Evidence.is_usable(self) -> Bool {
  if self is :counts(seen) and (seen.runs <= 0 or seen.passes < 0 or seen.passes > seen.runs) {
    return false
  }

  Estimate { cost, pass_rate } = @as_estimate()
  cost.is_finite() and cost >= 0.0 and 0.0 <= pass_rate <= 1.0
}

pub fn Check.estimate(self) -> Estimate fails Problem {
  claim succeeds == @evidence.is_usable()
  claim if fails problem {
    problem is :bad_cost(name) | :bad_pass_rate(name) | :never_ran(name) and name == @name
  }

  claim if succeeds { identical(result, @evidence.as_estimate()) }

  estimate = match @evidence {
    :estimate(given) => given
    :counts(Counts { runs, passes, total_cost }) => {
      if not (0 <= passes <= runs) { fail :bad_pass_rate(@name) }
      if runs == 0 { fail :never_ran(@name) }
      Estimate { cost: total_cost / F64(runs), pass_rate: F64(passes) / F64(runs) }
    }
  }

  if not (estimate.cost.is_finite() and estimate.cost >= 0.0) { fail :bad_cost(@name) }
  if not (0.0 <= estimate.pass_rate <= 1.0) { fail :bad_pass_rate(@name) }
  estimate
}

// A tree is refused if it uses a check that isn't described, so it doesn't matter what that costs.
pub spec fn estimate_for(name: Str, checks: [Check]) -> Estimate {
  check = checks.first_where(check => check.name == name)
    else return Estimate { cost: 0.0, pass_rate: 0.0 }
  check.evidence.as_estimate()
}
