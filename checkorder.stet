// Reorders nested and-or conditions so that cheap, decisive checks run first.

pub module

import ./core/arrange { arrange, tune }
import ./core/catalog {
  Catalog, agreeing_among, describes_each, is_badly_described, the_same_checks_agree,
}
import ./core/checks as described
import ./core/condition
import ./core/contested { watched }
import ./core/cost { mean_cost }
import ./core/explore { Findings, try_samples }
import ./core/flatten as flattening
import ./core/flow { flow_of }
import ./core/guards { first_unguarded }
import ./core/inputs { Input, run_is_a_path, runs_on, runs_on_one_like }
import ./core/layout { names_in }
import ./core/meaning { History, World, run }
import ./core/reach {
  Scenario, has_path_to, is_recorded, no_path_means_guarded, only_reaches_its_own,
  paths_are_reaches, reaches,
}
import ./core/schedule { least_gain }
import ./core/trials { estimates_from, total_cost }

pub type Condition = condition.Condition
pub type Check = described.Check
pub type Evidence = described.Evidence
pub type Estimate = described.Estimate
pub type Counts = described.Counts
pub type Guarding = described.Guarding
pub type Note = described.Note
pub type Problem = described.Problem
pub type Reading = trials.Reading
pub type SamplingError<E> = explore.SamplingError<E>

// The new tree, and the expected cost of one run of the given tree and of the new one. Costs from
// samples are exact. So are the others, unless more than 12 different checks without side effects
// are repeated.
pub data Plan { tree: Condition, cost_before: F64, cost_after: F64, is_exact: Bool }

// Returns the expected saving on each run, in the unit of the checks' costs.
pub fn Plan.saving(self) -> F64 { @cost_before - @cost_after }

// Flattens the tree, and reorders each group so that cheap, decisive checks run first. The list may
// describe more checks than the tree uses.
pub fn reorder(tree: Condition, checks: [Check]) -> Plan fails Problem {
  // The answer and the side effects are the same, whatever those effects do to later checks.
  claim if succeeds {
    every world: World, history: History {
      if notes_cover(checks, world) {
        run(result.tree, world, history) == run(tree, world, history)
      }
    }
  }

  // A guard runs before its check, and so does one from each list. A history has only the checks in
  // `world.effects`, so this covers worlds in which every check is recorded.
  claim if succeeds {
    every world: World, note: Note {
      history = run(result.tree, world, History { names: [] }).history
      if is_noted(note, checks) and is_recorded(:without(note), world) { history.keeps(note) }
    }
  }

  // Neither tree has a path that skips a note, even if it would take two appearances that disagree.
  claim if succeeds {
    every note: Note {
      not can_be_skipped(note, tree, checks) and not can_be_skipped(note, result.tree, checks)
    }
  }

  // If some answers from its guards left no path to a check, they still leave none.
  claim if succeeds {
    every check in checks, scenario: Scenario {
      if check.is_guarded()
          and scenario is :given(_, _)
          and scenario.is_about(check.every_guard())
          and not has_path_to(check.name, flow_of(tree), scenario) {
        not has_path_to(check.name, flow_of(result.tree), scenario)
      }
    }
  }

  // The same goes for inputs, on which every appearance of a check gives the same answer.
  claim if succeeds {
    every check in checks, input: Input {
      if check.is_guarded() and runs_on(check.name, flow_of(result.tree), input) {
        runs_on_one_like(check.name, flow_of(tree), input, check.every_guard())
      }
    }
  }

  // No check is lost, added or repeated, and none moves across one that has side effects.
  claim if succeeds { is_permutation(names_in(result.tree), names_in(tree)) }
  claim if succeeds {
    moved = names_in(result.tree)
    given = names_in(tree)
    every at, name in given {
      if is_marked(name, checks) {
        moved.get(at) == name and is_permutation(moved[..at], given[..at])
      }
    }
  }

  // The two costs are those of the given tree and of the new one, and the new one is no dearer.
  claim if succeeds { result.cost_before == mean_cost(tree, checks) }
  claim if succeeds { result.cost_after == mean_cost(result.tree, checks) }
  claim if succeeds { result.cost_after <= result.cost_before }
  claim if succeeds {
    saving = mean_cost(tree, checks) - mean_cost(result.tree, checks)
    identical(result.saving(), saving)
  }

  // The costs are exact up to the limit, and an order that saves nothing isn't changed.
  claim if succeeds {
    result.is_exact == (agreeing_among(names_in(tree), checks).size <= 12)
  }

  claim if succeeds {
    result.cost_after < result.cost_before or flow_of(result.tree) == flow_of(tree)
  }

  // It only fails for a reason that's true, and it accepts nothing that's described wrongly.
  claim if fails problem { is_true_reason(problem, tree, checks) }
  claim if succeeds { describes_each(checks, names_in(tree)) }

  catalog = Catalog(tree, checks)
  cost_before = cost.expected_cost(tree, catalog)
  flat = flatten(tree)
  proof paths_are_reaches(flat)
  refuse_unguarded(flat, catalog)

  arranged = arrange(flat, catalog)
  proof paths_are_reaches(arranged)
  proof only_reaches_its_own(flat)
  proof only_reaches_its_own(arranged)
  proof no_path_means_guarded(flat)
  proof no_path_means_guarded(arranged)
  proof notes_stay_met(arranged, flat, checks, catalog)
  proof notes_stay_met(flat, flat, checks, catalog)
  proof no_new_inputs(arranged, flat, tree, checks, catalog)
  proof no_new_inputs(flat, flat, tree, checks, catalog)
  proof the_same_checks_agree(names_in(arranged), names_in(tree), checks)

  // It's no fault of the caller's if only the new order's cost overflows.
  cost_after = cost.expected_cost(arranged, catalog) catch :cost_overflow { F64.infinity() }

  // A gain in a branch that's hardly ever reached can be smaller than the rounding of the total.
  // And groups are ordered as if repeats were fresh draws, so with those there may be no gain at
  // all, and rounding mustn't pass for one.
  is_exact = cost.is_exact(catalog)
  is_doubtful = is_exact and not catalog.agreeing.is_empty()
  if cost_after < cost_before
      and (not is_doubtful or cost_after < cost_before * (1.0 - least_gain)) {
    return Plan { tree: arranged, cost_before, cost_after, is_exact }
  }

  Plan { tree: flat, cost_before, cost_after: cost_before, is_exact }
}

// Reorders the tree by what its checks do on some samples, and not by estimates. `run_check` runs
// one named check on one sample. Only checks with notes need to be listed. The plan's costs are
// means over the samples, and say nothing sure about other inputs.
pub fn reorder_by_samples<Sample, E>(
  tree: Condition,
  checks: [Check],
  samples: [Sample],
  run_check: fn(Str, Sample) -> Reading fails E,
) -> Plan fails SamplingError<E> {
  if samples.is_empty() { fail :refused(:no_samples) }

  var catalog = Catalog(tree, checks, :samples) catch problem { fail :refused(problem) }
  flat = flatten(tree)
  refuse_unguarded(flat, catalog) catch problem { fail :refused(problem) }

  findings = try_samples(flat, catalog, samples, run_check)
  catalog.set_estimates(estimates_from(findings.trials, flat.names()))
  plan_from(findings, flat, catalog)
}

// Single moves can get stuck, and estimates can mislead. So siblings are moved both from the given
// order and from the one that the estimates suggest, and the samples judge between the two.
fn plan_from(findings: Findings, flat: Condition, catalog: Catalog) -> Plan {
  count = F64(findings.trials.size)
  cost_before = findings.total / count
  var plan = Plan { tree: flat, cost_before, cost_after: cost_before, is_exact: true }
  for start in [flat, arrange(flat, catalog)] {
    tuned = tune(start, catalog, findings.trials)
    total = total_cost(tuned, findings.trials, catalog.effects) else continue
    if total / count < plan.cost_after * (1.0 - least_gain) {
      plan = Plan { ..plan, tree: tuned, cost_after: total / count }
    }
  }

  plan
}

fn refuse_unguarded(flat: Condition, catalog: Catalog) fails Problem {
  note = first_unguarded(flat, catalog.notes) else return
  if note.guards is [guard] { fail :unguarded(Guarding { guard, check: note.check }) }
  fail :unguarded_by_any(note)
}

// Returns the mean cost of running the tree once, as it's written. Different checks are
// independent. The appearances of one check agree, unless it has side effects, or more than 12
// different checks without them are repeated.
pub fn expected_cost(tree: Condition, checks: [Check]) -> F64 fails Problem {
  claim if succeeds { result == mean_cost(tree, checks) }
  claim if succeeds { describes_each(checks, names_in(tree)) }
  claim if fails problem {
    is_true_reason(problem, tree, checks) and problem is not :unguarded(_) | :unguarded_by_any(_)
  }

  cost.expected_cost(tree, Catalog(tree, checks))
}

// Merges nested groups of the same kind, and moves each negation down onto a check. The result
// runs the same checks in the same order.
pub fn flatten(tree: Condition) -> Condition {
  claim every world: World, history: History {
    run(result, world, history) == run(tree, world, history)
  }

  claim names_in(result) == names_in(tree)

  flattening.flatten(tree)
}

// Every check that has side effects has been marked.
spec fn notes_cover(checks: [Check], world: World) -> Bool {
  every name in world.effects { is_marked(name, checks) }
}

spec fn is_marked(name: Str, checks: [Check]) -> Bool {
  any check in checks { check.name == name and check.has_side_effects }
}

spec fn is_noted(note: Note, checks: [Check]) -> Bool {
  any check in checks { check.has_note(note) }
}

spec fn can_be_skipped(note: Note, tree: Condition, checks: [Check]) -> Bool {
  is_noted(note, checks) and has_path_to(note.check, flow_of(tree), :without(note))
}

spec fn is_true_reason(problem: Problem, tree: Condition, checks: [Check]) -> Bool {
  match problem {
    :unguarded(pair) => any note: Note {
      note.guards == [pair.guard]
        and note.check == pair.check
        and can_be_skipped(note, tree, checks)
    }
    :unguarded_by_any(note) => note.guards.size != 1 and can_be_skipped(note, tree, checks)
    :cost_overflow => not mean_cost(tree, checks).is_finite()
    else => is_badly_described(problem, names_in(tree), checks)
  }
}

proof fn notes_stay_met(moved: Condition, flat: Condition, checks: [Check], catalog: Catalog) {
  require every check in checks {
    if names_in(moved).has(check.name) { catalog.has_guards_of(check) }
  }

  require catalog.notes.are_met_by(flat)
  require catalog.keeps_protection(moved, flat)

  claim every check in checks, note: Note {
    if check.has_note(note) { not reaches(moved, note.check, :without(note)) }
  } by {
    only_reaches_its_own(moved)
  }
}

proof fn no_new_inputs(
  moved: Condition,
  flat: Condition,
  given: Condition,
  checks: [Check],
  catalog: Catalog,
) {
  require flow_of(flat) == flow_of(given), catalog.settles_paths(given)
  require every check in checks {
    if names_in(moved).has(check.name) { catalog.has_guards_of(check) }
  }

  require catalog.keeps_protection(moved, flat)

  claim every check in checks, input: Input {
    if check.is_guarded() and runs_on(check.name, flow_of(moved), input) {
      runs_on_one_like(check.name, flow_of(given), input, check.every_guard())
    }
  } by {
    fixed = watched(check.every_guard(), catalog.contested)
    paths_are_reaches(moved)
    paths_are_reaches(flat)
    paths_are_reaches(given)
    only_reaches_its_own(moved)
    run_is_a_path(check.name, flow_of(moved), fixed, input)
    prove reaches(moved, check.name, :given(fixed, input))
    prove catalog.covers(check.name, :given(fixed, input))
  }
}
