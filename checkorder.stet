// Reorders nested and-or conditions so that cheap, decisive checks run first.

pub module

import ./core/arrange { arrange, tune }
import ./core/catalog { Catalog }
import ./core/checks as described
import ./core/condition
import ./core/cost { mean_cost }
import ./core/errors
import ./core/estimates { Estimates, agreeing_among, the_same_checks_agree }
import ./core/flatten as flattening
import ./core/flow { flow_of }
import ./core/guards { refuse_unguarded }
import ./core/layout { names_in }
import ./core/listing { describes_each, is_badly_described }
import ./core/meaning { History, World, run }
import ./core/promises { can_be_skipped, keeps_promises, promises_are_kept }
import ./core/reach { paths_are_reaches }
import ./core/route { Route, is_first_stray, loses_no_note }
import ./core/sampling { are_in_order, try_samples }
import ./core/schedule { least_gain }
import ./core/trials { Trial, means_of, total_along, total_cost }
import ./core/usage { Usage }

pub type Condition = condition.Condition
pub type Check = described.Check
pub type Evidence = described.Evidence
pub type Estimate = described.Estimate
pub type Counts = described.Counts
pub type Guarding = described.Guarding
pub type Note = described.Note
pub type Problem = described.Problem
pub type Reading = trials.Reading
pub type SamplingError<E> = errors.SamplingError<E>
pub type BadSample<E> = errors.BadSample<E>
pub type FailedCall<E> = errors.FailedCall<E>

// The new tree, and the expected cost of one run of the given tree and of the new one. Costs from
// samples are exact. So are the others, unless more than 12 different checks without side effects
// are repeated.
pub data Plan { tree: Condition, cost_before: F64, cost_after: F64, is_exact: Bool }

// Returns the expected saving on each run, in the unit of the checks' costs.
pub fn Plan.saving(self) -> F64 { @cost_before - @cost_after }

// A plan from the good samples, the samples that were left out of it, and the extra calls that
// failed on the others. Both lists are in order.
pub data Report<E> {
  plan: Plan,
  left_out: List<BadSample<E>>,
  failed_calls: List<FailedCall<E>> = [],
}

// Flattens the tree, and reorders each group so that cheap, decisive checks run first. The list may
// describe more checks than the tree uses.
pub fn reorder(tree: Condition, checks: [Check]) -> Plan fails Problem {
  claim if succeeds { keeps_promises(result.tree, tree, checks) }

  // The two costs are those of the given tree and of the new one, and the new one is no dearer.
  claim if succeeds { result.cost_before == mean_cost(tree, checks) }
  claim if succeeds { result.cost_after == mean_cost(result.tree, checks) }
  claim if succeeds { result.cost_after <= result.cost_before }
  claim if succeeds {
    saving = mean_cost(tree, checks) - mean_cost(result.tree, checks)
    identical(result.saving(), saving)
  }

  // The costs are exact up to the limit, and an order that saves nothing isn't changed.
  claim if succeeds {
    result.is_exact == (agreeing_among(names_in(tree), checks).size <= 12)
  }

  claim if succeeds {
    result.cost_after < result.cost_before or flow_of(result.tree) == flow_of(tree)
  }

  // It only fails for a reason that's true, and it accepts nothing that's described wrongly.
  claim if fails problem { is_true_reason(problem, tree, checks) }
  claim if succeeds { describes_each(checks, names_in(tree)) }

  usage = Usage(tree)
  estimates = Estimates(usage, checks)
  cost_before = cost.expected_cost(tree, estimates)
  catalog = Catalog(tree, usage, checks)
  flat = flatten(tree)
  proof paths_are_reaches(flat)
  refuse_unguarded(flat, catalog.notes)

  arranged = arrange(flat, catalog, estimates.by_name, unmeasured: Set())
  proof promises_are_kept(arranged, flat, tree, checks, catalog)
  proof promises_are_kept(flat, flat, tree, checks, catalog)
  proof the_same_checks_agree(names_in(arranged), names_in(tree), checks)

  // It's no fault of the caller's if only the new order's cost overflows.
  cost_after = cost.expected_cost(arranged, estimates) catch :cost_overflow { F64.infinity() }

  // A gain in a branch that's hardly ever reached can be smaller than the rounding of the total.
  // And groups are ordered as if repeats were fresh draws, so with those there may be no gain at
  // all, and rounding mustn't pass for one.
  is_exact = cost.is_exact(estimates)
  is_doubtful = is_exact and not estimates.agreeing.is_empty()
  if cost_after < cost_before
      and (not is_doubtful or cost_after < cost_before * (1.0 - least_gain)) {
    return Plan { tree: arranged, cost_before, cost_after, is_exact }
  }

  Plan { tree: flat, cost_before, cost_after: cost_before, is_exact }
}

// Reorders the tree by what its checks do on some samples, and not by estimates. `run_check` runs
// one named check on one sample. Only checks with notes need to be listed, unless the list has
// notes for other trees too. The plan's costs are means over the samples, and say nothing sure
// about other inputs.
pub fn reorder_by_samples<Sample, E>(
  tree: Condition,
  checks: [Check],
  samples: [Sample],
  run_check: fn(Str, Sample) -> Reading fails E,
) -> Plan fails SamplingError<E> {
  claim if succeeds { keeps_promises(result.tree, tree, checks) }

  // The new tree saves over a billionth of the cost, or else it's the given one.
  claim if succeeds { result.is_exact and is_worth_changing(result, tree) }

  // It only refuses for a reason that's true, and it accepts no name that's listed twice.
  claim if fails :refused(problem) { is_true_refusal(problem, tree, checks, samples.size) }
  claim if succeeds { not samples.is_empty() and describes_each(checks, []) }
  claim if succeeds { loses_no_note(checks, names_in(tree)) }

  measure_and_plan(tree, checks, samples, tolerates_failures: false, run_check).plan
}

// Like `reorder_by_samples`, but a sample on which the tree's own run meets a failure is left out,
// and the plan comes from the rest alone. If none remains, this fails with the first of those
// failures. A sample stays if only extra calls fail on it.
pub fn reorder_by_good_samples<Sample, E>(
  tree: Condition,
  checks: [Check],
  samples: [Sample],
  run_check: fn(Str, Sample) -> Reading fails E,
) -> Report<E> fails SamplingError<E> {
  claim if succeeds { keeps_promises(result.plan.tree, tree, checks) }
  claim if succeeds {
    result.plan.is_exact and is_worth_changing(result.plan, tree)
  }

  claim if fails :refused(problem) { is_true_refusal(problem, tree, checks, samples.size) }
  claim if succeeds { loses_no_note(checks, names_in(tree)) }

  // A plan comes from at least one sample, and the others are listed once each, in order.
  claim if succeeds {
    result.left_out.size < samples.size and describes_each(checks, [])
  }

  claim if succeeds { are_in_order(result.left_out, samples.size) }

  measure_and_plan(tree, checks, samples, tolerates_failures: true, run_check)
}

fn measure_and_plan<Sample, E>(
  tree: Condition,
  checks: [Check],
  samples: [Sample],
  tolerates_failures: Bool,
  run_check: fn(Str, Sample) -> Reading fails E,
) -> Report<E> fails SamplingError<E> {
  if samples.is_empty() { fail :refused(:no_samples) }

  route = Route(tree, checks) catch problem { fail :refused(problem) }
  found = try_samples(route, samples, tolerates_failures, run_check)
  plan = plan_from(found.trials, route.tree, route.catalog)
  proof promises_are_kept(plan.tree, route.tree, tree, checks, route.catalog)
  Report { plan, left_out: take found.left_out, failed_calls: take found.failed_calls }
}

// Single moves can get stuck, and estimates can mislead. So siblings are moved both from the given
// order and from the one that the estimates suggest, and the samples judge between the two.
fn plan_from(tried: [Trial], flat: Condition, catalog: Catalog) -> Plan {
  claim catalog.allows(result.tree, flat) and result.is_exact
  claim is_mean_of(result.cost_before, flat, tried, catalog.effects)
  claim is_mean_of(result.cost_after, result.tree, tried, catalog.effects)
  claim result.cost_before.is_nan() or is_worth_changing(result, flat)

  means = means_of(tried, flat.names())
  count = F64(tried.size)
  given_total = total_cost(flat, tried, catalog.effects) else panic("the given tree is measured")
  cost_before = given_total / count
  var plan = Plan { tree: flat, cost_before, cost_after: cost_before, is_exact: true }
  for start in [flat, arrange(flat, catalog, means.estimates, means.unmeasured)] {
    invariant catalog.allows(plan.tree, flat)
      and (cost_before.is_nan() or is_worth_changing(plan, flat))

    // The best order so far was costed on every sample, so it needs no missing answer.
    invariant is_mean_of(plan.cost_after, plan.tree, tried, catalog.effects)

    tuned = tune(start, catalog, tried, means.unmeasured)
    total = total_cost(tuned, tried, catalog.effects) else continue
    cost_after = total / count
    if cost_after < plan.cost_after and cost_after < cost_before * (1.0 - least_gain) {
      plan = Plan { ..plan, tree: tuned, cost_after }
    }
  }

  plan
}

// Returns the mean cost of running the tree once, as it's written. Different checks are
// independent. The appearances of one check agree, unless it has side effects, or more than 12
// different checks without them are repeated.
pub fn expected_cost(tree: Condition, checks: [Check]) -> F64 fails Problem {
  claim if succeeds { result == mean_cost(tree, checks) }
  claim if succeeds { describes_each(checks, names_in(tree)) }
  claim if fails problem {
    is_true_reason(problem, tree, checks) and problem is not :unguarded(_) | :unguarded_by_any(_)
  }

  cost.expected_cost(tree, Estimates(Usage(tree), checks))
}

// Merges nested groups of the same kind, and moves each negation down onto a check. The result
// runs the same checks in the same order.
pub fn flatten(tree: Condition) -> Condition {
  claim every world: World, history: History {
    run(result, world, history) == run(tree, world, history)
  }

  claim names_in(result) == names_in(tree)

  flattening.flatten(tree)
}

spec fn is_mean_of(cost: F64, tree: Condition, tried: [Trial], effects: Set<Text>) -> Bool {
  total_along(flow_of(tree), tried, effects) is some(total)
    and identical(cost, total / F64(tried.size))
}

spec fn is_worth_changing(plan: Plan, given: Condition) -> Bool {
  plan.cost_after <= plan.cost_before
    and (plan.cost_after < plan.cost_before * (1.0 - 1e-9) or flow_of(plan.tree) == flow_of(given))
}

spec fn is_true_refusal(problem: Problem, tree: Condition, checks: [Check], count: Int) -> Bool {
  match problem {
    :no_samples => count == 0
    :described_twice(_) | :unguarded(_) | :unguarded_by_any(_) =>
      is_true_reason(problem, tree, checks)
    :not_in_tree(name) => is_first_stray(name, checks, names_in(tree))
    else => problem is :bad_cost(_) | :cost_overflow
  }
}

spec fn is_true_reason(problem: Problem, tree: Condition, checks: [Check]) -> Bool {
  match problem {
    :unguarded(pair) => any note: Note {
      note.guards == [pair.guard]
        and note.check == pair.check
        and can_be_skipped(note, tree, checks)
    }
    :unguarded_by_any(note) => note.guards.size != 1 and can_be_skipped(note, tree, checks)
    :cost_overflow => not mean_cost(tree, checks).is_finite()
    else => is_badly_described(problem, names_in(tree), checks)
  }
}
