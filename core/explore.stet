// Runs the caller's checks on each sample: those that the tree would run, and those that another
// order could run without breaking its rules.

import ./catalog { Catalog }
import ./checks { Problem }
import ./condition { Condition }
import ./flow { flow_of }
import ./marks { Marks, marks_of }
import ./precedence { Rules, rules_for }
import ./trials { Reading, Trial, add_cost, total_along }
import ./waits { Roster }

// The caller's function could fail with a Problem of its own, so its failure is kept apart.
pub type SamplingError<E> = refused(Problem) | check_failed(E)

// `total` is what the given tree costs on all of the samples together.
pub data Findings { trials: List<Trial> = [], total: F64 = 0.0 }

pub spec fn Findings.are_totaled(self, tree: Condition, effects: Set<Text>) -> Bool {
  total_along(flow_of(tree), @trials, effects) is some(total)
    and identical(total, @total)
    and total.is_finite()
}

// The tree has to be flat.
pub fn try_samples<Sample, E>(
  tree: Condition,
  catalog: Catalog,
  samples: [Sample],
  run_check: fn(Str, Sample) -> Reading fails E,
) -> Findings fails SamplingError<E> {
  claim if succeeds {
    result.trials.size == samples.size and result.are_totaled(tree, catalog.effects)
  }

  claim if fails :refused(problem) { problem is :bad_cost(_) | :cost_overflow }

  rules = rules_for(tree, catalog)
  marks = marks_of(tree, catalog.effects)
  var findings = Findings {}
  for at, sample in samples {
    invariant findings.trials.size == at and findings.are_totaled(tree, catalog.effects)

    var probe = Probe {}
    _ = probe.explore(tree, rules, marks, sample, run_check)
    findings.total = add_cost(findings.total, tree, probe.trial, catalog.effects)
      else panic("the given tree's own run is always measured")
    if not findings.total.is_finite() { fail :refused(:cost_overflow) }
    findings.trials.push(take probe.trial)
  }

  findings
}

// The measuring of one sample, so far.
type Probe { trial: Trial = Map(), effect_count: Int = 0 }

// Returns a branch's answer. Once a group has stopped, the rest of that stretch between side
// effects is still tried. But a part that stays behind a sibling is only tried if that sibling let
// the group carry on, since no order would run it otherwise.
fn Probe.explore<Sample, E>(
  edit self,
  tree: Condition,
  rules: [Rules],
  marks: Marks,
  sample: Sample,
  run_check: fn(Str, Sample) -> Reading fails E,
) -> Bool fails SamplingError<E> {
  claim if fails :refused(problem) { problem is :bad_cost(_) }

  match tree {
    :check(name) => @ask(name, marks.has_side_effects, sample, run_check)
    :negated(inner) => not @explore(inner, rules, marks, sample, run_check)
    :all(parts) | :any(parts) => {
      is_all = tree is :all(_)
      var has_stopped = false, blocked = Set<Roster>()
      for at, part in parts {
        has_side_effects = marks.inside[at].has_side_effects
        if has_stopped and has_side_effects { break }

        ties = rules[at].ties
        if ties.awaits.any(roster => blocked.has(roster))
            or @explore(part, rules[at].inside, marks.inside[at], sample, run_check) != is_all {
          has_stopped = true
          if has_side_effects { break }
          blocked.extend(ties.on)
        }
      }

      is_all != has_stopped
    }
  }
}

// Calls a check, unless it has been called since the last side effect. A check with side effects
// never has.
fn Probe.ask<Sample, E>(
  edit self,
  name: Str,
  has_side_effects: Bool,
  sample: Sample,
  run_check: fn(Str, Sample) -> Reading fails E,
) -> Bool fails SamplingError<E> {
  occasion: (Text, Int) = (name, @effect_count)
  if @trial.get(occasion) is some(known) { return known.passed }

  reading = run_check(name, sample) catch failure { fail :check_failed(failure) }
  if not (reading.cost.is_finite() and reading.cost >= 0.0) { fail :refused(:bad_cost(name)) }

  @trial[occasion] = reading
  if has_side_effects { @effect_count += 1 }
  reading.passed
}
