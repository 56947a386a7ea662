// Runs the caller's checks on each sample.

import ./catalog { Catalog }
import ./checks { Problem }
import ./condition { Condition }
import ./trials { Occasion, Reading, Trial, add_cost }

// The caller's function could fail with a Problem of its own, so its failure is kept apart.
pub type SamplingError<E> = refused(Problem) | check_failed(E)

// `total` is what the given tree costs on all of the samples together.
pub data Findings { trials: List<Trial> = [], total: F64 = 0.0 }

// The tree has to be flat.
pub fn try_samples<Sample, E>(
  tree: Condition,
  catalog: Catalog,
  samples: [Sample],
  run_check: fn(Str, Sample) -> Reading fails E,
) -> Findings fails SamplingError<E> {
  var findings = Findings {}
  for sample in samples {
    var probe = Probe {}
    _ = tree.evaluate(name => probe.ask(name, catalog.effects, sample, run_check))
    findings.total = add_cost(findings.total, tree, probe.trial, catalog.effects)
      else panic("the given tree's own run is always measured")
    if not findings.total.is_finite() { fail :refused(:cost_overflow) }
    findings.trials.push(take probe.trial)
  }

  findings
}

// The measuring of one sample, so far.
type Probe { trial: Trial = Map(), effect_count: Size = 0 }

// Calls a check, unless it has been called since the last side effect. A check with side effects
// never has.
fn Probe.ask<Sample, E>(
  edit self,
  name: Str,
  effects: Set<Text>,
  sample: Sample,
  run_check: fn(Str, Sample) -> Reading fails E,
) -> Bool fails SamplingError<E> {
  occasion = Occasion { name, effect_count: @effect_count }
  if @trial.get(occasion) is some(known) { return known.passed }

  reading = run_check(name, sample) catch failure { fail :check_failed(failure) }
  if not (reading.cost.is_finite() and reading.cost >= 0.0) { fail :refused(:bad_cost(name)) }

  @trial[occasion] = reading
  if effects.has(name) { @effect_count += 1 }
  reading.passed
}
