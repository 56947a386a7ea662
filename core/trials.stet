// What the checks said on each sample, and what a tree costs on those samples.

import ./checks { Counts, Estimate }
import ./condition { Condition }

// What one run of a check gave.
pub data Reading { passed: Bool, cost: F64 }

// A check, and how many checks with side effects had run on the sample before it.
pub data Occasion { name: Text, effect_count: Size }

// The calls that were made on one sample.
pub type Trial = Map<Occasion, Reading>

// Returns each check's mean cost and pass rate, over the calls that it got.
pub fn estimates_from(trials: [Trial], names: [Text]) -> Map<Text, Estimate> {
  var counts = Map.of(names, name => (name, Counts {}))
  for trial in trials {
    for occasion, reading in trial { counts[occasion.name].record(reading.passed, reading.cost) }
  }

  var estimates = Map<Text, Estimate>()
  for name, seen in counts {
    // A check that was never called adds nothing to what any order costs on these samples.
    runs = F64(max(seen.runs, 1))
    estimates[name] = Estimate { cost: seen.total_cost / runs, pass_rate: F64(seen.passes) / runs }
  }

  estimates
}

// Returns what a tree costs on all of the samples together, or none if it needs an answer that
// wasn't measured.
pub fn total_cost(tree: Condition, trials: [Trial], effects: Set<Text>) -> F64? {
  var total = 0.0
  for trial in trials { total = try add_cost(total, tree, trial, effects) }
  total
}

// How far a run has got.
type Tally { cost: F64, effect_count: Size }

// Adds what a tree costs on one sample to `total`. Returns none if it needs an answer that wasn't
// measured.
pub fn add_cost(total: F64, tree: Condition, trial: Trial, effects: Set<Text>) -> F64? {
  var tally = Tally { cost: total, effect_count: 0 }
  _ = try replay(tree, trial, effects, edit tally)
  tally.cost
}

fn replay(tree: Condition, trial: Trial, effects: Set<Text>, edit tally: Tally) -> Bool? {
  match tree {
    :check(name) => {
      reading = try trial.get(Occasion { name, effect_count: tally.effect_count })
      tally.cost += reading.cost
      if effects.has(name) { tally.effect_count += 1 }
      reading.passed
    }
    :negated(inner) => not try replay(inner, trial, effects, edit tally)
    :all(parts) | :any(parts) => {
      is_all = tree is :all(_)
      for part in parts {
        if (try replay(part, trial, effects, edit tally)) != is_all { return not is_all }
      }

      is_all
    }
  }
}
