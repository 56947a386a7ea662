// What the checks said on each sample, and what a tree costs on those samples.

import ./checks { Counts, Estimate }
import ./condition { Condition }
import ./flow { Flow, flow_into, flow_of, flow_of_group }

// What one run of a check gave.
pub data Reading { passed: Bool, cost: F64 }

// A call on one sample is known by its check's name, and by how many checks with side effects had
// run before it.
pub type Occasion = (Text, Int)

// The calls that answered on one sample.
pub type Trial = Map<Occasion, Reading>

// Each check's mean cost and pass rate on the samples, and the checks that have no reading.
pub data Means { estimates: Map<Text, Estimate> = Map(), unmeasured: Set<Text> = Set() }

pub fn means_of(trials: [Trial], names: [Text]) -> Means {
  var counts = Map.of(names, name => (name, Counts {}))
  for trial in trials {
    for (name, _), reading in trial { counts[name].record(reading.passed, reading.cost) }
  }

  var means = Means {}
  for name, seen in counts {
    if seen.runs == 0 { means.unmeasured.add(name) }

    // A check that has no reading adds nothing to what a chosen order costs on these samples.
    runs = F64(max(seen.runs, 1))
    means.estimates[name] = Estimate {
      cost: seen.total_cost / runs,
      pass_rate: F64(seen.passes) / runs,
    }
  }

  means
}

// What the paths that the samples take through a tree cost together. It's none if one of them comes
// to a check that wasn't measured there.
pub spec fn total_along(flow: Flow, trials: [Trial], effects: Set<Text>) -> F64? {
  last = trials.last() else return 0.0
  cost_along(flow, last, effects, try total_along(flow, trials[..trials.size - 1], effects), 0)
}

// Each check on the path is paid for, at what it cost since the last side effect.
pub spec fn cost_along(
  flow: Flow,
  trial: Trial,
  effects: Set<Text>,
  spent: F64,
  effect_count: Int,
) -> F64? {
  :check(name, on_pass, on_fail) = flow else return spent
  reading = try trial.get((name, effect_count))
  next_count = if effects.has(name) { effect_count + 1 } else { effect_count }
  if reading.passed {
    cost_along(on_pass, trial, effects, spent + reading.cost, next_count)
  } else {
    cost_along(on_fail, trial, effects, spent + reading.cost, next_count)
  }
}

// Returns what a tree costs on all of the samples together, or none if it needs an answer that
// wasn't measured.
pub fn total_cost(tree: Condition, trials: [Trial], effects: Set<Text>) -> F64? {
  claim if result is not none {
    identical(result, total_along(flow_of(tree), trials, effects))
  }

  var total = 0.0
  for trial in trials { total = try add_cost(total, tree, trial, effects) }

  total
}

// How far a run has got.
type Tally { cost: F64, effect_count: Int }

// Adds what a tree costs on one sample to `total`. Returns none if it needs an answer that wasn't
// measured.
pub fn add_cost(total: F64, tree: Condition, trial: Trial, effects: Set<Text>) -> F64? {
  claim if result is not none {
    identical(result, cost_along(flow_of(tree), trial, effects, total, 0))
  }

  var tally = Tally { cost: total, effect_count: 0 }
  _ = try replay(tree, trial, effects, edit tally)
  tally.cost
}

fn replay(tree: Condition, trial: Trial, effects: Set<Text>, edit tally: Tally) -> Bool? {
  claim if result is some(answer) {
    every on_pass: Flow, on_fail: Flow {
      identical(
        (old tally).finished(flow_into(tree, on_pass, on_fail), trial, effects),
        tally.finished(if answer { on_pass } else { on_fail }, trial, effects),
      )
    }
  }

  match tree {
    :check(name) => {
      reading = try trial.get((name, tally.effect_count))
      tally.cost += reading.cost
      if effects.has(name) { tally.effect_count += 1 }
      reading.passed
    }
    :negated(inner) => not try replay(inner, trial, effects, edit tally)
    :all(parts) | :any(parts) => {
      is_all = tree is :all(_)
      for at, part in parts {
        invariant every on_finish: Flow, on_stop: Flow {
          identical(
            (old tally).finished(
              flow_of_group(parts, 0, is_all, on_finish, on_stop),
              trial,
              effects,
            ),
            tally.finished(flow_of_group(parts, at, is_all, on_finish, on_stop), trial, effects),
          )
        }

        if (try replay(part, trial, effects, edit tally)) != is_all { return not is_all }
      }

      is_all
    }
  }
}

spec fn Tally.finished(self, rest: Flow, trial: Trial, effects: Set<Text>) -> F64? {
  cost_along(rest, trial, effects, @cost, @effect_count)
}
