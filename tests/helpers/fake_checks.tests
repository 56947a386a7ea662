// Runs `reorder_by_samples` on made-up samples, and keeps a list of the calls that it makes.

import checkorder { Check, Condition, Plan, Reading, reorder_by_samples }
import random
import ./models { is_marked, passes }
import ./random_trees { names }

// What each check gives on one sample, at first and after each side effect. The last table stays.
pub data Sample { tables: List<Map<Text, Reading>> }

pub fn Sample.reading(self, name: Str, effect_count: Int) -> Reading {
  @tables[min(effect_count, @tables.size - 1)][name]
}

// A sample on which just the checks in `passing` pass. Its words are their names.
pub fn sample(costs: [(Text, F64)], passing: Str) -> Sample {
  readings =
    costs.map(((name, cost)) => (name, Reading { passed: passing.words().has(name), cost }))
  Sample { tables: [Map.of_pairs(readings)] }
}

// Returns a sample for each set of answers.
pub fn every_sample(costs: [(Text, F64)]) -> List<Sample> {
  List.filled_by(1 << costs.size, input => {
    var passing = ""
    for at, (name, _) in costs {
      if ((input >> at) & 1) == 1 { passing.add("{name} ") }
    }

    sample(costs, passing)
  })
}

// Some inputs come up again and again, so the checks go together. Costs are whole numbers, so their
// sums are exact. Each side effect changes every answer and cost, if `can_change` is set.
pub fn random_samples(edit rng: random.Rng, can_change: Bool) -> List<Sample> {
  usual_inputs = List.filled_by(1 + rng.below(6), _ => rng.below(128))
  scales = names.map(_ => [1, 3, 100][rng.below(3)])
  List.filled_by(1 + rng.below(12), _ => {
    tables = List.filled_by(if can_change { 6 } else { 1 }, _ => {
      input = usual_inputs.get(rng.below(usual_inputs.size + 1)) else rng.below(128)
      var readings = Map<Text, Reading>()
      for at, name in names {
        readings[name] = Reading {
          passed: passes(input, name),
          cost: F64(rng.below(scales[at] + 1)),
        }
      }

      readings
    })

    Sample { tables }
  })
}

// `calls` has a list for each sample.
pub data Session { plan: Plan, calls: List<List<Text>> }

pub fn tried(given: Condition, checks: [Check], samples: [Sample]) -> Session {
  var calls = List.filled(samples.size, List<Text>()), latest = 0
  positions: List<Int> = List.filled_by(samples.size, at => at)
  plan = reorder_by_samples(given, checks, positions, (name, at) => {
    if at < latest { panic("the samples are out of order") }
    latest = at
    effect_count = calls[at].count(earlier => is_marked(earlier, checks))
    calls[at].push(name)
    samples[at].reading(name, effect_count)
  })

  Session { plan, calls }
}

// Returns each check that a real run of the tree calls, after how many side effects.
pub fn real_run(given: Condition, checks: [Check], one: Sample) -> List<(Text, Int)> {
  var ran = List<(Text, Int)>(), effect_count = 0
  _ = given.evaluate(name => {
    ran.push((name, effect_count))
    passed = one.reading(name, effect_count).passed
    if is_marked(name, checks) { effect_count += 1 }
    passed
  })

  ran
}

pub fn real_cost(given: Condition, checks: [Check], samples: [Sample]) -> F64 {
  var total = 0.0
  for one in samples {
    for (name, count) in real_run(given, checks, one) { total += one.reading(name, count).cost }
  }

  total / F64(samples.size)
}
