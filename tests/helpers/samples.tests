// Made-up samples, which say what each check does on them, and a tree's own run on one.

import checkorder { Check, Condition, Reading }
import random
import /core/trials { Occasion }
import ./models { is_marked, passes }
import ./random_trees { names }

// What each check gives on one sample, at first and after each side effect. The last table stays.
// My function fails on the occasions in `breaks`.
pub data Sample { tables: List<Map<Text, Reading>>, breaks: Set<Occasion> = Set() }

pub fn Sample.reading(self, name: Str, effect_count: Int) -> Reading {
  @tables[min(effect_count, @tables.size - 1)][name]
}

// A sample on which just the checks in `passing` pass, and those in `breaking` break until the
// first side effect. Their words are the checks' names. Calling any other check that has no cost
// is a panic.
pub fn sample(costs: [(Text, F64)], passing: Str, breaking: Str = "") -> Sample {
  readings =
    costs.map(((name, cost)) => (name, Reading { passed: passing.words().has(name), cost }))
  var breaks = Set<Occasion>()
  for name in breaking.words() { breaks.add((name, 0)) }
  Sample { tables: [Map.of_pairs(readings)], breaks }
}

// Returns a sample for each set of answers.
pub fn every_sample(costs: [(Text, F64)]) -> List<Sample> {
  List.filled_by(1 << costs.size, input => {
    var passing = ""
    for at, (name, _) in costs {
      if ((input >> at) & 1) == 1 { passing.add("{name} ") }
    }

    sample(costs, passing)
  })
}

// Some inputs come up again and again, so the checks go together. Costs are whole numbers, so their
// sums are exact. Each side effect changes every answer and cost, if `can_change` is set.
pub fn random_samples(edit rng: random.Rng, can_change: Bool) -> List<Sample> {
  usual_inputs = List.filled_by(1 + rng.below(6), _ => rng.below(128))
  scales = names.map(_ => [1, 3, 100][rng.below(3)])
  List.filled_by(1 + rng.below(12), _ => {
    tables = List.filled_by(if can_change { 6 } else { 1 }, _ => {
      input = usual_inputs.get(rng.below(usual_inputs.size + 1)) else rng.below(128)
      var readings = Map<Text, Reading>()
      for at, name in names {
        readings[name] = Reading {
          passed: passes(input, name),
          cost: F64(rng.below(scales[at] + 1)),
        }
      }

      readings
    })

    Sample { tables }
  })
}

// The same, but my function breaks at random. The tables still say what it would have given.
pub fn random_breaking_samples(edit rng: random.Rng, can_change: Bool) -> List<Sample> {
  odds = [2, 5, 15][rng.below(3)]
  var samples = random_samples(edit rng, can_change)
  for edit one in samples {
    for name in names {
      for effect_count in 0..4 {
        if rng.below(odds) == 0 { one.breaks.add((name, effect_count)) }
      }
    }
  }

  samples
}

// Returns each call that a real run of the tree makes. It ends at the first one that breaks.
pub fn real_run(given: Condition, checks: [Check], one: Sample) -> List<Occasion> {
  var ran = List<Occasion>(), effect_count = 0
  _ = given.evaluate(name => {
    ran.push((name, effect_count))
    passed = one.reading(name, effect_count).passed
    if is_marked(name, checks) { effect_count += 1 }
    passed
  })

  last = ran.find_where(call => one.breaks.has(call)) else return ran
  ran[..=last]
}

pub fn real_failure(given: Condition, checks: [Check], one: Sample) -> Occasion? {
  real_run(given, checks, one).first_where(call => one.breaks.has(call))
}

pub fn real_cost(given: Condition, checks: [Check], samples: [Sample]) -> F64 {
  var total = 0.0
  for one in samples {
    for (name, count) in real_run(given, checks, one) { total += one.reading(name, count).cost }
  }

  total / F64(samples.size)
}

pub fn side_effects(calls: [Occasion], checks: [Check]) -> List<Occasion> {
  calls.filter(call => is_marked(call.0, checks))
}
