// Tries random filters with a function that breaks at random, and asks for bad samples to be left
// out. What's right is worked out by really running the filter.

import checkorder {
  BadSample, Check, Condition, FailedCall, Report, flatten, reorder_by_good_samples,
}
import random
import ./helpers/fake_checks { Sample, random_samples, real_cost, real_run, tried }
import ./helpers/models { guards_seen, is_marked }
import ./helpers/random_trees { Filter, names, random_filter }

// A check's name, and how many side effects have happened on the sample.
pub type Occasion = (Text, Int)

pub data Broken { position: Int, occasion: Occasion }

// A sample, and the occasions on which my function breaks on it.
pub data Fragile { sample: Sample, breaks: Set<Occasion> }

pub fn random_fragiles(edit rng: random.Rng, can_change: Bool) -> List<Fragile> {
  odds = [2, 5, 15][rng.below(3)]
  random_samples(edit rng, can_change).map(sample => {
    var breaks = Set<Occasion>()
    for name in names {
      for effect_count in 0..4 {
        if rng.below(odds) == 0 { breaks.add((name, effect_count)) }
      }
    }

    Fragile { sample, breaks }
  })
}

// Fills `calls` with a list for each sample.
pub fn asked(
  filter: Filter,
  fragiles: [Fragile],
  edit calls: List<List<Occasion>>,
) -> Report<Broken> {
  calls = List.filled(fragiles.size, List<Occasion>())
  positions: List<Int> = List.filled_by(fragiles.size, at => at)
  reorder_by_good_samples(filter.tree, filter.checks, positions, (name, position) => {
    occasion: Occasion = (name, side_effects(calls[position], filter).size)
    calls[position].push(occasion)
    if fragiles[position].breaks.has(occasion) { fail Broken { position, occasion } }
    fragiles[position].sample.reading(name, occasion.1)
  })
}

// Returns the calls on each sample, whether or not any sample is good.
fn calls_on(filter: Filter, fragiles: [Fragile]) -> List<List<Occasion>> {
  var calls = List<List<Occasion>>()
  _ = asked(filter, fragiles, edit calls) catch :check_failed(_) {}
  calls
}

fn side_effects(calls: [Occasion], filter: Filter) -> List<Occasion> {
  calls.filter(call => is_marked(call.0, filter.checks))
}

// Returns the calls of a real run, which ends at the first one that breaks.
fn Fragile.run(self, filter: Filter) -> List<Occasion> {
  whole = real_run(filter.tree, filter.checks, @sample)
  last = whole.find_where(call => @breaks.has(call)) else return whole
  whole[..=last]
}

pub fn Fragile.failure(self, filter: Filter) -> Occasion? {
  @run(filter).first_where(call => @breaks.has(call))
}

// Returns the checks that answered on some sample that stayed.
pub fn measured_by(calls: [List<Occasion>], filter: Filter, fragiles: [Fragile]) -> Set<Text> {
  var measured = Set<Text>()
  for at, fragile in fragiles {
    if fragile.failure(filter) is not none { continue }
    measured.extend(calls[at].filter(call => not fragile.breaks.has(call)).map(call => call.0))
  }

  measured
}

test "where my function never fails, asking changes neither the plan nor the calls" (seed: u64) {
  var rng = random.new(seed), calls = List<List<Occasion>>()
  for _ in 0..10 {
    filter = random_filter(edit rng)
    samples = random_samples(edit rng, can_change: true)
    report = asked(filter, samples.map(sample => Fragile { sample, breaks: Set() }), edit calls)
    unasked = tried(filter.tree, filter.checks, samples)
    expect report == Report { plan: unasked.plan, left_out: [] }
    expect calls.map(made => made.map(call => call.0)) == unasked.calls
  }
}

test "just the samples that break my tree are left out, and the rest all count and run" (
  seed: u64,
) {
  var rng = random.new(seed), calls = List<List<Occasion>>()
  for _ in 0..10 {
    filter = random_filter(edit rng)
    fragiles = random_fragiles(edit rng, can_change: true)
    var good = List<Fragile>(), left_out = List<BadSample<Broken>>()
    for position, fragile in fragiles {
      if fragile.failure(filter) is some(occasion) {
        left_out.push(BadSample { position, failure: Broken { position, occasion } })
      } else {
        good.push(fragile)
      }
    }

    if good.is_empty() {
      expect asked(filter, fragiles, edit calls) fails :check_failed(first)
        and first == left_out[0].failure
      continue
    }

    report = asked(filter, fragiles, edit calls)
    expect report.left_out == left_out

    plan = report.plan
    samples = good.map(fragile => fragile.sample)
    expect plan.cost_before == real_cost(filter.tree, filter.checks, samples)
    expect plan.cost_after == real_cost(plan.tree, filter.checks, samples)
    expect good.all(fragile => fragile.failure(Filter { ..filter, tree: plan.tree }) is none)
    expect plan == asked(filter, good, edit calls).plan
  }
}

test "I'm told of each failed call on the samples that stayed, in order" (seed: u64) {
  var rng = random.new(seed), calls = List<List<Occasion>>()
  for _ in 0..10 {
    filter = random_filter(edit rng)
    fragiles = random_fragiles(edit rng, can_change: true)
    if fragiles.all(fragile => fragile.failure(filter) is not none) { continue }

    report = asked(filter, fragiles, edit calls)
    var due = List<FailedCall<Broken>>()
    for position, fragile in fragiles {
      if fragile.failure(filter) is not none { continue }

      for occasion in calls[position].filter(call => fragile.breaks.has(call)) {
        due.push(FailedCall { position, check: occasion.0, failure: Broken { position, occasion } })
      }
    }

    expect report.failed_calls == due
  }
}

test "every sample has just my filter's side effects, and no call is made twice" (seed: u64) {
  var rng = random.new(seed)
  for _ in 0..10 {
    filter = random_filter(edit rng)
    fragiles = random_fragiles(edit rng, can_change: true)
    unbroken = calls_on(filter, fragiles.map(fragile => Fragile { ..fragile, breaks: Set() }))
    for at, calls in calls_on(filter, fragiles) {
      real = fragiles[at].run(filter)
      expect side_effects(calls, filter) == side_effects(real, filter)

      made = Set.of(calls)
      expect made.size == calls.size
      expect made.has_all(Set.of(real)) and Set.of(unbroken[at]).has_all(made)

      // Up to its first failure, a sample gets the calls that it would if nothing broke.
      first = unbroken[at].find_where(call => fragiles[at].breaks.has(call)) else calls.size
      expect calls.first_items(first + 1) == unbroken[at].first_items(first + 1)
    }
  }
}

test "a check is only called once its guards have answered" (seed: u64) {
  var rng = random.new(seed)
  for _ in 0..10 {
    filter = random_filter(edit rng)
    fragiles = random_fragiles(edit rng, can_change: true)
    for at, calls in calls_on(filter, fragiles) {
      for check in filter.checks {
        earlier = calls[..calls.find_where(call => call.0 == check.name) else continue]
        answered = earlier.filter(call => not fragiles[at].breaks.has(call)).map(call => call.0)
        expect check.guards.all(guard => answered.has(guard))
        expect check.guard_lists.all(guards => guards.any(guard => answered.has(guard)))
      }
    }
  }
}

test "no check is called on answers that its guards rule out, or would have" (seed: u64) {
  var rng = random.new(seed)
  for _ in 0..10 {
    filter = random_filter(edit rng)
    fragiles = random_fragiles(edit rng, can_change: false)
    calls = calls_on(filter, fragiles)
    for check in filter.checks {
      if check.guards.is_empty() and check.guard_lists.is_empty() { continue }

      guards = check.guards + check.guard_lists.flat_map(list => list)
      seen = guards_seen(filter.tree, check)
      for at, Fragile { sample, .. } in fragiles {
        if not calls[at].any(call => call.0 == check.name) { continue }

        // The sixth name isn't in any tree, and `guards_seen` has it fail.
        expect seen.has(guards.map(guard => guard != "f" and sample.reading(guard, 0).passed))
      }
    }
  }
}

// Runs a flat tree that has no guards, and adds the calls that are due. Those that it skips in a
// stretch get one each. Returns none once the run has come to a check that breaks.
fn add_due(edit due: List<Occasion>, flat: Condition, filter: Filter, fragile: Fragile) -> Bool? {
  match flat {
    :check(name) => {
      occasion: Occasion = (name, side_effects(due, filter).size)
      due.push_unique(occasion)
      if fragile.breaks.has(occasion) { return none }
      fragile.sample.reading(name, occasion.1).passed
    }
    :negated(inner) => not try add_due(edit due, inner, filter, fragile)
    :all(parts) | :any(parts) => {
      is_all = flat is :all(_)
      for at, part in parts {
        if (try add_due(edit due, part, filter, fragile)) == is_all { continue }

        for later in parts[at..] {
          if later.names().any(name => is_marked(name, filter.checks)) { break }
          for name in later.names() { due.push_unique((name, side_effects(due, filter).size)) }
        }

        return not is_all
      }

      is_all
    }
  }
}

test "measuring goes on past a failed extra call, and ends where my tree breaks" (seed: u64) {
  var rng = random.new(seed)
  for _ in 0..10 {
    var filter = random_filter(edit rng)
    for edit check in filter.checks { check = Check { ..check, guards: [], guard_lists: [] } }

    fragiles = random_fragiles(edit rng, can_change: true)
    for at, calls in calls_on(filter, fragiles) {
      var due = List<Occasion>()
      _ = add_due(edit due, flatten(filter.tree), filter, fragiles[at])
      expect calls == due
    }
  }
}
