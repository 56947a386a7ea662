// Tries random filters with a function that breaks at random, and asks for bad samples to be left
// out. What's right is worked out by really running the filter.

import checkorder { BadSample, Check, Condition, FailedCall, Report, flatten }
import random
import ./helpers/models { is_marked }
import ./helpers/random_trees { Filter, random_filter }
import ./helpers/samples {
  Occasion, Sample, random_breaking_samples, random_samples, real_cost, real_failure, real_run,
  side_effects,
}
import ./helpers/session { Broken, Session, calls_leaving_out }

test "where my function never fails, asking changes neither the plan nor the calls" (seed: u64) {
  var rng = random.new(seed)
  for _ in 0..10 {
    Filter { tree: given, checks } = random_filter(edit rng)
    samples = random_samples(edit rng, can_change: true)
    var asked = Session(given, checks, samples), unasked = Session(given, checks, samples)
    expect asked.report() == Report { plan: unasked.plan(), left_out: [] }
    expect asked.calls == unasked.calls
  }
}

test "just the samples that break my tree are left out, and the rest all count and run" (
  seed: u64,
) {
  var rng = random.new(seed)
  for _ in 0..10 {
    Filter { tree: given, checks } = random_filter(edit rng)
    samples = random_breaking_samples(edit rng, can_change: true)
    var good = List<Sample>(), left_out = List<BadSample<Broken>>()
    for position, one in samples {
      if real_failure(given, checks, one) is some(occasion) {
        left_out.push(BadSample { position, failure: Broken { position, occasion } })
      } else {
        good.push(one)
      }
    }

    if good.is_empty() {
      expect Session(given, checks, samples).report() fails :check_failed(first)
        and first == left_out[0].failure
      continue
    }

    report = Session(given, checks, samples).report()
    expect report.left_out == left_out

    plan = report.plan
    expect plan.cost_before == real_cost(given, checks, good)
    expect plan.cost_after == real_cost(plan.tree, checks, good)
    expect good.all(one => real_failure(plan.tree, checks, one) is none)
    expect plan == Session(given, checks, good).report().plan
  }
}

test "I'm told of each failed call on the samples that stayed, in order" (seed: u64) {
  var rng = random.new(seed)
  for _ in 0..10 {
    Filter { tree: given, checks } = random_filter(edit rng)
    samples = random_breaking_samples(edit rng, can_change: true)
    if samples.all(one => real_failure(given, checks, one) is not none) { continue }

    var session = Session(given, checks, samples)
    report = session.report()
    var due = List<FailedCall<Broken>>()
    for position, one in samples {
      if real_failure(given, checks, one) is not none { continue }

      for occasion in session.calls[position].filter(call => one.breaks.has(call)) {
        due.push(FailedCall { position, check: occasion.0, failure: Broken { position, occasion } })
      }
    }

    expect report.failed_calls == due
  }
}

test "every sample has just my filter's side effects, and no call is made twice" (seed: u64) {
  var rng = random.new(seed)
  for _ in 0..10 {
    Filter { tree: given, checks } = random_filter(edit rng)
    samples = random_breaking_samples(edit rng, can_change: true)
    unbroken = calls_leaving_out(given, checks, samples.map(one => Sample { ..one, breaks: Set() }))
    for at, calls in calls_leaving_out(given, checks, samples) {
      real = real_run(given, checks, samples[at])
      expect side_effects(calls, checks) == side_effects(real, checks)

      made = Set.of(calls)
      expect made.size == calls.size
      expect made.has_all(Set.of(real)) and Set.of(unbroken[at]).has_all(made)

      // Up to its first failure, a sample gets the calls that it would if nothing broke.
      first = unbroken[at].find_where(call => samples[at].breaks.has(call)) else calls.size
      expect calls.first_items(first + 1) == unbroken[at].first_items(first + 1)
    }
  }
}

// Runs a flat tree that has no guards, and adds the calls that are due. Those that it skips in a
// stretch get one each. Returns none once the run has come to a check that breaks.
fn add_due(edit due: List<Occasion>, flat: Condition, checks: [Check], one: Sample) -> Bool? {
  match flat {
    :check(name) => {
      occasion: Occasion = (name, side_effects(due, checks).size)
      due.push_unique(occasion)
      if one.breaks.has(occasion) { return none }
      one.reading(name, occasion.1).passed
    }
    :negated(inner) => not try add_due(edit due, inner, checks, one)
    :all(parts) | :any(parts) => {
      is_all = flat is :all(_)
      for at, part in parts {
        if (try add_due(edit due, part, checks, one)) == is_all { continue }

        for later in parts[at..] {
          if later.names().any(name => is_marked(name, checks)) { break }
          for name in later.names() { due.push_unique((name, side_effects(due, checks).size)) }
        }

        return not is_all
      }

      is_all
    }
  }
}

test "measuring goes on past a failed extra call, and ends where my tree breaks" (seed: u64) {
  var rng = random.new(seed)
  for _ in 0..10 {
    Filter { tree: given, checks: noted } = random_filter(edit rng)
    checks = noted.map(check => Check { ..check, guards: [], guard_lists: [] })
    samples = random_breaking_samples(edit rng, can_change: true)
    for at, calls in calls_leaving_out(given, checks, samples) {
      var due = List<Occasion>()
      _ = add_due(edit due, flatten(given), checks, samples[at])
      expect calls == due
    }
  }
}
