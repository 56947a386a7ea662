// Which calls my function gets. Measuring on samples is as safe as running the filter.

import checkorder { Check, Condition, flatten }
import random
import /core/trials { Occasion }
import ../helpers/models { guards_seen, is_marked }
import ../helpers/notation { tree }
import ../helpers/random_trees { Filter, random_filter }
import ../helpers/samples {
  Sample, every_sample, random_breaking_samples, random_samples, real_run, sample, side_effects,
}
import ../helpers/session { Session, calls_leaving_out, calls_on }

fn called(text: Str, checks: [Check], passing: Str) -> Text {
  given = tree(text)
  one = sample(given.names().map(name => (name, 1.0)), passing)
  calls_on(given, checks, [one])[0].map(call => call.0).join(" ")
}

test "a check that the tree skips gets an extra call" {
  expect called("slow or quick", [], passing: "slow") == "slow quick"
  expect called("a and (b or (c and d))", [], passing: "") == "a b c d"
}

test "extra calls keep to the stretches that the tree reaches" {
  log = [Check.named("log").with_side_effects()]
  expect called("a and b and log and c and d", log, passing: "") == "a b"
  expect called("a and b and log and c and d", log, passing: "a b") == "a b log"
  expect called("a and b and log and c and d", log, passing: "a b log") == "a b log c d"
  expect called("a and (b or c or log) and d", log, passing: "") == "a"
  expect called("a and (b or c or log or e) and d", log, passing: "a b") == "a b c d"
}

test "a check is called anew after a side effect, and one with side effects every time" {
  log = [Check.named("log").with_side_effects()]
  expect called("a and a and log and log and a and a", log, passing: "a log") == "a log log a"
}

test "a guarded check gets an extra call only on an answer that its guard lets through" {
  checks = [Check.named("bad").guarded_by("has"), Check.named("worse").guarded_by("bad")]
  expect called("slow and has and bad and worse", checks, passing: "bad") == "slow has"
  expect called("slow and has and bad and worse", checks, passing: "has") == "slow has bad"
}

test "a check isn't called where a repeat passes its guard's answer on" {
  samples = every_sample([("empty", 1.0), ("urgent", 20.0), ("parse", 2.0), ("vip", 1.0)])
  given = tree("(empty and urgent) or (urgent and parse) or vip")
  for at, calls in calls_on(given, [Check.named("parse").guarded_by("empty")], samples) {
    expect not (calls.has(("parse", 0)) and samples[at].reading("empty", 0).passed)
    expect calls.count(call => call.0 == "urgent") <= 1
  }
}

test "a check isn't called on answers that its list of guards rules out" {
  samples = every_sample([("g", 1.0), ("h", 100.0), ("check", 2.0), ("z", 1.0)])
  checks = [Check.named("check").guarded_by_any(["g", "h"])]
  for at, calls in calls_on(tree("(g or h) and (g or check) and z"), checks, samples) {
    is_let_through = not samples[at].reading("g", 0).passed and samples[at].reading("h", 0).passed
    expect calls.has(("check", 0)) == is_let_through
  }
}

// Runs a flat tree, and notes each check of each stretch that it reaches, with the number of side
// effects so far.
fn add_reached(
  edit reached: Set<Occasion>,
  edit effect_count: Int,
  flat: Condition,
  checks: [Check],
  one: Sample,
) -> Bool {
  match flat {
    :check(name) => {
      reached.add((name, effect_count))
      passed = one.reading(name, effect_count).passed
      if is_marked(name, checks) { effect_count += 1 }
      passed
    }
    :negated(inner) => not add_reached(edit reached, edit effect_count, inner, checks, one)
    :all(parts) | :any(parts) => {
      is_all = flat is :all(_)
      for at, part in parts {
        for later in parts[at..] {
          if later.names().any(name => is_marked(name, checks)) { break }
          for name in later.names() { reached.add((name, effect_count)) }
        }

        if add_reached(edit reached, edit effect_count, part, checks, one) != is_all {
          return not is_all
        }
      }

      is_all
    }
  }
}

test "the same side effects happen, and other calls keep to their stretches" (seed: u64) {
  var rng = random.new(seed)
  for _ in 0..10 {
    Filter { tree: given, checks } = random_filter(edit rng)
    samples = random_samples(edit rng, can_change: true)
    for at, calls in calls_on(given, checks, samples) {
      var reached = Set<Occasion>(), effect_count = 0
      _ = add_reached(edit reached, edit effect_count, flatten(given), checks, samples[at])

      made = Set.of(calls)
      expect made.size == calls.size

      real = real_run(given, checks, samples[at])
      expect reached.has_all(made) and made.has_all(Set.of(real))
      expect side_effects(calls, checks) == side_effects(real, checks)
    }
  }
}

// If my function can break, I ask for bad samples to be left out.
fn random_session(edit rng: random.Rng, can_change: Bool, can_break: Bool) -> Session {
  Filter { tree: given, checks } = random_filter(edit rng)
  if can_break {
    var session = Session(given, checks, random_breaking_samples(edit rng, can_change))
    _ = session.report() catch :check_failed(_) {}
    return session
  }

  var session = Session(given, checks, random_samples(edit rng, can_change))
  _ = session.plan()
  session
}

test "a check is only called once its guards have answered, even if answers change" (seed: u64) {
  var rng = random.new(seed)
  for can_break in [false, true] {
    for _ in 0..10 {
      session = random_session(edit rng, can_change: true, can_break)
      for at, calls in session.calls {
        breaks = session.samples[at].breaks
        for check in session.checks {
          earlier = calls[..calls.find_where(call => call.0 == check.name) else continue]
          answered = earlier.filter(call => not breaks.has(call)).map(call => call.0)
          expect check.guards.all(guard => answered.has(guard))
          expect check.guard_lists.all(guards => guards.any(guard => answered.has(guard)))
        }
      }
    }
  }
}

test "no check is called on answers that its guards rule out, or would have" (seed: u64) {
  var rng = random.new(seed)
  for can_break in [false, true] {
    for _ in 0..10 {
      session = random_session(edit rng, can_change: false, can_break)
      for check in session.checks {
        if check.guards.is_empty() and check.guard_lists.is_empty() { continue }

        guards = check.guards + check.guard_lists.flat_map(list => list)
        seen = guards_seen(session.tree, check)
        for at, one in session.samples {
          if not session.calls[at].any(call => call.0 == check.name) { continue }

          // The sixth name isn't in any tree, and `guards_seen` has it fail.
          expect seen.has(guards.map(guard => guard != "f" and one.reading(guard, 0).passed))
        }
      }
    }
  }
}

test "every sample has just my filter's side effects, and no call is made twice" (seed: u64) {
  var rng = random.new(seed)
  for _ in 0..10 {
    Filter { tree: given, checks } = random_filter(edit rng)
    samples = random_breaking_samples(edit rng, can_change: true)
    unbroken = calls_leaving_out(given, checks, samples.map(one => Sample { ..one, breaks: Set() }))
    for at, calls in calls_leaving_out(given, checks, samples) {
      real = real_run(given, checks, samples[at])
      expect side_effects(calls, checks) == side_effects(real, checks)

      made = Set.of(calls)
      expect made.size == calls.size
      expect made.has_all(Set.of(real)) and Set.of(unbroken[at]).has_all(made)

      // Up to its first failure, a sample gets the calls that it would if nothing broke.
      first = unbroken[at].find_where(call => samples[at].breaks.has(call)) else calls.size
      expect calls.first_items(first + 1) == unbroken[at].first_items(first + 1)
    }
  }
}
