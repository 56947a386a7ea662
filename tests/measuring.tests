// Measuring on samples is as safe as running the filter.

import checkorder { Check, Condition, flatten }
import random
import ./helpers/fake_checks { Sample, every_sample, random_samples, real_run, sample, tried }
import ./helpers/models { guards_seen, is_marked }
import ./helpers/notation { tree }
import ./helpers/random_trees { Filter, random_filter }

fn calls_on(text: Str, checks: [Check], passing: Str) -> Text {
  given = tree(text)
  one = sample(given.names().map(name => (name, 1.0)), passing)
  tried(given, checks, [one]).calls[0].join(" ")
}

test "a check that the tree skips gets an extra call" {
  expect calls_on("slow or quick", [], passing: "slow") == "slow quick"
  expect calls_on("a and (b or (c and d))", [], passing: "") == "a b c d"
}

test "extra calls keep to the stretches that the tree reaches" {
  log = [Check.named("log").with_side_effects()]
  expect calls_on("a and b and log and c and d", log, passing: "") == "a b"
  expect calls_on("a and b and log and c and d", log, passing: "a b") == "a b log"
  expect calls_on("a and b and log and c and d", log, passing: "a b log") == "a b log c d"
  expect calls_on("a and (b or c or log) and d", log, passing: "") == "a"
  expect calls_on("a and (b or c or log or e) and d", log, passing: "a b") == "a b c d"
}

test "a check is called anew after a side effect, and one with side effects every time" {
  log = [Check.named("log").with_side_effects()]
  expect calls_on("a and a and log and log and a and a", log, passing: "a log") == "a log log a"
}

test "a guarded check gets an extra call only on an answer that its guard lets through" {
  checks = [Check.named("bad").guarded_by("has"), Check.named("worse").guarded_by("bad")]
  expect calls_on("slow and has and bad and worse", checks, passing: "bad") == "slow has"
  expect calls_on("slow and has and bad and worse", checks, passing: "has") == "slow has bad"
}

test "a check isn't called where a repeat passes its guard's answer on" {
  samples = every_sample([("empty", 1.0), ("urgent", 20.0), ("parse", 2.0), ("vip", 1.0)])
  given = tree("(empty and urgent) or (urgent and parse) or vip")
  for at, calls in tried(given, [Check.named("parse").guarded_by("empty")], samples).calls {
    expect not (calls.has("parse") and samples[at].reading("empty", 0).passed)
    expect calls.count(name => name == "urgent") <= 1
  }
}

test "a check isn't called on answers that its list of guards rules out" {
  samples = every_sample([("g", 1.0), ("h", 100.0), ("check", 2.0), ("z", 1.0)])
  checks = [Check.named("check").guarded_by_any(["g", "h"])]
  for at, calls in tried(tree("(g or h) and (g or check) and z"), checks, samples).calls {
    is_let_through = not samples[at].reading("g", 0).passed and samples[at].reading("h", 0).passed
    expect calls.has("check") == is_let_through
  }
}

// Runs a flat tree, and notes each check of each stretch that it reaches, with the number of side
// effects so far.
fn add_reached(
  edit reached: Set<(Text, Int)>,
  edit effect_count: Int,
  flat: Condition,
  checks: [Check],
  one: Sample,
) -> Bool {
  match flat {
    :check(name) => {
      reached.add((name, effect_count))
      passed = one.reading(name, effect_count).passed
      if is_marked(name, checks) { effect_count += 1 }
      passed
    }
    :negated(inner) => not add_reached(edit reached, edit effect_count, inner, checks, one)
    :all(parts) | :any(parts) => {
      is_all = flat is :all(_)
      for at, part in parts {
        for later in parts[at..] {
          if later.names().any(name => is_marked(name, checks)) { break }
          for name in later.names() { reached.add((name, effect_count)) }
        }

        if add_reached(edit reached, edit effect_count, part, checks, one) != is_all {
          return not is_all
        }
      }

      is_all
    }
  }
}

test "the same side effects happen, and other calls keep to their stretches" (seed: u64) {
  var rng = random.new(seed)
  for _ in 0..10 {
    Filter { tree: given, checks } = random_filter(edit rng)
    samples = random_samples(edit rng, can_change: true)
    for at, calls in tried(given, checks, samples).calls {
      var reached = Set<(Text, Int)>(), effect_count = 0
      _ = add_reached(edit reached, edit effect_count, flatten(given), checks, samples[at])

      var made = Set<(Text, Int)>(), so_far = 0
      for name in calls {
        expect made.add((name, so_far))
        if is_marked(name, checks) { so_far += 1 }
      }

      real = real_run(given, checks, samples[at])
      expect reached.has_all(made) and made.has_all(Set.of(real))
      expect calls.filter(name => is_marked(name, checks))
        == real.map(call => call.0).filter(name => is_marked(name, checks))
    }
  }
}

test "every call comes after its guards, even if side effects change the answers" (seed: u64) {
  var rng = random.new(seed)
  for _ in 0..10 {
    Filter { tree: given, checks } = random_filter(edit rng)
    for calls in tried(given, checks, random_samples(edit rng, can_change: true)).calls {
      for check in checks {
        earlier = calls[..calls.find(check.name) else continue]
        expect check.guards.all(guard => earlier.has(guard))
        expect check.guard_lists.all(guards => guards.any(guard => earlier.has(guard)))
      }
    }
  }
}

test "no call is made on answers from its guards that the tree never runs it on" (seed: u64) {
  var rng = random.new(seed)
  for _ in 0..10 {
    Filter { tree: given, checks } = random_filter(edit rng)
    samples = random_samples(edit rng, can_change: false)
    session = tried(given, checks, samples)
    for check in checks {
      if check.guards.is_empty() and check.guard_lists.is_empty() { continue }

      guards = check.guards + check.guard_lists.flat_map(list => list)
      seen = guards_seen(given, check)
      for at, calls in session.calls {
        if not calls.has(check.name) { continue }

        // The sixth name isn't in any tree, and `guards_seen` has it fail.
        expect seen.has(guards.map(guard => guard != "f" and samples[at].reading(guard, 0).passed))
      }
    }
  }
}
