// A sample on which my own tree's run meets a failure is left out, if I ask for that.

import checkorder { BadSample, Check, Problem, Reading, Report, reorder_by_good_samples }
import random
import ../helpers/notation { plan_of, tree }
import ../helpers/random_trees { Filter, random_filter }
import ../helpers/samples {
  Sample, random_breaking_samples, random_samples, real_cost, real_failure, sample,
}
import ../helpers/session { Broken, Session, bad }

fn slow_or_quick() -> List<Sample> {
  costs: List<(Text, F64)> = [("slow", 100.0), ("quick", 1.0)]
  usual = sample(costs, "slow quick")
  [usual, usual, sample(costs, "quick", breaking: "slow"), usual, sample(costs, "slow")]
}

test "a bad sample gets no more calls, and measuring goes on with the next" {
  var session = Session(tree("slow or quick"), [], slow_or_quick())
  report = session.report()
  expect report.plan == plan_of("quick or slow", 100.0, 26.0)
  expect report.left_out == [bad(2, "slow")]
  expect session.log() == "slow0 quick0 slow1 quick1 slow2 slow3 quick3 slow4 quick4"
}

test "if I don't ask, a bad sample ends the measuring" {
  var session = Session(tree("slow or quick"), [], slow_or_quick())
  expect session.plan() fails :check_failed(Broken { position: 2, occasion: ("slow", 0) })
  expect session.log() == "slow0 quick0 slow1 quick1 slow2"
}

test "removing the bad sample myself gives the same plan" {
  var samples = slow_or_quick()
  _ = samples.remove(2)
  var session = Session(tree("slow or quick"), [], samples)
  report = session.report()
  expect report.plan == plan_of("quick or slow", 100.0, 26.0)
  expect report.left_out.is_empty() and session.calls.sum(calls => calls.size) == 8
}

test "I'm told of each bad sample in order, and what it cost counts for nothing" {
  costs: List<(Text, F64)> = [("a", 10.0), ("b", 1.0)]
  samples = [sample([], "", breaking: "a")]
    + List.filled(3, sample(costs, "a"))
    + [sample(costs, "a b"), sample([("a", 1000.0)], "a", breaking: "b")]
  report = Session(tree("a and b"), [], samples).report()
  expect report.plan == plan_of("b and a", 11.0, 3.5)
  expect report.left_out == [bad(0, "a"), bad(5, "b")]
}

test "a check isn't called on a sample that broke its guard" {
  costs: List<(Text, F64)> = [("spam_words", 50.0), ("has_file", 2.0), ("bad_file", 1.0)]
  samples = [
    sample(costs[..2], "spam_words"),
    sample(costs[..2], ""),
    sample(costs, "spam_words has_file bad_file"),
    sample(costs, "has_file"),
    sample(costs[..1], "spam_words", breaking: "has_file"),
  ]

  checks = [Check.named("bad_file").guarded_by("has_file")]
  var session = Session(tree("spam_words and has_file and bad_file"), checks, samples)
  report = session.report()
  expect report.plan == plan_of("has_file and bad_file and spam_words", 51.25, 15.0)
  expect report.left_out == [bad(4, "has_file")]
  expect not session.called()[4].has("bad_file")
}

test "a side effect that breaks leaves its sample out, and nothing after it is called" {
  costs: List<(Text, F64)> = [("a", 10.0), ("b", 3.0), ("log", 1.0)]
  samples = [sample(costs, "a b", breaking: "log"), sample(costs, "a log b")]
  var session = Session(tree("a and log and b"), [Check.named("log").with_side_effects()], samples)
  report = session.report()
  expect report.left_out == [bad(0, "log")] and report.failed_calls.is_empty()
  expect report.plan == plan_of("a and log and b", 14.0, 14.0)
  expect session.log() == "a0 log0 a1 log1 b1"
}

test "a bad sample's costs can't overflow the total" {
  samples = [
    sample([("a", 1e308), ("b", 1e308)], "a b", breaking: "c"),
    sample([("a", 1.0), ("b", 1.0), ("c", 1.0)], "a b c"),
  ]

  report = Session(tree("a and b and c"), [], samples).report()
  expect report.plan == plan_of("a and b and c", 3.0, 3.0)
  expect report.left_out == [bad(0, "c")]
}

test "if every sample is bad I get the first failure, and having no samples is still refused" {
  var session = Session(tree("a or b"), [], List.filled(2, sample([], "", breaking: "a")))
  expect session.report() fails :check_failed(Broken { position: 0, occasion: ("a", 0) })
  expect session.log() == "a0 a1"
  expect Session(tree("a or b"), [], []).report() fails :refused(:no_samples)
}

test "a sample is listed with the failure that my own tree meets" {
  costs: List<(Text, F64)> = [("a", 10.0), ("b", 1.0), ("c", 1.0)]
  samples = [sample(costs, "a", breaking: "b c"), sample(costs, "a b c"), sample(costs, "a b")]
  report = Session(tree("(a or b) and c"), [], samples).report()
  expect report.plan == plan_of("c and (b or a)", 11.0, 1.5)
  expect report.left_out == [bad(0, "c")] and report.failed_calls.is_empty()
}

test "an extra call's failure leaves a sample out if my tree then needs that answer" {
  costs: List<(Text, F64)> = [("a", 1.0), ("b", 1.0)]
  samples = [sample(costs, "a", breaking: "b"), sample(costs, "a b")]
  var session = Session(tree("(a or b) and b"), [], samples)
  expect session.report().left_out == [bad(0, "b")]
  expect session.log() == "a0 b0 a1 b1"
}

test "my function's failure leaves a sample out, even if it looks like a refusal" {
  report = reorder_by_good_samples(tree("a"), [], [1, 2], (_, number) => {
    if number == 1 { fail Problem.bad_cost("mine") }
    Reading { passed: true, cost: 1.0 }
  })

  expect report.left_out == [BadSample { position: 0, failure: :bad_cost("mine") }]
}

test "a function that can't fail will do, if I name a type for the failures" {
  report = reorder_by_good_samples<Int, Broken>(tree("a"), [], [1], (_, _) => {
    Reading { passed: true, cost: 2.0 }
  })

  expect report.plan == plan_of("a", 2.0, 2.0) and report.left_out.is_empty()
}

unique type Receipt { number: Int }

test "my function's failures needn't be copyable" {
  report = reorder_by_good_samples(tree("a or b"), [], [1, 2], (name, number) => {
    if name == "b" { fail Receipt { number } }
    Reading { passed: number == 1, cost: 1.0 }
  })

  expect report.failed_calls.map(call => call.failure.number) == [1]
  expect report.left_out.map(sample => sample.failure.number) == [2]
}

test "where my function never fails, asking changes neither the plan nor the calls" (seed: u64) {
  var rng = random.new(seed)
  for _ in 0..10 {
    Filter { tree: given, checks } = random_filter(edit rng)
    samples = random_samples(edit rng, can_change: true)
    var asked = Session(given, checks, samples), unasked = Session(given, checks, samples)
    expect asked.report() == Report { plan: unasked.plan(), left_out: [] }
    expect asked.calls == unasked.calls
  }
}

test "just the samples that break my tree are left out, and the rest all count and run" (
  seed: u64,
) {
  var rng = random.new(seed)
  for _ in 0..10 {
    Filter { tree: given, checks } = random_filter(edit rng)
    samples = random_breaking_samples(edit rng, can_change: true)
    var good = List<Sample>(), left_out = List<BadSample<Broken>>()
    for position, one in samples {
      if real_failure(given, checks, one) is some(occasion) {
        left_out.push(BadSample { position, failure: Broken { position, occasion } })
      } else {
        good.push(one)
      }
    }

    if good.is_empty() {
      expect Session(given, checks, samples).report() fails :check_failed(first)
        and first == left_out[0].failure
      continue
    }

    report = Session(given, checks, samples).report()
    expect report.left_out == left_out

    plan = report.plan
    expect plan.cost_before == real_cost(given, checks, good)
    expect plan.cost_after == real_cost(plan.tree, checks, good)
    expect good.all(one => real_failure(plan.tree, checks, one) is none)
    expect plan == Session(given, checks, good).report().plan
  }
}
