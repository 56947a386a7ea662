// Samples on which my function fails are left out, if I ask for that.

import checkorder { BadSample, Check, Problem, Reading, reorder_by_good_samples }
import ./helpers/notation { plan_of, tree }
import ./helpers/samples { Sample, sample }
import ./helpers/session { Broken, Session, bad, failed }

fn slow_or_quick() -> List<Sample> {
  costs: List<(Text, F64)> = [("slow", 100.0), ("quick", 1.0)]
  usual = sample(costs, "slow quick")
  [usual, usual, sample(costs, "quick", breaking: "slow"), usual, sample(costs, "slow")]
}

test "a bad sample gets no more calls, and measuring goes on with the next" {
  var session = Session(tree("slow or quick"), [], slow_or_quick())
  report = session.report()
  expect report.plan == plan_of("quick or slow", 100.0, 26.0)
  expect report.left_out == [bad(2, "slow")]
  expect session.log() == "slow0 quick0 slow1 quick1 slow2 slow3 quick3 slow4 quick4"
}

test "if I don't ask, a bad sample ends the measuring" {
  var session = Session(tree("slow or quick"), [], slow_or_quick())
  expect session.plan() fails :check_failed(Broken { position: 2, occasion: ("slow", 0) })
  expect session.log() == "slow0 quick0 slow1 quick1 slow2"
}

test "removing the bad sample myself gives the same plan" {
  var samples = slow_or_quick()
  _ = samples.remove(2)
  var session = Session(tree("slow or quick"), [], samples)
  report = session.report()
  expect report.plan == plan_of("quick or slow", 100.0, 26.0)
  expect report.left_out.is_empty() and session.calls.sum(calls => calls.size) == 8
}

test "I'm told of each bad sample in order, and what it cost counts for nothing" {
  costs: List<(Text, F64)> = [("a", 10.0), ("b", 1.0)]
  samples = [sample([], "", breaking: "a")]
    + List.filled(3, sample(costs, "a"))
    + [sample(costs, "a b"), sample([("a", 1000.0)], "a", breaking: "b")]
  report = Session(tree("a and b"), [], samples).report()
  expect report.plan == plan_of("b and a", 11.0, 3.5)
  expect report.left_out == [bad(0, "a"), bad(5, "b")]
}

test "a check isn't called on a sample that broke its guard" {
  costs: List<(Text, F64)> = [("spam_words", 50.0), ("has_file", 2.0), ("bad_file", 1.0)]
  samples = [
    sample(costs[..2], "spam_words"),
    sample(costs[..2], ""),
    sample(costs, "spam_words has_file bad_file"),
    sample(costs, "has_file"),
    sample(costs[..1], "spam_words", breaking: "has_file"),
  ]

  checks = [Check.named("bad_file").guarded_by("has_file")]
  var session = Session(tree("spam_words and has_file and bad_file"), checks, samples)
  report = session.report()
  expect report.plan == plan_of("has_file and bad_file and spam_words", 51.25, 15.0)
  expect report.left_out == [bad(4, "has_file")]
  expect not session.called()[4].has("bad_file")
}

test "a bad sample's costs can't overflow the total" {
  samples = [
    sample([("a", 1e308), ("b", 1e308)], "a b", breaking: "c"),
    sample([("a", 1.0), ("b", 1.0), ("c", 1.0)], "a b c"),
  ]

  report = Session(tree("a and b and c"), [], samples).report()
  expect report.plan == plan_of("a and b and c", 3.0, 3.0)
  expect report.left_out == [bad(0, "c")]
}

test "if every sample is bad I get the first failure, and having no samples is still refused" {
  var session = Session(tree("a or b"), [], List.filled(2, sample([], "", breaking: "a")))
  expect session.report() fails :check_failed(Broken { position: 0, occasion: ("a", 0) })
  expect session.log() == "a0 a1"
  expect Session(tree("a or b"), [], []).report() fails :refused(:no_samples)
}

test "a bad cost isn't a bad sample, and is refused at once" {
  cost = each(-1.0, F64.infinity(), 0.0 / 0.0)
  samples = [
    sample([], "", breaking: "a"),
    sample([("a", cost)], "a", breaking: "b"),
    sample([("a", 1.0), ("b", 1.0)], "a b"),
  ]

  var session = Session(tree("a or b"), [], samples)
  expect session.report() fails :refused(:bad_cost("a"))
  expect session.log() == "a0 a1"
}

test "the good samples' total still mustn't overflow" {
  huge = sample([("a", 1e308)], "a")
  var session = Session(tree("a"), [], [huge, sample([], "", breaking: "a"), huge, huge])
  expect session.report() fails :refused(:cost_overflow)
  expect session.log() == "a0 a1 a2"
}

test "bad notes are still refused before any call" {
  samples = [sample([], "", breaking: "a")]
  var twice = Session(tree("a or b"), [Check.named("a"), Check.named("a")], samples)
  expect twice.report() fails :refused(:described_twice("a"))

  var unguarded = Session(tree("a or b"), [Check.named("a").guarded_by("b")], samples)
  expect unguarded.report() fails :refused(:unguarded(_))
  expect twice.log() == "" and unguarded.log() == ""
}

const marked_log: List<Check> = [Check.named("log").with_side_effects()]

fn b_breaks_once() -> List<Sample> {
  costs: List<(Text, F64)> = [("a", 100.0), ("b", 1.0), ("log", 1.0)]
  usual = sample(costs, "a b log")
  [usual, sample(costs, "a log", breaking: "b"), usual]
}

test "a sample stays if only an extra call fails, and its side effects still happen" {
  var session = Session(tree("(a or b) and log"), marked_log, b_breaks_once())
  report = session.report()
  expect report.plan == plan_of("(a or b) and log", 101.0, 101.0) and report.left_out.is_empty()
  expect report.failed_calls == [failed(1, "b")]
  expect session.log() == "a0 b0 log0 a1 b1 log1 a2 b2 log2"
}

test "if I don't ask, even an extra call's failure ends the measuring" {
  var session = Session(tree("(a or b) and log"), marked_log, b_breaks_once())
  expect session.plan() fails :check_failed(Broken { position: 1, occasion: ("b", 0) })
  expect session.log() == "a0 b0 log0 a1 b1"
}

const mail_costs: List<(Text, F64)> = [("slow", 50.0), ("has_file", 2.0), ("bad_file", 1.0)]

test "a check isn't moved ahead of a guard that I forgot to note, if it breaks there" {
  samples = List.filled(8, sample(mail_costs, "slow", breaking: "bad_file"))
    + [sample(mail_costs, "slow has_file bad_file"), sample(mail_costs, "slow has_file")]
  report = Session(tree("has_file and bad_file"), [], samples).report()
  expect report.plan == plan_of("has_file and bad_file", 2.2, 2.2) and report.left_out.is_empty()
  expect report.failed_calls == List.filled_by(8, at => failed(at, "bad_file"))
}

test "it can still move to wherever it isn't needed on those samples" {
  samples = [
    sample(mail_costs, "slow", breaking: "bad_file"),
    sample(mail_costs, "", breaking: "bad_file"),
    sample(mail_costs, "slow has_file bad_file"),
    sample(mail_costs, "has_file"),
  ]

  report = Session(tree("slow and has_file and bad_file"), [], samples).report()
  expect report.plan == plan_of("has_file and bad_file and slow", 51.25, 15.0)
  expect report.left_out.is_empty()
  expect report.failed_calls == [failed(0, "bad_file"), failed(1, "bad_file")]
}

test "a long group is still sorted, though its means alone would put such checks first" {
  dull = List.filled_by(300, at => "c{at}")
  costs = mail_costs + [("big_file", 1.0)] + dull.map(name => (name, 1.0))
  usual = dull.join(" ")
  samples = [
    sample(costs, usual, breaking: "bad_file big_file"),
    sample(costs, "{usual} has_file bad_file big_file"),
  ] + List.filled(2, sample(costs, "{usual} has_file"))

  given = tree((dull + ["has_file", "bad_file", "big_file"]).join(" and "))
  expect Session(given, [], samples).report().plan.tree.names()[..2] == ["has_file", "bad_file"]
}

test "a missing answer in one branch doesn't keep guards elsewhere from moving with their checks" {
  costs: List<(Text, F64)> =
    [("a", 100.0), ("g", 10.0), ("h", 4.0)] + ["b", "log", "c", "d"].map(name => (name, 1.0))
  samples = [
    sample(costs, "a b log g h d"),
    sample(costs, "a log g h c", breaking: "b"),
    sample(costs, "a b log g h c"),
  ]

  checks = marked_log + [Check.named("c").guarded_by("g"), Check.named("d").guarded_by("h")]
  report = Session(tree("(a or b) and log and g and c and h and d"), checks, samples).report()
  expect report.plan.tree == tree("(a or b) and log and h and d and g and c")
}

test "no extra call relies on a guard that failed to answer" {
  costs: List<(Text, F64)> = [("a", 100.0), ("g", 1.0)]
  samples = [sample(costs, "", breaking: "g"), sample(costs, "a")]
  var session = Session(tree("a and g and c"), [Check.named("c").guarded_by("g")], samples)
  report = session.report()
  expect report.plan == plan_of("a and g and c", 100.5, 100.5) and report.left_out.is_empty()
  expect report.failed_calls == [failed(0, "g")]
  expect session.log() == "a0 g0 a1 g1"
}

test "a branch can let a guarded check through without a check that failed, unless it's a guard" {
  (text, breaking, due) = each(
    ("a and (g or x or y) and c", "x", "a0 g0 x0 y0 c0"),
    ("a and (g or x) and c", "x", "a0 g0 x0"),
    ("a and (g or y) and c", "g x", "a0 g0 y0"),
  )

  one = sample([("a", 100.0), ("g", 1.0), ("y", 1.0), ("c", 1.0)], "y", breaking)
  var session = Session(tree(text), [Check.named("c").guarded_by("g")], [one])
  _ = session.report()
  expect session.log() == due
}

test "there's a plan even if an extra call fails on every sample" {
  samples = List.filled(3, sample([("a", 1.0)], "a", breaking: "b"))
  report = Session(tree("a or b"), [], samples).report()
  expect report.plan == plan_of("a or b", 1.0, 1.0) and report.left_out.is_empty()
  expect report.failed_calls == [0, 1, 2].map(at => failed(at, "b"))
}

test "a sample is listed with the failure that my own tree meets" {
  costs: List<(Text, F64)> = [("a", 10.0), ("b", 1.0), ("c", 1.0)]
  samples = [sample(costs, "a", breaking: "b c"), sample(costs, "a b c"), sample(costs, "a b")]
  report = Session(tree("(a or b) and c"), [], samples).report()
  expect report.plan == plan_of("c and (b or a)", 11.0, 1.5)
  expect report.left_out == [bad(0, "c")] and report.failed_calls.is_empty()
}

test "an extra call's failure leaves a sample out if my tree then needs that answer" {
  costs: List<(Text, F64)> = [("a", 1.0), ("b", 1.0)]
  samples = [sample(costs, "a", breaking: "b"), sample(costs, "a b")]
  var session = Session(tree("(a or b) and b"), [], samples)
  expect session.report().left_out == [bad(0, "b")]
  expect session.log() == "a0 b0 a1 b1"
}

test "my function's failure leaves a sample out, even if it looks like a refusal" {
  report = reorder_by_good_samples(tree("a"), [], [1, 2], (_, number) => {
    if number == 1 { fail Problem.bad_cost("mine") }
    Reading { passed: true, cost: 1.0 }
  })

  expect report.left_out == [BadSample { position: 0, failure: :bad_cost("mine") }]
}

test "a function that can't fail will do, if I name a type for the failures" {
  report = reorder_by_good_samples<Int, Broken>(tree("a"), [], [1], (_, _) => {
    Reading { passed: true, cost: 2.0 }
  })

  expect report.plan == plan_of("a", 2.0, 2.0) and report.left_out.is_empty()
}

unique type Receipt { number: Int }

test "my function's failures needn't be copyable" {
  report = reorder_by_good_samples(tree("a or b"), [], [1, 2], (name, number) => {
    if name == "b" { fail Receipt { number } }
    Reading { passed: number == 1, cost: 1.0 }
  })

  expect report.failed_calls.map(call => call.failure.number) == [1]
  expect report.left_out.map(sample => sample.failure.number) == [2]
}
