// An extra call fails on a sample that my own tree runs without a failure, so the sample stays.

import checkorder { Check, Condition, FailedCall, flatten }
import random
import /core/trials { Occasion }
import ../helpers/models { is_marked }
import ../helpers/notation { plan_of, tree }
import ../helpers/random_trees { Filter, random_filter }
import ../helpers/samples { Sample, random_breaking_samples, real_failure, sample, side_effects }
import ../helpers/session { Broken, Session, calls_leaving_out, failed }

const marked_log: List<Check> = [Check.named("log").with_side_effects()]

fn b_breaks_once() -> List<Sample> {
  costs: List<(Text, F64)> = [("a", 100.0), ("b", 1.0), ("log", 1.0)]
  usual = sample(costs, "a b log")
  [usual, sample(costs, "a log", breaking: "b"), usual]
}

test "a sample stays if only an extra call fails, and its side effects still happen" {
  var session = Session(tree("(a or b) and log"), marked_log, b_breaks_once())
  report = session.report()
  expect report.plan == plan_of("(a or b) and log", 101.0, 101.0) and report.left_out.is_empty()
  expect report.failed_calls == [failed(1, "b")]
  expect session.log() == "a0 b0 log0 a1 b1 log1 a2 b2 log2"
}

test "a check that failed is called anew after a side effect" {
  one = sample([("a", 10.0), ("b", 3.0), ("log", 1.0)], "a log b", breaking: "b")
  var session = Session(tree("(a or b) and log and b"), marked_log, [one])
  report = session.report()
  expect session.log() == "a0 b0 log0 b0"
  expect report.left_out.is_empty() and report.failed_calls == [failed(0, "b")]
  expect report.plan == plan_of("(a or b) and log and b", 14.0, 14.0)
}

test "if I don't ask, even an extra call's failure ends the measuring" {
  var session = Session(tree("(a or b) and log"), marked_log, b_breaks_once())
  expect session.plan() fails :check_failed(Broken { position: 1, occasion: ("b", 0) })
  expect session.log() == "a0 b0 log0 a1 b1"
}

const mail_costs: List<(Text, F64)> = [("slow", 50.0), ("has_file", 2.0), ("bad_file", 1.0)]

test "a check isn't moved ahead of a guard that I forgot to note, if it breaks there" {
  samples = List.filled(8, sample(mail_costs, "slow", breaking: "bad_file"))
    + [sample(mail_costs, "slow has_file bad_file"), sample(mail_costs, "slow has_file")]
  report = Session(tree("has_file and bad_file"), [], samples).report()
  expect report.plan == plan_of("has_file and bad_file", 2.2, 2.2) and report.left_out.is_empty()
  expect report.failed_calls == List.filled_by(8, at => failed(at, "bad_file"))
}

test "it can still move to wherever it isn't needed on those samples" {
  samples = [
    sample(mail_costs, "slow", breaking: "bad_file"),
    sample(mail_costs, "", breaking: "bad_file"),
    sample(mail_costs, "slow has_file bad_file"),
    sample(mail_costs, "has_file"),
  ]

  report = Session(tree("slow and has_file and bad_file"), [], samples).report()
  expect report.plan == plan_of("has_file and bad_file and slow", 51.25, 15.0)
  expect report.left_out.is_empty()
  expect report.failed_calls == [failed(0, "bad_file"), failed(1, "bad_file")]
}

test "a long group is still sorted, though its means alone would put such checks first" {
  dull = List.filled_by(300, at => "c{at}")
  costs = mail_costs + [("big_file", 1.0)] + dull.map(name => (name, 1.0))
  usual = dull.join(" ")
  samples = [
    sample(costs, usual, breaking: "bad_file big_file"),
    sample(costs, "{usual} has_file bad_file big_file"),
  ] + List.filled(2, sample(costs, "{usual} has_file"))

  given = tree((dull + ["has_file", "bad_file", "big_file"]).join(" and "))
  expect Session(given, [], samples).report().plan.tree.names()[..2] == ["has_file", "bad_file"]
}

test "a missing answer in one branch doesn't keep guards elsewhere from moving with their checks" {
  costs: List<(Text, F64)> =
    [("a", 100.0), ("g", 10.0), ("h", 4.0)] + ["b", "log", "c", "d"].map(name => (name, 1.0))
  samples = [
    sample(costs, "a b log g h d"),
    sample(costs, "a log g h c", breaking: "b"),
    sample(costs, "a b log g h c"),
  ]

  checks = marked_log + [Check.named("c").guarded_by("g"), Check.named("d").guarded_by("h")]
  report = Session(tree("(a or b) and log and g and c and h and d"), checks, samples).report()
  expect report.plan.tree == tree("(a or b) and log and h and d and g and c")
}

test "no extra call relies on a guard that failed to answer" {
  costs: List<(Text, F64)> = [("a", 100.0), ("g", 1.0)]
  samples = [sample(costs, "", breaking: "g"), sample(costs, "a")]
  var session = Session(tree("a and g and c"), [Check.named("c").guarded_by("g")], samples)
  report = session.report()
  expect report.plan == plan_of("a and g and c", 100.5, 100.5) and report.left_out.is_empty()
  expect report.failed_calls == [failed(0, "g")]
  expect session.log() == "a0 g0 a1 g1"
}

test "a branch can let a guarded check through without a check that failed, unless it's a guard" {
  (text, breaking, due) = each(
    ("a and (g or x or y) and c", "x", "a0 g0 x0 y0 c0"),
    ("a and (g or x) and c", "x", "a0 g0 x0"),
    ("a and (g or y) and c", "g x", "a0 g0 y0"),
  )

  one = sample([("a", 100.0), ("g", 1.0), ("y", 1.0), ("c", 1.0)], "y", breaking)
  var session = Session(tree(text), [Check.named("c").guarded_by("g")], [one])
  _ = session.report()
  expect session.log() == due
}

test "a listed guard that breaks keeps its check from an extra call, though another passes" {
  given = tree("a and (g or h) and c")
  checks = [Check.named("c").guarded_by_any(["g", "h"])]
  costs: List<(Text, F64)> = [("a", 100.0), ("g", 1.0), ("h", 1.0), ("c", 1.0)]
  var broken = Session(given, checks, [sample(costs, "h", breaking: "g")])
  expect broken.report().plan == plan_of("a and (g or h) and c", 100.0, 100.0)
  expect broken.log() == "a0 g0 h0"

  var answered = Session(given, checks, [sample(costs, "h")])
  expect answered.report().plan == plan_of("(h or g) and c and a", 100.0, 2.0)
  expect answered.log() == "a0 g0 h0 c0"
}

test "a negated check that breaks isn't taken to have said no" {
  costs: List<(Text, F64)> = [("a", 10.0), ("b", 1.0)]
  usual = sample(costs, "a")
  given = tree("a or not b")
  expect Session(given, [], [usual, usual]).report().plan == plan_of("not b or a", 10.0, 1.0)

  report = Session(given, [], [sample(costs, "a", breaking: "b"), usual]).report()
  expect report.plan == plan_of("a or not b", 10.0, 10.0)
  expect report.left_out.is_empty() and report.failed_calls == [failed(0, "b")]
}

test "there's a plan even if an extra call fails on every sample" {
  samples = List.filled(3, sample([("a", 1.0)], "a", breaking: "b"))
  report = Session(tree("a or b"), [], samples).report()
  expect report.plan == plan_of("a or b", 1.0, 1.0) and report.left_out.is_empty()
  expect report.failed_calls == [0, 1, 2].map(at => failed(at, "b"))
}

test "I'm told of each failed call on the samples that stayed, in order" (seed: u64) {
  var rng = random.new(seed)
  for _ in 0..10 {
    Filter { tree: given, checks } = random_filter(edit rng)
    samples = random_breaking_samples(edit rng, can_change: true)
    if samples.all(one => real_failure(given, checks, one) is not none) { continue }

    var session = Session(given, checks, samples)
    report = session.report()
    var due = List<FailedCall<Broken>>()
    for position, one in samples {
      if real_failure(given, checks, one) is not none { continue }

      for occasion in session.calls[position].filter(call => one.breaks.has(call)) {
        due.push(FailedCall { position, check: occasion.0, failure: Broken { position, occasion } })
      }
    }

    expect report.failed_calls == due
  }
}

// Runs a flat tree that has no guards, and adds the calls that are due. Those that it skips in a
// stretch get one each. Returns none once the run has come to a check that breaks.
fn add_due(edit due: List<Occasion>, flat: Condition, checks: [Check], one: Sample) -> Bool? {
  match flat {
    :check(name) => {
      occasion: Occasion = (name, side_effects(due, checks).size)
      due.push_unique(occasion)
      if one.breaks.has(occasion) { return none }
      one.reading(name, occasion.1).passed
    }
    :negated(inner) => not try add_due(edit due, inner, checks, one)
    :all(parts) | :any(parts) => {
      is_all = flat is :all(_)
      for at, part in parts {
        if (try add_due(edit due, part, checks, one)) == is_all { continue }

        for later in parts[at..] {
          if later.names().any(name => is_marked(name, checks)) { break }
          for name in later.names() { due.push_unique((name, side_effects(due, checks).size)) }
        }

        return not is_all
      }

      is_all
    }
  }
}

test "measuring goes on past a failed extra call, and ends where my tree breaks" (seed: u64) {
  var rng = random.new(seed)
  for _ in 0..10 {
    Filter { tree: given, checks: noted } = random_filter(edit rng)
    checks = noted.map(check => Check { ..check, guards: [], guard_lists: [] })
    samples = random_breaking_samples(edit rng, can_change: true)
    for at, calls in calls_leaving_out(given, checks, samples) {
      var due = List<Occasion>()
      _ = add_due(edit due, flatten(given), checks, samples[at])
      expect calls == due
    }
  }
}
