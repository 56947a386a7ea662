// Samples on which my function fails are left out, if I ask for that.

import checkorder {
  BadSample, Check, FailedCall, Plan, Problem, Reading, Report, reorder_by_good_samples,
  reorder_by_samples,
}
import ./helpers/notation { tree }

type Broken { why: Text }

// What my function does for each check on one sample.
type Script = Map<Text, Step>
type Step = passes(F64) | says_no(F64) | breaks(Text)

fn script(steps: [(Text, Step)]) -> Script { Map.of_pairs(steps) }

// Notes the call as its check's name and its sample's position, such as "a0".
fn follow(scripts: [Script], name: Str, at: Int, edit calls: List<Text>) -> Reading {
  calls.push("{name}{at}")
  match scripts[at][name] {
    :passes(cost) => Reading { passed: true, cost }
    :says_no(cost) => Reading { passed: false, cost }
    :breaks(why) => fail Broken { why }
  }
}

fn positions(count: Size) -> List<Int> { List.filled_by(count, at => at) }

fn asked(text: Str, checks: [Check], scripts: [Script], edit calls: List<Text>) -> Report<Broken> {
  reorder_by_good_samples(tree(text), checks, positions(scripts.size), (name, at) => {
    follow(scripts, name, at, edit calls)
  })
}

fn plan_of(text: Str, cost_before: F64, cost_after: F64) -> Plan {
  Plan { tree: tree(text), cost_before, cost_after, is_exact: true }
}

fn bad(position: Int, why: Str) -> BadSample<Broken> {
  BadSample { position, failure: Broken { why } }
}

fn failed(position: Int, check: Str, why: Str) -> FailedCall<Broken> {
  FailedCall { position, check, failure: Broken { why } }
}

fn slow_or_quick() -> List<Script> {
  usual = script([("slow", :passes(100.0)), ("quick", :passes(1.0))])
  corrupt = script([("slow", :breaks("corrupt")), ("quick", :passes(1.0))])
  rare = script([("slow", :passes(100.0)), ("quick", :says_no(1.0))])
  [usual, usual, corrupt, usual, rare]
}

test "a bad sample gets no more calls, and measuring goes on with the next" {
  var calls = List<Text>()
  report = asked("slow or quick", [], slow_or_quick(), edit calls)
  expect report.plan == plan_of("quick or slow", 100.0, 26.0)
  expect report.left_out == [bad(2, "corrupt")]
  expect calls.join(" ") == "slow0 quick0 slow1 quick1 slow2 slow3 quick3 slow4 quick4"
}

test "if I don't ask, a bad sample ends the measuring" {
  var calls = List<Text>()
  expect reorder_by_samples(tree("slow or quick"), [], positions(5), (name, at) => {
    follow(slow_or_quick(), name, at, edit calls)
  }) fails :check_failed(Broken { why: "corrupt" })

  expect calls.join(" ") == "slow0 quick0 slow1 quick1 slow2"
}

test "removing the bad sample myself gives the same plan" {
  var calls = List<Text>(), scripts = slow_or_quick()
  _ = scripts.remove(2)
  report = asked("slow or quick", [], scripts, edit calls)
  expect report.plan == plan_of("quick or slow", 100.0, 26.0)
  expect report.left_out.is_empty() and calls.size == 8
}

test "I'm told of each bad sample in order, and what it cost counts for nothing" {
  scripts = [script([("a", :breaks("bad header"))])]
    + List.filled(3, script([("a", :passes(10.0)), ("b", :says_no(1.0))]))
    + [script([("a", :passes(10.0)), ("b", :passes(1.0))])]
    + [script([("a", :passes(1000.0)), ("b", :breaks("no body"))])]
  var calls = List<Text>()
  report = asked("a and b", [], scripts, edit calls)
  expect report.plan == plan_of("b and a", 11.0, 3.5)
  expect report.left_out == [bad(0, "bad header"), bad(5, "no body")]
}

test "a check isn't called on a sample that broke its guard" {
  scripts = [
    script([("spam_words", :passes(50.0)), ("has_file", :says_no(2.0))]),
    script([("spam_words", :says_no(50.0)), ("has_file", :says_no(2.0))]),
    script([("spam_words", :passes(50.0)), ("has_file", :passes(2.0)), ("bad_file", :passes(1.0))]),
    script([
      ("spam_words", :says_no(50.0)),
      ("has_file", :passes(2.0)),
      ("bad_file", :says_no(1.0)),
    ]),
    script([("spam_words", :passes(50.0)), ("has_file", :breaks("corrupt"))]),
  ]

  checks = [Check.named("bad_file").guarded_by("has_file")]
  var calls = List<Text>()
  report = asked("spam_words and has_file and bad_file", checks, scripts, edit calls)
  expect report.plan == plan_of("has_file and bad_file and spam_words", 51.25, 15.0)
  expect report.left_out == [bad(4, "corrupt")]
  expect not calls.has("bad_file4")
}

test "a bad sample's costs can't overflow the total" {
  scripts = [
    script([("a", :passes(1e308)), ("b", :passes(1e308)), ("c", :breaks("corrupt"))]),
    script([("a", :passes(1.0)), ("b", :passes(1.0)), ("c", :passes(1.0))]),
  ]

  var calls = List<Text>()
  report = asked("a and b and c", [], scripts, edit calls)
  expect report.plan == plan_of("a and b and c", 3.0, 3.0)
  expect report.left_out == [bad(0, "corrupt")]
}

test "if every sample is bad I get the first failure, and having no samples is still refused" {
  scripts = [script([("a", :breaks("first"))]), script([("a", :breaks("second"))])]
  var calls = List<Text>()
  expect asked("a or b", [], scripts, edit calls) fails :check_failed(Broken { why: "first" })
  expect asked("a or b", [], [], edit calls) fails :refused(:no_samples)
  expect calls == ["a0", "a1"]
}

test "a bad cost isn't a bad sample, and is refused at once" {
  cost = each(-1.0, F64.infinity(), 0.0 / 0.0)
  scripts = [
    script([("a", :breaks("corrupt"))]),
    script([("a", :passes(cost)), ("b", :breaks("corrupt"))]),
    script([("a", :passes(1.0)), ("b", :passes(1.0))]),
  ]

  var calls = List<Text>()
  expect asked("a or b", [], scripts, edit calls) fails :refused(:bad_cost("a"))
  expect calls == ["a0", "a1"]
}

test "the good samples' total still mustn't overflow" {
  huge = script([("a", :passes(1e308))])
  var calls = List<Text>()
  expect asked(
    "a",
    [],
    [huge, script([("a", :breaks("corrupt"))]), huge, huge],
    edit calls,
  ) fails :refused(:cost_overflow)
  expect calls == ["a0", "a1", "a2"]
}

test "bad notes are still refused before any call" {
  scripts = [script([("a", :breaks("corrupt"))])]
  var calls = List<Text>()
  twice = [Check.named("a"), Check.named("a")]
  expect asked("a or b", twice, scripts, edit calls) fails :refused(:described_twice("a"))

  guarded = [Check.named("a").guarded_by("b")]
  expect asked("a or b", guarded, scripts, edit calls) fails :refused(:unguarded(_))
  expect calls.is_empty()
}

const marked_log: List<Check> = [Check.named("log").with_side_effects()]

fn b_breaks_once() -> List<Script> {
  usual = script([("a", :passes(100.0)), ("b", :passes(1.0)), ("log", :passes(1.0))])
  odd = script([("a", :passes(100.0)), ("b", :breaks("odd")), ("log", :passes(1.0))])
  [usual, odd, usual]
}

test "a sample stays if only an extra call fails, and its side effects still happen" {
  var calls = List<Text>()
  report = asked("(a or b) and log", marked_log, b_breaks_once(), edit calls)
  expect report.plan == plan_of("(a or b) and log", 101.0, 101.0) and report.left_out.is_empty()
  expect report.failed_calls == [failed(1, "b", "odd")]
  expect calls.join(" ") == "a0 b0 log0 a1 b1 log1 a2 b2 log2"
}

test "if I don't ask, even an extra call's failure ends the measuring" {
  var calls = List<Text>()
  expect reorder_by_samples(tree("(a or b) and log"), marked_log, positions(3), (name, at) => {
    follow(b_breaks_once(), name, at, edit calls)
  }) fails :check_failed(Broken { why: "odd" })

  expect calls.join(" ") == "a0 b0 log0 a1 b1"
}

// On a mail with no file, `bad_file` breaks.
fn mail(slow: Step, bad_file: Step?) -> Script {
  script([
    ("slow", slow),
    ("has_file", if bad_file is none { :says_no(2.0) } else { :passes(2.0) }),
    ("bad_file", bad_file else :breaks("no file")),
  ])
}

test "a check isn't moved ahead of a guard that I forgot to note, if it breaks there" {
  scripts = List.filled(8, mail(:passes(50.0), none))
    + [mail(:passes(50.0), :passes(1.0)), mail(:passes(50.0), :says_no(1.0))]
  var calls = List<Text>()
  report = asked("has_file and bad_file", [], scripts, edit calls)
  expect report.plan == plan_of("has_file and bad_file", 2.2, 2.2) and report.left_out.is_empty()
  expect report.failed_calls == List.filled_by(8, at => failed(at, "bad_file", "no file"))
}

test "it can still move to wherever it isn't needed on those samples" {
  scripts = [
    mail(:passes(50.0), none),
    mail(:says_no(50.0), none),
    mail(:passes(50.0), :passes(1.0)),
    mail(:says_no(50.0), :says_no(1.0)),
  ]

  var calls = List<Text>()
  report = asked("slow and has_file and bad_file", [], scripts, edit calls)
  expect report.plan == plan_of("has_file and bad_file and slow", 51.25, 15.0)
  expect report.left_out.is_empty()
  expect report.failed_calls == [0, 1].map(at => failed(at, "bad_file", "no file"))
}

test "a long group is still sorted, though its means alone would put such checks first" {
  dull = List.filled_by(300, at => "c{at}")
  var scripts = [mail(:passes(50.0), none), mail(:passes(50.0), :passes(1.0))]
    + List.filled(2, mail(:passes(50.0), :says_no(1.0)))
  for edit steps in scripts {
    steps["big_file"] = copy steps["bad_file"]
    for name in dull { steps[name] = :passes(1.0) }
  }

  var calls = List<Text>()
  text = (dull + ["has_file", "bad_file", "big_file"]).join(" and ")
  expect asked(text, [], scripts, edit calls).plan.tree.names()[..2] == ["has_file", "bad_file"]
}

test "a missing answer in one branch doesn't keep guards elsewhere from moving with their checks" {
  var scripts = b_breaks_once()
  for at, edit steps in scripts {
    steps["g"] = :passes(10.0)
    steps["h"] = :passes(4.0)
    steps["c"] = if at == 0 { :says_no(1.0) } else { :passes(1.0) }
    steps["d"] = if at == 0 { :passes(1.0) } else { :says_no(1.0) }
  }

  checks = marked_log + [Check.named("c").guarded_by("g"), Check.named("d").guarded_by("h")]
  var calls = List<Text>()
  report = asked("(a or b) and log and g and c and h and d", checks, scripts, edit calls)
  expect report.plan.tree == tree("(a or b) and log and h and d and g and c")
}

test "no extra call relies on a guard that failed to answer" {
  scripts = [
    script([("a", :says_no(100.0)), ("g", :breaks("odd"))]),
    script([("a", :passes(100.0)), ("g", :says_no(1.0))]),
  ]

  var calls = List<Text>()
  report = asked("a and g and c", [Check.named("c").guarded_by("g")], scripts, edit calls)
  expect report.plan == plan_of("a and g and c", 100.5, 100.5) and report.left_out.is_empty()
  expect report.failed_calls == [failed(0, "g", "odd")]
  expect calls.join(" ") == "a0 g0 a1 g1"
}

test "a branch can let a guarded check through without a check that failed, unless it's a guard" {
  (text, g, due) = each(
    ("a and (g or x or y) and c", Step.says_no(1.0), "a0 g0 x0 y0 c0"),
    ("a and (g or x) and c", Step.says_no(1.0), "a0 g0 x0"),
    ("a and (g or y) and c", Step.breaks("odd"), "a0 g0 y0"),
  )

  steps = script([
    ("a", :says_no(100.0)),
    ("g", g),
    ("x", :breaks("odd")),
    ("y", :passes(1.0)),
    ("c", :says_no(1.0)),
  ])

  var calls = List<Text>()
  _ = asked(text, [Check.named("c").guarded_by("g")], [steps], edit calls)
  expect calls.join(" ") == due
}

test "there's a plan even if an extra call fails on every sample" {
  scripts = List.filled(3, script([("a", :passes(1.0)), ("b", :breaks("odd"))]))
  var calls = List<Text>()
  report = asked("a or b", [], scripts, edit calls)
  expect report.plan == plan_of("a or b", 1.0, 1.0) and report.left_out.is_empty()
  expect report.failed_calls == [0, 1, 2].map(at => failed(at, "b", "odd"))
}

test "a sample is listed with the failure that my own tree meets" {
  scripts = [
    script([("a", :passes(10.0)), ("b", :breaks("extra")), ("c", :breaks("corrupt"))]),
    script([("a", :passes(10.0)), ("b", :passes(1.0)), ("c", :passes(1.0))]),
    script([("a", :passes(10.0)), ("b", :passes(1.0)), ("c", :says_no(1.0))]),
  ]

  var calls = List<Text>()
  report = asked("(a or b) and c", [], scripts, edit calls)
  expect report.plan == plan_of("c and (b or a)", 11.0, 1.5)
  expect report.left_out == [bad(0, "corrupt")] and report.failed_calls.is_empty()
}

test "an extra call's failure leaves a sample out if my tree then needs that answer" {
  scripts = [
    script([("a", :passes(1.0)), ("b", :breaks("odd"))]),
    script([("a", :passes(1.0)), ("b", :passes(1.0))]),
  ]

  var calls = List<Text>()
  expect asked("(a or b) and b", [], scripts, edit calls).left_out == [bad(0, "odd")]
  expect calls.join(" ") == "a0 b0 a1 b1"
}

test "my function's failure leaves a sample out, even if it looks like a refusal" {
  report = reorder_by_good_samples(tree("a"), [], [1, 2], (_, number) => {
    if number == 1 { fail Problem.bad_cost("mine") }
    Reading { passed: true, cost: 1.0 }
  })

  expect report.left_out == [BadSample { position: 0, failure: :bad_cost("mine") }]
}

test "a function that can't fail will do, if I name a type for the failures" {
  report = reorder_by_good_samples<Int, Broken>(tree("a"), [], [1], (_, _) => {
    Reading { passed: true, cost: 2.0 }
  })

  expect report.plan == plan_of("a", 2.0, 2.0) and report.left_out.is_empty()
}

unique type Receipt { number: Int }

test "my function's failures needn't be copyable" {
  report = reorder_by_good_samples(tree("a or b"), [], [1, 2], (name, number) => {
    if name == "b" { fail Receipt { number } }
    Reading { passed: number == 1, cost: 1.0 }
  })

  expect report.failed_calls.map(call => call.failure.number) == [1]
  expect report.left_out.map(sample => sample.failure.number) == [2]
}
