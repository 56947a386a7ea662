# checkorder

A filter that runs millions of times wastes effort when its slowest check comes first. This Stet package reorders a tree of and-or conditions so that cheap, decisive checks run first. The new tree gives the same answers as yours, and you're told how much it should save.

Add it to your program with `stet add PATH/TO/checkorder local/checkorder`.

## Reordering a filter

Write your filter as a `Condition`. A group runs from left to right, and stops once its answer is known. Then give `reorder` each check's mean cost, in any one unit, and the share of its runs that pass. You can estimate those, or record them as `Counts`.

```stet
import local/checkorder { Check, Condition, Counts, reorder }

fn main() {
  filter: Condition = :all([
    :check("matches_regex"),
    :all([:check("has_sender"), :negated(:check("sender_is_trusted"))]),
  ])

  plan = reorder(filter, [
    Check.estimated("matches_regex", cost: 100.0, pass_rate: 0.5),
    Check.estimated("has_sender", cost: 4.0, pass_rate: 0.75),
    Check.recorded("sender_is_trusted", Counts { runs: 800, passes: 700, total_cost: 1600.0 })
      .guarded_by("has_sender"),
  ])

  Console.print("{plan.tree}")  // has_sender and not sender_is_trusted and matches_regex
  Console.print("{plan.cost_before} to {plan.cost_after}")  // 102.75 to 14.875
}
```

The package can't see inside your checks, so put a note on any that mustn't move freely:
- `check.guarded_by(name)` names a *guard*, which has to run before this check. Call it once for each guard.
- `check.guarded_by_any(names)` gives a list of guards, at least one of which has to run first. Call it once for each list.
- `check.with_side_effects()` marks a check that nothing may move across.

The costs assume that different checks are independent, so the real saving differs if they aren't. `reorder` fails with a `Problem` if a check is described twice or not at all, if its numbers are impossible, if the cost overflows, or if your tree can already skip a guard.

A few other calls help with this job. `tree.evaluate(name => …)` runs a tree with your own checks, and `tree.names()` lists them. `counts.record(passed, cost)` counts a run, and `plan.saving()` is the difference between the two costs. `expected_cost(tree, checks)` costs a tree as it's written, and `flatten(tree)` merges nested groups without reordering them. demo/main.stet counts a mail filter's checks, reorders it and measures it again, and you can run it with `stet run demo/main.stet`.

## Reordering from samples

Counts can mislead, since a check that's late in a group may never run, and real checks go together. `reorder_by_samples` measures the checks itself. You give it some inputs, and a function that runs one check on one of them. Only checks with notes need to be listed.

```stet
import local/checkorder { Check, Condition, Reading, reorder_by_samples }

data Mail { body: Text, file: Text? }

// A real filter would time its checks.
fn run_check(name: Str, mail: Mail) -> Reading {
  match name {
    "spam_words" => Reading { passed: mail.body.contains("prize"), cost: 50.0 }
    "has_file" => Reading { passed: mail.file is not none, cost: 2.0 }
    "bad_file" => {
      file = mail.file else panic("its guard was skipped")
      Reading { passed: file.ends_with(".exe"), cost: 1.0 }
    }
    else => panic("there's no such check")
  }
}

fn main() {
  filter: Condition = :all([:check("spam_words"), :check("has_file"), :check("bad_file")])
  notes = [Check.named("bad_file").guarded_by("has_file")]
  samples = [
    Mail { body: "a prize", file: none },
    Mail { body: "lunch?", file: none },
    Mail { body: "your prize", file: "prize.exe" },
    Mail { body: "the photo", file: "photo.jpg" },
  ]

  plan = reorder_by_samples(filter, notes, samples, run_check)
  Console.print("{plan.tree}")  // has_file and bad_file and spam_words
  Console.print("{plan.cost_before} to {plan.cost_after}")  // 51.25 to 15
}
```

The plan's costs are the two trees' means over the samples. On other inputs the new tree still gives the same answers and keeps your notes, but it may save less, or cost more.

**Your function really is called, so note every guard and mark every side effect.** Marked checks are called just as your tree would call them. Any other check may get an *extra call* on a sample where your tree would skip it, as long as its guards allow that.

A note on a name that isn't in the tree is refused, since it could be misspelled. To share one list among several filters, list every check that they use, with `Check.named(name)` for those that have no notes.

A refusal comes as `:refused(problem)`, and your function's own failure as `:check_failed(failure)`. Either one ends the measuring.

### Leaving out bad samples

`reorder_by_good_samples` takes the same arguments, but carries on when your function fails.

```stet
import local/checkorder { Condition, Reading, reorder_by_good_samples }

data Corrupt { reason: Text }

fn run_check(name: Str, line: Text) -> Reading {
  if line.is_empty() { fail Corrupt { reason: "it's empty" } }
  if name == "is_urgent" { return Reading { passed: line.contains("!"), cost: 50.0 } }

  // The other check, is_large, only works on a number.
  number = line.trim_suffix("!").to_int() else fail Corrupt { reason: "it's not a number" }
  Reading { passed: number > 100, cost: 1.0 }
}

fn main() {
  filter: Condition = :any([:check("is_urgent"), :check("is_large")])
  lines: List<Text> = ["500", "", "help!", "7"]

  report = reorder_by_good_samples(filter, [], lines, run_check)
  Console.print("{report.plan.tree}")  // is_urgent or is_large
  for bad in report.left_out {
    Console.print("{bad.position}: {bad.failure.reason}")  // 1: it's empty
  }

  for call in report.failed_calls {
    Console.print("{call.position}: {call.check} failed")  // 2: is_large failed
  }
}
```

A sample is left out if your own tree's run on it meets a failure, and the plan comes from the others. If none remains, the call fails with the first failure. A sample stays if only an extra call fails, and no order that needs the missing answer is chosen. That's why the cheap check stays last here. Look at `failed_calls`, since they often point to a guard that you haven't noted.

## What's proved

These hold for every plan, on every input:
- **The answer is the same.** The same marked checks run in the same order, even if they change what later checks say.
- **No check is lost, added or repeated,** and none crosses a marked one.
- **A guard runs before each check that it protects,** and so does one from each list.
- **A check runs on no new answers from its guards.** If your tree only reaches it after its guard has passed, so does the new one.

With estimates, the plan's costs are the two trees' expected costs, and the new one is no higher. Past 12 repeated checks, that's only true of approximate costs.

With samples, these hold on each sample that stays:
- **Measuring has just your tree's side effects.** Every call comes after its guards have answered, and on no answers that they ruled out.
- **The costs come from real readings,** with none guessed. The new tree saves over a billionth of the cost, or else it runs just as yours does.

It's also proved that each sample is measured once, and is either kept or listed in `left_out`. Missing or impossible estimates, names that are listed twice, skipped guards, stray notes and an empty list of samples are refused, and those reasons are only given when they're true. `flatten` and `evaluate` keep to what a tree means.

The searches for a cheap order aren't proved. Their results are checked against your notes and your cost on every call, and an order that fails isn't used.

The proofs have some bounds:
- They're about calls that return, so they don't rule out a panic. Costs are floats, so a loss that's smaller than their rounding can't be seen.
- They take a guard to have one answer throughout an input. If a side effect changes it, the new tree only keeps to some earlier answer, and measuring only calls the guard first.
- What they say of your function's calls is about a record that's written beside the one line that makes them. The generic functions are proved for stand-in types, and for those in test/.

## What's only tested

Most of these are tested on random trees, against plain models:
- **The order is cheap.** Returning your own order would meet every proof. With estimates, it's compared with every order of small trees. With samples and no guards, no move of one sibling saves over a billionth.
- The formula for an expected cost gives the true mean over inputs, and `Counts` adds up its runs.
- Your samples and your function's readings are handed on whole, and so are the results of measuring and planning.
- The right samples are left out, the rules about side effects and guards hold on them too, and every failed extra call is listed.
- Extra calls go no further than they should, and a check that no sample measured stays behind its earlier siblings.
- With samples, just the bad costs and the real overflows are refused, and no call follows a refusal.
- A refusal names the right kind of fault in a check's numbers, your function's failures are passed on, and trees flatten and print as shown.
- Large trees are reordered without a panic, in a time that grows about as a group's size does.

## Limits and times

With estimates, you get the cheapest order of siblings that keeps your notes, unless a check is repeated, a group is empty or one of these limits applies:
- If more than 12 different unmarked checks are repeated, the costs are approximate and the plan's `is_exact` is false. The new order can then really cost more than yours.
- If more than 12 siblings are linked by guards, and one of them waits for two others, the order is a guess that's no dearer than yours. Up to 60 it's usually within a few percent of the best, and beyond that it can cost many times as much.
- A list of guards can give a far dearer plan than a plain guard would, since a check waits for every listed guard that came before it.
- `Counts.record` only keeps a total, so it hides a negative cost, such as one from a clock that was set back.

With samples, there are two more:
- The order may not be the cheapest, since siblings move one at a time, and only within each hundred of a long group.
- A deadline that passes while you measure can make good samples look bad, since your function then fails on all the rest, and any number of them may be left out.

The times below are rough, and leave out your function's own. **They count appearances,** so a check that's in 50 rules counts 50 times.

| Tree | Time |
|-|-|
| 100,000 appearances, with estimates | about 1 s, or a few if many are linked by guards |
| 10,000 appearances, with estimates and 12 checks repeated | 0.5 s, and 6 s for 100,000 |
| 100,000 appearances, with ten samples | 2 to 4 s |
| 100 appearances, with 10,000 samples | about 1 s and 200 MB |
| 1,000 rules of five over 100 checks, with 10,000 samples | 21 s and 650 MB |
| One guard that appears 10,000 times and is in 10,000 lists | 7 s, and under 1 s for 3,000 of each |
| A guard at each of 10,000 levels, with estimates | 30 s, and 0.2 s for 1,000 levels |

Deep guards are slower still with samples, where that last tree takes over three times as long.

Nesting uses the stack, so 10,000 levels work in a native program and 100,000 can panic. JavaScript and Wasm have a smaller stack, on which 1,000 levels worked and 3,000 didn't, and a long `a or b or …` that's nested in pairs has a level for each check.

NOTES.md has the finer rules.
