# checkorder

A Stet package that reorders a tree of and-or conditions so that cheap, decisive checks run first. You give it the tree, a cost and a pass rate for each check, or else some sample inputs to try it on, and notes on guards and side effects. It returns the new tree and the expected saving.

Add it to your program with `stet add PATH/TO/checkorder local/checkorder`.

```stet
import local/checkorder { Check, Condition, Counts, reorder }

fn main() {
  filter: Condition = :all([
    :check("matches_regex"),
    :all([:check("has_sender"), :negated(:check("sender_is_trusted"))]),
  ])

  plan = reorder(filter, [
    Check.estimated("matches_regex", cost: 100.0, pass_rate: 0.5),
    Check.estimated("has_sender", cost: 4.0, pass_rate: 0.75),
    Check.recorded("sender_is_trusted", Counts { runs: 800, passes: 700, total_cost: 1600.0 })
      .guarded_by("has_sender"),
  ])

  Console.print("{plan.tree}")  // has_sender and not sender_is_trusted and matches_regex
  Console.print("{plan.cost_before} to {plan.cost_after}")  // 102.75 to 14.875
}
```

demo/main.stet runs a mail filter, counts what its checks do, reorders it and measures it again. Build it with `stet build demo/main.stet -o tmp/demo`.

## Reordering from samples

Counts can mislead, since a check behind a short circuit may never run, and real checks go together. `reorder_by_samples` tries the checks itself. You give it inputs of your own type, and a function that runs one check on one of them. Only checks with notes need to be listed.

```stet
import local/checkorder { Check, Condition, Reading, reorder_by_samples }

data Mail { body: Text, file: Text? }

// A real filter would time its checks.
fn run_check(name: Str, mail: Mail) -> Reading {
  match name {
    "spam_words" => Reading { passed: mail.body.contains("prize"), cost: 50.0 }
    "has_file" => Reading { passed: mail.file is not none, cost: 2.0 }
    "bad_file" => {
      file = mail.file else panic("its guard was skipped")
      Reading { passed: file.ends_with(".exe"), cost: 1.0 }
    }
    else => panic("there's no such check")
  }
}

fn main() {
  filter: Condition = :all([:check("spam_words"), :check("has_file"), :check("bad_file")])
  notes = [Check.named("bad_file").guarded_by("has_file")]
  samples = [
    Mail { body: "a prize", file: none },
    Mail { body: "lunch?", file: none },
    Mail { body: "your prize", file: "prize.exe" },
    Mail { body: "the photo", file: "photo.jpg" },
  ]

  plan = reorder_by_samples(filter, notes, samples, run_check)
  Console.print("{plan.tree}")  // has_file and bad_file and spam_words
  Console.print("{plan.cost_before} to {plan.cost_after}")  // 51.25 to 15
}
```

**The saving is only known for the samples.** On other inputs the new tree gives the same answers and keeps your notes, but it may save less, or cost more. The plan's costs are the two trees' means over the samples, and are exact however many checks repeat. Each appearance that runs is paid for, at what that check cost on that sample.

**Your function really is called,** on each sample in turn:
- Checks that are marked as having side effects are called just as your tree would call them, so those side effects happen.
- Any other check is called once at most, until a marked one runs. So mark every check that has side effects.
- A check that your tree skips may get an extra call, if your tree reached its *stretch*: its row of neighboring siblings with no marked check in them.
- A guarded check is only called after its guards, and on no answers that they ruled out. So note every guard, or a check will be called on inputs that your tree kept from it.

**A note on a name that isn't in the tree is refused,** since it could be misspelled, and the real check would then go without it. For several filters to share one list, list every check that they use, with `Check.named(name)` for those that have no notes. Once all of a tree's checks are listed, notes on other names are ignored.

**The order** comes from moving one sibling at a time, starting both from your order and from the one that the measured means suggest. It may not be the cheapest. But with no notes, and no group of over 100 siblings, no single move would save over a billionth of the cost. A longer group is sorted by its means, or left as it is, and its siblings then move within each hundred. Unless the new order saves over a billionth, you get your own back, flattened. 100 checks with 10,000 samples take about a second and 200 MB, besides your function's own time. 100,000 checks with ten samples take about two seconds, even with long lists of guards.

**A check that no sample measured stays behind** every sibling that came before it, since it could be slow. So does a branch made of such checks. A partly measured branch may still move ahead, and its unmeasured checks can then run on inputs that your tree turned away first.

**It fails** with `:check_failed(failure)` if your function does, and otherwise with `:refused(problem)`. Before any call, it refuses `:no_samples`, a name that's `:described_twice`, a tree that skips a guard, and a note on a name that's `:not_in_tree`. After that it refuses a `:bad_cost`, which is negative or not finite, and `:cost_overflow` if your tree's total over the samples overflows. No call follows a refusal or a failure, even an extra call's.

### Leaving out bad samples

To carry on past samples that your function fails on, call `reorder_by_good_samples`, with the same arguments. If the `run_check` above failed with your own `Corrupt { reason }` on a mail that it couldn't read, you could write:

```stet
report = reorder_by_good_samples(filter, notes, samples, run_check)
Console.print("{report.plan.tree}")
for bad in report.left_out { Console.print("sample {bad.position}: {bad.failure.reason}") }
for call in report.failed_calls {
  Console.print("sample {call.position}, extra call of {call.check}: {call.failure.reason}")
}
```

- A sample is left out just when your own tree's run on it meets a failure, and then gets no more calls. Its side effects are those that your tree has up to that failure.
- If only extra calls fail, the sample stays, and its measuring goes on, side effects included. The failed check has no answer or cost there, and isn't called again until a marked one runs. If your tree needs it before then, that failure leaves the sample out.
- No order that needs a missing answer is chosen, even if one of those single moves would lead to it. So the new tree runs every sample that stayed without a failure. No extra call relies on a guard that failed to answer.
- The plan is the one that the remaining samples alone would give. What was measured on a bad sample counts for nothing, even toward an overflow.
- `left_out` is in order, and has each sample's position in your list, from 0, with the failure that your tree's run met.
- `failed_calls` has each extra call that failed on a sample that stayed, in order. Look at them, since they often mean that a check has a guard that you haven't noted, and the plan only keeps to notes on other inputs.
- If every sample is left out, it fails with `:check_failed` and the first failure.
- The refusals are the same. A `:bad_cost` isn't a bad sample, and is refused at once.

If your function can't fail at all, Stet asks you to name a type for its failures, as in `reorder_by_good_samples<Mail, Corrupt>(…)`.

## The interface

| Name | What it is |
|-|-|
| `Condition` | `:check(name)`, `:negated(tree)`, `:all(trees)` or `:any(trees)`. A group runs from left to right, and stops once its answer is known. |
| `tree.evaluate(name => …)` | Runs a tree with your own checks. `tree.names()` lists them, and `"{tree}"` prints it. |
| `Check.estimated(name, cost, pass_rate)` | A check's mean cost, in any one unit, and the share of its runs that pass. |
| `Check.recorded(name, counts)` | The same from `Counts`, which `counts.record(passed, cost)` adds to. |
| `Check.named(name)` | A check with no numbers, to put notes on for `reorder_by_samples`. |
| `check.guarded_by(name)` | Notes a check that has to run first. Call it once for each guard. |
| `check.guarded_by_any(names)` | Notes a list of checks, at least one of which has to run first. Call it once for each list. A listed check needn't be in the tree. |
| `check.with_side_effects()` | Notes that nothing may move across this check. |
| `reorder(tree, checks)` | Returns a `Plan`, with `tree`, `cost_before`, `cost_after`, `is_exact` and `saving()`. |
| `reorder_by_samples(tree, checks, samples, (name, sample) => …)` | Returns a `Plan` from samples. Your function returns a `Reading { passed, cost }`. It fails with a `SamplingError`. |
| `reorder_by_good_samples(tree, checks, samples, (name, sample) => …)` | The same, but leaves out the samples that your tree's run fails on. Returns a `Report`, with the `plan`, a `BadSample { position, failure }` for each in `left_out`, and a `FailedCall { position, check, failure }` for each in `failed_calls`. |
| `expected_cost(tree, checks)` | The mean cost of one run of a tree, as it's written. |
| `flatten(tree)` | Merges nested groups and moves negations onto checks, without reordering. |

`reorder` and `expected_cost` fail with a `Problem` if a check is described twice or not at all, has an impossible cost or pass rate, or has counts with no runs, or if the cost overflows a float. `reorder` also refuses a tree that already lets a check run without its guard, such as `(a or guard) and check`, as `:unguarded`. If a path skips a whole list of guards, that's `:unguarded_by_any`, which names them all. A list of one is a plain guard, and an empty list can never be met.

## How `reorder` costs

An expected cost is the mean over inputs. Different checks are taken to be independent, so the real saving differs if they aren't. All appearances of one check agree, even across a side effect, and each one that runs is paid for. A check that's marked as having side effects is a fresh draw each time.

That's exact if **at most 12** different unmarked checks are repeated. With more, every appearance is costed as a fresh draw, by `expected_cost` too, and the plan's `is_exact` is false. The new order can then really cost more than yours.

## How `reorder` orders

Siblings are sorted by cost divided by the chance of deciding their group, from the bottom of the tree up. A dull guard moves forward if the checks behind it are worth it. The sorting takes each appearance as a fresh draw, so with a repeated check the order may not be the cheapest. If the whole tree isn't cheaper for it, you get your own order back, flattened.

Where no check is repeated, no group is empty and there are no lists of guards, the result is the cheapest order of siblings that keeps your notes, with one exception. If more than 12 siblings are linked by guards, and one of them waits for two others, the order is a guess that's no dearer than yours. Up to 60 it's usually within a few percent of the best. Beyond that, a cheap check can pull a slow guard forward, and the order can cost many times the best.

A check stays behind each guard in its lists that came before it, though one would do. Those guards can change places, so `(g or h) and check` can become `(h or g) and check`. But if that order would skip any list, they all keep their places inside their branches.

A group of 100,000 checks takes about a second, even if each has a note of its own, or a few if it's made of small tangles that have to be searched. Each repeated check, up to the limit, doubles the work of costing: with 12, a tree of 10,000 checks takes about half a second, and one of 100,000 about six seconds. A guard that's both repeated and in many different lists takes time for each pair of those: 3,000 of each take under a second, and 10,000 of each take seven. Guards that are nested deeply take time for each level above them, so with a guard at every level, 1,000 levels take 0.2 seconds and 10,000 take half a minute. Nesting also uses the stack: 10,000 levels work in a native program, and 100,000 can panic.

## What's proved

For every tree and list of checks that `reorder`, `reorder_by_samples` or `reorder_by_good_samples` accepts, and every input:
- **The answer is the same.** The same checks with side effects run, in the same order. That holds even if each side effect changes what any later check says, provided that they're all marked.
- **No check is lost, added or repeated,** and each stays on its own side of every check that's marked as having side effects.
- **A guard runs before each check that it protects,** and so does at least one from each of the check's lists.
- **A check runs on no new answers from its guards.** If your tree only reaches a check after its guard has passed, so does the new one, however often either appears. The same goes for any combination of answers from its guards, counting every check in its lists.

For `reorder` and `expected_cost`:
- **The costs are the trees' own.** `cost_before` and `cost_after` are the expected costs of your tree and of the new one, and `saving()` is their difference. `expected_cost` gives that same cost for any tree.
- **The new tree costs no more than yours, if the plan `is_exact`.** That's true just when at most 12 different unmarked checks are repeated. With more, all of these costs are approximate, and it's only the approximate cost that's no higher.

For a plan from samples, on each sample that wasn't left out:
- **Measuring has your tree's side effects.** On each sample, the same marked checks are called in the same order, even if each changes what later checks say.
- **Every call comes after its guards have answered,** and after one from each of its lists has. A check isn't called on answers from its guards that your tree never runs it on, whatever a guard that failed would have said. This covers the extra calls that fail too.
- **The costs are the two trees' means over the readings that were kept,** with none guessed, so neither tree needs a reading that's missing. The new tree saves over a billionth, or else it runs just as yours does.

For `reorder_by_good_samples`, when it returns a plan:
- **You're told of every sample that's left out,** once each and in order. Each sample is measured once, and is listed just if its measuring failed. At least one sample remains.
- **A sample that's left out adds no readings.** Those that are kept are just the other samples'.

Also:
- `reorder` and `expected_cost` refuse a name that's described twice, and a check in the tree that's undescribed or has an impossible cost or pass rate. `reorder` also refuses a tree with a path that skips a guard, or a whole list of them. They only fail for one of those reasons, or because the cost overflows.
- Both ways of using samples refuse an empty list of them, a name that's listed twice, a path that skips a guard, and a note on a name that isn't in the tree, unless all of the tree's checks are listed. They only give those reasons when they're true, and name the first such note. That `:bad_cost` and `:cost_overflow` are never false alarms is only tested.
- `flatten` changes neither the answer, nor which checks run, nor their order.
- `evaluate` gives the answer, and makes the calls, that these proofs take a tree to mean (core/meaning.stet).

**Where the proofs stop:**
- They're about calls that return, so they don't rule out a panic, such as running out of stack.
- Whether a guard is skipped is judged as if each appearance of a repeated check could give either answer. So a tree is refused if its guard only runs first because they agree, as in `(a or guard) and not a and check`.
- The rules about guards' answers take each check to have one answer throughout an input. If a guard's answer changes during a run, what's proved of the new tree is that some earlier run of the guard gave the answer that's needed, and not that the latest did. Of measuring, it's just that the guard was called first.
- An expected cost is the formula `mean_cost` in core/cost.stet, worked out in floats. A gain or a loss that's smaller than its rounding can't be seen.
- If your function for `evaluate` changes anything, the proof is about a record of its calls, which `walk` in core/condition.stet writes beside the one line that makes them.
- The proofs about measuring are about such a record too, which `Probe.ask` in core/explore.stet writes. The functions that take samples are generic, so their proofs are checked for stand-in types and functions, and for those that the scripts in test/ pass them.
- With samples, the calls, the costs and the list of samples left out are proved of two steps, one that measures and one that plans. It's only tested that your samples and those steps' results are handed on whole (`measure_and_plan` in checkorder.stet), that the readings kept are your function's, and that a sample is left out just when your tree's own run on it meets a failure.

**Checked on every call,** which the proofs above rely on:
- The search for a cheap order isn't proved. Each group's new order is checked against the guards, and the group keeps your order if it would break one.
- An order in which listed guards were free to move is checked for a path that skips a note. If it has one, the tree is ordered again with them held in place.
- The new tree's cost is compared with yours. If it isn't lower, you get your own order back. With samples, it's run on the readings, and is dropped if it needs one that's missing.

**Only tested,** mostly on random trees against plain models:
- The order is the cheapest. That's tried against every order of up to five checks or seven siblings, and against every swap of neighbors in trees of up to 49 checks. The guess is tried against the best order of up to 16 linked siblings. Returning your own order every time would meet all of the proofs.
- The formula for the cost gives the mean over all inputs, with repeated checks and side effects too.
- `Counts.record` adds up its runs, a `Problem` names the right kind of fault in a check's numbers, and `evaluate` passes your function's failure on.
- With samples, extra calls keep to the stretches that your tree reached, no check is called twice between side effects, and the samples are taken in order. Bad costs and overflows are refused, your function's failure is passed on, and no call follows either, unless you asked for bad samples to be left out.
- A sample that's left out has your tree's side effects up to its failure, and its calls keep to the guards too. It gets no call after that, it's listed with that failure, and if every sample is bad you get the first. The plan equals that of the remaining samples alone. Where nothing fails, asking changes neither the plan nor the calls.
- Measuring goes on past a failed extra call, that check isn't called again before a side effect, and `failed_calls` has each one, in order.
- A check or a branch that no sample measured stays behind the siblings that came before it.
- With samples and no guards, no move of one sibling saves over a billionth. That's tried against every move in trees of up to 24 checks. The time for 100 checks and 10,000 samples is tried in 30 combinations of shape and data.
- Flattened trees are flat, and trees print as shown.
- Trees of 100,000 checks, or 10,000 levels, are reordered without a panic, and a group's time grows about as its size does, with estimates or samples. That's tried with plain guards, with a different list for each check, and with long lists.
- A list of one gets the same plan as a plain guard.
- Describing checks that the tree doesn't use changes nothing.
