# checkorder

A Stet package that reorders a tree of and-or conditions so that cheap, decisive checks run first. You give it the tree, a cost and a pass rate for each check, and notes on guards and side effects. It returns the new tree and the expected saving.

Add it to your program with `stet add PATH/TO/checkorder local/checkorder`.

```stet
import local/checkorder { Check, Condition, Counts, reorder }

fn main() {
  filter: Condition = :all([
    :check("matches_regex"),
    :all([:check("has_sender"), :negated(:check("sender_is_trusted"))]),
  ])

  plan = reorder(filter, [
    Check.estimated("matches_regex", cost: 100.0, pass_rate: 0.5),
    Check.estimated("has_sender", cost: 4.0, pass_rate: 0.75),
    Check.recorded("sender_is_trusted", Counts { runs: 800, passes: 700, total_cost: 1600.0 })
      .guarded_by("has_sender"),
  ])

  Console.print("{plan.tree}")  // has_sender and not sender_is_trusted and matches_regex
  Console.print("{plan.cost_before} to {plan.cost_after}")  // 102.75 to 14.875
}
```

demo/main.stet runs a mail filter, counts what its checks do, reorders it and measures it again. Build it with `stet build demo/main.stet -o tmp/demo`.

## The interface

| Name | What it is |
|-|-|
| `Condition` | `:check(name)`, `:negated(tree)`, `:all(trees)` or `:any(trees)`. A group runs from left to right, and stops once its answer is known. |
| `tree.evaluate(name => …)` | Runs a tree with your own checks. `tree.names()` lists them, and `"{tree}"` prints it. |
| `Check.estimated(name, cost, pass_rate)` | A check's mean cost, in any one unit, and the share of its runs that pass. |
| `Check.recorded(name, counts)` | The same from `Counts`, which `counts.record(passed, cost)` adds to. |
| `check.guarded_by(name)` | Notes a check that has to run first. Call it once for each guard. |
| `check.with_side_effects()` | Notes that nothing may move across this check. |
| `reorder(tree, checks)` | Returns a `Plan`, with `tree`, `cost_before`, `cost_after` and `saving()`. |
| `expected_cost(tree, checks)` | The mean cost of one run of a tree, as it's written. |
| `flatten(tree)` | Merges nested groups and moves negations onto checks, without reordering. |

`reorder` and `expected_cost` fail with a `Problem` if a check is described twice or not at all, has an impossible cost or pass rate, or has counts with no runs, or if the total overflows a float. `reorder` also refuses a tree that already lets a check run without its guard, such as `(a or guard) and check`.

## How it orders

Siblings are sorted by cost divided by the chance of deciding their group, from the bottom of the tree up. A dull guard moves forward if the checks behind it are worth it. Costs assume that checks are independent, so the real saving differs if they aren't.

Where no check is repeated, the result is the cheapest order of siblings that keeps your notes, with one exception. If more than 12 siblings are linked by guards, and one of them waits for two others, the order is a good guess that's no dearer than yours.

A group of 100,000 checks takes under a second, unless thousands of guards protect one check, or many small tangles have to be searched. Nesting uses the stack: 10,000 levels work in a native program, and 100,000 can panic.

## What's proved

For every tree that `reorder` accepts, and every input:
- The new tree gives the same answer. The same checks with side effects run, in the same order. That holds even if each side effect changes what any later check says, provided that they're all marked.
- `flatten` changes neither the answer, nor which checks run, nor their order.

These are about the meaning of a tree that core/meaning.stet gives.

**Checked on every call:**
- A guard runs before each check that it protects. The code that checks this is proved to miss no case, and `reorder` would panic rather than return such a tree.
- The new tree's computed cost is no higher. If it isn't lower, you get your own order back.

**Only tested,** mostly on random trees against plain models that try every input and every order:
- The computed costs are right, and the order is the cheapest.
- Valid trees are accepted, and flattened trees are flat.
- No check is lost or added, and each stays on its own side of every side effect.
- A check that only ran when its guard passed (or failed) still does, unless that rested on two appearances of some other check agreeing.
- `evaluate` runs a tree as described.
