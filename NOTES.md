# Notes

## Open questions
None.

## Rules that must always hold
1. The new tree gives the same answer as mine for every input, sampled or not. No check is lost, added or repeated.
2. The new tree never costs more than mine, under my estimates or on the samples that stayed, and the saving that I'm told of is the real difference between their costs. Where a plan says that its costs are exact, they're the true means over inputs, or over those samples. Past 12 repeated checks, estimates still get a plan, by approximate costs, and it says so.
3. A guard always runs before the check that it protects, and so does at least one from each of its lists of guards. If some answers from its guards kept a check from running, they still do, however checks repeat. A tree that already skips a guard is refused.
4. Nothing moves across a check with side effects, and such a check runs for exactly the inputs that it did before.
5. Measuring on samples is as safe as running my filter, on every sample, left out or not: the same side effects happen, nothing crosses them, and no check is called without its guards or on answers that they ruled out. No extra call relies on a guard that failed to answer. A sample gets no call after my tree's own run on it has met a failure.
6. With samples, no answer or cost is guessed. The new tree runs each sample that stayed without a failure. A check that was measured on none of them, or a branch made of such checks, stays behind every sibling that came before it.
7. A sample is only left out if I ask for that, and then just when my own tree's run on it meets a failure. I'm told of each one, and of each extra call that failed on the others. The plan is the one that the remaining samples alone would give, so where my function never fails, asking changes neither the plan nor the calls.
8. With samples, a note on a name that isn't in the tree is refused before any call, unless every check in the tree is listed too.

## Other rules
### Trees and checks
- An empty `all` passes and prints as `true`, and an empty `any` fails and prints as `false`. Checks that one makes unreachable are kept, and need no guard to run first.
- A plan's tree is flat, with its negations on checks, even if its order is mine. A branch with a side effect anywhere inside it keeps its place, at every level.
- Each appearance that runs is paid for. With estimates, all appearances of a check agree, even across a side effect, but a marked check is a fresh draw each time. Past 12 repeated checks, every appearance is one, for `expected_cost` too.
- The list may describe checks that the tree doesn't use. Their numbers and guards aren't judged and change nothing, except as rule 8 says. No name may be listed twice, used or not.
- `expected_cost` refuses what `reorder` does, apart from a skipped guard. Counts with no runs are refused.

### Guards
- Whether a guard runs first is judged by the tree's shape, as if each appearance of a check could give either answer. If a check is only safe because of how two others combine, note both as its guards, or list them if either will do.
- A list of one is a plain guard, and is refused as `:unguarded`. Any other list that's skipped is `:unguarded_by_any`, and an empty one can never be met. A listed guard needn't be in the tree.
- In the rules about answers and about waiting, every check in a list counts as a guard, even if another in the list has already run.
- A guard inside a branch keeps its place in that branch, if a check outside relies on it. One that's only in lists of two or more can move, unless freeing all such guards would leave some note unmet.
- A note about a guard applies to every appearance of its check. If the guard is repeated, a check waits for the nearest appearance that's a sibling of it or of a group around it, and for any that lie between.
- A check also waits for what could be ruling out an answer: the nearest `guard` and the nearest `not guard`, any branch with the guard in it that guards alone could make stop its group, and a branch that always stops it.
- A repeated check is *contested* if runs on their way to guarded checks may need it to pass at one place and to fail at another. A guarded check waits for any branch with a contested check in it that guards and contested checks alone could make stop its group. That holds for an appearance that no input reaches too.

### With estimates or counts
- Siblings are sorted by cost divided by the chance of deciding their group, taking each appearance as a fresh draw. A dull guard moves forward if the checks behind it are worth it.
- Siblings keep their order unless a new one saves over a billionth of their cost, so ties and rounding move nothing. I get my own order back if the whole tree isn't cheaper, and where exact costs allow for a repeated check, it has to be cheaper by a billionth too.
- A cost overflows if the cost from any one check onward does, even one that's never reached, for any answers from the repeated checks. If that only happens in the new order, mine is kept.

### Calls on samples
- The samples are taken in order, and the calls on each go from left to right. An unmarked check is called once at most until a marked one runs, even if it failed. If my tree needs a failed answer before then, that failure leaves the sample out.
- A check gets an extra call wherever some order that keeps the rules above would run it on that sample without a failure, or would if no guard had to keep its place inside a branch. So extra calls keep to the rows of unmarked siblings that my tree reached.
- A branch in which an extra call failed still lets a guarded check get its extra call, if the branch's other parts settle its answer. It doesn't if it first comes to a part that has no answer and keeps its place for a guard's sake. So with `a and (g or h) and c`, where `a` says no and `g` breaks, `c` isn't called, even if either guard will do and `h` passes.
- `left_out` and `failed_calls` are in order, and count positions from 0. A sample is listed with the failure that my tree's run met.
- If my function can't fail, I name a type for its failures, as in `reorder_by_good_samples<Mail, Corrupt>(…)`.

### Plans and refusals from samples
- A check's estimate or counts are ignored, and aren't judged. The costs are exact however many checks repeat.
- Single moves start both from my order and from the one that the measured means suggest. With no notes, and no group of over 100, no move is left that would save over a billionth of the whole tree's cost, and none is made for less. If the order from the means wins, siblings whose order makes no difference on the samples may change places too.
- A check counts as measured if any of its appearances gave an answer on a sample that stayed. A branch that's partly measured, or has no checks in it, is free to move, so its unmeasured checks may then run on inputs that my tree turned away first.
- Before any call, an empty list of samples is refused first, then a name that's listed twice, then a skipped guard, and then the first note on a name that isn't in the tree. An empty list of guards counts as a note there.
- A cost that's negative or not finite is refused at once, even if it comes from an extra call, or from a sample that a later call would have had left out. A refusal doesn't say which samples had been left out before it.
- The total that mustn't overflow is what my own tree costs on all of the samples that stay, together, even if their mean would fit. It's refused after the sample on which it overflows. Any other order whose total overflows just isn't chosen.
