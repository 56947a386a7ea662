# Notes

## Open questions
None.

## Rules that must always hold
1. The new tree gives the same answer as mine for every input, sampled or not. No check is lost, added or repeated.
2. The new tree never costs more than mine, under my estimates or on the samples that stayed, and the saving that I'm told of is the real difference between their costs. Where a plan says that its costs are exact, they're the true means over inputs, or over those samples. Past 12 repeated checks, estimates still get a plan, by approximate costs, and it says so.
3. A guard always runs before the check that it protects, and so does at least one from each of its lists of guards. If some answers from its guards kept a check from running, they still do, however checks repeat. A tree that already skips a guard is refused.
4. Nothing moves across a check with side effects, and such a check runs for exactly the inputs that it did before.
5. Measuring on samples is as safe as running my filter, on every sample, left out or not: the same side effects happen, nothing crosses them, and no check is called without its guards or on answers that they ruled out. No extra call relies on a guard that failed to answer. A sample gets no call after my tree's own run on it has met a failure.
6. With samples, no answer or cost is guessed. The new tree runs each sample that stayed without a failure. A check that was measured on none of them, or a branch made of such checks, stays behind every sibling that came before it.
7. A sample is only left out if I ask for that, and then just when my own tree's run on it meets a failure. I'm told of each one, and of each extra call that failed on the others. The plan is the one that the remaining samples alone would give, so where my function never fails, asking changes neither the plan nor the calls.
8. With samples, a note on a name that isn't in the tree is refused before any call, unless every check in the tree is listed too.

## Other rules
- With estimates or counts, siblings keep their order unless a new one saves more than a billionth of their cost, so ties and rounding move nothing. Where exact costs allow for a repeated check, the whole tree has to save a billionth of its cost too.
- With estimates or counts, a cost overflows if the cost from any one check onward does, even one that's never reached, for any answers from the repeated checks. If that only happens in the new order, the given order is kept.
- A branch with a side effect anywhere inside it stays in place, at every level.
- A guard inside a branch keeps its place in that branch, if a check outside relies on it. One that's only in lists of two or more can move, unless freeing all such guards would leave some note unmet.
- A note about a guard applies to every appearance of its check. If the guard is repeated, a check stays behind the nearest appearance that's a sibling of it or of a group around it, and behind any that lie between.
- A check also stays behind what could be ruling out an answer: the nearest `guard` and the nearest `not guard`, any branch with the guard in it that guards alone could make stop its group, and a branch that always stops it.
- A repeated check is *contested* if runs on their way to guarded checks may need it to pass at one place and to fail at another. A guarded check stays behind any branch with a contested check in it that guards and contested checks alone could make stop its group. That holds for an appearance that no input reaches too.
- Whether a guard runs first is judged by the tree's shape, as if each appearance of a check could give either answer. If a check is only safe because of how two others combine, note both as its guards, or list them if either will do.
- In the rules about answers and about staying behind, every check in a list of guards counts as a guard, even if another in the list has already run.
- A list of one guard is refused just as a plain guard is. An empty list is refused unless an empty group leaves no path to its check.
- The list of checks may describe checks that the tree doesn't use. Their costs, counts and guards aren't judged and change nothing, but no name may be described twice, and with samples see rule 8.
- An empty `all` passes and prints as `true`, and an empty `any` fails and prints as `false`. Checks that one makes unreachable are kept, and need no guard to run first.

## Other rules for samples
- A check gets an extra call wherever some order that keeps the rules above would run it on that sample without a failure, or would if no guard had to keep its place inside a branch. The calls on a sample go from left to right.
- A branch in which an extra call failed still lets a guarded check get its extra call, if the branch's other parts settle its answer. It doesn't if it first comes to a part that has no answer and keeps its place for a guard's sake. So with `a and (g or h) and c`, where `a` says no and `g` breaks, `c` isn't called, even if either guard will do and `h` passes.
- A check counts as measured if any of its appearances gave an answer on a kept sample. A branch with no checks in it is free to move.
- A check's estimate or counts are ignored, and aren't judged. A name that's listed twice is refused even if the tree doesn't use it.
- An empty list of samples is refused first, then a name that's listed twice, then a skipped guard, and then a note on a name that isn't in the tree. An empty list of guards counts as a note there.
- A bad cost is refused even if it comes from an extra call, or from a sample that a later call would have had left out.
- A refusal doesn't say which samples had been left out before it.
- The total that mustn't overflow is what my own tree costs on all of the samples that aren't left out, together, even if their mean would fit. It's refused after the sample on which it overflows. Any other order whose total overflows just isn't chosen.
- A sibling is only moved by itself if that saves over a billionth of the whole tree's cost. But if the order that the measured means suggest wins, siblings whose order makes no difference on the samples may change places too.
