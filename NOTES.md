# Notes

## Open questions
- **What if the given tree already lets a check run without its guard?** That's `check and guard`, or `(a or guard) and check`, where `a` can pass and skip `guard`. SPEC.md says that a guard *always* runs first, and mending the tree could raise its cost, so such a tree is refused.
- **Should a tree be reordered when its costs are only approximate?** With more than 12 repeated checks it is, by costs that take each appearance as a fresh draw. So rules 2 and 6 below then hold only for those costs, and the filter can really get slower. The plan's `is_exact` is false, which lets a caller keep its own tree.

## Rules that must always hold
1. The new tree gives the same answer as mine, for every input.
2. Under my estimates, the new tree never costs more than mine. Where a plan says that its costs are exact, they're the true means over inputs.
3. A guard always runs before the check that it protects, and so does at least one from each of its lists of guards. If some answers from its guards kept a check from running, they still do, however checks repeat.
4. Nothing moves across a check with side effects, and such a check runs for exactly the inputs that it did before.
5. No check is lost, added or repeated.
6. The saving that I'm told of is the real difference between the two trees' expected costs.

## Other rules
- Siblings keep their order unless a new one saves more than a billionth of their cost, so ties and rounding move nothing. Where exact costs allow for a repeated check, the whole tree has to save a billionth of its cost too.
- A cost overflows if the cost from any one check onward does, even one that's never reached, for any answers from the repeated checks. If that only happens in the new order, the given order is kept.
- A branch with a side effect anywhere inside it stays in place, at every level.
- A guard inside a branch keeps its place in that branch, if a check outside relies on it. One that's only in lists of two or more can move, unless freeing all such guards would leave some note unmet.
- A note about a guard applies to every appearance of its check. If the guard is repeated, a check stays behind the nearest appearance that's a sibling of it or of a group around it, and behind any that lie between.
- A check also stays behind what could be ruling out an answer: the nearest `guard` and the nearest `not guard`, any branch with the guard in it that guards alone could make stop its group, and a branch that always stops it.
- A repeated check is *contested* if runs on their way to guarded checks may need it to pass at one place and to fail at another. A guarded check stays behind any branch with a contested check in it that guards and contested checks alone could make stop its group. That holds for an appearance that no input reaches too.
- Whether a guard runs first is judged by the tree's shape, as if each appearance of a check could give either answer. If a check is only safe because of how two others combine, note both as its guards, or list them if either will do.
- In the rules about answers and about staying behind, every check in a list of guards counts as a guard, even if another in the list has already run.
- A list of one guard is refused just as a plain guard is. An empty list is refused unless an empty group leaves no path to its check.
- The list of checks may describe checks that the tree doesn't use. Their costs, counts and guards aren't judged and change nothing, but no name may be described twice.
- An empty `all` passes and prints as `true`, and an empty `any` fails and prints as `false`. Checks that one makes unreachable are kept, and need no guard to run first.
