# Notes

## Open questions
- **What if the given tree already lets a check run without its guard?** That's `p and g`, or `(a or g) and p`, where `a` can pass and skip `g`. SPEC.md says that a guard *always* runs first, and mending the tree could raise its cost, so such a tree is refused.
- **What does a check cost if it appears twice?** SPEC.md assumes that checks are independent, so each appearance is paid for, and counted as a fresh draw.

## Rules that must always hold
1. The new tree gives the same answer as mine, for every input.
2. Under my estimates, the new tree never costs more than mine.
3. A guard always runs before the check that it protects.
4. Nothing moves across a check with side effects, and such a check runs for exactly the inputs that it did before.
5. No check is lost, added or repeated.
6. The saving that I'm told of is the real difference between the two trees' expected costs.
