# Reviews

## 2027-01-07, at 97dbb71

### What was tried
All of it went through the public interface, from a separate project, against models written for this review.
- **Order.** 4,000 random trees of up to 8 checks, with guards and side effects, against every allowed order. 1,200 groups of 8 to 16 guarded siblings, with many ties, against the best order.
- **Guards.** 75,000 trees with repeats, lists, empty groups and a side effect that changes every answer, looking for a check that runs on new answers from its guards.
- **Samples.** 8,000 filters with bad samples, guards and side effects: the calls, both costs, what's left out, the plan of the rest alone, and single moves.
- **Odd input.** 12,000 trees with costs from 5e-324 to 1.7e308 and pass rates at or next to 0 and 1. Empty and odd names. A function that reads files and the clock, or fails in two ways, in a released program.
- **Time.** Sixteen shapes of tree and notes, the largest with 100,000 checks or 10,000 samples.

No wrong tree, cost or call was found. There's one bug, and it's about time.

### Bug: a group with many different notes takes minutes
**Input.** `reorder` on the flat tree `c0 and c1 and … and c99999`, with costs from 1 to 100 and pass rates just under 1. Each check after the first has `.guarded_by_any(["c0", "token{i}"])`, where `i` is its own number. No token is in the tree, which README.md allows, and no check is repeated.

**Right answer.** A plan in about a second, as README.md says of a group of 100,000 checks. Its exception is for a guard that's both repeated and in many lists, and `c0` appears once. With `.guarded_by("c0")`, or with one list that all of them share, a plan of the same cost takes under half a second.

**What it did.** It took 162 seconds. Time grows with the square of the size, and `reorder_by_samples` is slow too: 15 s for 30,000 checks and 10 samples, against 0.5 s with the plain guard.

Plain guards can do it as well, though README.md says that with those a group's time grows about as its size does. The last row is `(g1 or true) and … and (gN or true) and c1 and … and cN`, where `true` is `:all([])` and each `ci` is guarded by its `gi`.

| Checks | 10,000 | 30,000 | 100,000 |
|-|-|-|-|
| All guarded by `c0` | 0.03 s | 0.11 s | 0.36 s |
| A different list each | 1.4 s | 12 s | 162 s |
| `(g or true)`, with plain guards | 0.17 s | 1.5 s | 22 s |

### For the owner to decide
README.md or NOTES.md allows each of these, but each could hurt a user. Numbers in brackets are a cost and a pass rate.
1. **With samples, a misspelled note is dropped without a word.** In `ok and charge`, with `Check.named("chrage").with_side_effects()`, `charge` was called on a sample where `ok` said no, and the plan was `charge and ok`. `reorder` refuses the same slip, since `charge` is then undescribed.
2. **A failed extra call leaves out a sample that your filter handles, and the plan can then fail on it.** In `is_json and wanted`, with no note, `wanted` breaks on whatever isn't JSON. `reorder_by_good_samples` left out those samples, and planned `wanted and is_json`, from 11 to 6. They're listed in `left_out`, but look just like corrupt ones.
3. **Such a failure also drops a side effect.** In `(a or b) and log`, where `a` passes and `b` breaks, `log` wasn't called. This is the open question in NOTES.md.
4. **Past 12 repeated checks, a plan can report a saving and really cost more,** though SPEC.md says "never higher". `a and (a or slow)`, with a (10, 0.5) and slow (15, 0.9), stays as it is, at 15. Behind 12 free checks that always pass and appear twice each, it became `a and (slow or a)`, "from 18.75 to 18". It really goes from 15 to 18, and the only sign is `is_exact`.
5. **Past 60 linked siblings, the order can be far from the best,** with no sign in the plan. Take `a and b and c and d and e`, with a and b (1000, 0.99), c (10, 0.9), d (1, 0.01) guarded by a and b, and e (10, 0.01) guarded by b. It goes from 2,001 to 928. With 60 more checks that are free, always pass and are guarded by a, it only got to 1,802.
6. **A side effect can undo a guard.** `g and fx and (c or g)`, with `fx` marked and `c` guarded by `g`, is accepted, and became `g and fx and (g or c)`. If `fx` makes `g` fail, both trees still run `c`, and the new one does so right after `g` has said no.
7. **Very deep trees panic.** `and` and `or` nested by turns worked at 30,000 levels, and ran out of stack at 100,000.

## 2027-01-07, a second review, at 6b6a892

### What was tried
It looked where the review above didn't, again through the public interface and against new models. The code is the same, so that review's bug still stands.
- **Measuring while answers change.** 88,000 filters in which each side effect redraws every answer, with repeats, lists, empty groups and guards that have side effects: the calls, both costs and the new tree. A guard's last answer can go stale as in item 6 above, for an extra call too, but no check ran on a current answer that its guards ruled out.
- **Plans from samples.** 3,000 guarded filters, a third with costs from 5e-324 to 1.7e308. About 1,700 were compared with every allowed order, and 200 groups of up to 250 checks with `reorder`'s plan.
- **Importing.** README.md's examples, the demo, and a release of the package and of an importer. Borrowed and `unique` samples, a `unique` failure, a function that calls this package itself, a deadline that passes while measuring, and 10,000 levels in a task and in an unoptimized build. JavaScript and Wasm builds.
- **Time, mostly with samples.** Over 30 more shapes, and 600 random mixes of shape and related answers.

No wrong tree, cost or call was found. There's one new bug, and it's about time.

### Bug: with samples, long lists of guards take time with the square of their length
**Input.** `reorder_by_samples` with 10 samples, on `(g0_0 or g0_1 or …) and c0 and (g1_0 or g1_1 or …) and c1 and …`, with 50 such pairs. Each `ci` is `.guarded_by_any` of all the checks in the branch before it, as with "one of these patterns has been tried". No check is repeated, and no guard is in two lists. Costs are from 1 to 100. Each `ci` passes 99% of the time, and about five of a branch's checks pass on a sample.

**Right answer.** A plan in a second or two. That's what the same tree and samples take if each `ci` is just `.guarded_by` its branch's first check, and `reorder` takes under a second with the lists themselves. README.md gives no warning that fits.

**What it did.** It took 33 seconds with 100,000 checks, and over three minutes with 200,000. `reorder_by_good_samples` is as slow. This isn't the bug above, which needs many lists and slows `reorder` too.

| Checks in each list | 500 | 1,000 | 2,000 | 4,000 |
|-|-|-|-|-|
| Samples, with the lists | 3.3 s | 11 s | 33 s | 188 s |
| Samples, with plain guards | 0.3 s | 0.7 s | 1.3 s | 2.3 s |
| `reorder`, with the lists | 0.1 s | 0.2 s | 0.5 s | 0.9 s |

### For the owner to decide
None of these is counted as a bug, but each could hurt a user. Numbers in brackets are a cost and a pass rate.
1. **"100 checks with 10,000 samples take about a second and 200 MB" only holds if few are repeated.** An `or` of 1,000 rules, each an `and` of five of the same 100 checks, took 23 s and 650 MB. With 5,000 rules it took 93 s and 2.8 GB, for the same million calls, though `evaluate` runs that tree on every sample in 0.4 s. Both grow in step with the appearances, which may be what README.md means by checks here.
2. **A check that was never measured can move ahead of ones that were.** Take `a and b and g and c and scan`, with `c` guarded by `g` and `scan` by `c`. On the one sample, `a` and `c` say no, `a` and `b` cost 5, and `g` and `c` cost 1. The plan was `g and c and scan and a and b`, from 5 to 2. `scan` was never called, and moving it saved nothing, but however slow it is, it now runs on inputs that `a` and `b` turned away. The plan doesn't say which checks went unmeasured.
3. **A list can give a far dearer plan than a stricter plain guard,** with no sign in the plan.
   - `g and h and c`, with g (1, 0.99), h (100, 0.99) and c (1, 0.01), goes from 101 to 3 if `c` is guarded by `g`. If either `g` or `h` will do, it stays at 101.
   - One list can hold back another. Take `(g or h) and c and (p or x) and d`, with g (100, 0.5), h (1, 0.99), p (5, 0.5), the rest (1, 0.5), and `c` guarded by either `g` or `h`. It goes from 105 to 6 if `d` is guarded by `p`, and only to 44 if `p` or an absent `token` will do.
4. **`Counts.record` hides a negative cost,** as from a clock that was set back. Ten passes at 100 and one failure at -999 gave `slow` a mean of 0.09, and `reorder` put it ahead of quick (5, 0.5). With samples, that reading is refused.
5. **A deadline makes good samples look bad.** Under `tasks.within`, with a function that reads a file, `reorder_by_good_samples` left out the last 96 of 100 samples as "stopped", and planned from the first four. They're listed, and `within` says that it was cut short, but there's no limit on how many may go.
6. **In JavaScript or Wasm, a long plain `a or b or …` can panic** if it's nested in pairs, as a parser would build it. 1,000 checks worked, and 3,000 ran out of stack. README.md only gives the native limit.
7. **A guard at each of 10,000 levels takes over three times as long with samples:** 72 s with 10 of them, against 21 s for `reorder`. README.md only gives the time for `reorder`.
