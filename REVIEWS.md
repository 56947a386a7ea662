# Reviews

## 2027-01-07, at 97dbb71

### What was tried
All of it went through the public interface, from a separate project, against models written for this review.
- **Order.** 4,000 random trees of up to 8 checks, with guards and side effects, against every allowed order. 1,200 groups of 8 to 16 guarded siblings, with many ties, against the best order.
- **Guards.** 75,000 trees with repeats, lists, empty groups and a side effect that changes every answer, looking for a check that runs on new answers from its guards.
- **Samples.** 8,000 filters with bad samples, guards and side effects: the calls, both costs, what's left out, the plan of the rest alone, and single moves.
- **Odd input.** 12,000 trees with costs from 5e-324 to 1.7e308 and pass rates at or next to 0 and 1. Empty and odd names. A function that reads files and the clock, or fails in two ways, in a released program.
- **Time.** Sixteen shapes of tree and notes, the largest with 100,000 checks or 10,000 samples.

No wrong tree, cost or call was found. There's one bug, and it's about time.

### Bug: a group with many different notes takes minutes
**Input.** `reorder` on the flat tree `c0 and c1 and … and c99999`, with costs from 1 to 100 and pass rates just under 1. Each check after the first has `.guarded_by_any(["c0", "token{i}"])`, where `i` is its own number. No token is in the tree, which README.md allows, and no check is repeated.

**Right answer.** A plan in about a second, as README.md says of a group of 100,000 checks. Its exception is for a guard that's both repeated and in many lists, and `c0` appears once. With `.guarded_by("c0")`, or with one list that all of them share, a plan of the same cost takes under half a second.

**What it did.** It took 162 seconds. Time grows with the square of the size, and `reorder_by_samples` is slow too: 15 s for 30,000 checks and 10 samples, against 0.5 s with the plain guard.

Plain guards can do it as well, though README.md says that with those a group's time grows about as its size does. The last row is `(g1 or true) and … and (gN or true) and c1 and … and cN`, where `true` is `:all([])` and each `ci` is guarded by its `gi`.

| Checks | 10,000 | 30,000 | 100,000 |
|-|-|-|-|
| All guarded by `c0` | 0.03 s | 0.11 s | 0.36 s |
| A different list each | 1.4 s | 12 s | 162 s |
| `(g or true)`, with plain guards | 0.17 s | 1.5 s | 22 s |

### For the owner to decide
README.md or NOTES.md allows each of these, but each could hurt a user. Numbers in brackets are a cost and a pass rate.
1. **With samples, a misspelled note is dropped without a word.** In `ok and charge`, with `Check.named("chrage").with_side_effects()`, `charge` was called on a sample where `ok` said no, and the plan was `charge and ok`. `reorder` refuses the same slip, since `charge` is then undescribed.
2. **A failed extra call leaves out a sample that your filter handles, and the plan can then fail on it.** In `is_json and wanted`, with no note, `wanted` breaks on whatever isn't JSON. `reorder_by_good_samples` left out those samples, and planned `wanted and is_json`, from 11 to 6. They're listed in `left_out`, but look just like corrupt ones.
3. **Such a failure also drops a side effect.** In `(a or b) and log`, where `a` passes and `b` breaks, `log` wasn't called. This is the open question in NOTES.md.
4. **Past 12 repeated checks, a plan can report a saving and really cost more,** though SPEC.md says "never higher". `a and (a or slow)`, with a (10, 0.5) and slow (15, 0.9), stays as it is, at 15. Behind 12 free checks that always pass and appear twice each, it became `a and (slow or a)`, "from 18.75 to 18". It really goes from 15 to 18, and the only sign is `is_exact`.
5. **Past 60 linked siblings, the order can be far from the best,** with no sign in the plan. Take `a and b and c and d and e`, with a and b (1000, 0.99), c (10, 0.9), d (1, 0.01) guarded by a and b, and e (10, 0.01) guarded by b. It goes from 2,001 to 928. With 60 more checks that are free, always pass and are guarded by a, it only got to 1,802.
6. **A side effect can undo a guard.** `g and fx and (c or g)`, with `fx` marked and `c` guarded by `g`, is accepted, and became `g and fx and (g or c)`. If `fx` makes `g` fail, both trees still run `c`, and the new one does so right after `g` has said no.
7. **Very deep trees panic.** `and` and `or` nested by turns worked at 30,000 levels, and ran out of stack at 100,000.
