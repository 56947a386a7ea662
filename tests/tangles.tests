// Groups in which too many checks are linked by guards for every order to be tried.

import checkorder { Check, Condition, expected_cost, reorder }
import random

fn one_group(checks: [Check]) -> Condition {
  :all(checks.map(check => Condition.check(check.name)))
}

// Checks that link their guard to many siblings, and that are best left until last.
fn fields_of(guard: Str, count: Size) -> List<Check> {
  List.filled_by(count, at => Check.estimated("field{at}", 50.0, 0.9).guarded_by(guard))
}

test "a cheap, decisive guard runs before a slow one, however many checks they protect" {
  checks = [
    Check.estimated("parses", 1000.0, 0.99),
    Check.estimated("flagged", 2.0, 0.01),
    Check.estimated("both", 1.0, 0.5).guarded_by("parses").guarded_by("flagged"),
  ] + fields_of("parses", each(9, 10, 200))

  expect reorder(one_group(checks), checks).tree.names()[..3] == ["flagged", "parses", "both"]
}

test "a cheap check doesn't pull its slow guard ahead of a decisive check" {
  checks = [
    Check.estimated("slow", 100.0, 0.5),
    Check.estimated("parses", 3.0, 0.99),
    Check.estimated("both", 0.5, 0.5).guarded_by("slow").guarded_by("parses"),
    Check.estimated("rare", 2.0, 0.01).guarded_by("parses"),
  ] + fields_of("parses", each(8, 9, 56))

  expect reorder(one_group(checks), checks).tree.names()[..2] == ["parses", "rare"]
}

// Costs range from 1 to 1,000, and most checks seldom fail, so that the order matters throughout.
fn random_check(edit rng: random.Rng, name: Str) -> Check {
  cost = F64(1000).pow(rng.float())
  fail_rate = if rng.below(3) == 0 { rng.float() } else { F64(0.001).pow(rng.float()) }
  Check.estimated(name, cost, 1.0 - fail_rate)
}

test "the guards of one check are ordered as well as they would be alone" (seed: u64) {
  var rng = random.new(seed)
  guards = List.filled_by(2 + rng.below(100), at => random_check(edit rng, "c{at}"))
  last = Check { ..random_check(edit rng, "last"), guards: guards.map(guard => guard.name) }
  checks = guards + [last]

  alone = reorder(one_group(guards), guards).tree
  best = expected_cost(:all([alone, :check("last")]), checks)

  // A group may pass up a billionth of its cost.
  expect reorder(one_group(checks), checks).cost_after <= best * (1.0 + 2e-9)
}

// Returns the least that any allowed order costs, once the checks whose bits are in `done` have
// passed. `needed` has the bits of each check's guards.
fn least_cost(checks: [Check], needed: [Int], done: Int, edit known: Map<Int, F64>) -> F64 {
  if done == (1 << checks.size) - 1 { return 0.0 }
  if known.get(done) is some(cost) { return cost }

  var least = F64.infinity()
  for at, check in checks {
    if (done & (1 << at)) != 0 or (needed[at] & ~done) != 0 { continue }

    :estimate(given) = check.evidence else panic("expected an estimate")
    rest = least_cost(checks, needed, done | (1 << at), edit known)
    least = min(least, given.cost + given.pass_rate * rest)
  }

  known[done] = least
  least
}

// No such bound holds for every tangle, so the seeds are fixed.
test "in tangles too large to search, the order costs at most a quarter more than the best" {
  var rng = random.new(u64(each(0..300))), checks = List<Check>(), needed = List<Int>()
  size = 13 + rng.below(4)
  guard_count = if rng.below(2) == 0 { 4 } else { size }
  for at in 0..size {
    var check = random_check(edit rng, "c{at}"), bits = 0
    for _ in 0..min(at, 1 + rng.below(3)) {
      guard = rng.below(min(at, guard_count) + 1)
      if guard == at { continue }
      check.guards.push("c{guard}")
      bits |= 1 << guard
    }

    checks.push(check)
    needed.push(bits)
  }

  var known = Map<Int, F64>()
  best = least_cost(checks, needed, done: 0, edit known)
  expect reorder(one_group(checks), checks).cost_after <= best * 1.25
}
