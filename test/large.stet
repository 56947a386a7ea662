// Reorders trees that are far wider and deeper than real filters, through the public interface.

import checkorder { Check, Condition, reorder }
import random

// The checks nearly always pass, so that the order matters all the way along a wide group.
fn some_checks(count: Size) -> List<Check> {
  var rng = random.new(1), checks = List<Check>()
  for at in 0..count {
    checks.push(Check.estimated("c{at}", 1.0 + 99.0 * rng.float(), 1.0 - rng.float() / F64(count)))
  }

  checks
}

fn one_group(checks: [Check]) -> Condition {
  :all(checks.map(check => Condition.check(check.name)))
}

// Nests to the left, as a parser would.
fn nested(checks: [Check], alternates: Bool) -> Condition {
  var tree: Condition = :check(checks[0].name)
  for at in 1..checks.size {
    var pair = List<Condition>()
    pair.push(tree)
    pair.push(:check(checks[at].name))
    tree = if alternates and at % 2 == 0 { :any(pair) } else { :all(pair) }
  }

  tree
}

fn expect_saving(shape: Str, tree: Condition, checks: [Check]) {
  start = Clock.monotonic()
  plan = reorder(tree, checks)

  // This leaves room for a slow machine, though not for time that grows with the size's square.
  if Clock.monotonic() - start > 20s { panic("it took too long") }
  if not (plan.saving() > 0.0) { panic("nothing was saved") }

  turns = first_turns(plan.tree.names())
  if turns.size != checks.size { panic("a check was lost") }
  for check in checks {
    if check.guards.any(guard => turns[guard] > turns[check.name]) { panic("a guard runs late") }
  }

  Console.print("{shape}: {plan.cost_before.to_fixed(0)} to {plan.cost_after.to_fixed(0)}")
}

fn first_turns(names: [Text]) -> Map<Text, Int> {
  var turns = Map<Text, Int>()
  for at, name in reverse names { turns[name] = at }
  turns
}

fn main() {
  var checks = some_checks(100_000), rng = random.new(2)
  expect_saving("wide", one_group(checks), checks)

  for at in 1..checks.size { checks[at].guards = ["c{rng.below(at)}", "c{rng.below(at)}"] }
  expect_saving("two guards each", one_group(checks), checks)

  // Each check would wait for every earlier appearance of its guard, if those weren't pruned.
  for at in 1..checks.size { checks[at].guards = ["c0"] }
  pairs = checks[1..].map(check => Condition.all([:check("c0"), :check(check.name)]))
  expect_saving("one guard, repeated in a group", :all(pairs), checks)
  expect_saving("one guard, repeated in each branch", :any(pairs), checks)

  checks = some_checks(100_000)
  last = Check { ..Check.estimated("last", 0.01, 0.01), guards: checks.map(check => check.name) }
  expect_saving("one check behind all others", one_group(checks + [last]), checks + [last])

  // Each check in the second half waits for each branch in the first.
  var parts: List<Condition> = [:check("c0")]
  for at in 1..checks.size {
    checks[at].guards = ["c0"]
    check: Condition = :check(checks[at].name)
    parts.push(if at < checks.size / 2 { :any([:negated(:check("c0")), check]) } else { check })
  }

  expect_saving("one guard, in many branches ahead of many checks", :all(parts), checks)

  checks = some_checks(100_000)
  names = checks.map(check => check.name)
  last_of_any = Check.estimated("last", 0.01, 0.01).guarded_by_any(names)
  any_one: Condition = :any(names.map(name => Condition.check(name)))
  expect_saving("one list of all others", :all([any_one, :check("last")]), checks + [last_of_any])

  // Each appearance of c0 meets every one of these lists.
  checks = some_checks(6_667)
  parts = []
  for at in 1..checks.size by 2 {
    checks[at + 1].guard_lists = [["c0", checks[at].name]]
    parts.push(:any([:check(checks[at].name), :check("c0")]))
    parts.push(:check(checks[at + 1].name))
  }

  expect_saving("one guard, repeated and in many lists", :all(parts), checks)

  checks = some_checks(10_000)
  expect_saving("deep", nested(checks, alternates: false), checks)
  expect_saving("deep and alternating", nested(checks, alternates: true), checks)

  // The first twelve checks are repeated throughout, so each order is costed 4,096 times.
  var repeating = List<Check>()
  for at, check in checks[..8_000] {
    repeating.push(check)
    if at % 4 == 0 { repeating.push(checks[at / 4 % 12]) }
  }

  expect_saving("twelve repeated", one_group(repeating), checks[..8_000])
  expect_saving("twelve repeated, deep", nested(repeating, alternates: true), checks[..8_000])

  for at in 11..checks.size by 12 { checks[at].guards = checks[at - 11..at].map(c => c.name) }
  expect_saving("tangles of twelve", one_group(checks), checks)
}
