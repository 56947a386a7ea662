// Reorders trees that are far wider and deeper than real filters, through the public interface.

import checkorder { Check, Condition, reorder }
import random
import ./common { expect_saving, in_time, leaves, nested }

// The checks nearly always pass, so that the order matters all the way along a wide group.
fn some_checks(count: Size) -> List<Check> {
  var rng = random.new(1), checks = List<Check>()
  for at in 0..count {
    checks.push(Check.estimated("c{at}", 1.0 + 99.0 * rng.float(), 1.0 - rng.float() / F64(count)))
  }

  checks
}

fn names_of(checks: [Check]) -> List<Text> { checks.map(check => check.name) }

fn one_group(checks: [Check]) -> Condition { :all(leaves(names_of(checks))) }

fn try_shape(shape: Str, tree: Condition, checks: [Check]) {
  plan = in_time(shape, 20s, () => reorder(tree, checks))
  expect_saving(plan)

  turns = first_turns(plan.tree.names())
  if turns.size != checks.size { panic("a check was lost") }
  for check in checks {
    if check.guards.any(guard => turns[guard] > turns[check.name]) { panic("a guard runs late") }
  }
}

fn first_turns(names: [Text]) -> Map<Text, Int> {
  var turns = Map<Text, Int>()
  for at, name in reverse names { turns[name] = at }
  turns
}

fn try_no_guards() {
  checks = some_checks(100_000)
  try_shape("wide", one_group(checks), checks)
}

fn try_two_guards_each() {
  var checks = some_checks(100_000), rng = random.new(2)
  for at in 1..checks.size { checks[at].guards = ["c{rng.below(at)}", "c{rng.below(at)}"] }
  try_shape("two guards each", one_group(checks), checks)
}

fn all_guarded_by_first(count: Size) -> List<Check> {
  var checks = some_checks(count)
  for edit check in checks[1..] { check.guards = ["c0"] }
  checks
}

// Each check would wait for every earlier appearance of its guard, if those weren't pruned.
fn try_a_repeated_guard() {
  checks = all_guarded_by_first(100_000)
  pairs = checks[1..].map(check => Condition.all([:check("c0"), :check(check.name)]))
  try_shape("one guard, repeated in a group", :all(pairs), checks)
  try_shape("one guard, repeated in each branch", :any(pairs), checks)
}

// Each check in the second half waits for each branch in the first.
fn try_a_guard_in_many_branches() {
  checks = all_guarded_by_first(100_000)
  var parts: List<Condition> = [:check("c0")]
  for at in 1..checks.size {
    check: Condition = :check(checks[at].name)
    parts.push(if at < checks.size / 2 { :any([:negated(:check("c0")), check]) } else { check })
  }

  try_shape("one guard, in many branches ahead of many checks", :all(parts), checks)
}

fn try_a_check_behind_all_others() {
  guards = some_checks(100_000)
  checks = guards + [Check { ..Check.estimated("last", 0.01, 0.01), guards: names_of(guards) }]
  try_shape("one check behind all others", one_group(checks), checks)
}

fn try_a_list_of_all_others() {
  guards = some_checks(100_000)
  checks = guards + [Check.estimated("last", 0.01, 0.01).guarded_by_any(names_of(guards))]
  tree: Condition = :all([:any(leaves(names_of(guards))), :check("last")])
  try_shape("one list of all others", tree, checks)
}

// Each appearance of c0 meets every one of these lists.
fn try_a_repeated_guard_in_many_lists() {
  var checks = some_checks(6_667), parts = List<Condition>()
  for at in 1..checks.size by 2 {
    checks[at + 1].guard_lists = [["c0", checks[at].name]]
    parts.push(:any([:check(checks[at].name), :check("c0")]))
    parts.push(:check(checks[at + 1].name))
  }

  try_shape("one guard, repeated and in many lists", :all(parts), checks)
}

fn try_deep_trees() {
  checks = some_checks(10_000)
  try_shape("deep", nested(names_of(checks), alternates: false), checks)
  try_shape("deep and alternating", nested(names_of(checks), alternates: true), checks)
}

// The first twelve checks are repeated throughout, so each order is costed 4,096 times.
fn try_twelve_repeats() {
  checks = some_checks(10_000).first_items(8_000)
  var names = List<Text>()
  for at, check in checks {
    names.push(check.name)
    if at % 4 == 0 { names.push(checks[at / 4 % 12].name) }
  }

  try_shape("twelve repeated", :all(leaves(names)), checks)
  try_shape("twelve repeated, deep", nested(names, alternates: true), checks)
}

fn try_small_tangles() {
  var checks = some_checks(10_000)
  for at in 11..checks.size by 12 { checks[at].guards = names_of(checks[at - 11..at]) }
  try_shape("tangles of twelve", one_group(checks), checks)
}

fn main() {
  try_no_guards()
  try_two_guards_each()
  try_a_repeated_guard()
  try_a_guard_in_many_branches()
  try_a_check_behind_all_others()
  try_a_list_of_all_others()
  try_a_repeated_guard_in_many_lists()
  try_deep_trees()
  try_twelve_repeats()
  try_small_tangles()
}
