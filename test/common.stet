// What the scripts in this folder share. It has no `main`, so it isn't a script itself.

import checkorder { Condition, Plan }

pub fn leaves(names: [Text]) -> List<Condition> { names.map(name => Condition.check(name)) }

// Nests to the left, as a parser would. The groups are `and`s, or take turns with `or`s.
pub fn nested(names: [Text], alternates: Bool) -> Condition {
  var tree: Condition = :check(names[0])
  for at in 1..names.size {
    var pair = List<Condition>()
    pair.push(tree)
    pair.push(:check(names[at]))
    tree = if alternates and at % 2 == 0 { :any(pair) } else { :all(pair) }
  }

  tree
}

// Returns what the work gave, and how long it took. None of the scripts expects a failure.
pub fn timed<T, E>(work: fn() -> T fails E) -> (T, Duration) {
  start = Clock.monotonic()
  outcome = work() catch _ { panic("there's no plan") }
  (outcome, Clock.monotonic() - start)
}

// A limit should leave room for a slow machine, though not for time that grows with the square of
// the size.
pub fn in_time<T, E>(shape: Str, limit: Duration, work: fn() -> T fails E) -> T {
  (outcome, time) = timed(work)
  Console.print("{shape}: {time.ms()} ms")
  if time > limit { panic("it took too long") }
  outcome
}

pub fn expect_saving(plan: Plan) {
  if not (plan.saving() > 0.0) { panic("nothing was saved") }
}
