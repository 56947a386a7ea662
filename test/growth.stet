// Checks that a group's time grows about as its size does, however its guards are arranged. Each
// group is made of two kinds of part, which come in two halves or take turns.

import checkorder { Check, Condition, reorder }
import random

// The hub is the group's first check. A part's `previous` is the last that's a plain check.
type Kind =
  | unguarded
  | behind_hub
  | behind_previous
  | behind_previous_and_distant
  | branch_with_hub
  | branch_of_guards

data Sample { parts: List<Condition>, checks: List<Check> }

fn sample_of(size: Size, first: Kind, second: Kind, take_turns: Bool) -> Sample {
  var rng = random.new(1), plain: List<Text> = ["hub"]
  var sample = Sample { parts: [:check("hub")], checks: [Check.estimated("hub", 1.0, 1.0)] }
  for at in 0..size {
    name = "c{at}"
    var check = Check.estimated(name, 1.0 + 99.0 * rng.float(), 1.0 - rng.float() / F64(size))
    var part: Condition = :check(name)
    is_first = if take_turns { at % 2 == 0 } else { at < size / 2 }
    previous = plain[plain.size - 1]
    match if is_first { first } else { second } {
      :unguarded => {}
      :behind_hub => check.guards = ["hub"]
      :behind_previous => check.guards = [previous]
      :behind_previous_and_distant => check.guards = [previous, plain[rng.below(plain.size)]]
      :branch_with_hub => part = :any([:negated(:check("hub")), :check(name)])
      :branch_of_guards => part = :any([:negated(:check("hub")), :check(previous), :check(name)])
    }

    if part is :check(_) { plain.push(name) }
    sample.parts.push(part)
    sample.checks.push(check)
  }

  // The last check is worth pulling forward, with all that it waits for.
  sample.parts.push(:check("last"))
  sample.checks.push(Check.estimated("last", 0.01, 0.01).guarded_by(plain[plain.size - 1]))
  sample
}

fn time_of(sample: Sample) -> Duration {
  tree: Condition = :all(sample.parts)
  start = Clock.monotonic()
  _ = reorder(tree, sample.checks)
  Clock.monotonic() - start
}

// Sixteen times the size would take 256 times as long, if time grew with its square. A busy machine
// can spoil a measurement, so there are a few tries.
fn grows_gently(first: Kind, second: Kind, take_turns: Bool) -> Bool {
  small = sample_of(500, first, second, take_turns)
  large = sample_of(8_000, first, second, take_turns)
  for _ in 0..5 {
    if time_of(large) < time_of(small) * 64 { return true }
  }

  false
}

fn main() -> u8 {
  var exit_code: u8 = 0
  for first in Kind.all {
    for second in Kind.all {
      for take_turns in [false, true] {
        if grows_gently(first, second, take_turns) { continue }

        joiner = if take_turns { "by turns with" } else { "and then" }
        Console.print("time grows too fast for {first.name} {joiner} {second.name}")
        exit_code = 1
      }
    }
  }

  exit_code
}
