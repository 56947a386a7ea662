import random
import ./condition { Condition }
import ./unmeasured { delay_unmeasured, gaps_in }

test "turns are only trusted if every part comes after those that it waits for" {
  ties = [Ties { on: [7] }, Ties { on: [7] }, Ties { awaits: [7] }]
  expect keeps_waits(each([0, 1, 2], [1, 0, 2]), ties)
  expect not keeps_waits(each([0, 2, 1], [2, 0, 1], [0, 1, 1]), ties)
}

test "a part doesn't wait for those that come later on its roster" {
  expect keeps_waits([1, 0], [Ties { awaits: [7] }, Ties { on: [7] }])
}

// The caller would quietly keep its own order otherwise, and lose the saving.
test "the chosen turns are trusted, however long the rosters are" (seed: u64) {
  var rng = random.new(seed), measures = List<Measure>(), ties = List<Ties>()
  for _ in 0..rng.below(150) {
    var own = Ties {}
    for roster in 0..3 {
      if rng.below(3) == 0 { own.on.push(roster) }
      if rng.below(8) == 0 { own.awaits.push(roster) }
    }

    fail_rate = 0.1 * rng.float()
    measures.push(Measure { cost: F64(rng.below(100)), pass_rate: 1.0 - fail_rate, fail_rate })
    ties.push(own)
  }

  turns = choose_turns(measures, ties)
  expect keeps_waits(turns, ties)

  parts = ties.map(_ => Condition.check(if rng.below(10) == 0 { "missed" } else { "seen" }))
  missed: List<Text> = ["missed"]
  gaps = gaps_in(:all(parts), Set.of(missed))
  expect keeps_waits(delay_unmeasured(turns, ties, gaps.inside), ties)
}

test "parts that await one long roster are still ordered among themselves" {
  dull = Measure { cost: 1.0, pass_rate: 1.0, fail_rate: 0.0 }
  size = each(2, 13, 100)
  measures = List.filled(size, dull)
    + [9.0, 5.0, 7.0].map(cost => Measure { cost, pass_rate: 0.5, fail_rate: 0.5 })
  ties = List.filled(size, Ties { on: [7] }) + List.filled(3, Ties { awaits: [7] })
  turns = choose_turns(measures, ties)
  expect turns[size + 1] < turns[size + 2] < turns[size]
}
