// Keeps what no sample measured behind every sibling that came before it.
//
// A check with no reading looks free, since it adds nothing to an order's cost on the samples. But
// it could be as slow as anything on the inputs that its earlier siblings turn away. The same goes
// for a branch that's made of such checks, though not for one that has no checks at all.
//
// This rule is about cost and not safety, so it's no part of `Rules`, and measuring ignores it.
// Each search keeps to it by asking `gaps_in`. Sorting then mends its order with
// `delay_unmeasured`, and single moves take such a part to wait for all of its earlier siblings.

import ./condition { Condition }
import ./waits { Roster, Ties }

// What the samples missed of a branch. `inside` has the same for a group's parts.
pub type Gaps { has_measured: Bool, has_unmeasured: Bool, pub readonly inside: List<Gaps> = [] }

// `unmeasured` has the checks that got no reading on any sample that stayed.
pub fn gaps_in(tree: Condition, unmeasured: Set<Text>) -> Gaps {
  match tree {
    :check(name) => {
      has_unmeasured = unmeasured.has(name)
      Gaps { has_measured: not has_unmeasured, has_unmeasured }
    }
    :negated(inner) => gaps_in(inner, unmeasured)
    :all(parts) | :any(parts) => {
      inside = parts.map(part => gaps_in(part, unmeasured))
      Gaps {
        has_measured: inside.any(gaps => gaps.has_measured),
        has_unmeasured: inside.any(gaps => gaps.has_unmeasured),
        inside,
      }
    }
  }
}

pub fn Gaps.is_unmeasured(self) -> Bool { @has_unmeasured and not @has_measured }

// Delays each unmeasured part until the earlier ones have run, along with those that wait for it.
// The others keep their order. To have the scheduler do this would make the group one tangle.
pub fn delay_unmeasured(take turns: List<Int>, ties: [Ties], gaps: [Gaps]) -> List<Int> {
  if not gaps.any(own => own.is_unmeasured()) { return turns }

  var last_turns = Map<Roster, Int>(), latest = 0
  for at, own in ties {
    var turn = if gaps[at].is_unmeasured() { max(turns[at], latest) } else { turns[at] }
    for roster in own.awaits { turn = max(last_turns.get(roster) else turn, turn) }
    for roster in own.on {
      last_turns[roster] = max(last_turns.get(roster) else turn, turn)
    }

    latest = max(latest, turn)

    // Parts that now share a turn take it in their given order.
    turns[at] = turn * ties.size + at
  }

  turns
}
