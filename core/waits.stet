// Works out which parts of one group have to wait for which, from what each says about guards.

// What a run can have found out by the time that it reaches a check: that a guard has run, that it
// gave some answer, or that the run can't have come this far at all.
pub type Clue = ran(Text) | answered(Text, Bool) | dead_end

// One part of a group. A check inside it may be counting on each of `needs` being found out before
// the part begins. If the group carries on past it, it's sure to have shown each of `shows`, and
// may have shown each of `may_show`.
pub data Sibling { needs: Set<Clue>, shows: List<Clue>, may_show: List<Clue> }

// For each part, the earlier ones that it stays behind, and the guards that a later part relies on
// it to run. `unmet` has the needs that are left to the groups around this one.
pub data Waits {
  after: List<List<Size>> = [],
  relied_on: Map<Size, Set<Text>> = Map(),
  unmet: Set<Clue> = Set(),
}

// The siblings so far that a part has to follow if it needs one clue. Once a sibling is sure to
// show the clue, what came before that no longer matters.
type Sightings { positions: List<Size> = [], is_shown: Bool = false }

pub fn waits_among(siblings: [Sibling]) -> Waits {
  var waits = Waits {}, sightings = Map<Clue, Sightings>()
  for position, sibling in siblings {
    var after = List<Size>()
    for clue in sibling.needs {
      if sightings.get(clue) is some(seen) {
        after.extend(seen.positions)
        if clue is :ran(guard) {
          for earlier in seen.positions { waits.relied_on.get_or_insert(earlier, Set()).add(guard) }
        }

        if seen.is_shown { continue }
      }

      waits.unmet.add(clue)
    }

    after.sort()
    after.dedup()
    waits.after.push(after)

    for clue in sibling.may_show {
      edit seen = sightings.get_or_insert(clue, Sightings {})

      // A part that needs the clue follows the earlier sightings, so it can stand for them.
      if sibling.needs.has(clue) { seen.positions.clear() }
      seen.positions.push(position)
    }

    for clue in sibling.shows {
      sightings[clue] = Sightings { positions: [position], is_shown: true }
    }
  }

  waits
}

// One part stays behind another, directly or by way of some that lie between them.
pub spec fn waits_for(after: [List<Size>], later: Int, earlier: Int) -> Bool {
  decreases later

  0 <= later < after.size and any next in after[later] {
    next < later and (next == earlier or waits_for(after, next, earlier))
  }
}
