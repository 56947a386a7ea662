// Works out which parts of one group have to wait for which, from what each says about guards.

part proofs/waits

// What a run can have found out by the time that it reaches a check: that a guard has run, that it
// gave some answer, or that the run can't have come this far at all.
pub type Clue = ran(Text) | answered(Text, Bool) | dead_end

// One part of a group. A check inside it may be counting on each of `needs` being found out before
// the part begins. If the group carries on past it, it's sure to have shown each of `shows`, and
// may have shown each of `may_show`.
pub data Sibling { needs: Set<Clue>, shows: List<Clue>, may_show: List<Clue> }

// For each part, the earlier ones that it stays behind, and the guards that a later part relies on
// it to run. `unmet` has the needs that are left to the groups around this one.
pub data Waits {
  after: List<List<Size>> = [],
  relied_on: Map<Size, Set<Text>> = Map(),
  unmet: Set<Clue> = Set(),
}

// The siblings so far that a part has to follow if it needs one clue. Once a sibling is sure to
// show the clue, what came before that no longer matters.
type Sightings { positions: List<Size> = [], is_shown: Bool = false }

pub fn waits_among(siblings: [Sibling]) -> Waits {
  claim serves_first(result, siblings, siblings.size)

  var waits = Waits {}, sightings = Map<Clue, Sightings>()
  for position, sibling in siblings {
    // The parts so far are served, and the sightings have all that a later one could need of them.
    invariant serves_first(waits, siblings, position)
      and remembers_first(sightings, waits, siblings, position)

    spec waits_before = waits
    spec sightings_before = sightings
    waits.add_part(sibling.needs, sightings)
    note_sightings(edit sightings, sibling, position)
    proof one_more(siblings, position, waits_before, waits, sightings_before, sightings)
  }

  waits
}

fn Waits.add_part(edit self, needs: Set<Clue>, sightings: Map<Clue, Sightings>) {
  claim is_one_longer(self, old self, needs, sightings)

  var after = List<Size>()
  for clue in needs {
    invariant has_grown(self, old self) and @after == old @after
    invariant every done in needs { _rest.has(done) or is_followed(done, after, self, sightings) }

    if sightings.get(clue) is some(seen) {
      after.extend(seen.positions)
      if clue is :ran(guard) { rely_on(edit @relied_on, seen.positions, guard) }
      if seen.is_shown { continue }
    }

    @unmet.add(clue)
  }

  after.sort()
  after.dedup()
  @after.push(after)
}

fn rely_on(edit relied_on: Map<Size, Set<Text>>, positions: [Size], guard: Str) {
  claim every position: Size, other: Text {
    relies_on(relied_on, position, other)
      == (relies_on(old relied_on, position, other) or (positions.has(position) and other == guard))
  }

  for at, earlier in positions {
    invariant every position: Size, other: Text {
      relies_on(relied_on, position, other)
        == (relies_on(old relied_on, position, other)
          or (positions[..at].has(position) and other == guard))
    }

    relied_on.get_or_insert(earlier, Set()).add(guard)
  }
}

fn note_sightings(edit sightings: Map<Clue, Sightings>, sibling: Sibling, position: Size) {
  claim every clue: Clue {
    is_noted(
      clue,
      sightings,
      old sightings,
      sibling.shows,
      sibling.may_show,
      sibling.needs,
      position,
    )
  }

  for at, clue in sibling.may_show {
    invariant every other: Clue {
      is_noted(other, sightings, old sightings, [], sibling.may_show[..at], sibling.needs, position)
    }

    edit seen = sightings.get_or_insert(clue, Sightings {})

    // A part that needs the clue follows the earlier sightings, so it can stand for them.
    if sibling.needs.has(clue) { seen.positions.clear() }
    seen.positions.push(position)
  }

  for at, clue in sibling.shows {
    invariant every other: Clue {
      is_noted(
        other,
        sightings,
        old sightings,
        sibling.shows[..at],
        sibling.may_show,
        sibling.needs,
        position,
      )
    }

    sightings[clue] = Sightings { positions: [position], is_shown: true }
  }
}

// Each need of the first `count` parts is met or passed on. A part stays behind the nearest one
// that's sure to show a clue that it needs, and behind any since then that may show it.
pub spec fn serves_first(waits: Waits, siblings: [Sibling], count: Int) -> Bool {
  0 <= count <= siblings.size and waits.after.size == count and every at in 0..count {
    every clue in siblings[at].needs {
      (waits.unmet.has(clue) or is_shown_before(clue, siblings, at)) and every earlier in 0..at {
        if is_in_sight(clue, siblings, earlier, at) {
          waits_for(waits.after, at, earlier) and is_relied_on(clue, waits, earlier)
        }
      }
    }
  }
}

pub spec fn is_shown_before(clue: Clue, siblings: [Sibling], count: Int) -> Bool {
  any at in 0..min(count, siblings.size) { siblings[at].shows.has(clue) }
}

// The part at `earlier` may show the clue, and none between it and `later` is sure to.
pub spec fn is_in_sight(clue: Clue, siblings: [Sibling], earlier: Int, later: Int) -> Bool {
  0 <= earlier < later <= siblings.size
    and (siblings[earlier].shows.has(clue) or siblings[earlier].may_show.has(clue))
    and every at in earlier + 1..later { not siblings[at].shows.has(clue) }
}

pub spec fn is_relied_on(clue: Clue, waits: Waits, position: Int) -> Bool {
  if clue is :ran(guard) { relies_on(waits.relied_on, position, guard) } else { true }
}

pub spec fn relies_on(relied_on: Map<Size, Set<Text>>, position: Int, guard: Str) -> Bool {
  Size.of(position) is some(at) and relied_on.get(at) is some(guards) and guards.has(guard)
}

// One part stays behind another, directly or by way of some that lie between them.
pub spec fn waits_for(after: [List<Size>], later: Int, earlier: Int) -> Bool {
  decreases later

  0 <= later < after.size and any next in after[later] {
    next < later and (next == earlier or waits_for(after, next, earlier))
  }
}
