// Works out which parts of one group have to wait for which, from what each says about guards.

part proofs/waits

// What a run can have found out by the time that it reaches a check: that a guard has run, that it
// gave some answer, or that the run can't have come this far at all.
pub type Clue = ran(Text) | answered(Text, Bool) | dead_end

// One part of a group. A check inside it may be counting on each of `needs` being found out before
// the part begins. If the group carries on past it, it's sure to have shown each of `shows`, and
// may have shown each of `may_show`.
pub data Sibling { needs: Set<Clue>, shows: List<Clue>, may_show: List<Clue> }

// Numbers a set of siblings that may show one clue. Many parts can wait for the same many siblings,
// so they share a roster, where a list for each would grow with the square of the group's size.
pub type Roster = Int

// The rosters that a part is on. It waits for each earlier sibling on those that it `awaits`.
pub data Ties { on: List<Roster> = [], awaits: List<Roster> = [] }

// For each part, its ties and the guards that a later part relies on it to run. `unmet` has the
// needs that are left to the groups around this one.
pub data Waits {
  ties: List<Ties> = [],
  relied_on: Map<Size, Set<Text>> = Map(),
  unmet: Set<Clue> = Set(),
}

// The siblings so far that a part has to follow if it needs one clue. Most clues are never needed,
// so a sibling is `pending` until its clue is, and only then put on the roster. Once a sibling is
// sure to show the clue, what came before that no longer matters, and a new roster begins.
type Sightings { roster: Roster, pending: List<Size> = [], is_shown: Bool = false }

pub fn waits_among(siblings: [Sibling]) -> Waits {
  claim serves_first(result, siblings, siblings.size)

  var waits = Waits {}, sightings = Map<Clue, Sightings>(), roster_count = 0
  for position, sibling in siblings {
    // The parts so far are served, and the sightings have all that a later one could need of them.
    invariant serves_first(waits, siblings, position)
      and remembers_first(sightings, waits, siblings, position)

    spec waits_before = waits
    spec sightings_before = sightings
    waits.add_part(sibling.needs, edit sightings)
    proof serves_one_more(siblings, position, waits_before, waits, sightings_before, sightings)
    spec sightings_between = sightings
    note_sightings(edit sightings, edit roster_count, sibling, position)
    proof remembers_one_more(siblings, position, waits, sightings_between, sightings)
  }

  waits
}

fn Waits.add_part(edit self, needs: Set<Clue>, edit sightings: Map<Clue, Sightings>) {
  claim @ties.size == (old @ties).size + 1 and has_grown(self, old self)
  claim forgets_nothing(sightings, self, old sightings, old self)
  claim every clue in needs {
    is_followed(clue, @ties[(old @ties).size].awaits, self, old sightings, old self)
  }

  var awaits = List<Roster>()
  for clue in needs {
    invariant @ties.size == (old @ties).size and has_grown(self, old self)
    invariant forgets_nothing(sightings, self, old sightings, old self)
    invariant every done in needs {
      _rest.has(done) or is_followed(done, awaits, self, old sightings, old self)
    }

    if edit sightings.get(clue) is some(seen) {
      @enroll(replace(edit seen.pending, []), seen.roster, clue)
      awaits.push(seen.roster)
      if seen.is_shown { continue }
    }

    @unmet.add(clue)
  }

  @ties.push(Ties { awaits })
}

fn Waits.enroll(edit self, positions: [Size], roster: Roster, clue: Clue) {
  claim @ties.size == (old @ties).size and has_grown(self, old self)
  claim every position in positions { is_enrolled(position, roster, clue, self) }

  for at, position in positions {
    invariant @ties.size == (old @ties).size and has_grown(self, old self)
    invariant every done in positions[..at] { is_enrolled(done, roster, clue, self) }

    @ties[position].on.push(roster)
    if clue is :ran(guard) { @relied_on.get_or_insert(position, Set()).add(guard) }
  }
}

fn note_sightings(
  edit sightings: Map<Clue, Sightings>,
  edit roster_count: Int,
  sibling: Sibling,
  position: Size,
) {
  claim every clue: Clue {
    is_noted(clue, sightings, old sightings, sibling.shows, sibling.may_show, position)
  }

  for at, clue in sibling.may_show {
    invariant every other: Clue {
      is_noted(other, sightings, old sightings, [], sibling.may_show[..at], position)
    }

    roster_count += 1
    sightings.get_or_insert(clue, Sightings { roster: roster_count }).pending.push(position)
  }

  for at, clue in sibling.shows {
    invariant every other: Clue {
      is_noted(other, sightings, old sightings, sibling.shows[..at], sibling.may_show, position)
    }

    roster_count += 1
    sightings[clue] = Sightings { roster: roster_count, pending: [position], is_shown: true }
  }
}

// Each need of the first `count` parts is met or passed on. A part waits for the nearest one
// that's sure to show a clue that it needs, and for any since then that may show it.
pub spec fn serves_first(waits: Waits, siblings: [Sibling], count: Int) -> Bool {
  0 <= count <= siblings.size and waits.ties.size == count and every at in 0..count {
    every clue in siblings[at].needs {
      (waits.unmet.has(clue) or is_shown_before(clue, siblings, at)) and every earlier in 0..at {
        if is_in_sight(clue, siblings, earlier, at) {
          waits_for(waits.ties, at, earlier) and is_relied_on(clue, waits, earlier)
        }
      }
    }
  }
}

pub spec fn is_shown_before(clue: Clue, siblings: [Sibling], count: Int) -> Bool {
  any at in 0..min(count, siblings.size) { siblings[at].shows.has(clue) }
}

// The part at `earlier` may show the clue, and none between it and `later` is sure to.
pub spec fn is_in_sight(clue: Clue, siblings: [Sibling], earlier: Int, later: Int) -> Bool {
  0 <= earlier < later <= siblings.size
    and (siblings[earlier].shows.has(clue) or siblings[earlier].may_show.has(clue))
    and every at in earlier + 1..later { not siblings[at].shows.has(clue) }
}

pub spec fn is_relied_on(clue: Clue, waits: Waits, position: Int) -> Bool {
  if clue is :ran(guard) { relies_on(waits.relied_on, position, guard) } else { true }
}

pub spec fn relies_on(relied_on: Map<Size, Set<Text>>, position: Int, guard: Str) -> Bool {
  Size.of(position) is some(at) and relied_on.get(at) is some(guards) and guards.has(guard)
}

// The later part has to run after the earlier one.
pub spec fn waits_for(ties: [Ties], later: Int, earlier: Int) -> Bool {
  0 <= earlier < later < ties.size
    and any roster in ties[later].awaits { ties[earlier].on.has(roster) }
}
