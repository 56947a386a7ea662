// The terms and lemmas that the proofs in waits.stet use.

part of waits

spec fn is_shown(clue: Clue, sightings: Map<Clue, Sightings>) -> Bool {
  sightings.get(clue) is some(seen) and seen.is_shown
}

spec fn is_enrolled(position: Size, roster: Roster, clue: Clue, waits: Waits) -> Bool {
  position < waits.ties.size
    and waits.ties[position].on.has(roster)
    and is_relied_on(clue, waits, position)
}

// The part is on the clue's roster, or will be once the clue is needed.
spec fn is_listed(
  position: Size,
  clue: Clue,
  sightings: Map<Clue, Sightings>,
  waits: Waits,
) -> Bool {
  sightings.get(clue) is some(seen)
    and (seen.pending.has(position) or is_enrolled(position, seen.roster, clue, waits))
}

// Each of the first `count` parts that's still in sight is listed.
spec fn remembers_first(
  sightings: Map<Clue, Sightings>,
  waits: Waits,
  siblings: [Sibling],
  count: Int,
) -> Bool {
  opaque
  (every clue: Clue {
    if is_shown(clue, sightings) { is_shown_before(clue, siblings, count) }
  })
    and every clue: Clue, earlier: Size {
      if is_in_sight(clue, siblings, earlier, count) { is_listed(earlier, clue, sightings, waits) }
    }
}

spec fn has_grown(waits: Waits, before: Waits) -> Bool {
  before.ties.size <= waits.ties.size
    and (every at, ties in before.ties {
      waits.ties[at].awaits == ties.awaits
        and every roster in ties.on { waits.ties[at].on.has(roster) }
    })
    and (every clue: Clue {
      if before.unmet.has(clue) { waits.unmet.has(clue) }
    })
    and every position: Size, guard: Text {
      if relies_on(before.relied_on, position, guard) {
        relies_on(waits.relied_on, position, guard)
      }
    }
}

spec fn forgets_nothing(
  sightings: Map<Clue, Sightings>,
  waits: Waits,
  before: Map<Clue, Sightings>,
  waits_before: Waits,
) -> Bool {
  (every clue: Clue { is_shown(clue, sightings) == is_shown(clue, before) })
    and every clue: Clue, position: Size {
      if is_listed(position, clue, before, waits_before) {
        is_listed(position, clue, sightings, waits)
      }
    }
}

// Awaiting these rosters keeps a part behind all that were listed for the clue.
spec fn is_followed(
  clue: Clue,
  awaits: [Roster],
  waits: Waits,
  before: Map<Clue, Sightings>,
  waits_before: Waits,
) -> Bool {
  (waits.unmet.has(clue) or is_shown(clue, before)) and every position: Size {
    if is_listed(position, clue, before, waits_before) {
      any roster in awaits { is_enrolled(position, roster, clue, waits) }
    }
  }
}

spec fn is_noted(
  clue: Clue,
  sightings: Map<Clue, Sightings>,
  before: Map<Clue, Sightings>,
  shows: [Clue],
  may_show: [Clue],
  position: Size,
) -> Bool {
  seen = sightings.get(clue)
    else return not before.has(clue) and not shows.has(clue) and not may_show.has(clue)
  seen.is_shown == (is_shown(clue, before) or shows.has(clue))
    and (seen.pending.has(position) or not (shows.has(clue) or may_show.has(clue)))
    and if before.get(clue) is some(was) and not shows.has(clue) {
      seen.roster == was.roster and every at in was.pending { seen.pending.has(at) }
    } else {
      true
    }
}

proof fn serves_one_more(
  siblings: [Sibling],
  count: Size,
  waits_before: Waits,
  waits: Waits,
  before: Map<Clue, Sightings>,
  sightings: Map<Clue, Sightings>,
) {
  require count < siblings.size, waits.ties.size == count + 1
  require serves_first(waits_before, siblings, count),
    remembers_first(before, waits_before, siblings, count)
  require has_grown(waits, waits_before), forgets_nothing(sightings, waits, before, waits_before)
  require every clue in siblings[count].needs {
    is_followed(clue, waits.ties[count].awaits, waits, before, waits_before)
  }

  claim serves_first(waits, siblings, count + 1)
  claim remembers_first(sightings, waits, siblings, count)

  prove every later in 0..count, earlier in 0..count {
    if waits_for(waits_before.ties, later, earlier) { waits_for(waits.ties, later, earlier) }
  }
}

proof fn remembers_one_more(
  siblings: [Sibling],
  count: Size,
  waits: Waits,
  before: Map<Clue, Sightings>,
  sightings: Map<Clue, Sightings>,
) {
  require count < siblings.size, remembers_first(before, waits, siblings, count)
  require every clue: Clue {
    is_noted(clue, sightings, before, siblings[count].shows, siblings[count].may_show, count)
  }

  claim remembers_first(sightings, waits, siblings, count + 1)
}
