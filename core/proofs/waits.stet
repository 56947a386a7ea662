// The terms and lemmas that the proofs in waits.stet use.

part of waits

spec fn positions_for(clue: Clue, sightings: Map<Clue, Sightings>) -> [Size] {
  if sightings.get(clue) is some(seen) { seen.positions } else { [] }
}

spec fn is_shown(clue: Clue, sightings: Map<Clue, Sightings>) -> Bool {
  sightings.get(clue) is some(seen) and seen.is_shown
}

// Each of the first `count` parts that's still in sight is listed, or else one that follows it is.
spec fn remembers_first(
  sightings: Map<Clue, Sightings>,
  waits: Waits,
  siblings: [Sibling],
  count: Int,
) -> Bool {
  opaque
  every clue: Clue { remembers(clue, sightings, waits, siblings, count) }
}

spec fn remembers(
  clue: Clue,
  sightings: Map<Clue, Sightings>,
  waits: Waits,
  siblings: [Sibling],
  count: Int,
) -> Bool {
  listed = positions_for(clue, sightings)
  (every at in listed { at < count })
    and (not is_shown(clue, sightings) or is_shown_before(clue, siblings, count))
    and every earlier in 0..count {
      if is_in_sight(clue, siblings, earlier, count) {
        any at in listed {
          at == earlier
            or (waits_for(waits.after, at, earlier) and is_relied_on(clue, waits, earlier))
        }
      }
    }
}

spec fn has_grown(waits: Waits, before: Waits) -> Bool {
  (every clue: Clue {
    if before.unmet.has(clue) { waits.unmet.has(clue) }
  })
    and every position: Size, guard: Text {
      if relies_on(before.relied_on, position, guard) {
        relies_on(waits.relied_on, position, guard)
      }
    }
}

spec fn is_followed(
  clue: Clue,
  after: [Size],
  waits: Waits,
  sightings: Map<Clue, Sightings>,
) -> Bool {
  (waits.unmet.has(clue) or is_shown(clue, sightings))
    and every at in positions_for(clue, sightings) {
      after.has(at) and is_relied_on(clue, waits, at)
    }
}

spec fn is_one_longer(
  waits: Waits,
  before: Waits,
  needs: Set<Clue>,
  sightings: Map<Clue, Sightings>,
) -> Bool {
  count = before.after.size
  has_grown(waits, before)
    and waits.after.size == count + 1
    and waits.after[..count] == before.after
    and every clue in needs { is_followed(clue, waits.after[count], waits, sightings) }
}

spec fn is_noted(
  clue: Clue,
  sightings: Map<Clue, Sightings>,
  before: Map<Clue, Sightings>,
  shows: [Clue],
  may_show: [Clue],
  needs: Set<Clue>,
  position: Size,
) -> Bool {
  listed = positions_for(clue, sightings)
  was_listed = positions_for(clue, before)
  is_dropped = shows.has(clue) or (may_show.has(clue) and needs.has(clue))
  is_shown(clue, sightings) == (is_shown(clue, before) or shows.has(clue))
    and (every at in listed { at == position or was_listed.has(at) })
    and (listed.has(position) or not (shows.has(clue) or may_show.has(clue)))
    and (is_dropped or every at in was_listed { listed.has(at) })
}

proof fn one_more(
  siblings: [Sibling],
  count: Size,
  waits_before: Waits,
  waits: Waits,
  before: Map<Clue, Sightings>,
  sightings: Map<Clue, Sightings>,
) {
  require count < siblings.size

  spec next = siblings[count]

  require serves_first(waits_before, siblings, count),
    remembers_first(before, waits_before, siblings, count)
  require is_one_longer(waits, waits_before, next.needs, before)
  require every clue: Clue {
    is_noted(clue, sightings, before, next.shows, next.may_show, next.needs, count)
  }

  claim serves_first(waits, siblings, count + 1)
  claim remembers_first(sightings, waits, siblings, count + 1)

  prove every later in 0..count, earlier in 0..count {
    if waits_for(waits_before.after, later, earlier) { waits_for(waits.after, later, earlier) }
  }

  prove every clue in next.needs, earlier in 0..count {
    if is_in_sight(clue, siblings, earlier, count) {
      waits_for(waits.after, count, earlier) and is_relied_on(clue, waits, earlier)
    }
  } by {
    prove remembers(clue, before, waits_before, siblings, count)
  }

  prove every clue: Clue { remembers(clue, sightings, waits, siblings, count + 1) }
}
