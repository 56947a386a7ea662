// Hands a group's parts to the scheduler as jobs, and checks the order that comes back.

import ./measure { Measure, free_pass }
import ./schedule { Job, choose_order, largest_searched }
import ./waits { Roster, Ties, waits_for }

// A part's turn in its group, where the lowest runs first, and the turns of its own parts.
pub data Turn { number: Int, inside: List<Turn> = [] }

// Returns a number for each part, such that the lowest should run first.
pub fn choose_turns(measures: [Measure], ties: [Ties]) -> List<Int> {
  var jobs = List<Job>(), job_of_part = List<Size>(), members = Map<Roster, List<Size>>()
  for at, own in ties {
    var after = List<Size>()
    for roster in own.awaits {
      edit listed = members.get(roster) else continue

      // A job that does nothing stands for a long list, so that it isn't copied for each part that
      // awaits it. A short one is left alone, since more jobs could make a tangle too large to
      // search.
      if listed.size > largest_searched {
        jobs.push(Job { measure: free_pass, after: replace(edit listed, [jobs.size]) })
      }

      after.extend(listed)
    }

    after.sort()
    after.dedup()
    awaited = Set.of(own.awaits)
    for roster in own.on {
      edit listed = members.get_or_insert(roster, [])

      // A part that follows the rest of a roster can stand for them.
      if awaited.has(roster) { listed.clear() }
      listed.push(jobs.size)
    }

    job_of_part.push(jobs.size)
    jobs.push(Job { measure: measures[at], after })
  }

  var turns = List.filled(jobs.size, 0)
  for turn, job in choose_order(jobs) { turns[job] = turn }
  job_of_part.map(job => turns[job])
}

// Says whether each part's turn comes after the turns of those that it waits for.
pub fn keeps_waits(turns: [Int], ties: [Ties]) -> Bool {
  claim if result {
    turns.size == ties.size and every later in 0..ties.size, earlier in 0..later {
      if waits_for(ties, later, earlier) { turns[earlier] < turns[later] }
    }
  }

  if turns.size != ties.size { return false }

  var last_turns = Map<Roster, Int>()
  for at, own in ties {
    invariant every earlier in 0..at, roster in ties[earlier].on {
      last_turns.get(roster) is some(last) and turns[earlier] <= last
    }

    turn = turns[at]
    if own.awaits.any(roster => last_turns.get(roster) is some(last) and last >= turn) {
      return false
    }

    for roster in own.on {
      last_turns[roster] = max(last_turns.get(roster) else turn, turn)
    }
  }

  true
}
