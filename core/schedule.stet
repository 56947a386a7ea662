// Chooses the order of the parts of an `all`. It knows them only by their positions.

import ./measure { Measure, free_pass }

// `after` has the positions of the jobs that have to run first, which are all lower than its own.
pub data Job { measure: Measure, after: List<Size> = [] }

// A new order has to save this share of the cost. That's more than rounding can account for, so a
// tie keeps the caller's order, and an order that only looks cheaper is never chosen.
const least_gain = 1e-9

// The search of a tangle takes about 2^n * n steps, which for this many jobs is some 50,000.
const largest_searched = 12

// Returns the positions of the jobs, in the order to run them.
pub fn choose_order(jobs: [Job]) -> List<Size> {
  given: List<Size> = List.filled_by(jobs.size, at => at)
  proposed = order_by_merging(with_small_tangles_solved(jobs))
  if cost_in(proposed, jobs) < cost_in(given, jobs) * (1.0 - least_gain) { proposed } else { given }
}

// Says whether each job's turn comes after the turns of those that it waits for.
pub fn keeps_waits(turns: [Int], jobs: [Job]) -> Bool {
  claim if result {
    every at, job in jobs {
      every earlier in job.after { turns[earlier] < turns[at] }
    }
  }

  for at, job in jobs {
    if job.after.any(earlier => turns[earlier] >= turns[at]) { return false }
  }

  true
}

fn cost_in(order: [Size], jobs: [Job]) -> F64 {
  var total = free_pass
  for at in order { total = total.then(jobs[at].measure) }
  total.cost
}

// A tangle is a set of jobs that are linked by waiting, in which some job waits for two others.
// Merging can miss its best order. So each small one is searched, and its jobs then wait in a
// single line, which merging interleaves with the other jobs as well as can be done.
fn with_small_tangles_solved(jobs: [Job]) -> List<Job> {
  var solved = copy jobs
  if jobs.all(job => job.after.size < 2) { return solved }

  for members in linked_sets(jobs) {
    if members.size > largest_searched or members.all(at => jobs[at].after.size < 2) { continue }

    line = order_by_search(jobs, members)
    for turn, at in line {
      solved[at].after = if turn == 0 { [] } else { [line[turn - 1]] }
    }
  }

  solved
}

fn linked_sets(jobs: [Job]) -> List<List<Size>> {
  var linked = Clusters(jobs.size)
  for at, job in jobs {
    for other in job.after {
      linked.join(leader: linked.leader_of(other), linked.leader_of(at))
    }
  }

  var sets = Map<Size, List<Size>>()
  for at in 0..jobs.size { sets.get_or_insert(linked.leader_of(at), []).push(at) }
  sets.values()
}

// Returns the cheapest allowed order of `members`, which wait only for each other. A set of them is
// a number with a bit for each, and the best way to finish is found for each set that could be
// done.
fn order_by_search(jobs: [Job], members: [Size]) -> List<Size> {
  require members.size <= largest_searched

  var awaited = List.filled(members.size, 0)
  for i, at in members {
    for j, other in members {
      if jobs[at].after.has(other) { awaited[i] |= 1 << j }
    }
  }

  everything = (1 << members.size) - 1
  var cost_left = List.filled(everything + 1, 0.0), best_next = List.filled(everything + 1, -1)
  for done in reverse 0..everything {
    for i, at in members {
      if (done & (1 << i)) != 0 or (awaited[i] & ~done) != 0 { continue }

      cost = jobs[at].measure.cost + jobs[at].measure.pass_rate * cost_left[done | (1 << i)]
      if best_next[done] < 0 or cost < cost_left[done] {
        cost_left[done] = cost
        best_next[done] = i
      }
    }
  }

  var order = List<Size>(), done = 0
  for _ in members {
    order.push(members[best_next[done]])
    done |= 1 << best_next[done]
  }

  order
}

// Jobs that will run back to back. A block is kept at the position of its first job.
type Block { measure: Measure, after: List<Size>, followers: List<Size>, is_placed: Bool }

// A block is queued again whenever it grows, and `follower_count` tells its older entries apart.
type Entry { rank: F64, block: Size, follower_count: Size }

fn entry_for(blocks: [Block], at: Size) -> Entry {
  Entry { rank: blocks[at].measure.rank(), block: at, follower_count: blocks[at].followers.size }
}

fn comes_first(a: Entry, b: Entry) -> Bool { (a.rank, a.block) < (b.rank, b.block) }

// Horn's method. The block with the lowest rank should run as soon as it can: now, or else right
// after the block that it waits for, in which case the two become one. So a dull guard is pulled
// forward by a decisive check behind it. If no job waits for two others, no order is cheaper.
fn order_by_merging(jobs: [Job]) -> List<Size> {
  var blocks = jobs.map(job => {
    Block { measure: job.measure, after: job.after, followers: [], is_placed: false }
  })

  var merged = Clusters(jobs.size), order = List<Size>()
  var queue = Heap.of(List.filled_by(jobs.size, at => entry_for(blocks, at)), comes_first)
  while queue.pop(comes_first) is some(entry) {
    at = entry.block
    if entry.follower_count != blocks[at].followers.size { continue }

    var awaited = List<Size>()
    for job in replace(edit blocks[at].after, []) {
      other = merged.leader_of(job)
      if not blocks[other].is_placed { awaited.push(other) }
    }

    awaited.sort()
    awaited.dedup()

    // Joining the last of them keeps every block waiting only for earlier ones, so there's no
    // cycle.
    if awaited.pop() is some(last) {
      merged.join(leader: last, at)
      blocks[last].measure = blocks[last].measure.then(blocks[at].measure)
      blocks[last].after.append(awaited)
      blocks[last].followers.push(at)
      queue.push(entry_for(blocks, last), comes_first)
    } else {
      blocks[at].is_placed = true
      add_jobs(edit order, blocks, at)
    }
  }

  order
}

// Adds a block's first job, and then each block that has joined it.
fn add_jobs(edit order: List<Size>, blocks: [Block], first: Size) {
  var pending: List<Size> = [first]
  while pending.pop() is some(at) {
    order.push(at)
    for follower in reverse blocks[at].followers { pending.push(follower) }
  }
}

// Disjoint sets of positions, each known by its leader.
type Clusters { parents: List<Size> }

fn Clusters.new(size: Size) -> Clusters { Clusters { parents: List.filled_by(size, at => at) } }

fn Clusters.leader_of(edit self, member: Size) -> Size {
  var at = member
  while @parents[at] != at {
    @parents[at] = @parents[@parents[at]]
    at = @parents[at]
  }

  at
}

fn Clusters.join(edit self, leader: Size, other_leader: Size) { @parents[other_leader] = leader }
