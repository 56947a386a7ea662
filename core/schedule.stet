// Chooses the order of the parts of an `all`. It knows them only by their positions.

import ./measure { Measure, free_pass }

// `after` has the positions of the jobs that have to run first, which are all lower than its own.
pub data Job { measure: Measure, after: List<Size> = [] }

// A new order has to save this share of the cost. That's more than rounding can account for, so a
// tie keeps the caller's order, and an order that only looks cheaper is never chosen.
pub const least_gain = 1e-9

// The search of a tangle takes about 2^n * n steps, which for this many jobs is some 50,000.
pub const largest_searched = 12

// Bundling takes about n^3 / 3 steps, which for this many jobs is some 70,000.
const largest_bundled = 60

// Returns the positions of the jobs, in the order to run them.
pub fn choose_order(jobs: [Job]) -> List<Size> {
  given: List<Size> = List.filled_by(jobs.size, at => at)
  proposed = order_by_merging(with_tangles_in_line(jobs))
  if cost_in(proposed, jobs) < cost_in(given, jobs) * (1.0 - least_gain) { proposed } else { given }
}

fn cost_in(order: [Size], jobs: [Job]) -> F64 {
  var total = free_pass
  for at in order { total = total.then(jobs[at].measure) }
  total.cost
}

// A tangle is a set of jobs that are linked by waiting, in which some job waits for two others.
// Merging can miss its best order. So each one is ordered by itself, and its jobs then wait in a
// single line, which merging interleaves with the other jobs as well as can be done.
fn with_tangles_in_line(jobs: [Job]) -> List<Job> {
  var lined_up = copy jobs
  if jobs.all(job => job.after.size < 2) { return lined_up }

  for members in linked_sets(jobs) {
    if members.all(at => jobs[at].after.size < 2) { continue }

    line = order_of_tangle(renumbered(jobs, members)).map(at => members[at])
    for turn, at in line {
      lined_up[at].after = if turn == 0 { [] } else { [line[turn - 1]] }
    }
  }

  lined_up
}

fn linked_sets(jobs: [Job]) -> List<List<Size>> {
  var linked = Clusters(jobs.size)
  for at, job in jobs {
    for other in job.after {
      linked.join(leader: linked.leader_of(other), linked.leader_of(at))
    }
  }

  var sets = Map<Size, List<Size>>()
  for at in 0..jobs.size { sets.get_or_insert(linked.leader_of(at), []).push(at) }
  sets.values()
}

// Always runs the job with the lowest rank, of those that have nothing left to wait for.
fn order_by_rank(jobs: [Job]) -> List<Size> {
  var waiters = List.filled(jobs.size, List<Size>()), ready = Heap<(F64, Size)>()
  for at, job in jobs {
    for earlier in job.after { waiters[earlier].push(at) }
    if job.after.is_empty() { ready.push((job.measure.rank(), at), (a, b) => a < b) }
  }

  var waits_left: List<Int> = jobs.map(job => job.after.size), order = List<Size>()
  while ready.pop((a, b) => a < b) is some((_, at)) {
    order.push(at)
    for waiter in waiters[at] {
      waits_left[waiter] -= 1
      if waits_left[waiter] == 0 {
        ready.push((jobs[waiter].measure.rank(), waiter), (a, b) => a < b)
      }
    }
  }

  order
}

// Returns just the jobs in `members`, which wait only for each other, with their places in that
// list as their positions.
fn renumbered(jobs: [Job], members: [Size]) -> List<Job> {
  var places = Map<Size, Size>()
  for place, at in members { places[at] = place }
  members.map(at => {
    Job { measure: jobs[at].measure, after: jobs[at].after.map(earlier => places[earlier]) }
  })
}

// Finding the best order of any tangle is NP-hard, so a large one gets the best of a few guesses.
// Merging is often exact but sometimes far off, and bundling is less often exact but rarely far
// off.
fn order_of_tangle(jobs: [Job]) -> List<Size> {
  if jobs.size <= largest_searched { return order_by_search(jobs) }

  // Both fall back on the order that they start from, and the caller's could be the worst there is.
  ranked = order_by_rank(jobs)
  by_rank = renumbered(jobs, ranked)
  var guesses: List<List<Size>> = [
    order_by_merging(jobs),
    order_by_merging(by_rank).map(at => ranked[at]),
  ]

  if jobs.size <= largest_bundled {
    guesses.push(order_by_bundling(by_rank).map(at => ranked[at]))
  }

  guesses.min_by(order => cost_in(order, jobs)) else panic("there's always a guess")
}

// Returns the cheapest allowed order. A set of jobs is a number with a bit for each, and the best
// way to finish is found for each set that could be done.
fn order_by_search(jobs: [Job]) -> List<Size> {
  require jobs.size <= largest_searched

  var awaited = List.filled(jobs.size, 0)
  for at, job in jobs {
    for earlier in job.after { awaited[at] |= 1 << earlier }
  }

  everything = (1 << jobs.size) - 1
  var cost_left = List.filled(everything + 1, 0.0), best_next = List.filled(everything + 1, -1)
  for done in reverse 0..everything {
    for at, job in jobs {
      if (done & (1 << at)) != 0 or (awaited[at] & ~done) != 0 { continue }

      cost = job.measure.cost + job.measure.pass_rate * cost_left[done | (1 << at)]
      if best_next[done] < 0 or cost < cost_left[done] {
        cost_left[done] = cost
        best_next[done] = at
      }
    }
  }

  var order = List<Size>(), done = 0
  for _ in jobs {
    order.push(best_next[done])
    done |= 1 << best_next[done]
  }

  order
}

// A job's bundle has a bit for it, and for each job that still has to run before it can. The bundle
// with the lowest rank runs next, so a job is only pulled forward if it's worth all that it needs.
fn order_by_bundling(jobs: [Job]) -> List<Size> {
  require jobs.size <= largest_bundled

  var bundles = List<Int>()
  for at, job in jobs {
    var bundle = 1 << at
    for earlier in job.after { bundle |= bundles[earlier] }
    bundles.push(bundle)
  }

  var order = List<Size>()
  while bundles.min_by(bundle => rank_of(bundle, jobs)) is some(best) {
    for at in 0..jobs.size {
      if (best & (1 << at)) != 0 { order.push(at) }
    }

    bundles = bundles.map(bundle => bundle & ~best).filter(bundle => bundle != 0)
  }

  order
}

fn rank_of(bundle: Int, jobs: [Job]) -> F64 {
  var total = free_pass
  for at, job in jobs {
    if (bundle & (1 << at)) != 0 { total = total.then(job.measure) }
  }

  total.rank()
}

// Jobs that will run back to back. A block is kept at the position of its first job.
type Block { measure: Measure, after: Heap<Size>, followers: List<Size>, is_placed: Bool }

fn is_later(a: Size, b: Size) -> Bool { a > b }

// Takes on another block's waits. Moving the fewer keeps a long run of merges from being quadratic.
fn Block.wait_for(edit self, take others: Heap<Size>) {
  if others.size > @after.size { swap(edit others, edit @after) }
  for job in others.unordered() { @after.push(job, is_later) }
}

// A block is queued again whenever it grows, and `follower_count` tells its older entries apart.
type Entry { rank: F64, block: Size, follower_count: Size }

fn entry_for(blocks: [Block], at: Size) -> Entry {
  Entry { rank: blocks[at].measure.rank(), block: at, follower_count: blocks[at].followers.size }
}

fn comes_first(a: Entry, b: Entry) -> Bool { (a.rank, a.block) < (b.rank, b.block) }

// Horn's method. The block with the lowest rank should run as soon as it can: now, or else right
// after the block that it waits for, in which case the two become one. So a dull guard is pulled
// forward by a decisive check behind it. If no job waits for two others, no order is cheaper.
fn order_by_merging(jobs: [Job]) -> List<Size> {
  var blocks = jobs.map(job => {
    after = Heap.of(job.after, is_later)
    Block { measure: job.measure, after, followers: [], is_placed: false }
  })

  var merged = Clusters(jobs.size), order = List<Size>()
  var queue = Heap.of(List.filled_by(jobs.size, at => entry_for(blocks, at)), comes_first)
  while queue.pop(comes_first) is some(entry) {
    at = entry.block
    if entry.follower_count != blocks[at].followers.size { continue }

    // Joining the last one keeps every block waiting only for earlier ones, so there's no cycle.
    var awaited = replace(edit blocks[at].after, Heap())
    if pop_last_block(edit awaited, at, blocks, edit merged) is some(last) {
      merged.join(leader: last, at)
      blocks[last].measure = blocks[last].measure.then(blocks[at].measure)
      blocks[last].wait_for(awaited)
      blocks[last].followers.push(at)
      queue.push(entry_for(blocks, last), comes_first)
    } else {
      blocks[at].is_placed = true
      add_jobs(edit order, blocks, at)
    }
  }

  order
}

// Removes and returns the last block that `waiter` still has to wait for. A job in `awaited` may
// have been placed since it was added, or have joined an earlier block.
fn pop_last_block(
  edit awaited: Heap<Size>,
  waiter: Size,
  blocks: [Block],
  edit merged: Clusters,
) -> Size? {
  while awaited.pop(is_later) is some(job) {
    block = merged.leader_of(job)
    if block == waiter or blocks[block].is_placed or awaited.peek() == job { continue }
    if block == job { return block }
    awaited.push(block, is_later)
  }

  none
}

// Adds a block's first job, and then each block that has joined it.
fn add_jobs(edit order: List<Size>, blocks: [Block], first: Size) {
  var pending: List<Size> = [first]
  while pending.pop() is some(at) {
    order.push(at)
    for follower in reverse blocks[at].followers { pending.push(follower) }
  }
}

// Disjoint sets of positions, each known by its leader.
type Clusters { parents: List<Size> }

fn Clusters.new(size: Size) -> Clusters { Clusters { parents: List.filled_by(size, at => at) } }

fn Clusters.leader_of(edit self, member: Size) -> Size {
  var at = member
  while @parents[at] != at {
    @parents[at] = @parents[@parents[at]]
    at = @parents[at]
  }

  at
}

fn Clusters.join(edit self, leader: Size, other_leader: Size) { @parents[other_leader] = leader }
