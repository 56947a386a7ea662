import random

fn job(cost: F64, pass_rate: F64, after: [Size] = []) -> Job {
  Job { measure: Measure { cost, pass_rate, fail_rate: 1.0 - pass_rate }, after: copy after }
}

fn random_jobs(edit rng: random.Rng, size: Size, most_awaited: Size) -> List<Job> {
  var jobs = List<Job>()
  for at in 0..size {
    var after = List<Size>()
    if at > 0 {
      for _ in 0..rng.below(most_awaited + 1) { after.push(rng.below(at)) }
    }

    cost = if rng.below(2) == 0 { rng.below(4) } else { rng.below(100) }
    jobs.push(job(F64(cost), F64(rng.below(9)) / 8.0, after))
  }

  jobs
}

fn is_allowed(order: [Size], jobs: [Job]) -> Bool {
  for turn, at in order {
    if order[..turn].has(at) or not jobs[at].after.all(job => order[..turn].has(job)) {
      return false
    }
  }

  true
}

fn plain_cost(order: [Size], jobs: [Job]) -> F64 {
  var cost = 0.0
  for at in reverse order {
    cost = jobs[at].measure.cost + jobs[at].measure.pass_rate * cost
  }

  cost
}

// Tries every allowed order that begins with `start`.
fn least_cost(jobs: [Job], start: [Size]) -> F64 {
  if start.size == jobs.size { return plain_cost(start, jobs) }

  var least = F64.infinity()
  for at in 0..jobs.size {
    longer: List<Size> = start + [at]
    if is_allowed(longer, jobs) { least = min(least, least_cost(jobs, longer)) }
  }

  least
}

test "a dull job is pulled forward by a decisive one that waits for it" {
  expect choose_order([job(4.0, 0.5), job(2.0, 1.0), job(1.0, 0.125, [1])]) == [1, 2, 0]
}

test "a job can run between another and the one that waits for it" {
  expect choose_order([job(1.0, 0.5), job(99.0, 0.5, [0]), job(9.0, 0.5)]) == [0, 2, 1]
}

test "if each job waits for at most one other, no order is cheaper" (seed: u64) {
  var rng = random.new(seed)
  jobs = random_jobs(edit rng, 1 + rng.below(7), most_awaited: 1)
  order = choose_order(jobs)
  expect order.size == jobs.size and is_allowed(order, jobs)
  expect plain_cost(order, jobs) == least_cost(jobs, [])
}

test "of two jobs that a third waits for, the better goes first" {
  expect choose_order([job(9.0, 0.5), job(4.0, 0.5), job(1.0, 0.125, [0, 1])]) == [1, 0, 2]
}

test "in a small tangle, no order is cheaper" (seed: u64) {
  var rng = random.new(seed)
  jobs = random_jobs(edit rng, 1 + rng.below(7), most_awaited: 2)
  order = choose_order(jobs)
  expect order.size == jobs.size and is_allowed(order, jobs)
  expect plain_cost(order, jobs) == least_cost(jobs, [])
}

test "a tangle of twelve is searched" {
  var jobs = List.filled_by(11, at => job(F64(20 - at), 0.5))
  jobs.push(job(1.0, 0.0, List.filled_by(11, at => Size(at))))
  expect choose_order(jobs) == [10, 9, 8, 7, 6, 5, 4, 3, 2, 1, 0, 11]
}

test "however jobs wait for each other, the order is allowed and no dearer" (seed: u64) {
  var rng = random.new(seed)
  jobs = random_jobs(edit rng, rng.below(40), most_awaited: 3)
  order =
    each(choose_order(jobs), order_by_merging(jobs), order_by_bundling(jobs), order_by_rank(jobs))
  expect order.size == jobs.size and is_allowed(order, jobs)

  given: List<Size> = List.filled_by(jobs.size, at => at)
  expect plain_cost(choose_order(jobs), jobs) <= plain_cost(given, jobs)
}

// The caller would quietly keep its own order otherwise, and lose the saving.
test "the order of hundreds of jobs, in tangles large and small, is allowed" (seed: u64) {
  var rng = random.new(seed), jobs = List<Job>()
  for _ in 0..12 {
    largest = if rng.below(3) == 0 { 60 } else { 8 }
    start = jobs.size
    for tangled in random_jobs(edit rng, rng.below(largest), most_awaited: 3) {
      jobs.push(Job { ..tangled, after: tangled.after.map(earlier => Size(start + earlier)) })
    }
  }

  order = choose_order(jobs)
  expect order.size == jobs.size and is_allowed(order, jobs)
}

test "where jobs wait for ever more of the others, the caller's order is a start too" (seed: u64) {
  var rng = random.new(seed), jobs = List<Job>(), dull = List<Size>()
  for _ in 0..40 {
    dull.push(jobs.size)
    jobs.push(job(1.0 + 99.0 * rng.float(), 1.0 - 0.01 * rng.float()))
    jobs.push(job(1.0 + 99.0 * rng.float(), 1.0 - 0.05 * rng.float(), dull))
  }

  merged = plain_cost(order_by_merging(jobs), jobs)
  expect plain_cost(choose_order(jobs), jobs) <= merged * (1.0 + 2.0 * least_gain)
}
