// Chooses the order of the parts of an `all`. It knows them only by their positions.

import ./measure { Measure, free_pass }

// A new order has to save this share of the cost. That's more than rounding can account for, so a
// tie keeps the caller's order, and an order that only looks cheaper is never chosen.
const least_gain = 1e-9

// Returns the positions of the jobs, in the order to run them.
pub fn choose_order(jobs: [Measure]) -> List<Size> {
  given: List<Size> = List.filled_by(jobs.size, at => at)
  proposed = given.sorted_by(at => jobs[at].rank())
  if cost_in(proposed, jobs) < cost_in(given, jobs) * (1.0 - least_gain) { proposed } else { given }
}

fn cost_in(order: [Size], jobs: [Measure]) -> F64 {
  var total = free_pass
  for at in order { total = total.then(jobs[at]) }
  total.cost
}
