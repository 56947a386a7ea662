// The expected cost of running a tree once, if its checks are independent.

import ./catalog { Catalog }
import ./checks { Problem }
import ./condition { Condition }

pub fn expected_cost(tree: Condition, catalog: Catalog) -> F64 fails Problem {
  cost = cost_from(tree, catalog, after_pass: 0.0, after_fail: 0.0)
  if not cost.is_finite() { fail :cost_overflow }
  cost
}

// Returns the cost of a tree and of what follows it, which depends on its answer. The arithmetic is
// all at the checks, so flattening a tree doesn't even change how its cost is rounded.
fn cost_from(tree: Condition, catalog: Catalog, after_pass: F64, after_fail: F64) -> F64 {
  match tree {
    :check(name) => {
      estimate = catalog.estimate(name)
      estimate.cost + estimate.pass_rate * after_pass + (1.0 - estimate.pass_rate) * after_fail
    }
    :negated(inner) => cost_from(inner, catalog, after_pass: after_fail, after_fail: after_pass)
    :all(parts) => {
      var rest = after_pass
      for part in reverse parts {
        rest = cost_from(part, catalog, after_pass: rest, after_fail)
      }

      rest
    }
    :any(parts) => {
      var rest = after_fail
      for part in reverse parts {
        rest = cost_from(part, catalog, after_pass, after_fail: rest)
      }

      rest
    }
  }
}
