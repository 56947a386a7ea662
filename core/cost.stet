// The expected cost of running a tree once, if its checks are independent.

import ./catalog { Catalog }
import ./checks { Check, Problem, estimate_for }
import ./condition { Condition }
import ./flow { Flow, flow_into, flow_of, flow_of_group }

// A check is paid for, and then each thing that can come next is, in proportion to its chance.
pub spec fn mean_cost(flow: Flow, checks: [Check]) -> F64 {
  match flow {
    :done(_) => 0.0
    :check(name, on_pass, on_fail) => {
      estimate = estimate_for(name, checks)
      estimate.cost
        + estimate.pass_rate * mean_cost(on_pass, checks)
        + (1.0 - estimate.pass_rate) * mean_cost(on_fail, checks)
    }
  }
}

pub fn expected_cost(tree: Condition, catalog: Catalog) -> F64 fails Problem {
  claim every checks: List<Check> {
    if catalog.has_estimates_from(checks) {
      mean = mean_cost(flow_of(tree), checks)
      if succeeds { identical(result, mean) and mean.is_finite() } else { not mean.is_finite() }
    }
  }

  claim if fails problem { problem is :cost_overflow }

  cost = cost_from(tree, catalog, after_pass: 0.0, after_fail: 0.0)
  if not cost.is_finite() { fail :cost_overflow }
  cost
}

// Returns the cost of a tree and of what follows it, which depends on its answer. The arithmetic is
// all at the checks, so flattening a tree doesn't even change how its cost is rounded.
fn cost_from(tree: Condition, catalog: Catalog, after_pass: F64, after_fail: F64) -> F64 {
  claim every checks: List<Check>, on_pass: Flow, on_fail: Flow {
    if catalog.has_estimates_from(checks)
        and costs(on_pass, checks, after_pass)
        and costs(on_fail, checks, after_fail) {
      costs(flow_into(tree, on_pass, on_fail), checks, result)
    }
  }

  match tree {
    :check(name) => {
      estimate = catalog.estimate(name)
      estimate.cost + estimate.pass_rate * after_pass + (1.0 - estimate.pass_rate) * after_fail
    }
    :negated(inner) => cost_from(inner, catalog, after_pass: after_fail, after_fail: after_pass)
    :all(parts) => {
      var rest = after_pass
      for at, part in reverse parts {
        invariant every checks: List<Check>, on_pass: Flow, on_fail: Flow {
          if catalog.has_estimates_from(checks)
              and costs(on_pass, checks, after_pass)
              and costs(on_fail, checks, after_fail) {
            costs(flow_of_group(parts, at, true, on_pass, on_fail), checks, rest)
          }
        }

        rest = cost_from(part, catalog, after_pass: rest, after_fail)
      }

      rest
    }
    :any(parts) => {
      var rest = after_fail
      for at, part in reverse parts {
        invariant every checks: List<Check>, on_pass: Flow, on_fail: Flow {
          if catalog.has_estimates_from(checks)
              and costs(on_pass, checks, after_pass)
              and costs(on_fail, checks, after_fail) {
            costs(flow_of_group(parts, at, false, on_fail, on_pass), checks, rest)
          }
        }

        rest = cost_from(part, catalog, after_pass, after_fail: rest)
      }

      rest
    }
  }
}

spec fn costs(flow: Flow, checks: [Check], cost: F64) -> Bool {
  identical(mean_cost(flow, checks), cost)
}
