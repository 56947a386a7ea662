// Reorders nested and-or conditions so that cheap, decisive checks run first.

pub module

import ./core/catalog { Catalog }
import ./core/checks as described
import ./core/condition
import ./core/cost
import ./core/flatten as flattening

pub type Condition = condition.Condition
pub type Check = described.Check
pub type Evidence = described.Evidence
pub type Estimate = described.Estimate
pub type Counts = described.Counts
pub type Problem = described.Problem

// Returns the mean cost of running the tree once, as it's written, if its checks are independent.
pub fn expected_cost(tree: Condition, checks: [Check]) -> F64 fails Problem {
  cost.expected_cost(tree, Catalog(tree, checks))
}

// Merges nested groups of the same kind, and moves each negation down onto a check. The result
// runs the same checks in the same order.
pub fn flatten(tree: Condition) -> Condition { flattening.flatten(tree) }
