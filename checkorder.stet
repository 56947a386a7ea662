// Reorders nested and-or conditions so that cheap, decisive checks run first.

pub module

import ./core/condition
import ./core/flatten as flattening

pub type Condition = condition.Condition

// Merges nested groups of the same kind, and moves each negation down onto a check. The result
// runs the same checks in the same order.
pub fn flatten(tree: Condition) -> Condition { flattening.flatten(tree) }
