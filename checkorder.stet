// Reorders nested and-or conditions so that cheap, decisive checks run first.

pub module

import ./core/condition

pub type Condition = condition.Condition
