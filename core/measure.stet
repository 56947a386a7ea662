// What the ordering needs to know about a branch.

import ./checks { Estimate }

// Both rates are kept, since working one out from the other would round a rare outcome away.
pub data Measure { cost: F64, pass_rate: F64, fail_rate: F64 }

// The measure of an empty `all`.
pub const free_pass = Measure { cost: 0.0, pass_rate: 1.0, fail_rate: 0.0 }

pub fn Measure.of_check(estimate: Estimate) -> Measure {
  Estimate { cost, pass_rate } = estimate
  Measure { cost, pass_rate, fail_rate: 1.0 - pass_rate }
}

pub fn Measure.negated(self) -> Measure {
  Measure { cost: @cost, pass_rate: @fail_rate, fail_rate: @pass_rate }
}

// Returns the measure of `self and next`.
pub fn Measure.then(self, next: Measure) -> Measure {
  Measure {
    cost: @cost + @pass_rate * next.cost,
    pass_rate: @pass_rate * next.pass_rate,
    fail_rate: @fail_rate + @pass_rate * next.fail_rate,
  }
}

// Returns what's spent for each input that's turned away. Of two neighbors in an `all`, it's
// cheaper to run the one with the lower rank first.
pub fn Measure.rank(self) -> F64 {
  if @cost == 0.0 { 0.0 } else { @cost / @fail_rate }
}
