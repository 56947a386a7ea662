// Measures each sample in turn, and sorts them into those that stay and those that are left out.

import ./errors { BadSample, FailedCall, SamplingError }
import ./explore { try_sample }
import ./flow { flow_of }
import ./route { Route }
import ./trials { Reading, Trial, add_cost, total_along }

// Each sample either has a trial or was left out. The lists are in the samples' order.
pub data Findings<E> {
  trials: List<Trial>,
  left_out: List<BadSample<E>>,
  failed_calls: List<FailedCall<E>>,
}

// Unless it `tolerates_failures`, the first failure ends the measuring. If it does, a failure of
// the tree's own run leaves that sample out, and one of an extra call is only listed. If every
// sample is left out, this fails with the first one's failure.
pub fn try_samples<Sample, E>(
  route: Route,
  samples: [Sample],
  tolerates_failures: Bool,
  run_check: fn(Str, Sample) -> Reading fails E,
) -> Findings<E> fails SamplingError<E> {
  claim if succeeds { result.trials.size + result.left_out.size == samples.size }
  claim if succeeds { samples.is_empty() or not result.trials.is_empty() }
  claim if succeeds { tolerates_failures or result.left_out.is_empty() }
  claim if succeeds { are_in_order(result.left_out, samples.size) }
  claim if succeeds {
    total_along(flow_of(route.tree), result.trials, route.catalog.effects) is some(total)
      and total.is_finite()
  }

  // Each sample is tried once. Just those that failed are listed, and just the others are kept.
  claim before try_sample<Sample>(_, _, one, _, _, _) {
    samples.get(try_sample.calls.size) is some(next) and identical(one, next)
  } except [run_check]

  claim if succeeds {
    try_sample.calls.size == samples.size and every at, call in try_sample.calls {
      (call.result is none) == (any bad in result.left_out { bad.position == at })
    }
  } except [run_check]

  claim if succeeds {
    identical(result.trials, try_sample.calls.filter_map(call => call.result?.trial))
  } except [run_check]

  claim if fails :refused(problem) { problem is :bad_cost(_) | :cost_overflow }

  var trials = List<Trial>(), total = 0.0
  var left_out = List<BadSample<E>>(), failed_calls = List<FailedCall<E>>()
  for position, sample in samples {
    invariant total_along(flow_of(route.tree), trials, route.catalog.effects) is some(sum)
      and identical(sum, total)
    invariant are_in_order(left_out, position)

    var measured = try_sample(
      route,
      position,
      sample,
      tolerates_failures,
      edit failed_calls,
      run_check,
    ) catch :check_failed(failure) {
      if not tolerates_failures { fail :check_failed(failure) }
      left_out.push(BadSample { position, failure })
      continue
    }

    total = add_cost(total, route.tree, measured.trial, route.catalog.effects)
      else panic("the given tree's own run is always measured")
    if not total.is_finite() { fail :refused(:cost_overflow) }
    trials.push(take measured.trial)
  }

  if trials.is_empty() and not left_out.is_empty() {
    fail :check_failed(left_out.remove(0).failure)
  }

  Findings { trials, left_out, failed_calls }
}

// Each is one of the first `count` samples, and comes after those that are listed before it.
pub spec fn are_in_order<E>(left_out: [BadSample<E>], count: Int) -> Bool {
  (every bad in left_out { 0 <= bad.position < count })
    and every at in 1..left_out.size { left_out[at - 1].position < left_out[at].position }
}
