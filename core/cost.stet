// The expected cost of running a tree once. Different checks are independent, but every appearance
// of one check gives the same answer, unless it has side effects.

part proofs/cost

import ./checks { Check, Estimate, Problem, estimate_for }
import ./condition { Condition }
import ./estimates { Estimates, agreeing_among }
import ./flow { Flow, flow_into, flow_of, flow_of_group }
import ./layout { names_in }

// Each check whose appearances agree doubles the work. If there are more than this many, every
// appearance is taken as a fresh draw.
const most_agreeing = 12

pub spec fn mean_cost(tree: Condition, checks: [Check]) -> F64 {
  agreeing = agreeing_among(names_in(tree), checks)
  mean_given(flow_of(tree), checks, if agreeing.size <= most_agreeing { agreeing } else { [] }, [])
}

// The mean over the inputs on which the first few of the `agreeing` checks give these answers.
spec fn mean_given(flow: Flow, checks: [Check], agreeing: [Text], answers: [Bool]) -> F64 {
  decreases agreeing.size - answers.size

  if answers.size >= agreeing.size { return cost_given(flow, checks, agreeing, answers) }

  rate = estimate_for(agreeing[answers.size], checks).pass_rate
  rate * mean_given(flow, checks, agreeing, answers + [true])
    + (1.0 - rate) * mean_given(flow, checks, agreeing, answers + [false])
}

// A check is paid for, and then so is what comes next. If its answer isn't given, each thing that
// can come next is paid for in proportion to its chance.
spec fn cost_given(flow: Flow, checks: [Check], agreeing: [Text], answers: [Bool]) -> F64 {
  :check(name, on_pass, on_fail) = flow else return 0.0
  estimate = estimate_for(name, checks)
  after_pass = cost_given(on_pass, checks, agreeing, answers)
  after_fail = cost_given(on_fail, checks, agreeing, answers)
  if agreeing.find(name) is some(at) and answers.get(at) is some(passes) {
    return estimate.cost + if passes { after_pass } else { after_fail }
  }

  estimate.cost + estimate.pass_rate * after_pass + (1.0 - estimate.pass_rate) * after_fail
}

pub fn is_exact(estimates: Estimates) -> Bool { estimates.agreeing.size <= most_agreeing }

pub fn expected_cost(tree: Condition, estimates: Estimates) -> F64 fails Problem {
  claim every checks: List<Check> {
    if estimates.come_from(checks)
        and estimates.agreeing == agreeing_among(names_in(tree), checks) {
      mean = mean_cost(tree, checks)
      if succeeds { identical(result, mean) and mean.is_finite() } else { not mean.is_finite() }
    }
  }

  claim if fails problem { problem is :cost_overflow }

  agreeing: [Text] = if is_exact(estimates) { estimates.agreeing } else { [] }
  var steps = List<Step>()
  start = add_steps(edit steps, tree, estimates, agreeing, on_pass: end, on_fail: end)
  cost = mean_from(start, steps, estimates, agreeing, answers: [])
  if not cost.is_finite() { fail :cost_overflow }
  cost
}

// One appearance of a check. A tree may be costed thousands of times, so it's first laid out as a
// list of these, with its names looked up. `slot` is the check's position among those that agree.
type Step { estimate: Estimate, slot: Int?, on_pass: Place, on_fail: Place }

// Where a run goes next: to its end, or to an earlier step, counting from 1.
type Place = Size

const end: Place = 0

// Returns where the tree starts. Only checks become steps, so flattening a tree doesn't even change
// how its cost is rounded.
fn add_steps(
  edit steps: List<Step>,
  tree: Condition,
  estimates: Estimates,
  agreeing: [Text],
  on_pass: Place,
  on_fail: Place,
) -> Place {
  claim carries_on(steps, old steps)
  claim every checks: List<Check>, if_passed: Flow, if_failed: Flow {
    if estimates.come_from(checks)
        and leads_to(on_pass, old steps, if_passed, checks, agreeing)
        and leads_to(on_fail, old steps, if_failed, checks, agreeing) {
      leads_to(result, steps, flow_into(tree, if_passed, if_failed), checks, agreeing)
    }
  }

  match tree {
    :check(name) => {
      steps.push(Step { estimate: estimates.of(name), slot: agreeing.find(name), on_pass, on_fail })

      proof places_stay(steps, old steps, agreeing)
      steps.size
    }
    :negated(inner) =>
      add_steps(edit steps, inner, estimates, agreeing, on_pass: on_fail, on_fail: on_pass)
    :all(parts) | :any(parts) => {
      is_all = tree is :all(_)
      var rest = if is_all { on_pass } else { on_fail }
      for at, part in reverse parts {
        invariant every checks: List<Check>, if_passed: Flow, if_failed: Flow {
          flow = if is_all {
            flow_of_group(parts, at, true, if_passed, if_failed)
          } else {
            flow_of_group(parts, at, false, if_failed, if_passed)
          }

          if estimates.come_from(checks)
              and leads_to(on_pass, old steps, if_passed, checks, agreeing)
              and leads_to(on_fail, old steps, if_failed, checks, agreeing) {
            leads_to(rest, steps, flow, checks, agreeing)
          }
        }

        proof places_stay(steps, old steps, agreeing)
        (after_pass, after_fail) = if is_all { (rest, on_fail) } else { (on_pass, rest) }
        rest = add_steps(edit steps, part, estimates, agreeing, after_pass, after_fail)
      }

      rest
    }
  }
}

fn mean_from(
  start: Place,
  steps: [Step],
  estimates: Estimates,
  agreeing: [Text],
  answers: [Bool],
) -> F64 {
  decreases agreeing.size - answers.size
  claim every checks: List<Check>, flow: Flow {
    if estimates.come_from(checks) and leads_to(start, steps, flow, checks, agreeing) {
      identical(result, mean_given(flow, checks, agreeing, answers))
    }
  }

  if answers.size >= agreeing.size { return cost_from(start, steps, answers) }

  rate = estimates.of(agreeing[answers.size]).pass_rate

  // allow(deep-input): there are never more than `most_agreeing` answers.
  rate * mean_from(start, steps, estimates, agreeing, answers + [true])
    + (1.0 - rate) * mean_from(start, steps, estimates, agreeing, answers + [false])
}

fn cost_from(start: Place, steps: [Step], answers: [Bool]) -> F64 {
  claim every checks: List<Check>, agreeing: List<Text>, flow: Flow {
    if leads_to(start, steps, flow, checks, agreeing) {
      identical(result, cost_given(flow, checks, agreeing, answers))
    }
  }

  var costs = List.filled(steps.size + 1, 0.0)
  for at, step in steps {
    invariant costs.size == steps.size + 1 and are_costed(costs, at, steps, answers)

    costs[at + 1] = step.cost(costs[step.on_pass], costs[step.on_fail], answers)
  }

  costs[start]
}

fn Step.cost(self, after_pass: F64, after_fail: F64, answers: [Bool]) -> F64 {
  Estimate { cost, pass_rate } = @estimate
  if @slot is some(at) and answers.get(at) is some(passes) {
    return cost + if passes { after_pass } else { after_fail }
  }

  cost + pass_rate * after_pass + (1.0 - pass_rate) * after_fail
}
