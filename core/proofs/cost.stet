// The terms and lemmas that the proofs in cost.stet use.

part of cost

// The steps from this place on are the flow's.
spec fn leads_to(place: Int, steps: [Step], flow: Flow, checks: [Check], agreeing: [Text]) -> Bool {
  :check(name, on_pass, on_fail) = flow else return place == end
  step = steps.get(place - 1) else return false
  identical(step.estimate, estimate_for(name, checks))
    and step.slot == agreeing.find(name)
    and step.on_pass < place
    and step.on_fail < place
    and leads_to(step.on_pass, steps, on_pass, checks, agreeing)
    and leads_to(step.on_fail, steps, on_fail, checks, agreeing)
}

spec fn carries_on(steps: [Step], before: [Step]) -> Bool {
  before.size <= steps.size and every at, step in before { identical(steps[at], step) }
}

proof fn places_stay(steps: [Step], before: [Step], agreeing: [Text]) {
  require carries_on(steps, before)
  claim every place: Place, flow: Flow, checks: List<Check> {
    if leads_to(place, before, flow, checks, agreeing) {
      place <= before.size and leads_to(place, steps, flow, checks, agreeing)
    }
  } by {
    place_stays(place, steps, before, flow, checks, agreeing)
  }
}

proof fn place_stays(
  place: Place,
  steps: [Step],
  before: [Step],
  flow: Flow,
  checks: [Check],
  agreeing: [Text],
) {
  require carries_on(steps, before), leads_to(place, before, flow, checks, agreeing)
  claim leads_to(place, steps, flow, checks, agreeing)

  if flow is :check(_, on_pass, on_fail) {
    place_stays(before[place - 1].on_pass, steps, before, on_pass, checks, agreeing)
    place_stays(before[place - 1].on_fail, steps, before, on_fail, checks, agreeing)
  }
}

// Each place up to `last` has the cost of what it leads to.
spec fn are_costed(costs: [F64], last: Int, steps: [Step], answers: [Bool]) -> Bool {
  last < costs.size and every place in 0..=last {
    every checks: List<Check>, agreeing: List<Text>, flow: Flow {
      if leads_to(place, steps, flow, checks, agreeing) {
        identical(costs[place], cost_given(flow, checks, agreeing, answers))
      }
    }
  }
}
