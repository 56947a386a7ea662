// The fake of my function. It does what made-up samples say, and keeps a list of its calls.

import checkorder {
  BadSample, Check, Condition, FailedCall, Plan, Reading, Report, reorder_by_good_samples,
  reorder_by_samples,
}
import /core/trials { Occasion }
import ./samples { Sample, real_failure, side_effects }

// My function's failure says which call it came from.
pub data Broken { position: Int, occasion: Occasion }

// One use of the package on some samples. `calls` has a list for each of them.
pub data Session {
  tree: Condition,
  checks: List<Check>,
  samples: List<Sample>,
  calls: List<List<Occasion>>,
  latest_position: Int = 0,
}

pub fn Session.new(given: Condition, checks: [Check], samples: [Sample]) -> Session {
  Session { tree: given, checks, samples, calls: List.filled(samples.size, List<Occasion>()) }
}

pub fn Session.plan(edit self) -> Plan {
  reorder_by_samples(copy @tree, copy @checks, @positions(), (name, at) => @run_check(name, at))
}

// Asks for bad samples to be left out.
pub fn Session.report(edit self) -> Report<Broken> {
  reorder_by_good_samples(
    copy @tree,
    copy @checks,
    @positions(),
    (name, at) => @run_check(name, at),
  )
}

fn Session.positions(self) -> List<Int> { List.filled_by(@samples.size, at => at) }

fn Session.run_check(edit self, name: Str, position: Int) -> Reading {
  if position < @latest_position { panic("the samples are out of order") }
  @latest_position = position

  occasion: Occasion = (name, side_effects(@calls[position], @checks).size)
  @calls[position].push(occasion)
  if @samples[position].breaks.has(occasion) { fail Broken { position, occasion } }
  @samples[position].reading(name, occasion.1)
}

// Returns the checks that were called on each sample.
pub fn Session.called(self) -> List<List<Text>> { @calls.map(calls => calls.map(call => call.0)) }

// Writes each call as its check's name and its sample's position, as in "a0 b0 a1".
pub fn Session.log(self) -> Text {
  var words = List<Text>()
  for position, calls in @calls { words.append(calls.map(call => "{call.0}{position}")) }
  words.join(" ")
}

// Returns the checks that answered on some sample that stayed.
pub fn Session.measured(self) -> Set<Text> {
  var measured = Set<Text>()
  for at, one in @samples {
    if real_failure(@tree, @checks, one) is not none { continue }
    measured.extend(@calls[at].filter(call => not one.breaks.has(call)).map(call => call.0))
  }

  measured
}

// Returns the calls on each sample, whether or not any sample is good.
pub fn calls_leaving_out(
  given: Condition,
  checks: [Check],
  samples: [Sample],
) -> List<List<Occasion>> {
  var session = Session(given, checks, samples)
  _ = session.report() catch :check_failed(_) {}
  session.calls
}

// Returns the calls on each sample, where none of them breaks and I don't ask to leave any out.
pub fn calls_on(given: Condition, checks: [Check], samples: [Sample]) -> List<List<Occasion>> {
  var session = Session(given, checks, samples)
  _ = session.plan()
  session.calls
}

// The entry of a sample that's left out because a check broke before any side effect.
pub fn bad(position: Int, check: Str) -> BadSample<Broken> {
  BadSample { position, failure: Broken { position, occasion: (check, 0) } }
}

// The same for an extra call.
pub fn failed(position: Int, check: Str) -> FailedCall<Broken> {
  FailedCall { position, check, failure: Broken { position, occasion: (check, 0) } }
}
