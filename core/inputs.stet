// What it means for a check to run on an input, where every appearance of a check gives the same
// answer. None of this is compiled.

import ./flow { Flow }

pub spec data Input { passing: SpecSet<Text> }

pub spec fn runs_on(check: Str, flow: Flow, input: Input) -> Bool {
  match flow {
    :done(_) => false
    :check(name, on_pass, on_fail) => name == check
      or if input.passing.has(name) {
        runs_on(check, on_pass, input)
      } else {
        runs_on(check, on_fail, input)
      }
  }
}

// The check runs on some input to which these guards give the same answers as they do to this one.
pub spec fn runs_on_one_like(check: Str, flow: Flow, input: Input, guards: [Text]) -> Bool {
  any other: Input {
    runs_on(check, flow, other)
      and every guard in guards { other.passing.has(guard) == input.passing.has(guard) }
  }
}
