// Runs the caller's checks on one sample: those that the tree would run, and those that another
// order could run without breaking its rules.

part proofs/explore

import ./checks { Check, Note }
import ./condition { Condition }
import ./contested { watched }
import ./errors { FailedCall, SamplingError }
import ./flow { flow_of }
import ./inputs { Input, runs_on_one_like }
import ./marks { Marks, are_marks }
import ./meaning { Call, History, Outcome, World, history_after, run, run_first, stays_stopped }
import ./notes { guards_are_known }
import ./precedence { Rules }
import ./protection { has_an_answer, is_steady, only_its_own_guards_need_holding, protects }
import ./reach { Scenario, can_get_past, can_give, can_stop, one_part_further, reaches }
import ./route { Route }
import ./trials { Occasion, Reading, Trial }
import ./waits { Roster }

// The readings from one sample, and all of its calls, which are only there for claims to speak of.
pub data Measured { trial: Trial, calls: ProofOnly<List<Call>> }

// Adds the extra calls that fail to `failed_calls`, unless the tree's own run fails too.
pub fn try_sample<Sample, E>(
  route: Route,
  position: Int,
  sample: Sample,
  tolerates_failures: Bool,
  edit failed_calls: List<FailedCall<E>>,
  run_check: fn(Str, Sample) -> Reading fails E,
) -> Measured fails SamplingError<E> {
  // The side effects are those of running the tree, whatever they do to later checks.
  claim if succeeds {
    every world: World {
      if world.effects == route.catalog.effects
          and history_after(result.calls, world) is some(history) {
        history == run(route.tree, world, History { names: [] }).history
      }
    }
  }

  // A guard answers before its check is called, and so does one from each list.
  claim if succeeds {
    every check: Check, note: Note, at, call in result.calls {
      if route.catalog.notes.has_guards_of(check)
          and check.has_note(note)
          and call.name == check.name {
        any sooner, earlier in result.calls {
          sooner < at and note.guards.has(earlier.name) and earlier.answer is not none
        }
      }
    }
  }

  // If a check is called on an input, the tree runs it on one with the same answers from its
  // guards. That holds whatever a check that failed would have said.
  claim if succeeds {
    every check: Check, input: Input {
      if route.catalog.notes.has_guards_of(check)
          and check.is_guarded()
          and (every call in result.calls {
            call.answer is none or call.answer == input.passing.has(call.name)
          })
          and (any call in result.calls { call.name == check.name }) {
        runs_on_one_like(check.name, flow_of(route.tree), input, check.every_guard())
      }
    }
  }

  var probe: Probe<E> = Probe { tolerates_failures }
  _ = probe.explore(
    route.tree,
    route.rules,
    route.marks,
    is_extra: false,
    name => run_check(name, sample),
  )
  prove every check: Check, note: Note {
    if route.catalog.notes.has_guards_of(check) and check.has_note(note) {
      route.catalog.covers(check.name, :without(note))
        and probe.keeps_out(check.name, :without(note))
    }
  }

  prove every check: Check, input: Input {
    scenario: Scenario = :given(watched(check.every_guard(), route.catalog.contested), input)
    if route.catalog.notes.has_guards_of(check) and check.is_guarded() {
      route.catalog.covers(check.name, scenario)
        and (reaches(route.tree, check.name, scenario) or probe.keeps_out(check.name, scenario))
    }
  } by {
    guards_are_known(route.catalog.notes, check)
  }

  Probe { trial, failures, calls, .. } = take probe
  for (check, _), kept in take failures {
    failure = take kept else panic("a failure is only taken when its sample is left out")
    failed_calls.push(FailedCall { position, check, failure })
  }

  Measured { trial, calls }
}

// The measuring of one sample, so far.
//
// `failures` has the extra calls that have failed, in order. One is taken out by leaving none,
// since a release rejects removing an entry where the caller's function can't fail, and so E has no
// values.
//
// `calls` lets claims speak of the calls of `run_check`. It isn't compiled.
type Probe<E> {
  tolerates_failures: Bool,
  trial: Trial = Map(),
  failures: Map<Occasion, E?> = Map(),
  effect_count: Int = 0,
  calls: ProofOnly<List<Call>> = proof_only([]),
}

// Returns a branch's answer. Once a group has stopped, the rest of that stretch between side
// effects is still tried. But a part that waits for a sibling is only tried if that sibling let
// the group carry on, since no order would run it otherwise.
//
// A branch `is_extra` if the tree's own run skips it. Then a failure may leave it with no answer.
fn Probe.explore(
  edit self,
  tree: Condition,
  rules: [Rules],
  marks: Marks,
  is_extra: Bool,
  run_check: fn(Str) -> Reading fails E,
) -> Bool? fails SamplingError<E> {
  claim if fails :refused(problem) { problem is :bad_cost(_) }
  claim if succeeds { is_extra or result is not none }

  // Extra calls have no side effects, and an old reading is only used while it still holds.
  spec is_harmful = is_extra and marks.has_side_effects
  claim if succeeds and not is_harmful {
    every effects: Set<Text> {
      if are_marks(marks, tree, effects) and (old self).is_up_to_date(effects) {
        @is_up_to_date(effects)
          and (is_extra or @has_run(old self, tree, result == true, effects))
          and (marks.has_side_effects or @has_same_effects(old self, effects))
      }
    }
  }

  // Within a scenario, the answer is one that the branch can give, and no check is called that the
  // branch couldn't reach.
  claim if succeeds and (old self).remembers_calls() {
    @remembers_calls() and every scenario: Scenario {
      @has_left(scenario)
        or (not (old self).has_left(scenario) and could_be(result, tree, rules, scenario))
    }
  }

  claim if succeeds and (old self).remembers_calls() { @keeps_to(rules, tree, old self) }

  match tree {
    :check(name) => @ask(name, marks.has_side_effects, is_extra, run_check)
    :negated(inner) => not try @explore(inner, rules, marks, is_extra, run_check)
    :all(parts) | :any(parts) => {
      is_all = tree is :all(_)
      var progress = Progress.going, blocked = Set<Roster>()
      for at, part in parts {
        invariant progress is not :going or blocked.is_empty()
        invariant is_extra or progress is :going | :stopped
        invariant if (old self).remembers_calls() {
          @remembers_calls() and @keeps_to(rules, tree, old self)
        }

        invariant every effects: Set<Text> {
          count = if progress is :going { at } else { parts.size }
          answer = is_all == (progress is :going)
          if are_marks(marks, tree, effects)
              and (old self).is_up_to_date(effects)
              and not is_harmful {
            @is_up_to_date(effects)
              and (is_extra or @has_run_first(old self, parts, count, is_all, answer, effects))
              and (marks.has_side_effects or @has_same_effects(old self, effects))
          }
        }

        invariant every scenario: Scenario {
          not (old self).remembers_calls()
            or @has_left(scenario)
            or (not (old self).has_left(scenario)
              and is_possible(progress, blocked, parts, rules, at, is_all, scenario))
        }

        proof one_part_further(parts, at, is_all)
        proof stays_stopped(parts, at + 1, parts.size, is_all)
        proof can_pass_over(parts, rules, at)
        has_side_effects = marks.inside[at].has_side_effects
        if progress is not :going and has_side_effects { break }

        own = rules[at]
        is_skipped = is_extra or progress is not :going
        answer = if own.ties.awaits.any(roster => blocked.has(roster)) {
          none
        } else {
          @explore(part, own.inside, marks.inside[at], is_skipped, run_check)
        }

        if answer == is_all { continue }

        progress = progress.after(has_answered: answer is not none, own.is_held)
        if has_side_effects { break }
        blocked.extend(own.ties.on)
      }

      match progress {
        :going => is_all
        :stopped => not is_all
        :in_doubt | :stuck => none
      }
    }
  }
}

// How far a group has got. A part with no answer leaves it in doubt, and a later part can still
// stop it, as that one could go first. But no part can go ahead of one that's held for a guard's
// sake, so the group is stuck if that has no answer.
type Progress = going | stopped | in_doubt | stuck

// Returns where a group stands after a part that didn't let it carry on.
fn Progress.after(self, has_answered: Bool, is_held: Bool) -> Progress {
  if self is :stopped | :stuck { return self }
  if has_answered { return :stopped }
  if is_held { :stuck } else { :in_doubt }
}

// Calls a check, unless it has been called since the last side effect. A check with side effects
// never has. Returns none if an extra call fails, or did then.
fn Probe.ask(
  edit self,
  name: Str,
  has_side_effects: Bool,
  is_extra: Bool,
  run_check: fn(Str) -> Reading fails E,
) -> Bool? fails SamplingError<E> {
  claim if fails :refused(problem) { problem == :bad_cost(name) }
  claim if succeeds { is_extra or result is not none }
  claim if succeeds and not (is_extra and has_side_effects) {
    every effects: Set<Text> {
      if has_side_effects == effects.has(name) and (old self).is_up_to_date(effects) {
        @is_up_to_date(effects)
          and if result is some(answer) {
            @has_run(old self, :check(name), answer, effects)
          } else {
            @has_same_effects(old self, effects)
          }
      }
    }
  }

  claim if succeeds and (old self).remembers_calls() {
    @remembers_calls() and every scenario: Scenario {
      @has_left(scenario)
        or (not (old self).has_left(scenario)
          and is_within(Call { name, answer: result }, scenario))
    }
  }

  claim if succeeds {
    every check: Text, scenario: Scenario {
      if (old self).keeps_out(check, scenario)
          and ((old self).has_left(scenario) or name != check) {
        @keeps_out(check, scenario)
      }
    }
  }

  occasion: Occasion = (name, @effect_count)
  if @trial.get(occasion) is some(known) { return known.passed }
  if edit @failures.get(occasion) is some(kept) {
    if is_extra { return none }
    fail :check_failed(kept.take() else panic("a sample gets no call once it's left out"))
  }

  reading = run_check(name) catch failure {
    if not (is_extra and @tolerates_failures) { fail :check_failed(failure) }
    @calls = proof_only(@calls + [Call { name, answer: none }])
    @failures[occasion] = failure
    return none
  }

  @calls = proof_only(@calls + [Call { name, answer: reading.passed }])
  if not (reading.cost.is_finite() and reading.cost >= 0.0) { fail :refused(:bad_cost(name)) }

  @trial[occasion] = reading
  if has_side_effects { @effect_count += 1 }
  reading.passed
}
