// Turns the guards of checks into rules about the order of siblings.
//
// Keeping a guard to the left of its check isn't enough. In `(guard or cheap) and check`, putting
// `cheap` first would skip the guard. So the branch stays ahead of the check, and the guard is also
// held in its place inside that branch.
//
// Nor is it enough that the guard has run. In `not guard and guard and check`, it's the first
// appearance that keeps the check from running when the guard passes. So a check also stays behind
// whatever could be ruling out an answer.

import ./catalog { Catalog }
import ./condition { Condition }
import ./waits { Clue, Sibling, Waits, waits_among }

// The rules for one part of a group. It stays behind the siblings whose positions are in `after`,
// and if it's held, nothing moves across it. `inside` has the rules for its own parts.
pub data Rules { after: List<Size> = [], is_held: Bool = false, inside: List<Rules> = [] }

// Returns the rules for the parts of a flat tree's top group.
pub fn rules_for(tree: Condition, catalog: Catalog) -> List<Rules> { survey(tree, catalog).rules }

// Whether a branch can give some answer: not at all, perhaps only if its guards let it, or whatever
// they say.
type Leeway = impossible | up_to_guards | free

fn least(a: Leeway, b: Leeway) -> Leeway {
  if Int(a) < Int(b) { a } else { b }
}

fn most(a: Leeway, b: Leeway) -> Leeway {
  if Int(a) < Int(b) { b } else { a }
}

// `guards` are those that appear in a branch, and `needs` are the clues that have to stay ahead of
// it.
type Survey {
  rules: List<Rules> = [],
  guards: Set<Text> = Set(),
  needs: Set<Clue> = Set(),
  to_pass: Leeway,
  to_fail: Leeway,
}

fn Survey.leeway(self, answer: Bool) -> Leeway {
  if answer { @to_pass } else { @to_fail }
}

fn survey(tree: Condition, catalog: Catalog) -> Survey {
  match tree {
    :check(name) => survey_check(name, catalog)
    :negated(inner) => {
      var found = survey(inner, catalog)
      swap(edit found.to_pass, edit found.to_fail)
      found
    }
    :all(parts) => survey_group(is_all: true, parts, catalog)
    :any(parts) => survey_group(is_all: false, parts, catalog)
  }
}

fn survey_check(name: Str, catalog: Catalog) -> Survey {
  var needs = Set<Clue>()
  for guard in catalog.guards_of(name) {
    needs.extend([:ran(guard), :answered(guard, true), :answered(guard, false), :dead_end])
  }

  if not catalog.is_guard(name) { return Survey { needs, to_pass: :free, to_fail: :free } }

  var guards = Set<Text>()
  guards.add(name)
  Survey { guards, needs, to_pass: :up_to_guards, to_fail: :up_to_guards }
}

fn survey_group(is_all: Bool, parts: [Condition], catalog: Catalog) -> Survey {
  var rules = List<Rules>(), siblings = List<Sibling>(), guards = Set<Text>()
  var to_finish = Leeway.free, to_stop = Leeway.impossible
  for part in parts {
    found = survey(part, catalog)
    to_finish = least(to_finish, found.leeway(is_all))
    to_stop = most(to_stop, found.leeway(not is_all))
    guards.add_all(found.guards)
    siblings.push(sibling_for(part, is_all, found.leeway(is_all), found.guards, take found.needs))
    rules.push(Rules { inside: take found.rules })
  }

  Waits { after, relied_on, unmet } = take waits_among(siblings)
  for position, earlier in take after { rules[position].after = earlier }
  for position, relied in relied_on {
    _ = hold(edit rules[position].inside, parts[position], relied)
  }

  (to_pass, to_fail) = if is_all { (to_finish, to_stop) } else { (to_stop, to_finish) }
  Survey { rules, guards, needs: unmet, to_pass, to_fail }
}

// Says what's found out if a part gives `answer`, which is the one that lets its group carry on.
fn sibling_for(
  part: Condition,
  answer: Bool,
  leeway: Leeway,
  guards: Set<Text>,
  take needs: Set<Clue>,
) -> Sibling {
  var shows = List<Clue>(), may_show = List<Clue>()
  match part {
    :check(name) | :negated(:check(name)) => if guards.has(name) {
      shows = [:ran(name), :answered(name, answer == (part is :check(_)))]
    }
    else => {
      if leeway is :impossible { shows = [:dead_end] }
      for guard in guards {
        may_show.push(:ran(guard))
        if leeway is :up_to_guards {
          may_show.append([:answered(guard, true), :answered(guard, false)])
        }
      }
    }
  }

  Sibling { needs, shows, may_show }
}

// Holds each part of a branch that has one of the guards in it, at every depth, so that they run
// for the same inputs as before. Returns whether the branch has any.
fn hold(edit rules: List<Rules>, branch: Condition, guards: Set<Text>) -> Bool {
  match branch {
    :check(name) => guards.has(name)
    :negated(inner) => hold(edit rules, inner, guards)
    :all(parts) | :any(parts) => {
      var has_guard = false
      for position, part in parts {
        if hold(edit rules[position].inside, part, guards) {
          rules[position].is_held = true
          has_guard = true
        }
      }

      has_guard
    }
  }
}
