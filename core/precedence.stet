// Turns the guards of checks into rules about the order of siblings.
//
// Keeping a guard to the left of its check isn't enough. In `(guard or cheap) and check`, putting
// `cheap` first would skip the guard. So the branch stays ahead of the check, and the guard is also
// held in its place inside that branch.
//
// Nor is it enough that the guard has run. In `not guard and guard and check`, it's the first
// appearance that keeps the check from running when the guard passes. So a check also waits for
// whatever could be ruling out an answer. That includes a contested check, which isn't its guard
// but could be passing a guard's answer on (see contested.stet).

part proofs/precedence

import ./catalog { Catalog }
import ./condition { Condition }
import ./layout { has_none_of, names_in, names_in_each }
import ./notes { Notes }
import ./protection {
  ties_of, first_have_an_answer, holds, is_steady, protects, protects_each, has_missing_guard,
  only_its_own_guards_need_holding,
}
import ./reach { Scenario, can_get_past, can_give, can_stop, reaches, reaches_within }
import ./waits {
  Clue, Sibling, Ties, Waits, is_relied_on, relies_on, serves_first, waits_among, waits_for,
}

// The rules for one part of a group. It waits for the siblings that its `ties` say. If it's held,
// nothing moves across it. `inside` has the rules for its own parts.
pub data Rules { ties: Ties = Ties {}, is_held: Bool = false, inside: List<Rules> = [] }

// Returns the rules for the parts of a flat tree's top group.
pub fn rules_for(tree: Condition, catalog: Catalog) -> List<Rules> {
  claim every check: Text, scenario: Scenario {
    if catalog.covers(check, scenario) { protects(result, tree, check, scenario) }
  }

  survey(tree, catalog).rules
}

// Whether a branch can give some answer: not at all, perhaps only if its guards and contested
// checks let it, or whatever they say.
type Leeway = impossible | up_to_guards | free

fn least(a: Leeway, b: Leeway) -> Leeway {
  if Int(a) < Int(b) { a } else { b }
}

fn most(a: Leeway, b: Leeway) -> Leeway {
  if Int(a) < Int(b) { b } else { a }
}

// `guards` are those that appear in a branch, and `needs` are the clues that have to stay ahead of
// it.
type Survey {
  rules: List<Rules> = [],
  guards: Set<Text> = Set(),
  needs: Set<Clue> = Set(),
  has_contested: Bool,
  to_pass: Leeway,
  to_fail: Leeway,
}

fn Survey.leeway(self, answer: Bool) -> Leeway {
  if answer { @to_pass } else { @to_fail }
}

fn survey(tree: Condition, catalog: Catalog) -> Survey {
  claim describes(result, tree, catalog)

  match tree {
    :check(name) => survey_check(name, catalog)
    :negated(inner) => {
      var found = survey(inner, catalog)
      swap(edit found.to_pass, edit found.to_fail)
      found
    }
    :all(parts) => survey_group(is_all: true, parts, catalog)
    :any(parts) => survey_group(is_all: false, parts, catalog)
  }
}

fn survey_check(name: Str, catalog: Catalog) -> Survey {
  claim describes(result, :check(name), catalog)

  var needs = Set<Clue>()
  if catalog.notes.by_check.get(name) is some(lists) {
    // A check whose only list is empty has no guards, and still has to stay out of reach.
    needs.add(:dead_end)
    for at, list in lists {
      invariant needs.has(:dead_end) and every done in lists[..at] {
        catalog.notes.lists.get(done) is some(guards) and asks_about(needs, guards)
      }

      ask_about(edit needs, catalog.notes.lists[list])
    }
  }

  proof asks_for_its_own(needs, name, catalog)

  var guards = Set<Text>()
  if catalog.notes.is_guard(name) { guards.add(name) }

  has_contested = catalog.is_contested(name)
  leeway: Leeway = if guards.is_empty() and not has_contested { :free } else { :up_to_guards }
  Survey { guards, needs, has_contested, to_pass: leeway, to_fail: leeway }
}

fn ask_about(edit needs: Set<Clue>, guards: [Text]) {
  claim needs.has_all(old needs) and asks_about(needs, guards)

  for guard in guards {
    needs.add(:ran(guard))
    needs.add(:answered(guard, true))
    needs.add(:answered(guard, false))
  }
}

fn survey_group(is_all: Bool, parts: [Condition], catalog: Catalog) -> Survey {
  claim describes(result, if is_all { :all(parts) } else { :any(parts) }, catalog)

  var rules = List<Rules>(), siblings = List<Sibling>(), guards = Set<Text>()
  var to_finish = Leeway.free, to_stop = Leeway.impossible, has_contested = false
  for at, part in parts {
    invariant rules.size == at and are_surveyed(siblings, rules, parts, is_all, catalog)
    invariant lists_guards(guards, names_in_each(parts[..at]), catalog)
    invariant has_contested or has_none_of(names_in_each(parts[..at]), catalog.contested)
    invariant are_leeways(to_finish, to_stop, parts, at, is_all, catalog)

    found = survey(part, catalog)
    proof leeways_combine(to_finish, to_stop, found, parts, at, is_all, catalog)
    to_finish = least(to_finish, found.leeway(is_all))
    to_stop = most(to_stop, found.leeway(not is_all))
    guards.add_all(found.guards)
    if found.has_contested { has_contested = true }
    leeway = found.leeway(is_all)
    siblings.push(
      sibling_for(part, is_all, leeway, found.guards, found.has_contested, take found.needs)
    )
    rules.push(Rules { inside: take found.rules })
  }

  waits = waits_among(siblings)
  spec surveyed = rules
  impose(edit rules, waits, parts)
  proof waits_protect(rules, surveyed, waits, siblings, parts, is_all, catalog)

  (to_pass, to_fail) = if is_all { (to_finish, to_stop) } else { (to_stop, to_finish) }
  Survey { rules, guards, needs: take waits.unmet, has_contested, to_pass, to_fail }
}

fn impose(edit rules: List<Rules>, waits: Waits, parts: [Condition]) {
  proved require rules.size == parts.size, waits.ties.size == parts.size
  claim are_imposed(rules, old rules, waits, parts)

  for position, ties in waits.ties {
    invariant rules.size == parts.size and each_is_as_strict(rules, old rules, parts)
    invariant every at in 0..position {
      rules[at].ties == waits.ties[at] and holds_relied(rules[at].inside, parts[at], waits, at)
    }

    rules[position].ties = ties
    if waits.relied_on.get(position) is some(guards) {
      _ = hold(edit rules[position].inside, parts[position], guards)
    }
  }
}

// Says what's found out if a part gives `answer`, which is the one that lets its group carry on.
fn sibling_for(
  part: Condition,
  answer: Bool,
  leeway: Leeway,
  guards: Set<Text>,
  has_contested: Bool,
  take needs: Set<Clue>,
) -> Sibling {
  claim identical(result.needs, old needs)
  claim every catalog: Catalog {
    if lists_guards(guards, names_in(part), catalog)
        and (has_contested or has_none_of(names_in(part), catalog.contested))
        and is_leeway(leeway, part, answer, catalog) {
      says_what_blocks(result, part, answer, catalog)
    }
  }

  var shows = List<Clue>(), may_show = List<Clue>()

  // The part may need a contested check to give an answer that it didn't give elsewhere.
  if has_contested and leeway is not :free { may_show.push(:dead_end) }

  match part {
    :check(name) | :negated(:check(name)) => if guards.has(name) {
      shows = [:ran(name), :answered(name, answer == (part is :check(_)))]
    }
    else => {
      if leeway is :impossible { shows = [:dead_end] }
      for guard in guards {
        invariant if has_contested and leeway is not :free { may_show.has(:dead_end) }
        invariant every done in guards {
          _rest.has(done)
            or (may_show.has(:ran(done))
              and (leeway is not :up_to_guards
                or (may_show.has(:answered(done, true)) and may_show.has(:answered(done, false)))))
        }

        may_show.push(:ran(guard))
        if leeway is :up_to_guards {
          may_show.append([:answered(guard, true), :answered(guard, false)])
        }
      }
    }
  }

  Sibling { needs, shows, may_show }
}

// Holds each part of a branch that has one of the guards in it, at every depth, so that they run
// for the same inputs as before. Returns whether the branch has any.
fn hold(edit rules: List<Rules>, branch: Condition, guards: Set<Text>) -> Bool {
  claim is_as_strict(rules, old rules, branch)
  claim every guard in guards {
    holds(rules, branch, guard) and (result or not names_in(branch).has(guard))
  }

  match branch {
    :check(name) => guards.has(name)
    :negated(inner) => hold(edit rules, inner, guards)
    :all(parts) | :any(parts) => {
      var has_guard = false
      for position, part in parts {
        invariant each_is_as_strict(rules, old rules, parts)
          and ties_of(rules) == ties_of(old rules)
        invariant every guard in guards, at in 0..position {
          if names_in(parts[at]).has(guard) {
            has_guard
              and at < rules.size
              and rules[at].is_held
              and holds(rules[at].inside, parts[at], guard)
          }
        }

        if hold(edit rules[position].inside, part, guards) {
          rules[position].is_held = true
          has_guard = true
        }
      }

      has_guard
    }
  }
}

// Lets go of each held part that has no plain guard in it, at every depth. A list of guards may
// then be skipped, but the rules about answers still hold. Returns whether the branch has a plain
// guard.
pub fn release(edit rules: List<Rules>, branch: Condition, notes: Notes) -> Bool {
  claim keeps_answers(rules, old rules, branch)

  match branch {
    :check(name) => notes.is_plain_guard(name)
    :negated(inner) => release(edit rules, inner, notes)
    :all(parts) | :any(parts) => {
      var has_guard = false
      for position, part in parts {
        invariant rules.size == (old rules).size and ties_of(rules) == ties_of(old rules)
        invariant every at in 0..min(rules.size, parts.size) {
          keeps_answers(rules[at].inside, (old rules)[at].inside, parts[at])
        }

        if release(edit rules[position].inside, part, notes) {
          has_guard = true
        } else {
          rules[position].is_held = false
        }
      }

      has_guard
    }
  }
}

pub spec fn keeps_answers(rules: [Rules], before: [Rules], tree: Condition) -> Bool {
  every check: Text, scenario: Scenario {
    if scenario is :given(_, _) and protects(before, tree, check, scenario) {
      protects(rules, tree, check, scenario)
    }
  }
}
