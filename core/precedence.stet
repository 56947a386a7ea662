// Turns the guards of checks into rules about the order of siblings.
//
// Keeping a guard to the left of its check isn't enough. In `(guard or cheap) and check`, putting
// `cheap` first would skip the guard. So the branch stays ahead of the check, and the guard is also
// held in its place inside that branch.

import ./catalog { Catalog }
import ./condition { Condition }

// The rules for one part of a group. It stays behind the siblings whose positions are in `after`,
// and if it's held, nothing moves across it. `inside` has the rules for its own parts.
pub data Rules { after: List<Size> = [], is_held: Bool = false, inside: List<Rules> = [] }

// Returns the rules for the parts of a flat tree's top group.
pub fn rules_for(tree: Condition, catalog: Catalog) -> List<Rules> { survey(tree, catalog).rules }

// `guards` are those that appear in a branch, and `needs` are those that have to stay ahead of it.
type Survey { rules: List<Rules> = [], guards: Set<Text> = Set(), needs: Set<Text> = Set() }

// The siblings so far that a check has to follow, on account of one guard. Once the guard itself
// has been a sibling, its answer is known, and where it appeared before that no longer matters.
type Sightings { positions: List<Size> = [], is_answer_known: Bool = false }

fn survey(tree: Condition, catalog: Catalog) -> Survey {
  match tree {
    :check(name) => {
      var found = Survey { needs: Set.of(catalog.guards_of(name)) }
      if catalog.is_guard(name) { found.guards.add(name) }
      found
    }
    :negated(inner) => survey(inner, catalog)
    :all(parts) | :any(parts) => survey_group(parts, catalog)
  }
}

fn survey_group(parts: [Condition], catalog: Catalog) -> Survey {
  var group = Survey {}, sightings = Map<Text, Sightings>(), relied_on = Map<Size, Set<Text>>()
  for position, part in parts {
    Survey { rules, guards, needs } = take survey(part, catalog)
    var after = List<Size>()
    for guard in needs {
      seen = sightings.get_or_insert(guard, Sightings {})
      after.extend(seen.positions)
      for earlier in seen.positions { relied_on.get_or_insert(earlier, Set()).add(guard) }
      if not seen.is_answer_known { group.needs.add(guard) }
    }

    is_check = part is :check(_) | :negated(:check(_))
    for guard in guards {
      edit seen = sightings.get_or_insert(guard, Sightings {})

      // A part that needs the guard follows the earlier sightings, so it can stand for them.
      if is_check or needs.has(guard) { seen.positions.clear() }
      seen.positions.push(position)
      if is_check { seen.is_answer_known = true }
    }

    after.sort()
    after.dedup()
    group.rules.push(Rules { after, inside: rules })
    group.guards.add_all(guards)
  }

  for position, guards in relied_on {
    _ = hold(edit group.rules[position].inside, parts[position], guards)
  }

  group
}

// Holds each part of a branch that has one of the guards in it, at every depth, so that they run
// for the same inputs as before. Returns whether the branch has any.
fn hold(edit rules: List<Rules>, branch: Condition, guards: Set<Text>) -> Bool {
  match branch {
    :check(name) => guards.has(name)
    :negated(inner) => hold(edit rules, inner, guards)
    :all(parts) | :any(parts) => {
      var has_guard = false
      for position, part in parts {
        if hold(edit rules[position].inside, part, guards) {
          rules[position].is_held = true
          has_guard = true
        }
      }

      has_guard
    }
  }
}
