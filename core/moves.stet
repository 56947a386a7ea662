// Improves an order by moving one sibling at a time, going by what each move saves on the samples.
// That allows for checks that go together, which mean costs and pass rates can't.

import ./condition { Condition }
import ./marks { Marks, marks_of }
import ./precedence { Rules }
import ./schedule { least_gain }
import ./trials { Reading, Trial }
import ./turns { Turn }
import ./unmeasured { Gaps }
import ./waits { Roster, Ties }

// Trying every move takes time for each pair of siblings, so a longer row is taken in pieces.
const longest_row = 100

// Some of the parts in one row, with a bit for each.
type Members = i128

const every_member: Members = ~0

// An order that needs this is never the cheaper one, so it doesn't matter what its answer is.
const missing_reading = Reading { passed: false, cost: F64.infinity() }

// Returns the turns of the parts of a flat tree's top group. Once they're taken, no move within a
// row saves over a billionth of the tree's cost.
pub fn turns_by_trials(
  tree: Condition,
  rules: [Rules],
  gaps: Gaps,
  effects: Set<Text>,
  trials: [Trial],
) -> List<Turn> {
  var root = Node(tree, rules, gaps, marks_of(tree, effects), trials.size)
  for sample, trial in trials {
    var effect_count = 0
    root.look_up(tree, sample, trial, edit effect_count)
  }

  // A move changes which samples reach the groups below it, and what the groups above it cost.
  samples: List<Size> = List.filled_by(trials.size, sample => sample)
  loop {
    total = root.total()

    // An order that needs a missing answer gets a chance to move away from it.
    root.improve(samples, least_saving: if total.is_finite() { total * least_gain } else { 0.0 })
    if not (root.total() < total) { return root.turns() }
  }
}

// A branch, with what it gives on each sample when its parts are in their present order. A check
// has no parts. `position` is where it stood in its group at first, and `awaited` has the parts of
// its row that it has to follow, if they came before it.
type Node {
  position: Size = 0,
  ties: Ties = Ties {},
  awaited: Members = 0,
  is_held: Bool = false,
  has_side_effects: Bool,
  is_all: Bool,
  parts: List<Node> = [],
  readings: List<Reading>,
}

fn Node.new(tree: Condition, rules: [Rules], gaps: Gaps, marks: Marks, sample_count: Size) -> Node {
  var node = Node {
    has_side_effects: marks.has_side_effects,
    is_all: tree is :all(_),
    readings: List.filled(sample_count, missing_reading),
  }

  if tree is :all(parts) | :any(parts) {
    for position, part in parts {
      Rules { ties, is_held, inside } = rules[position]
      inner = Node(part, inside, gaps.inside[position], marks.inside[position], sample_count)
      awaited: Members = if gaps.inside[position].is_unmeasured() { every_member } else { 0 }
      node.parts.push(Node { ..inner, position, ties, awaited, is_held })
    }
  }

  node
}

// Fills in one sample's readings, before any part has moved.
fn Node.look_up(edit self, tree: Condition, sample: Size, trial: Trial, edit effect_count: Int) {
  match tree {
    :check(name) => {
      @readings[sample] = trial.get((name, effect_count)) else return
      if @has_side_effects { effect_count += 1 }
    }
    :negated(inner) => {
      @look_up(inner, sample, trial, edit effect_count)
      @readings[sample].passed = not @readings[sample].passed
    }
    :all(parts) | :any(parts) => {
      var has_stopped = false
      for at, part in parts {
        if has_stopped and @parts[at].has_side_effects { break }

        @parts[at].look_up(part, sample, trial, edit effect_count)
        if @parts[at].stops(sample, @is_all) { has_stopped = true }
      }

      @add_up(sample)
    }
  }
}

fn Node.stops(self, sample: Size, is_all: Bool) -> Bool { @readings[sample].passed != is_all }

// Works out a group's reading from those of its parts.
fn Node.add_up(edit self, sample: Size) {
  var reading = Reading { passed: @is_all, cost: 0.0 }
  for part in @parts {
    reading.cost += part.readings[sample].cost
    reading.passed = part.readings[sample].passed
    if reading.passed != @is_all { break }
  }

  @readings[sample] = reading
}

fn Node.total(self) -> F64 { @readings.sum(reading => reading.cost) }

fn Node.turns(self) -> List<Turn> {
  var turns = List.filled(@parts.size, Turn { number: 0 })
  for number, part in @parts { turns[part.position] = Turn { number, inside: part.turns() } }
  turns
}

// Gives each part, at every depth, one chance to move. `samples` are those that reach this branch.
fn Node.improve(edit self, samples: [Size], least_saving: F64) {
  if @parts.is_empty() { return }

  var row = Row { is_all: @is_all }, reaching = copy samples
  var parts = replace(edit @parts, [])
  for part in take parts {
    var improved = part

    // allow(may-not-terminate): a part is smaller than the group that it was taken out of.
    improved.improve(reaching, least_saving)

    // A part that can't move has a row to itself.
    if row.parts.size == longest_row
        or improved.is_fixed()
        or row.parts.last()?.is_fixed() == true {
      @parts.append(row.finish(least_saving))
    }

    row.add(improved, edit reaching)
  }

  @parts.append(row.finish(least_saving))
  for sample in 0..@readings.size { @add_up(sample) }
}

fn Node.is_fixed(self) -> Bool { @has_side_effects or @is_held }

// The parts of a row were neighbors at first, so no two have the same bit.
fn Node.bit(self) -> Members { Members(1) << (@position % longest_row) }

fn Node.waits_for(self, other: Node) -> Bool {
  other.position < @position and (@awaited & other.bit()) != 0
}

// Neighboring siblings that may change places, and the samples that reach the first of them.
type Row { is_all: Bool, parts: List<Node> = [], visits: List<Visit> = [] }

// `stop` is the place of the first part that stops a sample, or the row's size if none does.
type Visit { sample: Size, stop: Size }

// Adds a part at the end, and removes the samples that it stops from those that reach it.
fn Row.add(edit self, take part: Node, edit reaching: List<Size>) {
  if @parts.is_empty() { @visits = reaching.map(sample => Visit { sample, stop: 0 }) }

  reaching.retain(sample => not part.stops(sample, @is_all))
  @insert(@parts.size, part)
}

// Moves each part in turn to its best place, if that saves enough. Then it hands them all over.
fn Row.finish(edit self, least_saving: F64) -> List<Node> {
  @find_awaited()
  for position in @parts.map(part => part.position) {
    from = @parts.find_where(part => part.position == position) else panic("no part is lost")
    part = @remove(from)
    costs = @costs_by_place(part)
    best = @best_place(part, from, costs)
    @insert(if costs[from] - costs[best] > least_saving { best } else { from }, part)
  }

  replace(edit @parts, [])
}

// A part can be on thousands of rosters, so they're read once for the row, and not for each pair of
// its parts.
fn Row.find_awaited(edit self) {
  var members = Map<Roster, Members>()
  for part in @parts {
    for roster in part.ties.on { members.get_or_insert(roster, 0) |= part.bit() }
  }

  for edit part in @parts {
    for roster in part.ties.awaits { part.awaited |= members.get(roster) else 0 }
  }
}

fn Row.insert(edit self, place: Size, take part: Node) {
  for edit visit in @visits {
    if visit.stop < place { continue }
    visit.stop = if part.stops(visit.sample, @is_all) { place } else { visit.stop + 1 }
  }

  @parts.insert(place, part)
}

fn Row.remove(edit self, place: Size) -> Node {
  part = @parts.remove(place)
  for edit visit in @visits {
    if visit.stop > place {
      visit.stop -= 1
    } else if visit.stop == place {
      while visit.stop < @parts.size and not @parts[visit.stop].stops(visit.sample, @is_all) {
        visit.stop += 1
      }
    }
  }

  part
}

// Returns what the row would cost with this part in each place, leaving out what's the same for all
// of them: the other parts' costs on the samples that this one doesn't stop. Nothing is subtracted,
// so a huge cost in one place can't round away the difference between two others.
fn Row.costs_by_place(self, part: Node) -> List<F64> {
  var own = List.filled(@parts.size + 1, 0.0), others = List.filled(@parts.size + 1, 0.0)
  for visit in @visits {
    own[visit.stop] += part.readings[visit.sample].cost
    if not part.stops(visit.sample, @is_all) { continue }

    for at, other in @parts.first_items(visit.stop + 1) {
      others[at + 1] += other.readings[visit.sample].cost
    }
  }

  // The part runs on the samples that get as far as its place, and after the others ahead of it.
  for place in reverse 0..@parts.size { own[place] += own[place + 1] }
  for place in 0..@parts.size { others[place + 1] += others[place] }
  List.filled_by(own.size, place => own[place] + others[place])
}

// Returns the cheapest place that a part can get to without crossing a sibling that it's tied to.
fn Row.best_place(self, part: Node, from: Size, costs: [F64]) -> Size {
  var best = from
  for at in reverse 0..from {
    if part.waits_for(@parts[at]) { break }
    if costs[at] < costs[best] { best = at }
  }

  for at in from..@parts.size {
    if @parts[at].waits_for(part) { break }
    if costs[at + 1] < costs[best] { best = at + 1 }
  }

  best
}
