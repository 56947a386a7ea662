// The notes about guards that one tree has to meet. A plain guard is a list of one.

import ./checks { Check, Note }
import ./condition { Condition }
import ./reach { reaches }

// A list of guards can be long, and many checks can share it, so each different one has a number.
// `by_guard` has the lists that a guard is in, and `by_check` the lists that a check needs.
pub type Notes {
  pub readonly lists: List<List<Text>> = [],
  numbers: Map<List<Text>, Size> = Map(),
  pub readonly by_guard: Map<Text, List<Size>> = Map(),
  pub readonly by_check: Map<Text, List<Size>> = Map(),
}
  claim every guards, number in @numbers { @lists.get(number) == guards }
  claim every guard: Text, number: Size {
    is_filed(@by_guard, guard, number) == (@lists.get(number) is some(guards) and guards.has(guard))
  }
  claim every _, numbers in @by_check {
    every number in numbers { number < @lists.size }
  }

// A note, with its list's number in place of the list.
pub data Entry { list: Size, check: Text }

pub fn Notes.new() -> Notes {
  claim every note: Note { not result.has(note) }

  Notes {}
}

pub fn Notes.add_guards(edit self, check: Check) {
  claim every note: Note { @has(note) == ((old self).has(note) or check.has_note(note)) }

  for at, guard in check.guards {
    invariant every note: Note {
      @has(note)
        == ((old self).has(note)
          or (note.check == check.name and note.guards is [only] and check.guards[..at].has(only)))
    }

    @add([guard], check.name)
  }

  spec plain = self
  for at, guards in check.guard_lists {
    invariant every note: Note {
      @has(note)
        == (plain.has(note)
          or (note.check == check.name and check.guard_lists[..at].has(note.guards)))
    }

    @add(guards, check.name)
  }
}

fn Notes.add(edit self, take guards: List<Text>, check: Str) {
  claim every note: Note {
    @has(note) == ((old self).has(note) or (note.guards == old guards and note.check == check))
  }

  number = @number_for(guards)
  @by_check.get_or_insert(check, []).push(number)
}

fn Notes.number_for(edit self, take guards: List<Text>) -> Size {
  claim @lists.get(result) == old guards and (old @lists).is_prefix_of(@lists)
  claim identical(@by_check, old @by_check)

  if @numbers.get(guards) is some(number) { return number }

  number = @lists.size
  file_under(edit @by_guard, guards, number)
  @numbers[guards] = number
  @lists.push(guards)
  number
}

fn file_under(edit by_guard: Map<Text, List<Size>>, guards: [Text], added: Size) {
  claim every guard: Text, number: Size {
    is_filed(by_guard, guard, number)
      == (is_filed(old by_guard, guard, number) or (number == added and guards.has(guard)))
  }

  for guard in guards { by_guard.get_or_insert(guard, []).push(added) }
}

pub fn Notes.is_guard(self, name: Str) -> Bool { @by_guard.has(name) }

// Says whether some check has no other guard that would do in place of this one.
pub fn Notes.is_plain_guard(self, name: Str) -> Bool {
  alone: List<Text> = [name]
  @numbers.has(alone)
}

pub fn Notes.has_choices(self) -> Bool { @lists.any(guards => guards.size > 1) }

pub spec fn Notes.are_met_by(self, tree: Condition) -> Bool {
  every note: Note {
    if @has(note) { not reaches(tree, note.check, :without(note)) }
  }
}

pub fn Notes.note_for(self, entry: Entry) -> Note {
  Note { guards: @lists[entry.list], check: entry.check }
}

pub spec fn Notes.has_entry(self, entry: Entry) -> Bool {
  @by_check.get(entry.check) is some(numbers) and numbers.has(entry.list)
}

pub spec fn Notes.has(self, note: Note) -> Bool {
  @by_check.get(note.check) is some(numbers)
    and any number in numbers { @lists.get(number) == note.guards }
}

pub spec fn Notes.is_guarded(self, check: Str) -> Bool { @by_check.has(check) }

// The guard is in one of the check's lists.
pub spec fn Notes.is_guard_of(self, guard: Str, check: Str) -> Bool {
  @by_check.get(check) is some(numbers)
    and any number in numbers { @lists.get(number) is some(guards) and guards.has(guard) }
}

pub spec fn Notes.has_guards_of(self, check: Check) -> Bool {
  every note: Note {
    if check.has_note(note) { @has(note) }
  }
}

pub spec fn Notes.come_from(self, checks: [Check]) -> Bool {
  every note: Note {
    if @has(note) {
      any check in checks { check.has_note(note) }
    }
  }
}

// Having a check's notes makes each guard in them one of its guards.
pub proof fn guards_are_known(notes: Notes, check: Check) {
  claim if notes.has_guards_of(check) and check.is_guarded() {
    notes.is_guarded(check.name)
      and every guard in check.every_guard() { notes.is_guard_of(guard, check.name) }
  }

  if notes.has_guards_of(check) {
    prove every guard in check.guards { notes.has(Note { guards: [guard], check: check.name }) }
    prove every guards in check.guard_lists { notes.has(Note { guards, check: check.name }) }
  }
}

spec fn is_filed(by_guard: Map<Text, List<Size>>, guard: Str, number: Size) -> Bool {
  by_guard.get(guard) is some(numbers) and numbers.has(number)
}
