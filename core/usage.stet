// Which checks a tree uses, and which of them it repeats.

import ./condition { Condition }
import ./layout { names_in }

// `used` is in the order that the checks first appear. `names` lets claims speak of every
// appearance.
pub type Usage {
  pub readonly used: Set<Text>,
  pub readonly repeated: Set<Text>,
  pub readonly names: ProofOnly<List<Text>>,
}
  claim every name in @names { @used.has(name) }
  claim every name in @used { @names.has(name) }
  claim every name: Text { @repeated.has(name) == (@names.count_of(name) > 1) }

pub fn Usage.new(tree: Condition) -> Usage {
  claim result.names == names_in(tree)

  names = tree.names()
  var used = Set<Text>(), repeated = Set<Text>()
  for at, name in names {
    invariant every other: Text {
      used.has(other) == (names[..at].count_of(other) > 0)
        and repeated.has(other) == (names[..at].count_of(other) > 1)
    }

    if not used.add(name) { repeated.add(name) }
  }

  Usage { used, repeated, names: proof_only(names) }
}
