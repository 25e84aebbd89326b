// Which dossiers can be reviewed.

part of promises

// There's something to review, each name refers to exactly one thing of the right kind, and the
// revisions' numbers don't contradict their order.
pub spec fn is_valid(dossier: Dossier) -> Bool {
  dossier.revisions.size > 0
    and dossier.features.size > 0
    and revisions_are_valid(dossier, dossier.revisions)
    and are_in_order(dossier.revisions)
    and (every _, feature in dossier.features { are_features(dossier, feature.needs) })
    and implementations_are_valid(dossier)
    and codebases_are_valid(dossier)
    and (if dossier.event is some(event) { rounds_are_valid(dossier, event.rounds) })
    and every test in dossier.tests { names_are_listed(dossier, test) }
}

pub spec fn revisions_are_valid(dossier: Dossier, revisions: [Revision]) -> Bool {
  every at, revision in revisions {
    are_features(dossier, revision.changes)
      and every earlier in 0..at { revisions[earlier].name != revision.name }
  }
}

pub spec fn are_in_order(revisions: [Revision]) -> Bool {
  opaque
  every at, revision in revisions {
    every earlier in 0..at {
      not is_numbered_above(revisions[earlier].name, revision.name)
    }
  }
}

// The names differ only in the number that they end with, and the first has the larger one.
pub spec fn is_numbered_above(one: Text, other: Text) -> Bool {
  opaque
  digits_of(one).size > 0
    and digits_of(other).size > 0
    and stem_of(one) == stem_of(other)
    and value_of_digits(digits_of(one), 10) > value_of_digits(digits_of(other), 10)
}

// All of a name up to the digits that it ends with.
pub spec fn stem_of(name: Text) -> [u8] {
  last = name.bytes.find_last_where(byte => not '0' <= byte <= '9') else return []
  name.bytes[..last + 1]
}

pub spec fn digits_of(name: Text) -> [u8] { name.bytes[stem_of(name).size..] }

pub spec fn implementations_are_valid(dossier: Dossier) -> Bool {
  every _, implementation in dossier.implementations {
    are_ancestors(dossier, implementation.ancestors)
      and are_features(dossier, implementation.cannot_send)
      and are_features(dossier, implementation.cannot_receive)
  }
}

pub spec fn codebases_are_valid(dossier: Dossier) -> Bool {
  every name, codebase in dossier.codebases {
    not dossier.implementations.has(name) and are_ancestors(dossier, codebase.ancestors)
  }
}

pub spec fn rounds_are_valid(dossier: Dossier, rounds: [Round]) -> Bool {
  every at, round in rounds {
    (every name in round.present { dossier.implementations.has(name) })
      and every earlier in 0..at { rounds[earlier].name != round.name }
  }
}

pub spec fn are_features(dossier: Dossier, names: [Text]) -> Bool {
  every name in names { dossier.features.has(name) }
}

pub spec fn are_ancestors(dossier: Dossier, names: [Text]) -> Bool {
  every name in names {
    dossier.implementations.has(name) or dossier.codebases.has(name)
  }
}

pub spec fn names_are_listed(dossier: Dossier, test: Test) -> Bool {
  dossier.features.has(test.feature)
    and dossier.implementations.has(test.sender)
    and dossier.implementations.has(test.receiver)
    and any revision in dossier.revisions { revision.name == test.revision }
}
