// What becomes of a withdrawn implementation.

part of promises

pub spec fn is_withdrawn(dossier: Dossier, name: Text) -> Bool {
  dossier.implementations.has(name) and dossier.implementations[name].is_withdrawn
}

pub spec fn is_active(dossier: Dossier, name: Text) -> Bool {
  dossier.implementations.has(name) and not dossier.implementations[name].is_withdrawn
}

pub spec fn are_active(dossier: Dossier, one: Text, other: Text) -> Bool {
  is_active(dossier, one) and is_active(dossier, other)
}

// No withdrawn implementation is in a family, or gives one its name.
pub spec fn omits_withdrawn(dossier: Dossier, families: Map<Text, Text>) -> Bool {
  every name, family in families {
    not is_withdrawn(dossier, name) and not is_withdrawn(dossier, family)
  }
}

// The test at this index is listed under its own number, as discarded for a withdrawal.
pub spec fn is_listed_as_withdrawn(dossier: Dossier, discarded: [Discarded], index: Int) -> Bool {
  test = dossier.tests.get(index) else return false
  discarded.has(Discarded { number: index + 1, test, reason: :withdrawn })
}
