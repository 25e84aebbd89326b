// What becomes of a withdrawn implementation.

part of promises

pub spec fn leaves_out_withdrawn(dossier: Dossier, report: Report) -> Bool {
  omits_withdrawn(dossier, report.families)
    and credits_only_active(dossier, report.features)
    and records_withdrawn_tests(dossier, report.discarded)
    and pairs_only_active(dossier, report.plan.pairings)
    and if report.event is some(timetable) { books_only_active(dossier, timetable.rounds) }
}

pub spec fn credits_only_active(dossier: Dossier, findings: Map<Text, Finding>) -> Bool {
  every _, finding in findings {
    every pass in finding.support.passes { are_active(dossier, pass.sender, pass.receiver) }
  }
}

// The chair keeps the record of each test with a withdrawn implementation.
pub spec fn records_withdrawn_tests(dossier: Dossier, discarded: [Discarded]) -> Bool {
  every index, test in dossier.tests {
    are_active(dossier, test.sender, test.receiver)
      or is_listed_as_withdrawn(dossier, discarded, index)
  }
}

pub spec fn pairs_only_active(dossier: Dossier, pairings: [Pairing]) -> Bool {
  every pairing in pairings {
    every _, _ in pairing.features { are_active(dossier, pairing.sender, pairing.receiver) }
  }
}

pub spec fn books_only_active(dossier: Dossier, rounds: [BookedRound]) -> Bool {
  every round in rounds {
    every meeting in round.meetings {
      every test in meeting.tests { are_active(dossier, test.sender, test.receiver) }
    }
  }
}

pub spec fn is_withdrawn(dossier: Dossier, name: Text) -> Bool {
  dossier.implementations.has(name) and dossier.implementations[name].is_withdrawn
}

pub spec fn is_active(dossier: Dossier, name: Text) -> Bool {
  dossier.implementations.has(name) and not dossier.implementations[name].is_withdrawn
}

pub spec fn are_active(dossier: Dossier, one: Text, other: Text) -> Bool {
  is_active(dossier, one) and is_active(dossier, other)
}

// No withdrawn implementation is in a family, or gives one its name.
pub spec fn omits_withdrawn(dossier: Dossier, families: Map<Text, Text>) -> Bool {
  every name, family in families {
    not is_withdrawn(dossier, name) and not is_withdrawn(dossier, family)
  }
}

// The test at this index is listed under its own number, as discarded for a withdrawal.
pub spec fn is_listed_as_withdrawn(dossier: Dossier, discarded: [Discarded], index: Int) -> Bool {
  test = dossier.tests.get(index) else return false
  discarded.has(Discarded { number: index + 1, test, reason: :withdrawn })
}
