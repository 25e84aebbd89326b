// Which tests count, and who is credited for them.

part of promises

pub spec fn has_true_support(dossier: Dossier, report: Report) -> Bool {
  credits_only_what_counts(dossier, report.families, report.features)
    and credits_all_that_counts(dossier, report.families, report.features)
    and credits_nothing_stale(dossier, report.features)
    and shows_failures(dossier, report.families, report.features)
}

pub spec fn credits_only_what_counts(
  dossier: Dossier,
  families: Map<Text, Text>,
  findings: Map<Text, Finding>,
) -> Bool {
  every name, finding in findings {
    is_earned(finding.support, name, dossier.tests, families)
      and every test in finding.support.passes { may_count(dossier, families, test) }
  }
}

pub spec fn credits_all_that_counts(
  dossier: Dossier,
  families: Map<Text, Text>,
  findings: Map<Text, Finding>,
) -> Bool {
  every index, test in dossier.tests {
    if test.outcome == :passed and counts_at(dossier, families, index) {
      findings.has(test.feature) and is_credited(findings[test.feature].support, test, families)
    }
  }
}

// These are the harms that `counts_at` is there to prevent, stated without it. No feature rests on
// a pair that has failed at a later revision, or on a pass that's numbered below a change.
pub spec fn credits_nothing_stale(dossier: Dossier, findings: Map<Text, Finding>) -> Bool {
  every _, finding in findings {
    every pass in finding.support.passes {
      not has_failed_since(dossier, pass) and not is_outdated_by_number(dossier, pass)
    }
  }
}

// A failure doesn't block a feature, so the chair has to see each one that counts.
pub spec fn shows_failures(
  dossier: Dossier,
  families: Map<Text, Text>,
  findings: Map<Text, Finding>,
) -> Bool {
  every index, test in dossier.tests {
    if test.outcome == :failed and counts_at(dossier, families, index) {
      findings.has(test.feature) and findings[test.feature].support.failures.has(test)
    }
  }
}

// The test at this index is up to date, is between active implementations of two families, and is
// their newest result.
pub spec fn counts_at(dossier: Dossier, families: Map<Text, Text>, index: Int) -> Bool {
  test = dossier.tests.get(index) else return false
  names_are_listed(dossier, test)
    and are_active(dossier, test.sender, test.receiver)
    and is_up_to_date(dossier, test)
    and not need_changed_after(dossier, place_of(dossier, test.revision), test.feature)
    and are_independent(families, test.sender, test.receiver)
    and not is_superseded(dossier, index)
}

// It's one of the chair's tests, and it counts.
pub spec fn may_count(dossier: Dossier, families: Map<Text, Text>, test: Test) -> Bool {
  any index, listed in dossier.tests { listed == test and counts_at(dossier, families, index) }
}

// A revision's place in the draft's history. One that isn't listed comes before them all.
pub spec fn place_of(dossier: Dossier, revision: Text) -> Int {
  dossier.revisions.find_where(listed => listed.name == revision) else -1
}

pub spec fn changed_after(revisions: [Revision], place: Int, feature: Text) -> Bool {
  any later, revision in revisions { later > place and revision.changes.has(feature) }
}

// The revision tested is listed, and none after it changed the feature.
pub spec fn is_up_to_date(dossier: Dossier, test: Test) -> Bool {
  tested = place_of(dossier, test.revision)
  tested >= 0 and not changed_after(dossier.revisions, tested, test.feature)
}

// The group cares about changes to what a feature needs, and there's been one since this revision.
pub spec fn need_changed_after(dossier: Dossier, place: Int, feature: Text) -> Bool {
  opaque
  dossier.criteria.needed_changes_outdate and any need: Text {
    depends_on(dossier, feature, need) and changed_after(dossier.revisions, place, need)
  }
}

pub spec fn is_rerun(one: Test, other: Test) -> Bool {
  one.feature == other.feature and one.sender == other.sender and one.receiver == other.receiver
}

// The test at `one` is at a newer revision than that at `other`, or at the same and listed later.
pub spec fn is_newer(dossier: Dossier, one: Int, other: Int) -> Bool {
  require 0 <= one < dossier.tests.size, 0 <= other < dossier.tests.size

  place = place_of(dossier, dossier.tests[one].revision)
  other_place = place_of(dossier, dossier.tests[other].revision)
  place > other_place or place == other_place and one > other
}

// The same pair has a newer result for the same feature, in the same direction.
pub spec fn is_superseded(dossier: Dossier, index: Int) -> Bool {
  opaque
  0 <= index < dossier.tests.size and any other, rerun in dossier.tests {
    is_rerun(rerun, dossier.tests[index]) and is_newer(dossier, other, index)
  }
}

pub spec fn has_worked(dossier: Dossier, families: Map<Text, Text>, feature: Text) -> Bool {
  any test in dossier.tests {
    test.feature == feature and test.outcome == :passed and may_count(dossier, families, test)
  }
}

pub spec fn has_failed_since(dossier: Dossier, pass: Test) -> Bool {
  any test in dossier.tests {
    test == Test { ..pass, outcome: :failed, revision: test.revision }
      and place_of(dossier, test.revision) > place_of(dossier, pass.revision)
  }
}

// A revision that's numbered above the one tested changed the feature, wherever it's listed.
pub spec fn is_outdated_by_number(dossier: Dossier, test: Test) -> Bool {
  any revision in dossier.revisions {
    is_numbered_above(revision.name, test.revision) and revision.changes.has(test.feature)
  }
}

// A feature's passes are passes of that feature, from among these tests, and each family that's
// credited with a role took it in one of them.
pub spec fn is_earned(
  support: Support,
  feature: Text,
  tests: [Test],
  families: Map<Text, Text>,
) -> Bool {
  (every test in support.passes {
    tests.has(test) and test.feature == feature and test.outcome == :passed
  })
    and (every family in support.senders {
      any test in support.passes { families.get(test.sender) == family }
    })
    and every family in support.receivers {
      any test in support.passes { families.get(test.receiver) == family }
    }
}

// A pass is among the feature's passes, and its two families are credited with their roles.
pub spec fn is_credited(support: Support, test: Test, families: Map<Text, Text>) -> Bool {
  support.passes.has(test)
    and (families.get(test.sender) is some(sender) and support.senders.has(sender))
    and (families.get(test.receiver) is some(receiver) and support.receivers.has(receiver))
}
