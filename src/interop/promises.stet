// The rules that a review keeps, in terms of what the chair wrote. They're only for claims, and
// share no code with the review.

import ./dossier { Dossier, Event, Quorum, Revision, Round, Test }
import ./evidence { Discarded }
import ./plans { Pairing, Plan, Shortfall }
import ./readiness { Finding, Support }
import ./timetables { BookedRound, Booking, Meeting }

// There's something to review, each name refers to exactly one thing of the right kind, and the
// revisions' numbers don't contradict their order.
pub spec fn is_valid(dossier: Dossier) -> Bool {
  dossier.revisions.size > 0
    and dossier.features.size > 0
    and revisions_are_valid(dossier, dossier.revisions)
    and are_in_order(dossier.revisions)
    and (every _, feature in dossier.features { are_features(dossier, feature.needs) })
    and implementations_are_valid(dossier)
    and codebases_are_valid(dossier)
    and (if dossier.event is some(event) { rounds_are_valid(dossier, event.rounds) })
    and every test in dossier.tests { names_are_listed(dossier, test) }
}

pub spec fn revisions_are_valid(dossier: Dossier, revisions: [Revision]) -> Bool {
  every at, revision in revisions {
    are_features(dossier, revision.changes)
      and every earlier in 0..at { revisions[earlier].name != revision.name }
  }
}

pub spec fn are_in_order(revisions: [Revision]) -> Bool {
  opaque
  every at, revision in revisions {
    every earlier in 0..at {
      not is_numbered_above(revisions[earlier].name, revision.name)
    }
  }
}

// The names differ only in the number that they end with, and the first has the larger one.
pub spec fn is_numbered_above(one: Text, other: Text) -> Bool {
  opaque
  digits_of(one).size > 0
    and digits_of(other).size > 0
    and stem_of(one) == stem_of(other)
    and value_of_digits(digits_of(one), 10) > value_of_digits(digits_of(other), 10)
}

// All of a name up to the digits that it ends with.
pub spec fn stem_of(name: Text) -> [u8] {
  last = name.bytes.find_last_where(byte => not '0' <= byte <= '9') else return []
  name.bytes[..last + 1]
}

pub spec fn digits_of(name: Text) -> [u8] { name.bytes[stem_of(name).size..] }

pub spec fn implementations_are_valid(dossier: Dossier) -> Bool {
  every _, implementation in dossier.implementations {
    are_ancestors(dossier, implementation.ancestors)
      and are_features(dossier, implementation.cannot_send)
      and are_features(dossier, implementation.cannot_receive)
  }
}

pub spec fn codebases_are_valid(dossier: Dossier) -> Bool {
  every name, codebase in dossier.codebases {
    not dossier.implementations.has(name) and are_ancestors(dossier, codebase.ancestors)
  }
}

pub spec fn rounds_are_valid(dossier: Dossier, rounds: [Round]) -> Bool {
  every at, round in rounds {
    (every name in round.present { dossier.implementations.has(name) })
      and every earlier in 0..at { rounds[earlier].name != round.name }
  }
}

pub spec fn are_features(dossier: Dossier, names: [Text]) -> Bool {
  every name in names { dossier.features.has(name) }
}

pub spec fn are_ancestors(dossier: Dossier, names: [Text]) -> Bool {
  every name in names {
    dossier.implementations.has(name) or dossier.codebases.has(name)
  }
}

pub spec fn names_are_listed(dossier: Dossier, test: Test) -> Bool {
  dossier.features.has(test.feature)
    and dossier.implementations.has(test.sender)
    and dossier.implementations.has(test.receiver)
    and any revision in dossier.revisions { revision.name == test.revision }
}

pub spec fn is_withdrawn(dossier: Dossier, name: Text) -> Bool {
  dossier.implementations.has(name) and dossier.implementations[name].is_withdrawn
}

pub spec fn is_active(dossier: Dossier, name: Text) -> Bool {
  dossier.implementations.has(name) and not dossier.implementations[name].is_withdrawn
}

pub spec fn are_active(dossier: Dossier, one: Text, other: Text) -> Bool {
  is_active(dossier, one) and is_active(dossier, other)
}

// No withdrawn implementation is in a family, or gives one its name.
pub spec fn omits_withdrawn(dossier: Dossier, families: Map<Text, Text>) -> Bool {
  every name, family in families {
    not is_withdrawn(dossier, name) and not is_withdrawn(dossier, family)
  }
}

// Both have a family, and they aren't the same one.
pub spec fn are_independent(families: Map<Text, Text>, one: Text, other: Text) -> Bool {
  families.has(one) and families.has(other) and families[one] != families[other]
}

pub spec fn same_family(families: Map<Text, Text>, one: Text, other: Text) -> Bool {
  families.has(one) and families.get(one) == families.get(other)
}

// The length of a chain, which has no limit.
pub spec data Steps { count: Int }

// The dossier lists `parent` among the ancestors of this implementation or codebase.
pub spec fn is_child(dossier: Dossier, child: Text, parent: Text) -> Bool {
  dossier.implementations.has(child) and dossier.implementations[child].ancestors.has(parent)
    or dossier.codebases.has(child) and dossier.codebases[child].ancestors.has(parent)
}

// It's that ancestor or its code came from there, however indirectly.
pub spec fn descends_from(dossier: Dossier, name: Text, ancestor: Text) -> Bool {
  opaque
  any steps: Steps { descends_within(dossier, name, ancestor, steps.count) }
}

pub spec fn descends_within(dossier: Dossier, name: Text, ancestor: Text, steps: Int) -> Bool {
  decreases max(steps, 0)

  name == ancestor
    or steps > 0 and any child: Text {
      is_child(dossier, child, ancestor) and descends_within(dossier, name, child, steps - 1)
    }
}

// Every active implementation has a family, which is also that of all that it descends from, except
// what's withdrawn.
pub spec fn joins_ancestors(dossier: Dossier, families: Map<Text, Text>) -> Bool {
  opaque
  every name, _ in dossier.implementations {
    every ancestor: Text {
      if is_active(dossier, name) and descends_from(dossier, name, ancestor) {
        is_withdrawn(dossier, ancestor) or same_family(families, name, ancestor)
      }
    }
  }
}

// The spec's rule: active implementations that share a code ancestor count as one, even if that
// ancestor is withdrawn.
pub spec fn counts_relatives_as_one(dossier: Dossier, families: Map<Text, Text>) -> Bool {
  opaque
  every one, _ in dossier.implementations {
    every other, _ in dossier.implementations {
      every ancestor: Text {
        if are_active(dossier, one, other)
            and descends_from(dossier, one, ancestor)
            and descends_from(dossier, other, ancestor) {
          same_family(families, one, other)
        }
      }
    }
  }
}

// Two implementations are only in one family if that rule leaves no way to keep them apart.
pub spec fn joins_only_relatives(dossier: Dossier, families: Map<Text, Text>) -> Bool {
  opaque
  every grouping: Map<Text, Text> {
    every one, _ in dossier.implementations {
      every other, _ in dossier.implementations {
        if counts_relatives_as_one(dossier, grouping) and same_family(families, one, other) {
          same_family(grouping, one, other)
        }
      }
    }
  }
}

// It's the other feature or needs it, however indirectly.
pub spec fn depends_on(dossier: Dossier, feature: Text, other: Text) -> Bool {
  opaque
  any steps: Steps { depends_within(dossier, feature, other, steps.count) }
}

pub spec fn depends_within(dossier: Dossier, feature: Text, other: Text, steps: Int) -> Bool {
  decreases max(steps, 0)

  feature == other
    or steps > 0 and dossier.features.has(feature) and any need in dossier.features[feature].needs {
      depends_within(dossier, need, other, steps - 1)
    }
}

// A revision's place in the draft's history. One that isn't listed comes before them all.
pub spec fn place_of(dossier: Dossier, revision: Text) -> Int {
  dossier.revisions.find_where(listed => listed.name == revision) else -1
}

pub spec fn changed_after(revisions: [Revision], place: Int, feature: Text) -> Bool {
  any later, revision in revisions { later > place and revision.changes.has(feature) }
}

// The revision tested is listed, and none after it changed the feature.
pub spec fn is_up_to_date(dossier: Dossier, test: Test) -> Bool {
  tested = place_of(dossier, test.revision)
  tested >= 0 and not changed_after(dossier.revisions, tested, test.feature)
}

// The group cares about changes to what a feature needs, and there's been one since this revision.
pub spec fn need_changed_after(dossier: Dossier, place: Int, feature: Text) -> Bool {
  opaque
  dossier.criteria.needed_changes_outdate and any need: Text {
    depends_on(dossier, feature, need) and changed_after(dossier.revisions, place, need)
  }
}

pub spec fn is_rerun(one: Test, other: Test) -> Bool {
  one.feature == other.feature and one.sender == other.sender and one.receiver == other.receiver
}

// The test at `one` is at a newer revision than that at `other`, or at the same and listed later.
pub spec fn is_newer(dossier: Dossier, one: Int, other: Int) -> Bool {
  require 0 <= one < dossier.tests.size, 0 <= other < dossier.tests.size

  place = place_of(dossier, dossier.tests[one].revision)
  other_place = place_of(dossier, dossier.tests[other].revision)
  place > other_place or place == other_place and one > other
}

// The same pair has a newer result for the same feature, in the same direction.
pub spec fn is_superseded(dossier: Dossier, index: Int) -> Bool {
  opaque
  0 <= index < dossier.tests.size and any other, rerun in dossier.tests {
    is_rerun(rerun, dossier.tests[index]) and is_newer(dossier, other, index)
  }
}

// The test at this index is up to date, is between active implementations of two families, and is
// their newest result.
pub spec fn counts_at(dossier: Dossier, families: Map<Text, Text>, index: Int) -> Bool {
  test = dossier.tests.get(index) else return false
  names_are_listed(dossier, test)
    and are_active(dossier, test.sender, test.receiver)
    and is_up_to_date(dossier, test)
    and not need_changed_after(dossier, place_of(dossier, test.revision), test.feature)
    and are_independent(families, test.sender, test.receiver)
    and not is_superseded(dossier, index)
}

// The test at this index is listed under its own number, as discarded for a withdrawal.
pub spec fn is_listed_as_withdrawn(dossier: Dossier, discarded: [Discarded], index: Int) -> Bool {
  test = dossier.tests.get(index) else return false
  discarded.has(Discarded { number: index + 1, test, reason: :withdrawn })
}

// It's one of the chair's tests, and it counts.
pub spec fn may_count(dossier: Dossier, families: Map<Text, Text>, test: Test) -> Bool {
  any index, listed in dossier.tests { listed == test and counts_at(dossier, families, index) }
}

pub spec fn has_worked(dossier: Dossier, families: Map<Text, Text>, feature: Text) -> Bool {
  any test in dossier.tests {
    test.feature == feature and test.outcome == :passed and may_count(dossier, families, test)
  }
}

pub spec fn has_failed_since(dossier: Dossier, pass: Test) -> Bool {
  any test in dossier.tests {
    test == Test { ..pass, outcome: :failed, revision: test.revision }
      and place_of(dossier, test.revision) > place_of(dossier, pass.revision)
  }
}

// A revision that's numbered above the one tested changed the feature, wherever it's listed.
pub spec fn is_outdated_by_number(dossier: Dossier, test: Test) -> Bool {
  any revision in dossier.revisions {
    is_numbered_above(revision.name, test.revision) and revision.changes.has(test.feature)
  }
}

// A feature's passes are passes of that feature, from among these tests, and each family that's
// credited with a role took it in one of them.
pub spec fn is_earned(
  support: Support,
  feature: Text,
  tests: [Test],
  families: Map<Text, Text>,
) -> Bool {
  (every test in support.passes {
    tests.has(test) and test.feature == feature and test.outcome == :passed
  })
    and (every family in support.senders {
      any test in support.passes { families.get(test.sender) == family }
    })
    and every family in support.receivers {
      any test in support.passes { families.get(test.receiver) == family }
    }
}

// A pass is among the feature's passes, and its two families are credited with their roles.
pub spec fn is_credited(support: Support, test: Test, families: Map<Text, Text>) -> Bool {
  support.passes.has(test)
    and (families.get(test.sender) is some(sender) and support.senders.has(sender))
    and (families.get(test.receiver) is some(receiver) and support.receivers.has(receiver))
}

// It's mandatory, or a mandatory feature needs it, however indirectly.
pub spec fn is_essential(dossier: Dossier, feature: Text) -> Bool {
  opaque
  any name, other in dossier.features {
    not other.is_optional and depends_on(dossier, name, feature)
  }
}

pub spec fn quorum_of(dossier: Dossier, feature: Text) -> Quorum {
  if is_essential(dossier, feature) {
    dossier.criteria.mandatory
  } else {
    dossier.criteria.optional
  }
}

// The findings are for just the dossier's features, and each states the criteria that apply to it.
pub spec fn states_criteria(dossier: Dossier, findings: Map<Text, Finding>) -> Bool {
  (every name, _ in dossier.features { findings.has(name) }) and every name, finding in findings {
    dossier.features.has(name)
      and finding.is_essential == is_essential(dossier, name)
      and finding.quorum == quorum_of(dossier, name)
  }
}

pub spec fn has_quorum(dossier: Dossier, feature: Text, support: Support) -> Bool {
  support.senders.size >= quorum_of(dossier, feature).senders
    and support.receivers.size >= quorum_of(dossier, feature).receivers
}

// Every feature has a finding. One that's called ready has enough senders and receivers, and all
// that it needs is ready.
pub spec fn is_ready_only_with_quorum(dossier: Dossier, findings: Map<Text, Finding>) -> Bool {
  every name, feature in dossier.features {
    findings.has(name)
      and if findings[name].is_ready {
        has_quorum(dossier, name, findings[name].support) and every need in feature.needs {
          if findings.has(need) { findings[need].is_ready }
        }
      }
  }
}

// A feature is only called unready if it, or something that it depends on, lacks its quorum.
pub spec fn is_unready_only_for_cause(dossier: Dossier, findings: Map<Text, Finding>) -> Bool {
  every name, finding in findings {
    finding.is_ready or any other, cause in findings {
      depends_on(dossier, name, other) and not has_quorum(dossier, other, cause.support)
    }
  }
}

// A feature waits for just the other features in its `needs` that are unready, and names each once.
pub spec fn states_waits(dossier: Dossier, findings: Map<Text, Finding>) -> Bool {
  opaque
  every name, feature in dossier.features {
    findings.get(name) is some(finding)
      and has_no_repeats(finding.unready_needs)
      and (every need in finding.unready_needs { feature.needs.has(need) })
      and every need in feature.needs {
        if findings.get(need) is some(needed) {
          finding.unready_needs.has(need) == (need != name and not needed.is_ready)
        }
      }
  }
}

pub spec fn has_no_repeats(names: [Text]) -> Bool {
  every at, name in names {
    every earlier in 0..at { names[earlier] != name }
  }
}

// Mandatory features are essential, and so is all that an essential feature needs.
pub spec fn finds_essentials(dossier: Dossier, findings: Map<Text, Finding>) -> Bool {
  every name, feature in dossier.features {
    findings.has(name)
      and (feature.is_optional or findings[name].is_essential)
      and if findings[name].is_essential {
        every need in feature.needs {
          if findings.has(need) { findings[need].is_essential }
        }
      }
  }
}

// No mandatory feature is cut, and nor is anything that a remaining feature needs.
pub spec fn is_safe_cut(dossier: Dossier, cut: [Text]) -> Bool {
  every name, feature in dossier.features {
    if cut.has(name) {
      feature.is_optional
    } else {
      every need in feature.needs { not cut.has(need) }
    }
  }
}

// Some feature remains after the cut, and each one that does is ready.
pub spec fn leaves_ready(findings: Map<Text, Finding>, cut: [Text]) -> Bool {
  (any name, _ in findings { not cut.has(name) })
    and every name, finding in findings { finding.is_ready or cut.has(name) }
}

// They're active implementations of two families, and neither is asked for a role that it lacks.
pub spec fn can_test(
  dossier: Dossier,
  families: Map<Text, Text>,
  feature: Text,
  sender: Text,
  receiver: Text,
) -> Bool {
  are_active(dossier, sender, receiver)
    and not dossier.implementations[sender].cannot_send.has(feature)
    and not dossier.implementations[receiver].cannot_receive.has(feature)
    and are_independent(families, sender, receiver)
}

// Each proposed test is of a listed feature, by a pair that can test it.
pub spec fn can_be_run(dossier: Dossier, families: Map<Text, Text>, pairings: [Pairing]) -> Bool {
  every pairing in pairings {
    every feature, _ in pairing.features {
      dossier.features.has(feature)
        and can_test(dossier, families, feature, pairing.sender, pairing.receiver)
    }
  }
}

pub spec type Role = sending | receiving

pub spec fn taker(role: Role, sender: Text, receiver: Text) -> Text {
  if role == :sending { sender } else { receiver }
}

// The plan has a member of this family take this role in a test of the feature.
pub spec fn would_show(
  pairings: [Pairing],
  families: Map<Text, Text>,
  feature: Text,
  role: Role,
  family: Text,
) -> Bool {
  any pairing in pairings {
    pairing.features.has(feature)
      and families.get(taker(role, pairing.sender, pairing.receiver)) == family
  }
}

// No test that could be run would add a family to these in this role.
pub spec fn is_exhausted(
  dossier: Dossier,
  families: Map<Text, Text>,
  feature: Text,
  role: Role,
  shown: Set<Text>,
) -> Bool {
  every sender, _ in dossier.implementations {
    every receiver, _ in dossier.implementations {
      if can_test(dossier, families, feature, sender, receiver) {
        shown.has(families[taker(role, sender, receiver)])
      }
    }
  }
}

// `reached` has the families that are already shown, and is `lacking` short of the role's quorum.
// It's only short if nothing more could be tested.
pub spec fn is_enough(
  dossier: Dossier,
  families: Map<Text, Text>,
  feature: Text,
  role: Role,
  finding: Finding,
  reached: Set<Text>,
  lacking: Int,
) -> Bool {
  quorum = if role == :sending { finding.quorum.senders } else { finding.quorum.receivers }
  (every family in shown_in(finding, role) { reached.has(family) })
    and lacking == max(quorum - reached.size, 0)
    and (lacking == 0 or is_exhausted(dossier, families, feature, role, reached))
}

pub spec fn shown_in(finding: Finding, role: Role) -> Set<Text> {
  if role == :sending { finding.support.senders } else { finding.support.receivers }
}

// What the plan says that a feature would still lack in a role.
pub spec fn shortfall_of(plan: Plan, feature: Text, role: Role) -> Int {
  shortfall = plan.shortfalls.first_where(listed => listed.feature == feature) else return 0
  if role == :sending { shortfall.senders } else { shortfall.receivers }
}

// If the proposed tests pass, they and the passes so far reach enough families in this role.
pub spec fn closes_gap(
  dossier: Dossier,
  families: Map<Text, Text>,
  feature: Text,
  role: Role,
  finding: Finding,
  plan: Plan,
) -> Bool {
  any reached: Set<Text> {
    is_enough(dossier, families, feature, role, finding, reached, shortfall_of(plan, feature, role))
      and every family in reached {
        shown_in(finding, role).has(family)
          or would_show(plan.pairings, families, feature, role, family)
      }
  }
}

pub spec fn closes_gaps(
  dossier: Dossier,
  families: Map<Text, Text>,
  findings: Map<Text, Finding>,
  plan: Plan,
) -> Bool {
  every feature, finding in findings {
    closes_gap(dossier, families, feature, :sending, finding, plan)
      and closes_gap(dossier, families, feature, :receiving, finding, plan)
  }
}

pub spec fn takes_part(test: Booking, name: Text) -> Bool {
  test.sender == name or test.receiver == name
}

// The same two implementations run from one test up to the limit, and can run each of them.
pub spec fn can_be_held(
  dossier: Dossier,
  families: Map<Text, Text>,
  limit: Int,
  meeting: Meeting,
) -> Bool {
  1 <= meeting.tests.size <= limit and every test in meeting.tests {
    dossier.features.has(test.feature)
      and can_test(dossier, families, test.feature, test.sender, test.receiver)
      and takes_part(test, meeting.tests[0].sender)
      and takes_part(test, meeting.tests[0].receiver)
  }
}

pub spec fn is_attended(meeting: Meeting, present: [Text]) -> Bool {
  every test in meeting.tests { present.has(test.sender) and present.has(test.receiver) }
}

pub spec fn is_in(meeting: Meeting, name: Text) -> Bool {
  any test in meeting.tests { takes_part(test, name) }
}

pub spec fn books_nobody_twice(meetings: [Meeting]) -> Bool {
  every at, meeting in meetings {
    every earlier in 0..at {
      every test in meeting.tests {
        not is_in(meetings[earlier], test.sender) and not is_in(meetings[earlier], test.receiver)
      }
    }
  }
}

// Each meeting can be held, by two who are present and who have no other.
pub spec fn fits_round(
  dossier: Dossier,
  families: Map<Text, Text>,
  limit: Int,
  present: [Text],
  meetings: [Meeting],
) -> Bool {
  books_nobody_twice(meetings) and every meeting in meetings {
    can_be_held(dossier, families, limit, meeting) and is_attended(meeting, present)
  }
}

// These are the event's rounds, in order, and each one's meetings fit it.
pub spec fn fits_event(
  dossier: Dossier,
  families: Map<Text, Text>,
  event: Event,
  rounds: [BookedRound],
) -> Bool {
  rounds.size == event.rounds.size and every at, round in event.rounds {
    rounds[at].name == round.name
      and fits_round(dossier, families, event.tests_per_meeting, round.present, rounds[at].meetings)
  }
}

// It, or something that it needs however indirectly, is among the gaps that can't be closed.
pub spec fn is_out_of_reach(dossier: Dossier, shortfalls: [Shortfall], feature: Text) -> Bool {
  any shortfall in shortfalls { depends_on(dossier, feature, shortfall.feature) }
}

// An event's time goes to features of rank 0 first.
pub spec fn rank_of(dossier: Dossier, shortfalls: [Shortfall], feature: Text) -> Int {
  opaque
  if is_essential(dossier, feature) { return 0 }
  if is_out_of_reach(dossier, shortfalls, feature) { 2 } else { 1 }
}

// Once the booked tests have passed, the feature has this family in this role, or has enough there.
pub spec fn has_no_use_for(
  families: Map<Text, Text>,
  booked: [Booking],
  feature: Text,
  finding: Finding,
  role: Role,
  family: Text,
) -> Bool {
  opaque
  quorum = if role == :sending { finding.quorum.senders } else { finding.quorum.receivers }
  any reached: Set<Text> {
    (reached.has(family) or reached.size >= quorum) and every other in reached {
      shown_in(finding, role).has(other) or any test in booked {
        test.feature == feature and families.get(taker(role, test.sender, test.receiver)) == other
      }
    }
  }
}

// The pair could run this test, and it would still be worth something after the booked ones.
pub spec fn is_worth_running(
  dossier: Dossier,
  families: Map<Text, Text>,
  booked: [Booking],
  feature: Text,
  finding: Finding,
  sender: Text,
  receiver: Text,
) -> Bool {
  can_test(dossier, families, feature, sender, receiver)
    and not (has_no_use_for(families, booked, feature, finding, :sending, families[sender])
      and has_no_use_for(families, booked, feature, finding, :receiving, families[receiver]))
}

// No test is booked while its pair could run one of a higher rank that's worth something.
pub spec fn respects_ranks(
  dossier: Dossier,
  families: Map<Text, Text>,
  findings: Map<Text, Finding>,
  shortfalls: [Shortfall],
  booked: [Booking],
) -> Bool {
  opaque
  every at, test in booked {
    every name, finding in findings {
      if rank_of(dossier, shortfalls, name) < rank_of(dossier, shortfalls, test.feature) {
        not is_worth_running(
          dossier,
          families,
          booked[..at],
          name,
          finding,
          test.sender,
          test.receiver,
        )
          and not is_worth_running(
            dossier,
            families,
            booked[..at],
            name,
            finding,
            test.receiver,
            test.sender,
          )
      }
    }
  }
}

// An event's tests, in the order booked.
pub spec fn bookings(rounds: [BookedRound]) -> [Booking] {
  rounds.flat_map(round => round.meetings).flat_map(meeting => meeting.tests)
}

// `next` is the dossier with a pass added at its end for each booked test, at this revision.
pub spec fn adds_passes(
  dossier: Dossier,
  rounds: [BookedRound],
  revision: Text,
  next: Dossier,
) -> Bool {
  booked = rounds.flat_map(round => round.meetings).flat_map(meeting => meeting.tests)
  identical(next, Dossier { ..dossier, tests: next.tests })
    and next.tests
      == dossier.tests + booked.map(test => Test {
        feature: test.feature,
        sender: test.sender,
        receiver: test.receiver,
        revision,
        outcome: :passed,
      })
}

// The shortfalls are for just the features that lack their quorum, and say by how much.
pub spec fn states_lacks(shortfalls: [Shortfall], findings: Map<Text, Finding>) -> Bool {
  (every shortfall in shortfalls {
    findings.get(shortfall.feature) is some(finding)
      and shortfall.senders == max(finding.quorum.senders - finding.support.senders.size, 0)
      and shortfall.receivers == max(finding.quorum.receivers - finding.support.receivers.size, 0)
      and shortfall.senders + shortfall.receivers > 0
  })
    and every name, finding in findings {
      finding.support.senders.size >= finding.quorum.senders
          and finding.support.receivers.size >= finding.quorum.receivers
        or any shortfall in shortfalls { shortfall.feature == name }
    }
}
