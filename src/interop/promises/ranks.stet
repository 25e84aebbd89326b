// Which features a meeting's time goes to first.

part of promises

// The ranks go by the gaps that the report says can't be closed.
pub spec fn books_by_rank(dossier: Dossier, report: Report) -> Bool {
  if report.event is some(timetable) {
    booked = bookings(timetable.rounds)
    respects_ranks(dossier, report.families, report.features, report.plan.shortfalls, booked)
  }
}

// No test is booked while its pair could run one of a higher rank that's worth something.
pub spec fn respects_ranks(
  dossier: Dossier,
  families: Map<Text, Text>,
  findings: Map<Text, Finding>,
  shortfalls: [Shortfall],
  booked: [Booking],
) -> Bool {
  opaque
  every at, test in booked {
    every name, finding in findings {
      if rank_of(dossier, shortfalls, name) < rank_of(dossier, shortfalls, test.feature) {
        not is_worth_running(
          dossier,
          families,
          booked[..at],
          name,
          finding,
          test.sender,
          test.receiver,
        )
          and not is_worth_running(
            dossier,
            families,
            booked[..at],
            name,
            finding,
            test.receiver,
            test.sender,
          )
      }
    }
  }
}

// An event's time goes to features of rank 0 first.
pub spec fn rank_of(dossier: Dossier, shortfalls: [Shortfall], feature: Text) -> Int {
  opaque
  if is_essential(dossier, feature) { return 0 }
  if is_out_of_reach(dossier, shortfalls, feature) { 2 } else { 1 }
}

// It, or something that it needs however indirectly, is among the gaps that can't be closed.
pub spec fn is_out_of_reach(dossier: Dossier, shortfalls: [Shortfall], feature: Text) -> Bool {
  any shortfall in shortfalls { depends_on(dossier, feature, shortfall.feature) }
}

// The pair could run this test, and it would still be worth something after the booked ones.
pub spec fn is_worth_running(
  dossier: Dossier,
  families: Map<Text, Text>,
  booked: [Booking],
  feature: Text,
  finding: Finding,
  sender: Text,
  receiver: Text,
) -> Bool {
  can_test(dossier, families, feature, sender, receiver)
    and not (has_no_use_for(families, booked, feature, finding, :sending, families[sender])
      and has_no_use_for(families, booked, feature, finding, :receiving, families[receiver]))
}

// Once the booked tests have passed, the feature has this family in this role, or has enough there.
pub spec fn has_no_use_for(
  families: Map<Text, Text>,
  booked: [Booking],
  feature: Text,
  finding: Finding,
  role: Role,
  family: Text,
) -> Bool {
  opaque
  quorum = if role == :sending { finding.quorum.senders } else { finding.quorum.receivers }
  any reached: Set<Text> {
    (reached.has(family) or reached.size >= quorum) and every other in reached {
      shown_in(finding, role).has(other) or any test in booked {
        test.feature == feature and families.get(taker(role, test.sender, test.receiver)) == other
      }
    }
  }
}
