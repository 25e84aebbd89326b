// Gathers what's known before an event, which bookings don't alter.

part of timetables

type Planner {
  tests_per_meeting: Count,
  open_features: List<OpenFeature>,  // In the dossier's order.
  starting_gaps: List<Gap>,          // One for each open feature.
  attendees: List<Attendee>,         // Those who come to any round, in the dossier's order.
  prospects: Prospects,
}

// A feature that had a gap before the event.
data OpenFeature { name: Text, rank: Rank }

data Attendee { name: Text, family: Text }

// For a sender and a receiver, their prospect for each open feature that they can test.
type Prospects = Map<(Text, Text), List<Prospect?>>

fn Planner.of(
  dossier: Dossier,
  event: Event,
  family_of: Map<Text, Text>,
  findings: Map<Text, Finding>,
  shortfalls: [Shortfall],
  newest_results: [Test],
) -> Planner {
  proved require promises.states_criteria(dossier, findings)
  claim result.tests_per_meeting == event.tests_per_meeting
  claim result.is_true_to(dossier, family_of, findings, shortfalls)
  claim are_runnable(result.prospects, result.open_features, dossier, family_of)

  rank_of = ranks.by_feature(dossier, findings, shortfalls)
  open_features = findings.filter_map((name, finding) => if Gap.of(finding).is_open() {
    OpenFeature { name, rank: rank_of[name] }
  } else {
    none
  })

  coming = Set.of(event.rounds.flat_map(round => round.present))
  names = dossier.active_names().filter(name => coming.has(name))
  Planner {
    tests_per_meeting: event.tests_per_meeting,
    starting_gaps: open_features.map(open => Gap.of(findings[open.name])),
    attendees: names.map(name => Attendee { name, family: family_of[name] }),
    prospects: prospects_among(names, open_features, dossier, family_of, newest_results),
    open_features,
  }
}

fn prospects_among(
  names: [Text],
  open_features: [OpenFeature],
  dossier: Dossier,
  family_of: Map<Text, Text>,
  newest_results: [Test],
) -> Prospects {
  claim are_runnable(result, open_features, dossier, family_of)
  claim are_all_foreseen(result, names, open_features, dossier, family_of)

  var found = blank_prospects(names, open_features.size)
  var newest_by_feature = newest_results.group_by(test => test.feature)
  for at, open in open_features {
    invariant has_rows(found, names, names, open_features.size)
    invariant are_runnable(found, open_features, dossier, family_of)
    invariant are_all_foreseen(found, names, open_features[..at], dossier, family_of)

    candidates =
      gaps.candidates(dossier, family_of, open.name, newest_by_feature.get_or_insert(open.name, []))
    record_prospects(edit found, at, candidates)
  }

  found
}

fn blank_prospects(names: [Text], feature_count: Size) -> Prospects {
  claim has_rows(result, names, names, feature_count)
  claim every _, row in result {
    every prospect in row { prospect is none }
  }

  var blank: Prospects = Map()
  for at, sender in names {
    invariant has_rows(blank, names[..at], names, feature_count)

    for receiver in names { blank[(sender, receiver)] = List.filled(feature_count, none) }
  }

  blank
}

// A candidate is left out if its pair has no row, because one of the two isn't coming.
fn record_prospects(edit prospects: Prospects, feature_index: Int, candidates: [Candidate]) {
  claim are_recorded(old prospects, prospects, feature_index, candidates)

  for at, candidate in candidates {
    invariant are_recorded(old prospects, prospects, feature_index, candidates[..at])

    proposal = candidate.proposal()
    if edit prospects.get((proposal.sender, proposal.receiver)) is some(row) {
      row[feature_index] = proposal.prospect
    }
  }
}
