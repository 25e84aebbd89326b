// The terms in which planner.stet's claims are stated.

part of timetables

// The planner's features, attendees and prospects are true to the dossier, and leave nothing out.
spec fn Planner.is_true_to(
  self,
  dossier: Dossier,
  family_of: Map<Text, Text>,
  findings: Map<Text, Finding>,
  shortfalls: [Shortfall],
) -> Bool {
  @starting_gaps.size == @open_features.size
    and (every attendee in @attendees { family_of.get(attendee.name) == attendee.family })
    and (every name, finding in findings {
      finding.support.meets(finding.quorum) or any open in @open_features { open.name == name }
    })
    and every at, open in @open_features {
      findings.has(open.name)
        and is_gap_of(@starting_gaps[at], findings[open.name])
        and Int(open.rank) == promises.rank_of(dossier, shortfalls, open.name)
        and every sender in @attendees {
          every receiver in @attendees {
            if promises.can_test(dossier, family_of, open.name, sender.name, receiver.name) {
              has_prospect(@prospects, at, sender.name, receiver.name)
            }
          }
        }
    }
}

spec fn is_gap_of(gap: Gap, finding: Finding) -> Bool {
  identical(gap.senders.shown, finding.support.senders)
    and identical(gap.receivers.shown, finding.support.receivers)
    and gap.senders.missing + gap.senders.shown.size >= finding.quorum.senders
    and gap.receivers.missing + gap.receivers.shown.size >= finding.quorum.receivers
}

spec fn has_prospect(
  prospects: Prospects,
  feature_index: Int,
  sender: Text,
  receiver: Text,
) -> Bool {
  prospects.get((sender, receiver)) is some(row)
    and 0 <= feature_index < row.size
    and row[feature_index] is not none
}

// A pair only has a prospect for a test that it can run.
spec fn are_runnable(
  prospects: Prospects,
  open_features: [OpenFeature],
  dossier: Dossier,
  family_of: Map<Text, Text>,
) -> Bool {
  every pair, row in prospects {
    every at, open in open_features {
      if at < row.size and row[at] is not none {
        promises.can_test(dossier, family_of, open.name, pair.0, pair.1)
      }
    }
  }
}

// Each pair of these has a prospect for each test that it can run.
spec fn are_all_foreseen(
  prospects: Prospects,
  names: [Text],
  open_features: [OpenFeature],
  dossier: Dossier,
  family_of: Map<Text, Text>,
) -> Bool {
  every at, open in open_features {
    every sender in names {
      every receiver in names {
        if promises.can_test(dossier, family_of, open.name, sender, receiver) {
          has_prospect(prospects, at, sender, receiver)
        }
      }
    }
  }
}

spec fn has_rows(prospects: Prospects, senders: [Text], receivers: [Text], size: Int) -> Bool {
  every sender in senders {
    every receiver in receivers {
      prospects.get((sender, receiver)) is some(row) and row.size == size
    }
  }
}

// The rows are the same ones, and have gained a prospect just for these candidates of the feature.
spec fn are_recorded(
  was: Prospects,
  now: Prospects,
  feature_index: Int,
  candidates: [Candidate],
) -> Bool {
  (every pair, _ in was { now.has(pair) }) and every pair, row in now {
    was.get(pair) is some(before) and before.size == row.size and every at, prospect in row {
      (prospect is not none)
        == (before[at] is not none
          or at == feature_index and gaps.has_pair(candidates, pair.0, pair.1))
    }
  }
}
