// The terms in which timetables.stet's claims are stated.

part of timetables

spec fn has_prospect(
  prospects: Prospects,
  feature_index: Int,
  sender: Text,
  receiver: Text,
) -> Bool {
  prospects.get((sender, receiver)) is some(row)
    and 0 <= feature_index < row.size
    and row[feature_index] is not none
}

// A pair only has a prospect for a test that it can run.
spec fn are_runnable(
  prospects: Prospects,
  open_features: [OpenFeature],
  dossier: Dossier,
  family_of: Map<Text, Text>,
) -> Bool {
  every pair, row in prospects {
    every at, open in open_features {
      if at < row.size and row[at] is not none {
        promises.can_test(dossier, family_of, open.name, pair.0, pair.1)
      }
    }
  }
}

spec fn Planner.can_run(self, offer: Offer, one: Attendee, other: Attendee) -> Bool {
  if offer.is_reversed {
    has_prospect(@prospects, offer.feature_index, other.name, one.name)
  } else {
    has_prospect(@prospects, offer.feature_index, one.name, other.name)
  }
}

spec fn Planner.is_fair(self, bid: Bid) -> Bool {
  1 <= bid.offers.size <= @tests_per_meeting
    and every offer in bid.offers { @can_run(offer, bid.one, bid.other) }
}

spec fn is_between(test: Booking, one: Text, other: Text) -> Bool {
  test.sender == one and test.receiver == other or test.sender == other and test.receiver == one
}

spec fn Planner.foresees(self, test: Booking) -> Bool {
  any at, open in @open_features {
    open.name == test.feature and has_prospect(@prospects, at, test.sender, test.receiver)
  }
}

spec fn Planner.allows(self, meeting: Meeting) -> Bool {
  1 <= meeting.tests.size <= @tests_per_meeting and every test in meeting.tests {
    @foresees(test) and is_between(test, meeting.tests[0].sender, meeting.tests[0].receiver)
  }
}

// Each pair of these has a prospect for each test of the feature that it can run.
spec fn are_all_foreseen(
  prospects: Prospects,
  names: [Text],
  feature_index: Int,
  feature: Text,
  dossier: Dossier,
  family_of: Map<Text, Text>,
) -> Bool {
  every sender in names {
    every receiver in names {
      if promises.can_test(dossier, family_of, feature, sender, receiver) {
        has_prospect(prospects, feature_index, sender, receiver)
      }
    }
  }
}

spec fn has_rows(prospects: Prospects, senders: [Text], receivers: [Text], size: Int) -> Bool {
  every sender in senders {
    every receiver in receivers {
      prospects.get((sender, receiver)) is some(row) and row.size == size
    }
  }
}
