// The terms in which timetables.stet's claims are stated.

part of timetables

spec fn Planner.can_run(self, offer: Offer, one: Attendee, other: Attendee) -> Bool {
  (sender, receiver) = parties(one, other, offer.direction)
  has_prospect(@prospects, offer.feature_index, sender.name, receiver.name)
}

spec fn Planner.is_fair(self, bid: Bid) -> Bool {
  1 <= bid.offers.size <= @tests_per_meeting
    and every offer in bid.offers { @can_run(offer, bid.one, bid.other) }
}

spec fn is_between(test: Booking, one: Text, other: Text) -> Bool {
  test.sender == one and test.receiver == other or test.sender == other and test.receiver == one
}

spec fn Planner.foresees(self, test: Booking) -> Bool {
  any at, open in @open_features {
    open.name == test.feature and has_prospect(@prospects, at, test.sender, test.receiver)
  }
}

spec fn Planner.allows(self, meeting: Meeting) -> Bool {
  1 <= meeting.tests.size <= @tests_per_meeting and every test in meeting.tests {
    @foresees(test) and is_between(test, meeting.tests[0].sender, meeting.tests[0].receiver)
  }
}

spec fn Planner.allows_round(self, present: [Text], meetings: [Meeting]) -> Bool {
  promises.books_nobody_twice(meetings)
    and every meeting in meetings { @allows(meeting) and promises.is_attended(meeting, present) }
}

spec fn Planner.allows_rounds(self, rounds: [Round], booked: [BookedRound]) -> Bool {
  booked.size == rounds.size and every at, round in rounds {
    booked[at].name == round.name and @allows_round(round.present, booked[at].meetings)
  }
}
