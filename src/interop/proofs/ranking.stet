// Why a timetable respects the ranks. A bid's offers are sorted by rank, and leave out no test
// that's worth something. So when one is booked, those before it have spent the higher ranks.

part of timetables

// The sender and the receiver of an offer.
spec fn parties(one: Attendee, other: Attendee, direction: Direction) -> (Attendee, Attendee) {
  if direction == :forward { (one, other) } else { (other, one) }
}

// Booking this offer would leave the test of its feature in this direction worth nothing.
spec fn settles(
  offer: Offer,
  gap: Gap,
  one: Attendee,
  other: Attendee,
  direction: Direction,
) -> Bool {
  (sender, receiver) = parties(one, other, direction)
  worth = gap.worth(sender.family, receiver.family)
  offer.direction == direction
    or gap.worth_after(gap.worth(receiver.family, sender.family), worth).count() == 0
}

spec fn Planner.is_useful(
  self,
  remaining: [Gap],
  feature_index: Int,
  sender: Attendee,
  receiver: Attendee,
) -> Bool {
  0 <= feature_index < remaining.size
    and has_prospect(@prospects, feature_index, sender.name, receiver.name)
    and remaining[feature_index].worth(sender.family, receiver.family).count() > 0
}

// These offers would leave the pair no useful test of the feature.
spec fn Planner.covers(
  self,
  remaining: [Gap],
  feature_index: Int,
  one: Attendee,
  other: Attendee,
  offers: [Offer],
) -> Bool {
  (if @is_useful(remaining, feature_index, one, other) {
    any offer in offers {
      offer.feature_index == feature_index
        and settles(offer, remaining[feature_index], one, other, :forward)
    }
  })
    and if @is_useful(remaining, feature_index, other, one) {
      any offer in offers {
        offer.feature_index == feature_index
          and settles(offer, remaining[feature_index], one, other, :backward)
      }
    }
}

spec fn Planner.has_its_rank(self, offer: Offer) -> Bool {
  0 <= offer.feature_index < @open_features.size
    and offer.rank == @open_features[offer.feature_index].rank
}

// Each offer follows others that cover all the features of a higher rank.
spec fn Planner.is_ranked(
  self,
  remaining: [Gap],
  one: Attendee,
  other: Attendee,
  offers: [Offer],
) -> Bool {
  opaque
  every at, offer in offers {
    @has_its_rank(offer) and every higher, open in @open_features {
      if Int(open.rank) < Int(offer.rank) { @covers(remaining, higher, one, other, offers[..at]) }
    }
  }
}

proof fn Planner.sorting_ranks(
  self,
  remaining: [Gap],
  one: Attendee,
  other: Attendee,
  offers: [Offer],
  count: Int,
) {
  require 0 <= count <= offers.size
  require every offer in offers { @has_its_rank(offer) }
  require every feature_index in 0..remaining.size {
    @covers(remaining, feature_index, one, other, offers)
  }

  require every at, offer in offers {
    every earlier in 0..at { Int(offers[earlier].rank) <= Int(offer.rank) }
  }

  claim @is_ranked(remaining, one, other, offers[..count])
}

// The pair has no useful test of a rank above this one.
spec fn Planner.is_spent(
  self,
  remaining: [Gap],
  rank: Rank,
  one: Attendee,
  other: Attendee,
) -> Bool {
  every higher, open in @open_features {
    if Int(open.rank) < Int(rank) {
      not @is_useful(remaining, higher, one, other)
        and not @is_useful(remaining, higher, other, one)
    }
  }
}

spec fn Planner.is_due(self, remaining: [Gap], test: Booking) -> Bool {
  opaque
  any open in @open_features {
    any sender in @attendees {
      any receiver in @attendees {
        open.name == test.feature
          and sender.name == test.sender
          and receiver.name == test.receiver
          and @is_spent(remaining, open.rank, sender, receiver)
      }
    }
  }
}

spec fn Planner.adds(self, tests: [Booking], feature: Text, role: Role, family: Text) -> Bool {
  any test in tests {
    test.feature == feature and any attendee in @attendees {
      attendee.name == promises.taker(role, test.sender, test.receiver)
        and attendee.family == family
    }
  }
}

// One family fewer is missing for each that's been added, and each was added by one of the tests.
spec fn Planner.narrows(
  self,
  was: Gap,
  tests: [Booking],
  now: Gap,
  feature: Text,
  role: Role,
) -> Bool {
  before = was.in_role(role)
  after = now.in_role(role)
  after.missing + after.shown.size == before.missing + before.shown.size
    and every family in after.shown {
      before.shown.has(family) or @adds(tests, feature, role, family)
    }
}

spec fn Planner.leads_to(self, was: [Gap], tests: [Booking], now: [Gap]) -> Bool {
  opaque
  was.size == @open_features.size
    and now.size == @open_features.size
    and every at, open in @open_features {
      @narrows(was[at], tests, now[at], open.name, :sending)
        and @narrows(was[at], tests, now[at], open.name, :receiving)
    }
}

spec fn Planner.is_due_after(self, was: [Gap], earlier: [Booking], test: Booking) -> Bool {
  opaque
  any then: List<Gap> { @leads_to(was, earlier, then) and @is_due(then, test) }
}

// Each test was due when it was booked.
spec fn Planner.were_due(self, was: [Gap], tests: [Booking]) -> Bool {
  every at, test in tests { @is_due_after(was, tests[..at], test) }
}

// The tests lead from one list of gaps to the other, and each was due.
spec fn Planner.proceeds(self, was: [Gap], tests: [Booking], now: [Gap]) -> Bool {
  opaque
  @leads_to(was, tests, now) and @were_due(was, tests)
}

proof fn Planner.leads_on(
  self,
  was: [Gap],
  first: [Booking],
  between: [Gap],
  second: [Booking],
  now: [Gap],
) {
  require @leads_to(was, first, between), @leads_to(between, second, now)
  claim @leads_to(was, first + second, now)
}

proof fn Planner.proceeds_on(
  self,
  was: [Gap],
  first: [Booking],
  between: [Gap],
  second: [Booking],
  now: [Gap],
) {
  require @proceeds(was, first, between), @proceeds(between, second, now)
  claim @proceeds(was, first + second, now)

  @leads_on(was, first, between, second, now)
  prove every at, test in second { @is_due_after(was, first + second[..at], test) } by {
    prove every then: List<Gap> {
      if @leads_to(between, second[..at], then) { @leads_to(was, first + second[..at], then) }
    } by {
      @leads_on(was, first, between, second[..at], then)
    }
  }
}

spec fn tests_of(meetings: [Meeting]) -> [Booking] { meetings.flat_map(meeting => meeting.tests) }

proof fn Planner.proceeds_by_round(
  self,
  booked: [BookedRound],
  between: [Gap],
  next: BookedRound,
  now: [Gap],
) {
  require @proceeds(@starting_gaps, promises.bookings(booked), between)
  require @proceeds(between, tests_of(next.meetings), now)
  claim @proceeds(@starting_gaps, promises.bookings(booked + [next]), now)

  earlier = promises.bookings(booked)
  @proceeds_on(@starting_gaps, earlier, between, tests_of(next.meetings), now)
}

// No more is wanted than before, and if as much is missing, then nothing has been added.
spec fn is_no_wider(now: RoleGap, was: RoleGap) -> Bool {
  now.missing <= was.missing
    and (every family in was.shown { now.shown.has(family) })
    and (now.missing < was.missing or every family in now.shown { was.shown.has(family) })
}

// What's left of the gaps once these offers of a bid are booked.
spec fn are_settled(
  was: [Gap],
  now: [Gap],
  one: Attendee,
  other: Attendee,
  offers: [Offer],
) -> Bool {
  opaque
  now.size == was.size
    and (every at, gap in now {
      is_no_wider(gap.senders, was[at].senders) and is_no_wider(gap.receivers, was[at].receivers)
    })
    and every offer in offers {
      0 <= offer.feature_index < now.size
        and (if settles(offer, was[offer.feature_index], one, other, :forward) {
          now[offer.feature_index].worth(one.family, other.family).count() == 0
        })
        and if settles(offer, was[offer.feature_index], one, other, :backward) {
          now[offer.feature_index].worth(other.family, one.family).count() == 0
        }
    }
}

proof fn Planner.is_spent_at(
  self,
  was: [Gap],
  now: [Gap],
  one: Attendee,
  other: Attendee,
  offers: [Offer],
  at: Int,
) {
  require 0 <= at < offers.size, @is_ranked(was, one, other, offers)
  require are_settled(was, now, one, other, offers[..at])
  claim @has_its_rank(offers[at]) and @is_spent(now, offers[at].rank, one, other)
}

proof fn no_use_beyond(
  family_of: Map<Text, Text>,
  booked: [Booking],
  feature: Text,
  finding: Finding,
  role: Role,
  family: Text,
  reached: Set<Text>,
) {
  require reached.has(family)
    or reached.size
      >= if role == :sending { finding.quorum.senders } else { finding.quorum.receivers }
  require every other in reached {
    promises.shown_in(finding, role).has(other) or any test in booked {
      test.feature == feature
        and family_of.get(promises.taker(role, test.sender, test.receiver)) == other
    }
  }

  claim promises.has_no_use_for(family_of, booked, feature, finding, role, family)
}

proof fn Planner.is_worthless(
  self,
  dossier: Dossier,
  family_of: Map<Text, Text>,
  findings: Map<Text, Finding>,
  shortfalls: [Shortfall],
  booked: [Booking],
  then: [Gap],
  name: Text,
  sender: Attendee,
  receiver: Attendee,
) {
  require @is_true_to(dossier, family_of, findings, shortfalls)
  require @leads_to(@starting_gaps, booked, then), findings.has(name)
  require @attendees.has(sender), @attendees.has(receiver)
  require every at, open in @open_features {
    open.name != name or not @is_useful(then, at, sender, receiver)
  }

  claim not promises.is_worth_running(
    dossier,
    family_of,
    booked,
    name,
    findings[name],
    sender.name,
    receiver.name,
  )

  finding = findings[name]
  if promises.can_test(dossier, family_of, name, sender.name, receiver.name) {
    if @open_features.find_where(open => open.name == name) is some(at) {
      no_use_beyond(
        family_of,
        booked,
        name,
        finding,
        :sending,
        sender.family,
        then[at].senders.shown,
      )
      no_use_beyond(
        family_of,
        booked,
        name,
        finding,
        :receiving,
        receiver.family,
        then[at].receivers.shown,
      )
    } else {
      no_use_beyond(
        family_of, booked, name, finding, :sending, sender.family, finding.support.senders,
      )
      no_use_beyond(
        family_of, booked, name, finding, :receiving, receiver.family, finding.support.receivers,
      )
    }
  }
}

proof fn Planner.respects_ranks(
  self,
  dossier: Dossier,
  family_of: Map<Text, Text>,
  findings: Map<Text, Finding>,
  shortfalls: [Shortfall],
  booked: [Booking],
) {
  require @is_true_to(dossier, family_of, findings, shortfalls), @were_due(@starting_gaps, booked)
  claim promises.respects_ranks(dossier, family_of, findings, shortfalls, booked)

  prove every at, test in booked {
    every name, finding in findings {
      if promises.rank_of(dossier, shortfalls, name)
          < promises.rank_of(dossier, shortfalls, test.feature) {
        not promises.is_worth_running(
          dossier,
          family_of,
          booked[..at],
          name,
          finding,
          test.sender,
          test.receiver,
        )
          and not promises.is_worth_running(
            dossier,
            family_of,
            booked[..at],
            name,
            finding,
            test.receiver,
            test.sender,
          )
      }
    }
  } by {
    prove every then: List<Gap> {
      every open in @open_features {
        every one in @attendees {
          every other in @attendees {
            if @leads_to(@starting_gaps, booked[..at], then)
                and open.name == test.feature
                and @is_spent(then, open.rank, one, other) {
              not promises.is_worth_running(
                dossier,
                family_of,
                booked[..at],
                name,
                finding,
                one.name,
                other.name,
              )
                and not promises.is_worth_running(
                  dossier,
                  family_of,
                  booked[..at],
                  name,
                  finding,
                  other.name,
                  one.name,
                )
            }
          }
        }
      }
    } by {
      @is_worthless(dossier, family_of, findings, shortfalls, booked[..at], then, name, one, other)
      @is_worthless(dossier, family_of, findings, shortfalls, booked[..at], then, name, other, one)
    }
  }
}
