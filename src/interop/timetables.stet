// Books the meetings of an interop event: the best one first, again and again, with no look ahead.

part planner, proofs/planner, proofs/timetables, proofs/ranking

import ./dossier { Count, Dossier, Event, Round, Test }
import ./gaps { Candidate, Gap, Prospect, RoleGap, Shortfall, Worth }
import ./promises { Role }
import ./ranks { Rank }
import ./readiness { Finding }

pub data BookedRound { name: Text, meetings: List<Meeting> }

// The tests of two implementations, in the order booked.
pub data Meeting { tests: List<Booking> }

// A test to run at the revision under review.
pub data Booking { feature: Text, sender: Text, receiver: Text, prospect: Prospect }

// Forward is from the one of a pair who's listed first to the other.
type Direction = forward | backward

// A test that a pair could run, of the open feature at this index.
data Offer {
  feature_index: Int,
  rank: Rank,
  direction: Direction,
  worth: Worth,
  prospect: Prospect,
}

// The meeting that a pair would have, if it were booked next. `one` is listed before `other`.
type Bid { one: Attendee, other: Attendee, offers: List<Offer> }

// A meeting takes the test that comes first in this order. Ties go to the feature, and then the
// sender, that's listed first.
fn Offer.order(self) -> (Int, Int, Int) { (Int(@rank), -@worth.count(), Int(@prospect)) }

// A round books the meeting that comes first in this order. Ties go to the pair listed first.
fn meeting_order(offers: [Offer]) -> (Int, Int, Int, Int, Int) {
  (
    -worth_on(offers, :essential),
    -worth_on(offers, :within_reach),
    -offers.sum(offer => offer.worth.count()),
    offers.count(offer => offer.prospect == :failed_before),
    offers.sum(offer => Int(offer.prospect)),
  )
}

fn worth_on(offers: [Offer], rank: Rank) -> Int {
  offers.sum(offer => if offer.rank == rank { offer.worth.count() } else { 0 })
}

// `shortfalls` are the gaps that can't be closed.
pub fn draw_up(
  dossier: Dossier,
  event: Event,
  family_of: Map<Text, Text>,
  findings: Map<Text, Finding>,
  shortfalls: [Shortfall],
  newest_results: [Test],
) -> List<BookedRound> {
  proved require promises.states_criteria(dossier, findings)
  claim promises.fits_event(dossier, family_of, event, result)
  claim promises.respects_ranks(dossier, family_of, findings, shortfalls, promises.bookings(result))

  planner = Planner.of(dossier, event, family_of, findings, shortfalls, newest_results)
  booked = planner.book_event(event.rounds)
  proof planner.respects_ranks(dossier, family_of, findings, shortfalls, promises.bookings(booked))
  booked
}

// Fills the rounds in order.
fn Planner.book_event(self, rounds: [Round]) -> List<BookedRound> {
  proved require @starting_gaps.size == @open_features.size
  claim @allows_rounds(rounds, result)
  claim @were_due(@starting_gaps, promises.bookings(result))

  // Each open feature's gap, supposing that every test booked so far passes.
  var remaining = copy @starting_gaps
  var booked = List<BookedRound>()
  for round in rounds {
    // The tests so far are what narrowed the gaps, and none passed over one of a higher rank.
    invariant @proceeds(@starting_gaps, promises.bookings(booked), remaining)

    spec before = remaining
    next = BookedRound { name: round.name, meetings: @book_round(round.present, edit remaining) }
    proof @proceeds_by_round(booked, before, next, remaining)
    booked.push(next)
  }

  booked
}

// Books the best meeting of two who are still free, again and again.
fn Planner.book_round(self, present: [Text], edit remaining: [Gap]) -> List<Meeting> {
  proved require remaining.size == @open_features.size
  claim @proceeds(old remaining, tests_of(result), remaining)
  claim @allows_round(present, result)

  names = Set.of(present)
  var free = @attendees.filter(attendee => names.has(attendee.name))
  var meetings = List<Meeting>()
  while @best_bid(free, remaining) is some(bid) {
    invariant @proceeds(old remaining, tests_of(meetings), remaining)
    invariant every attendee in free {
      @attendees.has(attendee)
        and present.has(attendee.name)
        and every held in meetings { not promises.is_in(held, attendee.name) }
    }

    spec before = remaining
    meeting = @book_meeting(bid, edit remaining)
    proof @proceeds_on(old remaining, tests_of(meetings), before, meeting.tests, remaining)
    meetings.push(meeting)
    free =
      free.filter(attendee => attendee.name != bid.one.name and attendee.name != bid.other.name)
  }

  meetings
}

// Pairs are tried in the order listed, and the first of equals stays.
fn Planner.best_bid(self, free: [Attendee], remaining: [Gap]) -> Bid? {
  claim if result is some(bid) { free.has(bid.one) and free.has(bid.other) and @is_fair(bid) }
  claim if result is some(bid) { @is_ranked(remaining, bid.one, bid.other, bid.offers) }

  var best: Bid? = none
  for at, one in free {
    for other in free[at + 1..] {
      offers = @best_offers(one, other, remaining)
      if offers.is_empty() { continue }
      if best is some(leader) and meeting_order(leader.offers) <= meeting_order(offers) { continue }
      best = Bid { one, other, offers }
    }
  }

  best
}

// The tests of a pair's meeting, best first. Taking a test only alters the worth of its reverse,
// which can't then overtake it. So a stable sort is the same as taking the best again and again.
fn Planner.best_offers(self, one: Attendee, other: Attendee, remaining: [Gap]) -> List<Offer> {
  claim result.size <= @tests_per_meeting
  claim every offer in result { @can_run(offer, one, other) }
  claim @is_ranked(remaining, one, other, result)

  var offers = @useful_offers(one, other, remaining)
  offers.sort_by(offer => offer.order())
  proof @sorting_ranks(remaining, one, other, offers, min(offers.size, @tests_per_meeting))
  offers.truncate(@tests_per_meeting)
  offers
}

// All that a pair would run if there were no limit, by feature and then by direction.
fn Planner.useful_offers(self, one: Attendee, other: Attendee, remaining: [Gap]) -> List<Offer> {
  claim every offer in result { @can_run(offer, one, other) and @has_its_rank(offer) }
  claim every at in 0..remaining.size { @covers(remaining, at, one, other, result) }

  forward_prospects = @prospects[(one.name, other.name)]
  backward_prospects = @prospects[(other.name, one.name)]

  var offers = List<Offer>()
  offers.reserve(2 * remaining.size)
  for at, gap in remaining {
    invariant every done in 0..at { @covers(remaining, done, one, other, offers) }

    if not gap.is_open() { continue }

    forward = @offer(at, :forward, forward_prospects[at], gap.worth(one.family, other.family))
    backward = @offer(at, :backward, backward_prospects[at], gap.worth(other.family, one.family))
    if forward?.net_of(backward, gap) is some(offer) { offers.push(offer) }
    if backward?.net_of(forward, gap) is some(offer) { offers.push(offer) }
  }

  offers
}

// None if the test can't be run, or is worth nothing.
fn Planner.offer(
  self,
  feature_index: Int,
  direction: Direction,
  prospect: Prospect?,
  worth: Worth,
) -> Offer? {
  if worth.count() == 0 { return none }
  Offer {
    feature_index,
    rank: @open_features[feature_index].rank,
    direction,
    worth,
    prospect: try prospect,
  }
}

// If its reverse would be taken first, an offer only keeps the worth that's left after that. It's
// dropped if nothing is left.
fn Offer.net_of(self, opposite: Offer?, gap: Gap) -> Offer? {
  rival = opposite else return self
  if @precedes(rival) { return self }

  worth = gap.worth_after(rival.worth, @worth)
  if worth.count() > 0 { Offer { ..self, worth } } else { none }
}

fn Offer.precedes(self, rival: Offer) -> Bool {
  (@order(), Int(@direction)) < (rival.order(), Int(rival.direction))
}

fn Planner.book_meeting(self, bid: Bid, edit remaining: [Gap]) -> Meeting {
  proved require @is_fair(bid), @is_ranked(remaining, bid.one, bid.other, bid.offers)
  proved require @attendees.has(bid.one), @attendees.has(bid.other)
  proved require remaining.size == @open_features.size
  claim @proceeds(old remaining, result.tests, remaining)
  claim @allows(result)
  claim every test in result.tests { is_between(test, bid.one.name, bid.other.name) }

  var tests = List<Booking>()
  for at, offer in bid.offers {
    invariant @proceeds(old remaining, tests, remaining)
    invariant are_settled(old remaining, remaining, bid.one, bid.other, bid.offers[..at])

    proof @is_spent_at(old remaining, remaining, bid.one, bid.other, bid.offers, at)
    sender = if offer.direction == :forward { bid.one } else { bid.other }
    receiver = if offer.direction == :forward { bid.other } else { bid.one }
    remaining[offer.feature_index].fill(sender.family, receiver.family)
    tests.push(Booking {
      feature: @open_features[offer.feature_index].name,
      sender: sender.name,
      receiver: receiver.name,
      prospect: offer.prospect,
    })
  }

  Meeting { tests }
}
