// Books the meetings of an interop event: the best one first, again and again, with no look ahead.

part proofs/timetables

import ./dossier { Count, Dossier, Event, Test }
import ./gaps { Gap, Prospect, Worth }
import ./promises
import ./readiness { Finding }

pub data BookedRound { name: Text, meetings: List<Meeting> }

// The tests of two implementations, in the order booked.
pub data Meeting { tests: List<Booking> }

// A test to run at the revision under review.
pub data Booking { feature: Text, sender: Text, receiver: Text, prospect: Prospect }

// A feature that had a gap before the event.
data Need { feature: Text, is_essential: Bool }

data Attendee { name: Text, family: Text }

// What's known before the event, which bookings don't alter.
type Planner {
  tests_per_meeting: Count,
  needs: List<Need>,          // In the dossier's order.
  attendees: List<Attendee>,  // Those who come to any round, in the dossier's order.
  prospects: Prospects,
}

// For a sender and a receiver, their prospect for each need, or none if they can't test it.
type Prospects = Map<(Text, Text), List<Prospect?>>

// A test that a pair could run. It's reversed if the one who's listed later sends.
data Offer { need: Int, is_essential: Bool, is_reversed: Bool, worth: Worth, prospect: Prospect }

// The meeting that a pair would have, if it were booked next. `one` is listed before `other`.
type Bid { one: Attendee, other: Attendee, offers: List<Offer> }

// `newest` has each active pair's newest result for each feature, even if it was discarded.
pub fn draw_up(
  dossier: Dossier,
  event: Event,
  family_of: Map<Text, Text>,
  findings: Map<Text, Finding>,
  newest: [Test],
) -> List<BookedRound> {
  proved require promises.states_criteria(dossier, findings)
  claim promises.fits_event(dossier, family_of, event, result)

  needs = findings.filter_map((feature, finding) => if Gap.of(finding).is_open() {
    Need { feature, is_essential: finding.is_essential }
  } else {
    none
  })

  coming = Set.of(event.rounds.flat_map(round => round.present))
  names = dossier.active_names().filter(name => coming.has(name))
  planner = Planner {
    tests_per_meeting: event.tests_per_meeting,
    attendees: names.map(name => Attendee { name, family: family_of[name] }),
    prospects: prospects_among(names, needs, dossier, family_of, newest),
    needs,
  }

  // Each need's gap, supposing that every test booked so far passes.
  var remaining = planner.needs.map(need => Gap.of(findings[need.feature]))
  var rounds = List<BookedRound>()
  for at, round in event.rounds {
    invariant rounds.size == at

    meetings = planner.fill(round.present, edit remaining)
    prove every meeting in meetings {
      promises.can_be_held(dossier, family_of, event.tests_per_meeting, meeting)
    }

    rounds.push(BookedRound { name: round.name, meetings })
  }

  rounds
}

fn prospects_among(
  names: [Text],
  needs: [Need],
  dossier: Dossier,
  family_of: Map<Text, Text>,
  newest: [Test],
) -> Prospects {
  claim are_runnable(result, needs, dossier, family_of)

  var found: Prospects = Map()
  for sender in names {
    for receiver in names { found[(sender, receiver)] = List.filled(needs.size, none) }
  }

  var results = newest.group_by(test => test.feature)
  for at, need in needs {
    // The prover can find these invariants itself, but only after a long search.
    invariant are_runnable(found, needs, dossier, family_of)

    tried = results.get_or_insert(need.feature, [])
    for candidate in gaps.candidates(dossier, family_of, need.feature, tried) {
      // As above.
      invariant are_runnable(found, needs, dossier, family_of)

      proposal = candidate.proposal()
      if edit found.get((proposal.sender, proposal.receiver)) is some(prospects) {
        prospects[at] = proposal.prospect
      }
    }
  }

  found
}

// Books one round's meetings.
fn Planner.fill(self, present: [Text], edit remaining: [Gap]) -> List<Meeting> {
  claim promises.books_nobody_twice(result)
  claim every meeting in result { @allows(meeting) and promises.is_attended(meeting, present) }

  names = Set.of(present)
  var free = @attendees.filter(attendee => names.has(attendee.name))
  var meetings = List<Meeting>()
  while @best_bid(free, remaining) is some(bid) {
    invariant every attendee in free {
      present.has(attendee.name)
        and every meeting in meetings { not promises.is_in(meeting, attendee.name) }
    }

    meetings.push(@book(bid, edit remaining))
    free =
      free.filter(attendee => attendee.name != bid.one.name and attendee.name != bid.other.name)
  }

  meetings
}

// Pairs are tried in the order listed, and the first of equals stays.
fn Planner.best_bid(self, free: [Attendee], remaining: [Gap]) -> Bid? {
  claim if result is some(bid) { free.has(bid.one) and free.has(bid.other) and @is_fair(bid) }

  var best: Bid? = none
  for at, one in free {
    for other in free[at + 1..] {
      offers = @best_offers(one, other, remaining)
      if offers.is_empty() { continue }
      if best is some(leader) and meeting_rank(leader.offers) <= meeting_rank(offers) { continue }
      best = Bid { one, other, offers }
    }
  }

  best
}

// The least is the best.
fn meeting_rank(offers: [Offer]) -> (Int, Int, Int, Int) {
  (
    -offers.sum(offer => if offer.is_essential { offer.worth.count() } else { 0 }),
    -offers.sum(offer => offer.worth.count()),
    offers.count(offer => offer.prospect == :failed_before),
    offers.sum(offer => Int(offer.prospect)),
  )
}

// The tests of a pair's meeting, best first. Taking a test only alters the worth of its reverse,
// which can't then overtake it. So one sort does the same as taking the best again and again.
fn Planner.best_offers(self, one: Attendee, other: Attendee, remaining: [Gap]) -> List<Offer> {
  claim result.size <= @tests_per_meeting
  claim every offer in result { @can_run(offer, one, other) }

  forward = @prospects[(one.name, other.name)]
  backward = @prospects[(other.name, one.name)]

  var offers = List<Offer>()
  for at, gap in remaining {
    if not gap.is_open() { continue }

    var first = @offer(at, false, forward[at], gap.worth(one.family, other.family))
    var second = @offer(at, true, backward[at], gap.worth(other.family, one.family))
    if second is some(reversed) and (first is not some(plain) or reversed.rank() < plain.rank()) {
      swap(edit first, edit second)
    }

    better = first else continue
    offers.push(better)
    worse = second else continue
    worth = gap.worth_after(better.worth, worse.worth)
    if worth.count() > 0 { offers.push(Offer { ..worse, worth }) }
  }

  // The sort is stable, so ties go to the feature, and then the sender, that's listed first.
  offers.sort_by(offer => offer.rank())
  offers.truncate(@tests_per_meeting)
  offers
}

// None if the test can't be run, or is worth nothing.
fn Planner.offer(self, need: Int, is_reversed: Bool, prospect: Prospect?, worth: Worth) -> Offer? {
  if worth.count() == 0 { return none }
  Offer {
    need,
    is_essential: @needs[need].is_essential,
    is_reversed,
    worth,
    prospect: try prospect,
  }
}

// The least is the best.
fn Offer.rank(self) -> (Bool, Int, Int) { (not @is_essential, -@worth.count(), Int(@prospect)) }

fn Planner.book(self, bid: Bid, edit remaining: [Gap]) -> Meeting {
  proved require @is_fair(bid)
  claim @allows(result)
  claim every test in result.tests { is_between(test, bid.one.name, bid.other.name) }

  var tests = List<Booking>()
  for offer in bid.offers {
    sender = if offer.is_reversed { bid.other } else { bid.one }
    receiver = if offer.is_reversed { bid.one } else { bid.other }
    remaining[offer.need].fill(sender.family, receiver.family)
    tests.push(Booking {
      feature: @needs[offer.need].feature,
      sender: sender.name,
      receiver: receiver.name,
      prospect: offer.prospect,
    })
  }

  Meeting { tests }
}
