// Which timetables can be kept.

part of promises

// There's a timetable exactly when there's an event, and it fits that event.
pub spec fn has_workable_timetable(dossier: Dossier, report: Report) -> Bool {
  event = dossier.event else return report.event is none
  report.event is some(timetable) and fits_event(dossier, report.families, event, timetable.rounds)
}

// These are the event's rounds, in order, and each one's meetings fit it.
pub spec fn fits_event(
  dossier: Dossier,
  families: Map<Text, Text>,
  event: Event,
  rounds: [BookedRound],
) -> Bool {
  rounds.size == event.rounds.size and every at, round in event.rounds {
    rounds[at].name == round.name
      and fits_round(dossier, families, event.tests_per_meeting, round.present, rounds[at].meetings)
  }
}

// Each meeting can be held, by two who are present and who have no other.
pub spec fn fits_round(
  dossier: Dossier,
  families: Map<Text, Text>,
  limit: Int,
  present: [Text],
  meetings: [Meeting],
) -> Bool {
  books_nobody_twice(meetings) and every meeting in meetings {
    can_be_held(dossier, families, limit, meeting) and is_attended(meeting, present)
  }
}

// The same two implementations run from one test up to the limit, and can run each of them.
pub spec fn can_be_held(
  dossier: Dossier,
  families: Map<Text, Text>,
  limit: Int,
  meeting: Meeting,
) -> Bool {
  1 <= meeting.tests.size <= limit and every test in meeting.tests {
    dossier.features.has(test.feature)
      and can_test(dossier, families, test.feature, test.sender, test.receiver)
      and takes_part(test, meeting.tests[0].sender)
      and takes_part(test, meeting.tests[0].receiver)
  }
}

pub spec fn is_attended(meeting: Meeting, present: [Text]) -> Bool {
  every test in meeting.tests { present.has(test.sender) and present.has(test.receiver) }
}

pub spec fn books_nobody_twice(meetings: [Meeting]) -> Bool {
  every at, meeting in meetings {
    every earlier in 0..at {
      every test in meeting.tests {
        not is_in(meetings[earlier], test.sender) and not is_in(meetings[earlier], test.receiver)
      }
    }
  }
}

pub spec fn is_in(meeting: Meeting, name: Text) -> Bool {
  any test in meeting.tests { takes_part(test, name) }
}

pub spec fn takes_part(test: Booking, name: Text) -> Bool {
  test.sender == name or test.receiver == name
}

// An event's tests, in the order booked.
pub spec fn bookings(rounds: [BookedRound]) -> [Booking] {
  rounds.flat_map(round => round.meetings).flat_map(meeting => meeting.tests)
}
