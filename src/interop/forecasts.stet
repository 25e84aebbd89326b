// Says what would hold if every booked test passed.

part proofs/forecasts

import ./assessments { Assessment }
import ./cuts { Cut }
import ./dossier { Dossier, Test }
import ./gaps { Gap, Shortfall }
import ./promises
import ./readiness { Finding }
import ./timetables { BookedRound }

pub data Forecast {
  is_ready: Bool,
  shortfalls: List<Shortfall>,  // For each feature that would still lack its own quorum.
  cut: Cut,
}

// What a review of `next` would say.
pub fn Forecast.of(next: Dossier) -> Forecast {
  proved require promises.is_valid(next)

  assessment = Assessment.of(next)
  Forecast {
    is_ready: assessment.is_ready,
    shortfalls: open_gaps(assessment.findings),
    cut: assessment.cut,
  }
}

fn open_gaps(findings: Map<Text, Finding>) -> List<Shortfall> {
  claim promises.states_lacks(result, findings)

  findings.filter_map((feature, finding) => Gap.of(finding).shortfall(feature))
}

// A copy of the dossier, as it would be after the event if every booked test passed.
pub fn with_passes(dossier: Dossier, rounds: [BookedRound]) -> Dossier {
  proved require promises.is_valid(dossier)
  claim promises.adds_passes(dossier, rounds, dossier.reviewed_revision(), result)
  claim if are_listed(dossier, rounds) { promises.is_valid(result) }

  revision = dossier.reviewed_revision()
  booked = rounds.flat_map(round => round.meetings).flat_map(meeting => meeting.tests)
  passes = booked.map(test => Test {
    feature: test.feature,
    sender: test.sender,
    receiver: test.receiver,
    revision,
    outcome: :passed,
  })

  Dossier { ..dossier, tests: dossier.tests + passes }
}
