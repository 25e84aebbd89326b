// Says what would hold if every booked test passed.

import ./ancestry
import ./cuts { Cut }
import ./dossier { Dossier, Test }
import ./evidence
import ./gaps { Gap, Shortfall }
import ./promises
import ./readiness
import ./timetables { BookedRound }

pub data Forecast {
  is_ready: Bool,
  shortfalls: List<Shortfall>,  // For each feature that would still lack its own quorum.
  cut: Cut,
}

// What a review of `next` would say. It takes the same steps, so that the two can't disagree.
pub fn Forecast.of(next: Dossier) -> Forecast {
  proved require promises.is_valid(next)

  families = ancestry.families(next)
  findings = readiness.findings(next, families, evidence.sift(next, families).current)
  Forecast {
    is_ready: findings.all((_, finding) => finding.is_ready),
    shortfalls: findings.filter_map((feature, finding) => Gap.of(finding).shortfall(feature)),
    cut: cuts.propose(findings),
  }
}

// A copy of the dossier, as it would be after the event if every booked test passed.
pub fn with_passes(dossier: Dossier, rounds: [BookedRound]) -> Dossier {
  proved require promises.is_valid(dossier)
  claim promises.adds_passes(dossier, rounds, dossier.reviewed_revision(), result)
  claim if are_listed(dossier, rounds) { promises.is_valid(result) }

  revision = dossier.reviewed_revision()
  booked = rounds.flat_map(round => round.meetings).flat_map(meeting => meeting.tests)
  passes = booked.map(test => Test {
    feature: test.feature,
    sender: test.sender,
    receiver: test.receiver,
    revision,
    outcome: :passed,
  })

  Dossier { ..dossier, tests: dossier.tests + passes }
}

pub spec fn are_listed(dossier: Dossier, rounds: [BookedRound]) -> Bool {
  every round in rounds {
    every meeting in round.meetings {
      every test in meeting.tests {
        dossier.features.has(test.feature)
          and dossier.implementations.has(test.sender)
          and dossier.implementations.has(test.receiver)
      }
    }
  }
}
