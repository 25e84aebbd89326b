// Says what would hold if every booked test passed.

import ./ancestry
import ./cuts { Cut }
import ./dossier { Dossier, Test }
import ./evidence
import ./gaps { Gap }
import ./plans { Shortfall }
import ./promises
import ./readiness { Finding }
import ./timetables { BookedRound, Booking }

pub data Forecast {
  is_ready: Bool,
  shortfalls: List<Shortfall>,  // For each feature that would still lack its own quorum.
  cut: Cut,
}

// Judges a copy of the dossier, with the passes added, by the same steps as the next review will.
pub fn forecast(dossier: Dossier, rounds: [BookedRound]) -> Forecast {
  proved require promises.is_valid(dossier)
  proved require every round in rounds {
    every meeting in round.meetings {
      every test in meeting.tests { is_listed(dossier, test) }
    }
  }

  next = Dossier { ..dossier, tests: dossier.tests + passes(rounds, dossier.reviewed_revision()) }
  families = ancestry.families(next)
  findings = readiness.findings(next, families, evidence.sift(next, families).current)
  Forecast {
    is_ready: findings.all((_, finding) => finding.is_ready),
    shortfalls: shortfalls(findings),
    cut: cuts.propose(findings),
  }
}

fn passes(rounds: [BookedRound], revision: Text) -> List<Test> {
  rounds.flat_map(round => round.meetings).flat_map(meeting => meeting.tests).map(test => Test {
    feature: test.feature,
    sender: test.sender,
    receiver: test.receiver,
    revision,
    outcome: :passed,
  })
}

fn shortfalls(findings: Map<Text, Finding>) -> List<Shortfall> {
  var found = List<Shortfall>()
  for feature, finding in findings {
    gap = Gap.of(finding)
    if gap.is_open() {
      found.push(Shortfall {
        feature,
        senders: gap.senders.missing,
        receivers: gap.receivers.missing,
      })
    }
  }

  found
}

spec fn is_listed(dossier: Dossier, test: Booking) -> Bool {
  dossier.features.has(test.feature)
    and dossier.implementations.has(test.sender)
    and dossier.implementations.has(test.receiver)
}
