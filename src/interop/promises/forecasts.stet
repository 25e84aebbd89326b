// What a forecast supposes, and what it has to say.

part of promises

// The report has the forecast's verdict and cut, and each feature lacks just what was forecast.
pub spec fn bears_out(report: Report, forecast: Forecast) -> Bool {
  forecast.is_ready == report.is_ready
    and forecast.cut == report.cut
    and states_lacks(forecast.shortfalls, report.features)
}

// `next` is the dossier with a pass added at its end for each booked test, at this revision.
pub spec fn adds_passes(
  dossier: Dossier,
  rounds: [BookedRound],
  revision: Text,
  next: Dossier,
) -> Bool {
  identical(next, Dossier { ..dossier, tests: next.tests })
    and next.tests
      == dossier.tests + bookings(rounds).map(test => Test {
        feature: test.feature,
        sender: test.sender,
        receiver: test.receiver,
        revision,
        outcome: :passed,
      })
}

// The shortfalls are for just the features that lack their quorum, and say by how much.
pub spec fn states_lacks(shortfalls: [Shortfall], findings: Map<Text, Finding>) -> Bool {
  (every shortfall in shortfalls {
    findings.get(shortfall.feature) is some(finding)
      and shortfall.senders == max(finding.quorum.senders - finding.support.senders.size, 0)
      and shortfall.receivers == max(finding.quorum.receivers - finding.support.receivers.size, 0)
      and shortfall.senders + shortfall.receivers > 0
  })
    and every name, finding in findings {
      finding.support.senders.size >= finding.quorum.senders
          and finding.support.receivers.size >= finding.quorum.receivers
        or any shortfall in shortfalls { shortfall.feature == name }
    }
}
