// A term for forecasts.stet's claims.

part of forecasts

pub spec fn are_listed(dossier: Dossier, rounds: [BookedRound]) -> Bool {
  every round in rounds {
    every meeting in round.meetings {
      every test in meeting.tests {
        dossier.features.has(test.feature)
          and dossier.implementations.has(test.sender)
          and dossier.implementations.has(test.receiver)
      }
    }
  }
}
