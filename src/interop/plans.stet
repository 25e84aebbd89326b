// Gathers the tests that would close each feature's gap into pairings of implementations.

import ./dossier { Dossier, Test }
import ./gaps { Gap, Prospect }
import ./readiness { Finding }

pub data Plan {
  pairings: List<Pairing>,  // Those that help the most essential features come first.
  shortfalls: List<Shortfall>,
}

// A sender and a receiver, and what they should test at the revision under review.
pub data Pairing { sender: Text, receiver: Text, features: Map<Text, Prospect> }

// How many families a feature would still lack if all the proposed tests passed.
pub data Shortfall { feature: Text, senders: Int, receivers: Int }

// `newest` has the newest result for each feature, sender and receiver, even if it was discarded.
pub fn propose(
  dossier: Dossier,
  family_of: Map<Text, Text>,
  findings: Map<Text, Finding>,
  newest: [Test],
) -> Plan {
  var results = newest.group_by(test => test.feature)
  var by_pair = Map<(Text, Text), Map<Text, Prospect>>(), shortfalls = List<Shortfall>()
  for feature, finding in findings {
    var gap = Gap.of(finding)
    if not gap.is_open() { continue }

    tried = results.get_or_insert(feature, [])
    for proposal in gap.close(gaps.candidates(dossier, family_of, feature, tried)) {
      edit features = by_pair.get_or_insert((proposal.sender, proposal.receiver), Map())
      features[feature] = proposal.prospect
    }

    if gap.is_open() {
      shortfalls.push(Shortfall {
        feature,
        senders: gap.senders.missing,
        receivers: gap.receivers.missing,
      })
    }
  }

  var pairings =
    by_pair.map(((sender, receiver), features) => Pairing { sender, receiver, features })
  pairings.sort_by(
    pairing => (
      -pairing.features.count((name, _) => findings[name].is_essential),
      -pairing.features.size,
    )
  )
  Plan { pairings, shortfalls }
}
