// Gathers the tests that would close each feature's gap into pairings of implementations.

import ./dossier { Dossier, Test }
import ./gaps { Gap, Proposal, Prospect }
import ./promises
import ./readiness { Finding }

pub data Plan {
  pairings: List<Pairing>,  // Those that help the most essential features come first.
  shortfalls: List<Shortfall>,
}

// A sender and a receiver, and what they should test at the revision under review.
pub data Pairing { sender: Text, receiver: Text, features: Map<Text, Prospect> }

// How many families a feature would still lack if all the proposed tests passed.
pub data Shortfall { feature: Text, senders: Int, receivers: Int }

// The tests to propose for one feature, and how many families it would still lack in each role.
data Remedy { proposals: List<Proposal>, senders: Int, receivers: Int }

// `newest` has the newest result for each feature, sender and receiver, even if it was discarded.
pub fn propose(
  dossier: Dossier,
  family_of: Map<Text, Text>,
  findings: Map<Text, Finding>,
  newest: [Test],
) -> Plan {
  proved require promises.states_criteria(dossier, findings)
  claim promises.can_be_run(dossier, family_of, result.pairings)

  var results = newest.group_by(test => test.feature)
  var remedies = Map<Text, Remedy>()
  for feature, finding in findings {
    invariant every done, remedy in remedies {
      findings.has(done) and remedy.can_be_run(dossier, family_of, done)
    }

    tried = results.get_or_insert(feature, [])
    remedies[feature] = Remedy.of(dossier, family_of, feature, finding, tried)
  }

  Plan { pairings: pairings(remedies, findings), shortfalls: shortfalls(remedies) }
}

fn Remedy.of(
  dossier: Dossier,
  family_of: Map<Text, Text>,
  feature: Text,
  finding: Finding,
  tried: [Test],
) -> Remedy {
  claim result.can_be_run(dossier, family_of, feature)

  var gap = Gap.of(finding)
  if not gap.is_open() { return Remedy { proposals: [], senders: 0, receivers: 0 } }

  proposals = gap.close(gaps.candidates(dossier, family_of, feature, tried))
  Remedy { proposals, senders: gap.senders.missing, receivers: gap.receivers.missing }
}

spec fn Remedy.can_be_run(
  self,
  dossier: Dossier,
  family_of: Map<Text, Text>,
  feature: Text,
) -> Bool {
  every proposal in @proposals {
    promises.can_test(dossier, family_of, feature, proposal.sender, proposal.receiver)
  }
}

spec fn proposes(remedies: Map<Text, Remedy>, feature: Text, sender: Text, receiver: Text) -> Bool {
  remedies.has(feature) and any proposal in remedies[feature].proposals {
    proposal.sender == sender and proposal.receiver == receiver
  }
}

fn pairings(remedies: Map<Text, Remedy>, findings: Map<Text, Finding>) -> List<Pairing> {
  claim every pairing in result {
    every feature, _ in pairing.features {
      proposes(remedies, feature, pairing.sender, pairing.receiver)
    }
  }

  var found =
    by_pair(remedies).map(((sender, receiver), features) => Pairing { sender, receiver, features })
  found.sort_by(
    pairing => (
      -pairing.features.count((name, _) => findings[name].is_essential),
      -pairing.features.size,
    )
  )
  found
}

// The features that each sender and receiver should test.
type ByPair = Map<(Text, Text), Map<Text, Prospect>>

fn by_pair(remedies: Map<Text, Remedy>) -> ByPair {
  claim adds_nothing(result, remedies)

  var found: ByPair = Map()
  for feature, remedy in remedies {
    invariant adds_nothing(found, remedies)

    for proposal in remedy.proposals {
      invariant adds_nothing(found, remedies)

      edit features = found.get_or_insert((proposal.sender, proposal.receiver), Map())
      features[feature] = proposal.prospect
    }
  }

  found
}

spec fn adds_nothing(found: ByPair, remedies: Map<Text, Remedy>) -> Bool {
  every pair, features in found {
    every feature, _ in features { proposes(remedies, feature, pair.0, pair.1) }
  }
}

fn shortfalls(remedies: Map<Text, Remedy>) -> List<Shortfall> {
  var found = List<Shortfall>()
  for feature, remedy in remedies {
    if remedy.senders > 0 or remedy.receivers > 0 {
      found.push(Shortfall { feature, senders: remedy.senders, receivers: remedy.receivers })
    }
  }

  found
}
