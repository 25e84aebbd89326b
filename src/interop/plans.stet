// Gathers the tests that would close each feature's gap into pairings of implementations.

part proofs/plans

import ./dossier { Dossier, Test }
import ./gaps { Gap, Proposal, Prospect, Shortfall }
import ./promises { Role }
import ./readiness { Finding }

pub data Plan {
  pairings: List<Pairing>,  // Those that help the most essential features come first.
  shortfalls: List<Shortfall>,
}

// A sender and a receiver, and what they should test at the revision under review.
pub data Pairing { sender: Text, receiver: Text, features: Map<Text, Prospect> }

// The tests to propose for one feature, and what it would still lack if they passed.
data Remedy { proposals: List<Proposal>, shortfall: Shortfall? }

pub fn propose(
  dossier: Dossier,
  family_of: Map<Text, Text>,
  findings: Map<Text, Finding>,
  newest_results: [Test],
) -> Plan {
  proved require promises.states_criteria(dossier, findings)
  claim promises.can_be_run(dossier, family_of, result.pairings)
  claim promises.closes_gaps(dossier, family_of, findings, result)

  var newest_by_feature = newest_results.group_by(test => test.feature)
  var remedies = Map<Text, Remedy>()
  for feature, finding in findings {
    invariant every done, remedy in remedies {
      findings.has(done) and remedy.is_for(done) and remedy.can_be_run(dossier, family_of, done)
    }

    invariant every done, remedy in remedies {
      remedy.closes(dossier, family_of, done, :sending, findings[done])
        and remedy.closes(dossier, family_of, done, :receiving, findings[done])
    }

    remedies[feature] =
      Remedy.of(dossier, family_of, feature, finding, newest_by_feature.get_or_insert(feature, []))
  }

  plan = Plan {
    pairings: pairings(remedies, findings),
    shortfalls: remedies.filter_map((_, remedy) => remedy.shortfall),
  }

  prove every feature, finding in findings {
    promises.closes_gap(dossier, family_of, feature, :sending, finding, plan)
      and promises.closes_gap(dossier, family_of, feature, :receiving, finding, plan)
  } by {
    plan_closes(dossier, family_of, feature, :sending, finding, remedies[feature], plan)
    plan_closes(dossier, family_of, feature, :receiving, finding, remedies[feature], plan)
  }

  plan
}

fn Remedy.of(
  dossier: Dossier,
  family_of: Map<Text, Text>,
  feature: Text,
  finding: Finding,
  newest_results: [Test],
) -> Remedy {
  claim result.is_for(feature) and result.can_be_run(dossier, family_of, feature)
  claim result.closes(dossier, family_of, feature, :sending, finding)
  claim result.closes(dossier, family_of, feature, :receiving, finding)

  var gap = Gap.of(finding), proposals = List<Proposal>()
  if gap.is_open() {
    proposals = gap.close(gaps.candidates(dossier, family_of, feature, newest_results))
  }

  remedy = Remedy { proposals, shortfall: gap.shortfall(feature) }
  prove remedy.reaches(dossier, family_of, feature, :sending, finding, gap.senders.shown)
  prove remedy.reaches(dossier, family_of, feature, :receiving, finding, gap.receivers.shown)
  remedy
}

fn pairings(remedies: Map<Text, Remedy>, findings: Map<Text, Finding>) -> List<Pairing> {
  claim every pairing in result {
    every feature, _ in pairing.features {
      proposes(remedies, feature, pairing.sender, pairing.receiver)
    }
  }

  claim every feature, remedy in remedies { is_listed(result, feature, remedy.proposals) }

  var found =
    by_pair(remedies).map(((sender, receiver), features) => Pairing { sender, receiver, features })
  found.sort_by(
    pairing => (
      -pairing.features.count((name, _) => findings[name].is_essential),
      -pairing.features.size,
    )
  )
  found
}

// The features that each sender and receiver should test.
type ByPair = Map<(Text, Text), Map<Text, Prospect>>

fn by_pair(remedies: Map<Text, Remedy>) -> ByPair {
  claim adds_nothing(result, remedies)
  claim every feature, remedy in remedies { holds_all(result, feature, remedy.proposals) }

  var found: ByPair = Map()
  for feature, remedy in remedies {
    invariant adds_nothing(found, remedies)
    invariant every done, other in remedies {
      _rest.has(done) or holds_all(found, done, other.proposals)
    }

    spec before = found
    for at, proposal in remedy.proposals {
      invariant adds_nothing(found, remedies)
      invariant every pair, features in before {
        every done, _ in features { found.has(pair) and found[pair].has(done) }
      }

      invariant holds_all(found, feature, remedy.proposals[..at])

      edit features = found.get_or_insert((proposal.sender, proposal.receiver), Map())
      features[feature] = proposal.prospect
    }
  }

  found
}
