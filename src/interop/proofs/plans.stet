// The terms and the lemma that carry a remedy's claims through to the plan.

part of plans

proof fn plan_closes(
  dossier: Dossier,
  family_of: Map<Text, Text>,
  feature: Text,
  role: Role,
  finding: Finding,
  remedy: Remedy,
  plan: Plan,
) {
  require remedy.closes(dossier, family_of, feature, role, finding)
  require is_listed(plan.pairings, feature, remedy.proposals)
  require promises.shortfall_of(plan, feature, role) == remedy.lacking(role)
  claim promises.closes_gap(dossier, family_of, feature, role, finding, plan)
}

spec fn Remedy.is_for(self, feature: Text) -> Bool {
  if @shortfall is some(shortfall) { shortfall.feature == feature }
}

spec fn Remedy.lacking(self, role: Role) -> Int {
  shortfall = @shortfall else return 0
  if role == :sending { shortfall.senders } else { shortfall.receivers }
}

spec fn Remedy.closes(
  self,
  dossier: Dossier,
  family_of: Map<Text, Text>,
  feature: Text,
  role: Role,
  finding: Finding,
) -> Bool {
  opaque
  any reached: Set<Text> {
    @reaches(dossier, family_of, feature, role, finding, reached)
  }
}

spec fn Remedy.reaches(
  self,
  dossier: Dossier,
  family_of: Map<Text, Text>,
  feature: Text,
  role: Role,
  finding: Finding,
  reached: Set<Text>,
) -> Bool {
  promises.is_enough(dossier, family_of, feature, role, finding, reached, @lacking(role))
    and every family in reached {
      promises.shown_in(finding, role).has(family) or any proposal in @proposals {
        family_of.get(promises.taker(role, proposal.sender, proposal.receiver)) == family
      }
    }
}

spec fn Remedy.can_be_run(
  self,
  dossier: Dossier,
  family_of: Map<Text, Text>,
  feature: Text,
) -> Bool {
  every proposal in @proposals {
    promises.can_test(dossier, family_of, feature, proposal.sender, proposal.receiver)
  }
}

spec fn proposes(remedies: Map<Text, Remedy>, feature: Text, sender: Text, receiver: Text) -> Bool {
  remedies.has(feature) and any proposal in remedies[feature].proposals {
    proposal.sender == sender and proposal.receiver == receiver
  }
}

spec fn is_listed(listed: [Pairing], feature: Text, proposals: [Proposal]) -> Bool {
  every proposal in proposals {
    any pairing in listed {
      pairing.sender == proposal.sender
        and pairing.receiver == proposal.receiver
        and pairing.features.has(feature)
    }
  }
}

spec fn holds_all(found: ByPair, feature: Text, proposals: [Proposal]) -> Bool {
  every proposal in proposals {
    found.get((proposal.sender, proposal.receiver)) is some(features) and features.has(feature)
  }
}

spec fn adds_nothing(found: ByPair, remedies: Map<Text, Remedy>) -> Bool {
  every pair, features in found {
    every feature, _ in features { proposes(remedies, feature, pair.0, pair.1) }
  }
}
