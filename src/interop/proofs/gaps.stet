// The terms in which gaps.stet's claims are stated.

part of gaps

spec fn has_party(parties: [Party], name: Text) -> Bool {
  any party in parties { party.name == name }
}

pub spec fn has_pair(candidates: [Candidate], sender: Text, receiver: Text) -> Bool {
  any candidate in candidates { candidate.is_run_by(sender, receiver) }
}

spec fn is_paired(candidates: [Candidate], sender: Party, receivers: [Party]) -> Bool {
  every receiver in receivers {
    sender.family == receiver.family or has_pair(candidates, sender.name, receiver.name)
  }
}

spec fn Party.is_listed(self, dossier: Dossier, family_of: Map<Text, Text>) -> Bool {
  is_active(dossier, @name) and family_of.get(@name) == @family
}

pub spec fn Candidate.is_valid(
  self,
  dossier: Dossier,
  family_of: Map<Text, Text>,
  feature: Text,
) -> Bool {
  @sender.is_listed(dossier, family_of)
    and @receiver.is_listed(dossier, family_of)
    and can_test(dossier, family_of, feature, @sender.name, @receiver.name)
}

pub spec fn Candidate.is_run_by(self, sender: Text, receiver: Text) -> Bool {
  @sender.name == sender and @receiver.name == receiver
}

pub spec fn are_among(proposals: [Proposal], candidates: [Candidate]) -> Bool {
  every proposal in proposals { has_pair(candidates, proposal.sender, proposal.receiver) }
}

pub spec fn Gap.in_role(self, role: Role) -> RoleGap {
  if role == :sending { @senders } else { @receivers }
}

spec fn Candidate.party(self, role: Role) -> Party {
  if role == :sending { @sender } else { @receiver }
}

// One family fewer is missing for each that's been added, and each was added by a proposed test.
pub spec fn Gap.is_narrowed(
  self,
  before: Gap,
  role: Role,
  candidates: [Candidate],
  proposals: [Proposal],
) -> Bool {
  now = @in_role(role)
  was = before.in_role(role)
  min(was.missing, 0) <= now.missing <= was.missing
    and now.missing + now.shown.size == was.missing + was.shown.size
    and (every family in was.shown { now.shown.has(family) })
    and every family in now.shown {
      was.shown.has(family) or adds(candidates, proposals, role, family)
    }
}

spec fn adds(candidates: [Candidate], proposals: [Proposal], role: Role, family: Text) -> Bool {
  any candidate in candidates {
    candidate.party(role).family == family
      and any proposal in proposals { candidate.is_run_by(proposal.sender, proposal.receiver) }
  }
}

pub spec fn Gap.wants_none(self, candidates: [Candidate]) -> Bool {
  every candidate in candidates {
    not @senders.wants(candidate.sender.family) and not @receivers.wants(candidate.receiver.family)
  }
}
