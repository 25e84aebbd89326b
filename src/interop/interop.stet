// Decides whether a protocol draft has enough independent, interoperating implementations to
// advance.

pub module

import json { Json }
import ./ancestry
import ./cuts
import ./dossier
import ./evidence
import ./gaps
import ./plans
import ./readiness

pub type Kind = dossier.Kind

pub type Count = dossier.Count

pub type Dossier = dossier.Dossier
pub type Revision = dossier.Revision
pub type Feature = dossier.Feature
pub type Implementation = dossier.Implementation
pub type Codebase = dossier.Codebase
pub type Test = dossier.Test
pub type Outcome = dossier.Outcome
pub type Criteria = dossier.Criteria
pub type Quorum = dossier.Quorum
pub type Problem = dossier.Problem
pub type Finding = readiness.Finding
pub type Support = readiness.Support
pub type Cut = cuts.Cut
pub type Plan = plans.Plan
pub type Pairing = plans.Pairing
pub type Prospect = gaps.Prospect
pub type Shortfall = plans.Shortfall
pub type Discarded = evidence.Discarded
pub type Reason = evidence.Reason

pub data Report {
  draft: Text,
  revision: Text,
  is_ready: Bool,  // Whether the draft can advance as it stands.
  features: Map<Text, Finding>,
  cut: Cut,
  plan: Plan,
  families: Map<Text, Text>,  // The family of each implementation and codebase.
  discarded: List<Discarded>,
}

pub Report is Json

// Reviews the dossier's last revision.
pub fn review(draft: Dossier) -> Report fails Problem {
  draft.validate()
  families = ancestry.families(draft)
  sifted = evidence.sift(draft, families)
  features = readiness.findings(draft, families, sifted.current)

  Report {
    draft: draft.draft,
    revision: draft.revisions[draft.revisions.size - 1].name,
    is_ready: features.all((_, finding) => finding.is_ready),
    cut: cuts.propose(features),
    plan: plans.propose(draft, families, features, sifted.newest),
    features,
    families,
    discarded: sifted.discarded,
  }
}
