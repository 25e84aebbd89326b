// What the proposed tests have to achieve.

part of promises

pub spec fn has_sufficient_plan(dossier: Dossier, report: Report) -> Bool {
  can_be_run(dossier, report.families, report.plan.pairings)
    and closes_gaps(dossier, report.families, report.features, report.plan)
}

// Each proposed test is of a listed feature, by a pair that can test it.
pub spec fn can_be_run(dossier: Dossier, families: Map<Text, Text>, pairings: [Pairing]) -> Bool {
  every pairing in pairings {
    every feature, _ in pairing.features {
      dossier.features.has(feature)
        and can_test(dossier, families, feature, pairing.sender, pairing.receiver)
    }
  }
}

pub spec fn closes_gaps(
  dossier: Dossier,
  families: Map<Text, Text>,
  findings: Map<Text, Finding>,
  plan: Plan,
) -> Bool {
  every feature, finding in findings {
    closes_gap(dossier, families, feature, :sending, finding, plan)
      and closes_gap(dossier, families, feature, :receiving, finding, plan)
  }
}

// If the proposed tests pass, they and the passes so far reach enough families in this role.
pub spec fn closes_gap(
  dossier: Dossier,
  families: Map<Text, Text>,
  feature: Text,
  role: Role,
  finding: Finding,
  plan: Plan,
) -> Bool {
  any reached: Set<Text> {
    is_enough(dossier, families, feature, role, finding, reached, shortfall_of(plan, feature, role))
      and every family in reached {
        shown_in(finding, role).has(family)
          or would_show(plan.pairings, families, feature, role, family)
      }
  }
}

// `reached` has the families that are already shown, and is `lacking` short of the role's quorum.
// It's only short if nothing more could be tested.
pub spec fn is_enough(
  dossier: Dossier,
  families: Map<Text, Text>,
  feature: Text,
  role: Role,
  finding: Finding,
  reached: Set<Text>,
  lacking: Int,
) -> Bool {
  quorum = if role == :sending { finding.quorum.senders } else { finding.quorum.receivers }
  (every family in shown_in(finding, role) { reached.has(family) })
    and lacking == max(quorum - reached.size, 0)
    and (lacking == 0 or is_exhausted(dossier, families, feature, role, reached))
}

// No test that could be run would add a family to these in this role.
pub spec fn is_exhausted(
  dossier: Dossier,
  families: Map<Text, Text>,
  feature: Text,
  role: Role,
  shown: Set<Text>,
) -> Bool {
  every sender, _ in dossier.implementations {
    every receiver, _ in dossier.implementations {
      if can_test(dossier, families, feature, sender, receiver) {
        shown.has(families[taker(role, sender, receiver)])
      }
    }
  }
}

// The plan has a member of this family take this role in a test of the feature.
pub spec fn would_show(
  pairings: [Pairing],
  families: Map<Text, Text>,
  feature: Text,
  role: Role,
  family: Text,
) -> Bool {
  any pairing in pairings {
    pairing.features.has(feature)
      and families.get(taker(role, pairing.sender, pairing.receiver)) == family
  }
}

// What the plan says that a feature would still lack in a role.
pub spec fn shortfall_of(plan: Plan, feature: Text, role: Role) -> Int {
  shortfall = plan.shortfalls.first_where(listed => listed.feature == feature) else return 0
  if role == :sending { shortfall.senders } else { shortfall.receivers }
}
