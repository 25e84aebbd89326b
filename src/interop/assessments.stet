// Takes a dossier from its families to its verdict and its cut. A review and a forecast both start
// here, so that the two can't disagree.

part proofs/assessments

import ./ancestry
import ./cuts { Cut }
import ./dossier { Dossier }
import ./evidence { Evidence }
import ./promises
import ./readiness { Finding }

pub data Assessment {
  families: Map<Text, Text>,
  evidence: Evidence,
  findings: Map<Text, Finding>,
  is_ready: Bool,
  cut: Cut,
}

pub fn Assessment.of(dossier: Dossier) -> Assessment {
  proved require promises.is_valid(dossier)

  families = ancestry.families(dossier)
  sifted = evidence.sift(dossier, families)
  findings = readiness.findings(dossier, families, sifted.current)
  is_ready = findings.all((_, finding) => finding.is_ready)
  cut = cuts.propose(findings)
  Assessment { families, evidence: sifted, findings, is_ready, cut }
}
