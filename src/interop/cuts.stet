// Proposes optional features to drop from the draft.

import ./promises
import ./readiness { Finding }

pub data Cut {
  features: List<Text>,  // To be dropped together, since some may need others.
  leaves_ready: Bool,    // Whether some features would remain, and all of those are ready.
}

// Cuts each unready feature that isn't essential. Whatever needs one of those is unready too, and
// can't be essential, so it's cut as well.
pub fn propose(findings: Map<Text, Finding>) -> Cut {
  claim every name: Text {
    result.features.has(name) == (findings.has(name) and should_cut(findings[name]))
  }

  claim result.leaves_ready == promises.leaves_ready(findings, result.features)

  Cut {
    features: findings.filter((_, finding) => should_cut(finding)).keys(),
    leaves_ready: findings.any((_, finding) => finding.is_ready)
      and findings.all((_, finding) => finding.is_ready or should_cut(finding)),
  }
}

fn should_cut(finding: Finding) -> Bool { not finding.is_ready and not finding.is_essential }
