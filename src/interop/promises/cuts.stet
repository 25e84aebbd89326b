// Which features may be cut.

part of promises

pub spec fn has_right_cut(dossier: Dossier, report: Report) -> Bool {
  cut = report.cut.features
  is_safe_cut(dossier, cut)
    and cuts_only_unready(report.features, cut)
    and cuts_all_that_it_can(dossier, report.features, cut)
    and report.cut.leaves_ready == leaves_ready(report.features, cut)
}

// No feature that could advance is offered up.
pub spec fn cuts_only_unready(findings: Map<Text, Finding>, cut: [Text]) -> Bool {
  every name in cut { findings.has(name) and not findings[name].is_ready }
}

// The cut has every feature that holds the draft up and that the draft could do without.
pub spec fn cuts_all_that_it_can(
  dossier: Dossier,
  findings: Map<Text, Finding>,
  cut: [Text],
) -> Bool {
  every name, finding in findings {
    finding.is_ready or is_essential(dossier, name) or cut.has(name)
  }
}

// No mandatory feature is cut, and nor is anything that a remaining feature needs.
pub spec fn is_safe_cut(dossier: Dossier, cut: [Text]) -> Bool {
  every name, feature in dossier.features {
    if cut.has(name) {
      feature.is_optional
    } else {
      every need in feature.needs { not cut.has(need) }
    }
  }
}

// Some feature remains after the cut, and each one that does is ready.
pub spec fn leaves_ready(findings: Map<Text, Finding>, cut: [Text]) -> Bool {
  (any name, _ in findings { not cut.has(name) })
    and every name, finding in findings { finding.is_ready or cut.has(name) }
}
