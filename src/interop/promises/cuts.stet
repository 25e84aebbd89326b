// Which features may be cut.

part of promises

// No mandatory feature is cut, and nor is anything that a remaining feature needs.
pub spec fn is_safe_cut(dossier: Dossier, cut: [Text]) -> Bool {
  every name, feature in dossier.features {
    if cut.has(name) {
      feature.is_optional
    } else {
      every need in feature.needs { not cut.has(need) }
    }
  }
}

// Some feature remains after the cut, and each one that does is ready.
pub spec fn leaves_ready(findings: Map<Text, Finding>, cut: [Text]) -> Bool {
  (any name, _ in findings { not cut.has(name) })
    and every name, finding in findings { finding.is_ready or cut.has(name) }
}
