// Which features are ready.

part of promises

pub spec fn has_true_verdicts(dossier: Dossier, report: Report) -> Bool {
  states_criteria(dossier, report.features)
    and is_ready_only_with_quorum(dossier, report.features)
    and is_unready_only_for_cause(dossier, report.features)
    and states_waits(dossier, report.features)
    and advances_only_what_has_worked(dossier, report)
    and report.is_ready == every _, finding in report.features { finding.is_ready }
}

// Whatever the criteria, a feature never advances unless it has worked as it's now written.
pub spec fn advances_only_what_has_worked(dossier: Dossier, report: Report) -> Bool {
  if report.is_ready {
    every name, _ in dossier.features { has_worked(dossier, report.families, name) }
  }
}

// It's mandatory, or a mandatory feature needs it, however indirectly.
pub spec fn is_essential(dossier: Dossier, feature: Text) -> Bool {
  opaque
  any name, other in dossier.features {
    not other.is_optional and depends_on(dossier, name, feature)
  }
}

pub spec fn quorum_of(dossier: Dossier, feature: Text) -> Quorum {
  if is_essential(dossier, feature) {
    dossier.criteria.mandatory
  } else {
    dossier.criteria.optional
  }
}

// The findings are for just the dossier's features, and each states the criteria that apply to it.
pub spec fn states_criteria(dossier: Dossier, findings: Map<Text, Finding>) -> Bool {
  (every name, _ in dossier.features { findings.has(name) }) and every name, finding in findings {
    dossier.features.has(name)
      and finding.is_essential == is_essential(dossier, name)
      and finding.quorum == quorum_of(dossier, name)
  }
}

pub spec fn has_quorum(dossier: Dossier, feature: Text, support: Support) -> Bool {
  support.senders.size >= quorum_of(dossier, feature).senders
    and support.receivers.size >= quorum_of(dossier, feature).receivers
}

// Every feature has a finding. One that's called ready has enough senders and receivers, and all
// that it needs is ready.
pub spec fn is_ready_only_with_quorum(dossier: Dossier, findings: Map<Text, Finding>) -> Bool {
  every name, feature in dossier.features {
    findings.has(name)
      and if findings[name].is_ready {
        has_quorum(dossier, name, findings[name].support) and every need in feature.needs {
          if findings.has(need) { findings[need].is_ready }
        }
      }
  }
}

// A feature is only called unready if it, or something that it depends on, lacks its quorum.
pub spec fn is_unready_only_for_cause(dossier: Dossier, findings: Map<Text, Finding>) -> Bool {
  every name, finding in findings {
    finding.is_ready or any other, cause in findings {
      depends_on(dossier, name, other) and not has_quorum(dossier, other, cause.support)
    }
  }
}

// A feature waits for just the other features in its `needs` that are unready, and names each once.
pub spec fn states_waits(dossier: Dossier, findings: Map<Text, Finding>) -> Bool {
  opaque
  every name, feature in dossier.features {
    findings.get(name) is some(finding)
      and has_no_repeats(finding.unready_needs)
      and (every need in finding.unready_needs { feature.needs.has(need) })
      and every need in feature.needs {
        if findings.get(need) is some(needed) {
          finding.unready_needs.has(need) == (need != name and not needed.is_ready)
        }
      }
  }
}

pub spec fn has_no_repeats(names: [Text]) -> Bool {
  every at, name in names {
    every earlier in 0..at { names[earlier] != name }
  }
}
