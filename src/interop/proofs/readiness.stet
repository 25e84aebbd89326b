// The terms and the lemma that readiness.stet's claims need.

part of readiness

spec fn are_awaited(names: [Text], feature: Text, listed: [Text], unready: Levels) -> Bool {
  promises.has_no_repeats(names) and every need: Text {
    names.has(need) == (listed.has(need) and need != feature and unready.is_marked(need))
  }
}

spec fn is_tallied(supports: Map<Text, Support>, test: Test, family_of: Map<Text, Text>) -> Bool {
  supports.has(test.feature)
    and if test.outcome == :passed {
      promises.is_credited(supports[test.feature], test, family_of)
    } else {
      supports[test.feature].failures.has(test)
    }
}

// Mandatory features are essential, and so is all that an essential feature needs. That follows
// from `promises.states_criteria`, but it's in this form that it shows a cut to be safe.
pub spec fn finds_essentials(dossier: Dossier, findings: Map<Text, Finding>) -> Bool {
  every name, feature in dossier.features {
    findings.has(name)
      and (feature.is_optional or findings[name].is_essential)
      and if findings[name].is_essential {
        every need in feature.needs {
          if findings.has(need) { findings[need].is_essential }
        }
      }
  }
}

proof fn reaches_essential(dossier: Dossier, marks: Levels, name: Text) {
  require needs.rises_to_needs(dossier, marks)
  require every other, feature in dossier.features { feature.is_optional or marks.is_marked(other) }
  require promises.is_essential(dossier, name)
  claim marks.is_marked(name)

  prove every other, _ in dossier.features {
    if promises.depends_on(dossier, other, name) { marks.of(other) <= marks.of(name) }
  } by {
    needs.needs_are_higher(dossier, marks, other, name)
  }
}
