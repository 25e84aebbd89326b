// The terms and the lemma that readiness.stet's claims need.

part of readiness

spec fn are_awaited(names: [Text], feature: Text, listed: [Text], unready: Levels) -> Bool {
  promises.has_no_repeats(names) and every need: Text {
    names.has(need) == (listed.has(need) and need != feature and unready.is_marked(need))
  }
}

spec fn is_tallied(supports: Map<Text, Support>, test: Test, family_of: Map<Text, Text>) -> Bool {
  supports.has(test.feature)
    and if test.outcome == :passed {
      promises.is_credited(supports[test.feature], test, family_of)
    } else {
      supports[test.feature].failures.has(test)
    }
}

proof fn reaches_essential(dossier: Dossier, marks: Levels, name: Text) {
  require needs.rises_to_needs(dossier, marks)
  require every other, feature in dossier.features { feature.is_optional or marks.is_marked(other) }
  require promises.is_essential(dossier, name)
  claim marks.is_marked(name)

  prove every other, _ in dossier.features {
    if promises.depends_on(dossier, other, name) { marks.of(other) <= marks.of(name) }
  } by {
    needs.needs_are_higher(dossier, marks, other, name)
  }
}
