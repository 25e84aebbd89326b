// The terms in which evidence.stet's claims are stated.

part of evidence

spec fn History.places_revisions(self, dossier: Dossier) -> Bool {
  every name: Text {
    (@positions.get(name) else -1) == place_of(dossier, name)
      and (@positions.has(name) == (place_of(dossier, name) >= 0))
  }
}

spec fn are_last_changes(changed: Levels, revisions: [Revision]) -> Bool {
  (every at, revision in revisions {
    every feature in revision.changes { changed.of(feature) >= at }
  })
    and every feature: Text {
      changed.of(feature) == 0
        or 0 < changed.of(feature) < revisions.size
          and revisions[changed.of(feature)].changes.has(feature)
    }
}

// They're the newest of the first `count` tests.
spec fn are_newest(dossier: Dossier, newest_indexes: Map<Subject, Int>, count: Int) -> Bool {
  count <= dossier.tests.size
    and (every key, best in newest_indexes {
      0 <= best < count and subject(dossier.tests[best]) == key
    })
    and every index in 0..count {
      newest_indexes.get(subject(dossier.tests[index])) is some(best)
        and (best == index or is_newer(dossier, best, index))
    }
}
