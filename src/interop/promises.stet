// The rules that a review keeps, in terms of what the chair wrote. They're only for claims, and
// share no code with the review.

import ./dossier { Dossier, Test }

spec fn same_family(families: Map<Text, Text>, one: Text, other: Text) -> Bool {
  families.has(one) and families.get(one) == families.get(other)
}

// Every implementation and codebase is in the same family as each of its ancestors.
pub spec fn joins_relatives(dossier: Dossier, families: Map<Text, Text>) -> Bool {
  (every name, implementation in dossier.implementations {
    every ancestor in implementation.ancestors { same_family(families, name, ancestor) }
  })
    and every name, codebase in dossier.codebases {
      every ancestor in codebase.ancestors { same_family(families, name, ancestor) }
    }
}

// No revision after the one tested changed the feature.
pub spec fn is_up_to_date(dossier: Dossier, test: Test) -> Bool {
  every later in 0..dossier.revisions.size {
    every tested in 0..later {
      if dossier.revisions[tested].name == test.revision {
        not dossier.revisions[later].changes.has(test.feature)
      }
    }
  }
}

// It's one of the chair's tests, it's up to date, and it's between two families.
pub spec fn may_count(dossier: Dossier, families: Map<Text, Text>, test: Test) -> Bool {
  dossier.tests.has(test)
    and is_up_to_date(dossier, test)
    and families.get(test.sender) != families.get(test.receiver)
}
