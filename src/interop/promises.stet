// The rules that a review keeps, in terms of what the chair wrote. They're only for claims, and
// share no code with the review.

import ./dossier { Dossier }

spec fn same_family(families: Map<Text, Text>, one: Text, other: Text) -> Bool {
  families.has(one) and families.get(one) == families.get(other)
}

// Every implementation and codebase is in the same family as each of its ancestors.
pub spec fn joins_relatives(dossier: Dossier, families: Map<Text, Text>) -> Bool {
  (every name, implementation in dossier.implementations {
    every ancestor in implementation.ancestors { same_family(families, name, ancestor) }
  })
    and every name, codebase in dossier.codebases {
      every ancestor in codebase.ancestors { same_family(families, name, ancestor) }
    }
}
