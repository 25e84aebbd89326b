// Sorts implementations into families. A family counts as one independent implementation.

import ./dossier { Dossier }
import ./levels { Levels, Link }

// The family of each implementation and codebase, which is named after its first listed member.
// If A shares code with B, and B with C, all three are one family.
pub fn families(dossier: Dossier) -> Map<Text, Text> {
  names = dossier.implementations.keys() + dossier.codebases.keys()

  // The earlier a name is listed, the higher its level, so that it prevails in its family.
  var ranks = Levels.new()
  for index, name in names { ranks.raise(name, names.size - index) }
  ranks.spread(kinship(dossier))

  Map.of(names, name => (name, names[names.size - ranks.of(name)]))
}

fn kinship(dossier: Dossier) -> List<Link> {
  var links = List<Link>()
  for name, implementation in dossier.implementations {
    link_both_ways(edit links, name, implementation.ancestors)
  }

  for name, codebase in dossier.codebases { link_both_ways(edit links, name, codebase.ancestors) }
  links
}

fn link_both_ways(edit links: List<Link>, name: Str, ancestors: [Text]) {
  for ancestor in ancestors {
    links.push(Link { from: name, to: ancestor })
    links.push(Link { from: ancestor, to: name })
  }
}
