// Sorts implementations into families. A family counts as one independent implementation.

import ./dossier { Dossier }
import ./levels { Levels, Link }
import ./promises

// The family of each implementation and codebase, which is named after its first listed member.
// If A shares code with B, and B with C, all three are one family.
pub fn families(dossier: Dossier) -> Map<Text, Text> {
  proved require promises.is_valid(dossier)
  claim promises.joins_relatives(dossier, result)
  claim promises.joins_only_relatives(dossier, result)

  names = dossier.implementations.keys() + dossier.codebases.keys()

  // The earlier a name is listed, the higher its level, so that it prevails in its family.
  var ranks = Levels.new()
  for index, name in names { ranks.raise(name, names.size - index) }
  links = kinship(dossier)
  ranks.spread(links)
  prove every name, implementation in dossier.implementations {
    every ancestor in implementation.ancestors { ranks.of(name) == ranks.of(ancestor) }
  }

  prove every name, codebase in dossier.codebases {
    every ancestor in codebase.ancestors { ranks.of(name) == ranks.of(ancestor) }
  }

  name_by_rank(names, ranks)
}

fn name_by_rank(names: [Text], ranks: Levels) -> Map<Text, Text> {
  claim every name in names {
    result.has(name) and result.get(name) == names.get(names.size - ranks.of(name))
  }

  var family_of = Map<Text, Text>()
  for name in names { family_of[name] = names[names.size - ranks.of(name)] }
  family_of
}

fn kinship(dossier: Dossier) -> List<Link> {
  claim every name, implementation in dossier.implementations {
    joins(result, name, implementation.ancestors)
  }

  claim every name, codebase in dossier.codebases { joins(result, name, codebase.ancestors) }

  var links = List<Link>()
  for name, implementation in dossier.implementations {
    link_both_ways(edit links, name, implementation.ancestors)
  }

  for name, codebase in dossier.codebases { link_both_ways(edit links, name, codebase.ancestors) }
  links
}

spec fn joins(links: [Link], name: Text, ancestors: [Text]) -> Bool {
  every ancestor in ancestors {
    links.has(Link { from: name, to: ancestor }) and links.has(Link { from: ancestor, to: name })
  }
}

fn link_both_ways(edit links: List<Link>, name: Text, ancestors: [Text]) {
  claim joins(links, name, ancestors)
  claim every link in old links { links.has(link) }

  for ancestor in ancestors {
    links.push(Link { from: name, to: ancestor })
    links.push(Link { from: ancestor, to: name })
  }
}
