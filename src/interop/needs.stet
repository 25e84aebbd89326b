// Carries levels along the features' dependencies, in either direction.

part proofs/needs

import ./dossier { Dossier }
import ./levels { Levels, Link, comes_from, comes_within }
import ./promises { Steps, depends_on, depends_within }

// Gives each feature the highest level of all that it depends on.
pub fn spread_to_dependents(edit marks: Levels, dossier: Dossier) {
  claim every name: Text { marks.of(name) >= (old marks).of(name) }
  claim rises_to_dependents(dossier, marks)
  claim every name: Text { comes_from_need(dossier, old marks, name, marks.of(name)) }

  links = links_to_dependents(dossier)
  marks.spread(links)
  prove every name: Text { comes_from_need(dossier, old marks, name, marks.of(name)) } by {
    traces_to_need(dossier, old marks, links, name, marks.of(name))
  }
}

// Gives each feature the highest level of all that depend on it.
pub fn spread_to_needs(edit marks: Levels, dossier: Dossier) {
  claim every name: Text { marks.of(name) >= (old marks).of(name) }
  claim rises_to_needs(dossier, marks)
  claim every name: Text {
    comes_from_dependent(dossier, old marks, name, marks.of(name))
  }

  links = links_to_needs(dossier)
  marks.spread(links)
  prove every name: Text {
    comes_from_dependent(dossier, old marks, name, marks.of(name))
  } by {
    traces_to_dependent(dossier, old marks, links, name, marks.of(name))
  }
}

// A link from each feature to each one that needs it.
fn links_to_dependents(dossier: Dossier) -> List<Link> {
  claim every name, feature in dossier.features {
    every need in feature.needs { result.has(Link { from: need, to: name }) }
  }

  claim every link in result { needs_directly(dossier, link.to, link.from) }

  var links = List<Link>()
  for name, feature in dossier.features {
    for need in feature.needs { links.push(Link { from: need, to: name }) }
  }

  links
}

// A link from each feature to each one that it needs.
fn links_to_needs(dossier: Dossier) -> List<Link> {
  claim every name, feature in dossier.features {
    every need in feature.needs { result.has(Link { from: name, to: need }) }
  }

  claim every link in result { needs_directly(dossier, link.from, link.to) }

  links_to_dependents(dossier).map(link => Link { from: link.to, to: link.from })
}
