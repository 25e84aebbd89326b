// Sorts implementations into families. A family counts as one independent implementation.

part proofs/ancestry

import ./dossier { Dossier }
import ./levels { Levels, Link, comes_from, comes_within }
import ./promises { Steps, descends_from, descends_within, is_active, is_child }

// The family of each active implementation and codebase, which is named after its first listed
// member. If implementation A shares code with B, and B with C, all three are one family. One
// that's withdrawn is in no family, but ancestry is traced through it, since its forks still share
// its code.
pub fn families(dossier: Dossier) -> Map<Text, Text> {
  proved require promises.is_valid(dossier)
  claim promises.joins_ancestors(dossier, result)
  claim promises.counts_relatives_as_one(dossier, result)
  claim promises.joins_only_relatives(dossier, result)
  claim promises.omits_withdrawn(dossier, result)

  names = dossier.active_names() + dossier.codebases.keys()
  var seniority = seniority_by_listing(names)
  spec start = seniority
  links = kinship(dossier)
  seniority.spread(links)
  family_of = name_by_seniority(names, seniority)

  // A withdrawn ancestor has no family, so its forks are tied together by its seniority.
  prove every name, _ in dossier.implementations {
    every ancestor: Text {
      if is_active(dossier, name) and descends_from(dossier, name, ancestor) {
        seniority.of(name) == seniority.of(ancestor)
          and (promises.is_withdrawn(dossier, ancestor)
            or promises.same_family(family_of, name, ancestor))
      }
    }
  } by {
    seniorities_agree(dossier, links, seniority, name, ancestor)
  }

  prove every name, _ in dossier.implementations {
    if is_active(dossier, name) {
      family_of.has(name) and is_tied(dossier, family_of[name], name)
    }
  } by {
    traces_to_root(dossier, start, links, family_of[name], name, seniority.of(name))
  }

  proof stay_apart(dossier, family_of)
  family_of
}

// The earlier a name is listed, the higher its *seniority*, so that it prevails in its family.
fn seniority_by_listing(names: [Text]) -> Levels {
  claim every name in names { result.of(name) > 0 }
  claim every name: Text {
    result.of(name) == 0 or names.get(names.size - result.of(name)) == name
  }

  var seniority = Levels.new()
  for index, name in names { seniority.raise(name, names.size - index) }
  seniority
}

fn name_by_seniority(names: [Text], seniority: Levels) -> Map<Text, Text> {
  claim every name in names {
    result.has(name) and result.get(name) == names.get(names.size - seniority.of(name))
  }

  claim every name, family in result { names.has(name) and names.has(family) }

  var family_of = Map<Text, Text>()
  for name in names { family_of[name] = names[names.size - seniority.of(name)] }
  family_of
}

// Links each name with its ancestors, both ways. Code that no active implementation descends from
// is left out, since borrowing from two teams doesn't make those two share any code.
fn kinship(dossier: Dossier) -> List<Link> {
  claim has_all_kin(dossier, result)
  claim every link in result { are_kin(dossier, link.from, link.to) }

  upward = links_to_ancestors(dossier)
  var in_use = Levels.new()
  in_use.raise_all(dossier.active_names(), 1)
  spec start = in_use
  in_use.spread(upward)
  prove every name: Text { in_use.is_marked(name) == is_in_use(dossier, name) } by {
    marks_those_in_use(dossier, start, upward, in_use, name)
  }

  both_ways(upward.filter(link => in_use.is_marked(link.from)))
}

fn both_ways(links: [Link]) -> List<Link> {
  claim every link: Link {
    result.has(link) == (links.has(link) or links.has(Link { from: link.to, to: link.from }))
  }

  links + links.map(link => Link { from: link.to, to: link.from })
}

fn links_to_ancestors(dossier: Dossier) -> List<Link> {
  claim lead_to_ancestors(dossier, result)

  var links = List<Link>()
  for name, implementation in dossier.implementations {
    add_links(edit links, name, implementation.ancestors)
  }

  for name, codebase in dossier.codebases { add_links(edit links, name, codebase.ancestors) }
  links
}

fn add_links(edit links: List<Link>, from: Text, ancestors: [Text]) {
  claim every to in ancestors { links.has(Link { from, to }) }
  claim every link in old links { links.has(link) }
  claim every link in links {
    (old links).has(link) or link.from == from and ancestors.has(link.to)
  }

  for to in ancestors { links.push(Link { from, to }) }
}
