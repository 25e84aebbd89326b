// The terms in which levels.stet's claims are stated, and the lemmas that follow a link.

part of levels

// The level is one that the name started with, or that links lead to it from another that did.
pub spec fn comes_from(start: Levels, links: [Link], name: Text, level: Int) -> Bool {
  opaque
  any steps: Steps { comes_within(start, links, name, level, steps.count) }
}

pub spec fn comes_within(start: Levels, links: [Link], name: Text, level: Int, steps: Int) -> Bool {
  decreases max(steps, 0)

  start.of(name) == level
    or steps > 0 and any link in links {
      link.to == name and comes_within(start, links, link.from, level, steps - 1)
    }
}

proof fn follows(start: Levels, links: [Link], link: Link, level: Int) {
  require links.has(link), comes_from(start, links, link.from, level)
  claim comes_from(start, links, link.to, level)

  prove every steps: Steps {
    if comes_within(start, links, link.from, level, steps.count) {
      comes_from(start, links, link.to, level)
    }
  } by {
    arrives(start, links, link.to, level, Steps { count: max(steps.count, 0) + 1 })
  }
}

proof fn arrives(start: Levels, links: [Link], name: Text, level: Int, steps: Steps) {
  require comes_within(start, links, name, level, steps.count)
  claim comes_from(start, links, name, level)
}
