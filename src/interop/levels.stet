// Carries numbers along the links of a graph, which may have cycles. Ancestry and dependencies
// both come down to this: whatever is true at one end of a link has to reach the other.

part proofs/levels

import ./promises { Steps }

// A number for each name. It's 0 for a name that was never raised.
pub type Levels { by_name: Map<Text, Int> = Map() }

pub data Link { from: Text, to: Text }

pub fn Levels.new() -> Levels { Levels {} }

pub fn Levels.of(self, name: Str) -> Int { @by_name.get(name) else 0 }

// Makes a name's level at least this high.
pub fn Levels.raise(edit self, name: Str, level: Int) {
  if @of(name) < level { @by_name[name] = level }
}

pub fn Levels.raise_all(edit self, names: [Text], level: Int) {
  claim every name in names { @of(name) >= level }
  claim every name: Text { @of(name) >= (old self).of(name) }
  claim every name: Text {
    @of(name) == (old self).of(name) or names.has(name) and @of(name) == level
  }

  for name in names { @raise(name, level) }
}

// Where all that matters is yes or no, a name is marked by raising it above 0.
pub fn Levels.mark(edit self, name: Str) { @raise(name, 1) }

pub fn Levels.is_marked(self, name: Str) -> Bool { @of(name) > 0 }

// Raises levels just enough that no link leads to a lower level than it starts from.
pub fn Levels.spread(edit self, links: [Link]) {
  claim every name: Text { @of(name) >= (old self).of(name) }
  claim every link in links { @of(link.from) <= @of(link.to) }
  claim every name: Text { comes_from(old self, links, name, @of(name)) }

  successors = successors_by_name(links)

  // The highest levels are taken first, so that no name is raised twice.
  var pending = successors.keys()
  pending.sort_by(name => @of(name))

  while pending.pop() is some(from) {
    invariant every link in links { @of(link.from) <= @of(link.to) or pending.has(link.from) }

    targets = successors.get(from) else continue
    level = @of(from)
    for at, to in targets {
      invariant @of(from) == level
      invariant every name: Text { comes_from(old self, links, name, @of(name)) }
      invariant every name: Text { @of(name) >= (old self).of(name) }
      invariant every done in targets[..at] { level <= @of(done) }
      invariant every link in links {
        @of(link.from) <= @of(link.to) or pending.has(link.from) or link.from == from
      }

      if @of(to) < level {
        proof follows(old self, links, Link { from, to }, level)
        @by_name[to] = level
        pending.push(to)
      }
    }
  }
}

fn successors_by_name(links: [Link]) -> Map<Text, List<Text>> {
  claim every link in links { result.has(link.from) and result[link.from].has(link.to) }
  claim every from, targets in result {
    every to in targets { links.has(Link { from, to }) }
  }

  var successors = Map<Text, List<Text>>()
  for link in links { successors.get_or_insert(link.from, []).push(link.to) }
  successors
}
