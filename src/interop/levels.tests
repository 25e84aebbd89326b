type Node = a | b | c | d | e

test "each name ends at the highest level that can reach it" (
  starts: List<(Node, u8)>,
  edges: List<(Node, Node)>,
) {
  var levels = Levels.new(), expected = [0; 5]
  for (node, level) in starts {
    levels.raise(node.name, level)
    expected[Int(node)] = max(expected[Int(node)], level)
  }

  levels.spread(edges.map(((from, to)) => Link { from: from.name, to: to.name }))
  for _ in Node.all {
    for (from, to) in edges {
      expected[Int(to)] = max(expected[Int(to)], expected[Int(from)])
    }
  }

  for node in Node.all { expect levels.of(node.name) == expected[Int(node)] }
}
