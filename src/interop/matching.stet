// Chooses among tests, each of which may add a sending family, a receiving family or both. One that
// adds both is a *double*, and the fewest tests are those with the most doubles. Choosing greedily
// falls short: after A -> B and B -> A, a third family has no partner left. So this finds a flow
// from a source, through senders and receivers, to a sink.

import graph
import ./gaps { Prospect }

// A test, and the family that it could add in each role.
pub data Contribution { sender: Int?, receiver: Int?, prospect: Prospect }

// Contributions number a role's families from 0 as they first appear, and `wanted` of those are to
// be added.
pub data Demand { families: Int, wanted: Int }

const source = 0
const sink = 1

// Flow reaches or leaves each family's node through these, which limits how many are added.
const new_senders = 2
const new_receivers = 3

// A *single*, which adds only one family, has its other end here.
const any_sender = 4
const any_receiver = 5

fn sender_node(family: Int) -> Int { 6 + 2 * family }
fn receiver_node(family: Int) -> Int { 7 + 2 * family }

// The positions of the fewest contributions that meet both demands, in order. Of such choices it
// takes one with the fewest pairs that failed, and then the best prospects. `contributions` is best
// first.
pub fn choose(contributions: [Contribution], senders: Demand, receivers: Demand) -> List<Int> {
  (positions, edges) = test_edges(contributions, senders, receivers)
  network = network_of(edges, senders, receivers)

  no_singles = capacities(network, [senders.wanted, receivers.wanted, 0, 0])
  doubles = network.max_flow(source, sink, no_singles).total
  tests = senders.wanted + receivers.wanted - doubles

  var costs = positions.map(position => cost(contributions[position].prospect, tests))
  costs.grow_to(network.edge_count, 0)
  limits = [senders.wanted, receivers.wanted, receivers.wanted - doubles, senders.wanted - doubles]
  flow = network.min_cost_flow(source, sink, capacities(network, limits), costs, tests)

  var chosen = List<Int>()
  for edge, position in positions {
    if flow.edge_flows[edge] > 0 { chosen.push(position) }
  }

  chosen
}

// One pair that failed costs more than all of a choice's other prospects together.
fn cost(prospect: Prospect, tests: Int) -> u32 {
  u32(Int(prospect) * if prospect == :failed_before { tests } else { 1 })
}

// An edge for each double that could be chosen, and one for each family's best single, which is its
// first contribution. The first list has the position of each edge's contribution.
fn test_edges(
  contributions: [Contribution],
  senders: Demand,
  receivers: Demand,
) -> (List<Int>, List<(Int, Int)>) {
  var positions = List<Int>(), edges = List<(Int, Int)>(), next_sender = 0, next_receiver = 0

  // A sender only needs its best `receivers.wanted` partners, since the rest of a choice can't take
  // them all.
  var partners = List.filled(senders.families, Set<Int>())
  for position, contribution in contributions {
    if contribution.sender is some(sender) and contribution.receiver is some(receiver) {
      if partners[sender].size < receivers.wanted and partners[sender].add(receiver) {
        edges.push((sender_node(sender), receiver_node(receiver)))
      }
    }

    if contribution.sender == next_sender {
      edges.push((sender_node(next_sender), any_receiver))
      next_sender += 1
    }

    if contribution.receiver == next_receiver {
      edges.push((any_sender, receiver_node(next_receiver)))
      next_receiver += 1
    }

    positions.grow_to(edges.size, position)
  }

  (positions, edges)
}

// These are a network's last edges, and the only ones that may carry more than one test.
const limited_edges = [
  (source, new_senders),
  (new_receivers, sink),
  (source, any_sender),
  (any_receiver, sink),
]

fn network_of(take edges: List<(Int, Int)>, senders: Demand, receivers: Demand) -> graph.Network {
  for family in 0..senders.families { edges.push((new_senders, sender_node(family))) }
  for family in 0..receivers.families { edges.push((receiver_node(family), new_receivers)) }
  edges.extend(limited_edges)

  node_count = sender_node(max(senders.families, receivers.families))
  graph.Network.from_edges(node_count, edges) else panic("there are under 2^30 pairs")
}

// `limits` has one for each of `limited_edges`.
fn capacities(network: graph.Network, limits: [Int; 4]) -> List<u32> {
  List.filled(network.edge_count - limits.size, u32(1)) + limits.map(limit => u32(limit))
}
