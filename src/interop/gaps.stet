// Chooses the fewest tests that would bring one feature up to its quorum.

import graph
import ./dossier { Dossier, Outcome, Test }
import ./readiness { Finding }

// How likely a proposed test is to pass, best first. Outdated results are still good hints.
pub table Prospect | description: Str {
  passed_before    | "passed on an older revision"
  both_have_passed | "each has passed in its role with another partner"
  one_has_passed   | "one has passed in its role with another partner"
  untried          | "neither has passed in its role"
  failed_before    | "failed last time, so it may need a fix first"
}

pub data Proposal { sender: Text, receiver: Text, prospect: Prospect }

// The families that are shown in each role, and how many more are needed.
pub data Gap { senders: RoleGap, receivers: RoleGap }
pub data RoleGap { shown: Set<Text>, missing: Int }

pub fn Gap.of(finding: Finding) -> Gap {
  Gap {
    senders: RoleGap.of(finding.support.senders, finding.quorum.senders),
    receivers: RoleGap.of(finding.support.receivers, finding.quorum.receivers),
  }
}

pub fn Gap.is_open(self) -> Bool { @senders.missing > 0 or @receivers.missing > 0 }

fn RoleGap.of(shown: Set<Text>, quorum: Int) -> RoleGap {
  RoleGap { shown, missing: max(quorum - shown.size, 0) }
}

fn RoleGap.wants(self, family: Str) -> Bool { @missing > 0 and not @shown.has(family) }

fn RoleGap.fill(edit self, family: Str) {
  if @wants(family) {
    @shown.add(family)
    @missing -= 1
  }
}

// A test that could be run.
pub type Candidate { sender: Party, receiver: Party, prospect: Prospect }

// An implementation in one role, and whether any pair's newest result has it passing there.
type Party { name: Str, family: Str, has_passed: Bool }

// Every test of a feature that two families could run, best first. `results` has the newest result
// of each pair that has tried it.
pub fn candidates(
  dossier: Dossier,
  family_of: Map<Text, Text>,
  feature: Text,
  results: [Test],
) -> List<Candidate> {
  passes = results.filter(test => test.outcome == :passed)
  have_sent = Set.of(passes.map(test => test.sender))
  have_received = Set.of(passes.map(test => test.receiver))

  var senders = List<Party>(), receivers = List<Party>()
  for name, implementation in dossier.implementations {
    family = family_of[name]
    if not implementation.cannot_send.has(feature) {
      senders.push(Party { name, family, has_passed: have_sent.has(name) })
    }

    if not implementation.cannot_receive.has(feature) {
      receivers.push(Party { name, family, has_passed: have_received.has(name) })
    }
  }

  var found = List<Candidate>()
  for sender in senders {
    sent = results.filter(test => test.sender == sender.name)
    outcomes = Map.of(sent, test => (test.receiver, test.outcome))
    for receiver in receivers {
      if sender.family == receiver.family { continue }
      prospect = prospect_of(outcomes.get(receiver.name), sender.has_passed, receiver.has_passed)
      found.push(Candidate { sender, receiver, prospect })
    }
  }

  found.sort_by_int(candidate => Int(candidate.prospect))
  found
}

table prospect_of(last: Outcome?, has_sent: Bool, has_received: Bool) -> Prospect {
  some(:passed) | _     | _     => :passed_before
  some(:failed) | _     | _     => :failed_before
  none          | true  | true  => :both_have_passed
  none          | false | false => :untried
  none          | _     | _     => :one_has_passed
}

// Narrows the gap as far as the candidates can, and returns the tests that do it. It first takes
// as many as it can that add both a sender and a receiver, which is what makes them the fewest.
pub fn Gap.close(edit self, candidates: [Candidate]) -> List<Proposal> {
  doubles = candidates.filter(
    candidate => @senders.wants(candidate.sender.family)
      and @receivers.wants(candidate.receiver.family)
  )
  matched = best_matching(doubles, min(@senders.missing, @receivers.missing))

  var proposals = List<Proposal>()
  for candidate in matched + candidates {
    if @senders.wants(candidate.sender.family) or @receivers.wants(candidate.receiver.family) {
      @senders.fill(candidate.sender.family)
      @receivers.fill(candidate.receiver.family)
      proposals.push(Proposal {
        sender: candidate.sender.name,
        receiver: candidate.receiver.name,
        prospect: candidate.prospect,
      })
    }
  }

  proposals
}

// As many tests as possible, up to `wanted`, that repeat no family in a role, with the best
// prospects. Choosing greedily falls short: after A -> B and B -> A, a third family has no partner
// left. So this finds a flow from a source, through senders and receivers, to a sink.
fn best_matching(doubles: [Candidate], wanted: Int) -> List<Candidate> {
  var senders = Set<Text>(), receivers = Set<Text>()
  for double in doubles {
    senders.add(double.sender.family)
    receivers.add(double.receiver.family)
  }

  first_receiver = senders.size
  source = first_receiver + receivers.size
  sink = source + 1
  var edges = doubles.map(
    double => (node(senders, double.sender), first_receiver + node(receivers, double.receiver))
  )
  for sender in 0..first_receiver { edges.push((source, sender)) }
  for receiver in first_receiver..source { edges.push((receiver, sink)) }

  var costs = doubles.map(double => u32(Int(double.prospect)))
  costs.grow_to(edges.size, 0)
  network = graph.Network.from_edges(sink + 1, edges) else panic("there are under 2^30 pairs")
  flow = network.min_cost_flow(source, sink, List.filled(edges.size, u32(1)), costs, wanted)

  var chosen = List<Candidate>()
  for edge, double in doubles {
    if flow.edge_flows[edge] > 0 { chosen.push(double) }
  }

  chosen
}

fn node(families: Set<Text>, party: Party) -> Int {
  families.position(party.family) else panic("each double's families were added")
}
