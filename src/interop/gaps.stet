// Chooses the fewest tests that would bring one feature up to its quorum.

part proofs/gaps

import ./dossier { Dossier, Outcome, Test }
import ./matching { Demand, Contribution }
import ./promises { Role, can_test, is_active }
import ./readiness { Finding }

// How likely a proposed test is to pass, best first. Outdated results still count toward it.
pub table Prospect | description: Str {
  passed_before    | "passed on an older revision"
  both_have_passed | "each has passed in its role"
  one_has_passed   | "one has passed in its role"
  untried          | "neither has passed in its role"
  failed_before    | "failed last time, so it may need a fix first"
}

pub data Proposal { sender: Text, receiver: Text, prospect: Prospect }

// The families that are shown in each role, and how many more are needed.
pub data Gap { senders: RoleGap, receivers: RoleGap }
pub data RoleGap { shown: Set<Text>, missing: Int }

pub fn Gap.of(finding: Finding) -> Gap {
  Gap {
    senders: RoleGap.of(finding.support.senders, finding.quorum.senders),
    receivers: RoleGap.of(finding.support.receivers, finding.quorum.receivers),
  }
}

pub fn Gap.is_open(self) -> Bool { @senders.missing > 0 or @receivers.missing > 0 }

// How many families a feature would still lack if all the proposed or booked tests passed.
pub data Shortfall { feature: Text, senders: Int, receivers: Int }

// What's still missing, as the report gives it, or none if the gap is closed.
pub fn Gap.shortfall(self, feature: Text) -> Shortfall? {
  if not @is_open() { return none }
  Shortfall { feature, senders: @senders.missing, receivers: @receivers.missing }
}

// Which of a test's two roles would give its feature a family that it still needs.
pub data Worth { adds_sender: Bool, adds_receiver: Bool }

pub fn Worth.count(self) -> Int { Int(@adds_sender) + Int(@adds_receiver) }

// The worth of a test from one family to another.
pub fn Gap.worth(self, sender: Str, receiver: Str) -> Worth {
  Worth { adds_sender: @senders.wants(sender), adds_receiver: @receivers.wants(receiver) }
}

// What's left of a test's worth once its reverse has passed. That puts the other family in each
// role, so it only matters where it takes the last place.
pub fn Gap.worth_after(self, reverse_worth: Worth, worth: Worth) -> Worth {
  Worth {
    adds_sender: worth.adds_sender and @senders.missing > Int(reverse_worth.adds_sender),
    adds_receiver: worth.adds_receiver and @receivers.missing > Int(reverse_worth.adds_receiver),
  }
}

// Supposes that a test from one family to another passes.
pub fn Gap.fill(edit self, sender: Str, receiver: Str) {
  @senders.fill(sender)
  @receivers.fill(receiver)
}

fn RoleGap.of(shown: Set<Text>, quorum: Int) -> RoleGap {
  RoleGap { shown, missing: max(quorum - shown.size, 0) }
}

fn RoleGap.wants(self, family: Str) -> Bool { @missing > 0 and not @shown.has(family) }

fn RoleGap.fill(edit self, family: Str) {
  if @wants(family) {
    @shown.add(family)
    @missing -= 1
  }
}

// A test that could be run.
pub type Candidate { sender: Party, receiver: Party, prospect: Prospect }

pub fn Candidate.proposal(self) -> Proposal {
  Proposal { sender: @sender.name, receiver: @receiver.name, prospect: @prospect }
}

// An implementation in one role, and whether any pair's newest result has it passing there.
type Party { name: Str, family: Str, has_passed: Bool }

// Every test of a feature that two families could run, best first. `newest_results` are just that
// feature's.
pub fn candidates(
  dossier: Dossier,
  family_of: Map<Text, Text>,
  feature: Text,
  newest_results: [Test],
) -> List<Candidate> {
  claim every candidate in result { candidate.is_valid(dossier, family_of, feature) }
  claim every sender, _ in dossier.implementations {
    every receiver, _ in dossier.implementations {
      if can_test(dossier, family_of, feature, sender, receiver) {
        has_pair(result, sender, receiver)
      }
    }
  }

  passes = newest_results.filter(test => test.outcome == :passed)
  have_sent = Set.of(passes.map(test => test.sender))
  have_received = Set.of(passes.map(test => test.receiver))

  var senders = List<Party>(), receivers = List<Party>()
  for name, implementation in dossier.implementations {
    invariant every party in senders {
      party.is_listed(dossier, family_of)
        and not dossier.implementations[party.name].cannot_send.has(feature)
    }

    invariant every party in receivers {
      party.is_listed(dossier, family_of)
        and not dossier.implementations[party.name].cannot_receive.has(feature)
    }

    invariant every done, listed in dossier.implementations {
      _rest.has(done)
        or listed.is_withdrawn
        or listed.cannot_send.has(feature)
        or has_party(senders, done)
    }

    invariant every done, listed in dossier.implementations {
      _rest.has(done)
        or listed.is_withdrawn
        or listed.cannot_receive.has(feature)
        or has_party(receivers, done)
    }

    if implementation.is_withdrawn { continue }

    family = family_of[name]
    if not implementation.cannot_send.has(feature) {
      senders.push(Party { name, family, has_passed: have_sent.has(name) })
    }

    if not implementation.cannot_receive.has(feature) {
      receivers.push(Party { name, family, has_passed: have_received.has(name) })
    }
  }

  pair_up(senders, receivers, newest_results)
}

// Each sender with each receiver of another family, best first.
fn pair_up(senders: [Party], receivers: [Party], newest_results: [Test]) -> List<Candidate> {
  claim every candidate in result {
    senders.has(candidate.sender)
      and receivers.has(candidate.receiver)
      and candidate.sender.family != candidate.receiver.family
  }

  claim every sender in senders { is_paired(result, sender, receivers) }

  var found = List<Candidate>()
  for at, sender in senders {
    invariant every done in senders[..at] { is_paired(found, done, receivers) }

    sent = newest_results.filter(test => test.sender == sender.name)
    outcomes = Map.of(sent, test => (test.receiver, test.outcome))
    for receiver in receivers {
      if sender.family == receiver.family { continue }
      prospect = prospect_of(outcomes.get(receiver.name), sender.has_passed, receiver.has_passed)
      found.push(Candidate { sender, receiver, prospect })
    }
  }

  found.sort_by_int(candidate => Int(candidate.prospect))
  found
}

table prospect_of(last: Outcome?, has_sent: Bool, has_received: Bool) -> Prospect {
  some(:passed) | _     | _     => :passed_before
  some(:failed) | _     | _     => :failed_before
  none          | true  | true  => :both_have_passed
  none          | false | false => :untried
  none          | _     | _     => :one_has_passed
}

// Narrows the gap as far as the candidates can, and returns the fewest, likeliest tests that do it.
pub fn Gap.close(edit self, candidates: [Candidate]) -> List<Proposal> {
  claim are_among(result, candidates)
  claim @is_narrowed(old self, :sending, candidates, result)
  claim @is_narrowed(old self, :receiving, candidates, result)
  claim @wants_none(candidates)

  best = @best_choice(candidates).map(position => candidates[position])
  chosen = @narrow(best)

  // The best choice should leave nothing to add, but it comes from a flow search that's only
  // tested. This sweep of every candidate is what proves that no wanted family is overlooked.
  overlooked = @narrow(candidates)
  chosen + overlooked
}

// Takes each candidate in turn that still adds a family.
fn Gap.narrow(edit self, candidates: [Candidate]) -> List<Proposal> {
  claim are_among(result, candidates)
  claim @is_narrowed(old self, :sending, candidates, result)
  claim @is_narrowed(old self, :receiving, candidates, result)
  claim @wants_none(candidates)

  var proposals = List<Proposal>()
  for at, candidate in candidates {
    invariant are_among(proposals, candidates)
    invariant @is_narrowed(old self, :sending, candidates, proposals)
    invariant @is_narrowed(old self, :receiving, candidates, proposals)
    invariant @wants_none(candidates[..at])

    if @senders.wants(candidate.sender.family) or @receivers.wants(candidate.receiver.family) {
      @fill(candidate.sender.family, candidate.receiver.family)
      proposals.push(candidate.proposal())
    }
  }

  proposals
}

// The positions of the fewest tests that narrow the gap all the way, and of those the likeliest.
fn Gap.best_choice(self, candidates: [Candidate]) -> List<Int> {
  var senders = Set<Text>(), receivers = Set<Text>()
  contributions = candidates.map(candidate => Contribution {
    sender: @senders.number(candidate.sender.family, edit senders),
    receiver: @receivers.number(candidate.receiver.family, edit receivers),
    prospect: candidate.prospect,
  })

  matching.choose(contributions, @senders.demand(senders), @receivers.demand(receivers))
}

// A wanted family's place among those seen so far, or none if it isn't wanted.
fn RoleGap.number(self, family: Str, edit seen: Set<Text>) -> Int? {
  if not @wants(family) { return none }
  if seen.position(family) is some(number) { return number }
  seen.add(family)
  seen.size - 1
}

fn RoleGap.demand(self, seen: Set<Text>) -> Demand {
  Demand { families: seen.size, wanted: min(@missing, seen.size) }
}
