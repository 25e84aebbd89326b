// A slow, plain reading of the library's rules, which comparisons.tests holds the library to. It
// calls none of the library's code.

import ./interop {
  BookedRound, Booking, Codebase, Dossier, Event, Meeting, Prospect, Reason, Report, Test,
}

// --- Families and evidence ---

// A name, and all that can be reached from it by steps.
fn closure(start: Text, step: fn(Text) -> List<Text>) -> List<Text> {
  var found: List<Text> = [start], done = 0
  while done < found.size {
    for name in step(copy found[done]) { found.push_unique(name) }
    done += 1
  }

  found
}

pub fn is_withdrawn(draft: Dossier, name: Text) -> Bool {
  draft.implementations.get(name) is some(team) and team.is_withdrawn
}

fn involves_withdrawn(draft: Dossier, one: Text, other: Text) -> Bool {
  is_withdrawn(draft, one) or is_withdrawn(draft, other)
}

pub fn active_teams(draft: Dossier) -> List<Text> {
  draft.implementations.filter((_, team) => not team.is_withdrawn).keys()
}

fn lineage(draft: Dossier, name: Text) -> List<Text> {
  closure(name, child => if draft.codebases.has(child) {
    draft.codebases[child].ancestors
  } else {
    draft.implementations[child].ancestors
  })
}

// The first listed of the active implementations that count as one with this one. A codebase goes
// with those that descend from it, and is alone if none does.
pub fn family(draft: Dossier, name: Text) -> Text {
  teams = active_teams(draft)
  heir = teams.first_where(team => lineage(draft, team).has(name)) else return name
  kin = closure(
    heir,
    one => teams.filter(
      other => lineage(draft, one).any(ancestor => lineage(draft, other).has(ancestor))
    ),
  )
  teams.filter(team => kin.has(team))[0]
}

pub fn with_needs(draft: Dossier, feature: Text) -> List<Text> {
  closure(feature, name => draft.features[name].needs)
}

fn age(draft: Dossier, test: Test) -> Int {
  draft.revisions.reversed().find_where(revision => revision.name == test.revision)
    else panic("listed")
}

fn is_superseded(draft: Dossier, index: Int) -> Bool {
  test = draft.tests[index]
  for other_index, other in draft.tests {
    is_rerun =
      (other.feature, other.sender, other.receiver) == (test.feature, test.sender, test.receiver)
    if is_rerun and (-age(draft, other), other_index) > (-age(draft, test), index) { return true }
  }

  false
}

// Why a test doesn't count, or none if it does.
pub fn reason_against(draft: Dossier, families: Map<Text, Text>, index: Int) -> Reason? {
  test = draft.tests[index]
  changed = draft.revisions.last_items(age(draft, test)).flat_map(later => later.changes)
  needs_changed = with_needs(draft, test.feature).any(name => changed.has(name))

  if involves_withdrawn(draft, test.sender, test.receiver) { return :withdrawn }
  if changed.has(test.feature) { return :outdated }
  if needs_changed and draft.criteria.needed_changes_outdate { return :need_changed }
  if families[test.sender] == families[test.receiver] { return :same_family }
  if is_superseded(draft, index) { return :superseded }
  none
}

pub fn is_essential(draft: Dossier, feature: Text) -> Bool {
  draft.features.any((name, it) => not it.is_optional and with_needs(draft, name).has(feature))
}

// --- Plans ---

pub fn could_run(draft: Dossier, feature: Text, sender: Text, receiver: Text) -> Bool {
  not involves_withdrawn(draft, sender, receiver)
    and not draft.implementations[sender].cannot_send.has(feature)
    and not draft.implementations[receiver].cannot_receive.has(feature)
}

// Each active pair's newest result for a feature, whether or not it counts.
pub fn newest_results(draft: Dossier, feature: Text) -> List<Test> {
  var results = List<Test>()
  for index, test in draft.tests {
    if involves_withdrawn(draft, test.sender, test.receiver) { continue }
    if test.feature == feature and not is_superseded(draft, index) { results.push(test) }
  }

  results
}

pub fn prospect(results: [Test], sender: Text, receiver: Text) -> Prospect {
  if results.first_where(it => it.sender == sender and it.receiver == receiver) is some(last) {
    return if last.outcome == :passed { :passed_before } else { :failed_before }
  }

  has_sent = results.any(it => it.outcome == :passed and it.sender == sender)
  has_received = results.any(it => it.outcome == :passed and it.receiver == receiver)
  if has_sent and has_received { return :both_have_passed }
  if has_sent or has_received { :one_has_passed } else { :untried }
}

// What a feature's tests cost, in order of importance: how many there are, how many are of pairs
// that failed, and how far the prospects are from the best.
pub type Cost = (Int, Int, Int)

pub fn with_test(cost: Cost, outlook: Prospect) -> Cost {
  (cost.0 + 1, cost.1 + if outlook == :failed_before { 1 } else { 0 }, cost.2 + distance(outlook))
}

table distance(outlook: Prospect) -> Int {
  :passed_before    => 0
  :both_have_passed => 1
  :one_has_passed   => 2
  :untried          => 3
  :failed_before    => 4
}

// Searches every set of tests, for the least that a feature could lack in each role and the least
// cost that gets there. A set of families is a bit mask. Sets are visited by how few tests reach
// them, so each has its final cost by then.
pub fn best_plan(draft: Dossier, report: Report, feature: Text) -> (Int, Int, Cost) {
  teams = active_teams(draft)
  bit = Map.of(teams, name => (name, 1 << (teams.find(report.families[name]) else panic("listed"))))
  finding = report.features[feature]
  start = (
    finding.support.senders.keys().sum(name => bit[name]),
    finding.support.receivers.keys().sum(name => bit[name]),
  )

  results = newest_results(draft, feature)
  var tests = List<(Int, Int, Prospect)>()
  for sender in teams {
    for receiver in teams {
      if bit[sender] != bit[receiver] and could_run(draft, feature, sender, receiver) {
        tests.push((bit[sender], bit[receiver], prospect(results, sender, receiver)))
      }
    }
  }

  var cheapest = Map.of_pairs([(start, (0, 0, 0))]), done = 0
  while done < cheapest.size {
    (senders, receivers) = copy cheapest.key_at(done)
    for (sender, receiver, outlook) in tests {
      cost = with_test(cheapest.value_at(done), outlook)
      edit best = cheapest.get_or_insert((senders | sender, receivers | receiver), cost)
      if cost < best { best = cost }
    }

    done += 1
  }

  cheapest
    .map(
      ((senders, receivers), cost) => (
        lack(finding.quorum.senders, senders),
        lack(finding.quorum.receivers, receivers),
        cost,
      )
    )
    .sorted()[0]
}

fn lack(quorum: Int, mask: Int) -> Int { max(quorum - Int(u64(mask).count_ones()), 0) }

// --- Events ---

// `report` is the review without the event, which has been checked against the model above.
fn worth(report: Report, booked: [Booking], test: Booking) -> Int {
  finding = report.features[test.feature]
  var senders = copy finding.support.senders, receivers = copy finding.support.receivers
  for earlier in booked.filter(it => it.feature == test.feature) {
    senders.add(report.families[earlier.sender])
    receivers.add(report.families[earlier.receiver])
  }

  Int(senders.size < finding.quorum.senders and not senders.has(report.families[test.sender]))
    + Int(
      receivers.size < finding.quorum.receivers
        and not receivers.has(report.families[test.receiver])
    )
}

// Whether a feature would have its quorum if every test that anybody could run passed.
fn can_be_closed(draft: Dossier, report: Report, feature: Text) -> Bool {
  finding = report.features[feature]
  var senders = copy finding.support.senders, receivers = copy finding.support.receivers
  for sender in active_teams(draft) {
    for receiver in active_teams(draft) {
      if could_run(draft, feature, sender, receiver)
          and report.families[sender] != report.families[receiver] {
        senders.add(report.families[sender])
        receivers.add(report.families[receiver])
      }
    }
  }

  senders.size >= finding.quorum.senders and receivers.size >= finding.quorum.receivers
}

// 0 if it's essential, or else 1 if it's within reach, and 2 if it isn't.
pub fn rank(draft: Dossier, report: Report, feature: Text) -> Int {
  if is_essential(draft, feature) { return 0 }
  if with_needs(draft, feature).all(name => can_be_closed(draft, report, name)) { 1 } else { 2 }
}

// A pair's meeting, and its worth on the features of each rank.
data Agenda { tests: List<Booking> = [], worths: [Int; 3] = [0, 0, 0] }

fn agenda_for(draft: Dossier, report: Report, booked: [Booking], one: Text, other: Text) -> Agenda {
  var possible = List<Booking>()
  for feature, _ in draft.features {
    results = newest_results(draft, feature)
    for (sender, receiver) in [(one, other), (other, one)] {
      if could_run(draft, feature, sender, receiver)
          and report.families[one] != report.families[other] {
        possible.push(Booking {
          feature,
          sender,
          receiver,
          prospect: prospect(results, sender, receiver),
        })
      }
    }
  }

  ranks = Map.of(draft.features.keys(), feature => (feature, rank(draft, report, feature)))
  var meeting = Agenda {}
  while meeting.tests.size < (draft.event?.tests_per_meeting else panic("it has an event")) {
    so_far = booked + meeting.tests
    useful = possible.filter(test => worth(report, so_far, test) > 0)
    best = useful.min_by(
      test => (
        ranks[test.feature],
        -worth(report, so_far, test),
        distance(test.prospect),
        place(draft.features.keys(), test.feature),
        place(draft.implementations.keys(), test.sender),
      )
    ) else break

    meeting.worths[ranks[best.feature]] += worth(report, so_far, best)
    meeting.tests.push(best)
  }

  meeting
}

fn place(names: [Text], name: Text) -> Int { names.find(name) else panic("listed") }

fn best_meeting(draft: Dossier, report: Report, booked: [Booking], free: [Text]) -> Meeting? {
  teams = draft.implementations.keys()
  var meetings = List<Agenda>()
  for one in free {
    for other in free { meetings.push(agenda_for(draft, report, booked, one, other)) }
  }

  meetings.retain(meeting => not meeting.tests.is_empty())
  best = try meetings.min_by(
    meeting => (
      (-meeting.worths[0], -meeting.worths[1], -meeting.worths.sum()),
      meeting.tests.count(test => test.prospect == :failed_before),
      meeting.tests.sum(test => distance(test.prospect)),
      members(meeting.tests).map(name => place(teams, name)).sorted(),
    )
  )

  Meeting { tests: best.tests }
}

fn members(tests: [Booking]) -> List<Text> {
  Set.of(tests.map(test => test.sender) + tests.map(test => test.receiver)).keys()
}

pub fn booked_rounds(draft: Dossier, event: Event, report: Report) -> List<BookedRound> {
  var rounds = List<BookedRound>(), booked = List<Booking>()
  for round in event.rounds {
    var free = Set.of(round.present).keys(), meetings = List<Meeting>()
    while best_meeting(draft, report, booked, free) is some(meeting) {
      free.retain(name => not members(meeting.tests).has(name))
      booked += meeting.tests
      meetings.push(meeting)
    }

    rounds.push(BookedRound { name: round.name, meetings })
  }

  rounds
}

// --- Withdrawals ---

// Purges the withdrawn teams as a chair would. One that's named as an ancestor stays as a codebase.
pub fn purged(draft: Dossier) -> Dossier {
  ancestors = draft.implementations.values().flat_map(it => it.ancestors)
    + draft.codebases.values().flat_map(it => it.ancestors)

  var smaller = copy draft
  smaller.implementations.retain((_, team) => not team.is_withdrawn)
  smaller.tests.retain(test => not involves_withdrawn(draft, test.sender, test.receiver))
  for name, team in draft.implementations {
    if team.is_withdrawn and ancestors.has(name) {
      smaller.codebases[name] = Codebase { ancestors: team.ancestors }
    }
  }

  if edit smaller.event is some(event) {
    for edit round in event.rounds { round.present.retain(name => not is_withdrawn(draft, name)) }
  }

  smaller
}
