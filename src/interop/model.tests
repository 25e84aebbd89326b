// Compares the library with a slow, plain reading of its rules, on random dossiers. The model
// calls none of the library's code.

import json
import random { Rng }
import ./interop {
  BookedRound, Booking, Codebase, Criteria, Discarded, Dossier, Event, Feature, Forecast,
  Implementation, Meeting, Prospect, Quorum, Reason, Report, Revision, Round, Shortfall, Test,
  Timetable, review,
}

fn pick(edit rng: Rng, names: [Text]) -> Text { names[rng.below(names.size)] }

fn some_of(edit rng: Rng, names: [Text], one_in: Int) -> List<Text> {
  names.filter(_ => rng.below(one_in) == 0)
}

fn random_quorum(edit rng: Rng) -> Quorum {
  Quorum { senders: 1 + rng.below(3), receivers: 1 + rng.below(3) }
}

// Names are few, so that cycles, repeated tests and shared ancestors are all common.
fn random_dossier(seed: u64) -> Dossier {
  var rng = random.new(seed)
  features = List.filled_by(1 + rng.below(5), n => "f{n}")
  teams = List.filled_by(1 + rng.below(5), n => "i{n}")
  bases = List.filled_by(rng.below(3), n => "c{n}")

  // These sort newest first, as text or by number, but are taken at their word.
  revisions = List.filled_by(1 + rng.below(3), n => "{9 - n}.{9 - n}")

  Dossier {
    draft: "random",
    revisions: revisions.map(name => Revision { name, changes: some_of(edit rng, features, 5) }),
    features: Map.of(
      features,
      name => (
        name,
        Feature { is_optional: rng.below(3) > 0, needs: some_of(edit rng, features, 5) },
      ),
    ),
    implementations: Map.of(
      teams,
      name => (
        name,
        Implementation {
          ancestors: some_of(edit rng, teams + bases, 14),
          cannot_send: some_of(edit rng, features, 5),
          cannot_receive: some_of(edit rng, features, 5),
        },
      ),
    ),
    codebases: Map.of(
      bases,
      name => (name, Codebase { ancestors: some_of(edit rng, teams + bases, 8) }),
    ),
    tests: List.filled_by(rng.below(70), _ => Test {
      feature: pick(edit rng, features),
      sender: pick(edit rng, teams),
      receiver: pick(edit rng, teams),
      revision: pick(edit rng, revisions),
      outcome: if rng.below(5) == 0 { :failed } else { :passed },
    }),
    criteria: Criteria {
      mandatory: random_quorum(edit rng),
      optional: random_quorum(edit rng),
      needed_changes_outdate: rng.below(2) == 0,
    },
  }
}

// A name, and all that can be reached from it by steps.
fn closure(start: Text, step: fn(Text) -> List<Text>) -> List<Text> {
  var found: List<Text> = [start], done = 0
  while done < found.size {
    for name in step(copy found[done]) { found.push_unique(name) }
    done += 1
  }

  found
}

fn is_withdrawn(draft: Dossier, name: Text) -> Bool {
  draft.implementations.get(name) is some(team) and team.is_withdrawn
}

fn involves_withdrawn(draft: Dossier, one: Text, other: Text) -> Bool {
  is_withdrawn(draft, one) or is_withdrawn(draft, other)
}

fn active_teams(draft: Dossier) -> List<Text> {
  draft.implementations.filter((_, team) => not team.is_withdrawn).keys()
}

fn lineage(draft: Dossier, name: Text) -> List<Text> {
  closure(name, child => if draft.codebases.has(child) {
    draft.codebases[child].ancestors
  } else {
    draft.implementations[child].ancestors
  })
}

// The first listed of the active implementations that count as one with this one. A codebase goes
// with those that descend from it, and is alone if none does.
fn family(draft: Dossier, name: Text) -> Text {
  teams = active_teams(draft)
  heir = teams.first_where(team => lineage(draft, team).has(name)) else return name
  kin = closure(
    heir,
    one => teams.filter(
      other => lineage(draft, one).any(ancestor => lineage(draft, other).has(ancestor))
    ),
  )
  teams.filter(team => kin.has(team))[0]
}

fn with_needs(draft: Dossier, feature: Text) -> List<Text> {
  closure(feature, name => draft.features[name].needs)
}

fn age(draft: Dossier, test: Test) -> Int {
  draft.revisions.reversed().find_where(revision => revision.name == test.revision)
    else panic("listed")
}

fn is_superseded(draft: Dossier, index: Int) -> Bool {
  test = draft.tests[index]
  for other_index, other in draft.tests {
    is_rerun =
      (other.feature, other.sender, other.receiver) == (test.feature, test.sender, test.receiver)
    if is_rerun and (-age(draft, other), other_index) > (-age(draft, test), index) { return true }
  }

  false
}

// Why a test doesn't count, or none if it does.
fn reason_against(draft: Dossier, families: Map<Text, Text>, index: Int) -> Reason? {
  test = draft.tests[index]
  changed = draft.revisions.last_items(age(draft, test)).flat_map(later => later.changes)
  needs_changed = with_needs(draft, test.feature).any(name => changed.has(name))

  if involves_withdrawn(draft, test.sender, test.receiver) { return :withdrawn }
  if changed.has(test.feature) { return :outdated }
  if needs_changed and draft.criteria.needed_changes_outdate { return :need_changed }
  if families[test.sender] == families[test.receiver] { return :same_family }
  if is_superseded(draft, index) { return :superseded }
  none
}

fn is_essential(draft: Dossier, feature: Text) -> Bool {
  draft.features.any((name, it) => not it.is_optional and with_needs(draft, name).has(feature))
}

fn check_against_model(draft: Dossier, report: Report) {
  expect (report.draft, report.revision) == (draft.draft, draft.revisions.reversed()[0].name)
  expect report.features.keys() == draft.features.keys()

  everyone = active_teams(draft) + draft.codebases.keys()
  families = Map.of(everyone, name => (name, family(draft, name)))
  expect report.families == families

  var counted = List<Test>(), discarded = List<Discarded>()
  for index, test in draft.tests {
    match reason_against(draft, families, index) {
      some(reason) => discarded.push(Discarded { number: index + 1, test, reason })
      none => counted.push(test)
    }
  }

  expect report.discarded == discarded

  var lacking = List<Text>()
  for name, _ in draft.features {
    passes = counted.filter(test => test.feature == name and test.outcome == :passed)
    senders = Set.of(passes.map(test => families[test.sender]))
    receivers = Set.of(passes.map(test => families[test.receiver]))
    quorum = if is_essential(draft, name) {
      draft.criteria.mandatory
    } else {
      draft.criteria.optional
    }

    if senders.size < quorum.senders or receivers.size < quorum.receivers { lacking.push(name) }

    support = report.features[name].support
    expect (support.passes, support.senders, support.receivers) == (passes, senders, receivers)
    expect support.failures
      == counted.filter(test => test.feature == name and test.outcome == :failed)
    expect report.features[name].quorum == quorum
    expect report.features[name].is_essential == is_essential(draft, name)
  }

  unready =
    draft.features.keys().filter(name => with_needs(draft, name).any(need => lacking.has(need)))
  expect report.features.filter((_, finding) => not finding.is_ready).keys() == unready
  for name, feature in draft.features {
    var awaited = List<Text>()
    for need in feature.needs {
      if need != name and unready.has(need) { awaited.push_unique(need) }
    }

    expect report.features[name].unready_needs == awaited
  }

  expect report.is_ready == unready.is_empty()
  expect report.cut.features == unready.filter(name => not is_essential(draft, name))
}

// Makes the cut as a chair would. The review refuses the result if anything needs a cut feature.
fn check_cut(draft: Dossier, report: Report) {
  cut = report.cut.features
  expect cut.all(name => draft.features[name].is_optional)

  var smaller = copy draft
  smaller.features.retain((name, _) => not cut.has(name))
  smaller.tests.retain(test => not cut.has(test.feature))
  for edit revision in smaller.revisions { revision.changes.retain(name => not cut.has(name)) }
  for name in draft.implementations.keys() {
    smaller.implementations[name].cannot_send = []
    smaller.implementations[name].cannot_receive = []
  }

  expect report.cut.leaves_ready == (not smaller.features.is_empty() and review(smaller).is_ready)
}

fn could_run(draft: Dossier, feature: Text, sender: Text, receiver: Text) -> Bool {
  not involves_withdrawn(draft, sender, receiver)
    and not draft.implementations[sender].cannot_send.has(feature)
    and not draft.implementations[receiver].cannot_receive.has(feature)
}

// Each active pair's newest result for a feature, whether or not it counts.
fn last_results(draft: Dossier, feature: Text) -> List<Test> {
  var results = List<Test>()
  for index, test in draft.tests {
    if involves_withdrawn(draft, test.sender, test.receiver) { continue }
    if test.feature == feature and not is_superseded(draft, index) { results.push(test) }
  }

  results
}

fn prospect(results: [Test], sender: Text, receiver: Text) -> Prospect {
  if results.first_where(it => it.sender == sender and it.receiver == receiver) is some(last) {
    return if last.outcome == :passed { :passed_before } else { :failed_before }
  }

  has_sent = results.any(it => it.outcome == :passed and it.sender == sender)
  has_received = results.any(it => it.outcome == :passed and it.receiver == receiver)
  if has_sent and has_received { return :both_have_passed }
  if has_sent or has_received { :one_has_passed } else { :untried }
}

// Each pair is listed once, with true prospects, and before any pair that helps less.
fn check_pairings(draft: Dossier, report: Report) {
  pairings = report.plan.pairings
  expect Set.of(pairings.map(it => (it.sender, it.receiver))).size == pairings.size

  for pairing in pairings {
    expect not pairing.features.is_empty()
    for feature, given in pairing.features {
      expect given == prospect(last_results(draft, feature), pairing.sender, pairing.receiver)
    }
  }

  help = pairings.map(
    it => (it.features.count((name, _) => is_essential(draft, name)), it.features.size)
  )
  expect help.reversed().is_sorted()
}

// What a feature's tests cost, in order of importance: how many there are, how many are of pairs
// that failed, and how far the prospects are from the best.
type Cost = (Int, Int, Int)

fn with_test(cost: Cost, outlook: Prospect) -> Cost {
  (cost.0 + 1, cost.1 + if outlook == :failed_before { 1 } else { 0 }, cost.2 + distance(outlook))
}

table distance(outlook: Prospect) -> Int {
  :passed_before    => 0
  :both_have_passed => 1
  :one_has_passed   => 2
  :untried          => 3
  :failed_before    => 4
}

// Searches every set of tests, for the least that a feature could lack in each role and the least
// cost that gets there. A set of families is a bit mask. Sets are visited by how few tests reach
// them, so each has its final cost by then.
fn best_plan(draft: Dossier, report: Report, feature: Text) -> (Int, Int, Cost) {
  teams = active_teams(draft)
  bit = Map.of(teams, name => (name, 1 << (teams.find(report.families[name]) else panic("listed"))))
  finding = report.features[feature]
  start = (
    finding.support.senders.keys().sum(name => bit[name]),
    finding.support.receivers.keys().sum(name => bit[name]),
  )

  results = last_results(draft, feature)
  var tests = List<(Int, Int, Prospect)>()
  for sender in teams {
    for receiver in teams {
      if bit[sender] != bit[receiver] and could_run(draft, feature, sender, receiver) {
        tests.push((bit[sender], bit[receiver], prospect(results, sender, receiver)))
      }
    }
  }

  var cheapest = Map.of_pairs([(start, (0, 0, 0))]), done = 0
  while done < cheapest.size {
    (senders, receivers) = copy cheapest.key_at(done)
    for (sender, receiver, outlook) in tests {
      cost = with_test(cheapest.value_at(done), outlook)
      edit best = cheapest.get_or_insert((senders | sender, receivers | receiver), cost)
      if cost < best { best = cost }
    }

    done += 1
  }

  cheapest
    .map(
      ((senders, receivers), cost) => (
        lack(finding.quorum.senders, senders),
        lack(finding.quorum.receivers, receivers),
        cost,
      )
    )
    .sorted()[0]
}

fn lack(quorum: Int, mask: Int) -> Int { max(quorum - Int(u64(mask).count_ones()), 0) }

// Runs the plan as the teams would, and supposes that every test passes.
fn check_plan(draft: Dossier, report: Report) {
  var tested = copy draft
  for pairing in report.plan.pairings {
    for feature, _ in pairing.features {
      expect could_run(draft, feature, pairing.sender, pairing.receiver)
      tested.tests.push(Test {
        feature,
        sender: pairing.sender,
        receiver: pairing.receiver,
        revision: report.revision,
        outcome: :passed,
      })
    }
  }

  after = review(tested)
  expect after.plan.pairings.is_empty() and after.plan.shortfalls == report.plan.shortfalls
  expect after.is_ready == report.plan.shortfalls.is_empty()

  for feature, _ in draft.features {
    var cost: Cost = (0, 0, 0)
    for pairing in report.plan.pairings {
      if pairing.features.get(feature) is some(outlook) { cost = with_test(cost, outlook) }
    }

    lacking = report.plan.shortfalls.filter(it => it.feature == feature)
    expect (lacking.sum(it => it.senders), lacking.sum(it => it.receivers), cost)
      == best_plan(draft, report, feature)
  }
}

fn check_everything(draft: Dossier) -> Report {
  report = review(draft)
  check_against_model(draft, report)
  check_cut(draft, report)
  check_plan(draft, report)
  check_pairings(draft, report)
  report
}

test "a review agrees with the model, and its cut and its plan do what they say" (seed: u64) {
  _ = check_everything(random_dossier(seed))
}

test "so do these fixed dossiers, which include each kind of result" {
  set_time_limit(120s)
  reports = List.filled_by(500, seed => check_everything(random_dossier(u64(seed))))
  expect reports.count(report => report.is_ready) >= 10
  expect reports.count(report => not report.is_ready and report.cut.leaves_ready) >= 10
  expect reports.count(report => not report.is_ready and report.plan.shortfalls.is_empty()) >= 10
  expect reports.count(report => not report.plan.shortfalls.is_empty()) >= 10
  expect reports.count(report => report.features.any((_, it) => it.unready_needs.size > 0)) >= 10

  // These withdraw nobody. The dossiers that do are at the end of this file.
  for reason in Reason.all.filter(it => it != :withdrawn) {
    expect reports.count(report => report.discarded.any(it => it.reason == reason)) >= 10
  }

  pairings = reports.flat_map(report => report.plan.pairings)
  for kind in Prospect.all {
    expect pairings.count(pairing => pairing.features.values().has(kind)) >= 10
  }
}

test "and so does one whose needs are repeated, and in any order" (seed: u64) {
  var draft = random_dossier(seed), rng = random.new(~seed)
  features = draft.features.keys()
  for name in features {
    draft.features[name].needs = List.filled_by(rng.below(6), _ => pick(edit rng, features))
  }

  _ = check_everything(draft)
}

// The dossiers above seldom leave much to choose between. These have one feature, no forks, and
// results that are mostly outdated or failures.
fn with_many_choices(seed: u64) -> Dossier {
  var rng = random.new(seed)
  teams = List.filled_by(3 + rng.below(3), n => "i{n}")

  Dossier {
    draft: "choices",
    revisions: [Revision { name: "old" }, Revision { name: "new", changes: ["f"] }],
    features: Map.of_pairs([("f", Feature {})]),
    implementations: Map.of(
      teams,
      name => (
        name,
        Implementation {
          cannot_send: some_of(edit rng, ["f"], 8),
          cannot_receive: some_of(edit rng, ["f"], 8),
        },
      ),
    ),
    tests: List.filled_by(rng.below(20), _ => Test {
      feature: "f",
      sender: pick(edit rng, teams),
      receiver: pick(edit rng, teams),
      revision: if rng.below(5) == 0 { "new" } else { "old" },
      outcome: if rng.below(2) == 0 { :failed } else { :passed },
    }),
    criteria: Criteria {
      mandatory: Quorum { senders: 1 + rng.below(4), receivers: 1 + rng.below(4) },
    },
  }
}

test "no other plan is shorter, or as short and likelier" {
  set_time_limit(120s)
  for seed in 0..1000 { _ = check_everything(with_many_choices(u64(seed))) }
}

// A random dossier with more teams and fewer results, so that a round has several meetings.
fn with_random_event(seed: u64) -> Dossier {
  var draft = random_dossier(seed), rng = random.new(~seed)
  features = draft.features.keys()
  for n in 0..rng.below(4) {
    draft.implementations["guest{9 - n}"] = Implementation {
      cannot_send: some_of(edit rng, features, 5),
      cannot_receive: some_of(edit rng, features, 5),
    }
  }

  draft.tests.truncate(rng.below(40))
  for edit test in draft.tests {
    if rng.below(3) == 0 { test.outcome = :failed }
  }

  teams = draft.implementations.keys()
  draft.event = Event {
    tests_per_meeting: 1 + rng.below(5),
    rounds: List.filled_by(rng.below(4), n => Round {
      name: "r{n}",
      present: List.filled_by(rng.below(14), _ => pick(edit rng, teams)),
    }),
  }

  draft
}

// `report` is the review without the event, which the model above has checked.
fn worth(report: Report, booked: [Booking], test: Booking) -> Int {
  finding = report.features[test.feature]
  var senders = copy finding.support.senders, receivers = copy finding.support.receivers
  for earlier in booked.filter(it => it.feature == test.feature) {
    senders.add(report.families[earlier.sender])
    receivers.add(report.families[earlier.receiver])
  }

  Int(senders.size < finding.quorum.senders and not senders.has(report.families[test.sender]))
    + Int(
      receivers.size < finding.quorum.receivers
        and not receivers.has(report.families[test.receiver])
    )
}

// Whether a feature would have its quorum if every test that anybody could run passed.
fn can_be_closed(draft: Dossier, report: Report, feature: Text) -> Bool {
  finding = report.features[feature]
  var senders = copy finding.support.senders, receivers = copy finding.support.receivers
  for sender in active_teams(draft) {
    for receiver in active_teams(draft) {
      if could_run(draft, feature, sender, receiver)
          and report.families[sender] != report.families[receiver] {
        senders.add(report.families[sender])
        receivers.add(report.families[receiver])
      }
    }
  }

  senders.size >= finding.quorum.senders and receivers.size >= finding.quorum.receivers
}

// 0 if it's essential, or else 1 if it's within reach, and 2 if it isn't.
fn rank(draft: Dossier, report: Report, feature: Text) -> Int {
  if is_essential(draft, feature) { return 0 }
  if with_needs(draft, feature).all(name => can_be_closed(draft, report, name)) { 1 } else { 2 }
}

// A pair's meeting, and its worth on the features of each rank.
data Agenda { tests: List<Booking> = [], worths: [Int; 3] = [0, 0, 0] }

fn agenda_for(draft: Dossier, report: Report, booked: [Booking], one: Text, other: Text) -> Agenda {
  var possible = List<Booking>()
  for feature, _ in draft.features {
    results = last_results(draft, feature)
    for (sender, receiver) in [(one, other), (other, one)] {
      if could_run(draft, feature, sender, receiver)
          and report.families[one] != report.families[other] {
        possible.push(Booking {
          feature,
          sender,
          receiver,
          prospect: prospect(results, sender, receiver),
        })
      }
    }
  }

  ranks = Map.of(draft.features.keys(), feature => (feature, rank(draft, report, feature)))
  var meeting = Agenda {}
  while meeting.tests.size < (draft.event?.tests_per_meeting else panic("it has an event")) {
    so_far = booked + meeting.tests
    useful = possible.filter(test => worth(report, so_far, test) > 0)
    best = useful.min_by(
      test => (
        ranks[test.feature],
        -worth(report, so_far, test),
        distance(test.prospect),
        place(draft.features.keys(), test.feature),
        place(draft.implementations.keys(), test.sender),
      )
    ) else break

    meeting.worths[ranks[best.feature]] += worth(report, so_far, best)
    meeting.tests.push(best)
  }

  meeting
}

fn place(names: [Text], name: Text) -> Int { names.find(name) else panic("listed") }

fn best_meeting(draft: Dossier, report: Report, booked: [Booking], free: [Text]) -> Meeting? {
  teams = draft.implementations.keys()
  var meetings = List<Agenda>()
  for one in free {
    for other in free { meetings.push(agenda_for(draft, report, booked, one, other)) }
  }

  meetings.retain(meeting => not meeting.tests.is_empty())
  best = try meetings.min_by(
    meeting => (
      (-meeting.worths[0], -meeting.worths[1], -meeting.worths.sum()),
      meeting.tests.count(test => test.prospect == :failed_before),
      meeting.tests.sum(test => distance(test.prospect)),
      members(meeting.tests).map(name => place(teams, name)).sorted(),
    )
  )

  Meeting { tests: best.tests }
}

fn members(tests: [Booking]) -> List<Text> {
  Set.of(tests.map(test => test.sender) + tests.map(test => test.receiver)).keys()
}

fn model_rounds(draft: Dossier, event: Event, report: Report) -> List<BookedRound> {
  var rounds = List<BookedRound>(), booked = List<Booking>()
  for round in event.rounds {
    var free = Set.of(round.present).keys(), meetings = List<Meeting>()
    while best_meeting(draft, report, booked, free) is some(meeting) {
      free.retain(name => not members(meeting.tests).has(name))
      booked += meeting.tests
      meetings.push(meeting)
    }

    rounds.push(BookedRound { name: round.name, meetings })
  }

  rounds
}

fn check_event(draft: Dossier) -> Timetable {
  event = draft.event else panic("it has an event")
  plain = Dossier { ..draft, event: none }
  before = review(plain)
  check_against_model(plain, before)

  // The rest of the report is as without the event, even in its order.
  report = review(draft)
  expect json.encode(Report { ..report, event: none }) == json.encode(before)

  timetable = report.event else panic("it has a timetable")
  expect timetable.rounds == model_rounds(draft, event, before)
  check_forecast(plain, before.revision, timetable)
  check_forecast(draft, before.revision, timetable)
  timetable
}

// Adds the passes as a chair would, and reviews the draft again.
fn check_forecast(draft: Dossier, revision: Text, timetable: Timetable) {
  var tested = copy draft
  for round in timetable.rounds {
    for meeting in round.meetings {
      for it in meeting.tests {
        tested.tests.push(Test {
          feature: it.feature,
          sender: it.sender,
          receiver: it.receiver,
          revision,
          outcome: :passed,
        })
      }
    }
  }

  after = review(tested)
  lacking = after.features.map((feature, finding) => Shortfall {
    feature,
    senders: max(finding.quorum.senders - finding.support.senders.size, 0),
    receivers: max(finding.quorum.receivers - finding.support.receivers.size, 0),
  })

  expect timetable.forecast == Forecast {
    is_ready: after.is_ready,
    shortfalls: lacking.filter(it => it.senders + it.receivers > 0),
    cut: after.cut,
  }
}

test "an event's timetable agrees with the model, and its forecast with the next review" (
  seed: u64,
) {
  _ = check_event(with_random_event(seed))
}

test "so do these fixed events, which include each kind of booking and forecast" {
  set_time_limit(120s)
  timetables = List.filled_by(1000, seed => check_event(with_random_event(u64(seed))))
  forecasts = timetables.map(timetable => timetable.forecast)
  expect forecasts.count(it => it.is_ready) >= 10
  expect forecasts.count(it => not it.is_ready and it.cut.leaves_ready) >= 10
  expect forecasts.count(it => not it.cut.features.is_empty() and not it.cut.leaves_ready) >= 10

  rounds = timetables.flat_map(timetable => timetable.rounds)
  for size in 0..=3 {
    expect rounds.count(round => round.meetings.size == size) >= 10
  }

  meetings = rounds.flat_map(round => round.meetings)
  for size in 1..=5 {
    expect meetings.count(meeting => meeting.tests.size == size) >= 10
  }

  for kind in Prospect.all {
    expect meetings.count(meeting => meeting.tests.any(test => test.prospect == kind)) >= 10
  }
}

// The events above seldom make a pair choose between optional features. In these, most features are
// optional, and many are out of reach because so many teams lack a role.
fn with_lost_causes(seed: u64) -> Dossier {
  var draft = with_random_event(seed), rng = random.new(seed +% 2_000_000)
  features = draft.features.keys()
  for name in features { draft.features[name].is_optional = rng.below(8) > 0 }
  for name in draft.implementations.keys() {
    draft.implementations[name].cannot_send += some_of(edit rng, features, 3)
  }

  draft
}

test "a timetable agrees with the model when features are out of reach" (seed: u64) {
  _ = check_event(with_lost_causes(seed))
}

test "so do these fixed events, whose meetings mix each two ranks" {
  set_time_limit(120s)
  var mixes = List<List<Int>>()
  for seed in 0..500 {
    draft = with_lost_causes(u64(seed))
    report = review(draft)
    for meeting in check_event(draft).rounds.flat_map(round => round.meetings) {
      mixes.push(meeting.tests.map(test => rank(draft, report, test.feature)))
    }
  }

  for (higher, lower) in [(0, 1), (0, 2), (1, 2)] {
    expect mixes.count(ranks => ranks.has(higher) and ranks.has(lower)) >= 10
  }
}

// Withdraws about a third of the teams, and gives those more ancestors and more forks.
fn with_withdrawals(take draft: Dossier, seed: u64) -> Dossier {
  var rng = random.new(seed +% 1_000_000), result = draft
  teams = result.implementations.keys()
  for name in some_of(edit rng, teams, 3) {
    result.implementations[name].is_withdrawn = true
    result.implementations[name].ancestors += some_of(edit rng, teams + result.codebases.keys(), 4)
    for fork in some_of(edit rng, teams, 4) { result.implementations[fork].ancestors.push(name) }
  }

  result
}

// Purges the withdrawn teams as a chair would. One that's named as an ancestor stays as a codebase.
fn purged(draft: Dossier) -> Dossier {
  ancestors = draft.implementations.values().flat_map(it => it.ancestors)
    + draft.codebases.values().flat_map(it => it.ancestors)

  var smaller = copy draft
  smaller.implementations.retain((_, team) => not team.is_withdrawn)
  smaller.tests.retain(test => not involves_withdrawn(draft, test.sender, test.receiver))
  for name, team in draft.implementations {
    if team.is_withdrawn and ancestors.has(name) {
      smaller.codebases[name] = Codebase { ancestors: team.ancestors }
    }
  }

  if edit smaller.event is some(event) {
    for edit round in event.rounds { round.present.retain(name => not is_withdrawn(draft, name)) }
  }

  smaller
}

// Apart from the discarded tests, the report is the purged dossier's, even in its order.
fn check_as_if_never_listed(draft: Dossier) {
  var report = review(draft), expected = review(purged(draft))
  expect report.discarded.filter(it => it.reason != :withdrawn).map(it => (it.test, it.reason))
    == expected.discarded.map(it => (it.test, it.reason))

  report.discarded = []
  expected.discarded = []
  expected.families.retain((name, _) => not is_withdrawn(draft, name))
  printed = json.encode(report)
  expect printed == json.encode(expected)
  for name, team in draft.implementations {
    if team.is_withdrawn { expect not printed.contains(json.quote(name)) }
  }
}

fn check_withdrawals(seed: u64) -> Report {
  eventful = with_withdrawals(with_random_event(seed), seed)
  choices = with_withdrawals(with_many_choices(seed), seed)
  plain = with_withdrawals(random_dossier(seed), seed)
  for draft in [eventful, choices, plain] { check_as_if_never_listed(draft) }

  _ = check_event(eventful)
  _ = check_everything(choices)
  check_everything(plain)
}

test "a review with withdrawn teams agrees with the model, and with one that purges them" (
  seed: u64,
) {
  _ = check_withdrawals(seed)
}

test "so do these fixed dossiers, which have each other reason beside a withdrawal" {
  set_time_limit(120s)
  reports = List.filled_by(500, seed => check_withdrawals(u64(seed)))
  affected = reports.filter(report => report.discarded.any(it => it.reason == :withdrawn))
  for reason in Reason.all {
    expect affected.count(report => report.discarded.any(it => it.reason == reason)) >= 10
  }
}
