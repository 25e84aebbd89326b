// Compares the library with the model in model.tests, on the dossiers that generators.tests draws.

import json
import random { Rng }
import ./generators {
  random_dossier, with_jumbled_needs, with_lost_causes, with_many_choices, with_random_event,
  with_withdrawals,
}
import ./interop {
  Discarded, Dossier, Forecast, Prospect, Reason, Report, Shortfall, Test, Timetable, review,
}
import ./model

// --- Reviews ---

fn check_against_model(draft: Dossier, report: Report) {
  expect (report.draft, report.revision) == (draft.draft, draft.revisions.reversed()[0].name)
  expect report.features.keys() == draft.features.keys()

  everyone = model.active_teams(draft) + draft.codebases.keys()
  families = Map.of(everyone, name => (name, model.family(draft, name)))
  expect report.families == families

  var counted = List<Test>(), discarded = List<Discarded>()
  for index, test in draft.tests {
    match model.reason_against(draft, families, index) {
      some(reason) => discarded.push(Discarded { number: index + 1, test, reason })
      none => counted.push(test)
    }
  }

  expect report.discarded == discarded

  var lacking = List<Text>()
  for name, _ in draft.features {
    passes = counted.filter(test => test.feature == name and test.outcome == :passed)
    senders = Set.of(passes.map(test => families[test.sender]))
    receivers = Set.of(passes.map(test => families[test.receiver]))
    quorum = if model.is_essential(draft, name) {
      draft.criteria.mandatory
    } else {
      draft.criteria.optional
    }

    if senders.size < quorum.senders or receivers.size < quorum.receivers { lacking.push(name) }

    support = report.features[name].support
    expect (support.passes, support.senders, support.receivers) == (passes, senders, receivers)
    expect support.failures
      == counted.filter(test => test.feature == name and test.outcome == :failed)
    expect report.features[name].quorum == quorum
    expect report.features[name].is_essential == model.is_essential(draft, name)
  }

  unready = draft.features.keys()
    .filter(name => model.with_needs(draft, name).any(need => lacking.has(need)))
  expect report.features.filter((_, finding) => not finding.is_ready).keys() == unready
  for name, feature in draft.features {
    var awaited = List<Text>()
    for need in feature.needs {
      if need != name and unready.has(need) { awaited.push_unique(need) }
    }

    expect report.features[name].unready_needs == awaited
  }

  expect report.is_ready == unready.is_empty()
  expect report.cut.features == unready.filter(name => not model.is_essential(draft, name))
}

// Makes the cut as a chair would. The review refuses the result if anything needs a cut feature.
fn check_cut(draft: Dossier, report: Report) {
  cut = report.cut.features
  expect cut.all(name => draft.features[name].is_optional)

  var smaller = copy draft
  smaller.features.retain((name, _) => not cut.has(name))
  smaller.tests.retain(test => not cut.has(test.feature))
  for edit revision in smaller.revisions { revision.changes.retain(name => not cut.has(name)) }
  for name in draft.implementations.keys() {
    smaller.implementations[name].cannot_send = []
    smaller.implementations[name].cannot_receive = []
  }

  expect report.cut.leaves_ready == (not smaller.features.is_empty() and review(smaller).is_ready)
}

// Each pair is listed once, with true prospects, and before any pair that helps less.
fn check_pairings(draft: Dossier, report: Report) {
  pairings = report.plan.pairings
  expect Set.of(pairings.map(it => (it.sender, it.receiver))).size == pairings.size

  for pairing in pairings {
    expect not pairing.features.is_empty()
    for feature, given in pairing.features {
      expect given
        == model.prospect(model.newest_results(draft, feature), pairing.sender, pairing.receiver)
    }
  }

  help = pairings.map(
    it => (it.features.count((name, _) => model.is_essential(draft, name)), it.features.size)
  )
  expect help.reversed().is_sorted()
}

// Runs the plan as the teams would, and supposes that every test passes.
fn check_plan(draft: Dossier, report: Report) {
  var tested = copy draft
  for pairing in report.plan.pairings {
    for feature, _ in pairing.features {
      expect model.could_run(draft, feature, pairing.sender, pairing.receiver)
      tested.tests.push(Test {
        feature,
        sender: pairing.sender,
        receiver: pairing.receiver,
        revision: report.revision,
        outcome: :passed,
      })
    }
  }

  after = review(tested)
  expect after.plan.pairings.is_empty() and after.plan.shortfalls == report.plan.shortfalls
  expect after.is_ready == report.plan.shortfalls.is_empty()

  for feature, _ in draft.features {
    var cost: model.Cost = (0, 0, 0)
    for pairing in report.plan.pairings {
      if pairing.features.get(feature) is some(outlook) { cost = model.with_test(cost, outlook) }
    }

    lacking = report.plan.shortfalls.filter(it => it.feature == feature)
    expect (lacking.sum(it => it.senders), lacking.sum(it => it.receivers), cost)
      == model.best_plan(draft, report, feature)
  }
}

fn check_everything(draft: Dossier) -> Report {
  report = review(draft)
  check_against_model(draft, report)
  check_cut(draft, report)
  check_plan(draft, report)
  check_pairings(draft, report)
  report
}

test "a review agrees with the model, and its cut and its plan do what they say" (seed: u64) {
  var rng = random.new(seed)
  _ = check_everything(random_dossier(edit rng))
}

test "fixed dossiers with each kind of result agree with the model" {
  set_time_limit(120s)
  var rng = random.new(0)
  reports = List.filled_by(500, _ => check_everything(random_dossier(edit rng)))
  expect reports.count(report => report.is_ready) >= 10
  expect reports.count(report => not report.is_ready and report.cut.leaves_ready) >= 10
  expect reports.count(report => not report.is_ready and report.plan.shortfalls.is_empty()) >= 10
  expect reports.count(report => not report.plan.shortfalls.is_empty()) >= 10
  expect reports.count(report => report.features.any((_, it) => it.unready_needs.size > 0)) >= 10

  // These withdraw nobody. The dossiers that do are at the end of this file.
  for reason in Reason.all.filter(it => it != :withdrawn) {
    expect reports.count(report => report.discarded.any(it => it.reason == reason)) >= 10
  }

  pairings = reports.flat_map(report => report.plan.pairings)
  for kind in Prospect.all {
    expect pairings.count(pairing => pairing.features.values().has(kind)) >= 10
  }
}

test "a review agrees with the model when needs are repeated, and in any order" (seed: u64) {
  var rng = random.new(seed)
  _ = check_everything(with_jumbled_needs(edit rng))
}

test "no other plan is shorter, or as short and likelier" {
  set_time_limit(120s)
  var rng = random.new(0)
  for _ in 0..1000 { _ = check_everything(with_many_choices(edit rng)) }
}

// --- Events ---

fn check_event(draft: Dossier) -> Timetable {
  event = draft.event else panic("it has an event")
  plain = Dossier { ..draft, event: none }
  before = review(plain)
  check_against_model(plain, before)

  // The rest of the report is as without the event, even in its order.
  report = review(draft)
  expect json.encode(Report { ..report, event: none }) == json.encode(before)

  timetable = report.event else panic("it has a timetable")
  expect timetable.rounds == model.booked_rounds(draft, event, before)
  check_forecast(plain, before.revision, timetable)
  check_forecast(draft, before.revision, timetable)
  timetable
}

// Adds the passes as a chair would, and reviews the draft again.
fn check_forecast(draft: Dossier, revision: Text, timetable: Timetable) {
  var tested = copy draft
  for round in timetable.rounds {
    for meeting in round.meetings {
      for it in meeting.tests {
        tested.tests.push(Test {
          feature: it.feature,
          sender: it.sender,
          receiver: it.receiver,
          revision,
          outcome: :passed,
        })
      }
    }
  }

  after = review(tested)
  lacking = after.features.map((feature, finding) => Shortfall {
    feature,
    senders: max(finding.quorum.senders - finding.support.senders.size, 0),
    receivers: max(finding.quorum.receivers - finding.support.receivers.size, 0),
  })

  expect timetable.forecast == Forecast {
    is_ready: after.is_ready,
    shortfalls: lacking.filter(it => it.senders + it.receivers > 0),
    cut: after.cut,
  }
}

test "an event's timetable agrees with the model, and its forecast with the next review" (
  seed: u64,
) {
  var rng = random.new(seed)
  _ = check_event(with_random_event(edit rng))
}

test "fixed events with each kind of booking and forecast agree with the model" {
  set_time_limit(120s)
  var rng = random.new(0)
  timetables = List.filled_by(1000, _ => check_event(with_random_event(edit rng)))
  forecasts = timetables.map(timetable => timetable.forecast)
  expect forecasts.count(it => it.is_ready) >= 10
  expect forecasts.count(it => not it.is_ready and it.cut.leaves_ready) >= 10
  expect forecasts.count(it => not it.cut.features.is_empty() and not it.cut.leaves_ready) >= 10

  rounds = timetables.flat_map(timetable => timetable.rounds)
  for size in 0..=3 {
    expect rounds.count(round => round.meetings.size == size) >= 10
  }

  meetings = rounds.flat_map(round => round.meetings)
  for size in 1..=5 {
    expect meetings.count(meeting => meeting.tests.size == size) >= 10
  }

  for kind in Prospect.all {
    expect meetings.count(meeting => meeting.tests.any(test => test.prospect == kind)) >= 10
  }
}

test "a timetable agrees with the model when features are out of reach" (seed: u64) {
  var rng = random.new(seed)
  _ = check_event(with_lost_causes(edit rng))
}

test "fixed events whose meetings mix each two ranks agree with the model" {
  set_time_limit(120s)
  var rng = random.new(0)
  var mixes = List<List<Int>>()
  for _ in 0..500 {
    draft = with_lost_causes(edit rng)
    report = review(draft)
    for meeting in check_event(draft).rounds.flat_map(round => round.meetings) {
      mixes.push(meeting.tests.map(test => model.rank(draft, report, test.feature)))
    }
  }

  for (higher, lower) in [(0, 1), (0, 2), (1, 2)] {
    expect mixes.count(ranks => ranks.has(higher) and ranks.has(lower)) >= 10
  }
}

// --- Withdrawals ---

// Apart from the discarded tests, the report is the purged dossier's, even in its order.
fn check_as_if_never_listed(draft: Dossier) {
  var report = review(draft), expected = review(model.purged(draft))
  expect report.discarded.filter(it => it.reason != :withdrawn).map(it => (it.test, it.reason))
    == expected.discarded.map(it => (it.test, it.reason))

  report.discarded = []
  expected.discarded = []
  expected.families.retain((name, _) => not model.is_withdrawn(draft, name))
  printed = json.encode(report)
  expect printed == json.encode(expected)
  for name, team in draft.implementations {
    if team.is_withdrawn { expect not printed.contains(json.quote(name)) }
  }
}

fn check_withdrawals(edit rng: Rng) -> Report {
  eventful = with_withdrawals(with_random_event(edit rng), edit rng)
  choices = with_withdrawals(with_many_choices(edit rng), edit rng)
  plain = with_withdrawals(random_dossier(edit rng), edit rng)
  for draft in [eventful, choices, plain] { check_as_if_never_listed(draft) }

  _ = check_event(eventful)
  _ = check_everything(choices)
  check_everything(plain)
}

test "a review with withdrawn teams agrees with the model, and with one that purges them" (
  seed: u64,
) {
  var rng = random.new(seed)
  _ = check_withdrawals(edit rng)
}

test "fixed dossiers with each other reason beside a withdrawal agree with the model" {
  set_time_limit(120s)
  var rng = random.new(0)
  reports = List.filled_by(500, _ => check_withdrawals(edit rng))
  affected = reports.filter(report => report.discarded.any(it => it.reason == :withdrawn))
  for reason in Reason.all {
    expect affected.count(report => report.discarded.any(it => it.reason == reason)) >= 10
  }
}
