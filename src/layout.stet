// Lays out a report for a person to read.

import interop { BookedRound, Cut, Finding, Forecast, Report, Shortfall, Test, Timetable }
import printf
import unicode

pub fn text(report: Report) -> Text {
  [
    headline(report),
    section("Features", feature_rows(report)),
    section(cut_title(report), report.cut.features.map(name => [name])),
    report.event.map(timetable => event_sections(timetable)) else "",
    section("Pairings to test next", pairing_rows(report)),
    section("Gaps that these implementations can't close", shortfall_rows(report)),
    section("Counted as one implementation", family_rows(report)),
    section("Current failures", failure_rows(report)),
    section("Discarded tests", discarded_rows(report)),
  ].join("")
}

fn headline(report: Report) -> Text {
  printf.replace_control_chars(
    "{report.draft}, revision {report.revision}: {verdict(report.is_ready)}"
  ) + "\n"
}

fn verdict(is_ready: Bool) -> Str {
  if is_ready { "ready" } else { "unready" }
}

// A section with no rows is left out. The table makes the chair's names safe to print.
fn section(title: Str, rows: [List<Text>]) -> Text {
  if rows.is_empty() { return "" }

  var out = "\n{title}\n"
  for line in unicode.format_table(rows, []).lines() { out.add("  {line}\n") }
  out
}

fn feature_rows(report: Report) -> List<List<Text>> {
  var rows: List<List<Text>> = [["name", "held to", "senders", "receivers", "verdict"]]
  for name, finding in report.features {
    (senders, receivers) = credited(finding.support.passes, report.families)
    rows.push([
      name,
      if finding.is_essential { "mandatory" } else { "optional" },
      role_cell(senders, finding.quorum.senders),
      role_cell(receivers, finding.quorum.receivers),
      verdict_cell(finding),
    ])
  }

  rows
}

// The first of each family to send, and the first to receive. The member that a family is named
// after may never have taken the role.
fn credited(passes: [Test], family_of: Map<Text, Text>) -> (List<Text>, List<Text>) {
  claim every name in result.0 {
    any pass in passes { pass.sender == name }
  }

  claim every name in result.1 {
    any pass in passes { pass.receiver == name }
  }

  var senders = Map<Text, Text>(), receivers = Map<Text, Text>()
  for pass in passes {
    _ = senders.get_or_insert(family_of[pass.sender], pass.sender)
    _ = receivers.get_or_insert(family_of[pass.receiver], pass.receiver)
  }

  (senders.values(), receivers.values())
}

fn role_cell(names: [Text], quorum: Int) -> Text {
  count = "{names.size}/{quorum}"
  if names.is_empty() { count } else { "{count} {names.join(", ")}" }
}

fn verdict_cell(finding: Finding) -> Text {
  if finding.is_ready { return "ready" }
  if finding.unready_needs.is_empty() { return "unready" }
  "unready, waits for {finding.unready_needs.join(", ")}"
}

fn cut_title(report: Report) -> Str {
  if report.cut.leaves_ready {
    "Cutting these optional features together would make the draft ready"
  } else {
    "These optional features could be cut together, but that wouldn't leave a ready draft"
  }
}

fn event_sections(timetable: Timetable) -> Text {
  section("Timetable", timetable_rows(timetable.rounds))
    + section("If every booked test passes", forecast_lines(timetable.forecast).map(line => [line]))
}

fn timetable_rows(rounds: [BookedRound]) -> List<List<Text>> {
  if rounds.is_empty() { return [["the event has no rounds"]] }

  var rows = List<List<Text>>()
  for round in rounds {
    if round.meetings.is_empty() { rows.push([round.name, "", "no meetings"]) }
    for index, meeting in round.meetings {
      for test in meeting.tests {
        rows.push([
          round.name,
          "{index + 1}",
          "{test.sender} -> {test.receiver}",
          test.feature,
          test.prospect.description,
        ])
      }
    }
  }

  rows
}

fn forecast_lines(forecast: Forecast) -> List<Text> {
  var lines: List<Text> = ["the draft would be {verdict(forecast.is_ready)}"]
  lines += forecast.shortfalls.map(shortfall => "{shortfall.feature} {lack(shortfall)}")
  lines.push(forecast_cut(forecast.cut))
  lines
}

fn forecast_cut(cut: Cut) -> Text {
  if cut.features.is_empty() { return "there would be nothing to cut" }
  outcome = if cut.leaves_ready { "would" } else { "wouldn't" }
  "cutting {cut.features.join(", ")} {outcome} leave a ready draft"
}

fn pairing_rows(report: Report) -> List<List<Text>> {
  var rows = List<List<Text>>()
  for pairing in report.plan.pairings {
    for feature, prospect in pairing.features {
      rows.push(["{pairing.sender} -> {pairing.receiver}", feature, prospect.description])
    }
  }

  rows
}

fn shortfall_rows(report: Report) -> List<List<Text>> {
  report.plan.shortfalls.map(shortfall => [shortfall.feature, lack(shortfall)])
}

fn lack(shortfall: Shortfall) -> Text {
  "would still lack {shortfall.senders.with_noun("sender", "senders")}"
    + " and {shortfall.receivers.with_noun("receiver", "receivers")}"
}

fn family_rows(report: Report) -> List<List<Text>> {
  var members = Map<Text, List<Text>>()
  for name, family in report.families { members.get_or_insert(family, []).push(name) }
  members.values().filter(names => names.size > 1).map(names => [names.join(", ")])
}

fn failure_rows(report: Report) -> List<List<Text>> {
  var rows = List<List<Text>>()
  for _, finding in report.features { rows += finding.support.failures.map(test_cells) }
  rows
}

fn discarded_rows(report: Report) -> List<List<Text>> {
  var rows = List<List<Text>>()
  for discarded in report.discarded {
    rows.push(
      ["#{discarded.number}"] + test_cells(discarded.test) + [Text(discarded.reason.description)]
    )
  }

  rows
}

fn test_cells(test: Test) -> List<Text> {
  [test.feature, "{test.sender} -> {test.receiver}", "{test.outcome.name} at {test.revision}"]
}
