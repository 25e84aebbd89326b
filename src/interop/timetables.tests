import ./dossier { Codebase, Implementation, Quorum, Round }
import ./interop { Cut, Forecast, Shortfall, Timetable, review }
import ./samples { both_ways, failure, pass, with_event, with_names, with_withdrawn }

fn timetable(draft: Dossier) -> Timetable { review(draft).event else panic("it has an event") }

// A line for each round, with a bar between its meetings.
fn booked(draft: Dossier) -> List<Text> {
  timetable(draft).rounds
    .map(round => round.meetings.map(meeting => meeting.tests.map(describe).join(", ")).join(" | "))
}

fn describe(test: Booking) -> Text {
  prospect = if test.prospect == :untried { "" } else { " {test.prospect.name}" }
  "{test.feature} {test.sender}>{test.receiver}{prospect}"
}

fn ready() -> Forecast {
  Forecast { is_ready: true, shortfalls: [], cut: Cut { features: [], leaves_ready: true } }
}

// Each feature in `lacking` is short by the same number in both roles.
fn unready(lacking: [(Text, Int)], cut: [Text] = [], leaves_ready: Bool = false) -> Forecast {
  Forecast {
    is_ready: false,
    shortfalls: lacking.map(((feature, count)) => Shortfall {
      feature,
      senders: count,
      receivers: count,
    }),
    cut: Cut { features: cut, leaves_ready },
  }
}

// Of the two optional features, n is essential.
fn three_features(limit: Int) -> Dossier {
  var draft = with_event(["x", "n", "m"], ["a", "b"], limit)
  for name in ["x", "n"] { draft.features[name].is_optional = true }
  draft.features["m"].needs = ["n"]
  draft
}

test "a meeting takes essential features first, until it's full" {
  expect booked(three_features(limit: 5)) == ["n a>b, n b>a, m a>b, m b>a, x a>b"]
  expect timetable(three_features(limit: 5)).forecast
    == unready([("x", 1)], cut: ["x"], leaves_ready: true)

  expect booked(three_features(limit: 3)) == ["n a>b, n b>a, m a>b"]
  expect timetable(three_features(limit: 3)).forecast == unready([("x", 2), ("m", 1)], cut: ["x"])
}

test "relatives attend the same round, but never meet" {
  var draft = with_event(["f"], ["a", "b", "c", "d"], limit: 2, rounds: 2)
  draft.criteria.mandatory = Quorum { senders: 3, receivers: 3 }
  draft.codebases["lib"] = Codebase {}
  for name in ["a", "b"] { draft.implementations[name].ancestors = ["lib"] }
  expect booked(draft) == ["f a>c, f c>a | f b>d, f d>b", ""]
  expect timetable(draft).forecast == ready()
}

test "only those who are present meet, and only in roles that they can take" {
  var draft = with_event(["f"], ["a", "b", "c"], limit: 5)
  draft.implementations["a"].cannot_send = ["f"]
  draft.event = Event {
    tests_per_meeting: 5,
    rounds: ["am", "pm"].map(name => Round { name, present: ["b", "a", "b"] }),
  }

  expect booked(draft) == ["f b>a", ""]
  expect timetable(draft).forecast == unready([("f", 1)])
  expect review(draft).plan.shortfalls.is_empty()
}

test "a pair that failed meets last, and one that passed before meets first" {
  var draft = with_event(["f"], ["a", "b", "c"], limit: 2)
  draft.tests = [failure("a", "b", "f")]
  expect booked(draft) == ["f a>c, f c>a"]
  expect timetable(draft).forecast == ready()

  draft.tests = [pass("b", "c", "f", "00"), pass("c", "b", "f", "00")]
  draft.revisions[1].changes = ["f"]
  expect booked(draft) == ["f b>c passed_before, f c>b passed_before"]
  expect timetable(draft).forecast == ready()
}

test "an event with no rounds books nothing" {
  expect timetable(with_event(["f"], ["a", "b", "c"], limit: 2, rounds: 0))
    == Timetable { rounds: [], forecast: unready([("f", 2)]) }
}

test "booking doesn't look ahead, though a with c and then a with b would make the draft ready" {
  var draft = with_names(["f"], ["a", "b", "c"])
  draft.criteria.mandatory = Quorum { senders: 3, receivers: 3 }
  draft.event = Event {
    tests_per_meeting: 2,
    rounds: [
      Round { name: "am", present: ["a", "b", "c"] },
      Round { name: "pm", present: ["a", "b"] },
    ],
  }

  expect booked(draft) == ["f a>b, f b>a", ""]
  expect timetable(draft).forecast == unready([("f", 1)])
  expect review(draft).plan.shortfalls.is_empty()
}

test "worth on essential features beats twice as much on optional ones" {
  var draft = with_event(["x", "y", "m"], ["a", "b", "c"], limit: 4)
  for name in ["x", "y"] { draft.features[name].is_optional = true }
  draft.implementations["a"] = Implementation { cannot_send: ["m"], cannot_receive: ["m"] }
  draft.implementations["c"] = Implementation {
    cannot_send: ["x", "y"],
    cannot_receive: ["x", "y"],
  }

  expect booked(draft) == ["m b>c, m c>b"]
  expect timetable(draft).forecast
    == unready([("x", 2), ("y", 2)], cut: ["x", "y"], leaves_ready: true)
}

test "the largest limit and quorum don't overflow" {
  var draft = with_event(["f"], ["a", "b"], limit: Int.max_value(), rounds: 2)
  draft.criteria.mandatory = Quorum { senders: Int.max_value(), receivers: 1 }
  expect booked(draft) == ["f a>b, f b>a", ""]
}

test "the best prospect adds no steps, so two such tests tie with one of the same total worth" {
  var draft = with_event(["f", "g", "h"], ["a", "b", "c", "d"], limit: 2)
  draft.criteria.mandatory = Quorum { senders: 2, receivers: 1 }
  draft.revisions[1].changes = ["f", "g", "h"]
  draft.tests = [pass("c", "d", "f", "00")]
  for name in ["g", "h"] {
    draft.tests += [pass("a", "b", name), pass("b", "a", name, "00")]
  }

  for name in ["a", "b"] {
    draft.implementations[name] = Implementation { cannot_send: ["f"], cannot_receive: ["f"] }
  }

  for name in ["c", "d"] {
    draft.implementations[name] = Implementation {
      cannot_send: ["g", "h"],
      cannot_receive: ["g", "h"],
    }
  }

  draft.implementations["d"].cannot_send.push("f")
  expect booked(draft) == ["g b>a passed_before, h b>a passed_before | f c>d passed_before"]
}

test "a withdrawn implementation isn't booked, even if it's present" {
  var draft = with_withdrawn(["w", "a", "b"])
  draft.event = Event {
    tests_per_meeting: 2,
    rounds: [
      Round { name: "am", present: ["w", "a"] },
      Round { name: "pm", present: ["w", "a", "b"] },
    ],
  }

  expect booked(draft) == ["", "f a>b, f b>a"]
  expect timetable(draft).forecast == ready()
}

// f is mandatory and ready, and the others are optional and untested.
fn with_optional_gaps(options: [Text], teams: [Text], limit: Int) -> Dossier {
  var draft = Dossier { ..with_event([Text("f")] + options, teams, limit), tests: both_ways("f") }
  for name in options { draft.features[name].is_optional = true }
  draft
}

fn with_x_out_of_reach(limit: Int) -> Dossier {
  var draft = with_optional_gaps(["x", "y"], ["a", "b"], limit)
  draft.implementations["b"].cannot_send = ["x"]
  draft
}

test "a feature that's out of reach only gets a meeting's spare time" {
  expect booked(with_x_out_of_reach(limit: 2)) == ["y a>b, y b>a"]
  expect timetable(with_x_out_of_reach(limit: 2)).forecast
    == unready([("x", 2)], cut: ["x"], leaves_ready: true)

  expect booked(with_x_out_of_reach(limit: 3)) == ["y a>b, y b>a, x a>b"]
  expect timetable(with_x_out_of_reach(limit: 3)).forecast
    == unready([("x", 1)], cut: ["x"], leaves_ready: true)
}

test "an essential feature comes first, even if it's out of reach" {
  var draft = with_x_out_of_reach(limit: 2)
  draft.features["x"].is_optional = false
  expect booked(draft) == ["x a>b, y a>b"]
}

test "a feature is out of reach if one that it needs is, so another pair meets" {
  var draft = with_optional_gaps(["g", "x", "y"], ["a", "b", "c"], limit: 2)
  draft.features["g"].needs = ["x"]
  draft.implementations["a"] = Implementation { cannot_send: ["x", "y"], cannot_receive: ["y"] }
  draft.implementations["b"] = Implementation { cannot_send: ["x"] }
  draft.implementations["c"] = Implementation { cannot_send: ["g"], cannot_receive: ["g"] }
  expect booked(draft) == ["y b>c, y c>b"]
  expect timetable(draft).forecast
    == unready([("g", 2), ("x", 2)], cut: ["g", "x"], leaves_ready: true)
}
