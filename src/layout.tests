import interop {
  Codebase, Criteria, Dossier, Event, Feature, Implementation, Outcome, Quorum, Revision, Round,
}
import interop/samples { both_ways, failure, pass, with_names }

// Only a -> b can test the unready features, so there is just one possible plan.
fn crowded() -> Dossier {
  all: List<Text> = ["hello", "auth", "keys", "ping"]
  Dossier {
    draft: "crowded",
    revisions: [Revision { name: "00" }, Revision { name: "01", changes: ["keys"] }],
    features: Map.of_pairs([
      ("hello", Feature { needs: ["auth", "keys"] }),
      ("auth", Feature { is_optional: true }),
      ("keys", Feature {}),
      ("ping", Feature { is_optional: true }),
    ]),
    implementations: Map.of_pairs([
      ("a", Implementation { cannot_receive: all }),
      ("b", Implementation { cannot_send: all }),
      ("fork", Implementation { ancestors: ["a"], cannot_send: all[..3], cannot_receive: all }),
    ]),
    tests: [
      pass("a", "b", "hello", "00"),
      pass("a", "b", "auth", "01"),
      failure("a", "b", "auth", "01"),
      pass("a", "b", "ping", "01"),
      failure("fork", "b", "ping", "01"),
    ],
    criteria: Criteria {
      mandatory: Quorum { senders: 1, receivers: 1 },
      optional: Quorum { senders: 1, receivers: 1 },
    },
  }
}

test "every need, proposed test, relative and failure is printed, even a ready feature's" {
  expect text(interop.review(crowded())) == """
    crowded, revision 01: unready

    Features
      name   held to    senders  receivers  verdict
      hello  mandatory  0/1      0/1        unready, waits for auth, keys
      auth   mandatory  0/1      0/1        unready
      keys   mandatory  0/1      0/1        unready
      ping   optional   1/1 a    1/1 b      ready

    Pairings to test next
      a -> b  hello  passed on an older revision
      a -> b  auth   failed last time, so it may need a fix first
      a -> b  keys   neither has passed in its role

    Counted as one implementation
      a, fork

    Current failures
      auth  a -> b     failed at 01
      ping  fork -> b  failed at 01

    Discarded tests
      #1  hello  a -> b  passed at 00  something that the feature needs has changed since
      #2  auth   a -> b  passed at 01  there's a newer result

    """
}

// The event's sections, for one mandatory feature, two optional ones and four implementations.
fn event_text(rounds: [Round]) -> Text {
  draft = Dossier {
    draft: "event",
    revisions: [Revision { name: "00" }],
    features: Map.of(["m", "x", "y"], name => (Text(name), Feature { is_optional: name != "m" })),
    implementations: Map.of(["a", "b", "c", "d"], name => (Text(name), Implementation {})),
    criteria: Criteria { mandatory: Quorum { senders: 3, receivers: 1 } },
    event: Event { tests_per_meeting: 2, rounds },
  }

  event_sections(interop.review(draft).event else panic("it has an event"))
}

test "meetings are numbered within their round, and a round with none says so" {
  rounds = [
    Round { name: "early", present: ["a"] },
    Round { name: "late", present: ["a", "b", "c", "d"] },
  ]

  expect event_text(rounds) == """

    Timetable
      early     no meetings
      late   1  a -> b       m  neither has passed in its role
      late   1  b -> a       m  neither has passed in its role
      late   2  c -> d       m  neither has passed in its role
      late   2  c -> d       x  neither has passed in its role

    If every booked test passes
      the draft would be unready
      x would still lack 1 sender and 1 receiver
      y would still lack 2 senders and 2 receivers
      cutting x, y would leave a ready draft

    """
}

test "an event with no rounds says so, and still has a forecast" {
  expect event_text([]) == """

    Timetable
      the event has no rounds

    If every booked test passes
      the draft would be unready
      m would still lack 3 senders and 1 receiver
      x would still lack 2 senders and 2 receivers
      y would still lack 2 senders and 2 receivers
      cutting x, y wouldn't leave a ready draft

    """
}

test "a withdrawn implementation isn't counted with its relatives" {
  fork = Implementation { ancestors: ["lib"] }
  draft = Dossier {
    ..crowded(),
    implementations: Map.of_pairs([
      ("w", Implementation { ..fork, is_withdrawn: true }),
      ("a", fork),
      ("b", fork),
      ("c", Implementation {}),
    ]),
    codebases: Map.of_pairs([("lib", Codebase {})]),
    tests: [],
  }

  expect family_rows(interop.review(draft)) == [["a, b, lib"]]
}

test "forks of lib and Lib count as two, and a pass counts in a role that's since been dropped" {
  var draft = Dossier { ..with_names(["f"], ["a", "b"]), tests: both_ways("f") }
  for name in ["lib", "Lib"] { draft.codebases[name] = Codebase {} }
  draft.implementations["b"].ancestors = ["Lib"]
  draft.implementations["a"] = Implementation {
    ancestors: ["lib"],
    cannot_send: ["f"],
    cannot_receive: ["f"],
  }

  report = interop.review(draft)
  expect report.is_ready and report.discarded.is_empty()
  expect family_rows(report) == [["a, lib"], ["b, Lib"]]
}

// One mandatory feature, f, which the last revision changed. Teams with a 2 are forks.
fn with_forks(tests: [Test]) -> Dossier {
  var draft = Dossier { ..with_names(["f"], ["a", "a2", "b", "b2", "c"]), tests }
  draft.revisions[2].changes = ["f"]
  draft.implementations["a2"].ancestors = ["a"]
  draft.implementations["b2"].ancestors = ["b"]
  draft
}

test "a family is shown by the member whose pass counts, though the library names the family" {
  pairs = [("a", "b"), ("a2", "b"), ("b", "a"), ("b", "a2")]
  passes = pairs.map(((sender, receiver)) => pass(sender, receiver, "f"))
  report = interop.review(with_forks(passes + [failure("a", "b", "f")]))
  expect report.features["f"].support.senders.keys() == ["a", "b"]
  expect feature_rows(report)[1] == ["f", "mandatory", "2/2 a2, b", "2/2 b, a", "ready"]
}

type Team = a | a2 | b | b2 | c
data Run { sender: Team, receiver: Team, outcome: Outcome, is_outdated: Bool }

fn Run.as_test(self) -> Test {
  revision = if @is_outdated { "00" } else { "02" }
  Test { ..pass(@sender.name, @receiver.name, "f", revision), outcome: @outcome }
}

// A role's cell, given who took it in each pass that counts. Relatives have the same initial.
fn expected_cell(takers: [Text]) -> Text {
  var shown = List<Text>()
  for name in takers {
    if not shown.any(earlier => earlier[0] == name[0]) { shown.push(name) }
  }

  "{shown.size}/2 {shown.join(", ")}".trim()
}

test "each family in a role is shown by its first member to take it in a pass that counts" (
  runs: List<Run>,
) {
  var draft = with_forks(runs.map(run => run.as_test()))
  draft.implementations["b"].is_withdrawn = each(false, true)
  report = interop.review(draft)

  var passes = List<Test>()
  for index, test in draft.tests {
    is_discarded = report.discarded.any(it => it.number == index + 1)
    if test.outcome == :passed and not is_discarded { passes.push(test) }
  }

  line = text(report).lines()[4]
  cells = line.split_text("  ").map(cell => Text(cell.trim())).filter(cell => not cell.is_empty())
  expect cells[2] == expected_cell(passes.map(test => test.sender))
  expect cells[3] == expected_cell(passes.map(test => test.receiver))
}

test "a pass against itself improves a prospect, and isn't said to have had a partner" {
  var draft = with_forks([pass("a", "a", "f"), pass("b", "b", "f")])
  draft.implementations.retain((name, _) => name is "a" | "b")
  report = interop.review(draft)
  expect report.discarded.map(it => it.reason) == [:same_family, :same_family]
  expect report.plan.pairings.map(it => it.features["f"].name)
    == ["both_have_passed", "both_have_passed"]
  expect pairing_rows(report) == [
    ["a -> b", "f", "each has passed in its role"],
    ["b -> a", "f", "each has passed in its role"],
  ]
}

// All that may be said of a test's prospect, given the pairs' standing results.
fn true_description(standing: [Run], sender: Str, receiver: Str) -> Str {
  tried = standing.first_where(run => run.sender.name == sender and run.receiver.name == receiver)
  if tried is some(run) {
    if run.outcome == :failed { return "failed last time, so it may need a fix first" }
    expect run.is_outdated
    return "passed on an older revision"
  }

  passes = standing.filter(run => run.outcome == :passed)
  has_sent = passes.any(run => run.sender.name == sender)
  has_received = passes.any(run => run.receiver.name == receiver)
  if has_sent and has_received { return "each has passed in its role" }
  if has_sent or has_received {
    "one has passed in its role"
  } else {
    "neither has passed in its role"
  }
}

test "each printed prospect says just what the results show" (runs: List<Run>) {
  // One result for each pair, so that none is superseded. A team may be paired with itself.
  standing = Map.of(runs, run => ((run.sender, run.receiver), run)).values()
  var draft = with_forks(standing.map(run => run.as_test()))
  draft.criteria.mandatory = Quorum { senders: 3, receivers: 3 }
  everyone = Round { name: "am", present: draft.implementations.keys() }
  draft.event = Event { tests_per_meeting: 2, rounds: [everyone] }

  for line in text(interop.review(draft)).lines() {
    // These are the lines of the pairings and of the timetable.
    (before, some(after)) = line.cut_text(" -> ") else continue
    (receiver, some(description)) = after.cut_text("  f  ") else continue
    sender = before.words().last() else panic("it has a sender")
    expect description == true_description(standing, sender, receiver.trim())
  }
}

test "a feature's unready needs are printed in the order written" {
  var draft = with_names(["f", "g", "h"], ["a", "b"])
  draft.features["f"].needs = ["h", "g"]
  expect feature_rows(interop.review(draft))[1..].map(row => row[4])
    == ["unready, waits for h, g", "unready", "unready"]
}

test "features that need each other wait for each other, and only one with a gap is tested" {
  var draft = Dossier { ..with_names(["f", "g"], ["a", "b"]), tests: both_ways("f") }
  draft.features["f"].needs = ["g"]
  draft.features["g"].needs = ["f"]

  report = interop.review(draft)
  expect feature_rows(report)[1..].map(row => row[4])
    == ["unready, waits for g", "unready, waits for f"]
  expect pairing_rows(report) == [
    ["a -> b", "g", "neither has passed in its role"],
    ["b -> a", "g", "neither has passed in its role"],
  ]
}

test "what a mandatory feature needs is held to the mandatory criteria, even if they're lower" {
  var draft = with_names(["f", "n", "x"], ["a", "b"])
  draft.features["f"].needs = ["n"]
  for name in ["n", "x"] { draft.features[name].is_optional = true }
  draft.tests = ["f", "n", "x"].map(name => pass("a", "b", name))
  draft.criteria.mandatory = Quorum { senders: 1, receivers: 1 }

  report = interop.review(draft)
  expect feature_rows(report)[1..] == [
    ["f", "mandatory", "1/1 a", "1/1 b", "ready"],
    ["n", "mandatory", "1/1 a", "1/1 b", "ready"],
    ["x", "optional", "1/2 a", "1/2 b", "unready"],
  ]
  expect report.cut == Cut { features: ["x"], leaves_ready: true }
  expect pairing_rows(report) == [["b -> a", "x", "neither has passed in its role"]]
}
