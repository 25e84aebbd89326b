import ./dossier { Feature, Quorum }
import ./interop { Cut, review }
import ./samples { both_ways, failure, pass, sample, with_names, with_withdrawn }

// A line for each proposed test, in the plan's order.
fn proposed(draft: Dossier) -> List<Text> {
  review(draft).plan.pairings.flat_map(
    pairing => pairing.features.map(
      (name, prospect) => "{pairing.sender}>{pairing.receiver} {name} {prospect.name}"
    )
  )
}

test "a ready draft needs no tests" {
  expect review(Dossier { ..sample(), tests: both_ways("hello") }).plan
    == Plan { pairings: [], shortfalls: [] }
}

test "pairs whose passes are outdated are asked to try again" {
  var draft = Dossier {
    ..sample(),
    tests: [pass("c", "d", revision: "00"), pass("d", "b", revision: "00")],
  }

  draft.revisions[1].changes = ["hello"]
  expect proposed(draft) == ["c>d hello passed_before", "d>b hello passed_before"]
}

test "a missing sender is paired with a receiver that's known to work" {
  draft = Dossier { ..sample(), tests: [pass("a", "c"), pass("a", "d"), failure("b", "c")] }
  expect proposed(draft) == ["b>d hello one_has_passed"]
}

test "a pair that failed is proposed when there's no other" {
  var draft = Dossier { ..sample(), tests: [pass("a", "b"), failure("b", "a")] }
  expect not proposed(draft)[0].starts_with("b>a")

  draft.implementations.retain((name, _) => name < "c")
  expect proposed(draft) == ["b>a hello failed_before"]
}

// Three unrelated implementations, whose results are all outdated.
fn three_teams(tests: [Test], quorum: Quorum) -> Dossier {
  var draft = Dossier { ..sample(), tests: tests.map(test => Test { ..test, revision: "00" }) }
  draft.implementations.retain((name, _) => name < "d")
  draft.revisions[1].changes = ["hello"]
  draft.criteria.mandatory = quorum
  draft
}

test "a pair that failed isn't proposed for the sake of one that passed" {
  draft = three_teams([failure("a", "c"), pass("c", "b")], Quorum { senders: 3, receivers: 3 })
  expect proposed(draft).sorted()
    == ["a>b hello one_has_passed", "b>c hello untried", "c>a hello one_has_passed"]
}

test "a pair that failed is proposed if that saves a test" {
  // c>b and a>d would add the same two families as c>d.
  var draft = Dossier { ..sample(), tests: [pass("a", "b"), failure("c", "d")] }
  for name in ["b", "d"] { draft.implementations[name].cannot_send = ["hello"] }
  for name in ["a", "c"] { draft.implementations[name].cannot_receive = ["hello"] }
  expect proposed(draft) == ["c>d hello failed_before"]
}

test "a test that adds only a sender is chosen together with the others" {
  tests = proposed(three_teams([pass("a", "c")], Quorum { senders: 3, receivers: 2 }))
  expect tests.size == 3
  expect tests.has("a>c hello passed_before") and tests.has("b>c hello one_has_passed")
}

test "three families meet a quorum of three in three tests" {
  var draft = sample()
  draft.implementations["d"].ancestors = ["a"]
  draft.criteria.mandatory = Quorum { senders: 3, receivers: 3 }
  expect proposed(draft).size == 3 and review(draft).plan.shortfalls.is_empty()
}

test "a gap that needs another implementation is narrowed, and the rest is reported" {
  var draft = sample()
  draft.criteria.mandatory = Quorum { senders: Int.max_value(), receivers: 5 }
  expect proposed(draft).size == 4
  expect review(draft).plan.shortfalls
    == [Shortfall { feature: "hello", senders: Int.max_value() - 4, receivers: 1 }]
}

test "one family has nobody to test with" {
  var draft = sample()
  draft.implementations["a"].ancestors = ["b", "c", "d"]
  expect review(draft).plan
    == Plan { pairings: [], shortfalls: [Shortfall { feature: "hello", senders: 2, receivers: 2 }] }
}

test "a feature that's only out of reach for what it needs has no shortfall, and still gets tests" {
  var draft = Dossier { ..with_names(["f"], ["a", "b"]), tests: both_ways("f") }
  draft.features["g"] = Feature { is_optional: true, needs: ["x"] }
  draft.features["x"] = Feature { is_optional: true }
  draft.implementations["b"].cannot_send = ["x"]
  expect proposed(draft) == ["a>b g untried", "a>b x untried", "b>a g untried"]

  report = review(draft)
  expect report.plan.shortfalls == [Shortfall { feature: "x", senders: 1, receivers: 1 }]
  expect report.features["g"].unready_needs == ["x"]
  expect report.cut == Cut { features: ["g", "x"], leaves_ready: true }
}

test "tied pairings all go to the two teams that are listed first" {
  pairings = review(with_names(["f", "g", "h"], ["a", "b", "c", "d"])).plan.pairings
  expect pairings.map(it => "{it.sender}>{it.receiver} {it.features.keys().join(" ")}")
    == ["a>b f g h", "b>a f g h"]
}

test "a pairing that helps a mandatory feature comes before one that helps two optional ones" {
  var draft = sample()
  draft.features =
    Map.of(["x", "y", "z"], name => (Text(name), Feature { is_optional: name != "z" }))
  draft.implementations.retain((name, _) => name < "c")
  draft.tests = [pass("a", "b", "x"), pass("a", "b", "y"), pass("b", "a", "z")]
  expect proposed(draft) == ["a>b z untried", "b>a x untried", "b>a y untried"]
}

test "nobody is asked to take a role that it lacks" {
  var draft = sample()
  for name in ["a", "b"] { draft.implementations[name].cannot_send = ["hello"] }
  for name in ["a", "c", "d"] { draft.implementations[name].cannot_receive = ["hello"] }
  expect proposed(draft) == ["c>b hello untried", "d>b hello untried"]
  expect review(draft).plan.shortfalls == [Shortfall { feature: "hello", senders: 0, receivers: 1 }]
}

test "a withdrawn implementation isn't proposed, even if nobody else could close the gap" {
  expect proposed(with_withdrawn(["w", "a", "b"])) == ["a>b f untried", "b>a f untried"]
  expect review(with_withdrawn(["a", "w"])).plan
    == Plan { pairings: [], shortfalls: [Shortfall { feature: "f", senders: 2, receivers: 2 }] }
}
