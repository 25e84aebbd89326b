import ./samples { both_ways, failure, pass, sample, with_names, with_withdrawn }

fn unready_features(report: Report) -> List<Text> {
  report.features.filter((_, finding) => not finding.is_ready).keys()
}

test "two independent implementations that work both ways are enough" {
  report = review(Dossier { ..sample(), tests: both_ways("hello") })
  expect report.is_ready and report.revision == "02"
  expect report.features["hello"].support.senders == Set.of(["a", "b"])
  expect report.features["hello"].support.receivers == Set.of(["a", "b"])
}

test "each role needs its own quorum" {
  expect not review(sample()).is_ready
  expect not review(Dossier { ..sample(), tests: [pass("a", "b"), pass("a", "c")] }).is_ready
  expect not review(Dossier { ..sample(), tests: [pass("b", "a"), pass("c", "a")] }).is_ready
  expect review(Dossier { ..sample(), tests: [pass("a", "b"), pass("c", "d")] }).is_ready
}

test "a fork adds no sender and no receiver" {
  var draft = Dossier { ..sample(), tests: [pass("a", "b"), pass("c", "d")] }
  (fork, parent) = each(("c", "a"), ("d", "b"))
  draft.implementations[fork].ancestors = [parent]
  expect not review(draft).is_ready
}

test "code that borrows from two implementations only joins them if a third descends from it" {
  var draft = Dossier { ..sample(), tests: both_ways("hello") }
  draft.codebases["blend"] = Codebase { ancestors: ["a", "b"] }
  expect review(draft).discarded.is_empty() and review(draft).is_ready

  draft.implementations["c"].ancestors = ["blend"]
  expect not review(draft).is_ready
}

test "an outdated pass doesn't make a feature ready" {
  var draft = Dossier { ..sample(), tests: [pass("a", "b", revision: "01"), pass("b", "a")] }
  expect review(draft).is_ready

  draft.revisions[2].changes = ["hello"]
  expect not review(draft).is_ready
  expect review(draft).discarded
    == [Discarded { number: 1, test: draft.tests[0], reason: :outdated }]
}

test "a failure supersedes that pair's pass, and doesn't block other pairs" {
  expect not review(Dossier {
    ..sample(),
    tests: both_ways("hello") + [failure("a", "b")],
  }).is_ready

  report = review(Dossier { ..sample(), tests: both_ways("hello") + [failure("a", "c")] })
  expect report.is_ready and report.features["hello"].support.failures == [failure("a", "c")]
}

test "a failure at an older revision is superseded, even if it was run last and nothing changed" {
  report = review(Dossier {
    ..with_names(["f"], ["a", "b"]),
    revisions: [Revision { name: "00" }, Revision { name: "01" }],
    tests: [pass("a", "b", "f", "01"), pass("b", "a", "f", "01"), failure("a", "b", "f", "00")],
  })

  expect report.is_ready and report.features["f"].support.failures.is_empty()
  expect reasons(report) == [(3, :superseded)]
}

test "a feature waits for all that it needs, even in a cycle" {
  var draft = Dossier { ..sample(), tests: both_ways("hello") + both_ways("ping") }
  draft.features["hello"].needs = ["ping"]
  draft.features["ping"] = Feature { needs: ["pong"] }
  draft.features["pong"] = Feature { needs: ["ping"] }
  expect unready_features(review(draft)) == ["hello", "ping", "pong"]
  expect review(draft).features["hello"].unready_needs == ["ping"]

  draft.tests += both_ways("pong")
  expect review(draft).is_ready
}

test "a feature waits for each unready need once, and never for itself" {
  var draft = with_names(["f", "g", "h"], ["a", "b"])
  draft.features["f"].needs = ["h", "g", "h", "f"]
  draft.features["g"].needs = ["g"]
  expect review(draft).features.map((_, finding) => finding.unready_needs) == [["h", "g"], [], []]
}

test "an optional feature has its own criteria, unless a mandatory one needs it" {
  var draft = Dossier { ..sample(), tests: both_ways("hello") + [pass("a", "b", "extra")] }
  draft.features["extra"] = Feature { is_optional: true }
  draft.criteria.optional = Quorum { senders: 1, receivers: 1 }
  expect review(draft).is_ready

  draft.features["hello"].needs = ["extra"]
  expect unready_features(review(draft)) == ["hello", "extra"]
}

expect review(Dossier { ..sample(), tests: [pass("a", "z")] }) fails :unknown(:implementation, _, _)

fn reasons(report: Report) -> List<(Int, Reason)> {
  report.discarded.map(discarded => (discarded.number, discarded.reason))
}

test "a test with a withdrawn implementation gives its partner no credit, failure or prospect" {
  var draft = with_withdrawn(["a", "b", "w"])
  draft.tests = [pass("a", "w", "f"), pass("w", "a", "f"), failure("w", "b", "f")]
  report = review(draft)
  expect reasons(report) == [(1, :withdrawn), (2, :withdrawn), (3, :withdrawn)]
  expect report.features["f"].support == Support {}

  untried = Map.of_pairs([(Text("f"), Prospect.untried)])
  expect report.plan.pairings == [
    Pairing { sender: "a", receiver: "b", features: untried },
    Pairing { sender: "b", receiver: "a", features: untried },
  ]

  draft.implementations["w"].is_withdrawn = false
  expect review(draft).is_ready
}

test "a withdrawal comes before a change as the reason, and everyone may be withdrawn" {
  var draft = with_withdrawn(["a", "w"])
  draft.tests = [pass("a", "w", "f", "00"), pass("w", "a", "f", "00")]
  draft.revisions[1].changes = ["f"]
  is_a_withdrawn = each(false, true)
  draft.implementations["a"].is_withdrawn = is_a_withdrawn

  report = review(draft)
  expect reasons(report) == [(1, :withdrawn), (2, :withdrawn)]
  expect report.families.keys() == if is_a_withdrawn { [] } else { ["a"] }
  expect report.plan
    == Plan { pairings: [], shortfalls: [Shortfall { feature: "f", senders: 2, receivers: 2 }] }
}

test "no family is named after a withdrawn implementation, even if it's listed first" {
  var draft = with_withdrawn(["w", "a", "b", "c"])
  draft.codebases["lib"] = Codebase {}
  for name in ["w", "a", "b"] { draft.implementations[name].ancestors = ["lib"] }
  draft.tests = [pass("a", "c", "f"), pass("c", "b", "f"), pass("w", "a", "f")]

  report = review(draft)
  expect report.is_ready and reasons(report) == [(3, :withdrawn)]
  expect report.features["f"].support.senders.keys() == ["a", "c"]
  expect report.features["f"].support.receivers.keys() == ["c", "a"]
  expect report.families.map((name, family) => "{name}:{family}") == ["a:a", "b:a", "c:c", "lib:a"]
}

test "withdrawing a parent doesn't let its forks make a draft ready" {
  var draft = Dossier { ..with_withdrawn(["w", "a", "b"]), tests: both_ways("f") }
  for name in ["a", "b"] { draft.implementations[name].ancestors = ["w"] }

  report = review(draft)
  expect not report.is_ready and reasons(report) == [(1, :same_family), (2, :same_family)]
}
