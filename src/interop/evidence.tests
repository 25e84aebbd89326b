import ./ancestry
import ./dossier { Feature, Revision }
import ./samples { failure, pass, sample }

// A word for what becomes of each test.
fn judge(dossier: Dossier, tests: [Test]) -> Text {
  evidence = sift(Dossier { ..dossier, tests: copy tests }, ancestry.families(dossier))
  var words = List.filled(evidence.current.size, Text("counts"))
  for discarded in evidence.discarded { words.insert(discarded.number - 1, discarded.reason.name) }
  words.join(" ")
}

test "a test counts from the revision that last changed its feature" {
  var dossier = sample()
  dossier.revisions[1].changes = ["hello"]
  expect judge(dossier, [pass("a", "b", revision: "00")]) == "outdated"
  expect judge(dossier, [pass("a", "b", revision: "01")]) == "counts"
  expect judge(dossier, [pass("a", "b", revision: "02")]) == "counts"

  dossier.revisions[2].changes = ["hello"]
  expect judge(dossier, [pass("a", "b", revision: "01")]) == "outdated"
}

test "revisions go by their places in the list, and not by how their names sort as text" {
  (older, newer) = each(("9", "10"), ("beta", "alpha"))
  var dossier = sample()
  dossier.revisions = [Revision { name: older }, Revision { name: newer, changes: ["hello"] }]
  expect judge(dossier, [pass("a", "b", revision: older), pass("b", "a", revision: newer)])
    == "outdated counts"
}

test "a change reaches the features that need it, however indirectly, and no others" {
  var dossier = sample()
  dossier.features["resume"] = Feature { needs: ["hello"] }
  dossier.features["early"] = Feature { needs: ["resume"] }
  dossier.features["replay"] = Feature { needs: ["early"] }
  dossier.revisions[2].changes = ["resume"]
  tests = dossier.features.map((name, _) => pass("a", "b", name, "01"))
  expect judge(dossier, tests) == "counts outdated need_changed need_changed"

  dossier.criteria.needed_changes_outdate = false
  expect judge(dossier, tests) == "counts outdated counts counts"
}

test "a test within a family shows nothing" {
  var dossier = sample()
  dossier.implementations["b"].ancestors = ["a"]
  expect judge(dossier, [pass("a", "b"), pass("c", "c"), pass("b", "c")])
    == "same_family same_family counts"
}

test "the newest result stands, in each direction" {
  expect judge(sample(), [pass("a", "b"), failure("a", "b")]) == "superseded counts"
  expect judge(sample(), [failure("a", "b"), pass("a", "b")]) == "superseded counts"
  expect judge(sample(), [failure("a", "b"), pass("a", "b", revision: "01")]) == "counts superseded"
  expect judge(sample(), [pass("a", "b"), failure("b", "a")]) == "counts counts"
}
