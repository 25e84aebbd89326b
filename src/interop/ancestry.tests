import ./dossier { Codebase }
import ./samples { sample }

// The families of a, b, c and d.
fn family_names(dossier: Dossier) -> Text {
  family_of = families(dossier)
  dossier.implementations.map((name, _) => family_of[name]).join(" ")
}

expect family_names(sample()) == "a b c d"

test "a fork is in its parent's family, whichever is listed first" {
  var dossier = sample()
  dossier.implementations["a"].ancestors = ["c"]
  dossier.implementations["d"].ancestors = ["b"]
  expect family_names(dossier) == "a b a b"
}

test "a remote ancestor that isn't tested itself still joins its descendants" {
  var dossier = sample()
  dossier.codebases["root"] = Codebase {}
  dossier.codebases["port"] = Codebase { ancestors: ["root"] }
  dossier.implementations["b"].ancestors = ["port"]
  dossier.implementations["d"].ancestors = ["root"]
  expect family_names(dossier) == "a b c b"
}

test "an implementation with two ancestors joins their families" {
  var dossier = sample()
  dossier.implementations["d"].ancestors = ["b", "c"]
  expect family_names(dossier) == "a b b b"
}

test "teams may have borrowed from each other" {
  var dossier = sample()
  dossier.implementations["a"].ancestors = ["a", "b"]
  dossier.implementations["b"].ancestors = ["a"]
  expect family_names(dossier) == "a a c d"
}
