import ./dossier { Codebase }
import ./samples { sample }

// The families of a, b, c and d.
fn family_names(dossier: Dossier) -> Text {
  family_of = families(dossier)
  dossier.implementations.map((name, _) => family_of[name]).join(" ")
}

expect family_names(sample()) == "a b c d"

test "a fork is in its parent's family, whichever is listed first" {
  var dossier = sample()
  dossier.implementations["a"].ancestors = ["c"]
  dossier.implementations["d"].ancestors = ["b"]
  expect family_names(dossier) == "a b a b"
}

test "a remote ancestor that isn't tested itself still joins its descendants" {
  var dossier = sample()
  dossier.codebases["root"] = Codebase {}
  dossier.codebases["port"] = Codebase { ancestors: ["root"] }
  dossier.implementations["b"].ancestors = ["port"]
  dossier.implementations["d"].ancestors = ["root"]
  expect family_names(dossier) == "a b c b"
}

test "an implementation with two ancestors joins their families" {
  var dossier = sample()
  dossier.implementations["d"].ancestors = ["b", "c"]
  expect family_names(dossier) == "a b b b"
}

test "teams may have borrowed from each other" {
  var dossier = sample()
  dossier.implementations["a"].ancestors = ["a", "b"]
  dossier.implementations["b"].ancestors = ["a"]
  expect family_names(dossier) == "a a c d"
}

// Each name that has a family, and that family, once a is withdrawn.
fn without_a(dossier: Dossier) -> Text {
  var smaller = copy dossier
  smaller.implementations["a"].is_withdrawn = true
  families(smaller).map((name, family) => "{name}:{family}").join(" ")
}

test "the forks of a withdrawn implementation still count as one, under the first fork's name" {
  var dossier = sample()
  for name in ["b", "d"] { dossier.implementations[name].ancestors = ["a"] }
  expect without_a(dossier) == "b:b c:c d:b"
}

test "ancestry is traced through a withdrawn implementation" {
  var dossier = sample()
  dossier.codebases["lib"] = Codebase {}
  for name in ["a", "c"] { dossier.implementations[name].ancestors = ["lib"] }
  dossier.implementations["d"].ancestors = ["a"]
  expect without_a(dossier) == "b:b c:c d:c lib:c"
}

test "a withdrawn implementation only joins its ancestors if an active one descends from it" {
  var dossier = sample()
  dossier.codebases["lib"] = Codebase {}
  dossier.implementations["a"].ancestors = ["b", "c", "lib"]
  expect without_a(dossier) == "b:b c:c d:d lib:lib"

  dossier.implementations["d"].ancestors = ["a"]
  expect without_a(dossier) == "b:b c:b d:b lib:b"
}
