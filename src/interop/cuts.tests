import ./dossier { Dossier, Feature }
import ./interop { review }
import ./samples { both_ways, sample }

// hello is mandatory and proven. early needs resume, and both are optional and untested.
fn with_optional_chain() -> Dossier {
  var draft = Dossier { ..sample(), tests: both_ways("hello") }
  draft.features["resume"] = Feature { is_optional: true, needs: ["hello"] }
  draft.features["early"] = Feature { is_optional: true, needs: ["resume"] }
  draft
}

test "a proven feature is cut with what it needs, and not the other way round" {
  var draft = with_optional_chain()
  draft.tests = both_ways("hello") + both_ways("early")
  expect review(draft).cut == Cut { features: ["resume", "early"], leaves_ready: true }

  draft.tests = both_ways("hello") + both_ways("resume")
  expect review(draft).cut == Cut { features: ["early"], leaves_ready: true }

  draft.tests += both_ways("early")
  expect review(draft).cut == Cut { features: [], leaves_ready: true }
}

test "nothing that a mandatory feature needs is cut, however indirectly it needs it" {
  var draft = with_optional_chain()
  draft.features["auth"] = Feature { needs: ["early"] }
  expect review(draft).cut == Cut { features: [], leaves_ready: false }
}

test "a cut doesn't rescue a draft whose mandatory feature is unready" {
  expect review(Dossier { ..with_optional_chain(), tests: [] }).cut
    == Cut { features: ["resume", "early"], leaves_ready: false }
}

test "a draft with everything cut isn't ready" {
  var draft = sample()
  draft.features["hello"].is_optional = true
  expect review(draft).cut == Cut { features: ["hello"], leaves_ready: false }
}
