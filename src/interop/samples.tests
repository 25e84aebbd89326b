// Short ways to write a dossier in a test, and to see why one is refused.

import ./dossier { Dossier, Event, Feature, Implementation, Revision, Round, Test }

// Three revisions, one mandatory feature, four unrelated implementations and no tests.
pub fn sample() -> Dossier {
  Dossier {
    draft: "sample",
    revisions: ["00", "01", "02"].map(name => Revision { name }),
    features: Map.of_pairs([("hello", Feature {})]),
    implementations: Map.of(["a", "b", "c", "d"], name => (Text(name), Implementation {})),
  }
}

pub fn pass(sender: Str, receiver: Str, feature: Str = "hello", revision: Str = "02") -> Test {
  Test { feature, sender, receiver, revision, outcome: :passed }
}

pub fn failure(sender: Str, receiver: Str, feature: Str = "hello", revision: Str = "02") -> Test {
  Test { feature, sender, receiver, revision, outcome: :failed }
}

// Tests that meet the default criteria for a feature.
pub fn both_ways(feature: Str) -> List<Test> { [pass("a", "b", feature), pass("b", "a", feature)] }

// Mandatory features and unrelated implementations.
pub fn with_names(features: [Text], teams: [Text]) -> Dossier {
  Dossier {
    ..sample(),
    features: Map.of(features, name => (name, Feature {})),
    implementations: Map.of(teams, name => (name, Implementation {})),
  }
}

// Mandatory features and unrelated implementations, all of which come to each round of an event.
pub fn with_event(features: [Text], teams: [Text], limit: Int, rounds: Int = 1) -> Dossier {
  Dossier {
    ..with_names(features, teams),
    event: Event {
      tests_per_meeting: limit,
      rounds: List.filled_by(rounds, n => Round { name: "r{n}", present: teams }),
    },
  }
}

// One mandatory feature, f, and unrelated implementations, of which w is withdrawn.
pub fn with_withdrawn(teams: [Text]) -> Dossier {
  Dossier {
    ..sample(),
    features: Map.of_pairs([("f", Feature {})]),
    implementations: Map.of(teams, name => (name, Implementation { is_withdrawn: name == "w" })),
  }
}

// The message that a dossier is refused with, or "accepted".
pub fn refusal_of(dossier: Dossier) -> Text {
  dossier.validate() catch e { return e.text() }
  "accepted"
}
