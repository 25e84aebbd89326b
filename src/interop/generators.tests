// Draws the random dossiers that comparisons.tests runs on. A test seeds one Rng and passes it to
// each generator in turn, so that no two of them repeat the same draws.

import random { Rng }
import ./interop {
  Codebase, Criteria, Dossier, Event, Feature, Implementation, Quorum, Revision, Round, Test,
}

fn pick(edit rng: Rng, names: [Text]) -> Text { names[rng.below(names.size)] }

fn some_of(edit rng: Rng, names: [Text], one_in: Int) -> List<Text> {
  names.filter(_ => rng.below(one_in) == 0)
}

fn random_quorum(edit rng: Rng) -> Quorum {
  Quorum { senders: 1 + rng.below(3), receivers: 1 + rng.below(3) }
}

// Names are few, so that cycles, repeated tests and shared ancestors are all common.
pub fn random_dossier(edit rng: Rng) -> Dossier {
  features = List.filled_by(1 + rng.below(5), n => "f{n}")
  teams = List.filled_by(1 + rng.below(5), n => "i{n}")
  bases = List.filled_by(rng.below(3), n => "c{n}")

  // These sort newest first, as text or by number, but are taken at their word.
  revisions = List.filled_by(1 + rng.below(3), n => "{9 - n}.{9 - n}")

  Dossier {
    draft: "random",
    revisions: revisions.map(name => Revision { name, changes: some_of(edit rng, features, 5) }),
    features: Map.of(
      features,
      name => (
        name,
        Feature { is_optional: rng.below(3) > 0, needs: some_of(edit rng, features, 5) },
      ),
    ),
    implementations: Map.of(
      teams,
      name => (
        name,
        Implementation {
          ancestors: some_of(edit rng, teams + bases, 14),
          cannot_send: some_of(edit rng, features, 5),
          cannot_receive: some_of(edit rng, features, 5),
        },
      ),
    ),
    codebases: Map.of(
      bases,
      name => (name, Codebase { ancestors: some_of(edit rng, teams + bases, 8) }),
    ),
    tests: List.filled_by(rng.below(70), _ => Test {
      feature: pick(edit rng, features),
      sender: pick(edit rng, teams),
      receiver: pick(edit rng, teams),
      revision: pick(edit rng, revisions),
      outcome: if rng.below(5) == 0 { :failed } else { :passed },
    }),
    criteria: Criteria {
      mandatory: random_quorum(edit rng),
      optional: random_quorum(edit rng),
      needed_changes_outdate: rng.below(2) == 0,
    },
  }
}

// A random dossier whose needs may be repeated, and come in any order.
pub fn with_jumbled_needs(edit rng: Rng) -> Dossier {
  var draft = random_dossier(edit rng)
  features = draft.features.keys()
  for name in features {
    draft.features[name].needs = List.filled_by(rng.below(6), _ => pick(edit rng, features))
  }

  draft
}

// The dossiers above seldom leave much to choose between. These have one feature, no forks, and
// results that are mostly outdated or failures.
pub fn with_many_choices(edit rng: Rng) -> Dossier {
  teams = List.filled_by(3 + rng.below(3), n => "i{n}")

  Dossier {
    draft: "choices",
    revisions: [Revision { name: "old" }, Revision { name: "new", changes: ["f"] }],
    features: Map.of_pairs([("f", Feature {})]),
    implementations: Map.of(
      teams,
      name => (
        name,
        Implementation {
          cannot_send: some_of(edit rng, ["f"], 8),
          cannot_receive: some_of(edit rng, ["f"], 8),
        },
      ),
    ),
    tests: List.filled_by(rng.below(20), _ => Test {
      feature: "f",
      sender: pick(edit rng, teams),
      receiver: pick(edit rng, teams),
      revision: if rng.below(5) == 0 { "new" } else { "old" },
      outcome: if rng.below(2) == 0 { :failed } else { :passed },
    }),
    criteria: Criteria {
      mandatory: Quorum { senders: 1 + rng.below(4), receivers: 1 + rng.below(4) },
    },
  }
}

// A random dossier with more teams and fewer results, so that a round has several meetings.
pub fn with_random_event(edit rng: Rng) -> Dossier {
  var draft = random_dossier(edit rng)
  features = draft.features.keys()
  for n in 0..rng.below(4) {
    draft.implementations["guest{9 - n}"] = Implementation {
      cannot_send: some_of(edit rng, features, 5),
      cannot_receive: some_of(edit rng, features, 5),
    }
  }

  draft.tests.truncate(rng.below(40))
  for edit test in draft.tests {
    if rng.below(3) == 0 { test.outcome = :failed }
  }

  teams = draft.implementations.keys()
  draft.event = Event {
    tests_per_meeting: 1 + rng.below(5),
    rounds: List.filled_by(rng.below(4), n => Round {
      name: "r{n}",
      present: List.filled_by(rng.below(14), _ => pick(edit rng, teams)),
    }),
  }

  draft
}

// The events above seldom make a pair choose between optional features. In these, most features are
// optional, and many are out of reach because so many teams lack a role.
pub fn with_lost_causes(edit rng: Rng) -> Dossier {
  var draft = with_random_event(edit rng)
  features = draft.features.keys()
  for name in features { draft.features[name].is_optional = rng.below(8) > 0 }
  for name in draft.implementations.keys() {
    draft.implementations[name].cannot_send += some_of(edit rng, features, 3)
  }

  draft
}

// Withdraws about a third of the teams, and gives those more ancestors and more forks.
pub fn with_withdrawals(take draft: Dossier, edit rng: Rng) -> Dossier {
  var result = draft
  teams = result.implementations.keys()
  for name in some_of(edit rng, teams, 3) {
    result.implementations[name].is_withdrawn = true
    result.implementations[name].ancestors += some_of(edit rng, teams + result.codebases.keys(), 4)
    for fork in some_of(edit rng, teams, 4) { result.implementations[fork].ancestors.push(name) }
  }

  result
}
