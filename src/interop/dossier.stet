// What the chair supplies, and the check that it can be reviewed.

part proofs/dossier

import json { Json }
import ./numbering
import ./promises

pub data Dossier {
  draft: Text,
  revisions: List<Revision>,  // Oldest first. The last is the one under review.
  features: Map<Text, Feature>,
  implementations: Map<Text, Implementation>,
  codebases: Map<Text, Codebase> = Map(),
  tests: List<Test> = [],  // In the order that they were run.
  criteria: Criteria = Criteria {},
  event: Event? = none,
}

// `changes` lists the features that this revision altered or introduced.
pub data Revision { name: Text, changes: List<Text> = [] }

pub data Feature { is_optional: Bool = false, needs: List<Text> = [] }

pub data Implementation {
  ancestors: List<Text> = [],  // Other implementations, or codebases.
  // Features that it shouldn't be asked to test in a role. Tests that it has run still count.
  cannot_send: List<Text> = [],
  cannot_receive: List<Text> = [],
  // Its team has given up, so it's left out of the review. Its forks still count as one.
  is_withdrawn: Bool = false,
}

// Code that implementations descend from, but that isn't tested itself.
pub data Codebase { ancestors: List<Text> = [] }

// One try of one feature in one direction.
pub data Test { feature: Text, sender: Text, receiver: Text, revision: Text, outcome: Outcome }

pub type Outcome = passed | failed

pub data Criteria {
  mandatory: Quorum = Quorum {},
  optional: Quorum = Quorum {},
  // Whether a change to a feature also outdates the tests of the features that need it.
  needed_changes_outdate: Bool = true,
}

// How many independent implementations have to be shown working in each role.
pub data Quorum { senders: Count = 2, receivers: Count = 2 }

pub type Count = Int where it >= 1

// An interop event to draw up a timetable for.
pub data Event { tests_per_meeting: Count, rounds: List<Round> }

// `present` lists implementations, in any order and perhaps with repeats.
pub data Round { name: Text, present: List<Text> }

pub Dossier is Json { null_is_none = false }
pub Feature is Json { is_optional as "optional" }
pub Implementation is Json { is_withdrawn as "withdrawn" }

// Why a dossier can't be reviewed.
pub type Problem =
  | malformed(Text)
  | no_revisions
  | no_features
  | repeated_revision(Text)
  | revisions_out_of_order(listed_first: Text, listed_later: Text)
  | repeated_round(Text)
  | implementation_and_codebase(Text)
  | unknown(kind: Kind, name: Text, place: Text)

pub type Kind = feature | revision | implementation | ancestor

pub Problem is Shown {
  fn text(self) -> Text {
    match self {
      :malformed(reason) => reason
      :no_revisions => "the draft has no revisions"
      :no_features => "the draft has no features"
      :repeated_revision(name) => "revision {json.quote(name)} is listed twice"
      :revisions_out_of_order(first, later) =>
        "revision {json.quote(first)} is listed before {json.quote(later)},"
          + " but the oldest has to be first"
      :repeated_round(name) => "round {json.quote(name)} is listed twice"
      :implementation_and_codebase(name) =>
        "{json.quote(name)} is both an implementation and a codebase"
      :unknown(kind, name, place) => "{place} names an unknown {kind.name}, {json.quote(name)}"
    }
  }
}

// Unknown fields are refused, since a misspelled "ancestors" would make a fork look independent.
pub fn Dossier.from_json(source: [u8]) -> Dossier fails Problem {
  json.decode_strict<Dossier>(source) catch e {
    // The error's own text hides the chair's names, which are what locate the mistake.
    fail :malformed(if e.path.is_empty() { "{e.reason}" } else { "{e.path}: {e.reason}" })
  }
}

pub fn Dossier.reviewed_revision(self) -> Text { @revisions[@revisions.size - 1].name }

// The implementations that haven't been withdrawn, in the order listed.
pub fn Dossier.active_names(self) -> List<Text> {
  claim every name: Text { result.has(name) == promises.is_active(self, name) }

  @implementations.keys().filter(name => not @implementations[name].is_withdrawn)
}

// Fails with the first problem that it finds.
pub fn Dossier.validate(self) fails Problem {
  claim succeeds == promises.is_valid(self)

  if @revisions.is_empty() { fail :no_revisions }
  if @features.is_empty() { fail :no_features }

  revisions = @check_revisions()
  for name, feature in @features { @check_features(feature.needs, "feature {json.quote(name)}") }
  @check_implementations()
  @check_codebases()
  @check_tests(revisions)
  if @event is some(event) { @check_rounds(event.rounds) }
  numbering.check_order(@revisions)
}

// Returns their names.
fn Dossier.check_revisions(self) -> Set<Text> fails Problem {
  claim succeeds == promises.revisions_are_valid(self, @revisions)
  claim if succeeds { are_names_of(result, @revisions) }

  var names = Set<Text>()
  for at, revision in @revisions {
    invariant are_names_of(names, @revisions[..at])

    if not names.add(revision.name) { fail :repeated_revision(revision.name) }
    @check_features(revision.changes, "revision {json.quote(revision.name)}")
  }

  names
}

fn Dossier.check_implementations(self) fails Problem {
  claim succeeds == promises.implementations_are_valid(self)

  for name, implementation in @implementations {
    place = "implementation {json.quote(name)}"
    @check_ancestors(implementation.ancestors, place)
    @check_features(implementation.cannot_send, place)
    @check_features(implementation.cannot_receive, place)
  }
}

fn Dossier.check_codebases(self) fails Problem {
  claim succeeds == promises.codebases_are_valid(self)

  for name, codebase in @codebases {
    if @implementations.has(name) { fail :implementation_and_codebase(name) }
    @check_ancestors(codebase.ancestors, "codebase {json.quote(name)}")
  }
}

fn Dossier.check_tests(self, revisions: Set<Text>) fails Problem {
  proved require are_names_of(revisions, @revisions)
  claim succeeds == every test in @tests { promises.names_are_listed(self, test) }

  for index, test in @tests {
    place = "test {index + 1}"
    if not @features.has(test.feature) { fail :unknown(:feature, test.feature, place) }
    if not revisions.has(test.revision) { fail :unknown(:revision, test.revision, place) }
    for name in [test.sender, test.receiver] {
      if not @implementations.has(name) { fail :unknown(:implementation, name, place) }
    }
  }
}

fn Dossier.check_rounds(self, rounds: [Round]) fails Problem {
  claim succeeds == promises.rounds_are_valid(self, rounds)

  var names = Set<Text>()
  for round in rounds {
    if not names.add(round.name) { fail :repeated_round(round.name) }
    for name in round.present {
      if not @implementations.has(name) {
        fail :unknown(:implementation, name, "round {json.quote(round.name)}")
      }
    }
  }
}

fn Dossier.check_features(self, names: [Text], place: Str) fails Problem {
  claim succeeds == promises.are_features(self, names)

  for name in names {
    if not @features.has(name) { fail :unknown(:feature, name, place) }
  }
}

fn Dossier.check_ancestors(self, names: [Text], place: Str) fails Problem {
  claim succeeds == promises.are_ancestors(self, names)

  for name in names {
    if not @implementations.has(name) and not @codebases.has(name) {
      fail :unknown(:ancestor, name, place)
    }
  }
}
