// Decides which tests count.

import ./dossier { Dossier, Test }
import ./levels { Levels, Link }

// What becomes of a test. If several reasons to discard it apply, it gets the first.
pub type Status =
  | outdated      // The feature changed after the revision tested.
  | need_changed  // Something that the feature needs did.
  | same_family   // The sender and the receiver aren't independent.
  | superseded    // The same sender and receiver have a newer result.
  | counts        // It's current. A pass supports the feature, and a failure is reported.

// The status of each of the dossier's tests, in order.
pub fn statuses(dossier: Dossier, family_of: Map<Text, Text>) -> List<Status> {
  history = History.of(dossier)
  newest = newest_tests(dossier.tests, history)

  List.filled_by(dossier.tests.size, index => {
    test = dossier.tests[index]
    tested = history.positions[test.revision]
    if tested < history.own_change.of(test.feature) {
      Status.outdated
    } else if tested < history.needed_change.of(test.feature) {
      Status.need_changed
    } else if family_of[test.sender] == family_of[test.receiver] {
      Status.same_family
    } else if newest[subject(test)] != index {
      Status.superseded
    } else {
      Status.counts
    }
  })
}

// Revisions are compared by their positions in the dossier, and never by their names.
type History {
  positions: Map<Text, Int>,
  own_change: Levels,     // The last revision that changed each feature.
  needed_change: Levels,  // The last that changed it or, if that matters, anything that it needs.
}

fn History.of(dossier: Dossier) -> History {
  var positions = Map<Text, Int>(), own_change = Levels.new()
  for position, revision in dossier.revisions {
    _ = positions.get_or_insert(revision.name, position)
    for feature in revision.changes { own_change.raise(feature, position) }
  }

  var needed_change = copy own_change
  if dossier.criteria.needed_changes_outdate { needed_change.spread(dossier.links_to_dependents()) }
  History { positions, own_change, needed_change }
}

// What a test is about. Only one result for each subject counts.
pub data Subject { feature: Text, sender: Text, receiver: Text }

pub fn subject(test: Test) -> Subject {
  Subject { feature: test.feature, sender: test.sender, receiver: test.receiver }
}

// For each subject, the index of the test at the newest revision, and of those the last one run.
fn newest_tests(tests: [Test], history: History) -> Map<Subject, Int> {
  var newest = Map<Subject, Int>()
  for index, test in tests {
    edit best = newest.get_or_insert(subject(test), index)
    if history.positions[test.revision] >= history.positions[tests[best].revision] { best = index }
  }

  newest
}
