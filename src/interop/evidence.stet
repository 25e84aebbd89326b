// Decides which tests count.

import ./dossier { Dossier, Revision, Test }
import ./levels { Levels }
import ./needs
import ./promises

// Each of the dossier's tests is either current or discarded.
pub data Evidence {
  current: List<Test>,
  discarded: List<Discarded>,
  newest: List<Test>,  // One for each subject, current or not. These are only hints for planning.
}

// `number` is the test's place in the dossier, counting from 1.
pub data Discarded { number: Int, test: Test, reason: Reason }

// If several of these apply, a test gets the first.
pub table Reason | description: Str {
  outdated       | "the feature has changed since"
  need_changed   | "something that the feature needs has changed since"
  same_family    | "the two aren't independent"
  superseded     | "there's a newer result"
}

pub fn sift(dossier: Dossier, family_of: Map<Text, Text>) -> Evidence {
  proved require promises.is_valid(dossier)
  claim every test in result.current { promises.may_count(dossier, family_of, test) }

  history = History.of(dossier)
  newest = newest_tests(dossier.tests, history)

  var current = List<Test>(), discarded = List<Discarded>()
  for index, test in dossier.tests {
    invariant every kept in current { promises.may_count(dossier, family_of, kept) }

    match objection(test, history, family_of, is_newest: newest[subject(test)] == index) {
      some(reason) => discarded.push(Discarded { number: index + 1, test, reason })
      none => current.push(test)
    }
  }

  Evidence { current, discarded, newest: newest.map((_, index) => dossier.tests[index]) }
}

fn objection(test: Test, history: History, family_of: Map<Text, Text>, is_newest: Bool) -> Reason? {
  tested = history.positions[test.revision]
  if tested < history.own_change.of(test.feature) { return :outdated }
  if tested < history.needed_change.of(test.feature) { return :need_changed }
  if family_of[test.sender] == family_of[test.receiver] { return :same_family }
  if not is_newest { return :superseded }
  none
}

// Revisions are compared by their positions in the dossier, and never by their names.
type History {
  positions: Map<Text, Int>,
  own_change: Levels,     // The last revision that changed each feature.
  needed_change: Levels,  // The last that changed it or, if that matters, anything that it needs.
}

fn History.of(dossier: Dossier) -> History {
  own_change = last_changes(dossier.revisions)
  var needed_change = copy own_change
  if dossier.criteria.needed_changes_outdate {
    needs.spread_to_dependents(edit needed_change, dossier)
  }

  History { positions: positions(dossier.revisions), own_change, needed_change }
}

fn positions(revisions: [Revision]) -> Map<Text, Int> {
  claim every at, revision in revisions { found_by(result, revision.name, at) }

  var found = Map<Text, Int>()
  for position, revision in revisions {
    invariant every at in 0..position { found_by(found, revisions[at].name, at) }
    invariant every _, at in found { at < position }

    _ = found.get_or_insert(revision.name, position)
  }

  found
}

spec fn found_by(found: Map<Text, Int>, name: Text, at: Int) -> Bool {
  found.has(name) and found[name] <= at
}

fn last_changes(revisions: [Revision]) -> Levels {
  claim every at, revision in revisions { reaches(result, revision.changes, at) }

  var changed = Levels.new()
  for position, revision in revisions {
    invariant every at in 0..position { reaches(changed, revisions[at].changes, at) }

    changed.raise_all(revision.changes, position)
  }

  changed
}

spec fn reaches(changed: Levels, features: [Text], at: Int) -> Bool {
  every feature in features { changed.of(feature) >= at }
}

// What a test is about. Only one result for each subject counts.
data Subject { feature: Text, sender: Text, receiver: Text }

fn subject(test: Test) -> Subject {
  Subject { feature: test.feature, sender: test.sender, receiver: test.receiver }
}

// For each subject, the index of the test at the newest revision, and of those the last one run.
fn newest_tests(tests: [Test], history: History) -> Map<Subject, Int> {
  var newest = Map<Subject, Int>()
  for index, test in tests {
    edit best = newest.get_or_insert(subject(test), index)
    if history.positions[test.revision] >= history.positions[tests[best].revision] { best = index }
  }

  newest
}
