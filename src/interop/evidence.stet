// Decides which tests count.

part proofs/evidence

import ./dossier { Dossier, Revision, Test }
import ./levels { Levels }
import ./needs
import ./promises { changed_after, counts_at, is_newer, need_changed_after, place_of }

// Each of the dossier's tests is either current or discarded.
pub data Evidence {
  current: List<Test>,
  discarded: List<Discarded>,
  // Each active pair's newest result for each feature and direction, even if it was discarded. The
  // prospects of further tests go by these.
  newest_results: List<Test>,
}

// `number` is the test's place in the dossier, counting from 1.
pub data Discarded { number: Int, test: Test, reason: Reason }

// If several of these apply, a test gets the first.
pub table Reason | description: Str {
  withdrawn      | "one of the two has been withdrawn"
  outdated       | "the feature has changed since"
  need_changed   | "something that the feature needs has changed since"
  same_family    | "the two aren't independent"
  superseded     | "there's a newer result"
}

pub fn sift(dossier: Dossier, family_of: Map<Text, Text>) -> Evidence {
  proved require promises.is_valid(dossier)
  claim every test in result.current { promises.may_count(dossier, family_of, test) }
  claim every index, test in dossier.tests {
    if counts_at(dossier, family_of, index) { result.current.has(test) }
  }

  claim every index, test in dossier.tests {
    promises.are_active(dossier, test.sender, test.receiver)
      or promises.is_listed_as_withdrawn(dossier, result.discarded, index)
  }

  history = History.of(dossier)
  newest_indexes = find_newest(dossier, history)

  var current = List<Test>(), discarded = List<Discarded>()
  for index, test in dossier.tests {
    invariant every done in 0..index {
      if counts_at(dossier, family_of, done) { current.has(dossier.tests[done]) }
    }

    is_newest = newest_indexes[subject(test)] == index
    prove is_newest == not promises.is_superseded(dossier, index)
    verdict = objection(dossier, test, history, family_of, is_newest)
    prove (verdict is none) == counts_at(dossier, family_of, index)
    match verdict {
      some(reason) => discarded.push(Discarded { number: index + 1, test, reason })
      none => current.push(test)
    }
  }

  var newest_results = newest_indexes.map((_, index) => dossier.tests[index])
  newest_results.retain(test => not has_withdrawn_party(dossier, test))
  Evidence { current, discarded, newest_results }
}

fn has_withdrawn_party(dossier: Dossier, test: Test) -> Bool {
  dossier.implementations[test.sender].is_withdrawn
    or dossier.implementations[test.receiver].is_withdrawn
}

fn objection(
  dossier: Dossier,
  test: Test,
  history: History,
  family_of: Map<Text, Text>,
  is_newest: Bool,
) -> Reason? {
  if has_withdrawn_party(dossier, test) { return :withdrawn }

  tested = history.positions[test.revision]
  if tested < history.own_change.of(test.feature) { return :outdated }
  if tested < history.needed_change.of(test.feature) { return :need_changed }
  if family_of[test.sender] == family_of[test.receiver] { return :same_family }
  if not is_newest { return :superseded }
  none
}

// Revisions are compared by their positions in the dossier, which their numbers can't contradict.
type History {
  positions: Map<Text, Int>,
  own_change: Levels,     // The last revision that changed each feature.
  needed_change: Levels,  // The last that changed it or, if that matters, anything that it needs.
}

fn History.of(dossier: Dossier) -> History {
  claim result.places_revisions(dossier)
  claim every place in 0..dossier.revisions.size {
    every feature: Text {
      (place < result.own_change.of(feature)) == changed_after(dossier.revisions, place, feature)
    }
  }

  claim every place in 0..dossier.revisions.size {
    every feature: Text {
      (place < result.needed_change.of(feature))
        == (changed_after(dossier.revisions, place, feature)
          or need_changed_after(dossier, place, feature))
    }
  }

  own_change = last_changes(dossier.revisions)
  var needed_change = copy own_change
  if dossier.criteria.needed_changes_outdate {
    needs.spread_to_dependents(edit needed_change, dossier)
    prove every feature: Text {
      every need: Text {
        if promises.depends_on(dossier, feature, need) {
          own_change.of(need) <= needed_change.of(feature)
        }
      }
    } by {
      needs.dependents_are_higher(dossier, needed_change, feature, need)
    }
  }

  History { positions: positions(dossier.revisions), own_change, needed_change }
}

fn positions(revisions: [Revision]) -> Map<Text, Int> {
  claim every name: Text {
    result.get(name) == revisions.find_where(listed => listed.name == name)
  }

  var found = Map<Text, Int>()
  for position, revision in revisions { _ = found.get_or_insert(revision.name, position) }

  found
}

fn last_changes(revisions: [Revision]) -> Levels {
  claim are_last_changes(result, revisions)

  var changed = Levels.new()
  for position, revision in revisions { changed.raise_all(revision.changes, position) }

  changed
}

// What a test is about. Only one result for each subject counts.
data Subject { feature: Text, sender: Text, receiver: Text }

fn subject(test: Test) -> Subject {
  Subject { feature: test.feature, sender: test.sender, receiver: test.receiver }
}

// For each subject, the index of the test at the newest revision, and of those the last one run.
fn find_newest(dossier: Dossier, history: History) -> Map<Subject, Int> {
  proved require history.places_revisions(dossier)
  claim are_newest(dossier, result, dossier.tests.size)

  tests = dossier.tests
  var newest_indexes = Map<Subject, Int>()
  for index, test in tests {
    invariant are_newest(dossier, newest_indexes, index)

    edit best = newest_indexes.get_or_insert(subject(test), index)
    if history.positions[test.revision] >= history.positions[tests[best].revision] { best = index }
  }

  newest_indexes
}
