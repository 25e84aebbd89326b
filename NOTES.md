# Notes

## Open questions about the spec

None.

## Rules that must always hold

1. Implementations that share a code ancestor count as one, however remote the ancestor is, and even
   if it has been withdrawn. No others are joined, except as that rule forces.
2. A test never supports a feature that changed after the revision tested.
3. A proposed cut never removes a mandatory feature, or anything that a remaining feature needs.
4. A draft is never called ready while a feature lacks independent senders or receivers.
5. If the proposed tests pass, every gap is closed that can be by the implementations that haven't
   been withdrawn.
6. A name that isn't listed is refused, so that a misspelling can't pass for something new.
7. Nobody is booked twice in a round, or in a round that they miss.
8. If the booked tests pass and are added to the dossier, the next review says exactly what was
   forecast.
9. A booking is never evidence: an event changes neither the exit code nor the rest of the report.
10. A test with a withdrawn implementation never supports a feature.
11. Nobody is ever asked to test with a withdrawn implementation.
12. A dossier whose numbered revisions are out of order never gets a verdict.
13. A meeting never takes a test of the last rank while its pair could run one of a higher rank
    that's worth something.
14. The text's senders and receivers only name implementations that took that role in a pass that
    counts.

## Rules that the owner has settled

- A change to a feature outdates the tests of the features that need it, unless the group sets
  `needed_changes_outdate` to false.
- The criteria are a number of independent senders and of independent receivers, for mandatory and
  for optional features. All are 2 unless the chair says otherwise.
- A failure supports nothing and blocks nothing, and the report shows it so that the chair can
  judge. So a feature is ready if two of ten teams pass with each other, even if every other pair
  fails.
- An optional feature that a mandatory one needs is held to the criteria for mandatory features
  alone, even if the group set those lower than the optional ones.
- An implementation that descends from two unrelated ones makes all three count as one, even if it
  has run no tests, unless it has been withdrawn.
- A pass still counts after its implementation says `cannot_send` or `cannot_receive`.
- Suspicious ancestry is accepted. Names are compared exactly, so if `lib` and `Lib` are both
  listed, their forks count as two. A codebase may have one descendant, or none.
- A dossier doesn't list thousands of implementations, so planning may look at every pair.
- In the pairings, fewer tests come before likelier ones. A pair that failed is proposed again only
  if that saves a test or narrows a gap, and is marked as having failed. After that, a feature's
  tests have the best prospects in total, where each prospect is one step worse than the one before.
- Outdated results, and those within a family or of an implementation with itself, still count
  toward a test's prospect. A pass that a failure superseded doesn't, and nor does a test with a
  withdrawn implementation.
- The review is as though a withdrawn implementation had never been listed. The report only names it
  in its tests, which keep their numbers and are discarded as `withdrawn` before any other reason.
  But its forks still count as one: ancestry is traced through it, as through a codebase, though the
  report doesn't name it as an ancestor.
- Only a feature's own gap is listed among those that can't be closed. One that's out of reach for
  what it needs isn't listed there, and still gets proposed tests.
- Names that differ only by an invisible mark count as two, though they're printed alike.
- A refusal for an unknown name counts tests from 1, as in "test 2". One for faulty JSON gives a
  path, which counts from 0, as in "tests[1]".
- Tied pairings aren't shared out, so they can all go to the two teams that are listed first.

## Other rules

- Families chain: if implementation A shares code with B, and B with C, all three count as one.
- A codebase that no implementation descends from, or only withdrawn ones, joins nobody, and is a
  family by itself.
- A withdrawn implementation that borrowed from two others only joins them if one that hasn't been
  withdrawn descends from it.
- A withdrawn implementation's entry and its tests are still checked, so an unknown name in them is
  refused.
- Features may need each other, and teams may have borrowed from each other. Cycles are accepted.
- Of one pair's results for a feature in one direction, the one at the newest revision stands. At
  the same revision, the one listed last does. So a failure can supersede a pass, and a pass a
  failure.
- A test supports only its own feature, and not the features that it needs.
- An unready feature waits for each unready feature in its `needs`, once each, in the order first
  written, and never for itself. In a longer cycle, it can wait for one that's only waiting for it.
- A draft with no features or no revisions is refused, and a cut of every feature doesn't leave a
  ready draft. Each number in the criteria is at least 1.
- A name that ends with no digit has no number, so `draft2` may come before `draft`. Revisions out
  of order are only named in a refusal if the dossier has no other fault.
- A cut is proposed even if the draft would stay unready, and the report says so. Tests are proposed
  for the features in it too, so that the group can choose.
- To make a cut, the chair also removes its features from `tests`, `changes`, `cannot_send` and
  `cannot_receive`, or the dossier is refused.
- The pairings that help the most mandatory features, and features that those need, are listed
  first. The number of pairings isn't minimized, only the number of tests.
- A meeting's sum of steps counts from the best prospect: `passed_before` is 0, and `failed_before`
  is 4. That matters when two meetings of equal worth have different numbers of tests.
- A forecast's shortfalls are what each feature would lack of its own quorum after the event. The
  next review shows those in its features, and not in its plan, which supposes still more tests.
- A forecast supposes that the results go at the end of `tests`, as the last to be run.
- `"event": null` is refused, as a null is in any other field. An event with no rounds still has a
  timetable, which says so, and a forecast.
