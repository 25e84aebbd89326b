# Notes

## Open questions about the spec

None.

## Rules that must always hold

Rules 1 to 11 each have a claim of the same number on `review`, in src/interop/interop.stet. The
claims for rule 12 are on `credited`, in src/layout.stet.

1. A dossier never gets a verdict if it uses a name that isn't listed, or if its numbered revisions
   are out of order.
2. Implementations that share a code ancestor count as one, however remote the ancestor is, and even
   if it has been withdrawn. No others are joined, except as that rule forces.
3. A test with a withdrawn implementation never supports a feature, and nobody is asked to run one.
4. A test never supports a feature that changed after the revision tested.
5. A draft is never called ready while a feature lacks independent senders or receivers.
6. A proposed cut never removes a mandatory feature, or anything that a remaining feature needs.
7. If the proposed tests pass, every gap is closed that the active implementations can close.
8. Nobody is booked twice in a round, or in a round that they miss.
9. A meeting never takes a test of the last rank while its pair could run one of a higher rank
   that's worth something.
10. If the booked tests pass and are added to the end of the dossier's tests, the next review says
    exactly what was forecast.
11. A booking is never evidence: an event changes neither the exit code nor the rest of the report.
12. The text's senders and receivers only name implementations that took that role in a pass that
    counts.

## Other rules

These are the ones that neither SPEC.md nor README.md gives.

### The dossier

- Names are compared exactly. `lib` and `Lib` are two, and so are names that differ only by an
  invisible mark, though those are printed alike.
- Features may need each other, and teams may have borrowed from each other. A codebase may have one
  descendant, or none.
- A null is refused in any field, even `event`. An unknown name is refused even in a withdrawn
  implementation's entry or tests.
- A name that ends with no digit has no number, so `draft2` may come before `draft`. Revisions out
  of order are only named in a refusal if the dossier has no other fault.

### Evidence and verdicts

- Only an active implementation joins others into a family. It joins all that it descends from, even
  if they're otherwise unrelated and it has run no tests. A codebase that no active implementation
  descends from is a family by itself.
- Of one pair's results for a feature in one direction, the one at the newest revision stands, even
  if the feature didn't change and another was run later. At the same revision, the one listed last
  stands. So a failure can supersede a pass, and a pass a failure, which is then no longer current.
- A test supports only its own feature, and not the features that it needs.
- A pass still counts after its implementation says `cannot_send` or `cannot_receive`.
- A feature's unready needs are listed in the order first written. In a cycle, it can wait for one
  that's only waiting for it.
- To make a cut, the chair also removes its features from `tests`, `changes`, `cannot_send` and
  `cannot_receive`, or the dossier is refused.

### Pairings

- Tests are proposed even for a feature that's in the cut or out of reach, so that the group can
  choose.
- Only a feature's own gap is listed among those that can't be closed. One that's out of reach for
  what it needs isn't listed there.
- A pair that failed is proposed again only if that saves a test or narrows a gap. After that, a
  feature's tests have the best prospects in total.
- In a total of prospects, `passed_before` is 0 and each worse one is 1 more, up to 4 for
  `failed_before`. That also holds when two meetings have different numbers of tests.
- Outdated results, and those within a family or of an implementation with itself, still count
  toward a test's prospect. A superseded result doesn't.
- The pairings that help the most essential features are listed first. The number of pairings isn't
  minimized, only the number of tests.
- Tied pairings aren't shared out, so they can all go to the two teams that are listed first.

### Events

- A forecast's shortfalls are what each feature would lack of its own quorum after the event. The
  next review shows those in its features, and not in its plan, which supposes still more tests.
- An event with no rounds still has a timetable, which says so, and a forecast.
