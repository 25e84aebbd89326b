# Notes

## Open questions about the spec

- **Does a change to a feature outdate the tests of the features that need it?** The spec only
  rules out tests of the changed feature. The safer answer, yes, is the default, and a group can
  set `needed_changes_outdate` to false.
- **What are the group's criteria?** The spec doesn't say. Here they are a number of independent
  senders and of independent receivers, for mandatory and for optional features. All are 2 unless
  the chair says otherwise.
- **Should a failure between one pair block a feature that enough others pass?** Here it doesn't.
  It supports nothing, and the report shows it so that the chair can judge. So a feature is ready
  if two of ten teams pass with each other, even if every other pair fails.
- **Which criteria apply to an optional feature that a mandatory one needs?** Everyone has to
  implement it, so here it's held to the criteria for mandatory features, even if the group set
  those lower than the optional ones. It could be held to both.
- **Should a hybrid join the teams that it borrowed from?** Here an implementation that descends
  from two unrelated ones makes all three count as one, even if it has run no tests. The two could
  instead stay apart wherever the hybrid's results aren't used.
- **Should a pass count once its implementation says `cannot_send` or `cannot_receive`?** Here it
  does, so a draft can be ready on a role that a team has dropped. It could be discarded instead.
- **Should suspicious ancestry be refused?** Names are compared exactly, so if `lib` and `Lib` are
  both listed, their forks count as two. A codebase with one descendant or none is accepted too,
  though it may mean that an ancestor was left out.
- **Will a dossier ever list thousands of implementations?** Here it's assumed not to, and the
  planner looks at every pair. README.md has what that costs.

## Rules that must always hold

1. Implementations that share a code ancestor count as one, however remote the ancestor is. No
   others are joined, except as that rule forces.
2. A test never supports a feature that changed after the revision tested.
3. A proposed cut never removes a mandatory feature, or anything that a remaining feature needs.
4. A draft is never called ready while a feature lacks independent senders or receivers.
5. If the proposed tests pass, every gap that the listed implementations can close is closed.
6. A name that isn't listed is refused, so that a misspelling can't pass for something new.

## Other rules

- Families chain: if implementation A shares code with B, and B with C, all three count as one.
- A codebase that no implementation descends from joins nobody, and is a family by itself.
- Features may need each other, and teams may have borrowed from each other. Cycles are accepted.
- Of one pair's results for a feature in one direction, the one at the newest revision stands. At
  the same revision, the one listed last does. So a failure can withdraw a pass, and a pass a failure.
- A test supports only its own feature, and not the features that it needs.
- An unready feature waits for each unready entry in its `needs`, as written. In a cycle, that can
  be itself, or a feature that's only waiting for it.
- A draft with no features or no revisions is refused, and a cut of every feature doesn't leave a
  ready draft. Each number in the criteria is at least 1.
- A cut is proposed even if the draft would stay unready, and the report says so. Tests are proposed
  for the features in it too, so that the group can choose.
- Fewer tests come before likelier ones. A pair that failed is proposed again only if that saves a
  test or narrows a gap, and is marked as having failed. After that, a feature's tests have the best
  prospects in total, where each prospect is one step worse than the one before.
- Outdated results, and those within a family, still count toward a proposed test's prospect. A pass
  that a failure withdrew doesn't.
- To make a cut, the chair also removes its features from `tests`, `changes`, `cannot_send` and
  `cannot_receive`, or the dossier is refused.
- The pairings that help the most mandatory features, and features that those need, are listed
  first. The number of pairings isn't minimized, only the number of tests.
