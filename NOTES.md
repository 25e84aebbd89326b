# Notes

## Open questions about the spec

- **Does a change to a feature outdate the tests of the features that need it?** The spec only
  rules out tests of the changed feature. The safer answer, yes, is the default, and a group can
  set `needed_changes_outdate` to false.
- **What are the group's criteria?** The spec doesn't say. Here they are a number of independent
  senders and of independent receivers, for mandatory and for optional features. All are 2 unless
  the chair says otherwise.
- **Should a failure between one pair block a feature that enough others pass?** Here it doesn't.
  It supports nothing, and the report shows it so that the chair can judge.
- **Which criteria apply to an optional feature that a mandatory one needs?** Everyone has to
  implement it, so here it's held to the criteria for mandatory features.

## Rules that must always hold

1. Implementations that share a code ancestor count as one, however remote the ancestor is.
2. A test never supports a feature that changed after the revision tested.
3. A proposed cut never removes a mandatory feature, or anything that a remaining feature needs.
4. A draft is never called ready while a feature lacks independent senders or receivers.
5. If the proposed tests pass, every gap that the listed implementations can close is closed.
6. A misspelled name is refused. It never makes the evidence look better than it is.
