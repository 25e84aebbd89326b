# Interoperability Evidence Review

Decides whether a protocol draft has enough independent, interoperating implementations to advance,
feature by feature. It says which optional features could be cut, and which pairings to test next,
and draws up the timetable for an interop event. It's a Stet library, src/interop, and a small
command.

    stet build
    tmp/main examples/relay.json           # prints examples/relay.txt
    tmp/main --json - < examples/relay.json

The command exits with 0 if the draft is ready, 1 if it isn't, and 2 if it can't be reviewed.

## The dossier

The chair writes one JSON file. [examples/relay.json](examples/relay.json) is one to start from, and
[examples/relay.txt](examples/relay.txt) is its report.

| Field | What it holds |
|-|-|
| `draft` | The draft's name. |
| `revisions` | A list, oldest first. Each has a `name`, and `changes`: the features that it altered or introduced. The last is reviewed. |
| `features` | By name. Each may have `"optional": true`, and `needs`: the features that it depends on. |
| `implementations` | By name. Each may have `ancestors`: the implementations or codebases that its code came from. `cannot_send` and `cannot_receive` list features that it shouldn't be asked to test in that role. `"withdrawn": true` [leaves it out](#a-withdrawn-implementation). |
| `codebases` | By name. Shared code that isn't tested itself. Each may have `ancestors`. |
| `tests` | A list, in the order run. Each has a `feature`, `sender`, `receiver`, `revision`, and an `outcome` of `passed` or `failed`. |
| `criteria` | The defaults are below. |
| `event` | An interop event to [draw up a timetable for](#an-interop-event). |

    "criteria": {
      "mandatory": {"senders": 2, "receivers": 2},
      "optional": {"senders": 2, "receivers": 2},
      "needed_changes_outdate": true
    }

The last four fields may be left out. An unknown field or name is refused.

Where two revisions' names differ only in the number that they end with, the smaller has to be
listed first, so `draft-10` before `draft-9` is refused. The number is all the trailing digits, 0 to
9, and equal numbers may come in either order. **Other names are taken at their word:** nothing
notices `beta` before `alpha`, `ietf-00` before `smith-03`, or `2.0` before `1.0`.

## How it decides

- Implementations that share an ancestor are one *family*, named after its first listed member.
  In the text's senders and receivers, a family is shown by the implementation that took that role
  in the family's first pass that counts. JSON and the library name the family.
- A test is discarded if its feature changed in a later revision, if it's within one family, or if
  the same sender and receiver have a newer result. With `needed_changes_outdate`, it's also
  discarded if something that its feature needs changed in a later revision.
- A feature is ready if its remaining passes show enough families sending and enough receiving, and
  all that it needs is ready. The draft is ready if every feature is.
- The cut is every unready optional feature that no mandatory feature needs.
- The pairings hold the fewest tests that would close each feature's gap, and of such sets of tests
  the likeliest to pass. A gap that needs a new implementation is reported as such.

[NOTES.md](NOTES.md) has the finer points.

Planning looks at every pair of implementations, for each feature with a gap. That takes about
100 MB of memory for 1,000 implementations, and 1.7 GB for 4,000.

## A withdrawn implementation

When a team gives up, give its implementation `"withdrawn": true`, or `is_withdrawn` in the library.
The dossier may go on naming it, but the review is as though it had never been listed:

- Each test that it sent or received is discarded as `withdrawn`, before any other reason, and
  gives its partner neither credit nor a prospect. That's the only place where the report names it.
- It's never proposed or booked, even in a round that has it present.
- It's in no family, and doesn't join the teams that it borrowed from.

There's one exception. Its forks still share its code, so ancestry is traced through it as through a
codebase, and they still count as one. An implementation that isn't withdrawn is *active*.

## An interop event

The dossier may describe one event:

    "event": {"tests_per_meeting": 2, "rounds": [
      {"name": "am", "present": ["cedar", "birch", "ash-go"]},
      {"name": "pm", "present": ["ash", "birch"]}]}

All these fields are required, and either list may be empty. The limit is at least 1, no two rounds
have the same name, and everyone present is a listed implementation. The order of `present`, and
repeats in it, don't matter. With that event, the relay example's report gains two sections:

    Timetable
      am  1  birch -> ash-go  resumption   one has passed in its role
      am  1  birch -> ash-go  compression  one has passed in its role
      pm  1  ash -> birch     compression  failed last time, so it may need a fix first

    If every booked test passes
      the draft would be ready
      there would be nothing to cut

A line has the round, the meeting's number in that round, the test and its prospect. The forecast
also says how many senders and receivers each feature would still lack. In JSON and in the library's
report, they're `event.rounds` and `event.forecast`. A booking is never evidence, so the exit code
and the rest of the report are as without the event.

- A *meeting* is two implementations of different families, both present in its round. They run from
  one to `tests_per_meeting` tests, in either direction. `cannot_send` and `cannot_receive` apply.
- A test's *worth* is how many of its two roles give its feature a family that it still needs there,
  supposing that every test booked so far passes. A test worth 0 is never booked. Prospects are as
  in the pairings.
- A feature is *essential* if it's held to the mandatory criteria. It's *out of reach* if it, or
  anything that it needs however indirectly, has a gap that these implementations can't close,
  whoever attends. Essential features *rank* first, then others within reach, then others out of
  reach, which still get spare time.
- A pair's meeting takes their best test, again and again, until it's full or none is worth
  anything. The best is decided by, in order: the higher rank, greater worth, the better
  prospect, the feature listed first, the sender listed first.
- The rounds are filled in order. Each books the best meeting of two who are still free, again and
  again. The best is decided by, in order: most worth on essential features, most worth on others
  within reach, most worth in all, fewest tests that failed last time, best prospects in total, the
  pair whose earlier member is listed first, then likewise its other member.

That rule doesn't look ahead, so **a better timetable may exist.**

Each booking looks at every free pair and every feature with a gap. With ten rounds and a limit of
4, that takes about 0.1 s for 200 untested features and 30 implementations, and 3 s for 500 and 100.

## The library

In your own project, add this one's src/interop, as in `stet add ../interop/src/interop wg/interop`.
[interop.stet](src/interop/interop.stet) lists its types. You can also build a `Dossier` in code.

```stet
import io
import wg/interop { Dossier }

fn main() {
  report = interop.review(Dossier.from_json(io.read_stdin()))
  for name, finding in report.features {
    if not finding.is_ready { Console.print("{name} is unready") }
  }
}
```

## What's proved, and what's tested

The claims are at the top of `review` and `forecast_comes_true`, in
[interop.stet](src/interop/interop.stet), and [promises.stet](src/interop/promises.stet) defines
their terms. They start from a `Dossier` and end at a `Report`, so reading JSON and printing are
outside them. They take the dossier at its word: nothing notices an ancestor or a change that was
left out, or revisions in the wrong order whose names don't show it.

**Proved,** of every call of `review` that doesn't panic:

- Once read, a dossier is refused exactly when it has no features or no revisions, uses a name that
  isn't listed as the right kind of thing, lists a revision or a round twice, lists a name as both
  an implementation and a codebase, or lists a revision before one whose name differs only by ending
  with a smaller number, however long the numbers are.
- Active implementations that share an ancestor count as one, however remote it is, and even if it's
  withdrawn. Each is in the same family as all that it descends from, except what's withdrawn. Two
  are only in one family if they share code, or are linked by a chain of active ones that do.
- A test with a withdrawn implementation never supports a feature, and is listed under its own
  number as discarded for that reason. A withdrawn implementation is never proposed or booked for a
  test, is in no family, and gives none its name.
- A pass counts exactly when it's between active implementations of two families, its feature hasn't
  changed since the revision tested, and the pair has no newer result for it in that direction. With
  `needed_changes_outdate`, nothing that the feature needs may have changed either, however
  indirectly it's needed.
- A family is credited with a role exactly when it took that role in a pass that counts, and only
  once for each feature.
- A failure that would have counted, had it passed, is listed in its feature's `failures`.
- A feature is held to the mandatory criteria exactly when it's mandatory or a mandatory feature
  needs it, however indirectly. Any other is held to the optional criteria. The report states each
  feature's *quorum*: how many families have to send it, and how many have to receive it.
- A feature is ready exactly when it, and all that it needs, has enough senders and receivers. The
  draft is ready exactly when every feature is.
- A feature waits for exactly the unready features in its `needs`, other than itself, once each.
- A cut never removes a mandatory feature, a ready one, or anything that a remaining feature needs.
  It has every unready feature that's held to the optional criteria. It's said to leave a ready
  draft exactly when some feature remains, and every one that does was found ready.
- Each proposed test is between implementations of two families, and asks neither for a role that
  it lacks.
- The proposed tests have enough new families to bring each feature up to its quorum, or else the
  plan says how many would still be missing in each role. It only says that some would be when no
  test that active implementations could run would add one.
- All of that holds with an event too, so a booking is never credited and never sways a verdict.
- There's a timetable exactly when there's an event, and it has the event's rounds, in order. Nobody
  is booked twice in a round, or in a round that they miss. Each meeting is of two implementations
  from different families, has from one test up to the limit, and asks neither for a role that it
  lacks. Which meetings are booked, or that any are, is only tested.
- A meeting never takes a test while its pair could run one of a higher rank that's worth something.
  There, the gaps that can't be closed are those that the report lists.
- The forecast comes true if each booked test is added as a pass at the revision that the report
  names, at the end of `tests` and in the timetable's order, and nothing else changes. The next
  review then has the forecast's verdict and cut, and each feature lacks just what was forecast.

**Proved,** of the function that picks the names for the text's senders and receivers: each took
that role in one of the passes that it's given. That it's given those that count, picks each
family's first, and has its names printed in the right columns is only tested, on random results.

**Only tested,** against a plain model on random dossiers of up to five features and five
implementations:

- That the revision that the report names, and that the forecast supposes, is the last one listed.
- That the list of discarded tests has just those that don't count, in order and with the right
  reasons. Of that list, only the entries for a withdrawn implementation's tests are proved.
- The families' names, the order of `unready_needs`, and that `failures` has nothing extra.
- That no prospect depends on a withdrawn implementation. Apart from its discarded tests, the report
  is the same as if the chair had deleted it and its tests, and kept it only as an unnamed ancestor.
- That a second review, after the cut is made or the proposed tests have passed, gives the verdict
  that the first one foretold.
- That the proposed tests are the fewest, and then the likeliest, by a search of every set of tests.
  Each one's prospect is checked too, and so is the order of the pairings.

**Only tested,** against a plain model on random events with up to eight implementations:

- That the timetable is the one that the booking rule gives, with true prospects and no test worth 0.
- That the rest of the report is identical to the one without the event.
- That the forecast also comes true if the event is removed when its results are added.

**Only tested,** on random input: that a refusal for the revisions' order names two that are out of
order, and that each printed prospect's words are true of the results.

**Only tested,** by examples: reading JSON, including that an unknown field is refused; which
problem a refusal names; the printed report; and the exit codes. test/large.py runs 225,000 tests,
100 implementations with 500 untested features, a quorum of 201 among 200 implementations,
chains of 50,000 dependencies and ancestors, an event of 100 meetings, a meeting of 100,000 tests,
50,000 withdrawn implementations and 200,000 revisions. Each takes about a second or less.

**Checked at run time:** that an event's limit and each number in the criteria are at least 1. A
smaller one is refused in JSON, but panics if you build the `Dossier` in code. Some lookups and some
arithmetic are checked too, and only a bug could make those fail. That a review always ends, and
never panics, is only tested.
