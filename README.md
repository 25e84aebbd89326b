# Interoperability Evidence Review

Before a protocol draft advances, a working group wants evidence that separate teams can implement
it and talk to each other. This program tells the group's chair whether there's enough, feature by
feature. It also says which optional features could be cut and which tests to run next, and it can
draw up the timetable for an interop event. It's a Stet library, in src/interop, with a small
command that drives it.

## Review a draft

The chair describes the draft, its implementations and their test results in one JSON file, the
*dossier*. To build the command and review a small dossier, run this in the project's folder:

```sh
stet build
tmp/main - <<'END'
{
  "draft": "draft-chat",
  "revisions": [{"name": "00"}, {"name": "01", "changes": ["resume"]}],
  "features": {"hello": {}, "resume": {"optional": true, "needs": ["hello"]}},
  "implementations": {"ash": {}, "ash-go": {"ancestors": ["ash"]}, "elm": {}},
  "tests": [
    {"feature": "hello", "sender": "ash", "receiver": "elm", "revision": "00", "outcome": "passed"},
    {"feature": "hello", "sender": "elm", "receiver": "ash", "revision": "00", "outcome": "passed"},
    {"feature": "resume", "sender": "elm", "receiver": "ash", "revision": "00", "outcome": "passed"},
    {"feature": "resume", "sender": "ash", "receiver": "elm", "revision": "01", "outcome": "passed"},
    {"feature": "resume", "sender": "ash-go", "receiver": "ash", "revision": "01", "outcome": "passed"}
  ]
}
END
```

It prints this report:

```text
draft-chat, revision 01: unready

Features
  name    held to    senders       receivers     verdict
  hello   mandatory  2/2 ash, elm  2/2 elm, ash  ready
  resume  optional   1/2 ash       1/2 elm       unready

Cutting these optional features together would make the draft ready
  resume

Pairings to test next
  elm -> ash  resume  passed on an older revision

Counted as one implementation
  ash, ash-go

Discarded tests
  #3  resume  elm -> ash     passed at 00  the feature has changed since
  #5  resume  ash-go -> ash  passed at 01  the two aren't independent
```

Each feature needs two independent senders and two independent receivers. `hello` has them, but
`resume` has only one of each. Test 3 was run before that feature changed, and test 5 was between
`ash` and its own fork. So the group can either cut `resume`, or have `elm` send it to `ash` again.

To read a file, give its name in place of `-`. For example, `tmp/main examples/relay.json` reviews
[a larger dossier](examples/relay.json), and prints [this report](examples/relay.txt). Add `--json`
to get the report as JSON. The command exits with 0 if the draft is ready, 1 if it isn't, and 2 if
it can't be reviewed.

The main rules are proved: related implementations count as one, an outdated test supports nothing,
no feature is ready without enough evidence, and a cut removes nothing that the draft needs. Reading
the JSON, printing the report and choosing the best tests are only tested.
[The last section](#whats-proved-and-whats-only-tested) has the full lists.

## The dossier

| Field | What it holds |
|-|-|
| `draft` | The draft's name. |
| `revisions` | A list, oldest first. Each has a `name`, and `changes`: the features that it altered or introduced. The last is reviewed. |
| `features` | By name. Each may have `"optional": true`, and `needs`: the features that it depends on. |
| `implementations` | By name. Each may have `ancestors`: the implementations or codebases that its code came from. `cannot_send` and `cannot_receive` list features that it shouldn't be asked to test in that role. `"withdrawn": true` [leaves it out](#a-withdrawn-implementation). |
| `codebases` | By name. Shared code that isn't tested itself. Each may have `ancestors`. |
| `tests` | A list, in the order run. Each has a `feature`, `sender`, `receiver`, `revision`, and an `outcome` of `passed` or `failed`. |
| `criteria` | How many independent senders and receivers a feature needs, which is its *quorum*. |
| `event` | An interop event to [draw up a timetable for](#an-interop-event). |

The last four fields may be left out. The criteria have these defaults:

    "criteria": {
      "mandatory": {"senders": 2, "receivers": 2},
      "optional": {"senders": 2, "receivers": 2},
      "needed_changes_outdate": true
    }

### When it's refused

A dossier is refused if it has an unknown field or name, a name that stands for two things, no
features, no revisions, or a quorum below 1. The command then prints a message and no report.

A path in a message counts from 0, while "test 2" and the numbers in the report count from 1. So
both of these are about the second test:

    interop: tests[1].outcome: must be passed or failed
    interop: test 2 names an unknown implementation, "z"

Where two revisions' names differ only in the number that they end with, the smaller has to be
listed first, so `draft-10` before `draft-9` is refused. The number is all the trailing digits, 0 to
9, and equal numbers may come in either order. **Other names are taken at their word:** nothing
notices `beta` before `alpha`, `ietf-00` before `smith-03`, or `2.0` before `1.0`.

## How it decides

- Implementations that share an ancestor are one *family*, named after its first listed member.
  In the text's senders and receivers, a family is shown by the implementation that took that role
  in the family's first pass that counts. JSON and the library name the family.
- A test is discarded if its feature changed in a later revision, if it's within one family, or if
  the same sender and receiver have a newer result. With `needed_changes_outdate`, it's also
  discarded if something that its feature needs changed in a later revision.
- A feature is *essential* if it's mandatory, or if a mandatory feature needs it, however
  indirectly. It's then held to the mandatory quorum, even if that's lower than the optional one.
- A feature is ready if its remaining passes show enough families sending and enough receiving, and
  all that it needs is ready. The draft is ready if every feature is.
- A failure supports nothing and blocks nothing, however many there are. The report shows it so that
  the chair can judge.
- The cut is every unready feature that isn't essential. The report says whether making it would
  leave a ready draft.
- A feature's *gap* is what it lacks of its quorum. The pairings hold the fewest tests that would
  close each gap, and of such sets of tests the likeliest to pass. A gap that needs a new
  implementation is reported as such.
- A test's *prospect* says how likely it is to pass. From best to worst, the pair passed on an older
  revision, each has passed in its role, one has, neither has, or the pair failed last time.

[NOTES.md](NOTES.md) has the finer points.

## A withdrawn implementation

When a team gives up, give its implementation `"withdrawn": true`, or `is_withdrawn` in the library.
The dossier may go on naming it, but the review is as though it had never been listed:

- Each test that it sent or received is discarded as `withdrawn`, before any other reason, and
  gives its partner neither credit nor a prospect. That's the only place where the report names it.
- It's never proposed or booked, even in a round that has it present.
- It's in no family, and doesn't join the teams that it borrowed from. So a withdrawal can make a
  draft ready with no new test.

There's one exception. Its forks still share its code, so ancestry is traced through it as through a
codebase. They still count as one, though the report doesn't name the ancestor that joins them. An
implementation that isn't withdrawn is *active*.

## An interop event

The dossier may describe one event:

    "event": {"tests_per_meeting": 2, "rounds": [
      {"name": "am", "present": ["cedar", "birch", "ash-go"]},
      {"name": "pm", "present": ["ash", "birch"]}]}

All these fields are required, and either list may be empty. The limit is at least 1, no two rounds
have the same name, and everyone present is a listed implementation. The order of `present`, and
repeats in it, don't matter. Add that field to examples/relay.json, and its report gains these:

    Timetable
      am  1  birch -> ash-go  resumption   one has passed in its role
      am  1  birch -> ash-go  compression  one has passed in its role
      pm  1  ash -> birch     compression  failed last time, so it may need a fix first

    If every booked test passes
      the draft would be ready
      there would be nothing to cut

A line has the round, the meeting's number in that round, the test and its prospect. The forecast
also says how many senders and receivers each feature would still lack. In JSON and in the library's
report, they're `event.rounds` and `event.forecast`. A booking is never evidence, so the exit code
and the rest of the report are as without the event.

- A *meeting* is two implementations of different families, both present in its round. They run from
  one to `tests_per_meeting` tests, in either direction. `cannot_send` and `cannot_receive` apply.
- A test's *worth* is how many of its two roles give its feature a family that it still needs there,
  supposing that every test booked so far passes. A test worth 0 is never booked. Prospects are as
  in the pairings.
- A feature is *out of reach* if it, or anything that it needs however indirectly, has a gap that
  these implementations can't close, whoever attends. Essential features *rank* first, then others
  within reach, then others out of reach, which still get spare time.
- A pair's meeting takes their best test, again and again, until it's full or none is worth
  anything. The best is decided by, in order: the higher rank, greater worth, the better
  prospect, the feature listed first, the sender listed first.
- The rounds are filled in order. Each books the best meeting of two who are still free, again and
  again. The best is decided by, in order: most worth on essential features, most worth on others
  within reach, most worth in all, fewest tests that failed last time, best prospects in total, the
  pair whose earlier member is listed first, then likewise its other member.

That rule doesn't look ahead, so **a better timetable may exist,** even one that would make the
draft ready where the forecast says that it wouldn't be. The report gives no warning of that.

## The library

In your own project, add this one's src/interop, as in `stet add ../interop/src/interop wg/interop`.
[interop.stet](src/interop/interop.stet) lists its types. You can also build a `Dossier` in code.

```stet
import io
import wg/interop { Dossier }

fn main() {
  report = interop.review(Dossier.from_json(io.read_stdin()))
  for name, finding in report.features {
    if not finding.is_ready { Console.print("{name} is unready") }
  }
}
```

## Time and memory

An event is the slowest part, since each booking looks at every free pair and every feature with a
gap. With ten rounds and a limit of 4, an event for 200 untested features and 30 implementations
took 0.05 s. One for 500 features and 100 implementations took 2.3 s on the same machine, and has
taken 4.3 to 5.2 s in other measurements.

Planning looks at every pair of implementations, since a dossier isn't expected to list thousands.
That takes about 110 MB of memory for 1,000 implementations, and 1.7 GB for 4,000.

## What's proved, and what's only tested

The claims are at the top of `review` and `forecast_comes_true`, in
[interop.stet](src/interop/interop.stet), and the files in [promises/](src/interop/promises) define
their terms. They start from a `Dossier` and end at a `Report`, so reading JSON and printing are
outside them. They take the dossier at its word: nothing notices an ancestor or a change that was
left out, or revisions in the wrong order whose names don't show it.

### Proved

These hold for every call of `review` that doesn't panic:

- Once read, a dossier is refused exactly when it has no features or no revisions, uses a name that
  isn't listed as the right kind of thing, lists a revision or a round twice, lists a name as both
  an implementation and a codebase, or lists a revision before one whose name differs only by ending
  with a smaller number, however long the numbers are.
- Active implementations that share an ancestor count as one, however remote it is, and even if it's
  withdrawn. Each is in the same family as all that it descends from, except what's withdrawn. Two
  are only in one family if they share code, or are linked by a chain of active ones that do.
- A test with a withdrawn implementation never supports a feature, and is listed under its own
  number as discarded for that reason. A withdrawn implementation is never proposed or booked for a
  test, is in no family, and gives none its name.
- A pass counts exactly when it's between active implementations of two families, its feature hasn't
  changed since the revision tested, and the pair has no newer result for it in that direction. With
  `needed_changes_outdate`, nothing that the feature needs may have changed either, however
  indirectly it's needed.
- A family is credited with a role exactly when it took that role in a pass that counts, and only
  once for each feature.
- A failure that would have counted, had it passed, is listed in its feature's `failures`.
- A feature is held to the mandatory criteria exactly when it's mandatory or a mandatory feature
  needs it, however indirectly. Any other is held to the optional criteria. The report states each
  feature's quorum.
- A feature is ready exactly when it, and all that it needs, has enough senders and receivers. The
  draft is ready exactly when every feature is.
- A feature waits for exactly the unready features in its `needs`, other than itself, once each.
- A cut never removes a mandatory feature, a ready one, or anything that a remaining feature needs.
  It has every unready feature that's held to the optional criteria. It's said to leave a ready
  draft exactly when some feature remains, and every one that does was found ready.
- Each proposed test is between implementations of two families, and asks neither for a role that
  it lacks.
- The proposed tests have enough new families to bring each feature up to its quorum, or else the
  plan says how many would still be missing in each role. It only says that some would be when no
  test that active implementations could run would add one.
- All of that holds with an event too, so a booking is never credited and never sways a verdict.
- There's a timetable exactly when there's an event, and it has the event's rounds, in order. Nobody
  is booked twice in a round, or in a round that they miss. Each meeting is of two implementations
  from different families, has from one test up to the limit, and asks neither for a role that it
  lacks.
- A meeting never takes a test while its pair could run one of a higher rank that's worth something.
  There, the gaps that can't be closed are those that the report lists.
- The forecast comes true if each booked test is added as a pass at the revision that the report
  names, at the end of `tests` and in the timetable's order, and nothing else changes. The next
  review then has the forecast's verdict and cut, and each feature lacks just what was forecast.

One thing is proved of the text report. The function that picks the names for its senders and
receivers only picks those who took that role in one of the passes that it's given.

### Only tested

Random dossiers of up to five features and five implementations, or eight implementations with an
event, are compared with a plain model. That and other random inputs test the following:

- The revision that the report names, and that the forecast supposes, is the last one listed.
- The list of discarded tests has just those that don't count, in order and with the right reasons.
  Of that list, only the entries for a withdrawn implementation's tests are proved.
- The families have the right names, `unready_needs` is in order, and `failures` has nothing extra.
- No prospect depends on a withdrawn implementation. Apart from its discarded tests, the report is
  the same as if the chair had deleted it and its tests, and kept it only as an unnamed ancestor.
- A second review, after the cut is made or the proposed tests have passed, gives the verdict that
  the first one foretold.
- The proposed tests are the fewest, and then the likeliest, by a search of every set of tests. Each
  has the right prospect, and the pairings are in order.
- An event books just the meetings that the booking rule gives, with true prospects and no test
  worth 0. The proofs don't say that any meeting is booked.
- The rest of the report is identical to the one without the event.
- The forecast also comes true if the event is removed when its results are added.
- A refusal for the revisions' order names two that are out of order.
- The text shows each family, in the right column, by its first member to take that role in a pass
  that counts. Each printed prospect's words are true of the results.

Examples test the reading of JSON, including that an unknown field is refused. They also test which
problem a refusal names, the printed report, and the exit codes. test/large.py runs 225,000 tests,
100 implementations with 500 untested features, a quorum of 201 among 200 implementations,
chains of 50,000 dependencies and ancestors, an event of 100 meetings, a meeting of 100,000 tests,
50,000 withdrawn implementations and 200,000 revisions. Each takes about a second or less.

That a review always ends, and never panics, is only tested too.

### Checked at run time

An event's limit and each number in the criteria have to be at least 1. A smaller one is refused in
JSON, but panics if you build the `Dossier` in code. Some lookups and some arithmetic are checked
too, and only a bug could make those fail.
