# Interoperability Evidence Review

Decides whether a protocol draft has enough independent, interoperating implementations to advance,
feature by feature. It says which optional features could be cut, and which pairings to test next.
It's a Stet library, src/interop, and a small command.

    stet build
    tmp/main examples/relay.json           # prints examples/relay.txt
    tmp/main --json - < examples/relay.json

The command exits with 0 if the draft is ready, 1 if it isn't, and 2 if it can't be reviewed.

## The dossier

The chair writes one JSON file. [examples/relay.json](examples/relay.json) is one to start from, and
[examples/relay.txt](examples/relay.txt) is its report.

| Field | What it holds |
|-|-|
| `draft` | The draft's name. |
| `revisions` | A list, oldest first. Each has a `name`, and `changes`: the features that it altered or introduced. The last is reviewed. |
| `features` | By name. Each may have `"optional": true`, and `needs`: the features that it depends on. |
| `implementations` | By name. Each may have `ancestors`: the implementations or codebases that its code came from. `cannot_send` and `cannot_receive` list features that it shouldn't be asked to test in that role. |
| `codebases` | By name. Shared code that isn't tested itself. Each may have `ancestors`. |
| `tests` | A list, in the order run. Each has a `feature`, `sender`, `receiver`, `revision`, and an `outcome` of `passed` or `failed`. |
| `criteria` | The defaults are below. |

    "criteria": {
      "mandatory": {"senders": 2, "receivers": 2},
      "optional": {"senders": 2, "receivers": 2},
      "needed_changes_outdate": true
    }

The last three fields may be left out. An unknown field or name is refused.

## How it decides

- Implementations that share an ancestor are one *family*, named after its first listed member.
- A test is discarded if its feature changed in a later revision, if it's within one family, or if
  the same sender and receiver have a newer result. With `needed_changes_outdate`, it's also
  discarded if something that its feature needs changed in a later revision.
- A feature is ready if its remaining passes show enough families sending and enough receiving, and
  all that it needs is ready. The draft is ready if every feature is.
- The cut is every unready optional feature that no mandatory feature needs.
- The pairings hold the fewest tests that would close each feature's gap, and prefer pairs that are
  likely to pass. A gap that needs a new implementation is reported as such.

[NOTES.md](NOTES.md) has the finer points.

## The library

In your own project, add this one's src/interop, as in `stet add ../interop/src/interop wg/interop`.
[interop.stet](src/interop/interop.stet) lists its types. You can also build a `Dossier` in code.

```stet
import io
import wg/interop { Dossier }

fn main() {
  report = interop.review(Dossier.from_json(io.read_stdin()))
  for name, finding in report.features {
    if not finding.is_ready { Console.print("{name} is unready") }
  }
}
```

## What's proved, and what's tested

**Proved,** of every report that `review` returns:

- Each implementation and codebase is in the same family as its ancestors. A family is credited
  with a role once, and only for a pass of that feature with another family.
- A test never supports a feature that changed after the revision tested.
- A cut never removes a mandatory feature, a ready one, or anything that a remaining feature needs.
- A feature is only ready if it has the senders and receivers that the criteria ask for, and all
  that it needs is ready. The draft is ready exactly when every feature is.

**Only tested,** against a plain model on random dossiers: that the review is no stricter than it
should be (unrelated implementations stay apart, good tests are kept, and all that could be ready
or cut is); that superseded tests, and those outdated by a needed feature, are discarded; and that
the proposed tests close the gaps and are the fewest that do.

**Only tested,** by examples: reading JSON, refusing bad dossiers, which pairs are preferred, the
printed report and the exit codes. test/large.py runs 225,000 tests, 100 implementations with 500
untested features, and chains of 50,000 dependencies and ancestors. Each takes about a second.

**Checked at run time:** some lookups by name and some arithmetic. Only a bug could make those fail.
