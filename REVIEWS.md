# Reviews

The owner has since decided all twelve cases below. Cases 5, 6, 7 and 9 were mended, and the others
stay as they are.

## 2027-01-07, of 3e322fc

**No bug was found.**

### What was tried

- 10,000 random dossiers of up to nine implementations, with cycles, withdrawals, quorums up to 7 and
  events, against a new model of README.md's rules. The findings, families, discarded tests, cuts,
  timetables, forecasts' verdicts and exit codes all agreed. With up to seven families, a search
  found no plan that was shorter, or as short and likelier.
- Faulty JSON: a name or field given twice, nulls, wrong types, odd numbers, bad UTF-8, a file cut
  short, two dossiers in one file, and the program's own output. Each was refused with exit code 2.
- A byte-order mark, the largest quorum and limit, names that are empty or have control or wide
  characters, a link, a pipe, and a full or closed standard output.
- Size: a million tests took 3.5 s and 750 MB. An event is the slowest part: ten rounds with 500
  untested features took 5 s for 100 implementations, and 16 s for 200.
- The library, from another project, with README.md's sample and with a dossier built in code.

### For the owner to decide

Each of these follows README.md or NOTES.md, but could hurt a chair. There's one mandatory feature,
and the criteria are the defaults unless others are given.

1. **A timetable can waste an event that would have made the draft ready.** The quorum is 3 in both
   roles, and the limit is 2. Round `am` has a, b and c, and `pm` has a and b. It books a with b in
   `am`, nobody in `pm`, and forecasts unready. Booking a with c, and then a with b, gives ready.
   README.md says that a better timetable may exist, but the report doesn't.
2. **The last test to be run can fail, and not be among the current failures.** Revision 01 changed
   nothing. a -> b and b -> a passed at 01, and then a -> b failed at 00. The draft is ready, and the
   failure is discarded because "there's a newer result". Had it been run at 01, on the very same
   feature, it would have superseded the pass.
3. **A withdrawal can make a draft ready with no new test.** a and b passed both ways, and w descends
   from both. The draft is unready until w is withdrawn. Then it's ready, and if w ran no tests, the
   report has no trace of w. NOTES.md lists this as settled by the owner, but the ticket only says
   "as though it had never been listed".
4. **Forks of a withdrawn implementation count as one, and the report doesn't say why.** a and b
   descend from w, which is withdrawn. Their passes are discarded, and the family is shown as "a, b".
   This is the open question in NOTES.md.
5. **Revisions listed newest first give a wrong verdict.** With 01, which changed the feature, listed
   before 00, passes at 00 make the draft ready. The only sign is "revision 00" in the headline.
6. **A test of an implementation with itself improves its prospects.** If only a -> a and b -> b have
   passed, a -> b is proposed with "each has passed in its role with another partner".

The owner has settled three more, and each gave ready, as NOTES.md says: failures that outnumber the
passes, a pass in a role that's now in `cannot_send`, and forks of `lib` and `Lib`.

## 2027-01-07, a second review, of 2828d8f

**No bug was found.** This one looked where the review above didn't.

### What was tried

- Larger plans: 2,000 random dossiers with eight to ten families of up to three members, quorums up
  to 11, withdrawals, missing roles and many failed pairs. Each plan's prospects were right, and an
  exact solver found none that closed more, or was shorter, or was as short and likelier.
- A draft's life: 500 dossiers of 10 to 25 implementations, each taken through six events, with mixed
  results, new revisions, and teams withdrawn and brought back. Features, implementations, revisions
  and rounds shared their names. In each of those 3,000 reviews:
  - The printed report said, word for word, what the JSON did.
  - Shuffling the fields, features and implementations changed no verdict, cut, discarded test or
    shortfall of the plan, nor how many tests were proposed, or how likely they were in total.
  - Listing all the tests twice changed only the discarded ones.
  - Once the proposed tests had passed, none was proposed, and the shortfalls were the same.
- JSON: a name or field repeated by way of a `\u` escape, half a surrogate pair, the library's field
  names (`is_withdrawn`, `is_optional`), an outcome of another shape, and 100,000 open brackets. Each
  was refused with exit code 2.
- The command: missing, extra and unknown arguments, a folder, a file whose name isn't UTF-8 or
  starts with a dash, and a pipe that stalls for 12 s.
- Other kinds of size: half a million dependencies, or 50,000 revisions over a cycle of 50,000
  features, took 0.3 s. Fifty implementations that each lack about 5,000 features took 2 s. Forty
  rounds took 5 s for 2,000 features and 40 implementations. The slowest was forty rounds with 500
  features, 100 implementations, a quorum of 4 and a limit of 1, at 17 s.

### For the owner to decide

None of these breaks SPEC.md, README.md or NOTES.md, but each could hurt a chair. The six above are
still open. As there, f is the one mandatory feature, and the criteria are the defaults.

7. **An event spends its time on a feature that can't be saved, and loses one that could be.** f is
   ready, x and y are optional and untested, and b can't send x. One round has a and b, and the limit
   is 2. It books a -> b for x and for y, and forecasts that both are cut, though the same report
   says that x's gap can't be closed. Booking y both ways would have kept y.
8. **A feature can be out of reach, and not be among the gaps that can't be closed.** g and x are
   optional and untested, g needs x, and of a and b, only a can send x. Both of g's tests are proposed
   and only x is listed as a gap, though g can't become ready either. The sign is "waits for x".
9. **The report can credit a role to an implementation that doesn't have the feature.** a can neither
   send nor receive f. Its fork a2 passed with b both ways. The senders are printed as "2/2 a, b",
   since a names the family. Only the JSON says that it was a2 that ran the tests.
10. **Two names that differ by an invisible mark count as two, and are printed alike.** `a` and
    `a\u200e` are both listed, and passed both ways. The draft is ready, with "2/2 a, a". The owner
    has settled that names are compared exactly, but unlike `lib` and `Lib`, these look the same.
11. **Refusals number the tests in two ways.** If the second test has an unknown receiver, the message
    says "test 2". If it has `"outcome": "Passed"`, it says "tests[1].outcome", with no line number.
    The report counts from 1, so a chair may look at the wrong test.
12. **The pairings can give all the work to two teams.** With 12 implementations and 40 untested
    features, all 80 tests go to the two that are listed first.
