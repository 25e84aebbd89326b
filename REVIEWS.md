# Reviews

## 2027-01-07, of 3e322fc

**No bug was found.**

### What was tried

- 10,000 random dossiers of up to nine implementations, with cycles, withdrawals, quorums up to 7 and
  events, against a new model of README.md's rules. The findings, families, discarded tests, cuts,
  timetables, forecasts' verdicts and exit codes all agreed. With up to seven families, a search
  found no plan that was shorter, or as short and likelier.
- Faulty JSON: a name or field given twice, nulls, wrong types, odd numbers, bad UTF-8, a file cut
  short, two dossiers in one file, and the program's own output. Each was refused with exit code 2.
- A byte-order mark, the largest quorum and limit, names that are empty or have control or wide
  characters, a link, a pipe, and a full or closed standard output.
- Size: a million tests took 3.5 s and 750 MB. An event is the slowest part: ten rounds with 500
  untested features took 5 s for 100 implementations, and 16 s for 200.
- The library, from another project, with README.md's sample and with a dossier built in code.

### For the owner to decide

Each of these follows README.md or NOTES.md, but could hurt a chair. There's one mandatory feature,
and the criteria are the defaults unless others are given.

1. **A timetable can waste an event that would have made the draft ready.** The quorum is 3 in both
   roles, and the limit is 2. Round `am` has a, b and c, and `pm` has a and b. It books a with b in
   `am`, nobody in `pm`, and forecasts unready. Booking a with c, and then a with b, gives ready.
   README.md says that a better timetable may exist, but the report doesn't.
2. **The last test to be run can fail, and not be among the current failures.** Revision 01 changed
   nothing. a -> b and b -> a passed at 01, and then a -> b failed at 00. The draft is ready, and the
   failure is discarded because "there's a newer result". Had it been run at 01, on the very same
   feature, it would have superseded the pass.
3. **A withdrawal can make a draft ready with no new test.** a and b passed both ways, and w descends
   from both. The draft is unready until w is withdrawn. Then it's ready, and if w ran no tests, the
   report has no trace of w. NOTES.md lists this as settled by the owner, but the ticket only says
   "as though it had never been listed".
4. **Forks of a withdrawn implementation count as one, and the report doesn't say why.** a and b
   descend from w, which is withdrawn. Their passes are discarded, and the family is shown as "a, b".
   This is the open question in NOTES.md.
5. **Revisions listed newest first give a wrong verdict.** With 01, which changed the feature, listed
   before 00, passes at 00 make the draft ready. The only sign is "revision 00" in the headline.
6. **A test of an implementation with itself improves its prospects.** If only a -> a and b -> b have
   passed, a -> b is proposed with "each has passed in its role with another partner".

The owner has settled three more, and each gave ready, as NOTES.md says: failures that outnumber the
passes, a pass in a role that's now in `cannot_send`, and forks of `lib` and `Lib`.
