# Reviews

The four bugs below have since been fixed, and the second review's questions 1 and 2 settled, by the
rules in README.md for renumbering and previews. The rest stands as it was written.

## 2027-01-08, at c3307c2

One bug was found, and it needs a rare pair of corrections.

### What was tried

- 720 random seasons of 120 steps through the built server, with kills and restarts, against a model
  that shares no code with it. They mixed surveys, declines, approvals, withdrawals, reinstatements,
  postponements, previews, closures, new limits and corrections. Weeks, refusals and paperwork agreed,
  but for the order in question 4.
- Strangers, each role, a disabled account, repeats with and without a key, and 60 races of five
  requests for one week. Odd marks, numbers, dates and text. Data from the build before reinstatements.
- 500 walls of 20,000 stones, 10,000 packages, and whole walls booked in shuffled order. The slowest
  request that was timed took 4 seconds, and a restart took 12.
- On the simulated clock: the last minutes before a stage, corrections after curing, and a clock set back.

The cases below use limits of 0 mm, 4 stones and 7 days, and dates in 2035. The wall `pier` has 10 mm
joints and two courses 300 high: three stones of 600 under two of 900, all 400 deep.

### Bug: a stone that was replaced under another mark can be put back

1. Approve 1/3 for 09-03, and withdraw it.
2. Correct course 1 to 295, 295, 600, 600. The stone hasn't moved, but is now 1/4.
3. Approve 1/4 for 04-02, in a second package.
4. On 08-01, send the wall's first record again, and put 1/3 back with revision 2.

**The right answer** is 409. NOTES.md says that a stone that another package has replaced since this
one's survey can't be put back, even once it has cured, and so does its rule 8.

**The program** answered 200. Both packages' sheets then have the 600 mm stone at 1,220 mm from the
left of course 1, so it's cut and replaced twice. README.md promises this only of a mark, but neither
file tells a user of the gap. It was seen on the simulated clock, with the code as committed.

### For the owner to decide

1. **Should a withdrawal that's undone at once always succeed?** Approve 2/1 for 04-02, and then 1/1,
   under it, for 04-16. Withdraw 2/1 and put it straight back: 409 `clash`, "is now too near to approved
   work", though nothing has changed. Withdrawing 1/1 too, and putting back 2/1 and then 1/1, restores
   the very plan that was refused. Likewise, approve 1/1 with a clearance of 900, lower that to 0, and
   approve 1/3 for the same week: once withdrawn, 1/1 gets `clash`. Both follow from NOTES.md.
2. **Should a stone go back under earlier work with no warning?** Approve 1/1 for 05-07, withdraw it,
   and approve 2/1 for 04-02. Putting 1/1 back gets 200, so the new 2/1 is laid on a stone that comes
   out five weeks later. This is NOTES.md's second open question.
3. **Should a stone whose stage has begun be withdrawable in two steps?** On Sunday 04-08, withdrawing
   a stone of that week gets `stage_begun`. Postponing it to 04-09 and then withdrawing it both get
   200. If it was really replaced that week, nothing then protects its mortar.
4. **Are a reinstatement's last five refusals meant to be in NOTES.md's order?** Approve 1/1 and 2/1
   together. Withdraw 2/1, postpone 1/1 to 09-03, withdraw it, put 2/1 back, and close 09-03. Putting
   1/1 back gets `week_closed`, and gets `clash` only once the engineer has opened the week for it.

These gaps are already in README.md or NOTES.md. Each was seen again, and could hurt:

- After a correction on 08-01 and a clock set back to March, 1/1 and 1/2 were both approved for 04-02.
- With 1/2 of four 600s declined, a correction to 305, 305, 600, 1200 and a replan plan it as 1/3.
- A survey that's uploaded again after one of its stones has cured stages that stone again.
- After the curing time goes up to 28 days, a stone that's put back still gets only its 7.
- A finished stone's `contacts` go wrong after a correction. In the bug above, 1/4 touches 1/3, itself.

## 2027-01-08, a second review, at ec21f48

The code is the same as above, so that bug is still open. Three more were found. Each needs just one
correction by a caretaker that renumbers stones, and none gives a warning.

### What was tried

All but bug 3 went through the built server.

- Corrections that add a course or a stone among stones of equal size, under drafts and approved work.
- The `contacts` of 2,534 stones in 300 random walls, against a separate model. The walls had offsets,
  openings, joints of 0 to 50 mm and overlaps of 1 mm. All agreed.
- Changing passwords, logging out, guessing, odd names, and an `ADMIN_NAME` that a surveyor has.
- Misspelled, repeated and null fields, a preview's key used again, wall names in the CSV, and paging
  while packages come and go.
- Data files cut short, altered, removed, linked and replaced while in use, and two servers on one
  folder. It kept the data, refused, or logged what it dropped. With memory too full for an upload,
  withdrawing, postponing, restarting and discarding still worked.
- A wall of 20,000 stones booked and postponed with a clearance of 100,000 mm or one stone a week, and
  42 MB of stage sheets. The slowest of those requests took about 2 seconds.

The cases use limits of 0 mm, 4 stones and 7 days, and dates in 2035. Surveys and replans start on 04-02
unless a date is given. Joints are 10 mm, courses 300 high and stones 400 deep. In bugs 1 and 2, `pier`
has three courses, from the bottom: 600, 600, 600, then 600, 1210, then 900, 910. "The footing" is a
course that the record had missed, of one stone of 1820, which the caretaker adds at the bottom.

### Bug 1: a declined stone is approved in place of the surveyed one

1. Record `pier`, with course 1 made 700 deep. Survey 1/1 and 2/1, and decline 1/1.
2. Add the footing. The declined stone is now 2/1, and the other is 3/1.
3. Replan, and approve revision 3.

**The right answer** is that the replan refuses 2/1 as `renumbered`. NOTES.md's rule 9 keeps a declined
stone out, and it keeps a stone whose size has changed only if "its wall has as many courses". README.md
gives one exception, a course that gains one stone and loses another, and this isn't that.

**The program** kept 2/1, and the approval got 200. The cutting list is `pier/2/1,600,300,700`, which
is the declined stone. The 400-deep stone that was meant is neither planned nor refused. With a footing
301 high, it rightly answers `renumbered`.

Adding a stone of 600 at the left of course 1 does the same to a survey of 1/1 (declined) and 1/2. And
if all are 400 deep, the draft is approved after the footing with no replan at all. NOTES.md does say
that a replan "keeps a stone that lies just where it did", but in these cases it's another stone.

### Bug 2: a correction passes approved work to another stone

1. Record `pier`, and approve 2/1 for 04-02. A survey of 3/1, which rests on it, would go on 04-16.
2. Add the footing. Those two stones are now 3/1 and 4/1.
3. Survey 4/1, and approve it.

**The right answer** to step 2 is 409 `in_approved_work`. NOTES.md says that a correction can't move a
stone in approved work until it has cured, and this moves it up a course in the record.

**The program** answered 200, and then approved 4/1 for 04-02. If the masons take the stone that the
engineer approved, two touching stones are out in one stage, which SPEC.md rules out. If they go by
today's record, the first sheet's 2/1 is the old 1/1, which nobody surveyed or approved.

### Bug 3: one correction and a replan have a stone replaced twice

This is the first review's harm by another route, with no withdrawal. It uses that review's `pier`.

1. Before April, approve 1/3 for 04-02. Upload a survey of 1/4, by someone who counted four stones on
   site. It's refused as `unknown_stone`.
2. On 04-16, the first day that's allowed, correct course 1 to 295, 295, 600, 600.
3. Replan the second package from 04-23, and approve revision 2.

**The right answer** is that the replan refuses 1/4. It's the stone that has just been replaced, and it
hadn't cured when that survey was uploaded (NOTES.md's rule 8).

**The program** accepted and approved it. Both packages' sheets have the 600 mm stone at 1,220 mm from
the left of course 1, on 04-02 and on 04-23. It was seen on the simulated clock.

### For the owner to decide

1. **Should a structural mark pass to another stone unnamed?** A course is 1210, 600, 900, with the 600
   structural. The engineer sends 600, 600, 600, 900, with the mark still on 1/2 and no `unmark`: 200.
   The structural stone hasn't moved but is now 1/3, and is approved with no approval of its own.
   Rule 10 goes by places, so it allows this.
2. **Should `?preview=true` in a postponement's URL be refused?** It's ignored, so the stones really
   move, and no postponement moves them back. A misspelled `preview` in the body does get 400.
3. **Should any surveyor be able to discard a draft that the engineer has worked on?** One discarded
   another's draft that had a declined stone, and uploaded the same survey. The stone was accepted,
   with nothing to show that it had been declined.
4. **Should declining a stone take a revision?** It ignores one, so a stale one gets 200.

Smaller things:

- `POST /login` gives `role` as a number, such as 3, where the other routes give `engineer`.
- A replan that's repeated with its key after the approval gets `already_approved`, not its first answer.
- In the CSV, `may/1/2` has no ' before it, though a spreadsheet may take it for a date. No spreadsheet
  was tried.
