# Reviews

## 2027-01-08, at c3307c2

One bug was found, and it needs a rare pair of corrections.

### What was tried

- 720 random seasons of 120 steps through the built server, with kills and restarts, against a model
  that shares no code with it. They mixed surveys, declines, approvals, withdrawals, reinstatements,
  postponements, previews, closures, new limits and corrections. Weeks, refusals and paperwork agreed,
  but for the order in question 4.
- Strangers, each role, a disabled account, repeats with and without a key, and 60 races of five
  requests for one week. Odd marks, numbers, dates and text. Data from the build before reinstatements.
- 500 walls of 20,000 stones, 10,000 packages, and whole walls booked in shuffled order. The slowest
  request that was timed took 4 seconds, and a restart took 12.
- On the simulated clock: the last minutes before a stage, corrections after curing, and a clock set back.

The cases below use limits of 0 mm, 4 stones and 7 days, and dates in 2035. The wall `pier` has 10 mm
joints and two courses 300 high: three stones of 600 under two of 900, all 400 deep.

### Bug: a stone that was replaced under another mark can be put back

1. Approve 1/3 for 09-03, and withdraw it.
2. Correct course 1 to 295, 295, 600, 600. The stone hasn't moved, but is now 1/4.
3. Approve 1/4 for 04-02, in a second package.
4. On 08-01, send the wall's first record again, and put 1/3 back with revision 2.

**The right answer** is 409. NOTES.md says that a stone that another package has replaced since this
one's survey can't be put back, even once it has cured, and so does its rule 8.

**The program** answered 200. Both packages' sheets then have the 600 mm stone at 1,220 mm from the
left of course 1, so it's cut and replaced twice. README.md promises this only of a mark, but neither
file tells a user of the gap. It was seen on the simulated clock, with the code as committed.

### For the owner to decide

1. **Should a withdrawal that's undone at once always succeed?** Approve 2/1 for 04-02, and then 1/1,
   under it, for 04-16. Withdraw 2/1 and put it straight back: 409 `clash`, "is now too near to approved
   work", though nothing has changed. Withdrawing 1/1 too, and putting back 2/1 and then 1/1, restores
   the very plan that was refused. Likewise, approve 1/1 with a clearance of 900, lower that to 0, and
   approve 1/3 for the same week: once withdrawn, 1/1 gets `clash`. Both follow from NOTES.md.
2. **Should a stone go back under earlier work with no warning?** Approve 1/1 for 05-07, withdraw it,
   and approve 2/1 for 04-02. Putting 1/1 back gets 200, so the new 2/1 is laid on a stone that comes
   out five weeks later. This is NOTES.md's second open question.
3. **Should a stone whose stage has begun be withdrawable in two steps?** On Sunday 04-08, withdrawing
   a stone of that week gets `stage_begun`. Postponing it to 04-09 and then withdrawing it both get
   200. If it was really replaced that week, nothing then protects its mortar.
4. **Are a reinstatement's last five refusals meant to be in NOTES.md's order?** Approve 1/1 and 2/1
   together. Withdraw 2/1, postpone 1/1 to 09-03, withdraw it, put 2/1 back, and close 09-03. Putting
   1/1 back gets `week_closed`, and gets `clash` only once the engineer has opened the week for it.

These gaps are already in README.md or NOTES.md. Each was seen again, and could hurt:

- After a correction on 08-01 and a clock set back to March, 1/1 and 1/2 were both approved for 04-02.
- With 1/2 of four 600s declined, a correction to 305, 305, 600, 1200 and a replan plan it as 1/3.
- A survey that's uploaded again after one of its stones has cured stages that stone again.
- After the curing time goes up to 28 days, a stone that's put back still gets only its 7.
- A finished stone's `contacts` go wrong after a correction. In the bug above, 1/4 touches 1/3, itself.
