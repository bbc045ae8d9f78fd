# Notes

## What must always hold

1. Two touching stones are never out in the same stage, and no stone comes out while a neighbor's
   mortar is curing or beyond the engineer's other limits. Packages already approved count too.
2. Each entry of a survey is accepted, or refused with a reason. Every accepted stone is in exactly
   one stage, and once on the cutting list.
3. A structural stone is never in an approved package without the engineer's approval of that stone.
4. A structural place is unmarked, dropped or renumbered only when the engineer names it.
5. Only an engineer approves, and what is approved is the plan that they read.
6. An approved package changes only by the engineer withdrawing a stone whose stage hasn't begun,
   moving stones later from stages that haven't ended, or putting back one withdrawn stone before its
   stage begins, which moves no other.
7. Until it has cured, a stone in approved work is as its wall's record has it, and isn't renumbered.
8. A stone is never in two approved packages, unless it had cured before the second was surveyed.
9. A package never takes a stone that the engineer has declined from it, or a place that was
   renumbered after its survey was uploaded.
10. No stone is approved or put back to come out before an already approved stone that it rests on
    has cured. One that waited for its support still does after a postponement.
11. No approved stone whose stage hasn't ended is in a closed week.
12. A request to preview a postponement never moves a stone.

## Other rules that a user would notice

These are the ones that neither SPEC.md nor README.md gives.

### Walls

- A stone rests on one in the course below if their faces overlap, by however little. Stones that
  meet only at a corner touch, and neither rests on the other.
- Stones of two walls never touch. Faces that are bonded at a corner should be recorded as one wall,
  unfolded. Its two ends still don't touch.
- A wall can't be removed.
- A correction's refusals, in order, are 403, `in_approved_work` and `would_unmark`. Marks in `unmark`
  that the correction doesn't unmark, drop or renumber are ignored.
- A stone in approved work can be corrected from the first Monday on which it has cured.
- For renumbering, a stone is moved if its face starts elsewhere, along the wall or up it, and resized
  if its length, height or depth changes. A new structural mark is neither.
- A correction that's saved while an upload is being planned counts as one after the upload.

### Staging

- Stones are staged from the bottom course up, each in the first week that's allowed. That isn't
  always the fewest stages. Weeks with no work are left out, and each package numbers its own stages.
- The clearance is measured from the far side of a joint, so it reaches one joint further.
- New work uses today's clearance, even if it's less than approved work was planned with. It waits
  for an approved stone's own curing time, even if today's is longer.
- A stone is refused as `already_booked` if an approved package has it, unless its mortar had cured
  by the Monday of the week in which the survey was uploaded.
- Work that would run off the calendar, as when every week is closed, gets 400 `too_late`.
- At a place that no correction has renumbered, a replan keeps a stone that lies just where it did. It
  keeps one that has moved or changed size only if it overlaps where it was, and its wall has as
  many courses, and its course as many stones. Any other is refused as `renumbered` too, and takes
  with it that wall's entries that had no stone. They stay refused, and need a new survey.

### Approving

- The quarry gets no notice. A package can be approved on the Monday of its first stage.
- `week_closed` comes just before `needs_approval`.
- If a stone is approved twice, the first approval stands.
- A draft's structural stone can still be approved singly once it has changed or been renumbered,
  though the draft itself can't be.

### Changing approved work

- A withdrawal's refusals, in order, are `not_approved`, `changed`, `not_in_plan` and `stage_begun`.
- A package stays approved even if all of its stones are withdrawn. An emptied stage is left out of
  the sheets, and the others keep their numbers.
- A postponement's query is refused before its caller's role is, as a malformed body is.
- Repeats count towards a postponement's 2,000 marks, so a list of 2,001 gets 400 whatever is in it.
- A postponement's refusals, in order, are `not_approved`, `changed`, `not_in_plan`, `stage_ended`,
  `not_later` and `carries_approved_work`. The third to fifth are each checked over all the named
  stones, and give the first at fault in the request. A text that isn't a mark is `not_in_plan`.
- Any other refusal about closures or postponements gives the first stone by week, then wall name,
  course and position. Postponed stones are placed again in that order too.
- A later stone that a postponement stages again can move even if no named stone is near it: its
  stage may be over a lowered limit, or a stone under it may have been approved since.
- If the clock is set back, a stone that a later package has replaced again can't be moved. It gets
  `stage_ended`, which keeps rule 8.
- The refusals for putting a stone back, in order, are `not_approved`, `changed`, `not_withdrawn`,
  `stage_begun`, `stone_changed`, `already_booked`, `clash`, `stage_full` and `week_closed`. Last is a
  stone on it that would come out first, which gives `clash` if it's in the same package, and may give
  `carries_approved_work` if it's in another.
- A stone that another package has replaced since this one's survey can't be put back, even once it
  has cured.
- A stone that wasn't postponed may be put back under another package's stone that comes out first,
  as it could be surveyed again and go later.

### Paperwork, accounts and sizes

- Within a stage, the paperwork lists stones from the bottom course up, and then in the survey's order.
- A stage sheet's `contacts` come from the wall as it's recorded today. The rest of it is fixed. So
  they can be wrong for a stone that has cured, once a correction has moved or renumbered it.
- In the CSV, a mark such as 3/1/1, which a spreadsheet would misread, has a ' before it.
- A disabled account can't be enabled again, and a forgotten password needs a new account.
- There may be 500 walls, each of 200 courses, 1,000 stones in a course and 20,000 in all, and
  10,000 packages, each from a survey of up to 2,000 entries. A stone's sides are 50 to 5,000 mm.
