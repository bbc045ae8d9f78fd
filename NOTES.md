# Notes

## What must always hold

1. Two touching stones are never out in the same stage, counting packages already approved.
2. No stone comes out while a neighbor's mortar is curing, or beyond the engineer's other limits.
3. Every accepted stone, even one that was put back, is in exactly one stage, and once on the
   cutting list.
4. A structural stone is never in an approved package without the engineer's approval of that stone.
5. Only an engineer approves, and what is approved is the plan that they read. An approved package
   changes only by the engineer withdrawing a stone whose stage hasn't begun, moving stones later
   from stages that haven't ended, or putting back one withdrawn stone before its stage begins, which
   moves no other.
6. Nothing on a survey is dropped silently: each entry is accepted, or refused with a reason.
7. Until it has cured, a stone in approved work is as its wall's record has it.
8. A stone is never in two approved packages, unless it had cured before the second was surveyed.
9. A stone that the engineer declines stays out of its package.
10. A place stops being structural only when the engineer names it.
11. No stone is approved to come out before an already approved stone that it rests on has cured.
12. No approved stone whose stage hasn't ended is in a closed week.
13. After a postponement, every stone that waited for its support still does.
14. No correction renumbers a stone in approved work before it has cured, or a structural stone
    unless the engineer names it.
15. No package approves or puts back a stone at a place that was renumbered after its survey was
    uploaded.
16. A request for a preview never moves a stone.

## Other rules that a user would notice

- A stage is one calendar week, Monday to Sunday, and all packages share one calendar. A stone
  counts as out for the whole of its week.
- Work starts on the first Monday on or after a survey's `start`. Dates are in UTC.
- The engineer has to set all three limits before a survey is taken. There are no defaults.
- Stones are staged from the bottom course up, each in the first week that's allowed. That isn't
  always the fewest stages. Weeks with no work are left out, and each package numbers its own stages.
- A stone rests on one in the course below if their faces overlap, by however little.
- Stones that meet only at a corner touch, and neither rests on the other.
- Stones of two walls never touch. Faces that are bonded at a corner should be recorded as one wall,
  unfolded. Its two ends still don't touch.
- Recorded sizes are the sizes to cut. They leave out the joints, and nothing is added for dressing.
- The clearance is measured from the far side of a joint, so it reaches one joint further.
- A draft books nothing. Approval is refused if its first stage has begun, the limits or one of its
  stones have changed, or approved work or a closure is now in the way. It then has to be replanned.
- The quarry gets no notice. A package can be approved on the Monday of its first stage.
- Replanning drops the approvals of single stones. Declining a stone keeps the others' weeks and
  approvals. Both make a new revision.
- Approved work is taken to keep to its dates, even if it runs late on site, unless it's postponed.
- `week_closed` comes just before `needs_approval`. Where a refusal about closures or postponements
  gives the first stone, that's by week, then wall name, course and position. Postponed stones are
  placed again in that order too.
- Opening a closed week moves nothing. Work that closures would push off the calendar gets 400
  `too_late`.
- A postponement's query is refused before its caller's role is, as a malformed body is.
- Repeats count towards a postponement's 2,000 marks, so a list of 2,001 gets 400 whatever is in it.
- A postponement's refusals, in order, are `not_approved`, `changed`, `not_in_plan`, `stage_ended`,
  `not_later` and `carries_approved_work`. The third to fifth are each checked over all the named
  stones, and give the first at fault in the request. A text that isn't a mark is `not_in_plan`.
- A later stone that a postponement lifts is placed under today's rules, so it can move even if no
  named stone is near it: its stage may be over a lowered limit, or a stone under it may have been
  approved since.
- A postponement leaves a package's `limits` as they were approved. Within a stage, the paperwork
  still lists stones from the bottom course up, and then in the survey's order.
- If the clock is set back, a stone that a later package has replaced again can't be moved. It gets
  `stage_ended`, which keeps rule 8.
- A stone can be withdrawn until the Monday of its stage begins. The refusals, in order, are
  `not_approved`, `changed`, `not_in_plan` and `stage_begun`.
- A withdrawal makes a new revision, and the package stays approved even if no stone is left. The
  others keep their weeks, stage numbers and approvals, and an emptied stage is left out.
- A withdrawn stone is listed as refused, with who withdrew it and when. Its package no longer books
  it for any rule, so its record can be corrected, and another package can take it.
- A withdrawn stone can be put back until the Monday of its stage begins, and only in that week. The
  refusals, in order, are `not_approved`, `changed`, `not_withdrawn`, `stage_begun` and
  `stone_changed`. Then come `already_booked`, `clash`, `stage_full` and `week_closed`. Last is a stone
  on it that would come out first, which gives `clash` if it's in the same package, and otherwise
  `carries_approved_work`.
- A stone that another package has replaced since this one's survey can't be put back, even once it
  has cured.
- Putting a stone back counts as approving it under rule 11. So it has to wait for each approved stone
  under it, even one that was approved after it first was.
- A stone that's put back has a postponed stone's limits: its own curing time, today's
  `max_out_per_wall`, and the larger of today's clearance and its package's. So tighter limits can
  keep it out though no other work has changed.
- A stone may be put back under another package's stone that comes out first, as it could be surveyed
  again and go later, unless it's only later because it was postponed (rule 13).
- A stone is refused as `already_booked` if an approved package has it, unless its mortar had cured
  by the Monday of the week in which the survey was uploaded.
- New limits apply to new work, and approved stones keep their weeks. New work uses today's
  clearance, even if it's less than approved work was planned with. It waits for an approved stone's
  own curing time, even if today's is longer.
- A wall can't be removed. A correction can't move, resize, renumber, mark or unmark a stone in
  approved work until the first Monday on which it has cured.
- A caretaker may mark a stone as structural. Only an engineer may unmark, move, resize or renumber one.
- A correction's other refusals come before `would_unmark`. Marks in `unmark` that the correction
  doesn't unmark or renumber are ignored.
- For renumbering, a stone is moved if its face starts elsewhere, along the wall or up it, and resized
  if its length, height or depth changes. A new structural mark is neither.
- A correction that's saved while an upload is being planned counts as one after the upload.
- A draft's structural stone can still be approved singly once it has changed or been renumbered. The
  draft itself can't be, and a replan drops that approval.
- At a place that no correction has renumbered, a replan keeps a stone that lies just where it did. It
  keeps one that has moved or changed size only if it overlaps where it was, and its wall has as
  many courses, and its course as many stones. Any other is refused as `renumbered` too. A stone that
  fails that check takes with it that wall's entries that had no stone. They stay refused, and need a
  new survey.
- A stage sheet's `contacts` come from the wall as it's recorded today. The rest of it is fixed. So
  they can be wrong for a stone that has cured, once a correction has moved or renumbered it.
- In the CSV, a mark that a spreadsheet would misread, such as 3/1/1, has a ' before it.
- A disabled account can't be enabled again, and a forgotten password needs a new account.
- There may be 500 walls, each of 200 courses, 1,000 stones in a course and 20,000 in all, and
  10,000 packages, each from a survey of up to 2,000 entries. A stone's sides are 50 to 5,000 mm.
