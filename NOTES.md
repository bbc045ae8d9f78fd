# Notes

## Open questions about the spec

Each has the answer that the program gives for now.

1. **What is "the same stage" for two packages?** A stage is one calendar week, Monday to Sunday,
   so all packages share one calendar. A stone counts as out for the whole of its week.
2. **What are the "limits on neighboring removals"?** A clearance around each stone that is out or
   curing, and a most stones out of one wall in a stage. The engineer has to set both, and the
   curing time, since there are no safe defaults.
3. **Do stones that meet only at a corner touch?** Yes, as that's the safer reading. Neither rests
   on the other.
4. **Can stones of two walls touch?** No, since the spec doesn't say how walls meet. Faces that are
   bonded at a corner should be recorded as one wall, unfolded. Its two ends still don't touch.
5. **What if work on site runs late, or is called off?** The service assumes that approved work
   keeps to its dates. An approved package can't be moved or canceled.

## What must always hold

1. Two touching stones are never out in the same stage, counting packages already approved.
2. No stone comes out while a neighbor's mortar is curing, or beyond the engineer's other limits.
3. Every accepted stone is in exactly one stage, and once on the cutting list.
4. A structural stone is never in an approved package without the engineer's approval of that stone.
5. Only an engineer approves, and what is approved is the plan that they read. It never changes.
6. Nothing on a survey is dropped silently: each entry is accepted, or refused with a reason.
