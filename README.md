# Viaduct stone repair packages

This HTTP service plans the replacement of a viaduct's stones. Caretakers record each wall, and a
surveyor uploads the stones to replace. The service checks them against the masonry, and divides the
work into weekly stages under the engineer's limits. Once the engineer approves that package, it
yields a cutting list for the quarry and stage sheets for the masons.

This page says how to run it and use it, and then what is proved and what is only tested. NOTES.md has
the finer rules.

## Running it

    stet build
    ADMIN_NAME=admin ADMIN_PASSWORD='a long password' tmp/main

It listens on `HOST` (127.0.0.1) and `PORT` (8080), and saves its data in `DATA` (data/). The admin
is added at the first start, and adds everyone else. In another shell, this adds an engineer, records
a wall, uploads a survey and approves it:

```sh
url=http://127.0.0.1:8080
field() { sed "s/.*\"$1\":\"\([^\"]*\)\".*/\1/"; }
log_in() { curl -s $url/login --json '{"name":"'$1'","password":"a long password"}' | field token; }
call() { curl -s -w '\n' -X $1 $url$2 -H "Authorization: Bearer $token" ${3:+--json "$3"}; }

token=$(log_in admin)
call POST /people '{"name":"isla","password":"a long password","role":"engineer"}'

token=$(log_in isla)
call PUT /limits '{"clearance_mm":300,"max_out_per_wall":4,"curing_days":7}'
call PUT /walls/north-pier '{"joint_mm":10,"courses":[
  {"height_mm":300,"stones":[{"length_mm":600,"depth_mm":400},{"length_mm":900,"depth_mm":400}]},
  {"height_mm":250,"offset_mm":200,"stones":[{"length_mm":800,"depth_mm":400,"structural":true}]}]}'

id=$(call POST /packages '{"title":"Frost damage","start":"2035-04-02","stones":[
  {"wall":"north-pier","course":1,"position":2,"note":"cracked"},
  {"wall":"north-pier","course":2,"position":1},
  {"wall":"north-pier","course":1,"position":2,"note":"spalled"}]}' | field id)
call GET /packages/$id

call POST /packages/$id/stones/north-pier/2/1/approval '{"revision":1}'
call POST /packages/$id/approval '{"revision":1}'
call GET /packages/$id/stage-sheets
call GET /packages/$id/cutting-list.csv
```

The last call prints the cutting list:

```csv
stone,length_mm,height_mm,depth_mm,structural,needed_by
north-pier/1/2,900,300,400,false,2035-04-02
north-pier/2/1,800,250,400,true,2035-04-16
```

The two entries for 1/2 have been merged. The stone 2/1 rests on it, so it waits until that stage is
over and its mortar has cured.

## Routes

The roles are `mason`, `caretaker`, `surveyor` and `engineer`. An engineer may also do what a
caretaker or a surveyor may. The admin only manages accounts. "All" is everyone who is signed in.

| Route | Who | What |
|-|-|-|
| `POST /login`, `POST /logout` | | Starts or ends a session |
| `PUT /me/password` | all | Takes `old_password` and `new_password` |
| `GET /people`, `POST /people`, `DELETE /people/:id` | admin | Lists, adds or disables people |
| `PUT /walls/:name` | caretaker | Records or corrects a wall |
| `GET /walls`, `GET /walls/:name` | all | Lists the walls, or shows one as recorded |
| `GET /walls/:name/stones/:course/:position` | all | What a stone touches, rests on and carries |
| `PUT /limits` | engineer | Sets the limits, which `GET /limits` shows to all |
| `PUT /closures` | engineer | Replaces the closed periods, which `GET /closures` shows to all |
| `POST /packages` | surveyor | Uploads a survey, which makes a draft |
| `GET /packages?from=&limit=` | all | Lists packages, newest first. `from` is the last page's `next` |
| `GET /packages/:id` | all | Each accepted stone's week, and each refused stone's reason |
| `POST /packages/:id/replan` | surveyor | Checks and stages a draft again, from a new `start` |
| `DELETE /packages/:id` | surveyor | Discards a draft |
| `POST /packages/:id/stones/:wall/:course/:position/approval` | engineer | Approves a structural stone |
| `DELETE /packages/:id/stones/:wall/:course/:position` | engineer | Declines a stone |
| `POST /packages/:id/approval` | engineer | Approves the package |
| `POST /packages/:id/stones/:wall/:course/:position/withdrawal` | engineer | Withdraws an approved stone before its stage. Takes the `revision` |
| `POST /packages/:id/stones/:wall/:course/:position/reinstatement` | engineer | Puts a withdrawn stone back before its stage. Takes the `revision` |
| `POST /packages/:id/postponement` | engineer | Moves approved stones later, or previews that |
| `GET /packages/:id/cutting-list`, `…/cutting-list.csv`, `…/stage-sheets` | all | Once it's approved |
| `GET /healthz` | | Whether it's up |

A refusal has an `error` code, a `message`, and often the `field` or `stone` at fault. A package's
`revision` goes up whenever its plan changes. A request to approve, withdraw, postpone or put back
gives the revision that the engineer read, and gets 409 `changed` if that's out of date.

**Only a postponement has a preview. The other routes that write ignore a query,** so a withdrawal, an
approval or a replan with `?preview=true` is really made.

## Keeping the record of the walls

### Recording a wall

A wall's rows of stones are its courses. They go from the bottom up and their stones from left to
right, both counted from 1. So a stone's mark is like `north-pier/2/1`. A course may have an
`offset_mm` from the wall's left edge, and a stone an `opening_before_mm`, as for an arch. The recorded
sizes are the sizes to cut. They leave out the joints, and nothing is added for dressing.

### Correcting a wall

A correction replaces the whole wall. If it would move, resize, drop, mark or unmark a stone in
approved work that hasn't cured, it gets 409 `in_approved_work`.

A caretaker may mark a stone as structural, but only an engineer may then change it. If a correction
unmarks, drops or renumbers a place that is structural, the engineer has to name that place, as in
`"unmark":["north-pier/2/1"]`. Otherwise nothing is saved, and the answer is 409 `would_unmark`, with
the first such `stone` by course and position. The list isn't stored.

### When a correction renumbers stones

Stones have no names but their places, and a correction can give a place to another stone. So it
**renumbers** these places, whether or not they have stones:

- If it changes a course's number of stones: the first place there whose stone it moves or resizes,
  and every place to its right.
- If it changes the number of courses: every place in the lowest course where it moves or resizes a
  stone, and in all courses above.

Only adding or dropping stones at the right end, or courses at the top, renumbers nothing. A
renumbered place counts as changed, even if its record looks the same:

- If it's in approved work that hasn't cured, the correction gets 409 `in_approved_work`.
- If it was structural, a caretaker gets 403, and an engineer has to name it in `unmark`. The wall is
  then saved as sent, so the engineer has to mark the structural stone at its new place.
- A package that was uploaded before the correction can never take it, even if the old record is
  restored. A replan refuses it as `renumbered`, unless it's declined. Approving a draft that plans
  it, or putting it back, gets 409 `stone_changed`. A new survey may name it.

**A record can't always show which stone is which, so that rule has limits.** Among equal stones or
courses, the one added or dropped is taken to be the last. A correction that keeps both numbers, as
when a course gains one stone and loses another, can pass for remeasuring. Either way a mark can come
to name another stone, even a declined one, so after such a correction check the approved work and
the structural marks, and upload new surveys. Corrections that were made before the service had this
rule don't count.

## Planning and approving work

A stage is one calendar week, from Monday to Sunday in UTC, and all packages share that calendar. A
stone counts as out for the whole of its week.

### Setting the limits

The engineer has to set all three limits before a survey is taken. Stones that touch, or are within
`clearance_mm` of each other, are neighbors. They're never out in the same stage, and `curing_days`
pass between the end of one's stage and the start of the other's. A stage has at most
`max_out_per_wall` stones out of one wall. All three count approved packages too. New limits apply to
new work, and approved stones keep their weeks.

### Closing weeks

The closures are up to 200 periods, as in `{"closures":[{"from":"2035-11-01","to":"2036-03-15"}]}`,
and each includes both dates. A week is closed, on every wall, if any of its days is in one. Staging
skips closed weeks, and curing runs on through them. Approving a draft with a stone in one gets 409
`week_closed`. Closing an approved stone's week before it has ended gets 409 `week_booked`, with the
`stone` and its `package`.

### Uploading a survey

An upload makes a draft package. Repeated entries are merged, and each stone is either refused with a
reason or given a week, from the first Monday on or after the survey's `start`. An upload that's sent
again with the same `idempotency-key` header makes only one package.

A stone waits until each stone that it rests on has cured, whether that's in its own package or in
an approved one. Approving a draft that wouldn't wait gets 409 `clash`. Work that's already approved
keeps its weeks, and a stone under it may still be surveyed and go later.

### Approving a draft

The engineer approves each structural stone singly, and then the package. They may first decline a
stone, which then stays out of that package. The others keep their weeks and approvals. **Declining
takes no revision,** so it goes through even if the plan has changed since the engineer read it.

A draft books nothing. Its approval is refused if its first day has passed, the limits or one of its
stones have changed, or approved work or a closure is now in the way. It then has to be replanned,
which drops the approvals of single stones.

**Any surveyor may discard any draft, and a new upload doesn't remember its declined stones.**

## Changing approved work

The service takes approved work to keep to its dates, even if it runs late on site, unless it's
postponed. The stage sheets and the JSON cutting list give the package's `revision`, and as `withdrawn`
the marks in the order withdrawn, so that a copy that's out of date can be told from the current one.

### Withdrawing a stone

A stone can be withdrawn until the Monday of its stage begins. It leaves the stage sheets and both
forms of the cutting list, and is listed as refused, with who withdrew it and when. The others keep
their weeks and approvals. A withdrawn stone books nothing, so its record can be corrected, and
another package can take it or its week.

**A withdrawal can't always be undone, even at once,** since the stone is checked again when it's
put back.

### Postponing stones

A postponement is like `{"revision":1,"stones":["north-pier/1/2"],"start":"2035-04-09"}`, with 1 to
2,000 marks. Those stones are staged again from `start`. So are the package's stones in weeks after
the earliest of them, each from its old week. They're placed as new work is, but keep their own
curing time, and use the larger of today's clearance and their package's. The revision goes up,
approvals stay, and the paperwork has the new dates.

The answer has the package's summary, and as `moved` each `stone` whose Monday changed, `from` and
`to`. A moved stone shows `postponed` in its package, with `by` and `at` for its latest move, and as
`from` the Monday first approved. With `"preview":true` in the body, nothing is saved. A postponement
with any query parameter, even `?preview=true`, gets 400 and saves nothing.

If another package's stone waited for a moved one under it, and no longer would, the answer is 409
`carries_approved_work`, with that `stone` and its `package`. Postpone that one first.

**A stage counts as done once it has ended,** so postpone its stones before its Sunday is over, in UTC.

**The service takes the engineer's word that a postponed stone is still in the wall.** So a stone
whose stage has begun can be postponed and then withdrawn. If it was really replaced, nothing then
protects its mortar.

### Putting a stone back

A withdrawn stone can be put back until the Monday of its stage begins. It returns to the week from
which it was withdrawn, and to its old place on the paperwork. It shows `reinstated`, with `by` and
`at` for the latest time. For a structural stone, the request is also that engineer's approval of it.

It gets 409 `stone_changed` if its wall's record no longer has it as it was approved. **A stone that
was withdrawn before the service could put stones back gets `stone_changed` too,** since its sizes
weren't kept. It needs a new survey.

It has the limits that a postponed stone has, and has to wait for each approved stone under it, even
one that was approved after it was. So it can get 409 `already_booked`, `clash`, `stage_full` or
`week_closed`, and the limits can keep it out though no other work has changed. If it was postponed,
and another package's stone on it would have waited for its first week but doesn't for this one, it
gets `carries_approved_work`, with that `stone` and its `package`.

## What's proved

SPEC.md makes three promises, and this is what's proved of each.

1. **Two touching stones are never out in the same stage.** Whatever requests are made, two approved
   stones of one wall that touch are in different stages, and the first cures before the second comes
   out, in one package or across several. This supposes that the clock isn't set back: if it's weeks
   ahead while a wall is corrected, and is then put right, two stones that touch can be approved for
   the same stage. It goes by the wall's record, so it shares the limits of the rule for renumbering.
2. **Every accepted stone is in exactly one stage, and once on the cutting list.** Each stone on a
   package's survey is either refused, or in the plan once. A plan's stages hold each of its stones
   once, and its cutting list has one line for each. Sending those as JSON and CSV is only tested.
3. **A structural stone always needs the engineer's individual approval.** No package is approved
   without an approval of each of its structural stones, and no request raises its count of those by
   more than one. A structural stone that's put back is approved by the engineer who does so.

The proofs take the server library's word for how rows are stored, and for who is signed in. In them,
a stone has "cured" after the curing time that its package was planned with, even if today's is longer.

### For every route

These also hold whatever requests are made, and a route that's added later has to prove them too. The
first three suppose that the clock isn't set back.

- Until it has cured, each approved stone has the position, size and structural mark that its wall's
  record gives it, however the wall is corrected. No correction renumbers it.
- No stone is approved or put back to come out before an already approved stone that it rests on has
  cured. The lower stone can still come out later, if it's approved or put back after the upper one.
- No approved stone whose stage hasn't ended is in a closed week.
- An approved stone that waits for one under it, in any package, still does after a postponement.
- The number of stones out of a wall in a week, over all approved packages, never rises to more than
  `max_out_per_wall`. A week may stay over a limit that was lowered later.
- A mark is in two approved packages only if its first replacement had cured by the day on which
  the second survey was uploaded. An old survey that's uploaded again after that counts as new.
  This goes by marks, so it shares the limits of the rule for renumbering.
- Each change records just the places that it renumbers, and none is forgotten. No package approves
  or puts back a stone at a place that was renumbered by a correction that its survey hadn't seen.
  That an upload notes just the corrections made so far is only tested.
- A plan keeps the engineer's clearance and curing time within itself, and a stone waits for those
  in its package that it rests on. When it's approved, its limits are the current ones, its first
  day hasn't passed, and it keeps that clearance from all work approved so far.
- Only an engineer approves, withdraws, postpones or puts back, and it's recorded against their own
  account. Only an engineer sets the limits or closures, or unmarks, moves, resizes or renumbers a
  structural stone.
- A plan can't change without a new revision. A stone loses its approval if its size or position in
  the plan changes. It also does if its week changes, unless that's by a postponement.
- An approved package changes in only three ways:
  - One stone is withdrawn before the Monday of its stage. The others keep their weeks and approvals.
  - Stones are moved later, from stages that haven't ended. All keep their approvals and curing time.
  - One withdrawn stone is put back as it was, before the Monday of its stage. No other moves.

### For single functions

These are proved of the functions that do the work. That the routes pass them the right values, and
send what they return, is only tested.

- A stone lies where the record's heights, lengths, joints, offsets and openings put it. Two stones
  touch just if they follow each other in a course with no opening between, or are in adjacent
  courses and at most a joint apart along the wall. A stone rests on just those in the course below
  whose faces it overlaps.
- When repeats are merged, each entry's number is kept with its stone. Planning refuses a stone just
  if it was declined, was found to be renumbered, is already booked or isn't in the masonry, and
  gives that reason.
- A replan is checked and staged as an upload is, from the same survey, and leaves out each mark
  that was declined. A mark that stays in the plan is on a stone that overlaps where it was before.
  A planned stone that is unchanged stays in, unless it has been booked or renumbered meanwhile.
- Approval needs the current revision. A draft that has stones and meets the rules above is
  approved, unless one of its stones is already booked (see NOTES.md).
- A withdrawal succeeds just if the package is approved, the revision is current, and the stone is in
  the plan, in a stage that hasn't begun.
- Postponing or putting back needs the current revision, and adds one to it. A stone that's moved or
  put back keeps the larger of today's clearance and its package's from approved work.
- Withdrawing a stone or putting it back doesn't change which weeks count as the package's stages.
- A list of closures that's well formed is refused just if it closes an approved stone's week that
  hasn't ended. Staging puts no stone in a closed week.
- A postponement moves only the named stones and those in weeks after the earliest of them. A named
  one goes no earlier than the `start`. Each moved stone records the week first approved for it.
- A correction is refused just if it changes or renumbers approved work that hasn't cured, does that
  to a structural stone without being an engineer's, or unmarks, drops or renumbers a structural place
  that `unmark` doesn't name. It gets `would_unmark` just if that last is its only fault. No route can
  save a wall without these checks.

## What's checked at each change

A change that would break one of these saves nothing.

- A package keeps its survey and its declined stones, even if one is declined during a replan.
- No survey counts as having seen a correction that is still to come.
- There are at most 500 walls and 10,000 packages.

## What's only tested

- What the cutting lists and stage sheets say is tested as JSON and CSV. Generated seasons of uploads,
  approvals, withdrawals, reinstatements, postponements, closures, corrections, new limits and
  crashes are judged from that paperwork.
- The marks in a stone's `contacts` are compared with a drawing of uneven courses on squared paper.
- Generated corrections test that a declined stone doesn't come back under another mark, within the
  limits of the rule for renumbering. They also test which entries a replan gives as `renumbered`, and
  that a new survey may name them, among stones that differ and among stones that look alike.
- A slow model checks that planning and postponing find a week for each stone, and the first that's
  allowed.
- Tests show that a fair postponement is accepted, which stones its marks name, what `moved` says, and
  that one with a preview or a query saves nothing.
- They show that a stone is put back whenever nothing is in its way, at its old place within its stage.
- They show that a survey's notes are kept, and the name and time that are given as `by` and `at`.
- They show what each role is refused, which refusal comes first, and which stone and package it gives.
- Simulations try approvals, withdrawals, reinstatements, postponements, closures, replans and
  corrections at the same time. They also try crashes, power cuts and full disks.
- test/run.stet sends the largest walls, surveys, renumberings, postponements and reinstatements
  through the built server.
- slow/booked.stet books 160,000 stones, and 160 of the wordiest surveys. The gate in .ci/run leaves it
  out, so run it after `stet build`:

      DATA=$(mktemp -d) PROGRAM=tmp/main PORT=8090 URL=http://127.0.0.1:8090 stet run slow/booked.stet
