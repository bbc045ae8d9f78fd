// Generated seasons of work, through the routes. The checks read only what the quarry and the
// masons are sent, so they cover the handlers and the JSON, where the proofs stop.
import format
import json { Json }
import time { Date }
import server/scenarios { day, kill, start, wait }
import ./limits { Limits }
import ./masonry { Wall }
import ./samples { entry, marking, pier, usual_limits }
import ./scenes { Team, new_team, put_wall, signed_in_team, with_server }

with scenarios

type Few = Int where 1 <= it <= 3
data Pick { course: Few, position: Few }
data Picks { first: Pick, second: Pick?, third: Pick? }

type Step =
  | draft(Picks, Few)
  | draft_and_approve(Picks, Few)
  | overtake(Picks, Few, Picks, Few)
  | approve(Few)
  | decline(Few)
  | withdraw(Few)
  | reinstate(Few)
  | overtake_withdrawn(Few, Picks, Few)
  | postpone(Few, Few)
  | close(Few, Few)
  | replan(Few)
  | raise_course(Few)
  | lengthen_stone(Few, Few)
  | mark_structural(Few, Few)
  | set_limits(Few, Few)
  | wait(Few)
  | crash

type Steps = List<Step> where it.size <= 20

data Listed is Json { stone: Text, structural: Bool }
data Draft is Json { revision: Int, accepted: List<Listed> }
data Cut is Json { stone: Text, length_mm: Int, height_mm: Int, depth_mm: Int, structural: Bool }
data Cuts is Json { stones: List<Cut> }
data Contacts is Json { touches: List<Text>, rests_on: List<Text> }

data Shown is Json {
  cut: format.Flat<Cut>,
  from_left_mm: Int,
  from_bottom_mm: Int,
  contacts: Contacts,
}

data Sheet is Json { stage: Int, first_day: Date, stones: List<Shown> }
data Sheets is Json { stages: List<Sheet> }

// A stone on a stage sheet, with the day numbers on which it comes out and on which it has cured.
// `delay` is how many days it has been postponed by.
data Job { package: Text, stage: Int, shown: Shown, out: Int, cured: Int, delay: Int = 0 }

fn Job.mark(self) -> Text { @shown.cut.value.stone }

fn Job.is_out_on(self, day_number: Int) -> Bool { @out <= day_number < @out + 7 }

// This goes by the sheets' measurements, which stay true of finished work when its marks don't.
fn Job.lies_on(self, lower: Job) -> Bool {
  (above, below) = (@shown, lower.shown)
  above.from_bottom_mm == below.from_bottom_mm + below.cut.value.height_mm + pier().joint_mm
    and above.from_left_mm < below.from_left_mm + below.cut.value.length_mm
    and below.from_left_mm < above.from_left_mm + above.cut.value.length_mm
}

type Season {
  team: Team,
  wall: Wall = pier(),
  limits: Limits = usual_limits,
  drafts: List<Text> = [],
  survey_mondays: Map<Text, Int> = Map(),
  declined: Set<(Text, Text)> = Set(),
  jobs: List<Job> = [],
  withdrawn: List<Job> = [],
  closed_day: Int? = none,
}

fn today() -> Int { time.date(Clock.now()).day_number() }

fn this_monday() -> Int { today() - (time.date(Clock.now()).weekday() - 1) }

fn in_weeks(count: Int) -> Text { "{Date.from_day_number(today() + 7 * count)}" }

fn Season.take_step(edit self, step: Step) {
  match step {
    :draft(picks, weeks) => _ = @upload(picks, weeks)
    :draft_and_approve(picks, weeks) => @approve_fresh(@upload(picks, weeks))
    :overtake(picks, weeks, rival_picks, rival_weeks) => {
      id = @upload(picks, weeks)
      @approve_fresh(@upload(rival_picks, rival_weeks))
      _ = @try_to_approve(id)
    }
    :approve(nth) => if @drafts.get(nth - 1) is some(id) { _ = @try_to_approve(id) }
    :decline(nth) => if @drafts.get(nth - 1) is some(id)
        and @draft(id).accepted.first() is some(listed) {
      expect @team.decline(id, listed.stone).status() == 200
      @declined.add((id, listed.stone))
    }
    :withdraw(nth) => if @jobs.get(@jobs.size - nth) is some(job) { @withdraw(copy job) }
    :reinstate(nth) => if @withdrawn.get(@withdrawn.size - nth) is some(job) {
      @reinstate(copy job)
    }
    :overtake_withdrawn(nth, picks, weeks) => {
      @take_step(:withdraw(nth))
      @take_step(:draft_and_approve(picks, weeks))
      @take_step(:reinstate(1))
    }
    :postpone(nth, weeks) => if @jobs.get(@jobs.size - nth) is some(job) {
      @postpone(copy job, weeks)
    }
    :close(weeks, days) => @close(today() + 7 * weeks + 3 * days - 13)
    :replan(nth) => if @drafts.get(nth - 1) is some(id) {
      expect @team.replan(id, in_weeks(0)).status() == 200
      @approve_fresh(id)
    }
    :raise_course(course) => @correct(wall => wall.courses[course - 1].height_mm += 70)
    :lengthen_stone(course, position) =>
      @correct(wall => wall.courses[course - 1].stones[position - 1].length_mm += 150)
    :mark_structural(course, position) =>
      @correct(wall => wall = marking(wall, [(course, position)]))
    :set_limits(most, curing) => {
      @limits = Limits { clearance_mm: 0, max_out_per_wall: most, curing_days: (curing - 1) * 5 }
      @team.set_limits(@limits)
    }
    :wait(count) => {
      wait(count * 5 * day)
      @team = signed_in_team()
    }
    :crash => {
      kill()
      start([])
    }
  }
}

fn Season.upload(edit self, picks: Picks, weeks: Few) -> Text {
  stones = [picks.first, picks.second else picks.first, picks.third else picks.first]
  id = @team.upload(stones.map(pick => entry(pick.course, pick.position)), in_weeks(weeks - 1))
  @drafts.insert(0, id)
  @survey_mondays[id] = this_monday()
  id
}

fn Season.draft(self, id: Str) -> Draft {
  json.decode<Draft>(@team.mason.get("/packages/{id}").body)
}

fn Season.correct(edit self, change: fn(edit Wall)) {
  var wall = @wall
  change(edit wall)
  reply = put_wall(@team.engineer, wall)
  if reply.status() == 200 {
    @wall = wall
  } else {
    // The stone that it names has to be one whose work hadn't cured when this week began.
    expect @jobs.any(job => job.cured > this_monday() and job.mark() == reply.text_at("stone"))
  }
}

// Nothing has happened since it was planned, so nothing can be in its way.
fn Season.approve_fresh(edit self, id: Str) {
  has_stones = not @draft(id).accepted.is_empty()
  expect @try_to_approve(id) == has_stones
}

fn Season.try_to_approve(edit self, id: Str) -> Bool {
  Draft { revision, accepted } = @draft(id)
  for listed in accepted.filter(listed => listed.structural) {
    expect @team.approve_stone(id, listed.stone, revision).status() == 200
  }

  status = @team.approve(id, revision).status()
  expect status is 200 | 409
  if status == 409 { return false }

  @drafts.retain(other => other != id)
  expect accepted.all(listed => not @declined.has((id, listed.stone)))
  @book(id, accepted.map(listed => listed.stone))
  true
}

// Reads a newly approved package's paperwork.
fn Season.book(edit self, id: Str, marks: [Text]) {
  var jobs = List<Job>()
  for sheet in json.decode<Sheets>(@team.mason.get("/packages/{id}/stage-sheets").body).stages {
    out = sheet.first_day.day_number()
    expect out >= today()
    expect sheet.stones.size + @jobs.count(job => job.out == out) <= @limits.max_out_per_wall
    jobs += sheet.stones.map(shown => Job {
      package: id,
      stage: sheet.stage,
      shown,
      out,
      cured: out + 7 + @limits.curing_days,
    })
  }

  cuts = json.decode<Cuts>(@team.mason.get("/packages/{id}/cutting-list").body).stones
  expect cuts.map(cut => cut.stone).sorted() == marks.sorted()
  expect jobs.size == cuts.size and cuts.all(cut => jobs.any(job => job.shown.cut.value == cut))
  @jobs += jobs
  for job in jobs {
    supports = @jobs.filter(other => job.shown.contacts.rests_on.has(other.mark()))
    expect supports.all(support => support.cured <= job.out)
  }
}

// From here on, the other checks take it that the stone was never booked.
fn Season.withdraw(edit self, job: Job) {
  id = job.package
  reply = @team.withdraw(id, job.mark(), @draft(id).revision)
  if job.out > today() {
    expect reply.status() == 200
    @jobs.retain(other => other != job)
    @withdrawn.push(job)
  } else {
    expect reply.text_at("error") == "stage_begun"
  }

  left = @jobs.filter(other => other.package == id)
  sheets = json.decode<Sheets>(@team.mason.get("/packages/{id}/stage-sheets").body).stages
  expect sheets.flat_map(sheet => {
    sheet.stones.map(shown => (sheet.stage, Int(sheet.first_day.day_number()), shown.cut.value))
  }) == left.map(other => (other.stage, other.out, other.shown.cut.value))

  expect json.decode<Cuts>(@team.mason.get("/packages/{id}/cutting-list").body).stones
    == left.map(other => other.shown.cut.value)
}

// Why a withdrawn stone has to stay out, or none if it has to be put back.
fn Season.why_kept_out(self, job: Job) -> Text? {
  if job.out <= today() { return "stage_begun" }
  now = @as_recorded(job)
  if now != Shown { ..job.shown, contacts: now.contacts } { return "stone_changed" }
  if @jobs.any(other => other.mark() == job.mark() and other.cured > @survey_mondays[job.package]) {
    return "already_booked"
  }

  if @jobs.any(other => {
    now.contacts.touches.has(other.mark())
      and other.cured > job.out
      and (other.out < job.cured or now.contacts.rests_on.has(other.mark()))
  }) {
    return "clash"
  }

  if @jobs.count(other => other.out == job.out) >= @limits.max_out_per_wall { return "stage_full" }
  if @closed_day is some(closed) and job.is_out_on(closed) { return "week_closed" }
  ahead = @jobs.filter(upper => upper.lies_on(job) and upper.out < job.cured)
  if ahead.any(upper => upper.package == job.package) { return "clash" }
  if ahead.any(upper => upper.out >= job.cured - job.delay) { return "carries_approved_work" }
  none
}

fn Season.reinstate(edit self, job: Job) {
  (id, expected) = (job.package, @why_kept_out(job))
  reply = @team.reinstate(id, job.mark(), @draft(id).revision)
  if expected is some(problem) {
    expect reply.text_at("error") == problem
    return
  }

  expect reply.status() == 200
  @withdrawn.retain(other => other != job)
  before = @jobs.filter(other => other.package == id)
  var after = List<Job>()
  for sheet in json.decode<Sheets>(@team.mason.get("/packages/{id}/stage-sheets").body).stages {
    for shown in sheet.stones {
      was = before.first_where(other => other.shown.cut == shown.cut) else job
      expect shown.cut == was.shown.cut and sheet.first_day.day_number() == was.out
      after.push(Job { ..was, stage: sheet.stage })
    }
  }

  expect after.size == before.size + 1 and after.filter(each => each.mark() != job.mark()) == before
  expect json.decode<Cuts>(@team.mason.get("/packages/{id}/cutting-list").body).stones
    == after.map(each => each.shown.cut.value)
  @jobs = @jobs.filter(other => other.package != id) + after
}

fn Season.close(edit self, day_number: Int) {
  date = "{Date.from_day_number(day_number)}"
  reply = @team.close([(date, date)])
  if @jobs.any(job => job.is_out_on(day_number) and today() < job.out + 7) {
    expect reply.text_at("error") == "week_booked"
  } else {
    expect reply.status() == 200
    @closed_day = day_number
  }
}

// Each pair of stones in which the upper waits for the lower, with their packages.
fn Season.waits(self) -> Set<Text> {
  Set.of(@jobs.flat_map(upper => {
    @jobs
      .filter(lower => upper.shown.contacts.rests_on.has(lower.mark()) and lower.cured <= upper.out)
      .map(lower => "{upper.package} {upper.mark()} {lower.package} {lower.mark()}")
  }))
}

fn Season.postpone(edit self, named: Job, weeks: Few) {
  (id, first_day, waited) = (named.package, max(today(), named.out + 7 * weeks), @waits())
  reply =
    @team.postpone(id, [named.mark()], "{Date.from_day_number(first_day)}", @draft(id).revision)
  if named.out + 7 <= today() {
    expect reply.text_at("error") == "stage_ended"
    return
  }

  if reply.status() == 409 {
    expect reply.text_at("error") == "carries_approved_work"
    expect waited.any(
      pair => pair.starts_with("{reply.text_at("package")} {reply.text_at("stone")} {id}")
    )
    return
  }

  before = @jobs.filter(job => job.package == id)
  @jobs.retain(job => job.package != id)
  for sheet in json.decode<Sheets>(@team.mason.get("/packages/{id}/stage-sheets").body).stages {
    out = sheet.first_day.day_number()
    for shown in sheet.stones {
      was = before.first_where(job => job.shown.cut == shown.cut) else panic("it was booked")
      expect out == was.out or (out > was.out and (was == named or was.out > named.out))
      expect was != named or out >= first_day
      days = out - was.out
      @jobs.push(Job {
        ..was,
        stage: sheet.stage,
        out,
        cured: was.cured + days,
        delay: was.delay + days,
      })
    }
  }

  after = @jobs.filter(job => job.package == id)
  expect after.map(job => job.mark()).sorted() == before.map(job => job.mark()).sorted()
  expect @waits().has_all(waited)
  stage_days = Set.of((after + @withdrawn).filter(job => job.package == id).map(job => job.out))
  for job in after {
    expect job.stage == stage_days.count(out => out <= job.out)
    expect before.any(was => was.mark() == job.mark() and was.out == job.out)
      or @jobs.count(other => other.out == job.out) <= @limits.max_out_per_wall
  }
}

fn Season.as_recorded(self, job: Job) -> Shown {
  json.decode<Shown>(@team.mason.get(job.mark().replace("pier/", "/walls/pier/stones/")).body)
}

// Compares the work that is still to cure with the wall as it's recorded today.
fn Season.check_open_jobs(self) {
  open = @jobs.filter(job => job.cured > today())
  expect Set.of(open.map(job => job.mark())).size == open.size
  for job in open {
    expect job.out + 7 <= today() or @closed_day is not some(closed) or not job.is_out_on(closed)
    now = @as_recorded(job)
    expect now == Shown { ..job.shown, contacts: now.contacts }
    for other in open.filter(other => now.contacts.touches.has(other.mark())) {
      expect job.cured <= other.out or other.cured <= job.out
    }
  }
}

test "whatever is done in a season, the paperwork is safe to work from" (
  most: Few,
  curing: Few,
  steps: Steps,
) {
  set_time_limit(5m)
  with_server(() => {
    var season = Season { team: new_team() }
    season.take_step(:set_limits(most, curing))
    for step in steps {
      season.take_step(step)
      season.check_open_jobs()
    }
  })
}
