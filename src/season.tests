// Generated seasons of work, through the routes. The checks read only what the quarry and the
// masons are sent, so they cover the handlers and the JSON, where the proofs stop.
import format
import json { Json }
import time { Date }
import server/scenarios { day, kill, start, wait }
import ./limits { Limits }
import ./masonry { Wall }
import ./samples { entry, marking, pier, usual_limits }
import ./scenes { Team, new_team, put_wall, signed_in_team, with_server }

with scenarios

type Few = Int where 1 <= it <= 3
data Pick { course: Few, position: Few }
data Picks { first: Pick, second: Pick?, third: Pick? }

type Step =
  | draft(Picks, Few)
  | draft_and_approve(Picks, Few)
  | overtake(Picks, Few, Picks, Few)
  | approve(Few)
  | decline(Few)
  | withdraw(Few)
  | reinstate(Few)
  | overtake_withdrawn(Few, Picks, Few)
  | postpone(Few, Few)
  | close(Few, Few)
  | replan(Few)
  | raise_course(Few)
  | lengthen_stone(Few, Few)
  | mark_structural(Few, Few)
  | set_limits(Few, Few)
  | wait(Few)
  | crash

type Steps = List<Step> where it.size <= 20

data Listed is Json { stone: Text, structural: Bool }
data Draft is Json { revision: Int, accepted: List<Listed> }
data Cut is Json { stone: Text, length_mm: Int, height_mm: Int, depth_mm: Int, structural: Bool }
data Cuts is Json { stones: List<Cut> }
data Contacts is Json { touches: List<Text>, rests_on: List<Text> }

data Shown is Json {
  cut: format.Flat<Cut>,
  from_left_mm: Int,
  from_bottom_mm: Int,
  contacts: Contacts,
}

data Sheet is Json { stage: Int, first_day: Date, stones: List<Shown> }
data Sheets is Json { stages: List<Sheet> }

// A stone on a stage sheet, with the day number on which it comes out.
data Line { stage: Int, out: Int, shown: Shown }

// A booked stone, with the day numbers on which it comes out and on which it has cured. `delay` is
// how many days it has been postponed by.
data Job { package: Text, stage: Int, shown: Shown, out: Int, cured: Int, delay: Int = 0 }

data PackageStone { package: Text, mark: Text }

// The upper stone rests on the lower, and doesn't come out until that has cured.
data Wait { upper: PackageStone, lower: PackageStone }

fn Job.mark(self) -> Text { @shown.cut.value.stone }

fn Job.stone(self) -> PackageStone { PackageStone { package: @package, mark: @mark() } }

fn Job.moved_to(self, line: Line) -> Job {
  days = line.out - @out
  Job { ..self, stage: line.stage, out: line.out, cured: @cured + days, delay: @delay + days }
}

fn Job.is_out_on(self, day_number: Int) -> Bool { @out <= day_number < @out + 7 }

// This goes by the sheets' measurements, which stay true of finished work when its marks don't.
fn Job.lies_on(self, lower: Job) -> Bool {
  (above, below) = (@shown, lower.shown)
  above.from_bottom_mm == below.from_bottom_mm + below.cut.value.height_mm + pier().joint_mm
    and above.from_left_mm < below.from_left_mm + below.cut.value.length_mm
    and below.from_left_mm < above.from_left_mm + above.cut.value.length_mm
}

type Season {
  team: Team,
  wall: Wall = pier(),
  limits: Limits = usual_limits,
  drafts: List<Text> = [],
  survey_mondays: Map<Text, Int> = Map(),
  declined: Set<PackageStone> = Set(),
  jobs: List<Job> = [],
  withdrawn: List<Job> = [],
  closed_day: Int? = none,
}

fn today() -> Int { time.date(Clock.now()).day_number() }

fn this_monday() -> Int { today() - (time.date(Clock.now()).weekday() - 1) }

fn in_weeks(count: Int) -> Text { "{Date.from_day_number(today() + 7 * count)}" }

fn Season.take_step(edit self, step: Step) {
  match step {
    :draft(picks, weeks) => _ = @upload(picks, weeks)
    :draft_and_approve(picks, weeks) => @approve_fresh(@upload(picks, weeks))
    :overtake(picks, weeks, rival_picks, rival_weeks) => {
      id = @upload(picks, weeks)
      @approve_fresh(@upload(rival_picks, rival_weeks))
      _ = @try_to_approve(id)
    }
    :approve(nth) => if @drafts.get(nth - 1) is some(id) { _ = @try_to_approve(id) }
    :decline(nth) => if @drafts.get(nth - 1) is some(id)
        and @draft(id).accepted.first() is some(listed) {
      expect @team.decline(id, listed.stone).status() == 200
      @declined.add(PackageStone { package: id, mark: listed.stone })
    }
    :withdraw(nth) => if @jobs.get(@jobs.size - nth) is some(job) { @withdraw(copy job) }
    :reinstate(nth) => if @withdrawn.get(@withdrawn.size - nth) is some(job) {
      @reinstate(copy job)
    }
    :overtake_withdrawn(nth, picks, weeks) => {
      @take_step(:withdraw(nth))
      @take_step(:draft_and_approve(picks, weeks))
      @take_step(:reinstate(1))
    }
    :postpone(nth, weeks) => if @jobs.get(@jobs.size - nth) is some(job) {
      @postpone(copy job, weeks)
    }
    :close(weeks, days) => @close(today() + 7 * weeks + 3 * days - 13)
    :replan(nth) => if @drafts.get(nth - 1) is some(id) {
      expect @team.replan(id, in_weeks(0)).status() == 200
      @approve_fresh(id)
    }
    :raise_course(course) => @correct(wall => wall.courses[course - 1].height_mm += 70)
    :lengthen_stone(course, position) =>
      @correct(wall => wall.courses[course - 1].stones[position - 1].length_mm += 150)
    :mark_structural(course, position) =>
      @correct(wall => wall = marking(wall, [(course, position)]))
    :set_limits(most, curing) => {
      @limits = Limits { clearance_mm: 0, max_out_per_wall: most, curing_days: (curing - 1) * 5 }
      @team.set_limits(@limits)
    }
    :wait(count) => {
      wait(count * 5 * day)
      @team = signed_in_team()
    }
    :crash => {
      kill()
      start([])
    }
  }
}

fn Season.upload(edit self, picks: Picks, weeks: Few) -> Text {
  stones = [picks.first, picks.second else picks.first, picks.third else picks.first]
  id = @team.upload(stones.map(pick => entry(pick.course, pick.position)), in_weeks(weeks - 1))
  @drafts.insert(0, id)
  @survey_mondays[id] = this_monday()
  id
}

fn Season.draft(self, id: Str) -> Draft {
  json.decode<Draft>(@team.mason.get("/packages/{id}").body)
}

fn Season.correct(edit self, change: fn(edit Wall)) {
  var wall = @wall
  change(edit wall)
  reply = put_wall(@team.engineer, wall)
  if reply.status() == 200 {
    @wall = wall
  } else {
    // The stone that it names has to be one whose work hadn't cured when this week began.
    expect @jobs.any(job => job.cured > this_monday() and job.mark() == reply.text_at("stone"))
  }
}

// Nothing has happened since it was planned, so nothing can be in its way.
fn Season.approve_fresh(edit self, id: Str) {
  has_stones = not @draft(id).accepted.is_empty()
  expect @try_to_approve(id) == has_stones
}

fn Season.try_to_approve(edit self, id: Str) -> Bool {
  Draft { revision, accepted } = @draft(id)
  for listed in accepted.filter(listed => listed.structural) {
    expect @team.approve_stone(id, listed.stone, revision).status() == 200
  }

  status = @team.approve(id, revision).status()
  expect status is 200 | 409
  if status == 409 { return false }

  @drafts.retain(other => other != id)
  expect accepted.all(listed => not @declined.has(PackageStone { package: id, mark: listed.stone }))
  @book(id, accepted.map(listed => listed.stone))
  true
}

// Reads a package's stage sheets. They and its cutting list have to have just these marks, and
// agree.
fn Season.read_paperwork(self, id: Str, marks: [Text]) -> List<Line> {
  sheets = json.decode<Sheets>(@team.mason.get("/packages/{id}/stage-sheets").body).stages
  cuts = json.decode<Cuts>(@team.mason.get("/packages/{id}/cutting-list").body).stones
  lines = sheets.flat_map(sheet => {
    sheet.stones.map(shown => Line { stage: sheet.stage, out: sheet.first_day.day_number(), shown })
  })

  expect cuts == lines.map(line => line.shown.cut.value)
  expect cuts.map(cut => cut.stone).sorted() == marks.sorted()
  lines
}

// All of a package's jobs, in the order, stages and weeks that its paperwork now gives them.
fn Season.reread(self, id: Str, jobs: [Job]) -> List<Job> {
  @read_paperwork(id, jobs.map(job => job.mark())).map(line => {
    job = jobs.first_where(each => each.shown.cut == line.shown.cut) else panic("a cut has changed")
    job.moved_to(line)
  })
}

fn Season.jobs_of(self, id: Str) -> List<Job> { @jobs.filter(job => job.package == id) }

fn Season.replace_jobs(edit self, id: Str, jobs: [Job]) {
  @jobs = @jobs.filter(job => job.package != id) + jobs
}

fn Season.count_out(self, monday: Int) -> Int { @jobs.count(job => job.out == monday) }

// Adds the jobs of a newly approved package.
fn Season.book(edit self, id: Str, marks: [Text]) {
  jobs = @read_paperwork(id, marks).map(line => {
    Line { stage, out, shown } = line
    Job { package: id, stage, shown, out, cured: out + 7 + @limits.curing_days }
  })

  @jobs += jobs
  for job in jobs {
    expect job.out >= today() and @count_out(job.out) <= @limits.max_out_per_wall
    supports = @jobs.filter(other => job.shown.contacts.rests_on.has(other.mark()))
    expect supports.all(support => support.cured <= job.out)
  }
}

// From here on, the other checks take it that the stone was never booked.
fn Season.withdraw(edit self, job: Job) {
  id = job.package
  reply = @team.withdraw(id, job.mark(), @draft(id).revision)
  if job.out > today() {
    expect reply.status() == 200
    @jobs.retain(other => other != job)
    @withdrawn.push(job)
  } else {
    expect reply.text_at("error") == "stage_begun"
  }

  left = @jobs_of(id)
  expect @reread(id, left) == left
}

// Why a withdrawn stone has to stay out, or none if it has to be put back.
fn Season.why_kept_out(self, job: Job) -> Text? {
  if job.out <= today() { return "stage_begun" }
  now = @as_recorded(job)
  if now != Shown { ..job.shown, contacts: now.contacts } { return "stone_changed" }
  if @jobs.any(other => other.mark() == job.mark() and other.cured > @survey_mondays[job.package]) {
    return "already_booked"
  }

  if @jobs.any(other => {
    now.contacts.touches.has(other.mark())
      and other.cured > job.out
      and (other.out < job.cured or now.contacts.rests_on.has(other.mark()))
  }) {
    return "clash"
  }

  if @count_out(job.out) >= @limits.max_out_per_wall { return "stage_full" }
  if @closed_day is some(closed) and job.is_out_on(closed) { return "week_closed" }
  ahead = @jobs.filter(upper => upper.lies_on(job) and upper.out < job.cured)
  if ahead.any(upper => upper.package == job.package) { return "clash" }
  if ahead.any(upper => upper.out >= job.cured - job.delay) { return "carries_approved_work" }
  none
}

fn Season.reinstate(edit self, job: Job) {
  (id, expected) = (job.package, @why_kept_out(job))
  reply = @team.reinstate(id, job.mark(), @draft(id).revision)
  if expected is some(problem) {
    expect reply.text_at("error") == problem
    return
  }

  expect reply.status() == 200
  @withdrawn.retain(other => other != job)
  before = @jobs_of(id)
  after = @reread(id, before + [job])
  @replace_jobs(id, after)
  expect after.any(back => back.mark() == job.mark() and back.out == job.out)
  expect after.filter(other => other.mark() != job.mark()) == before
}

fn Season.close(edit self, day_number: Int) {
  date = "{Date.from_day_number(day_number)}"
  reply = @team.close([(date, date)])
  if @jobs.any(job => job.is_out_on(day_number) and today() < job.out + 7) {
    expect reply.text_at("error") == "week_booked"
  } else {
    expect reply.status() == 200
    @closed_day = day_number
  }
}

fn Season.waits(self) -> Set<Wait> {
  Set.of(@jobs.flat_map(upper => {
    @jobs
      .filter(lower => upper.shown.contacts.rests_on.has(lower.mark()) and lower.cured <= upper.out)
      .map(lower => Wait { upper: upper.stone(), lower: lower.stone() })
  }))
}

fn Season.postpone(edit self, named: Job, weeks: Few) {
  (id, first_day, waited) = (named.package, max(today(), named.out + 7 * weeks), @waits())
  reply =
    @team.postpone(id, [named.mark()], "{Date.from_day_number(first_day)}", @draft(id).revision)
  if named.out + 7 <= today() {
    expect reply.text_at("error") == "stage_ended"
    return
  }

  if reply.status() == 409 {
    expect reply.text_at("error") == "carries_approved_work"
    upper = PackageStone { package: reply.text_at("package"), mark: reply.text_at("stone") }
    expect waited.any(pair => pair.upper == upper and pair.lower.package == id)
    return
  }

  before = @jobs_of(id)
  after = @reread(id, before)
  @replace_jobs(id, after)
  expect @waits().has_all(waited)

  stage_days = Set.of((after + @withdrawn).filter(job => job.package == id).map(job => job.out))
  for was in before {
    now = after.first_where(job => job.mark() == was.mark()) else panic("it was reread")
    expect now.stage == stage_days.count(out => out <= now.out)
    if was == named { expect now.out >= first_day }
    if now.out != was.out {
      expect was == named or was.out > named.out
      expect now.out > was.out and @count_out(now.out) <= @limits.max_out_per_wall
    }
  }
}

fn Season.as_recorded(self, job: Job) -> Shown {
  json.decode<Shown>(@team.mason.get(job.mark().replace("pier/", "/walls/pier/stones/")).body)
}

// Compares the work that is still to cure with the wall as it's recorded today.
fn Season.check_open_jobs(self) {
  open = @jobs.filter(job => job.cured > today())
  expect Set.of(open.map(job => job.mark())).size == open.size
  for job in open {
    expect job.out + 7 <= today() or @closed_day is not some(closed) or not job.is_out_on(closed)
    now = @as_recorded(job)
    expect now == Shown { ..job.shown, contacts: now.contacts }
    for other in open.filter(other => now.contacts.touches.has(other.mark())) {
      expect job.cured <= other.out or other.cured <= job.out
    }
  }
}

test "whatever is done in a season, the paperwork is safe to work from" (
  most: Few,
  curing: Few,
  steps: Steps,
) {
  set_time_limit(5m)
  with_server(() => {
    var season = Season { team: new_team() }
    season.take_step(:set_limits(most, curing))
    for step in steps {
      season.take_step(step)
      season.check_open_jobs()
    }
  })
}
