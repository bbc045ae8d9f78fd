// Corrections that give a place to another stone: first among stones that look alike, and then
// among stones that all differ. walls.tests has the other corrections.
import json { Json }
import tasks
import server/scenarios { Reply, kill, start }
import ./layout { Place, Stone, stone_at }
import ./masonry { Course, RecordedStone, Wall }
import ./samples { entry, marking, three_courses, wall_of }
import ./scenes {
  Team, in_short, new_team, put_wall, refusal, set_clock, signed_in_team, survey_of, with_server,
}
import ./survey { Entry }

with scenarios

// It has a course that was missed at the bottom, so the old 1/1 now looks just as 2/1 did.
fn with_footing() -> Wall {
  wall_of([[1_820], [600, 600, 600], [600, 1_210], [900, 910]])
}

test "a correction can't pass approved work to a stone that looks the same" {
  with_server(() => {
    team = new_team(wall: three_courses())
    id = team.book([entry(2, 1)])
    for client in [team.caretaker, team.engineer] {
      reply = put_wall(client, with_footing())
      expect refusal(reply) == "in_approved_work 2/1"
      expect team.mason.get("/walls/pier").body == json.encode(three_courses())
    }

    expect team.withdraw(id, "pier/2/1").status() == 200
    expect put_wall(team.caretaker, with_footing()).status() == 200
    expect refusal(team.reinstate(id, "pier/2/1")) == "stone_changed 2/1"
  })
}

test "a structural place is renumbered only by an engineer who names it" {
  with_server(() => {
    was = marking(three_courses(), [(2, 1)])
    team = new_team(wall: was)
    passed_on = marking(with_footing(), [(2, 1)])
    expect put_wall(team.caretaker, passed_on).status() == 403
    expect put_wall(team.caretaker, passed_on, unmark: ["pier/2/1"]).status() == 403
    expect refusal(put_wall(team.engineer, passed_on)) == "would_unmark 2/1"
    expect team.mason.get("/walls/pier").body == json.encode(was)

    both = marking(with_footing(), [(2, 1), (3, 1)])
    expect put_wall(team.engineer, both, unmark: ["pier/2/1"]).status() == 200
    expect team.mason.get("/walls/pier").body == json.encode(both)
  })
}

test "a split doesn't pass a structural mark along its course unnamed" {
  with_server(() => {
    team = new_team()
    was = marking(wall_of([[1_210, 600, 900]]), [(1, 2)])
    now = marking(wall_of([[600, 600, 600, 900]]), [(1, 2)])
    expect put_wall(team.caretaker, was, name: "cope").status() == 201
    expect refusal(put_wall(team.engineer, now, name: "cope")) == "would_unmark cope/1/2"
  })
}

// Each refused stone and its reason, as in "1/1 declined".
fn Team.reasons(self, id: Str) -> List<Text> {
  package = @mason.get("/packages/{id}")
  List.filled_by(package.int_at("refused.size"), i => {
    in_short(["stone", "reason"].map(field => package.text_at("refused.{i}.{field}")))
  })
}

test "a declined stone isn't cut in place of a surveyed one that looks the same" {
  with_server(() => {
    team = new_team(wall: three_courses())
    id = team.upload([entry(1, 1), entry(2, 1)])
    expect team.decline(id, "pier/1/1").status() == 200
    expect put_wall(team.caretaker, with_footing()).status() == 200
    kill()
    start([])

    expect refusal(team.approve(id, 2)) == "stone_changed 2/1"
    expect team.replan(id).int_at("accepted_stones") == 0
    expect team.reasons(id) == ["1/1 declined", "2/1 renumbered"]
    expect team.weeks(team.book([entry(3, 1)])) == ["3/1 04-02"]
  })
}

// The old 1/3 hasn't moved, but is now 1/4.
fn with_split() -> Wall { wall_of([[295, 295, 600, 600], [600, 1_210], [900, 910]]) }

test "an entry that had no stone doesn't come to name one that has just been replaced" {
  with_server(() => {
    var team = new_team(wall: three_courses())
    _ = team.book([entry(1, 3)])
    id = team.upload([entry(1, 4), entry(3, 1)])
    expect team.reasons(id) == ["1/4 unknown_stone"]

    set_clock("2035-04-16T12:00:00Z")
    team = signed_in_team()
    expect put_wall(team.caretaker, with_split()).status() == 200
    expect team.replan(id, "2035-04-23").status() == 200
    expect team.reasons(id) == ["1/4 renumbered"] and team.weeks(id) == ["3/1 04-23"]
  })
}

test "a stone that was replaced under another mark isn't put back when its old record is" {
  with_server(() => {
    var team = new_team(wall: three_courses())
    id = team.book([entry(1, 3)], "2035-09-03")
    expect team.withdraw(id, "pier/1/3").status() == 200
    expect put_wall(team.caretaker, with_split()).status() == 200
    expect team.weeks(team.book([entry(1, 4)])) == ["1/4 04-02"]

    set_clock("2035-08-01T12:00:00Z")
    team = signed_in_team()
    expect put_wall(team.caretaker, three_courses()).status() == 200
    expect refusal(team.reinstate(id, "pier/1/3")) == "stone_changed 1/3"
    expect team.mason.get("/packages/{id}").int_at("revision") == 2
  })
}

test "a survey keeps its places through corrections to their right and above them" {
  with_server(() => {
    team = new_team(wall: three_courses())
    _ = team.book([entry(1, 1)])
    id = team.upload([entry(2, 1), entry(3, 3), entry(4, 1)])
    expect team.reasons(id) == ["3/3 unknown_stone", "4/1 unknown_stone"]
    for wall in [
      wall_of([[600, 600, 295, 295], [600, 1_210], [900, 910]]),
      wall_of([[600, 600, 295, 295], [600, 1_210], [900, 910, 600]]),
      wall_of([[600, 600, 295, 295], [600, 1_210], [900, 910, 600], [1_820]]),
    ] {
      expect put_wall(team.caretaker, wall).status() == 200
    }

    expect team.replan(id).status() == 200
    expect team.weeks(id) == ["3/3 04-02", "2/1 04-16", "4/1 04-16"]
    expect team.approve(id, 2).status() == 200
  })
}

test "a correction renumbers only its own wall, and counts even if the clock is set back" {
  with_server(() => {
    set_clock("2035-03-01T12:00:00Z")
    var team = new_team(wall: three_courses())
    expect put_wall(team.caretaker, three_courses(), name: "cope").status() == 201
    id = team.upload([entry(2, 1), Entry { ..entry(2, 1), wall: "cope" }])

    set_clock("2035-02-01T12:00:00Z")
    team = signed_in_team()
    expect put_wall(team.caretaker, with_footing()).status() == 200
    expect team.replan(id).status() == 200
    expect team.reasons(id) == ["2/1 renumbered"] and team.weeks(id) == ["cope/2/1 04-02"]
  })
}

test "of a renumbering and an approval or a reinstatement at the same time, only one goes through" {
  with_server(() => {
    team = new_team(wall: three_courses())
    (id, is_withdrawn) = (team.upload([entry(2, 1)]), each(false, true))
    if is_withdrawn {
      expect team.approve(id).status() == 200 and team.withdraw(id, "pier/2/1").status() == 200
    }

    replies = simulate(only: [], () => tasks.map_index(2, i => match (i, is_withdrawn) {
      (0, _) => put_wall(team.caretaker, with_footing())
      (_, true) => team.reinstate(id, "pier/2/1")
      else => team.approve(id)
    }))

    expect replies.map(reply => reply.status()).sorted() == [200, 409]
  })
}

test "a renumbering isn't missed by an upload or a replan that's being planned meanwhile" {
  with_server(() => {
    team = new_team(wall: three_courses())
    (earlier, entries) = (team.upload([entry(2, 1)]), [entry(2, 1), entry(4, 1)])
    replies = simulate(only: [], () => tasks.map_index(3, i => match i {
      0 => team.surveyor.post("/packages", survey_of(entries))
      1 => team.replan(earlier)
      else => put_wall(team.caretaker, with_footing())
    }))

    expect team.approve(earlier, 2).status() == 409
    saw_the_footing = replies[0].int_at("accepted_stones") == 2
    expect (team.approve(replies[0].text_at("id")).status() == 200) == saw_the_footing
  })
}

test "whatever fails, a wall is never saved without what it renumbered" {
  with_server(() => {
    team = new_team(wall: three_courses())
    id = team.upload([entry(2, 1)])
    reply = simulate(() => put_wall(team.caretaker, with_footing()))

    is_saved = team.mason.get("/walls/pier").body == json.encode(with_footing())
    if reply.end is :status(200) { expect is_saved }
    expect team.approve(id).status() == if is_saved { 409 } else { 200 }
  })
}

// The generated walls have stones of just two lengths, so that one often passes for another.
type Lengths = List<List<Int>>
type Index = Int where 0 <= it <= 3

type Edit =
  | add_stone(Index, Index, Bool)
  | drop_stone(Index, Index)
  | add_course(Index, Bool)
  | drop_course(Index)
  | restore(Index)

type Edits = List<Edit> where it.size <= 4

// Returns the next record, after all of those so far.
fn Edit.after(self, records: [Lengths]) -> Lengths {
  var wall = records[records.size - 1]
  match self {
    :add_stone(row, at, is_short) => {
      edit stones = wall[row % wall.size]
      stones.insert(at % (stones.size + 1), if is_short { 295 } else { 600 })
    }
    :drop_stone(row, at) => {
      edit stones = wall[row % wall.size]
      if stones.size > 1 { _ = stones.remove(at % stones.size) }
    }
    :add_course(row, is_short) =>
      wall.insert(row % (wall.size + 1), [600, if is_short { 295 } else { 600 }])
    :drop_course(row) => if wall.size > 1 { _ = wall.remove(row % wall.size) }
    :restore(nth) => return records[nth % records.size]
  }

  wall
}

// The rule in README.md. These courses are equally high, so a stone moves only if one before it is
// resized.
fn renumbers(was: Lengths, now: Lengths, place: Place) -> Bool {
  for row in 0..min(was.size, now.size) {
    both = min(was[row].size, now[row].size)
    first = List.filled_by(both, at => was[row][at] != now[row][at]).find(true) else continue
    if was.size != now.size { return place.course > row }
    if place.course == row + 1 {
      return was[row].size != now[row].size and place.position > first
    }
  }

  false
}

fn Team.apply(self, edits: Edits, edit records: List<Lengths>) {
  for each in edits {
    records.push(each.after(records))
    expect put_wall(@caretaker, wall_of(records[records.size - 1])).status() == 200
  }
}

test "whatever stones and courses come and go, a package takes no place that has been renumbered" (
  before_survey: Edits,
  after_survey: Edits,
) {
  set_time_limit(5m)
  with_server(() => {
    var records: List<Lengths> = [[[600, 295, 600], [600, 600], [600, 295]]]
    team = new_team(wall: wall_of(records[0]))
    team.apply(before_survey, edit records)

    // One survey is of every place, one of each stone, and one is approved and then all withdrawn.
    surveyed_at = records.size - 1
    surveyed = wall_of(records[surveyed_at])
    entries = List.filled_by(16, i => entry(1 + i / 4, 1 + i % 4))
    stones = entries.filter(each => stone_at(surveyed, each.stone().place) is not none)
    (whole, drafts) = (team.upload(entries), stones.map(each => team.upload([each])))
    recalled = team.book(stones)
    var revision = 1
    for each in stones {
      revision = team.withdraw(recalled, each.stone().mark(), revision).int_at("revision")
    }

    team.apply(after_survey, edit records)
    now = wall_of(records[records.size - 1])
    expect team.replan(whole).status() == 200
    reasons = team.reasons(whole)

    for each in entries {
      (place, mark) = (each.stone().place, each.stone().mark())
      is_lost = any at in surveyed_at + 1..records.size {
        renumbers(records[at - 1], records[at], place)
      }

      if is_lost { expect reasons.has(in_short([mark, "renumbered"])) }
      draft = drafts[stones.find(each) else continue]
      if is_lost or stone_at(now, place) != stone_at(surveyed, place) {
        for reply in [team.approve(draft), team.reinstate(recalled, mark, revision)] {
          expect refusal(reply) == in_short(["stone_changed", mark])
        }
      } else {
        expect not reasons.has(in_short([mark, "renumbered"]))
        expect team.approve(draft).status() == 200 and team.withdraw(draft, mark).status() == 200
        expect team.reinstate(recalled, mark, revision).status() == 200
        revision = team.withdraw(recalled, mark, revision + 1).int_at("revision")
      }
    }
  })
}

// In the rest of these tests, each stone is given as its length and a depth of its own. That tells
// which it is on the cutting list, whatever its number has become.
fn wall_with(courses: [List<(Int, Int)>]) -> Wall {
  Wall {
    joint_mm: 10,
    courses: courses.map(stones => Course {
      height_mm: 300,
      stones: stones.map(((length_mm, depth_mm)) => RecordedStone { length_mm, depth_mm }),
    }),
  }
}

data Cut is Json { length_mm: Int, depth_mm: Int }
data Cuts is Json { stones: List<Cut> }

// What the quarry is asked for once the draft has been replanned and approved.
fn replan_and_cut(team: Team, id: Str) -> List<Cut> {
  draft = team.replan(id)
  if draft.int_at("accepted_stones") == 0 { return [] }
  expect team.approve(id, draft.int_at("revision")).status() == 200
  json.decode<Cuts>(team.mason.get("/packages/{id}/cutting-list").body).stones
}

test "a declined stone doesn't come back under its neighbor's number" {
  with_server(() => {
    team = new_team(wall: wall_with([[(1_210, 401), (700, 402), (800, 403)], [(900, 404)]]))
    id = team.upload([entry(1, 2), entry(1, 3), entry(2, 1)])
    expect team.decline(id, "pier/1/2").status() == 200

    // The first stone turns out to be two, so the declined one is now 1/3.
    expect put_wall(team.engineer, wall_with([
      [(600, 401), (600, 405), (700, 402), (800, 403)],
      [(900, 404)],
    ])).status() == 200
    expect replan_and_cut(team, id) == [Cut { length_mm: 900, depth_mm: 404 }]
    expect team.mason.get("/packages/{id}").text_at("refused.1.reason") == "renumbered"
  })
}

test "a replan takes a stone that has been measured again, and one that has been recorded since" {
  with_server(() => {
    team = new_team(wall: wall_with([[(600, 401)], [(900, 402)]]))
    id = team.upload([entry(1, 1), entry(2, 2)])
    expect put_wall(team.engineer, wall_with([[(650, 401)], [(900, 402), (700, 403)]])).status()
      == 200
    expect replan_and_cut(team, id)
      == [Cut { length_mm: 650, depth_mm: 401 }, Cut { length_mm: 700, depth_mm: 403 }]
  })
}

test "a declined stone doesn't come back under a number that the wall didn't have" {
  with_server(() => {
    team = new_team(wall: wall_with([[(1_210, 401), (700, 402)]]))
    id = team.upload([entry(1, 2), entry(1, 3)])
    expect team.decline(id, "pier/1/2").status() == 200
    expect put_wall(team.engineer, wall_with([[(600, 401), (600, 403), (700, 402)]])).status()
      == 200
    expect replan_and_cut(team, id) == []
  })
}

test "a course is renumbered by a split and a merge, though it has as many stones" {
  with_server(() => {
    team = new_team(wall: wall_with([[(1_210, 401), (700, 402), (600, 403), (600, 404)]]))
    id = team.upload([entry(1, 2)])
    expect put_wall(team.engineer, wall_with([[(600, 401), (600, 405), (700, 402), (1_210, 403)]]))
        .status()
      == 200
    expect replan_and_cut(team, id) == []
  })
}

type Correction =
  | lengthen(Index, Index)
  | raise(Index)
  | split(Index, Index)
  | add_stone(Index, Index)
  | remove_stone(Index, Index)
  | add_course(Index)
  | remove_course(Index)

fn Correction.only_measures(self) -> Bool { self is :lengthen(_, _) | :raise(_) }

fn Correction.apply(self, edit wall: Wall, new: RecordedStone) {
  var courses = wall.courses
  match self {
    :raise(course) => courses[course % courses.size].height_mm += 20
    :add_course(course) =>
      courses.insert(course % (courses.size + 1), Course { height_mm: 300, stones: [new] })
    :remove_course(course) => _ = courses.remove(course % courses.size)
    :lengthen(course, at)
        | :split(course, at)
        | :add_stone(course, at)
        | :remove_stone(course, at) => {
      var stones = courses[course % courses.size].stones
      match self {
        :lengthen(_, _) => stones[at % stones.size].length_mm += 15
        :split(_, _) => {
          stones[at % stones.size].length_mm -= new.length_mm + wall.joint_mm
          stones.insert(at % stones.size, new)
        }
        :add_stone(_, _) => stones.insert(at % (stones.size + 1), new)
        else => _ = stones.remove(at % stones.size)
      }

      if stones.is_empty() {
        _ = courses.remove(course % courses.size)
      } else {
        courses[course % courses.size].stones = stones
      }
    }
  }

  wall.courses = courses
}

// The wall has three courses of three, so some of these aren't in it until it's corrected.
data Pick { course: Index, position: Index, is_declined: Bool }
type Picks = List<Pick> where 2 <= it.size <= 8

fn Pick.place(self) -> Place { Place { course: @course + 1, position: @position + 1 } }

test "however a wall is corrected, the quarry is asked only for the stones that were meant" (
  picks: Picks,
  corrections: [Correction; 2],
) {
  set_time_limit(5m)
  with_server(() => {
    var wall = wall_with([0, 3, 6].map(n => [n, n + 1, n + 2].map(k => (600 + 37 * k, 400 + k))))
    team = new_team(wall: wall)
    places = Set.of(picks.map(pick => pick.place())).keys()
    id = team.upload(places.map(place => entry(place.course, place.position)))

    var declined = Set<Int>()
    for pick in picks.filter(pick => pick.is_declined) {
      declined.add((stone_at(wall, pick.place()) else continue).depth_mm)
      _ = team.decline(id, layout.mark("pier", pick.place()))
    }

    // An entry means the first stone that the record had at its place. That has to be kept if it
    // stays just where it was, or the wall is only measured again.
    var kept = places.filter_map(place => stone_at(wall, place))
    var meant = Map.of(kept, stone => (stone.place, stone.depth_mm))
    for at, correction in corrections {
      correction.apply(edit wall, RecordedStone { length_mm: 213 - 100 * at, depth_mm: 500 + at })
      expect put_wall(team.engineer, wall).status() == 200
      expect team.replan(id).status() == 200

      found = places.filter_map(place => stone_at(wall, place))
      for stone in found { _ = meant.get_or_insert(stone.place, stone.depth_mm) }
      kept = found.filter(stone => kept.any(was => {
        was == stone or (was.place == stone.place and correction.only_measures())
      }))
    }

    cuts = replan_and_cut(team, id)
    still_meant = places
      .filter_map(place => stone_at(wall, place))
      .filter(stone => meant[stone.place] == stone.depth_mm)
    expect Set.of(cuts_for(still_meant, declined)).has_all(Set.of(cuts))
    expect Set.of(cuts).has_all(Set.of(cuts_for(kept, declined)))
  })
}

fn cuts_for(stones: [Stone], declined: Set<Int>) -> List<Cut> {
  stones
    .filter(stone => not declined.has(stone.depth_mm))
    .map(stone => Cut { length_mm: stone.length_mm, depth_mm: stone.depth_mm })
}
