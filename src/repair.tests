import ./samples { draft_of, entry, id_of, pier, signature, usual_limits }
import ./survey { Entry }

test "a draft that was saved with no sightings keeps only the stones that haven't moved" {
  package = Package { ..draft_of([entry(1, 1), entry(1, 3)]), sightings: Map() }
  var walls: Walls = store.Table(), wall = pier()
  wall.courses[0].stones[1].length_mm = 650
  walls.put("pier", wall)

  replanned = package.replanned(Site { walls, limits: usual_limits, booked: [] }, 10)
  expect replanned.refusals == [Refusal { stone: id_of(1, 3), reason: :renumbered }]
}

fn approved(entries: [Entry]) -> Package {
  var package: Package = draft_of(entries)
  for removal in package.unsigned() { package.sign_off(removal.id(), 1, signature) }
  package.approve(signature)
  package
}

fn Package.put_back(edit self, stone: StoneId) {
  @reinstate(@to_put_back(stone, @revision, weeks.monday(0)), signature)
}

type Row = Int where 1 <= it <= 3
type Column = Int where 1 <= it <= 4
type Places = List<(Row, Column)> where it.size <= 20

test "in whatever order stones are withdrawn and put back, the others stay as they were planned" (
  surveyed: Places,
  toggled: Places,
) {
  original = approved(surveyed.map(((course, position)) => entry(course, position)))
  var package = copy original, out = List<StoneId>()
  for (course, position) in toggled.filter(place => surveyed.has(place)) {
    stone = id_of(course, position)
    if out.has(stone) {
      package.put_back(stone)
      out.retain(other => other != stone)
    } else {
      package.withdraw(stone, package.revision, signature)
      out.push(stone)
    }

    expect package.plan.removals == original.plan.removals.filter(each => not out.has(each.id()))
    expect package.withdrawals.map(gone => gone.stone) == out
    expect package.refusals == out.map(each => Refusal { stone: each, reason: :withdrawn })
    expect package.stage_weeks() == original.stage_weeks() and package.unsigned().is_empty()
  }
}

test "a stone that an older release withdrew can't be put back" {
  var package = approved([entry(1, 1)])
  stone = id_of(1, 1)
  package.withdraw(stone, 1, signature)
  package.withdrawals = [Withdrawal { stone, week: 10, by: signature }]

  expect package.to_put_back(stone, 2, weeks.monday(9)) fails Obstacle.stone_changed(stone)
  expect package.to_put_back(stone, 2, weeks.monday(10)) fails Obstacle.stage_begun(stone)
}
