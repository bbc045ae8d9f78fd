import ./samples { draft_of, entry, id_of, pier, usual_limits }

test "a draft that was saved with no sightings keeps only the stones that haven't moved" {
  package = Package { ..draft_of([entry(1, 1), entry(1, 3)]), sightings: Map() }
  var walls: Walls = store.Table(), wall = pier()
  wall.courses[0].stones[1].length_mm = 650
  walls.put("pier", wall)

  replanned = package.replanned(Site { walls, limits: usual_limits, booked: [] }, 10)
  expect replanned.refusals == [Refusal { stone: id_of(1, 3), reason: :renumbered }]
}
