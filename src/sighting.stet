// Recognizes a survey's stones by where they lie. A replan needs this as well as the history of
// renumbering, which misses a correction that keeps the numbers of stones and courses, or is older
// than the history.
import ./layout { Outline, Place, StoneId }
import ./masonry { Wall }
import ./staging { WallStone }
import ./survey { Survey, Walls, is_in }

// `counts` is how many courses the stone's wall had, and how many stones its course.
pub data Sighting { outline: Outline, counts: (Int, Int)? }

pub type Sightings = Map<StoneId, Sighting>

fn sight_in(wall: Wall, place: Place) -> Sighting? {
  stone = try layout.stone_at(wall, place)
  counts = (wall.courses.size, wall.courses[place.course - 1].stones.size)
  Sighting { outline: stone.outline, counts }
}

fn sight(walls: Walls, id: StoneId) -> Sighting? {
  try walls.read(id.wall, wall => sight_in(wall, id.place))
}

// It's the same stone if it's just where it was. If it has moved or changed size, it has to overlap
// where it was, with no course added or removed, and no stone in its own course.
fn Sighting.is_still_at(self, id: StoneId, walls: Walls) -> Bool {
  claim every found: WallStone {
    if result and found.id() == id and is_in(walls, found) {
      layout.share_wall_space(@outline, found.stone.outline)
    }
  }

  claim every found: WallStone {
    if found.id() == id and is_in(walls, found) and found.stone.outline == @outline { result }
  }

  now = sight(walls, id) else return false
  @outline == now.outline or (@counts == now.counts and @outline.overlaps(now.outline))
}

// Each of the survey's stones that the masonry has.
pub fn sight_all(survey: Survey, walls: Walls) -> Sightings {
  var sightings: Sightings = Map()
  for listing in survey.listings {
    if sight(walls, listing.stone) is some(seen) { sightings[listing.stone] = seen }
  }

  sightings
}

// A stone that is just where it was is recognized, and one that is clear of there isn't.
spec fn is_fair_verdict(is_lost: Bool, was: Outline, now: Outline) -> Bool {
  if is_lost { now != was } else { layout.share_wall_space(was, now) }
}

// The survey's places that may no longer have the stones that it meant. If a wall has one, then a
// place of that wall that had no stone is in doubt too, since a declined stone may have got it.
pub fn unrecognized(survey: Survey, last_seen: Sightings, walls: Walls) -> List<StoneId> {
  claim every found: WallStone {
    if is_in(walls, found) and last_seen.get(found.id()) is some(seen) {
      is_fair_verdict(result.has(found.id()), seen.outline, found.stone.outline)
    }
  }

  var lost = List<StoneId>()
  for id, seen in last_seen {
    invariant every other in lost { not _rest.has(other) }
    invariant every found: WallStone {
      if is_in(walls, found)
          and last_seen.get(found.id()) is some(was)
          and not _rest.has(found.id()) {
        is_fair_verdict(lost.has(found.id()), was.outline, found.stone.outline)
      }
    }

    if not seen.is_still_at(id, walls) { lost.push(id) }
  }

  in_doubt = Set.of(lost.map(id => id.wall))
  unseen = survey.listings.map(listing => listing.stone).filter(id => not last_seen.has(id))
  lost + unseen.filter(id => in_doubt.has(id.wall))
}
