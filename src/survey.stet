// A surveyor's list of stones to replace, and checking it against the masonry.
import json { Json }
import server/store
import ./layout { Place, StoneId, has_place, is_in_wall }
import ./masonry { Wall }
import ./staging { WallStone, are_distinct }

pub type ShortText = Text where it.char_count() <= 200

// It may name any stone at all, so that one mistake doesn't get the whole survey refused.
pub data Entry is Json { wall: ShortText, course: Int, position: Int, note: ShortText = "" }
pub type Entries = List<Entry> where 1 <= it.size <= 2_000

pub fn Entry.stone(self) -> StoneId {
  StoneId { place: Place { course: @course, position: @position }, wall: @wall }
}

// All of the entries for one stone. They're numbered from 1, in the order of the upload.
pub data Listing { stone: StoneId, entries: List<Int> = [], notes: List<Text> = [] }

pub type Survey { pub readonly listings: List<Listing> }
  // allow(slow-guard): a survey has at most 2,000 entries.
  claim every i, a in @listings {
    every j, b in @listings { i == j or a.stone != b.stone }
  }

pub Survey is store.Row

pub fn Survey.walls(self) -> Set<Text> {
  claim every wall: Text { result.has(wall) == @names_wall(wall) }

  Set.of(@listings.map(listing => listing.stone.wall))
}

pub spec fn Survey.names_wall(self, wall: Text) -> Bool {
  @listings.any(listing => listing.stone.wall == wall)
}

pub fn merge(entries: [Entry]) -> Survey {
  claim every at, entry in entries {
    any listing in result.listings {
      listing.stone == entry.stone() and listing.entries.has(at + 1)
    }
  }

  claim every listing in result.listings {
    any entry in entries { entry.stone() == listing.stone }
  }

  var listings = List<Listing>()
  for at, entry in entries {
    stone = entry.stone()
    found = listings.find_where(listing => listing.stone == stone) else listings.size
    if found == listings.size { listings.push(Listing { stone }) }

    listings[found].entries.push(at + 1)
    if not entry.note.is_blank() { listings[found].notes.push_unique(entry.note) }
  }

  Survey { listings }
}

pub type Reason = unknown_wall | unknown_stone | already_booked | declined | renumbered | withdrawn
pub Reason is Json

pub data Refusal { stone: StoneId, reason: Reason }

pub type Walls = store.Table<Text, Wall>

pub spec fn is_in(walls: Walls, found: WallStone) -> Bool {
  walls.row(found.wall) is some(wall) and is_in_wall(found.stone, wall)
}

// Why the masonry has no such stone, or none if it has.
pub spec fn why_unknown(walls: Walls, id: StoneId) -> Reason? {
  wall = walls.row(id.wall) else return :unknown_wall
  if has_place(wall, id.place) { none } else { :unknown_stone }
}

pub type Finding = accepted(WallStone) | refused(Reason)

// Looks a stone up in the masonry.
pub fn find(walls: Walls, id: StoneId) -> Finding {
  claim match result {
    :accepted(found) => found.id() == id and is_in(walls, found)
    :refused(reason) => why_unknown(walls, id) == reason
  }

  in_wall =
    walls.read(id.wall, wall => layout.stone_at(wall, id.place)) else return :refused(:unknown_wall)
  stone = in_wall else return :refused(:unknown_stone)
  :accepted(WallStone { wall: id.wall, stone })
}

pub data Checked { accepted: List<WallStone> = [], refusals: List<Refusal> = [] }

// Accepts each stone that is in the masonry, unless it's `ruled_out`.
pub fn Survey.check(self, walls: Walls, ruled_out: Map<StoneId, Reason>) -> Checked {
  claim are_distinct(result.accepted)
  claim every listing in @listings {
    result.accepted.any(found => found.id() == listing.stone)
      != result.refusals.any(refusal => refusal.stone == listing.stone)
  }

  claim every found in result.accepted {
    not ruled_out.has(found.id()) and @listings.any(listing => listing.stone == found.id())
  }

  // With those, this says that every other stone is accepted.
  claim every refusal in result.refusals {
    (ruled_out.get(refusal.stone) else why_unknown(walls, refusal.stone)) == refusal.reason
  }

  claim every found in result.accepted { is_in(walls, found) }
  claim result.accepted.size + result.refusals.size == @listings.size

  var checked = Checked {}
  for listing in @listings {
    finding: Finding = if ruled_out.get(listing.stone) is some(reason) {
      :refused(reason)
    } else {
      find(walls, listing.stone)
    }

    match finding {
      :accepted(found) => checked.accepted.push(found)
      :refused(reason) => checked.refusals.push(Refusal { stone: listing.stone, reason })
    }
  }

  checked
}
