// Which places have been renumbered, and by which corrections. The walls' records can't show that,
// since another stone may look the same, or an old record may have been restored.
import server/store
import ./layout { Span, StoneId }

// Corrections are counted and not timed, so that the clock can't put one before a survey.
pub type History {
  // How many have renumbered places, in any wall.
  pub readonly corrections: Int = 0,
  walls: store.Table<Text, WallHistory> = store.Table(),
}

pub History is store.Tables

pub fn History.new() -> History { History {} }

// The number of the latest correction that renumbered each span, counting from 1.
data WallHistory { latest: Map<Span, Int> = Map() }

// Whether a correction after the first `seen` has renumbered this place.
pub fn History.has_renumbered(self, stone: StoneId, seen: Int) -> Bool {
  @walls.read(stone.wall, wall => {
    wall.latest.any((span, number) => number > seen and span.has(stone.place))
  }) == true
}

pub fn History.add(edit self, name: Str, spans: [Span]) {
  claim @corrections >= old @corrections
  claim every stone: StoneId {
    every seen: Int {
      if seen <= old @corrections {
        @has_renumbered(stone, seen)
          == ((old self).has_renumbered(stone, seen)
            or (stone.wall == name and spans.any(span => span.has(stone.place))))
      }
    }
  }

  if spans.is_empty() { return }
  @corrections += 1
  var wall = @walls.get(name) else WallHistory {}
  spec before = wall.latest
  for at, span in spans {
    invariant every each: Span {
      wall.latest.get(each)
        == if spans[..at].has(each) { some(@corrections) } else { before.get(each) }
    }

    wall.latest[span] = @corrections
  }

  @walls.put(name, wall)
}
