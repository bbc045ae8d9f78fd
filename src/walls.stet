// The routes for the record of the viaduct's masonry.
import error
import format
import json { Json }
import time
import server/http { Request, Response, SignedIn }
import server/verbs { Verbs }
import ./access
import ./layout { Contacts, Place, Stone }
import ./masonry { Wall, WallName }
import ./problems { refused }
import ./repair { Obstacle }
import ./state { database }

pub fn add_routes(edit router: http.Router<Text>) {
  router.read("GET /walls", list)
  router.read("GET /walls/:name", show)
  router.read("GET /walls/:name/stones/:course/:position", show_stone)
  router.with(http.Options { max_body: 4 << 20, cpu: 2s }, group => {
    // allow(mass-assignment): a Wall has only what its caretaker records.
    group.write("PUT /walls/:name", record)
  })
}

data WallSummary is Json { name: Text, courses: Int, stones: Int }
data WallList is Json { walls: List<WallSummary> }

fn summary(name: Str, wall: Wall) -> WallSummary {
  WallSummary { name, courses: wall.courses.size, stones: wall.stone_count() }
}

fn list(_: SignedIn<Text>, request: Request) -> WallList {
  database.read(request, state => {
    WallList { walls: state.walls.all().map(row => summary(row.key(), row.value())) }
  })
}

fn show(_: SignedIn<Text>, request: Request, name: WallName) -> Wall {
  database.read(request, state => error.found(state.walls.get(name)))
}

pub data StoneView is Json {
  stone: Text,
  length_mm: Int,
  height_mm: Int,
  depth_mm: Int,
  structural: Bool,
  from_left_mm: Int,
  from_bottom_mm: Int,
  contacts: Contacts,
}

pub fn stone_view(name: Str, wall: Wall, stone: Stone) -> StoneView {
  StoneView {
    stone: layout.mark(name, stone.place),
    length_mm: stone.length_mm,
    height_mm: stone.height_mm,
    depth_mm: stone.depth_mm,
    structural: stone.is_structural,
    from_left_mm: stone.outline.left,
    from_bottom_mm: stone.outline.bottom,
    contacts: layout.contacts(name, wall, stone),
  }
}

fn show_stone(_: SignedIn<Text>, name: WallName, course: Int, position: Int) -> StoneView {
  wall = error.found(database.state().walls.get(name))
  stone_view(name, wall, error.found(layout.stone_at(wall, Place { course, position })))
}

// `unmark` has the structural places that are meant to be unmarked or renumbered. It isn't stored.
data NewWall is Json { wall: format.Flat<Wall>, unmark: List<Text> = [] }

fn record(caller: SignedIn<Text>, request: Request, name: WallName, new: NewWall) -> Response {
  (wall, unmark) = (new.wall.value, Set.of(new.unmark))
  database.write(request, caller, (state, tx) => {
    access.permit(tx.role, :record_walls)
    is_new = not state.walls.has(name)
    state.record_wall(name, wall, unmark, tx.role, time.date(tx.now)) catch Obstacle(obstacle) {
      fail refused(obstacle)
    }

    http.json_of(if is_new { 201 } else { 200 }, summary(name, wall))
  })
}
