// The routes for the record of the viaduct's masonry.
import error
import json { Json }
import server/http { Request, Response, SignedIn }
import server/verbs { Verbs }
import ./access
import ./masonry { Wall, WallName }
import ./state { database }

pub fn add_routes(edit router: http.Router<Text>) {
  router.read("GET /walls", list)
  router.read("GET /walls/:name", show)
  router.with(http.Options { max_body: 4 << 20, cpu: 2s }, group => {
    // allow(mass-assignment): a Wall has only what its caretaker records.
    group.write("PUT /walls/:name", record)
  })
}

data WallSummary is Json { name: Text, courses: Int, stones: Int }
data WallList is Json { walls: List<WallSummary> }

fn summary(name: Str, wall: Wall) -> WallSummary {
  WallSummary { name, courses: wall.courses.size, stones: wall.stone_count() }
}

fn list(_: SignedIn<Text>, request: Request) -> WallList {
  database.read(request, state => {
    WallList { walls: state.walls.all().map(row => summary(row.key(), row.value())) }
  })
}

fn show(_: SignedIn<Text>, request: Request, name: WallName) -> Wall {
  database.read(request, state => error.found(state.walls.get(name)))
}

fn record(caller: SignedIn<Text>, request: Request, name: WallName, wall: Wall) -> Response {
  database.write(request, caller, (state, tx) => {
    access.permit(tx.role, :record_walls)
    is_new = not state.walls.has(name)
    state.walls.put(name, wall)
    http.json_of(if is_new { 201 } else { 200 }, summary(name, wall))
  })
}
