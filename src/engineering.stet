// The routes for what only the engineer decides.
import error
import json { Json }
import time { Date }
import server/http { Request, Response, SignedIn }
import server/saved_state { Tx }
import server/verbs { Verbs }
import ./access
import ./closures { Closures }
import ./layout { Place, StoneId }
import ./limits { Limits }
import ./package_views { summary }
import ./problems { first_week, not_put_back, refused, too_late }
import ./repair { Obstacle, Postponement, Signature }
import ./staging { TooLate }
import ./state { database }

pub fn add_routes(edit router: http.Router<Text>) {
  router.read("GET /limits", show_limits)
  router.read("GET /closures", show_closures)

  // allow(mass-assignment): the engineer sets all of the limits.
  router.write("PUT /limits", set_limits)
  router.write("POST /packages/:id/stones/:wall/:course/:position/approval", approve_stone)
  router.write("DELETE /packages/:id/stones/:wall/:course/:position", decline_stone)
  router.write("POST /packages/:id/stones/:wall/:course/:position/withdrawal", withdraw_stone)
  router.with(http.Options { cpu: 2s }, group => {
    group.write("POST /packages/:id/approval", approve_package)
    group.write("POST /packages/:id/stones/:wall/:course/:position/reinstatement", reinstate_stone)

    // allow(mass-assignment): the engineer sets both dates of each period.
    group.write("PUT /closures", set_closures)
  })

  router.with(http.Options { max_body: 4 << 20, cpu: 10s }, group => {
    group.write("POST /packages/:id/postponement", postpone_stones)
  })
}

fn show_limits(_: SignedIn<Text>) -> Limits { error.found(database.state().limits) }

fn set_limits(caller: SignedIn<Text>, request: Request, wanted: Limits) -> Response {
  database.write(request, caller, (state, tx) => {
    access.permit(tx.role, :set_limits)
    state.limits = wanted
    http.json_of(200, wanted)
  })
}

data ClosureList is Json { closures: Closures }

fn show_closures(_: SignedIn<Text>) -> ClosureList {
  ClosureList { closures: database.state().closures }
}

fn set_closures(caller: SignedIn<Text>, request: Request, wanted: ClosureList) -> Response {
  database.write(request, caller, (state, tx) => {
    access.permit(tx.role, :set_limits)
    state.close(wanted.closures, time.date(tx.now)) catch obstacle { fail refused(obstacle) }
    http.json_of(200, wanted)
  })
}

// An approval, a withdrawal or a reinstatement names the revision that the engineer read.
data Reviewed is Json { revision: Int }

fn approve_stone(
  caller: SignedIn<Text>,
  request: Request,
  id: Str,
  wall: Str,
  course: Int,
  position: Int,
  reviewed: Reviewed,
) -> Response {
  stone = StoneId { place: Place { course, position }, wall }
  database.write(request, caller, (state, tx) => {
    by = engineers_signature(tx)
    var package = error.found(state.packages.get(id))
    package.sign_off(stone, reviewed.revision, by) catch obstacle { fail refused(obstacle) }
    state.packages.put(id, package)
    http.json_of(200, summary(id, package))
  })
}

fn decline_stone(
  caller: SignedIn<Text>,
  request: Request,
  id: Str,
  wall: Str,
  course: Int,
  position: Int,
) -> Response {
  stone = StoneId { place: Place { course, position }, wall }
  database.write(request, caller, (state, tx) => {
    access.permit(tx.role, :approve)
    var package = error.found(state.packages.get(id))
    package.decline(stone) catch obstacle { fail refused(obstacle) }
    state.packages.put(id, package)
    http.json_of(200, summary(id, package))
  })
}

fn withdraw_stone(
  caller: SignedIn<Text>,
  request: Request,
  id: Str,
  wall: Str,
  course: Int,
  position: Int,
  reviewed: Reviewed,
) -> Response {
  stone = StoneId { place: Place { course, position }, wall }
  database.write(request, caller, (state, tx) => {
    by = engineers_signature(tx)
    var package = error.found(state.packages.get(id))
    package.withdraw(stone, reviewed.revision, by) catch obstacle { fail refused(obstacle) }
    state.packages.put(id, package)
    http.json_of(200, summary(id, package))
  })
}

fn reinstate_stone(
  caller: SignedIn<Text>,
  request: Request,
  id: Str,
  wall: Str,
  course: Int,
  position: Int,
  reviewed: Reviewed,
) -> Response {
  stone = StoneId { place: Place { course, position }, wall }
  database.write(request, caller, (state, tx) => {
    by = engineers_signature(tx)
    state.reinstate(id, stone, reviewed.revision, by) catch Obstacle(obstacle) {
      fail not_put_back(obstacle)
    }

    http.json_of(200, summary(id, error.found(state.packages.get(id))))
  })
}

type Marks = List<Text> where 1 <= it.size <= 2_000
data NewDates is Json { revision: Int, stones: Marks, start: Date, preview: Bool = false }

// Unlike a draft, this books its weeks, so it's staged inside the change.
fn postpone_stones(caller: SignedIn<Text>, request: Request, id: Str, new: NewDates) -> Response {
  // The library would ignore ?preview=true, and the stones couldn't be moved back.
  (_, query) = request.target().cut('?')
  error.check((query else "").is_empty(), "this takes no query, so put `preview` in the body")

  database.write(request, caller, (state, tx) => {
    by = engineers_signature(tx)
    start = first_week(new.start, tx.now)
    unchanged = error.found(state.packages.read(id, package => summary(id, package)))
    wanted = Postponement { revision: new.revision, marks: new.stones, start }
    moves = state.postpone(id, wanted, by) catch failure {
      match failure {
        Obstacle(obstacle) => fail refused(obstacle)
        TooLate(_) => fail too_late()
        error.Error(other) => fail other
      }
    }

    if new.preview {
      tx.rollback()
      return http.json_of(200, unchanged.with_moves(moves))
    }

    http.json_of(200, summary(id, error.found(state.packages.get(id))).with_moves(moves))
  })
}

fn approve_package(
  caller: SignedIn<Text>,
  request: Request,
  id: Str,
  reviewed: Reviewed,
) -> Response {
  database.write(request, caller, (state, tx) => {
    state.approve(id, reviewed.revision, engineers_signature(tx)) catch Obstacle(obstacle) {
      fail refused(obstacle)
    }

    http.json_of(200, summary(id, error.found(state.packages.get(id))))
  })
}

fn engineers_signature(tx: Tx) -> Signature {
  access.permit(tx.role, :approve)
  member = tx.members.get(tx.user_id) else panic("the caller is a member")
  Signature { member_id: tx.user_id, name: member.name, at: tx.now }
}
