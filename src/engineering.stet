// The routes for what only the engineer decides.
import error
import server/http { Request, Response, SignedIn }
import server/verbs { Verbs }
import ./access
import ./limits { Limits }
import ./state { database }

pub fn add_routes(edit router: http.Router<Text>) {
  router.read("GET /limits", show_limits)

  // allow(mass-assignment): the engineer sets all of the limits.
  router.write("PUT /limits", set_limits)
}

fn show_limits(_: SignedIn<Text>) -> Limits { error.found(database.state().limits) }

fn set_limits(caller: SignedIn<Text>, request: Request, wanted: Limits) -> Response {
  database.write(request, caller, (state, tx) => {
    access.permit(tx.role, :set_limits)
    state.limits = wanted
    http.json_of(200, wanted)
  })
}
