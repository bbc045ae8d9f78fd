// The routes for uploading surveys, and reading the packages that are made from them.
import error
import json { Json }
import time { Date }
import server/http { Created, Reply, Request, Response, SignedIn }
import server/verbs { Verbs }
import ./access
import ./package_views { Details, Summary, details, summary }
import ./problems { first_week, refused, too_late }
import ./repair { NewDraft, Obstacle, Signature, Upload }
import ./staging { TooLate }
import ./state { database }
import ./survey { Entries, ShortText }

pub fn add_routes(edit router: http.Router<Text>) {
  router.read("GET /packages", list)
  router.read("GET /packages/:id", show)
  router.write("DELETE /packages/:id", discard)
  router.with(http.Options { max_body: 4 << 20, cpu: 10s }, group => {
    group.write("POST /packages", upload_survey)
    group.write("POST /packages/:id/replan", replan)
  })
}

type PageSize = Int where 1 <= it <= 200
data Wanted is http.Query { from: Text = "", limit: PageSize = 50 }
data PackageList is Json { packages: List<Summary>, next: Text? }

fn list(_: SignedIn<Text>, request: Request, wanted: Wanted) -> PackageList {
  database.read(request, state => {
    page = state.packages.all().reversed().page(wanted.from, wanted.limit, summary)
    PackageList { packages: page.items, next: page.next }
  })
}

fn show(_: SignedIn<Text>, request: Request, id: Str) -> Details {
  database.read(request, state => details(id, error.found(state.packages.get(id))))
}

type Title = ShortText where not it.is_blank(), "can't be blank"
data NewSurvey is Json { title: Title, start: Date, stones: Entries }

// Planning can take longer than a change may, so it's done first. A draft books nothing, so it
// does no harm if the walls or the approved work change meanwhile. A correction in between counts
// as one after the upload.
fn upload_survey(caller: SignedIn<Text>, request: Request, new: NewSurvey) -> Response {
  access.permit(caller.role, :plan)
  now = Clock.now()
  start = first_week(new.start, now)
  member = error.found(database.members().get(caller.id))
  by = Signature { member_id: member.id, name: member.name, at: now }
  package: NewDraft = database.read(request, state => {
    upload = Upload {
      title: new.title,
      by,
      survey: survey.merge(new.stones),
      corrections_seen: state.history.corrections,
    }

    repair.draft(upload, state.site_for(upload, time.date(now)), start) catch TooLate {} {
      fail too_late()
    }
  })

  database.write(request, caller, (state, tx) => {
    access.permit(tx.role, :plan)
    id = tx.new_id()
    state.packages.insert(id, package)
    Created(summary(id, package)).respond()
  })
}

data NewStart is Json { start: Date }

fn replan(caller: SignedIn<Text>, request: Request, id: Str, new: NewStart) -> Response {
  access.permit(caller.role, :plan)
  now = Clock.now()
  start = first_week(new.start, now)
  package: NewDraft = database.read(request, state => {
    current = error.found(state.packages.get(id))
    site = state.site_for(current.upload, time.date(now))
    current.replanned(site, start) catch failure {
      match failure {
        Obstacle(obstacle) => fail refused(obstacle)
        TooLate(_) => fail too_late()
      }
    }
  })

  database.write(request, caller, (state, tx) => {
    access.permit(tx.role, :plan)

    // It may have been approved, or had a stone declined, while it was being planned.
    current = error.found(state.packages.get(id))
    current.check_is_draft() catch obstacle { fail refused(obstacle) }
    current.check_is_revision(package.revision - 1) catch obstacle { fail refused(obstacle) }
    state.packages.put(id, package)
    http.json_of(200, summary(id, package))
  })
}

fn discard(caller: SignedIn<Text>, request: Request, id: Str) -> Response {
  database.write(request, caller, (state, tx) => {
    access.permit(tx.role, :plan)
    package = error.found(state.packages.get(id))
    package.check_is_draft() catch obstacle { fail refused(obstacle) }
    state.packages.remove(id)
    http.empty(204)
  })
}
