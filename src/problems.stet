// What clients are told when a request is refused.
import error { Error }
import json
import time { Date }
import server/http { Request, Response }
import ./layout { StoneId }
import ./repair { Booking, Obstacle }
import ./weeks { Week }

pub fn refused(obstacle: Obstacle) -> Error {
  match obstacle {
    :already_approved => error.conflict("the package is already approved", code: "already_approved")
    :not_approved =>
      error.conflict("the engineer hasn't approved the package", code: "not_approved")
    :other_revision => error.conflict("the plan has changed, so read it again", code: "changed")
    :no_stones => error.conflict("the package has no accepted stones", code: "no_stones")
    :limits_changed => error.conflict("the limits have changed, so replan", code: "limits_changed")
    :start_passed => error.conflict("its first stage has begun, so replan", code: "start_passed")
    :not_in_plan(stone) => about(stone, "not_in_plan", "isn't in the plan")
    :not_withdrawn(stone) => about(stone, "not_withdrawn", "isn't withdrawn from this package")
    :unknown_mark(mark) => about_mark(mark, "not_in_plan", "isn't in the plan")
    :not_structural(stone) => about(stone, "not_structural", "isn't a structural stone in the plan")
    :needs_sign_off(stone) => about(stone, "needs_approval", "is structural, and isn't approved")
    :stone_changed(stone) => about(stone, "stone_changed", "has changed in its wall, so replan")
    :already_booked(stone) => about(stone, "already_booked", "is in an approved package, so replan")
    :in_approved_work(stone) => about(stone, "in_approved_work", "can't change until it has cured")
    :would_unmark(stone) => about(stone, "would_unmark", "is structural, and isn't in `unmark`")
    :clash(stone) => about(stone, "clash", "is too near to approved work, so replan")
    :stage_full(stone) => about(stone, "stage_full", "is in a stage that's now full, so replan")
    :stage_begun(stone) => about(stone, "stage_begun", "is in a stage that has begun")
    :stage_ended(stone) => about(stone, "stage_ended", "is in a stage that has ended")
    :not_later(stone) => about(stone, "not_later", "is already in that week or a later one")
    :carries_approved_work(upper) => about_booking(
      upper,
      "carries_approved_work",
      "rests on a stone that would move, so postpone it first",
    )
    :week_closed(stone) => about(stone, "week_closed", "is in a week that's now closed, so replan")
    :week_booked(booking) =>
      about_booking(booking, "week_booked", "is approved for a week that this closes")
  }
}

// An approved package can't be replanned, so these don't advise it.
pub fn not_put_back(obstacle: Obstacle) -> Error {
  match obstacle {
    :stone_changed(stone) => about(stone, "stone_changed", "isn't known to be as it was approved")
    :already_booked(stone) => about(stone, "already_booked", "has been taken by another package")
    :clash(stone) => about(stone, "clash", "is now too near to approved work")
    :stage_full(stone) => about(stone, "stage_full", "was in a stage that's now full")
    :week_closed(stone) => about(stone, "week_closed", "was in a week that's now closed")
    :carries_approved_work(upper) =>
      about_booking(upper, "carries_approved_work", "rests on that stone, and would go before it")
    else => refused(obstacle)
  }
}

// The first week from a request's `start` on. It refuses one that has passed, or is off the
// calendar.
pub fn first_week(start: Date, now: Moment) -> Week {
  error.check(start >= time.date(now), "the start has already passed", code: "start_passed")
  weeks.first_from(start) else fail too_late()
}

pub fn too_late() -> Error {
  error.bad_request("the work would run past the end of the calendar", code: "too_late")
}

fn about(stone: StoneId, code: Literal, problem: Literal) -> Error {
  about_mark(stone.mark(), code, problem)
}

fn about_mark(mark: Text, code: Literal, problem: Literal) -> Error {
  error.with_sentence(error.conflict(code: "{code}"), problem, [("stone", mark)])
}

fn about_booking(booking: Booking, code: Literal, problem: Literal) -> Error {
  error.with_sentence(error.conflict(code: "{code}"), problem, [
    ("stone", booking.removal.id().mark()),
    ("package", booking.package),
  ])
}

// Like the library's errors, but one about a stone also has its mark, and may have its package.
pub fn respond(request: Request, failure: Error) -> Response {
  if failure.sentence() is not some((problem, values))
      or values.first() is not some(("stone", mark)) {
    return http.coded_errors(request, failure)
  }

  var body = json.object()
    .put("error", failure.client_code())
    .put("message", "{mark} {problem}")
    .put("stone", mark)
  if values.get(1) is some(("package", id)) { body = body.put("package", id) }
  http.json(failure.status, body.finish())
}
