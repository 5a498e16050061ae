// A claimant's own appointments. Each is found by its subject, under the caller's id.
import error
import json { Json }
import server/http { Created, Reply, Request, Response, SignedIn }
import server/rate
import server/verbs { Verbs }
import ./appointment { Issue, Phone }
import ./booking { Refusal }
import ./half_hour { HalfHour }
import ./limits
import ./office { Name }
import ./own_views
import ./query { PeriodQuery }
import ./state { database }

pub fn add_routes(edit router: http.Router<Text>) {
  router.read("GET /subjects/:subject/openings", list_openings)
  router.read("GET /appointments", list)
  router.write("POST /appointments", book)
  router.write("PATCH /appointments/:subject", reschedule)
  router.write("DELETE /appointments/:subject", cancel)
  router.with(limits.placements, group => {
    group.write("POST /appointments/:subject/change-subject", change_subject)
  })
}

fn refused(refusal: Refusal) -> error.Error {
  match refusal {
    :unknown_subject => error.new(404, "there's no such subject", code: "unknown_subject")
    :no_appointment => error.new(404, "you have no such appointment", code: "no_appointment")
    :already_booked =>
      error.conflict("you already have an appointment for that", code: "already_booked")
    :too_late => error.conflict("that half hour has begun", code: "too_late")
    :clash => error.conflict("you already have a callback then", code: "clash")
    :not_open => error.conflict("nobody is free to call about that then", code: "not_open")
  }
}

data Openings is Json { time_zone: Text, openings: List<HalfHour> }

fn list_openings(
  caller: SignedIn<Text>,
  request: Request,
  subject: Name,
  asked: PeriodQuery,
) -> Openings {
  (period, moment) = (asked.checked(), Clock.now())
  database.read(request, state => {
    now = state.office.half_hour_at(moment)
    openings = booking.openings(state, (caller.id, subject), period, now) catch e {
      fail refused(e)
    }

    Openings { time_zone: state.office.policy.time_zone, openings }
  })
}

fn list(caller: SignedIn<Text>, request: Request) -> own_views.AppointmentList {
  moment = Clock.now()
  database.read(request, state => own_views.list(state, caller, moment))
}

data BookingForm is Json { subject: Name, start: HalfHour, phone: Phone }

fn book(caller: SignedIn<Text>, request: Request, form: BookingForm) -> Response {
  rate.enforce(limits.bookings, caller.id)
  database.write(request, caller, (state, tx) => {
    issue: Issue = (tx.user_id, form.subject)
    booking.book(edit state, issue, form.start, form.phone, tx.now) catch e { fail refused(e) }
    Created(own_views.one(state, caller, form.subject, tx.now)).respond()
  })
}

data NewTime is Json { start: HalfHour }

fn reschedule(caller: SignedIn<Text>, request: Request, subject: Name, form: NewTime) -> Response {
  rate.enforce(limits.bookings, caller.id)
  database.write(request, caller, (state, tx) => {
    issue: Issue = (tx.user_id, subject)
    now = state.office.half_hour_at(tx.now)
    booking.reschedule(edit state, issue, form.start, now) catch e { fail refused(e) }
    http.json_of(200, own_views.one(state, caller, subject, tx.now))
  })
}

data NewSubject is Json { subject: Name }

fn change_subject(
  caller: SignedIn<Text>,
  request: Request,
  subject: Name,
  form: NewSubject,
) -> Response {
  rate.enforce(limits.bookings, caller.id)
  database.write(request, caller, (state, tx) => {
    issue: Issue = (tx.user_id, subject)
    now = state.office.half_hour_at(tx.now)
    booking.change_subject(edit state, issue, form.subject, now) catch e { fail refused(e) }
    http.json_of(200, own_views.one(state, caller, form.subject, tx.now))
  })
}

fn cancel(caller: SignedIn<Text>, request: Request, subject: Name) -> Response {
  database.write(request, caller, (state, tx) => {
    now = state.office.half_hour_at(tx.now)
    booking.cancel(edit state, (tx.user_id, subject), now) catch e { fail refused(e) }
    http.empty(204)
  })
}
