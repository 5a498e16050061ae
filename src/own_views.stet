// What claimants are shown of appointments. privacy.stet proves that it's only their own.
import json { Json }
import server/http { SignedIn }
import ./access
import ./appointment { Appointment, Issue, max_unanswered }
import ./half_hour { HalfHour }
import ./state { State }

pub type Status = booked | waiting | past | done | missed

pub data AppointmentView {
  subject: Text,
  status: Status,
  start: HalfHour?,
  phone: Text,
  moved_from: HalfHour?,
  times_moved: Int,
  unanswered: Int,
}

pub AppointmentView is Json { writes_null = true }

fn status(row: Appointment, now: HalfHour) -> Status {
  if row.ended_at is not none {
    return if row.unanswered == max_unanswered { :missed } else { :done }
  }

  if row.slot is none { :waiting } else if row.is_held(now) { :booked } else { :past }
}

fn view(caller: SignedIn<Text>, subject: Str, row: Appointment, now: HalfHour) -> AppointmentView {
  AppointmentView {
    subject,
    status: status(row, now),
    start: row.start() else row.ended_at,
    phone: access.own_phone(caller, row) else panic("an appointment is kept under its owner"),
    moved_from: row.moved_from,
    times_moved: row.moves,
    unanswered: row.unanswered,
  }
}

pub data AppointmentList is Json { time_zone: Text, appointments: List<AppointmentView> }

pub fn list(state: State, caller: SignedIn<Text>, moment: Moment) -> AppointmentList {
  now = state.office.half_hour_at(moment)
  rows = rows_of(state, caller.id)
  AppointmentList {
    time_zone: state.office.policy.time_zone,
    appointments: rows.map(((issue, row)) => view(caller, issue.1, row, now)),
  }
}

pub fn one(state: State, caller: SignedIn<Text>, subject: Str, moment: Moment) -> AppointmentView {
  row = state.appointments.get((caller.id, subject)) else panic("it has just been saved")
  view(caller, subject, row, state.office.half_hour_at(moment))
}

pub fn rows_of(state: State, claimant: Str) -> List<(Issue, Appointment)> {
  claim every entry in result {
    entry.0.0 == claimant and identical(state.appointments.row(entry.0), some(entry.1))
  }

  claim every issue: Issue {
    if issue.0 == claimant and state.appointments.row(issue) is not none {
      result.any(entry => entry.0 == issue)
    }
  }

  claim every at in 1..result.size { result[at - 1].0 < result[at].0 }

  state.appointments.all().under(claimant).to_list()
}
