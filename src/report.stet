// Tells a supervisor whom their change moved, and what it's expected to do to waiting.
import json { Json }
import zone { Zone }
import server/members { Members }
import ./appointment { Appointment, Issue }
import ./diary
import ./half_hour { HalfHour }
import ./state { State }
import ./views { LineView }

// `to` and `delay_minutes` are none if the callback is waiting for a time.
pub data Move {
  claimant: Text,
  name: Text?,
  subject: Text,
  phone: Text,
  from: HalfHour,
  to: HalfHour?,
  delay_minutes: Int?,
}

pub Move is Json { writes_null = true }

// The line before the change, as it would be if every callback had stayed, and as it is now.
// `need` and `shortfall` are the plan's, after the change.
pub data Effect {
  start: HalfHour,
  need: Int?,
  shortfall: Int,
  before: LineView?,
  without_moves: LineView?,
  after: LineView?,
}

pub Effect is Json { writes_null = true }

// `waiting` counts all who have no time, whichever change took it.
pub data Report { moves: List<Move>, waiting: Int, half_hours: List<Effect> }
pub Report is Json

// The half hour has a callback, a new need, and a greater shortfall than it had.
spec fn is_left_short(before: State, after: State, start: HalfHour) -> Bool {
  any issue: Issue { diary.slot_of(after, issue)?.start == start }
    and after.office.forecast(start)?.need != before.office.forecast(start)?.need
    and diary.shortfall(after, start) > diary.shortfall(before, start)
}

// Covers the half hours in `starts`, those that a callback was moved into, and those from `now` on
// in which a new forecast or target leaves the line shorter while there's a callback.
pub fn compare(
  before: State,
  after: State,
  starts: [HalfHour],
  now: HalfHour,
  accounts: Members,
  phone_of: fn(Appointment) -> Text,
) -> Report {
  claim every start: HalfHour {
    if start >= now and is_left_short(before, after, start) {
      result.half_hours.any(row => row.start == start)
    }
  }

  claim every row in result.half_hours { row.shortfall == diary.shortfall(after, row.start) }

  office_zone = after.office.time_zone()
  var moves = List<Move>()
  _ = after.appointments.all_changes(before.appointments, (issue, old_row, new_row) => {
    if new_row is some(row) and row.start() != old_row?.start() {
      moves.push(move_of(issue, row, accounts, phone_of(row), office_zone))
    }

    true
  })

  left_short = left_short_by_forecast(before, after, now)
  touched = Set.of(starts + moves.filter_map(move => move.to) + left_short).keys().sorted()
  Report {
    moves: moves.sorted_by(move => move.from),
    waiting: after.appointments.all_by(it => it.waiting).count(),
    half_hours: touched.map(start => effect_on(before, after, start)),
  }
}

fn left_short_by_forecast(before: State, after: State, now: HalfHour) -> List<HalfHour> {
  claim every start: HalfHour {
    if start >= now and is_left_short(before, after, start) { result.has(start) }
  }

  if after.office.has_same_needs_as(before.office) { return [] }

  after.half_hours_with_callbacks(now).filter(start => {
    diary.shortfall(after, start) > diary.shortfall(before, start)
  })
}

pub fn move_of(
  issue: Issue,
  row: Appointment,
  accounts: Members,
  phone: Str,
  office_zone: Zone,
) -> Move {
  from = row.moved_from else panic("only an appointment that was moved is reported")
  delay = row.start().map(to => to.begins_at(office_zone) - from.begins_at(office_zone))
  Move {
    claimant: issue.0,
    name: views.name_of(accounts, issue.0),
    subject: issue.1,
    phone,
    from,
    to: row.start(),
    delay_minutes: delay.map(known => known.seconds() / 60),
  }
}

fn effect_on(before: State, after: State, start: HalfHour) -> Effect {
  claim result.start == start and result.shortfall == diary.shortfall(after, start)

  Effect {
    start,
    need: after.office.forecast(start)?.need,
    shortfall: diary.shortfall(after, start),
    before: views.line(before.office, start, before.callback_count(start)),
    without_moves: views.line(after.office, start, before.callback_count(start)),
    after: views.line(after.office, start, after.callback_count(start)),
  }
}
