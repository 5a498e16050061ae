// Half hours on the office's own clock. Shifts, call counts and appointments all follow that clock,
// so Monday at nine is the same half hour of the week in summer and in winter.
import time
import zone { LocalTime, Zone }

pub const per_day = 48
pub const per_week = 7 * per_day

const length_ms = 1_800_000

// `number` counts from the start of 1970.
pub data HalfHour { number: Int }
pub HalfHour is Ordered

pub HalfHour is Shown {
  fn text(self) -> Text { zone.format("%Y-%m-%dT%H:%M", @as_utc()) }
}

pub HalfHour is FromText {
  misfit = "must be the start of a half hour on the office's clock, such as 2027-03-01T09:30"

  // A date alone stands for the midnight that it begins with.
  fn read(text: Str) -> HalfHour? {
    (date, rest) = text.cut('T')
    time_of_day = try time.TimeOfDay.parse(rest else "00:00")
    if time_of_day.ms_since_midnight() % length_ms != 0 { return none }
    containing(LocalTime { date: try time.Date.parse(date), time: time_of_day })
  }
}

fn containing(local: LocalTime) -> HalfHour {
  HalfHour {
    number: local.date.day_number() * per_day + local.time.ms_since_midnight() / length_ms,
  }
}

// Returns the half hour that's running at `moment`. When the clocks go back, the last one that they
// showed runs on until they have caught up, so none comes round twice.
pub fn running_at(moment: Moment, office_zone: Zone) -> HalfHour {
  shown = containing(office_zone.to_local(moment))
  changed_at = office_zone.previous_change(moment + 1ms) else return shown
  reached = containing(office_zone.to_local(changed_at - 1ms))
  if reached > shown { reached } else { shown }
}

pub fn HalfHour.plus(self, count: Int) -> HalfHour { HalfHour { number: @number + count } }

// Returns the midnight that began the day before this half hour's.
pub fn HalfHour.start_of_yesterday(self) -> HalfHour {
  HalfHour { number: (@number.floor_div(per_day) - 1) * per_day }
}

// This is the same for half hours that have the same weekday and time of day.
pub fn HalfHour.place_in_week(self) -> Int { @number.floor_mod(per_week) }

// Returns true if the clocks jump over this half hour's start, as they do one night in spring.
pub fn HalfHour.is_skipped_in(self, office_zone: Zone) -> Bool {
  office_zone.to_moment(@local_time()) is :skipped(_, _)
}

// Returns when the clock first reaches this half hour, or jumps over its start. Use it to measure
// time, since the clocks may change between two half hours.
pub fn HalfHour.begins_at(self, office_zone: Zone) -> Moment {
  match office_zone.to_moment(@local_time()) {
    :unique(moment) | :ambiguous(moment, _) => moment
    :skipped(before_jump, _) => office_zone.next_change(before_jump) else panic("the clocks jump")
  }
}

fn HalfHour.local_time(self) -> LocalTime { Zone.new_utc().to_local(@as_utc()) }

// The moment at which a clock in UTC shows the same date and time.
fn HalfHour.as_utc(self) -> Moment { Moment.from_ms(@number * length_ms) }

// The half hours from `from` up to `to`, which isn't included.
pub data Period { from: HalfHour, to: HalfHour }

pub fn Period.covers(self, part: Period) -> Bool { @from <= part.from and part.to <= @to }

// Like any range, a period that ends before it begins is empty.
pub fn Period.half_hours(self) -> List<HalfHour> {
  var starts = List<HalfHour>()
  for number in @from.number..@to.number { starts.push(HalfHour { number }) }

  starts
}
