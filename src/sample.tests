// A small office for tests that need no server. Its times are on Tuesday 2027-03-02.
import time
import ./forecast { CallCount }
import ./half_hour { HalfHour, Period }
import ./office { Shift, Subject }
import ./state { State }

pub fn at(time_of_day: Str) -> HalfHour {
  HalfHour.read("2027-03-02T{time_of_day}") else panic("that isn't a half hour")
}

pub fn moment(time_of_day: Str) -> Moment {
  time.parse("2027-03-02T{time_of_day}:00Z") else panic("that isn't a time")
}

pub fn between(from: Str, to: Str) -> Period { Period { from: at(from), to: at(to) } }

// The agents are on duty from 10:00 to 12:00, and the line needs one of them. Each has a name, and
// skills with spaces between them.
pub fn office_with(agents: [(Str, Str)]) -> State {
  var state = State {}
  for (name, urgency) in [("forms", 1), ("address", 1), ("payment", 5)] {
    state.office.subjects.put(name, Subject { title: name, urgency })
  }

  for (name, skills) in agents {
    state.office.skills.put(name, Frozen.of(Set.of(skills.words().map(skill => "{skill}"))))
  }

  hours = between("10:00", "12:00")
  one_call = CallCount { calls: 1, handle_seconds: 180 }
  state.office.add_counts(
    hours.half_hours().map(start => (start.plus(-half_hour.per_week), one_call))
  )
  shifts = agents.map(((agent, _)) => Shift { agent, period: hours })
  state.office.set_shifts(hours, shifts, at("00:00"))
  state
}
