// A small office for tests that need no server. Its times are on Tuesday 2027-03-02.
import time
import tzdata
import zone { Zone }
import server/members { Members }
import server/saved_state
import ./forecast { CallCount }
import ./half_hour { HalfHour, Period }
import ./office { Policy, Shift, Subject }
import ./state { State }

pub fn at(time_of_day: Str) -> HalfHour {
  HalfHour.read("2027-03-02T{time_of_day}") else panic("that isn't a half hour")
}

pub fn moment(time_of_day: Str) -> Moment {
  time.parse("2027-03-02T{time_of_day}:00Z") else panic("that isn't a time")
}

pub fn between(from: Str, to: Str) -> Period { Period { from: at(from), to: at(to) } }

pub fn no_accounts() -> Members { saved_state.fake_tx("", moment("00:00")).members }

// Returns the name of the first stored rule that refuses this edit, or "" if it's allowed. Anyone
// who isn't among `accounts` counts as having left.
pub fn broken_rule(
  before: State,
  user_id: Str,
  role: Int,
  clock: Moment = moment("08:00"),
  accounts: Members? = none,
  make_edit: fn(edit State),
) -> Text {
  var after = copy before, tx = saved_state.fake_tx(user_id, clock, role: role)
  if accounts is some(open) { tx.members = copy open }
  make_edit(edit after)
  saved_state.run_rules(before, after, edit tx)
  if tx.broken_rule is some(broken) { "{broken.text()}" } else { "" }
}

// The agents are on duty from 10:00 to 12:00, and the line needs one of them. Each has a name, and
// skills with spaces between them.
pub fn office_with(agents: [(Str, Str)]) -> State {
  var state = State {}
  for (name, urgency) in [("forms", 1), ("address", 1), ("payment", 5)] {
    state.office.subjects.put(name, Subject { title: name, urgency })
  }

  for (name, skills) in agents {
    state.office.skills.put(name, Frozen.of(Set.of(skills.words().map(skill => "{skill}"))))
  }

  hours = between("10:00", "12:00")
  one_call = CallCount { calls: 1, handle_seconds: 180 }
  state.office.add_counts(
    hours.half_hours().map(start => (start.plus(-half_hour.per_week), one_call))
  )
  shifts = agents.map(((agent, _)) => Shift { agent, period: hours })
  state.office.set_shifts(hours, shifts, at("00:00"))
  state
}

pub data ClockChange { time_zone: Text, clock: Zone, moment: Moment }

// A year's changes, forward and back, in zones that change by an hour, at midnight, by half an
// hour, at a quarter to, and by two hours.
pub fn clock_changes() -> List<ClockChange> {
  names = [
    "America/New_York", "America/Santiago", "Australia/Lord_Howe", "Pacific/Chatham",
    "Antarctica/Troll",
  ]
  var changes = List<ClockChange>()
  for time_zone in names {
    clock = tzdata.load(time_zone) else panic("that's a zone")
    first = clock.next_change(moment("00:00")) else panic("its clocks change")
    second = clock.next_change(first) else panic("they change back")
    for when in [first, second] { changes.push(ClockChange { time_zone, clock, moment: when }) }
  }

  changes
}

// Returns the half hours that begin within twelve hours of the change, each with the moment at
// which the clock first shows it. It just watches the clock, so it's a model for half_hour.stet.
pub fn ClockChange.starts(self) -> Map<HalfHour, Moment> {
  var starts = Map<HalfHour, Moment>()
  for quarter in -48..48 {
    when = @moment + 15m * quarter
    start = HalfHour.read(@clock.format("%Y-%m-%dT%H:%M", when)) else continue
    _ = starts.get_or_insert(start, when)
  }

  starts
}

// The period that those half hours span.
pub fn ClockChange.period(self) -> Period {
  starts = @starts().keys()
  Period { from: starts[0], to: starts[starts.size - 1].plus(1) }
}

// These agents know forms, and work all through that period. The line needs none of them.
pub fn ClockChange.office(self, agents: [Str]) -> State {
  var state = office_with(agents.map(agent => (agent, "forms")))
  state.office.set_policy(Policy { time_zone: @time_zone })
  period = @period()
  state.office.set_shifts(period, agents.map(agent => Shift { agent, period }), at("00:00"))
  no_calls = CallCount { calls: 0, handle_seconds: 0 }
  state.office.add_counts(
    @starts().keys().map(start => (start.plus(-half_hour.per_week), no_calls))
  )
  state
}
