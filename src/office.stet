// What supervisors tell the service about the office.
import tzdata
import zone { Zone }
import server/store
import ./erlang { Target }
import ./forecast { CallCount, Forecast }
import ./half_hour { HalfHour, Period }

// What a subject or an agent is called in paths and uploads.
pub type Name = Text
  where 1 <= it.size <= 32 and it.bytes.all(byte => byte is 'a'..='z' | '0'..='9' | '-' | '_'),
    "must be 1 to 32 lower-case letters, digits, hyphens or underscores"

pub type Title = Text where not it.is_blank() and it.size <= 200, "must have 1 to 200 bytes"

// 5 is the most urgent.
pub type Urgency = Int where 1 <= it <= 5

pub data Subject { title: Title, urgency: Urgency }

// The subjects that an agent can take callbacks about. Every agent can answer the line.
pub type Skills = Frozen<Set<Text>>

pub data Shift { agent: Text, period: Period }

pub data Policy { time_zone: Text = "UTC", target: Target = Target {} }

// The forecasts are worked out from the policy and the counts. Those fields can only be changed
// here, by methods that end by working the forecasts out again.
pub type Office {
  pub subjects: store.Table<Text, Subject> = store.Table(),
  pub skills: store.Table<Text, Skills> = store.Table(),                  // by agent
  pub rosters: store.Table<HalfHour, Frozen<Set<Text>>> = store.Table(),  // who has a shift then

  // These are apart from the rosters, so that new shifts don't put a sick agent back on duty.
  pub absences: store.Table<HalfHour, Frozen<Set<Text>>> = store.Table(),
  pub readonly policy: Policy = Policy {},
  counts: store.Table<(Int, HalfHour), CallCount> = store.Table(),  // by place in the week first
  forecasts: store.Table<Int, Forecast> = store.Table(),            // by place in the week
}

pub Office is store.Tables

pub fn Office.new() -> Office { Office {} }

pub fn Office.is_same_as(self, before: Office) -> Bool {
  // A new table won't compile until it's listed here.
  Office { subjects, skills, rosters, absences, policy, counts, forecasts } = self
  policy == before.policy
    and subjects.all_changes(before.subjects, (_, _, _) => false)
    and skills.all_changes(before.skills, (_, _, _) => false)
    and rosters.all_changes(before.rosters, (_, _, _) => false)
    and absences.all_changes(before.absences, (_, _, _) => false)
    and counts.all_changes(before.counts, (_, _, _) => false)
    and forecasts.all_changes(before.forecasts, (_, _, _) => false)
}

pub fn Office.time_zone(self) -> Zone {
  tzdata.load(@policy.time_zone) else panic("the zone was checked when it was set")
}

pub fn Office.half_hour_at(self, moment: Moment) -> HalfHour {
  half_hour.running_at(moment, @time_zone())
}

// ## Staff

// A colleague needs time to make a callback, so they can only be handed one this far into its half
// hour.
const handover_window = 15m

pub fn Office.can_hand_over(self, start: HalfHour, moment: Moment) -> Bool {
  moment < start.begins_at(@time_zone()) + handover_window
}

// How far back shifts are kept. That's more than a change of time zone can set the clock back.
const half_hours_kept = 2 * half_hour.per_day

// Replaces the shifts in `period`. It also forgets those of earlier days.
pub fn Office.set_shifts(edit self, period: Period, shifts: [Shift], now: HalfHour) {
  require shifts.all(shift => period.covers(shift.period))

  var rosters = period.half_hours().map(_ => Set<Text>())
  for shift in shifts {
    for start in shift.period.half_hours() {
      rosters[start.number - period.from.number].add(shift.agent)
    }
  }

  for count, roster in take rosters {
    start = period.from.plus(count)
    if roster.is_empty() { @rosters.remove(start) } else { @rosters.put(start, Frozen.of(roster)) }
  }

  @drop_skipped_shifts(period.half_hours())
  _ = @rosters.remove_range(:before(now.plus(-half_hours_kept)))
  _ = @absences.remove_range(:before(now.plus(-half_hours_kept)))
}

// Nobody works in a half hour that the office's clock jumps over.
fn Office.drop_skipped_shifts(edit self, starts: [HalfHour]) {
  office_zone = @time_zone()
  for start in starts {
    if start.is_skipped_in(office_zone) { @rosters.remove(start) }
  }
}

pub fn Office.add_absence(edit self, agent: Str, period: Period) {
  for start in period.half_hours() {
    @absences.put(start, Frozen.of(@off_sick(start).union(Set.of(["{agent}"]))))
  }
}

pub fn Office.withdraw_absence(edit self, agent: Str, period: Period) {
  for start in period.half_hours() {
    others = @off_sick(start).difference(Set.of(["{agent}"]))
    if others.is_empty() {
      @absences.remove(start)
    } else {
      @absences.put(start, Frozen.of(others))
    }
  }
}

// Returns those who are off sick, whether or not they have a shift.
pub fn Office.off_sick(self, start: HalfHour) -> Frozen<Set<Text>> {
  @absences.get(start) else Frozen.of(Set<Text>())
}

// Returns those who have a shift then, but are off sick.
pub fn Office.absent(self, start: HalfHour) -> List<Text> {
  roster = @rosters.get(start) else return []
  @off_sick(start).filter(agent => roster.has(agent)).keys()
}

// The agent has a shift then, and isn't off sick. The functions below are each proved to agree with
// this, so don't have it call them.
pub spec fn Office.is_at_work(self, agent: Text, start: HalfHour) -> Bool {
  @rosters.row(start) is some(roster)
    and roster.has(agent)
    and not (@absences.row(start) is some(sick) and sick.has(agent))
}

// Lists each agent who is at work once.
pub fn Office.on_duty(self, start: HalfHour) -> List<Text> {
  claim every agent: Text {
    result.count(listed => listed == agent) == if @is_at_work(agent, start) { 1 } else { 0 }
  }

  roster = @rosters.get(start) else return []
  roster.difference(@off_sick(start)).keys()
}

// This is the size of `on_duty`, without making the list.
pub fn Office.headcount(self, start: HalfHour) -> Int {
  claim result == @on_duty(start).size

  roster = @rosters.get(start) else return 0
  sick = @absences.get(start) else return roster.size
  roster.size - sick.count(agent => roster.has(agent))
}

fn Office.is_on_duty(self, agent: Str, start: HalfHour) -> Bool {
  @rosters.get(start)?.has(agent) == true and @absences.get(start)?.has(agent) != true
}

pub fn Office.can_call(self, agent: Str, subject: Str, start: HalfHour) -> Bool {
  claim result
    == (@is_at_work(agent, start) and @skills.row(agent) is some(known) and known.has(subject))

  @is_on_duty(agent, start) and @skills.get(agent)?.has(subject) == true
}

pub fn Office.half_hours_that_lost_staff(self, before: Office) -> Set<HalfHour> {
  var starts = Set<HalfHour>()
  _ = @rosters.all_changes(before.rosters, (start, _, _) => {
    if not Set.of(@on_duty(start)).has_all(Set.of(before.on_duty(start))) { starts.add(start) }
    true
  })

  _ = @absences.all_changes(before.absences, (start, _, _) => {
    if @off_sick(start).any(agent => before.is_on_duty(agent, start)) { starts.add(start) }
    true
  })

  starts
}

pub fn Office.agents_with_new_skills(self, before: Office) -> List<Text> {
  var agents = List<Text>()
  _ = @skills.all_changes(before.skills, (agent, _, _) => {
    agents.push(agent)
    true
  })

  agents
}

// How many callbacks the line can spare agents for. With no forecast, nobody knows that it can
// spare any.
pub fn Office.spare(self, start: HalfHour) -> Int {
  need = @forecast(start)?.need else return 0
  max(@headcount(start) - need, 0)
}

// ## Forecasts

pub fn Office.forecast(self, start: HalfHour) -> Forecast? {
  claim if @has_current_needs() returns true {
    result?.need == work_out_forecast(@counts, @policy.target, start.place_in_week())?.need
  }

  @forecasts.get(start.place_in_week())
}

pub fn Office.has_same_needs_as(self, before: Office) -> Bool {
  claim if result {
    every start: HalfHour { @forecast(start)?.need == before.forecast(start)?.need }
  }

  for place in 0..half_hour.per_week {
    if @forecasts.get(place)?.need != before.forecasts.get(place)?.need { return false }
  }

  true
}

pub fn Office.set_policy(edit self, take policy: Policy) {
  @policy = policy
  @drop_skipped_shifts(@rosters.all().keys())
  @update_forecasts()
}

// A count replaces any earlier one for its half hour.
pub fn Office.add_counts(edit self, counts: [(HalfHour, CallCount)]) {
  for (start, count) in counts { @counts.put((start.place_in_week(), start), count) }

  @update_forecasts()
}

pub fn Office.remove_counts(edit self, period: Period) {
  for start in period.half_hours() { @counts.remove((start.place_in_week(), start)) }

  @update_forecasts()
}

fn Office.update_forecasts(edit self) {
  claim if @has_current_needs() returns is_current { is_current }

  for place in 0..half_hour.per_week {
    invariant every done in 0..place {
      identical(@forecasts.row(done), work_out_forecast(@counts, @policy.target, done))
    }

    match work_out_forecast(@counts, @policy.target, place) {
      some(made) => @forecasts.put(place, made)
      none => @forecasts.remove(place)
    }
  }
}

fn work_out_forecast(
  counts: store.Table<(Int, HalfHour), CallCount>,
  target: Target,
  place: Int,
) -> Forecast? {
  latest = counts.all().under(place).reversed().limit(forecast.weeks_used).values()
  forecast.from_counts(latest, target)
}

// Returns false if the counts, the target or the forecasts have changed, and a stored need isn't
// the one that they now give.
pub fn Office.keeps_needs_current(self, before: Office) -> Bool {
  is_unchanged = @policy.target == before.policy.target
    and @counts.all_changes(before.counts, (_, _, _) => false)
    and @forecasts.all_changes(before.forecasts, (_, _, _) => false)
  is_unchanged or @has_current_needs()
}

fn Office.has_current_needs(self) -> Bool {
  for place in 0..half_hour.per_week {
    due = work_out_forecast(@counts, @policy.target, place)
    if @forecasts.get(place)?.need != due?.need { return false }
  }

  true
}
