// What supervisors tell the service about the office.
import tzdata
import server/store
import ./erlang { Target }
import ./forecast { CallCount, Forecast }
import ./half_hour { HalfHour, Period }

// What a subject or an agent is called in paths and uploads.
pub type Name = Text
  where 1 <= it.size <= 32 and it.bytes.all(byte => byte is 'a'..='z' | '0'..='9' | '-' | '_'),
    "must be 1 to 32 lower-case letters, digits, hyphens or underscores"

pub type Title = Text where not it.is_blank() and it.size <= 200, "must have 1 to 200 bytes"

// 5 is the most urgent.
pub type Urgency = Int where 1 <= it <= 5

pub data Subject { title: Title, urgency: Urgency }

pub data Policy { time_zone: Text = "UTC", target: Target = Target {} }

// The forecasts are worked out from the policy and the counts. Those fields can only be changed
// here, by methods that end by working the forecasts out again.
pub type Office {
  pub subjects: store.Table<Text, Subject> = store.Table(),
  pub readonly policy: Policy = Policy {},
  counts: store.Table<(Int, HalfHour), CallCount> = store.Table(),  // by place in the week first
  forecasts: store.Table<Int, Forecast> = store.Table(),            // by place in the week
}

pub Office is store.Tables

pub fn Office.new() -> Office { Office {} }

pub fn Office.is_same_as(self, before: Office) -> Bool {
  // A new table won't compile until it's listed here.
  Office { subjects, policy, counts, forecasts } = self
  policy == before.policy
    and subjects.all_changes(before.subjects, (_, _, _) => false)
    and counts.all_changes(before.counts, (_, _, _) => false)
    and forecasts.all_changes(before.forecasts, (_, _, _) => false)
}

pub fn Office.half_hour_at(self, moment: Moment) -> HalfHour {
  office_zone = tzdata.load(@policy.time_zone) else panic("the zone was checked when it was set")
  half_hour.running_at(moment, office_zone)
}

// ## Forecasts

pub fn Office.forecast(self, start: HalfHour) -> Forecast? { @forecasts.get(start.place_in_week()) }

pub fn Office.set_policy(edit self, take policy: Policy) {
  @policy = policy
  @update_forecasts()
}

// A count replaces any earlier one for its half hour.
pub fn Office.add_counts(edit self, counts: [(HalfHour, CallCount)]) {
  for (start, count) in counts { @counts.put((start.place_in_week(), start), count) }

  @update_forecasts()
}

pub fn Office.remove_counts(edit self, period: Period) {
  for start in period.half_hours() { @counts.remove((start.place_in_week(), start)) }

  @update_forecasts()
}

fn Office.update_forecasts(edit self) {
  for place in 0..half_hour.per_week {
    latest = @counts.all().under(place).reversed().limit(forecast.weeks_used).values()
    match forecast.from_counts(latest, @policy.target) {
      some(made) => @forecasts.put(place, made)
      none => @forecasts.remove(place)
    }
  }
}
