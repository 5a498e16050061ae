// The days that the scenes happen on, and their times as a request writes them.
import time

pub data Day { date: time.Date }

pub fn Day.new(date: Str) -> Day {
  Day { date: time.Date.parse(date) else panic("it's a date") }
}

// Every scene starts on this Monday.
pub const monday = Day("2027-03-01")

pub const tuesday = Day("2027-03-02")

// These days' call counts give the forecasts for those.
pub const last_monday = Day("2027-02-22")

pub const last_tuesday = Day("2027-02-23")

pub fn Day.at(self, time_of_day: Str) -> Text { "{@date}T{time_of_day}" }

// Returns the query for a period in this day.
pub fn Day.between(self, from: Str, to: Str) -> Text { "from={@at(from)}&to={@at(to)}" }

// Returns the query for the whole day.
pub fn Day.whole(self) -> Text {
  "from={@date}&to={@date.plus_days(1) else panic("there's a next day")}"
}
