import tzdata
import ./sample { clock_changes }

fn at(text: Str) -> HalfHour { HalfHour.read(text) else panic("that isn't a half hour") }

test "a half hour is written as it's read" {
  text = each("2027-03-01T09:30", "0000-01-01T00:00", "1969-12-31T23:30", "9999-12-31T23:30")
  expect "{at(text)}" == text
  expect at("2027-03-01") == at("2027-02-28T23:30").plus(1)
}

test "other times, and times with an offset, aren't read" {
  expect HalfHour.read(each("", "2027-02-30", "2027-03-01T", "2027-03-01T09:15")) is none
  expect HalfHour.read(each("2027-03-01T09:00Z", "2027-03-01T09:00:00+01:00")) is none
}

test "the running half hour follows the office's clock through the year" {
  new_york = tzdata.load("America/New_York") else panic("that's a zone")
  winter = time.parse("2027-03-08T14:29:59Z") else panic("that's a time")
  expect running_at(winter, new_york) == at("2027-03-08T09:00")
  expect running_at(winter + 1s, new_york) == at("2027-03-08T09:30")
  expect running_at(winter + 168h, new_york) == at("2027-03-15T10:00")
  expect at("2027-03-08T09:00").place_in_week() == at("2027-03-15T09:00").place_in_week()
}

test "the running half hour never goes back, and each begins when the clock first shows it" {
  change = each(clock_changes())
  for minute in -300..300 {
    moment = change.moment + 1m * minute
    expect running_at(moment - 1ms, change.clock) <= running_at(moment, change.clock)
  }

  for start, moment in change.starts() {
    expect running_at(moment - 1ms, change.clock) < start
    expect running_at(moment, change.clock) == start
  }
}

test "yesterday starts at the same midnight all day" {
  expect at("2027-03-01").plus(each(0..48)).start_of_yesterday() == at("2027-02-28")
}

test "a period leaves out its end, and is empty if it runs backward" {
  march = at("2027-03-01")
  expect Period { from: march, to: march.plus(2) }.half_hours() == [march, march.plus(1)]
  expect Period { from: march, to: at("2027-04-01") }.half_hours().size == 31 * 48
  expect Period { from: march.plus(1), to: march }.half_hours().is_empty()
}
