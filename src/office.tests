import ./sample { at, broken_rule, clock_changes, office_with }

// This is here, and not with the other rules' tests, since only this module can break the rule.
test "the need follows from the present counts and target" {
  before = office_with([("al", "forms")])
  (place, last_week) = (at("10:00").place_in_week(), at("10:00").plus(-half_hour.per_week))
  verdict = broken_rule(before, "sue", 1, state => match each(0..4) {
    0 => state.office.counts.put((place, last_week), CallCount { calls: 100, handle_seconds: 180 })
    1 => state.office.counts.remove((place, last_week))
    2 => state.office.policy.target.percent = 99
    else => _ = state.office.forecasts.update(place, made => { made.need = 0 })
  })

  expect verdict == "the need follows from the present counts and target"
}

test "agents work just the half hours that the clock shows, whenever the zone was set" {
  change = each(clock_changes())
  (period, starts, is_zone_first) = (change.period(), change.starts(), each(true, false))
  var office = Office()
  if is_zone_first { office.set_policy(Policy { time_zone: change.time_zone }) }
  office.set_shifts(period, [Shift { agent: "al", period }], at("00:00"))
  if not is_zone_first { office.set_policy(Policy { time_zone: change.time_zone }) }

  expect period.half_hours().filter(start => office.headcount(start) > 0) == starts.keys()
}

// ## Against a plain list of counts

type Week = Int where 0 <= it < 12

// Times are up to twelve weeks before Tuesday at 10:00, at 10:30, or Wednesday at 10:00.
type Place = Int where 0 <= it < 3
type Calls = Int where 0 <= it <= 300

type Upload = add(Place, Week, Calls) | remove(Place, Week) | set_target(Target)

fn start_of(place: Int, weeks_ago: Int) -> HalfHour {
  at("10:00").plus([0, 1, 48][place] - 7 * 48 * weeks_ago)
}

test "a half hour's forecast is always that of its latest eight counts" (
  first_calls: [Calls; 10],
  uploads: [Upload; 8],
) {
  var office = Office(), target = Target {}, model: [[CallCount?; 12]; 3] = [[none; 12]; 3]
  first = List.filled_by(10, week => Upload.add(0, week, first_calls[week]))
  for upload in first + uploads {
    match upload {
      :add(place, week, calls) => {
        count = CallCount { calls, handle_seconds: 100 + week }
        model[place][week] = count
        office.add_counts([(start_of(place, week + 1), count)])
      }
      :remove(place, week) => {
        model[place][week] = none
        from = start_of(place, week + 1)
        office.remove_counts(Period { from, to: from.plus(1) })
      }
      :set_target(new_target) => {
        target = new_target
        office.set_policy(Policy { target })
      }
    }

    for place, counts in model {
      latest = counts.filter_map(count => count)
      expect office.forecast(start_of(place, 0))
        == forecast.from_counts(latest.first_items(8), target)
    }
  }
}
