// The parts of replies that several routes share.
import json { Json }
import server/members { Members }
import ./erlang
import ./half_hour { HalfHour }
import ./office { Office }

pub fn to_tenths(number: F64) -> F64 { (number * 10.0).round() / 10.0 }

// Returns none for a closed account, whose rows outlast it by a moment. In a read, get `accounts`
// after the rows, so that none of the rows is newer.
pub fn name_of(accounts: Members, id: Str) -> Text? { accounts.get(id)?.name }

// What callers to the line can expect. An overloaded line has no mean wait, since its queue keeps
// growing.
pub data LineView {
  agents: Int,
  is_overloaded: Bool,
  mean_wait_seconds: F64?,
  percent_in_target: F64,
}

pub LineView is Json { writes_null = true }

// Describes the line while that many callbacks are being made. Returns none if the half hour has no
// forecast.
pub fn line(office: Office, start: HalfHour, callbacks: Int) -> LineView? {
  traffic = try office.forecast(start)?.traffic
  agents = max(office.headcount(start) - callbacks, 0)
  waiting = erlang.expected_waiting(traffic, agents, office.policy.target)
  LineView {
    agents,
    is_overloaded: waiting is none,
    mean_wait_seconds: waiting.map(known => to_tenths(known.mean_seconds)),
    percent_in_target: to_tenths(100.0 * (waiting?.share_within_target else 0.0)),
  }
}
