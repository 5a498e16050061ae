// The Erlang C model of a phone line: calls arrive at random, wait in one queue, and nobody hangs
// up.

const seconds_in_half_hour = 1_800.0

// What's expected of one half hour. `handle_seconds` is the mean time that a call takes an agent.
pub data Traffic { calls: F64, handle_seconds: F64 }

// A target of 100% would take endless agents.
pub type TargetPercent = Int where 1 <= it <= 99
pub type TargetSeconds = Int where 0 <= it <= 3_600

// The line should answer `percent` of its calls within `seconds`.
pub data Target { percent: TargetPercent = 80, seconds: TargetSeconds = 20 }

pub data Waiting { mean_seconds: F64, share_within_target: F64 }

// The mean number of agents that the calls keep busy, in erlangs.
fn Traffic.load(self) -> F64 { @calls * @handle_seconds / seconds_in_half_hour }

// Returns the fewest agents who meet the target.
pub fn agents_needed(traffic: Traffic, target: Target) -> Size {
  if traffic.calls == 0.0 { return 0 }

  var agents: Size = 0, blocking = 1.0
  loop {
    agents += 1
    blocking = next_blocking(traffic, agents, blocking)
    waiting = waiting_from_blocking(traffic, agents, blocking, target) else continue
    if waiting.share_within_target * 100.0 >= F64(target.percent) { return agents }
  }
}

// Returns none if calls come faster than the agents can take them, so the queue grows without end.
pub fn expected_waiting(traffic: Traffic, agents: Size, target: Target) -> Waiting? {
  if traffic.calls == 0.0 {
    return Waiting { mean_seconds: 0.0, share_within_target: 1.0 }
  }

  var blocking = 1.0
  for count in 1..=agents { blocking = next_blocking(traffic, count, blocking) }

  waiting_from_blocking(traffic, agents, blocking, target)
}

// Erlang B for `agents`, from its value for one fewer. The textbook's powers and factorials would
// overflow at about 150 agents, but this stays between 0 and 1.
fn next_blocking(traffic: Traffic, agents: Int, previous: F64) -> F64 {
  traffic.load() * previous / (F64(agents) + traffic.load() * previous)
}

fn waiting_from_blocking(traffic: Traffic, agents: Int, blocking: F64, target: Target) -> Waiting? {
  idle = F64(agents) - traffic.load()
  if idle <= 0.0 { return none }

  chance_of_waiting = F64(agents) * blocking / (idle + traffic.load() * blocking)
  clearing_rate = idle / traffic.handle_seconds
  Waiting {
    mean_seconds: chance_of_waiting / clearing_rate,
    share_within_target: 1.0 - chance_of_waiting * (-clearing_rate * F64(target.seconds)).exp(),
  }
}
