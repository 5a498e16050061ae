// Plays generated days against a plain model of the office, and checks NOTES.md's rules after each
// step. The model is written from the spec, and calls nothing of the scheduler's.
import ./access { Recorder }
import ./appointment { Issue }
import ./booking
import ./forecast { CallCount }
import ./half_hour { Period }
import ./office { Policy, Shift, Subject }
import ./outcome { Outcome }
import ./recording
import ./sample { at, moment, office_with }

type OneOfFour = Int where 0 <= it < 4
type OneOfThree = Int where 0 <= it < 3

const agents: List<Text> = ["al", "bea", "cy", "di"]
const subjects: List<Text> = ["forms", "address", "payment"]

// These are an hour apart.
const zones: List<Text> = ["Atlantic/Cape_Verde", "UTC", "Africa/Lagos"]

// These many calls of three minutes need no agent, one and two.
const calls_for_need = [0, 1, 4]

// Hours are the four half hours from 10:00, so 08:00 is hour -4.
type Step =
  | book(claimant: OneOfFour, subject: OneOfThree, hour: OneOfFour)
  | cancel(claimant: OneOfFour, subject: OneOfThree)
  | reschedule(claimant: OneOfFour, subject: OneOfThree, hour: OneOfFour)
  | change_subject(claimant: OneOfFour, from: OneOfThree, to: OneOfThree)
  | leave(claimant: OneOfFour)
  | record(claimant: OneOfFour, subject: OneOfThree, outcome: Outcome, agent: OneOfFour?)
  | set_sick(agent: OneOfFour, hour: OneOfFour, is_sick: Bool)
  | go_home_sick(agent: OneOfFour, from: OneOfFour)
  | set_shifts(hour: OneOfFour, works: [Bool; 4])
  | set_skills(agent: OneOfFour, skills: [Bool; 3])
  | set_need(hour: OneOfFour, need: OneOfThree)
  | remove_counts(hour: OneOfFour)
  | set_urgency(subject: OneOfThree, urgency: OneOfThree)
  | rebalance(from: OneOfFour)
  | set_zone(zone: OneOfThree)
  | wait_half_an_hour
  | wait_a_quarter_hour

data Model {
  works: [[Bool; 4]; 4] = [[true; 4]; 4],  // by hour and agent
  sick: [[Bool; 4]; 4] = [[false; 4]; 4],
  skills: [[Bool; 3]; 4] = [[true; 3]; 4],
  need: [Int?; 4] = [some(1); 4],
  urgencies: [Int; 3] = [1, 1, 5],
  times_moved: [Int; 4] = [0; 4],  // by claimant
  clock: Moment = moment("08:00"),
  hours_ahead: Int = 0,
  rung: List<Rung> = [],
}

// A call that has an outcome.
data Rung { claimant: Int, subject: Int, hour: Int, agent: Int, outcome: Outcome }

fn Model.find_rung(self, call: Held, hour: Int) -> Rung? {
  @rung.first_where(
    one => (one.claimant, one.subject, one.hour) == (call.claimant, call.subject, hour)
  )
}

// The hour that's running.
fn Model.now(self) -> Int {
  (@clock - moment("08:00")).seconds() / 1_800 - 4 + 2 * @hours_ahead
}

fn Model.at_work(self, hour: Int) -> List<Int> {
  [0, 1, 2, 3].filter(agent => @works[hour][agent] and not @sick[hour][agent])
}

fn Model.has_its_agent(self, one: Held) -> Bool {
  (some(hour), some(agent)) = (one.hour, one.agent) else return false
  @at_work(hour).has(agent) and @skills[agent][one.subject]
}

fn Model.is_under_way(self, one: Held) -> Bool { one.hour == @now() and @has_its_agent(one) }

// Fifteen minutes of this callback's half hour have gone, so nobody else can be given it.
fn Model.is_too_late_for_colleague(self, one: Held) -> Bool {
  one.hour is some(hour) and @clock + 1h * @hours_ahead >= moment("10:15") + 30m * hour
}

fn Model.can_match(self, free: [Int], calls: [Held]) -> Bool {
  first = calls.first() else return true
  is_tied = @is_under_way(first) or @is_too_late_for_colleague(first)
  free.any(agent => {
    @skills[agent][first.subject]
      and (not is_tied or first.agent == agent)
      and @can_match(free.filter(other => other != agent), calls[1..])
  })
}

fn Model.fits(self, hour: Int, calls: [Held]) -> Bool {
  @at_work(hour).size - calls.size >= (@need[hour] else 0) and @can_match(@at_work(hour), calls)
}

fn Model.shortfall(self, all: [Held], hour: Int) -> Int {
  on_line = @at_work(hour).size - all.count(one => one.hour == hour)
  max((@need[hour] else 0) - on_line, 0)
}

fn Model.can_add(self, all: [Held], call: Held, hour: Int) -> Bool {
  others = all.filter(other => other.hour == hour)
  hour > @now()
    and @need[hour] is not none
    and @find_rung(call, hour) is none
    and others.all(other => other.claimant != call.claimant)
    and @fits(hour, others + [Held { ..call, hour, agent: none }])
}

// Of two callbacks, the one with the lower of these is moved first and placed last.
fn Model.standing(self, one: Held) -> (Int, Int, Int, Int) {
  (@urgencies[one.subject], one.moves, @times_moved[one.claimant], -one.booked_ms)
}

// An appointment, as it's read back from the State.
data Held {
  claimant: Int,
  subject: Int,
  hour: Int? = none,
  agent: Int? = none,
  lost: Int? = none,
  moves: Int = 0,
  booked_ms: Int = 0,
  unanswered: Int = 0,
  ended: Int? = none,
}

fn start_of(hour: Int) -> HalfHour { at("10:00").plus(hour) }
fn hour_of(start: HalfHour) -> Int { start.number - at("10:00").number }
fn hours(from: Int, to: Int) -> Period { Period { from: start_of(from), to: start_of(to) } }
fn only(hour: Int) -> Period { hours(hour, hour + 1) }
fn issue(claimant: Int, subject: Int) -> Issue { ("{claimant}", subjects[subject]) }

fn read_back(state: State) -> List<Held> {
  state.appointments.all().to_list().map((((name, topic), row)) => Held {
    claimant: name.to_int() else panic("claimants are numbered"),
    subject: subjects.find(topic) else panic("it's one of the subjects"),
    hour: row.start().map(hour_of),
    agent: row.slot.map(slot => agents.find(slot.agent) else panic("it's one of the agents")),
    lost: row.moved_from.map(hour_of),
    moves: row.moves,
    booked_ms: row.booked_at.ms(),
    unanswered: row.unanswered,
    ended: row.ended_at.map(hour_of),
  })
}

fn find(all: [Held], claimant: Int, subject: Int) -> Held? {
  all.first_where(one => one.claimant == claimant and one.subject == subject)
}

// Returns the appointment, unless it's over or has ended.
fn Model.find_held(self, all: [Held], claimant: Int, subject: Int) -> Held? {
  one = try find(all, claimant, subject)
  if one.ended is not none or (one.hour is some(hour) and hour < @now()) { none } else { one }
}

fn Model.refusal_of_subject(
  self,
  all: [Held],
  claimant: Int,
  from: Int,
  to: Int,
) -> booking.Refusal? {
  one = @find_held(all, claimant, from) else return :no_appointment
  if to == from { return none }

  changed = Held { ..one, subject: to }
  if one.hour is some(hour) and (hour <= @now() or @find_rung(changed, hour) is not none) {
    return :too_late
  }

  if @find_held(all, claimant, to) is not none { return :already_booked }
  hour = try one.hour
  others = all.filter(other => other.hour == hour and other != one)
  if @can_match(@at_work(hour), others + [changed]) { none } else { :not_open }
}

// Returns the appointments with any new subject that the step gives one. It's then checked like
// everyone else's, which the step had no reason to move.
fn Model.with_new_subject(self, all: [Held], step: Step) -> List<Held> {
  :change_subject(claimant, from, to) = step else return all
  if @refusal_of_subject(all, claimant, from, to) is not none { return all }

  one = find(all, claimant, from) else panic("it would have been refused")
  all.filter(other => other != one and other != find(all, claimant, to))
    + [Held { ..one, subject: to }]
}

// Takes a claimant's step, checks its answer, and returns their name. Returns none for other steps.
fn act_as_claimant(edit state: State, edit model: Model, step: Step) -> Text? {
  (all, now) = (read_back(state), start_of(model.now()))
  match step {
    :book(claimant, subject, hour) => {
      open = [0, 1, 2, 3].filter(other => model.can_add(all, Held { claimant, subject }, other))
      expect booking.openings(state, issue(claimant, subject), hours(-1, 5), now)
        == open.map(start_of)

      may = model.find_held(all, claimant, subject) is none and open.has(hour)
      did = succeeds_at(() => {
        booking.book(edit state, issue(claimant, subject), start_of(hour), "555", model.clock)
      })

      expect did == may
      expect not did or find(read_back(state), claimant, subject)?.unanswered == 0
      expect not did or find(read_back(state), claimant, subject)?.hour == hour
      expect did or read_back(state) == all
      "{claimant}"
    }
    :cancel(claimant, subject) => {
      did = succeeds_at(() => booking.cancel(edit state, issue(claimant, subject), now))
      expect did == (find(all, claimant, subject) is not none)
      expect find(read_back(state), claimant, subject) is none
      "{claimant}"
    }
    :reschedule(claimant, subject, hour) => {
      held = model.find_held(all, claimant, subject)
      did = succeeds_at(() => {
        booking.reschedule(edit state, issue(claimant, subject), start_of(hour), now)
      })

      expect did == (held is some(one) and (one.hour == hour or model.can_add(all, one, hour)))
      expect not did or find(read_back(state), claimant, subject)?.unanswered == held?.unanswered
      expect not did or find(read_back(state), claimant, subject)?.hour == hour
      expect did or read_back(state) == all
      "{claimant}"
    }
    :change_subject(claimant, from, to) => {
      var refusal: booking.Refusal? = none
      booking.change_subject(edit state, issue(claimant, from), subjects[to], now) catch e {
        refusal = e
      }

      expect refusal == model.refusal_of_subject(all, claimant, from, to)
      changed = read_back(state)
      if refusal is not none or to == from { expect changed == all }
      for was in model.with_new_subject(all, step) {
        one = find(changed, was.claimant, was.subject) else panic("it's lost")
        expect one == Held { ..was, hour: was.hour else one.hour, agent: one.agent }
      }

      "{claimant}"
    }
    :leave(claimant) => {
      var tx = saved_state.fake_tx("{claimant}", model.clock)
      booking.remove_claimant(edit state, edit tx, "{claimant}")
      model.times_moved[claimant] = 0
      model.rung.retain(one => one.claimant != claimant)
      expect read_back(state).all(one => one.claimant != claimant)
      "{claimant}"
    }
    else => none
  }
}

// Records an outcome for the appointment's time, or else for the last that it had. It checks the
// answer, and returns the account that sent it. With no agent, that's a supervisor's.
fn act_as_recorder(edit state: State, edit model: Model, step: Step) -> Text? {
  :record(claimant, subject, outcome, agent) = step else return none
  all = read_back(state)
  one = find(all, claimant, subject) else Held { claimant, subject }
  hour = one.hour else one.ended else one.lost else 0
  earlier = model.find_rung(one, hour)
  owner = earlier?.agent else one.agent
  due: recording.Refusal? = if owner is none or (agent is not none and agent != owner) {
    :no_callback
  } else if earlier is some(first) {
    if first.outcome == outcome { none } else { :already_recorded }
  } else if hour > model.now() {
    :too_early
  } else {
    none
  }

  by: Recorder = if agent is some(number) { :agent(agents[number]) } else { :supervisor }
  call = ("{claimant}", subjects[subject], start_of(hour))
  var refusal: recording.Refusal? = none
  recording.record(edit state, by, call, outcome, start_of(model.now())) catch e { refusal = e }
  expect refusal == due

  if due is none and earlier is none and owner is some(caller) {
    model.rung.push(Rung { claimant, subject, hour, agent: caller, outcome })
    if outcome is :not_made { model.times_moved[claimant] += 1 }
    check_outcome(one, find(read_back(state), claimant, subject) else panic("it's lost"), outcome)
  } else {
    expect read_back(state) == all
  }

  if agent is some(number) { "account of {agents[number]}" } else { "sue" }
}

fn check_outcome(was: Held, one: Held, outcome: Outcome) {
  expect one.unanswered == was.unanswered + if outcome is :no_answer { 1 } else { 0 }
  expect one.moves == was.moves + if outcome is :not_made { 1 } else { 0 }
  if outcome is :reached or one.unanswered == 2 {
    expect one.ended == was.hour and one.hour is none
  } else {
    expect one.ended is none and one.lost == was.hour
  }
}

// The step is this appointment's holder booking, changing or removing it, or its own outcome.
fn Step.is_about(self, one: Held) -> Bool {
  match self {
    :book(claimant, subject, _) | :cancel(claimant, subject) | :reschedule(claimant, subject, _) =>
      one.claimant == claimant and one.subject == subject
    :record(claimant, subject, _, _) => one.claimant == claimant and one.subject == subject
    :leave(claimant) => one.claimant == claimant
    else => false
  }
}

fn succeeds_at(action: fn() fails booking.Refusal) -> Bool {
  action() catch _ { return false }
  true
}

fn report_sick(edit state: State, agent: Str, period: Period, now: HalfHour) {
  state.office.add_absence(agent, period)
  moves.take_missed(edit state, SickCall { agent, period }, now, _ => false)
}

// Returns the half hours that the step's route passes to its report.
fn act_as_supervisor(edit state: State, edit model: Model, step: Step) -> List<HalfHour> {
  (before, now) = (copy state.office, start_of(model.now()))
  match step {
    :set_sick(agent, hour, is_sick) => {
      model.sick[hour][agent] = is_sick
      if is_sick {
        report_sick(edit state, agents[agent], only(hour), now)
      } else {
        state.office.withdraw_absence(agents[agent], only(hour))
      }
    }
    :go_home_sick(agent, from) => {
      for hour in from..4 { model.sick[hour][agent] = true }

      report_sick(edit state, agents[agent], hours(from, 4), now)
    }
    :set_shifts(hour, works) => {
      model.works[hour] = works
      working = [0, 1, 2, 3].filter(agent => works[agent])
      shifts = working.map(agent => Shift { agent: agents[agent], period: only(hour) })
      state.office.set_shifts(only(hour), shifts, now)
    }
    :set_skills(agent, skills) => {
      model.skills[agent] = skills
      names = [0, 1, 2].filter(subject => skills[subject]).map(subject => subjects[subject])
      state.office.skills.put(agents[agent], Frozen.of(Set.of(names)))
    }
    :set_need(hour, need) => {
      model.need[hour] = need
      count = CallCount { calls: calls_for_need[need], handle_seconds: 180 }
      state.office.add_counts([(start_of(hour - half_hour.per_week), count)])
    }
    :remove_counts(hour) => {
      model.need[hour] = none
      state.office.remove_counts(only(hour - half_hour.per_week))
    }
    :set_zone(zone) => {
      model.hours_ahead = zone - 1
      state.office.set_policy(Policy { time_zone: zones[zone] })
    }

    // The routes for these two don't go through `follow_office`.
    :set_urgency(subject, urgency) => {
      model.urgencies[subject] = 1 + 2 * urgency
      state.office.subjects.put(subjects[subject], Subject { title: "a", urgency: 1 + 2 * urgency })
      return []
    }
    :rebalance(from) => return moves.relieve_shortfalls(edit state, hours(from, 4), model.clock)
    else => panic("that isn't a supervisor's step")
  }

  follow_office(edit state, before, model.clock)
}

// Returns true if the step is a reason to move callbacks out of this half hour, which isn't over.
fn Model.is_reason(self, earlier: Model, step: Step, were_here: [Held], hour: Int) -> Bool {
  if step is :rebalance(from) { return hour >= from and hour > @now() }

  hour < earlier.now()
    or earlier.at_work(hour).any(agent => not @at_work(hour).has(agent))
    or were_here.any(one => not @has_its_agent(one))
}

// The step reports this callback's agent sick for its half hour. No generated day runs for long
// enough to put that before yesterday.
fn Step.reports_agent_of(self, one: Held) -> Bool {
  match self {
    :set_sick(agent, hour, is_sick) => is_sick and one.agent == agent and one.hour == hour
    :go_home_sick(agent, from) => one.agent == agent and one.hour is some(hour) and hour >= from
    else => false
  }
}

// Checks what a step did to other people's callbacks in one half hour, and counts its moves.
fn check_moves(
  edit model: Model,
  earlier: Model,
  step: Step,
  were_here: [Held],
  after: [Held],
  hour: Int,
) {
  kept = were_here.filter(one => find(after, one.claimant, one.subject)?.hour == hour)
  moved = were_here.filter(one => not kept.has(one))
  is_over = hour < model.now()
  if is_over {
    expect moved == were_here.filter(one => step.reports_agent_of(one))
  } else if model.is_reason(earlier, step, were_here, hour) {
    expect kept.all(one => model.is_under_way(one)) or model.fits(hour, kept)
  } else {
    expect moved.is_empty()
  }

  for one in were_here {
    saved = find(after, one.claimant, one.subject) else panic("the appointment is lost")
    expect saved.moves == one.moves + if moved.has(one) { 1 } else { 0 }
    if model.is_under_way(one) { expect saved == one }
    if kept.has(one) and model.is_too_late_for_colleague(one) { expect saved == one }
  }

  for gone in moved {
    expect find(after, gone.claimant, gone.subject)?.lost == hour
    if is_over { continue }
    expect not model.fits(hour, kept + [gone])
    for stays in kept {
      if model.is_under_way(stays) { continue }
      if not model.fits(hour, kept.filter(one => one != stays) + [gone]) { continue }
      expect model.standing(gone) < model.standing(stays)
      if model.urgencies[gone.subject] == model.urgencies[stays.subject] {
        expect model.times_moved[gone.claimant] == 0 or model.times_moved[stays.claimant] > 0
      }
    }
  }

  for gone in moved { model.times_moved[gone.claimant] += 1 }
}

// Checks an appointment that's waiting, or to which the office has just given a time.
fn check_new_time(model: Model, all: [Held], placed: [Held], one: Held) {
  lost = one.lost else panic("it wasn't moved")
  earliest = max(lost, model.now() + 3)  // That's an hour after the running half hour has ended.
  if one.hour is some(hour) { expect hour >= earliest }

  // It couldn't have had an earlier time, even in place of one who should have been placed later.
  ahead = all.filter(other => {
    not placed.has(other) or model.standing(other) > model.standing(one)
  })

  for hour in earliest..(one.hour else 4) { expect not model.can_add(ahead, one, hour) }
}

fn play(edit state: State, edit model: Model, step: Step) {
  if step is :wait_half_an_hour | :wait_a_quarter_hour {
    model.clock += if step is :wait_half_an_hour { 30m } else { 15m }
    return
  }

  model.clock += 1s  // so that no two bookings tie
  (before, earlier) = (copy state, model)
  held_before = model.with_new_subject(read_back(state), step)
  caller =
    act_as_claimant(edit state, edit model, step) else act_as_recorder(edit state, edit model, step)
  starts = if caller is none { act_as_supervisor(edit state, edit model, step) } else { [] }

  account = caller else "sue"
  var tx = saved_state.fake_tx(account, model.clock, if account == "sue" { 1 } else { 0 })
  saved_state.run_rules(before, state, edit tx)
  is_refused = model.now() > earlier.now()
    and held_before.any(one => one.hour is some(hour) and earlier.now() <= hour <= model.now())
  if is_refused {
    expect tx.broken_rule is some(broken)
      and "{broken.text()}"
        == "that time zone would put the clock past a callback, so set it when none is due"
    (state, model) = (before, earlier)
    return
  }

  expect tx.broken_rule is none

  held = read_back(state)
  others_before = held_before.filter(one => not step.is_about(one))
  others = held.filter(one => not step.is_about(one))
  expect others.size == others_before.size

  // Only its outcome or the passing of time ends an appointment, and no step here takes any.
  for one in others_before {
    expect find(held, one.claimant, one.subject)?.unanswered == one.unanswered
    expect one.ended is none or held.has(one)
    was_held = earlier.find_held(held_before, one.claimant, one.subject) is not none
    expect not was_held or model.find_held(held, one.claimant, one.subject) is not none
  }

  for hour in 0..4 {
    were_here = others_before.filter(one => one.hour == hour)
    check_moves(edit model, earlier, step, were_here, held, hour)
  }

  for number, count in model.times_moved { expect state.times_moved("{number}") == count }

  expect state.outcomes.size() == model.rung.size
  for one in model.rung {
    saved = state.outcomes.get(("{one.claimant}", subjects[one.subject], start_of(one.hour)))
    expect saved?.outcome == one.outcome and saved?.agent == agents[one.agent]
  }

  arrived = held.filter(one => {
    one.hour is not none and find(held_before, one.claimant, one.subject)?.hour != one.hour
  })

  placed = arrived.filter(one => others.has(one) or step is :record(_, _, _, _))
  for one in held {
    if one.ended is not none { continue }
    if one.hour is none or placed.has(one) { check_new_time(model, held, placed, one) }
    hour = one.hour else continue
    here = held.filter(other => other.hour == hour)
    expect model.find_rung(one, hour) is none
    expect hour < model.now() or model.has_its_agent(one)
    expect not arrived.has(one) or (model.need[hour] is not none and model.fits(hour, here))
    expect here.count(other => other.claimant == one.claimant) == 1
    expect here.count(other => other.agent == one.agent) == 1
  }

  if caller is not none { return }
  rows =
    report.compare(before, state, starts, start_of(model.now()), tx.members, _ => "555").half_hours
  listed = rows.map(row => hour_of(row.start))
  for row in rows {
    expect row.shortfall == model.shortfall(held, hour_of(row.start))
  }

  not_over = [0, 1, 2, 3].filter(hour => hour >= model.now())
  due = not_over.filter(hour => {
    is_shorter = model.shortfall(held, hour) > earlier.shortfall(held_before, hour)
    placed.any(one => one.hour == hour) or (is_shorter and held.any(one => one.hour == hour))
  })

  expect listed == not_over.filter(hour => listed.has(hour) or due.has(hour))
  if step is :set_need(_, _) | :remove_counts(_) { expect listed == due }
}

fn linked_office() -> State {
  var state = office_with(agents.map(name => (name[..], "forms address payment")))
  for agent in agents { state.agent_accounts.put(agent, "account of {agent}") }

  state
}

// The bookings are made at 08:00, and the other steps begin up to two hours later.
type Delay = Int where 0 <= it <= 4

test "the rules hold through any day" (
  bookings: [(OneOfFour, OneOfThree, OneOfFour); 10],
  earlier_moves: [OneOfThree; 4],
  delay: Delay,
  steps: [Step; 48],
) {
  var state = linked_office(), model = Model {}
  for claimant, count in earlier_moves {
    model.times_moved[claimant] = count
    if count > 0 { state.claimant_moves.put("{claimant}", count) }
  }

  for (claimant, subject, hour) in bookings {
    play(edit state, edit model, :book(claimant, subject, hour))
  }

  model.clock += 30m * delay
  for step in steps { play(edit state, edit model, step) }
}

// The days above seldom take an agent from a callback that's running. Here the steps come early
// and late in the first half hour, and after it, when a new time zone may bring it back.
test "the rules hold through any change while callbacks are running" (
  bookings: [(OneOfFour, OneOfThree); 3],
  steps: [Step; 12],
) {
  var booked = linked_office(), at_eight = Model {}
  for (claimant, subject) in bookings {
    play(edit booked, edit at_eight, :book(claimant, subject, 0))
  }

  // Each step takes a second, so two of these runs cross the middle and the end.
  for gone in [0s, 15m - 6s, 20m, 30m - 6s, 80m] {
    var state = copy booked, model = Model { ..at_eight, clock: moment("10:00") + gone }
    for step in steps { play(edit state, edit model, step) }
  }
}

// The days above seldom give one appointment a second call. Here the first has two, with each
// pair of outcomes, unless the steps around them get in the way.
test "the rules hold through a day with a second call" (
  bookings: [(OneOfFour, OneOfThree, OneOfFour); 6],
  steps: [[Step; 3]; 2],
) {
  var booked = linked_office(), at_ten = Model {}
  play(edit booked, edit at_ten, :book(0, 0, 0))
  for (claimant, subject, hour) in bookings {
    play(edit booked, edit at_ten, :book(claimant, subject, hour))
  }

  at_ten.clock += 2h
  for first in Outcome.all {
    for second in Outcome.all {
      var state = copy booked, model = copy at_ten
      play(edit state, edit model, :record(0, 0, first, none))
      for step in steps[0] { play(edit state, edit model, step) }

      model.clock += 90m
      play(edit state, edit model, :record(0, 0, second, none))
      for step in steps[1] { play(edit state, edit model, step) }
    }
  }
}

// The days above seldom change a subject where skills are scarce and people are waiting. Here the
// agents lose skills once the diary is booked, and then every appointment tries every subject.
test "the rules hold through any change of subject" (
  bookings: [(OneOfFour, OneOfThree, OneOfFour); 10],
  skills: [[Bool; 2]; 4],
  from_hour: OneOfFour,
  steps: [Step; 4],
) {
  var state = linked_office(), model = Model {}
  for (claimant, subject, hour) in bookings {
    play(edit state, edit model, :book(claimant, subject, max(hour, from_hour)))
  }

  // Al alone knows payment, so that somebody usually has to wait for him.
  for agent, known in skills {
    play(edit state, edit model, :set_skills(agent, [known[0], known[1], agent == 0]))
  }

  for step in steps {
    for (claimant, from, _) in bookings {
      for to in 0..3 {
        var tried = copy state, expected = copy model
        play(edit tried, edit expected, :change_subject(claimant, from, to))
      }
    }

    play(edit state, edit model, step)
  }
}
