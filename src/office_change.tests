// Plays generated days against a plain model of the office, and checks NOTES.md's rules after each
// step. The model is written from the spec, and calls nothing of the scheduler's.
import server/saved_state
import ./booking
import ./forecast { CallCount }
import ./half_hour { Period }
import ./office { Shift }
import ./sample { at, moment, office_with }

type OneOfFour = Int where 0 <= it < 4
type OneOfThree = Int where 0 <= it < 3

const agents: List<Text> = ["al", "bea", "cy", "di"]
const subjects: List<Text> = ["forms", "address", "payment"]
const urgencies = [1, 1, 5]

// These many calls of three minutes need no agent, one and two.
const calls_for_need = [0, 1, 4]

// Hours are the four half hours from 10:00, and it's always 08:00.
type Step =
  | book(claimant: OneOfFour, subject: OneOfThree, hour: OneOfFour)
  | cancel(claimant: OneOfFour, subject: OneOfThree)
  | reschedule(claimant: OneOfFour, subject: OneOfThree, hour: OneOfFour)
  | set_sick(agent: OneOfFour, hour: OneOfFour, is_sick: Bool)
  | set_shifts(hour: OneOfFour, works: [Bool; 4])
  | set_skills(agent: OneOfFour, skills: [Bool; 3])
  | set_need(hour: OneOfFour, need: OneOfThree)

data Model {
  works: [[Bool; 4]; 4] = [[true; 4]; 4],  // by hour and agent
  sick: [[Bool; 4]; 4] = [[false; 4]; 4],
  skills: [[Bool; 3]; 4] = [[true; 3]; 4],
  need: [Int; 4] = [1; 4],
  times_moved: [Int; 4] = [0; 4],  // by claimant
}

fn Model.at_work(self, hour: Int) -> List<Int> {
  [0, 1, 2, 3].filter(agent => @works[hour][agent] and not @sick[hour][agent])
}

fn Model.can_match(self, free: [Int], calls: [Held]) -> Bool {
  first = calls.first() else return true
  free.any(agent => {
    @skills[agent][first.subject] and @can_match(free.filter(other => other != agent), calls[1..])
  })
}

fn Model.fits(self, hour: Int, calls: [Held]) -> Bool {
  @at_work(hour).size - calls.size >= @need[hour] and @can_match(@at_work(hour), calls)
}

fn Model.can_add(self, all: [Held], call: Held, hour: Int) -> Bool {
  others = all.filter(other => other.hour == hour)
  others.all(other => other.claimant != call.claimant) and @fits(hour, others + [call])
}

// An appointment, as it's read back from the State.
data Held { claimant: Int, subject: Int, hour: Int? = none, lost: Int? = none, moves: Int = 0 }

fn start_of(hour: Int) -> HalfHour { at("10:00").plus(hour) }
fn hour_of(start: HalfHour) -> Int { start.number - at("10:00").number }
fn only(hour: Int) -> Period { Period { from: start_of(hour), to: start_of(hour + 1) } }

fn read_back(state: State, model: Model) -> List<Held> {
  state.appointments.all().to_list().map((((name, topic), row)) => {
    claimant = name.to_int() else panic("claimants are numbered")
    subject = subjects.find(topic) else panic("it's one of the subjects")
    if row.slot is some(slot) {
      agent = agents.find(slot.agent) else panic("it's one of the agents")
      expect model.at_work(hour_of(slot.start)).has(agent) and model.skills[agent][subject]
    }

    (hour, lost) = (row.start().map(hour_of), row.moved_from.map(hour_of))
    Held { claimant, subject, hour, lost, moves: row.moves }
  })
}

fn find(all: [Held], claimant: Int, subject: Int) -> Held? {
  all.first_where(one => one.claimant == claimant and one.subject == subject)
}

// Takes a claimant's step, checks its answer, and returns their name. Returns none for other steps.
fn act_as_claimant(edit state: State, model: Model, step: Step) -> Text? {
  all = read_back(state, model)
  match step {
    :book(claimant, subject, hour) => {
      may = find(all, claimant, subject) is none
        and model.can_add(all, Held { claimant, subject }, hour)
      did = succeeds_at(
        () => booking.book(
          edit state,
          ("{claimant}", subjects[subject]),
          start_of(hour),
          "555",
          moment("08:00"),
        )
      )
      expect did == may
      expect not did or find(read_back(state, model), claimant, subject)?.hour == hour
      "{claimant}"
    }
    :cancel(claimant, subject) => {
      did = succeeds_at(
        () => booking.cancel(edit state, ("{claimant}", subjects[subject]), at("08:00"))
      )
      expect did == (find(all, claimant, subject) is not none)
      expect find(read_back(state, model), claimant, subject) is none
      "{claimant}"
    }
    :reschedule(claimant, subject, hour) => {
      held = find(all, claimant, subject)
      did = succeeds_at(
        () => booking.reschedule(
          edit state,
          ("{claimant}", subjects[subject]),
          start_of(hour),
          at("08:00"),
        )
      )
      expect did == (held is some(one) and (one.hour == hour or model.can_add(all, one, hour)))
      expect find(read_back(state, model), claimant, subject)?.hour
        == if did { some(hour) } else { held?.hour }
      "{claimant}"
    }
    else => none
  }
}

fn succeeds_at(action: fn() fails booking.Refusal) -> Bool {
  action() catch _ { return false }
  true
}

fn act_as_supervisor(edit state: State, edit model: Model, step: Step) {
  before = copy state.office
  match step {
    :set_sick(agent, hour, is_sick) => {
      model.sick[hour][agent] = is_sick
      if is_sick {
        state.office.add_absence(agents[agent], only(hour))
      } else {
        state.office.withdraw_absence(agents[agent], only(hour))
      }
    }
    :set_shifts(hour, works) => {
      model.works[hour] = works
      working = [0, 1, 2, 3].filter(agent => works[agent])
      shifts = working.map(agent => Shift { agent: agents[agent], period: only(hour) })
      state.office.set_shifts(only(hour), shifts, at("08:00"))
    }
    :set_skills(agent, skills) => {
      model.skills[agent] = skills
      names = [0, 1, 2].filter(subject => skills[subject]).map(subject => subjects[subject])
      state.office.skills.put(agents[agent], Frozen.of(Set.of(names)))
    }
    :set_need(hour, need) => {
      model.need[hour] = need
      count = CallCount { calls: calls_for_need[need], handle_seconds: 180 }
      state.office.add_counts([(start_of(hour).plus(-half_hour.per_week), count)])
    }
    else => panic("that's a claimant's step")
  }

  _ = follow_office(edit state, before, moment("08:00"))
}

// Checks what a supervisor's step did to one half hour, and counts its moves in the model.
fn check_moves(edit model: Model, earlier: Model, before: [Held], after: [Held], hour: Int) {
  were_here = before.filter(one => one.hour == hour)
  kept = were_here.filter(one => find(after, one.claimant, one.subject)?.hour == hour)
  moved = were_here.filter(one => not kept.has(one))
  if earlier.at_work(hour).any(agent => not model.at_work(hour).has(agent)) {
    expect kept.is_empty() or model.fits(hour, kept)
  }

  for gone in moved {
    expect not model.fits(hour, kept + [gone])
    for stays in kept {
      if not model.fits(hour, kept.filter(one => one != stays) + [gone]) { continue }
      expect urgencies[gone.subject] <= urgencies[stays.subject]
      if urgencies[gone.subject] == urgencies[stays.subject] {
        expect gone.moves <= stays.moves
        expect model.times_moved[gone.claimant] == 0 or model.times_moved[stays.claimant] > 0
      }
    }
  }

  for gone in moved { model.times_moved[gone.claimant] += 1 }
}

fn play(edit state: State, edit model: Model, step: Step) {
  (before, earlier, held_before) = (copy state, model, read_back(state, model))
  claimant = act_as_claimant(edit state, model, step)
  if claimant is none { act_as_supervisor(edit state, edit model, step) }

  var tx =
    saved_state.fake_tx(claimant else "sue", moment("08:00"), if claimant is none { 1 } else { 0 })
  saved_state.run_rules(before, state, edit tx)
  expect tx.broken_rule is none

  held = read_back(state, model)
  if claimant is none {
    expect held.size == held_before.size
    for hour in 0..4 { check_moves(edit model, earlier, held_before, held, hour) }
  }

  for one in held {
    if one.hour is some(hour) {
      is_new = find(held_before, one.claimant, one.subject)?.hour != hour
      expect not is_new or model.fits(hour, held.filter(other => other.hour == hour))
      expect held.count(other => other.claimant == one.claimant and other.hour == hour) == 1
    } else {
      // Nobody waits while there's a time that they could have.
      lost = one.lost else panic("it's waiting, but wasn't moved")
      for hour in lost..4 { expect not model.can_add(held, one, hour) }
    }
  }
}

test "the rules hold through any day" (
  bookings: [(OneOfFour, OneOfThree, OneOfFour); 10],
  steps: [Step; 24],
) {
  var state = office_with(agents.map(name => (name[..], "forms address payment"))), model = Model {}
  for (claimant, subject, hour) in bookings {
    play(edit state, edit model, :book(claimant, subject, hour))
  }

  for step in steps { play(edit state, edit model, step) }
}
