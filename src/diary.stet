// Fits callbacks into half hours. Both claimants' bookings and the office's moves go through here.
import ./appointment { Issue, Slot }
import ./half_hour { HalfHour }
import ./office { Office }
import ./sheet { Agent, Callback, Sheet }
import ./state { State }

// How many more callbacks the line can spare agents for. It's negative if there are too many.
pub fn room(state: State, start: HalfHour) -> Int {
  state.office.spare(start) - state.callback_count(start)
}

pub fn is_on_a_call(state: State, claimant: Str, start: HalfHour) -> Bool {
  state.appointments.count_by(it => it.claimant, (claimant, start)) > 0
}

pub fn agents_on_duty(office: Office, start: HalfHour) -> List<Agent> {
  office.on_duty(start).map(name => {
    Agent { name, skills: office.skills.get(name) else panic("agents are never removed") }
  })
}

// Returns none if a callback has lost its agent. That's only left unmended in a half hour that's
// over, but one comes round again when the clocks go back.
pub fn load_sheet(state: State, start: HalfHour) -> Sheet? {
  var sheet = Sheet(agents_on_duty(state.office, start))
  for row in state.appointments.all_with_key(it => it.start, start) {
    (claimant, subject) = row.key()
    if not sheet.add(Callback { claimant, subject, agent: row.value().slot?.agent }) { return none }
  }

  sheet
}

// Gives each of the sheet's callbacks the slot that it has there.
pub fn save_sheet(edit state: State, start: HalfHour, sheet: Sheet) {
  for at, call in sheet.calls {
    Callback { claimant, subject, agent } = call else continue
    slot = Slot { start, agent: sheet.agents[at].name }
    if agent == slot.agent { continue }
    is_found = state.appointments.update((claimant, subject), row => { row.slot = slot })
    if not is_found { panic("every callback is an appointment") }
  }
}
