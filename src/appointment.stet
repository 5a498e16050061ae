// A claimant's appointment, and the indexes that it's found by.
import server/private_rows { Private }
import server/store
import ./half_hour { HalfHour }

// A claimant's id and a subject. It's an appointment's key, so there can't be two for one issue.
pub type Issue = (Text, Text)

pub type Phone = Text where is_phone_number(it), "must be a phone number, with 3 to 20 digits"

fn is_phone_number(text: Str) -> Bool {
  text.size <= 40
    and 3 <= text.bytes.count(byte => byte.is_digit()) <= 20
    and text.bytes.all(byte => byte is '0'..='9' | '+' | '-' | '(' | ')' | '.' | ' ')
}

// One agent, for one half hour.
pub data Slot { start: HalfHour, agent: Text }

// An appointment is missed once this many of its calls have gone unanswered.
pub const max_unanswered = 2

pub type Unanswered = Int where 0 <= it <= max_unanswered

pub data Appointment {
  phone: Private<Text>,
  booked_at: Moment,
  slot: Slot? = none,            // none while it's waiting for a time, and once it has ended
  moved_from: HalfHour? = none,  // the last time that it lost, until its holder picks one
  moves: Size = 0,               // how often the office has moved it
  unanswered: Unanswered = 0,
  ended_at: HalfHour? = none,  // the start of the call whose outcome ended it
} where ended_at is none or slot is none

pub fn Appointment.start(self) -> HalfHour? { @slot?.start }

// An appointment is held until its half hour is over, or an outcome ends it.
pub fn Appointment.is_held(self, now: HalfHour) -> Bool {
  if @start() is some(start) { start >= now } else { @ended_at is none }
}

// It's still the booking that `earlier` was, and none of its moves or unanswered calls has been
// forgotten. If it had ended it still has, so it has no time.
pub fn Appointment.continues(self, earlier: Appointment) -> Bool {
  @phone == earlier.phone
    and @booked_at == earlier.booked_at
    and @moves >= earlier.moves
    and @unanswered >= earlier.unanswered
    and (earlier.ended_at is none or @ended_at == earlier.ended_at)
}

pub data AppointmentIndexes {
  start: store.Index<HalfHour>,
  waiting: store.Index<HalfHour>,  // by the time that was lost

  // Neither an agent nor a claimant can be on two calls at once.
  agent: store.Index<(Text, HalfHour)>,
  claimant: store.Index<(Text, HalfHour)>,
}

pub AppointmentIndexes is store.Indexes<Issue, Appointment> {
  fn add_keys(edit self, issue: Issue, appointment: Appointment) {
    Slot { start, agent } = appointment.slot else {
      if appointment.ended_at is none and appointment.moved_from is some(lost) {
        @waiting.add(lost)
      }

      return
    }

    @start.add(start)
    @agent.add_unique((agent, start))
    @claimant.add_unique((issue.0, start))
  }
}

pub type Appointments = store.Table<Issue, Appointment, store.InMemory, AppointmentIndexes>
