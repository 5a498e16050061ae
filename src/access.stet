// Who may do what. Everyone who signs up is a claimant, and each higher role includes the lower.
import error
import server/http { SignedIn, Staff }
import server/private_rows
import server/saved_state { Tx }
import ./appointment { Appointment }
import ./state { State }

pub const claimant_role = 0
pub const supervisor_role = 1
pub const admin_role = 2  // Later admins have higher ones (admins.stet).

pub fn is_by_supervisor(tx: Tx) -> Bool { tx.role >= supervisor_role }

// A closed account's appointments are removed in the background, so they outlast it by a moment.
pub fn has_left(tx: Tx, claimant: Str) -> Bool { tx.members.get(claimant) is none }

pub fn require_admin(caller: Staff<Text>) {
  if caller.role < admin_role { fail error.forbidden(code: "admin_only") }
}

// Returns the agent whom the caller's account is linked to.
pub fn require_agent(state: State, caller: SignedIn<Text>) -> Text {
  state.agent_of(caller.id) else fail error.forbidden()
}

// Someone who may record outcomes.
pub type Recorder = supervisor | agent(Text)

pub fn require_recorder(state: State, account: Str, role: Int) -> Recorder {
  claim if succeeds {
    match result {
      :supervisor => role >= supervisor_role
      :agent(own) => state.agent_accounts.row(own) == account
    }
  }

  if role >= supervisor_role { return :supervisor }
  :agent(state.agent_of(account) else fail error.forbidden())
}

pub fn Recorder.may_record_for(self, agent: Str) -> Bool {
  match self {
    :supervisor => true
    :agent(own) => own == agent
  }
}

// Returns none for someone else's appointment.
pub fn own_phone(caller: SignedIn<Text>, appointment: Appointment) -> Text? {
  claim if result is not none { appointment.phone.owner == caller.id }

  appointment.phone.read(private_rows.read_as(caller.id))
}

// Returns none unless the caller is the agent who has this callback.
pub fn phone_to_ring(state: State, caller: SignedIn<Text>, appointment: Appointment) -> Text? {
  claim if result is not none {
    appointment.slot is some(slot) and state.agent_accounts.row(slot.agent) == caller.id
  }

  if state.agent_accounts.get(try appointment.slot?.agent) != caller.id { return none }
  appointment.phone.read(private_rows.read_as(appointment.phone.owner))
}

pub fn any_phone(_: Staff<Text>, appointment: Appointment) -> Text {
  appointment.phone.read(private_rows.read_as(appointment.phone.owner))
    else panic("it's read as its owner")
}
