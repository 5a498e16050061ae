// The office's record of how each call went.
import server/store
import ./half_hour { HalfHour }

pub type Outcome = reached | no_answer | not_made

// A claimant's id, a subject and a time. It's an outcome's key, so a call can't have two.
pub type Call = (Text, Text, HalfHour)

// `agent` had the callback, whoever recorded its outcome.
pub data Recorded { agent: Text, outcome: Outcome }

pub data OutcomeIndexes { start: store.Index<HalfHour> }

pub OutcomeIndexes is store.Indexes<Call, Recorded> {
  fn add_keys(edit self, call: Call, _recorded: Recorded) { @start.add(call.2) }
}

pub type Outcomes = store.Table<Call, Recorded, store.InMemory, OutcomeIndexes>
