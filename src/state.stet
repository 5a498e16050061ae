// The stored data, and the rules that every change has to follow.
import server/saved_state { Tx }
import server/store
import ./agent_account { AgentAccounts }
import ./appointment { Appointment, Appointments, Issue }
import ./audit
import ./half_hour { HalfHour }
import ./office { Office }
import ./outcome { Outcome, Outcomes }

pub type State {
  pub office: Office = Office(),
  pub appointments: Appointments = store.Table(),
  // How often the office has moved each claimant. It outlasts their appointments.
  pub claimant_moves: store.Table<Text, Size> = store.Table(),
  pub agent_accounts: AgentAccounts = store.Table(),
  pub outcomes: Outcomes = store.Table(),
}

pub State is store.Tables

pub const database = saved_state.Database<State>.new()

pub fn State.callback_count(self, start: HalfHour) -> Int {
  @appointments.count_by(it => it.start, start)
}

// The claims say that the index misses no callback, and that `callback_count` counts just these.
pub fn State.callbacks_in(self, start: HalfHour) -> List<(Issue, Appointment)> {
  claim every entry in result {
    @appointments.row(entry.0) is some(row) and identical(row, entry.1)
  }

  claim every entry in result { entry.1.slot?.start == start }
  claim every issue: Issue {
    if @appointments.row(issue)?.slot?.start == start { result.any(entry => entry.0 == issue) }
  }

  claim result.all_distinct(entry => entry.0)
  claim result.size == @callback_count(start)

  @appointments.all_with_key(it => it.start, start).to_list()
}

// It reads one callback of each half hour, and jumps over the rest.
pub fn State.half_hours_with_callbacks(self, from: HalfHour) -> List<HalfHour> {
  claim every issue: Issue {
    if @appointments.row(issue)?.slot is some(slot) and slot.start >= from {
      result.has(slot.start)
    }
  }

  var starts = List<HalfHour>(), next = from
  while @appointments.all_by(it => it.start).from(next).limit(1).values().first() is some(row) {
    invariant every issue: Issue {
      if @appointments.row(issue)?.slot is some(slot) and from <= slot.start < next {
        starts.has(slot.start)
      }
    }

    start = row.start() else panic("the index has only those with a slot")
    starts.push(start)
    next = start.plus(1)
  }

  starts
}

pub fn State.times_moved(self, claimant: Str) -> Size { @claimant_moves.get(claimant) else 0 }

// Returns the agent whom this account is linked to.
pub fn State.agent_of(self, account: Str) -> Text? {
  (agent, _) = try @agent_accounts.find(it => it.account, account)
  agent
}

pub fn State.outcome_of(self, issue: Issue, start: HalfHour) -> Outcome? {
  @outcomes.get((issue.0, issue.1, start))?.outcome
}

pub fn State.callbacks_of(self, agent: Str, from: HalfHour) -> List<(Issue, Appointment)> {
  @appointments.all_by(it => it.agent).under(agent).from((agent, from)).to_list()
}

pub State is saved_state.Stored {
  keeps_members = true

  // A change that breaks a rule isn't saved, and the first that it breaks is the one reported. Each
  // heading names the rules of NOTES.md that are kept under it, and audit.stet decides each one.
  //
  // `guard_rule` tests a rule on every change. `keeps_rule` does too, and its `proved require` also
  // has the prover show that no route can break it. The others have no such proof, mostly because
  // they rest on a search for an agent or a time, so README.md lists them as checked.
  fn rules(before: State, after: State, edit tx: Tx) {
    // A new table won't compile until it's listed here.
    State { office, appointments: _, claimant_moves: _, agent_accounts: _, outcomes: _ } = after
    now = before.office.half_hour_at(tx.now)

    // ## Access (9)

    tx.guard_rule(
      "only a supervisor changes the office's data",
      audit.is_office_changed_by_supervisor(before, after, tx),
    )

    links = tx.keeps_rule(
      "only a supervisor links or unlinks an account that's open",
      audit.are_links_allowed(before, after, tx),
    )
    proved require links

    // ## Never lost (4), even under a new subject (8). The table's key keeps one per issue (2).

    // Only this rule can be broken by an honest request, so it has a message. It has to come before
    // the rules on appointments, which that request may break as well.
    tx.guard_rule(
      "a new time zone passes over no callback",
      audit.passes_over_nobody(before, after, tx.now),
      message: "that time zone would put the clock past a callback, so set it when none is due",
    )

    tx.guard_rule(
      "only its holder books or cancels an appointment",
      audit.are_booked_by_holders(before, after, tx),
    )

    appointments_last = tx.keeps_rule(
      "an appointment and its moves are kept until it's over or canceled",
      audit.are_appointments_kept(before, after, tx, now),
    )
    proved require appointments_last

    tx.guard_rule(
      "a change of subject comes in time, and keeps the rest of the appointment",
      audit.are_subjects_changed_alone(before, after, now),
    )

    tx.guard_rule(
      "the office only postpones an appointment, and counts each move",
      audit.are_only_postponed(before, after, tx, now),
    )

    // ## Outcomes (7), and access (9) to record one

    outcomes_last = tx.keeps_rule(
      "an outcome never changes, and lasts as long as its claimant's account",
      audit.are_outcomes_final(before, after, tx),
    )
    proved require outcomes_last

    recorders = tx.keeps_rule(
      "a call's agent or a supervisor records its outcome, in time",
      audit.are_outcomes_allowed(before, after, tx, now),
    )
    proved require recorders

    tx.guard_rule(
      "an appointment follows its outcomes",
      audit.are_outcomes_followed(before, after, now),
    )

    // ## The line (1)

    line = tx.keeps_rule(
      "a new callback leaves the line the agents that it needs",
      audit.is_line_staffed(before, after, now),
    )
    proved require line

    // This one is decided in office.stet, since the counts are private to it.
    needs = tx.keeps_rule(
      "the need follows from the present counts and target",
      office.keeps_needs_current(before.office),
    )
    proved require needs

    // ## An agent to call (5). The table's indexes refuse two callbacks at once.

    tx.guard_rule(
      "a callback goes to an agent who is on duty and has the skill",
      audit.are_agents_able(before, after),
    )

    tx.guard_rule(
      "a change of staff leaves no callback without its agent",
      audit.strands_nobody(before, after, tx),
    )

    // ## A lost agent (6)

    tx.guard_rule(
      "a late sick call moves the callbacks that were missed",
      audit.moves_missed_callbacks(before, after, tx),
    )

    tx.guard_rule(
      "a colleague is handed a callback in time to make it",
      audit.hands_over_in_time(before, after, tx.now),
    )

    // ## Fair moves (3), and a lost agent (6) for a callback that's over

    counts_last = tx.keeps_rule(
      "a claimant's count of moves lasts as long as their account",
      audit.are_counts_kept(before, after, tx),
    )
    proved require counts_last

    tx.guard_rule(
      "a claimant's count goes up by their moves",
      audit.counts_each_move(before, after, now),
    )

    tx.guard_rule(
      "a callback is moved only if one has to be, and after those that should go first",
      audit.are_moves_fair(before, after, tx.now),
    )
  }
}
