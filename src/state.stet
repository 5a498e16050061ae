// The stored data, and the rules that every change has to follow.
import server/saved_state { Tx }
import server/store
import ./access
import ./agent_account { AgentAccounts }
import ./appointment { Appointment, Appointments, Issue, Slot }
import ./audit
import ./half_hour { HalfHour }
import ./office { Office }
import ./outcome { Outcome, Outcomes }

pub type State {
  pub office: Office = Office(),
  pub appointments: Appointments = store.Table(),
  // How often the office has moved each claimant. It outlasts their appointments.
  pub claimant_moves: store.Table<Text, Size> = store.Table(),
  pub agent_accounts: AgentAccounts = store.Table(),
  pub outcomes: Outcomes = store.Table(),
}

pub State is store.Tables

pub const database = saved_state.Database<State>.new()

pub fn State.callback_count(self, start: HalfHour) -> Int {
  @appointments.count_by(it => it.start, start)
}

// The claims say that the index misses no callback, and that `callback_count` counts just these.
pub fn State.callbacks_in(self, start: HalfHour) -> List<(Issue, Appointment)> {
  claim every entry in result {
    @appointments.row(entry.0) is some(row) and identical(row, entry.1)
  }

  claim every entry in result { entry.1.slot?.start == start }
  claim every issue: Issue {
    if @appointments.row(issue)?.slot?.start == start { result.any(entry => entry.0 == issue) }
  }

  claim result.all_distinct(entry => entry.0)
  claim result.size == @callback_count(start)

  @appointments.all_with_key(it => it.start, start).to_list()
}

// It reads one callback of each half hour, and jumps over the rest.
pub fn State.half_hours_with_callbacks(self, from: HalfHour) -> List<HalfHour> {
  claim every issue: Issue {
    if @appointments.row(issue)?.slot is some(slot) and slot.start >= from {
      result.has(slot.start)
    }
  }

  var starts = List<HalfHour>(), next = from
  while @appointments.all_by(it => it.start).from(next).limit(1).values().first() is some(row) {
    invariant every issue: Issue {
      if @appointments.row(issue)?.slot is some(slot) and from <= slot.start < next {
        starts.has(slot.start)
      }
    }

    start = row.start() else panic("the index has only those with a slot")
    starts.push(start)
    next = start.plus(1)
  }

  starts
}

pub fn State.times_moved(self, claimant: Str) -> Size { @claimant_moves.get(claimant) else 0 }

// Returns the agent whom this account is linked to.
pub fn State.agent_of(self, account: Str) -> Text? {
  (agent, _) = try @agent_accounts.find(it => it.account, account)
  agent
}

pub fn State.outcome_of(self, issue: Issue, start: HalfHour) -> Outcome? {
  @outcomes.get((issue.0, issue.1, start))?.outcome
}

pub fn State.callbacks_of(self, agent: Str, from: HalfHour) -> List<(Issue, Appointment)> {
  @appointments.all_by(it => it.agent).under(agent).from((agent, from)).to_list()
}

pub State is saved_state.Stored {
  keeps_members = true

  fn rules(before: State, after: State, edit tx: Tx) {
    // A new table won't compile until it's listed here.
    State { office, appointments, claimant_moves, agent_accounts, outcomes } = after

    by_supervisor = access.is_by_supervisor(tx)
    running = before.office.half_hour_at(tx.now)
    is_same_office = office.is_same_as(before.office)
    tx.guard_rule("only a supervisor changes the office's data", by_supervisor or is_same_office)

    are_links_allowed = agent_accounts.all_changes(before.agent_accounts, (_, was, now) => {
      by_supervisor or (now is none and was == tx.user_id and access.has_left(tx, tx.user_id))
    })

    kept_are_links_allowed =
      tx.keeps_rule("only a supervisor links or unlinks an account that's open", are_links_allowed)
    proved require kept_are_links_allowed

    only_by_holder = appointments.all_changes(before.appointments, (issue, old_row, new_row) => {
      if issue.0 == tx.user_id {
        return new_row is not some(row) or row.phone.owner == issue.0
      }

      (some(was), some(now)) = (old_row, new_row) else return false
      now.phone == was.phone and now.booked_at == was.booked_at
    })

    tx.guard_rule("only its holder books or cancels an appointment", only_by_holder)

    none_is_lost = appointments.all_changes(before.appointments, (issue, old_row, new_row) => {
      was = old_row else return true
      now = new_row else return issue.0 == tx.user_id
      now.continues(was) or (issue.0 == tx.user_id and not was.is_held(running))
    })

    kept_none_is_lost = tx.keeps_rule(
      "an appointment and its moves are kept until it's over or canceled",
      none_is_lost,
    )
    proved require kept_none_is_lost

    tx.guard_rule(
      "a change of subject comes in time, and keeps the rest of the appointment",
      audit.are_subjects_changed_alone(before, after, running),
    )

    tx.guard_rule(
      "a new time zone passes over no callback",
      passes_over_nobody(before, office, tx.now),
      message: "that time zone would put the clock past a callback, so set it when none is due",
    )

    are_proper = audit.all_appointment_changes(
      before,
      after,
      running,
      (issue, old_row, new_row) => {
        (some(was), some(now)) = (old_row, new_row) else return true
        audit.new_outcome(before, after, issue, was) is not none
          or (issue.0 == tx.user_id and is_same_office and is_picked_by_holder(was, now))
          or keeps_time_or_is_postponed(was, now, by_supervisor)
      },
    )

    tx.guard_rule("the office only postpones an appointment, and counts each move", are_proper)

    are_final = outcomes.all_changes(before.outcomes, ((claimant, _, _), was, now) => {
      was is none or (now is none and claimant == tx.user_id and access.has_left(tx, claimant))
    })

    kept_are_final = tx.keeps_rule(
      "an outcome never changes, and lasts as long as its claimant's account",
      are_final,
    )
    proved require kept_are_final

    are_recorded_properly = outcomes.all_changes(
      before.outcomes,
      ((claimant, subject, start), _, new_row) => {
        agent = new_row?.agent else return true
        before.appointments.get((claimant, subject))?.slot == Slot { start, agent }
          and running.start_of_yesterday() <= start <= running
          and (by_supervisor or before.agent_accounts.get(agent) == tx.user_id)
      },
    )

    kept_are_recorded_properly = tx.keeps_rule(
      "a call's agent or a supervisor records its outcome, in time",
      are_recorded_properly,
    )
    proved require kept_are_recorded_properly
    tx.guard_rule(
      "an appointment follows its outcomes",
      audit.are_outcomes_followed(before, after, running),
    )

    counts_last = claimant_moves.all_changes(before.claimant_moves, (claimant, _, _) => {
      has_left = claimant == tx.user_id and tx.members.get(claimant) is none
      after.times_moved(claimant) >= before.times_moved(claimant) or has_left
    })

    kept_counts_last =
      tx.keeps_rule("a claimant's count of moves lasts as long as their account", counts_last)
    proved require kept_counts_last
    tx.guard_rule(
      "a claimant's count goes up by their moves",
      counts_each_move(before, after, running),
    )

    line_is_staffed = appointments.all_changes(before.appointments, (issue, old_row, new_row) => {
      start = new_row?.start() else return true
      if old_row?.start() == start { return true }
      if audit.under_old_subject(before, after, issue, running)?.start() == start { return true }
      need = office.forecast(start)?.need else return false
      office.headcount(start) - after.callback_count(start) >= need
    })

    kept_line_is_staffed =
      tx.keeps_rule("a new callback leaves the line the agents that it needs", line_is_staffed)
    proved require kept_line_is_staffed

    needs_are_current = office.keeps_needs_current(before.office)
    kept_needs_are_current =
      tx.keeps_rule("the need follows from the present counts and target", needs_are_current)
    proved require kept_needs_are_current

    has_agents = appointments.all_changes(before.appointments, ((_, subject), _, new_row) => {
      slot = new_row?.slot else return true
      office.can_call(slot.agent, subject, slot.start)
    })

    tx.guard_rule("a callback goes to an agent who is on duty and has the skill", has_agents)
    tx.guard_rule(
      "a change of staff leaves no callback without its agent",
      not by_supervisor or strands_nobody(before, after, tx.now),
    )

    tx.guard_rule(
      "a late sick call moves the callbacks that were missed",
      not by_supervisor or moves_missed_callbacks(before, after, tx),
    )

    tx.guard_rule(
      "a colleague is handed a callback in time to make it",
      hands_over_in_time(before, after, tx.now),
    )

    tx.guard_rule(
      "a callback is moved only if one has to be, and after those that should go first",
      audit.are_moves_fair(before, after, tx.now),
    )
  }
}

// A clock that's put forward ends the half hours on its way, and lands partway through the last.
fn passes_over_nobody(before: State, office: Office, moment: Moment) -> Bool {
  (was, now) = (before.office.half_hour_at(moment), office.half_hour_at(moment))
  now <= was or before.appointments.all_by(it => it.start).from(was).through(now).count() == 0
}

// A supervisor may hold an appointment, so who made a change doesn't say whether it's a move.
fn is_picked_by_holder(was: Appointment, now: Appointment) -> Bool {
  now.slot is not none and now.moved_from is none and now.moves <= was.moves
}

// Anyone's change may free a time for an appointment that's waiting, but only a supervisor's may
// take one away.
fn keeps_time_or_is_postponed(was: Appointment, now: Appointment, by_supervisor: Bool) -> Bool {
  earliest = was.start() else was.moved_from else return false
  if now.start() is some(start) and start < earliest { return false }

  if was.slot is none or now.start() == was.start() {
    now.moves == was.moves and now.moved_from == was.moved_from
  } else {
    by_supervisor and now.moves == was.moves + 1 and now.moved_from == was.start()
  }
}

fn counts_each_move(before: State, after: State, now: HalfHour) -> Bool {
  var new_moves = Map<Text, Int>()
  _ = audit.all_appointment_changes(before, after, now, ((claimant, _), old_row, new_row) => {
    added = (new_row?.moves else 0) - (old_row?.moves else 0)
    if added > 0 { new_moves.get_or_insert(claimant, 0) += added }
    true
  })

  are_added = new_moves.all((claimant, added) => {
    after.times_moved(claimant) == before.times_moved(claimant) + added
  })

  are_added and after.claimant_moves.all_changes(before.claimant_moves, (claimant, _, count) => {
    count is none or new_moves.has(claimant)
  })
}

fn strands_nobody(before: State, after: State, moment: Moment) -> Bool {
  State { office, appointments, .. } = after
  (was, now) = (before.office.half_hour_at(moment), office.half_hour_at(moment))
  by_shifts = office.rosters.all_changes(before.office.rosters, (start, _, _) => {
    callbacks = appointments.all_with_key(it => it.start, start).to_list()
    start < now or none_stranded(before.office, office, callbacks)
  })

  by_absences = office.absences.all_changes(before.office.absences, (start, _, _) => {
    start < now or office.off_sick(start).all(agent => {
      callbacks = appointments.all_with_key(it => it.agent, (agent, start)).to_list()
      none_stranded(before.office, office, callbacks)
    })
  })

  by_skills = office.skills.all_changes(before.office.skills, (agent, _, _) => {
    none_stranded(before.office, office, after.callbacks_of(agent, now))
  })

  // A new time zone may bring back half hours whose agents went once they were over.
  brought_back = appointments.all_by(it => it.start).from(now).before(was).to_list()
  by_zone = brought_back.all((((_, subject), row)) => {
    row.slot is some(slot) and office.can_call(slot.agent, subject, slot.start)
  })

  by_shifts and by_absences and by_skills and by_zone
}

fn none_stranded(before: Office, after: Office, callbacks: [(Issue, Appointment)]) -> Bool {
  callbacks.all((((_, subject), row)) => {
    Slot { start, agent } = row.slot else return true
    after.can_call(agent, subject, start) or not before.can_call(agent, subject, start)
  })
}

fn hands_over_in_time(before: State, after: State, moment: Moment) -> Bool {
  running = after.office.half_hour_at(moment)
  after.appointments.all_changes(before.appointments, (_, old_row, new_row) => {
    (some(was), some(now)) = (old_row?.slot, new_row?.slot) else return true
    if now.start != was.start or now.agent == was.agent { return true }
    now.start > running or after.office.can_hand_over(now.start, moment)
  })
}

// It looks up the callbacks as they were, so giving one to a colleague doesn't count.
fn moves_missed_callbacks(before: State, after: State, tx: Tx) -> Bool {
  now = after.office.half_hour_at(tx.now)
  after.office.absences.all_changes(before.office.absences, (start, _, _) => {
    if start >= now or start < now.start_of_yesterday() { return true }

    after.office.off_sick(start).difference(before.office.off_sick(start)).all(agent => {
      missed = before.appointments.all_with_key(it => it.agent, (agent, start)).keys()
      missed.all(issue => {
        after.appointments.get(issue)?.start() != start or access.has_left(tx, issue.0)
      })
    })
  })
}
