// Decides each of `State.rules`, in their order. It judges a change from the saved data before and
// after it, whichever route made it. It's a second opinion on booking, shortage, triage, moves and
// recording, so it doesn't call those modules' searches.
import server/saved_state { Tx }
import ./access
import ./appointment { Appointment, Issue, Slot }
import ./diary
import ./half_hour { HalfHour }
import ./office { Office }
import ./outcome { Outcome }
import ./sheet { Callback }
import ./state { State }
import ./triage { Candidate }

// ## Access

pub fn is_office_changed_by_supervisor(before: State, after: State, tx: Tx) -> Bool {
  access.is_by_supervisor(tx) or after.office.is_same_as(before.office)
}

// Closing an account ends its link.
pub fn are_links_allowed(before: State, after: State, tx: Tx) -> Bool {
  after.agent_accounts.all_changes(before.agent_accounts, (_, old_account, new_account) => {
    access.is_by_supervisor(tx)
      or (new_account is none and old_account == tx.user_id and access.has_left(tx, tx.user_id))
  })
}

// ## Never lost, even under a new subject

// A clock that's put forward ends the half hours on its way, and lands partway through the last.
pub fn passes_over_nobody(before: State, after: State, moment: Moment) -> Bool {
  (now_before, now) = (before.office.half_hour_at(moment), after.office.half_hour_at(moment))
  now <= now_before
    or before.appointments.all_by(it => it.start).from(now_before).through(now).count() == 0
}

pub fn are_booked_by_holders(before: State, after: State, tx: Tx) -> Bool {
  after.appointments.all_changes(before.appointments, (issue, old_row, new_row) => {
    if issue.0 == tx.user_id {
      return new_row is not some(row) or row.phone.owner == issue.0
    }

    (some(was), some(row)) = (old_row, new_row) else return false
    row.phone == was.phone and row.booked_at == was.booked_at
  })
}

pub fn are_appointments_kept(before: State, after: State, tx: Tx, now: HalfHour) -> Bool {
  after.appointments.all_changes(before.appointments, (issue, old_row, new_row) => {
    was = old_row else return true
    row = new_row else return issue.0 == tx.user_id
    row.continues(was) or (issue.0 == tx.user_id and not was.is_held(now))
  })
}

// Returns true if each appointment with a new subject was waiting or still to begin, and nothing
// else about it has changed, except that it may have a new agent, or a time if it had none.
pub fn are_subjects_changed_alone(before: State, after: State, now: HalfHour) -> Bool {
  after.appointments.all_changes(before.appointments, (issue, _, new_row) => {
    row = new_row else return true
    was = under_old_subject(before, after, issue, now) else return true
    if was.start() is some(start) and (start <= now or row.start() != start) { return false }
    was.ended_at is none and row == Appointment { ..was, slot: row.slot }
  })
}

// The change took a claimant's appointment from one issue to another that had none still held. It's
// known by when it was booked.
pub spec fn is_refiled(before: State, after: State, from: Issue, to: Issue, now: HalfHour) -> Bool {
  from.0 == to.0
    and before.appointments.row(from) is some(was)
    and after.appointments.row(from) is none
    and after.appointments.row(to)?.booked_at == was.booked_at
    and before.appointments.row(to)?.is_held(now) != true
}

// Returns the appointment as it was under its old subject, if the change gave it this issue's.
pub fn under_old_subject(before: State, after: State, issue: Issue, now: HalfHour) -> Appointment? {
  claim every from: Issue {
    if is_refiled(before, after, from, issue, now) { result is not none }
  }

  claim if result is not none {
    any from: Issue {
      is_refiled(before, after, from, issue, now)
        and identical(result, before.appointments.row(from))
    }
  }

  if before.appointments.get(issue)?.is_held(now) == true { return none }

  booked_at = try after.appointments.get(issue)?.booked_at
  old_issue = try before.appointments.keys_in(:under(issue.0)).first_where(other => {
    not after.appointments.has(other) and before.appointments.get(other)?.booked_at == booked_at
  })

  before.appointments.get(old_issue)
}

// This is the table's `all_changes`, except that an appointment with a new subject is compared with
// what it was under the old one, and not with a row that it replaced.
pub fn all_appointment_changes(
  before: State,
  after: State,
  now: HalfHour,
  rule: fn(Issue, Appointment?, Appointment?) -> Bool,
) -> Bool {
  after.appointments.all_changes(before.appointments, (issue, old_row, new_row) => {
    was = under_old_subject(before, after, issue, now) else return rule(issue, old_row, new_row)
    rule(issue, was, new_row)
  })
}

// An appointment that has just had an outcome is left to `are_outcomes_followed`.
pub fn are_only_postponed(before: State, after: State, tx: Tx, now: HalfHour) -> Bool {
  all_appointment_changes(before, after, now, (issue, old_row, new_row) => {
    (some(was), some(row)) = (old_row, new_row) else return true
    new_outcome(before, after, issue, was) is not none
      or (issue.0 == tx.user_id
        and is_picked_by_holder(was, row)
        and after.office.is_same_as(before.office))
      or keeps_time_or_is_postponed(was, row, access.is_by_supervisor(tx))
  })
}

// A supervisor may hold an appointment, so who made a change doesn't say whether it's a move.
fn is_picked_by_holder(was: Appointment, row: Appointment) -> Bool {
  row.slot is not none and row.moved_from is none and row.moves <= was.moves
}

// Anyone's change may free a time for an appointment that's waiting, but only a supervisor's may
// take one away.
fn keeps_time_or_is_postponed(was: Appointment, row: Appointment, by_supervisor: Bool) -> Bool {
  earliest = was.start() else was.moved_from else return false
  if row.start() is some(start) and start < earliest { return false }

  if was.slot is none or row.start() == was.start() {
    row.moves == was.moves and row.moved_from == was.moved_from
  } else {
    by_supervisor and row.moves == was.moves + 1 and row.moved_from == was.start()
  }
}

// ## Outcomes

pub fn are_outcomes_final(before: State, after: State, tx: Tx) -> Bool {
  after.outcomes.all_changes(before.outcomes, ((claimant, _, _), old_row, new_row) => {
    old_row is none
      or (new_row is none and claimant == tx.user_id and access.has_left(tx, claimant))
  })
}

pub fn are_outcomes_allowed(before: State, after: State, tx: Tx, now: HalfHour) -> Bool {
  after.outcomes.all_changes(before.outcomes, ((claimant, subject, start), _, new_row) => {
    agent = new_row?.agent else return true
    before.appointments.get((claimant, subject))?.slot == Slot { start, agent }
      and now.start_of_yesterday() <= start <= now
      and (access.is_by_supervisor(tx) or before.agent_accounts.get(agent) == tx.user_id)
  })
}

// Returns true if each new outcome has had its effect on its appointment, no other appointment has
// changed as only an outcome may change it, and no call that has one is to be made again.
pub fn are_outcomes_followed(before: State, after: State, now: HalfHour) -> Bool {
  are_off_the_list = after.outcomes.all_changes(before.outcomes, (call, _, new_row) => {
    (claimant, subject, start) = call
    new_row is none
      or (after.appointments.get((claimant, subject)) is some(row) and row.start() != start)
  })

  are_off_the_list and all_appointment_changes(before, after, now, (issue, old_row, new_row) => {
    row = new_row else return true
    if row.start() is some(start) and after.outcome_of(issue, start) is not none { return false }
    if old_row is some(was) and new_outcome(before, after, issue, was) is some(outcome) {
      return follows(outcome, was, row)
    }

    if old_row is some(was) and was.booked_at == row.booked_at {
      return was.ended_at is none and row.ended_at is none and row.unanswered == was.unanswered
    }

    row.ended_at is none and row.unanswered == 0  // It's a new booking.
  })
}

// Returns the outcome that the change gave to the callback which `was` had.
pub fn new_outcome(before: State, after: State, issue: Issue, was: Appointment) -> Outcome? {
  start = try was.start()
  if before.outcome_of(issue, start) is none { after.outcome_of(issue, start) } else { none }
}

fn follows(outcome: Outcome, was: Appointment, row: Appointment) -> Bool {
  if row.start() is some(start) and was.start() is some(lost) and start < lost { return false }

  ended = Appointment { ..was, slot: none, ended_at: was.start() }
  postponed = Appointment { ..was, slot: row.slot, moved_from: was.start() }
  row == match outcome {
    :reached => ended
    :no_answer if was.unanswered == 0 => Appointment { ..postponed, unanswered: 1 }
    :no_answer => Appointment { ..ended, unanswered: 2 }
    :not_made => Appointment { ..postponed, moves: was.moves + 1 }
  }
}

// ## The line

pub fn is_line_staffed(before: State, after: State, now: HalfHour) -> Bool {
  after.appointments.all_changes(before.appointments, (issue, old_row, new_row) => {
    start = new_row?.start() else return true
    if old_row?.start() == start { return true }
    if under_old_subject(before, after, issue, now)?.start() == start { return true }
    need = after.office.forecast(start)?.need else return false
    after.office.headcount(start) - after.callback_count(start) >= need
  })
}

// ## An agent to call

pub fn are_agents_able(before: State, after: State) -> Bool {
  after.appointments.all_changes(before.appointments, ((_, subject), _, new_row) => {
    slot = new_row?.slot else return true
    after.office.can_call(slot.agent, subject, slot.start)
  })
}

// Only a supervisor can change the staff, so nobody else's change is searched.
pub fn strands_nobody(before: State, after: State, tx: Tx) -> Bool {
  if not access.is_by_supervisor(tx) { return true }

  State { office, appointments, .. } = after
  (now_before, now) = (before.office.half_hour_at(tx.now), office.half_hour_at(tx.now))
  by_shifts = office.rosters.all_changes(before.office.rosters, (start, _, _) => {
    callbacks = appointments.all_with_key(it => it.start, start).to_list()
    start < now or none_stranded(before.office, office, callbacks)
  })

  by_absences = office.absences.all_changes(before.office.absences, (start, _, _) => {
    start < now or office.off_sick(start).all(agent => {
      callbacks = appointments.all_with_key(it => it.agent, (agent, start)).to_list()
      none_stranded(before.office, office, callbacks)
    })
  })

  by_skills = office.skills.all_changes(before.office.skills, (agent, _, _) => {
    none_stranded(before.office, office, after.callbacks_of(agent, now))
  })

  // A new time zone may bring back half hours whose agents went once they were over.
  brought_back = appointments.all_by(it => it.start).from(now).before(now_before).to_list()
  by_zone = brought_back.all((((_, subject), row)) => {
    row.slot is some(slot) and office.can_call(slot.agent, subject, slot.start)
  })

  by_shifts and by_absences and by_skills and by_zone
}

fn none_stranded(before: Office, after: Office, callbacks: [(Issue, Appointment)]) -> Bool {
  callbacks.all((((_, subject), row)) => {
    Slot { start, agent } = row.slot else return true
    after.can_call(agent, subject, start) or not before.can_call(agent, subject, start)
  })
}

// ## A lost agent

// It looks up the callbacks as they were, so giving one to a colleague doesn't count.
pub fn moves_missed_callbacks(before: State, after: State, tx: Tx) -> Bool {
  if not access.is_by_supervisor(tx) { return true }

  now = after.office.half_hour_at(tx.now)
  after.office.absences.all_changes(before.office.absences, (start, _, _) => {
    if start >= now or start < now.start_of_yesterday() { return true }

    after.office.off_sick(start).difference(before.office.off_sick(start)).all(agent => {
      missed = before.appointments.all_with_key(it => it.agent, (agent, start)).keys()
      missed.all(issue => {
        after.appointments.get(issue)?.start() != start or access.has_left(tx, issue.0)
      })
    })
  })
}

pub fn hands_over_in_time(before: State, after: State, moment: Moment) -> Bool {
  now = after.office.half_hour_at(moment)
  after.appointments.all_changes(before.appointments, (_, old_row, new_row) => {
    (some(was), some(slot)) = (old_row?.slot, new_row?.slot) else return true
    if slot.start != was.start or slot.agent == was.agent { return true }
    slot.start > now or after.office.can_hand_over(slot.start, moment)
  })
}

// ## Fair moves

pub fn are_counts_kept(before: State, after: State, tx: Tx) -> Bool {
  after.claimant_moves.all_changes(before.claimant_moves, (claimant, _, _) => {
    after.times_moved(claimant) >= before.times_moved(claimant)
      or (claimant == tx.user_id and access.has_left(tx, claimant))
  })
}

pub fn counts_each_move(before: State, after: State, now: HalfHour) -> Bool {
  var new_moves = Map<Text, Int>()
  _ = all_appointment_changes(before, after, now, ((claimant, _), old_row, new_row) => {
    added = (new_row?.moves else 0) - (old_row?.moves else 0)
    if added > 0 { new_moves.get_or_insert(claimant, 0) += added }
    true
  })

  are_added = new_moves.all((claimant, added) => {
    after.times_moved(claimant) == before.times_moved(claimant) + added
  })

  are_added and after.claimant_moves.all_changes(before.claimant_moves, (claimant, _, count) => {
    count is none or new_moves.has(claimant)
  })
}

// Returns true if each callback that the office moved had to be, and none was moved in place of one
// that should have gone first. A move counts for its claimant in the change's later half hours.
pub fn are_moves_fair(before: State, after: State, moment: Moment) -> Bool {
  now = after.office.half_hour_at(moment)
  var lost = Map<HalfHour, List<(Issue, Appointment)>>()
  _ = all_appointment_changes(before, after, now, (issue, old_row, new_row) => {
    (some(was), some(row)) = (old_row, new_row) else return true
    start = was.start() else return true

    // A call that's recorded as not made has to be moved, and none is compared with it.
    if row.moves > was.moves and new_outcome(before, after, issue, was) != :not_made {
      lost.get_or_insert(start, []).push((issue, was))
    }

    true
  })

  var new_moves = Map<Text, Int>()
  for start in lost.keys().sorted() {
    if not is_fair_in(before, after, start, moment, lost[start], new_moves) { return false }
    for ((claimant, _), _) in lost[start] { new_moves.increment(claimant) }
  }

  true
}

fn is_fair_in(
  before: State,
  after: State,
  start: HalfHour,
  moment: Moment,
  lost: [(Issue, Appointment)],
  new_moves: Map<Text, Int>,
) -> Bool {
  now = after.office.half_hour_at(moment)

  // Once a half hour is over, only a sick agent's callback can go, and none is compared with it.
  if start < now {
    sick = after.office.off_sick(start)
    return start >= now.start_of_yesterday()
      and lost.all(((_, was)) => was.slot is some(slot) and sick.has(slot.agent))
  }

  if start == now and lost.any(((issue, was)) => has_agent(after, issue, was)) { return false }

  // Those that lost their agents too late for a colleague to take over all had to go.
  if not after.office.can_hand_over(start, moment) { return true }

  // Those that the change placed here came afterward, so their agents count as free.
  var kept = Map<Text, Candidate>(), on_a_call = Set<Text>()  // by agent
  for (issue, row) in after.callbacks_in(start) {
    was = before.appointments.get(issue) else continue
    if was.start() != start { continue }
    agent = row.slot?.agent else panic("the index has only those with a slot")
    if start == now and has_agent(after, issue, was) {
      on_a_call.add(agent)
    } else {
      kept[agent] = standing(before, after, issue, was, new_moves)
    }
  }

  agents = diary.agents_on_duty(after.office, start).filter(agent => not on_a_call.has(agent.name))
  has_room = agents.size - kept.size > (after.office.forecast(start)?.need else 0)
  moved = lost.map(((issue, was)) => standing(before, after, issue, was, new_moves))

  // Follow each moved callback to the agents who could have made it, then their callbacks to the
  // agents who could have made those, and so on. What's fair to the one that ranks first is fair to
  // the rest, so a subject is only followed once.
  var followed = Set<Text>()
  for gone in moved.sorted_by(one => one.rank()) {
    if followed.has(gone.callback.subject) { continue }
    followed.add(gone.callback.subject)
    var subjects: List<Text> = [gone.callback.subject]
    while subjects.pop() is some(subject) {
      for agent in agents {
        if not agent.skills.has(subject) { continue }

        // With a free agent, only the line's need was in the way, and moving any other would do.
        one = kept.get(agent.name)
          else return not has_room and kept.all((_, other) => other.may_stay_before(gone))
        if not one.may_stay_before(gone) { return false }
        if followed.has(one.callback.subject) { continue }
        followed.add(one.callback.subject)
        subjects.push(one.callback.subject)
      }
    }
  }

  true
}

fn has_agent(after: State, issue: Issue, was: Appointment) -> Bool {
  was.slot is some(slot) and after.office.can_call(slot.agent, issue.1, slot.start)
}

fn standing(
  before: State,
  after: State,
  issue: Issue,
  was: Appointment,
  new_moves: Map<Text, Int>,
) -> Candidate {
  (claimant, subject) = issue
  Candidate {
    callback: Callback { claimant, subject },
    urgency: after.office.subjects.get(subject)?.urgency else panic("subjects are never removed"),
    moves: was.moves,
    claimant_moves: before.times_moved(claimant) + (new_moves.get(claimant) else 0),
    booked_at: was.booked_at,
  }
}
