# Notes

## Open questions
None.

## Rules that must always hold
1. A new callback never takes the phone line below the staff that it needs. That includes one that
   is moved into a half hour, and a retry.
2. I hold at most one appointment for each issue, and a retry is that same appointment.
3. If the office has moved me, it moves me again only after all comparable appointments.
4. When staff are short, the least urgent callbacks are moved, and no more than have to be.
5. My appointment is never lost. Only I can cancel it, unless an admin closes my account, and the
   office never makes it earlier.
6. Whoever is to call me is at work, knows my subject, and has no other callback then.
7. Other claimants can't see my appointments, and only supervisors can change the office's data or
   link an agent to an account.
8. If my agent is reported sick for my callback's half hour, today or yesterday, I get a new time or
   wait for one, unless the call has an outcome, or a colleague can make it and is handed it in
   time (rule 17). Nothing else moves a callback that's over, except its own outcome.
9. A change to the counts or the target never raises the shortfall of a half hour that isn't over and
   has a callback, without its report saying so.
10. Each call has at most one outcome, which never changes, and is kept until my account is closed.
11. My appointment is only `missed` after two different calls went unanswered, and once I'm reached
    it's never moved or rung again.
12. An agent sees and records only their own callbacks.
13. My appointment keeps its time, its moves and its unanswered calls when I change its subject, and
    no other claimant loses a time by it.
14. A refused change of subject leaves everything as it was.
15. Only an admin can close someone else's account, and never dismisses or closes a later admin.
16. A write whose period comes with an unknown parameter changes nothing.
17. Once 15 minutes of my callback's half hour have gone, no colleague is handed it in that half
    hour.

## Other rules
**Forecasts**
- A half hour is forecast from the latest eight counts for its weekday and time, however old they
  are. Of n counts, the newest weighs n and the oldest 1. Holidays aren't known, so leave them out.
- A half hour with no counts offers no callbacks. Upload zeros for one in which the line is closed.
- A count is for a half hour that's over, and replaces an earlier one for it. It has at most 20,000
  calls, which take at most an hour each on average.
- Erlang C assumes that nobody hangs up, and that agents take no breaks, so leave breaks out of the
  shifts. Every agent can answer the line, and skills only matter for callbacks.

**Booking**
- An issue is a subject, for one claimant. Claimants can't name their own issues.
- Supervisors say how urgent each subject is. Claimants only choose the subject.
- All that a claimant may learn about others is whether a half hour is open for a subject, or could
  keep their own callback under it. In a small office that can show that somebody has booked it, and
  about what, but not who.
- A callback takes one agent for one half hour. It can be booked until that begins, and is held until
  it ends or has an outcome.
- A claimant may try to book, pick a new time or change a subject 200 times at once, and gets ten
  tries back each hour. Past that they get 429. Canceling isn't limited.
- Which agent calls may change at any time before the half hour. That isn't a move.
- A `past`, `done` or `missed` appointment can't be rescheduled. It's kept until its issue is booked
  again, its holder deletes it or they leave.
- Shifts in the hour that the clocks skip are dropped, on upload or when the time zone is set.
- The hour that the clocks repeat counts once. Its callbacks are made the first time round, and its
  last half hour runs on until the clocks have caught up.
- A new time zone leaves every time as it reads on the clock. It's refused with 409 while it would
  put the clock forward into or past a half hour that has a callback.

**Changing a subject**
- It's still the same appointment, with the new subject's urgency. It keeps its phone number, its
  `moved_from` and its place in the order of booking, and the old subject is free to book.
- It's neither a move nor a new callback. So it's allowed in a half hour that's full, has a shortfall
  or has lost its forecast, if the agents can still make all its callbacks, even by swapping them.
- A waiting appointment has no half hour, so it's never `too_late` or `not_open`. It, and anyone else
  who's waiting, takes an opening that the change brings, as a moved callback does.
- It gets 409 `already_booked` if the claimant holds an appointment under the new subject.
- A claimant may borrow a subject's urgency, by changing to it and back. Only their tries limit that.
- It counts as booking the new subject again, so it replaces a `past`, `done` or `missed` appointment
  there, and takes on none of that one's moves or unanswered calls.
- Outcomes stay under the subject that they had. If a new time zone has brought back the half hour,
  and the new issue has an outcome in it, the change gets `too_late`.

**Moves**
- Callbacks are moved from a half hour that loses an agent, by a sick call or new shifts, or in which
  one loses the skill for their callback. A higher forecast moves nobody until a supervisor asks.
- A new time zone that brings back a half hour that was over treats it as one that has lost an agent.
- Appointments are comparable if they're in the same half hour, are equally urgent, and moving one
  would make room for the other. So a routine callback is moved twice before an urgent one is once.
- Among equally urgent callbacks, the one moved least often goes first, then the one whose claimant
  has been moved least often, then the one booked last. So the appointment's moves count before its
  claimant's. A claimant's count lasts as long as their account, even if they cancel and book again.
- A change deals with its earliest half hour first, and a move there already counts in the next.
- In the running half hour, a callback whose agent is still there may be under way, so it stays and
  isn't comparable. One that loses its agent, by any change, is given to a spare colleague in the
  first 15 minutes, or else moved. From 15 minutes in, it gets an ordinary, counted move even if a
  colleague is spare.
- Those 15 minutes run from when the office's clock first showed the half hour, so they don't come
  again when the clocks go back. After a new time zone, they go by the new clock.
- A moved callback gets the earliest opening from the time that it lost, with at least an hour's
  notice. The most urgent are placed first, and none displaces another.
- With no such opening it waits, still counts as the issue's appointment, and takes the first that
  appears, ahead of new bookings. Its holder may also pick a time, or cancel.
- A sick call outlasts new shifts. Withdrawing it doesn't move back callbacks that have a new time.
- Subjects and agents aren't removed. An agent with no shifts has no effect.
- Notice and delays are in real time, even if the clocks change in between.
- The service sends no messages. Someone who was moved sees it in their appointments, and the
  supervisor's report has their phone number. The call lists show the same `moved_from`, whichever
  change gave them their time. Nothing records whether they've been told.

**Late sick calls**
- A sick call's period is taken at its word. Each callback that the agent was to make in it, in a half
  hour that's over, wasn't made and is moved, even if their shifts or skills have changed since. A
  call that has an outcome is left as it was recorded.
- That reaches back to the start of yesterday, by the office's clock. An older part of the period is
  accepted and moves nobody.
- It's an ordinary move, which is counted, reported and placed like any other, and the appointment is
  held again. No spare colleague can take over a call whose time has gone.
- Other agents' callbacks in that half hour count as made. They stay `past` and aren't comparable.
- If the claimant has since booked that issue again, deleted it or left, there's nothing to move.
- Repeating a sick call moves nobody twice, and withdrawing it doesn't make a callback `past` again.

**Outcomes**
- A call is one issue's callback in one half hour. Its agent or any supervisor records its outcome,
  from when that half hour begins until the end of the next day, by the office's clock.
- `reached` makes the appointment `done`. The first `no_answer` earns a retry, and the second makes it
  `missed`. Either way an appointment that has ended shows its last `start`, and nothing moves it.
- A retry is held, placed and listed like a moved callback, and its `moved_from` is the unanswered
  time. It counts as no move, for the appointment or its claimant.
- `not_made` is an ordinary, counted move, even in the running half hour. No colleague takes the call
  over, and no other callback is comparable.
- Moves and picking a new time keep `unanswered`, and a new booking starts at 0.
- A call that has an outcome no longer takes its agent, counts in its half hour or is listed as a
  callback. One with none turns `past`.
- An outcome belongs to the agent who had the callback, whoever recorded it. It outlasts canceling and
  booking again.
- A callback that was moved, rescheduled, deleted or booked again before it had an outcome can't be
  given one.
- If a new time zone brings back a half hour in which an issue has an outcome, that issue can't have
  a callback in it again. Booking it gets `too_late`, and a move or a retry passes over it.

**Reports**
- `half_hours` has each half hour once, in order of time, and none that's over. Each row's `shortfall`
  is the one that `GET /plan` gives after the change.
- After a change to the counts or the policy, it also lists each half hour that has a callback and a
  greater shortfall than it had before, however far ahead it is.

**Accounts**
- A claimant is anyone who signs up. Nothing ties an account to a claim, so one person with two
  accounts counts as two claimants.
- An admin may close their own account. To get another, restart with a new ADMIN_NAME.
- An admin outranks every earlier one. They can dismiss one, or make them a supervisor, and nothing
  makes that account an admin again. Admins whom an earlier release added are ranked at the next
  start, by when the machine's clock said that they were added.
- Restarting with an ADMIN_NAME that was used before, or that an account has, changes nothing.
  A name that was taken when it was tried counts as used.
- `GET /supervisors` sorts names by their bytes, so capitals come first.
- An agent has at most one account, and an account at most one agent. A link lets it list that agent's
  callbacks and record their outcomes, including those from before the link, and nothing more.
- An account that's named by an email address can't be linked, since nothing confirms the address. It
  gets 404, as it does when appointing a supervisor.
- An account that an admin closes has left, just as if its holder had closed it. Its name is free
  again, and nothing stops them from signing up anew.
- Closing an account ends its link, and whoever next takes the name doesn't get it. Unlinking an
  agent who has no account changes nothing.
- A closed account's appointments and outcomes linger for a moment, and their `name` is then null.
