# Notes

## Open questions
None.

## Rules that must always hold
1. **The line.** A new callback never takes the phone line below the staff that it needs. That
   includes one that is moved into a half hour, and a retry.
2. **One per issue.** I hold at most one appointment for each issue, and a retry is that same
   appointment.
3. **Fair moves.** When staff are short, the least urgent callbacks are moved, and no more than have
   to be. If the office has moved me, it moves me again only after all comparable appointments.
4. **Never lost.** My appointment is never lost. Only I can cancel it, unless an admin closes my
   account, and the office never makes it earlier.
5. **An agent to call.** Whoever is to call me is at work, knows my subject, and has no other callback
   then.
6. **A lost agent.** If my agent is reported sick for my callback's half hour, today or yesterday, I
   get a new time or wait for one, unless the call has an outcome or a colleague takes it over. No
   colleague is ever handed it once 15 minutes of that half hour have gone. Nothing else moves a
   callback that's over, except its own outcome.
7. **Outcomes.** Each call has at most one outcome, which never changes, and is kept until my account
   is closed. My appointment is only `missed` after two different calls went unanswered, and once I'm
   reached it's never moved or rung again.
8. **A new subject.** My appointment keeps its time, its moves and its unanswered calls when I change
   its subject, and no other claimant loses a time by it. A refused change leaves everything as it
   was.
9. **Access.** Other claimants can't see my appointments, and an agent sees and records only their own
   callbacks. Only supervisors can change the office's data or link an agent to an account. Only an
   admin can close someone else's account, and never dismisses or closes a later admin.
10. **No hidden shortfall.** A change to the counts or the target never raises the shortfall of a half
    hour that isn't over and has a callback, without its report saying so.
11. **Unknown parameters.** A write whose period comes with an unknown parameter changes nothing.

## Other rules
These are the finer points, which README.md leaves out.

**Forecasts**
- A half hour is forecast from the latest eight counts for its weekday and time, however old they
  are. Of n counts, the newest weighs n and the oldest 1. Holidays aren't known, so leave them out.
- A half hour with no counts offers no callbacks. Upload zeros for one in which the line is closed.
- A count is for a half hour that's over, and replaces an earlier one for it. It has at most 20,000
  calls, which take at most an hour each on average.
- Erlang C assumes that nobody hangs up, and that agents take no breaks, so leave breaks out of the
  shifts. Every agent can answer the line, and skills only matter for callbacks.
- Subjects and agents can't be removed. An agent with no shifts has no effect.

**Booking**
- A phone number has 3 to 20 digits in at most 40 characters, and is kept as it was typed. The others
  may be spaces, or any of `+-().`.
- All that a claimant may learn about others is whether a half hour is open for a subject, or could
  keep their own callback under it. In a small office that can show that somebody has booked it, and
  about what, but not who.
- A claimant may try to book, pick a new time or change a subject 200 times at once, and gets ten
  tries back each hour. Past that they get 429. Canceling isn't limited.
- Which agent calls may change at any time before the half hour. That isn't a move.
- A `past`, `done` or `missed` appointment shows its last `start`, and can't be rescheduled. It's kept
  until its holder deletes it, leaves, books that issue again or changes another appointment to its
  subject. The one that replaces it takes on none of its moves or unanswered calls.

**Changing a subject**
- It's neither a move nor a new callback. So it's allowed in a half hour that's full, has a shortfall
  or has lost its forecast.
- A waiting appointment has no half hour, so it's never `too_late` or `not_open`. It, and anyone else
  who's waiting, takes an opening that the change brings.
- A claimant may borrow a subject's urgency, by changing to it and back. Only their tries limit that.

**Who is moved**
- Appointments are comparable if they're in the same half hour, are equally urgent, and moving one
  would make room for the other. So a routine callback is moved twice before an urgent one is once.
- Among equally urgent callbacks, the one moved least often goes first, then the one whose claimant
  has been moved least often, then the one booked last. A claimant's count lasts as long as their
  account, even if they cancel and book again.
- A change deals with its earliest half hour first, and a move there already counts in the next.
- In the running half hour, a callback whose agent is still there may be under way, so it stays and
  isn't comparable.
- A callback that's too late for a handover, is missed through a late sick call or is recorded as
  `not_made` gets an ordinary, counted move, and is held again. No colleague takes it over, and no
  other callback is comparable.
- A late sick call goes by whose each callback was, even if their shifts or skills have changed since.
  If the claimant has since booked that issue again, deleted it or left, there's nothing to move.
- A sick call outlasts new shifts, and repeating it moves nobody twice. Withdrawing it neither moves
  back a callback that has a new time, nor makes one `past` again.

**New times**
- The most urgent are placed first, and none displaces another.
- One that waits takes the first opening that appears, ahead of new bookings. Its holder may also
  cancel, or pick a time, even one before the time that they lost.
- A retry is held, placed and listed like a moved callback, and its `moved_from` is the unanswered
  time. It counts as no move, for the appointment or its claimant.
- An appointment keeps its `unanswered` through a move, and when its holder picks a new time.

**Recorded calls**
- A call is one issue's callback in one half hour. Once it has an outcome it no longer takes its
  agent, counts in its half hour or is listed as a callback.
- An outcome belongs to the agent who had the callback, whoever recorded it, and stays under the
  subject that it had. It outlasts canceling and booking again.
- A callback that was moved, rescheduled, deleted or booked again before it had an outcome can't be
  given one.

**Clocks and time zones**
- Notice and delays are in real time, even if the clocks change in between.
- Shifts in the hour that the clocks skip are dropped, on upload or when the time zone is set.
- The hour that the clocks repeat counts once. Its callbacks are made the first time round, and its
  last half hour runs on until the clocks have caught up. The time for a handover doesn't come again.
- A new time zone leaves every time as it reads on the clock, and the time for a handover then goes by
  the new clock. It's refused with 409 while it would put the clock forward into or past a half hour
  that has a callback.
- A half hour that was over, and that a new time zone brings back, is treated as one that has lost an
  agent. An issue that has an outcome in it can't have a callback there again. Booking it or changing
  a subject to it gets `too_late`, and a move or a retry passes over it.

**Accounts**
- A claimant is anyone who signs up. Nothing ties an account to a claim, so one person with two
  accounts counts as two claimants.
- An admin may close their own account by `DELETE /me`. To get another, restart with a new ADMIN_NAME.
- An ADMIN_NAME only works once. One that an account had when it was tried adds no admin, even after
  that account has closed.
- Nothing makes an account an admin again once it has been dismissed or made a supervisor.
- Admins whom an earlier release added are ranked at the next start, by when the machine's clock said
  that they were added.
- `GET /supervisors` sorts names by their bytes, so capitals come first.
- An agent has at most one account, and an account at most one agent. A link lets it list that agent's
  callbacks and record their outcomes, including those from before the link, and nothing more.
  Unlinking an agent who has no account succeeds.
- An account that's named by an email address can't be linked, since nothing confirms the address. It
  gets 404, as it does when appointing a supervisor.
- Closing an account ends its link and frees its name, whoever closes it. Its holder may sign up anew,
  and whoever next takes the name doesn't get the link. While its rows linger, their `name` is null.
