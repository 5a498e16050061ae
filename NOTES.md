# Notes

## Open questions
The spec leaves these open. Each has the answer that the service gives today.

- **What is an issue?** A subject, for one claimant. If claimants could name their own issues, they
  could hold any number of appointments by inventing names.
- **Who is a claimant?** Anyone who signs up. Nothing ties an account to a claim, so one person with
  two accounts counts as two claimants. A real office should put its own sign-in here.
- **Which appointments are comparable?** Those in the same half hour that are equally urgent, and
  whose move would make room for the other. So urgency comes first: a routine callback is moved a
  second time before an urgent one is moved once.
- **Whose moves count first?** The appointment's, and then its claimant's. So someone who has been
  moved five times on other issues is moved before someone whose one move was of this appointment.
  The other order would protect people rather than appointments.
- **What if a sick call is entered late?** Callbacks in half hours that are over aren't moved or
  reported, and show as `past`, since the service doesn't know which calls were made. It could move
  those that the absence covers, at the risk of calling someone twice.
- **Should a higher forecast warn anyone?** Today only `GET /plan` shows the shortfall that it causes.
  The upload's report could list those half hours, or it could move callbacks at once.
- **Who says what's urgent?** Supervisors, for each subject. Claimants can't rank themselves.
- **What may a claimant learn about others?** Only whether a half hour is open for a subject. In a
  small office that can show that somebody has booked it, and about what, but not who.
- **How does someone hear that they were moved?** They see it in their appointments, and the
  supervisor's report has their phone number. The service sends no messages.

## Rules that must always hold
1. A new callback never takes the phone line below the staff that it needs. That includes one that
   is moved into a half hour.
2. I hold at most one appointment for each issue.
3. If the office has moved me, it moves me again only after all comparable appointments.
4. When staff are short, the least urgent callbacks are moved, and no more than have to be.
5. My appointment is never lost. Only I can cancel it, and the office never makes it earlier.
6. Whoever is to call me is at work, knows my subject, and has no other callback then.
7. Other claimants can't see my appointments, and only supervisors can change the office's data.

## Other rules
**Forecasts**
- A half hour is forecast from the latest eight counts for its weekday and time, however old they
  are. Of n counts, the newest weighs n and the oldest 1. Holidays aren't known, so leave them out.
- A half hour with no counts offers no callbacks. Upload zeros for one in which the line is closed.
- A count is for a half hour that's over, and replaces an earlier one for it. It has at most 20,000
  calls, which take at most an hour each on average.
- Erlang C assumes that nobody hangs up, and that agents take no breaks, so leave breaks out of the
  shifts. Every agent can answer the line, and skills only matter for callbacks.

**Booking**
- A callback takes one agent for one half hour. It can be booked until that begins, and is held until
  it ends. The service doesn't record whether the call was made.
- A claimant may try to book or pick a new time 200 times at once, and gets ten tries back each hour.
  Past that they get 429. Canceling isn't limited.
- Which agent calls may change at any time before the half hour. That isn't a move.
- A past appointment is kept until its issue is booked again, its holder deletes it or they leave.
- Shifts in the hour that the clocks skip are dropped, on upload or when the time zone is set.
- The hour that the clocks repeat counts once. Its callbacks are made the first time round, and its
  last half hour runs on until the clocks have caught up.
- A new time zone leaves every time as it reads on the clock. It's refused with 409 while it would
  put the clock forward into or past a half hour that has a callback.

**Moves**
- Callbacks are moved from a half hour that loses an agent, by a sick call or new shifts, or in which
  one loses the skill for their callback. A higher forecast moves nobody until a supervisor asks.
- A new time zone that brings back a half hour that was over treats it as one that has lost an agent.
- Among equally urgent callbacks, the one moved least often goes first, then the one whose claimant
  has been moved least often, then the one booked last. A claimant's count lasts as long as their
  account, even if they cancel and book again.
- A change deals with its earliest half hour first, and a move there already counts in the next.
- In the running half hour, a callback whose agent is still there may be under way, so it stays and
  isn't comparable. One whose agent has gone is given to a spare colleague, or else moved.
- A moved callback gets the earliest opening from the time that it lost, with at least an hour's
  notice. The most urgent are placed first, and none displaces another.
- With no such opening it waits, still counts as the issue's appointment, and takes the first that
  appears, ahead of new bookings. Its holder may also pick a time, or cancel.
- A sick call outlasts new shifts. Withdrawing it doesn't move back callbacks that have a new time.
- Subjects and agents aren't removed. An agent with no shifts has no effect.
- Notice and delays are in real time, even if the clocks change in between.

**Accounts**
- The admin may close their own account. To get another, restart with a new ADMIN_NAME.
