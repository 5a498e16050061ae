# Callbacks between incoming calls

An unemployment office uses the same agents for its public phone line and for calling claimants
back. This HTTP service lets claimants book those callbacks without leaving the line short.

Supervisors upload the agents' skills and shifts, and counts of past calls. The service forecasts
each half hour, works out by the Erlang C queueing formula how many agents must stay on the line, and
opens the rest for callbacks. When staff call in sick, it moves the least urgent callbacks and reports
the effect on waiting. Agents record how each call went, and an unanswered one is tried once more.

This page says how to run and use it. NOTES.md has the rules that must always hold, and the finer
points.

## Running it

Build the server, and start it with a name and a password for its first admin:

    stet build
    ADMIN_NAME=boss ADMIN_PASSWORD='a long password' tmp/main

It listens on 127.0.0.1:8080 and keeps its data in data/. The variables HOST, PORT and DATA change
those, and HOSTS lists the names that it answers to.

Run the rest in another shell, with bash, curl and GNU date. First log in as the admin, and sign up
a claimant called Ann:

    call() { curl -s -X "$2" "127.0.0.1:8080$3" -H "Authorization: Bearer $1" ${4:+--json} ${4:+"$4"}; echo; }
    token() { curl -s "127.0.0.1:8080$1" -d "name=$2&password=a long password" | sed 's/.*"token":"\([^"]*\)".*/\1/'; }
    boss=$(token /login boss); ann=$(token /join ann)
    day=$(date -d '2 days' +%F); week_before=$(date -d '5 days ago' +%F)
    hour="from=${day}T10:00&to=${day}T11:00"

Then set up an office for the day after tomorrow. Al and Bea work from 10:00 to 11:00, and last week's
calls show that the line needs one of them:

    call $boss PUT /policy '{"time_zone":"America/Chicago","answer_percent":80,"within_seconds":20}'
    call $boss PUT /subjects/payment '{"title":"A missing payment","urgency":5}'
    call $boss POST /agents '{"agents":[{"agent":"al","skills":["payment"]},{"agent":"bea","skills":[]}]}'
    call $boss POST /call-counts '{"counts":[
      {"start":"'$week_before'T10:00","calls":1,"handle_seconds":180},
      {"start":"'$week_before'T10:30","calls":1,"handle_seconds":180}]}'
    call $boss PUT "/shifts?$hour" '{"shifts":[
      {"agent":"al","from":"'$day'T10:00","to":"'$day'T11:00"},
      {"agent":"bea","from":"'$day'T10:00","to":"'$day'T11:00"}]}'

Ann is offered 10:00 and 10:30, and books 10:00:

    call $ann GET "/subjects/payment/openings?$hour"
    call $ann POST /appointments '{"subject":"payment","start":"'$day'T10:00","phone":"555 0100"}'

Bea is then reported sick until 10:30, so Al has to stay on the line. The reply reports that Ann has
been moved, and her own list shows the appointment at 10:30, with `times_moved` 1:

    call $boss PUT "/absences/bea?from=${day}T10:00&to=${day}T10:30"
    call $ann GET /appointments

## Routes

Times are half hours on the office's clock, such as `2027-03-01T09:30`, so set the time zone first.
PERIOD stands for `from=…&to=…`. It leaves out `to`, spans up to 31 days, and takes a date for its
midnight. A write that takes a PERIOD refuses any other parameter, as it does a body's unknown field,
with 400 `unknown_name` and the name in `field`. A read ignores one.

A refusal has a code in `error`, and any write may carry an `Idempotency-Key`. In lists and reports,
`claimant` is an account's id and `name` is its name. The lists of callbacks, of outcomes and of those
who are waiting come in pages of up to 1,000 rows. Pass a page's `next` as `cursor` to get the
following one.

| Who | Route | What it does |
|-|-|-|
| Anyone | `POST /join`, `POST /login` | Take `name` and `password`, and give a bearer `token` |
| | `GET /healthz` | Says that the server is up |
| Claimant | `POST /logout`, `DELETE /me` | End the session, or close the account |
| | `GET /subjects` | Lists what a callback can be about |
| | `GET /subjects/:subject/openings?PERIOD` | Lists the half hours that they could book |
| | `POST /appointments` | Books a callback, given `subject`, `start` and `phone` |
| | `GET /appointments` | Lists their own appointments |
| | `PATCH`, `DELETE /appointments/:subject` | Pick a new `start`, or cancel |
| | `POST /appointments/:subject/change-subject` | Gives the appointment a new `subject` |
| Agent | `GET /my-callbacks?PERIOD` | Lists the rows of `GET /callbacks` for the agent whom the account is linked to |
| | `POST /outcomes` | Records a call's `outcome`, given its `claimant`, `subject` and `start` |
| Supervisor | `PUT /subjects/:subject` | Sets a subject's `title` and `urgency`, from 1 to 5, the most urgent |
| | `GET`, `PUT /policy` | Show or set the time zone and the line's target. At first they're UTC, and 80% in 20 s |
| | `GET`, `POST /agents` | List agents, or add them and replace their skills |
| | `PUT /shifts?PERIOD` | Replaces all the shifts in the period |
| | `POST /call-counts`, `DELETE /call-counts?PERIOD` | Add or remove counts of the calls that came in, with their mean handling time |
| | `PUT`, `DELETE /absences/:agent?PERIOD` | Report or withdraw a sick call |
| | `GET /forecast?PERIOD` | Shows the expected calls, and the agents that they need |
| | `GET /plan?PERIOD` | Shows the staff, need, callbacks, room, shortfall and expected waiting |
| | `POST /rebalance?PERIOD` | Moves callbacks out of half hours that have a shortfall |
| | `GET /callbacks?PERIOD&agent=…` | Lists who is to call whom. `agent` is optional |
| | `GET /waiting` | Lists the moved callbacks and retries that have no time yet |
| | `GET /outcomes?PERIOD` | Lists each call that has an outcome, and whose it was |
| | `GET /agent-accounts` | Lists each linked `agent`, and their account's `name` |
| | `PUT`, `DELETE /agent-accounts/:agent` | Link an agent to the `name` of someone who has joined, or unlink them |
| Admin | `PUT`, `DELETE /supervisors/:name` | Appoint or dismiss someone who has joined, or an earlier admin |
| | `GET /supervisors` | Lists every supervisor and admin in order of `name`, and whether each is an `admin` |
| | `DELETE /accounts/:id` | Closes a `claimant`'s account, as their own `DELETE /me` would. A moment later its times are free |

An admin who names their own account or a later admin's in one of those writes gets 403 `outranked`.

## How it behaves

### Appointments
A claimant holds at most one appointment for each subject, and that pair is called an issue. A
callback takes one agent for one half hour, and can be booked until that begins. An appointment has
one of five statuses, and the first two count as held.

| Status | Meaning |
|-|-|
| `booked` | It has a time, and that half hour isn't over. |
| `waiting` | It has lost its time, and there's no opening for it yet. |
| `past` | Its half hour is over, and nobody has recorded how the call went. |
| `done` | The claimant was reached. |
| `missed` | Two calls went unanswered. |

It also shows its `times_moved`, how many of its calls went `unanswered`, and `moved_from`. That's the
last time that it lost, or null if there's none or its holder has picked a time since. The call lists
show the same `moved_from`.

### Sick calls and other moves
Callbacks are moved from a half hour that loses an agent, by a sick call or by new shifts, or in which
an agent loses the skill for their callback. The least urgent go first. A moved callback gets the
earliest opening from the time that it lost, with at least an hour's notice, or else it waits for one.

A spare colleague can take over a callback until 15 minutes into its half hour. After that, one that
loses its agent, by any change, is moved even if a colleague is spare.

A sick call is taken at its word, even if it's entered late. That agent's callbacks in the period are
moved although they're over, back to the start of yesterday by the office's clock. An older part of
the period is accepted and moves nobody, and a call that has an outcome isn't moved. So for someone
who goes home ill, record their outcomes first or start the period when they left, or the people whom
they did ring will be rung again.

The service sends no messages, and doesn't record who has been told of a move. A claimant sees it in
their appointments, and the supervisor's report has their phone number.

### Reports
A change to the policy, agents, shifts, counts or absences answers with a report, and so does
`POST /rebalance`. A report has three parts:
- `moves` has each callback that the change moved or placed, with its delay.
- `waiting` counts the appointments that have no time.
- `half_hours` has the line's mean wait and the share of calls answered within the target, `before`
  the change, `without_moves` and `after` it. Each row also has the `need` and the `shortfall` that
  `GET /plan` now gives.

The half hours are those that were relieved or given a callback, and those with a callback whose
shortfall has grown, however far ahead. Each is listed once, in order of time, and none that's over.

A higher forecast moves nobody by itself. So read the report of new counts or a new target, and send
`POST /rebalance` if callbacks should move.

### Outcomes
A call's agent, or any supervisor, records how it went. They can do that from the start of its half
hour until the end of the next day, by the office's clock, and the outcome is final.
- `reached` makes the appointment `done`.
- The first `no_answer` earns a retry at the earliest opening, and the second makes it `missed`.
- `not_made` moves it.

The refusals, in order, are 403 for an account that's neither an agent's nor a supervisor's, 404
`no_callback`, and 409 `already_recorded`, `too_early` or `too_late`.

### Changing a subject
A claimant can change the subject of a `booked` or `waiting` appointment. It keeps its time, its
phone number, its counts, its `moved_from` and its place in the order of booking, and has the new
subject's urgency. The old subject is then free to book. The refusals, in order, are these:
1. 404 `unknown_subject`, and then 404 `no_appointment`.
2. 409 `too_late`, once its half hour has begun.
3. 409 `already_booked`, if they hold an appointment for the new subject.
4. 409 `not_open`, if the agents couldn't make all that half hour's callbacks, even by swapping them.

Naming the subject that it already has gets 200 in place of any 409, and changes nothing.

## If an admin's password leaks

1. Restart with a new ADMIN_NAME and ADMIN_PASSWORD. The new admin outranks every earlier one.
2. Log in as them. If you can't, or the next step gets 403, that name was used before or someone has
   signed up with it, so restart with another.
3. Send `DELETE /supervisors/NAME` with the old admin's name. That account is an ordinary claimant
   from its next request, whoever is logged in to it, and restarting with its name doesn't undo that.
4. Read `GET /supervisors`, and dismiss in the same way anyone whom the thief appointed.
5. Read `GET /agent-accounts`, and unlink any account that you don't know, or the old admin's. A
   link shows that agent's phone numbers, even to a claimant.

## Known limits

- The time zones' rules are built into the program. If a country changes its clocks, the office's is
  wrong until the program is built again with a newer toolchain.
- Where there's no forecast, a sick call keeps nobody on the line. So if a half hour's counts are
  deleted, its callbacks can take every agent who's left, and the report shows no shortfall.
- A change of subject can replace a `past` call that a late sick call would have restored.
- A waiting appointment can be changed to a subject that no agent knows. It then goes on waiting.
- A closed account's rows linger for a moment. While they do, a sick call can move someone else in
  order to keep that account's callback.
- A report that's repeated under its `Idempotency-Key`, which works for a day, still has the name and
  phone number of an account that has since closed.

## Upgrading

This release opens the data of earlier ones. Those from before outcomes can't open its data once it
has so much as one booking, so take a backup first. If an earlier release took a late sick call
without moving anyone, send it again.

## How fast it is

These times are for an office of 1,000 agents, with 31 days of shifts, 32 subjects and 90,000
callbacks booked. More days of shifts or more subjects make it slower, above all while someone is
waiting who can't be placed. The tests run that office with fewer callbacks, in test/largest.stet.

| Request | Time |
|-|-|
| A booking | under 1 ms |
| An agent's list of callbacks for a month | 2 ms |
| A new subject for a booked appointment | about 10 ms, or 0.1 s while 90,000 are waiting |
| A new subject for a waiting appointment | up to 0.3 s, or 0.9 s while 90,000 are waiting |
| An outcome that looks for a new time | up to 0.3 s |
| A year of counts that leaves all 31 days short, with its report | 0.25 s |
| A month's absence | 0.3 s |
| A cancellation while 80,000 are waiting | up to 0.2 s |
| A sick call while 80,000 are waiting | up to 2 s |
| A change that moves 43,000 callbacks at once | 2 to 5 s |
| Closing 300 accounts that have 45,000 appointments, nearly all waiting | 20 s in all |

Checking that a change's moves are fair adds up to 0.14 s. Other writes wait while a change runs, and
one that needs over 5 s is refused with 422, so split its period. Outcomes are kept in memory, and
grow with every call until their claimants leave.

## What's proved and what's tested

The program is checked in three ways. What's proved holds for every input, and `stet prove` checks
that. What's checked on every change is tested by the running server, which refuses to save a change
that fails. What's only tested has held for the cases that `stet test --scripts` tries.

The proofs take the store's library on trust, and cover the requests that don't panic. They also take
the office's clock as given, so working out which half hour is running, and which day it is, is only
tested.

### Proved for every route
These also cover any route that's added later. They follow an appointment only while it has the same
subject. What it keeps when its subject changes is in the next list.

- **The line keeps its agents.** A callback is only booked, rescheduled, moved or retried into a half
  hour that has a forecast, and whose line still has the agents that it needs. That counts everyone
  who has a shift and isn't off sick, less one for each callback. A change of subject that keeps its
  time isn't a new callback.
- **The need is up to date.** After any change to the counts or the target, each half hour's stored
  need is the one that the forecast gives for them. The forecast itself is only tested. A release
  that changes it leaves the old needs until the next upload of counts or `PUT /policy`.
- **Appointments aren't doubled or lost.** A claimant can't have two for one subject, and nobody else
  can remove theirs, except by closing their account. One that's still held is never overwritten.
  That booking or canceling one never removes the claimant's others is only tested.
- **Moves and unanswered calls aren't forgotten.** An appointment's counts of them are never lowered,
  and a `done` or `missed` one never gets a time again, though its holder may replace one that's no
  longer held. A claimant's own count of moves is never lowered while they have their account.
- **Outcomes are final.** A call can't have two. An outcome never changes, and is only removed once
  its claimant has left. It's only recorded for a stored callback, under that callback's agent, by
  their account or a supervisor.
- **Phone numbers are private.** One is read only for its owner, for a supervisor, or for the account
  of the agent who has that callback.
- **The office's routes are for supervisors.** That's every route which the table above doesn't give
  to anyone, to claimants or to agents. Only a supervisor links an account to an agent, or unlinks one
  that's still open.
- **Only its holder or an admin closes an account.** That an admin can't close a later admin's is
  only tested.
- **A write with a period looks for unknown parameters before it saves anything.** That it finds them
  is only tested.

### Proved for one step of a request
Each of these is proved of the function that does the job. That the routes call it for the right
caller, and send its answer with the right status and code, is only tested.

- **The right callbacks are moved.** When a half hour is short of agents, no callback is moved while
  an agent who could have made it keeps one that should go first. That goes by their subjects' present
  urgency, then the appointments' moves, then their claimants' moves, and then who booked last. Every
  callback that could be moved is considered, and no swap among the available agents would be fairer.
  Calls that may be under way stay, and aren't compared. Finding the short half hours is only tested.
- **Nobody is handed a callback too late.** When it's too late for a handover, each callback in the
  half hour that has lost its agent loses its time, and none gets a new agent. Telling when it's too
  late is only tested.
- **A late sick call moves the calls that were missed.** Each callback that the agent was to make in
  its period, in a half hour of today or yesterday that's over, loses its time and has that move
  counted, unless its claimant has left. That step touches no other appointment. Telling who has left
  is only tested.
- **A report hides no new shortfall.** It lists each half hour that isn't over, and has a callback, a
  new need and a greater shortfall than before. Each row has the shortfall after the change. The sum
  that gives a shortfall, here and in `GET /plan`, is only tested.
- **An outcome is accepted or refused just as "Outcomes" says.** Another agent's call gets the same
  refusal as one that doesn't exist. A refusal or a repeat changes nothing, and `reached` ends the
  appointment. The 403 for other accounts is only tested.
- **A change of subject loses nothing that's held.** It frees the old subject. The appointment keeps
  any time that it has, and its phone number, moves, unanswered calls and place in the order of
  booking. So does every other appointment, except that the claimant's own `past`, `done` or `missed`
  one under the new subject is replaced. No outcome or claimant's count of moves changes. That those
  who wait get any opening that it brings is only tested.
- **A refused change of subject changes nothing,** and its refusals before `not_open` come in the
  order given above. Deciding on `not_open`, which means looking for a swap of agents, is only tested.
- **An agent's list has only their own callbacks,** each with its `moved_from`. That it has them all
  is only tested.
- **A new admin is given a higher role than every other account's.** Ranking the admins whom an
  earlier release added is only tested.
- **A claimant is shown nothing of other people's appointments,** in their list or in the reply when
  their booking, new time or new subject is accepted. Other people's can only turn a success into
  `not_open`, and decide which time a waiting one gets. How long a reply takes isn't covered.

### Checked on every change
- Only supervisors change the office's data, and only its holder books an appointment.
- A new time zone doesn't put the clock forward into or past a callback.
- The office only postpones an appointment, and counts each move of it, which a retry isn't. That
  includes a supervisor's own, unless their change looks just like picking a new time for it.
- An appointment that comes under a new subject was waiting or hadn't begun. It differs only in its
  agent, or in having a time if it had none.
- Each outcome has just its stated effect on its appointment. Nothing else ends one or counts a call
  as unanswered, so it's `missed` only after two. No issue gets a callback in a half hour in which it
  has an outcome.
- A callback's agent is on duty and has the skill, and no agent or claimant has two at once.
- No callback gets a new agent once 15 minutes of its half hour have gone.
- When an agent is first reported sick for a half hour of today or yesterday that's over, their
  callback in it is moved, unless its claimant has left. A callback that's over is only moved by its
  outcome or if its agent is off sick then, and only from today or yesterday.
- Each move from a half hour that isn't over was needed, and no callback stayed that should have gone
  in its place, even by a swap among several agents. A call that's recorded as `not_made` is moved
  regardless. A claimant's count goes up by exactly their moves.

### Only tested
- Erlang C is compared with the textbook's formula. The forecast, the choice of counts for it and the
  rest of the report have tests of their own.
- Generated days, in which time passes, are compared with a plain model. They check that callbacks
  are moved when there's a reason and only then, that no possible booking is refused, and that retries
  and those who wait get the earliest time in their turn, with an hour's notice.
- Generated restarts, dismissals and closings are compared with a plain model of who may dismiss whom.
- Two scenes are each run with different secrets, and an outsider's replies are compared. They check
  that the openings and `not_open` don't tell who has a time. Another test calls every route as the
  wrong claimant.
- Nights on which the clocks change are tried in five kinds of zone. Those tests cover which half hour
  is running, which shifts are dropped, a move's notice and delay, the 15 minutes for a handover, and
  how far back a sick call reaches.
- Tests of the whole server cover the names in lists and reports, the lists of outcomes and
  supervisors, `moved_from` in `GET /callbacks`, the removal of a closed account's rows, and the limit
  on a claimant's tries. They also cover races, crashes and disk faults.

## The code

The program is in src/. Start at state.stet, which has the stored data and lists the rules that every
change has to pass.

| Files | Their job |
|-|-|
| erlang, forecast, office | Work out how many agents the line can spare |
| sheet, diary | Match a half hour's callbacks to agents, and save the result |
| booking, recording | Carry out a claimant's request, and record a call's outcome |
| office_change, moves, shortage, triage, report | Apply a supervisor's change, choose who is moved, and report it |
| audit | Decides each stored rule, as a second opinion on all of those |
| access, admins, own_views, privacy | Say who may do what, and what a claimant is shown |
| query, views, limits, and those named `…_routes` | Make up the HTTP layer |

A module's tests are beside it, in a .tests file. Those in src/scenes run the whole server on a
simulated clock and disk, and the scripts in test/ run the built program. `stet prove --list-claims`
lists the claims behind what's proved.
