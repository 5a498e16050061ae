# Reviews

Each review describes the code of its day. Items 3, 7, 8, 9 and 11 have since been mended, and the
call lists now show the moves of item 10. The owner accepts item 1, and leaves the others as they are.

## 2027-01-09, after "Let a claimant correct an appointment's subject" (8ff417d)

**No bug found.**

### What I tried
- 150 random days, about 20,000 steps, through the whole server on a simulated clock. They mixed
  bookings, changes of subject, sick calls, shifts, skills, counts, outcomes and kills. After each
  step, every claimant's list, the agents' callbacks and the plan agreed with a separate model that I
  wrote for the review. Those days were all on UTC, and nobody closed an account in them.
- The built server, with odd times, subjects, zones, names and cursors, the years 0 and 9999, a
  stranger, repeats with and without a key, 32 racing bookings of one issue, and a kill.
- 1,000 agents with up to two years of shifts, and with 89,600 callbacks, up to half of them waiting.

### For the owner to decide
I saw each of these. None breaks a rule in NOTES.md, but each could hurt someone.

1. **Borrowed urgency gets someone else moved twice.** Bob has been moved once, to 10:30, and Ann
   books 10:30 too, both about an address. She changes hers to payment, one of the two agents is
   reported sick, and she changes it back. Ann keeps 10:30 with no moves, and Bob is moved again,
   though both calls are about an address. That gets around SPEC.md's last rule. NOTES.md already asks
   whether to allow it.
2. **A change of subject can erase a call that was never made.** Ann has payment at 10:00 and address
   at 15:00, and her payment agent is away. Just after 10:30 she changes address to payment, which
   replaces the `past` one without a word. The late sick call then moves nobody, so she has one
   callback where she was owed two, and the report doesn't name her. Should the change be refused
   while the `past` call could still get an outcome or be moved?
3. **A colleague can be handed a call with seconds left.** With 20 seconds of Ann's 10:00 half hour to
   go, Al is reported sick for it. Bea is given the call, the report has no move, and nothing tells
   her. Sending the sick call again after 10:30 moves nobody, since the call is now Bea's. Ann gets a
   new time only if someone records `not_made`. Sent 20 seconds later, it would have moved her.
4. **Deleting counts lets a sick call empty the line.** Three agents, a need of two and one callback.
   With that half hour's counts deleted, the other two agents are reported sick. Nobody is moved, and
   the report says `shortfall` 0, with a null `need`, while nobody is left on the line.
5. **A waiting appointment can be changed to a subject that no agent knows.** It gets 200 and goes on
   waiting after its old agent is back, with no hint of why. A booked one would get `not_open`.
6. **Those who can't be placed slow every sick call, more so the further the shifts go.** README.md's
   times are for 31 days of shifts. With 1,000 agents and a year of them, a sick call for one half
   hour took 0.01 s with nobody waiting, 1.2 s with one claimant waiting for a subject that nobody
   could take, and 3.5 s with 8,400. Other writes wait for that. An upload of skills that would have
   left 2,800 more waiting got 422. A shorter period doesn't save this time.

## 2027-01-09, a second look at the same code (b8a36ca)

**No bug found.** One sentence of README.md misleads, and it's item 7 below.

### What I tried
- 500 random runs, about 170,000 steps, each starting a few hours before the clocks change in one of
  11 zones. They included 1,200 new time zones that moved the clock, 3,500 closed accounts whose
  names were taken again, and 1,000 kills. Every list, refusal, opening and report agreed with a new
  model written from NOTES.md. These ran on a copy of the server with a route added to set its
  clock, and all that follows on the server as it's committed. America/Havana is left out (item 14).
- Data from two earlier releases, after a kill and after a clean stop, and going back to them.
- Each data file cut short, emptied, removed or with a bit flipped, the folder behind a link or
  removed while in use, and a second server on it. Nothing was lost without a word. A journal that's
  cut short after a kill is taken for a torn write, so the server starts without those writes and
  logs it.
- 16 claimants and two streams of sick calls at once, for 65,000 requests and 2,100 closed accounts.
  No callback was seen to leave the line short, and no closed account still had one after a restart.
- About 3,700 needs under 11 targets, against Erlang C to 60 digits, and malformed uploads.
- 1,000 agents with 40 and with 300 subjects, up to 108,000 callbacks, every page of the callbacks
  and of those who wait, and 50 accounts closed just before a kill while 64,000 waited.

### For the owner to decide
I saw each of these, and the numbers go on from the last review's. Items 1 to 6 are still open.

7. **One booking rules out going back to an earlier release.** README.md says that earlier releases
   can't open the data "once it has a link or an outcome". I ran this one on data from 708671a, made
   one booking, with no link or outcome, and stopped it. 708671a then refused to start, with exit
   code 2, since it "would have to drop the field ended_at". No data was lost, but someone who read
   that sentence could put off the backup until it's too late.
8. **A stranger can take every time, and the office can't take them back.** In an office of 20
   agents and 8 subjects, one address made 276 accounts and booked all of a month's 2,208 callbacks
   in 4 s. A real claimant then had no openings. NOTES.md allows several accounts, and no route lets
   a supervisor cancel an appointment or close an account.
9. **A leaked admin password can't be shut out.** No route changes a password, and restarting with a
   new ADMIN_PASSWORD leaves the old one working. A second admin, made with a new ADMIN_NAME, gets
   403 `outranked` on dismissing the first. All that's left is to log in as the first and close it.
10. **The office can lose track of whom to tell.** The service sends no messages, and a move is only
    in the reply to the change that made it. If that's lost, the same sick call without a key gives
    `moves: []`, and `GET /callbacks` doesn't show who was moved. With a key, a report of 0.2 MB was
    sent again, but one of 2.8 MB got 409 `already_done`. Someone who waits and gets a time from
    another claimant's cancellation is in no report at all, and just drops off `GET /waiting`.
11. **`PUT /shifts?…&agent=bea` replaces everyone's shifts.** `GET /callbacks` takes `agent`, and an
    unknown field in a body gets 400, but here it's ignored. Sending Bea's day that way removed
    Al's, and moved his claimant to the next day. Putting the shifts right didn't move her back or
    undo the count.
12. **Someone can be moved for an account that has closed.** Ann has payment and Bob has address in
    one half hour, with two agents who know both. Ann closes her account and gets 204, and one agent
    is then reported sick. Bob is moved, and the half hour ends up with no callback and room for
    one. That happened 28 times in 30 with the requests back to back, though her rows lasted only
    about 10 ms. With 64,000 waiting, 50 closed accounts took up to 3 s to clear.
13. **A closed account's name and phone number can still be read.** After Ann had left, repeating a
    sick call under its `Idempotency-Key` gave the supervisor the first report, with both. The
    library keeps those replies for a day.
14. **The zones' rules are built into the program,** and README.md doesn't say so. If a country
    changes its clocks, the office's is wrong until the program is rebuilt with a newer toolchain.
    The built-in rules (2026f) put Havana an hour ahead of the 2025b rules this winter. I took the
    newer to be right, and couldn't check.
15. **Many subjects make moves slower than README.md's figures.** With 1,000 agents who each know 4
    of 300 subjects, closing a day of 10,800 callbacks got 422. Its two halves took about 3.5 s
    each. With 40 subjects, a day of 16,000 took 1.3 s.
