# Reviews

## 2027-01-09, after "Let a claimant correct an appointment's subject" (8ff417d)

**No bug found.**

### What I tried
- 150 random days, about 20,000 steps, through the whole server on a simulated clock. They mixed
  bookings, changes of subject, sick calls, shifts, skills, counts, outcomes and kills. After each
  step, every claimant's list, the agents' callbacks and the plan agreed with a separate model that I
  wrote for the review. Those days were all on UTC, and nobody closed an account in them.
- The built server, with odd times, subjects, zones, names and cursors, the years 0 and 9999, a
  stranger, repeats with and without a key, 32 racing bookings of one issue, and a kill.
- 1,000 agents with up to two years of shifts, and with 89,600 callbacks, up to half of them waiting.

### For the owner to decide
I saw each of these. None breaks a rule in NOTES.md, but each could hurt someone.

1. **Borrowed urgency gets someone else moved twice.** Bob has been moved once, to 10:30, and Ann
   books 10:30 too, both about an address. She changes hers to payment, one of the two agents is
   reported sick, and she changes it back. Ann keeps 10:30 with no moves, and Bob is moved again,
   though both calls are about an address. That gets around SPEC.md's last rule. NOTES.md already asks
   whether to allow it.
2. **A change of subject can erase a call that was never made.** Ann has payment at 10:00 and address
   at 15:00, and her payment agent is away. Just after 10:30 she changes address to payment, which
   replaces the `past` one without a word. The late sick call then moves nobody, so she has one
   callback where she was owed two, and the report doesn't name her. Should the change be refused
   while the `past` call could still get an outcome or be moved?
3. **A colleague can be handed a call with seconds left.** With 20 seconds of Ann's 10:00 half hour to
   go, Al is reported sick for it. Bea is given the call, the report has no move, and nothing tells
   her. Sending the sick call again after 10:30 moves nobody, since the call is now Bea's. Ann gets a
   new time only if someone records `not_made`. Sent 20 seconds later, it would have moved her.
4. **Deleting counts lets a sick call empty the line.** Three agents, a need of two and one callback.
   With that half hour's counts deleted, the other two agents are reported sick. Nobody is moved, and
   the report says `shortfall` 0, with a null `need`, while nobody is left on the line.
5. **A waiting appointment can be changed to a subject that no agent knows.** It gets 200 and goes on
   waiting after its old agent is back, with no hint of why. A booked one would get `not_open`.
6. **Those who can't be placed slow every sick call, more so the further the shifts go.** README.md's
   times are for 31 days of shifts. With 1,000 agents and a year of them, a sick call for one half
   hour took 0.01 s with nobody waiting, 1.2 s with one claimant waiting for a subject that nobody
   could take, and 3.5 s with 8,400. Other writes wait for that. An upload of skills that would have
   left 2,800 more waiting got 422. A shorter period doesn't save this time.
