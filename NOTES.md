# Notes

## Open questions
The spec leaves these open. Each has the answer that the service gives today.

- **What is an issue?** A subject, for one claimant. If claimants could name their own issues, they
  could hold any number of appointments by inventing names.
- **Who is a claimant?** Anyone who signs up. Nothing ties an account to a claim, so one person with
  two accounts counts as two claimants. A real office should put its own sign-in here.
- **Which appointments are comparable?** Those in the same half hour that are equally urgent, and
  whose move would make room for the other. So urgency comes first: a routine callback is moved a
  second time before an urgent one is moved once.
- **Who says what's urgent?** Supervisors, for each subject. Claimants can't rank themselves.
- **How does someone hear that they were moved?** They see it in their appointments, and the
  supervisor's report has their phone number. The service sends no messages.

## Rules that must always hold
1. A new callback never takes the phone line below the staff that it needs. That includes one that
   is moved into a half hour.
2. I hold at most one appointment for each issue.
3. If the office has moved me, it moves me again only after all comparable appointments.
4. When staff are short, the least urgent callbacks are moved, and no more than have to be.
5. My appointment is never lost. Only I can cancel it, and the office never makes it earlier.
6. Whoever is to call me is at work, knows my subject, and has no other callback then.
7. Other claimants can't see my appointments, and only supervisors can change the office's data.
