# Reviews

## 9 January 2027, of cc93c38

The cases begin as the ticket's do. It's Monday 1 March 2027 at 10:00, and a weekly round is published that calls on Tuesdays at Vik, 10:00–11:00, and at Nes, 12:00–13:00.

### Bugs, worst first

**1. A moved visit is published though its round has been stopped or deleted, and its flag goes with nobody settling it.**
- **Input:** Move 9 March to Friday 12 March, for "Gale", and publish. Change the round so that it doesn't sail from the week of 8 March, for "Boat in the yard". Do nothing more until Wednesday 10 March.
- **Right:** Both moves stay flagged, and publishing is refused. NOTES.md says of an exception: "If the round no longer calls there that week … it's flagged and nothing can be published until the librarian settles it."
- **Seen:** The review has "2 things to settle" until Tuesday's midnight, and at 00:10 it has none. The skipper can publish. Friday's two calls, which the review had as canceled the day before, now stay and aren't mentioned. Vik's page says "Next visit, in 2 days, Friday 12 March", while the boat is in the yard.
- If the break is entered on 10 March, or the round is deleted then, there's never a flag, and Friday's calls stay. A test in src/fates.tests expects that of a deleted round, but NOTES.md has no such rule, and the dialog says "Its coming visits leave the draft."
- It also announces calls that residents never had. Add a Thursday round at Nes, move its 4 March to 19 March, and delete the round, all without publishing. That's flagged until 5 March. Then it can be published, and Nes gets an added call on 19 March.

**2. Corrected reasons aren't joined in the review if the calls were moved as exceptions.**
- **Input:** Move 9, 16, 23 and 30 March to their Thursdays at 10:00, for "Gale", and publish. Correct Vik's four reasons to "Quay repairs", by moving each call to the time that it has.
- **Right:** One sentence, for every week from 11 March to 1 April. The ticket says to join a village's alike corrections, and NOTES.md says that three or more with the same reason, to calls that are all on and differ only by whole weeks, are one sentence.
- **Seen:** Four sentences, from "Vik on Thu 11 Mar has the note “Quay repairs”." to the same for Thu 1 Apr.

**3. A call that's moved twice loses its first time from its line.**
- **Input:** Move 9 March to 10 March, and publish. Move that to 12 March, and publish. Look at Vik's changes on 10 March at 11:30.
- **Right:** Moved to Friday, from Tuesday and Wednesday. NOTES.md says that it's "one line, with both old times", which stays until all of its times have passed.
- **Seen:** At 10:30 the line has both. At 11:30 it has only Wednesday, so it no longer names the usual Tuesday. The coming time is right.

### For the owner to decide
These look deliberate, and README.md or NOTES.md names most of them. Each was tried, and could hurt someone.
- **A gale that's published five minutes late splits the day.** Move 9 March to 11 March, and publish on 9 March at 10:05. Vik's visit counts as made, so Vik gets no notice and no Thursday call, while Nes moves. The crew get a flag that doesn't stop publishing. Nor can a day be moved at 10:05, since its first call counts as begun.
- **A call can be published that the boat can't reach, if it's already on its way somewhere else.** With Dal 200 minutes from Nes, publish an extra visit to Dal on 4 March at 14:00. At 13:50 that day, cancel it and add Nes at 13:55. That's published, since Nes had the last call.
- **A closure's days count as sailing time.** A call at Nes that ends on 2 March at 23:30, a repair on 3 and 4 March, and a call three hours away on 5 March at 00:10 are all published. The boat has 40 minutes in service for that.
- **"Put the day back" can leave a call behind, or on a weekday that the round has left.** After the gale's move, make Nes 15 minutes later: only Vik goes back. Or change the round to Wednesdays: both go back to Tuesday.
- **A village can be told of a cancellation with no reason, though the librarian gave one.** Move 16 March to 18 March, and 9 March to 16 March, both at 10:00 and for "Gale". Each village gets 9 March as canceled, with no reason, and 18 March as added. The skipper's totals have none moved.
- **An admin can get round the skipper,** by inviting a second address of their own as one.

### What else was tried, and held
- **The built server, with a mail relay:** a visitor, a resident and the skipper moving a day or putting it back, eight moves of one day at once, four publishings at once, and a put-back repeated after a kill and a restart. Addresses that the relay refused held up nobody else's mail, and got theirs later.
- **Odd input:** dates in the years 0 and 9999, and names and reasons with markup, line breaks, a mail header, Norwegian letters and emoji.
- **900 random runs** of moves, cancellations, extra visits, changes to a round and passing time. Publishing never left anything to review. Moving a day and putting it back left the review as it was, except that it withdraws a move that had missed its time, as a test expects.
- **The page:** typing left in one call's dialog, a day that changes under its open dialog, and both dialogs at 390 px. A 57-letter name with no space overflows its tile in the plan and its card in the review, which no real village would.

Nothing was tried at a larger size than test/large_fjord.py has, and nor was an upgrade from an earlier release.
