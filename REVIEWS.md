# Reviews

## 9 January 2027, of cc93c38

The cases begin as the ticket's do. It's Monday 1 March 2027 at 10:00, and a weekly round is published that calls on Tuesdays at Vik, 10:00–11:00, and at Nes, 12:00–13:00.

### Bugs, worst first

**1. A moved visit is published though its round has been stopped or deleted, and its flag goes with nobody settling it.**
- **Input:** Move 9 March to Friday 12 March, for "Gale", and publish. Change the round so that it doesn't sail from the week of 8 March, for "Boat in the yard". Do nothing more until Wednesday 10 March.
- **Right:** Both moves stay flagged, and publishing is refused. NOTES.md says of an exception: "If the round no longer calls there that week … it's flagged and nothing can be published until the librarian settles it."
- **Seen:** The review has "2 things to settle" until Tuesday's midnight, and at 00:10 it has none. The skipper can publish. Friday's two calls, which the review had as canceled the day before, now stay and aren't mentioned. Vik's page says "Next visit, in 2 days, Friday 12 March", while the boat is in the yard.
- If the break is entered on 10 March, or the round is deleted then, there's never a flag, and Friday's calls stay. A test in src/fates.tests expects that of a deleted round, but NOTES.md has no such rule, and the dialog says "Its coming visits leave the draft."
- It also announces calls that residents never had. Add a Thursday round at Nes, move its 4 March to 19 March, and delete the round, all without publishing. That's flagged until 5 March. Then it can be published, and Nes gets an added call on 19 March.

**2. Corrected reasons aren't joined in the review if the calls were moved as exceptions.**
- **Input:** Move 9, 16, 23 and 30 March to their Thursdays at 10:00, for "Gale", and publish. Correct Vik's four reasons to "Quay repairs", by moving each call to the time that it has.
- **Right:** One sentence, for every week from 11 March to 1 April. The ticket says to join a village's alike corrections, and NOTES.md says that three or more with the same reason, to calls that are all on and differ only by whole weeks, are one sentence.
- **Seen:** Four sentences, from "Vik on Thu 11 Mar has the note “Quay repairs”." to the same for Thu 1 Apr.

**3. A call that's moved twice loses its first time from its line.**
- **Input:** Move 9 March to 10 March, and publish. Move that to 12 March, and publish. Look at Vik's changes on 10 March at 11:30.
- **Right:** Moved to Friday, from Tuesday and Wednesday. NOTES.md says that it's "one line, with both old times", which stays until all of its times have passed.
- **Seen:** At 10:30 the line has both. At 11:30 it has only Wednesday, so it no longer names the usual Tuesday. The coming time is right.

### For the owner to decide
These look deliberate, and README.md or NOTES.md names most of them. Each was tried, and could hurt someone.
- **A gale that's published five minutes late splits the day.** Move 9 March to 11 March, and publish on 9 March at 10:05. Vik's visit counts as made, so Vik gets no notice and no Thursday call, while Nes moves. The crew get a flag that doesn't stop publishing. Nor can a day be moved at 10:05, since its first call counts as begun.
- **A call can be published that the boat can't reach, if it's already on its way somewhere else.** With Dal 200 minutes from Nes, publish an extra visit to Dal on 4 March at 14:00. At 13:50 that day, cancel it and add Nes at 13:55. That's published, since Nes had the last call.
- **A closure's days count as sailing time.** A call at Nes that ends on 2 March at 23:30, a repair on 3 and 4 March, and a call three hours away on 5 March at 00:10 are all published. The boat has 40 minutes in service for that.
- **"Put the day back" can leave a call behind, or on a weekday that the round has left.** After the gale's move, make Nes 15 minutes later: only Vik goes back. Or change the round to Wednesdays: both go back to Tuesday.
- **A village can be told of a cancellation with no reason, though the librarian gave one.** Move 16 March to 18 March, and 9 March to 16 March, both at 10:00 and for "Gale". Each village gets 9 March as canceled, with no reason, and 18 March as added. The skipper's totals have none moved.
- **An admin can get round the skipper,** by inviting a second address of their own as one.

### What else was tried, and held
- **The built server, with a mail relay:** a visitor, a resident and the skipper moving a day or putting it back, eight moves of one day at once, four publishings at once, and a put-back repeated after a kill and a restart. Addresses that the relay refused held up nobody else's mail, and got theirs later.
- **Odd input:** dates in the years 0 and 9999, and names and reasons with markup, line breaks, a mail header, Norwegian letters and emoji.
- **900 random runs** of moves, cancellations, extra visits, changes to a round and passing time. Publishing never left anything to review. Moving a day and putting it back left the review as it was, except that it withdraws a move that had missed its time, as a test expects.
- **The page:** typing left in one call's dialog, a day that changes under its open dialog, and both dialogs at 390 px. A 57-letter name with no space overflows its tile in the plan and its card in the review, which no real village would.

Nothing was tried at a larger size than test/large_fjord.py has, and nor was an upgrade from an earlier release.

## 9 January 2027, a second review, of aa093cc

The code is as it was for the first review, whose three bugs aren't repeated here. The cases begin as they do there.

### Bugs, worst first

**1. Withdrawing an extra visit's move that was left unpublished cancels the visit itself.**
- **Input:** Add an extra visit to Vik on Friday 5 March at 10:00, and publish. Move it to Wednesday 3 March at 10:00, for "Gale", and don't publish. On Wednesday at 10:30 the plan flags it: "That time passed before it was published, and the village is still waiting." Press that flag's "Withdraw", and publish.
- **Right:** Vik keeps Friday's call, or else the withdrawal is refused. NOTES.md's rule 7 is "Withdrawing a move never costs a village its visit just because the skipper published late." It also says that such an exception "has no effect", and that a move "can't be withdrawn if the visit has no usual time to go back to."
- **Seen:** The button asks nothing, and Friday's call leaves the plan with no flag. Vik's page and mail say "Canceled: Fri 5 Mar, 10:00–11:00", with no reason. Nobody had canceled it.
- A moved day does the same. Publish an extra visit to Dal on 9 March at 14:00, move that day to 5 March at 10:00, and leave it unpublished until 16:00 on the 5th. Withdraw its three flags. Vik and Nes keep 9 March, but Dal's visit is canceled.

**2. A canceled line takes its reason from an old cancellation of another visit.**
- **Input:** Add an extra visit to Vik on 16 March at 10:00, when the round calls anyway. Cancel the extra one, for "Entered by mistake", and publish. Vik still has its call, and is told nothing. Then change the round so that it doesn't sail from the week of 8 March, for "Boat in the yard", and publish.
- **Right:** One line, for every week from 9 March to 24 August, with "Boat in the yard". NOTES.md says that a canceled line shows the reason of whatever "then takes its call away", which is the break. The extra visit's cancellation was over before that.
- **Seen:** The review has the right line, but also a correction that nobody made: "Vik's canceled visit on Tue 16 Mar, 10:00–11:00 gets the reason “Entered by mistake”." Vik's page then has the break "except 16 March", and 16 March by itself with "Entered by mistake". Editing the break's reason doesn't mend that line.
- It also happens if a published extra visit is canceled because a new round has taken its time. If that cancellation has no reason, the line loses the break's and shows none.

### For the owner to decide
NOTES.md allows these, or doesn't rule them out. Each was tried, and could hurt someone.
- **A second move that's left unpublished undoes the first.** Move Vik's 9 March to 12 March, for "Quay repairs", and publish. Move it again to 3 March, and let that time pass. The plan has it on 9 March, and withdrawing the flag moves Vik back there, though residents know the 12th.
- **"Put it back as usual" cancels a visit whose usual day is closed.** Close 9 March, move Vik's visit to 11 March, publish, and put it back. The page says "The visit is back as usual in the draft", and publishing cancels Thursday's call.
- **A village that's taken off a round comes back after a break.** Enter a break from the week of 21 June, and sailing again from 9 August. Then edit the round with no week chosen, and remove Nes. Nes still has calls from 10 August.
- **A new rhythm can put off the start of a round that hasn't begun.** Add a weekly Tuesday round from 6 April, and edit it to every fourth week. It counts from this week, so its first call is on 27 April.
- **A late move isn't flagged if its round has replaced another.** Delete the round, add the same one again, and move Vik's 2 March to 4 March. The review has one moved call. On 3 March, after the boat has called, nothing is flagged, and Vik gets Thursday as a second visit.

### What else was tried, and held
- **Upgrades.** The built servers of 4cdd8f2, e68c876 and b18eaa9 each saved 25 random timetables, which this one then opened. Villages' pages were the same, no exception went missing, and no upgrade brought a notice or blocked publishing. Nine from the two older releases brought corrected reasons for the skipper to read, which weren't checked one by one.
- **1,200 random runs,** with two rounds, extra visits, closures, moved days and time passing after each publishing. No request failed unexpectedly. Each time that a village had lost was in its list once, no line contradicted its coming visits, and time alone never brought a notice or blocked publishing. These runs also showed bug 2 with a second round's canceled visit in place of the extra one. In one such run, a correction appeared with no edit.
- **Size and age.** 400 residents each got their mail, though the server was killed while sending, and two got it twice. Five years of weekly edits and publishing left the right lines and no flags.
- **Accounts:** inviting an address that has an account, and joining with one that's invited.
- **The page:** an edit while the skipper's confirmation is open, two people editing one round, a round's form left open past Sunday's midnight, a village's page left open overnight, and long web addresses as reasons at 390 px.
