# Notes

## Open questions
- **Should other text be refused for a control character?** Only a village's name is. Its quay and the reasons are public too, and the crew see the names of rounds and people.
- **Should a late move undo a published cancellation?** If a canceled visit is given a new time that passes unpublished, withdrawing that move puts it back as usual, and its village is told. The other choice is to leave it canceled.

## Rules that always hold
Who may see and do what:
- A **visitor** sees each village's published visits and changes, and nothing else. The timetable is public, and an account is only needed to follow a village.
- A **resident** also chooses their own village, and may have its changes mailed to them. Nobody else sees or changes that choice. Anyone can join as a resident.
- The **librarian** edits the draft: villages, sailing times, rounds and exceptions. They can't publish.
- The **skipper** reads the draft, and publishes it or sends it back. They can't edit it.
- An **admin** gives out roles, and can do the librarian's work. They can't publish either, or change their own role, but may invite any address as skipper.

The timetable:
1. Published calls always leave the boat enough time to sail from each to the next. Unless its village already expected the boat by then, the next call is never published with less notice than it takes to sail there from the last one.
2. A village gets a notice when its own published dates or times differ, and only then.
3. Nothing that the librarian does reaches residents until the skipper publishes it, not even a village's name.
4. The skipper publishes just the draft that they were looking at, with just the notices and corrected reasons that they read.
5. A visit that has begun never changes, and no visit is added in the past.
6. No exception is lost silently. It takes effect, or it's flagged, or someone withdraws it and that's recorded.
7. Withdrawing a move never costs a village its visit just because the skipper published late.
8. A corrected reason reaches residents only through the skipper, and is never a notice.
9. A change to a round never alters an earlier week.
10. A new weekday or time never gives a village a second visit from that round in one week, or silently costs it one.
11. A joined line names exactly the calls that it replaces: no date more, and none fewer.
12. Moving a day, or putting it back, changes nothing if it's refused.
13. Neither changes a call that wasn't on that day.
14. A moved visit that its round has lost is never published until the librarian settles it.
15. Withdrawing a move that missed its time never takes away a published extra visit, or undoes a published move, unless the round has lost that visit.
16. A canceled line never takes its reason from a cancellation that was published while its call stayed on.

## Other rules
- All times are Norwegian, wherever the reader is. Sailing time is real time, so the night when the clocks go forward is an hour shorter.
- The server's clock is trusted. If it's put back, a visit that was made in the meantime counts as still to come.
- A sailing time is the same in both directions. It's never guessed: two villages that follow each other need a time of their own.
- The boat may leave as soon as a call ends, and may sail at night. If the draft's first coming call is in another village than the last one that has begun, its sailing time counts from that call's end or from the present moment, whichever is later. Arriving just on time is enough. If counting from the present makes it late, it's flagged as too short notice, and stops publishing.
- If that village has a published call that's still to come and starts no later, the boat may be on its way, so the time counts from the last call's end. Before the boat's first call, any notice will do.
- A timetable covers the week in which it's published and the 25 after it. Publishing again extends it, and the plan reminds the crew when eight weeks are left. Newly published weeks bring no notice, and nor does the first timetable.
- A round can be changed from this week or any later one, and weeks begin on Monday. A change gives its weekday, rhythm and stops, or says that it doesn't sail, and holds until the round's next change. The crew see the changes listed with the round.
- A round has one change for each week at most, so a second is refused. Each can be edited, even to another week, or withdrawn, until its first week has ended.
- Editing a round's weekday, rhythm or stops with no week chosen is a change from this week. It edits this week's change if there's one, and withdraws that if it puts the round back as it was. A round's name, and its first and last dates, are edited at once.
- A round keeps to its weeks, unless it gets a new rhythm or starts sailing again. Then it counts from the chosen week. If its first date is edited, it counts from the first of its weekdays from that date, unless a change has it count from a later week.
- If an edit or a withdrawal changes what a later change follows, the later one keeps its week, weekday, rhythm, stops and reason. Whether it's a new rhythm, or starts the round again, goes by what now comes before it, so its weeks may shift.
- The boat doesn't sail outside a round's first and last dates. If a new weekday falls outside them, a published visit is flagged, like one whose new time has passed. Giving the round dates that take in the new day settles it too. Until that week begins, so does an edit that drops the visit.
- A visit stays the same visit while its round calls at that village in that week, on whichever weekday. One that has been made isn't made again. If an earlier release gave a village two visits from a round in one week, both stay.
- A round calls at each village once. One that the boat couldn't sail can be saved, but not published.
- Two villages can't share a name. A village can't be removed while a round or a current exception needs it, if it has a published visit, or while it has a notice about a time that's still to come. A round only needs the stops that it has from this week on, and withdrawing a change doesn't bring back a removed village.
- A village's new or changed name can't have a control character, such as a tab or a line break. One that's saved already may stay.
- A changed stay counts as a move. A lost call and a new one in the same week read as a move too, if there's only one way to pair them.
- A closure, for a holiday or a repair, takes the boat out of service for whole days, from today on. It only stops calls, so its days count as sailing time. One that's published late cancels the calls that are left, and is flagged once it has ended.
- A visit has one exception at a time. Moving or canceling it again replaces that, and the old one stays on record.
- A visit can be moved out of a closure, but not into one, into the past, or beyond the timetable's end. A move or a cancellation can't be withdrawn if the visit has no usual time to go back to.
- Wherever withdrawing a move would leave its visit to be canceled by a closure, the librarian is first told which day is closed, and can back out. A screen from before the closure is stopped. Withdrawing a cancellation there asks nothing more, since the visit is off already. Neither says that the visit is back.
- Whoever may move a visit can move a whole day, to a date, which may be the same, and a time for its first call. A day's calls are those that start on it, extra and moved ones too, but not those that are canceled or that a closure has taken away. The others keep their distance from the first, in real minutes, and each keeps its stay.
- Each of a day's calls is checked as a single move is, and a refusal names its village. Changing neither the date nor the time is refused. They become moved calls like any others, all with the day's reason, even a blank one, and one that's out of reach is saved and flagged.
- Each call of a moved day offers "Put the day back", which returns them all to the times and reasons that they had just before. So a day that was moved twice goes back one move at a time. It's refused, and names the village, if a call has begun or its round has lost it, or if its earlier time has passed or is now in a closure.
- A day can't be moved or put back once one of its calls has begun. The calls that are left are moved one at a time.
- A call that's moved, canceled or put back by itself has left its day's move, and "Put the day back" returns only the others.
- If a round gets a new weekday or time while one of its days is moved, "Put the day back" still gives the times that the calls had, so they stay exceptions. "Put it back as usual" gives a call the round's new time.
- An exception stays with its visit when the round gets a new weekday or time, and withdrawing it gives the visit those. If the round no longer calls there that week, or a closure covers its new time, it's flagged and nothing can be published until the librarian settles it.
- A move whose new time is still to come is flagged whenever its round is deleted, or doesn't call at that village in the visit's usual week, even after that week has passed. The librarian keeps it as an extra visit, withdraws it, or gives the round the visit back. A break that begins after that week leaves the move alone. A cancellation that its round has lost is only flagged until its usual day is over.
- An exception whose time passes before it's published has no effect, and is flagged until it's withdrawn. It only stops publishing if its visit is still to be made. That visit then stays in the plan, where it can be moved or canceled.
- If a visit is published as moved or extra, and a later move misses its time, it stays at its published time and reason, both while that's flagged and once it's withdrawn. The withdrawal lists it as a new exception, which is no part of a day's move, and is flagged if a closure covers it. Withdrawing an extra visit in any other state removes it.
- If a visit's usual time has passed, or passes unpublished, while its published call is still to come, it's flagged and stops publishing. That's so whether its round got a new weekday or time, or its move was withdrawn to put it back, or both. The visit stays in the plan at the time that residents know, until the librarian cancels it or moves it, even to that same time. The flag goes if the published call begins first, or if its round gives it a time that week that's still to come, as when the change is undone. No other edit of the round settles it.
- If a round stops calling at a village in some week, before that visit is flagged, the visit is canceled with a notice but no flag.
- A visit can take over a published call, as when one round replaces another, or a move is kept as an extra visit. Canceling the visit then gives the village its reason for that call, and is flagged if the boat makes the call anyway.
- An exception is over once it has nothing left to do. So canceling an extra visit is over as soon as residents don't expect that visit, even if its day is still to come.
- If time passes and the same draft would bring different notices or corrections, the skipper has to read it again.
- A village's list sums up its notices: a call that's changed twice is one line, with both old times. A line stays until all of its times have passed.
- A village's lines are alike if they have the same kind and reason, and differ only by whole weeks, in Norwegian time. Three or more alike lines are shown as one, sorted by its soonest call, on the village's page, in its mail and in the skipper's review. A mail and the review join just their own lines. On a page it opens to show each call.
- A joined line lists its dates, or else gives the first, the last, how often and each that it skips, whichever names fewer dates. On a tie it lists them. A moved call goes by its new date, and a canceled one by the last that it had.
- The list of villages and a mail's subject count lines. The skipper's totals count calls.
- The notices that a change brings in its own weeks carry its reason, unless an exception or a closure accounts for them. Those that come of withdrawing it don't. Editing the reason corrects their lines. Once its first week has ended, a change that repeats it with another reason does that.
- After each publishing, a canceled line shows the reason of the cancellation, or else the closure, or else the round's change, that then takes its call away, even a blank one. But a change with no reason only replaces another change's. If none does, it keeps the reason that it last showed. A closure doesn't take away a call that's gone anyway, unless the line shows a closure's reason already.
- A cancellation only gives a line its reason if it was made after the last publishing that had the line's call, at any of its times. So a reason doesn't come back once the call has been on again.
 be withdrawn: an extra visit's, one whose usual time has passed, and one that its round has lost. To take back such a reason, the librarian adds an extra visit at the line's time, and cancels it with the right reason.
- The skipper reads each corrected reason beforehand, among the edits that bring no notice. A village's corrections are joined there as its lines are: three or more that give the same reason, to calls that are all on or all canceled and differ only by whole weeks, are one sentence, which opens to show each call.
- A correction brings no notice and no new mail, and a mail that's still waiting gives the same reason as the page.
- Choosing a village turns its mail on. A mail that's held up or refused by the relay is tried until its calls have all passed, and says how they stand when it's sent.
- The librarian can ask the skipper to publish, and the skipper can send the draft back with a reason. Each is mailed when it's their turn. The skipper may also publish without being asked.
