# Notes

There are no open questions. README.md explains the words that are used here, and its known limits are part of how the app behaves.

## Rules that always hold
Who may see and do what:
- A **visitor** sees each village's published visits and changes, and nothing else. The timetable is public, and an account is only needed to follow a village.
- A **resident** also chooses their own village, and may have its changes mailed to them. Nobody else sees or changes that choice. Anyone can join as a resident.
- The **librarian** edits the draft: villages, sailing times, rounds and exceptions. They can't publish.
- The **skipper** reads the draft, and publishes it or sends it back. They can't edit it.
- An **admin** gives out roles, and can do the librarian's work. They can't publish either, or change their own role.

Publishing:
1. Published calls always leave the boat enough time to sail from each to the next. Unless its village already expected the boat by then, the next call is never published with less notice than it takes to sail there from the last one.
2. Nothing that the librarian does reaches residents until the skipper publishes it, not even a village's name or a corrected reason.
3. The skipper publishes just the draft that they were looking at, with just the notices and corrected reasons that they read.
4. A visit that has begun never changes, and no visit is added in the past.

Rounds:

5. A change to a round never alters an earlier week.
6. A new weekday or time never gives a village a second visit from that round in one week, or silently costs it one.

Exceptions:

7. No exception is lost silently. It takes effect, or it's flagged, or someone withdraws it and that's recorded.
8. A moved visit that its round has lost is never published until the librarian settles it.
9. Withdrawing a move never costs a village its visit just because the skipper published late. Withdrawing one that missed its time never takes away a published extra visit, or undoes a published move, unless the round has lost that visit.
10. Moving a day, or putting it back, changes nothing if it's refused, and never changes a call that wasn't on that day.

What a village is told:

11. A village gets a notice when its own published dates or times differ, and only then. A corrected reason is never a notice.
12. A joined line names exactly the calls that it replaces: no date more, and none fewer.
13. A canceled line never takes its reason from a cancellation that was published while its call stayed on.

## Other rules

### Time and sailing
- All times are Norwegian, wherever the reader is, and weeks begin on Monday. Sailing time is real time, so the night when the clocks go forward is an hour shorter.
- The server's clock is trusted. If it's put back, a visit that was made in the meantime counts as still to come.
- A sailing time is the same in both directions. It's never guessed: two villages that follow each other need a time of their own.
- The boat may leave as soon as a call ends, may sail at night, and may arrive just on time.
- The time to the first coming call counts from the end of the last one that has begun, or from the present moment if that's later. If counting from the present makes it late, it's flagged as too short notice, and stops publishing. But if its village has a published call to come that starts no later, the boat may be on its way, so the time counts from the last call's end. Before the boat's first call, any notice will do.

### Villages
- Two villages can't share a name. A new or changed name can't have a control character, such as a tab or a line break, though one that's saved already may stay. No other text is refused for one.
- A village can't be removed while a round or a current exception needs it, if it has a published visit, or while it has a notice about a time that's still to come. A round only needs the stops that it has from this week on, and withdrawing a change doesn't bring back a removed village.

### Rounds
- A round calls at each village once. One that the boat couldn't sail can be saved, but not published.
- A round can be changed from this week or any later one. A change gives its weekday, rhythm and stops, or is a break, and holds until the round's next change. The crew see the changes listed with the round. A second change for one week is refused. Each can be edited, even to another week, or withdrawn, until its first week has ended.
- Editing a round's weekday, rhythm or stops with no week chosen is a change from this week. It edits this week's change if there's one, and withdraws that if it puts the round back as it was. A round's name, and its first and last dates, are edited at once.
- A round keeps to its weeks, unless it gets a new rhythm or starts sailing again. Then it counts from the chosen week. If its first date is edited, it counts from the first of its weekdays from that date, unless a change has it count from a later week.
- If an edit or a withdrawal changes what a later change follows, the later one keeps its week, weekday, rhythm, stops and reason. Whether it's a new rhythm, or starts the round again, goes by what now comes before it, so its weeks may shift.
- A visit stays the same visit while its round calls at that village in that week, on whichever weekday, and one that has been made isn't made again. If saved data gives a village two visits from a round in one week, both stay.

### Exceptions
- A visit has one exception at a time. Moving or canceling it again replaces that, and the old one stays on record. The exception stays with its visit when the round gets a new weekday or time, and withdrawing it gives the visit those. Withdrawing an extra visit removes it.
- A closure takes the boat out of service for whole days, from today on. One that's published late cancels the calls that are left, and is flagged once it has ended.
- A visit can be moved out of a closure, but not into one, into the past, or beyond the timetable's end. If a closure later covers its new time, it's flagged and stops publishing.
- A move or a cancellation can't be withdrawn if the visit has no usual time to go back to, unless it's flagged as lost, or as too late to matter.
- Wherever withdrawing a move would leave its visit to be canceled by a closure, the librarian is first told which day is closed, and can back out. A screen from before the closure is stopped. A cancellation gets no such warning, since its visit is off already. Neither says that the visit is back.
- A visit can take over a published call, as when one round replaces another, or a move is kept as an extra visit. Canceling the visit then gives the village its reason for that call, and is flagged if the boat makes the call anyway.
- An exception is over once it has nothing left to do. So canceling an extra visit is over as soon as residents don't expect that visit, even if its day is still to come.

### Lost visits
- A round has lost a visit if it's deleted, or doesn't call at that village in the visit's usual week. A visit that has no exception, and isn't overdue already, is then canceled with a notice but no flag.
- An exception to a lost visit is flagged, and stops publishing, until the librarian withdraws it, gives the round the visit back, or keeps a move as an extra visit. A move is flagged so for as long as its new time is still to come, even after its usual week. A cancellation, or a move whose time has passed, is only flagged as lost until the visit's usual day is over.

### Late and overdue visits
- An exception whose time passes before it's published has no effect, and is flagged until it's withdrawn. It only stops publishing if its visit is still to be made. That visit then stays in the plan, where it can be moved or canceled:
  - If it's published as moved or extra, it stays at that time and reason, even once the late move is withdrawn. The withdrawal lists it as a new exception, which is no part of a day's move.
  - Otherwise it's at its usual time, or if it has none to come, at the time that residents know. So withdrawing a canceled visit's late move puts it back as usual.
- A visit is overdue if it has no exception and no usual time to come, while its published call is still to come. That happens when a new weekday or time, or the time that it was put back to, passes unpublished, and when a new weekday falls outside the round's first and last dates. It's flagged, stops publishing, and stays in the plan at the time that residents know.
- An overdue visit is settled by canceling it, or by moving it, even to that same time. The flag also goes if the published call begins, or if its round gives it a time that week that's still to come, as when the change is undone or the round's dates take in the new day. Once its week has begun, no other edit of the round settles it.

### Moving a whole day
- Whoever may move a visit can move a whole day, to a date, which may be the same, and a time for its first call. Changing neither is refused. A day's calls are those that start on it, extra and moved ones too, but not those that are off. They keep their stays and their distance from the first, in real minutes, and become moved calls like any others, all with the day's reason, even a blank one. One that's out of reach is saved and flagged.
- Each call of a moved day offers "Put the day back", which returns them all to the times and reasons that they had just before. So a day that was moved twice goes back one move at a time. "Put it back as usual" gives one call its round's present time.
- Both ways, each call is checked as a single move is, and a refusal names its village. Neither works once one of the day's calls has begun, so the rest are then moved one at a time. Nor can a day go back if its round has lost one of its calls.

### Publishing and mail
- A timetable covers the week in which it's published and the 25 after it. Publishing again extends it, and the plan reminds the crew when eight weeks are left. Newly published weeks bring no notice, and nor does the first timetable.
- The librarian can ask the skipper to publish, and the skipper can send the draft back with a reason. Each is mailed when it's their turn. The skipper may also publish without being asked.
- If time passes and the same draft would bring different notices or corrections, the skipper has to read it again.
- Choosing a village turns its mail on. A mail that's held up or refused by the relay is tried until its calls have all passed, and gives their times and reasons as they stand when it's sent.

### A village's lines
- A changed stay counts as a move. A call that's gone and a new one in the same week read as a move too, if there's only one way to pair them.
- A village's list sums up its notices, and a line stays until all of its times have passed. A call that's changed twice is one line. It has both old times until the second of them has passed as well as the first, and then only the second.
- Lines are alike if they have the same kind and reason, and differ only by whole weeks, in Norwegian time. Three or more alike lines are shown as one, sorted by its soonest call, on the village's page, in its mail and in the skipper's review. A mail and the review join just their own lines. On a page it opens to show each call.
- A joined line lists its dates, or else gives the first, the last, how often and each that it skips, whichever names fewer dates. On a tie it lists them. A moved call goes by its new date, and a canceled one by the last that it had.
- The list of villages and a mail's subject count lines, while the skipper's totals count calls.

### Reasons
- A moved or added line shows the reason of its call's exception, or else that of the round's change that brings it. A change only gives its reason in its own weeks, and not to the notices that come of withdrawing it.
- After each publishing, a canceled line shows the reason of the cancellation, or else the closure, or else the round's change, that then takes its call away, even a blank one. If none does, it keeps the reason that it last showed.
  - A cancellation only counts if it was made after the last publishing that had the line's call, at any of its times. So a reason doesn't come back once the call has been on again.
  - A closure doesn't count for a call that's gone anyway, unless the line shows a closure's reason already.
  - A change with no reason only replaces another change's.
- Editing a change's reason corrects its lines. Once its first week has ended, a change that repeats it with another reason does that.
- Some cancellations can't be withdrawn: an extra visit's, one whose usual time has passed, and one that its round has lost, unless they're flagged. To take back such a reason, the librarian adds an extra visit at the line's time, and cancels it with the right reason.
- A correction brings no new mail, and the skipper reads it beforehand, among the edits that bring no notice. The new reason of a moved or an extra visit is always a sentence of its own there. A village's other corrections are joined as its lines are: three or more that give the same reason, to calls that are all on or all canceled and differ only by whole weeks, are one sentence, which opens to show each call.
