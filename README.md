# The library boat

The timetable of a library boat in a Norwegian fjord. The librarian drafts repeating rounds, changes to them from a chosen week, and one-time exceptions, and can move a whole day's calls and put them back. The app turns them into dated calls and flags any that the boat couldn't reach. The skipper reads what each village would be told, and publishes. Residents see their village's next visits and only its own changes, with alike ones joined in one line, and can have those mailed to them. NOTES.md has the rules, and the questions that the brief left open.

## Trying it
    ADMIN_EMAIL=you@example.com ADMIN_PASSWORD=a-long-password stet run --watch

Open http://127.0.0.1:8081 and sign in. Under **Villages**, load the sample fjord. Then invite a skipper, under your name and **People**, since an admin can draft but not publish. `stet run` prints the invitation in place of mailing it. Admins can demote or disable each other.

`stet test` runs the tests, which need Node 22.15 or later, and Chromium. `stet prove` checks the proofs.

## What's proved, and what's tested
Proved of every change that the server can save, including any mutation that's added later:
- Only a librarian or an admin changes the draft, and only a skipper changes what's published. Only the crew pass the draft on, and only an admin sets someone else's name.
- The draft's revision goes up with each edit, and only then.
- A published call that has begun is never changed or removed, and none is added in the past. An edition, its notices and its corrected reasons are never rewritten.
- An exception is never edited or deleted. It can only be marked as withdrawn, with who did that and when, and editing a round or a village never withdraws one.
- Rounds, their changes, exceptions and published calls only send the boat to villages that are in the draft, so a village that they need is never removed. Nor is one that has a notice about a time that's still to come.
- Nobody changes someone else's choice of village.

Proved of every change to what's published (src/guarantees.stet):
- The boat has time to sail to each coming call from the one before it, even if that one has begun, by the draft's sailing times.
- There's time from the moment of publishing to sail from the last call to the next, unless that village already had a published call that was still to come and started no later.
- Each new notice is about a time that its village has lost or gained. Every lost time gets one, and so does every gained time in the weeks that were already published.
- A move or an extra visit that stands has its call, unless its time has passed or its visit has been made. A visit that's canceled or moved gets no call but one that an exception asks for, and no coming call touches a closure that hasn't ended.
- Each of the rounds' coming visits is made, to the timetable's end, unless it has been made already, on whichever day of its week, or an exception or a closure is about it. There's no other call, and no visit that has been made gets another.
- Once a round's visit to a village has been published or given an exception, no different visit from that round is added to that week. That one visit never has two coming calls is only tested.
- If a coming call's round still calls at that village that week, the visit is published at its usual time, unless an exception or a closure is about it. So it can't be lost to a new weekday or time, or by publishing late after its move was withdrawn.
- It's one new edition, with the draft's revision and villages.

Proved of the functions that decide:
- Publishing only succeeds for the revision and the last day that the skipper agreed to, and for notices and corrected reasons with the fingerprint that they agreed to. That different ones have different fingerprints, and that the page shows what it sends back, is only tested.
- Every exception that stands gets a verdict, and is in effect, over or flagged. A move or an extra visit is only over if its call was published and has begun. A cancellation is only over if its visit has no published call, of its own or taken over from another visit, and no round would still make it. Finding the call that it took over is only tested. A closure is only over once its last day has passed, and if no call that began after it was entered was published for its days.
- An exception never hides a visit that a village is waiting for: it stays in the draft, as a call or as canceled, unless it's flagged because its round has lost it. A move or a cancellation that can still take effect, or that missed its time while the village waits, can only be withdrawn if the visit has a usual time to go back to.
- A published visit that's still to come, is in its round and has no exception, has a usual time that's still to come. If not, it's flagged and stays in the draft at its published time. That the flag outlasts a later edit of its round is only tested.
- Until its first change, a round whose first date hasn't been edited sails on the first of its weekdays from its start, and then by its rhythm until its end. Under a change, it only calls on that change's weekday, at its stops, and not at all in a break. It never sails twice in a week. Which weeks it sails in after a change, or a new first date, is only tested.
- Putting a change into a round, or taking one out, leaves its stops on each day of the earlier weeks as they were. That a week which has ended is refused is only tested.
- Each of a village's lines is shown, by itself or joined with just those that are alike, if there are three or more. A joined line's dates, counted off on a calendar, are those of its calls: none more, and none fewer. What counts as alike, that no line is shown twice, their order, the choice of the shorter form and the words are only tested.
- The draft has no leg flagged just when the boat can sail them all, beginning at its last call, and with enough notice.

Proved of moving a day, and of putting it back (src/days.stet):
- If it's refused, nothing changes.
- A move is about all the draft's coming calls that start on that day, and putting it back is only about calls that were moved with it. Neither changes anything but those visits' exceptions, and their flags for having no usual time. That the plan then shows every other call as it was is only tested.
- A move gives each call an exception with the day's reason, and shifts its start and its end by as much as it takes to start the first call at the chosen time.
- Putting it back withdraws each call's move, and gives it the time and the reason that were recorded with that move, unless that's its usual time. That those are the ones that it had before, and that none of the day's calls is left out, is only tested. So is which moves are refused.

Proved about what's kept from residents (src/secrecy.stet):
- The list of villages, a village's timetable, a resident's own timetable and their choosing of a village come out the same, refusals too, whatever the draft and the crew's messages are. So do the mail about changes and who gets it.
- Each of the crew's ten queries refuses a resident with the same message. A query that's added later has to be listed there.
- Someone else's choice of village makes no difference to a resident's own choice or timetable. The compiler checks that only those two queries and the mail can look at a choice.

Where the proofs stop:
- The claims and the code share Norwegian time: which day a moment is on, which moment a clock time means, which days a call touches, and where the 26 weeks end. Those are only tested, against a separate calendar. They also share the weeks in each rhythm, whether a round calls at a village in some week, which visit and time an exception names, and which of a village's notices are still to come, and those are only tested too.
- They say what may be saved, and not that a good draft is accepted. That's tested, as is which flag an exception gets, and so whether it stops publishing.
- The app doesn't know where the boat really is. It takes the boat to be at the last call that has begun, or on its way to a village that expects it, and counts a closure's days as sailing time. The skipper has to judge the rest.
- They trust Stet's store, the server's clock, and sign-in to find the right user. They say nothing of a call that panics, which saves nothing.
- The store refuses a second standing exception for one visit, on every change. That isn't proved.
- The rules are about changes. Of the rows that another release saved, a start checks only that calls are filed under their times and that their villages, and those of rounds and exceptions, exist.

Sailing time and notices are also checked at each publishing, by src/audit.stet, and nothing is saved if that fails.

The rest is only tested: whether two differences are shown as one move, the reasons that residents are given and which of those get corrected, which corrections are joined, which change a reason comes from, that an exception stays with its visit on a new weekday, that the upgrade brings no notice, that a correction sends no mail, how a village's list sums up its notices, that a village's page shows the published calls, the crew's lists, that the crew's mutations tell a resident nothing, the wording and sending of mail, and the whole page. src/season.tests plays days of dense random edits against the server. src/long_season.tests plays months of them, across both changes of clocks, and the server has to publish just when and what the plain model in src/model.tests would. src/canceling.tests cancels calls that have passed from one round to another, src/correcting.tests corrects reasons in any order, src/changing.tests, src/new_weekday.tests and src/reasons.tests change rounds, src/days.tests and src/day_back.tests move days and put them back, src/upgrading.tests has what the last release could leave in a week, src/phone.tests measures the screens at 390 px, and src/together.tests has the races, crashes and old screens.

## Where things are
- share/ has what both sides use: rounds and their changes, visits, exceptions, notices, joined lines and Norwegian time.
- src/ is the server. Start with state.stet and guarantees.stet for the rules, and access.stet for who may do what. exceptions.stet changes single visits and days.stet whole days, forecast.stet and fates.stet expand the draft, comparing.stet makes the notices, causes.stet finds the change behind each, correcting.stet corrects their reasons, and publishing.stet is the only way from draft.stet to published.stet. src/proofs/ has the lemmas.
- site/ is the page, with a file for each screen.

The page uses Stet's look, data table, dialogs, tabs, toasts and icons. It leaves out extra/sortable, since a round's stops go in the order of their times, and the combobox, since a plain select holds one fjord's villages. The plan isn't a data table, because each of its days is a route with any number of calls, and nor are a round's changes or a moved day's calls, which are a few lines on a card or in a dialog.

## Putting it online
Stet's pages are experimental, and `stet doc KNOWN.pages` lists their known bugs.

For a hosting service, run `stet release --verify --target x86_64-linux-gnu` and then `stet deploy docker`, which adds a Dockerfile and out/backup. Ship everything in out/, and give it these settings. `stet doc DEPLOY BACKUPS` has the rest.
- HOST=0.0.0.0 serves other machines, and PORT is 8080 by default. HOSTS lists the names that people call it by, separated by commas, such as notes.example.com or a router's nas.lan or nas.fritz.box. The server refuses any other, apart from an address or a local name such as localhost.
- STET_BEHIND_PROXY=https says that a proxy in front of it handles TLS. With no proxy, as on a local network, set it to `none`. Passwords and cookies then travel unencrypted.
- DATA is the folder that it saves in, which has to be on a disk that lasts. After the first start, set DATA_THERE=1, so that it won't start empty if that disk is missing. Back it up with `out/backup --from FOLDER --to NEW_FOLDER`, and never with cp.
- ADMIN_EMAIL and ADMIN_PASSWORD add an admin. Use an address that's yours, since its mail can reset the password. If no admin can sign in, a new address adds another.
- SMTP is the mail relay's HOST:PORT, and SMTP_LOGIN is user:password@HOST if it needs a login. MAIL_FROM is the sender's address, and SITE_URL is where a mail's links lead. Without them nobody can join or be invited, so there can be no skipper.
