# The library boat

The timetable of a library boat in a Norwegian fjord. The librarian drafts repeating rounds, changes to them from a chosen week, and one-time exceptions, and can move a whole day's calls and put them back. The app turns them into dated calls and flags any that the boat couldn't reach. The skipper reads what each village would be told, and publishes. Residents see their village's next visits and only its own changes, with alike ones joined in one line, and can have those mailed to them. NOTES.md has the rules, and the questions that the brief left open.

## Trying it
    ADMIN_EMAIL=you@example.com ADMIN_PASSWORD=a-long-password stet run --watch

Open http://127.0.0.1:8081 and sign in. Under **Villages**, load the sample fjord. Then invite a skipper, under your name and **People**, since an admin can draft but not publish. `stet run` prints the invitation in place of mailing it. Admins can demote or disable each other.

`stet test` runs the tests, which need Node 22.15 or later, and Chromium. `stet prove` checks the proofs.

## What's proved, and what's tested
A *visit* is one village's turn, and a *call* is that visit at a certain time. Its *usual* time is the one that its round gives it. An *exception* is a move, a cancellation, an extra visit or a closure, and it *stands* until it's withdrawn. Each publishing makes an *edition*.

Proved of every change that the server can save, including any mutation that's added later:
- Only a librarian or an admin changes the draft, and only a skipper changes what's published. Only the crew pass the draft on, and only an admin sets someone else's name.
- The draft's revision goes up with each edit, and only then.
- A published call that has begun is never changed or removed, and none is added in the past. An edition, its notices and its corrected reasons are never rewritten.
- An exception is never edited or deleted. It can only be marked as withdrawn, with who did that and when. Editing a round or a village never withdraws one.
- A village is never removed while a round, a move, an extra visit or a published call sends the boat there, or while it has a notice about a time that's still to come.
- Nobody changes someone else's choice of village.

Proved of every publishing (src/guarantees.stet):
- It makes one new edition, with the draft's revision and villages.
- The boat has time to sail to each coming call from the one before it, even if that one has begun, by the draft's sailing times.
- The next call gives the boat enough notice to sail there from its last one, unless that village already expected it by then.
- Each new notice is about a time that its village has lost or gained. Every lost time gets one, and so does every gained time in the weeks that were already published.
- Each of the rounds' coming visits is published at its usual time, to the timetable's end, unless it has already been made that week, or an exception or a closure is about it.
- A move or an extra visit that stands has its call, unless its time has passed or its visit has been made. There are no other coming calls than these and the rounds'.
- No coming call, moved or not, is from a round that's deleted or that doesn't call at its village in the visit's usual week. So such a move has to be settled before anything is published, unless its time has passed or its visit has been made.
- A visit that's canceled or moved gets no call from its round, and no coming call falls in a closure.
- A visit that has been made gets no second call. Once a round's visit to a village is published or has an exception, that round adds no other visit there that week. That one visit never has two coming calls is only tested.
- A village keeps a published visit while its round still calls there that week, unless an exception or a closure is about it. So it can't be lost to a new weekday or time, or because a withdrawn move was published late.

Proved of the functions that decide. That the mutations and the screens follow these answers is only tested, except as the two lists above say:
- Publishing only succeeds for the revision and the last day that the skipper agreed to, and for notices and corrected reasons with the fingerprint that they agreed to. That different ones have different fingerprints is only tested.
- No leg is flagged if the boat can sail them all, from its last call and with enough notice. Otherwise at least one is.
- Every exception that stands is in effect, over or flagged.
  - A move or an extra visit is only over once its published call has begun.
  - A cancellation is only over if its visit has no published call, and no round would still make it. That includes a call that it took over from another visit, but finding that call is only tested.
  - A closure is only over once its last day has passed, and if no published call on its days began after it was entered.
- An exception never hides a visit that a village is waiting for. The visit stays in the draft, as a call or as canceled, unless it's flagged because its round has lost it.
- A move or a cancellation that still matters may only be withdrawn if its visit has a usual time to go back to, or its round has lost it.
- A published, coming visit that's still in its round, but has no exception and no usual time to come, is flagged and stays at its published time. That the flag outlasts a later edit of its round is only tested.
- A round sails on the first of its weekdays from its start, and then by its rhythm until its end. Which weeks it sails in after a change, or a new first date, is only tested.
- Under a change, a round's usual calls are only on that change's weekday and at its stops, and it has none in a break. It never has them on two days of one week. None of that covers its moved visits.
- Adding or withdrawing a round's change leaves its usual calls in the earlier weeks as they were. That a week which has ended is refused is only tested.
- Joining loses none of a village's lines, and only joins three or more that are alike. A joined line's dates are those of its calls: none more, and none fewer. What counts as alike, that no line comes twice, their order and their words are only tested.

Proved of withdrawing (src/exceptions.stet):
- If a visit is published as extra or moved, and a later move is flagged for missing its time, withdrawing that leaves an exception with the published time and reason. Telling that a published call was a move is only tested, and so is where the plan shows it meanwhile.

Proved of moving a day, and of putting it back (src/days.stet):
- If it's refused, nothing changes. Which are refused is only tested.
- A move takes all the draft's coming calls that start on that day. Each gets an exception with the day's reason, which keeps its stay and its distance from the first, and the first gets the chosen time.
- Putting a day back only takes calls that were moved with it, and withdraws their moves. That it leaves none out is only tested.
- Each of those gets back the time and the reason that were recorded with its move. **That's only tested for a call that goes back to its usual time, as most do.** So is that the right ones were recorded.
- Neither changes anything but those visits' exceptions, and their flags for having no usual time. What the plan then shows, of those calls and of the others, is only tested.

Proved about what's kept from residents (src/secrecy.stet):
- The draft and the crew's messages make no difference to the list of villages, a village's timetable, a resident's own timetable, or their choosing of a village, even when those are refused. Nor do they to the mail about changes, or who gets it.
- Each of the crew's ten queries refuses a resident with the same message. A query that's added later has to be listed there.
- Someone else's choice of village makes no difference to a resident's own choice or timetable. The compiler checks that code can only read the caller's own choice, apart from the mail.

Where the proofs stop:
- **Which flag an exception gets is only tested.** So is whether it stops publishing, except as the list for every publishing says.
- The proofs say what may be saved. That a good draft is accepted is only tested.
- The app doesn't know where the boat really is. It takes the boat to be at the last call that has begun, or on its way to a village that expects it, and counts a closure's days as sailing time. The skipper has to judge the rest.
- The claims and the code share some helpers, so a slip in one of those wouldn't be noticed. They're only tested:
  - Norwegian time, against a separate calendar: which day a moment is on, which moment a clock time means, which days a call touches, and where the 26 weeks end.
  - The weeks in each rhythm, whether a round calls at a village in some week, which visit and time an exception names, and which of a village's notices are still to come.
- The proofs trust Stet's store, the server's clock, and sign-in to find the right user. They say nothing of a request that panics, which saves nothing.
- The rules are about changes. Of the rows that another release saved, a start checks only that calls are filed under their times and that their villages, and those of rounds and exceptions, exist.

Checked as the server runs, and nothing is saved if that fails:
- A visit has only one exception that stands. That isn't proved.
- Sailing time and notices are checked again at each publishing, by src/audit.stet.

The rest is only tested:
- **What residents read:** that a village's page shows the published calls, how its list sums up its notices, whether two differences are shown as one move, and the wording and sending of mail.
- **Reasons:** which one residents are given, that it never comes from a cancellation that left their call on, which change it comes from, which get corrected, which corrections are joined, and that a correction sends no mail.
- **The crew's work:** their lists, that an exception stays with its visit on a new weekday, the warning that a closure would cancel a visit that's put back, which names are refused, and that their mutations tell a resident nothing.
- That the upgrade brings no notice.
- The whole page, including that it shows the skipper what it sends back as agreed.

src/season.tests plays days of dense random edits against the server. src/long_season.tests plays months of them, across both changes of clocks, and the server has to publish just when and what the plain model in src/model.tests would. src/canceling.tests cancels calls that have passed from one round to another, src/correcting.tests corrects reasons in any order, src/changing.tests, src/new_weekday.tests and src/reasons.tests change rounds, src/days.tests and src/day_back.tests move days and put them back, src/lost_moves.tests, src/late_moves.tests and src/closed_days.tests settle and withdraw moves, src/old_reasons.tests has cancellations that left a call on, src/upgrading.tests has what the last release could leave in a week, src/phone.tests measures the screens at 390 px, and src/together.tests has the races, crashes and old screens.

## Where things are
- share/ has what both sides use: rounds and their changes, visits, exceptions, notices, joined lines and Norwegian time.
- src/ is the server. Start with state.stet and guarantees.stet for the rules, and access.stet for who may do what. exceptions.stet changes single visits and days.stet whole days, forecast.stet and fates.stet expand the draft, comparing.stet makes the notices, causes.stet finds the change behind each, correcting.stet corrects their reasons, and publishing.stet is the only way from draft.stet to published.stet. src/proofs/ has the lemmas.
- site/ is the page, with a file for each screen.

The page uses Stet's look, data table, dialogs, tabs, toasts and icons. It leaves out extra/sortable, since a round's stops go in the order of their times, and the combobox, since a plain select holds one fjord's villages. The plan isn't a data table, because each of its days is a route with any number of calls, and nor are a round's changes or a moved day's calls, which are a few lines on a card or in a dialog.

## Putting it online
Stet's pages are experimental, and `stet doc KNOWN.pages` lists their known bugs.

For a hosting service, run `stet release --verify --target x86_64-linux-gnu` and then `stet deploy docker`, which adds a Dockerfile and out/backup. Ship everything in out/, and give it these settings. `stet doc DEPLOY BACKUPS` has the rest.
- HOST=0.0.0.0 serves other machines, and PORT is 8080 by default. HOSTS lists the names that people call it by, separated by commas, such as notes.example.com or a router's nas.lan or nas.fritz.box. The server refuses any other, apart from an address or a local name such as localhost.
- STET_BEHIND_PROXY=https says that a proxy in front of it handles TLS. With no proxy, as on a local network, set it to `none`. Passwords and cookies then travel unencrypted.
- DATA is the folder that it saves in, which has to be on a disk that lasts. After the first start, set DATA_THERE=1, so that it won't start empty if that disk is missing. Back it up with `out/backup --from FOLDER --to NEW_FOLDER`, and never with cp.
- ADMIN_EMAIL and ADMIN_PASSWORD add an admin. Use an address that's yours, since its mail can reset the password. If no admin can sign in, a new address adds another.
- SMTP is the mail relay's HOST:PORT, and SMTP_LOGIN is user:password@HOST if it needs a login. MAIL_FROM is the sender's address, and SITE_URL is where a mail's links lead. Without them nobody can join or be invited, so there can be no skipper.
