# The library boat

This web app keeps the timetable of a library boat that visits the villages of a Norwegian fjord. The librarian drafts repeating rounds, and moves, cancels or adds visits as things come up. The app turns all that into dated calls, and flags any that the boat couldn't reach in time. The skipper reads what each village would be told, and publishes. Residents then see their village's next visits and only its own changes, and can have those mailed to them.

A *visit* is one village's turn, and a *call* is that visit at a certain time. Its *usual* time is the one that its round gives it. An *exception* is a move, a cancellation, an extra visit or a *closure*, which takes the boat out of service. A *break* is a change that stops a round from some week on. A *notice* tells a village about one call, and its page sums those up in *lines*. NOTES.md has the rules.

## Trying it
Start the app from the project's folder:

    ADMIN_EMAIL=you@example.com ADMIN_PASSWORD=a-long-password stet run

The first build can take a minute. The app is ready when the terminal says "listening".

1. **Load the sample fjord.** Open http://127.0.0.1:8080, press "Sign in or join", and sign in with that address and password. Under "Villages", press "Try it with a sample fjord". You'll see eight villages and their sailing times.
2. **Get a skipper,** since an admin can draft but not publish. Press your name and then "People", and invite Sverre, at sverre@example.com, with the role skipper. The terminal prints the invitation in place of mailing it. Open its link in a private window, so that you stay signed in in the first. Set a password there, and sign in as Sverre.
3. **Publish.** As Sverre, go to "Publish", press "Publish the timetable", and confirm. The page says "The timetable is published." The first timetable brings no notices.
4. **Move a visit.** In your own window, go to "Plan", and press the right arrow for next week. Press Wednesday's call at Balestrand, set the date to that week's Friday, enter "Gale" as the reason, and press "Move visit". The plan now has it on Friday, but residents still see Wednesday.
5. **Publish again.** As Sverre, reload the "Publish" page. It now has one moved call, and says "Notices go to 1 village." Publish it as before.
6. **Read the change.** Go to "Timetable", which needs no account, and press Balestrand. Under "Changes for Balestrand" is one line. It says "Moved", gives Friday at 09:30–11:30, says that it was on Wednesday, and ends with "Gale". Every other village's page says "Nothing has changed."

To work on the code, add `--watch` to the command, and open http://127.0.0.1:8081, which shows each edit. A mail's link still leads to port 8080, and its page is blank unless the project has been built before, without `--watch`. So change the link's port to 8081.

## What's proved, and what's only tested
`stet prove` checks the proofs. `stet test` runs the tests, which need Node 22.15 or later, and Chromium. With `--scripts` it also runs those in test/, which need Python 3.10 or later. One of them follows the example above on a fresh copy, and is skipped if port 8080 is busy.

These are the promises of SPEC.md:

- **Published calls leave enough sailing time.** It's proved that the boat has time to reach each coming call from the one before, by the entered sailing times. It also has enough notice to reach the next call, unless that village already expected it.
- **A village gets a notice only when its own dates or times differ.** It's proved that each notice is about a time that its village has lost or gained. Every lost time gets one, and so does every gained time in the weeks that were already published. How notices are summed up in lines, and which reason each gives, are only tested.
- **Edits reach residents only through the skipper.** It's proved that only a librarian or an admin changes the draft, and only a skipper changes what's published. The draft makes no difference to the timetables and the mail about changes that residents get. Publishing only succeeds for the draft that the skipper agreed to, and for notices with the same fingerprint. That different notices have different fingerprints is only tested.
- **Past visits never change.** It's proved that a call which has begun is never changed or removed, that none is added in the past, and that a notice is never rewritten.
- **No exception is silently discarded.** It's proved that an exception can only be withdrawn, with a record of who did that, and that editing a round or a village withdraws none. Each one that isn't withdrawn is in effect, over or flagged. Which flag it gets is only tested.
- **The rounds and exceptions become the right calls.** It's proved that each of the rounds' coming visits is published, to the timetable's end, unless it has been made that week, or an exception or a closure is about it. A move or an extra visit has its call, unless it's too late for that. There are no other coming calls, none is in a closure, and none is from a round that has lost its visit. Which weeks a round sails in after a change is only tested.

src/state.stet, src/guarantees.stet and src/secrecy.stet state these exactly. Smaller claims, such as those on moving a day and joining lines, are beside their code.

The proofs trust Stet's store, the server's clock and sign-in. They say what may be saved, so it's only tested that a good draft is accepted. The claims share some helpers with the code, and those are only tested too, such as Norwegian time and whether a round calls at a village in some week. So are all the screens, the wording and sending of mail, and opening older data. That a visit has one exception at a time is checked on every change, and src/audit.stet checks the sailing time and the notices again at each publishing.

## Known limits
Publishing late:
- If a day's move is published after its first call has begun, that visit counts as made, and only the others move.
- If a round has replaced another in the draft, a move that's published after the boat has called isn't flagged, and gives the village a second visit.
- Withdrawing a canceled visit's late move puts the visit back as usual. Its village is told of an added call, with no reason.

Sailing:
- The app doesn't know where the boat is. If the call that it's sailing to is canceled, it's still taken to be at its last one.
- A closure's days count as sailing time.

Rounds and moved days:
- A break doesn't flag a visit that was moved into it from an earlier week.
- A village that's taken off a round comes back with any later change that has it, such as the end of a break.
- A new rhythm counts from the chosen week, so it can put off the start of a round that hasn't begun.
- "Put the day back" leaves out a call that has since been moved, canceled or put back by itself. If the round has a new weekday or time, the calls still get their old ones, as exceptions.

What people read:
- A call that's moved twice loses its first time from its line, once both of its old times have passed.
- If a visit is moved to the time that another has just left, its village reads of a canceled call with no reason, and an added one.
- The skipper's review doesn't join the corrected reasons of moved or extra visits.
- A resident may get a mail twice if the server is killed while it's sending.
- A very long village name with no spaces overflows its place in the plan and the review.

Accounts:
- An admin can get round the skipper, by inviting a second address of their own as one.

## Where things are
- share/ has what both sides use: rounds and their changes, visits, exceptions, notices, joined lines and Norwegian time.
- src/ is the server. Start with state.stet and guarantees.stet for the rules, and access.stet for who may do what. src/proofs/ has the lemmas.
  - exceptions.stet changes single visits, and days.stet whole days.
  - forecast.stet and its parts in src/forecast/ expand the draft, and fates.stet decides what becomes of each exception.
  - comparing.stet makes the notices, and reasons.stet decides which reason each line gives.
  - publishing.stet is the only way from draft.stet to published.stet.
- site/ is the page, with a file for each screen.
- The tests are beside the code, and share the helpers in src/fjord.tests. A test of a reason goes in src/reasons/. src/long_season.tests plays months of random edits against the plain model in src/model.tests, and src/together.tests has the races and crashes. src/upgrading.tests has what the releases from before round changes could leave in a week.

The page uses Stet's look, data table, dialogs, tabs, toasts and icons. It leaves out extra/sortable, since a round's stops go in the order of their times, and the combobox, since a plain select holds one fjord's villages. The plan isn't a data table, because each of its days is a route with any number of calls, and nor are a round's changes or a moved day's calls, which are a few lines on a card or in a dialog.

## Putting it online
Stet's pages are experimental, and `stet doc KNOWN.pages` lists their known bugs.

For a hosting service, run `stet release --verify --target x86_64-linux-gnu` and then `stet deploy docker`, which adds a Dockerfile and out/backup. Ship everything in out/, and give it these settings. `stet doc DEPLOY BACKUPS` has the rest.
- HOST=0.0.0.0 serves other machines, and PORT is 8080 by default. HOSTS lists the names that people call it by, separated by commas, such as notes.example.com or a router's nas.lan or nas.fritz.box. The server refuses any other, apart from an address or a local name such as localhost.
- STET_BEHIND_PROXY=https says that a proxy in front of it handles TLS. With no proxy, as on a local network, set it to `none`. Passwords and cookies then travel unencrypted.
- DATA is the folder that it saves in, which has to be on a disk that lasts. After the first start, set DATA_THERE=1, so that it won't start empty if that disk is missing. Back it up with `out/backup --from FOLDER --to NEW_FOLDER`, and never with cp.
- ADMIN_EMAIL and ADMIN_PASSWORD add an admin. Use an address that's yours, since its mail can reset the password. If no admin can sign in, a new address adds another. Admins can demote or disable each other.
- SMTP is the mail relay's HOST:PORT, and SMTP_LOGIN is user:password@HOST if it needs a login. MAIL_FROM is the sender's address, and SITE_URL is where a mail's links lead. Without them nobody can join or be invited, so there can be no skipper.
