# The library boat

The timetable of a library boat in a Norwegian fjord. The librarian drafts repeating rounds and one-time exceptions, and the app turns them into dated calls and flags any that the boat couldn't reach. The skipper reads what each village would be told, and publishes. Residents see their village's next visits and only its own changes, and can have those mailed to them. NOTES.md has the rules, and the questions that the brief left open.

## Trying it
    ADMIN_EMAIL=you@example.com ADMIN_PASSWORD=a-long-password stet run --watch

Open http://127.0.0.1:8081 and sign in. Under **Villages**, load the sample fjord. Then invite a skipper, under your name and **People**, since an admin can draft but not publish. `stet run` prints the invitation in place of mailing it. Admins can demote or disable each other.

`stet test` runs the tests, which need Node 22.15 or later, and Chromium. `stet prove` checks the proofs.

## What's proved, and what's tested
Proved of every change that the server can save:
- Only a librarian or an admin changes the draft, and only a skipper changes what's published.
- A published call that has begun is never changed or removed, and none is added in the past.
- An exception is never edited or deleted. It can only be marked as withdrawn, with who did that and when, and editing a round or a village never withdraws one.
- Nobody changes someone else's choice of village.

Checked each time that something is published, which saves nothing if a check fails:
- The boat has time to sail from its last call to each coming one, by the sailing times that are published with them.
- Each notice is about a time that its village has lost or gained, and no such change in the weeks that it knew about goes without one.

Proved of the functions that decide:
- Given a list of calls, one is flagged exactly when the sailing time from the one before is missing or too long. If none is flagged, no two overlap.
- Given a village's old and new calls, its notices cover just the times that differ, apart from new calls in newly published weeks. Whether two differences are shown as one move, and how several notices are summed up, is only tested.
- Every exception that hasn't been withdrawn gets a verdict. A move or an extra visit that's in effect has its call, and a canceled visit gets none from its round. A move or an extra visit only counts as over if its call was published and has begun. The rest of choosing a verdict, and what a closure does, is only tested.
- The list of villages and a village's timetable come out the same, whatever is in the draft.

The rest is only tested: turning rounds into dates, the change of clocks, that the skipper publishes just what they saw, that residents can't read the draft by other routes or see each other's villages, the mail, and the whole page. src/season.tests plays weeks of random edits against the server, and src/together.tests has the races, crashes and old screens.

## Where things are
- share/ has what both sides use: rounds, visits, exceptions, notices and Norwegian time.
- src/ is the server. Start with state.stet for the rules, and access.stet for who may do what. forecast.stet and fates.stet expand the draft, comparing.stet makes the notices, and publishing.stet is the only way from draft.stet to published.stet.
- site/ is the page, with a file for each screen.

The page uses Stet's look, data table, dialogs, tabs, toasts and icons. It leaves out extra/sortable, since a round's stops go in the order of their times, and the combobox, since a plain select holds one fjord's villages. The plan isn't a data table, because each of its days is a route with any number of calls.

## Putting it online
Stet's pages are experimental, and `stet doc KNOWN.pages` lists their known bugs.

For a hosting service, run `stet release --verify --target x86_64-linux-gnu` and then `stet deploy docker`, which adds a Dockerfile and out/backup. Ship everything in out/, and give it these settings. `stet doc DEPLOY BACKUPS` has the rest.
- HOST=0.0.0.0 serves other machines, and PORT is 8080 by default. HOSTS lists the names that people call it by, separated by commas, such as notes.example.com or a router's nas.lan or nas.fritz.box. The server refuses any other, apart from an address or a local name such as localhost.
- STET_BEHIND_PROXY=https says that a proxy in front of it handles TLS. With no proxy, as on a local network, set it to `none`. Passwords and cookies then travel unencrypted.
- DATA is the folder that it saves in, which has to be on a disk that lasts. After the first start, set DATA_THERE=1, so that it won't start empty if that disk is missing. Back it up with `out/backup --from FOLDER --to NEW_FOLDER`, and never with cp.
- ADMIN_EMAIL and ADMIN_PASSWORD add an admin. Use an address that's yours, since its mail can reset the password. If no admin can sign in, a new address adds another.
- SMTP is the mail relay's HOST:PORT, and SMTP_LOGIN is user:password@HOST if it needs a login. MAIL_FROM is the sender's address, and SITE_URL is where a mail's links lead. Without them nobody can join or be invited, so there can be no skipper.
