# It Happened Again

An incident review log for one team. Engineers record outages and pick their causes from a list that review leads keep, and the team promises fixes for those causes. The front page ranks the open fixes by the minutes of outage that their cause has had a part in since the promise. It also singles out finished fixes whose cause came back, and causes that nobody has promised anything for.

    ADMIN_EMAIL=you@example.com ADMIN_PASSWORD=choose-a-password stet run

Then open http://127.0.0.1:8080, sign in, add some causes and invite the team. Nobody can join without an invitation. With no mail settings, the server prints each invitation's link instead of sending it.

NOTES.md has the rules, and the questions that the brief left open.

## What's proved
`stet prove` shows that no mutation can break these rules, taking Stet's store on trust. They're in src/rules.stet, and are also checked on every change.
- A promise is dated when it's made. Its date and its cause never change, and it's never deleted.
- Only a fix's owner marks it done, they can't choose the date, and a finished fix never changes again.
- Only its owner or a review lead changes a fix, and only a review lead drops one or brings it back.
- Only a review lead changes the causes. None is deleted, none is retired while it has an open fix, and only one that's on the list can be newly picked.
- An incident doesn't begin in the future, and stays in the log under whoever recorded it. Only they or a review lead change it.
- Every change to an incident or a fix adds an entry to its history, with the true author and time, and no entry is ever altered. What an entry says was changed is only tested.

These are proved of the functions in src/scoring.stet, for any list of incidents and fixes. Fetching those lists, and getting the answers onto the screen, is only tested.
- A fix's score is the minutes of exactly those incidents that share its cause, began after its promise and aren't withdrawn, each counted once.
- The ranking has each open fix once and no other, with the highest score first, and the older promise first in a tie.
- The comebacks are exactly the finished fixes that have had such an incident since they were done, each with the minutes since then.
- No fix is charged more downtime than there was, and an older promise never scores less than a newer one for the same cause.

## What's only tested
- That visitors and people who have left see nothing of the log, and that engineers see no email addresses.
- Signing in, invitations, roles, that causes have different names, and that a fix is only given to someone who can sign in.
- The screens, with their totals, timelines and the "Nothing promised" list. The tests compare them with a month that's worked out by hand in src/march.tests.
- People acting at once, screens that are out of date, lost replies, crashes and restarts.
- The built server's board for 3,000 incidents and 1,000 fixes. Scores are worked out afresh for each request and lists are sent whole, so a log many times that size would need paging on the server.

`stet test --thorough --scripts` runs all of that. It needs Node 22.15 or later, Chromium and Python 3.

## Reading the code
Start with src/model.stet, src/rules.stet and src/scoring.stet. The log's tables are private to src/state.stet, and src/access.stet gives their rows only to someone who is signed in. The page starts at site/src/app.stet.

The page uses Stet's look, data table, MultiSelect, dialogs, menus, tabs, toasts, tooltips and diff view. The ranking, and the short lists of fixes beside an incident or a cause, aren't data tables, since their order is fixed, and the Fixes screen has the same rows to sort and filter. A fix's owner and cause are plain selects and not comboboxes, since one team's lists are short. There are no keyboard shortcuts, since nothing here is done many times a day. Stet has no part for charts, so the timelines are drawn by hand.

## Putting it online
Stet's pages are experimental.

For a hosting service, run `stet release --verify --target x86_64-linux-gnu` and then `stet deploy docker`, which adds a Dockerfile and out/backup. Ship everything in out/, and give it these settings. `stet doc DEPLOY BACKUPS` has the rest.
- HOST=0.0.0.0 serves other machines, and PORT is 8080 by default. HOSTS lists the names that people call it by, separated by commas, such as notes.example.com or a router's nas.lan or nas.fritz.box. The server refuses any other, apart from an address or a local name such as localhost.
- STET_BEHIND_PROXY=https says that a proxy in front of it handles TLS. With no proxy, as on a local network, set it to `none`. Passwords and cookies then travel unencrypted.
- DATA is the folder that it saves in, which has to be on a disk that lasts. After the first start, set DATA_THERE=1, so that it won't start empty if that disk is missing. Back it up with `out/backup --from FOLDER --to NEW_FOLDER`, and never with cp.
- ADMIN_EMAIL and ADMIN_PASSWORD add an admin. Use an address that's yours, since its mail can reset the password. If no admin can sign in, a new address adds another. Any admin can demote or disable the others.
- SMTP is the mail relay's HOST:PORT, and SMTP_LOGIN is user:password@HOST if it needs a login. MAIL_FROM is the sender's address, and SITE_URL is where a mail's links lead.
