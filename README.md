# It Happened Again

After an outage, a team promises fixes, and some of those never get done. This web app shows which unfinished fix is costing the most. Engineers record each outage with its length and its causes, and promise fixes for those causes. The front page ranks the open fixes by the minutes of outage that their cause has had a part in since the promise. It also points out causes that came back after their fix was finished, and causes that nobody has promised anything for.

## Try it
This takes you from an empty log to a ranked fix. With Stet installed, start the server from this folder:

    ADMIN_EMAIL=you@example.com ADMIN_PASSWORD=choose-a-password stet run

1. Open http://127.0.0.1:8080, and sign in with that address and password. You're called Admin.
2. Go to **Causes**, and press **Add a cause**. Name it `Full disk`, and press **Add it**.
3. Go to **Fixes**, and press **Promise a fix**. Type `Alert at 80% full`, choose Full disk as the cause and Admin as the owner, and press **Promise it**.
4. Wait until your clock shows the next minute. An outage only counts if it began after the promise, and its form takes whole minutes and refuses the future.
5. Go to **Ranking**, and press **Record an incident**. Type `Checkout was down`, give the present date and time as when it began, and give `40` as its length. Under "What caused it", type `Full disk` and press Enter. Then press **Record it**.
6. Go to **Ranking** again. "Alert at 80% full" is in first place, with **40 min** from **1 incident**.

If it shows 0 min, the outage didn't begin after the promise. Open it from **Incidents**, and use **Make a correction** to move its start to the present minute.

The log is saved in the folder data/. To start again from nothing, stop the server and delete that folder.

## Using it with a team
Nobody can join without an invitation, which is sent from **People**. With no mail settings, `stet run` prints each invitation's link instead of sending it. Disabling or demoting someone withdraws the invitations that they sent and that nobody has accepted yet.

An *engineer* records incidents and promises fixes. A *review lead* also keeps the list of causes, and an *admin* can do all that a lead can, and gives out roles. Each incident has a page, called its *review*, where the team promises fixes for its causes.

A fix is *open* until its owner marks it done, or a lead *drops* it. Its *score* is the minutes that it's ranked by. An incident that was recorded by mistake is *withdrawn*, and then counts for nothing. A cause that's no longer needed is *retired*, and then can't be picked.

A *comeback* is an incident that began after a fix for its cause was finished. It stays on the front page, under "Came back anyway", until someone *answers* it. There are two kinds of answer:
- A *follow-up* names an open fix for that cause, or promises a new one. A fix that's promised in the comeback's own review is the follow-up, unless "This is the follow-up" is unticked.
- An *acceptance* is a review lead's reason for doing nothing more.

An answer *stands* unless a lead has taken it back or its follow-up is dropped. It *covers* the incidents that it names, for its own cause, so long as they're no longer than when it was given. A comeback is *unanswered* if no answer that stands covers it. When none is, the front page says that every comeback has been answered, or that there have been none.

NOTES.md has the exact rules.

## What's proved, and what's only tested
Something that's *proved* has been shown by `stet prove` to hold for every input, and not just for examples. These are the main things that are proved:
- **The server's ranking is right.** A fix's score counts each incident once, and only if it has the fix's cause, began after the promise and isn't withdrawn. Every open fix is ranked, with the highest score first.
- **No comeback is left out.** The server's list for "Came back anyway" has exactly the unanswered comebacks.
- **Nobody can tamper with a promise.** No request moves its date or deletes it, and only a fix's owner can mark it done.
- **The saved history is true.** Every change to an incident or a fix is recorded with its author and time, and no entry is ever altered.

The proofs are all about the server, and take Stet's store and its sign-in on trust. Everything that the page does with the server's replies is only tested, which means that it's tried on chosen and generated examples. The same goes for signing in, invitations, and keeping the log from outsiders. It's also only tested that the server accepts a fair request, or replies at all.

To check it all, run `stet prove --thorough`, then `stet test --thorough --scripts`, and then `slow/wide_log.sh`. The tests need Node 22.15 or later, Chromium and Python 3. The full lists are at the end of this page.

## Known limits
- On a slow first load, the incident form says "UTC" whatever the reader's time zone, and then empties what was typed.
- The hour that repeats when the clocks go back is read as the first of the two.
- A name that's given up can be taken by someone else at once. Histories show everyone's present name.
- Inviting someone again gives them the role that's in the form, even a lower one.
- An invitation that the mail relay refuses looks as if it was sent. Only the server's log says otherwise.
- There's no limit on what one person may add, and nothing is deleted. With 5,000 fixes and then 3,000 incidents for one cause, the front page fails for everyone, and 1,000 rewrites of a long write-up make its review 80 MB.

## Putting it online
Stet's pages are experimental. A built server can't invite anyone until it has the mail settings below.

For a hosting service, run `stet release --verify --target x86_64-linux-gnu` and then `stet deploy docker`, which adds a Dockerfile and out/backup. Ship everything in out/, and give it these settings. `stet doc DEPLOY BACKUPS` has the rest.
- HOST=0.0.0.0 serves other machines, and PORT is 8080 by default. HOSTS lists the names that people call it by, separated by commas, such as notes.example.com or a router's nas.lan or nas.fritz.box. The server refuses any other, apart from an address or a local name such as localhost.
- STET_BEHIND_PROXY=https says that a proxy in front of it handles TLS. With no proxy, as on a local network, set it to `none`. Passwords and cookies then travel unencrypted.
- DATA is the folder that it saves in, which has to be on a disk that lasts. After the first start, set DATA_THERE=1, so that it won't start empty if that disk is missing. Back it up with `out/backup --from FOLDER --to NEW_FOLDER`, and never with cp.
- ADMIN_EMAIL and ADMIN_PASSWORD add an admin. Use an address that's yours, since its mail can reset the password. If no admin can sign in, a new address adds another. Any admin can demote or disable the others.
- SMTP is the mail relay's HOST:PORT, and SMTP_LOGIN is user:password@HOST if it needs a login. MAIL_FROM is the sender's address, and SITE_URL is where a mail's links lead.

### Upgrading
Take a backup before you upgrade. An earlier release refuses a log that has answers, and may refuse one that records who sent an invitation. A log from before answers were added opens with nothing answered.

An invitation from before senders were recorded has no known sender, so its link works until it expires, whoever is disabled or demoted. After that upgrade, look at who is "Invited" in People, and withdraw each invitation or send it again.

## Reading the code
Start with src/model.stet, src/rules.stet and src/scoring.stet. The log's tables are private to src/state.stet, and src/access.stet gives their rows only to someone who is signed in. src/listing.stet turns those into what the screens show. Answers are given in src/answers.stet, src/cover.stet says what they cover, and src/answer_listing.stet lists them. The page starts at site/src/app.stet, and share/ has what both sides use.

Each .tests file in src/ is named for its subject, which is a module or a part of the page, and src/main.tests has races and crashes. Most tests start from a month that's worked out by hand in src/march.tests. A shared helper that reads a screen or fills in a form is in src/screens.tests. One that calls the server is with the tests of its subject, as `record_as` is in src/incidents.tests.

The page uses Stet's look, data table, MultiSelect, dialogs, menus, tabs, toasts, tooltips and diff view. The ranking, and the short lists of fixes beside an incident or a cause, aren't data tables, since their order is fixed, and the Fixes screen has the same rows to sort and filter. Nor are the lists of answers and of comebacks to answer, whose order is fixed too. A fix's owner and cause, and a follow-up's fix, are plain selects and not comboboxes, since one team's lists are short. There are no keyboard shortcuts, since nothing here is done many times a day. Stet has no part for charts, so the timelines are drawn by hand.

## The proofs in detail
Wherever a review lead may do something, so may an admin.

### What's saved
No request can break these rules. They're in src/rules.stet, and are also checked on every change. They say nothing of what an earlier release saved.
- A promise is dated when it's made, by the server's clock. Its date and its cause never change, and it's never deleted.
- Only a fix's owner marks it done, and only while it's open. That changes nothing else about it. They can't choose the date, which is never before the promise. A finished fix never changes again.
- Only its owner or a review lead changes a fix, so a lead can take one over and then finish it. Only a review lead drops one or brings it back, and it comes back as it was.
- Only a review lead changes the causes. None is deleted, and nobody can newly pick one that's retired or isn't on the list. A cause isn't retired while it has an open fix, though counting those fixes is only tested.
- An incident began in 2000 or later, and not in the future, and stays in the log under whoever recorded it. Only they or a review lead change it, and one that's withdrawn is restored as it was.
- An incident began no later than any promise that was made in its review, however it's corrected.
- Every change to an incident or a fix adds one entry to its history, with the true author, time and deed, and for an edit, the true before and after. No other entry is added, and none is ever altered.
- An answer has its true author and date, and is never deleted or rewritten. It names at least one incident. When it's given, each of those has the answer's cause and the length that it says, and isn't withdrawn. A follow-up's fix is open at that time, and is for the same cause.
- Only a review lead accepts a comeback or takes an answer back. Taking one back has its true author and date too, and is never undone or rewritten.
- Giving an answer or taking one back changes no incident and no existing fix, and so no score or date.
- No person or cause gets a name that another has, and only a review lead sets another person's. Which spellings count as the same name is only tested, and two names that look alike can still get through. "Ann" with a Cyrillic A is another name, and a name may be only invisible marks.
- No person or cause newly gets a name with a direction control. Which characters those are is only tested.

### What the screens are sent
These hold for every reply, whatever is in the log. They say nothing about any part of a reply that they don't name.
- A fix's score is exactly those incidents that share its cause, began after its promise and aren't withdrawn, each once, and the sum of their minutes. A finished fix's comebacks are counted in the same way, from when it was done.
- Each fix on the front page, in the list of fixes, or on a fix's, an incident's or a cause's page has its true score, minutes since it was done, dates and status.
- The ranking has each open fix once and no other, with the highest score first, and the older promise first in a tie.
- "Came back anyway" has exactly the unanswered comebacks, in one row for each cause, with each incident once and the most minutes first. A row names exactly the fixes that were finished before one of them began, the latest finished first. That ties are in alphabetical order is only tested.
- An answer stands unless it's taken back or its fix is dropped. It covers an incident only for its own cause, and only if it names that incident at its present length or a greater one.
- A finished fix is marked as answered exactly when it has comebacks and all are covered. The front page is told that there are no comebacks only if there are none, answered or not.
- The form for an answer lists exactly its cause's unanswered comebacks, with their true lengths, and the cause's page has their total.
- The form for a promise in a review is sent that same list for each cause of which the incident is an unanswered comeback, and none for any other. That it offers "This is the follow-up" just when it has a list is only tested.
- A cause's, an incident's and a fix's page each have exactly the answers that name it, the newest first. Each answer has its true date, cause, incidents and lengths, and says whether it stands or was taken back.
- "Nothing promised" has exactly the causes that aren't retired, have no open fix, and have struck since their last fix was finished, if they had one. That leaves out incidents that are covered by an acceptance which still stands. Each has those incidents and their minutes, and the worst is first.
- The incidents behind "Lost while waiting" and the ranking's timelines are exactly those that count against an open fix, each once, with its true start and length.
- The Causes screen has each cause once. There and on its own page, a cause's count and minutes are exactly those of its incidents that aren't withdrawn.
- An incident's review has exactly the fixes that were promised in it. It also has two exact lists of the fixes for its causes: those that were promised but unfinished when it began, and those that were already finished. Both are empty if it's withdrawn.

### Other claims
- Answering adds just one answer, with the cause, the decision and the list that were sent. It succeeds only if that list is exactly the cause's unanswered comebacks and their lengths. That the form sends the list that it shows is only tested.
- A promise that succeeds adds just one open fix, with the review, the cause, the wording and the owner that were sent. If it's a follow-up from a review, its answer names that incident. A plain promise changes no answer. Two things are only tested: that the tick box decides which kind is sent, and that a follow-up that's refused, repeated or interrupted saves its fix and its answer once, or neither.
- However many answers name an incident, none covers it once it's longer than they all say.
- No fix is charged more than all the log's minutes added up, where outages that overlap each count in full. An older promise never scores less than a newer one for the same cause.
- A fix's minutes since it was done are never more than its minutes since the promise, as long as those two dates are in order.
- The permission check lets an open fix's owner finish or change it, and lets a review lead change or drop an open fix, or bring a dropped one back. It allows nothing else. An engineer ranks below a review lead, and a lead below an admin.

## The tests in detail
Two rules aren't proved, but are checked on every change, which is refused if it breaks one. A new entry goes at the end of its history. The recorded sender of each unaccepted invitation isn't disabled, and has no lower a role than when they sent it.

All of these are only tested:
- A fair request is accepted and saves what was entered, such as an incident's start, length and causes. src/plain_log.tests compares the server with a plain model on generated steps.
- Visitors and people who have left see nothing of the log, and no reply or refusal tells an engineer an email address.
- Signing in and invitations work, only the right people give out roles or disable others, and a fix is only given to someone who can sign in.
- An invitation's sender is recorded, and its link ends when they're disabled or demoted. src/invitations.tests compares that with a plain model on generated steps.
- The rest of each reply is right. That includes:
  - the history that's shown, with its entries, authors and dates. Only the saved history is proved.
  - an incident's own start, length, causes and write-up in its review, and the lists of incidents on the Incidents screen and on a fix's or a cause's page.
  - a listed answer's author, whether it's a follow-up or an acceptance, its fix or reason, its incidents' present lengths, and who took it back, when and why.
  - people's and causes' names and their order, the count of finished fixes, the rank on a fix's own page, a cause's dates and its count of open fixes, and which buttons and open fixes are offered.
- The screens show the right totals and timelines, and the example under "Try it" works as it's written.
- An incident is saved with just the causes that its form shows, and those are offered in the right order. A fix's form says why it was refused.
- The log stays right when people act at once or from a screen that's out of date, and through lost replies, crashes, restarts and a clock that's set back.
- The built server's front page is right for 3,000 incidents and 1,000 fixes. `slow/wide_log.sh` adds 1,000 incidents that have 300 causes each, answers all their comebacks, and checks that each screen of the log still gets its reply. Scores are worked out afresh for each request and lists are sent whole, so a log a few times that size may need paging on the server.
