# Reviews

## 2027-01-08, at d7d9bdb
I found two small bugs. I saw no wrong score and no lost data, and nobody could see or change what isn't theirs.

### What I tried
I read the server and the page, ran scenes from the month in src/march.tests, and drove the built server by HTTP and in Chromium.
- **Strangers and roles:** a visitor's queries, an engineer who accepts or takes back, a lead who finishes someone else's fix, and an ADMIN_EMAIL that already has an account.
- **Repeats and races:** six follow-ups at once, 20 times over. One sent again after `kill -9`. Lost replies and then an edit or a reload, a double click, and a restart with the clock set back.
- **Forms that go out of date:** two people correcting one incident's causes, an old draft, a session that ends, and a handover, a withdrawal or a retirement while someone types.
- **Odd input:** 10,000 emoji in a write-up and its correction, dates and lengths at and past their limits, lengths in a German browser, punctuation in the filters, bad addresses and both changes of the clocks.
- **Size:** in Chromium, with 3,000 incidents and 1,000 fixes, each screen that I opened took under a second. With 249 open fixes for 8 causes and 1,000 incidents, the front page took 2.7 s.

### Bugs

#### 1. A refused promise or handover can show no message
Each of these starts on March 26 of the worked month. The press has to come before the page has heard of Lee's change, so in a scene, don't wait between the two. On the built server over loopback, that gap was under half a second.

- Ann opens "Promise a fix" on the Fixes screen, and fills it in for Expired certificate. Lee retires that cause, and she presses "Promise it". It's the same in INC-7's review, with the box unticked.
- She fills in that form in INC-4's review, for Full disk. Lee corrects INC-4 to have only Bad deploy, and she presses "Promise it".
- She opens "Reword or hand over" on FIX-1, and picks Bo. Lee disables Bo, and she presses "Save".

**Right answer:** she's told that it wasn't saved, and why, as she is when a new promise's owner has just been disabled. A press that fails mustn't look like one that was never made.

**What it did:** nothing was saved, which is right, but there was no message anywhere on the page. The form stayed open with her words, and the cause or the owner went blank. A second press gave only "This is required." or "Choose one of the options." I saw all three in scenes, and the first and the last in Chromium too.

#### 2. Invisible characters still get someone a teammate's name
Bo is on the team. At /account, Cy changes her name to U+202E, `oB`, U+202C. Ann changes hers to `Bo` and U+2800, which is drawn as a blank.

**Right answer:** "Someone else goes by that name.", as for a zero-width space. NOTES.md says that nobody gets a name that someone else has, and that names which differ only in spacing or in invisible characters are the same. Its exceptions are another alphabet's letters and a name of nothing but invisible marks, and these are neither.

**What it did:** both were saved, and the ranking showed three different owners as "Bo". Cy's row couldn't be told from Bo's. Without the U+202C, her name also reversed the rest of its line, to "7202 ,8 naJ desimorp · Bo". A lead could likewise add the cause `Disk` and U+2800 beside `Disk`. This takes intent, and gives no more power than the Cyrillic A below.

### For the owner to decide
I saw each of these. NOTES.md doesn't mention the first two.
- **The hour that repeats when the clocks go back is always read as the first one.** In New York, a fix promised at the first 1:45 on 2027-11-07 isn't charged for an outage at the second 1:30, 45 minutes later. Correcting a start from the second 1:30 to 1:31 moves it 59 minutes earlier. Neither gives a warning.
- **A name that's given up can be taken at once.** Bo became "Bob", and someone else then became "Bo". Histories and answers use present names, and no history has the change.

NOTES.md allows the rest, but they could hurt.
- **One engineer can take the front page away from everyone.** 5,000 fixes and then 3,000 incidents for one cause took about 40 s to send, and the board then failed with 507. It still replied at 2,000 incidents, in 2.6 s. A write-up that's rewritten 1,000 times made its review 80 MB.
- **An owner can clear their own score.** Ann finished a fix that had 120 minutes, and promised the same work again. The old one read "Done, holding", and the new one had 0.
- **An owner can withdraw their own fix's comeback,** if they recorded it. When Bo withdrew INC-7, his FIX-2 read "Done, holding".
- **A review lead can finish anyone's fix,** by taking it over first. Lee did so with Bo's FIX-3, though SPEC.md says that only its owner can.
- **A comeback keeps its answer when its start is moved past its own follow-up's finish.** That fix then reads "Came back, answered", and never reaches "Came back anyway".
- **Once a finished fix's cause is retired,** nobody can record that it came back.
- **Minutes can be too many or too few.** Two reports of the same hour scored 120, and an outage in the promise's own minute scored 0.
- **"Ann" with a Cyrillic A** was accepted beside Ann.

## 2027-01-08, at 32571e1
This looked where the review above didn't. I found two more bugs, both in the form for an incident. The first can leave the ranking wrong with no warning. The code hasn't changed since that review, so its bugs are still open.

### What I tried
I drove the built server by HTTP and in Chromium, with a small mail relay on loopback, and ran bug 1 in scenes too.
- **Accounts and mail:** odd and taken addresses, invitations that are repeated, withdrawn or disabled, two admins demoting each other at once, a relay that refuses or is down through a `kill -9`, and a demotion or a disabling under an open page.
- **Saved data:** each of the store's files cut short, emptied, altered or removed, after a clean stop and after `kill -9`. It kept everything or refused to start, except that a last write that was cut short after a kill was dropped, which its log said. Also two servers on one folder, an upgrade from two earlier builds, going back, and a tab that's open through an upgrade.
- **The page:** picking causes by keyboard, drafts in two tabs and on a shared browser, typing before the script arrives, odd lengths, markup in names, titles and write-ups, searching and sorting, the write-up's diff, and a dark 360-pixel phone.
- **Size:** with 3,000 incidents and 1,000 fixes, a new promise reached 15 open front pages in 1 to 3.4 s.

I couldn't try backups, since this machine lacks the tool that `stet deploy` needs to write out/backup. Nor did I try a relay with TLS or a login.

### Bugs

#### 1. A cause that's typed but not picked is left off the incident, with no warning
On March 26 of the worked month, Bo opens "Record an incident", and enters a title, March 25 at 14:30 and 100 minutes. Under "What caused it" he types `DNS` and presses Enter. Then he does either of these:

- He types `Full disk`, its exact name, goes on to the write-up by Tab or a click, and presses "Record it". The field still reads "DNS" and "Full disk" when he presses.
- He types `disk full`, which shows "No matches", and presses Enter, as he did for DNS.

**Right answer:** the incident gets both causes, or else nothing is saved and he's told that the second wasn't picked. He's stopped with "Pick at least one cause." when an unmatched cause is his only one. The ranking goes by an incident's causes, so a form mustn't drop one that it shows. With both, FIX-1 is first with 220 minutes, and FIX-4 has 130.

**What it did:** both ways recorded the incident with DNS alone, and opened its review with no message. FIX-1 stayed second with 120 minutes, and FIX-4 had 30. The second way recorded it at that Enter, before he'd reached the write-up. "Make a correction" does it too: with `Full disk` typed, Tab and then "Save" went back to the review with nothing changed.

#### 2. On a slow connection, the form names the wrong time zone, and then clears what was typed
Sign in from a browser that isn't on UTC, such as one in New York. With an empty cache and a slow connection, open /incidents/new by its address, and type in "What broke" as soon as it shows. This needs the built server.

**Right answer:** the form names the reader's own zone, which NOTES.md says that times are entered in, and keeps their words. It does keep them for a reader on UTC.

**What it did:** it said "In your time zone, UTC" until the script arrived. That took 0.9 s at 1.6 Mbit/s, and 3.3 s at 400 kbit/s. Then the zone changed and the fields were emptied. A notice quoted the words, so they could be copied back. I saw it in New York, London and Tokyo. /incidents/1/correct does the same, and showed a start of 20:00 UTC as Tokyo's 05:00, labeled UTC. Nothing wrong was saved.

### For the owner to decide
I saw each of these, and NOTES.md mentions none.
- **Someone who is disabled can come back through an invitation that they sent.** An admin invited a spare address as an admin, and was then disabled. The link still worked, and the new account disabled the first admin. A lead's invitation outlasts them too. People lists the invitation, but not who sent it.
- **A cause's exact name can pick another cause.** With Bad deploy's guidance set to "A release broke it. Not for DNS changes.", typing `DNS` and Enter picked Bad deploy. The field does show which was picked.
- **Sending an invitation again can lower its role.** An admin invited Kim as a review lead, and then again with the form's default. Kim became an engineer, and the only message was "The invitation is on its way."
- **An invitation that the relay refuses looks like one that was sent.** The lead or admin is told that it's on its way, and People goes on saying "Invited". Only the server's log says that it was given up.
