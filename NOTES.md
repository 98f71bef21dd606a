# Notes

## Open questions
The ticket on the order of causes is silent on this. It's followed by what the app does today.

- **What should Enter do on the name of a cause that's retired or already picked?** That cause isn't offered, so Enter picks the first other match, which may only mention it. The field shows which was picked.

## Rules that must always hold

### Who may see and do what
- A **visitor** sees nothing of the log, and can't join without an invitation.
- An **engineer** sees the whole log, but nobody's email address. They record incidents, and promise fixes for anyone on the team to own.
- A **review lead** also maintains the list of causes, and invites and disables engineers.
- An **admin** is a review lead who also gives out roles.
- Nobody joins by an invitation whose sender has since been disabled or demoted. The sender is whoever sent it last, and README.md says which invitations have none.

### Names
- Nobody gets a name that someone else has, since owners are picked and shown by name alone.
- No person or cause newly gets a name with a direction control, which is U+202A to U+202E or U+2066 to U+2069.
- Only a review lead sets someone else's name.

### Causes
- Only a review lead changes the list of causes.
- A cause can be retired, but never deleted, and none gets a name that another has.
- Nobody picks a cause that's retired or isn't on the list.
- An open fix's cause is never retired, since that would freeze its score.

### Incidents
- An incident has at least one cause, and doesn't begin in the future.
- An incident is saved with every cause that its form shows, or isn't saved. So text that's typed there but not picked, other than spaces, stops the form.
- An incident began no later than the promises that were made in its review, so it never counts as its own repeat.
- Nobody records an incident in someone else's name.
- Only whoever recorded an incident, or a review lead, corrects, withdraws or restores it.
- An incident is never deleted, and one that's withdrawn is restored just as it was.

### Fixes
- A promise is dated when it's made, and nobody can choose or move that date. One from before the app was used starts from zero.
- A fix stays with its cause, and is never deleted.
- Only a fix's owner can mark it done. A review lead or an admin would have to take it over first.
- Only an open fix is finished, and that changes neither its owner nor its wording.
- A fix isn't finished before it was promised. If the server's clock is behind the promise, the finish gets the promise's date.
- A finished fix never changes again, so it can't be reopened. The team promises a new one instead.
- Only its owner or a review lead rewords a fix or hands it over.
- Only a review lead drops a fix or brings it back, and it comes back just as it was.

### The ranking
- An incident counts once against a fix, and only if it shares the fix's cause and began after the promise.
- Every open fix is ranked, by the minutes of the incidents that count against it.
- A finished fix reads "Done, holding" unless its cause has struck since. It then reads "Came back, answered" if all those incidents are answered, and otherwise "Came back".
- An incident's review lists each fix that it counts against once: as defeated if it was finished before the incident began, and otherwise as outstanding.
- A cause is under "Nothing promised" if, and only if, it isn't retired, has no open fix, and has had an incident since its last fix was finished, if it had one. That leaves out dropped fixes, and incidents that a standing acceptance covers for that cause.

### Comebacks and answers
- A cause's comebacks are its incidents, not withdrawn, that began after any fix for it was finished. One between the promise and the finish isn't that fix's comeback.
- A comeback is under "Came back anyway" if, and only if, no standing answer covers it for that cause. One that stands is enough.
- An answer is a follow-up, which names a fix for that cause that's open at the time, or an acceptance, which gives a reason.
- An answer names exactly the comebacks of one cause that were unanswered, with their lengths, and at least one.
- No answer covers an outage, or minutes, that its author wasn't shown. If the list or a length has changed since the form opened, nothing is saved, not even a new promise.
- With "This is the follow-up" ticked, the promise and its answer are both saved, once, or neither is. With the box unticked or not offered, "Promise a fix" answers nothing.
- While an incident is longer than when it was answered, that answer covers none of it.
- An answer stands unless it has been taken back, or is a follow-up whose fix is dropped.
- Only a review lead accepts a comeback or takes an answer back. Taking one back is for good.
- An answer changes no existing fix, score or date, and is never deleted or rewritten. The same goes for taking one back.

### Forms
- When a form is refused, the person is told why, and keeps what they typed.

### History
- Every change to an incident or a fix is kept in its history, once and in order, with who made it and when.
- An entry says just what was done, with the true before and after. There's none for something that didn't happen.
- Nobody rewrites that history.

## Other rules that a user would notice
- An incident counts by when it began, and not by when it was recorded. One that began at the very moment of the promise, or was already under way, doesn't count. The form takes whole minutes, so nor does one in the promise's own minute.
- A withdrawn incident, such as a duplicate, stays in the log but counts for nothing. It has to be restored before it's corrected or a fix is promised from it.
- Of two fixes with the same minutes, the older promise ranks higher.
- Rewording a fix, handing it over, or dropping it and bringing it back leaves its date and its score as they were.
- A fix can only be given to someone who has accepted their invitation and isn't disabled. If its owner is disabled later, it stays ranked, and says that they've left.
- If a fix's form is refused for its cause or its owner, the reason stays until that field is changed, or the form is sent again or closed. A choice that's no longer offered leaves its field blank.
- If a demotion takes away a form that's open, the page's notices have the refusal and quote what was typed.
- Withdrawing an incident, dropping a fix, accepting a comeback or taking an answer back takes a reason, of up to 500 characters.
- An incident lasts from a minute to a year, and began in 2000 or later. One that's still going on can be recorded with an estimate, and corrected.
- A cause is quiet from when the last of its outages ended.
- An incident keeps a cause that has since been retired, even through a correction.
- Names of causes or of people that differ only in case, in spacing or in invisible characters are the same name. U+2800, the blank Braille cell, counts as a space, so it isn't a name by itself either.
- An incident's form offers first the cause with the very name that's typed, then the others whose names match, and last those that match only by their guidance. Each group is in the order of its names, and Enter picks the first.
- Times are entered and shown in the reader's own time zone. What's in the future goes by the server's clock.
- People can change their own name. A name stays taken while its holder is invited or disabled, and withdrawing an invitation frees it.
- Disabling someone, or lowering their role at all, withdraws each unaccepted invitation that they sent. Enabling or promoting them brings none back, and those who have accepted stay. Asking for a new link, or changing an invited person's role, doesn't change the sender.
- An admin who is added by the settings is called "Admin", or "Admin 2" and so on if that's taken.
- Two people or causes that got the same name before that was refused keep it until one is renamed. So does one whose name has a direction control, even through a change of guidance or an invitation that's sent again.
- A review lead can take over any open fix and then finish it, even if its owner is still here. The handover stays in its history.
- Whoever recorded an incident can withdraw or correct it, even if it counts against their own fix. That shows in the incident's history.
- Work that was finished or dropped can be promised afresh, and the new promise starts from zero.
- A cause with a finished fix can be retired. Nobody can then record that it came back, so the fix goes on "holding".
- Minutes count in full even if they overlap or haven't passed yet. Two reports of the same hour are 120 minutes until one is withdrawn.
- An incident's minutes aren't split between its causes. A fix for any of them is charged all of it.
- A review lists a dropped fix under "It happened again", marked as dropped, even if it was dropped before the incident.
- A late press is accepted if others have changed things and put them back meanwhile. That goes for "Bring it back", and for an answer whose list is the same again.
- There's no limit on what one person may add, and nothing is deleted. With 5,000 fixes and then 3,000 incidents for one cause, the board fails for everyone, and 1,000 rewrites of a long write-up make its review 80 MB.

### Answers
- Anyone on the team can give a follow-up, from the front page or the cause's page. A fix that's promised there follows the usual rules, and belongs to no incident's review.
- In an incident's review, "Promise a fix" has the box "This is the follow-up" if the incident is an unanswered comeback of the chosen cause. No other screen's form has it.
- The box starts ticked, and once unticked stays so through a change of cause. Ticked, it gives an ordinary follow-up for that cause alone, in the name of whoever promises. Either way, the fix belongs to that review.
- The box also answers the cause's other unanswered comebacks, which are listed under it.
- A retired cause keeps its row under "Came back anyway". It can have no open fix, so only an acceptance answers it.
- The answer's form, or a review's, keeps the list that it opened with. If that's out of date when an answer is saved, it says so, shows the new list and keeps what was typed.
- So other people's answers don't add or remove the box while someone types. If the incident needs no answer by the time a ticked form is saved, that's refused and the box goes. Saving again makes a plain promise.
- A comeback that's recorded late needs its own answer. One that's withdrawn and restored, or loses the cause and regains it, keeps its answer.
- An incident keeps its answer when its start, title or write-up is corrected. That holds even if its start moves to after its own follow-up was finished, and that fix then reads "Came back, answered".
- "Came back anyway" has one row for each cause with unanswered comebacks, with their minutes and their count. The most minutes come first, and ties go alphabetically, whatever the case or accents.
- A row names the fixes that were finished before any one of those comebacks began, the latest finished first, or in a tie the higher number. The figure at the top counts those fixes.
- The panel shows five causes, and a row five fixes, until more are asked for. A listed answer does the same after twenty incidents.
- With no rows, the panel says that every comeback is answered, or that there have been none.
- A cause's page lists all its answers, newest first. An incident's review and a follow-up's page list those that name them, even once the incident is withdrawn or has lost that cause.
- An answer goes on standing after its author leaves or stops being a review lead.
