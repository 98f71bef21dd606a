# Notes

README.md explains the words that these rules use, and lists the known limits.

## Rules that must always hold

### Who may see and do what
- A **visitor** sees nothing of the log, and can't join without an invitation.
- An **engineer** sees the whole log, but nobody's email address. They record incidents, promise fixes for anyone on the team to own, and give follow-ups.
- A **review lead** also invites and disables engineers. Only they change the list of causes, set someone else's name, drop a fix or bring it back, accept a comeback, or take an answer back.
- An **admin** is a review lead who also gives out roles.
- Nobody joins by an invitation whose sender has since been disabled or had their role lowered. The sender is whoever sent it last, and README.md says which invitations have none.

### Names
- Nobody gets a name that someone else has, since owners are picked and shown by name alone. Nor does a cause get another's.
- No person or cause newly gets a name with a direction control, which is U+202A to U+202E or U+2066 to U+2069.

### Causes
- A cause can be retired, but never deleted. Nobody newly picks one that's retired or isn't on the list.
- An open fix's cause is never retired, since that would freeze its score.

### Incidents
- An incident has at least one cause, and doesn't begin in the future.
- An incident is saved with every cause that its form shows, or isn't saved. So text that's typed there but not picked, other than spaces, stops the form.
- An incident began no later than the promises that were made in its review, so it never counts as its own repeat.
- Nobody records an incident in someone else's name. Only whoever recorded it, or a review lead, corrects, withdraws or restores it.
- An incident is never deleted, and one that's withdrawn is restored just as it was.

### Fixes
- A promise is dated when it's made, and nobody can choose or move that date. So one from before the app was used starts from zero.
- A fix stays with its cause, and is never deleted. One that's dropped comes back just as it was.
- Only its owner or a review lead rewords a fix or hands it over, and that leaves its score as it was.
- Only a fix's owner can mark it done. A review lead would have to take it over first, which they may do even if its owner is still here.
- Only an open fix is finished, and that changes neither its owner nor its wording.
- A fix isn't finished before it was promised. If the server's clock is behind the promise, the finish gets the promise's date.
- A finished fix never changes again, so it can't be reopened.

### The ranking
- An incident counts once against a fix, and only if it shares the fix's cause, began after the promise and isn't withdrawn.
- Every open fix is ranked, by the minutes of the incidents that count against it.
- A finished fix reads "Done, holding" unless its cause has struck since. It then reads "Came back, answered" if all those incidents are answered, and otherwise "Came back".
- An incident's review lists each fix that it counts against once: as defeated if it was finished before the incident began, and otherwise as outstanding.
- A cause is under "Nothing promised" if, and only if, it isn't retired, has no open fix, and has had an incident since its last fix was finished, if it had one. That leaves out dropped fixes, and incidents that a standing acceptance covers for that cause.

### Comebacks and answers
- A cause's comebacks are its incidents, not withdrawn, that began after any fix for it was finished. One between the promise and the finish isn't that fix's comeback.
- A comeback is under "Came back anyway" if, and only if, no standing answer covers it for that cause. That goes for a retired cause too.
- An answer is a follow-up, which names a fix for that cause that's open at the time, or an acceptance, which gives a reason. So only an acceptance answers for a retired cause.
- An answer names exactly the comebacks of one cause that were unanswered, with their lengths, and at least one. So one that's recorded late needs its own answer.
- No answer covers an outage, or minutes, that its author wasn't shown. A form keeps the list that it opened with, and if that's out of date, it saves nothing, not even a new promise, and shows the new list.
- An answer covers an incident only while that's no longer than when it was answered. No other change ends the cover: not a withdrawal and a return, a cause that's lost and regained, or a start that's moved past the follow-up's own finish.
- An answer stands unless it has been taken back, which is for good, or is a follow-up whose fix is dropped. It doesn't matter if its author has left or lost their role.
- With "This is the follow-up" ticked, the promise and its answer are both saved, once, or neither is. Otherwise "Promise a fix" answers nothing.
- An answer changes no existing fix, score or date, and is never deleted or rewritten. The same goes for taking one back.

### Forms
- When a form is refused, the person is told why, and keeps what they typed.

### History
- Every change to an incident or a fix is kept in its history, once and in order, with who made it and when. Nobody rewrites that history.
- An entry says just what was done, with the true before and after. There's none for something that didn't happen.

## Other rules that a user would notice

### People and names
- Names of causes or of people that differ only in case, in spacing or in invisible characters are the same name. U+2800, the blank Braille cell, counts as a space, so it isn't a name by itself either.
- People can change their own name. A name stays taken while its holder is invited or disabled, and withdrawing an invitation frees it.
- An admin who is added by the settings is called "Admin", or "Admin 2" and so on if that's taken.
- A name that was saved before it would have been refused stays until it's changed, even through a change of guidance or an invitation that's sent again. Two people who share a name can each respell it, but two causes can't.
- Enabling or promoting someone brings back none of their withdrawn invitations, and those who have accepted stay. Asking for a new link, or changing an invited person's role, doesn't change the sender.

### Incidents and causes
- An incident lasts from a minute to a year. One that's still going on can be recorded with an estimate, and corrected.
- Times are entered and shown in the reader's own time zone. What's in the future goes by the server's clock.
- An incident's form offers first the cause with the very name that's typed, then the others whose names match, and last those that match only by their guidance. Each group is in the order of its names. A cause that's retired or already picked isn't offered, and Enter picks the first that is.
- A withdrawn incident has to be restored before it's corrected or a fix is promised from it.
- An incident keeps a cause that has since been retired, even through a correction.
- A cause with a finished fix can be retired. Nobody can then record that it came back, so the fix goes on "holding".
- A cause is quiet from when the last of its outages ended.

### Fixes and their scores
- An incident counts by when it began, and not by when it was recorded. One that began at the very moment of the promise, or was already under way, doesn't count.
- Each of an incident's causes is charged all of its minutes, even those that haven't passed yet or that overlap another incident's.
- Whoever recorded an incident can withdraw or correct it even if it counts against their own fix.
- Work that was finished or dropped can be promised afresh, and the new promise starts from zero.
- A fix can only be given to someone who has accepted their invitation and isn't disabled. If its owner is disabled later, it stays ranked, and says that they've left.
- A review lists a dropped fix under "It happened again", marked as dropped, even if it was dropped before the incident.

### Answers on the screens
- An answer is given from the front page or the cause's page. A fix that's promised there belongs to no incident's review.
- In an incident's review, "Promise a fix" has the box "This is the follow-up" if the incident was an unanswered comeback of the chosen cause when the form opened. Ticked, it answers all of that cause's unanswered comebacks, which are listed under it. Either way, the fix belongs to that review.
- The box starts ticked, and once unticked stays so through a change of cause. If the incident needs no answer by the time a ticked form is saved, that's refused and the box goes. Saving again makes a plain promise.
- In "Came back anyway", causes that tie go alphabetically, whatever the case or accents, and of two fixes that were finished together, the higher number is first. The figure at the top counts the fixes in all its rows.
- That panel shows five causes, and a row five fixes, until more are asked for. A listed answer does the same after twenty incidents.
- An incident's review goes on listing the answers that name it, even once it's withdrawn or has lost that cause.

### Forms
- Withdrawing an incident, dropping a fix, accepting a comeback or taking an answer back takes a reason, of up to 500 characters. The note on a finished fix has the same limit, and may be blank.
- If a fix's form is refused for its cause or its owner, the reason stays until that field is changed, or the form is sent again or closed. A choice that's no longer offered leaves its field blank.
- If a demotion takes away a form that's open, the page's notices have the refusal and quote what was typed. They quote it too when "Promise another fix" closes because the finished fix no longer has a comeback.
- A late press is accepted if others have changed things and put them back meanwhile. That goes for "Bring it back", and for an answer whose list is the same again.
