# Notes

## Open questions
The brief is silent on these. Each is followed by what the app does today.

### To settle before a release
The rules permit each of these harms.

- **May a review lead take over a fix, and then finish it?** Yes, since owners leave, and the handover stays in the fix's history. But it works on an owner who is still here too, so a lead can finish anyone's fix in two steps. It could be allowed only once the owner has left.
- **May someone withdraw or correct an incident that counts against their own fix?** Yes, if they recorded it. That lowers their score or erases their comeback, and shows only in the incident's history. It could take a review lead.
- **May the same work be promised afresh?** Yes. An owner can mark a fix done, or a lead can drop it, and the new promise starts from zero, much as if its date had moved. The board could show what earlier promises for that cause had cost.
- **May a cause be retired while a finished fix is being watched?** Yes. Nobody can then record that it came back, so the fix goes on "holding". The fix could say that it's no longer watched.
- **Do minutes count if they overlap, or haven't passed yet?** Yes. Two reports of the same hour count as 120 minutes until one is withdrawn, and an estimate counts in full at once. Overlaps could be merged, and a length could be refused until it has passed.
- **Is there a limit on what one person may add?** No, and nothing is deleted. With 5,000 fixes and then 3,000 incidents for one cause, which a script can add in seconds, the board fails for everyone. 1,000 rewrites of a long write-up make its review 80 MB. There could be a daily quota, which would also limit an import.

### Others
- **May a promise be entered with an earlier date?** No. Choosing the date would be a way to move it, so the server dates a promise as it's saved. Promises from before the app was used start from zero.
- **Are an incident's minutes split between its causes?** No. Each cause contributed to the whole outage, so a fix for any of them is charged all of it.
- **When has a cause "come back"?** When an incident with that cause began after the fix was marked done. One between the promise and the finish isn't a comeback.
- **May a finished fix be reopened?** No. Reopening it and finishing it again would wipe out a comeback. The team promises a new fix instead.
- **Does a review list a dropped fix under "It happened again"?** Yes, marked as dropped, even if it was dropped before the incident. It was promised and never finished, and the team may want it back. The alternative is to list only those that were open when it began.
- **Should a late press be refused if others have acted and put things back?** It's accepted. If a fix is brought back and dropped again while someone's "Bring it back" is on its way, that still brings it back. Both are in the history.
- **Should a name be refused for using another alphabet's look-alike letters, or only invisible marks?** It's accepted, so "Ann" with a Cyrillic A is another name.

## Rules that must always hold

### Who may see and do what
- A **visitor** sees nothing of the log, and can't join without an invitation.
- An **engineer** sees the whole log, but nobody's email address. They record incidents, and promise fixes for anyone on the team to own.
- A **review lead** also maintains the list of causes, and invites and disables engineers.
- An **admin** is a review lead who also gives out roles.

### Names
- Nobody gets a name that someone else has, since owners are picked and shown by name alone.
- Only a review lead sets someone else's name.

### Causes
- Only a review lead changes the list of causes.
- A cause can be retired, but never deleted, and none gets a name that another has.
- Nobody picks a cause that's retired or isn't on the list.
- An open fix's cause is never retired, since that would freeze its score.

### Incidents
- An incident has at least one cause, and doesn't begin in the future.
- An incident began no later than the promises that were made in its review, so it never counts as its own repeat.
- Nobody records an incident in someone else's name.
- Only whoever recorded an incident, or a review lead, corrects, withdraws or restores it.
- An incident is never deleted, and one that's withdrawn is restored just as it was.

### Fixes
- A promise is dated when it's made, and nobody can move that date.
- A fix stays with its cause, and is never deleted.
- Only a fix's owner can mark it done. A review lead or an admin would have to take it over first.
- Only an open fix is finished, and that changes neither its owner nor its wording.
- A fix isn't finished before it was promised. If the server's clock is behind the promise, the finish gets the promise's date.
- A finished fix never changes again.
- Only its owner or a review lead rewords a fix or hands it over.
- Only a review lead drops a fix or brings it back, and it comes back just as it was.

### The ranking
- An incident counts once against a fix, and only if it shares the fix's cause and began after the promise.
- Every open fix is ranked, by the minutes of the incidents that count against it.
- A finished fix is singled out if, and only if, its cause came back.
- An incident's review lists each fix that it counts against once: as defeated if it was finished before the incident began, and otherwise as outstanding.
- A cause is under "Nothing promised" if, and only if, it isn't retired, has no open fix, and has had an incident since its last fix was finished, if it had one. A dropped fix answers nothing.

### History
- Every change to an incident or a fix is kept in its history, once and in order, with who made it and when.
- An entry says just what was done, with the true before and after. There's none for something that didn't happen.
- Nobody rewrites that history.

## Other rules that a user would notice
- An incident counts by when it began, and not by when it was recorded. One that began at the very moment of the promise, or was already under way, doesn't count. The form takes whole minutes, so nor does one in the promise's own minute.
- A withdrawn incident, such as a duplicate, stays in the log but counts for nothing. It has to be restored before it's corrected or a fix is promised from it.
- Of two fixes with the same minutes, the older promise ranks higher.
- Rewording a fix, handing it over, or dropping it and bringing it back leaves its date and its score as they were.
- A fix can only be given to someone who has accepted their invitation and isn't disabled. If its owner is disabled later, it stays ranked, and says that they've left.
- Withdrawing an incident or dropping a fix takes a reason.
- An incident lasts from a minute to a year, and began in 2000 or later. One that's still going on can be recorded with an estimate, and corrected.
- A cause is quiet from when the last of its outages ended.
- An incident keeps a cause that has since been retired, even through a correction.
- Names of causes or of people that differ only in case, in spacing or in invisible characters are the same name.
- Times are entered and shown in the reader's own time zone. What's in the future goes by the server's clock.
- People can change their own name. A name stays taken while its holder is invited or disabled, and withdrawing an invitation frees it.
- An admin who is added by the settings is called "Admin", or "Admin 2" and so on if that's taken.
- Two people or causes that got the same name before that was refused keep it until one is renamed.
