// Puts the history of an incident or a fix into words.
import server/backend { User }
import ./account
import ./model { CauseId, Correction, Entry, FixEvent, IncidentEvent, Revision }
import ./state { State }

// A moved start is left for the page to word, since only that knows the reader's time zone.
pub type Detail =
  | text(Text)
  | moved_start(was: Moment, now: Moment)
  | rewritten(was: Text, now: Text)

// This reads as a sentence, as in "Ann recorded it".
pub data Line { at: Moment, author: Text, deed: Text, details: List<Detail> }

pub fn incident_line(db: State, user: User, entry: Entry<IncidentEvent>) -> Line {
  match entry.event {
    :recorded => line(db, entry, "recorded it")
    :corrected(correction) => line(db, entry, "corrected it", corrected_parts(db, user, correction))
    :withdrawn(reason) => line(db, entry, "withdrew it", quoted(reason))
    :restored => line(db, entry, "restored it")
  }
}

pub fn fix_line(db: State, entry: Entry<FixEvent>) -> Line {
  match entry.event {
    :promised => line(db, entry, "recorded the promise")
    :revised(revision) => line(db, entry, "changed it", revised_parts(db, revision))
    :finished(note) => line(db, entry, "marked it done", quoted(note))
    :dropped(reason) => line(db, entry, "dropped it", quoted(reason))
    :revived => line(db, entry, "brought it back")
  }
}

fn quoted(words: Str) -> List<Detail> {
  if words.is_blank() { [] } else { [:text("“{words.trim()}”")] }
}

fn line<Event>(db: State, entry: Entry<Event>, deed: Str, take details: List<Detail> = []) -> Line {
  Line { at: entry.at, author: account.name_of(db, entry.author_id), deed, details }
}

fn corrected_parts(db: State, user: User, correction: Correction) -> List<Detail> {
  Correction { was, now } = correction
  var found = List<Detail>()
  if was.title != now.title { found.push(:text("It was called “{was.title}”")) }
  if was.began != now.began { found.push(:moved_start(was.began, now.began)) }
  if was.minutes != now.minutes {
    found.push(:text("Length: {was.minutes.with_commas()} → {now.minutes.with_commas()} min"))
  }

  if was.cause_ids != now.cause_ids {
    found.push(
      :text(
        "Causes: {cause_names(db, user, was.cause_ids)} → {cause_names(db, user, now.cause_ids)}"
      )
    )
  }

  if was.story != now.story { found.push(:rewritten(was.story, now.story)) }
  found
}

fn cause_names(db: State, user: User, ids: [CauseId]) -> Text {
  ids.map(id => db.cause(user, id).wording.name).join(", ")
}

fn revised_parts(db: State, revision: Revision) -> List<Detail> {
  Revision { was, now } = revision
  var found = List<Detail>()
  if was.title != now.title { found.push(:text("It was called “{was.title}”")) }
  if was.owner_id != now.owner_id {
    (giver, taker) = (account.name_of(db, was.owner_id), account.name_of(db, now.owner_id))
    found.push(:text("Owner: {giver} → {taker}"))
  }

  found
}
