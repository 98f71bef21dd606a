// Puts the history of an incident or a fix into words.
import ./account
import ./listing { Listing }
import ./model { CauseId, Correction, Entry, IncidentEvent }
import ./state { State }

// A moved start is left for the page to word, since only that knows the reader's time zone.
pub type Detail = text(Text) | moved_start(was: Moment, now: Moment)

// This reads as a sentence, as in "Ann recorded it".
pub data Line { at: Moment, author: Text, deed: Text, details: List<Detail> }

pub fn incident_line(db: State, rows: Listing, entry: Entry<IncidentEvent>) -> Line {
  match entry.event {
    :recorded => line(db, entry, "recorded it")
    :corrected(correction) => line(db, entry, "corrected it", differences(rows, correction))
    :withdrawn(reason) => line(db, entry, "withdrew it", [:text("“{reason}”")])
    :restored => line(db, entry, "restored it")
  }
}

fn line<Event>(db: State, entry: Entry<Event>, deed: Str, take details: List<Detail> = []) -> Line {
  Line { at: entry.at, author: account.name_of(db, entry.author_id), deed, details }
}

fn differences(rows: Listing, correction: Correction) -> List<Detail> {
  Correction { was, now } = correction
  var found = List<Detail>()
  if was.title != now.title { found.push(:text("It was called “{was.title}”")) }
  if was.began != now.began { found.push(:moved_start(was.began, now.began)) }
  if was.minutes != now.minutes {
    found.push(:text("Length: {was.minutes.with_commas()} → {now.minutes.with_commas()} min"))
  }

  if was.cause_ids != now.cause_ids {
    found.push(
      :text("Causes: {cause_names(rows, was.cause_ids)} → {cause_names(rows, now.cause_ids)}")
    )
  }

  if was.story != now.story { found.push(:text("The write-up was edited")) }
  found
}

fn cause_names(rows: Listing, ids: [CauseId]) -> Text {
  ids.map(id => rows.cause_tag(id).name).join(", ")
}
