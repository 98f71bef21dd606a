// What the log is made of. A form shows the message that follows each `where`.

// ## People

pub type UserName = Text
  where not it.is_blank() and it.char_count() <= 100, "Enter a name of up to 100 characters."

// ## Causes

pub type CauseId = Int

pub type CauseName = Text
  where not it.is_blank() and it.char_count() <= 60, "Enter a name of up to 60 characters."

pub type Guidance = Text where it.char_count() <= 300, "Keep this to 300 characters."

// `guidance` tells an engineer when to pick this cause.
pub data CauseWording { name: CauseName, guidance: Guidance = "" }

pub data Cause { wording: CauseWording, is_retired: Bool = false }

// ## Incidents

pub type IncidentId = Int

pub type Title = Text
  where not it.is_blank() and it.char_count() <= 140, "Enter a line of up to 140 characters."

pub type Story = Text where it.char_count() <= 10_000, "Keep this to 10,000 characters."

pub type Minutes = Int where 1 <= it <= 525_600, "Enter whole minutes, from 1 to 525,600."
pub type CauseIds = List<CauseId> where not it.is_empty(), "Pick at least one cause."

// An earlier date is almost surely a mistyped year.
pub const start_of_2000 = Moment.from_seconds(946_684_800)

// What an engineer says about an outage.
pub data Report {
  title: Title,
  began: Moment,
  minutes: Minutes,
  cause_ids: CauseIds,
  story: Story = "",
}

pub data Incident { report: Report, recorder_id: Text, is_withdrawn: Bool = false }

// ## Fixes

pub type FixId = Int

pub type Status = open | done(at: Moment) | dropped

// The part of a fix that never changes. `incident_id` is the incident whose review it came from.
pub data Promise { at: Moment, cause_id: CauseId, incident_id: IncidentId? = none }

// The part that can change while the fix is open.
pub data Work { title: Title, owner_id: Text }

pub data Fix { promise: Promise, work: Work, status: Status = :open }

pub fn Fix.done_at(self) -> Moment? {
  if @status is :done(at) { at } else { none }
}

// ## History

pub type Reason = Text
  where not it.is_blank() and it.char_count() <= 500, "Give a reason, in up to 500 characters."

pub data Correction { was: Report, now: Report }
pub type IncidentEvent = recorded | corrected(Correction) | withdrawn(Reason) | restored

pub type Note = Text where it.char_count() <= 500, "Keep this to 500 characters."

pub data Revision { was: Work, now: Work }
pub type FixEvent = promised | revised(Revision) | finished(Note) | dropped(Reason) | revived

pub data Entry<Event> { at: Moment, author_id: Text, event: Event }

// ## Answers

pub type AnswerId = Int

// An incident that began after a fix for its cause was finished, with its length. In an answer,
// that's the length that the author was shown.
pub data Comeback { key incident_id: IncidentId, minutes: Minutes }

// A form is sent these, and its answer is compared with them.
pub fn Comeback.new(incident_id: IncidentId, incident: Incident) -> Comeback {
  Comeback { incident_id, minutes: incident.report.minutes }
}

pub type Decision = follow_up(FixId) | acceptance(Reason)

// What the team decided about a cause's comebacks. It never changes, so taking it back is saved
// apart from it.
pub data Answer {
  at: Moment,
  author_id: Text,
  cause_id: CauseId,
  comebacks: List<Comeback>,
  decision: Decision,
}
