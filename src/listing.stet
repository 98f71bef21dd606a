// Incidents and fixes as the screens show them, with their names looked up and their scores added.
import server/backend { User }
import ./account
import ./model { Cause, CauseId, Fix, FixId, Incident, IncidentId, Work }
import ./people
import ./scoring { Toll }
import ./state { FixAction, State }

pub data CauseTag { key id: CauseId, name: Text, guidance: Text, is_retired: Bool }

pub fn CauseTag.new(id: CauseId, cause: Cause) -> CauseTag {
  CauseTag {
    id,
    name: cause.wording.name,
    guidance: cause.wording.guidance,
    is_retired: cause.is_retired,
  }
}

pub data IncidentRow {
  key id: IncidentId,
  title: Text,
  began: Moment,
  minutes: Int,
  causes: List<CauseTag>,
  is_withdrawn: Bool,
}

pub type Standing = open | came_back | holding | dropped

// `comeback` is what the cause has done since the fix was finished, if it has done anything.
pub data FixRow {
  key id: FixId,
  work: Work,
  owner_name: Text,
  cause: CauseTag,
  promised_at: Moment,
  done_at: Moment?,
  standing: Standing,
  since_promise: Toll,
  comeback: Toll?,
  allowed: List<FixAction>,
}

// One user's look at the log. It reads the incidents once, since every score needs them all.
pub type Listing { db: read State, user: read User, pub readonly log: List<(IncidentId, Incident)> }

pub fn Listing.new(db: State, user: User) -> Listing {
  Listing { db, user, log: db.all_incidents(user) }
}

pub fn Listing.cause_tag(self, id: CauseId) -> CauseTag { CauseTag(id, @db.cause(@user, id)) }

pub fn Listing.incident_row(self, id: IncidentId, incident: Incident) -> IncidentRow {
  report = incident.report
  IncidentRow {
    id,
    title: report.title,
    began: report.began,
    minutes: report.minutes,
    causes: report.cause_ids.map(cause_id => @cause_tag(cause_id)),
    is_withdrawn: incident.is_withdrawn,
  }
}

// The latest to begin comes first.
pub fn Listing.incidents_where(self, is_wanted: fn(Incident) -> Bool) -> List<IncidentRow> {
  var rows = List<IncidentRow>()
  for (id, incident) in @log {
    if is_wanted(incident) { rows.push(@incident_row(id, incident)) }
  }

  rows.sort_by(row => row.began)
  rows.reversed()
}

pub fn Listing.fix_row(self, id: FixId, fix: Fix) -> FixRow {
  comeback = scoring.comeback(fix, @log)
  FixRow {
    id,
    work: fix.work,
    owner_name: account.name_of(@db, fix.work.owner_id),
    cause: @cause_tag(fix.promise.cause_id),
    promised_at: fix.promise.at,
    done_at: fix.done_at(),
    standing: standing_of(fix.status, came_back: comeback is not none),
    since_promise: scoring.toll(@log, fix.promise.cause_id, fix.promise.at),
    comeback,
    allowed: FixAction.all.filter(action => state.fix_refusal(@user, fix, action) is none),
  }
}

table standing_of(status: model.Status, came_back: Bool) -> Standing {
  :open    | _     => :open
  :done(_) | true  => :came_back
  :done(_) | false => :holding
  :dropped | _     => :dropped
}
