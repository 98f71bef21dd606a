// Incidents and fixes as the screens show them, with their names looked up and their scores added.
import server/backend { User }
import ./account
import ./cover { Cover }
import ./model { Answer, AnswerId, Cause, CauseId, Fix, FixId, Incident, IncidentId, Work }
import ./people
import ./scoring { Toll }
import ./state { FixAction, State }

pub data CauseTag { key id: CauseId, name: Text, guidance: Text, is_retired: Bool }

pub fn CauseTag.new(id: CauseId, cause: Cause) -> CauseTag {
  CauseTag {
    id,
    name: cause.wording.name,
    guidance: cause.wording.guidance,
    is_retired: cause.is_retired,
  }
}

pub fn cause_tag(db: State, user: User, id: CauseId) -> CauseTag {
  CauseTag(id, db.cause(user, id))
}

pub data IncidentRow {
  key id: IncidentId,
  title: Text,
  began: Moment,
  minutes: Int,
  causes: List<CauseTag>,
  is_withdrawn: Bool,
}

pub spec fn IncidentRow.is_true_to(self, db: State) -> Bool {
  db.saved_incident(@id) is some(incident)
    and @began == incident.report.began
    and @minutes == incident.report.minutes
    and @is_withdrawn == incident.is_withdrawn
}

pub fn incident_row(db: State, user: User, id: IncidentId, incident: Incident) -> IncidentRow {
  report = incident.report
  IncidentRow {
    id,
    title: report.title,
    began: report.began,
    minutes: report.minutes,
    causes: report.cause_ids.map(cause_id => cause_tag(db, user, cause_id)),
    is_withdrawn: incident.is_withdrawn,
  }
}

// The latest to begin comes first. This takes no Listing, so the Incidents screen reads no fixes.
pub fn incidents_where(
  db: State,
  user: User,
  log: [(IncidentId, Incident)],
  is_wanted: fn(Incident) -> Bool,
) -> List<IncidentRow> {
  var rows = List<IncidentRow>()
  for (id, incident) in log {
    if is_wanted(incident) { rows.push(incident_row(db, user, id, incident)) }
  }

  rows.sort_by(row => row.began)
  rows.reversed()
}

pub type Standing = open | came_back | answered | holding | dropped

// `comeback` isn't one Comeback, but adds up all that began after this fix was finished, if there
// are any. Its name is part of the replies that open pages and scripts read.
pub data FixRow {
  key id: FixId,
  work: Work,
  owner_name: Text,
  cause: CauseTag,
  promised_at: Moment,
  done_at: Moment?,
  standing: Standing,
  since_promise: Toll,
  comeback: Toll?,
  allowed: List<FixAction>,
}

// Whether this row's owner, dates, standing and scores are those of the saved fix with its id.
pub spec fn FixRow.is_true_to(self, db: State) -> Bool {
  db.saved_fix(@id) is some(fix) and @shows(fix, db.saved_incidents(), db.saved_standing_answers())
}

spec fn FixRow.shows(
  self,
  fix: Fix,
  log: [(IncidentId, Incident)],
  answers: [(AnswerId, Answer)],
) -> Bool {
  @work == fix.work
    and @cause.id == fix.promise.cause_id
    and @promised_at == fix.promise.at
    and scoring.is_toll(@since_promise, log, fix.promise.cause_id, fix.promise.at)
    and (@comeback is not none) == scoring.has_come_back(fix, log)
    and match fix.status {
      :open => @standing is :open and @done_at is none
      :dropped => @standing is :dropped and @done_at is none
      :done(at) => @done_at == at and match @comeback {
        some(toll) => scoring.is_toll(toll, log, fix.promise.cause_id, at)
          and if scoring.awaits_answer(fix, log, answers) {
            @standing is :came_back
          } else {
            @standing is :answered
          }
        none => @standing is :holding
      }
    }
}

// One user's look at the log. It reads the incidents, the fixes and the standing answers once,
// since scores and comebacks need them all.
pub type Listing {
  pub readonly db: read State,
  user: read User,
  pub readonly log: List<(IncidentId, Incident)>,
  pub readonly fixes: List<(FixId, Fix)>,
  pub readonly answered: Cover,
}
  claim identical(@log, @db.saved_incidents())
  claim identical(@fixes, @db.saved_fixes())
  claim identical(@answered.answers, @db.saved_standing_answers())

pub fn Listing.new(db: State, user: User) -> Listing {
  Listing {
    db,
    user,
    log: db.all_incidents(user),
    fixes: db.all_fixes(user),
    answered: Cover(db.standing_answers(user)),
  }
}

pub fn Listing.incident_rows(self, incidents: [(IncidentId, Incident)]) -> List<IncidentRow> {
  proved require every (id, incident) in incidents {
    identical(@db.saved_incident(id), some(incident))
  }

  claim if succeeds { result.map(row => row.id) == incidents.map(((id, _)) => id) }
  claim if succeeds {
    every row in result { row.is_true_to(@db) }
  }

  incidents.map(((id, incident)) => incident_row(@db, @user, id, incident))
}

pub fn Listing.incidents_of(self, cause_id: CauseId) -> List<IncidentRow> {
  incidents_where(@db, @user, @log, incident => scoring.has_cause(incident, cause_id))
}

pub spec fn is_unanswered_in(
  db: State,
  cause_id: CauseId,
  id: IncidentId,
  incident: Incident,
) -> Bool {
  scoring.is_unanswered(id, incident, cause_id, db.saved_fixes(), db.saved_standing_answers())
}

pub spec fn unanswered_in(db: State, cause_id: CauseId) -> [(IncidentId, Incident)] {
  db.saved_incidents().filter(((id, incident)) => is_unanswered_in(db, cause_id, id, incident))
}

pub spec fn are_the_unanswered(listed: [model.Comeback], cause_id: CauseId, db: State) -> Bool {
  listed.map(it => (it.incident_id, it.minutes))
    == unanswered_in(db, cause_id).map(((id, incident)) => (id, incident.report.minutes))
}

// Whether `ids` has each saved incident that's an unanswered comeback of this cause, and no other.
pub spec fn are_unanswered_ids(ids: Set<IncidentId>, cause_id: CauseId, db: State) -> Bool {
  every (id, incident) in db.saved_incidents() {
    ids.has(id) == is_unanswered_in(db, cause_id, id, incident)
  }
}

pub fn Listing.unanswered_ids(self, cause_id: CauseId) -> Set<IncidentId> {
  claim are_unanswered_ids(result, cause_id, @db)

  Set.of(scoring.unanswered_toll(cause_id, @fixes, @log, @answered).incident_ids)
}

// A cause's comebacks that still need an answer, by number.
pub fn Listing.unanswered(self, cause_id: CauseId) -> List<(IncidentId, Incident)> {
  claim identical(result, unanswered_in(@db, cause_id))

  ids = @unanswered_ids(cause_id)
  proof filter_same(
    @log,
    ((id, _)) => ids.has(id),
    ((id, incident)) => is_unanswered_in(@db, cause_id, id, incident),
  )
  @log.filter(((id, _)) => ids.has(id))
}

pub fn Listing.fix_row(self, id: FixId, fix: Fix) -> FixRow {
  claim if succeeds {
    result.id == id and result.shows(fix, @db.saved_incidents(), @db.saved_standing_answers())
  }

  since_done = scoring.toll_since_done(fix, @log)
  FixRow {
    id,
    work: fix.work,
    owner_name: account.name_of(@db, fix.work.owner_id),
    cause: cause_tag(@db, @user, fix.promise.cause_id),
    promised_at: fix.promise.at,
    done_at: fix.done_at(),
    standing: standing_of(
      fix.status,
      came_back: since_done is not none,
      needs_answer: scoring.needs_answer(fix, @log, @answered),
    ),
    since_promise: scoring.toll(@log, fix.promise.cause_id, fix.promise.at),
    comeback: since_done,
    allowed: FixAction.all.filter(action => state.fix_refusal(@user, fix, action) is none),
  }
}

// Whether `shown` has a true row for each of these fixes, in their order, and for no other.
pub spec fn are_fix_rows(shown: [FixRow], fixes: [(FixId, Fix)], db: State) -> Bool {
  shown.map(row => row.id) == fixes.map(((id, _)) => id)
    and every row in shown { row.is_true_to(db) }
}

pub fn Listing.fix_rows(self, fixes: [(FixId, Fix)]) -> List<FixRow> {
  proved require every (id, fix) in fixes { identical(@db.saved_fix(id), some(fix)) }
  claim if succeeds { are_fix_rows(result, fixes, @db) }

  fixes.map(((id, fix)) => @fix_row(id, fix))
}

table standing_of(status: model.Status, came_back: Bool, needs_answer: Bool) -> Standing {
  :open    | _     | _     => :open
  :done(_) | true  | true  => :came_back
  :done(_) | true  | false => :answered
  :done(_) | false | _     => :holding
  :dropped | _     | _     => :dropped
}

// No two saved incidents have the same id, so a toll has one's id only if that very one counts.
pub proof fn toll_names_the_charged(
  toll: Toll,
  db: State,
  cause_id: CauseId,
  since: Moment,
  id: IncidentId,
  incident: Incident,
) {
  require scoring.is_toll(toll, db.saved_incidents(), cause_id, since)
  require identical(db.saved_incident(id), some(incident))
  claim toll.incident_ids.has(id) == scoring.is_charged(incident, cause_id, since)
}
