// What the screens about incidents show.
import server/backend { User }
import ./account
import ./answer_listing { AnswerRow, answer_rows }
import ./history
import ./listing { FixRow, IncidentRow, Listing }
import ./model { Fix, Incident, IncidentId, Report }
import ./scoring
import ./state { State }

export query all(user: User, db: State) -> List<IncidentRow> {
  listing.incidents_where(db, user, db.all_incidents(user), _ => true)
}

pub data Review {
  incident: IncidentRow,
  report: Report,
  may_correct: Bool,
  history: List<history.Line>,
  promised: List<FixRow>,     // in this incident's review
  outstanding: List<FixRow>,  // promised but not finished when it began
  defeated: List<FixRow>,     // finished before it began
  answers: List<AnswerRow>,   // those that name it
}

export query review(user: User, db: State, id: IncidentId) -> Review {
  claim if succeeds {
    listing.are_fix_rows(
      result.promised,
      db.saved_fixes().filter(((_, fix)) => fix.promise.incident_id == id),
      db,
    )
  }

  claim if succeeds {
    db.saved_incident(id) is some(saved)
      and listing.are_fix_rows(
        result.outstanding,
        db.saved_fixes().filter(((_, fix)) => was_outstanding(fix, saved)),
        db,
      )
      and listing.are_fix_rows(
        result.defeated,
        db.saved_fixes().filter(((_, fix)) => was_defeated(fix, saved)),
        db,
      )
  }

  claim if succeeds {
    answer_listing.are_answer_rows(
      result.answers,
      db.saved_answers().filter(((_, answer)) => answer.comebacks.any(it => it.incident_id == id)),
      db,
    )
  }

  (incident, rows) = (db.incident(user, id), Listing(db, user))
  Review {
    incident: listing.incident_row(db, user, id, incident),
    report: incident.report,
    may_correct: state.may_correct(user, incident),
    history: db.history_of_incident(user, id).map(entry => history.incident_line(db, user, entry)),
    promised: rows.fix_rows(rows.fixes.filter(((_, fix)) => fix.promise.incident_id == id)),
    outstanding: rows.fix_rows(
      rows.fixes.filter(((_, fix)) => bearing(fix, incident) is :outstanding)
    ),
    defeated: rows.fix_rows(rows.fixes.filter(((_, fix)) => bearing(fix, incident) is :defeated)),
    answers: answer_rows(
      db,
      user,
      db.all_answers(user)
        .filter(((_, answer)) => answer.comebacks.any(it => it.incident_id == id)),
    ),
  }
}

spec fn was_outstanding(fix: Fix, incident: Incident) -> Bool {
  scoring.is_charged(incident, fix.promise.cause_id, fix.promise.at)
    and if fix.status is :done(at) { incident.report.began <= at }
}

spec fn was_defeated(fix: Fix, incident: Incident) -> Bool {
  fix.status is :done(at) and scoring.is_charged(incident, fix.promise.cause_id, at)
}

// What a fix has to do with an incident.
type Bearing = unrelated | outstanding | defeated

fn bearing(fix: Fix, incident: Incident) -> Bearing {
  claim (result is :outstanding) == was_outstanding(fix, incident)
  claim (result is :defeated) == was_defeated(fix, incident)

  if not scoring.has_cause(incident, fix.promise.cause_id) { return :unrelated }
  if fix.done_at() is some(done_at) and incident.report.began > done_at { return :defeated }
  if incident.report.began > fix.promise.at { :outstanding } else { :unrelated }
}
