// What the screens about incidents show.
import server/backend { User }
import ./account
import ./history
import ./listing { FixRow, IncidentRow, Listing }
import ./model { IncidentId, Report }
import ./state { State }

export query all(user: User, db: State) -> List<IncidentRow> {
  Listing(db, user).incidents_where(_ => true)
}

pub data Review {
  incident: IncidentRow,
  report: Report,
  may_correct: Bool,
  history: List<history.Line>,
  promised: List<FixRow> = [],     // in this incident's review
  outstanding: List<FixRow> = [],  // promised but not finished when it began
  defeated: List<FixRow> = [],     // finished before it began
}

export query review(user: User, db: State, id: IncidentId) -> Review {
  (incident, rows) = (db.incident(user, id), Listing(db, user))
  var found = Review {
    incident: rows.incident_row(id, incident),
    report: incident.report,
    may_correct: state.may_correct(user, incident),
    history: db.history_of_incident(user, id).map(entry => history.incident_line(db, rows, entry)),
  }

  for (fix_id, fix) in db.all_fixes(user) {
    if fix.promise.incident_id == id { found.promised.push(rows.fix_row(fix_id, fix)) }
    if incident.report.cause_ids.has(fix.promise.cause_id) {
      found.add_if_charged(rows.fix_row(fix_id, fix))
    }
  }

  found
}

fn Review.add_if_charged(edit self, take fix: FixRow) {
  if fix.comeback is some(toll) and toll.incident_ids.has(@incident.id) {
    @defeated.push(fix)
  } else if fix.since_promise.incident_ids.has(@incident.id) {
    @outstanding.push(fix)
  }
}
