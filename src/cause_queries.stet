// What the screens about causes show.
import fields
import server/backend { User }
import ./answer_listing { AnswerRow, answer_rows }
import ./listing { CauseTag, FixRow, IncidentRow, Listing }
import ./model { CauseId, Incident, IncidentId }
import ./scoring { Toll }
import ./state { State }

pub data CauseTotals {
  cause: CauseTag,
  incident_count: Int,
  minutes: Int,
  last_began: Moment?,
  last_ended: Moment?,  // in the future, if an outage is still going on
  open_fixes: Int,
}

pub CauseTotals is fields.Fields

// Whether these are the number and the minutes of the cause's incidents that aren't withdrawn.
spec fn CauseTotals.adds_up(self, log: [(IncidentId, Incident)]) -> Bool {
  struck = log.filter(((_, incident)) => {
    not incident.is_withdrawn and incident.report.cause_ids.has(@cause.id)
  })

  @incident_count == struck.size
    and @minutes == struck.sum(((_, incident)) => incident.report.minutes)
}

export query all(user: User, db: State) -> List<CauseTotals> {
  claim if succeeds {
    result.map(it => it.cause.id) == db.saved_causes().map(((id, _)) => id)
  }

  claim if succeeds {
    every totals in result { totals.adds_up(db.saved_incidents()) }
  }

  log = db.all_incidents(user)
  db.all_causes(user).map(((id, _)) => totals_of(db, user, log, id))
}

pub data CauseDetails {
  totals: CauseTotals,
  incidents: List<IncidentRow>,
  fixes: List<FixRow>,
  unanswered: Toll,
  answers: List<AnswerRow>,
}

export query details(user: User, db: State, id: CauseId) -> CauseDetails {
  claim if succeeds {
    result.totals.cause.id == id and result.totals.adds_up(db.saved_incidents())
  }

  claim if succeeds {
    listing.are_fix_rows(
      result.fixes,
      db.saved_fixes().filter(((_, fix)) => fix.promise.cause_id == id).reversed(),
      db,
    )
  }

  claim if succeeds { result.unanswered.adds_up(listing.unanswered_in(db, id)) }

  claim if succeeds {
    answer_listing.are_answer_rows(
      result.answers,
      db.saved_answers().filter(((_, answer)) => answer.cause_id == id),
      db,
    )
  }

  rows = Listing(db, user)
  its_fixes = rows.fixes.filter(((_, fix)) => fix.promise.cause_id == id)
  CauseDetails {
    totals: totals_of(db, user, rows.log, id),
    incidents: rows.incidents_of(id),
    fixes: rows.fix_rows(its_fixes.reversed()),
    unanswered: scoring.unanswered_toll(id, rows.fixes, rows.log, rows.answered),
    answers: answer_rows(
      db,
      user,
      db.all_answers(user).filter(((_, answer)) => answer.cause_id == id),
    ),
  }
}

fn totals_of(db: State, user: User, log: [(IncidentId, Incident)], id: CauseId) -> CauseTotals {
  claim if succeeds { result.cause.id == id and result.adds_up(log) }

  var incident_count = 0, minutes = 0
  var last_began: Moment? = none, last_ended: Moment? = none
  for (_, incident) in log {
    if not scoring.has_cause(incident, id) { continue }
    report = incident.report
    incident_count += 1
    minutes += report.minutes
    last_began = max(last_began else report.began, report.began)
    ended = report.began + 1m * report.minutes
    last_ended = max(last_ended else ended, ended)
  }

  CauseTotals {
    cause: listing.cause_tag(db, user, id),
    incident_count,
    minutes,
    last_began,
    last_ended,
    open_fixes: db.count_open_fixes(user, id),
  }
}
