// What the forms that give an answer are drawn from. answer_listing.stet has past answers.
import server/backend { User }
import ./account
import ./listing { CauseTag, Listing }
import ./model { CauseId, Comeback, FixId, Incident, IncidentId }
import ./scoring
import ./state { State }

pub data ComebackRow { comeback: Comeback, title: Text, began: Moment }

fn comeback_row(incident_id: IncidentId, incident: Incident) -> ComebackRow {
  ComebackRow {
    comeback: Comeback { incident_id, minutes: incident.report.minutes },
    title: incident.report.title,
    began: incident.report.began,
  }
}

// ## The form for an answer

pub data OpenFix { key id: FixId, title: Text, owner_name: Text }

pub data Question {
  cause: CauseTag,
  unanswered: List<ComebackRow>,
  open_fixes: List<OpenFix>,
  may_accept: Bool,
}

export query question(user: User, db: State, cause_id: CauseId) -> Question {
  claim if succeeds {
    result.cause.id == cause_id
      and listing.are_the_unanswered(result.unanswered.map(it => it.comeback), cause_id, db)
  }

  rows = Listing(db, user)
  Question {
    cause: listing.cause_tag(db, user, cause_id),
    unanswered: rows.unanswered(cause_id).map(((id, incident)) => comeback_row(id, incident)),
    open_fixes: rows.fixes
      .filter(((_, fix)) => fix.promise.cause_id == cause_id and fix.status is :open)
      .map(((id, fix)) => OpenFix {
        id,
        title: fix.work.title,
        owner_name: account.name_of(db, fix.work.owner_id),
      }),
    may_accept: state.is_lead(user),
  }
}

// ## The form for a promise in a review

// An incident is sent once with its causes, since a list for each cause could repeat it many times.
pub data Answerable { row: ComebackRow, cause_ids: List<CauseId> }

// What a promise in this incident's review could answer. For each cause that the incident is an
// unanswered comeback of, that's all of the cause's unanswered comebacks.
export query answerable(user: User, db: State, incident_id: IncidentId) -> List<Answerable> {
  claim if succeeds {
    db.saved_incident(incident_id) is some(saved) and every cause_id: CauseId {
      if is_waiting(incident_id, saved, cause_id, db) {
        listing.are_the_unanswered(listed_for(cause_id, result), cause_id, db)
      } else {
        listed_for(cause_id, result).size == 0
      }
    }
  }

  (reviewed, rows) = (db.incident(user, incident_id), Listing(db, user))
  var waiting = List<(CauseId, Set<IncidentId>)>()
  for at, cause_id in reviewed.report.cause_ids {
    invariant are_true_sets(waiting, db)
    invariant every key: CauseId {
      waiting.any(it => it.0 == key)
        == (reviewed.report.cause_ids[..at].has(key) and is_waiting(incident_id, reviewed, key, db))
    }

    ids = Set.of(scoring.unanswered_toll(cause_id, rows.fixes, rows.log, rows.answered).incident_ids)
    prove every (id, incident) in rows.log { ids.has(id) == is_waiting(id, incident, cause_id, db) }
    prove ids.has(incident_id) == is_waiting(incident_id, reviewed, cause_id, db)
    if ids.has(incident_id) { waiting.push((cause_id, ids)) }
  }

  by_incident(rows, waiting)
}

spec fn is_waiting(id: IncidentId, incident: Incident, cause_id: CauseId, db: State) -> Bool {
  scoring.is_unanswered(id, incident, cause_id, db.saved_fixes(), db.saved_standing_answers())
}

spec fn listed_for(cause_id: CauseId, sent: [Answerable]) -> [Comeback] {
  sent.filter(it => it.cause_ids.has(cause_id)).map(it => it.row.comeback)
}

// Whether each cause's set has just its unanswered comebacks.
spec fn are_true_sets(waiting: [(CauseId, Set<IncidentId>)], db: State) -> Bool {
  every (cause_id, ids) in waiting {
    every (id, incident) in db.saved_incidents() {
      ids.has(id) == is_waiting(id, incident, cause_id, db)
    }
  }
}

fn by_incident(rows: Listing, waiting: [(CauseId, Set<IncidentId>)]) -> List<Answerable> {
  proved require are_true_sets(waiting, rows.db)
  claim every key: CauseId {
    if waiting.any(it => it.0 == key) {
      listing.are_the_unanswered(listed_for(key, result), key, rows.db)
    } else {
      listed_for(key, result).size == 0
    }
  }

  var found = List<Answerable>()
  for at, (id, incident) in rows.log {
    invariant every key: CauseId {
      if waiting.any(it => it.0 == key) {
        listed_for(key, found).map(it => (it.incident_id, it.minutes))
          == rows.log[..at]
            .filter(it => is_waiting(it.0, it.1, key, rows.db))
            .map(it => (it.0, it.1.report.minutes))
      } else {
        listed_for(key, found).size == 0
      }
    }

    cause_ids =
      waiting.filter_map(((cause_id, ids)) => if ids.has(id) { some(cause_id) } else { none })
    prove every key: CauseId {
      cause_ids.has(key)
        == (waiting.any(it => it.0 == key) and is_waiting(id, incident, key, rows.db))
    }

    if not cause_ids.is_empty() {
      found.push(Answerable { row: comeback_row(id, incident), cause_ids })
    }
  }

  found
}
