// What the forms that give an answer are drawn from. answer_listing.stet has past answers.
import server/backend { User }
import ./account
import ./listing { CauseTag, Listing, is_unanswered_in }
import ./model { CauseId, Comeback, FixId, Incident, IncidentId }
import ./state { State }

pub data ComebackRow { comeback: Comeback, title: Text, began: Moment }

fn comeback_row(incident_id: IncidentId, incident: Incident) -> ComebackRow {
  ComebackRow {
    comeback: Comeback(incident_id, incident),
    title: incident.report.title,
    began: incident.report.began,
  }
}

// ## The form for an answer

pub data OpenFix { key id: FixId, title: Text, owner_name: Text }

pub data Question {
  cause: CauseTag,
  unanswered: List<ComebackRow>,
  open_fixes: List<OpenFix>,
  may_accept: Bool,
}

export query question(user: User, db: State, cause_id: CauseId) -> Question {
  claim if succeeds {
    result.cause.id == cause_id
      and listing.are_the_unanswered(result.unanswered.map(it => it.comeback), cause_id, db)
  }

  (cause, rows) = (listing.cause_tag(db, user, cause_id), Listing(db, user))
  Question {
    cause,
    unanswered: rows.unanswered(cause_id).map(((id, incident)) => comeback_row(id, incident)),
    open_fixes: rows.fixes
      .filter(((_, fix)) => fix.promise.cause_id == cause_id and fix.status is :open)
      .map(((id, fix)) => OpenFix {
        id,
        title: fix.work.title,
        owner_name: account.name_of(db, fix.work.owner_id),
      }),
    may_accept: state.is_lead(user),
  }
}

// ## The form for a promise in a review

// An incident is sent once with its causes, since a list for each cause could repeat it many times.
pub data Answerable { row: ComebackRow, cause_ids: List<CauseId> }

// What a promise in this incident's review could answer. For each cause that the incident is an
// unanswered comeback of, that's all of the cause's unanswered comebacks.
export query answerable(user: User, db: State, incident_id: IncidentId) -> List<Answerable> {
  claim if succeeds {
    db.saved_incident(incident_id) is some(saved) and every cause_id: CauseId {
      if is_unanswered_in(db, cause_id, incident_id, saved) {
        listing.are_the_unanswered(listed_for(cause_id, result), cause_id, db)
      } else {
        listed_for(cause_id, result).size == 0
      }
    }
  }

  (reviewed, rows) = (db.incident(user, incident_id), Listing(db, user))
  var unanswered = List<(CauseId, Set<IncidentId>)>()
  for at, cause_id in reviewed.report.cause_ids {
    invariant are_true_sets(unanswered, db)
    invariant every key: CauseId {
      unanswered.any(it => it.0 == key)
        == (reviewed.report.cause_ids[..at].has(key)
          and is_unanswered_in(db, key, incident_id, reviewed))
    }

    ids = rows.unanswered_ids(cause_id)
    prove ids.has(incident_id) == is_unanswered_in(db, cause_id, incident_id, reviewed)
    if ids.has(incident_id) { unanswered.push((cause_id, ids)) }
  }

  by_incident(rows, unanswered)
}

spec fn listed_for(cause_id: CauseId, sent: [Answerable]) -> [Comeback] {
  sent.filter(it => it.cause_ids.has(cause_id)).map(it => it.row.comeback)
}

// Whether each cause's set has just its unanswered comebacks.
spec fn are_true_sets(unanswered: [(CauseId, Set<IncidentId>)], db: State) -> Bool {
  every (cause_id, ids) in unanswered { listing.are_unanswered_ids(ids, cause_id, db) }
}

fn by_incident(rows: Listing, unanswered: [(CauseId, Set<IncidentId>)]) -> List<Answerable> {
  proved require are_true_sets(unanswered, rows.db)
  claim every key: CauseId {
    if unanswered.any(it => it.0 == key) {
      listing.are_the_unanswered(listed_for(key, result), key, rows.db)
    } else {
      listed_for(key, result).size == 0
    }
  }

  var found = List<Answerable>()
  for at, (id, incident) in rows.log {
    invariant every key: CauseId {
      if unanswered.any(it => it.0 == key) {
        listed_for(key, found).map(it => (it.incident_id, it.minutes))
          == rows.log[..at]
            .filter(it => is_unanswered_in(rows.db, key, it.0, it.1))
            .map(it => (it.0, it.1.report.minutes))
      } else {
        listed_for(key, found).size == 0
      }
    }

    prove every (cause_id, ids) in unanswered {
      ids.has(id) == is_unanswered_in(rows.db, cause_id, id, incident)
    }

    cause_ids =
      unanswered.filter_map(((cause_id, ids)) => if ids.has(id) { some(cause_id) } else { none })
    prove every key: CauseId {
      cause_ids.has(key)
        == (unanswered.any(it => it.0 == key) and is_unanswered_in(rows.db, key, id, incident))
    }

    if not cause_ids.is_empty() {
      found.push(Answerable { row: comeback_row(id, incident), cause_ids })
    }
  }

  found
}
