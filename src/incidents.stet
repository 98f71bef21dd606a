// Recording an incident, and putting it right afterwards.
import calls { Edit, Seen }
import server/backend { Tx, User }
import ./model { CauseId, Correction, Incident, IncidentId, Reason, Report }
import ./state { State }

export mutation record(user: User, edit db: State, edit tx: Tx, report: Report) -> IncidentId {
  check_start(report.began, tx.now)
  check_causes(db, user, report.cause_ids, kept: [])
  db.add_incident(edit tx, Incident { report, recorder_id: user.id })
}

export mutation correct(
  user: User,
  edit db: State,
  edit tx: Tx,
  id: IncidentId,
  change: Edit<Report>,
) -> Report {
  saved = db.incident_to_correct(user, id)
  if saved.is_withdrawn {
    fail calls.invalid("This incident has been withdrawn. Restore it first.")
  }

  report = change.over(saved.report)
  if report == saved.report { return report }

  check_start(report.began, tx.now)
  if report.began > saved.report.began { check_precedes_review(db, user, id, report.began) }
  check_causes(db, user, report.cause_ids, kept: saved.report.cause_ids)
  correction = Correction { was: saved.report, now: report }
  db.save_incident(edit tx, id, Incident { ..saved, report }, :corrected(correction))
  report
}

export mutation withdraw(
  user: User,
  edit db: State,
  edit tx: Tx,
  id: IncidentId,
  seen: Seen<Report>,
  reason: Reason,
) {
  saved = db.incident_to_correct(user, id)
  if saved.is_withdrawn {
    fail calls.invalid("This incident has already been withdrawn.")
  }

  seen.check_unchanged(saved.report)
  db.save_incident(edit tx, id, Incident { ..saved, is_withdrawn: true }, :withdrawn(reason))
}

export mutation restore(
  user: User,
  edit db: State,
  edit tx: Tx,
  id: IncidentId,
  seen: Seen<Report>,
) {
  saved = db.incident_to_correct(user, id)
  if not saved.is_withdrawn { fail calls.invalid("This incident already counts.") }
  seen.check_unchanged(saved.report)
  db.save_incident(edit tx, id, Incident { ..saved, is_withdrawn: false }, :restored)
}

fn check_start(began: Moment, now: Moment) {
  if began > now {
    fail calls.invalid("An outage can't begin in the future.", field: "began")
  }

  if began < model.start_of_2000 {
    fail calls.invalid("Check the year. It's before 2000.", field: "began")
  }
}

// Otherwise the outage that led to a promise would count as its own repeat.
fn check_precedes_review(db: State, user: User, id: IncidentId, began: Moment) {
  for (fix_id, fix) in db.all_fixes(user) {
    if fix.promise.incident_id == id and fix.promise.at < began {
      fail calls.invalid(
        "FIX-{fix_id} was promised in this incident's review, so the outage began before that.",
        field: "began",
      )
    }
  }
}

// The causes in `kept` are those that the incident already has, which may have been retired since.
fn check_causes(db: State, user: User, picked: [CauseId], kept: [CauseId]) {
  if Set.of(picked).size < picked.size {
    fail calls.invalid("Pick each cause only once.", field: "cause_ids")
  }

  for id in picked {
    if not kept.has(id) and db.cause_refusal(user, id) is some(reason) {
      fail calls.invalid(reason, field: "cause_ids")
    }
  }
}
