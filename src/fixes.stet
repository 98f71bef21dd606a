// Promising a fix, and what can happen to it afterwards. No mutation here takes a date.
import calls { Edit, Seen }
import server/backend { Tx, User }
import ../share/choices { FixChoice }
import ./model { CauseId, Fix, FixId, IncidentId, Note, Promise, Reason, Revision, Work }
import ./people
import ./state { State }

// `incident_id` is the incident that's being reviewed, if there is one.
export mutation promise(
  user: User,
  edit db: State,
  edit tx: Tx,
  incident_id: IncidentId?,
  cause_id: CauseId,
  work: Work,
) -> FixId {
  claim if succeeds { adds_fix(old db, db, result, incident_id, cause_id, work) }
  claim every id: model.AnswerId { identical(db.saved_answer(id), (old db).saved_answer(id)) }

  make_promise(user, edit db, edit tx, incident_id, cause_id, work)
}

// Whether just one fix was added, which is open, and has this review, cause and work.
pub spec fn adds_fix(
  before: State,
  after: State,
  new_id: FixId,
  incident_id: IncidentId?,
  cause_id: CauseId,
  work: Work,
) -> Bool {
  before.saved_fix(new_id) is none
    and after.saved_fix(new_id) is some(added)
    and added.status is :open
    and added.promise.incident_id == incident_id
    and added.promise.cause_id == cause_id
    and added.work == work
    and every id: FixId {
      id == new_id or identical(after.saved_fix(id), before.saved_fix(id))
    }
}

pub fn make_promise(
  user: User,
  edit db: State,
  edit tx: Tx,
  incident_id: IncidentId?,
  cause_id: CauseId,
  work: Work,
) -> FixId {
  if db.cause_refusal(user, cause_id) is some(reason) { fail FixChoice.cause.refusal(reason) }
  if incident_id is some(id) { check_review(db, user, id, cause_id, tx.now) }
  check_owner(tx, work.owner_id)
  db.add_fix(edit tx, Fix { promise: Promise { at: tx.now, cause_id, incident_id }, work })
}

// `seen` keeps an owner from finishing a fix that has been reworded since they read it.
export mutation finish(
  user: User,
  edit db: State,
  edit tx: Tx,
  id: FixId,
  seen: Seen<Work>,
  note: Note,
) {
  saved = db.fix_to(:finish, user, id)
  seen.check_unchanged(saved.work)
  done_at = max(tx.now, saved.promise.at)  // The clock may have been set back since the promise.
  db.save_fix(edit tx, id, Fix { ..saved, status: :done(done_at) }, :finished(note))
}

// Rewords a fix, hands it over, or both.
export mutation revise(
  user: User,
  edit db: State,
  edit tx: Tx,
  id: FixId,
  change: Edit<Work>,
) -> Work {
  saved = db.fix_to(:revise, user, id)
  work = change.over(saved.work)
  if work == saved.work { return work }

  if work.owner_id != saved.work.owner_id { check_owner(tx, work.owner_id) }
  db.save_fix(edit tx, id, Fix { ..saved, work }, :revised(Revision { was: saved.work, now: work }))
  work
}

export mutation drop(
  user: User,
  edit db: State,
  edit tx: Tx,
  id: FixId,
  seen: Seen<Work>,
  reason: Reason,
) {
  saved = db.fix_to(:drop, user, id)
  seen.check_unchanged(saved.work)
  db.save_fix(edit tx, id, Fix { ..saved, status: :dropped }, :dropped(reason))
}

export mutation revive(user: User, edit db: State, edit tx: Tx, id: FixId, seen: Seen<Work>) {
  saved = db.fix_to(:revive, user, id)
  seen.check_unchanged(saved.work)
  if db.cause(user, saved.promise.cause_id).is_retired {
    fail calls.invalid("This fix's cause has been retired. Put that back on the list first.")
  }

  db.save_fix(edit tx, id, Fix { ..saved, status: :open }, :revived)
}

fn check_review(db: State, user: User, incident_id: IncidentId, cause_id: CauseId, now: Moment) {
  incident = db.incident(user, incident_id)
  if incident.is_withdrawn { fail calls.invalid("This incident has been withdrawn.") }
  if not incident.report.cause_ids.has(cause_id) {
    fail FixChoice.cause.refusal("That isn't one of this incident's causes.")
  }

  // This only happens if the clock has been set back since the incident was recorded.
  if incident.report.began > now {
    fail calls.invalid("By the server's clock, this incident hasn't begun yet.")
  }
}

// Only its owner can finish a fix, so that has to be someone who can sign in.
fn check_owner(tx: Tx, owner_id: Str) {
  if tx.members.get(owner_id) is some(member) and people.is_active(member) { return }
  fail FixChoice.owner.refusal("That person can't sign in. Pick another owner.")
}
