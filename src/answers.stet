// Answering a cause's comebacks, and taking an answer back. In each answer, `seen` is the list that
// its author was shown.
import calls { Seen }
import server/backend { Staff, Tx, User }
import ../share/choices { FixChoice }
import ./fixes
import ./listing { Listing }
import ./model { Answer, AnswerId, CauseId, Comeback, Decision, FixId, IncidentId, Reason, Work }
import ./state { State }

export mutation follow_up(
  user: User,
  edit db: State,
  edit tx: Tx,
  cause_id: CauseId,
  seen: Seen<List<Comeback>>,
  fix_id: FixId,
) {
  claim if succeeds {
    adds_answer(old db, db, cause_id, seen.value, :follow_up(fix_id))
  }

  check_seen(db, user, cause_id, seen)
  fix = db.fix(user, fix_id)
  if fix.promise.cause_id != cause_id {
    fail calls.invalid("FIX-{fix_id} is for another cause.", field: "fix_id")
  }

  if fix.status is not :open {
    fail calls.invalid("FIX-{fix_id} is no longer open.", field: "fix_id")
  }

  db.add_answer(tx, cause_id, seen.value, :follow_up(fix_id))
}

// Promises a new fix as the follow-up. `incident_id` is the comeback that's being reviewed, if
// there is one.
export mutation promise(
  user: User,
  edit db: State,
  edit tx: Tx,
  incident_id: IncidentId?,
  cause_id: CauseId,
  seen: Seen<List<Comeback>>,
  work: Work,
) -> FixId {
  claim if succeeds {
    adds_answer(old db, db, cause_id, seen.value, :follow_up(result))
  }

  claim if succeeds {
    fixes.adds_fix(old db, db, result, incident_id, cause_id, work)
  }

  claim if succeeds and incident_id is some(id) { seen.value.any(it => it.incident_id == id) }

  check_seen(db, user, cause_id, seen, reviewed_id: incident_id)

  // The usual refusal says to pick another cause, which the answer's form can't do.
  if db.cause(user, cause_id).is_retired {
    fail FixChoice.cause.refusal("This cause has been retired, so no fix can be promised for it.")
  }

  fix_id = fixes.make_promise(user, edit db, edit tx, incident_id, cause_id, work)
  db.add_answer(tx, cause_id, seen.value, :follow_up(fix_id))
  fix_id
}

export mutation accept(
  lead: Staff,
  edit db: State,
  edit tx: Tx,
  cause_id: CauseId,
  seen: Seen<List<Comeback>>,
  reason: Reason,
) {
  claim if succeeds {
    adds_answer(old db, db, cause_id, seen.value, :acceptance(reason))
  }

  check_seen(db, User.of_staff(lead), cause_id, seen)
  db.add_answer(tx, cause_id, seen.value, :acceptance(reason))
}

// An answer never changes, so its id says all that the lead saw.
export mutation take_back(lead: Staff, edit db: State, edit tx: Tx, id: AnswerId, reason: Reason) {
  user = User.of_staff(lead)
  _ = db.answer(user, id)
  if db.take_back_of(user, id) is not none {
    fail calls.invalid("This answer has already been taken back.")
  }

  db.take_back(tx, id, reason)
}

// Whether just one answer was added, which names what its author saw, and that was all that was
// unanswered.
spec fn adds_answer(
  before: State,
  after: State,
  cause_id: CauseId,
  seen: [Comeback],
  decision: Decision,
) -> Bool {
  new_id = before.saved_answers().size + 1
  seen.size > 0
    and listing.are_the_unanswered(seen, cause_id, before)
    and after.saved_answer(new_id) is some(added)
    and added.cause_id == cause_id
    and added.comebacks == seen
    and added.decision == decision
    and every id: AnswerId {
      id == new_id or identical(after.saved_answer(id), before.saved_answer(id))
    }
}

fn check_seen(
  db: State,
  user: User,
  cause_id: CauseId,
  seen: Seen<List<Comeback>>,
  reviewed_id: IncidentId? = none,
) {
  claim if succeeds {
    seen.value.size > 0 and listing.are_the_unanswered(seen.value, cause_id, db)
  }

  _ = db.cause(user, cause_id)
  unanswered =
    Listing(db, user).unanswered(cause_id).map(((id, incident)) => Comeback(id, incident))
  if reviewed_id is some(id) and not unanswered.any(it => it.incident_id == id) {
    fail calls.invalid("INC-{id} no longer needs an answer for this cause, so nothing was saved.")
      .with_code("changed_elsewhere")
  }

  if unanswered.is_empty() {
    fail calls.invalid("This cause has no comebacks left to answer, so nothing was saved.")
      .with_code("changed_elsewhere")
  }

  seen.check_unchanged(
    unanswered,
    message: "The comebacks have changed, so nothing was saved. Check the new list, and save again.",
  )
}
