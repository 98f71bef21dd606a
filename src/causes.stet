// The list of causes, which review leads maintain.
import calls { Edit }
import unicode
import server/backend { Staff, User }
import ../share/naming { name_key, new_name_refusal }
import ./listing { CauseTag }
import ./model { Cause, CauseId, CauseWording }
import ./state { State }

export query list(user: User, db: State) -> List<CauseTag> {
  db.all_causes(user)
    .map(((id, cause)) => CauseTag(id, cause))
    .sorted_by(cause => unicode.name_key(cause.name))
}

export mutation add(lead: Staff, edit db: State, wording: CauseWording) -> CauseId {
  check_name(db, User.of_staff(lead), wording.name, own_name: none)
  db.add_cause(Cause { wording })
}

export mutation reword(
  lead: Staff,
  edit db: State,
  id: CauseId,
  change: Edit<CauseWording>,
) -> CauseWording {
  user = User.of_staff(lead)
  saved = db.cause(user, id)
  wording = change.over(saved.wording)
  if wording.name != saved.wording.name {
    check_name(db, user, wording.name, own_name: saved.wording.name)
  }

  db.save_cause(id, Cause { ..saved, wording })
  wording
}

export mutation set_retired(lead: Staff, edit db: State, id: CauseId, is_retired: Bool) {
  user = User.of_staff(lead)
  saved = db.cause(user, id)
  if is_retired and db.count_open_fixes(user, id) > 0 {
    fail calls.invalid("This cause has open fixes. They have to be finished or dropped first.")
  }

  db.save_cause(id, Cause { ..saved, is_retired })
}

fn check_name(db: State, user: User, name: Str, own_name: Str?) {
  if new_name_refusal(name) is some(reason) { fail calls.invalid(reason, field: "name") }

  is_own = own_name is some(own) and name_key(own) == name_key(name)
  if db.count_causes_named(user, name) > (if is_own { 1 } else { 0 }) {
    fail calls.invalid("There's already a cause with that name.", field: "name")
  }
}
