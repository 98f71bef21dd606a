// The list of causes, which review leads maintain.
import calls { Edit }
import server/backend { Staff, User }
import ../share/naming { order_in_choices }
import ./listing { CauseTag }
import ./model { Cause, CauseId, CauseWording }
import ./state { State }

export query list(user: User, db: State) -> List<CauseTag> {
  db.all_causes(user)
    .map(((id, cause)) => CauseTag(id, cause))
    .sorted_by(cause => order_in_choices(cause.name))
}

export mutation add(_: Staff, edit db: State, wording: CauseWording) -> CauseId {
  db.add_cause(Cause { wording })
}

export mutation reword(
  lead: Staff,
  edit db: State,
  id: CauseId,
  change: Edit<CauseWording>,
) -> CauseWording {
  saved = db.cause(User.of_staff(lead), id)
  wording = change.over(saved.wording)
  db.save_cause(id, Cause { ..saved, wording })
  wording
}

export mutation set_retired(lead: Staff, edit db: State, id: CauseId, is_retired: Bool) {
  user = User.of_staff(lead)
  saved = db.cause(user, id)
  if is_retired and db.count_open_fixes(user, id) > 0 {
    fail calls.invalid("This cause has open fixes. They have to be finished or dropped first.")
  }

  db.save_cause(id, Cause { ..saved, is_retired })
}
