// The list of causes, which review leads maintain.
import calls
import unicode
import server/backend { Staff, User }
import ./model { Cause, CauseId, CauseWording }
import ./state { State }

pub data ListedCause { key id: CauseId, wording: CauseWording, is_retired: Bool }

export query list(user: User, db: State) -> List<ListedCause> {
  db.all_causes(user)
    .map(((id, cause)) => ListedCause { id, wording: cause.wording, is_retired: cause.is_retired })
    .sorted_by(cause => unicode.name_key(cause.wording.name))
}

export mutation add(lead: Staff, edit db: State, wording: CauseWording) -> CauseId {
  if db.cause_named(User.of_staff(lead), wording.name) is not none {
    fail calls.invalid("There's already a cause with that name.", field: "name")
  }

  db.add_cause(Cause { wording })
}
