// Signing in, and a user's own account.
import calls { Edit }
import server/backend { Password, Session, User }
import ../share/naming { order_in_choices }
import ./model { UserName }
import ./people
import ./roles { Role }
import ./state { database, State }

pub fn name_of(db: State, user_id: Str) -> Text { db.names.get(user_id) else "" }

pub data Me { id: Text, name: Text, is_lead: Bool, is_admin: Bool }

export query me(user: User, db: State) -> Me {
  Me {
    id: user.id,
    name: name_of(db, user.id),
    is_lead: state.is_lead(user),
    is_admin: user.role >= Role.admin.rank(),
  }
}

pub data Teammate { key id: Text, name: Text }

// The people who can sign in, and so can own a fix.
export query teammates(_user: User) -> List<Teammate> {
  database.members()
    .list().items
    .filter(member => people.is_active(member))
    .map(member => Teammate { id: member.id, name: name_of(database.state(), member.id) })
    .sorted_by(teammate => order_in_choices(teammate.name))
}

// Nobody can be invited until there's an admin, so a new server's sign-in form says how to add one.
export query has_accounts(_visitor: User?) -> Bool by anyone {
  not database.members().list(limit: 1).items.is_empty()
}

export mutation rename(user: User, edit db: State, change: Edit<UserName>) -> UserName {
  name = change.over(db.names.get(user.id) else fail calls.not_found())
  db.save_name(user.id, name)
  name
}

export mutation sign_in(edit session: Session, email: Text, password: Password) by anyone {
  safe to repeat

  backend.sign_in(edit session, email, password, database)
}

export mutation change_password(
  edit session: Session,
  user: User,
  old_password: Password,
  new_password: Password,
) {
  backend.change_password(edit session, user, old_password, new_password, database, (_, _) => {})
}
