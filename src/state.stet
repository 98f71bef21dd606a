// What the server saves. Rows are held in memory, and each change is synced to a log on disk before
// the reply is sent. rules.stet says how they may change, and access.stet who may see and do what.
part access
part rules

import unicode
import server/backend { User }
import server/members
import server/saved_state
import server/store
import ./model { Cause, CauseId }
import ./roles { Role }

// A form shows the message that follows each `where`.
pub type UserName = Text
  where not it.is_blank() and it.char_count() <= 100, "Enter a name of up to 100 characters."

pub data CauseIndexes { name: store.Index<Text> }

pub CauseIndexes is store.Indexes<CauseId, Cause> {
  fn add_keys(edit self, _id: CauseId, cause: Cause) {
    @name.add_unique(unicode.name_key(cause.wording.name))
  }
}

// The log's tables are private to this module, so an export has to ask access.stet for their rows.
pub type State {
  // By user id. Show these to others, and not email addresses.
  pub names: store.Table<Text, UserName> = store.Table(),
  causes: store.Table<CauseId, Cause, store.InMemory, CauseIndexes> = store.Table(),
}

pub State is store.Tables

pub const database = saved_state.Database<State>.new()

// Users sign in with an email address that they've shown is theirs. Their session is in a cookie.
pub const store_options: saved_state.Options = saved_state.Options {
  members: members.Options {
    token_transport: :cookie,
    names: :confirmed_emails,
    // So that an admin who leaves can be removed by another. Any admin can then demote or disable
    // the rest, so say that in your README.
    top_role: Role.admin.rank(),
  },
}

// ## Saving rows
// Nothing is ever deleted, so counting a table's rows gives its next id.

pub fn State.add_cause(edit self, take cause: Cause) -> CauseId {
  id = @causes.size() + 1
  @causes.insert(id, cause)
  id
}
