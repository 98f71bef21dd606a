// Who may see and do what. The whole team reads the whole log, and nobody else reads any of it. So
// each function that gives rows takes a `User`, which only someone who is signed in can have.
part of state

pub fn is_lead(user: User) -> Bool { user.role >= Role.lead.rank() }

// ## Causes

pub fn State.all_causes(self, _reader: User) -> List<(CauseId, Cause)> { @causes.all().to_list() }

pub fn State.cause_named(self, _reader: User, name: Str) -> CauseId? {
  @causes.find(it => it.name, unicode.name_key(name))?.0
}
