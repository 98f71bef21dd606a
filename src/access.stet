// Who may see and do what. The whole team reads the whole log, and nobody else reads any of it. So
// each function that gives rows takes a `User`, which only someone who is signed in can have.
part of state

pub fn is_lead(user: User) -> Bool { user.role >= Role.lead.rank() }

// ## Causes

pub fn State.all_causes(self, _reader: User) -> List<(CauseId, Cause)> { @causes.all().to_list() }

pub fn State.cause_named(self, _reader: User, name: Str) -> CauseId? {
  @causes.find(it => it.name, unicode.name_key(name))?.0
}

pub fn State.cause(self, _reader: User, id: CauseId) -> Cause {
  @causes.get(id) else fail calls.not_found("There's no such cause.")
}

// `field` is where the form shows the refusal.
pub fn State.check_may_pick(self, _reader: User, id: CauseId, field: Literal) {
  cause = @causes.get(id) else fail calls.invalid("That cause isn't on the list.", field: field)
  if cause.is_retired {
    fail calls.invalid("“{cause.wording.name}” has been retired. Pick another cause.", field: field)
  }
}

// ## Incidents

pub fn State.all_incidents(self, _reader: User) -> List<(IncidentId, Incident)> {
  @incidents.all().to_list()
}

pub fn State.incident(self, _reader: User, id: IncidentId) -> Incident {
  @incidents.get(id) else fail calls.not_found("There's no such incident.")
}

pub fn State.history_of_incident(
  self,
  _reader: User,
  id: IncidentId,
) -> List<Entry<IncidentEvent>> {
  @incident_history.all().under(id).values()
}

pub fn may_correct(user: User, incident: Incident) -> Bool {
  incident.recorder_id == user.id or is_lead(user)
}

pub fn State.incident_to_correct(self, user: User, id: IncidentId) -> Incident {
  incident = @incident(user, id)
  if not may_correct(user, incident) {
    fail calls.forbidden("Only whoever recorded an incident, or a review lead, can change it.")
  }

  incident
}

// ## Fixes

pub fn State.all_fixes(self, _reader: User) -> List<(FixId, Fix)> { @fixes.all().to_list() }

pub fn State.fix(self, _reader: User, id: FixId) -> Fix {
  @fixes.get(id) else fail calls.not_found("There's no such fix.")
}

pub fn State.history_of_fix(self, _reader: User, id: FixId) -> List<Entry<FixEvent>> {
  @fix_history.all().under(id).values()
}

pub fn State.fix_to_finish(self, user: User, id: FixId) -> Fix {
  fix = @fix(user, id)
  if fix.status != :open { fail calls.forbidden("This fix is already done.") }
  if fix.work.owner_id != user.id { fail calls.forbidden("Only a fix's owner can mark it done.") }
  fix
}
