// Who may see and do what. The whole team reads the whole log, and nobody else reads any of it. So
// each function that gives rows takes a `User`, which only someone who is signed in can have.
part of state

pub fn is_lead(user: User) -> Bool { user.role >= Role.lead.rank() }

// ## Causes

pub fn State.all_causes(self, _reader: User) -> List<(CauseId, Cause)> { @causes.all().to_list() }

pub fn State.cause(self, _reader: User, id: CauseId) -> Cause {
  @causes.get(id) else fail calls.not_found("There's no such cause.")
}

pub fn State.count_open_fixes(self, _reader: User, id: CauseId) -> Int {
  @fixes.count_by(it => it.open_cause, id)
}

// Returns why this cause can't be picked, or none if it can.
pub fn State.cause_refusal(self, _reader: User, id: CauseId) -> Text? {
  cause = @causes.get(id) else return "That cause isn't on the list."
  if cause.is_retired {
    return "“{cause.wording.name}” has been retired. Pick another cause."
  }

  none
}

// ## Incidents

pub fn State.all_incidents(self, _reader: User) -> List<(IncidentId, Incident)> {
  @incidents.all().to_list()
}

pub fn State.incident(self, _reader: User, id: IncidentId) -> Incident {
  @incidents.get(id) else fail calls.not_found("There's no such incident.")
}

// This doesn't copy the write-up, as `incident` does.
pub fn State.minutes_of(self, _reader: User, id: IncidentId) -> Int {
  @incidents.read(id, incident => incident.report.minutes)
    else fail calls.not_found("There's no such incident.")
}

pub fn State.history_of_incident(
  self,
  _reader: User,
  id: IncidentId,
) -> List<Entry<IncidentEvent>> {
  @incident_history.all().under(id).values()
}

pub fn may_correct(user: User, incident: Incident) -> Bool {
  incident.recorder_id == user.id or is_lead(user)
}

pub fn State.incident_to_correct(self, user: User, id: IncidentId) -> Incident {
  incident = @incident(user, id)
  if not may_correct(user, incident) {
    fail calls.forbidden("Only whoever recorded an incident, or a review lead, can change it.")
  }

  incident
}

// ## Fixes

pub fn State.all_fixes(self, _reader: User) -> List<(FixId, Fix)> { @fixes.all().to_list() }

pub fn State.fix(self, _reader: User, id: FixId) -> Fix {
  @fixes.get(id) else fail calls.not_found("There's no such fix.")
}

pub fn State.history_of_fix(self, _reader: User, id: FixId) -> List<Entry<FixEvent>> {
  @fix_history.all().under(id).values()
}

pub type FixAction = finish | revise | drop | revive

// Returns why `user` may not do `action` to this fix, or none if they may. The queries ask this
// too, so the page offers only what the server would allow.
pub fn fix_refusal(user: User, fix: Fix, action: FixAction) -> Str? {
  // The rules would all hold if nobody could do anything, so this says exactly who can.
  claim (result is none) == match action {
    :finish => fix.status is :open and fix.work.owner_id == user.id
    :revise =>
      fix.status is :open and (fix.work.owner_id == user.id or user.role >= Role.lead.rank())
    :drop => fix.status is :open and user.role >= Role.lead.rank()
    :revive => fix.status is :dropped and user.role >= Role.lead.rank()
  }

  fix_table(action, fix.status, by_owner: fix.work.owner_id == user.id, by_lead: is_lead(user))
}

// The first row that matches wins.
table fix_table(action: FixAction, status: model.Status, by_owner: Bool, by_lead: Bool) -> Str? {
  _       | :done(_) | _     | _     => "This fix is already done, so it can't be changed."
  :revive | _        | _     | false => "Only a review lead can bring a fix back."
  :revive | :open    | _     | true  => "This fix is already open."
  :revive | :dropped | _     | true  => none
  _       | :dropped | _     | _     => "This fix has been dropped."
  :finish | :open    | false | _     => "Only a fix's owner can mark it done."
  :revise | :open    | false | false => "Only a fix's owner or a review lead can change it."
  :drop   | :open    | _     | false => "Only a review lead can drop a fix."
  _       | :open    | _     | _     => none
}

pub fn State.fix_to(self, action: FixAction, user: User, id: FixId) -> Fix {
  fix = @fix(user, id)
  if fix_refusal(user, fix, action) is some(reason) { fail calls.forbidden(reason) }
  fix
}

// ## Answers

pub fn State.all_answers(self, _reader: User) -> List<(AnswerId, Answer)> {
  @answers.all().to_list()
}

pub fn State.answer(self, _reader: User, id: AnswerId) -> Answer {
  @answers.get(id) else fail calls.not_found("There's no such answer.")
}

pub fn State.take_back_of(self, _reader: User, id: AnswerId) -> Entry<Reason>? {
  @take_backs.get(id)
}

pub fn State.standing_answers(self, reader: User) -> List<(AnswerId, Answer)> {
  claim identical(result, @saved_standing_answers())

  @all_answers(reader).filter(((id, answer)) => @stands(reader, id, answer))
}

pub fn State.stands(self, _reader: User, id: AnswerId, answer: Answer) -> Bool {
  if @take_backs.has(id) { return false }
  :follow_up(fix_id) = answer.decision else return true
  @fixes.get(fix_id) is some(fix) and fix.status is not :dropped
}
