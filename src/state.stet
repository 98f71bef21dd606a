// What the server saves. Rows are held in memory, and each change is synced to a log on disk before
// the reply is sent. rules.stet says how they may change, and access.stet who may see and do what.
part access
part rules

import calls
import server/backend { Staff, User }
import server/members
import server/saved_state
import server/store
import ../share/naming { has_direction_control, name_key, new_name_refusal }
import ./model {
  Answer, AnswerId, Cause, CauseId, Entry, Fix, FixEvent, FixId, Incident, IncidentEvent,
  IncidentId, Reason, UserName,
}
import ./roles { Role }

// The indexes of names aren't unique, since a log that already has two people or two causes with
// one name couldn't be opened then. Rules keep any more from being added.
pub data NameIndexes { name: store.Index<Text> }

pub NameIndexes is store.Indexes<Text, UserName> {
  fn add_keys(edit self, _id: Text, name: UserName) { @name.add(name_key(name)) }
}

pub data CauseIndexes { name: store.Index<Text> }

pub CauseIndexes is store.Indexes<CauseId, Cause> {
  fn add_keys(edit self, _id: CauseId, cause: Cause) { @name.add(name_key(cause.wording.name)) }
}

pub data FixIndexes { open_cause: store.Index<CauseId> }

pub FixIndexes is store.Indexes<FixId, Fix> {
  fn add_keys(edit self, _id: FixId, fix: Fix) {
    if fix.status is :open { @open_cause.add(fix.promise.cause_id) }
  }
}

// Who last sent an invitation, and the rank that they had then.
data Sender { id: Text, rank: Int }

// The log's tables are private to this module, so an export has to ask access.stet for their rows.
pub type State {
  // By user id. Show these to others, and not email addresses.
  pub names: store.Table<Text, UserName, store.InMemory, NameIndexes> = store.Table(),

  // By the id of whoever is invited, until they accept. An earlier release's invitations have none.
  senders: store.Table<Text, Sender> = store.Table(),

  causes: store.Table<CauseId, Cause, store.InMemory, CauseIndexes> = store.Table(),
  incidents: store.Table<IncidentId, Incident> = store.Table(),
  fixes: store.Table<FixId, Fix, store.InMemory, FixIndexes> = store.Table(),

  // The second part of a history's key puts its entries in order.
  incident_history: store.Table<(IncidentId, Text), Entry<IncidentEvent>> = store.Table(),
  fix_history: store.Table<(FixId, Text), Entry<FixEvent>> = store.Table(),

  answers: store.Table<AnswerId, Answer> = store.Table(),
  take_backs: store.Table<AnswerId, Entry<Reason>> = store.Table(),
}

pub State is store.Tables

pub const database = saved_state.Database<State>.new()

// Users sign in with an email address that they've shown is theirs. Their session is in a cookie.
pub const store_options: saved_state.Options = saved_state.Options {
  members: members.Options {
    token_transport: :cookie,
    names: :confirmed_emails,
    // So that an admin who leaves can be removed by another. Any admin can then demote or disable
    // the rest.
    top_role: Role.admin.rank(),
  },
}

// ## What's saved, for the claims of other modules
// No code can call these, so they give it no way around access.stet.

pub spec fn State.saved_causes(self) -> List<(CauseId, Cause)> { @causes.entries() }
pub spec fn State.saved_incidents(self) -> List<(IncidentId, Incident)> { @incidents.entries() }
pub spec fn State.saved_fixes(self) -> List<(FixId, Fix)> { @fixes.entries() }
pub spec fn State.saved_incident(self, id: IncidentId) -> Incident? { @incidents.row(id) }
pub spec fn State.saved_fix(self, id: FixId) -> Fix? { @fixes.row(id) }

pub spec fn State.saved_answers(self) -> List<(AnswerId, Answer)> { @answers.entries() }
pub spec fn State.saved_answer(self, id: AnswerId) -> Answer? { @answers.row(id) }
pub spec fn State.saved_take_back(self, id: AnswerId) -> Entry<Reason>? { @take_backs.row(id) }

pub spec fn State.is_standing(self, id: AnswerId, answer: Answer) -> Bool {
  @saved_take_back(id) is none
    and if answer.decision is :follow_up(fix_id) {
      @saved_fix(fix_id)?.status is some(:open | :done(_))
    }
}

pub spec fn State.saved_standing_answers(self) -> [(AnswerId, Answer)] {
  @saved_answers().filter(((id, answer)) => @is_standing(id, answer))
}

// ## Names
// The log knows people and causes by their names, so each is checked as it's saved.

type Named = person | cause

fn State.count_named(self, named: Named, name: Str) -> Int {
  match named {
    :person => @names.count_by(it => it.name, name_key(name))
    :cause => @causes.count_by(it => it.name, name_key(name))
  }
}

// Returns why a person or a cause can't have `name`, or none. `was` is its saved name, if any.
fn State.name_refusal(self, named: Named, name: Str, was: Str?) -> Str? {
  if was == name { return none }
  if new_name_refusal(name) is some(reason) { return reason }

  is_respelled = was is some(own) and name_key(own) == name_key(name)
  others = @count_named(named, name) - (if is_respelled { 1 } else { 0 })
  if others > 0 { clash_refusal(named, is_respelled) } else { none }
}

// A respelling only clashes if the name was already shared, as it may be in an old log.
table clash_refusal(named: Named, is_respelled: Bool) -> Str? {
  :person | true  => none
  :person | false => "Someone else goes by that name."
  :cause  | _     => "There's already a cause with that name."
}

pub fn State.is_name_taken(self, name: Str) -> Bool { @count_named(:person, name) > 0 }

pub fn State.save_name(edit self, member_id: Text, name: UserName) {
  if @name_refusal(:person, name, @names.get(member_id)) is some(reason) {
    fail calls.invalid(reason)
  }

  @names.put(member_id, name)
}

// ## Invitations
// An invitation has a sender until it's accepted or withdrawn.

pub fn State.record_invitation(edit self, invitee_id: Text, name: UserName, sender: Staff) {
  @save_name(invitee_id, name)
  @senders.put(invitee_id, Sender { id: sender.id, rank: sender.role })
}

// From here on, their account doesn't depend on whoever invited them.
pub fn State.mark_invitation_accepted(edit self, invitee_id: Text) { @senders.remove(invitee_id) }

// This frees their name too.
pub fn State.mark_invitation_withdrawn(edit self, invitee_id: Text) {
  @names.remove(invitee_id)
  @senders.remove(invitee_id)
}

// The ids of those whom this person was the last to invite, and who haven't accepted.
pub fn State.invitees_of(self, sender_id: Str) -> List<Text> {
  @senders.all().to_list().filter(((_, sender)) => sender.id == sender_id).map(((id, _)) => id)
}

// ## Saving rows
// Nothing is ever deleted, so counting a table's rows gives its next id.

pub fn State.add_cause(edit self, take cause: Cause) -> CauseId {
  id = @causes.size() + 1
  @save_cause(id, cause)
  id
}

pub fn State.save_cause(edit self, id: CauseId, take cause: Cause) {
  if @name_refusal(:cause, cause.wording.name, @causes.get(id)?.wording.name) is some(reason) {
    fail calls.invalid(reason, field: "name")
  }

  @causes.put(id, cause)
}

pub fn State.add_incident(
  edit self,
  edit tx: saved_state.Tx,
  take incident: Incident,
) -> IncidentId {
  id = @incidents.size() + 1
  @incidents.insert(id, incident)
  @incident_history.insert((id, tx.new_id()), entry(tx, IncidentEvent.recorded))
  id
}

pub fn State.save_incident(
  edit self,
  edit tx: saved_state.Tx,
  id: IncidentId,
  take incident: Incident,
  take event: IncidentEvent,
) {
  @incidents.put(id, incident)
  @incident_history.insert((id, tx.new_id()), entry(tx, event))
}

pub fn State.add_fix(edit self, edit tx: saved_state.Tx, take fix: Fix) -> FixId {
  id = @fixes.size() + 1
  @fixes.insert(id, fix)
  @fix_history.insert((id, tx.new_id()), entry(tx, FixEvent.promised))
  id
}

pub fn State.save_fix(
  edit self,
  edit tx: saved_state.Tx,
  id: FixId,
  take fix: Fix,
  take event: FixEvent,
) {
  @fixes.put(id, fix)
  @fix_history.insert((id, tx.new_id()), entry(tx, event))
}

pub fn State.add_answer(
  edit self,
  tx: saved_state.Tx,
  cause_id: CauseId,
  take comebacks: List<model.Comeback>,
  take decision: model.Decision,
) {
  answer = Answer { at: tx.now, author_id: tx.user_id, cause_id, comebacks, decision }
  @answers.insert(@answers.size() + 1, answer)
}

pub fn State.take_back(edit self, tx: saved_state.Tx, id: AnswerId, take reason: Reason) {
  @take_backs.insert(id, entry(tx, reason))
}

fn entry<Event>(tx: saved_state.Tx, take event: Event) -> Entry<Event> {
  Entry { at: tx.now, author_id: tx.user_id, event }
}
