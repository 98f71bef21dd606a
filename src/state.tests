// These tests break each rule in rules.stet on purpose. The mutations never do, so nothing else
// would notice if a rule were weakened or removed.
import time
import ./model {
  CauseWording, Comeback, Correction, Decision, Promise, Report, Revision, Status, Work,
}

const now = Moment.from_seconds(1_800_000_000)
const disk = 1
const retired = 2
const unused = 3
const twin = 4      // of the retired cause, from before that was refused
const reversed = 5  // also from before that was refused
const withdrawn_incident = 3
const reviewed_incident = 4
const future_incident = 5  // from before the server's clock was set back
const open_fix = 1
const done_fix = 2
const dropped_fix = 3
const leads_dropped_fix = 4
const fix_from_review = 5
const future_fix = 6  // from then too
const new_fix = 9
const standing_answer = 1
const taken_back_answer = 2
const new_answer = 3

fn cause_called(name: Str, is_retired: Bool = false) -> Cause {
  Cause { wording: CauseWording { name }, is_retired }
}

fn outage_by(recorder_id: Str, began: Moment = now - 1h, cause_id: CauseId = disk) -> Incident {
  Incident {
    report: Report { title: "Down", began, minutes: 5, cause_ids: [cause_id] },
    recorder_id,
  }
}

fn fix_for(
  owner_id: Str,
  status: Status = :open,
  at: Moment = now - 24h,
  cause_id: CauseId = disk,
) -> Fix {
  Fix { promise: Promise { at, cause_id }, work: Work { title: "Add an alert", owner_id }, status }
}

fn promised_in(incident_id: IncidentId, at: Moment) -> Fix {
  Fix { ..fix_for("ann"), promise: Promise { at, cause_id: disk, incident_id } }
}

fn entry_by<Event>(author_id: Str, take event: Event, at: Moment = now) -> Entry<Event> {
  Entry { at, author_id, event }
}

fn answer_by(author_id: Str, take decision: Decision = :follow_up(open_fix)) -> Answer {
  comebacks: List<Comeback> = [Comeback { incident_id: 1, minutes: 5 }]
  Answer { at: now, author_id, cause_id: disk, comebacks, decision }
}

fn sample_state() -> State {
  var sample = State {}
  for id in ["sam", "other-sam"] { sample.names.insert(id, "Sam") }  // from before that was refused
  sample.names.insert("cy", "\u{202e}oB")                            // and so is this
  sample.causes.insert(disk, cause_called("Full disk"))
  sample.causes.insert(retired, cause_called("Tape drive", is_retired: true))
  sample.causes.insert(unused, cause_called("Power cut"))
  sample.causes.insert(twin, cause_called("Tape  drive"))
  sample.causes.insert(reversed, cause_called("\u{202e}SND"))
  sample.incidents.insert(1, outage_by("ann"))
  sample.incidents.insert(withdrawn_incident, Incident { ..outage_by("ann"), is_withdrawn: true })
  sample.incidents.insert(reviewed_incident, outage_by("ann"))
  sample.incidents.insert(future_incident, outage_by("ann", began: now + 1ms))
  sample.incident_history.insert((1, "a"), entry_by("ann", IncidentEvent.recorded))
  sample.fixes.insert(open_fix, fix_for("ann"))
  sample.fixes.insert(done_fix, fix_for("ann", status: :done(now - 1h)))
  sample.fixes.insert(dropped_fix, fix_for("ann", status: :dropped))
  sample.fixes.insert(leads_dropped_fix, fix_for("lee", status: :dropped))
  sample.fixes.insert(fix_from_review, promised_in(reviewed_incident, now - 30m))
  sample.fixes.insert(future_fix, fix_for("ann", at: now + 1ms))
  sample.fix_history.insert((open_fix, "a"), entry_by("ann", FixEvent.promised))
  for id in [standing_answer, taken_back_answer] { sample.answers.insert(id, answer_by("ann")) }
  sample.take_backs.insert(taken_back_answer, take_back_by("lee", reason: "Too slow"))
  sample
}

// Returns the rule that this edit of the sample breaks, if any. Lee is a review lead, and everyone
// else is an engineer.
fn broken_by(user_id: Str, make_edit: fn(edit State)) -> Text? {
  before = sample_state()
  role = if user_id == "lee" { Role.lead } else { Role.engineer }
  var after = copy before, tx = saved_state.fake_tx(user_id, now, role.rank())
  make_edit(edit after)
  saved_state.run_rules(before, after, edit tx)
  tx.broken_rule.map(rule => "{rule.text()}")
}

// ## People's names

test "only a review lead sets someone else's name" {
  expect broken_by(each("ann", "lee"), db => db.names.put("ann", "Ann")) is none
  expect broken_by("bo", db => db.names.put("ann", "Ann"))
    == "only a review lead sets someone else's name"
}

test "nobody gets a name that someone else has" {
  expect broken_by(each("ann", "lee"), db => db.names.put("ann", each("Sam", " SAM ")))
    == "nobody gets a name that someone else has"
}

test "two people who already share a name can keep it or change it" {
  name: UserName = each("SAM", "Sam B")
  var db = sample_state()
  expect db.save_name("sam", name) succeeds
  expect broken_by("sam", it => it.names.put("sam", name)) is none
}

// ## Causes' names

test "no cause gets a name that another has, but one that already has it can keep it" {
  for id in [unused, twin, 9] {
    expect broken_by("lee", db => db.causes.put(id, cause_called("tape drive")))
      == "no cause gets a name that another has"
  }

  kept = cause_called("Tape  drive", is_retired: true)
  expect broken_by("lee", db => db.causes.put(twin, kept)) is none
}

test "two causes that already share a name can keep it or change it, but not respell it" {
  var db = sample_state()
  expect db.save_cause(twin, cause_called("TAPE DRIVE")) fails e
    and e.message == "There's already a cause with that name."
  expect db.save_cause(twin, cause_called(each("Tape  drive", "Tape robot"))) succeeds
}

// ## Both kinds of name

test "no new name has a direction control, but an old one can stay" {
  rule = "no new name of a person or a cause has a direction control"
  expect broken_by("lee", db => db.names.put(each("ann", "cy"), "\u{202e}eeL")) == rule
  expect broken_by("lee", db => db.causes.put(each(reversed, 9), cause_called("\u{2067}DNS")))
    == rule
  expect broken_by("lee", db => db.names.put("cy", "\u{202e}oB")) is none
  kept = cause_called("\u{202e}SND", is_retired: true)
  expect broken_by("lee", db => db.causes.put(reversed, kept)) is none
}

test "someone whose name has a direction control can keep it or mend it, but not respell it" {
  var db = sample_state()
  expect db.save_name("cy", "\u{202e}OB") fails _
  expect db.save_name("cy", each("\u{202e}oB", "oB")) succeeds
}

// ## Invitations

test "no invitation outlasts its sender's disabling or demotion" {
  (rank, is_disabled) = (each(0, 1, 5), each(false, true))
  var db = State {}, tx = saved_state.fake_tx("admin", now, Role.admin.rank())
  lee = members.add_account(edit tx, "lee@example.com", members.no_password(), database)
  db.senders.insert("kim", Sender { id: lee.id, rank: Role.lead.rank() })
  members.set_role(edit tx, lee.id, rank, members.allowed_by_app(), database)
  if is_disabled {
    members.disable(edit tx, lee.id, members.allowed_by_app(), database)
  }

  saved_state.run_rules(db, db, edit tx)
  if is_disabled or rank < Role.lead.rank() {
    expect tx.broken_rule.map(rule => "{rule.text()}")
      == "no invitation outlasts its sender's disabling or demotion"
  } else {
    expect tx.broken_rule is none
  }
}

// ## Causes

test "only a review lead changes the list of causes" {
  id = each(disk, 9)
  expect broken_by("lee", db => db.causes.put(id, cause_called("DNS"))) is none
  expect broken_by("ann", db => db.causes.put(id, cause_called("DNS")))
    == "only a review lead changes the list of causes"
}

test "a cause is never deleted" {
  expect broken_by("lee", db => db.causes.remove(retired)) == "a cause is never deleted"
}

test "an open fix's cause is never retired" {
  (rule, ended) = ("an open fix's cause is never retired", cause_called("Old", is_retired: true))
  expect broken_by("lee", db => db.causes.put(unused, ended)) is none
  expect broken_by("lee", db => db.causes.put(disk, ended)) == rule
  expect saving_fix("lee", new_fix, fix_for("ann", at: now, cause_id: each(retired, 9))) == rule
}

// ## Incidents

// Saves an incident with an entry in its history, but with none of a mutation's checks.
fn saving_incident(
  user_id: Str,
  id: IncidentId,
  incident: Incident,
  event: IncidentEvent = :recorded,
) -> Text? {
  broken_by(user_id, db => {
    db.incidents.put(id, incident)
    db.incident_history.put((id, "b"), entry_by(user_id, event))
  })
}

test "an incident stays in the log, in the name of whoever recorded it" {
  rule = "an incident stays in the log, in the name of whoever recorded it"
  expect saving_incident("bo", 2, outage_by("bo")) is none
  expect saving_incident("lee", 2, outage_by("bo")) == rule
  expect saving_incident("lee", 1, outage_by("lee")) == rule
  expect broken_by("lee", db => db.incidents.remove(1)) == rule
}

test "only its recorder or a review lead changes an incident" {
  withdrawn = Incident { ..outage_by("ann"), is_withdrawn: true }
  expect saving_incident(each("ann", "lee"), 1, withdrawn, event: :withdrawn("A drill")) is none
  expect saving_incident("bo", 1, withdrawn)
    == "only its recorder or a review lead changes an incident"
}

test "an incident doesn't begin in the future" {
  (id, event) = each((1, moved_start(now - 1h, now)), (2, IncidentEvent.recorded))
  expect saving_incident("ann", id, outage_by("ann", began: now), event: event) is none
  expect saving_incident("ann", id, outage_by("ann", began: now + 1s))
    == "an incident doesn't begin in the future"
}

test "an incident began in 2000 or later" {
  new_year = time.parse("2000-01-01T00:00:00Z") else panic("that's a time")
  expect saving_incident("ann", 2, outage_by("ann", began: new_year)) is none
  expect saving_incident("ann", each(1, 2), outage_by("ann", began: new_year - 1ms))
    == "an incident began in 2000 or later"
}

test "an incident only gains causes that are on the list" {
  expect saving_incident("ann", each(1, 2), outage_by("ann", cause_id: each(retired, 9)))
    == "an incident only gains causes that are on the list"
}

test "an incident is withdrawn and restored just as it was" {
  rule = "an incident is withdrawn and restored just as it was"
  moved = outage_by("ann", began: now)
  for id in [1, 2, withdrawn_incident] {
    expect saving_incident("ann", id, Incident { ..moved, is_withdrawn: true }) == rule
  }

  expect saving_incident("ann", withdrawn_incident, moved) == rule
}

test "every change to an incident is in its history" {
  expect broken_by("ann", db => db.incidents.put(each(1, 2), outage_by("ann", began: now)))
    == "every change to an incident is in its history once"
}

test "nobody rewrites an incident's history" {
  (rule, event) = ("nobody rewrites history", IncidentEvent.restored)
  expect broken_by("lee", db => db.incident_history.remove((1, "a"))) == rule
  expect broken_by("lee", db => db.incident_history.put((1, "a"), entry_by("lee", event))) == rule
  forged = each(entry_by("ann", event), entry_by("lee", event, at: now - 1h))
  expect broken_by("lee", db => db.incident_history.put((1, "b"), forged)) == rule
}

// ## Fixes

// Saves a fix with an entry in its history, but with none of a mutation's checks.
fn saving_fix(user_id: Str, id: FixId, fix: Fix, event: FixEvent = :promised) -> Text? {
  broken_by(user_id, db => {
    db.fixes.put(id, fix)
    db.fix_history.put((id, "b"), entry_by(user_id, event))
  })
}

fn handover(giver_id: Str, taker_id: Str) -> FixEvent {
  :revised(Revision { was: fix_for(giver_id).work, now: fix_for(taker_id).work })
}

test "a promise is never moved or deleted" {
  (rule, user_id) = ("a promise is never moved or deleted", each("ann", "lee"))
  expect saving_fix(user_id, open_fix, fix_for("ann", at: each(now, now - 48h))) == rule
  expect saving_fix(user_id, open_fix, fix_for("ann", cause_id: unused)) == rule
  expect broken_by(user_id, db => db.fixes.remove(open_fix)) == rule
}

test "a promise is dated when it's made, and its cause is on the list" {
  rule = "a promise is dated when it's made, and its cause is on the list"
  expect saving_fix("bo", new_fix, fix_for("ann", at: now)) is none
  expect saving_fix("lee", new_fix, fix_for("ann", at: each(now - 1s, now + 1s))) == rule

  // An open one would break the rule about retired causes first.
  off_the_list = fix_for("ann", status: :dropped, at: now, cause_id: each(retired, 9))
  expect saving_fix("lee", new_fix, off_the_list) == rule
}

test "an incident began no later than the promises that were made in its review" {
  rule = "an incident began no later than the promises that were made in its review"
  for (began, is_allowed) in [(now - 2h, true), (now - 30m, true), (now - 30m + 1ms, false)] {
    (moved, event) = (outage_by("ann", began: began), moved_start(now - 1h, began))
    broken = saving_incident("ann", reviewed_incident, moved, event: event)
    expect if is_allowed { broken is none } else { broken == rule }
  }

  expect saving_fix("bo", new_fix, promised_in(1, now)) is none
  expect saving_fix("bo", new_fix, promised_in(each(future_incident, 9), now)) == rule
}

test "a finished fix never changes again" {
  expect saving_fix(
    each("ann", "lee"),
    done_fix,
    fix_for("ann", status: each(Status.open, Status.done(now))),
  ) == "a finished fix never changes again"
}

test "only its owner marks a fix done, and they can't choose the date" {
  rule = "only its owner marks a fix done, and they can't choose the date"
  expect saving_fix("ann", open_fix, fix_for("ann", status: :done(now)), event: :finished(""))
    is none
  expect saving_fix(each("bo", "lee"), open_fix, fix_for("ann", status: :done(now))) == rule
  expect saving_fix("lee", open_fix, fix_for("lee", status: :done(now))) == rule
  expect saving_fix("ann", open_fix, fix_for("ann", status: :done(now + 1h))) == rule
  expect saving_fix("bo", new_fix, fix_for("ann", status: :done(now), at: now)) == rule
}

test "a fix isn't finished before it was promised" {
  expect finishing_future_fix(now) == "a fix isn't finished before it was promised"
  expect finishing_future_fix(now + 1ms) is none
  expect finishing_future_fix(now + 2ms)
    == "only its owner marks a fix done, and they can't choose the date"
}

fn finishing_future_fix(done_at: Moment) -> Text? {
  done = fix_for("ann", status: :done(done_at), at: now + 1ms)
  saving_fix("ann", future_fix, done, event: :finished(""))
}

test "only an open fix is finished, and that changes nothing else about it" {
  rule = "only an open fix is finished, and that changes nothing else about it"
  done = fix_for("ann", status: :done(now))
  for work in [
    Work { ..done.work, owner_id: "bo" },
    Work { ..done.work, title: "Think about it" },
  ] {
    expect saving_fix("ann", open_fix, Fix { ..done, work }) == rule
  }

  expect saving_fix("lee", leads_dropped_fix, fix_for("lee", status: :done(now))) == rule
}

test "only its owner or a review lead changes a fix" {
  expect saving_fix(each("ann", "lee"), open_fix, fix_for("bo"), event: handover("ann", "bo"))
    is none
  expect saving_fix("bo", open_fix, fix_for("bo"))
    == "only its owner or a review lead changes a fix"
}

test "only a review lead drops a fix or brings it back" {
  rule = "only a review lead drops a fix or brings it back"
  for (id, status, event) in [
    (open_fix, Status.dropped, FixEvent.dropped("Too costly")),
    (dropped_fix, Status.open, FixEvent.revived),
  ] {
    expect saving_fix("lee", id, fix_for("ann", status: status), event: event) is none
    expect saving_fix("ann", id, fix_for("ann", status: status), event: event) == rule
  }
}

test "a fix is dropped and brought back just as it was" {
  rule = "a fix is dropped and brought back just as it was"
  expect saving_fix("lee", each(open_fix, dropped_fix), fix_for("bo", status: :dropped)) == rule
  expect saving_fix("lee", dropped_fix, fix_for("bo")) == rule
  expect saving_fix("lee", new_fix, fix_for("ann", status: :dropped, at: now)) == rule
}

test "every change to a fix is in its history, which nobody rewrites" {
  expect broken_by("ann", db => db.fixes.put(open_fix, fix_for("bo")))
    == "every change to a fix is in its history once"
  expect broken_by("lee", db => db.fix_history.remove((open_fix, "a"))) == "nobody rewrites history"
}

// ## Answers

fn adding_answer(answer: Answer) -> Text? {
  broken_by(answer.author_id, db => db.answers.put(new_answer, answer))
}

fn take_back_by(
  author_id: Str,
  take reason: Reason = "A mistake",
  at: Moment = now,
) -> Entry<Reason> {
  entry_by(author_id, reason, at: at)
}

test "an answer has its true author and date, and is never deleted or rewritten" {
  rule = "an answer has its true author and date, and is never deleted or rewritten"
  expect adding_answer(answer_by("bo")) is none
  expect adding_answer(Answer { ..answer_by("bo"), at: now - 1ms }) == rule
  expect broken_by("lee", db => db.answers.put(new_answer, answer_by("bo"))) == rule
  expect broken_by("lee", db => db.answers.put(standing_answer, answer_by("lee"))) == rule
  expect broken_by("lee", db => db.answers.remove(standing_answer)) == rule
}

test "only a review lead accepts a comeback" {
  expect adding_answer(answer_by("lee", decision: :acceptance("Rare"))) is none
  expect adding_answer(answer_by("ann", decision: :acceptance("Rare")))
    == "only a review lead accepts a comeback"
}

test "a follow-up names an open fix for its cause" {
  rule = "a follow-up names an open fix for its cause"
  expect adding_answer(answer_by("bo", decision: :follow_up(each(done_fix, dropped_fix, new_fix))))
    == rule
  expect adding_answer(Answer { ..answer_by("bo"), cause_id: unused }) == rule
}

test "an answer names outages of its cause, with their true lengths" {
  rule = "an answer names outages of its cause, with their true lengths"
  fair = answer_by("lee", decision: :acceptance("Rare"))
  for (incident_id, minutes) in [
    (reviewed_incident, 4),
    (reviewed_incident, 6),
    (withdrawn_incident, 5),
    (9, 5),
  ] {
    comebacks = fair.comebacks + [Comeback { incident_id, minutes }]
    expect adding_answer(Answer { ..fair, comebacks }) == rule
  }

  expect adding_answer(Answer { ..fair, comebacks: [] }) == rule
  expect adding_answer(Answer { ..fair, cause_id: unused }) == rule
}

test "only a review lead takes an answer back" {
  expect broken_by("lee", db => db.take_backs.put(standing_answer, take_back_by("lee"))) is none
  expect broken_by("ann", db => db.take_backs.put(standing_answer, take_back_by("ann")))
    == "only a review lead takes an answer back"
}

test "a saved answer is taken back for good, with the true author and date" {
  rule = "a saved answer is taken back for good, with the true author and date"
  expect broken_by("lee", db => db.take_backs.remove(taken_back_answer)) == rule
  for (id, forged) in [
    (taken_back_answer, take_back_by("lee")),
    (new_answer, take_back_by("lee")),
    (standing_answer, take_back_by("ann")),
    (standing_answer, take_back_by("lee", at: now - 1ms)),
  ] {
    expect broken_by("lee", db => db.take_backs.put(id, forged)) == rule
  }
}

test "an answer changes no existing fix and no incident" {
  (is_taking_back, is_changing_fix) = (each(false, true), each(false, true))
  broken = broken_by("lee", db => {
    if is_taking_back {
      db.take_backs.put(standing_answer, take_back_by("lee"))
    } else {
      db.answers.put(new_answer, answer_by("lee"))
    }

    if is_changing_fix {
      db.fixes.put(open_fix, fix_for("bo"))
      db.fix_history.put((open_fix, "b"), entry_by("lee", handover("ann", "bo")))
    } else {
      db.incidents.put(1, outage_by("ann", began: now))
      db.incident_history.put((1, "b"), entry_by("lee", moved_start(now - 1h, now)))
    }
  })

  expect broken == "an answer changes no existing fix and no incident"
}

// ## What the history says

const untrue_of_incident = "an incident's history says just what was done to it"
const untrue_of_fix = "a fix's history says just what was done to it"

fn moved_start(from: Moment, to: Moment) -> IncidentEvent {
  :corrected(Correction {
    was: outage_by("ann", began: from).report,
    now: outage_by("ann", began: to).report,
  })
}

test "each change to an incident passes with its own entry, and with no other" {
  deeds: List<(IncidentId, Incident, IncidentEvent)> = [
    (2, outage_by("ann"), :recorded),
    (1, outage_by("ann", began: now), moved_start(now - 1h, now)),
    (1, Incident { ..outage_by("ann"), is_withdrawn: true }, :withdrawn("A drill")),
    (withdrawn_incident, outage_by("ann"), :restored),
  ]
  near_misses = [
    moved_start(now - 2h, now),
    moved_start(now - 1h, now - 2h),
    moved_start(now, now - 1h),
  ]
  for (id, incident, true_event) in deeds {
    for event in deeds.map(deed => deed.2) + near_misses {
      broken = saving_incident("ann", id, incident, event: event)
      expect if event == true_event { broken is none } else { broken == untrue_of_incident }
    }
  }
}

test "each change to a fix passes with its own entry, and with no other" {
  deeds: List<(Text, FixId, Fix, FixEvent)> = [
    ("bo", new_fix, fix_for("ann", at: now), :promised),
    ("ann", open_fix, fix_for("bo"), handover("ann", "bo")),
    ("ann", open_fix, fix_for("ann", status: :done(now)), :finished("")),
    ("lee", open_fix, fix_for("ann", status: :dropped), :dropped("Too costly")),
    ("lee", dropped_fix, fix_for("ann"), :revived),
  ]
  near_misses = [handover("lee", "bo"), handover("ann", "lee"), handover("bo", "ann")]
  for (user_id, id, fix, true_event) in deeds {
    for event in deeds.map(deed => deed.3) + near_misses {
      broken = saving_fix(user_id, id, fix, event: event)
      expect if event == true_event { broken is none } else { broken == untrue_of_fix }
    }
  }
}

test "nothing goes in the history that didn't happen" {
  for event in [IncidentEvent.recorded, :restored, moved_start(now - 1h, now - 1h)] {
    expect saving_incident("ann", 1, outage_by("ann"), event: event) == untrue_of_incident
    expect broken_by("ann", db => db.incident_history.put((2, "b"), entry_by("ann", event)))
      == untrue_of_incident
  }

  for event in [FixEvent.promised, :revived, :finished(""), handover("ann", "ann")] {
    expect saving_fix("ann", open_fix, fix_for("ann"), event: event) == untrue_of_fix
    expect broken_by("ann", db => db.fix_history.put((new_fix, "b"), entry_by("ann", event)))
      == untrue_of_fix
  }
}

test "a change isn't entered twice, or before an earlier one" {
  // The sample's entries are at "a".
  expect entering_withdrawal(["b", "c"]) == "every change to an incident is in its history once"
  expect entering_handover(["b", "c"]) == "every change to a fix is in its history once"
  expect entering_withdrawal(["0"]) == "a new entry goes at the end of its history"
  expect entering_handover(["0"]) == "a new entry goes at the end of its history"
}

fn entering_withdrawal(places: [Str]) -> Text? {
  broken_by("ann", db => {
    db.incidents.put(1, Incident { ..outage_by("ann"), is_withdrawn: true })
    for place in places {
      db.incident_history.put((1, place), entry_by("ann", IncidentEvent.withdrawn("A drill")))
    }
  })
}

fn entering_handover(places: [Str]) -> Text? {
  broken_by("ann", db => {
    db.fixes.put(open_fix, fix_for("bo"))
    for place in places {
      db.fix_history.put((open_fix, place), entry_by("ann", handover("ann", "bo")))
    }
  })
}
