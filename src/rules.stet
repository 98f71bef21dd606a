// The rules that every change has to follow, whichever mutation makes it. If one is broken, nothing
// is saved. Each `proved require` has `stet prove` show that no mutation can break that rule. That
// only works inside `rules` itself, which is why they're all in one function.
part of state

pub State is saved_state.Stored {
  keeps_members = true
  keeps_jobs = true
  staff_role = Role.lead.rank()  // The lowest rank for an export that takes `Staff`.

  fn rules(before: State, after: State, edit tx: saved_state.Tx) {
    // A new table won't compile until it's listed here.
    State {
      names,
      senders,
      causes,
      incidents,
      fixes,
      incident_history,
      fix_history,
      answers,
      take_backs,
    } = after

    by_lead = tx.role >= Role.lead.rank()

    // ## People's names

    only_own_name = names.all_changes(before.names, (member_id, _, _) => member_id == tx.user_id)
    leads_name_others =
      tx.keeps_rule("only a review lead sets someone else's name", only_own_name or by_lead)
    proved require leads_name_others

    names_differ = tx.keeps_rule(
      "nobody gets a name that someone else has",
      names.all_new_values(
        before.names,
        name => name_key(name),
        key => names.count_by(it => it.name, key) == 1,
      ),
    )
    proved require names_differ

    // ## Causes' names

    cause_names_differ = tx.keeps_rule(
      "no cause gets a name that another has",
      causes.all_new_values(
        before.causes,
        cause => cause.wording.name,
        name => causes.count_by(it => it.name, name_key(name)) == 1,
      ),
    )
    proved require cause_names_differ

    // ## Both kinds of name

    names_read_as_saved = tx.keeps_rule(
      "no new name of a person or a cause has a direction control",
      names.all_new_values(before.names, name => name, name => not has_direction_control(name))
        and causes.all_new_values(
          before.causes,
          cause => cause.wording.name,
          name => not has_direction_control(name),
        ),
    )
    proved require names_read_as_saved

    // ## Invitations

    // This one isn't proved, since a proof can't see into the accounts.
    senders_stand = senders.all().values().all(sender => {
      tx.members.get(sender.id) is some(member)
        and not member.disabled
        and member.role >= sender.rank
    })

    tx.guard_rule("no invitation outlasts its sender's disabling or demotion", senders_stand)

    // ## Causes

    leads_keep_causes = tx.keeps_rule(
      "only a review lead changes the list of causes",
      causes.all_changes(before.causes, (_, _, _) => by_lead),
    )
    proved require leads_keep_causes

    causes_stay = tx.keeps_rule(
      "a cause is never deleted",
      causes.all_changes(before.causes, (_, _, cause) => cause is not none),
    )
    proved require causes_stay

    none_frozen = tx.keeps_rule(
      "an open fix's cause is never retired",
      causes.all_changes(before.causes, (id, _, _) => {
        is_retiring = before.offers(id) and not after.offers(id)
        not is_retiring or fixes.count_by(it => it.open_cause, id) == 0
      })
        and fixes.all_new_values(
          before.fixes,
          fix => (fix.status is :open, fix.promise.cause_id),
          ((is_open, cause_id)) => not is_open or after.offers(cause_id),
        ),
    )
    proved require none_frozen

    // ## Incidents

    recorded_as_self = tx.keeps_rule(
      "an incident stays in the log, in the name of whoever recorded it",
      incidents.all_changes(before.incidents, (_, was, now) => {
        now?.recorder_id == (was?.recorder_id else tx.user_id)
      }),
    )
    proved require recorded_as_self

    recorders_correct = tx.keeps_rule(
      "only its recorder or a review lead changes an incident",
      incidents.all_old_rows(before.incidents, was => by_lead or was.recorder_id == tx.user_id),
    )
    proved require recorders_correct

    has_begun = tx.keeps_rule(
      "an incident doesn't begin in the future",
      incidents.all_new_values(before.incidents, it => it.report.began, began => began <= tx.now),
    )
    proved require has_begun

    is_this_century = tx.keeps_rule(
      "an incident began in 2000 or later",
      incidents.all_new_values(
        before.incidents,
        it => it.report.began,
        began => began >= model.start_of_2000,
      ),
    )
    proved require is_this_century

    picks_from_list = tx.keeps_rule(
      "an incident only gains causes that are on the list",
      incidents.all_changes(before.incidents, (_, was, now) => after.allows_causes(was, now)),
    )
    proved require picks_from_list

    withdrawn_as_is = tx.keeps_rule(
      "an incident is withdrawn and restored just as it was",
      incidents.all_changes(before.incidents, (_, was, now) => {
        (was?.is_withdrawn != true and now?.is_withdrawn != true) or was?.report == now?.report
      }),
    )
    proved require withdrawn_as_is

    incidents_logged = tx.keeps_rule(
      "every change to an incident is in its history once",
      incidents.all_changes(before.incidents, (id, _, _) => {
        incident_history.count_under(id) == before.incident_history.count_under(id) + 1
      }),
    )
    proved require incidents_logged

    // ## Fixes

    promises_stay = tx.keeps_rule(
      "a promise is never moved or deleted",
      fixes.all_changes(before.fixes, (_, was, now) => was is none or now?.promise == was?.promise),
    )
    proved require promises_stay

    dated_now = tx.keeps_rule(
      "a promise is dated when it's made, and its cause is on the list",
      fixes.all_new_values(
        before.fixes,
        fix => fix.promise,
        promise => promise.at == tx.now and after.offers(promise.cause_id),
      ),
    )
    proved require dated_now

    follows_its_incident = tx.keeps_rule(
      "an incident began no later than the promises that were made in its review",
      fixes.all_new_values(before.fixes, fix => fix.promise, promise => after.is_in_order(promise))
        and incidents.all_changes(before.incidents, (id, was, now) => {
          (some(earlier), some(later)) = (was?.report.began, now?.report.began) else return true
          later <= earlier or fixes.all()
            .to_list()
            .all(((_, fix)) => { fix.promise.incident_id != id or later <= fix.promise.at })
        }),
    )
    proved require follows_its_incident

    done_is_final = tx.keeps_rule(
      "a finished fix never changes again",
      fixes.all_old_rows(before.fixes, was => was.status is not :done(_)),
    )
    proved require done_is_final

    finished_after_promise = tx.keeps_rule(
      "a fix isn't finished before it was promised",
      fixes.all_changes(before.fixes, (_, _, now) => {
        fix = now else return true
        :done(at) = fix.status else return true
        fix.promise.at <= at
      }),
    )
    proved require finished_after_promise

    owners_finish = tx.keeps_rule(
      "only its owner marks a fix done, and they can't choose the date",
      fixes.all_changes(before.fixes, (_, was, now) => {
        some(:done(at)) = now?.status else return true
        was is some(fix) and fix.work.owner_id == tx.user_id and at == max(tx.now, fix.promise.at)
      }),
    )
    proved require owners_finish

    finished_as_is = tx.keeps_rule(
      "only an open fix is finished, and that changes nothing else about it",
      fixes.all_changes(before.fixes, (_, was, now) => {
        now?.status is not some(:done(_)) or (was?.status == :open and was?.work == now?.work)
      }),
    )
    proved require finished_as_is

    owners_revise = tx.keeps_rule(
      "only its owner or a review lead changes a fix",
      fixes.all_old_rows(before.fixes, was => by_lead or was.work.owner_id == tx.user_id),
    )
    proved require owners_revise

    leads_drop = tx.keeps_rule(
      "only a review lead drops a fix or brings it back",
      fixes.all_changes(before.fixes, (_, was, now) => {
        by_lead or (was?.status == :dropped) == (now?.status == :dropped)
      }),
    )
    proved require leads_drop

    dropped_as_is = tx.keeps_rule(
      "a fix is dropped and brought back just as it was",
      fixes.all_changes(before.fixes, (_, was, now) => {
        (was?.status != :dropped and now?.status != :dropped) or was?.work == now?.work
      }),
    )
    proved require dropped_as_is

    fixes_logged = tx.keeps_rule(
      "every change to a fix is in its history once",
      fixes.all_changes(before.fixes, (id, _, _) => {
        fix_history.count_under(id) == before.fix_history.count_under(id) + 1
      }),
    )
    proved require fixes_logged

    // ## Answers

    answers_stay = tx.keeps_rule(
      "an answer has its true author and date, and is never deleted or rewritten",
      answers.all_changes(before.answers, (_, was, now) => {
        was is none and now is some(added) and added.at == tx.now and added.author_id == tx.user_id
      }),
    )
    proved require answers_stay

    leads_accept = tx.keeps_rule(
      "only a review lead accepts a comeback",
      answers.all_changes(before.answers, (_, _, now) => {
        by_lead or now?.decision is not some(:acceptance(_))
      }),
    )
    proved require leads_accept

    follows_up_in_earnest = tx.keeps_rule(
      "a follow-up names an open fix for its cause",
      answers.all_changes(before.answers, (_, _, now) => {
        some(:follow_up(id)) = now?.decision else return true
        fixes.get(id) is some(fix) and fix.status is :open and fix.promise.cause_id == now?.cause_id
      }),
    )
    proved require follows_up_in_earnest

    lengths_are_true = tx.keeps_rule(
      "an answer names outages of its cause, with their true lengths",
      answers.all_changes(before.answers, (_, _, now) => {
        added = now else return true
        not added.comebacks.is_empty()
          and added.comebacks.all(named => after.has_outage(added.cause_id, named))
      }),
    )
    proved require lengths_are_true

    leads_take_back = tx.keeps_rule(
      "only a review lead takes an answer back",
      take_backs.all_changes(before.take_backs, (_, _, _) => by_lead),
    )
    proved require leads_take_back

    taken_back_for_good = tx.keeps_rule(
      "a saved answer is taken back for good, with the true author and date",
      take_backs.all_changes(before.take_backs, (id, was, now) => {
        before.answers.has(id) and is_fresh(was, now, tx)
      }),
    )
    proved require taken_back_for_good

    leaves_answers = answers.all_changes(before.answers, (_, _, _) => false)
      and take_backs.all_changes(before.take_backs, (_, _, _) => false)
    leaves_scores = fixes.all_old_rows(before.fixes, _ => false)
      and incidents.all_changes(before.incidents, (_, _, _) => false)
    answers_change_nothing = tx.keeps_rule(
      "an answer changes no existing fix and no incident",
      leaves_answers or leaves_scores,
    )
    proved require answers_change_nothing

    // ## History

    history_is_honest = tx.keeps_rule(
      "nobody rewrites history",
      incident_history.all_changes(before.incident_history, (_, was, now) => is_fresh(was, now, tx))
        and fix_history.all_changes(before.fix_history, (_, was, now) => is_fresh(was, now, tx)),
    )
    proved require history_is_honest

    incident_entries_are_true = tx.keeps_rule(
      "an incident's history says just what was done to it",
      incident_history.all_changes(before.incident_history, ((id, _), _, now) => {
        now is some(added)
          and tells_of_incident(added.event, before.incidents.get(id), incidents.get(id))
      }),
    )
    proved require incident_entries_are_true

    fix_entries_are_true = tx.keeps_rule(
      "a fix's history says just what was done to it",
      fix_history.all_changes(before.fix_history, ((id, _), _, now) => {
        now is some(added) and tells_of_fix(added.event, before.fixes.get(id), fixes.get(id))
      }),
    )
    proved require fix_entries_are_true

    // This one isn't proved, since a proof doesn't know that `tx.new_id` counts upward.
    tx.guard_rule(
      "a new entry goes at the end of its history",
      incident_history.all_changes(
        before.incident_history,
        (key, _, _) => is_last(incident_history, key),
      ) and fix_history.all_changes(before.fix_history, (key, _, _) => is_last(fix_history, key)),
    )
  }
}

// Whether this cause is on the list, and hasn't been retired.
fn State.offers(self, cause_id: CauseId) -> Bool {
  @causes.get(cause_id) is some(cause) and not cause.is_retired
}

fn State.allows_causes(self, was: Incident?, now: Incident?) -> Bool {
  incident = now else return true
  incident.report.cause_ids.all(id => {
    @offers(id) or (was is some(earlier) and earlier.report.cause_ids.has(id))
  })
}

// Whether the incident that this promise came from, if any, is in the log and had begun by then.
fn State.is_in_order(self, promise: model.Promise) -> Bool {
  id = promise.incident_id else return true
  @incidents.get(id) is some(incident) and incident.report.began <= promise.at
}

fn State.has_outage(self, cause_id: CauseId, named: model.Comeback) -> Bool {
  @incidents.get(named.incident_id) is some(incident)
    and not incident.is_withdrawn
    and incident.report.cause_ids.has(cause_id)
    and incident.report.minutes == named.minutes
}

// Whether this entry is a new one, with the time and the author of the change that adds it.
fn is_fresh<Event>(was: Entry<Event>?, now: Entry<Event>?, tx: saved_state.Tx) -> Bool {
  was is none and now is some(added) and added.at == tx.now and added.author_id == tx.user_id
}

fn is_last<Event: Copy + Owned>(
  history: store.Table<(Int, Text), Entry<Event>>,
  key: (Int, Text),
) -> Bool {
  history.all().under(key.0).after(key).count() == 0
}

// Whether `event` is what took an incident from `was` to `now`, with nothing left unsaid.
fn tells_of_incident(event: IncidentEvent, was: Incident?, now: Incident?) -> Bool {
  later = now else return false
  earlier = was else return event is :recorded and not later.is_withdrawn
  earlier != later and match event {
    :recorded => false
    :corrected(change) => change.was == earlier.report
      and later == Incident { ..earlier, report: change.now }
    :withdrawn(_) => later == Incident { ..earlier, is_withdrawn: true }
    :restored => later == Incident { ..earlier, is_withdrawn: false }
  }
}

// Whether `event` is what took a fix from `was` to `now`, with nothing left unsaid.
fn tells_of_fix(event: FixEvent, was: Fix?, now: Fix?) -> Bool {
  later = now else return false
  earlier = was else return event is :promised and later.status is :open
  earlier != later and match event {
    :promised => false
    :revised(change) => change.was == earlier.work and later == Fix { ..earlier, work: change.now }
    :finished(_) => later.status is :done(at) and later == Fix { ..earlier, status: :done(at) }
    :dropped(_) => later == Fix { ..earlier, status: :dropped }
    :revived => later == Fix { ..earlier, status: :open }
  }
}
