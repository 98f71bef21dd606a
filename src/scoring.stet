// What each promise has cost since it was made, and which finished fixes didn't work. These are
// pure functions, so their claims cover any log at all, whatever its order.
import ./cover { Cover, is_covered }
import ./model { Answer, AnswerId, CauseId, Fix, FixId, Incident, IncidentId }

pub data Toll { minutes: Int, incident_ids: List<IncidentId> }
pub data Scored { id: FixId, fix: Fix, toll: Toll }

// The brief's rule, written apart from the code that it checks.
pub spec fn is_charged(incident: Incident, cause_id: CauseId, since: Moment) -> Bool {
  not incident.is_withdrawn
    and since < incident.report.began
    and any picked in incident.report.cause_ids { picked == cause_id }
}

spec fn minutes_charged(log: [(IncidentId, Incident)], cause_id: CauseId, since: Moment) -> Int {
  log
    .filter(((_, incident)) => is_charged(incident, cause_id, since))
    .sum(((_, incident)) => incident.report.minutes)
}

spec fn ids_charged(
  log: [(IncidentId, Incident)],
  cause_id: CauseId,
  since: Moment,
) -> [IncidentId] {
  log.filter(((_, incident)) => is_charged(incident, cause_id, since)).map(((id, _)) => id)
}

// Whether `toll` has just the incidents that count, each once, and the sum of their minutes.
pub spec fn is_toll(
  toll: Toll,
  log: [(IncidentId, Incident)],
  cause_id: CauseId,
  since: Moment,
) -> Bool {
  toll.minutes == minutes_charged(log, cause_id, since)
    and toll.incident_ids == ids_charged(log, cause_id, since)
}

pub spec fn has_come_back(fix: Fix, log: [(IncidentId, Incident)]) -> Bool {
  fix.status is :done(at)
    and any (_, incident) in log { is_charged(incident, fix.promise.cause_id, at) }
}

pub fn has_cause(incident: Incident, cause_id: CauseId) -> Bool {
  not incident.is_withdrawn and incident.report.cause_ids.has(cause_id)
}

// Adds up the incidents with this cause that began after `since`.
pub fn toll(log: [(IncidentId, Incident)], cause_id: CauseId, since: Moment) -> Toll {
  claim is_toll(result, log, cause_id, since)

  var minutes = 0, incident_ids = List<IncidentId>()
  for at, (id, incident) in log {
    invariant incident_ids == ids_charged(log[..at], cause_id, since)

    if incident.report.began > since and has_cause(incident, cause_id) {
      minutes += incident.report.minutes
      incident_ids.push(id)
    }
  }

  Toll { minutes, incident_ids }
}

// The open fixes, with the most minutes since their promise first.
pub fn ranking(fixes: [(FixId, Fix)], log: [(IncidentId, Incident)]) -> List<Scored> {
  claim is_permutation(
    result.map(it => (it.id, it.fix)),
    fixes.filter(((_, fix)) => fix.status is :open),
  )
  claim every it in result {
    is_toll(it.toll, log, it.fix.promise.cause_id, it.fix.promise.at)
  }

  claim every i in 1..result.size { may_precede(result[i - 1], result[i]) }

  var open = List<Scored>()
  for (id, fix) in fixes {
    if fix.status is :open {
      open.push(Scored { id, fix, toll: toll(log, fix.promise.cause_id, fix.promise.at) })
    }
  }

  worst_first(open)
}

// What a finished fix's cause has done since, or none if the fix isn't finished or it has held.
pub fn toll_since_done(fix: Fix, log: [(IncidentId, Incident)]) -> Toll? {
  claim (result is not none) == has_come_back(fix, log)
  claim if result is some(found) and fix.status is :done(at) {
    is_toll(found, log, fix.promise.cause_id, at)
  }

  :done(done_at) = fix.status else return none
  since_done = toll(log, fix.promise.cause_id, done_at)
  if since_done.incident_ids.is_empty() { none } else { since_done }
}

spec fn may_precede(above: Scored, below: Scored) -> Bool {
  above.toll.minutes > below.toll.minutes
    or (above.toll.minutes == below.toll.minutes and above.fix.promise.at <= below.fix.promise.at)
}

fn worst_first(scored: [Scored]) -> List<Scored> {
  scored.sorted_by(it => (-it.toll.minutes, it.fix.promise.at))
}

// ## Comebacks with no answer

// Whether this incident began after some fix for the cause was finished, and none of the `standing`
// answers covers it.
pub spec fn is_unanswered(
  id: IncidentId,
  incident: Incident,
  cause_id: CauseId,
  fixes: [(FixId, Fix)],
  standing: [(AnswerId, Answer)],
) -> Bool {
  not is_covered(standing, cause_id, id, incident.report.minutes) and any (_, fix) in fixes {
    fix.promise.cause_id == cause_id
      and fix.status is :done(at)
      and is_charged(incident, cause_id, at)
  }
}

// Whether `toll` has just these incidents, and the sum of their minutes.
pub spec fn Toll.adds_up(self, counted: [(IncidentId, Incident)]) -> Bool {
  @minutes == counted.sum(((_, incident)) => incident.report.minutes)
    and @incident_ids == counted.map(((id, _)) => id)
}

// A cause's comebacks that still need an answer.
pub fn unanswered_toll(
  cause_id: CauseId,
  fixes: [(FixId, Fix)],
  log: [(IncidentId, Incident)],
  standing: Cover,
) -> Toll {
  claim result.adds_up(
    log.filter(((id, incident)) => is_unanswered(id, incident, cause_id, fixes, standing.answers))
  )

  first_finished = first_finish(cause_id, fixes) else return Toll { minutes: 0, incident_ids: [] }
  proof filter_same(
    log,
    ((id, incident)) => is_unanswered(id, incident, cause_id, fixes, standing.answers),
    ((id, incident)) => {
      is_charged(incident, cause_id, first_finished)
        and not is_covered(standing.answers, cause_id, id, incident.report.minutes)
    },
  )
  uncovered_toll(log, cause_id, first_finished, standing)
}

// Being after the first finish is the same as being after any.
spec fn is_first_finish(first: Moment?, cause_id: CauseId, fixes: [(FixId, Fix)]) -> Bool {
  every began: Moment {
    (first is some(finish) and finish < began) == any (_, fix) in fixes {
      fix.promise.cause_id == cause_id and fix.status is :done(at) and at < began
    }
  }
}

fn first_finish(cause_id: CauseId, fixes: [(FixId, Fix)]) -> Moment? {
  claim is_first_finish(result, cause_id, fixes)

  var first: Moment? = none
  for at, (_, fix) in fixes {
    // It's the earliest finish of the fixes so far.
    invariant is_first_finish(first, cause_id, fixes[..at])

    if fix.promise.cause_id == cause_id and fix.status is :done(done_at) {
      first = min(first else done_at, done_at)
    }
  }

  first
}

// Whether this fix is finished, and some incident of its cause since then has no standing answer.
pub spec fn awaits_answer(
  fix: Fix,
  log: [(IncidentId, Incident)],
  standing: [(AnswerId, Answer)],
) -> Bool {
  fix.status is :done(at) and any (id, incident) in log {
    is_charged(incident, fix.promise.cause_id, at)
      and not is_covered(standing, fix.promise.cause_id, id, incident.report.minutes)
  }
}

pub fn needs_answer(fix: Fix, log: [(IncidentId, Incident)], standing: Cover) -> Bool {
  claim result == awaits_answer(fix, log, standing.answers)

  :done(done_at) = fix.status else return false
  log.any(((id, incident)) => is_uncovered(id, incident, fix.promise.cause_id, done_at, standing))
}

fn is_uncovered(
  id: IncidentId,
  incident: Incident,
  cause_id: CauseId,
  since: Moment,
  covered: Cover,
) -> Bool {
  incident.report.began > since
    and has_cause(incident, cause_id)
    and not covered.has(cause_id, id, incident.report.minutes)
}

// This is `toll`, without the incidents that `covered` has.
fn uncovered_toll(
  log: [(IncidentId, Incident)],
  cause_id: CauseId,
  since: Moment,
  covered: Cover,
) -> Toll {
  claim result.adds_up(uncovered(log, cause_id, since, covered.answers))

  var minutes = 0, incident_ids = List<IncidentId>()
  for (id, incident) in log {
    if is_uncovered(id, incident, cause_id, since, covered) {
      minutes += incident.report.minutes
      incident_ids.push(id)
    }
  }

  Toll { minutes, incident_ids }
}

spec fn uncovered(
  log: [(IncidentId, Incident)],
  cause_id: CauseId,
  since: Moment,
  answers: [(AnswerId, Answer)],
) -> [(IncidentId, Incident)] {
  log.filter(((id, incident)) => {
    is_charged(incident, cause_id, since)
      and not is_covered(answers, cause_id, id, incident.report.minutes)
  })
}

// ## Causes with nothing promised

// Whether this incident has the cause, and no fix for that is open or has been finished since. No
// saved incident is as old as the epoch.
spec fn lacks_a_fix(incident: Incident, cause_id: CauseId, fixes: [(FixId, Fix)]) -> Bool {
  is_charged(incident, cause_id, Moment.epoch()) and every (_, fix) in fixes {
    fix.promise.cause_id != cause_id
      or fix.status is :dropped
      or (fix.status is :done(at) and at < incident.report.began)
  }
}

// The incidents that lack a fix for this cause, and that none of the `acceptances` covers.
pub spec fn left_without_a_fix(
  log: [(IncidentId, Incident)],
  cause_id: CauseId,
  fixes: [(FixId, Fix)],
  acceptances: [(AnswerId, Answer)],
) -> [(IncidentId, Incident)] {
  log.filter(((id, incident)) => {
    lacks_a_fix(incident, cause_id, fixes)
      and not is_covered(acceptances, cause_id, id, incident.report.minutes)
  })
}

// What a cause has done since its last fix was finished, if it had one, apart from what has been
// accepted. It's none if that's nothing, or if the cause has an open fix.
pub fn unpromised_toll(
  cause_id: CauseId,
  fixes: [(FixId, Fix)],
  log: [(IncidentId, Incident)],
  accepted: Cover,
) -> Toll? {
  spec counted = left_without_a_fix(log, cause_id, fixes, accepted.answers)
  claim (result is not none) == (counted.size > 0)
  claim if result is some(found) { found.adds_up(counted) }

  var last_finished = Moment.epoch()
  for at, (_, fix) in fixes {
    invariant every (_, incident) in log {
      lacks_a_fix(incident, cause_id, fixes[..at]) == is_charged(incident, cause_id, last_finished)
    }

    if fix.promise.cause_id != cause_id { continue }
    match fix.status {
      :open => return none
      :done(done_at) => last_finished = max(last_finished, done_at)
      :dropped => {}
    }
  }

  since_then = uncovered_toll(log, cause_id, last_finished, accepted)
  if since_then.incident_ids.is_empty() { none } else { since_then }
}

// ## What must never happen to an owner

// Nobody is blamed for more downtime than there was, even if an incident lists their cause twice.
pub proof fn never_overcharged(log: [(IncidentId, Incident)], cause_id: CauseId, since: Moment) {
  claim 0
    <= toll(log, cause_id, since).minutes
    <= log.sum(((_, incident)) => incident.report.minutes)
}

// Putting work off never pays: an older promise never scores less than a newer one for its cause.
pub proof fn waiting_never_helps(
  log: [(IncidentId, Incident)],
  cause_id: CauseId,
  older: Moment,
  newer: Moment,
) {
  claim if older <= newer {
    toll(log, cause_id, older).minutes >= toll(log, cause_id, newer).minutes
  }
}

// No more has struck since the finish than since the promise. rules.stet keeps the dates in order.
pub proof fn finish_follows_promise(fix: Fix, log: [(IncidentId, Incident)]) {
  claim if fix.status is :done(at)
      and fix.promise.at <= at
      and toll_since_done(fix, log) is some(found) {
    found.minutes <= toll(log, fix.promise.cause_id, fix.promise.at).minutes
  }
}
