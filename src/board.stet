// The front page: the ranking, the fixes that didn't work, and the causes that nobody is working
// on.
import server/backend { User }
import ./listing { CauseTag, FixRow, IncidentRow, Listing }
import ./model { CauseId, Fix, FixId, Incident, IncidentId }
import ./scoring { Scored, Toll }
import ./state { State }

// A cause with no open fix, and what it has done since its last fix was finished, if it had one.
pub data Unanswered { cause: CauseTag, toll: Toll }

pub data Board {
  ranked: List<FixRow>,
  came_back: List<FixRow>,
  unanswered: List<Unanswered>,
  finished_count: Int,

  // Each incident that counts against an open fix is here once, however many it counts against.
  repeats: List<IncidentRow>,
}

export query current(user: User, db: State) -> Board {
  (rows, fixes) = (Listing(db, user), db.all_fixes(user))
  ranked = scoring.ranking(fixes, rows.log)
  Board {
    ranked: ranked.map(it => rows.fix_row(it.id, it.fix)),
    came_back: scoring.comebacks(fixes, rows.log).map(it => rows.fix_row(it.id, it.fix)),
    unanswered: db.all_causes(user)
      .filter_map(((id, _)) => unanswered(rows, fixes, id))
      .sorted_by(it => -it.toll.minutes),
    finished_count: fixes.count(((_, fix)) => fix.status is :done(_)),
    repeats: repeats(rows, ranked),
  }
}

fn repeats(rows: Listing, ranked: [Scored]) -> List<IncidentRow> {
  counted = Set.of(ranked.flat_map(it => it.toll.incident_ids))
  rows.log
    .filter(((id, _)) => counted.has(id))
    .map(((id, incident)) => rows.incident_row(id, incident))
}

fn unanswered(rows: Listing, fixes: [(FixId, Fix)], cause_id: CauseId) -> Unanswered? {
  cause = rows.cause_tag(cause_id)
  its_fixes = fixes.filter(((_, fix)) => fix.promise.cause_id == cause_id)
  if cause.is_retired or its_fixes.any(((_, fix)) => fix.status is :open) { return none }

  last_finished = its_fixes.filter_map(((_, fix)) => fix.done_at()).max()
  toll = scoring.toll(rows.log, cause_id, last_finished else Moment.epoch())
  if toll.incident_ids.is_empty() { none } else { Unanswered { cause, toll } }
}
