// The front page: the ranking, the comebacks that need an answer, and the causes that nobody is
// working on.
import server/backend { User }
import ../share/naming { order_on_board }
import ./cover { Cover }
import ./listing { CauseTag, FixRow, IncidentRow, Listing }
import ./model { Cause, CauseId, Incident, IncidentId }
import ./scoring { Toll }
import ./state { State }

// A cause with no open fix, and what it has done since its last fix was finished, if it had one.
// That leaves out what has been accepted.
pub data UnpromisedCause { cause: CauseTag, toll: Toll }

// A cause's unanswered comebacks, and the fixes that were finished before any one of them began.
pub data UnansweredCause { cause: CauseTag, toll: Toll, fixes: List<FixRow> }

pub data Board {
  ranked: List<FixRow>,
  came_back: List<UnansweredCause>,
  unpromised: List<UnpromisedCause>,
  finished_count: Int,
  has_comebacks: Bool,  // answered or not

  // Each incident that counts against an open fix is here once, however many it counts against.
  repeats: List<IncidentRow>,
}

export query current(user: User, db: State) -> Board {
  claim if succeeds { is_the_ranking(result.ranked, db) }
  claim if succeeds { are_the_unanswered_causes(result.came_back, db) }
  claim if succeeds { are_the_repeats(result.repeats, db) }
  claim if succeeds { are_the_unpromised_causes(result.unpromised, db) }
  claim if succeeds {
    result.has_comebacks
      == any (_, fix) in db.saved_fixes() { scoring.has_come_back(fix, db.saved_incidents()) }
  }

  (rows, causes) = (Listing(db, user), db.all_causes(user))
  ranked = ranked_rows(rows)
  Board {
    repeats: repeats(rows, ranked),
    ranked,
    came_back: unanswered_causes(rows, causes),
    unpromised: unpromised_causes(rows, causes),
    finished_count: rows.fixes.count(((_, fix)) => fix.status is :done(_)),
    has_comebacks: rows.fixes.any(((_, fix)) => scoring.toll_since_done(fix, rows.log) is not none),
  }
}

// ## The ranking

// Each open fix is there once, with its true score, and the worst comes first.
spec fn is_the_ranking(shown: [FixRow], db: State) -> Bool {
  open = db.saved_fixes().filter(((_, fix)) => fix.status is :open)
  is_permutation(shown.map(row => row.id), open.map(((id, _)) => id))
    and every row in shown { row.is_true_to(db) }
    and every i in 1..shown.size {
      (above, below) = (shown[i - 1], shown[i])
      (more, fewer) = (above.since_promise.minutes, below.since_promise.minutes)
      more > fewer or (more == fewer and above.promised_at <= below.promised_at)
    }
}

fn ranked_rows(rows: Listing) -> List<FixRow> {
  claim if succeeds { is_the_ranking(result, rows.db) }

  scored = scoring.ranking(rows.fixes, rows.log)
  shown = scored.map(it => rows.fix_row(it.id, it.fix))

  // What was scored is the saved fixes in another order, and each row stands for one of those.
  spec pairs = scored.map(it => (it.id, it.fix))
  spec open = rows.fixes.filter(((_, fix)) => fix.status is :open)
  proof permutation_map(pairs, open, ((id, _)) => id)
  proof permutation_all(pairs, open, ((id, fix)) => identical(rows.db.saved_fix(id), some(fix)))
  prove identical(shown.map(row => row.id), pairs.map(((id, _)) => id))

  shown
}

// ## The causes with unanswered comebacks

// A cause is there, once, if and only if it has a comeback that no standing answer covers.
spec fn are_the_unanswered_causes(shown: [UnansweredCause], db: State) -> Bool {
  waiting = db.saved_causes().filter(((id, _)) => has_unanswered(id, db))
  is_permutation(shown.map(it => it.cause.id), waiting.map(((id, _)) => id))
    and every it in shown { it.is_true_to(db) }
    and every i in 1..shown.size {
      (above, below) = (shown[i - 1], shown[i])
      above.toll.minutes > below.toll.minutes
        or (above.toll.minutes == below.toll.minutes
          and order_on_board(above.cause.name) <= order_on_board(below.cause.name))
    }
}

spec fn has_unanswered(id: CauseId, db: State) -> Bool { listing.unanswered_in(db, id).size > 0 }

spec fn UnansweredCause.is_true_to(self, db: State) -> Bool {
  @toll.adds_up(listing.unanswered_in(db, @cause.id)) and are_the_defeated(@fixes, @cause.id, db)
}

spec fn are_the_defeated(shown: [FixRow], cause_id: CauseId, db: State) -> Bool {
  defeated = db.saved_fixes().filter(((_, fix)) => {
    fix.promise.cause_id == cause_id
      and scoring.awaits_answer(fix, db.saved_incidents(), db.saved_standing_answers())
  })

  is_permutation(shown.map(row => row.id), defeated.map(((id, _)) => id))
    and every row in shown { row.is_true_to(db) }
    and every i in 1..shown.size { finish_of(shown[i - 1]) >= finish_of(shown[i]) }
}

fn unanswered_causes(rows: Listing, causes: [(CauseId, Cause)]) -> List<UnansweredCause> {
  proved require identical(causes, rows.db.saved_causes())
  claim if succeeds { are_the_unanswered_causes(result, rows.db) }

  var found = List<UnansweredCause>()
  for at, (id, cause) in causes {
    invariant identical(
      found.map(it => it.cause.id),
      causes[..at].filter(((key, _)) => has_unanswered(key, rows.db)).map(((key, _)) => key),
    )
    invariant every it in found { it.is_true_to(rows.db) }

    toll = scoring.unanswered_toll(id, rows.fixes, rows.log, rows.answered)
    if not toll.incident_ids.is_empty() {
      found.push(UnansweredCause {
        cause: CauseTag(id, cause),
        toll,
        fixes: defeated_rows(rows, id),
      })
    }
  }

  spec unsorted = found
  shown = found.sorted_by(it => (-it.toll.minutes, order_on_board(it.cause.name)))
  proof permutation_map(shown, unsorted, it => it.cause.id)
  shown
}

fn defeated_rows(rows: Listing, cause_id: CauseId) -> List<FixRow> {
  claim if succeeds { are_the_defeated(result, cause_id, rows.db) }

  defeated = rows.fixes.filter(((_, fix)) => {
    fix.promise.cause_id == cause_id and scoring.needs_answer(fix, rows.log, rows.answered)
  })

  rows.fix_rows(defeated).sorted_by(row => finish_of(row)).reversed()
}

fn finish_of(row: FixRow) -> Moment { row.done_at else panic("only a finished fix is defeated") }

// ## The repeats

// "Lost while waiting" adds these up, so none may be missing or there twice.
spec fn are_the_repeats(shown: [IncidentRow], db: State) -> Bool {
  counted = db.saved_incidents().filter(((_, incident)) => is_repeat(incident, db))
  shown.map(row => row.id) == counted.map(((id, _)) => id)
    and every row in shown { row.is_true_to(db) }
}

spec fn is_repeat(incident: Incident, db: State) -> Bool {
  any (_, fix) in db.saved_fixes() {
    fix.status is :open and scoring.is_charged(incident, fix.promise.cause_id, fix.promise.at)
  }
}

fn repeats(rows: Listing, ranked: [FixRow]) -> List<IncidentRow> {
  proved require is_the_ranking(ranked, rows.db)
  claim if succeeds { are_the_repeats(result, rows.db) }

  counted = Set.of(ranked.flat_map(row => row.since_promise.incident_ids))
  prove every (id, incident) in rows.log { counted.has(id) == is_repeat(incident, rows.db) } by {
    ranking_names_the_repeats(ranked, rows.db, id, incident)
  }

  proof filter_same(
    rows.log,
    ((id, _)) => counted.has(id),
    ((_, incident)) => is_repeat(incident, rows.db),
  )
  rows.incident_rows(rows.log.filter(((id, _)) => counted.has(id)))
}

// Some ranked row names an incident if, and only if, it counts against an open fix.
proof fn ranking_names_the_repeats(
  ranked: [FixRow],
  db: State,
  id: IncidentId,
  incident: Incident,
) {
  require is_the_ranking(ranked, db) and identical(db.saved_incident(id), some(incident))
  claim is_repeat(incident, db) == any row in ranked { row.since_promise.incident_ids.has(id) }

  prove every row in ranked {
    row.since_promise.incident_ids.has(id)
      == scoring.is_charged(incident, row.cause.id, row.promised_at)
  } by {
    listing.toll_names_the_charged(
      row.since_promise, db, row.cause.id, row.promised_at, id, incident,
    )
  }

  // Each ranked row is an open fix, and each open fix has a row.
  open_ids = db.saved_fixes().filter(((_, fix)) => fix.status is :open).map(((fix_id, _)) => fix_id)
  ranked_ids = ranked.map(row => row.id)
  prove every row in ranked {
    ranked_ids.has(row.id) and open_ids.has(row.id) and db.saved_fix(row.id)?.status == :open
  }

  prove every (fix_id, fix) in db.saved_fixes() {
    if fix.status is :open {
      open_ids.has(fix_id) and ranked_ids.has(fix_id) and any row in ranked { row.id == fix_id }
    }
  }
}

// ## The causes with nothing promised

// Each cause on the list that has an unpromised incident is there once, and the worst comes first.
spec fn are_the_unpromised_causes(shown: [UnpromisedCause], db: State) -> Bool {
  neglected = db.saved_causes().filter(((id, cause)) => is_neglected(id, cause, db))
  is_permutation(shown.map(it => it.cause.id), neglected.map(((id, _)) => id))
    and every it in shown { it.toll.adds_up(unpromised_in(db, it.cause.id)) }
    and every i in 1..shown.size { shown[i - 1].toll.minutes >= shown[i].toll.minutes }
}

spec fn is_neglected(id: CauseId, cause: Cause, db: State) -> Bool {
  not cause.is_retired and unpromised_in(db, id).size > 0
}

spec fn unpromised_in(db: State, cause_id: CauseId) -> [(IncidentId, Incident)] {
  acceptances =
    db.saved_standing_answers().filter(((_, answer)) => answer.decision is :acceptance(_))
  scoring.left_without_a_fix(db.saved_incidents(), cause_id, db.saved_fixes(), acceptances)
}

fn unpromised_causes(rows: Listing, causes: [(CauseId, Cause)]) -> List<UnpromisedCause> {
  proved require identical(causes, rows.db.saved_causes())
  claim are_the_unpromised_causes(result, rows.db)

  accepted = Cover(rows.answered.answers.filter(((_, answer)) => answer.decision is :acceptance(_)))
  var found = List<UnpromisedCause>()
  for at, (id, cause) in causes {
    invariant identical(
      found.map(it => it.cause.id),
      causes[..at].filter(((key, row)) => is_neglected(key, row, rows.db)).map(((key, _)) => key),
    )
    invariant every it in found { it.toll.adds_up(unpromised_in(rows.db, it.cause.id)) }

    if not cause.is_retired
        and scoring.unpromised_toll(id, rows.fixes, rows.log, accepted) is some(toll) {
      found.push(UnpromisedCause { cause: CauseTag(id, cause), toll })
    }
  }

  spec unsorted = found
  shown = found.sorted_by(it => -it.toll.minutes)
  proof permutation_map(shown, unsorted, it => it.cause.id)
  shown
}
