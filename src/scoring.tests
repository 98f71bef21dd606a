import ./model { Comeback, Promise, Report, Status, Work }

const disk = 1
const dns = 2

fn day(number: Int) -> Moment { Moment.epoch() + 24h * number }

fn outage(began: Moment, minutes: Int, cause_ids: List<CauseId>) -> Incident {
  Incident { report: Report { title: "Down", began, minutes, cause_ids }, recorder_id: "ann" }
}

fn promised(at: Moment, cause_id: CauseId, status: Status = :open) -> Fix {
  Fix { promise: Promise { at, cause_id }, work: Work { title: "Alert", owner_id: "ann" }, status }
}

test "an incident counts once, and only if it shares the cause and began after the promise" {
  log = [
    (1, outage(day(20), 1, [disk, disk])),
    (2, outage(day(10) - 1m, 2_000, [disk])),  // It was still going on at the promise.
    (3, outage(day(10), 4, [disk])),
    (4, outage(day(10) + 1ms, 8, [dns, disk])),
    (5, outage(day(30), 16, [dns])),
    (6, Incident { ..outage(day(30), 32, [disk]), is_withdrawn: true }),
    (7, outage(day(2_000_000), 64, [disk])),
  ]
  expect toll(log, disk, day(10)) == Toll { minutes: 73, incident_ids: [1, 4, 7] }
  expect toll([], disk, day(10)) == Toll { minutes: 0, incident_ids: [] }
}

test "open fixes rank by minutes and not by incidents, and then by age" {
  log = [
    (1, outage(day(5), 10, [disk])),
    (2, outage(day(6), 10, [disk])),
    (3, outage(day(7), 30, [dns])),
  ]
  fixes = [
    (1, promised(day(9), dns)),
    (2, promised(day(2), disk)),
    (3, promised(day(1), disk)),
    (4, promised(day(3), dns)),
    (5, promised(day(0), dns, status: :dropped)),
    (6, promised(day(0), dns, status: :done(day(1)))),
  ]
  expect ranking(fixes, log).map(it => (it.id, it.toll.minutes))
    == [(4, 30), (3, 20), (2, 20), (1, 0)]
  expect ranking(fixes, log).map(it => it.toll.incident_ids) == [[3], [1, 2], [1, 2], []]
  expect ranking([], log).is_empty()
}

test "a cause has only come back if it struck after the fix was finished" {
  log = [(1, outage(day(5), 10, [disk])), (2, outage(day(8), 20, [disk]))]
  fixes = [
    (1, promised(day(1), disk, status: :done(day(6)))),
    (2, promised(day(1), disk, status: :done(day(8)))),
    (3, promised(day(2), disk, status: :done(day(3)))),
    (4, promised(day(1), dns, status: :done(day(2)))),
    (5, promised(day(1), disk, status: :dropped)),
    (6, promised(day(1), disk)),
  ]
  found = fixes.filter_map(((id, fix)) => toll_since_done(fix, log).map(it => (id, copy it)))
  expect found.map(((id, it)) => (id, it.minutes)) == [(1, 20), (3, 30)]
  expect found.map(((_, it)) => it.incident_ids) == [[2], [1, 2]]
}

// Has one answer for each of these, which are given as a cause, an incident and its length.
fn covering(named: [(CauseId, IncidentId, Int)]) -> Cover {
  Cover(named.map(((cause_id, incident_id, minutes)) => {
    comebacks: List<Comeback> = [Comeback { incident_id, minutes }]
    (1, Answer { at: day(9), author_id: "lee", cause_id, comebacks, decision: :acceptance("Rare") })
  }))
}

test "a cause's comebacks are counted once, from its earliest finish" {
  log = [
    (1, outage(day(8), 1, [disk, dns])),
    (2, outage(day(3), 2, [disk])),
    (3, outage(day(3) + 1ms, 4, [disk])),
    (4, Incident { ..outage(day(8), 8, [disk]), is_withdrawn: true }),
  ]
  fixes = [
    (1, promised(day(1), dns, status: each(Status.open, Status.dropped))),
    (2, promised(day(1), disk, status: :done(day(5)))),
    (3, promised(day(2), disk, status: :done(day(3)))),
    (4, promised(day(2), disk, status: :done(day(9)))),
  ]
  expect unanswered_toll(disk, fixes, log, covering([]))
    == Toll { minutes: 5, incident_ids: [1, 3] }
  expect unanswered_toll(dns, fixes, log, covering([])).incident_ids == []
}

test "an answer covers an incident for its own cause, and only up to the length that it named" {
  (log, fixes) =
    ([(1, outage(day(8), 55, [disk, dns]))], [(1, promised(day(1), disk, status: :done(day(2))))])
  expect unanswered_toll(disk, fixes, log, covering([(disk, 1, each(55, 56))])).minutes == 0
  expect unanswered_toll(disk, fixes, log, covering([
    (disk, 1, 54),
    (dns, 1, 55),
    (disk, 2, 55),
  ])).minutes == 55
  expect unanswered_toll(disk, fixes, log, covering([(disk, 1, 30), (disk, 1, 30)])).minutes == 55
  expect unanswered_toll(disk, fixes, log, covering([
    (disk, 1, 5),
    (disk, 1, 55),
    (disk, 1, 5),
  ])).minutes == 0
}

test "a cause is unpromised from its latest finish, in whatever order the fixes come" {
  log = [(1, outage(day(8), 20, [disk])), (2, outage(day(5), 10, [disk]))]
  fixes = [
    (1, promised(day(1), dns)),
    (2, promised(day(1), disk, status: :dropped)),
    (3, promised(day(1), disk, status: :done(day(5)))),
    (4, promised(day(2), disk, status: :done(day(3)))),
    (5, promised(day(9), disk, status: each(Status.open, Status.done(day(9))))),
  ]
  nothing = covering([])
  expect unpromised_toll(disk, fixes[..2], log, nothing)
    == Toll { minutes: 30, incident_ids: [1, 2] }
  expect unpromised_toll(disk, fixes[..4], log, nothing) == Toll { minutes: 20, incident_ids: [1] }
  expect unpromised_toll(disk, fixes, log, nothing) is none
    and unpromised_toll(dns, [], log, nothing) is none
  expect unpromised_toll(disk, fixes[..4], log, covering([(disk, 1, 20)])) is none
  expect unpromised_toll(disk, fixes[..4], log, covering([(disk, 1, 19), (dns, 1, 20)]))?.minutes
    == 20
}
