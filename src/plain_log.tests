// Runs generated steps on the server and on a plain log that's written from NOTES.md. The proofs
// would pass a server that refused a fair request, or saved something other than what was asked.
import calls { Edit, Seen }
import server/scenarios { TestClient, wait }
import ./causes { add_cause }
import ./incidents { outage }
import ./main { play }
import ./model { Comeback, Report, Work }
import ./people { invited }
import ./answer_queries
import ./answers
import ./fixes
import ./board
import ./fix_queries
import ./incident_queries
import ./cause_queries

type Person = lee | ann | bo      // Lee is the review lead.
type Id = Int where 1 <= it <= 3  // With only three, steps often meet on one row.
type StepsAgo = Int where 0 <= it <= 8
data Outage { causes: (Id, Id), minutes: model.Minutes, steps_ago: StepsAgo }

type Action =
  | record(Outage)
  | correct(Id, Outage)
  | withdraw(Id)
  | restore(Id)
  | promise(cause: Id, owner: Person)
  | hand_over(fix: Id, owner: Person)
  | finish(Id)
  | drop(Id)
  | revive(Id)
  | set_retired(Id, Bool)
  | answer(cause: Id, choice: Choice, is_late: Bool)  // A late one's form opened a step earlier.
  | take_back(Id)
  | promise_in_review(incident: Id, cause: Id, box: Tick)

type Tick = unticked | ticked | ticked_late

type Choice = open_fix(FixNumber) | new_fix(Person) | accept
type FixNumber = Int where 1 <= it <= 5

type Steps = List<(Person, Action)> where it.size <= 40

// A time is a step's number. An outage begins half a step before the one that `began` names.
data PlainIncident {
  report: Report,
  began: Int,
  recorder: Person,
  counts: Bool,
  history: List<Text>,
}

type PlainStatus = open | done(Int) | dropped

data PlainFix {
  cause: Id,
  owner: Person,
  promised: Int,
  review: Int?,
  status: PlainStatus,
  history: List<Text>,
}

// An acceptance has no fix.
data PlainAnswer { cause: Id, shown: List<Comeback>, fix: Int?, is_taken_back: Bool = false }

data PlainLog {
  team: List<(TestClient, Text)>,
  now: Int = 0,
  retired: List<Bool> = [false, false, false],
  incidents: List<PlainIncident> = [],
  fixes: List<PlainFix> = [],
  answers: List<PlainAnswer> = [],
  earlier_lists: List<List<Comeback>> = [],  // each cause's unanswered ones, before the last step
}

const opening: List<(Person, Action)> = [
  (:bo, :promise(1, :ann)),
  (:bo, :promise(2, :lee)),
  (:ann, :record(Outage { causes: (1, 2), minutes: 10, steps_ago: 0 })),
  (:bo, :record(Outage { causes: (2, 3), minutes: 25, steps_ago: 2 })),
]

test "the server agrees with a plain log" (steps: Steps) with scenarios {
  set_time_limit(5m)
  compare(steps)
}

// After the opening, this gives the first two causes a comeback, and the first an open fix too.
const coming_back: List<(Person, Action)> = [
  (:ann, :finish(1)),
  (:lee, :finish(2)),
  (:bo, :record(Outage { causes: (1, 2), minutes: 20, steps_ago: 0 })),
  (:bo, :promise(1, :bo)),
]

test "it does so once causes have come back" (steps: Steps) with scenarios {
  set_time_limit(5m)
  compare(coming_back + steps)
}

test "it does so when everyone tries every answer in turn" with scenarios {
  set_time_limit(2m)
  longer = Outage { causes: (1, 2), minutes: 21, steps_ago: 0 }
  actions: List<Action> = [
    :answer(2, :open_fix(3), false),
    :answer(2, :open_fix(2), false),
    :answer(1, :open_fix(3), false),
    :answer(2, :accept, false),
    :drop(3),
    :answer(1, :open_fix(3), false),
    :revive(3),
    :correct(3, longer),
    :answer(1, :new_fix(:ann), false),
    :finish(3),
    :correct(3, Outage { ..longer, minutes: 19 }),
    :withdraw(3),
    :restore(3),
    :take_back(3),
    :take_back(1),
    :answer(1, :new_fix(:bo), true),
    :record(longer),
    :take_back(2),
    :set_retired(2, true),
    :answer(2, :new_fix(:bo), false),
    :answer(2, :accept, false),
  ]
  compare(coming_back + by_everyone(actions))
}

test "it does so when everyone tries promising in a review" with scenarios {
  set_time_limit(2m)
  again = Outage { causes: (1, 2), minutes: 21, steps_ago: 0 }
  actions: List<Action> = [
    :promise_in_review(3, 1, :unticked),
    :promise_in_review(1, 1, :ticked),
    :promise_in_review(3, 3, :ticked),
    :promise_in_review(3, 1, :ticked_late),
    :correct(3, again),
    :record(again),
    :promise_in_review(3, 2, :ticked_late),
    :promise_in_review(3, 1, :ticked),
    :take_back(1),
    :withdraw(3),
    :promise_in_review(3, 1, :ticked),
    :restore(3),
    :promise_in_review(3, 1, :ticked),
  ]
  compare(coming_back + by_everyone(actions))
}

test "it does so when everyone tries everything in turn" with scenarios {
  again = Outage { causes: (1, 3), minutes: 7, steps_ago: 0 }
  actions: List<Action> = [
    :set_retired(2, true),
    :drop(2),
    :finish(2),
    :hand_over(2, :ann),
    :set_retired(2, true),
    :revive(2),
    :promise(2, :bo),
    :correct(2, Outage { ..again, causes: (2, 2) }),
    :set_retired(2, false),
    :revive(2),
    :hand_over(1, :bo),
    :finish(1),
    :drop(1),
    :record(again),
    :withdraw(1),
    :correct(1, again),
    :restore(1),
    :correct(1, again),
    :promise(1, :ann),
  ]
  compare(by_everyone(actions))
}

fn by_everyone(actions: [Action]) -> List<(Person, Action)> {
  var steps = List<(Person, Action)>()
  for action in actions {
    for person in Person.all.reversed() { steps.push((person, action)) }
  }

  steps
}

fn compare(steps: [(Person, Action)]) {
  play(() => {
    var log = PlainLog { team: [invited("lee", :lead), invited("ann"), invited("bo")] }
    for id in 1..=3 { _ = add_cause(log.team[0].0, "Cause {id}") }
    for (person, action) in opening + steps {
      wait(1h)
      log.now += 1
      lists = [1, 2, 3].map(cause => log.unanswered(cause))
      log.take_step(person, action)
      log.earlier_lists = lists
      log.check_board()
      log.check_comebacks()
      for id in 1..=min(3, log.incidents.size) { log.check_answerable(id) }
    }

    log.check_other_screens()
  })
}

// ## The steps

// Expects the call to be accepted if it's fair, and otherwise refused, and returns which.
fn is_accepted(reply: scenarios.Reply, may: Bool, is_valid: Bool = true) -> Bool {
  expect reply.status() == if not may { 403 } else if is_valid { 200 } else { 400 }
  may and is_valid
}

fn PlainLog.report(self, told: Outage) -> Report {
  (first, second) = told.causes
  causes: List<Int> = if first == second { [first] } else { [first, second] }
  outage("Step {@now}", told.minutes, causes, ago: 1h * told.steps_ago + 30m)
}

fn PlainLog.work(self, owner: Person) -> Work {
  Work { title: "Mend it", owner_id: @team[Int(owner)].1 }
}

fn PlainLog.take_step(edit self, person: Person, action: Action) {
  client = copy @team[Int(person)].0
  match action {
    :record(told) => {
      report = @report(told)
      reply = client.post_call(Server.incidents.record(report))
      if is_accepted(reply, true, is_valid: report.cause_ids.all(id => not @retired[id - 1])) {
        (began, entry) = (@now - told.steps_ago, "{person.name} recorded it")
        @incidents.push(PlainIncident {
          report,
          began,
          recorder: person,
          counts: true,
          history: [entry],
        })
      }
    }
    :promise(cause, owner) => {
      reply = client.post_call(Server.fixes.promise(none, cause, @work(owner)))
      if is_accepted(reply, true, is_valid: not @retired[cause - 1]) {
        @add_fix(person, cause, owner)
      }
    }
    :set_retired(cause, is_retired) => {
      reply = client.post_call(Server.causes.set_retired(cause, is_retired))
      is_in_use = @fixes.any(fix => fix.cause == cause and fix.status is :open)
      if is_accepted(reply, person is :lee, is_valid: not (is_retired and is_in_use)) {
        @retired[cause - 1] = is_retired
      }
    }
    :correct(id, _) | :withdraw(id) | :restore(id) =>
      @change_incident(client, person, min(id, @incidents.size), action)
    :hand_over(id, _) | :finish(id) | :drop(id) | :revive(id) =>
      @change_fix(client, person, min(id, @fixes.size), action)
    :answer(cause, choice, is_late) => @answer(client, person, cause, choice, is_late)
    :promise_in_review(id, cause, box) =>
      @promise_in_review(client, person, min(id, @incidents.size), cause, box)
    :take_back(id) => {
      reply = client.post_call(Server.answers.take_back(id, "A mistake"))
      if id > @answers.size {
        expect reply.status() == if person is :lee { 404 } else { 403 }
      } else if is_accepted(reply, person is :lee, is_valid: not @answers[id - 1].is_taken_back) {
        @answers[id - 1].is_taken_back = true
      }
    }
  }
}

fn PlainLog.answer(
  edit self,
  client: TestClient,
  person: Person,
  cause: Id,
  choice: Choice,
  is_late: Bool,
) {
  waiting = @unanswered(cause)
  shown = if is_late { copy @earlier_lists[cause - 1] } else { copy waiting }
  seen = Seen.of(shown)
  var fix: Int? = none
  (reply, may, is_valid) = match choice {
    :open_fix(number) => {
      id = min(number, @fixes.size)
      fix = id
      is_open_here = @fixes[id - 1].cause == cause and @fixes[id - 1].status is :open
      (client.post_call(Server.answers.follow_up(cause, seen, id)), true, is_open_here)
    }
    :new_fix(owner) => {
      fix = @fixes.size + 1
      (
        client.post_call(Server.answers.promise(none, cause, seen, @work(owner))),
        true,
        not @retired[cause - 1],
      )
    }
    :accept => (client.post_call(Server.answers.accept(cause, seen, "Rare")), person is :lee, true)
  }

  if not is_accepted(
    reply,
    may,
    is_valid: is_valid and shown == waiting and not waiting.is_empty(),
  ) {
    return
  }

  if choice is :new_fix(owner) { @add_fix(person, cause, owner) }
  @answers.push(PlainAnswer { cause, shown, fix })
}

fn PlainLog.promise_in_review(
  edit self,
  client: TestClient,
  person: Person,
  id: Int,
  cause: Id,
  box: Tick,
) {
  waiting = @unanswered(cause)
  shown = if box is :ticked_late { copy @earlier_lists[cause - 1] } else { copy waiting }
  (reply, is_valid) = if box is :unticked {
    (
      client.post_call(Server.fixes.promise(id, cause, @work(person))),
      @incidents[id - 1].strikes(cause, long_ago),
    )
  } else {
    (
      client.post_call(Server.answers.promise(id, cause, Seen.of(shown), @work(person))),
      shown == waiting and waiting.any(it => it.incident_id == id),
    )
  }

  if not is_accepted(reply, true, is_valid: is_valid and not @retired[cause - 1]) { return }
  @add_fix(person, cause, person, review: id)
  if box is not :unticked {
    @answers.push(PlainAnswer { cause, shown, fix: @fixes.size })
  }
}

fn PlainLog.add_fix(edit self, person: Person, cause: Id, owner: Person, review: Int? = none) {
  entry = "{person.name} recorded the promise"
  @fixes.push(PlainFix { cause, owner, promised: @now, review, status: :open, history: [entry] })
}

fn PlainLog.change_incident(
  edit self,
  client: TestClient,
  person: Person,
  id: Int,
  action: Action,
) {
  was = copy @incidents[id - 1]
  var now = copy was
  (reply, is_valid, deed) = match action {
    :correct(_, told) => {
      (now.report, now.began) = (@report(told), @now - told.steps_ago)
      may_pick =
        now.report.cause_ids.all(it => was.report.cause_ids.has(it) or not @retired[it - 1])
      precedes_review = @fixes.all(fix => fix.review != id or now.began <= fix.promised)
      call = Server.incidents.correct(id, Edit.of(was.report, now.report))
      (client.post_call(call), was.counts and may_pick and precedes_review, "corrected it")
    }
    :withdraw(_) => {
      now.counts = false
      call = Server.incidents.withdraw(id, Seen.of(was.report), "A drill")
      (client.post_call(call), was.counts, "withdrew it")
    }
    else => {
      now.counts = true
      call = Server.incidents.restore(id, Seen.of(was.report))
      (client.post_call(call), not was.counts, "restored it")
    }
  }

  now.history.push("{person.name} {deed}")
  if is_accepted(reply, person is :lee or person == was.recorder, is_valid: is_valid) {
    @incidents[id - 1] = now
  }
}

fn PlainLog.change_fix(edit self, client: TestClient, person: Person, id: Int, action: Action) {
  var fix = copy @fixes[id - 1]
  (seen, is_open, is_own) = (Seen.of(@work(fix.owner)), fix.status is :open, person == fix.owner)
  match action {
    :hand_over(_, owner) => {
      reply = client.post_call(Server.fixes.revise(id, Edit.of(@work(fix.owner), @work(owner))))
      if not is_accepted(reply, is_open and (is_own or person is :lee)) or owner == fix.owner {
        return
      }

      fix.owner = owner
      fix.history.push("{person.name} changed it")
    }
    :finish(_) => {
      reply = client.post_call(Server.fixes.finish(id, seen, ""))
      if not is_accepted(reply, is_open and is_own) { return }
      fix.status = :done(@now)
      fix.history.push("{person.name} marked it done")
    }
    :drop(_) => {
      reply = client.post_call(Server.fixes.drop(id, seen, "Too costly"))
      if not is_accepted(reply, is_open and person is :lee) { return }
      fix.status = :dropped
      fix.history.push("{person.name} dropped it")
    }
    else => {
      reply = client.post_call(Server.fixes.revive(id, seen))
      may = fix.status is :dropped and person is :lee
      if not is_accepted(reply, may, is_valid: not @retired[fix.cause - 1]) { return }
      fix.status = :open
      fix.history.push("{person.name} brought it back")
    }
  }

  @fixes[id - 1] = fix
}

// ## What the screens are sent

fn PlainIncident.strikes(self, cause: Int, since: Int) -> Bool {
  @counts and @began > since and @report.cause_ids.has(cause)
}

fn PlainLog.minutes(self, cause: Int, since: Int) -> Int {
  @incidents.filter(it => it.strikes(cause, since)).sum(it => it.report.minutes)
}

fn PlainLog.stands(self, answer: PlainAnswer) -> Bool {
  not answer.is_taken_back and not (answer.fix is some(id) and @fixes[id - 1].status is :dropped)
}

// The cause's incidents since then, without those that one of these answers stands for.
fn PlainLog.left_by(self, given: [PlainAnswer], cause: Int, since: Int) -> List<Comeback> {
  var left = List<Comeback>()
  for index, incident in @incidents {
    if incident.strikes(cause, since) {
      left.push(Comeback { incident_id: index + 1, minutes: incident.report.minutes })
    }
  }

  for answer in given {
    if answer.cause != cause or not @stands(answer) { continue }
    for named in answer.shown {
      left.retain(it => it.incident_id != named.incident_id or it.minutes > named.minutes)
    }
  }

  left
}

fn PlainLog.unanswered(self, cause: Int) -> List<Comeback> {
  for step in 0..=@now {
    if @fixes.any(fix => fix.cause == cause and fix.status == :done(step)) {
      return @left_by(@answers, cause, step)
    }
  }

  []
}

const long_ago = -100

fn PlainLog.check_board(self) {
  var ranked = List<(Int, Int)>(), came_back = List<(Int, Int)>(), unpromised = List<(Int, Int)>()
  var promised_until = [long_ago; 3]
  for index, fix in @fixes {
    if fix.status is :open {
      ranked.push((index + 1, @minutes(fix.cause, fix.promised)))
      promised_until[fix.cause - 1] = @now
    } else if fix.status is :done(at) {
      is_named = not @left_by(@answers, fix.cause, at).is_empty()
      came_back.push((index + 1, if is_named { @minutes(fix.cause, at) } else { 0 }))
      promised_until[fix.cause - 1] = max(promised_until[fix.cause - 1], at)
    }
  }

  for cause in 1..=3 {
    if not @retired[cause - 1] {
      left = @left_by(@answers.filter(it => it.fix is none), cause, promised_until[cause - 1])
      unpromised.push((cause, left.sum(it => it.minutes)))
    }
  }

  reader = @team[2].0
  shown = reader.send(Server.board.current())
  expect shown.ranked.map(it => (it.id, it.since_promise.minutes)) == ranked.sorted_by(it => -it.1)
  expect shown.finished_count == came_back.size
  named = shown.came_back.flat_map(row => row.fixes.map(it => (it.id, it.comeback?.minutes else 0)))
  expect named.sorted() == costly(came_back).sorted()
  expect shown.unpromised.map(it => (it.cause.id, it.toll.minutes)) == costly(unpromised)
}

fn PlainLog.check_comebacks(self) {
  reader = @team[2].0
  rows = reader.send(Server.board.current()).came_back
  expect rows.map(it => (it.cause.id, it.toll.minutes))
    == costly([1, 2, 3].map(cause => (cause, @unanswered(cause).sum(it => it.minutes))))
  for row in rows {
    waiting = @unanswered(row.cause.id)
    expect answers.seen_by(reader, row.cause.id).value == waiting
    expect row.toll.incident_ids == waiting.map(it => it.incident_id)
    var named = List<Int>()
    for step in reverse 0..=@now {
      index = @fixes.find_where(fix => fix.cause == row.cause.id and fix.status == :done(step))
        else continue
      if waiting.any(it => @incidents[it.incident_id - 1].began > step) { named.push(index + 1) }
    }

    expect row.fixes.map(it => it.id) == named
  }
}

fn PlainLog.check_answerable(self, id: Int) {
  offered = @team[2].0.send(Server.answer_queries.answerable(id))
  for cause in 1..=3 {
    waiting = @unanswered(cause)
    listed = offered.filter(it => it.cause_ids.has(cause)).map(it => it.row.comeback)
    expect listed == if waiting.any(it => it.incident_id == id) { waiting } else { [] }
  }
}

fn costly(scores: [(Int, Int)]) -> List<(Int, Int)> {
  scores.filter(it => it.1 > 0).sorted_by(it => -it.1)
}

fn PlainLog.check_other_screens(self) {
  reader = @team[2].0
  ranked_ids = reader.send(Server.board.current()).ranked.map(it => it.id)
  for index, fix in @fixes {
    details = reader.send(Server.fix_queries.details(index + 1))
    expect details.fix.owner_name == fix.owner.name
    expect details.place == ranked_ids.find(index + 1).map(at => at + 1)
    expect details.history.map(it => "{it.author} {it.deed}") == fix.history
  }

  for index, incident in @incidents {
    review = reader.send(Server.incident_queries.review(index + 1))
    @check_answerable(index + 1)
    expect review.report == incident.report
    expect review.history.map(it => "{it.author} {it.deed}") == incident.history
    expect review.promised.size == @fixes.count(fix => fix.review == index + 1)
    expect review.answers.size
      == @answers.count(it => it.shown.any(named => named.incident_id == index + 1))
    expect review.outstanding.size + review.defeated.size
      == @fixes.count(fix => incident.strikes(fix.cause, fix.promised))
    expect review.defeated.size
      == @fixes.count(fix => fix.status is :done(at) and incident.strikes(fix.cause, at))
  }

  for cause in 1..=3 {
    totals = reader.send(Server.cause_queries.details(cause)).totals
    expect totals.minutes == @minutes(cause, long_ago)
    expect totals.incident_count == @incidents.count(it => it.strikes(cause, long_ago))
    expect totals.open_fixes == @fixes.count(fix => fix.cause == cause and fix.status is :open)
  }
}
