import calls { Edit, Seen }
import server/access_test { Customer }
import server/scenarios { TestClient, anonymous }
import server/two_worlds
import ./account { joined, mailed_code, signed_in }
import ./answers { accept_as, seen_by }
import ./causes { add_cause }
import ./fixes { promise_as, work_for }
import ./incidents { outage, record_as }
import ./main { play }
import ./people { invited }
import ./reset

// This fails if a user can see or change what's another's, or use what's only for leads. It finds
// each export by itself. What the whole team is meant to share is listed here.
test "each route keeps users apart" with scenarios {
  set_time_limit(5m)
  access_test.run(play, set_up_users, [
    :shared("/_calls/account/has_accounts"),
    :shared("/_calls/reset/*"),
    :shared("/_calls/account/teammates"),
    :shared("/_calls/answer_queries/answerable"),
    :shared("/_calls/answer_queries/question"),
    :shared("/_calls/answers/follow_up"),
    :shared("/_calls/answers/promise"),
    :shared("/_calls/board/current"),
    :shared("/_calls/cause_queries/*"),
    :shared("/_calls/causes/list"),
    :shared("/_calls/incident_queries/*"),
    :shared("/_calls/incidents/record"),
    :shared("/_calls/fix_queries/*"),
    :shared("/_calls/fixes/promise"),
    :shared_input("POST /_calls/fixes/revise", "owner_id"),
    :shared_input("POST /_calls/incidents/correct", "cause_ids"),
  ])
}

// The test above lets a `:shared` route send anything. This one plays a scene twice, changing only
// a secret, and fails if any route then sends an outsider something different.
test "only a review lead can tell what someone's email address is" with scenarios {
  set_time_limit(5m)
  two_worlds.run(play, worlds => {
    (admin, (bo, _)) = (signed_in("admin"), invited("bo"))
    _ = worlds.secretly_either(
      owner: admin,
      outsiders: [bo, anonymous()],
      () => admin.post_call(Server.people.invite("Ann", "ann@example.com", :engineer)),
      () => admin.post_call(Server.people.invite("Ann", "amy@example.com", :engineer)),
    )
  })
}

test "an engineer can't tell an email address from that person's work, or from a refusal"
    with scenarios {
  set_time_limit(5m)

  // Bo would be given Sam's own sign-in to repeat, password and all. The test above covers that
  // route.
  two_worlds.run(play, worlds => work_beside_sam(edit worlds), except: [
    "POST /_calls/account/sign_in",
  ])
}

fn work_beside_sam(edit worlds: two_worlds.Worlds) {
  (admin, bo, since) = (signed_in("admin"), joined("bo"), scenarios.checkpoint())
  _ = worlds.secretly_either(
    owner: admin,
    outsiders: [copy bo],
    () => admin.post_call(Server.people.invite("Sam", "ann@example.com", :engineer)),
    () => admin.post_call(Server.people.invite("Sam", "amy@example.com", :engineer)),
  )
  listed = admin.send(Server.people.list()).filter(it => it.name == "Sam")
  login = listed[0].email.cut('@').0
  anonymous().send(Server.reset.set_password(mailed_code(login, since), "a-password"))
  (sam, cause_id) = (signed_in(login), add_cause(admin, "Full disk"))
  (_, sams_work) = promise_as(sam, "Alert", cause_id)
  _ = record_as(sam, outage("Down", 5, [cause_id]))
  for has_left in [true, false] {
    admin.send(Server.people.set_disabled(sams_work.owner_id, has_left))
    reply = bo.post_call(Server.fixes.promise(none, cause_id, sams_work))
    expect reply.status() == if has_left { 400 } else { 200 }
  }
}

test "a visitor, or someone who has left, can't tell that there was an incident" with scenarios {
  set_time_limit(5m)
  two_worlds.run(play, worlds => {
    (admin, (leaver, leaver_id)) = (signed_in("admin"), invited("leaver"))
    admin.send(Server.people.set_disabled(leaver_id, true))
    report = outage("Breach", 5, [add_cause(admin, "Leaked key")])
    _ = worlds.secretly(
      owner: admin,
      outsiders: [leaver, anonymous()],
      () => admin.post_call(Server.incidents.record(report)),
    )
  })
}

const only_for_leads: List<Text> = [
  "/_calls/people/*",
  "/_calls/answers/accept",
  "/_calls/answers/take_back",
  "/_calls/causes/add",
  "/_calls/causes/reword",
  "/_calls/causes/set_retired",
  "/_calls/fixes/drop",
  "/_calls/fixes/revive",
]

// List what a lower role may use after `except`, so that a route that's added later is refused too.
const only_for_admins = """
  /_calls/people/* except /_calls/people/list /_calls/people/invite /_calls/people/withdraw
  /_calls/people/set_disabled
  """

// This is called for each of two users, on one server. If the test can't make an export work, it
// prints a line to add here, and a release waits for that.
fn set_up_users(name: Str) -> Customer {
  (user, signed_out, admin) = (joined(name), joined("old-{name}"), signed_in("admin"))
  expect signed_out.post("/_calls/sign_out", "").status() == 204
  ((lead, _), (leaver, leaver_id)) = (invited("lead-{name}", :lead), invited("left-{name}", :lead))
  cause_id = add_cause(lead, "{name}'s cause")
  use_incidents(user, name, [cause_id, add_cause(lead, "{name}'s other cause")])
  use_fixes(user, lead, name, cause_id)
  use_answers(user, lead, name, cause_id)
  Customer {
    people: [user],
    staff: [copy admin, copy lead],  // They may see every user's data.
    staff_only: only_for_leads,
    refused: [(signed_out, "/_calls/account/me"), (lead, only_for_admins)],
    leavers: [(leaver, admin.new_call(Server.people.set_disabled(leaver_id, true)))],
  }
}

// The test can't make up these calls, since their arguments have to agree with what's saved.
fn use_incidents(user: TestClient, name: Str, cause_ids: List<CauseId>) {
  first = outage("{name}'s outage", 5, cause_ids)
  second = outage("{name}'s outage", 6, cause_ids)
  id = record_as(user, first)
  _ = user.send(Server.incidents.correct(id, Edit.of(first, second)))
  user.send(Server.incidents.withdraw(id, Seen.of(second), "A duplicate"))
  user.send(Server.incidents.restore(id, Seen.of(second)))
}

fn use_fixes(user: TestClient, lead: TestClient, name: Str, cause_id: CauseId) {
  (id, first) = promise_as(user, "{name}'s fix", cause_id)
  second = work_for(user, "{name}'s better fix")
  _ = user.send(Server.fixes.revise(id, Edit.of(first, second)))
  lead.send(Server.fixes.drop(id, Seen.of(second), "Too costly"))
  lead.send(Server.fixes.revive(id, Seen.of(second)))
  user.send(Server.fixes.finish(id, Seen.of(second), "Shipped"))
}

// The cause has a finished fix by now, so each outage here is a comeback.
fn use_answers(user: TestClient, lead: TestClient, name: Str, cause_id: CauseId) {
  scenarios.wait(2m)
  (report, work) =
    (outage("{name}'s comeback", 5, [cause_id]), work_for(user, "{name}'s follow-up"))
  _ = record_as(user, report)
  fix_id = user.send(Server.answers.promise(none, cause_id, seen_by(user, cause_id), work))
  _ = record_as(user, report)
  user.send(Server.answers.follow_up(cause_id, seen_by(user, cause_id), fix_id))
  _ = record_as(user, report)
  accept_as(lead, cause_id)
}
