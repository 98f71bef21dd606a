// What someone is told when another person's change gets their form refused. Each scene starts on
// March 26 of the month in march.tests.
import calls { Seen }
import test_tabs { BrowserTab, css }
import server/scenarios { wait }
import ./causes
import ./fix_queries
import ./fixes { work_for }
import ./incident_queries
import ./incidents { correct_as }
import ./main { play }
import ./march { Team, certificate, deploy, live_through_march }
import ./model { Report }
import ./people
import ./screens { messages, work_form }

with scenarios, test_tabs

const words = "Some careful words"
const retired = "“Expired certificate” has been retired. Pick another cause."
const taken_off = "That isn't one of this incident's causes."
const cant_sign_in = "That person can't sign in. Pick another owner."

fn disable_bo(team: Team) {
  team.lee.send(Server.people.set_disabled(work_for(team.bo, words).owner_id, true))
}

fn take_disk_off(team: Team) {
  correct_as(team.lee, 4, it => Report { ..it, cause_ids: [deploy] })
}

fn expect_refusal(team: Team, tab: BrowserTab, button: Str, reason: Str) {
  saved = team.lee.send(Server.fix_queries.all())
  tab.click(button)
  for pause in [0s, 1m] {
    wait(pause)
    expect messages(tab) == [reason] and tab.value("What will be done") == words
  }

  expect team.lee.send(Server.fix_queries.all()) == saved
}

test "a promise for a cause that has just been retired says so" {
  address = each("/fixes", "/incidents/7")
  play(() => {
    team = live_through_march()
    tab = work_form(team.ann, address, "Promise a fix", words, cause: "Expired certificate")
    if address == "/incidents/7" { tab.click("This is the follow-up") }
    team.lee.send(Server.causes.set_retired(certificate, true))
    expect_refusal(team, tab, "Promise it", retired)
  })
}

test "a promise for a cause that has just been taken off its incident says so" {
  play(() => {
    team = live_through_march()
    tab = work_form(team.ann, "/incidents/4", "Promise a fix", words, cause: "Full disk")
    take_disk_off(team)
    expect_refusal(team, tab, "Promise it", taken_off)
  })
}

test "a handover to someone who has just been disabled says so, and can go to someone else" {
  play(() => {
    team = live_through_march()
    tab = work_form(team.ann, "/fixes/1", "Reword or hand over", words)
    disable_bo(team)
    expect_refusal(team, tab, "Save", cant_sign_in)
    tab.type("Who owns it", "Lee")
    tab.click("Save")
    expect team.ann.send(Server.fix_queries.details(1)).fix.owner_name == "Lee"
  })
}

// ## Each form for a fix, and each change that can get it refused

// `opens` is the button that opens it, and `saves` the one that sends it.
table Form     | address: Str   | opens: Str                       | cause: Str?           | saves: Str {
  on_fixes     | "/fixes"       | "Promise a fix"                  | "Expired certificate" | "Promise it"
  on_cause     | "/causes/3"    | "Promise a fix"                  | "Expired certificate" | "Promise it"
  in_review    | "/incidents/4" | "Promise a fix"                  | "Full disk"           | "Promise it"
  as_follow_up | "/incidents/7" | "Promise a fix"                  | "Expired certificate" | "Promise it"
  as_answer    | "/"            | "Answer for Expired certificate" | none                  | "Save the answer"
  handover     | "/fixes/1"     | "Reword or hand over"            | none                  | "Save"
}

type Change = retire | take_off | withdraw | disable | drop

fn make_change(team: Team, change: Change) {
  lee = team.lee
  match change {
    :retire => lee.send(Server.causes.set_retired(certificate, true))
    :take_off => take_disk_off(team)
    :withdraw => {
      seen = Seen.of(lee.send(Server.incident_queries.review(4)).report)
      lee.send(Server.incidents.withdraw(4, seen, "A drill"))
    }
    :disable => disable_bo(team)
    :drop => lee.send(Server.fixes.drop(1, Seen.of(work_for(team.ann, "Alert at 80% full")), "No"))
  }
}

const no_fix_now = "This cause has been retired, so no fix can be promised for it."

const clashes: List<(Form, Change, Text)> = [
  (:on_fixes, :retire, retired),
  (:on_fixes, :disable, cant_sign_in),
  (:on_cause, :retire, retired),
  (:in_review, :take_off, taken_off),
  (:in_review, :withdraw, "This incident has been withdrawn."),
  (:as_follow_up, :retire, no_fix_now),
  (:as_follow_up, :disable, cant_sign_in),
  (:as_answer, :retire, no_fix_now),
  (:as_answer, :disable, cant_sign_in),
  (:handover, :disable, cant_sign_in),
  (:handover, :drop, "This fix has been dropped."),
]

test "a refusal's reason stays until its own field is changed, or the form is sent or closed" {
  set_time_limit(5m)
  (form, change, reason) = clashes[each(0..clashes.size)]
  ending = each("another choice", "another try", "Cancel")
  play(() => {
    team = live_through_march()
    tab = work_form(team.ann, form.address, form.opens, words, cause: form.cause)
    make_change(team, change)
    expect_refusal(team, tab, form.saves, reason)
    tab.type("What will be done", "Other words")
    if change is not :disable { tab.type("Who owns it", "Lee") }
    if change is :disable and form is :on_fixes { tab.type("The cause it fixes", "DNS") }
    expect messages(tab) == [reason]

    if ending == "another try" {
      tab.click(form.saves)
      wait(1m)
      expect messages(tab).size == 1 and tab.value("What will be done") == "Other words"
      return
    }

    match (ending[..], form, change) {
      ("another choice", _, :disable) => tab.type("Who owns it", "Lee")
      ("another choice", :on_fixes | :in_review, :retire | :take_off) =>
        tab.type("The cause it fixes", "Bad deploy")
      else => tab.click("Cancel")
    }

    expect messages(tab) == [] and tab.texts(css("#notices")) == []
  })
}
