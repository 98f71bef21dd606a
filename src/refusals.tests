// What someone is told when another person's change gets their form refused. Each scene starts on
// March 26 of the month in march.tests.
import test_tabs { BrowserTab, css }
import server/scenarios { TestClient, wait }
import ./answers { correct_as }
import ./causes
import ./fix_queries
import ./fixes { work_for }
import ./main { play }
import ./march { Team, certificate, deploy, live_through_march }
import ./model { Report }
import ./people

with scenarios, test_tabs

const words = "Some careful words"
const retired = "“Expired certificate” has been retired. Pick another cause."
const taken_off = "That isn't one of this incident's causes."
const cant_sign_in = "That person can't sign in. Pick another owner."

fn messages(tab: BrowserTab) -> List<Text> { tab.texts(css(".form-error, .field-error")) }

fn promise_form(person: TestClient, address: Str, cause: Str) -> BrowserTab {
  tab = person.open_tab(address)
  tab.click("Promise a fix")
  tab.type("What will be done", words)
  tab.type("The cause it fixes", cause)
  tab.type("Who owns it", "Bo")
  tab
}

fn handover_form(owner: TestClient) -> BrowserTab {
  tab = owner.open_tab("/fixes/1")
  tab.click("Reword or hand over")
  tab.type("What will be done", words)
  tab.type("Who owns it", "Bo")
  tab
}

fn disable_bo(team: Team) {
  team.lee.send(Server.people.set_disabled(work_for(team.bo, words).owner_id, true))
}

fn take_disk_off(team: Team) {
  correct_as(team.lee, 4, it => Report { ..it, cause_ids: [deploy] })
}

fn expect_refusal(team: Team, tab: BrowserTab, button: Str, reason: Str) {
  saved = team.lee.send(Server.fix_queries.all())
  tab.click(button)
  wait(1m)
  expect messages(tab) == [reason] and tab.value("What will be done") == words
  expect team.lee.send(Server.fix_queries.all()) == saved
}

test "a promise for a cause that has just been retired says so" {
  address = each("/fixes", "/incidents/7")
  play(() => {
    team = live_through_march()
    tab = promise_form(team.ann, address, "Expired certificate")
    if address == "/incidents/7" { tab.click("This is the follow-up") }
    team.lee.send(Server.causes.set_retired(certificate, true))
    expect_refusal(team, tab, "Promise it", retired)
  })
}

test "a promise for a cause that has just been taken off its incident says so" {
  play(() => {
    team = live_through_march()
    tab = promise_form(team.ann, "/incidents/4", "Full disk")
    take_disk_off(team)
    expect_refusal(team, tab, "Promise it", taken_off)
  })
}

test "a handover to someone who has just been disabled says so, and can go to someone else" {
  play(() => {
    team = live_through_march()
    tab = handover_form(team.ann)
    disable_bo(team)
    expect_refusal(team, tab, "Save", cant_sign_in)
    tab.type("Who owns it", "Lee")
    tab.click("Save")
    expect team.ann.send(Server.fix_queries.details(1)).fix.owner_name == "Lee"
  })
}
