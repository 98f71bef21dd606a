// The form that answers a cause's comebacks. Each scene starts on March 26 of the month in
// march.tests.
import calls { Seen }
import test_tabs { css }
import server/scenarios { TestClient, wait }
import ./answers { unanswered_for }
import ./causes
import ./fix_queries
import ./fixes { work_for }
import ./incidents { correct_as, outage, record_as }
import ./main { play }
import ./march { Team, certificate, deploy, live_through_march }
import ./model { Report }
import ./screens { expect_empty_panels, texts_at, work_form }

with scenarios, test_tabs

const answer_button = "Answer for Expired certificate"

test "a new fix is promised from either page, and only once if the reply is lost" {
  play(() => {
    ann = live_through_march().ann
    tab = work_form(ann, each("/", "/causes/3"), answer_button, "Alert 14 days before expiry")
    expect tab.texts(css(".unanswered :is(span, small)"))
      == ["Sign-in certificate expired", "INC-7 · Mar 21, 2027, 6:00 AM", "55 min"]
    tab.set_network(each(:ok, :lost_reply(1)))
    tab.click("Save the answer")
    wait(45s)
    expect tab.count(css("dialog")) == 0 and not tab.is_visible(answer_button)
    expect ann.send(Server.fix_queries.all())[7..].map(it => "{it.work.title}, {it.owner_name}")
      == ["Alert 14 days before expiry, Bo"]
  })
}

test "just the cause's open fixes are offered, and one that's dropped meanwhile is refused" {
  play(() => {
    Team { lee, ann, bo } = live_through_march()
    _ = record_as(ann, outage("Down", 60, [deploy, certificate]))
    (tab, canary) =
      (ann.open_tab("/causes/{deploy}"), Seen.of(work_for(bo, "Deploy to a canary first")))
    expect tab.texts(css("#unanswered p")) == ["60 min in 1 incident, with no answer"]
    tab.click("Answer for Bad deploy")
    offered = tab.texts(css("[name=fix_id] option"))
    expect offered == ["Choose a fix", "FIX-3: Deploy to a canary first (Bo)"]
    tab.type("Which fix", offered[1])
    lee.send(Server.fixes.drop(3, canary, "Too slow"))
    tab.click("Save the answer")
    expect tab.is_visible("FIX-3 is no longer open.")
    lee.send(Server.fixes.revive(3, canary))
    tab.click("Save the answer")
    expect tab.count(css("dialog, #unanswered")) == 0
  })
}

test "each person is offered just the answers that they may give" {
  play(() => {
    Team { lee, ann, .. } = live_through_march()
    expect choices(ann) == ["Promise a new fix"]
    expect choices(lee) == ["Promise a new fix", "Accept it, and do nothing more"]
    lee.send(Server.causes.set_retired(certificate, true))
    expect choices(lee) == ["Accept it, and do nothing more"]
    expect ann.open_tab("/").is_visible("This cause is retired, so only a review lead can answer.")
  })
}

fn choices(person: TestClient) -> List<Text> {
  tab = person.open_tab("/")
  tab.click(answer_button)
  tab.texts(css("fieldset > label"))
}

test "a reason survives another choice, and a length that changes while it's typed" {
  play(() => {
    Team { lee, bo, .. } = live_through_march()
    tab = lee.open_tab("/")
    correct_as(bo, 7, it => Report { ..it, minutes: 60 })
    tab.click(answer_button)
    expect tab.texts(css(".unanswered .outage")) == ["60 min"]
    tab.click("Accept it, and do nothing more")
    tab.type("Why nothing more will be done", "It's rare")
    tab.click("Promise a new fix")
    tab.click("Accept it, and do nothing more")
    for minutes in [300, 200] {
      correct_as(bo, 7, it => Report { ..it, minutes })
      wait(15s)
      tab.click("Save the answer")
      expect tab.has_text(css(".form-error"), "The comebacks have changed")
      expect tab.texts(css(".unanswered .outage")) == ["{minutes} min"]
      expect tab.value("Why nothing more will be done") == "It's rare"
    }

    tab.click("Save the answer")
    expect tab.is_visible("Every comeback has been answered.")
  })
}

test "a long list opens at its top on a phone, and ends with its total" {
  set_time_limit(2m)
  play(() => {
    ann = live_through_march().ann
    for _ in 0..20 { _ = record_as(ann, outage("Down", 500_000, [certificate])) }
    tab = ann.open_tab("/")
    tab.resize(390, 800)
    tab.click(answer_button)
    expect tab.is_focused(css("dialog h2")) and tab.count(css(".unanswered li")) == 21
    expect tab.is_visible("Your answer covers just these: 10,000,055 min in 21 incidents.")
  })
}

test "a form that's out of date saves nothing, shows the new list and keeps its words" {
  // The page may or may not have heard of the change by the time that they press.
  (address, pause) = (each("/", "/causes/3"), each(0s, 15s))
  play(() => {
    Team { lee, ann, bo } = live_through_march()
    anns = work_form(ann, address, answer_button, "Alert 14 days before expiry")
    lees = work_form(lee, address, answer_button, "Alert 14 days before expiry")
    _ = record_as(bo, outage("Expired again", 10, [certificate], ago: 24h))
    wait(pause)
    anns.click("Save the answer")
    expect anns.has_text(css(".form-error"), "The comebacks have changed, so nothing was saved.")
    expect bo.send(Server.fix_queries.all()).size == 7
    expect anns.value("What will be done") == "Alert 14 days before expiry"
    expect anns.texts(css(".unanswered .outage")) == ["55 min", "10 min"]

    anns.click("Save the answer")
    expect_empty_panels(bo)
    wait(pause)
    lees.click("Save the answer")
    expect lees.has_text(css(".form-error"), "This cause has no comebacks left to answer")
    expect lees.is_visible("Nothing is unanswered now.")
    expect lees.value("What will be done") == "Alert 14 days before expiry"
    expect bo.send(Server.fix_queries.all()).size == 8
    expect texts_at(bo, "/causes/{certificate}", ".decision, .named > span")
      == ["Follow-up: FIX-8, Alert 14 days before expiry", "INC-7 (55 min)", "INC-10 (10 min)"]
  })
}

test "a double click on an outdated form doesn't answer the new list unread" {
  play(() => {
    Team { ann, bo, .. } = live_through_march()
    tab = work_form(ann, "/", answer_button, "Alert")
    correct_as(bo, 7, it => Report { ..it, minutes: 300 })
    tab.double_click("Save the answer")
    wait(5s)
    expect unanswered_for(ann, certificate) == [(7, 300)]
  })
}
