// "This is the follow-up", in a review's form for a promise. Each scene starts on March 26 of the
// month in march.tests.
import calls { Seen }
import test_tabs { BrowserTab, css }
import server/scenarios { TestClient, kill, start, wait }
import ./answers { accept_as }
import ./causes
import ./fix_queries
import ./fixes { work_for }
import ./incidents { correct_as, outage, record_as }
import ./main { play }
import ./march { Team, certificate, certificate_row, deploy, dns, live_through_march }
import ./model { Report }
import ./people
import ./screens {
  came_back, expect_empty_panels, fill_in_work, messages, status_of, texts_at, work_form,
}

with scenarios, test_tabs

const box = "This is the follow-up"
const alert = "Alert 14 days before expiry"

fn review_form(person: TestClient, incident_id: Int = 7, title: Str = alert) -> BrowserTab {
  work_form(person, "/incidents/{incident_id}", "Promise a fix", title)
}

fn certificate_answers(reader: TestClient) -> List<Text> {
  texts_at(reader, "/causes/{certificate}", "#answers .decision")
}

fn fix_count(reader: TestClient) -> Int { reader.send(Server.fix_queries.all()).size }

// ## When there's a box, and what it does

test "a ticked promise answers the comeback, in its author's name" {
  play(() => {
    ann = live_through_march().ann
    tab = review_form(ann)
    expect tab.is_checked(box)
    tab.click("Promise it")
    expect tab.is_visible("FIX-8 is promised as the follow-up. Its clock starts now.")
    expect tab.texts(css("#promised .title")) == [alert] and tab.count(css("dialog")) == 0
    expect texts_at(ann, "/fixes/8", ".stats dd")[..3] == ["#5", "of 5 open", "0 min"]
    expect_empty_panels(ann)
    expect status_of(ann, 2) == "Came back, answered"
    expect_anns_answer(ann)
    kill()
    start([])
    expect_anns_answer(ann)
  })
}

fn expect_anns_answer(reader: TestClient) {
  for address in ["/incidents/7", "/fixes/8", "/causes/3"] {
    expect texts_at(reader, address, "#answers :is(.decision, .byline span, .named, .status)")
      == ["Follow-up: FIX-8, {alert}", "Ann · Mar 26, 2027, 9:00 AM", "INC-7 (55 min)", "Stands"]
  }
}

test "an unticked promise answers nothing, and a ticked one's answer can be taken back" {
  play(() => {
    Team { lee, ann, bo } = live_through_march()
    tab = review_form(ann)
    tab.click(box)
    expect tab.count(css(".unanswered")) == 0
    tab.click("Promise it")
    expect tab.is_visible("FIX-8 is promised. Its clock starts now.")
    expect certificate_answers(ann) == [] and came_back(ann) == certificate_row

    review_form(bo, title: "Renew earlier").click("Promise it")
    expect came_back(ann) == "" and certificate_answers(ann) == ["Follow-up: FIX-9, Renew earlier"]
    lee.send(Server.answers.take_back(1, "It isn't enough"))
    expect came_back(ann) == certificate_row
    expect texts_at(ann, "/incidents/7", "#promised :is(.title, .status)")
      == [alert, "Open", "Renew earlier", "Open"]
  })
}

test "there's no box once the comeback is answered, until that fix is dropped" {
  play(() => {
    Team { lee, ann, bo } = live_through_march()
    tab = bo.open_tab("/incidents/7")
    review_form(ann).click("Promise it")
    fill_in_work(tab, "Promise a fix", "Renew earlier")
    expect not tab.is_visible(box)
    tab.click("Promise it")
    expect tab.is_visible("FIX-9 is promised. Its clock starts now.")
    expect certificate_answers(bo) == ["Follow-up: FIX-8, {alert}"]

    lee.send(Server.fixes.drop(8, Seen.of(work_for(bo, alert)), "Too noisy"))
    expect came_back(bo) == certificate_row
    tab.click("Promise a fix")
    expect tab.is_checked(box)
  })
}

test "the box follows the cause that's chosen" {
  play(() => {
    ann = live_through_march().ann
    id = record_as(ann, outage("Deployed a bad zone", 60, [deploy, dns], ago: 24h))
    tab = review_form(ann, incident_id: id)
    expect not tab.is_visible(box)
    tab.type("The cause it fixes", "Bad deploy")
    expect tab.is_checked(box)
    tab.type("The cause it fixes", "DNS")
    expect not tab.is_visible(box)
    tab.click("Promise it")
    expect tab.is_visible("FIX-8 is promised. Its clock starts now.")
    expect came_back(ann) == "Bad deploy, 60 min in 1 incident, FIX-7, {certificate_row}"

    fill_in_work(tab, "Promise a fix", alert, cause: "Bad deploy")
    tab.click("Promise it")
    expect tab.is_visible("FIX-9 is promised as the follow-up. Its clock starts now.")
    expect tab.texts(css("#promised .cause")) == ["DNS", "Bad deploy"]
    expect came_back(ann) == certificate_row and status_of(ann, 7) == "Came back, answered"
  })
}

test "there's no box in an earlier incident's review, or on any other screen" {
  (address, button) = each(
    ("/incidents/3", "Promise a fix"),
    ("/fixes", "Promise a fix"),
    ("/causes/3", "Promise a fix"),
    ("/fixes/2", "Promise another fix"),
  )
  play(() => {
    ann = live_through_march().ann
    tab = work_form(ann, address, button, alert, cause: "Expired certificate")
    expect not tab.is_visible(box)
    tab.click("Promise it")
    expect fix_count(ann) == 8 and came_back(ann) == certificate_row
  })
}

test "a refused promise answers nothing, and the form keeps its words and its tick" {
  // Once the page has heard of the change, it has no owner to send.
  (pause, refusal) =
    each((0s, "That person can't sign in. Pick another owner."), (15s, "This is required."))
  play(() => {
    Team { lee, ann, bo } = live_through_march()
    tab = review_form(ann)
    lee.send(Server.people.set_disabled(work_for(bo, alert).owner_id, true))
    wait(pause)
    tab.click("Promise it")
    expect messages(tab) == [refusal]
    expect fix_count(ann) == 7 and certificate_answers(ann) == []
    expect tab.value("What will be done") == alert and tab.is_checked(box)

    tab.type("Who owns it", "Ann")
    tab.click("Promise it")
    expect fix_count(ann) == 8 and certificate_answers(ann) == ["Follow-up: FIX-8, {alert}"]
  })
}

// ## What the answer covers

fn listed(tab: BrowserTab) -> List<Text> { tab.texts(css(".unanswered .outage")) }

test "the form lists and answers all of the chosen cause's comebacks, and no other cause's" {
  play(() => {
    ann = live_through_march().ann
    id = record_as(ann, outage("Deployed an old certificate", 60, [deploy, certificate]))
    _ = record_as(ann, outage("Bad config", 5, [deploy]))
    tab = review_form(ann, incident_id: id)
    tab.type("The cause it fixes", "Bad deploy")
    expect listed(tab) == ["60 min", "5 min"]
    tab.click(box)
    tab.type("The cause it fixes", "Expired certificate")
    expect not tab.is_checked(box)
    tab.click(box)
    expect listed(tab) == ["55 min", "60 min"]
    tab.click("Promise it")
    expect tab.texts(css("#answers :is(.cause, .named > span)"))
      == ["Expired certificate", "INC-7 (55 min)", "INC-10 (60 min)"]
    expect came_back(ann) == "Bad deploy, 65 min in 2 incidents, FIX-7"
  })
}

test "a form that's opened again starts ticked" {
  play(() => {
    tab = review_form(live_through_march().ann)
    tab.click(box)
    tab.click(each("Cancel", "Promise it"))
    wait(1s)
    tab.click("Promise a fix")
    expect tab.is_checked(box)
  })
}

// ## Changes while the form is open
// After a pause of 15 seconds, the page has heard of the change.

test "a ticked form that's out of date saves nothing, even at a double click, and shows the new list" {
  (pause, is_longer) = (each(0s, 15s), each(false, true))
  play(() => {
    Team { ann, bo, .. } = live_through_march()
    tab = review_form(ann)
    if is_longer {
      correct_as(bo, 7, it => Report { ..it, minutes: 300 })
    } else {
      _ = record_as(bo, outage("Expired again", 10, [certificate]))
    }

    wait(pause)
    expect listed(tab) == ["55 min"]
    tab.double_click("Promise it")
    wait(5s)
    expect tab.has_text(css(".form-error"), "The comebacks have changed, so nothing was saved.")
    expect fix_count(ann) == 7 and certificate_answers(ann) == []
    expect listed(tab).join(", ") == if is_longer { "300 min" } else { "55 min, 10 min" }

    tab.click("Promise it")
    expect came_back(ann) == "" and certificate_answers(ann) == ["Follow-up: FIX-8, {alert}"]
  })
}

test "a ticked form is refused once its incident needs no answer, and then has no box" {
  (pause, is_answered) = (each(0s, 15s), each(false, true))
  play(() => {
    Team { lee, ann, bo } = live_through_march()
    _ = record_as(bo, outage("Expired again", 10, [certificate]))
    tab = review_form(ann)
    if is_answered {
      accept_as(lee, certificate)
    } else {  // This moves it to March 2, before FIX-2 was finished.
      correct_as(bo, 7, it => Report { ..it, began: it.began - 19 * 24h })
    }

    given = certificate_answers(ann)
    wait(pause)
    tab.double_click("Promise it")
    wait(5s)
    expect tab.texts(css(".form-error"))
      == ["INC-7 no longer needs an answer for this cause, so nothing was saved."]
    expect fix_count(ann) == 7 and not tab.is_visible(box)

    tab.click("Promise it")
    expect tab.texts(css("#promised .title")) == [alert] and certificate_answers(ann) == given
  })
}

test "a box doesn't arrive, ticked, while someone is typing" {
  play(() => {
    Team { lee, ann, .. } = live_through_march()
    accept_as(lee, certificate)
    tab = review_form(ann)
    lee.send(Server.answers.take_back(1, "It's staying open"))
    wait(15s)
    expect not tab.is_visible(box)
    tab.click("Promise it")
    expect fix_count(ann) == 8 and came_back(ann) == certificate_row
  })
}

test "an unticked promise is saved even if the comebacks have changed" {
  play(() => {
    Team { ann, bo, .. } = live_through_march()
    tab = review_form(ann)
    tab.click(box)
    correct_as(bo, 7, it => Report { ..it, minutes: 300 })
    tab.click("Promise it")
    expect fix_count(ann) == 8 and certificate_answers(ann) == []
  })
}

test "the box goes with a cause that's retired, and nothing is saved until it's back" {
  pause = each(0s, 15s)
  play(() => {
    Team { lee, ann, .. } = live_through_march()
    tab = review_form(ann)
    lee.send(Server.causes.set_retired(certificate, true))
    wait(pause)
    tab.click("Promise it")
    expect messages(tab).size == 1 and not tab.is_visible(box)
    expect fix_count(ann) == 7 and came_back(ann) == certificate_row

    lee.send(Server.causes.set_retired(certificate, false))
    wait(15s)
    expect tab.is_checked(box) and listed(tab) == ["55 min"]
    tab.click("Promise it")
    expect certificate_answers(ann) == ["Follow-up: FIX-8, {alert}"]
  })
}

test "the promise and its answer are saved once, however many replies are lost" {
  lost = each(1, 1000)
  play(() => {
    ann = live_through_march().ann
    tab = review_form(ann)
    tab.set_network(:lost_reply(lost))
    tab.click("Promise it")
    wait(2m)
    tab.set_network(:ok)
    wait(1m)
    if lost > 1 { tab.click("Promise it") }  // The page has given up by now.
    expect tab.count(css("dialog")) == 0
    expect fix_count(ann) == 8 and certificate_answers(ann) == ["Follow-up: FIX-8, {alert}"]
  })
}
