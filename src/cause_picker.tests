// "What caused it", in the forms that record an incident and correct one.
import calls { Edit }
import test_tabs { BrowserTab, css }
import text_search
import unicode
import server/scenarios { TestClient }
import ./account { signed_in }
import ./causes { add_cause }
import ./incident_queries
import ./incidents { outage, record_as }
import ./main { play }
import ./march { Team, live_through_march }
import ./model { CauseWording }
import ./screens { fill_in_report, messages, scores, texts_at }

with scenarios, test_tabs

const field = "What caused it"
const pick_or_clear = "Pick that cause from the list, or clear it."

fn bos_outage(bo: TestClient, causes: [Str]) -> BrowserTab {
  tab = bo.open_tab("/incidents/new")
  fill_in_report(tab, "2027-03-25T14:30", "100", causes)
  tab
}

fn picked(tab: BrowserTab) -> List<Text> {
  ["Bad deploy", "Deploy", "DNS", "Expired certificate", "Full disk", "Public DNS"]
    .filter(name => tab.is_visible("Remove: {name}"))
    .map(name => Text(name))
}

// What each field holds.
fn entered(tab: BrowserTab) -> List<Text> {
  ["What broke", "When it began", "Length in minutes", field, "What happened (optional)"].map(
    label => tab.value(label)
  ) + picked(tab)
}

fn incident_count(reader: TestClient) -> Int { reader.send(Server.incident_queries.all()).size }

// ## Text that isn't picked

test "an incident isn't recorded until a cause that's typed has been picked" {
  play(() => {
    bo = live_through_march().bo
    tab = bos_outage(bo, ["DNS"])
    tab.type(field, "Full disk")
    tab.press("tab")
    tab.click("Record it")
    expect messages(tab) == [pick_or_clear] and incident_count(bo) == 9
    expect entered(tab) == ["Checkout was down", "2027-03-25T14:30", "100", "Full disk", "", "DNS"]

    tab.press_in(field, "down")
    tab.click(css("[role=option]", text: "Full disk"))
    expect messages(tab) == []
    tab.click("Record it")
    expect tab.address() == "/incidents/10" and tab.texts(css(".tags a")) == ["DNS", "Full disk"]
    expect scores(tab) == ["220 min", "135 min", "130 min", "100 min"]
  })
}

test "Enter on a search with no matches records nothing, until that's cleared" {
  play(() => {
    bo = live_through_march().bo
    tab = bos_outage(bo, ["DNS", "disk full"])
    expect messages(tab) == [pick_or_clear] and incident_count(bo) == 9

    tab.type(field, "")
    expect messages(tab) == []
    tab.press("tab")
    tab.click("Record it")
    expect tab.address() == "/incidents/10" and tab.texts(css(".tags a")) == ["DNS"]
    expect scores(tab) == ["135 min", "120 min", "100 min", "30 min"]
  })
}

test "a correction isn't saved until a cause that's typed has been picked" {
  play(() => {
    ann = live_through_march().ann
    tab = ann.open_tab("/incidents/8/correct")
    tab.type(field, "Full disk")
    tab.press("tab")
    tab.click("Save")
    expect tab.address() == "/incidents/8/correct" and messages(tab) == [pick_or_clear]
    expect texts_at(ann, "/incidents/8", ".history p") == ["Ann recorded it"]

    tab.press_in(field, "down")
    tab.press("enter")
    tab.click("Save")
    expect scores(tab) == ["165 min", "135 min", "75 min", "0 min"]
  })
}

// What someone may do between typing in the field and saving.
type Move = enter | tab | escape | click_option | remove_dns | reload

fn make_move(tab: BrowserTab, move: Move) {
  match move {
    :enter | :tab | :escape => tab.press(move.name)
    :click_option => if tab.texts(css("[role=option]")).last() is some(name) {
      tab.click(css("[role=option]", text: name))
    }
    :remove_dns => tab.click("Remove: DNS")
    :reload => {
      scenarios.wait(2s)
      tab.reload()
    }
  }
}

test "an incident is saved with just the causes that its form shows, or the form says why not" {
  set_time_limit(5m)
  address = each("/incidents/new", "/incidents/1/correct")
  typed = each("Full disk", "d", "DNS", "gremlins", " \u{a0} ")
  move = Move.all[each(0..Move.all.size)]
  play(() => {
    lead = signed_in("admin")
    ids = ["DNS", "Bad deploy", "Full disk"].map(name => add_cause(lead, name))
    _ = record_as(lead, outage("Down", 5, [ids[0]]))
    tab = lead.open_tab(address)
    missing: List<Str> = if address == "/incidents/new" { ["DNS"] } else { [] }
    fill_in_report(tab, "2027-02-01T10:00", "100", missing)
    tab.type(field, typed)
    make_move(tab, move)
    if tab.address() != address {  // Enter has sent the form.
      expect typed.is_blank() and tab.texts(css(".tags a")) == ["DNS"]
      return
    }

    (shown, chips, has_unpicked) = (entered(tab), picked(tab), not tab.value(field).is_blank())
    tab.press_in("What broke", "enter")
    if has_unpicked or chips.is_empty() {
      expect messages(tab)
        == [if has_unpicked { pick_or_clear } else { "Pick at least one cause." }]
      expect entered(tab) == shown
      expect lead.send(Server.incident_queries.all()).map(it => it.title) == ["Down"]
    } else {
      expect tab.texts(css(".tags a")).sorted() == chips.sorted()
    }
  })
}

// ## The order of the list

fn offered(tab: BrowserTab) -> List<Text> { tab.texts(css("[role=option] .choice > span")) }

fn have_bad_deploy_mention_dns(lead: TestClient) {
  was = CauseWording { name: "Bad deploy" }
  now = CauseWording { ..was, guidance: "A release broke it. Not for DNS changes." }
  _ = lead.send(Server.causes.reword(march.deploy, Edit.of(was, now)))
}

test "a cause's own name picks it, and not one that mentions it" {
  play(() => {
    Team { lee, bo, .. } = live_through_march()
    have_bad_deploy_mention_dns(lee)
    tab = bos_outage(bo, [])
    tab.type(field, "dns")
    expect offered(tab) == ["DNS", "Bad deploy"]
    tab.press("enter")
    expect picked(tab) == ["DNS"]
    tab.click("Record it")
    expect scores(tab) == ["135 min", "120 min", "100 min", "30 min"]

    _ = add_cause(lee, "Deploy")
    (typed, name) = each(("deploy", "Deploy"), ("release", "Bad deploy"))
    expect picked(bos_outage(bo, [typed])) == [name]
  })
}

test "a cause that's already picked isn't offered, so Enter picks the first that is" {
  play(() => {
    Team { lee, bo, .. } = live_through_march()
    have_bad_deploy_mention_dns(lee)
    _ = add_cause(lee, "Public DNS")
    tab = bos_outage(bo, [])
    tab.type(field, "dns ")
    expect offered(tab) == ["DNS", "Public DNS", "Bad deploy"]
    tab.press("enter")
    expect picked(tab) == ["DNS"]
    tab.type(field, "dns")
    expect offered(tab) == ["Public DNS", "Bad deploy"]
    tab.press("enter")
    expect picked(tab) == ["DNS", "Public DNS"]
  })
}

// Each is part of another, has another in it, or differs from another only by accents.
const overlapping: List<Text> = [
  "Résumé", "Resume", "Full disk", "DNS", "Deploy key", "Deploy", "Bad deploy", "Anycast DNS",
  "Almost full disk",
]

test "the cause with the name that's typed is first, then other names, and then guidance" {
  set_time_limit(5m)
  (even_mention, odd_mention) = (each(false, true), each(false, true))
  play(() => {
    lead = signed_in("admin")
    for index, name in overlapping {
      mentions_all = if index % 2 == 0 { even_mention } else { odd_mention }
      guidance = if mentions_all { overlapping.join(", ") } else { "" }
      _ = lead.send(Server.causes.add(CauseWording { name, guidance }))
    }

    (listed, tab) = (lead.send(Server.causes.list()), lead.open_tab("/incidents/new"))
    for name in overlapping {
      others = listed.filter(it => it.name != name)
      by_name = others.filter(it => text_search.contains(it.name, name))
      by_guidance =
        others.filter(it => not by_name.has(it) and text_search.contains(it.guidance, name))
      tab.type(field, unicode.upper(name))
      expect offered(tab) == [copy name] + (by_name + by_guidance).map(it => it.name)

      tab.type(field, " {unicode.lower(name).replace(" ", " \u{a0}")} ")
      expect offered(tab).first() == name
      tab.press("enter")
      tab.click("Remove: {name}")
    }
  })
}
