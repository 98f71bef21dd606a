// "What caused it", in the forms that record an incident and correct one.
import test_tabs { BrowserTab, css }
import server/scenarios { TestClient }
import ./answer_cases { texts_at }
import ./incident_queries
import ./incidents { fill_in, scores }
import ./main { play }
import ./march { live_through_march }

with scenarios, test_tabs

const field = "What caused it"
const pick_or_clear = "Pick that cause from the list, or clear it."

fn bos_outage(bo: TestClient, causes: [Str]) -> BrowserTab {
  tab = bo.open_tab("/incidents/new")
  fill_in(tab, "2027-03-25T14:30", "100", causes)
  tab
}

fn messages(tab: BrowserTab) -> List<Text> { tab.texts(css(".form-error, .field-error")) }

fn picked(tab: BrowserTab) -> List<Text> {
  ["Bad deploy", "Deploy", "DNS", "Expired certificate", "Full disk"]
    .filter(name => tab.is_visible("Remove: {name}"))
    .map(name => Text(name))
}

// What each field holds.
fn entered(tab: BrowserTab) -> List<Text> {
  ["What broke", "When it began", "Length in minutes", field, "What happened (optional)"].map(
    label => tab.value(label)
  ) + picked(tab)
}

fn incident_count(reader: TestClient) -> Int { reader.send(Server.incident_queries.all()).size }

// ## Text that isn't picked

test "an incident isn't recorded until a cause that's typed has been picked" {
  play(() => {
    bo = live_through_march().bo
    tab = bos_outage(bo, ["DNS"])
    tab.type(field, "Full disk")
    tab.press("tab")
    tab.click("Record it")
    expect messages(tab) == [pick_or_clear] and incident_count(bo) == 9
    expect entered(tab) == ["Checkout was down", "2027-03-25T14:30", "100", "Full disk", "", "DNS"]

    tab.press_in(field, "down")
    tab.click(css("[role=option]", text: "Full disk"))
    expect messages(tab) == []
    tab.click("Record it")
    expect tab.address() == "/incidents/10" and tab.texts(css(".tags a")) == ["DNS", "Full disk"]
    expect scores(tab) == ["220 min", "135 min", "130 min", "100 min"]
  })
}

test "Enter on a search with no matches records nothing, until that's cleared" {
  play(() => {
    bo = live_through_march().bo
    tab = bos_outage(bo, ["DNS", "disk full"])
    expect messages(tab) == [pick_or_clear] and incident_count(bo) == 9

    tab.type(field, "")
    expect messages(tab) == []
    tab.press("tab")
    tab.click("Record it")
    expect tab.address() == "/incidents/10" and tab.texts(css(".tags a")) == ["DNS"]
    expect scores(tab) == ["135 min", "120 min", "100 min", "30 min"]
  })
}

test "a correction isn't saved until a cause that's typed has been picked" {
  play(() => {
    ann = live_through_march().ann
    tab = ann.open_tab("/incidents/8/correct")
    tab.type(field, "Full disk")
    tab.press("tab")
    tab.click("Save")
    expect tab.address() == "/incidents/8/correct" and messages(tab) == [pick_or_clear]
    expect texts_at(ann, "/incidents/8", ".history p") == ["Ann recorded it"]

    tab.press_in(field, "down")
    tab.press("enter")
    tab.click("Save")
    expect scores(tab) == ["165 min", "135 min", "75 min", "0 min"]
  })
}
