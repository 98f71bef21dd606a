// The helpers that read a screen or fill in a form. One that calls the server directly is with the
// tests of its subject, as `record_as` is in incidents.tests.
import test_tabs { BrowserTab, css }
import server/scenarios { TestClient }

with scenarios, test_tabs

// ## Reading a screen

pub fn texts_at(reader: TestClient, address: Str, selector: Str) -> List<Text> {
  tab = reader.open_tab(address)
  texts = tab.texts(css(selector))
  tab.close()
  texts
}

pub fn scores(tab: BrowserTab) -> List<Text> {
  tab.click("Ranking")
  tab.texts(css(".toll strong"))
}

// The rows of "Came back anyway", each with its cause, its toll and the numbers of its fixes.
pub fn came_back(reader: TestClient) -> Text {
  texts_at(reader, "/", ".came-back :is(.title, .outage, .defeated small)")
    .map(it => "{it.cut_text(" · ").0}")
    .join(", ")
}

// The rows of "Nothing promised", each with its cause and its toll.
pub fn nothing_promised(reader: TestClient) -> Text {
  texts_at(reader, "/", ".unpromised :is(.title, small)").join(", ")
}

pub fn expect_empty_panels(reader: TestClient) {
  expect came_back(reader) == "" and nothing_promised(reader) == ""
}

pub fn status_of(reader: TestClient, fix_id: Int) -> Text {
  texts_at(reader, "/fixes/{fix_id}", "header .status")[0]
}

// ## Forms

// Why a form was refused, whether that's at a field or at its end.
pub fn messages(tab: BrowserTab) -> List<Text> { tab.texts(css(".form-error, .field-error")) }

pub fn fill_in_report(tab: BrowserTab, began: Str, minutes: Str, causes: [Str]) {
  tab.type("What broke", "Checkout was down")
  tab.type("When it began", began)
  tab.type("Length in minutes", minutes)
  for cause in causes {
    tab.type("What caused it", cause)
    tab.press("enter")
  }
}

// Presses `button`, and says what will be done and by whom. That suits a promise, an answer's new
// fix and a handover.
pub fn fill_in_work(
  tab: BrowserTab,
  button: Str,
  title: Str,
  cause: Str? = none,
  owner: Str = "Bo",
) {
  tab.click(button)
  tab.type("What will be done", title)
  if cause is some(name) { tab.type("The cause it fixes", name) }
  tab.type("Who owns it", owner)
}

// Does that in a new tab, with Bo as the owner.
pub fn work_form(
  person: TestClient,
  address: Str,
  button: Str,
  title: Str,
  cause: Str? = none,
) -> BrowserTab {
  tab = person.open_tab(address)
  fill_in_work(tab, button, title, cause: cause)
  tab
}
