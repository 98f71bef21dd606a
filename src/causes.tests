import calls { Seen }
import test_tabs { css }
import server/scenarios { TestClient }
import ./account { joined, signed_in }
import ./fixes { promise_as }
import ./incidents { outage, record_as }
import ./main { play }

with scenarios

pub fn add_cause(lead: TestClient, name: Str) -> CauseId {
  lead.send(Server.causes.add(CauseWording { name }))
}

test "a review lead adds causes, and an engineer can only read them" {
  play(() => {
    (lead, ann) = (signed_in("admin"), joined("ann"))
    for name in ["Full disk", "bad deploy"] { _ = add_cause(lead, name) }
    expect add_cause(ann, "Gremlins") fails e and e.kind is :forbidden
    expect ann.send(Server.causes.list()).map(it => it.name) == ["bad deploy", "Full disk"]
  })
}

test "a cause isn't retired while it has an open fix, and then gets no more" {
  play(() => {
    lead = signed_in("admin")
    tape = add_cause(lead, "Tape drive")
    (id, work) = promise_as(lead, "Replace it", tape)
    expect lead.send(Server.causes.set_retired(tape, true)) fails e
      and e.message.contains("has open fixes")
    lead.send(Server.fixes.drop(id, Seen.of(work), "It's gone"))
    lead.send(Server.causes.set_retired(tape, true))
    expect promise_as(lead, "Oil it", tape) fails e and e.message.contains("has been retired")
    expect lead.send(Server.fixes.revive(id, Seen.of(work))) fails e
      and e.message.contains("has been retired")

    lead.send(Server.causes.set_retired(tape, false))
    lead.send(Server.fixes.revive(id, Seen.of(work)))
  })
}

test "an incident keeps a retired cause through a correction, but a new one can't have it" {
  play(() => {
    lead = signed_in("admin")
    tape = add_cause(lead, "Tape drive")
    (first, longer) = (outage("Down", 5, [tape]), outage("Down", 50, [tape]))
    id = record_as(lead, first)
    lead.send(Server.causes.set_retired(tape, true))
    expect lead.send(Server.incidents.correct(id, Edit.of(first, longer))) == longer
    expect record_as(lead, first) fails e
      and e.message == "“Tape drive” has been retired. Pick another cause."
  })
}

test "a review lead adds, rewords and retires a cause, which is then no longer offered"
    with test_tabs {
  play(() => {
    lead = signed_in("admin")
    _ = add_cause(lead, "DNS")
    tab = lead.open_tab("/causes")
    tab.click("Add a cause")
    tab.type("Name", "dns")
    tab.click("Add it")
    expect tab.is_visible("There's already a cause with that name.")
    tab.type("Name", "Tape")
    tab.click("Add it")

    tab.click("Tape")
    tab.click("Reword")
    tab.type("Name", "Tape drive")
    tab.click("Save")
    tab.click("Retire")
    expect tab.texts(css("h1")) == ["Tape drive"]
    expect tab.texts(css("main > header button")) == ["Put it back on the list", "Reword"]

    tab.visit("/incidents/new")
    tab.type("What caused it", "d")
    expect tab.texts(css("[role=option]")) == ["DNS"]
  })
}
