import server/scenarios { TestClient }
import ./account { joined, signed_in }
import ./main { play }

with scenarios

pub fn add_cause(lead: TestClient, name: Str) -> CauseId {
  lead.send(Server.causes.add(CauseWording { name }))
}

test "a review lead adds causes, and an engineer can only read them" {
  play(() => {
    (lead, ann) = (signed_in("admin"), joined("ann"))
    for name in ["Full disk", "bad deploy"] { _ = add_cause(lead, name) }
    expect add_cause(ann, "Gremlins") fails e and e.kind is :forbidden
    expect ann.send(Server.causes.list()).map(it => it.wording.name) == ["bad deploy", "Full disk"]
  })
}

test "no two causes have the same name" {
  play(() => {
    lead = signed_in("admin")
    _ = add_cause(lead, "Full disk")
    expect add_cause(lead, " FULL DISK ") fails e
      and e.message == "There's already a cause with that name."
  })
}
