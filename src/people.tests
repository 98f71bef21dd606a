import calls { Edit }
import test_tabs { css, open_tab }
import server/scenarios { TestClient, anonymous, checkpoint }
import ./account { mailed_code, signed_in }
import ./main { play }
import ./people
import ./reset
import ./roles { Role }

// Returns someone whom the admin has invited, and their account's id.
pub fn invited(name: Str, role: Role = :engineer) -> (TestClient, Text) {
  (admin, since) = (signed_in("admin"), checkpoint())
  login = name.lower_ascii()
  admin.send(Server.people.invite(name, "{login}@example.com", role))
  anonymous().send(Server.reset.set_password(mailed_code(name, since), "a-password"))
  (signed_in(login), id_of(admin, login))
}

pub fn id_of(staff: TestClient, name: Str) -> Text {
  everyone = staff.send(Server.people.list())
  copy (everyone.first_where(it => it.email == "{name}@example.com") else panic("not listed")).id
}

test "an admin invites a review lead, demotes them, and disables them" with scenarios, test_tabs {
  play(() => {
    (office, since) = (signed_in("admin").open_tab("/account"), checkpoint())
    office.click("People")
    office.type("Their name", "ann")
    office.type("Their email", "ann@example.com")
    office.type("Their role", "Review lead")
    office.click("Invite")
    anonymous().send(Server.reset.set_password(mailed_code("ann", since), "a-password"))

    ann = signed_in("ann")
    expect ann.send(Server.people.list()).size == 2
    office.click("Change ann@example.com")
    office.click(css("[role=menuitemradio]", text: "Engineer"))
    expect ann.send(Server.people.list()) fails e and e.kind is :forbidden
    office.click("Change ann@example.com")
    office.click("Disable")
    expect office.has_text(css("tbody"), "Disabled")
    expect ann.send(Server.people.list()) fails e and e.kind is :signed_out
  })
}

test "a review lead can't give a role, or change their equals or an admin" with scenarios {
  play(() => {
    ((ann, _), _) = (invited("ann", :lead), invited("bo", :lead))
    inviting = Server.people.invite("cy", "cy@example.com", :lead)
    expect ann.send(inviting) fails e and e.kind is :forbidden
    for person in ann.send(Server.people.list()) {
      expect ann.send(Server.people.set_disabled(person.id, true)) fails e and e.kind is :forbidden
    }
  })
}

test "an admin can disable another, even the first, but not themselves" with scenarios {
  play(() => {
    ((ann, ann_id), first) = (invited("ann", :admin), signed_in("admin"))
    ann.send(Server.people.set_disabled(id_of(ann, "admin"), true))
    expect first.send(Server.people.list()) fails e and e.kind is :signed_out
    expect ann.send(Server.people.set_disabled(ann_id, true)) fails e and e.kind is :forbidden
  })
}

test "nobody is invited under a name that someone else has, even if they've left or not yet joined"
    with scenarios {
  play(() => {
    (admin, _, (_, leaver_id)) = (signed_in("admin"), invited("Ann"), invited("Bo"))
    admin.send(Server.people.set_disabled(leaver_id, true))
    admin.send(Server.people.invite("Zoë", "zoe@example.com", :engineer))
    for name in ["Ann", " aNN ", "Bo", "ZOË", "Zoe\u{308}"] {
      expect admin.send(Server.people.invite(name, "other@example.com", :engineer)) fails e
        and e.message == "Someone else goes by that name."
    }

    expect names_listed(admin) == ["Admin", "Ann", "Bo", "Zoë"]
  })
}

pub fn names_listed(staff: TestClient) -> List<Text> {
  staff.send(Server.people.list()).map(it => it.name).sorted()
}

test "an invitation can be sent again under its name, and withdrawing it frees that name"
    with scenarios, test_tabs {
  play(() => {
    admin = signed_in("admin")
    for name in ["ann", "Ann"] {
      admin.send(Server.people.invite(name, "typo@example.com", :engineer))
    }

    office = admin.open_tab("/people")
    office.type("Their name", "Ann")
    office.type("Their email", "ann@example.com")
    office.click("Invite")
    expect office.is_visible("Someone else goes by that name.")

    admin.send(Server.people.withdraw(id_of(admin, "typo")))
    office.click("Invite")
    expect office.is_visible("ann@example.com") and names_listed(admin) == ["Admin", "Ann"]
  })
}

test "each admin that the settings add gets a name of their own" with scenarios {
  play(() => {
    for login in ["second", "third"] {
      scenarios.kill()
      scenarios.start(["ADMIN_EMAIL={login}@example.com"])
    }

    expect names_listed(signed_in("third")) == ["Admin", "Admin 2", "Admin 3"]
  })
}

test "nobody takes a teammate's name by doubling a space" with scenarios {
  play(() => {
    (admin, (bo, _)) = (signed_in("admin"), invited("Bo"))
    admin.send(Server.people.invite("Ann Lee", "ann@example.com", :engineer))
    expect bo.send(Server.account.rename(Edit.of("Bo", "Ann  Lee"))) fails e
      and e.message == "Someone else goes by that name."
  })
}
