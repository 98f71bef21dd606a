// What becomes of an invitation when its sender is disabled or demoted.
import server/scenarios { TestClient, anonymous, checkpoint, kill, start, wait }
import ./account { mailed_code, signed_in }
import ./main { play }
import ./people { id_of, invited, names_listed }
import ./reset
import ./roles { Role }

with scenarios

// Returns the code in the invitation's link.
fn send_invitation(sender: TestClient, name: Str, role: Role = :engineer) -> Text {
  since = checkpoint()
  sender.send(Server.people.invite(name, "{name.lower_ascii()}@example.com", role))
  mailed_code(name, since)
}

fn joins_by(code: Str) -> Bool {
  anonymous().send(Server.reset.set_password(code, "a-password")) catch refusal {
    expect refusal.code == "bad-link"
    return false
  }

  true
}

fn gets_new_link(login: Str) -> Bool {
  wait(11m)  // Links are sent at most every ten minutes.
  since = checkpoint()
  anonymous().send(Server.reset.send_link("{login}@example.com"))
  wait(1m)
  not since.outgoing_calls("MAIL {login}@example.com").is_empty()
}

test "an admin who is disabled can't come back by their own invitation" {
  play(() => {
    (admin, (max, max_id)) = (signed_in("admin"), invited("Max", :admin))
    spares_code = send_invitation(max, "Spare", :admin)
    expect joins_by(send_invitation(max, "Kim"))
    kill()
    start([])
    for is_disabled in [true, false] {
      admin.send(Server.people.set_disabled(max_id, is_disabled))
      expect not joins_by(spares_code) and not gets_new_link("spare")
      expect names_listed(admin) == ["Admin", "Kim", "Max"]
      expect signed_in("kim").send(Server.account.me()).name == "Kim"
    }

    expect joins_by(send_invitation(admin, "Spare", :admin)) and gets_new_link("spare")
  })
}

test "a demotion withdraws the invitations that they sent last, and a promotion doesn't" {
  role = each(Role.engineer, Role.admin)
  play(() => {
    (admin, (lee, lee_id)) = (signed_in("admin"), invited("Lee", :lead))
    (kims_code, _) = (send_invitation(lee, "Kim"), send_invitation(lee, "Jo"))
    jos_code = send_invitation(admin, "Jo")
    admin.send(Server.people.set_role(lee_id, role))
    expect joins_by(kims_code) == (role is :admin)
    expect joins_by(jos_code)
  })
}
