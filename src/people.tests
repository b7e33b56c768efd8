import test_tabs { open_tab }
import server/scenarios { TestClient, anonymous, checkpoint, start, wait }
import ./account { mailed_code, signed_in }
import ./main { play }
import ./people
import ./reset
import ./roles { Role }

// Returns someone whom the admin has invited, and their account's id.
pub fn invited(name: Str, role: Role = :guest) -> (TestClient, Text) {
  (admin, since) = (signed_in("admin"), checkpoint())
  admin.send(Server.people.invite(name, "{name}@example.com", role))
  anonymous().send(Server.reset.set_password(mailed_code(name, since), "a-password"))
  (signed_in(name), id_of(admin, name))
}

fn id_of(staff: TestClient, name: Str) -> Text {
  everyone = staff.send(Server.people.list())
  copy (everyone.first_where(it => it.email == "{name}@example.com") else panic("not listed")).id
}

test "an admin invites someone as a manager, demotes them, and disables them"
    with scenarios, test_tabs {
  play(() => {
    (office, since) = (signed_in("admin").open_tab("/account"), checkpoint())
    office.click("People")
    office.click("Invite someone")
    office.type("Their name", "ann")
    office.type("Their email", "ann@example.com")
    office.type("Their role", "manager")
    office.click("Invite")
    anonymous().send(Server.reset.set_password(mailed_code("ann", since), "a-password"))

    ann = signed_in("ann")
    expect ann.send(Server.people.list()).size == 2
    office.click("Manage ann@example.com")
    office.click("Make guest")
    expect ann.send(Server.people.list()) fails e and e.kind is :forbidden
    office.click("Manage ann@example.com")
    office.click("Disable")
    expect ann.send(Server.people.list()) fails e and e.kind is :signed_out
  })
}

test "managers can't give a role, or change their equals or an admin" with scenarios {
  play(() => {
    ((ann, _), _) = (invited("ann", :manager), invited("bo", :manager))
    inviting = Server.people.invite("cy", "cy@example.com", :manager)
    expect ann.send(inviting) fails e and e.kind is :forbidden
    for person in ann.send(Server.people.list()) {
      expect ann.send(Server.people.set_disabled(person.id, true)) fails e and e.kind is :forbidden
    }
  })
}

test "an admin can disable another, even the first, but not themselves" with scenarios {
  play(() => {
    ((ann, ann_id), first) = (invited("ann", :admin), signed_in("admin"))
    ann.send(Server.people.set_disabled(id_of(ann, "admin"), true))
    expect first.send(Server.people.list()) fails e and e.kind is :signed_out
    expect ann.send(Server.people.set_disabled(ann_id, true)) fails e and e.kind is :forbidden
  })
}

test "a manager corrects a name, and renews an invitation that has expired"
    with scenarios, test_tabs {
  play(() => {
    (litia, _) = invited("litia", :manager)
    litia.send(Server.people.invite("Vlii", "vili@example.com", :guest))
    wait(24h * 8)
    (office, since) = (litia.open_tab("/people"), checkpoint())
    office.click("Manage vili@example.com")
    office.click("Rename")
    office.type("Their name", "Vili")
    office.click("Save")
    office.click("Manage vili@example.com")
    office.click("Invite again")

    anonymous().send(Server.reset.set_password(mailed_code("vili", since), "a-password"))
    expect signed_in("vili").send(Server.account.my_name()) == "Vili"
    expect litia.send(Server.people.invite_again(id_of(litia, "vili"))) fails e
      and e.message.contains("already accepted")
  })
}

test "an invitation isn't renewed while the site can't send mail" with scenarios {
  play(() => {
    admin = signed_in("admin")
    admin.send(Server.people.invite("Vili", "vili@example.com", :guest))
    start(["MAIL_FROM="])
    expect admin.send(Server.people.invite_again(id_of(admin, "vili"))) fails e
      and e.message == "This site can't send email yet."
  })
}
