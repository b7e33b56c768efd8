import server/scenarios { anonymous, checkpoint, start, wait }
import ../share/fiji_time { march }
import ./account { mailed_code, signed_in }
import ./main { play }
import ./resort { open_resort }
import ./weddings { Wedding }
import ./people
import ./reset

with scenarios

const uncle = Guest { place: :relative, relation: "Uncle" }

test "a guest sees only their own weddings" {
  play(() => {
    resort = open_resort()
    zoe = resort.stranger().client
    expect zoe.send(Server.weddings.list()).map(it => it.wedding.couple) == ["Zoe & Kit"]
    expect zoe.send(Server.weddings.one(resort.wedding_id)) fails e and e.kind is :not_found
    expect zoe.send(Server.family.list(resort.wedding_id)) fails e and e.kind is :not_found
    expect zoe.send(Server.family.add(resort.wedding_id, "Zoe", "zoe@example.com", uncle)) fails e
      and e.kind is :forbidden
  })
}

test "someone who has an account joins a second wedding with it, however it's spelled" {
  play(() => {
    resort = open_resort()
    other_id =
      resort.manager.send(Server.weddings.add(Wedding { couple: "Zoe & Kit", day: march(10) }))
    resort.manager.send(Server.family.add(other_id, "raj", "RAJ@example.com", uncle))
    expect resort.raj.client.send(Server.weddings.list()).map(it => it.wedding.couple)
      == ["Zoe & Kit", "Ana & Tom"]
    expect resort.manager.send(
      Server.family.add(other_id, "Priya", "raj@example.com", uncle)
    ) fails e and e.message == "Raj is already in this wedding, with that address."
  })
}

test "someone who is removed from a wedding no longer sees it" {
  play(() => {
    resort = open_resort()
    resort.manager.send(Server.family.remove(resort.wedding_id, resort.sue.id))
    expect resort.sue.client.send(Server.weddings.list()).is_empty()
  })
}

test "a disabled account can't be added, since it could never answer" {
  play(() => {
    resort = open_resort()
    resort.manager.send(Server.people.set_disabled(resort.stranger().id, true))
    expect resort.manager.send(
      Server.family.add(resort.wedding_id, "Zoe", "zoe@example.com", uncle)
    ) fails e and e.message.contains("is disabled")
  })
}

test "an invitation can't be deleted while its guest is in a wedding" {
  play(() => {
    resort = open_resort()
    resort.manager.send(Server.family.add(resort.wedding_id, "Vili", "vili@example.com", uncle))
    vili = resort.manager.send(Server.family.list(resort.wedding_id))[4].id
    expect resort.manager.send(Server.people.withdraw(vili)) fails e
      and e.message == "Vili is in a wedding. Remove them from its family first."
    resort.manager.send(Server.family.remove(resort.wedding_id, vili))
    resort.manager.send(Server.people.withdraw(vili))
  })
}

test "someone whose invitation has expired gets a new one when they're added to a wedding" {
  play(() => {
    resort = open_resort()
    resort.manager.send(Server.people.invite("Vili", "vili@example.com", :guest))
    wait(24h * 8)
    since = checkpoint()
    resort.manager.send(Server.family.add(resort.wedding_id, "Vili", "vili@example.com", uncle))
    anonymous().send(Server.reset.set_password(mailed_code("vili", since), "a-password"))
    expect signed_in("vili").send(Server.weddings.list()).size == 1
  })
}

test "however someone is invited, they're mailed a link that works, or else the manager is told" {
  play(() => {
    manager = signed_in("admin")
    wedding_id = manager.send(Server.weddings.add(Wedding { couple: "Zoe & Kit", day: march(10) }))
    manager.send(Server.people.invite("Vili", "vili@example.com", :guest))
    vili_id = manager.send(Server.people.list())[1].id
    wait(each(1h, 24h * 8))
    has_mail = each(true, false)
    if not has_mail { start(["MAIL_FROM="]) }

    since = checkpoint()
    (name, inviting) = each(
      ("vili", Server.people.invite("Vili", "vili@example.com", :guest)),
      ("vili", Server.people.invite_again(vili_id)),
      ("vili", Server.family.add(wedding_id, "Vili", "vili@example.com", uncle)),
      ("sera", Server.people.invite("Sera", "sera@example.com", :guest)),
      ("sera", Server.family.add(wedding_id, "Sera", "sera@example.com", uncle)),
    )
    if has_mail {
      manager.send(inviting)
      anonymous().send(Server.reset.set_password(mailed_code(name, since), "a-password"))
    } else {
      expect manager.send(inviting) fails e and e.message == "This site can't send email yet."
    }
  })
}
