// Adding or inviting someone by an address that already has an account.
import test_tabs { css }
import server/scenarios { anonymous, checkpoint, wait }
import ../share/fiji_time { march }
import ./account { mailed_code, signed_in }
import ./family { Guest }
import ./main { play }
import ./people
import ./reminders { mail_count }
import ./reset
import ./resort { open_resort }
import ./weddings { Wedding }

with scenarios, test_tabs

const groom = Guest { place: :couple, relation: "" }

test "Tom isn't added with Zoe's address, but Zoe is" {
  play(() => {
    resort = open_resort()
    zoe = resort.stranger().client
    office = resort.manager.open_tab("/weddings/{resort.wedding_id}?section=family")
    office.click("Add someone")
    office.type("Name", "Tom")
    office.type("Email", each("zoe@example.com", "Zoe@Example.com"))
    office.type("They are", "couple")
    office.click("Add")
    expect zoe.send(Server.weddings.one(resort.wedding_id)) fails e and e.kind is :not_found
    expect office.texts(css(".field-error")) == ["That address belongs to Zoe."]

    office.type("Name", " zoe ")
    office.click("Add")
    expect zoe.send(Server.family.list(resort.wedding_id)).map(it => it.name)
      == ["Ana", "Zoe", "Mere", "Raj", "Sue"]
  })
}

test "Litia isn't invited or added with the address of Vili, who hasn't accepted yet" {
  play(() => {
    (resort, at_first) = (open_resort(), checkpoint())
    _ = resort.invite("Vili")
    (code, since) = (mailed_code("vili", at_first), checkpoint())
    office = resort.manager.open_tab("/people")
    office.click("Invite someone")
    office.type("Their name", "Litia")
    office.type("Their email", "vili@example.com")
    office.type("Their role", "manager")
    office.click("Invite")
    expect office.texts(css(".field-error")) == ["That address belongs to Vili."]

    other_id =
      resort.manager.send(Server.weddings.add(Wedding { couple: "Zoe & Kit", day: march(10) }))
    expect resort.manager.send(
      Server.family.add(other_id, "Litia", "vili@example.com", groom)
    ) fails e and e.message == "That address belongs to Vili."

    wait(1m)
    expect mail_count("vili", since) == 0
    anonymous().send(Server.reset.set_password(code, "a-password"))
    vili = signed_in("vili")
    expect vili.send(Server.account.my_name()) == "Vili"
    expect not vili.send(Server.account.is_manager())
  })
}
