// Adding or inviting someone by an address that already has an account.
import calls
import test_tabs { css }
import server/scenarios { TestClient, anonymous, checkpoint, wait }
import ../share/fiji_time { march }
import ./account { mailed_code, signed_in }
import ./family { Guest }
import ./main { play }
import ./people { Person }
import ./reminders { mail_count }
import ./reset
import ./resort { open_resort }
import ./roles { Role }
import ./weddings { Wedding }

with scenarios, test_tabs

const groom = Guest { place: :couple, relation: "" }

test "Tom isn't added with Zoe's address, but Zoe is" {
  play(() => {
    resort = open_resort()
    zoe = resort.stranger().client
    office = resort.manager.open_tab("/weddings/{resort.wedding_id}?section=family")
    office.click("Add someone")
    office.type("Name", "Tom")
    office.type("Email", each("zoe@example.com", "Zoe@Example.com"))
    office.type("They are", "couple")
    office.click("Add")
    expect zoe.send(Server.weddings.one(resort.wedding_id)) fails e and e.kind is :not_found
    expect office.texts(css(".field-error")) == ["That address belongs to Zoe."]

    office.type("Name", " zoe ")
    office.click("Add")
    expect zoe.send(Server.family.list(resort.wedding_id)).map(it => it.name)
      == ["Ana", "Zoe", "Mere", "Raj", "Sue"]
  })
}

test "Litia isn't invited or added with the address of Vili, who hasn't accepted yet" {
  play(() => {
    (resort, at_first) = (open_resort(), checkpoint())
    _ = resort.invite("Vili")
    (code, since) = (mailed_code("vili", at_first), checkpoint())
    office = resort.manager.open_tab("/people")
    office.click("Invite someone")
    office.type("Their name", "Litia")
    office.type("Their email", "vili@example.com")
    office.type("Their role", "manager")
    office.click("Invite")
    expect office.texts(css(".field-error")) == ["That address belongs to Vili."]

    other_id =
      resort.manager.send(Server.weddings.add(Wedding { couple: "Zoe & Kit", day: march(10) }))
    expect resort.manager.send(
      Server.family.add(other_id, "Litia", "vili@example.com", groom)
    ) fails e and e.message == "That address belongs to Vili."

    wait(1m)
    expect mail_count("vili", since) == 0
    anonymous().send(Server.reset.set_password(code, "a-password"))
    vili = signed_in("vili")
    expect vili.send(Server.account.my_name()) == "Vili"
    expect not vili.send(Server.account.is_manager())
  })
}

test "being in the family is told before another's name, and that before being disabled" {
  play(() => {
    resort = open_resort()
    resort.manager.send(Server.people.set_disabled(resort.stranger().id, true))
    (name, email, refusal) = each(
      ("Tom", "raj@example.com", "Raj is already in this wedding, with that address."),
      ("Tom", "zoe@example.com", "That address belongs to Zoe."),
      ("Zoe", "zoe@example.com", "That account is disabled. Enable it under People first."),
    )
    expect resort.manager.send(Server.family.add(resort.wedding_id, name, email, groom)) fails e
      and e.message == refusal
  })
}

// ## Whatever is typed, it only ever reaches an account of that name

type Account = invited | accepted | disabled | in_the_family

// Every way that there is to add or invite someone.
fn ways_in(wedding_id: Str, name: Str, email: Str) -> List<calls.ExportCall<()>> {
  places: List<family.Place> = [:relative, :couple]
  places.map(place => Server.family.add(wedding_id, name, email, Guest { place, relation: "" }))
    + Role.all.map(role => Server.people.invite(name, email, role))
}

fn everyone(admin: TestClient, wedding_id: Str) -> (List<Person>, List<family.Relative>) {
  (admin.send(Server.people.list()), admin.send(Server.family.list(wedding_id)))
}

test "no way in alters or mails an account of another name, or renames one" {
  set_time_limit(2m)
  play(() => {
    (admin, at_first) = (signed_in("admin"), checkpoint())
    wedding_id = admin.send(Server.weddings.add(Wedding { couple: "Ana & Tom", day: march(20) }))
    admin.send(Server.people.invite("Zoë", "zoe@example.com", each(Role.guest, Role.manager)))
    (code, id) = (mailed_code("zoe", at_first), admin.send(Server.people.list())[1].id)
    account = each(Account.all)
    match account {
      :invited => {}
      :accepted => anonymous().send(Server.reset.set_password(code, "a-password"))
      :disabled => admin.send(Server.people.set_disabled(id, true))
      :in_the_family => admin.send(Server.family.add(wedding_id, "Zoë", "zoe@example.com", groom))
    }

    wait(1m)
    (before, since) = (everyone(admin, wedding_id), checkpoint())
    for name in ["Tom", "Zoe", "Zo", "Zoë Kit", "Z oë", "Admin"] {
      for email in ["zoe@example.com", "Zoe@Example.COM"] {
        for call in ways_in(wedding_id, name, email) {
          expect admin.send(call) fails e and e.message.contains("Zoë")
        }
      }

      // This isn't an address at all, so it needn't be refused as hers.
      for call in ways_in(wedding_id, name, " zoe@example.com ") { expect admin.send(call) fails _ }
    }

    wait(1m)
    expect everyone(admin, wedding_id) == before and since.outgoing_calls("MAIL").is_empty()

    // Her own name may be refused for some other reason, but not for its capitals or its spaces.
    for name in [" zoë ", "ZOË\u{a0}", "Zoe\u{308}"] {
      for call in ways_in(wedding_id, name, "zoe@example.com") {
        admin.send(call) catch e { expect not e.message.contains("belongs to") }
        expect admin.send(Server.people.list()).map(it => it.name) == ["Admin", "Zoë"]
      }
    }

    expect admin.send(Server.family.list(wedding_id)).size
      == if account is :disabled { 0 } else { 1 }
  })
}
