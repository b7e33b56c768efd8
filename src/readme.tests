// The example in README.md, press by press. Today is 1 March.
import test_tabs { css, open_tab }
import server/scenarios { checkpoint }
import ./account { mailed_code, sign_in_by_form }
import ./main { play }

with scenarios, test_tabs

test "the README's example takes the orchids from an empty desk to Raj's bill" {
  play(() => {
    (office, since) = (open_tab("/"), checkpoint())
    sign_in_by_form(office, "admin", "a-password")
    office.click("Sailings")
    office.click("Add a sailing")
    office.type("Boat", "Trader")
    office.type("Arrives on", "2027-03-11")
    office.type("Orders close on", "2027-03-06")
    office.type("At (Fiji time)", "12:00")
    office.click("Add sailing")

    office.click("Weddings")
    office.click("Add a wedding")
    office.type("Couple", "Ana & Tom")
    office.type("Wedding day", "2027-03-13")
    office.click("Add wedding")
    for name in ["Mere", "Raj"] {
      office.click("Add someone")
      office.type("Name", name)
      office.type("Email", "{name.lower_ascii()}@example.com")
      office.click("Add")
    }

    office.click("New change")
    office.type("Title", "Orchids")
    office.type("Cost (FJ$)", "300")
    for name in ["Mere", "Raj"] {
      office.type("Payers", name)
      office.click(css("[role=option]", text: name))
    }

    office.type("Parts for Mere", "2")
    office.click("Ask for approval")
    expect office.is_visible("Trader arrives")
    expect office.texts(css(".shares strong")) == ["FJ$200.00", "FJ$100.00"]

    guest = open_tab("/", browser: "private")
    for (name, share) in [("mere", "FJ$200.00"), ("raj", "FJ$100.00")] {
      guest.visit("/reset#{mailed_code(name, since)}")
      guest.type("Password", "try-last-boat")
      guest.click("Set password")
      guest.click("Sign in with it")
      sign_in_by_form(guest, name, "try-last-boat")
      guest.click("Approve {share} for Orchids")
    }

    office.click("Order desk")
    office.click("Place order for Orchids")
    expect scenarios.becomes_true(5s, () => guest.texts(css(".stats dd"))[0] == "FJ$100.00")
    guest.click("See each item")
    expect guest.texts(css(".lines-charged a")) == ["Orchids"]
  })
}
