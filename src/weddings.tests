import test_tabs { css }
import server/scenarios { wait }
import ../share/fiji_time { march }
import ./account { signed_in }
import ./main { play }
import ./resort { open_resort }

with scenarios, test_tabs

test "a manager adds a wedding and its family, and corrects both" {
  play(() => {
    tab = signed_in("admin").open_tab("/weddings")
    expect tab.is_visible("No weddings are coming up.")
    tab.click("Add a wedding")
    tab.type("Couple", "Ana & Tom")
    tab.type("Wedding day", "2027-03-20")
    tab.click("Add wedding")
    for name in ["Mere", "Tom"] {
      tab.click("Add someone")
      tab.type("Name", name)
      tab.type("Email", "{name}@example.com")
      tab.click("Add")
    }

    tab.click("Edit Tom")
    tab.type("They are", "couple")
    tab.click("Save")
    expect tab.texts(css(".family strong")) == ["Tom", "Mere"]
    tab.click("Remove Mere")
    tab.click("Remove")
    expect tab.texts(css(".family strong")) == ["Tom"]

    tab.click("Edit wedding")
    tab.type("Wedding day", "2027-03-21")
    tab.click("Save")
    expect tab.is_visible("Sun 21 Mar 2027")
  })
}

test "a guest opens their wedding, and is offered none of the manager's buttons" {
  play(() => {
    tab = open_resort().ana.client.open_tab("/weddings")
    expect not tab.is_visible("Add a wedding") and not tab.is_visible("Sailings")
    tab.click("Ana & Tom")
    expect tab.is_visible("Sat 20 Mar 2027") and not tab.is_visible("Edit wedding")
  })
}

test "the couple see every change, and a relative only those that they pay for" {
  play(() => {
    resort = open_resort()
    resort.fill_book()
    address: Text = "/weddings/{resort.wedding_id}"
    (ana, sue) = (resort.ana.client.open_tab(address), resort.sue.client.open_tab(address))
    expect ana.texts(css(".changes .change-status")) == [
      "Awaiting approval", "Withdrawn", "Declined", "Awaiting approval", "Ready to order",
      "Ordered", "Ordered",
    ]
    expect sue.texts(css(".changes a")) == ["Kava", "Lobster", "Cake"]
    expect sue.texts(css(".changes td:nth-child(3)")) == ["0 of 1", "0 of 2", "2 of 2"]
    expect sue.texts(css(".changes td:nth-child(4)")) == ["Trader", "Trader", "Charter"]
    expect sue.texts(css(".changes td:nth-child(5)")) == ["Fri 19 Mar", "Fri 19 Mar", "Fri 5 Mar"]
    expect sue.texts(css(".changes td:nth-child(6)")) == ["FJ$70.00", "FJ$500.00", "FJ$1,000.00"]
  })
}

test "a wedding is still to come on its own day in Fiji" {
  play(() => {
    manager = signed_in("admin")
    for day in 1..=3 {
      _ = manager.send(Server.weddings.add(Wedding { couple: "Ana & Tom", day: march(day) }))
    }

    wait(4h)
    tab = manager.open_tab("/weddings")
    expect tab.texts(css(".tile p")) == ["today", "tomorrow", "yesterday"]
  })
}
