// What the page shows of a shared charter.
import test_tabs { css }
import server/scenarios { wait }
import ../share/fiji_time { march }
import ./late_changes { late_changes }
import ./main { play }
import ./people
import ./resort { evenly }

with scenarios, test_tabs

test "the desk shows a shared charter as one item, with whoever holds it up" {
  play(() => {
    late = late_changes()
    resort = late.resort
    _ = late.share(2)
    _ = resort.enter(evenly("Cake", 150, [resort.sue], needed_by: march(30)))
    resort.manager.send(Server.people.set_disabled(resort.mere.id, true))
    desk = resort.manager.open_tab("/")
    expect desk.texts(css(".waiting h2 .badge")) == ["2"]
    expect desk.texts(css(".waiting a"))
      == ["Shared charter on Tue 2 Mar", "Orchids", "Chairs", "Kava", "Cake"]
    expect desk.texts(css(".shared-charter .number"))
      == ["FJ$1,300.00", "FJ$866.67", "FJ$231.11", "FJ$202.22"]
    expect desk.texts(css(".progress-text"))[0] == "Ana & Tom · Waiting for Mere, Raj, and Sue"
    expect desk.texts(css(".absent")) == ["Mere is disabled, so can't answer."]

    resort.raj.approve(late.chairs)
    resort.sue.decline(late.kava)
    desk.reload()
    expect desk.texts(css(".stuck .progress-text")) == [
      "Ana & Tom · Declined by Sue",
      "Ana & Tom · Waiting for Mere and Raj",
      "Ana & Tom · Waiting for others on the shared charter",
      "Ana & Tom · Declined by Sue",
    ]
    expect desk.count(css(".ready")) == 0
    desk.close()

    wait(27h)
    expect resort.manager.open_tab("/").texts(css(".stuck .progress-text"))[0]
      == "Ana & Tom · The boat's day has passed"
    sue = resort.sue.client.open_tab("/changes/{late.kava}")
    sue.click("Approve FJ$202.22 for Kava")
    expect sue.texts(css(".change-status")) == ["Boat's day has passed"]
  })
}

test "a manager orders, takes back and breaks up a shared charter from its own screen" {
  play(() => {
    late = late_changes()
    _ = late.share()
    late.all_approve()
    office = late.resort.manager.open_tab("/changes/{late.chairs}")
    expect not office.is_visible("Place order for Chairs")
    office.click("Open its shared charter")
    expect office.is_visible("FJ$450.00 plus one FJ$850.00 charter fee")
    office.click("Place order for the charter with Orchids")
    expect late.resort.charged() == [577.78, 520, 202.22]
    expect office.texts(css(".change-status")) == ["Ordered"] and not office.is_visible("Break up")
    office.click("Chairs")
    expect not office.is_visible("Take back order")

    office.click("Open its shared charter")
    office.click("Take back order")
    office.click("Take it back")
    expect late.resort.charged() == [0, 0, 0]
    expect office.texts(css(".change-status")) == ["Ready to order"]
    office.click("Break up")
    office.click("Break it up")
    expect office.address() == "/" and late.parts() == [850, 850, 850]
  })
}

test "an order from a screen that has missed a new fee is refused" {
  play(() => {
    late = late_changes()
    _ = late.share()
    late.all_approve()
    desk = late.resort.manager.open_tab("/")
    late.resort.set_fee(800)
    desk.click("Place order for the charter with Orchids")
    expect late.resort.charged() == [0, 0, 0]
    desk.click("Place order for the charter with Orchids")
    expect late.resort.charged().sum() == 1250
  })
}

test "the couple see all of a shared charter, and a relative or a stranger none of its screen" {
  play(() => {
    late = late_changes()
    (resort, boat) = (late.resort, late.share())
    ana = resort.ana.client.open_tab("/changes/{late.kava}")
    expect ana.texts(css(".aboard a")) == ["Orchids", "Chairs", "Kava"]
    ana.click("shared charter")
    expect ana.texts(css(".aboard .number")) == ["FJ$866.67", "FJ$231.11", "FJ$202.22"]
    expect ana.texts(css(".held-up")) == ["Waiting for Mere, Raj, and Sue"]
    expect not ana.is_visible("Break up")
    for outsider in [resort.sue, resort.stranger()] {
      expect outsider.client.open_tab("/charters/{boat}").texts(css("h1"))
        == ["That shared charter has ended, or isn't one of yours."]
    }
  })
}
