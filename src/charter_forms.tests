// The desk's offers to share a boat, and the forms that they lead to.
import test_tabs { css }
import server/scenarios { checkpoint, wait }
import ../share/fiji_time { march }
import ./changes
import ./late_changes { Late, late_changes }
import ./main { play }
import ./reminders { last_mail }
import ./resort { add_guest, evenly }
import ./weddings { Wedding }

with scenarios, test_tabs

test "the desk offers to save two fees, the form previews the shares, and one step orders it" {
  play(() => {
    (late, since) = (late_changes(), checkpoint())
    resort = late.resort
    office = resort.manager.open_tab("/")
    expect office.texts(css(".offers strong")) == ["Save FJ$1,700.00 for Ana & Tom"]
    expect office.is_visible("Orchids, Chairs, and Kava could share one charter on Fri 19 Mar.")
    office.click("Share a charter")
    expect office.value("The boat arrives on") == "2027-03-19"
    expect office.texts(css(".portion small"))
      == ["FJ$566.67 of the fee", "FJ$151.11 of the fee", "FJ$132.22 of the fee"]
    expect office.texts(css(".portion li div")) == ["Mere", "Raj", "Raj", "Sue"]
    expect office.texts(css(".portion .number"))
      == ["FJ$577.78", "FJ$288.89", "FJ$231.11", "FJ$202.22"]
    office.click("Share the charter")
    expect office.texts(css("h1")) == ["Shared charter on Fri 19 Mar"]
    expect late.parts() == [566.67, 151.11, 132.22]
    asks = [
      resort.mere.ask(late.orchids),
      resort.raj.ask(late.orchids),
      resort.raj.ask(late.chairs),
      resort.sue.ask(late.kava),
    ]
    expect asks.map(ask => ask.share.total()) == [577.78, 288.89, 231.11, 202.22]

    late.all_approve()
    wait(5m)
    expect last_mail("admin", since).contains("ready to order")
    office.visit("/")
    expect office.count(css(".offers")) == 0 and office.count(css(".ready button")) == 1
    office.click("Place order for the charter with Orchids")
    expect resort.charged() == [577.78, 520, 202.22] and resort.charged().sum() == 1300
  })
}

test "the suggested day follows what's ticked until one is typed, and a refusal names the change" {
  play(() => {
    late = late_changes()
    _ = late.resort.enter(
      evenly("Cake", 50, [late.resort.sue], needed_by: march(16), not_before: march(15))
    )
    _ = late.resort.enter(
      evenly("Ice", 50, [late.resort.sue], needed_by: march(19), not_before: march(18))
    )
    office = late.resort.manager.open_tab("/weddings/{late.resort.wedding_id}")
    office.click("Share a charter")
    for title in ["Kava", "Chairs"] { office.click(title) }
    expect office.value("The boat arrives on") == "2027-03-19"
    office.click("Cake")
    expect office.value("The boat arrives on") == "2027-03-16"
    office.click("Ice")
    expect office.is_visible("No day from today on suits them all.")
    office.click("Share the charter")
    expect office.is_visible(
      "“Ice” mustn't come before Thu 18 Mar, so it can't come on Tue 16 Mar."
    )

    office.type("The boat arrives on", "2027-03-18")
    office.click("Cake")
    office.click("Share the charter")
    expect office.texts(css("h1")) == ["Shared charter on Thu 18 Mar"]
    expect office.texts(css(".aboard a")) == ["Chairs", "Kava", "Ice"]
  })
}

test "the desk offers only changes of one wedding whose days overlap, and that need a charter" {
  play(() => {
    late = late_changes()
    resort = late.resort
    resort.raj.approve(late.chairs)
    resort.order(late.chairs)
    resort.sue.decline(late.kava)
    _ = resort.enter(evenly("Yesterday's", 50, [resort.sue], needed_by: march(1)))
    _ = resort.enter(
      evenly("Brunch", 50, [resort.sue], needed_by: march(22), not_before: march(21))
    )
    _ = resort.enter(
      evenly("Garlands", 50, [resort.sue], needed_by: march(25), not_before: march(22))
    )
    _ = resort.enter(
      evenly("Farewell", 50, [resort.sue], needed_by: march(25), not_before: march(23))
    )
    other_id =
      resort.manager.send(Server.weddings.add(Wedding { couple: "Zoe & Kit", day: march(20) }))
    zoe = add_guest(resort.manager, other_id, "Zoe", :couple)
    _ = resort.manager.send(Server.changes.enter(other_id, evenly("Drums", 40, [zoe])))
    wait(3h)
    desk = resort.manager.open_tab("/")
    expect desk.texts(css(".offers small")) == [
      "Orchids and Kava could share one charter on Fri 19 Mar.",
      "Brunch and Garlands could share one charter on Mon 22 Mar.",
    ]
    expect desk.texts(css(".offers strong")) == List.filled(2, Text("Save FJ$850.00 for Ana & Tom"))
  })
}

test "the desk offers to add a late change to a shared charter, moving its day only if it must" {
  play(() => {
    late = late_changes()
    boat = late.share(17)
    (needed_by, day, words) = each(
      (18, 17, "Cake could join the shared charter on Wed 17 Mar."),
      (16, 16, "Cake could join the shared charter, if that's moved to Tue 16 Mar."),
    )
    cake = late.resort.enter(evenly("Cake", 50, [late.resort.sue], needed_by: march(needed_by)))
    office = late.resort.manager.open_tab("/")
    expect office.is_visible(words) and office.is_visible("Save FJ$850.00 for Ana & Tom")
    office.click("Add to the charter")
    office.click("Save")
    expect late.plan_of(boat).change_ids == late.ids() + [cake]
      and late.plan_of(boat).day == march(day)
  })
}

test "a manager takes changes off and moves the day in the form, which says when that ends it" {
  play(() => {
    late = late_changes()
    office = late.resort.manager.open_tab("/charters/{late.share()}")
    office.click("Change load or day")
    office.click("Kava")
    office.type("The boat arrives on", "2027-03-18")
    expect office.texts(css(".portion .number")) == ["FJ$647.37", "FJ$323.68", "FJ$258.95"]
    office.click("Save")
    expect office.texts(css("h1")) == ["Shared charter on Thu 18 Mar"]
    expect late.parts() == [671.05, 178.95, 850]

    office.click("Change load or day")
    office.click("Chairs")
    expect office.is_visible("With fewer than two changes, this ends, and each pays a whole fee.")
    office.click("Save")
    expect office.address() == "/" and late.parts() == [850, 850, 850]
  })
}

test "the form for a change on a shared charter previews its part, or that it would drop off" {
  play(() => {
    late = late_changes()
    _ = late.share(17)
    office = late.resort.manager.open_tab("/changes/{late.kava}")
    office.click("Edit")
    expect office.texts(css(".preview .number")) == ["FJ$202.22"]
    office.type("Cost (FJ$)", "20")
    expect office.texts(css(".preview .number")) == ["FJ$62.50"]
    expect office.count(css(".preview .alert")) == 0
    office.type("Not before (if it won't keep)", "2027-03-18")
    expect office.texts(css(".preview .number")) == ["FJ$870.00"]
    expect office.texts(css(".preview .alert")) == ["Saving this takes it off its shared charter."]
  })
}
