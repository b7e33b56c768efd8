import test_tabs { BrowserTab, css }
import server/scenarios { wait }
import ../share/fiji_time { march }
import ./changes
import ./main { play }
import ./moving { booked }
import ./resort { Resort, evenly, open_resort }

with scenarios, test_tabs

const box = "Move its changes too"

fn open_form(resort: Resort, browser: Str = "") -> BrowserTab {
  tab = resort.manager.open_tab("/weddings/{resort.wedding_id}", browser: browser)
  tab.click("Edit wedding")
  tab
}

fn forecast(tab: BrowserTab) -> Text { tab.texts(css("dialog [role=status]")).join("") }

test "the box appears ticked once the day is altered, and says what will move" {
  play(() => {
    tab = open_form(booked().resort)
    expect not tab.is_visible(box)
    tab.type("Wedding day", "2027-03-19")
    expect forecast(tab).starts_with("3 changes will move 1 day earlier.")
    tab.type("Wedding day", each("2027-03-20", ""))
    expect not tab.is_visible(box)
    tab.type("Wedding day", "2027-03-27")
    expect tab.is_checked(box)
    expect forecast(tab)
      == "3 changes will move 7 days later. Moving a change clears its answers, so its payers are asked again."
    tab.click("Save")
    expect tab.is_visible("Sat 27 Mar 2027") and not tab.is_visible(box)
    expect tab.texts(css(".changes a")) == ["Drums", "Cake", "Chairs", "Orchids"]
    expect tab.texts(css(".changes td:nth-child(5)"))
      == ["Fri 19 Mar", "Fri 12 Mar", "Fri 26 Mar", "Fri 26 Mar"]
  })
}

test "unticked, only the wedding moves, and new names move nothing" {
  play(() => {
    book = booked()
    book.resort.raj.approve(book.chairs)
    before = book.records()
    tab = open_form(book.resort)
    tab.type("Wedding day", "2027-03-27")
    tab.click(box)
    expect forecast(tab) == "Only the wedding will move, so check when each change is needed."
    tab.click("Save")
    expect book.resort.wedding().day == march(27) and book.records() == before

    tab.click("Edit wedding")
    tab.type("Couple", "Ana & Tomasi")
    expect not tab.is_visible(box)
    tab.click("Save")
    expect book.resort.wedding().couple == "Ana & Tomasi" and book.records() == before

    tab.click("Edit wedding")
    tab.type("Wedding day", "2027-03-28")
    expect tab.is_checked(box)
  })
}

test "the form names the orders that stay, and has no box until there's a change to move" {
  play(() => {
    resort = open_resort()
    resort.withdraw(resort.enter(evenly("Drums", 40, [resort.raj])))
    orchids = resort.agreed_orchids()
    resort.order(orchids)
    tab = open_form(resort)
    expect tab.count(css("dialog .alert")) == 0
    tab.type("Wedding day", "2027-03-27")
    expect not tab.is_visible(box)
    expect tab.texts(css("dialog .alert"))
      == ["What's ordered keeps its days: “Orchids”. To move an order too, take it back first."]

    resort.take_back(orchids)
    wait(2s)
    expect forecast(tab).starts_with("1 change will move 7 days later.")
    expect tab.count(css("dialog .alert")) == 0
    tab.click("Save")
    expect resort.shown(orchids).request.need.needed_by == march(26)
  })
}

test "the form shows a refusal that names the cake, and then takes a later day or no tick" {
  play(() => {
    book = booked()
    tab = open_form(book.resort)
    tab.type("Wedding day", "2027-03-15")
    tab.click("Save")
    expect tab.texts(css(".field-error"))
      == ["“Cake” would then be needed on Sun 28 Feb, which has already passed in Fiji."]
    is_unticked = each(false, true)
    if is_unticked { tab.click(box) } else { tab.type("Wedding day", "2027-03-16") }
    tab.click("Save")
    expect book.resort.wedding().day == march(if is_unticked { 15 } else { 16 })
    expect book.days() == (if is_unticked { [19, 19, 5] } else { [15, 15, 1] }).map(march)
  })
}

test "the second of two managers is refused, whether they typed before the first saved or after" {
  play(() => {
    book = booked()
    (first, second) = (open_form(book.resort), open_form(book.resort, browser: "other"))
    has_begun = each(false, true)
    if has_begun { second.type("Wedding day", "2027-03-22") }
    first.type("Wedding day", "2027-03-27")
    first.click("Save")
    wait(2s)
    if not has_begun { second.type("Wedding day", "2027-03-22") }
    if each(false, true) {
      second.type("Couple", "")
      second.click("Save")
      second.type("Couple", "Ana & Tom")
    }

    second.click("Save")
    expect second.screen().contains("That wasn't saved")
    expect book.resort.wedding().day == march(27) and book.days() == [26, 26, 12].map(march)

    // Now that they've been told, they can move it on from the 27th.
    expect forecast(second).starts_with("3 changes will move 5 days earlier.")
    if has_begun { second.click("Keep mine") }
    second.click("Save")
    expect book.resort.wedding().day == march(22) and book.days() == [21, 21, 7].map(march)
  })
}

test "nothing moves again if both managers chose the same day" {
  play(() => {
    book = booked()
    tabs = [open_form(book.resort), open_form(book.resort, browser: "other")]
    for tab in tabs { tab.type("Wedding day", "2027-03-27") }
    for tab in tabs { tab.click("Save") }
    expect not tabs[1].is_visible(box)
    tabs[1].click("Save")
    expect not tabs[1].is_visible("Save") and book.days() == [26, 26, 12].map(march)
  })
}

test "a save whose reply is lost moves the changes once" {
  play(() => {
    book = booked()
    tab = open_form(book.resort)
    tab.type("Wedding day", "2027-03-27")
    tab.set_network(:lost_reply(1))
    tab.click("Save")
    wait(1m)
    expect not tab.is_visible("Save") and book.days() == [26, 26, 12].map(march)
  })
}

test "a save that had no change to move is refused if an order is taken back while it's held up" {
  play(() => {
    resort = open_resort()
    orchids = resort.agreed_orchids()
    resort.order(orchids)
    tab = open_form(resort)
    tab.type("Wedding day", "2027-03-27")
    tab.set_network(:late_request(5s))
    tab.click("Save")
    is_taken_back = each(true, false)
    if is_taken_back { resort.take_back(orchids) }
    wait(30s)
    if is_taken_back {
      expect resort.wedding().day == march(20) and tab.is_checked(box)
      tab.click("Save")
      wait(30s)
    }

    expect resort.wedding().day == march(27)
    expect resort.shown(orchids).request.need.needed_by
      == march(if is_taken_back { 26 } else { 19 })
  })
}

type Meanwhile = nothing | entered | taken_back | sailing_canceled | ordered | withdrawn

test "whatever happens during a save, a wedding moves with all its open changes unless unticked" {
  set_time_limit(5m)
  play(() => {
    resort = open_resort()
    orchids = resort.agreed_orchids()
    resort.order(orchids)
    has_chairs = each(false, true)
    chairs = resort.enter(evenly("Chairs", 80, [resort.raj]))
    if has_chairs { resort.raj.approve(chairs) } else { resort.withdraw(chairs) }

    tab = open_form(resort)
    tab.type("Couple", "Ana & Tomasi")
    day = each(20, 27)
    tab.type("Wedding day", "{march(day)}")
    is_unticked = tab.is_visible(box) and each(false, true)
    if is_unticked { tab.click(box) }
    tab.set_network(:late_request(5s))
    tab.click("Save")
    meanwhile = each(if has_chairs { Meanwhile.all[..] } else { Meanwhile.all[..4] })
    match meanwhile {
      :nothing => {}
      :entered => _ = resort.enter(evenly("Kava", 70, [resort.sue]))
      :taken_back => resort.take_back(orchids)
      :sailing_canceled => resort.cancel_sailing(resort.trader_id)
      :ordered => resort.order(chairs)
      :withdrawn => resort.withdraw(chairs)
    }

    wait(30s)
    is_saved = resort.wedding().couple == "Ana & Tomasi"
    expect is_saved == (meanwhile is :nothing or is_unticked or day == 20)
    expect resort.wedding().day == march(if is_saved { day } else { 20 })
    for change in resort.manager.send(Server.changes.list(resort.wedding_id)) {
      has_moved = is_saved and not is_unticked and change.terms.status is not :ordered | :withdrawn
      expect change.request.need.needed_by == march(if has_moved { day - 1 } else { 19 })
    }
  })
}
