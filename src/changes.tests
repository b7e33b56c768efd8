import test_tabs { css }
import server/scenarios { anonymous, checkpoint, wait }
import ../share/fiji_time { march }
import ./change { orchids }
import ./main { play }
import ./reminders { last_mail }
import ./resort { evenly, open_resort }
import ./family
import ./home

with scenarios

test "a change is put on the last boat that's in time, and split by its parts" {
  play(() => {
    resort = open_resort()
    entered = resort.shown(resort.enter(resort.orchids()))
    expect entered.passage is some(:by_sailing(sailing)) and sailing.boat == "Trader"
    expect entered.shares.map(it => "{it.name} {it.share.total()}") == ["Mere 200.00", "Raj 100.00"]
    expect entered.total == 300 and entered.terms.status is :waiting
  })
}

test "a change that's needed before any boat comes gets the charter fee" {
  play(() => {
    resort = open_resort()
    id = resort.enter(resort.orchids())
    resort.revise(id, Request {
      ..resort.orchids(),
      need: Need { cargo: :flowers, needed_by: march(1) },
    })

    revised = resort.shown(id)
    expect revised.passage is some(:by_charter(fee, none)) and fee == 850
    expect revised.total == 1150 and revised.shares.map(it => it.share.total()) == [766.67, 383.33]
  })
}

test "a day that has passed is refused, and so is a payer from another wedding" {
  play(() => {
    resort = open_resort()
    yesterday = march(1).plus_days(-1) else panic("that's a day")
    (request, message) = each(
      (
        Request { ..resort.orchids(), need: Need { cargo: :food, needed_by: yesterday } },
        "already passed",
      ),
      (orchids(resort.mere.id, resort.stranger().id), "this wedding's family"),
    )
    expect resort.enter(request) fails e and e.message.contains(message)
    id = resort.enter(resort.orchids())
    expect resort.revise(id, request) fails e and e.message.contains(message)
  })
}

test "only its payers, the couple and the managers see a change" {
  play(() => {
    resort = open_resort()
    id = resort.enter(resort.orchids())
    for actor in [resort.ana, resort.raj] {
      expect actor.client.send(Server.changes.one(id)).total == 300
    }

    for actor in [resort.sue, resort.stranger()] {
      expect actor.client.send(Server.changes.one(id)) fails e and e.kind is :not_found
    }

    expect resort.sue.client.send(Server.changes.list(resort.wedding_id)).is_empty()
    expect anonymous().send(Server.changes.one(id)) fails e and e.kind is :signed_out
  })
}

test "an edit doesn't overwrite another manager's" {
  play(() => {
    resort = open_resort()
    id = resort.enter(resort.orchids())
    resort.revise(id, Request { ..resort.orchids(), cost: 450 })
    late = Edit.of(resort.orchids(), Request { ..resort.orchids(), title: "Roses" })
    expect resort.manager.send(Server.changes.revise(id, late)) fails _
    expect resort.shown(id).total == 450
  })
}

test "a payer can't be removed from the wedding" {
  play(() => {
    resort = open_resort()
    _ = resort.enter(resort.orchids())
    expect resort.manager.send(Server.family.remove(resort.wedding_id, resort.raj.id)) fails e
      and e.message == "Raj has a share of “Orchids”, so can't be removed."
  })
}

test "kava that's moved to after the wedding isn't charged until Sue approves it again"
    with test_tabs {
  play(() => {
    resort = open_resort()
    id = resort.enter(evenly("Kava", 70, [resort.sue]))
    resort.sue.approve(id)
    since = checkpoint()
    resort.revise(id, evenly("Kava", 70, [resort.sue], needed_by: march(29)))
    expect resort.sue.ask(id).standing is :unanswered
    expect resort.order(id) fails e and e.message.contains("until everyone who pays has approved")

    wait(5m)
    warning = "This is needed 9 days after the wedding."
    expect last_mail("sue", since).contains(warning)
    expect resort.sue.client.open_tab("/").has_text(css(".ask"), warning)
    expect resort.sue.client.open_tab("/changes/{id}").is_visible(warning)

    resort.sue.approve(id)
    resort.order(id)
    expect resort.sue.client.send(Server.home.my_bills())[0].charged == 70
  })
}

test "approvals survive a discount, but not a new first day, even on the same boat" {
  play(() => {
    resort = open_resort()
    id = resort.agreed_orchids()
    var request = Request { ..resort.orchids(), cost: 270 }
    resort.revise(id, request)
    expect resort.shown(id).terms.status is :ready

    request.need.not_before = march(17)
    resort.revise(id, request)
    expect resort.shown(id).shares.map(it => it.standing) == [:unanswered, :unanswered]
    expect resort.shown(id).terms.quote?.delivery == :by_sailing(resort.trader_id)
  })
}

// ## Through the page

test "the form shows the boat and the shares as they're typed, and saves the same" with test_tabs {
  play(() => {
    resort = open_resort()
    tab = resort.manager.open_tab("/weddings/{resort.wedding_id}/new-change")
    expect tab.value("Needed by") == "2027-03-19"
    tab.type("Title", "Chairs")
    tab.type("Cost (FJ$)", "100")
    tab.click("Ask for approval")
    expect tab.has_text(css("form"), "Choose who pays")

    for name in ["Sue", "Raj"] {
      tab.type("Payers", name)
      tab.click(css("[role=option]", text: name))
    }

    tab.type("Parts for Raj", "2")
    expect tab.is_visible("Trader arrives")
    expect tab.texts(css(".preview .number")) == ["FJ$33.33", "FJ$66.67"]
    tab.type("Needed by", "2027-03-17")
    expect tab.texts(css(".preview .number")) == ["FJ$316.66", "FJ$633.34"]
    expect tab.texts(css(".preview .sum strong")) == ["FJ$950.00"]
    tab.click("Ask for approval")
    expect tab.texts(css(".shares strong")) == ["FJ$316.66", "FJ$633.34"]
  })
}

test "when Raj declines, the manager drops him, and Mere is asked for the whole cost"
    with test_tabs {
  play(() => {
    resort = open_resort()
    id = resort.agreed_orchids()
    resort.raj.decline(id)
    tab = resort.manager.open_tab("/changes/{id}")
    tab.click("Edit")
    tab.press_in("Payers", "backspace")
    tab.click("Save")
    expect tab.texts(css(".shares strong")) == ["FJ$300.00"]
    expect resort.mere.client.open_tab("/changes/{id}").is_visible(
      "You approved FJ$200.00, but your part of the cost has gone up, so we're asking again."
    )
  })
}

test "a cost may have a comma, and the next change starts from a blank form" with test_tabs {
  play(() => {
    resort = open_resort()
    tab = resort.manager.open_tab("/weddings/{resort.wedding_id}/new-change")
    tab.type("Title", "Chairs")
    tab.type("Cost (FJ$)", "1,840")
    tab.type("Payers", "Sue")
    tab.click(css("[role=option]", text: "Sue"))
    tab.click("Ask for approval")
    expect tab.texts(css(".shares strong")) == ["FJ$1,840.00"]

    tab.click("Ana & Tom")
    tab.click("New change")
    expect tab.value("Title") == "" and tab.count(css(".chip")) == 0
  })
}

test "the form warns that a new day clears the answers, and of a day after the wedding"
    with test_tabs {
  play(() => {
    resort = open_resort()
    tab = resort.manager.open_tab("/changes/{resort.agreed_orchids()}")
    tab.click("Edit")
    tab.type("Cost (FJ$)", "270")
    expect tab.count(css("form .alert")) == 0

    clears = "Saving these days clears every answer, so everyone is asked again."
    tab.type("Not before (if it won't keep)", "2027-03-17")
    expect tab.texts(css("form .alert")) == [clears]
    tab.type("Not before (if it won't keep)", "")
    expect tab.count(css("form .alert")) == 0
    tab.type("Needed by", "2027-03-20")
    expect tab.texts(css("form .alert")) == [clears]
    tab.type("Needed by", "2027-03-21")
    expect tab.texts(css("form .alert")) == ["This is needed 1 day after the wedding.", clears]

    new = resort.manager.open_tab("/weddings/{resort.wedding_id}/new-change")
    new.type("Needed by", "2027-04-02")
    expect new.texts(css("form .alert")) == ["This is needed 13 days after the wedding."]
  })
}
