import test_tabs { css }
import server/scenarios { wait }
import ../share/boats { sailing }
import ../share/fiji_time { march }
import ./changes
import ./family { Guest }
import ./main { play }
import ./resort { evenly, open_resort }
import ./sailings
import ./weddings { Wedding }

with scenarios, test_tabs

test "a relative answers from the first screen, and their bill follows" {
  play(() => {
    resort = open_resort()
    resort.fill_book()
    tab = resort.raj.client.open_tab("/")
    expect tab.is_visible("1 change is waiting for your answer.")
    expect tab.texts(css(".ask a")) == ["Lanterns"]
    expect tab.texts(css(".list a")) == ["Chairs", "Lobster"]
    expect tab.texts(css(".stats dd")) == ["FJ$600.00", "FJ$80.00", "FJ$30.00"]
    tab.click("Approve FJ$30.00 for Lanterns")
    expect tab.is_visible("Nothing is waiting for your answer.")
    expect tab.texts(css(".stats dd")) == ["FJ$600.00", "FJ$110.00", "FJ$0.00"]
  })
}

test "a payer's own cards say \"you\", and everyone else's have their name" {
  play(() => {
    resort = open_resort()
    resort.fill_book()
    _ = resort.enter(resort.orchids())
    expect resort.raj.client.open_tab("/").texts(css(".progress-text")) == [
      "Ana & Tom · Waiting for you",
      "Ana & Tom · Waiting for Mere and you",
      "Ana & Tom · Everyone has agreed",
      "Ana & Tom · Declined by you",
    ]
    expect resort.mere.client.open_tab("/").texts(css(".progress-text"))
      == ["Ana & Tom · Waiting for you and Raj", "Ana & Tom · Waiting for Raj"]
  })
}

test "the bride's first screen has only her own bill, though she may see them all" {
  play(() => {
    resort = open_resort()
    resort.fill_book()
    tab = resort.ana.client.open_tab("/")
    expect tab.texts(css(".stats dd")) == ["FJ$0.00", "FJ$0.00", "FJ$0.00"]
  })
}

test "Raj's bills come in the order that his weddings were added, and the weddings by their days" {
  play(() => {
    resort = open_resort()
    (manager, raj) = (resort.manager, resort.raj)
    resort.order(resort.agreed_orchids())
    zoes = manager.send(Server.weddings.add(Wedding { couple: "Zoe & Kit", day: march(10) }))
    _ = manager.send(Server.weddings.add(Wedding { couple: "Ema & Jo", day: march(15) }))
    uncle = Guest { place: :relative, relation: "Uncle" }
    manager.send(Server.family.add(zoes, "Raj", "raj@example.com", uncle))
    _ = manager.send(Server.changes.enter(zoes, evenly("Drums", 40, [raj], needed_by: march(9))))

    tab = raj.client.open_tab("/")
    expect tab.texts(css(".group .row h2"))
      == ["Your bill for Ana & Tom", "Your bill for Zoe & Kit"]
    expect tab.texts(css(".stats dd"))
      == ["FJ$100.00", "FJ$0.00", "FJ$0.00", "FJ$0.00", "FJ$0.00", "FJ$890.00"]
    tab.click("Weddings")
    expect tab.texts(css(".tile h2")) == ["Zoe & Kit", "Ana & Tom"]
  })
}

test "the order desk groups the open changes, with the most urgent first" {
  play(() => {
    resort = open_resort()
    resort.fill_book()
    _ = resort.manager.send(Server.sailings.add(sailing("Flyer", 20, 15)))
    _ = resort.enter(evenly("Brunch", 20, [resort.mere, resort.sue], needed_by: march(20)))
    _ = resort.enter(evenly("Ice", 10, [resort.sue], needed_by: march(3)))

    tab = resort.manager.open_tab("/")
    expect tab.is_visible("4 changes are still to order for Trader.")
    expect tab.texts(css(".ready a")) == ["Chairs"]
    expect tab.texts(css(".stuck .progress-text")) == ["Ana & Tom · Declined by Raj"]
    expect tab.texts(css(".waiting a")) == ["Lanterns", "Kava", "Ice", "Brunch"]
    expect tab.texts(css(".waiting .number")) == ["FJ$60.00", "FJ$70.00", "FJ$860.00", "FJ$20.00"]
    expect tab.texts(css(".waiting .progress-text"))[0] == "Ana & Tom · Waiting for Raj"
    expect tab.is_visible("Includes a FJ$850.00 charter, to be here by Wed 3 Mar")
    expect tab.is_visible("Flyer, if ordered by Mon 15 Mar, 12:00 pm Fiji time")

    tab.set_network(:lost_reply(1))
    tab.click("Place order for Chairs")
    wait(45s)
    expect tab.is_visible("3 changes are still to order for Trader.")
    expect resort.raj.client.send(Server.home.my_bills())[0].charged == 680
  })
}

test "a late change says what the charter costs, and goes back to the manager if its day passes" {
  play(() => {
    resort = open_resort()
    id = resort.enter(evenly("Ice", 10, [resort.raj, resort.sue], needed_by: march(1)))
    before_midnight = resort.sue.client.open_tab("/")
    expect before_midnight.is_visible("This includes FJ$425.00 of the charter fee.")
    expect before_midnight.texts(css(".amount")) == ["FJ$430.00"]
    before_midnight.close()

    wait(3h)
    expect resort.sue.client.open_tab("/").is_visible("Nothing is waiting for your answer.")
    expect not resort.sue.client.open_tab("/changes/{id}").is_visible("Decline Ice")
    expect resort.sue.approve(id) fails e and e.message.contains("has passed")
    expect resort.manager.open_tab("/").texts(css(".stuck .progress-text"))
      == ["Ana & Tom · Its day has passed"]
  })
}

test "a payer who's asked again is told the true reason" {
  play(() => {
    resort = open_resort()
    (day, explanation) = each(
      (19, "FJ$10.00, but your part of the cost has gone up and it now needs a charter boat"),
      (5, "FJ$860.00, but your part of the cost has gone up"),
    )
    id = resort.enter(evenly("Ice", 10, [resort.sue], needed_by: march(day)))
    resort.sue.approve(id)
    resort.revise(id, evenly("Ice", 500, [resort.sue], needed_by: march(day)))
    if day == 19 {
      resort.cancel_sailing(resort.trader_id)
    } else {
      _ = resort.manager.send(Server.sailings.add(sailing("Raft", 5, 3)))
    }

    expect resort.sue.client.open_tab("/").texts(css(".explanation"))
      == ["You approved {explanation}, so we're asking again."]
  })
}
