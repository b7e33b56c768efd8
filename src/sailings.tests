import test_tabs { css }
import server/scenarios { wait }
import ../share/boats { sailing }
import ../share/fiji_time { march }
import ./account { signed_in }
import ./main { play }
import ./people { invited }
import ./resort { evenly, open_resort }
import ./home

test "a manager lists sailings, which are shown in the order that they arrive"
    with scenarios, test_tabs {
  play(() => {
    manager = signed_in("admin")
    _ = manager.send(Server.sailings.add(sailing("Trader", 12, 1)))
    tab = manager.open_tab("/sailings")
    tab.click("Add a sailing")
    tab.type("Boat", "Flyer")
    tab.type("Arrives on", "2027-03-09")
    tab.type("Orders close on", "2027-03-10")
    tab.type("At (Fiji time)", "17:00")
    tab.click("Furniture")
    tab.click("Add sailing")
    expect tab.has_text(css("dialog"), "Orders have to close by the day that the boat arrives.")

    tab.type("Orders close on", "2027-03-05")
    tab.click("Add sailing")
    expect tab.texts(css(".sailing h2")) == ["Flyer", "Trader"]
    expect tab.texts(css(".sailing .deadline"))
      == ["Orders close Fri 5 Mar, 5:00 pm", "Orders closed Mon 1 Mar, 12:00 pm"]
    expect tab.texts(css(".sailing:first-child .cargo"))
      == ["Flowers", "Food and drink", "Other goods"]
  })
}

test "a guest can't read or add to the timetable" with scenarios {
  play(() => {
    (guest, _) = invited("mere")
    expect guest.send(Server.sailings.list()) fails e and e.kind is :forbidden
    expect guest.send(Server.sailings.add(sailing("Raft", 9, 5))) fails e and e.kind is :forbidden
  })
}

test "a canceled sailing takes its orders off the bills, and another boat saves the charter"
    with scenarios, test_tabs {
  play(() => {
    resort = open_resort()
    id = resort.agreed_orchids()
    resort.order(id)
    _ = resort.enter(evenly("Kava", 70, [resort.sue]))
    _ = resort.enter(evenly("Ice", 10, [resort.sue], needed_by: march(3)))
    tab = resort.manager.open_tab("/sailings")
    expect tab.texts(css(".manifest a")) == ["Orchids", "Kava"]
    expect tab.texts(css(".manifest .badge")) == ["Ordered", "Awaiting approval"]

    tab.click("Cancel Trader on Thu 18 Mar")
    expect tab.has_text(css("dialog"), "1 order comes off the bills")
    tab.click("Cancel sailing")
    expect resort.raj.client.send(Server.home.my_bills())[0].charged == 0
    expect resort.raj.ask(id).standing is :asked_again and resort.order(id) fails _

    _ = resort.manager.send(Server.sailings.add(sailing("Flyer", 19, 15)))
    resort.order(id)
    expect resort.raj.client.send(Server.home.my_bills())[0].charged == 100
  })
}

test "a boat can be delayed, but not past the day that its orders are needed"
    with scenarios, test_tabs {
  play(() => {
    resort = open_resort()
    resort.order(resort.agreed_orchids())
    tab = resort.manager.open_tab("/sailings")
    tab.click("Edit Trader on Thu 18 Mar")
    tab.type("Arrives on", "2027-03-20")
    tab.click("Save")
    expect tab.has_text(
      css("dialog"),
      "“Orchids” is ordered on this sailing, and would come too late.",
    )
    tab.type("Arrives on", "2027-03-19")
    tab.click("Save")
    tab.click("Repeat Trader on Fri 19 Mar")
    tab.click("Add sailing")
    expect tab.texts(css(".date-tile strong")) == ["19", "26"]
    expect tab.texts(css(".deadline"))[1] == "Orders close Tue 9 Mar, 12:00 pm"
  })
}

test "a higher charter fee asks again, and leaves what's ordered alone" with scenarios, test_tabs {
  play(() => {
    resort = open_resort()
    request = evenly("Ice", 10, [resort.sue], needed_by: march(3))
    (placed, open) = (resort.enter(request), resort.enter(request))
    for id in [placed, open] { resort.sue.approve(id) }
    resort.order(placed)

    tab = resort.manager.open_tab("/sailings")
    tab.click("Charter fee: FJ$850.00")
    tab.type("Fee (FJ$)", "900")
    tab.click("Save")
    expect resort.shown(placed).total == 860 and resort.shown(open).total == 910
    expect resort.sue.client.open_tab("/")
      .has_text(css(".ask"), "You approved FJ$860.00, but your part of the charter fee has gone up")
  })
}

test "a sailing isn't canceled over an order that the manager hasn't seen, or once it has come"
    with scenarios {
  play(() => {
    resort = open_resort()
    manager = resort.manager
    while_empty = Seen.of(manager.send(Server.sailings.list())[0])
    resort.order(resort.agreed_orchids())
    expect manager.send(Server.sailings.cancel(while_empty)) fails e
      and e.code == "changed_elsewhere"

    wait(24h * 18)
    arrived = Seen.of(manager.send(Server.sailings.list())[0])
    expect manager.send(Server.sailings.cancel(arrived)) fails e
      and e.message == "That boat has already arrived."
    expect manager.send(Server.sailings.add(sailing("Raft", 9, 5))) fails e
      and e.message.contains("already passed")
  })
}

test "a sailing is listed as past from the day after it arrives" with scenarios, test_tabs {
  play(() => {
    manager = signed_in("admin")
    for day in 1..=3 {
      _ = manager.send(Server.sailings.add(sailing("Trader", day, 1)))
    }

    wait(48h)
    tab = manager.open_tab("/sailings")
    expect tab.texts(css(".date-tile strong")) == ["3"]
    tab.click("Past")
    expect tab.texts(css(".date-tile strong")) == ["2", "1"]
    expect not tab.is_visible("Cancel Trader on Tue 2 Mar")
  })
}

test "a sailing can't be moved to a day that has passed" with scenarios, test_tabs {
  play(() => {
    resort = open_resort()
    resort.order(resort.agreed_orchids())
    tab = resort.manager.open_tab("/sailings")
    tab.click("Edit Trader on Thu 18 Mar")
    tab.type("Arrives on", "2027-02-18")
    tab.type("Orders close on", "2027-02-02")
    tab.click("Save")
    expect resort.manager.send(Server.sailings.list())[0].sailing == sailing("Trader", 18, 2)
    expect tab.has_text(css("dialog"), "That day has already passed in Fiji.")
  })
}
