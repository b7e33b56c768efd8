import test_tabs { css }
import server/scenarios
import ../share/boats { sailing }
import ./account { signed_in }
import ./main { play }
import ./people { invited }

test "a manager lists sailings, which are shown in the order that they arrive"
    with scenarios, test_tabs {
  play(() => {
    manager = signed_in("admin")
    _ = manager.send(Server.sailings.add(sailing("Trader", 12, 1)))
    tab = manager.open_tab("/sailings")
    tab.click("Add a sailing")
    tab.type("Boat", "Flyer")
    tab.type("Arrives on", "2027-03-09")
    tab.type("Orders close on", "2027-03-10")
    tab.type("At (Fiji time)", "17:00")
    tab.click("Furniture")
    tab.click("Add sailing")
    expect tab.has_text(css("dialog"), "Orders have to close by the day that the boat arrives.")

    tab.type("Orders close on", "2027-03-05")
    tab.click("Add sailing")
    expect tab.texts(css(".sailing h2")) == ["Flyer", "Trader"]
    expect tab.texts(css(".sailing .deadline"))
      == ["Orders close Fri 5 Mar, 5:00 pm", "Orders closed Mon 1 Mar, 12:00 pm"]
    expect tab.texts(css(".sailing:first-child .cargo"))
      == ["Flowers", "Food and drink", "Other goods"]
  })
}

test "a guest can't read or add to the timetable" with scenarios {
  play(() => {
    (guest, _) = invited("mere")
    expect guest.send(Server.sailings.list()) fails e and e.kind is :forbidden
    expect guest.send(Server.sailings.add(sailing("Raft", 9, 5))) fails e and e.kind is :forbidden
  })
}
