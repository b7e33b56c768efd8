import test_tabs { css }
import server/scenarios { wait }
import ../share/boats { Sailing, sailing }
import ../share/fiji_time { march }
import ./late_changes { late_changes }
import ./main { play }
import ./resort { evenly }
import ./sailings

with scenarios, test_tabs

test "the timetable has one charter for three changes, and says whether it's ordered" {
  play(() => {
    late = late_changes()
    boat = late.share()
    tab = late.resort.manager.open_tab("/sailings")
    expect tab.texts(css(".charter p")) == ["Ana & Tom · Not ordered"]
      and tab.count(css(".empty")) == 0
    late.all_approve()
    late.order(boat)
    tab.reload()
    expect tab.texts(css(".charter .date-tile > *")) == ["Fri", "19", "Mar 2027"]
    expect tab.texts(css(".charter p")) == ["Ana & Tom · Ordered"]
    expect tab.texts(css(".charter .manifest a")) == ["Orchids", "Chairs", "Kava"]
  })
}

test "a charter for one change is listed while it's on order, among the sailings by its day" {
  play(() => {
    late = late_changes()
    resort = late.resort
    _ = late.share_only([late.orchids, late.chairs], 5)
    ice = resort.enter(evenly("Ice", 10, [resort.sue], needed_by: march(1)))
    for id in [late.kava, ice] {
      resort.sue.approve(id)
      resort.order(id)
    }

    _ = resort.manager.send(Server.sailings.add(Sailing {
      ..sailing("Raft", 9, 5),
      carries: [:other],
    }))

    wait(3h)
    tab = resort.manager.open_tab("/sailings")
    expect tab.texts(css(".sailing h2")) == ["Shared charter", "Raft", "Charter"]
    expect tab.texts(css(".date-tile strong")) == ["5", "9", "19"]
    resort.take_back(late.kava)
    tab.reload()
    expect tab.texts(css(".sailing h2")) == ["Shared charter", "Raft"]
    tab.click("Past")
    expect tab.texts(css(".manifest a")) == ["Ice"]
  })
}

test "a shared charter can't be moved into the past, and is among the past boats after its day" {
  play(() => {
    late = late_changes()
    office = late.resort.manager.open_tab("/charters/{late.share(17)}")
    office.click("Change load or day")
    office.type("The boat arrives on", "2027-02-28")
    office.click("Save")
    expect office.texts(css(".field-error")) == ["That day has already passed in Fiji."]
    expect office.attribute("The boat arrives on", "aria-invalid") == "true"
    office.close()

    wait(24h * 17, jumps: 20)
    tab = late.resort.manager.open_tab("/sailings?period=past")
    expect tab.texts(css(".charter p")) == ["Ana & Tom · Not ordered"]
    expect tab.texts(css(".change-status")) == List.filled(3, Text("Boat's day has passed"))
    tab.visit("/")
    expect tab.is_visible("No change is racing a boat's deadline.")
  })
}
