// The line at the top of the order desk.
import test_tabs { css }
import server/scenarios { TestClient, wait }
import ../share/boats { Sailing, sailing }
import ../share/fiji_time { day_of, march, oclock }
import ./late_changes { late_changes }
import ./main { play }
import ./resort { Resort, evenly, resort_with_no_sailing }
import ./sailings
import ./shared_charters { Plan }

with scenarios, test_tabs

fn top_line(manager: TestClient) -> Text {
  desk = manager.open_tab("/")
  line = desk.texts(css(".greeting p")).join("")
  desk.close()
  line
}

test "the desk gives a shared charter's deadline, then Voyager's, and then the cake's" {
  play(() => {
    late = late_changes()
    (resort, boat) = (late.resort, late.share(2))
    _ = resort.manager.send(Server.sailings.add(sailing("Voyager", 25, 15)))
    brunch = resort.enter(evenly("Brunch", 20, [resort.mere], needed_by: march(26)))
    expect top_line(resort.manager)
      == "3 changes are still to order for a shared charter. Its deadline is in 1 day, at the midnight that ends Tue 2 Mar."

    late.all_approve()
    late.order(boat)
    expect top_line(resort.manager)
      == "1 change is still to order for Voyager. Its orders close in 1 week, on Mon 15 Mar, 12:00 pm."

    cake = resort.enter(evenly("Cake", 150, [resort.sue], needed_by: march(5)))
    expect top_line(resort.manager)
      == "1 change is still to order by charter. The deadline is in 4 days, at the midnight that ends Fri 5 Mar."

    for id in [brunch, cake] { resort.withdraw(id) }
    expect top_line(resort.manager) == "No change is racing a boat's deadline."
  })
}

test "the desk calls a day's charters one boat only once the cake has joined the others" {
  play(() => {
    late = late_changes()
    (resort, _) = (late.resort, late.share(5))
    cake = resort.enter(evenly("Cake", 150, [resort.sue], needed_by: march(5)))
    expect top_line(resort.manager)
      == "4 changes are still to order by charter. The deadline is in 4 days, at the midnight that ends Fri 5 Mar."

    office = resort.manager.open_tab("/")
    office.click("Add to the charter")
    office.click("Save")
    expect top_line(resort.manager)
      == "4 changes are still to order for a shared charter. Its deadline is in 4 days, at the midnight that ends Fri 5 Mar."
    expect late.parts() == [425, 113.33, 99.17]
    expect resort.shown(cake).terms.quote?.delivery == :by_charter(212.50)
  })
}

// These are in the order of their deadlines, on the 1st and also on the 3rd. The second, third and
// fourth all end with the 2nd. On the 3rd the sailings have been missed, and the charters are past.
table Racer               | on_the_first: Str?                  | on_the_third: Str? {
  noon_sailing            | "on Tue 2 Mar, 12:00 pm."           | "the midnight that ends Fri 19 Mar."
  midnight_sailing        | "on Wed 3 Mar, 12:00 am."           | "the midnight that ends Sat 20 Mar."
  lone_charter            | "the midnight that ends Tue 2 Mar." | none
  declined_shared_charter | "the midnight that ends Tue 2 Mar." | none
  no_boat_yet             | none                                | none
}

fn Resort.start(self, racer: Racer) {
  var request = evenly("Kava", 70, [@sue])
  match racer {
    :noon_sailing | :midnight_sailing => {
      var boat = Sailing { ..sailing("Trader", 18, 2), carries: [:flowers] }
      if racer is :midnight_sailing {
        boat = Sailing { ..sailing("Raft", 20, 3), closes_at: oclock(0), carries: [:food] }
        request.need.needed_by = march(20)
      }

      request.need.cargo = boat.carries[0]
      _ = @manager.send(Server.sailings.add(boat))
    }
    :lone_charter => request.need.needed_by = march(2)
    :declined_shared_charter => {}
    :no_boat_yet => request.need.needed_by = day_of("2027-05-01")
  }

  id = @enter(request)
  if racer is :declined_shared_charter {
    plan = Plan { day: march(2), change_ids: [id, @enter(request)] }
    _ = @manager.send(Server.shared_charters.make(@wedding_id, plan))
    @sue.decline(id)
  }
}

fn expect_earliest(manager: TestClient, endings: [Str]) {
  expect top_line(manager).ends_with(endings.first() else "No change is racing a boat's deadline.")
}

test "whatever is open, the desk gives the earliest deadline to come, and a sailing wins a tie" {
  set_time_limit(5m)
  play(() => {
    resort = resort_with_no_sailing()
    var racers = List<Racer>()
    for racer in Racer.all {
      if each(false, true) { racers.push(racer) }
    }

    for racer in racers.reversed() { resort.start(racer) }
    expect_earliest(resort.manager, racers.filter_map(racer => racer.on_the_first))
    wait(48h)
    expect_earliest(resort.manager, racers.filter_map(racer => racer.on_the_third))
  })
}
