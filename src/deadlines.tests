// The line at the top of the order desk.
import test_tabs { css }
import server/scenarios { TestClient, wait }
import ../share/boats { sailing }
import ./late_changes { late_changes }
import ./main { play }
import ./resort { evenly }
import ./sailings

with scenarios, test_tabs

fn top_line(manager: TestClient) -> Text {
  desk = manager.open_tab("/")
  line = desk.texts(css(".greeting p")).join("")
  desk.close()
  line
}

test "the desk gives a shared charter's deadline, then Voyager's, and then the cake's" {
  play(() => {
    late = late_changes()
    (resort, boat) = (late.resort, late.share(2))
    _ = resort.manager.send(Server.sailings.add(sailing("Voyager", 25, 15)))
    brunch = resort.enter(evenly("Brunch", 20, [resort.mere], needed_by: 26))
    expect top_line(resort.manager)
      == "3 changes are still to order for a shared charter. Its deadline is tomorrow, at the midnight that ends Tue 2 Mar."

    late.all_approve()
    late.order(boat)
    expect top_line(resort.manager)
      == "1 change is still to order for Voyager. Its orders close in 1 week, on Mon 15 Mar, 12:00 pm."

    cake = resort.enter(evenly("Cake", 150, [resort.sue], needed_by: 5))
    expect top_line(resort.manager)
      == "1 change is still to order by charter. The deadline is in 4 days, at the midnight that ends Fri 5 Mar."

    for id in [brunch, cake] { resort.withdraw(id) }
    expect top_line(resort.manager) == "No change is racing a boat's deadline."
  })
}
