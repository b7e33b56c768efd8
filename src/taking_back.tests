// Taking back an order whose day has passed.
import calls
import test_tabs { BrowserTab, css }
import server/scenarios { wait }
import ./late_changes { late_changes }
import ./main { play }
import ./resort { Resort, open_resort }

with scenarios, test_tabs

// The scene starts at 9 pm on 1 March, and this goes on to 11:55 pm on that day.
fn wait_until(day: Int) { wait(24h * (day - 1) + 175m, jumps: 20) }

fn question(tab: BrowserTab) -> Text { tab.texts(css("dialog p")).join("") }

test "on 21 March, taking back the orchids warns that their day has passed, and asks nobody" {
  play(() => {
    resort = open_resort()
    id = resort.agreed_orchids()
    resort.order(id)
    wait_until(21)
    office = resort.manager.open_tab("/changes/{id}")
    office.click("Take back order")
    expect question(office)
      == "It comes off everyone's bill. The day that it was needed, Fri 19 Mar, has passed, so it can't be ordered again until that day is moved."
    office.click("Cancel")
    expect resort.charged() == [200, 100, 0]
    office.click("Take back order")
    office.click("Take it back")
    expect resort.charged() == [0, 0, 0]
    expect office.texts(css(".shares .status")) == ["Too late to ask", "Too late to ask"]
  })
}

test "on 19 March, taking back the orchids asks their payers again" {
  play(() => {
    resort = open_resort()
    id = resort.agreed_orchids()
    resort.order(id)
    wait_until(19)
    office = resort.manager.open_tab("/changes/{id}")
    office.click("Take back order")
    expect question(office)
      == "It comes off everyone's bill. If no sailing can still bring it, a charter fee is added once it's needed within 30 days, and the payers are asked again."
    office.click("Take it back")
    expect office.texts(css(".shares .status")) == ["Asked again", "Asked again"]
    expect [resort.mere, resort.raj].map(payer => payer.ask(id).share.total()) == [766.67, 383.33]
  })
}

test "a shared charter for the 17th warns on the 18th that its day has passed" {
  play(() => {
    late = late_changes()
    boat = late.share(17)
    late.all_approve()
    late.order(boat)
    wait_until(18)
    office = late.resort.manager.open_tab("/charters/{boat}")
    office.click("Take back order")
    expect question(office)
      == "All 3 changes come off everyone's bill. The boat's day, Wed 17 Mar, has passed, so it can't be ordered again until that day is moved."
    office.click("Take it back")
    expect late.resort.charged() == [0, 0, 0]
  })
}

test "on 20 March, a shared charter for the 17th warns of both days, and then needs a new plan" {
  play(() => {
    late = late_changes()
    boat = late.share(17)
    late.all_approve()
    late.order(boat)
    wait_until(20)
    office = late.resort.manager.open_tab("/charters/{boat}")
    office.click("Take back order")
    overdue = "Nobody can answer for a change whose day has passed, until it's given a new one."
    expect question(office)
      == "All 3 changes come off everyone's bill. The boat's day, Wed 17 Mar, has passed, so it can't be ordered again until that day is moved. {overdue}"
    office.click("Take it back")
    office.click("Change load or day")
    expect office.is_visible(overdue)

    office.visit("/changes/{late.orchids}")
    expect office.texts(css(".shares .status")) == ["Approved", "Approved"]
    office.visit("/")
    expect office.texts(css(".stuck h2")) == ["Needs a new plan 1"]
    expect office.is_visible("No change is racing a boat's deadline.")
  })
}

// The orchids are needed on the 19th, and a shared charter would bring them on the 17th.
test "on any day, the last question before taking back warns just if it can't be ordered again" {
  set_time_limit(5m)
  play(() => {
    late = late_changes()
    boat = if each(false, true) { some(late.share(17)) } else { none }
    late.all_approve()
    if boat is some(id) { late.order(id) } else { late.resort.order(late.orchids) }
    late.resort.set_fee(900)
    wait_until(each(16..=20))
    address: Text = if boat is some(id) { "/charters/{id}" } else { "/changes/{late.orchids}" }
    office = late.resort.manager.open_tab(address)
    office.click("Take back order")
    if each(false, true) { wait(10m) }  // The question is left open over midnight.
    var asked: Text = ""
    while office.is_visible("Take it back") {
      asked = question(office)
      office.click("Take it back")
    }

    expect late.resort.charged() == [0, 0, 0]
    is_shown_as_asked =
      late.resort.shown(late.orchids).shares.any(it => it.standing is :asked_again)
    can_answer = is_accepted(() => late.all_approve())
    expect is_shown_as_asked == can_answer and (can_answer or not asked.contains("asked again"))
    can_order = is_accepted(() => if boat is some(id) {
      late.order(id)
    } else {
      late.resort.order(late.orchids)
    })

    expect asked.contains("has passed") == not can_order
  })
}

fn is_accepted(call: fn() fails calls.CallError) -> Bool {
  call() catch _ { return false }
  true
}

test "breaking up a shared charter doesn't promise to ask about a change whose day has passed" {
  play(() => {
    late = late_changes()
    boat = late.share(17)
    day = each(19, 20)
    wait_until(day)
    office = late.resort.manager.open_tab("/charters/{boat}")
    office.click("Break up")
    expect question(office).contains("Nobody can answer for a change whose day has passed")
      == (day == 20)
  })
}
