// A change's own screen, as several people use it at once.
import calls { Edit, Seen }
import test_tabs { css }
import server/scenarios { becomes_true, wait }
import ../share/boats { sailing }
import ./change { Request }
import ./main { play }
import ./resort { Resort, open_resort }
import ./sailings

with scenarios, test_tabs

test "Raj declines, changes his mind, and the manager orders" {
  play(() => {
    resort = open_resort()
    id = resort.enter(resort.orchids())
    resort.mere.approve(id)
    (office, raj) =
      (resort.manager.open_tab("/changes/{id}"), resort.raj.client.open_tab("/changes/{id}"))
    expect raj.texts(css(".voyage .stop")) == ["Order by", "Trader arrives", "Needed by"]
    expect raj.texts(css(".voyage strong")) == ["Tue 2 Mar, 12:00 pm", "Thu 18 Mar", "Fri 19 Mar"]
    expect raj.texts(css(".shares .status")) == ["Approved", "No answer yet"]
    expect not raj.is_visible("Withdraw") and not office.is_visible("Your share")

    raj.click("Decline Orchids")
    raj.type("Reason", "Too many")
    raj.click("Decline my share")
    expect becomes_true(5s, () => office.is_visible("Raj declined: “Too many”"))
    expect not office.is_visible("Place order for Orchids")

    raj.click("Approve FJ$100.00 for Orchids")
    wait(5s)
    office.click("Place order for Orchids")
    expect becomes_true(5s, () => raj.is_visible("This has been ordered, and is on your bill."))
    expect not raj.is_visible("Decline Orchids")
  })
}

test "a screen that's open at the deadline shows the charter fee, and asks again" {
  play(() => {
    resort = open_resort()
    id = resort.agreed_orchids()
    wait(14h + 58m)
    tab = resort.raj.client.open_tab("/changes/{id}")
    expect tab.is_visible("Ready to order")
    wait(3m)
    expect tab.is_visible(
      "You approved FJ$100.00, but it now needs a charter boat, so we're asking again."
    )
    expect tab.texts(css(".voyage .stop")) == ["Missed Trader", "By charter", "Needed by"]
    expect tab.texts(css(".shares td:nth-child(4)")) == ["FJ$200.00", "FJ$100.00"]
    expect tab.texts(css(".shares td:nth-child(5)")) == ["FJ$566.67", "FJ$283.33"]
    expect tab.texts(css(".shares strong")) == ["FJ$766.67", "FJ$383.33"]
    expect tab.texts(css(".sum > *")) == ["FJ$300.00 plus the FJ$850.00 charter fee", "FJ$1,150.00"]
    expect tab.is_visible("Approve FJ$383.33 for Orchids")
  })
}

test "an approval that's overtaken by a higher price isn't saved, and the payer is told" {
  play(() => {
    resort = open_resort()
    id = resort.enter(resort.orchids())
    tab = resort.raj.client.open_tab("/changes/{id}")
    tab.set_network(:late_request(2s))
    tab.click("Approve FJ$100.00 for Orchids")
    resort.revise(id, Request { ..resort.orchids(), cost: 3000 })
    expect becomes_true(10s, () => tab.has_text(css("body"), "your share is FJ$1,000.00."))
    expect resort.raj.ask(id).standing is :unanswered
  })
}

test "an answer that's just too late is told that the day has passed, and not that it has changed" {
  play(() => {
    resort = open_resort()
    id = resort.agreed_orchids()
    wait(24h * 18 + 175m, jumps: 20)
    ask = resort.raj.ask(id)
    wait(10m)
    expect ask.standing is :asked_again and resort.shown(id).shares[1].standing is :too_late_to_ask
    expect resort.raj.client.send(Server.answers.approve(Seen.of(ask))) fails e
      and e.message == "The day that this was needed has passed. A manager can move it."
  })
}

test "an approval is saved whatever the network does" {
  play(() => {
    resort = open_resort()
    id = resort.enter(resort.orchids())
    tab = resort.raj.client.open_tab("/changes/{id}")
    tab.set_network(each(:lost_request(1), :lost_reply(1), :repeat(5s)))
    tab.click("Approve FJ$100.00 for Orchids")
    wait(45s)
    expect tab.texts(css(".shares .status")) == ["No answer yet", "Approved"]
    expect not tab.has_text(css("body"), "has changed")
  })
}

test "a manager takes back an order, and then withdraws the change" {
  play(() => {
    resort = open_resort()
    id = resort.agreed_orchids()
    resort.order(id)
    tab = resort.manager.open_tab("/changes/{id}")
    tab.click("Take back order")
    tab.click("Take it back")
    expect tab.is_visible("Ready to order")
    tab.click("Withdraw")
    tab.click("Withdraw it")
    expect tab.is_visible("This would have cost FJ$300.00. Nobody is charged for it.")
  })
}

test "an approval that's held up on the way doesn't undo a later refusal" {
  play(() => {
    resort = open_resort()
    id = resort.agreed_orchids()
    resort.raj.decline(id)
    phone = resort.raj.client.open_tab("/changes/{id}")
    phone.set_network(:late_request(20s))
    phone.click("Approve FJ$100.00 for Orchids")

    // Nothing seems to happen, so he approves on his laptop, and then thinks better of it.
    resort.raj.approve(id)
    resort.raj.decline(id)
    wait(45s)
    expect resort.raj.ask(id).standing is :declined and resort.order(id) fails _
  })
}

test "an order that's held up on the way isn't placed after another manager took it back" {
  play(() => {
    resort = open_resort()
    id = resort.agreed_orchids()
    office = resort.manager.open_tab("/changes/{id}")
    office.set_network(:late_request(20s))
    office.click("Place order for Orchids")
    resort.order(id)
    resort.take_back(id)
    wait(45s)
    expect resort.shown(id).terms.status is :ready
  })
}

test "a relative can't decline the same change without end" {
  play(() => {
    resort = open_resort()
    id = resort.enter(resort.orchids())
    for _ in 0..50 { resort.raj.decline(id) }
    expect resort.raj.decline(id) fails e and e.message.contains("already your answer")
  })
}

// Each is true for an approval, and false for a refusal.
type Habit = List<Bool> where 1 <= it.size <= 4

test "whatever Raj sends, the history stays short, and he's never held to an approval" (
  habit: Habit,
) {
  set_time_limit(5m)
  play(() => {
    resort = open_resort()
    (id, raj) = (resort.agreed_orchids(), resort.raj)
    for i in 0..60 {
      _ = (if habit[i % habit.size] { raj.approve(id) } else { raj.decline(id) }) catch refusal {
        expect refusal.kind is :invalid and i >= 49
      }
    }

    lines = resort.history(id)
    expect 50 <= lines.count(line => line.text.starts_with("Raj")) <= 51

    // He can still answer whenever he's asked, and take back each approval.
    for times in 2..=3 {
      resort.revise(id, Request { ..resort.orchids(), cost: resort.orchids().cost * times })
      raj.approve(id)
    }

    raj.decline(id)
    expect raj.ask(id).standing is :declined
  })
}

// Mere approves and declines the orchids in turn, 50 times in all. Their boat closes on the 10th.
fn Resort.orchids_answered_50_times(self) -> Text {
  later = Edit.of(sailing("Trader", 18, 2), sailing("Trader", 18, 10))
  _ = @manager.send(Server.sailings.update(@trader_id, later))
  id = @enter(@orchids())
  for _ in 0..25 {
    @mere.approve(id)
    @mere.decline(id)
  }

  id
}

test "after 50 answers, Mere can approve a day after she declined, and decline straight away" {
  play(() => {
    resort = open_resort()
    (id, mere) = (resort.orchids_answered_50_times(), resort.mere)
    wait(23h)
    tab = mere.client.open_tab("/changes/{id}")
    tab.click("Approve FJ$200.00 for Orchids")
    expect mere.ask(id).standing is :declined

    // She declined just after 9:00, so that minute would be too soon.
    expect tab.has_text(
      css("body"),
      "You can change your answer from Tue 2 Mar, 9:01 pm, Fiji time.",
    )
    tab.close()
    wait(1h)
    mere.approve(id)
    mere.decline(id)
    expect mere.approve(id) fails e and e.message.contains("from Wed 3 Mar, 9:01 pm")
  })
}

type Step = approve | decline | raj_declines | pass_an_hour | pass_23_hours
type Steps = List<Step> where it.size <= 8

fn answer_past_the_limit(steps: [Step]) {
  play(() => {
    resort = open_resort()
    (id, mere) = (resort.orchids_answered_50_times(), resort.mere)
    var has_approved = false, hours_since = 0
    for step in steps {
      match step {
        :approve => if not has_approved and hours_since >= 24 {
          mere.approve(id)
          (has_approved, hours_since) = (true, 0)
        } else {
          expect mere.approve(id) fails e and e.message.contains("from") == not has_approved
        }
        :decline => if has_approved {
          mere.decline(id)
          (has_approved, hours_since) = (false, 0)
        } else {
          expect mere.decline(id) fails e and e.kind is :invalid
        }
        :raj_declines => resort.raj.decline(id)
        :pass_an_hour | :pass_23_hours => {
          hours = if step is :pass_an_hour { 1 } else { 23 }
          wait(1h * hours)
          hours_since += hours
        }
      }
    }
  })
}

test "past the limit, just a changed answer is accepted, and an approval only after a day" (
  steps: Steps,
) {
  set_time_limit(5m)
  answer_past_the_limit(steps)
}

test "the day runs from her own last answer, and not from a try that's refused or another's answer" {
  answer_past_the_limit([
    :pass_23_hours, :approve, :decline, :raj_declines, :pass_an_hour, :decline, :approve,
    :pass_23_hours, :pass_an_hour, :approve, :decline, :approve,
  ])
}
