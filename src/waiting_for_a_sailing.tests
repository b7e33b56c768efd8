// A change that no sailing can bring waits for one, until its day is within 30 days.
import test_tabs { css }
import server/scenarios { checkpoint, wait }
import ../share/boats { sailing }
import ../share/fiji_time { day_of }
import ./home
import ./main { play }
import ./reminders { last_mail, mail_count }
import ./resort { Resort, evenly, resort_with_no_sailing }
import ./sailings

with scenarios, test_tabs

fn Resort.list_august_boat(self) -> Text {
  @manager.send(Server.sailings.add(boats.Sailing {
    ..sailing("Flyer", 1, 1),
    arrives_on: day_of("2027-08-26"),
    closes_on: day_of("2027-08-20"),
  }))
}

fn Resort.badge(self, id: Str) -> Text {
  tab = @sue.client.open_tab("/changes/{id}")
  badge = tab.texts(css(".change-status")).join("")
  tab.close()
  badge
}

test "chairs have no charter fee until 30 days before they're needed, and Sue is then asked again" {
  play(() => {
    (resort, at_first) = (resort_with_no_sailing(), checkpoint())
    id = resort.enter(evenly("Chairs", 80, [resort.sue], needed_by: day_of("2027-03-31")))
    expect resort.shown(id).total == 930
    resort.revise(id, evenly("Chairs", 80, [resort.sue], needed_by: day_of("2027-04-01")))
    expect resort.shown(id).total == 80 and resort.badge(id) == "Waiting for a sailing"

    no_boat = "There's no boat yet. A charter fee would start on Tue 2 Mar."
    desk = resort.manager.open_tab("/")
    expect desk.texts(css(".boatless .route")) == [no_boat] and desk.count(css(".waiting")) == 0
    desk.close()
    wait(5m)
    expect last_mail("sue", at_first).contains("share of FJ$80.00")
    expect last_mail("sue", at_first).contains(no_boat)
    sue = resort.sue.client.open_tab("/")
    expect sue.texts(css(".ask .route")) == [no_boat]
    sue.click("Approve FJ$80.00 for Chairs")
    expect sue.texts(css(".stats dd")) == ["FJ$0.00", "FJ$80.00", "FJ$0.00"]
    expect sue.texts(css(".progress-text")) == ["Ana & Tom · Everyone has agreed"]
    sue.close()
    expect resort.order(id) fails e and e.message.contains("waiting for a sailing")

    wait(2h + 54m)
    expect resort.sue.ask(id).standing is :agreed
    since = checkpoint()
    wait(6m)
    expect resort.sue.ask(id).standing is :asked_again and resort.order(id) fails _
    expect last_mail("sue", since).contains("share of FJ$930.00")
    expect mail_count("admin", at_first) == 0
    resort.sue.approve(id)
    resort.order(id)
    expect resort.sue.client.send(Server.home.my_bills())[0].charged == 930
  })
}

test "an approval stands when a sailing is listed at last, and when that's canceled" {
  play(() => {
    resort = resort_with_no_sailing()
    id = resort.enter(evenly("Chairs", 80, [resort.sue], needed_by: day_of("2027-08-28")))
    expect resort.sue.ask(id).share.total() == 80
    resort.sue.approve(id)
    flyer_id = resort.list_august_boat()
    expect resort.badge(id) == "Ready to order"
    resort.order(id)
    expect resort.sue.client.send(Server.home.my_bills())[0].charged == 80

    resort.cancel_sailing(flyer_id)
    expect resort.badge(id) == "Waiting for a sailing" and resort.shown(id).total == 80
    expect resort.sue.ask(id).standing is :agreed
    expect resort.sue.client.send(Server.home.my_bills())[0].charged == 0
  })
}

test "a payer who hasn't answered is mailed when a far-off boat is listed, and when it's canceled" {
  play(() => {
    (resort, since) = (resort_with_no_sailing(), checkpoint())
    _ = resort.enter(evenly("Chairs", 80, [resort.sue], needed_by: day_of("2027-08-28")))
    wait(5m)
    flyer_id = resort.list_august_boat()
    wait(5m)
    expect last_mail("sue", since).contains("Orders for Flyer close Fri 20 Aug")
    resort.cancel_sailing(flyer_id)
    wait(20m)
    expect last_mail("sue", since).contains("no boat yet") and mail_count("sue", since) == 3
  })
}

test "the form and the change's page say that there's no boat yet, and a refusal still shows" {
  play(() => {
    resort = resort_with_no_sailing()
    id = resort.enter(evenly("Chairs", 80, [resort.sue], needed_by: day_of("2027-08-28")))
    (office, sue) =
      (resort.manager.open_tab("/changes/{id}"), resort.sue.client.open_tab("/changes/{id}"))
    expect sue.texts(css(".voyage .stop")) == ["Waiting for a sailing", "Needed by"]
    expect sue.is_visible("No boat yet")
      and sue.is_visible("A charter fee would start on Thu 29 Jul")

    office.click("Edit")
    office.type("Needed by", "2027-04-01")
    expect office.has_text(css(".preview"), "A charter fee would start on Tue 2 Mar")
    expect office.texts(css(".preview .sum strong")) == ["FJ$80.00"]
    office.click("Cancel")
    office.visit("/weddings/{resort.wedding_id}")
    expect office.texts(css(".changes td:nth-child(4)")) == ["None yet"]

    sue.click("Decline Chairs")
    sue.click("Decline my share")
    expect resort.badge(id) == "Declined"
    office.visit("/")
    expect office.texts(css(".stuck a")) == ["Chairs"] and office.count(css(".boatless")) == 0
  })
}
