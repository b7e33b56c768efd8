import test_tabs { css }
import server/scenarios { checkpoint, wait }
import ../share/boats { sailing }
import ../share/fiji_time { day_of, march }
import ./bills
import ./changes
import ./history
import ./home
import ./late_changes { Late, late_changes }
import ./main { play }
import ./reminders { last_mail, mail_count }
import ./resort { evenly, seen_aboard }
import ./sailings
import ./weddings { Wedding }

with scenarios, test_tabs

test "sharing keeps Raj's approval, clears Sue's refusal, and tells her only of her own change" {
  play(() => {
    late = late_changes()
    resort = late.resort
    expect resort.raj.ask(late.chairs).share.total() == 930
    expect resort.sue.ask(late.kava).share.total() == 920
    resort.raj.approve(late.chairs)
    resort.sue.decline(late.kava)
    wait(5m)
    since = checkpoint()
    _ = late.share()
    expect resort.raj.ask(late.chairs).standing is :agreed
    expect resort.raj.client.send(Server.home.my_bills())[0].approved == 231.11
    expect resort.sue.ask(late.kava).standing is :unanswered

    wait(5m)
    letter = last_mail("sue", since)
    expect letter.contains("share of FJ$202.22")
    expect letter.contains("arrives on Fri 19 Mar. Its part of the FJ$850.00 fee is FJ$132.22.")
    home = resort.sue.client.open_tab("/")
    expect home.texts(css(".route"))
      == ["Includes FJ$132.22 of a FJ$850.00 charter, shared on Fri 19 Mar"]
    home.click("Approve FJ$202.22 for Kava")
    expect home.texts(css(".progress-text"))
      == ["Ana & Tom · Waiting for others on the shared charter"]

    page = resort.sue.client.open_tab("/changes/{late.kava}")
    expect page.texts(css(".change-status")) == ["Waiting for others"]
    expect page.texts(css(".voyage .chartered strong")) == ["Fri 19 Mar"]
    expect page.is_visible("This change's part of the FJ$850.00 fee is FJ$132.22")
    expect page.texts(css(".history span"))[2] == "Admin put it on a shared charter"
    expect page.texts(css(".history li:nth-child(3) dd")) == ["Fri 19 Mar"]

    sue = resort.sue.client
    replies = [
      sue.post_call(Server.home.open_changes()),
      sue.post_call(Server.changes.list(resort.wedding_id)),
      sue.post_call(Server.history.list(late.kava)),
      sue.post_call(Server.bills.list(resort.wedding_id)),
    ]
    secrets: List<Text> = [
      "Orchids",
      "Chairs",
      "Mere",
      "Raj",
      late.orchids,
      late.chairs,
      resort.mere.id,
      resort.raj.id,
    ]
    for sent in replies.map(reply => reply.body) + [letter, home.screen(), page.screen()] {
      expect secrets.filter(secret => sent.contains(secret)) == []
    }
  })
}

test "no page or mail calls a change ready until all on its charter are" {
  play(() => {
    (late, since) = (late_changes(), checkpoint())
    _ = late.share()
    late.resort.raj.approve(late.chairs)
    late.resort.sue.approve(late.kava)
    wait(5m)
    expect late.statuses() == [:waiting, :awaiting_others, :awaiting_others]
    expect mail_count("admin", since) == 0
    late.all_approve()
    wait(5m)
    expect late.statuses() == [:ready, :ready, :ready]
    expect last_mail("admin", since).contains("Everyone on its shared charter has agreed")
    expect late.resort.order(late.chairs) fails e and e.message.contains("can't be ordered alone")
  })
}

test "the boat's day has to suit every change, and a refusal names the one at fault" {
  play(() => {
    late = late_changes()
    var kava = late.resort.shown(late.kava).request
    kava.need.not_before = march(17)
    late.resort.revise(late.kava, kava)
    expect late.share(16) fails e
      and e.message == "“Kava” mustn't come before Wed 17 Mar, so it can't come on Tue 16 Mar."
    expect late.share(20) fails e
      and e.message == "“Orchids” is needed by Fri 19 Mar, so it can't come on Sat 20 Mar."
    wait(3h)
    expect late.share_only([late.orchids, late.chairs], 1) fails e
      and e.message.contains("has already passed")
    expect late.parts() == [850, 850, 850]
    _ = late.share(17)
    expect late.parts() == [566.67, 151.11, 132.22]
  })
}

test "a shared charter takes two different changes, and the others still pay the whole fee" {
  play(() => {
    late = late_changes()
    for count in 0..3 {
      expect late.share_only(List.filled(count, late.kava)) fails e
        and e.message.contains("two or more")
    }

    expect late.share_only([late.kava, late.chairs, "nothing"]) fails e and e.kind is :not_found
    _ = late.share_only([late.kava, late.chairs, late.kava])
    expect late.parts() == [850, 453.33, 396.67]
  })
}

type Misfit = of_another_wedding | ordered | withdrawn | shared | overdue | on_a_sailing | far_off

// Enters a cake that can't share a charter.
fn Late.misfit(self, misfit: Misfit) -> Text {
  var cake = evenly("Cake", 150, [@resort.sue])
  if misfit is :of_another_wedding {
    other_id =
      @resort.manager.send(Server.weddings.add(Wedding { couple: "Zoe & Kit", day: march(20) }))
    zoe = resort.add_guest(@resort.manager, other_id, "Zoe", :couple)
    return @resort.manager.send(Server.changes.enter(other_id, evenly("Cake", 150, [zoe])))
  }

  if misfit is :far_off { cake.need.needed_by = day_of("2027-04-01") }
  if misfit is :overdue { cake.need.needed_by = march(1) }
  id = @resort.enter(cake)
  match misfit {
    :ordered => {
      @resort.sue.approve(id)
      @resort.order(id)
    }
    :withdrawn => @resort.withdraw(id)
    :shared => _ = @share_only([id, @resort.enter(cake)])
    :overdue => wait(3h)
    :on_a_sailing => _ = @resort.manager.send(Server.sailings.add(boats.Sailing {
      ..sailing("Raft", 9, 5),
      carries: [:other],
    }))
    else => {}
  }

  id
}

table Misfit.reason(self) -> Str {
  :of_another_wedding => "is for another wedding"
  :ordered            => "has already been ordered"
  :withdrawn          => "has been withdrawn"
  :shared             => "is on another shared charter"
  :overdue            => "was needed on a day that has passed"
  :on_a_sailing       => "can come on a sailing"
  :far_off            => "is waiting for a sailing"
}

test "only a late change of the same wedding can share a charter" {
  misfit = each(Misfit.all)
  play(() => {
    late = late_changes()
    cake = late.misfit(misfit)
    expect late.share_only(late.ids() + [cake]) fails e
      and e.message == "“Cake” {misfit.reason()}, so it can't join this charter."
    expect late.parts() == [850, 850, 850]
    boat = late.share()
    expect late.alter(boat, late.ids() + [cake]) fails e
      and e.message == "“Cake” {misfit.reason()}, so it can't join this charter."
    expect late.parts() == [566.67, 151.11, 132.22]
  })
}

test "a cake that's needed sooner joins only if the boat is moved, and clears only its own refusal" {
  play(() => {
    late = late_changes()
    resort = late.resort
    boat = late.share(17)
    cake = resort.enter(evenly("Cake", 400, [resort.sue], needed_by: march(16)))
    for id in [late.kava, cake] { resort.sue.decline(id) }
    expect late.alter(boat, late.ids() + [cake], 17) fails e
      and e.message == "“Cake” is needed by Tue 16 Mar, so it can't come on Wed 17 Mar."
    late.alter(boat, [cake] + late.ids(), 16)
    expect late.parts() == [300, 80, 70]
    expect [late.kava, cake].map(id => resort.sue.ask(id).standing) == [:declined, :unanswered]
    expect late.alter(boat, late.ids() + [cake], 17) fails e and e.message.starts_with("“Cake”")
  })
}

test "moving the boat's day asks nobody again, and each change's history has both days" {
  play(() => {
    late = late_changes()
    boat = late.share()
    late.resort.sue.approve(late.kava)
    wait(5m)
    since = checkpoint()
    late.alter(boat, late.ids(), 18)
    wait(10m)
    expect ["mere", "raj", "sue"].map(name => mail_count(name, since)) == [0, 0, 0]
    page = late.resort.sue.client.open_tab("/changes/{late.kava}")
    expect page.texts(css(".change-status")) == ["Waiting for others"]
    expect page.texts(css(".history span")).last() == "Admin moved its shared charter"
    expect page.texts(css(".history dd")).last() == "Fri 19 Mar → Thu 18 Mar"
  })
}

test "a shared charter ends when it's broken up, or all but one change is taken off" {
  play(() => {
    late = late_changes()
    (resort, boat) = (late.resort, late.share())
    late.all_approve()
    seen = seen_aboard(resort.manager, boat)
    if each(true, false) {
      resort.manager.send(Server.shared_charters.break_up(boat, seen))
    } else {
      late.alter(boat, [late.kava])
    }

    expect late.parts() == [850, 850, 850] and late.statuses() == [:waiting, :waiting, :waiting]
    expect resort.story(late.kava).last() == "Admin took it off the shared charter, which has ended"
    expect resort.manager.send(Server.shared_charters.break_up(boat, seen)) fails e
      and e.kind is :not_found
  })
}

test "a manager whose screen is out of date can't undo another's change to the load" {
  play(() => {
    late = late_changes()
    (resort, boat) = (late.resort, late.share())
    (plan, seen) = (late.plan_of(boat), seen_aboard(resort.manager, boat))
    late.alter(boat, [late.orchids, late.chairs])
    moved = Edit.of(plan, Plan { ..plan, day: march(18) })
    expect resort.manager.send(Server.shared_charters.alter(boat, moved)) fails e
      and e.code == "changed_elsewhere"
    expect resort.manager.send(Server.shared_charters.break_up(boat, seen)) fails e
      and e.code == "changed_elsewhere"
    expect late.parts() == [671.05, 178.95, 850]
  })
}
