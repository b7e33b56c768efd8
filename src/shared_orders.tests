// A shared charter is ordered and taken back whole.
import calls { Edit, Seen }
import tasks
import server/scenarios { checkpoint, kill, start, wait }
import ./answers
import ./change { Request }
import ./dropping_off { flower_boat }
import ./late_changes { Late, late_changes }
import ./main { play }
import ./reminders { last_mail }
import ./resort { evenly, seen_aboard }
import ./sailings
import ./shared_charters
import ./orders

with scenarios

// Returns the changes, all approved, and their charter's id.
fn agreed(day: Int = 19) -> (Late, Text) {
  late = late_changes()
  boat = late.share(day)
  late.all_approve()
  (late, boat)
}

test "one refusal holds up the charter, until that change is taken off and the rest agree again" {
  play(() => {
    (late, boat) = agreed()
    resort = late.resort
    resort.sue.decline(late.kava)
    expect late.order(boat) fails e and e.message.contains("who pays for “Kava” has approved")
    expect resort.order(late.orchids) fails e and e.message.contains("can't be ordered alone")

    late.alter(boat, [late.orchids, late.chairs])
    expect resort.shown(late.kava).total == 920
    expect late.statuses() == [:waiting, :waiting, :declined]
    expect resort.story(late.kava).last() == "Admin took it off the shared charter"
    expect late.parts() == [671.05, 178.95, 850]
    asks = [
      resort.mere.ask(late.orchids),
      resort.raj.ask(late.orchids),
      resort.raj.ask(late.chairs),
    ]
    expect asks.map(ask => ask.share.total()) == [647.37, 323.68, 258.95]
    expect asks.all(ask => ask.standing is :asked_again)
    expect late.order(boat) fails e and e.message.contains("who pays for “Orchids” has approved")

    resort.mere.approve(late.orchids)
    for id in [late.orchids, late.chairs] { resort.raj.approve(id) }
    late.order(boat)
    expect resort.charged() == [647.37, 582.63, 0]
  })
}

test "an ordered charter can't be altered, keeps its fee, and is taken back whole" {
  play(() => {
    (late, boat) = agreed()
    resort = late.resort
    late.order(boat)
    expect resort.story(late.kava).last()
      == "Admin ordered it on a shared charter, for FJ$202.22, with FJ$132.22 of the fee"
    cake = resort.enter(evenly("Cake", 150, [resort.sue]))
    expect resort.take_back(late.chairs) fails e and e.message.contains("taken back whole")
    expect late.alter(boat, late.ids(), 18) fails e and e.message.contains("taken back whole")
    expect late.alter(boat, late.ids() + [cake]) fails e and e.message.contains("taken back whole")
    expect late.alter(boat, late.ids()[1..]) fails e and e.message.contains("taken back whole")
    expect resort.manager.send(
      Server.shared_charters.break_up(boat, seen_aboard(resort.manager, boat))
    ) fails e and e.message.contains("taken back whole")
    expect late.order(boat) fails e and e.message.contains("has been ordered")

    resort.set_fee(900)
    kill()
    start([])
    expect resort.charged() == [577.78, 520, 202.22]
    expect resort.shown(late.kava).passage is some(:by_shared_charter(_, fee, part))
      and fee == 850
      and part == 132.22

    since = checkpoint()
    late.take_back(boat)
    expect resort.charged() == [0, 0, 0] and late.parts() == [600, 160, 140]
    expect late.ids().all(id => resort.shown(id).shares.all(it => it.standing is :asked_again))
    expect late.take_back(boat) fails e and e.message.contains("isn't on order")
    wait(5m)
    expect last_mail("mere", since).contains("share of FJ$600.00")
    expect last_mail("raj", since).contains("share of FJ$240.00")
    expect last_mail("sue", since).contains("share of FJ$210.00")
  })
}

test "a sailing that's listed after the order takes a change off only once that's taken back" {
  play(() => {
    (late, boat) = agreed()
    late.order(boat)
    _ = late.resort.manager.send(Server.sailings.add(flower_boat()))
    expect late.resort.charged() == [577.78, 520, 202.22]
    late.take_back(boat)
    expect late.parts() == [0, 453.33, 396.67]
    expect late.resort.story(late.orchids)[5..] == [
      "Admin took back the order",
      "Admin took it off the shared charter, since a sailing can bring it",
    ]
  })
}

test "after the boat's day it can't be ordered until that's moved, which needs no new answers" {
  play(() => {
    (late, boat) = agreed(day: 2)
    wait(26h + 59m)
    expect late.statuses() == [:ready, :ready, :ready]
    seen = seen_aboard(late.resort.manager, boat)
    wait(1m)
    expect late.statuses() == [:awaiting_new_day, :awaiting_new_day, :awaiting_new_day]
    expect late.resort.manager.send(Server.shared_charters.place(boat, seen)) fails e
      and e.message.contains("day has passed")
    expect late.alter(boat, late.ids(), 1) fails e and e.message.contains("has already passed")
    late.alter(boat, late.ids(), 18)
    late.order(boat)
    expect late.resort.charged() == [577.78, 520, 202.22]
  })
}

test "an order at figures that have since changed is refused, and free changes pay equally" {
  play(() => {
    (late, boat) = agreed()
    (resort, seen) = (late.resort, seen_aboard(late.resort.manager, boat))
    resort.set_fee(800)
    expect resort.manager.send(Server.shared_charters.place(boat, seen)) fails e
      and e.code == "changed_elsewhere"
    expect late.statuses() == [:ready, :ready, :ready] and resort.charged() == [0, 0, 0]
    resort.set_fee(850)
    for id in late.ids() {
      resort.revise(id, Request { ..resort.shown(id).request, cost: 0 })
    }

    expect late.parts() == [283.34, 283.33, 283.33]
  })
}

test "an order or a taking back that was held up on the way is refused" {
  play(() => {
    (late, boat) = agreed()
    manager = late.resort.manager
    placing = Server.shared_charters.place(boat, seen_aboard(late.resort.manager, boat))
    late.order(boat)
    taking_back = Server.shared_charters.take_back(boat, seen_aboard(late.resort.manager, boat))
    late.take_back(boat)
    expect manager.send(placing) fails e and e.code == "changed_elsewhere"

    placing_on_the_19th = Server.shared_charters.place(boat, seen_aboard(late.resort.manager, boat))
    late.alter(boat, late.ids(), 18)
    expect manager.send(placing_on_the_19th) fails e and e.code == "changed_elsewhere"
    late.order(boat)
    expect manager.send(taking_back) fails e and e.code == "changed_elsewhere"
    expect late.resort.charged() == [577.78, 520, 202.22]
  })
}

test "of an order, a refusal and a withdrawal at once, the order goes through alone or not at all" {
  play(() => {
    (late, boat) = agreed()
    resort = late.resort
    ordering = Server.shared_charters.place(boat, seen_aboard(resort.manager, boat))
    declining = Server.answers.decline(Seen.of(resort.sue.ask(late.kava)), "")
    withdrawing = Server.orders.withdraw(Seen.of(resort.shown(late.chairs).terms))
    went_through = simulate(only: [], () => tasks.map_index(3, i => {
      reply = match i {
        0 => resort.manager.post_call(ordering)
        1 => resort.sue.client.post_call(declining)
        else => resort.manager.post_call(withdrawing)
      }

      reply.status() == 200
    }))

    expect went_through.count(it => it) == 1
    expect resort.charged() == if went_through[0] { [577.78, 520, 202.22] } else { [0, 0, 0] }
  })
}

test "a shared charter is ordered whole and once, even if the server crashes or its disk fails" {
  set_time_limit(5m)
  play(() => {
    (late, boat) = agreed()
    ordering = Server.shared_charters.place(boat, seen_aboard(late.resort.manager, boat))
    same_call = late.resort.manager.with_header("idempotency-key", "the-order")
    _ = simulate(() => same_call.post_call(ordering))
    expect late.statuses().count(status => status is :ordered) is 0 | 3
    same_call.send(ordering)
    expect late.resort.charged() == [577.78, 520, 202.22]
    expect late.ids().all(id => late.resort.story(id).count(line => line.contains("ordered")) == 1)
  })
}

test "the bride can't make, alter or order a charter" {
  play(() => {
    (late, boat) = agreed()
    (plan, seen) = (late.plan_of(boat), seen_aboard(late.resort.manager, boat))
    ana = late.resort.ana.client
    replies = [
      ana.post_call(Server.shared_charters.make(late.resort.wedding_id, plan)),
      ana.post_call(Server.shared_charters.alter(boat, Edit.of(plan, plan))),
      ana.post_call(Server.shared_charters.break_up(boat, seen)),
      ana.post_call(Server.shared_charters.place(boat, seen)),
      ana.post_call(Server.shared_charters.take_back(boat, seen)),
    ]
    expect replies.all(reply => reply.status() == 403)
  })
}
