// These scenes call the server directly, as anyone could, whatever their page shows.
import tasks
import server/scenarios { kill, start, wait }
import ../share/shares { Share }
import ./answers
import ./change { Request }
import ./home
import ./main { play }
import ./resort { open_resort }
import ./shown { Ask }

with scenarios

test "a change is ordered once both payers have agreed, and only once" {
  play(() => {
    resort = open_resort()
    id = resort.enter(resort.orchids())
    resort.mere.approve(id)
    expect resort.order(id) fails e and e.message.contains("until everyone who pays has approved")
    resort.raj.approve(id)
    resort.order(id)
    expect resort.order(id) fails e and e.message == "This change has already been ordered."
    expect resort.raj.decline(id) fails e and e.message == "This change has already been ordered."
  })
}

test "a deadline that passes while the server is down still needs their agreement again" {
  play(() => {
    resort = open_resort()
    id = resort.agreed_orchids()
    as_it_was = Seen.of(resort.shown(id).terms)
    kill()
    wait(16h)
    start([])
    expect resort.manager.send(Server.orders.place(as_it_was)) fails e
      and e.message.contains("until everyone")
    expect resort.shown(id).shares.all(it => it.standing is :asked_again)

    for payer in [resort.mere, resort.raj] { payer.approve(id) }
    resort.order(id)
    expect resort.shown(id).shares.map(it => it.share.total()) == [766.67, 383.33]
  })
}

test "an approval from a screen that's out of date is refused" {
  play(() => {
    resort = open_resort()
    id = resort.enter(resort.orchids())
    approving = Server.answers.approve(Seen.of(resort.raj.ask(id)))
    share = if each(true, false) {
      wait(16h)
      "383.33"
    } else {
      resort.revise(id, Request { ..resort.orchids(), title: "Roses" })
      "100.00"
    }

    expect resort.raj.client.send(approving) fails e
      and e.message.contains("your share is FJ${share}.")
    expect resort.raj.ask(id).standing is :unanswered
  })
}

test "only a payer can answer, and only for the share that they're asked" {
  play(() => {
    resort = open_resort()
    ask = resort.raj.ask(resort.enter(resort.orchids()))
    approving = Server.answers.approve(Seen.of(ask))
    expect resort.manager.send(approving) fails e and e.kind is :forbidden
    expect resort.ana.client.send(approving) fails e and e.kind is :forbidden
    expect resort.sue.client.send(approving) fails e and e.kind is :not_found

    forged = Seen.of(Ask { ..ask, share: Share { goods: 1, charter: 0 } })
    expect resort.raj.client.send(Server.answers.approve(forged)) fails e
      and e.code == "changed_elsewhere"
  })
}

test "not even the bride can order, take back or withdraw a change" {
  play(() => {
    resort = open_resort()
    seen = Seen.of(resort.shown(resort.agreed_orchids()).terms)
    for call in [
      Server.orders.place(seen),
      Server.orders.take_back(seen),
      Server.orders.withdraw(seen),
    ] {
      expect resort.ana.client.send(call) fails e and e.kind is :forbidden
    }
  })
}

test "an order that's taken back can be placed again, unless it has missed the boat" {
  play(() => {
    resort = open_resort()
    id = resort.agreed_orchids()
    resort.order(id)
    resort.take_back(id)
    resort.order(id)
    wait(16h)
    expect resort.shown(id).total == 300
    resort.take_back(id)
    expect resort.shown(id).total == 1150 and resort.order(id) fails _
  })
}

test "of an order and a refusal at the same moment, exactly one goes through" {
  play(() => {
    resort = open_resort()
    id = resort.agreed_orchids()
    ordering = Server.orders.place(Seen.of(resort.shown(id).terms))
    declining = Server.answers.decline(Seen.of(resort.raj.ask(id)), "")
    went_through = simulate(only: [], () => tasks.map_index(2, i => {
      reply = if i == 0 {
        resort.manager.post_call(ordering)
      } else {
        resort.raj.client.post_call(declining)
      }

      reply.status() == 200
    }))

    expect went_through[0] != went_through[1]
    expect resort.shown(id).terms.status == if went_through[0] { :ordered } else { :declined }
  })
}

test "two approvals at the same moment both count" {
  play(() => {
    resort = open_resort()
    (id, payers) = (resort.enter(resort.orchids()), [resort.mere, resort.raj])
    _ = simulate(only: [], () => tasks.map_index(2, i => payers[i].approve(id)))
    expect resort.shown(id).terms.status is :ready
  })
}

test "an order is placed and billed once, even if the server crashes or its disk fails" {
  set_time_limit(5m)
  play(() => {
    resort = open_resort()
    id = resort.agreed_orchids()
    ordering = Server.orders.place(Seen.of(resort.shown(id).terms))
    same_call = resort.manager.with_header("idempotency-key", "the-order")
    _ = simulate(() => same_call.post_call(ordering))
    same_call.send(ordering)
    expect resort.raj.client.send(Server.home.my_bills())[0].charged == 100
    expect resort.story(id).count(it => it.contains("ordered")) == 1
  })
}
