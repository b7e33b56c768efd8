// Scenes run the real main on a simulated network, disk and clock.
import calls { Edit, Seen }
import server/access_test { Customer }
import server/request_search
import server/scenarios
import ../share/boats { sailing }
import ../share/fiji_time { march }
import ./account { signed_in }
import ./changes
import ./family
import ./orders
import ./resort { add_guest, evenly, seen_aboard }
import ./sailings
import ./shared_charters { Plan }
import ./weddings { Wedding }

// Starts the server and runs a scene. Put any settings that the server needs here, as in "LIMIT=5".
pub fn play(scene: fn()) {
  settings: [Str] = [
    "ADMIN_EMAIL=admin@example.com",
    "ADMIN_PASSWORD=a-password",
    "SMTP={scenarios.mail_relay_address("smtp")}",
    "MAIL_FROM=app@example.com",
    "SITE_URL=https://app.example",
  ]

  scenarios.run(main, settings: settings, scene)
}

// A request that broke one of `State.rules` would save nothing, but would get no explanation.
test "no generated request breaks a rule, or panics" (seed: request_search.Seed) with scenarios {
  set_time_limit(5m)
  request_search.run(play, seed, busy_wedding, requests: 300)
}

// The search replays these requests in other orders, as other people and with other values.
fn busy_wedding(name: Str) -> Customer {
  manager = signed_in("admin")
  wedding_id = manager.send(Server.weddings.add(Wedding { couple: "{name} & Tom", day: march(20) }))
  bride = add_guest(manager, wedding_id, name, :couple)
  uncle = add_guest(manager, wedding_id, "uncle-{name}", :relative)
  (boat, delayed) = (sailing("Trader", 18, 2), sailing("Trader", 19, 2))
  sailing_id = manager.send(Server.sailings.add(boat))

  (shared, alone) = (evenly("Kava", 70, [bride, uncle]), evenly("Kava", 70, [bride]))
  ids = [shared, alone].map(request => manager.send(Server.changes.enter(wedding_id, request)))
  _ = manager.send(Server.changes.revise(ids[0], Edit.of(shared, alone)))
  bride.approve(ids[0])
  bride.decline(ids[1])
  manager.send(Server.orders.place(Seen.of(manager.send(Server.changes.one(ids[0])).terms)))
  manager.send(Server.orders.withdraw(Seen.of(manager.send(Server.changes.one(ids[1])).terms)))
  _ = manager.send(Server.sailings.update(sailing_id, Edit.of(boat, delayed)))
  manager.send(Server.family.remove(wedding_id, uncle.id))

  // A second order is taken back, and left ready to be placed again.
  again = manager.send(Server.changes.enter(wedding_id, alone))
  bride.approve(again)
  manager.send(Server.orders.place(Seen.of(manager.send(Server.changes.one(again)).terms)))
  manager.send(Server.orders.take_back(Seen.of(manager.send(Server.changes.one(again)).terms)))

  _ = manager.send(Server.sailings.add(sailing("Raft", 9, 5)))
  manager.send(Server.sailings.cancel(Seen.of(manager.send(Server.sailings.list())[0])))
  fee = manager.send(Server.sailings.charter_fee())
  _ = manager.send(Server.sailings.set_charter_fee(Edit.of(fee, fee + 10)))
  share_charters(manager, wedding_id, bride)
  bride.approve(again)  // Moving the wedding cleared her approval.
  Customer { people: [manager, bride.client] }
}

// One is made and moved, stays put while the wedding moves, and is broken up. Another is ordered
// and taken back, and left ready.
fn share_charters(manager: scenarios.TestClient, wedding_id: Str, bride: resort.Actor) {
  ice = evenly("Ice", 10, [bride], needed_by: march(5))
  change_ids = List.filled_by(3, _ => manager.send(Server.changes.enter(wedding_id, ice)))
  plan = Plan { day: march(5), change_ids }
  first = manager.send(Server.shared_charters.make(wedding_id, plan))
  _ = manager.send(Server.shared_charters.alter(first, Edit.of(plan, Plan {
    ..plan,
    day: march(4),
  })))

  _ = manager.send(resort.move_call(manager, wedding_id, march(21)))
  manager.send(Server.shared_charters.break_up(first, seen_aboard(manager, first)))

  second = manager.send(Server.shared_charters.make(wedding_id, plan))
  for id in change_ids { bride.approve(id) }
  manager.send(Server.shared_charters.place(second, seen_aboard(manager, second)))
  manager.send(Server.shared_charters.take_back(second, seen_aboard(manager, second)))
}
