import calls { Edit, Seen }
import server/access_test { Customer }
import server/scenarios { anonymous }
import server/two_worlds
import ../share/boats
import ../share/fiji_time { march }
import ../share/shares { Payer }
import ./account { signed_in }
import ./change { Request, orchids }
import ./family { Guest }
import ./main { play }
import ./people { invited }
import ./resort { add_guest, evenly, move_call, open_resort, seen_aboard }
import ./weddings { Wedding }
import ./changes
import ./sailings
import ./orders
import ./shared_charters { Plan }
import ../share/planning

// This fails if a user can see or change what's another's, or use what's only for staff. It finds
// each export by itself, including any that's added later.
test "each route keeps users apart" with scenarios {
  set_time_limit(5m)
  access_test.run(play, set_up_users, [:shared("/_calls/reset/*")])
}

// The test above lets a `:shared` route send anything. This one plays a scene twice, changing only
// a secret, and fails if any route then sends an outsider something different.
test "only a manager can tell what a guest's email address is" with scenarios {
  set_time_limit(5m)
  two_worlds.run(play, worlds => {
    (admin, (bo, _)) = (signed_in("admin"), invited("bo"))
    _ = worlds.secretly_either(
      owner: admin,
      outsiders: [bo, anonymous()],
      () => admin.post_call(Server.people.invite("Ann", "ann@example.com", :guest)),
      () => admin.post_call(Server.people.invite("Ann", "amy@example.com", :guest)),
    )
  })
}

test "a relative can't tell what the others pay for a change that isn't theirs" with scenarios {
  set_time_limit(5m)
  two_worlds.run(play, worlds => {
    resort = open_resort()
    _ = resort.enter(evenly("Kava", 70, [resort.raj, resort.sue]))
    dearer = Request { ..resort.orchids(), title: "Fireworks", cost: 9000 }
    _ = worlds.secretly_either(
      owner: resort.manager,
      outsiders: [resort.sue.client],
      () => resort.manager.post_call(Server.changes.enter(resort.wedding_id, resort.orchids())),
      () => resort.manager.post_call(Server.changes.enter(resort.wedding_id, dearer)),
    )
  })
}

// List what a lower role may use after `except`, so that a route that's added later is refused too.
const only_for_admins = """
  /_calls/people/* except /_calls/people/list /_calls/people/invite /_calls/people/withdraw
  /_calls/people/set_disabled /_calls/people/invite_again /_calls/people/rename
  """

// This is called for each of two users, on one server. If the test can't make an export work, it
// prints a line to add here, and a release waits for that.
fn set_up_users(name: Str) -> Customer {
  (signed_out, admin) = (invited("old-{name}").0, signed_in("admin"))
  expect signed_out.post("/_calls/sign_out", "").status() == 204
  ((clerk, _), (leaver, leaver_id)) =
    (invited("clerk-{name}", :manager), invited("left-{name}", :manager))
  wedding_id = admin.send(Server.weddings.add(Wedding { couple: "{name} & Tom", day: march(20) }))
  bride = add_guest(admin, wedding_id, name, :couple)
  request = Request { ..orchids(), title: "Orchids for {name}", payers: [Payer { id: bride.id }] }
  boat = boats.sailing("Trader", 18, 10)
  sailing_id = admin.send(Server.sailings.add(boat))
  _ = admin.send(Server.sailings.update(sailing_id, Edit.of(boat, boats.sailing("Trader", 17, 10))))
  unnamed = Guest { place: :couple, relation: "" }
  _ = admin.send(Server.family.update(wedding_id, bride.id, Edit.of(unnamed, Guest {
    ..unnamed,
    relation: "Bride",
  })))

  // One change is left waiting, one is ready, and one is ordered.
  ids = List.filled_by(3, _ => admin.send(Server.changes.enter(wedding_id, request)))
  for id in ids[1..] { bride.approve(id) }
  admin.send(Server.orders.place(Seen.of(admin.send(Server.changes.one(ids[2])).terms)))

  // No sailing comes by the 5th. One shared charter is left ready, and one is ordered.
  late = Request { ..request, need: planning.Need { cargo: :food, needed_by: march(5) } }
  for is_ordered in [false, true] {
    change_ids = List.filled_by(2, _ => admin.send(Server.changes.enter(wedding_id, late)))
    charter_id =
      admin.send(Server.shared_charters.make(wedding_id, Plan { day: march(5), change_ids }))
    for id in change_ids { bride.approve(id) }
    seen = seen_aboard(admin, charter_id)
    if is_ordered { admin.send(Server.shared_charters.place(charter_id, seen)) }
  }

  // Moving the first wedding would clear the approvals above.
  other_id = admin.send(Server.weddings.add(Wedding { couple: "{name} & Tom", day: march(25) }))
  _ = admin.send(move_call(admin, other_id, march(26)))

  Customer {
    people: [bride.client],
    staff: [copy admin, copy clerk],  // They may see every user's data.
    staff_only: [
      "/_calls/people/*",
      "/_calls/sailings/*",
      "/_calls/weddings/add",
      "/_calls/weddings/update",
      "/_calls/family/add",
      "/_calls/family/update",
      "/_calls/family/remove",
      "/_calls/orders/*",
      "/_calls/changes/preview",
      "/_calls/changes/enter",
      "/_calls/changes/revise",
      "/_calls/absentees/*",
      "/_calls/chartered/*",
      "/_calls/setbacks/*",
      "/_calls/shared_charters/* except /_calls/shared_charters/one",
    ],
    refused: [(signed_out, "/_calls/account/my_name"), (clerk, only_for_admins)],
    leavers: [(leaver, admin.new_call(Server.people.set_disabled(leaver_id, true)))],
  }
}
