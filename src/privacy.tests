// Each test plays a scene in two worlds that differ only in a secret, and fails if any query or
// mutation then sends an outsider something different.
import calls { Seen }
import server/scenarios { Reply, TestClient, anonymous, checkpoint }
import server/two_worlds
import ../share/fiji_time { march }
import ../share/shares { Payer }
import ./account { mailed_code }
import ./answers
import ./change { Request }
import ./changes
import ./family { Guest }
import ./late_changes { late_changes }
import ./main { play }
import ./people
import ./reset
import ./resort { Resort, add_guest, evenly, open_resort }
import ./shown { Ask }
import ./weddings { Wedding }
import ./bills

with scenarios

// What may become of the orchids, which Mere has approved and Raj is yet to answer.
type Fate = declined | ordered | taken_back | repriced | withdrawn

fn Resort.play_out(self, id: Str, fate: Fate) -> Reply {
  if fate is :ordered | :taken_back {
    @raj.approve(id)
    @order(id)
  }

  match fate {
    :declined => @raj.decline(id)
    :ordered => {}
    :taken_back => @take_back(id)
    :repriced => @revise(id, Request { ..@orchids(), cost: 9000 })
    :withdrawn => @withdraw(id)
  }

  @manager.post_call(Server.changes.one(id))
}

// An answer has to match in several fields at once, so no generated request would find this one.
fn guess_at(outsider: TestClient, ask: Ask) {
  expect outsider.post_call(Server.answers.approve(Seen.of(ask))).status() == 404
  expect outsider.post_call(Server.answers.decline(Seen.of(ask), "")).status() == 404
}

test "a relative can't tell how the others answered, or what's on their bills" {
  set_time_limit(5m)
  fate = each(Fate.all)
  two_worlds.run(play, worlds => {
    resort = open_resort()
    (kava, id) =
      (resort.enter(evenly("Kava", 70, [resort.raj, resort.sue])), resort.enter(resort.orchids()))
    resort.mere.approve(id)
    ask = resort.raj.ask(id)
    _ = worlds.secretly(
      owner: resort.manager,
      outsiders: [resort.sue.client],
      () => resort.play_out(id, fate),
    )

    guess_at(resort.sue.client, ask)
    for payer in [resort.raj, resort.sue] { payer.approve(kava) }
    resort.order(kava)
    for person in [resort.raj, resort.mere, resort.sue] {
      _ = resort.sue.client.post_call(Server.bills.one(resort.wedding_id, person.id))
    }
  })
}

test "a relative can't tell whether the others have any changes at all" {
  set_time_limit(5m)
  two_worlds.run(play, worlds => {
    resort = open_resort()
    _ = worlds.secretly(
      owner: resort.manager,
      outsiders: [resort.sue.client],
      () => resort.play_out(resort.enter(resort.orchids()), :withdrawn),
    )
    resort.sue.approve(resort.enter(evenly("Kava", 70, [resort.raj, resort.sue])))
  })
}

// The rest cost 380 in all either way, and the chairs are never approved.
test "a relative can't tell what else is on their shared charter, who pays, or how they answered" {
  set_time_limit(5m)
  two_worlds.run(play, worlds => {
    late = late_changes()
    (resort, boat) = (late.resort, late.share())
    _ = worlds.secretly(owner: resort.manager, outsiders: [resort.sue.client], () => {
      resort.revise(late.orchids, evenly("Fireworks", 100, [resort.ana]))
      drums = resort.enter(evenly("Drums", 200, [resort.mere]))
      late.alter(boat, late.ids() + [drums])
      resort.mere.decline(drums)
      resort.ana.approve(late.orchids)
      resort.manager.post_call(Server.changes.one(drums))
    })

    resort.sue.approve(late.kava)
  })
}

// Raj is in both weddings, and his orders for both go on the same boat.
test "a couple can't tell what's ordered for another wedding, even by a relative of theirs" {
  set_time_limit(5m)
  two_worlds.run(play, worlds => {
    resort = open_resort()
    other_id =
      resort.manager.send(Server.weddings.add(Wedding { couple: "Zoe & Kit", day: march(20) }))
    zoe = add_guest(resort.manager, other_id, "Zoe", :couple)
    uncle = Guest { place: :relative, relation: "Uncle" }
    resort.manager.send(Server.family.add(other_id, "Raj", "raj@example.com", uncle))
    _ = worlds.secretly(owner: resort.manager, outsiders: [zoe.client], () => {
      resort.fill_book()
      resort.manager.post_call(Server.bills.list(resort.wedding_id))
    })

    kava =
      resort.manager.send(Server.changes.enter(other_id, evenly("Kava", 70, [resort.raj, zoe])))
    for payer in [resort.raj, zoe] { payer.approve(kava) }
    resort.order(kava)
    for wedding_id in [other_id, resort.wedding_id] {
      _ = zoe.client.post_call(Server.bills.one(wedding_id, resort.raj.id))
    }
  })
}

test "a guest can't tell that there's another wedding, or who is in it" {
  set_time_limit(5m)
  two_worlds.run(play, worlds => {
    resort = open_resort()
    _ = worlds.secretly(
      owner: resort.manager,
      outsiders: [resort.ana.client, resort.sue.client],
      () => {
        adding = resort.manager.post_call(Server.weddings.add(Wedding {
          couple: "Zoe & Kit",
          day: march(20),
        }))

        other = resort.manager.send(Server.weddings.list())
            .first_where(it => it.id != resort.wedding_id)
          else panic("not listed")
        resort.manager.send(Server.family.add(other.id, "Raj", "raj@example.com", Guest {
          place: :couple,
          relation: "",
        }))

        adding
      },
    )
  })
}

test "neither the bride nor a payer can tell that another payer is disabled, or hasn't accepted" {
  set_time_limit(5m)

  // The search knows Raj's password and Vili's link, and whoever has those is Raj or Vili.
  secret_holders: [Str] = ["POST /_calls/account/sign_in", "POST /_calls/reset/set_password"]
  two_worlds.run(play, except: secret_holders, worlds => {
    (resort, since) = (open_resort(), checkpoint())
    var kava = evenly("Kava", 90, [resort.raj, resort.sue])
    kava.payers = kava.payers + [Payer { id: resort.invite("Vili") }]
    code = mailed_code("Vili", since)
    _ = resort.enter(kava)
    _ = worlds.secretly(
      owner: resort.manager,
      outsiders: [resort.ana.client, resort.sue.client],
      () => {
        anonymous().send(Server.reset.set_password(code, "a-password"))
        resort.manager.post_call(Server.people.set_disabled(resort.raj.id, true))
      },
    )
  })
}
