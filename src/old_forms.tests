// Forms that are saved after someone else has acted.
import calls { Edit }
import test_tabs { css }
import server/scenarios { wait }
import ../share/boats { sailing }
import ../share/fiji_time { march }
import ./changes
import ./late_changes { Late, late_changes }
import ./main { play }
import ./resort { evenly }
import ./sailings
import ./shown { ShownChange }

with scenarios, test_tabs

test "\"Add to the charter\" doesn't put back the kava that another manager took off" {
  play(() => {
    late = late_changes()
    (resort, boat) = (late.resort, late.share())
    resort.sue.decline(late.kava)
    ice = resort.enter(evenly("Ice", 50, [resort.sue]))
    office = resort.manager.open_tab("/")
    office.click("Add to the charter")
    late.alter(boat, [late.orchids, late.chairs])
    lines = resort.story(late.kava)
    wait(10s)
    office.click("Save")

    kava = resort.shown(late.kava)
    expect kava.terms.berth is none and kava.terms.status is :declined and kava.total == 920
    expect resort.story(late.kava) == lines
    expect late.plan_of(boat).change_ids == [late.orchids, late.chairs, ice]
    expect office.texts(css(".aboard .route")) == ["593.02", "158.14", "98.84"].map(
      part => Text("Includes FJ${part} of a FJ$850.00 charter, shared on Fri 19 Mar")
    )
  })
}

test "\"Share a charter\" doesn't take along ice that was entered after it was opened" {
  play(() => {
    late = late_changes()
    office = late.resort.manager.open_tab("/")
    office.click("Share a charter")
    ice = late.resort.enter(evenly("Ice", 50, [late.resort.sue], needed_by: march(2)))
    wait(5s)
    office.click("Share the charter")
    expect office.texts(css("h1")) == ["Shared charter on Fri 19 Mar"]
    expect late.parts() == [566.67, 151.11, 132.22]
    expect late.resort.shown(ice).terms.berth is none
  })
}

test "\"Share a charter\" tells of a refusal and two takings off at once, and then saves" {
  play(() => {
    late = late_changes()
    office = late.resort.manager.open_tab("/")
    office.click("Share a charter")
    late.alter(late.share_only([late.chairs, late.kava]), [])
    late.resort.mere.decline(late.orchids)
    before = late.book()
    wait(2s)
    office.click("Share the charter")
    expect late.book() == before
    expect office.is_visible(
      "That wasn't saved, because this has changed since you opened it. Mere has declined “Orchids”. “Chairs” has been taken off a shared charter. “Kava” has been taken off a shared charter. Save again if you still want to."
    )

    office.click("Share the charter")
    expect late.parts() == [566.67, 151.11, 132.22]
    expect late.resort.mere.ask(late.orchids).standing is :unanswered
  })
}

// ## Whatever happens meanwhile

// Each is opened to put the ice on a boat for the 17th. The first makes that boat.
table CharterForm | link: Str            | save: Str {
  share_offer     | "Share a charter"    | "Share the charter"
  add_offer       | "Add to the charter" | "Save"
  by_hand         | "Change load or day" | "Save"
}

type Meanwhile =
  | orchids_approved
  | cake_entered
  | ice_declined
  | ice_put_on_and_taken_off
  | kava_taken_off
  | cake_put_on
  | boat_moved

fn Late.act(self, meanwhile: Meanwhile, boat: Text?, ice: Text) {
  match (meanwhile, boat) {
    (:orchids_approved, _) => @resort.mere.approve(@orchids)
    (:cake_entered, _) => _ = @resort.enter(evenly("Cake", 150, [@resort.raj], needed_by: march(2)))
    (:ice_declined, _) => @resort.sue.decline(ice)
    (:ice_put_on_and_taken_off, none) => @alter(@share_only([@chairs, ice], 17), [])
    (:ice_put_on_and_taken_off, some(id)) => {
      @alter(id, @ids() + [ice], 17)
      @alter(id, @ids())
    }
    (:kava_taken_off, some(id)) => @alter(id, [@orchids, @chairs])
    (:cake_put_on, some(id)) =>
      @alter(id, @ids() + [@resort.enter(evenly("Cake", 150, [@resort.raj]))])
    (:boat_moved, some(id)) => @alter(id, @ids(), 16)
    (_, none) => panic("that needs a boat")
  }
}

fn Late.book(self) -> List<ShownChange> {
  @resort.manager.send(Server.changes.list(@resort.wedding_id))
}

test "a charter's form saves just what it was opened for, or stops and says what has changed" {
  set_time_limit(5m)
  play(() => {
    (late, form) = (late_changes(), each(CharterForm.all))
    late.resort.sue.decline(late.kava)
    boat = if form is :share_offer { none } else { some(late.share()) }
    ice = late.resort.enter(evenly("Ice", 50, [late.resort.sue], needed_by: march(17)))
    office =
      late.resort.manager.open_tab(if form is :by_hand { "/charters/{boat else ""}" } else { "/" })
    office.click(form.link)
    if form is :by_hand { office.click("Ice") }
    is_day_typed = form is :by_hand or each(false, true)
    if is_day_typed { office.type("The boat arrives on", "2027-03-15") }

    meanwhile = each(if boat is none { Meanwhile.all[..4] } else { Meanwhile.all[..] })
    is_held_up = each(false, true)
    if is_held_up {
      office.set_network(:late_request(5s))
      office.click(form.save)
    }

    late.act(meanwhile, boat, ice)
    before = late.book()
    wait(2s)
    if not is_held_up { office.click(form.save) }
    wait(30s)

    if office.is_visible(form.save) {
      expect meanwhile is not :orchids_approved | :cake_entered and late.book() == before
      expect office.screen().contains("has changed since you")
      if meanwhile is :ice_declined {
        expect office.screen().contains("Sue has declined “Ice”")
        office.click(form.save)
        wait(30s)
        expect late.resort.shown(ice).terms.berth is not none
      }

      return
    }

    expect meanwhile is not :ice_declined | :ice_put_on_and_taken_off
    day = if meanwhile is :boat_moved { 16 } else if is_day_typed { 15 } else { 17 }
    joining = if boat is none { late.ids() + [ice] } else { [ice] }
    for was in before {
      saved = late.resort.shown(was.id)
      is_aboard = joining.has(was.id) or was.terms.berth is not none
      expect saved.terms.berth?.day == if is_aboard { some(march(day)) } else { none }
      expect joining.has(was.id)
        or (saved.terms.status is :declined) == (was.terms.status is :declined)
    }
  })
}

test "a change's form stops for a refusal that came after it was opened" {
  play(() => {
    late = late_changes()
    office = late.resort.manager.open_tab("/changes/{late.kava}")
    office.click("Edit")
    office.type("Cost (FJ$)", "75")
    late.resort.sue.decline(late.kava)
    wait(2s)
    office.click("Save")
    expect late.resort.shown(late.kava).terms.status is :declined
    expect office.screen().contains("Sue has declined “Kava”")
    office.click("Save")
    expect late.resort.shown(late.kava).total == 925
  })
}

test "a change's form doesn't stop for a refusal that has since become an approval" {
  play(() => {
    late = late_changes()
    (mere, raj) = (late.resort.mere, late.resort.raj)
    office = late.resort.manager.open_tab("/changes/{late.orchids}")
    office.click("Edit")
    office.type("Cost (FJ$)", "240")
    raj.decline(late.orchids)
    raj.approve(late.orchids)
    wait(2s)
    office.click("Save")
    expect [mere, raj].map(payer => payer.ask(late.orchids).standing) == [:unanswered, :agreed]
    expect [mere, raj].map(payer => payer.ask(late.orchids).share.total()) == [726.67, 363.33]
  })
}

test "repeating a sailing adds the one that was suggested, even if the first is then edited" {
  play(() => {
    manager = late_changes().resort.manager
    id = manager.send(Server.sailings.add(sailing("Trader", 18, 2)))
    office = manager.open_tab("/sailings")
    office.click("Repeat Trader on Thu 18 Mar")
    _ = manager.send(
      Server.sailings.update(id, Edit.of(sailing("Trader", 18, 2), sailing("Trader", 20, 2)))
    )
    wait(2s)
    office.click("Add sailing")
    expect manager.send(Server.sailings.list()).map(it => it.sailing.arrives_on)
      == [20, 25].map(march)
  })
}
