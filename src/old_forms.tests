// Forms that are saved after someone else has acted.
import test_tabs { css }
import server/scenarios { wait }
import ../share/fiji_time { march }
import ./late_changes { Late, late_changes }
import ./main { play }
import ./resort { evenly }
import ./shared_charters { Plan }

with scenarios, test_tabs

fn Late.enter_ice(self, needed_by: Int = 19) -> Text {
  @resort.enter(evenly("Ice", 50, [@resort.sue], needed_by: needed_by))
}

test "\"Add to the charter\" doesn't put back the kava that another manager took off" {
  play(() => {
    late = late_changes()
    (resort, boat) = (late.resort, late.share())
    resort.sue.decline(late.kava)
    ice = late.enter_ice()
    office = resort.manager.open_tab("/")
    office.click("Add to the charter")
    late.alter(boat, [late.orchids, late.chairs])
    lines = late.history(late.kava)
    wait(10s)
    office.click("Save")

    kava = resort.shown(late.kava)
    expect kava.terms.berth is none and kava.terms.status is :declined and kava.total == 920
    expect late.history(late.kava) == lines
    expect late.plan_of(boat).change_ids == [late.orchids, late.chairs, ice]
    expect office.texts(css(".aboard .route")) == ["593.02", "158.14", "98.84"].map(
      part => Text("Includes FJ${part} of a FJ$850.00 charter, shared on Fri 19 Mar")
    )
  })
}

test "\"Share a charter\" doesn't take along ice that was entered after it was opened" {
  play(() => {
    late = late_changes()
    office = late.resort.manager.open_tab("/")
    office.click("Share a charter")
    ice = late.enter_ice(needed_by: 2)
    wait(5s)
    office.click("Share the charter")
    expect office.texts(css("h1")) == ["Shared charter on Fri 19 Mar"]
    expect late.parts() == [566.67, 151.11, 132.22]
    expect late.resort.shown(ice).terms.berth is none
  })
}
