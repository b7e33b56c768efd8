// Managers are told of a payer who can't sign in to answer.
import test_tabs { css }
import server/scenarios
import server/scenarios { becomes_true, wait }
import ../share/shares { Payer }
import ./main { play }
import ./people
import ./resort { evenly, open_resort }
import ../share/fiji_time
import ./change

with scenarios, test_tabs

const disabled = "Raj is disabled, so can't answer."

test "the manager is told that Raj is disabled and that Vili hasn't accepted, and the bride isn't" {
  play(() => {
    resort = open_resort()
    var kava = evenly("Kava", 90, [resort.mere, resort.raj])
    kava.payers = kava.payers + [Payer { id: resort.invite("Vili") }]
    id = resort.enter(kava)
    resort.mere.approve(id)
    for payer in [resort.mere, resort.raj] {
      resort.manager.send(Server.people.set_disabled(payer.id, true))
    }

    for path in ["/", "/changes/{id}"] {
      expect resort.manager.open_tab(path).texts(css(".absent"))
        == [disabled, "Vili hasn't accepted their invitation, so can't answer."]
      ana = resort.ana.client.open_tab(path)
      expect ana.is_visible("Kava") and not ana.screen().contains("can't answer")
    }
  })
}

test "Raj is shown as asked again though he's disabled, and only the manager is told why he won't answer" {
  play(() => {
    resort = open_resort()
    id = resort.agreed_orchids()
    resort.manager.send(Server.people.set_disabled(resort.raj.id, true))
    wait(16h)
    (office, mere) =
      (resort.manager.open_tab("/changes/{id}"), resort.mere.client.open_tab("/changes/{id}"))
    for tab in [office, mere] {
      expect tab.texts(css(".shares .status")) == ["Asked again", "Asked again"]
      expect tab.texts(css(".shares strong")) == ["FJ$766.67", "FJ$383.33"]
    }

    expect office.is_visible(disabled) and not mere.screen().contains("disabled")
  })
}

type Fate = unanswered | approved | outgrown | declined | ordered | withdrawn

test "a disabled payer is flagged just while an open change lacks their approval" {
  set_time_limit(5m)
  (fate, needed_by) = (each(Fate.all), each("2027-03-19", "2027-08-28"))
  play(() => {
    resort = open_resort()
    kava = evenly("Kava", 70, [resort.raj], needed_by: fiji_time.day_of(needed_by))
    id = resort.enter(kava)
    if fate is :approved | :outgrown | :ordered { resort.raj.approve(id) }
    if fate is :declined { resort.raj.decline(id) }
    resort.manager.send(Server.people.set_disabled(resort.raj.id, true))
    if fate is :outgrown { resort.revise(id, change.Request { ..kava, cost: 80 }) }
    if fate is :ordered { resort.order(id) }  // His approval still counts.
    if fate is :withdrawn { resort.withdraw(id) }
    if needed_by == "2027-08-28" and fate is not :ordered {
      resort.cancel_sailing(resort.trader_id)
    }

    flags: List<Text> = if fate is :unanswered | :outgrown | :declined { [disabled] } else { [] }
    tabs = [resort.manager.open_tab("/"), resort.manager.open_tab("/changes/{id}")]
    for tab in tabs { expect tab.texts(css(".absent")) == flags }
    resort.manager.send(Server.people.set_disabled(resort.raj.id, false))
    expect becomes_true(5s, () => tabs.all(tab => tab.count(css(".absent")) == 0))
  })
}
