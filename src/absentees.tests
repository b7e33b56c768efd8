// Managers are told of a payer who can't sign in to answer.
import test_tabs { css }
import server/scenarios
import ../share/shares { Payer }
import ./main { play }
import ./people
import ./resort { evenly, open_resort }

with scenarios, test_tabs

const disabled = "Raj is disabled, so can't answer."

test "the manager is told that Raj is disabled and that Vili hasn't accepted, and the bride isn't" {
  play(() => {
    resort = open_resort()
    var kava = evenly("Kava", 90, [resort.mere, resort.raj])
    kava.payers = kava.payers + [Payer { id: resort.invite("Vili") }]
    id = resort.enter(kava)
    resort.mere.approve(id)
    for payer in [resort.mere, resort.raj] {
      resort.manager.send(Server.people.set_disabled(payer.id, true))
    }

    for path in ["/", "/changes/{id}"] {
      expect resort.manager.open_tab(path).texts(css(".absent"))
        == [disabled, "Vili hasn't accepted their invitation, so can't answer."]
      ana = resort.ana.client.open_tab(path)
      expect ana.is_visible("Kava") and not ana.screen().contains("can't answer")
    }
  })
}
