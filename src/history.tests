import test_tabs { css }
import server/scenarios { wait }
import ./change { Request }
import ./main { play }
import ./resort { open_resort }

test "a change's history tells its story, but only to those who may see it"
    with scenarios, test_tabs {
  play(() => {
    resort = open_resort()
    id = resort.enter(resort.orchids())
    resort.mere.approve(id)
    resort.raj.decline(id)
    for _ in 0..2 { resort.revise(id, Request { ..resort.orchids(), cost: 150 }) }
    resort.raj.approve(id)
    resort.order(id)
    wait(16h)
    resort.take_back(id)
    resort.raj.approve(id)

    tab = resort.mere.client.open_tab("/changes/{id}")
    expect tab.texts(css(".history span")) == [
      "Admin entered “Orchids” at FJ$300.00",
      "Mere approved FJ$200.00",
      "Raj declined: “That's more than I can manage.”",
      "Admin edited it to “Orchids” at FJ$150.00",
      "Raj approved FJ$50.00",
      "Admin ordered it on Trader, for FJ$150.00",
      "Admin took back the order",
      "Raj approved FJ$333.33, with a charter fee",
    ]
    expect tab.texts(css(".history small"))[7] == "Tue 2 Mar, 1:00 pm"
    expect resort.sue.client.send(Server.history.list(id)) fails e and e.kind is :not_found
  })
}
