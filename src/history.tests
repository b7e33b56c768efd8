import calls { Edit }
import test_tabs { BrowserTab, css }
import server/scenarios { wait }
import ../share/shares { Payer }
import ./change { Request }
import ./main { play }
import ./people
import ./resort { Resort, evenly, open_resort }

with scenarios, test_tabs

test "a change's history tells its story, but only to those who may see it" {
  play(() => {
    resort = open_resort()
    id = resort.enter(resort.orchids())
    resort.mere.approve(id)
    resort.raj.decline(id)
    for _ in 0..2 { resort.revise(id, Request { ..resort.orchids(), cost: 150 }) }
    resort.raj.approve(id)
    resort.order(id)
    wait(16h)
    resort.take_back(id)
    resort.raj.approve(id)

    tab = resort.mere.client.open_tab("/changes/{id}")
    expect tab.texts(css(".history span")) == [
      "Admin entered “Orchids” at FJ$300.00",
      "Mere approved FJ$200.00",
      "Raj declined: “That's more than I can manage.”",
      "Admin edited it to “Orchids” at FJ$150.00",
      "Raj approved FJ$50.00",
      "Admin ordered it on Trader, for FJ$150.00",
      "Admin took back the order",
      "Raj approved FJ$333.33, with a charter fee",
    ]
    expect tab.texts(css(".history small"))[7] == "Tue 2 Mar, 1:00 pm"
    expect resort.sue.client.send(Server.history.list(id)) fails e and e.kind is :not_found
  })
}

// What one line of the history says about the request. The first line is number 1.
fn details(tab: BrowserTab, line: Int) -> List<Text> {
  (labels, values) = (
    tab.texts(css(".history li:nth-child({line}) dt")),
    tab.texts(css(".history li:nth-child({line}) dd")),
  )
  List.filled_by(labels.size, i => "{labels[i]}: {values[i]}")
}

fn Resort.rename(self, id: Str, was: Str, name: Str) {
  _ = @manager.send(Server.people.rename(id, Edit.of(was, name)))
}

test "an entry's line gives the whole request, and a move's line just the two days" {
  play(() => {
    resort = open_resort()
    id = resort.enter(evenly("Kava", 70, [resort.sue]))
    resort.revise(id, evenly("Kava", 70, [resort.sue], needed_by: 29))
    tab = resort.sue.client.open_tab("/changes/{id}")
    expect details(tab, 1) == [
      "Title: “Kava”", "Notes: none", "Cargo: Other goods", "Needed by: Fri 19 Mar",
      "Not before: none", "Cost: FJ$70.00", "Payers: Sue with 1 part",
    ]
    expect details(tab, 2) == ["Needed by: Fri 19 Mar → Mon 29 Mar"]
    expect tab.texts(css(".history span")) == ["Admin entered it", "Admin edited it"]
  })
}

test "a line keeps the name that Sue had then, and a change of payers gives the old and the new" {
  play(() => {
    resort = open_resort()
    kava = evenly("Kava", 70, [resort.sue])
    id = resort.enter(kava)
    resort.sue.approve(id)
    resort.rename(resort.sue.id, "Sue", "Susana")
    resort.revise(id, Request {
      ..kava,
      payers: [Payer { id: resort.sue.id }, Payer { id: resort.raj.id, parts: 3 }],
    })

    tab = resort.raj.client.open_tab("/changes/{id}")
    expect tab.texts(css(".history span"))[1..]
      == ["Sue, now Susana, approved FJ$70.00", "Admin edited it"]
    expect details(tab, 1).last() == "Payers: Sue, now Susana, with 1 part"
    expect details(tab, 3) == ["Payers: Susana with 1 part → Susana with 1 part; Raj with 3 parts"]
  })
}
