// The figures here are worked out by hand from the book that `fill_book` describes.
import test_tabs { css }
import server/scenarios { wait }
import ./main { play }
import ./resort { open_resort }

with scenarios, test_tabs

test "a bill charges what's ordered, and leaves out what's declined or withdrawn" {
  play(() => {
    resort = open_resort()
    resort.fill_book()
    tab = resort.raj.client.open_tab("/weddings/{resort.wedding_id}?section=bills")
    expect tab.count(css(".bills a")) == 1
    tab.click("Raj's bill")
    expect tab.texts(css(".stats dd")) == ["FJ$600.00", "FJ$80.00", "FJ$30.00"]
    expect tab.texts(css(".sum strong")) == ["FJ$600.00", "FJ$80.00", "FJ$30.00"]
    expect tab.texts(css(".list a")) == ["Orchids", "Cake", "Chairs", "Lanterns"]
    expect tab.texts(css(".lines-charged .number")) == ["FJ$100.00", "FJ$500.00"]
    expect tab.texts(css(".list small")) == ["Includes FJ$425.00 of a charter fee"]
  })
}

test "the couple see every bill, and those add up to the orders" {
  play(() => {
    resort = open_resort()
    resort.fill_book()
    tab = resort.ana.client.open_tab("/weddings/{resort.wedding_id}?section=bills")
    expect tab.texts(css(".stats dd")) == ["FJ$1,300.00", "FJ$110.00", "FJ$350.00"]
    expect tab.texts(css(".bills td:nth-child(2)"))
      == ["FJ$600.00", "FJ$500.00", "FJ$200.00", "FJ$0.00"]
    expect tab.texts(css(".bills td:nth-child(3)"))
      == ["FJ$80.00", "FJ$0.00", "FJ$30.00", "FJ$0.00"]
    expect tab.texts(css(".bills td:nth-child(4)"))
      == ["FJ$30.00", "FJ$320.00", "FJ$0.00", "FJ$0.00"]
  })
}

test "neither a missed boat nor a day that passes adds to what's charged" {
  play(() => {
    resort = open_resort()
    resort.fill_book()
    reading = Server.bills.one(resort.wedding_id, resort.raj.id)
    wait(16h)
    missed = resort.raj.client.send(reading)
    expect missed.charged == 600 and missed.approved == 0 and missed.asked == 930 + 455
    wait(24h * 18)
    passed = resort.raj.client.send(reading)
    expect passed.charged == 600 and passed.lines.size == 2
  })
}

test "a relative can't read another's bill" {
  play(() => {
    resort = open_resort()
    for actor in [resort.sue, resort.stranger()] {
      expect actor.client.send(Server.bills.one(resort.wedding_id, resort.raj.id)) fails e
        and e.kind is :not_found
    }
  })
}
