import calls { Edit }
import test_tabs { BrowserTab, css }
import server/scenarios { wait }
import ../share/fiji_time { day_of, march }
import ../share/planning { Need }
import ../share/shares { Payer }
import ./change { Request }
import ./family
import ./main { play }
import ./people
import ./resort { Resort, evenly, open_resort }

with scenarios, test_tabs

test "a change's history tells its story, but only to those who may see it" {
  play(() => {
    resort = open_resort()
    id = resort.enter(resort.orchids())
    resort.mere.approve(id)
    resort.raj.decline(id)
    for _ in 0..2 { resort.revise(id, Request { ..resort.orchids(), cost: 150 }) }
    resort.raj.approve(id)
    resort.order(id)
    wait(16h)
    resort.take_back(id)
    resort.raj.approve(id)

    tab = resort.mere.client.open_tab("/changes/{id}")
    expect tab.texts(css(".history span")) == [
      "Admin entered it",
      "Mere approved FJ$200.00",
      "Raj declined: “That's more than I can manage.”",
      "Admin edited it",
      "Raj approved FJ$50.00",
      "Admin ordered it on Trader, for FJ$150.00",
      "Admin took back the order",
      "Raj approved FJ$333.33, with a charter fee",
    ]
    expect details(tab, 1).has("Cost: FJ$300.00") and details(tab, 1).has("Title: “Orchids”")
    expect details(tab, 4) == ["Cost: FJ$300.00 → FJ$150.00"]
    expect tab.texts(css(".history small"))[7] == "Tue 2 Mar, 1:00 pm"
    expect resort.sue.client.send(Server.history.list(id)) fails e and e.kind is :not_found
  })
}

// What one line of the history says about the request. The first line is number 1.
fn details(tab: BrowserTab, line: Int) -> List<Text> {
  (labels, values) = (
    tab.texts(css(".history li:nth-child({line}) dt")),
    tab.texts(css(".history li:nth-child({line}) dd")),
  )
  List.filled_by(labels.size, i => "{labels[i]}: {values[i]}")
}

fn Resort.rename(self, id: Str, was: Str, name: Str) {
  _ = @manager.send(Server.people.rename(id, Edit.of(was, name)))
}

test "an entry's line gives the whole request, and a move's line just the two days" {
  play(() => {
    resort = open_resort()
    id = resort.enter(evenly("Kava", 70, [resort.sue]))
    resort.revise(id, evenly("Kava", 70, [resort.sue], needed_by: march(29)))
    tab = resort.sue.client.open_tab("/changes/{id}")
    expect details(tab, 1) == [
      "Title: “Kava”", "Notes: none", "Cargo: Other goods", "Needed by: Fri 19 Mar",
      "Not before: none", "Cost: FJ$70.00", "Payers: Sue with 1 part",
    ]
    expect details(tab, 2) == ["Needed by: Fri 19 Mar → Mon 29 Mar"]
    expect tab.texts(css(".history span")) == ["Admin entered it", "Admin edited it"]
  })
}

test "a line keeps the name that Sue had then, and a change of payers gives the old and the new" {
  play(() => {
    resort = open_resort()
    kava = evenly("Kava", 70, [resort.sue])
    id = resort.enter(kava)
    resort.sue.approve(id)
    resort.rename(resort.sue.id, "Sue", "Susana")
    resort.revise(id, Request {
      ..kava,
      payers: [Payer { id: resort.sue.id }, Payer { id: resort.raj.id, parts: 3 }],
    })

    tab = resort.raj.client.open_tab("/changes/{id}")
    expect tab.texts(css(".history span"))[1..]
      == ["Sue, now Susana, approved FJ$70.00", "Admin edited it"]
    expect details(tab, 1).last() == "Payers: Sue, now Susana, with 1 part"
    expect details(tab, 3) == ["Payers: Susana with 1 part → Susana with 1 part; Raj with 3 parts"]
  })
}

test "a line still names someone whose invitation has since been deleted" {
  play(() => {
    resort = open_resort()
    vili_id = resort.invite("Vili")
    kava = evenly("Kava", 70, [resort.sue])
    id = resort.enter(Request { ..kava, payers: [Payer { id: vili_id }] })
    resort.revise(id, kava)
    resort.manager.send(Server.family.remove(resort.wedding_id, vili_id))
    resort.manager.send(Server.people.withdraw(vili_id))
    expect details(resort.manager.open_tab("/changes/{id}"), 2)
      == ["Payers: Vili with 1 part → Sue with 1 part"]
  })
}

test "a line that an earlier release saved has today's name, and its title and cost" {
  var db = State {}
  db.names.put("litia", "Litia")
  (action, text) = each<(Action, Str)>(
    (:entered("Kava", 70), "Litia entered “Kava” at FJ$70.00"),
    (:revised("Kava", 70), "Litia edited it to “Kava” at FJ$70.00"),
    (:withdrew, "Litia withdrew it"),
  )
  at = day_of("2027-01-01").start_of_day()
  expect show(db, Event { at, user_id: "litia", action }) == ShownEvent { at, text, details: [] }
}

// ## Whatever is edited or renamed later, each line still says who did what

table Person | first_name: Str {
  admin      | "Admin"
  sue        | "Sue"
  raj        | "Raj"
}

type Split = sue_alone | raj_alone | one_to_three | three_to_one | raj_first

table Split.payers(self) -> List<(Person, Int)> {
  :sue_alone    => [(:sue, 1)]
  :raj_alone    => [(:raj, 1)]
  :one_to_three => [(:sue, 1), (:raj, 3)]
  :three_to_one => [(:sue, 3), (:raj, 1)]
  :raj_first    => [(:raj, 3), (:sue, 1)]
}

// Each part of a request but its payers has two values.
data Wish {
  is_ice: Bool,
  has_notes: Bool,
  is_food: Bool,
  is_next_year: Bool,
  wont_keep: Bool,
  is_dear: Bool,
  split: Split,
}

type Step = revise(Wish) | raj_declines | sue_declines | rename(Person, to_name_of: Person)
type Steps = List<Step> where it.size <= 12

fn Wish.request(self, ids: [Text]) -> Request {
  Request {
    title: if @is_ice { "Ice" } else { "Kava" },
    notes: if @has_notes { "Two bags" } else { "" },
    need: Need {
      cargo: if @is_food { :food } else { :other },
      needed_by: day_of(if @is_next_year { "2028-03-18" } else { "2027-03-19" }),
      not_before: if @wont_keep { day_of("2027-03-17") } else { none },
    },
    cost: if @is_dear { 900 } else { 70 },
    payers: @split.payers().map(((person, parts)) => Payer { id: ids[Int(person)], parts }),
  }
}

// `names` has what to call each Person.
fn Wish.facts(self, names: [Text]) -> List<(Text, Text)> {
  payers = @split.payers()
    .map(((person, parts)) => Text("{names[Int(person)]} with {parts.with_noun("part", "parts")}"))
  [
    ("Title", if @is_ice { "“Ice”" } else { "“Kava”" }),
    ("Notes", if @has_notes { "“Two bags”" } else { "none" }),
    ("Cargo", if @is_food { "Food and drink" } else { "Other goods" }),
    ("Needed by", if @is_next_year { "Sat 18 Mar 2028" } else { "Fri 19 Mar" }),
    ("Not before", if @wont_keep { "Wed 17 Mar" } else { "none" }),
    ("Cost", if @is_dear { "FJ$900.00" } else { "FJ$70.00" }),
    ("Payers", payers.join("; ")),
  ]
}

type Deed = entered(Wish) | edited(was: Wish, wish: Wish) | declined(Person)

fn expect_line(tab: BrowserTab, line: Int, deed: Deed, then: [Text], today: [Text]) {
  names = List.filled_by(3, i => if then[i] == today[i] {
    copy then[i]
  } else {
    Text("{then[i]}, now {today[i]},")
  })

  var expected = List<Text>()
  sentence: Text = match deed {
    :entered(wish) => {
      expected = wish.facts(names).map(((label, value)) => "{label}: {value}")
      "{names[0]} entered it"
    }
    :edited(was, wish) => {
      for i, (label, value) in wish.facts(names) {
        earlier = copy was.facts(names)[i].1
        is_changed = if label == "Payers" { was.split != wish.split } else { earlier != value }
        if is_changed { expected.push("{label}: {earlier} → {value}") }
      }

      "{names[0]} edited it"
    }
    :declined(person) => "{names[Int(person)]} declined: “That's more than I can manage.”"
  }

  expect tab.texts(css(".history li:nth-child({line}) span")) == [sentence]
  expect details(tab, line) == expected
}

fn read_back(first: Wish, steps: [Step]) {
  play(() => {
    resort = open_resort()
    admin = resort.manager.send(Server.people.list()).first_where(it => it.name == "Admin")
    ids: List<Text> = [admin?.id else panic("not listed"), resort.sue.id, resort.raj.id]
    id = resort.enter(first.request(ids))
    var wish = first, names = Person.all.map(it => Text(it.first_name))
    var deeds: List<(Deed, List<Text>)> = [(:entered(first), names)]
    for step in steps {
      match step {
        :revise(next) => if next != wish {
          resort.revise(id, next.request(ids))
          deeds.push((:edited(wish, next), names))
          wish = next
        }
        :raj_declines | :sue_declines => {
          (person, actor) = if step is :raj_declines {
            (Person.raj, resort.raj)
          } else {
            (Person.sue, resort.sue)
          }

          if not wish.split.payers().any(it => it.0 == person) { continue }
          actor.decline(id)
          deeds.push((:declined(person), names))
        }
        :rename(person, other) => {
          resort.rename(ids[Int(person)], names[Int(person)], other.first_name)
          names[Int(person)] = other.first_name
        }
      }
    }

    tab = resort.ana.client.open_tab("/changes/{id}")
    expect tab.count(css(".history li")) == deeds.size
    for i, (deed, then) in deeds { expect_line(tab, i + 1, deed, then, names) }
  })
}

test "after any edits and renamings, each line reads back as it happened" (
  first: Wish,
  steps: Steps,
) {
  set_time_limit(5m)
  read_back(first, steps)
}

test "a line reads back when everything is edited, or one payer replaces another of the same name" {
  plain = Wish {
    is_ice: false,
    has_notes: false,
    is_food: false,
    is_next_year: false,
    wont_keep: false,
    is_dear: false,
    split: :sue_alone,
  }

  other = Wish {
    is_ice: true,
    has_notes: true,
    is_food: true,
    is_next_year: true,
    wont_keep: true,
    is_dear: true,
    split: :one_to_three,
  }

  read_back(plain, [
    :sue_declines,
    :revise(other),
    :revise(Wish { ..other, split: :raj_first }),
    :rename(:raj, :sue),
    :revise(plain),
    :revise(Wish { ..plain, split: :raj_alone }),
    :raj_declines,
    :rename(:raj, :raj),
    :rename(:sue, :raj),
    :rename(:admin, :sue),
  ])
}
