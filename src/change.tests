import ../share/boats { sailing }
import ../share/fiji_time { march, oclock }
import ../share/shares { Payer }

// Orchids for 300, of which Mere pays 200 and Raj 100.
pub fn orchids(mere_id: Str = "mere", raj_id: Str = "raj") -> Request {
  Request {
    title: "Orchids",
    notes: "",
    need: Need { cargo: :flowers, needed_by: march(19) },
    cost: 300,
    payers: [Payer { id: mere_id, parts: 2 }, Payer { id: raj_id }],
  }
}

// The morning of a day in March. The only boat takes orders until noon on the 10th.
pub fn on_day(day: Int) -> Conditions {
  Conditions {
    timetable: [("trader", sailing("Trader", 18, 10))],
    charter_fee: 900,
    now: fiji_time.moment_at(march(day), oclock(9)),
  }
}

fn approve(edit change: Change, payer_id: Str, day: Int) {
  share =
    change.request.share_of(payer_id, change.request.quote(on_day(day))) else panic("not a payer")
  change.answer(payer_id, :approved(share), on_day(day).now)
}

pub fn agreed_orchids(day: Int = 1) -> Change {
  var change = Change { request: orchids() }
  for payer_id in ["mere", "raj"] { approve(edit change, payer_id, day) }
  change
}

test "a change is ordered only once both of its payers have agreed" {
  var change = Change { request: orchids() }
  approve(edit change, "mere", 1)
  expect change.status(on_day(1)) is :waiting and change.order(on_day(1)) fails _
  change.answer("raj", :declined(""), on_day(1).now)
  expect change.status(on_day(1)) is :declined and change.order(on_day(1)) fails _
  approve(edit change, "raj", 1)
  change.order(on_day(10))
  expect change.quote(on_day(25))?.delivery == :by_sailing("trader")
}

test "a missed sailing needs everyone's agreement again" {
  var change = agreed_orchids()
  expect change.status(on_day(10)) is :ready and change.status(on_day(11)) is :waiting
  approve(edit change, "mere", 11)
  expect change.order(on_day(11)) fails _
  approve(edit change, "raj", 11)
  change.order(on_day(11))
  expect change.stage is :ordered(quote) and quote.shares.map(it => it.total()) == [800, 400]
}

test "an approval survives a discount, but not a rise or a different thing" {
  var change = agreed_orchids()
  (request, status) = each(
    (Request { ..orchids(), cost: 240 }, Status.ready),
    (Request { ..orchids(), cost: 300.01 }, Status.waiting),
    (Request { ..orchids(), title: "Roses" }, Status.waiting),
    (Request { ..orchids(), notes: "Plastic ones" }, Status.waiting),
    (Request { ..orchids(), need: Need { cargo: :food, needed_by: march(19) } }, Status.waiting),
  )
  change.revise(request)
  expect change.status(on_day(1)) == status
}

test "a refusal is cleared by an edit, but not by saving the same request" {
  var change = agreed_orchids()
  change.answer("raj", :declined("Too much"), on_day(1).now)
  change.revise(orchids())
  expect change.status(on_day(1)) is :declined
  change.revise(Request { ..orchids(), cost: 150 })
  expect change.answers.keys() == ["mere"]
}

test "a change can be ordered on the day that it's needed, but not after" {
  var change = agreed_orchids(day: 11)
  expect change.status(on_day(19)) is :ready and change.status(on_day(20)) is :overdue
  expect change.order(on_day(20)) fails e and e.message.contains("has passed")
  expect approve(edit change, "raj", 20) fails e and e.message.contains("has passed")
}

test "an ordered or a withdrawn change can't be answered, edited, ordered or withdrawn" {
  var change = agreed_orchids()
  if each(true, false) { change.order(on_day(1)) } else { change.withdraw() }
  expect change.answer("raj", :declined(""), on_day(1).now) fails _
  expect change.revise(Request { ..orchids(), cost: 1 }) fails _
  expect change.order(on_day(1)) fails _
  expect change.withdraw() fails _
}
