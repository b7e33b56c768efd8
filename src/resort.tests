// The cast of most scenes. Ana and Tom marry on 20 March, and Mere, Raj and Sue help to pay.
import calls { Edit, Seen }
import time
import server/scenarios { TestClient, anonymous, checkpoint }
import ../share/boats { sailing }
import ../share/fiji_time { march }
import ../share/money { Fjd, Price }
import ../share/planning { Need }
import ../share/shares { Payer }
import ./account { mailed_code, signed_in }
import ./answers
import ./bills
import ./change { Request, Title }
import ./changes
import ./family { Guest, Place }
import ./history { ShownEvent }
import ./orders
import ./reset
import ./sailings
import ./shared_charters
import ./shown { Ask, ShownChange, Terms }
import ./weddings { Wedding }

pub data Actor { client: TestClient, id: Text }

pub data Resort {
  manager: TestClient,
  wedding_id: Text,
  trader_id: Text,  // It arrives on the 18th, and its orders close 15 hours into the scene.
  ana: Actor,
  mere: Actor,
  raj: Actor,
  sue: Actor,
}

pub fn open_resort() -> Resort {
  manager = signed_in("admin")
  wedding_id = manager.send(Server.weddings.add(Wedding { couple: "Ana & Tom", day: march(20) }))
  Resort {
    trader_id: manager.send(Server.sailings.add(sailing("Trader", 18, 2))),
    ana: add_guest(manager, wedding_id, "Ana", :couple),
    mere: add_guest(manager, wedding_id, "Mere", :relative),
    raj: add_guest(manager, wedding_id, "Raj", :relative),
    sue: add_guest(manager, wedding_id, "Sue", :relative),
    manager,
    wedding_id,
  }
}

pub fn resort_with_no_sailing() -> Resort {
  resort = open_resort()
  resort.cancel_sailing(resort.trader_id)
  resort
}

// Adds someone to a wedding, and returns their id. They don't accept their invitation.
fn invite(manager: TestClient, wedding_id: Str, name: Str, place: Place) -> Text {
  email: Text = "{name.lower_ascii()}@example.com"
  manager.send(Server.family.add(wedding_id, name, email, Guest { place, relation: "" }))
  manager.send(Server.family.list(wedding_id)).first_where(it => it.name == name)?.id
    else panic("not listed")
}

pub fn Resort.invite(self, name: Str) -> Text { invite(@manager, @wedding_id, name, :relative) }

// Invites someone, and has them accept.
pub fn add_guest(manager: TestClient, wedding_id: Str, name: Str, place: Place) -> Actor {
  since = checkpoint()
  id = invite(manager, wedding_id, name, place)
  anonymous().send(Server.reset.set_password(mailed_code(name, since), "a-password"))
  Actor { client: signed_in(name.lower_ascii()), id }
}

// The bride of another wedding.
pub fn Resort.stranger(self) -> Actor {
  other_id = @manager.send(Server.weddings.add(Wedding { couple: "Zoe & Kit", day: march(10) }))
  add_guest(@manager, other_id, "Zoe", :couple)
}

// Orchids for 300, of which Mere pays 200 and Raj 100.
pub fn Resort.orchids(self) -> Request { change.orchids(@mere.id, @raj.id) }

pub fn Resort.enter(self, request: Request) -> Text {
  @manager.send(Server.changes.enter(@wedding_id, request))
}

pub fn Resort.revise(self, id: Str, request: Request) {
  _ = @manager.send(Server.changes.revise(id, Edit.of(@shown(id).request, request)))
}

pub fn Resort.shown(self, id: Str) -> ShownChange { @manager.send(Server.changes.one(id)) }

// Enters the orchids, has both payers approve them, and returns their id.
pub fn Resort.agreed_orchids(self) -> Text {
  id = @enter(@orchids())
  @mere.approve(id)
  @raj.approve(id)
  id
}

pub fn Resort.order(self, id: Str) {
  @manager.send(Server.orders.place(Seen.of(@shown(id).terms)))
}

pub fn Resort.take_back(self, id: Str) {
  @manager.send(Server.orders.take_back(Seen.of(@shown(id).terms)))
}

pub fn Resort.withdraw(self, id: Str) {
  @manager.send(Server.orders.withdraw(Seen.of(@shown(id).terms)))
}

pub fn Resort.cancel_sailing(self, id: Str) {
  listed = @manager.send(Server.sailings.list()).first_where(it => it.id == id)
  @manager.send(Server.sailings.cancel(Seen.of(listed else panic("not listed"))))
}

pub fn Resort.set_fee(self, fee: Price) {
  was = @manager.send(Server.sailings.charter_fee())
  _ = @manager.send(Server.sailings.set_charter_fee(Edit.of(was, fee)))
}

// What Mere, Raj and Sue are charged, which is the same whether they look or the manager does.
pub fn Resort.charged(self) -> List<Fjd> {
  [@mere, @raj, @sue].map(payer => {
    bill = Server.bills.one(@wedding_id, payer.id)
    charged = payer.client.send(bill).charged
    expect @manager.send(bill).charged == charged
    charged
  })
}

pub fn Resort.history(self, id: Str) -> List<ShownEvent> { @manager.send(Server.history.list(id)) }

// The history's sentences, without their times or details.
pub fn Resort.story(self, id: Str) -> List<Text> { @history(id).map(line => line.text) }

// The terms of each change on a shared charter, as a manager's page would have them.
pub fn seen_aboard(manager: TestClient, charter_id: Str) -> Seen<List<Terms>> {
  Seen.of(manager.send(Server.shared_charters.one(charter_id)).map(change => change.terms))
}

pub fn Resort.wedding(self) -> Wedding { @manager.send(Server.weddings.one(@wedding_id)).wedding }

// What the wedding's form would send now, with its box ticked or not.
pub fn move_call(
  manager: TestClient,
  wedding_id: Str,
  day: time.Date,
  is_ticked: Bool = true,
) -> calls.ExportCall<Wedding> {
  was = manager.send(Server.weddings.one(wedding_id)).wedding
  open = manager.send(Server.changes.list(wedding_id))
    .filter(it => it.terms.status is not :ordered | :withdrawn)
  revisions = Map.of(open, it => (copy it.id, it.terms.revision))
  seen = Seen.of(if is_ticked { some(revisions) } else { none })
  Server.weddings.update(wedding_id, Edit.of(was, Wedding { ..was, day }), seen)
}

pub fn Resort.move_call(self, day: time.Date, is_ticked: Bool = true) -> calls.ExportCall<Wedding> {
  move_call(@manager, @wedding_id, day, is_ticked: is_ticked)
}

pub fn Resort.move_to(self, day: time.Date, is_ticked: Bool = true) {
  _ = @manager.send(@move_call(day, is_ticked))
}

pub fn Actor.ask(self, id: Str) -> Ask {
  @client.send(Server.changes.one(id)).ask else panic("not a payer")
}

pub fn Actor.approve(self, id: Str) { @client.send(Server.answers.approve(Seen.of(@ask(id)))) }

pub fn Actor.decline(self, id: Str) {
  @client.send(Server.answers.decline(Seen.of(@ask(id)), "That's more than I can manage."))
}

// Fills the book with a change in each state:
//
//     Orchids    300, ordered           Mere 200, Raj 100
//     Cake       150 + 850, ordered     Raj 500, Sue 500
//     Chairs     80, ready              Raj 80
//     Lanterns   60, waiting for Raj    Mere 30, Raj 30
//     Lobster    500, declined by Raj   Raj 250, Sue 250
//     Drums      40, withdrawn          Raj 40
//     Kava       70, waiting for Sue    Sue 70
pub fn Resort.fill_book(self) {
  @order(@agreed_orchids())
  cake = @enter(evenly("Cake", 150, [@raj, @sue], needed_by: march(5)))
  @raj.approve(cake)
  @sue.approve(cake)
  @order(cake)
  @raj.approve(@enter(evenly("Chairs", 80, [@raj])))
  @mere.approve(@enter(evenly("Lanterns", 60, [@mere, @raj])))
  @raj.decline(@enter(evenly("Lobster", 500, [@raj, @sue])))
  drums = @enter(evenly("Drums", 40, [@raj]))
  @raj.approve(drums)
  @withdraw(drums)
  _ = @enter(evenly("Kava", 70, [@sue]))
}

// A request for other goods, of which each payer has one part.
pub fn evenly(
  title: Title,
  cost: Price,
  payers: [Actor],
  needed_by: time.Date = march(19),
  not_before: time.Date? = none,
) -> Request {
  need = Need { cargo: :other, needed_by, not_before }
  Request { title, notes: "", need, cost, payers: payers.map(actor => Payer { id: actor.id }) }
}
