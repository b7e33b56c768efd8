// The cast of most scenes. Ana and Tom marry on 20 March, and Mere, Raj and Sue help to pay.
import calls { Edit, Seen }
import time
import server/scenarios { TestClient, anonymous, checkpoint }
import ../share/boats { sailing }
import ../share/fiji_time { march }
import ../share/money { Price }
import ../share/planning { Need }
import ../share/shares { Payer }
import ./account { mailed_code, signed_in }
import ./change { Request, Title }
import ./changes
import ./family { Guest, Place }
import ./sailings
import ./shown { Ask, ShownChange }
import ./weddings { Wedding }
import ./reset
import ./orders
import ./answers

pub data Actor { client: TestClient, id: Text }

pub data Resort {
  manager: TestClient,
  wedding_id: Text,
  trader_id: Text,  // It arrives on the 18th, and its orders close 15 hours into the scene.
  ana: Actor,
  mere: Actor,
  raj: Actor,
  sue: Actor,
}

pub fn open_resort() -> Resort {
  manager = signed_in("admin")
  wedding_id = manager.send(Server.weddings.add(Wedding { couple: "Ana & Tom", day: march(20) }))
  Resort {
    trader_id: manager.send(Server.sailings.add(sailing("Trader", 18, 2))),
    ana: add_guest(manager, wedding_id, "Ana", :couple),
    mere: add_guest(manager, wedding_id, "Mere", :relative),
    raj: add_guest(manager, wedding_id, "Raj", :relative),
    sue: add_guest(manager, wedding_id, "Sue", :relative),
    manager,
    wedding_id,
  }
}

// Adds someone to a wedding, and has them accept their invitation.
pub fn add_guest(manager: TestClient, wedding_id: Str, name: Str, place: Place) -> Actor {
  since = checkpoint()
  email: Text = "{name.lower_ascii()}@example.com"
  manager.send(Server.family.add(wedding_id, name, email, Guest { place, relation: "" }))
  anonymous().send(Server.reset.set_password(mailed_code(name, since), "a-password"))
  added = manager.send(Server.family.list(wedding_id)).first_where(it => it.name == name)?.id
  Actor { client: signed_in(name.lower_ascii()), id: added else panic("not listed") }
}

// Adds a relative who doesn't accept their invitation, and returns their id.
pub fn Resort.invite(self, name: Str) -> Text {
  email: Text = "{name.lower_ascii()}@example.com"
  @manager.send(Server.family.add(@wedding_id, name, email, Guest {
    place: :relative,
    relation: "",
  }))

  @manager.send(Server.family.list(@wedding_id)).first_where(it => it.name == name)?.id
    else panic("not listed")
}

// The bride of another wedding.
pub fn Resort.stranger(self) -> Actor {
  other_id = @manager.send(Server.weddings.add(Wedding { couple: "Zoe & Kit", day: march(10) }))
  add_guest(@manager, other_id, "Zoe", :couple)
}

// Orchids for 300, of which Mere pays 200 and Raj 100.
pub fn Resort.orchids(self) -> Request { change.orchids(@mere.id, @raj.id) }

pub fn Resort.enter(self, request: Request) -> Text {
  @manager.send(Server.changes.enter(@wedding_id, request))
}

pub fn Resort.revise(self, id: Str, request: Request) {
  _ = @manager.send(Server.changes.revise(id, Edit.of(@shown(id).request, request)))
}

pub fn Resort.shown(self, id: Str) -> ShownChange { @manager.send(Server.changes.one(id)) }

// Enters the orchids, has both payers approve them, and returns their id.
pub fn Resort.agreed_orchids(self) -> Text {
  id = @enter(@orchids())
  @mere.approve(id)
  @raj.approve(id)
  id
}

pub fn Resort.order(self, id: Str) {
  @manager.send(Server.orders.place(Seen.of(@shown(id).terms)))
}

pub fn Resort.take_back(self, id: Str) {
  @manager.send(Server.orders.take_back(Seen.of(@shown(id).terms)))
}

pub fn Resort.withdraw(self, id: Str) {
  @manager.send(Server.orders.withdraw(Seen.of(@shown(id).terms)))
}

pub fn Resort.cancel_sailing(self, id: Str) {
  listed = @manager.send(Server.sailings.list()).first_where(it => it.id == id)
  @manager.send(Server.sailings.cancel(Seen.of(listed else panic("not listed"))))
}

pub fn Resort.wedding(self) -> Wedding { @manager.send(Server.weddings.one(@wedding_id)).wedding }

// What the wedding's form would send now, with its box ticked or not.
pub fn move_call(
  manager: TestClient,
  wedding_id: Str,
  day: time.Date,
  is_ticked: Bool = true,
) -> calls.ExportCall<Wedding> {
  was = manager.send(Server.weddings.one(wedding_id)).wedding
  open = manager.send(Server.changes.list(wedding_id))
    .filter(it => it.terms.status is not :ordered | :withdrawn)
  revisions = Map.of(open, it => (copy it.id, it.terms.revision))
  seen = Seen.of(if is_ticked { some(revisions) } else { none })
  Server.weddings.update(wedding_id, Edit.of(was, Wedding { ..was, day }), seen)
}

pub fn Resort.move_call(self, day: time.Date, is_ticked: Bool = true) -> calls.ExportCall<Wedding> {
  move_call(@manager, @wedding_id, day, is_ticked: is_ticked)
}

pub fn Resort.move_to(self, day: time.Date, is_ticked: Bool = true) {
  _ = @manager.send(@move_call(day, is_ticked))
}

pub fn Actor.ask(self, id: Str) -> Ask {
  @client.send(Server.changes.one(id)).ask else panic("not a payer")
}

pub fn Actor.approve(self, id: Str) { @client.send(Server.answers.approve(Seen.of(@ask(id)))) }

pub fn Actor.decline(self, id: Str) {
  @client.send(Server.answers.decline(Seen.of(@ask(id)), "That's more than I can manage."))
}

// Fills the book with a change in each state:
//
//     Orchids    300, ordered           Mere 200, Raj 100
//     Cake       150 + 850, ordered     Raj 500, Sue 500
//     Chairs     80, ready              Raj 80
//     Lanterns   60, waiting for Raj    Mere 30, Raj 30
//     Lobster    500, declined by Raj   Raj 250, Sue 250
//     Drums      40, withdrawn          Raj 40
//     Kava       70, waiting for Sue    Sue 70
pub fn Resort.fill_book(self) {
  @order(@agreed_orchids())
  cake = @enter(evenly("Cake", 150, [@raj, @sue], needed_by: 5))
  @raj.approve(cake)
  @sue.approve(cake)
  @order(cake)
  @raj.approve(@enter(evenly("Chairs", 80, [@raj])))
  @mere.approve(@enter(evenly("Lanterns", 60, [@mere, @raj])))
  @raj.decline(@enter(evenly("Lobster", 500, [@raj, @sue])))
  drums = @enter(evenly("Drums", 40, [@raj]))
  @raj.approve(drums)
  @withdraw(drums)
  _ = @enter(evenly("Kava", 70, [@sue]))
}

pub fn evenly(title: Title, cost: Price, payers: [Actor], needed_by: Int = 19) -> Request {
  need = Need { cargo: :other, needed_by: march(needed_by) }
  Request { title, notes: "", need, cost, payers: payers.map(actor => Payer { id: actor.id }) }
}
