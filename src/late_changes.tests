// The cast of the scenes about shared charters. No sailing is listed, and three changes are needed
// on 19 March:
//
//     Orchids  flowers    300  Mere 2 parts, Raj 1
//     Chairs   furniture  80   Raj
//     Kava     food       70   Sue
import calls { Edit, Seen }
import ../share/fiji_time { march }
import ../share/money { Fjd, Price }
import ./bills
import ./history
import ./changes
import ./shown { Terms }
import ./resort { Resort, evenly, open_resort }
import ./sailings
import ./shared_charters { Plan }
import ./change

pub data Late { resort: Resort, orchids: Text, chairs: Text, kava: Text }

pub fn late_changes() -> Late {
  resort = open_resort()
  resort.cancel_sailing(resort.trader_id)
  var chairs = evenly("Chairs", 80, [resort.raj]), kava = evenly("Kava", 70, [resort.sue])
  chairs.need.cargo = :furniture
  kava.need.cargo = :food
  Late {
    orchids: resort.enter(resort.orchids()),
    chairs: resort.enter(chairs),
    kava: resort.enter(kava),
    resort,
  }
}

pub fn Late.ids(self) -> List<Text> { [@orchids, @chairs, @kava] }

// Puts these changes on one charter, and returns its id.
pub fn Late.share_only(self, ids: [Text], day: Int = 19) -> Text {
  plan = Plan { day: march(day), change_ids: ids }
  @resort.manager.send(Server.shared_charters.make(@resort.wedding_id, plan))
}

pub fn Late.share(self, day: Int = 19) -> Text { @share_only(@ids(), day) }

// The terms of each change on a shared charter, as a manager's page would have them.
pub fn Late.seen_aboard(self, charter_id: Str) -> Seen<List<Terms>> {
  book = @resort.manager.send(Server.changes.list(@resort.wedding_id)).reversed()
  Seen.of(book.map(change => change.terms).filter(terms => terms.berth?.charter_id == charter_id))
}

pub fn Late.plan_of(self, charter_id: Str) -> Plan {
  aboard = @seen_aboard(charter_id).value
  Plan {
    day: aboard[0].berth?.day else panic("it's on board"),
    change_ids: aboard.map(terms => terms.change_id),
  }
}

pub fn Late.alter(self, charter_id: Str, change_ids: [Text], day: Int = 19) {
  edited = Edit.of(@plan_of(charter_id), Plan { day: march(day), change_ids })
  _ = @resort.manager.send(Server.shared_charters.alter(charter_id, edited))
}

pub fn Late.order(self, charter_id: Str) {
  @resort.manager.send(Server.shared_charters.place(charter_id, @seen_aboard(charter_id)))
}

pub fn Late.take_back(self, charter_id: Str) {
  @resort.manager.send(Server.shared_charters.take_back(charter_id, @seen_aboard(charter_id)))
}

pub fn Late.set_fee(self, fee: Price) {
  was = @resort.manager.send(Server.sailings.charter_fee())
  _ = @resort.manager.send(Server.sailings.set_charter_fee(Edit.of(was, fee)))
}

pub fn Late.all_approve(self) {
  @resort.mere.approve(@orchids)
  for id in [@orchids, @chairs] { @resort.raj.approve(id) }
  @resort.sue.approve(@kava)
}

// What each of the three pays for a charter.
pub fn Late.parts(self) -> List<Fjd> {
  @ids().map(id => @resort.shown(id).terms.quote?.delivery.fee() else 0)
}

pub fn Late.statuses(self) -> List<change.Status> {
  @ids().map(id => @resort.shown(id).terms.status)
}

// What Mere, Raj and Sue are charged.
pub fn Late.charged(self) -> List<Fjd> {
  [@resort.mere, @resort.raj, @resort.sue].map(
    payer => payer.client.send(Server.bills.one(@resort.wedding_id, payer.id)).charged
  )
}

pub fn Late.history(self, id: Str) -> List<Text> {
  @resort.manager.send(Server.history.list(id)).map(line => line.text)
}
