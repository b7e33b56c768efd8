// The cast of the scenes about shared charters. No sailing is listed, and three changes are needed
// on 19 March:
//
//     Orchids  flowers    300  Mere 2 parts, Raj 1
//     Chairs   furniture  80   Raj
//     Kava     food       70   Sue
import calls { Edit, Seen }
import ../share/fiji_time { march }
import ../share/money { Fjd, Price }
import ./resort { Resort, evenly, resort_with_no_sailing, seen_aboard }
import ./shared_charters { Plan }
import ./change

pub data Late { resort: Resort, orchids: Text, chairs: Text, kava: Text }

pub fn late_changes() -> Late {
  resort = resort_with_no_sailing()
  var chairs = evenly("Chairs", 80, [resort.raj]), kava = evenly("Kava", 70, [resort.sue])
  chairs.need.cargo = :furniture
  kava.need.cargo = :food
  Late {
    orchids: resort.enter(resort.orchids()),
    chairs: resort.enter(chairs),
    kava: resort.enter(kava),
    resort,
  }
}

pub fn Late.ids(self) -> List<Text> { [@orchids, @chairs, @kava] }

// Puts these changes on one charter, and returns its id.
pub fn Late.share_only(self, ids: [Text], day: Int = 19) -> Text {
  plan = Plan { day: march(day), change_ids: ids }
  @resort.manager.send(Server.shared_charters.make(@resort.wedding_id, plan))
}

pub fn Late.share(self, day: Int = 19) -> Text { @share_only(@ids(), day) }

pub fn Late.plan_of(self, charter_id: Str) -> Plan {
  aboard = seen_aboard(@resort.manager, charter_id).value
  Plan {
    day: aboard[0].berth?.day else panic("it's on board"),
    change_ids: aboard.map(terms => terms.change_id),
  }
}

pub fn Late.alter(self, charter_id: Str, change_ids: [Text], day: Int = 19) {
  edited = Edit.of(@plan_of(charter_id), Plan { day: march(day), change_ids })
  _ = @resort.manager.send(Server.shared_charters.alter(charter_id, edited))
}

pub fn Late.order(self, charter_id: Str) {
  @resort.manager.send(
    Server.shared_charters.place(charter_id, seen_aboard(@resort.manager, charter_id))
  )
}

pub fn Late.take_back(self, charter_id: Str) {
  @resort.manager.send(
    Server.shared_charters.take_back(charter_id, seen_aboard(@resort.manager, charter_id))
  )
}

pub fn Late.all_approve(self) {
  @resort.mere.approve(@orchids)
  for id in [@orchids, @chairs] { @resort.raj.approve(id) }
  @resort.sue.approve(@kava)
}

// What each of the three pays for a charter.
pub fn Late.parts(self) -> List<Fjd> {
  @ids().map(id => @resort.shown(id).terms.quote?.delivery.fee() else 0)
}

pub fn Late.statuses(self) -> List<change.Status> {
  @ids().map(id => @resort.shown(id).terms.status)
}
