// Each person's running bill. It's worked out from the changes, and never saved.
part bill_proofs

import calls
import server/backend { Now, User }
import ../share/boats { Cargo }
import ../share/money { Fjd }
import ../share/shares { Payer, Share }
import ./access { Viewer }
import ./account { name_of }
import ./change { Change, Conditions, Standing, Status }
import ./change_rules
import ./state { Entry, State }

// Only what's `charged` is owed. The other two show where the bill may be heading.
pub type Heading = charged | approved | asked

pub data Line { key change_id: Text, title: Text, cargo: Cargo, share: Share, heading: Heading }

pub data Bill {
  wedding_id: Text,
  couple: Text,
  person_id: Text,
  name: Text,
  lines: List<Line>,
  charged: Fjd,
  approved: Fjd,
  asked: Fjd,
}

// Lists the bills of one wedding that the user may see.
export query list(user: User, db: State, now: Now, wedding_id: Text) -> List<Bill> {
  claim succeeds == access.viewer(user).may_see_wedding(db, wedding_id)
  claim if succeeds {
    every bill in result { bill.wedding_id == wedding_id and is_right(bill, db) }
  }

  claim if succeeds {
    every bill in result {
      access.viewer(user).may_see_bill(db, wedding_id, bill.person_id)
    }
  }

  // Whoever sees all of a wedding's bills finds that they total its orders.
  claim if succeeds and db.is_valid() and access.viewer(user).sees_all_of(db, wedding_id) {
    result.sum(bill => bill.charged.units) == cost_of_orders(db, wedding_id)
  }

  bills = bills_in(db, access.viewer(user), wedding_id, db.conditions(now))
  proof if db.is_valid() and access.viewer(user).sees_all_of(db, wedding_id) {
    bills_total_orders(db, wedding_id, bills.map(bill => bill.person_id))
    sum_same(bills, bill => bill.charged.units, bill => owed_by(bill.person_id, db, wedding_id))
  }

  bills
}

export query one(user: User, db: State, now: Now, wedding_id: Text, person_id: Text) -> Bill {
  spec may_see = access.viewer(user).may_see_bill(db, wedding_id, person_id)
  claim succeeds == (may_see and access.viewer(user).may_see_wedding(db, wedding_id))
  claim if succeeds {
    result.person_id == person_id and result.wedding_id == wedding_id
  }

  claim if succeeds { is_right(result, db) }

  visible = bills_in(db, access.viewer(user), wedding_id, db.conditions(now))
  visible.first_where(bill => bill.person_id == person_id)
    else fail calls.not_found("That isn't your bill.")
}

// Returns none if they aren't in that wedding.
pub fn own_bill(db: State, viewer: Viewer, wedding_id: Str, conditions: Conditions) -> Bill? {
  claim (result is not none)
    == (viewer.may_see_wedding(db, wedding_id) and viewer.may_see_bill(db, wedding_id, viewer.id))
  claim if result is some(bill) { bill.person_id == viewer.id and is_right(bill, db) }
  claim if result is some(bill) { bill.wedding_id == wedding_id }

  visible = bills_in(db, viewer, wedding_id, conditions) catch _ { return none }
  visible.first_where(bill => bill.person_id == viewer.id)
}

fn bills_in(db: State, viewer: Viewer, wedding_id: Str, conditions: Conditions) -> List<Bill> {
  claim succeeds == viewer.may_see_wedding(db, wedding_id)
  claim if succeeds {
    every bill in result { bill.wedding_id == wedding_id and is_right(bill, db) }
  }

  // There's one for each person whose bill they may see.
  claim if succeeds { result.all_distinct(bill => bill.person_id) }
  claim if succeeds {
    every id: Text {
      viewer.may_see_bill(db, wedding_id, id) == any bill in result { bill.person_id == id }
    }
  }

  couple = viewer.wedding(db, wedding_id).couple
  entries = viewer.changes_in(db, wedding_id)
  people = viewer.billed_people(db, wedding_id)
  prove every person_id in people {
    entries.sum(entry => charge_to(person_id, entry.change)) == owed_by(person_id, db, wedding_id)
  } by {
    charges_are_all_listed(db, wedding_id, person_id, entries)
  }

  people.map(person_id => {
    lines = lines_for(person_id, entries, conditions)
    Bill {
      wedding_id,
      couple,
      person_id,
      name: name_of(db, person_id),
      charged: total_under(:charged, lines),
      approved: total_under(:approved, lines),
      asked: total_under(:asked, lines),
      lines,
    }
  })
}

fn lines_for(person_id: Str, entries: [Entry], conditions: Conditions) -> List<Line> {
  claim cents_under(:charged, result) == entries.sum(entry => charge_to(person_id, entry.change))

  entries.filter_map(entry => line_for(person_id, entry, conditions))
}

fn line_for(person_id: Str, entry: Entry, conditions: Conditions) -> Line? {
  // A person is charged for a change exactly when it's ordered and they're one of its payers.
  claim (result?.heading == :charged)
    == (entry.change.stage is :ordered(_) and entry.change.request.is_paid_by(person_id))

  // The charge is their own share of that order.
  claim charge_to(person_id, entry.change)
    == if result is some(line) and line.heading is :charged { cents(line.share) } else { 0 }

  // If the order keeps the store's rule, the bill has no more than this very person approved.
  claim if result is some(line)
      and line.heading is :charged
      and change_rules.charges_are_approved(entry.change) {
    entry.change.answers.get(person_id) is some(:approved(approved))
      and line.share.total() <= approved.total()
  }

  request = entry.change.request
  share = try request.share_of(person_id, try entry.quote(conditions))
  heading = try heading_for(entry.status(conditions), entry.change.standing(person_id, share))
  Line { change_id: entry.id, title: request.title, cargo: request.need.cargo, share, heading }
}

table heading_for(status: Status, standing: Standing) -> Heading? {
  :ordered               | _         => :charged
  :withdrawn or :overdue | _         => none
  _                      | :declined => none
  _                      | :agreed   => :approved
  _                      | _         => :asked
}

fn total_under(heading: Heading, lines: [Line]) -> Fjd {
  claim result.units == cents_under(heading, lines)

  lines.filter(line => line.heading == heading).sum(line => line.share.total())
}

// ## What a bill has to come to, in cents

// Whether it charges this person's shares of the wedding's orders, and its lines add up to that.
pub spec fn is_right(bill: Bill, db: State) -> Bool {
  opaque

  bill.charged.units == owed_by(bill.person_id, db, bill.wedding_id)
    and bill.charged.units == cents_under(:charged, bill.lines)
}

// Nobody's bill comes to more than they approved for the changes that were ordered.
pub proof fn owes_no_more_than_approved(db: State, wedding_id: Text, person_id: Text) {
  require db.is_valid()
  claim owed_by(person_id, db, wedding_id)
    <= db.change_ids().sum(id => approved_in(db, wedding_id, id, person_id))

  sum_le(
    db.change_ids(),
    id => charge_in(db, wedding_id, id, person_id),
    id => approved_in(db, wedding_id, id, person_id),
  )
}

spec fn approved_in(db: State, wedding_id: Str, change_id: Str, person_id: Str) -> Int {
  saved = db.saved_change(change_id) else return 0
  if db.changes.row(change_id)?.owner != wedding_id or saved.stage is not :ordered(_) { return 0 }
  if saved.answers.get(person_id) is some(:approved(share)) { cents(share) } else { 0 }
}

spec fn owed_by(person_id: Str, db: State, wedding_id: Str) -> Int {
  db.change_ids().sum(id => charge_in(db, wedding_id, id, person_id))
}

spec fn charge_in(db: State, wedding_id: Str, change_id: Str, person_id: Str) -> Int {
  saved = db.saved_change(change_id) else return 0
  if db.changes.row(change_id)?.owner == wedding_id { charge_to(person_id, saved) } else { 0 }
}

spec fn charge_to(person_id: Str, saved: Change) -> Int {
  :ordered(order) = saved.stage else return 0
  share_for(person_id, saved.request.payers, order.shares)
}

spec fn share_for(person_id: Str, payers: [Payer], shares: [Share]) -> Int {
  position = payers.find_where(payer => payer.id == person_id) else return 0
  share = shares.get(position) else return 0
  cents(share)
}

// The costs and the charter fees of a wedding's orders. This doesn't look at anyone's share.
spec fn cost_of_orders(db: State, wedding_id: Str) -> Int {
  db.change_ids().sum(id => ordered_in(db, wedding_id, id))
}

spec fn ordered_in(db: State, wedding_id: Str, change_id: Str) -> Int {
  if db.changes.row(change_id)?.owner != wedding_id { return 0 }
  saved = db.saved_change(change_id) else return 0
  :ordered(order) = saved.stage else return 0
  saved.request.cost.units + if order.delivery is :by_charter(fee) { fee.units } else { 0 }
}

spec fn cents_under(heading: Heading, lines: [Line]) -> Int {
  lines.sum(line => if line.heading == heading { cents(line.share) } else { 0 })
}

spec fn cents(share: Share) -> Int { share.goods.units + share.charter.units }
