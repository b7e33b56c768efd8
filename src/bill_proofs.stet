// The lemmas behind the claims in bills.stet. None of this runs.
part of bills

// If no id comes twice, adding up an amount for one id gives that amount once.
proof fn sum_picks_one(ids: [Text], wanted: Text, amount: Int) {
  require ids.all_distinct(id => id)
  claim ids.sum(id => if id == wanted { amount } else { 0 })
    == if ids.has(wanted) { amount } else { 0 }

  if ids.size > 0 { sum_picks_one(ids[..ids.size - 1], wanted, amount) }
}

// A sum over all the ids is the sum over some of them, if the rest add nothing.
proof fn sum_over_some(few: [Text], all: [Text], amount: fn(Text) -> Int) {
  require few.all_distinct(id => id), all.all_distinct(id => id)
  require every id in few { all.has(id) }
  require every id in all { few.has(id) or amount(id) == 0 }
  claim few.sum(amount) == all.sum(amount)

  prove every a in few {
    amount(a) == all.sum(b => if b == a { amount(a) } else { 0 })
  } by {
    sum_picks_one(all, a, amount(a))
  }

  prove every b in all {
    amount(b) == few.sum(a => if b == a { amount(a) } else { 0 })
  } by {
    sum_picks_one(few, b, amount(b))
    sum_same(few, a => if b == a { amount(a) } else { 0 }, a => if a == b { amount(b) } else { 0 })
  }

  sum_by_rows_or_columns(few, all, (a, b) => if b == a { amount(a) } else { 0 }, amount, amount)
}

proof fn charges_are_all_listed(db: State, wedding_id: Text, person_id: Text, entries: [Entry]) {
  require entries.all_distinct(entry => entry.id)
  require every entry in entries { db.has_saved(entry) and entry.wedding_id == wedding_id }
  require every id: Text {
    if db.changes.row(id)?.owner == wedding_id
        and db.saved_change(id) is some(saved)
        and saved.request.is_paid_by(person_id) {
      any entry in entries { entry.id == id }
    }
  }

  claim entries.sum(entry => charge_to(person_id, entry.change))
    == owed_by(person_id, db, wedding_id)

  ids = entries.map(entry => entry.id)
  prove ids.all_distinct(id => id)
  prove db.change_ids().all_distinct(id => id)
  sum_over_some(ids, db.change_ids(), id => charge_in(db, wedding_id, id, person_id))
  sum_same(
    entries,
    entry => charge_to(person_id, entry.change),
    entry => charge_in(db, wedding_id, entry.id, person_id),
  )
}

// Each payer is one of these people, so their charges for one change total its shares.
proof fn shares_are_all_charged(people: [Text], payers: [Payer], shares: [Share]) {
  require people.all_distinct(id => id), payers.all_distinct(payer => payer.id)
  require shares.size == payers.size
  require every payer in payers { people.has(payer.id) }
  claim people.sum(id => share_for(id, payers, shares)) == shares.sum(cents)

  if payers.size > 0 {
    last = payers.size - 1
    shares_are_all_charged(people, payers[..last], shares[..last])
    sum_picks_one(people, payers[last].id, cents(shares[last]))
    prove every id in people {
      share_for(id, payers, shares)
        == share_for(id, payers[..last], shares[..last])
          + if id == payers[last].id { cents(shares[last]) } else { 0 }
    }
  }
}

proof fn an_order_is_charged_in_full(db: State, wedding_id: Text, change_id: Text, people: [Text]) {
  require db.is_valid(), people.all_distinct(id => id)
  require every id: Text {
    people.has(id) == (db.guests.row((wedding_id, id)) is not none)
  }

  claim people.sum(id => charge_in(db, wedding_id, change_id, id))
    == ordered_in(db, wedding_id, change_id)

  if db.changes.row(change_id)?.owner == wedding_id
      and db.saved_change(change_id) is some(saved)
      and saved.stage is :ordered(order) {
    prove saved.request.payers.all_distinct(payer => payer.id)
    shares_are_all_charged(people, saved.request.payers, order.shares)
    sum_same(
      people,
      id => charge_in(db, wedding_id, change_id, id),
      id => share_for(id, saved.request.payers, order.shares),
    )
  }
}

proof fn bills_total_orders(db: State, wedding_id: Text, people: [Text]) {
  require db.is_valid(), people.all_distinct(id => id)
  require every id: Text {
    people.has(id) == (db.guests.row((wedding_id, id)) is not none)
  }

  claim people.sum(id => owed_by(id, db, wedding_id)) == cost_of_orders(db, wedding_id)

  prove every change_id in db.change_ids() {
    people.sum(id => charge_in(db, wedding_id, change_id, id))
      == ordered_in(db, wedding_id, change_id)
  } by {
    an_order_is_charged_in_full(db, wedding_id, change_id, people)
  }

  sum_by_rows_or_columns(
    people,
    db.change_ids(),
    (id, change_id) => charge_in(db, wedding_id, change_id, id),
    id => owed_by(id, db, wedding_id),
    change_id => ordered_in(db, wedding_id, change_id),
  )
}
