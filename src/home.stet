// What the first screen shows, across all of someone's weddings.
import server/backend { Now, User }
import ./access
import ./bills { Bill }
import ./shown { ShownChange, show }
import ./state { State }

// Lists the most urgent first.
export query open_changes(user: User, db: State, now: Now) -> List<ShownChange> {
  (viewer, conditions) = (access.viewer(user), db.conditions(now))
  viewer.open_changes(db)
    .map(entry => show(db, viewer, entry, conditions))
    .sorted_by(it => it.order_by)
}

export query my_bills(user: User, db: State, now: Now) -> List<Bill> {
  claim if succeeds {
    every bill in result { bill.person_id == user.id and bills.is_right(bill, db) }
  }

  claim if succeeds {
    every id: Text {
      if db.weddings.row(id) is not none and db.guests.row((id, user.id)) is not none {
        any bill in result { bill.wedding_id == id }
      }
    }
  }

  (viewer, conditions) = (access.viewer(user), db.conditions(now))
  viewer.own_wedding_ids(db).filter_map(id => bills.own_bill(db, viewer, id, conditions))
}
