// The resort's weddings.
import calls { Edit, Seen }
import time
import server/backend { Staff, Tx, User }
import ./access
import ./moving { Revisions }
import ./state { State }

pub type Wedding = state.Wedding

pub data ListedWedding { key id: Text, wedding: Wedding }

// Lists them in the order of their days.
export query list(user: User, db: State) -> List<ListedWedding> {
  access.viewer(user)
    .weddings(db)
    .map(((id, wedding)) => ListedWedding { id, wedding })
    .sorted_by(listed => listed.wedding.day)
}

export query one(user: User, db: State, id: Text) -> ListedWedding {
  ListedWedding { id, wedding: access.viewer(user).wedding(db, id) }
}

// allow(mass-assignment): A manager sets every field of a wedding.
export mutation add(_: Staff, edit db: State, edit tx: Tx, wedding: Wedding) -> Text {
  id = tx.new_id()
  db.weddings.insert(id, wedding)
  id
}

// allow(mass-assignment): A manager sets every field of a wedding.
export mutation update(
  staff: Staff,
  edit db: State,
  edit tx: Tx,
  id: Text,
  change: Edit<Wedding>,
  // allow(unchecked-edit): It holds none if only the wedding is to move.
  changes_to_move: Seen<Revisions?> = Seen.of(none),
) -> Wedding {
  claim if succeeds and (old db).weddings.row(id) is some(earlier) {
    by = result.day.day_number() - earlier.day.day_number()
    db.weddings.row(id) == result
      and db.weddings.differs_only_at((old db).weddings, id)
      and if changes_to_move.value is none or by == 0 {
        identical(db, State { ..old db, weddings: db.weddings })
      } else {
        state.only_moves(by, old db, db, old tx)
          and moving.moves_as_seen(id, by, changes_to_move.value, old db, db, tx.now)
      }
  }

  claim if succeeds { (old db).weddings.row(id) is not none } else { identical(db, old db) }

  was = access.manager(staff).wedding(db, id)
  wedding = change.over(was)
  days = time.days_between(was.day, wedding.day)
  if changes_to_move.value is not none and days != 0 {
    moving.move_changes(edit db, edit tx, staff, id, days, changes_to_move)
  }

  db.weddings.put(id, wedding)
  wedding
}
