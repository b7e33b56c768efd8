// The resort's weddings.
import calls { Edit, Seen }
import time
import server/backend { Staff, Tx, User }
import ./access
import ./moving { Revisions }
import ./state { State }

pub type Wedding = state.Wedding

pub data ListedWedding { key id: Text, wedding: Wedding }

// Lists them in the order of their days.
export query list(user: User, db: State) -> List<ListedWedding> {
  access.viewer(user)
    .weddings(db)
    .map(((id, wedding)) => ListedWedding { id, wedding })
    .sorted_by(listed => listed.wedding.day)
}

export query one(user: User, db: State, id: Text) -> ListedWedding {
  ListedWedding { id, wedding: access.viewer(user).wedding(db, id) }
}

// allow(mass-assignment): A manager sets every field of a wedding.
export mutation add(_: Staff, edit db: State, edit tx: Tx, wedding: Wedding) -> Text {
  id = tx.new_id()
  db.weddings.insert(id, wedding)
  id
}

// `changes_to_move` holds none if only the wedding is to move.
// allow(mass-assignment): A manager sets every field of a wedding.
export mutation update(
  staff: Staff,
  edit db: State,
  edit tx: Tx,
  id: Text,
  change: Edit<Wedding>,
  changes_to_move: Seen<Revisions?> = Seen.of(none),
) -> Wedding {
  was = access.manager(staff).wedding(db, id)
  wedding = change.over(was)
  days = time.days_between(was.day, wedding.day)
  if changes_to_move.value is not none and days != 0 {
    moving.move_changes(edit db, edit tx, staff, id, days, changes_to_move)
  }

  db.weddings.put(id, wedding)
  wedding
}
