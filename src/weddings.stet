// The resort's weddings.
import calls { Edit }
import server/backend { Staff, Tx, User }
import ./access
import ./state { State }

pub type Wedding = state.Wedding

pub data ListedWedding { key id: Text, wedding: Wedding }

// Lists them in the order of their days.
export query list(user: User, db: State) -> List<ListedWedding> {
  access.viewer(user)
    .weddings(db)
    .map(((id, wedding)) => ListedWedding { id, wedding })
    .sorted_by(listed => listed.wedding.day)
}

export query one(user: User, db: State, id: Text) -> ListedWedding {
  ListedWedding { id, wedding: access.viewer(user).wedding(db, id) }
}

// allow(mass-assignment): A manager sets every field of a wedding.
export mutation add(_: Staff, edit db: State, edit tx: Tx, wedding: Wedding) -> Text {
  id = tx.new_id()
  db.weddings.insert(id, wedding)
  id
}

// allow(mass-assignment): A manager sets every field of a wedding.
export mutation update(staff: Staff, edit db: State, id: Text, change: Edit<Wedding>) -> Wedding {
  wedding = change.over(access.manager(staff).wedding(db, id))
  db.weddings.put(id, wedding)
  wedding
}
