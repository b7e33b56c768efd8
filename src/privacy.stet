// Proves that no reply to these queries depends on a change that the user may not see: on whether
// there is one, or on its amounts, its answers, its order or its history. Nothing calls this code.
// Add a function here for each new query that reads the changes and that a guest may call.
import server/backend { Now, User }
import ./access { Viewer }
import ./bills
import ./changes
import ./history
import ./home
import ./shared_charters
import ./shown
import ./state { Entry, State }

type Outcome<T, E> = replied(T) | refused(E)

// A refusal can tell as much as a reply, so those are compared too.
fn outcome<T, E>(query: fn() -> T fails E) -> Outcome<T, E> {
  :replied(query() catch refusal { return :refused(refusal) })
}

// On a shared charter, a payer may know their own change's part of the fee, and whether everyone
// on board has agreed.
spec fn has_same_portion(id: Str, a: State, b: State) -> Bool {
  berth = a.saved_change(id)?.berth else return true
  if a.portions_on(berth.charter_id) returns in_a and b.portions_on(berth.charter_id) returns in_b {
    in_a.get(id) == in_b.get(id)
  }
}

// Whether two books differ only in changes that this viewer may not see, and their history.
spec fn look_alike(viewer: Viewer, a: State, b: State) -> Bool {
  identical(b, State { ..a, changes: b.changes, events: b.events })
    and every id: Text {
      (identical(a.changes.row(id), b.changes.row(id)) and has_same_portion(id, a, b))
        or not (viewer.may_see(a, id) or viewer.may_see(b, id))
    }
    and every key: (Text, Text) {
      identical(a.events.row(key), b.events.row(key)) or not viewer.may_see(a, key.0)
    }
}

pub fn one_change(user: User, a: State, b: State, now: Now, id: Text) -> ProofOnly<Bool>
    fails nothing {
  proved require look_alike(access.viewer(user), a, b)
  claim result

  first = outcome(() => changes.one(user, a, now, id))
  second = outcome(() => changes.one(user, b, now, id))
  proof_only(identical(first, second))
}

pub fn list_of_changes(user: User, a: State, b: State, now: Now, id: Text) -> ProofOnly<Bool>
    fails nothing {
  proved require look_alike(access.viewer(user), a, b)
  claim result

  viewer = access.viewer(user)
  proof finds_the_same_changes(viewer, a, b, id)
  conditions = a.conditions(now)
  prove identical(conditions, b.conditions(now))
  entries = viewer.changes_in(a, id) catch _ { List<Entry>() }
  prove every entry in entries {
    if shown.show(a, viewer, entry, conditions) returns first
        and shown.show(b, viewer, entry, conditions) returns second {
      identical(first, second)
    }
  }

  shown_a = entries.map(entry => shown.show(a, viewer, entry, conditions))
  shown_b = entries.map(entry => shown.show(b, viewer, entry, conditions))
  prove identical(shown_a, shown_b)
  first = outcome(() => changes.list(user, a, now, id))
  second = outcome(() => changes.list(user, b, now, id))
  proof_only(identical(first, second))
}

pub fn list_of_bills(user: User, a: State, b: State, now: Now, id: Text) -> ProofOnly<Bool>
    fails nothing {
  proved require look_alike(access.viewer(user), a, b)
  claim result

  proof finds_the_same_changes(access.viewer(user), a, b, id)
  first = outcome(() => bills.list(user, a, now, id))
  second = outcome(() => bills.list(user, b, now, id))
  proof_only(identical(first, second))
}

pub fn one_bill(
  user: User,
  a: State,
  b: State,
  now: Now,
  id: Text,
  person_id: Text,
) -> ProofOnly<Bool> fails nothing {
  proved require look_alike(access.viewer(user), a, b)
  claim result

  proof finds_the_same_changes(access.viewer(user), a, b, id)
  first = outcome(() => bills.one(user, a, now, id, person_id))
  second = outcome(() => bills.one(user, b, now, id, person_id))
  proof_only(identical(first, second))
}

pub fn own_bills(user: User, a: State, b: State, now: Now) -> ProofOnly<Bool> fails nothing {
  proved require look_alike(access.viewer(user), a, b)
  claim result

  viewer = access.viewer(user)
  (conditions, ids) = (a.conditions(now), viewer.own_wedding_ids(a))
  prove identical(conditions, b.conditions(now)) and identical(ids, viewer.own_wedding_ids(b))
  prove every id in ids {
    if bills.own_bill(a, viewer, id, conditions) returns first
        and bills.own_bill(b, viewer, id, conditions) returns second {
      identical(first, second)
    }
  } by {
    finds_the_same_changes(viewer, a, b, id)
  }

  in_a = ids.filter_map(id => bills.own_bill(a, viewer, id, conditions))
  in_b = ids.filter_map(id => bills.own_bill(b, viewer, id, conditions))
  prove identical(in_a, in_b)
  first = outcome(() => home.my_bills(user, a, now))
  second = outcome(() => home.my_bills(user, b, now))
  proof_only(identical(first, second))
}

pub fn open_changes(user: User, a: State, b: State, now: Now) -> ProofOnly<Bool> fails nothing {
  proved require look_alike(access.viewer(user), a, b)
  claim result

  viewer = access.viewer(user)
  (in_a, in_b) = (viewer.open_changes(a), viewer.open_changes(b))
  proof same_members_sorted(in_a, in_b, (x, y) => x.id < y.id)
  conditions = a.conditions(now)
  prove identical(conditions, b.conditions(now))
  prove every entry in in_a {
    if shown.show(a, viewer, entry, conditions) returns first
        and shown.show(b, viewer, entry, conditions) returns second {
      identical(first, second)
    }
  }

  shown_a = in_a.map(entry => shown.show(a, viewer, entry, conditions))
  shown_b = in_a.map(entry => shown.show(b, viewer, entry, conditions))
  prove identical(shown_a, shown_b)
  first = outcome(() => home.open_changes(user, a, now))
  second = outcome(() => home.open_changes(user, b, now))
  proof_only(identical(first, second))
}

pub fn shared_charter(user: User, a: State, b: State, now: Now, id: Text) -> ProofOnly<Bool>
    fails nothing {
  proved require look_alike(access.viewer(user), a, b)
  claim result

  viewer = access.viewer(user)
  (in_a, in_b) = (viewer.aboard(a, id), viewer.aboard(b, id))
  proof same_members_sorted(in_a, in_b, (x, y) => x.id < y.id)
  conditions = a.conditions(now)
  prove identical(conditions, b.conditions(now))
  prove every entry in in_a {
    if shown.show(a, viewer, entry, conditions) returns first
        and shown.show(b, viewer, entry, conditions) returns second {
      identical(first, second)
    }
  }

  shown_a = in_a.map(entry => shown.show(a, viewer, entry, conditions))
  shown_b = in_a.map(entry => shown.show(b, viewer, entry, conditions))
  prove identical(shown_a, shown_b)
  first = outcome(() => shared_charters.one(user, a, now, id))
  second = outcome(() => shared_charters.one(user, b, now, id))
  proof_only(identical(first, second))
}

pub fn history_of_a_change(user: User, a: State, b: State, id: Text) -> ProofOnly<Bool>
    fails nothing {
  proved require look_alike(access.viewer(user), a, b)
  claim result

  proof if access.viewer(user).may_see(a, id) {
    same_members_sorted(a.history_rows(id), b.history_rows(id), (x, y) => x.0 < y.0)
  }

  first = outcome(() => history.list(user, a, id))
  second = outcome(() => history.list(user, b, id))
  proof_only(identical(first, second))
}

proof fn finds_the_same_changes(viewer: Viewer, a: State, b: State, wedding_id: Text) {
  require look_alike(viewer, a, b)
  claim if viewer.may_see_wedding(a, wedding_id) {
    identical(viewer.changes_in(a, wedding_id), viewer.changes_in(b, wedding_id))
  }

  if viewer.may_see_wedding(a, wedding_id) {
    same_members_sorted(
      viewer.changes_in(a, wedding_id),
      viewer.changes_in(b, wedding_id),
      (x, y) => x.id < y.id,
    )
  }
}
