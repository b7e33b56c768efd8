// Who may see what. Queries and mutations get their rows from these functions, and don't test the
// user themselves. An export that takes `Staff` is only for managers.
import calls
import server/backend { Staff, User }
import server/members { Member }
import server/private_rows
import ../share/boats { Sailing }
import ./change { Portion }
import ./history { Event }
import ./roles { Role }
import ./state { Entry, Guest, State, Wedding }

// Who is asking. Only this module can make one, so a query can't ask as someone else.
pub check Viewer { pub readonly id: Text, pub readonly is_manager: Bool }

pub fn viewer(user: User) -> Viewer {
  claim result.id == user.id
  claim if user.role == Role.manager.rank() or user.role == Role.admin.rank() { result.is_manager }
  claim if user.role == Role.guest.rank() { not result.is_manager }

  Viewer { id: user.id, is_manager: user.role >= Role.manager.rank() }
}

pub fn manager(staff: Staff) -> Viewer { Viewer { id: staff.id, is_manager: true } }

// For mail, which has no caller. A claim in main.stet keeps the exports from using this.
pub fn recipient(member: Member) -> Viewer? {
  if member.disabled { return none }
  Viewer { id: member.id, is_manager: member.role >= Role.manager.rank() }
}

// ## Sailings

pub fn sailing(db: State, _: Staff, id: Str) -> Sailing {
  db.sailings.get(id) else fail calls.not_found("That sailing has been canceled.")
}

pub fn timetable(db: State, _: Staff) -> List<(Text, Sailing)> { db.sailings.all().to_list() }

// ## Weddings

pub spec fn Viewer.may_see_wedding(self, db: State, id: Str) -> Bool {
  db.weddings.row(id) is not none and (@is_manager or db.guests.row((id, @id)) is not none)
}

// The weddings that they may open, with their ids.
pub fn Viewer.weddings(self, db: State) -> List<(Text, Wedding)> {
  claim every listed in result { @may_see_wedding(db, listed.0) }

  if @is_manager { return db.weddings.all().to_list() }
  @own_wedding_ids(db).filter_map(id => (copy id, try db.weddings.get(id)))
}

// The weddings whose family they're in, which for a manager may be none.
pub fn Viewer.own_wedding_ids(self, db: State) -> List<Text> { wedding_ids_of(db, @id) }

pub fn is_in_a_wedding(db: State, _: Staff, person_id: Str) -> Bool {
  not wedding_ids_of(db, person_id).is_empty()
}

// Lists them in the order that they were added. Each sweep for reminders asks this for every guest,
// so it goes by the index.
fn wedding_ids_of(db: State, person_id: Str) -> List<Text> {
  claim every id: Text {
    result.has(id) == (db.guests.row((id, person_id)) is not none)
  }

  db.guests.all_with_key(it => it.person, person_id).keys().map(key => key.0)
}

// A stranger is told the same as if there were no such wedding.
pub fn Viewer.wedding(self, db: State, id: Str) -> Wedding {
  claim succeeds == @may_see_wedding(db, id)

  if db.weddings.get(id) is some(wedding) and @may_open(db, id) { return wedding }
  fail calls.not_found("That isn't one of your weddings.")
}

// Everyone in a wedding, with their account ids.
pub fn Viewer.family(self, db: State, wedding_id: Str) -> List<(Text, Guest)> {
  claim succeeds == @may_see_wedding(db, wedding_id)
  claim if succeeds { result.all_distinct(member => member.0) }
  claim if succeeds {
    every id: Text {
      (db.guests.row((wedding_id, id)) is not none) == any member in result { member.0 == id }
    }
  }

  _ = @wedding(db, wedding_id)
  db.guests.all().under(wedding_id).to_list().map(((key, guest)) => (copy key.1, guest))
}

fn Viewer.may_open(self, db: State, wedding_id: Str) -> Bool {
  @is_manager or db.guests.has((wedding_id, @id))
}

// ## Changes

// A manager sees every change, the couple those of their wedding, and a relative those that they
// pay for.
pub spec fn Viewer.may_see(self, db: State, change_id: Str) -> Bool {
  stored = db.changes.row(change_id) else return false
  change = db.saved_change(change_id) else return false
  if @is_manager { return true }
  guest = db.guests.row((stored.owner, @id)) else return false
  guest.place is :couple or any payer in change.request.payers { payer.id == @id }
}

// Returns none if there's no such change, or they may not see it. This leaves out its portion.
pub fn Viewer.find_change(self, db: State, id: Str) -> Entry? {
  claim (result is not none) == @may_see(db, id)
  claim if result is some(entry) { entry.id == id and db.has_saved(entry) }

  stored = try db.changes.get(id)
  change = try stored.read(private_rows.read_as(stored.owner))
  is_payer = @may_open(db, stored.owner) and change.request.is_paid_by(@id)
  if not (is_payer or @sees_all_of(db, stored.owner)) { return none }
  Entry { id, wedding_id: stored.owner, change }
}

pub fn Viewer.change(self, db: State, id: Str) -> Entry {
  claim succeeds == @may_see(db, id)
  claim if succeeds { result.id == id and db.has_saved(result) }
  claim if succeeds { db.has_portion(result) }

  found = @find_change(db, id)
    else fail calls.not_found("That isn't a change that you're asked to pay for.")
  Entry { ..found, portion: db.portion_of(id) }
}

// Whoever may see a change may know whose wedding it's for, and when that is.
pub fn wedding_of(db: State, entry: Entry) -> Wedding {
  db.weddings.get(entry.wedding_id) else panic("a wedding is never removed")
}

// Those of a wedding's changes that they may see, oldest first.
pub fn Viewer.changes_in(self, db: State, wedding_id: Str) -> List<Entry> {
  claim succeeds == @may_see_wedding(db, wedding_id)
  claim if succeeds { result.strictly_sorted((a, b) => a.id < b.id) }
  claim if succeeds {
    every entry in result { @may_see(db, entry.id) }
  }

  claim if succeeds {
    every entry in result { db.has_saved(entry) and entry.wedding_id == wedding_id }
  }

  claim if succeeds {
    every entry in result { db.has_portion(entry) }
  }

  claim if succeeds {
    every id: Text {
      if @may_see(db, id) and db.changes.row(id)?.owner == wedding_id {
        any entry in result { entry.id == id }
      }
    }
  }

  _ = @wedding(db, wedding_id)
  @find_each(db, db.changes.all_with_key(it => it.wedding, wedding_id).keys())
}

// The changes that they may see and that are neither ordered nor withdrawn, oldest first.
pub fn Viewer.open_changes(self, db: State) -> List<Entry> {
  claim result.strictly_sorted((a, b) => a.id < b.id)
  claim every entry in result {
    db.has_saved(entry) and @may_see(db, entry.id) and entry.change.stage is :open
  }

  claim every entry in result { db.has_portion(entry) }

  claim every id: Text {
    if @may_see(db, id) and db.saved_change(id)?.stage is some(:open) {
      any entry in result { entry.id == id }
    }
  }

  if @is_manager {
    return @find_each(db, db.changes.all_with_key(it => it.is_open, true).keys())
  }

  @find_each(db, in_order(@change_ids_in_own_weddings(db)))
    .filter(entry => entry.change.stage is :open)
}

fn Viewer.change_ids_in_own_weddings(self, db: State) -> List<Text> {
  claim every id: Text {
    if db.changes.row(id) is some(stored) and db.guests.row((stored.owner, @id)) is not none {
      result.has(id)
    }
  }

  wedding_ids = @own_wedding_ids(db)
  var ids = List<Text>()
  for done, wedding_id in wedding_ids {
    invariant every i in 0..done {
      every id: Text {
        if db.changes.row(id)?.owner == wedding_ids[i] { ids.has(id) }
      }
    }

    ids += change_ids_in(db, wedding_id)
  }

  ids
}

fn change_ids_in(db: State, wedding_id: Str) -> List<Text> {
  claim every id: Text {
    if db.changes.row(id)?.owner == wedding_id { result.has(id) }
  }

  db.changes.all_with_key(it => it.wedding, wedding_id).keys()
}

pub fn Viewer.open_payer_ids(self, db: State) -> Set<Text> {
  entries = @open_changes(db)
  Set.of(entries.flat_map(entry => entry.change.request.payers.map(payer => copy payer.id)))
}

pub fn Viewer.orders_on(self, db: State, sailing_id: Str) -> List<Entry> {
  claim every entry in result {
    db.has_saved(entry) and entry.change.is_ordered_on(sailing_id)
  }

  claim every id: Text {
    if @may_see(db, id) and db.saved_change(id) is some(saved) and saved.is_ordered_on(sailing_id) {
      any entry in result { entry.id == id }
    }
  }

  @find_each(db, db.changes.all_with_key(it => it.ordered_on, sailing_id).keys())
}

// The changes that they may see and that are on a shared charter, or ordered on one of their own.
pub fn Viewer.chartered(self, db: State) -> List<Entry> {
  @find_each(db, db.changes.all_with_key(it => it.is_chartered, true).keys())
}

// Those of a shared charter's changes that they may see, oldest first.
pub fn Viewer.aboard(self, db: State, charter_id: Str) -> List<Entry> {
  claim @lists_aboard(result, db, charter_id)

  @find_each(db, db.ids_aboard(charter_id))
}

pub spec fn Viewer.lists_aboard(self, entries: [Entry], db: State, charter_id: Str) -> Bool {
  entries.strictly_sorted((a, b) => a.id < b.id)
    and every entry in entries {
      db.has_saved(entry)
        and @may_see(db, entry.id)
        and db.is_aboard(entry.id, charter_id)
        and db.has_portion(entry)
    }
    and every id: Text {
      if @may_see(db, id) and db.is_aboard(id, charter_id) {
        any entry in entries { entry.id == id }
      }
    }
}

// A whole shared charter is for the managers and the couple. A relative is told the same as if
// there were none, even if they pay for a change on it.
pub fn Viewer.shared_charter(self, db: State, id: Str) -> List<Entry> {
  claim if succeeds { @lists_aboard(result, db, id) }
  claim if succeeds { result.size > 0 and @sees_all_of(db, result[0].wedding_id) }

  aboard = @aboard(db, id)
  if aboard.first() is some(first) and @sees_all_of(db, first.wedding_id) { return aboard }
  fail calls.not_found("That shared charter has ended, or isn't one of yours.")
}

// Those of these changes that they may see, once each and oldest first.
pub fn Viewer.changes_among(self, db: State, ids: [Text]) -> List<Entry> {
  claim result.strictly_sorted((a, b) => a.id < b.id)
  claim every entry in result { db.has_saved(entry) and @may_see(db, entry.id) }

  @find_each(db, in_order(ids))
}

fn in_order(ids: [Text]) -> List<Text> {
  claim result.strictly_sorted((a, b) => a < b)
  claim every id: Text { result.has(id) == ids.has(id) }

  Map.of(ids, id => (copy id, true)).keys().sorted()
}

fn Viewer.find_each(self, db: State, ids: [Text]) -> List<Entry> {
  claim every entry in result { db.has_saved(entry) and ids.has(entry.id) }
  claim every entry in result { @may_see(db, entry.id) }
  claim every entry in result { db.has_portion(entry) }
  claim if ids.strictly_sorted((a, b) => a < b) { result.strictly_sorted((a, b) => a.id < b.id) }
  claim every id in ids {
    if @may_see(db, id) {
      any entry in result { entry.id == id }
    }
  }

  with_portions(db, ids.filter_map(id => @find_change(db, id)))
}

// Each shared charter's fee is divided just once, however many of these changes are on it.
fn with_portions(db: State, take entries: List<Entry>) -> List<Entry> {
  claim result.size == (old entries).size
  claim every i, entry in result {
    identical(entry, Entry { ..(old entries)[i], portion: entry.portion }) and db.has_portion(entry)
  }

  var divided = Map<Text, Map<Text, Portion>>()  // by charter id
  for at in 0..entries.size {
    invariant entries.size == (old entries).size
    invariant every id, known in divided {
      db.portions_on(id) returns _ and identical(db.portions_on(id), known)
    }

    invariant every i, entry in entries {
      identical(entry, Entry { ..(old entries)[i], portion: entry.portion })
        and (i >= at or db.has_portion(entry))
    }

    edit entry = entries[at]
    entry.portion = none
    charter_id = entry.change.berth?.charter_id else continue
    if not divided.has(charter_id) { divided[charter_id] = db.portions_on(charter_id) }
    entry.portion = divided.get(charter_id)?.get(entry.id)
  }

  entries
}

pub fn Viewer.history(self, db: State, change_id: Str) -> List<Event> {
  claim succeeds == @may_see(db, change_id)
  claim if succeeds {
    every line in result {
      any key: (Text, Text) {
        key.0 == change_id and identical(db.saved_line(key), some(line))
      }
    }
  }

  reader = private_rows.read_as(@change(db, change_id).wedding_id)
  db.history_rows(change_id).filter_map(row => copy row.1.read(reader))
}

// A manager and the couple see the bill of everyone in the wedding, and a relative only their own.
pub spec fn Viewer.may_see_bill(self, db: State, wedding_id: Str, person_id: Str) -> Bool {
  db.guests.row((wedding_id, person_id)) is not none
    and (@is_manager or person_id == @id or db.guests.row((wedding_id, @id))?.place == :couple)
}

// The ids of those whose bills they may see.
pub fn Viewer.billed_people(self, db: State, wedding_id: Str) -> List<Text> {
  claim succeeds == @may_see_wedding(db, wedding_id)
  claim if succeeds { result.all_distinct(id => id) }
  claim if succeeds {
    every id: Text { result.has(id) == @may_see_bill(db, wedding_id, id) }
  }

  everyone = @family(db, wedding_id).map(((id, _)) => id)
  everyone.filter(id => id == @id or @sees_all_of(db, wedding_id))
}

pub fn Viewer.sees_all_of(self, db: State, wedding_id: Str) -> Bool {
  @is_manager or db.guests.get((wedding_id, @id))?.place == :couple
}
