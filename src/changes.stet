// Reading, entering and editing a wedding's changes.
import calls { Edit }
import server/backend { Now, Staff, Tx, User }
import ../share/boat_days
import ../share/money { Price }
import ../share/planning { Need }
import ../share/sharing
import ./access
import ./change { Change, Request }
import ./change_rules
import ./dropping_off
import ./setbacks { KnownSetbacks }
import ./shown { Passage, ShownChange, show }
import ./state { Entry, State }

// Lists the ones that the user may see, newest first.
export query list(user: User, db: State, now: Now, wedding_id: Text) -> List<ShownChange> {
  (viewer, conditions) = (access.viewer(user), db.conditions(now))
  viewer.changes_in(db, wedding_id).map(entry => show(db, viewer, entry, conditions)).reversed()
}

export query one(user: User, db: State, now: Now, id: Text) -> ShownChange {
  viewer = access.viewer(user)
  show(db, viewer, viewer.change(db, id), db.conditions(now))
}

// A change that's being edited while it's on a shared charter, with the cost that has been typed.
pub data Recosted { change_id: Text, cost: Price }

// Tells the form how a change would travel, before it's saved.
export query preview(
  staff: Staff,
  db: State,
  now: Now,
  need: Need,
  edited: Recosted? = none,
) -> Passage {
  (manager, conditions) = (access.manager(staff), db.conditions(now))
  if edited is some(it)
      and manager.change(db, it.change_id).change.berth is some(berth)
      and dropping_off.misfit(need, berth, conditions) is none {
    aboard = manager.aboard(db, berth.charter_id)
    position = aboard.find_where(entry => entry.id == it.change_id) else panic("it has a berth")
    var costs = aboard.map(entry => entry.change.request.cost)
    costs[position] = it.cost
    part = sharing.divide_fee(db.charter_fee, costs)[position]
    return :by_shared_charter(berth.day, db.charter_fee, part)
  }

  shown.passage_of(planning.plan(need, conditions.timetable, db.charter_fee, now), need, conditions)
}

export mutation enter(
  staff: Staff,
  edit db: State,
  edit tx: Tx,
  wedding_id: Text,
  request: Request,
) -> Text {
  claim if succeeds {
    db.has_saved(Entry { id: result, wedding_id, change: Change { request } })
  }

  _ = access.manager(staff).wedding(db, wedding_id)
  check_request(db, wedding_id, request, tx.now)
  id = tx.new_id()
  entry = Entry { id, wedding_id, change: Change { request } }
  db.add_change(edit tx, entry, :requested(request))
  id
}

export mutation revise(
  staff: Staff,
  edit db: State,
  edit tx: Tx,
  id: Text,
  edited: Edit<Request>,
  known: KnownSetbacks? = none,
) -> Request {
  claim if succeeds { db.saved_change(id)?.request == result }
  claim if succeeds and (old db).saved_change(id) is some(was) and was.request != result {
    state.only_edits_and_takes_off(id, old db, db, state.line_by(tx, :edited(was.request, result)))
      and db.saved_change(id) is some(saved)
      and (was.stage, saved.stage) is (:open, :open)
      and (saved.berth is none or saved.berth == was.berth)
  }

  // The next two repeat some of the store's rules, whose proof is otherwise too long to find.
  claim if succeeds
      and (old db).saved_change(id) is some(was)
      and db.saved_change(id) is some(saved) {
    change_rules.has_no_new_answer(was, saved)
      and change_rules.keeps_answers(was, saved)
      and change_rules.answers_stay_with_the_thing(was, saved)
      and change_rules.counts_edits(was, saved)
  }

  claim if succeeds {
    every other: Text {
      if change_rules.needs_two_lines((old db).saved_change(other), db.saved_change(other)) {
        db.line_count(other) == (old db).line_count(other) + 2
      }
    }
  }

  claim if succeeds and (old db).saved_change(id)?.request == result { identical(db, old db) }

  var entry = access.manager(staff).change(db, id)
  was = copy entry.change.request
  request = edited.over(was)
  if request == was { return request }

  entry.change.check_open()
  setbacks.check_edit(db, access.manager(staff), entry, known)
  entry.change.revise(request)
  check_request(db, entry.wedding_id, request, tx.now)
  db.put_change(edit tx, entry, :edited(was, request))
  dropping_off.from_charter(edit db, edit tx, staff, entry.change.berth)
  prove db.saved_change(id) is some(after)
    and identical(after, Change { ..entry.change, berth: after.berth })
  request
}

fn check_request(db: State, wedding_id: Str, request: Request, now: Moment) {
  boat_days.check_is_to_come(request.need.needed_by, now, field: "need.needed_by")
  if not request.payers.all(payer => db.guests.has((wedding_id, payer.id))) {
    fail calls.invalid("Everyone who pays has to be in this wedding's family.")
  }
}
