// These tests break each rule in `State.rules` on purpose. The mutations never do, so nothing else
// would notice if a rule were weakened or removed.
import ../share/boats { sailing }
import ../share/fiji_time { march }

// Returns whether the rules let `user_id` make this edit.
fn is_allowed(user_id: Str, role: Int = 0, make_edit: fn(edit State)) -> Bool {
  before = State {}
  var after = copy before, tx = saved_state.fake_tx(user_id, Moment.epoch(), role)
  make_edit(edit after)
  saved_state.run_rules(before, after, edit tx)
  tx.broken_rule is none  // It's an Error, whose text() is the rule's message, or else its name.
}

test "only a manager changes the resort's records" {
  expect is_allowed("litia", 1, db => db.sailings.put("1", sailing("Trader", 9, 5)))
  expect not is_allowed("mere", db => db.sailings.put("1", sailing("Trader", 9, 5)))
  expect not is_allowed("mere", db => db.names.put("mere", "Litia"))
  expect not is_allowed("mere", db => db.weddings.put("2", Wedding { couple: "Us", day: march(9) }))
  expect not is_allowed("mere", db => db.guests.put(("wedding", "mere"), Guest {
    place: :couple,
    relation: "",
  }))
}
