// The ways to save a change. Each also adds the line to its history.
part of state

// A change as it's to be saved, and the line for its history.
pub data Update { entry: Entry, action: Action }

pub fn State.add_change(edit self, edit tx: saved_state.Tx, entry: Entry, action: Action) {
  @record(edit tx, entry, action)
  @changes.insert(entry.id, Private(entry.wedding_id, entry.change))
}

pub fn State.put_change(edit self, edit tx: saved_state.Tx, entry: Entry, action: Action) {
  claim @has_saved(entry)
  claim if (old @changes).row(entry.id)?.owner == entry.wedding_id {
    only_edits(entry.id, old self, self, line_by(tx, action))
  }

  @record(edit tx, entry, action)
  @changes.put(entry.id, Private(entry.wedding_id, entry.change))
}

pub fn State.put_changes(edit self, edit tx: saved_state.Tx, updates: [Update]) {
  proved require updates.all_distinct(update => update.entry.id)
  proved require every update in updates {
    @changes.row(update.entry.id)?.owner == update.entry.wedding_id
  }

  claim only_updates(updates, old self, self, old tx)

  for done, update in updates {
    invariant only_updates(updates[..done], old self, self, old tx)

    @put_change(edit tx, update.entry, update.action)
  }
}

fn State.record(edit self, edit tx: saved_state.Tx, entry: Entry, action: Action) {
  line = @new_line(tx.user_id, tx.now, action)
  @events.insert((entry.id, tx.new_id()), Private(entry.wedding_id, line))
}

fn State.new_line(self, user_id: Str, at: Moment, action: Action) -> Event {
  claim result.at == at and result.user_id == user_id and result.action == action
  claim keeps_names(result, self)

  var names = Map.of(action.payers(), payer => (copy payer.id, Text(name_of(self, payer.id))))
  names[user_id] = name_of(self, user_id)
  Event { at, user_id, action, names }
}
