// The words in which claims describe the store. None of this runs.
//
// A mutation that answers or decides claims exactly what it saves, in these words. The proof of
// `State.rules` works from those claims. Without them it gets lost in the planning and the
// splitting.
part of state

// A claim may look inside any private row.
pub spec fn State.saved_change(self, id: Str) -> Change? { @changes.row(id).map(opened) }

pub spec fn State.saved_line(self, key: (Text, Text)) -> Event? { @events.row(key).map(opened) }

pub spec fn State.change_ids(self) -> List<Text> { @changes.entries().map(row => row.0) }

pub spec fn State.has_saved(self, entry: Entry) -> Bool {
  @changes.row(entry.id)?.owner == entry.wedding_id
    and identical(@saved_change(entry.id), some(entry.change))
}

// What `State.invariants` keeps true of every change.
pub spec fn State.is_valid(self) -> Bool {
  every id: Text {
    if @changes.row(id) is some(stored) { @is_sound(stored) }
  }
}

pub proof fn new_state_is_valid() { claim State {}.is_valid() }

// Whether all that has happened since `before` is an edit to one change, and this line in its
// history.
pub spec fn only_edits(id: Str, before: State, after: State, line: Event) -> Bool {
  identical(after, State { ..before, changes: after.changes, events: after.events })
    and after.changes.differs_only_at(before.changes, id)
    and before.changes.row(id) is some(was)
    and after.changes.row(id)?.owner == was.owner
    and only_adds_line(id, before, after, line)
}

spec fn only_adds_line(id: Str, before: State, after: State, line: Event) -> Bool {
  counts_agree = every other: Text {
    after.line_count(other) == before.line_count(other) + if other == id { 1 } else { 0 }
  }

  counts_agree and every key: (Text, Text) {
    identical(after.events.row(key), before.events.row(key))
      or (key.0 == id and is_new_line(key, before, after, line))
  }
}

// Whether all that has happened since `before` is that some of a sailing's orders were taken back,
// each with this line in its history.
pub spec fn only_takes_back(sailing_id: Str, before: State, after: State, line: Event) -> Bool {
  are_changes_kept = every id: Text {
    identical(after.changes.row(id), before.changes.row(id))
        and after.line_count(id) == before.line_count(id)
      or is_taken_back(id, sailing_id, before, after)
  }

  are_lines_kept = every key: (Text, Text) {
    identical(after.events.row(key), before.events.row(key))
      or (is_new_line(key, before, after, line) and is_taken_back(key.0, sailing_id, before, after))
  }

  identical(after, State { ..before, changes: after.changes, events: after.events })
    and are_changes_kept
    and are_lines_kept
}

spec fn is_taken_back(id: Str, sailing_id: Str, before: State, after: State) -> Bool {
  before.saved_change(id) is some(was)
    and was.is_ordered_on(sailing_id)
    and identical(after.saved_change(id), some(Change { ..was, stage: :open }))
    and after.changes.row(id)?.owner == before.changes.row(id)?.owner
    and after.line_count(id) == before.line_count(id) + 1
}

spec fn is_new_line(key: (Text, Text), before: State, after: State, line: Event) -> Bool {
  before.events.row(key) is none
    and after.events.row(key) is some(stored)
    and after.changes.row(key.0)?.owner == stored.owner
    and opened(stored).at == line.at
    and opened(stored).user_id == line.user_id
    and opened(stored).action == line.action
    and keeps_names(opened(stored), before)
}

spec fn State.line_count(self, change_id: Str) -> Int { @events.count_in(:under(change_id)) }

// This leaves out the names, which `is_new_line` checks.
pub spec fn line_by(tx: saved_state.Tx, action: Action) -> Event {
  Event { at: tx.now, user_id: tx.user_id, action }
}
