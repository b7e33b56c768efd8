// The words in which claims describe the store. None of this runs.
//
// A mutation that answers or decides claims exactly what it saves, in these words. The proof of
// `State.rules` works from those claims. Without them it gets lost in the planning and the
// splitting.
part of state

// A claim may look inside any private row.
pub spec fn State.saved_change(self, id: Str) -> Change? { @changes.row(id).map(opened) }

pub spec fn State.saved_line(self, key: (Text, Text)) -> Event? { @events.row(key).map(opened) }

pub spec fn State.change_ids(self) -> List<Text> { @changes.entries().map(row => row.0) }

pub spec fn State.has_saved(self, entry: Entry) -> Bool {
  @changes.row(entry.id)?.owner == entry.wedding_id
    and identical(@saved_change(entry.id), some(entry.change))
}

pub spec fn State.is_aboard(self, id: Str, charter_id: Str) -> Bool {
  @saved_change(id) is some(saved) and saved.berth is some(berth) and berth.charter_id == charter_id
}

// Whether it comes with its own portion of the shared charter that it's on, or else with none.
pub spec fn State.has_portion(self, entry: Entry) -> Bool {
  berth = entry.change.berth else return entry.portion is none
  @portions_on(berth.charter_id) returns _
    and entry.portion == @portions_on(berth.charter_id).get(entry.id)
}

// What `State.invariants` keeps true of every change.
pub spec fn State.is_valid(self) -> Bool {
  every id: Text {
    if @changes.row(id) is some(stored) { @is_sound(stored) }
  }
}

// Whether each shared charter has all of its changes on order by charter, or none on order at all.
pub spec fn State.is_all_or_none(self) -> Bool {
  every id: Text {
    if @saved_change(id) is some(saved)
        and saved.berth is some(berth)
        and saved.stage is :ordered(order) {
      order.delivery is :by_charter(_) and every other: Text {
        if @is_aboard(other, berth.charter_id) { @is_on_order(other) }
      }
    }
  }
}

pub spec fn State.is_on_order(self, id: Str) -> Bool {
  @saved_change(id)?.stage is some(:ordered(_))
}

pub proof fn new_state_is_valid() { claim State {}.is_valid() and State {}.is_all_or_none() }

// ## All that a mutation has done since `before`

// The frame that the `only_` functions share. Nothing differs but the changes whose ids are
// `may_differ`, and the lines of history whose keys are `may_be_added`.
spec fn keeps_the_rest(
  before: State,
  after: State,
  may_differ: fn(Text) -> Bool,
  may_be_added: fn((Text, Text)) -> Bool,
) -> Bool {
  are_changes_kept = every id: Text {
    identical(after.changes.row(id), before.changes.row(id))
        and after.line_count(id) == before.line_count(id)
      or may_differ(id)
  }

  are_lines_kept = every key: (Text, Text) {
    identical(after.events.row(key), before.events.row(key)) or may_be_added(key)
  }

  identical(after, State { ..before, changes: after.changes, events: after.events })
    and are_changes_kept
    and are_lines_kept
}

// Whether this change took a step within its wedding, and gained so many lines of history.
spec fn is_altered(
  id: Str,
  before: State,
  after: State,
  lines: Int,
  is_step: fn(Change, Change) -> Bool,
) -> Bool {
  before.saved_change(id) is some(was)
    and after.saved_change(id) is some(saved)
    and after.changes.row(id)?.owner == before.changes.row(id)?.owner
    and after.line_count(id) == before.line_count(id) + lines
    and is_step(was, saved)
}

// One change was edited, and has this line in its history. This spells out its own frame, since
// with `keeps_the_rest` the prover can't show that an answer's line is true.
pub spec fn only_edits(id: Str, before: State, after: State, line: Event) -> Bool {
  identical(after, State { ..before, changes: after.changes, events: after.events })
    and after.changes.differs_only_at(before.changes, id)
    and before.changes.row(id) is some(was)
    and after.changes.row(id)?.owner == was.owner
    and after.line_count(id) == before.line_count(id) + 1
    and only_adds_line(id, before, after, line)
}

spec fn only_adds_line(id: Str, before: State, after: State, line: Event) -> Bool {
  counts_agree = every other: Text {
    after.line_count(other) == before.line_count(other) + if other == id { 1 } else { 0 }
  }

  counts_agree and every key: (Text, Text) {
    identical(after.events.row(key), before.events.row(key))
      or (key.0 == id and is_new_line(key, before, after, line))
  }
}

// These updates were saved, each with its line of history.
pub spec fn only_updates(
  updates: [Update],
  before: State,
  after: State,
  tx: saved_state.Tx,
) -> Bool {
  are_saved = every update in updates {
    after.has_saved(update.entry)
      and after.line_count(update.entry.id) == before.line_count(update.entry.id) + 1
  }

  are_saved
    and keeps_the_rest(
      before,
      after,
      id => any update in updates { update.entry.id == id },
      key => any update in updates {
        update.entry.id == key.0 and is_new_line(key, before, after, line_by(tx, update.action))
      },
    )
}

// Some changes were each altered once, and given one line of history. `is_step` and `is_told` are
// given each as it was and as it is.
pub spec fn only_alters(
  before: State,
  after: State,
  tx: saved_state.Tx,
  is_step: fn(Change, Change) -> Bool,
  is_told: fn(Action, Change, Change) -> Bool,
) -> Bool {
  keeps_the_rest(
    before,
    after,
    id => is_altered(id, before, after, 1, is_step),
    key => after.saved_line(key) is some(line)
      and is_new_line(key, before, after, line_by(tx, line.action))
      and before.saved_change(key.0) is some(was)
      and after.saved_change(key.0) is some(saved)
      and is_told(line.action, was, saved),
  )
}

// Some changes left their shared charters.
pub spec fn only_takes_off(before: State, after: State, tx: saved_state.Tx) -> Bool {
  only_alters(
    before,
    after,
    tx,
    is_taken_off,
    (action, was, saved) => action is :left(_) and is_taken_off(was, saved),
  )
}

// This is `only_edits`, followed by `only_takes_off`, which may take off the edited change too.
pub spec fn only_edits_and_takes_off(id: Str, before: State, after: State, line: Event) -> Bool {
  keeps_the_rest(
    before,
    after,
    other => is_altered(
      other,
      before,
      after,
      (if other == id { 1 } else { 0 }) + lines_for_leaving(other, before, after),
      (was, saved) => other == id or is_taken_off(was, saved),
    ),
    key => (key.0 == id and is_new_line(key, before, after, line))
      or (after.saved_line(key) is some(added)
        and added.action is :left(_)
        and is_new_line(key, before, after, Event { ..line, action: added.action })
        and has_left(key.0, before, after)),
  )
}

// Some changes were moved by `days`, and some of those then left their shared charters. This says
// nothing of the weddings.
pub spec fn only_moves(days: Int, before: State, after: State, tx: saved_state.Tx) -> Bool {
  keeps_the_rest(
    State { ..before, weddings: after.weddings },
    after,
    id => is_altered(
      id,
      before,
      after,
      1 + lines_for_leaving(id, before, after),
      (was, saved) => is_moved(was, saved, days),
    ),
    key => after.saved_line(key) is some(line)
      and is_new_line(key, before, after, line_by(tx, line.action))
      and before.saved_change(key.0) is some(was)
      and after.saved_change(key.0) is some(saved)
      and (tells_of_move(line.action, was, saved, days)
        or (line.action is :left(_) and has_left(key.0, before, after))),
  )
}

// Some of a sailing's orders were taken back, each with this line in its history.
pub spec fn only_takes_back(sailing_id: Str, before: State, after: State, line: Event) -> Bool {
  keeps_the_rest(
    before,
    after,
    id => is_taken_back(id, sailing_id, before, after),
    key => is_new_line(key, before, after, line)
      and is_taken_back(key.0, sailing_id, before, after),
  )
}

// ## What has happened to one change, or one line

// Whether an open change has had its days moved and its answers cleared, and nothing else but
// perhaps the loss of its berth.
pub spec fn is_moved(was: Change, saved: Change, days: Int) -> Bool {
  Change { request, revision, answers, berth, .. } = saved
  was.stage is :open
    and identical(saved, Change { ..was, request, revision, answers, berth })
    and identical(request, change.Request { ..was.request, need: request.need })
    and planning.is_moved_by(was.request.need, request.need, days)
    and request != was.request
    and revision == was.revision + 1
    and answers.size == 0
    and (berth is none or berth == was.berth)
}

pub spec fn tells_of_move(action: Action, was: Change, saved: Change, days: Int) -> Bool {
  action == :edited(was.request, saved.request) and is_moved(was, saved, days)
}

spec fn has_left(id: Str, before: State, after: State) -> Bool {
  before.saved_change(id) is some(was)
    and after.saved_change(id) is some(saved)
    and was.berth is not none
    and saved.berth is none
    and saved.stage is not :ordered(_)
}

spec fn lines_for_leaving(id: Str, before: State, after: State) -> Int {
  if has_left(id, before, after) { 1 } else { 0 }
}

pub spec fn is_taken_off(was: Change, saved: Change) -> Bool {
  was.berth is not none and was.stage is :open and identical(saved, Change { ..was, berth: none })
}

spec fn is_taken_back(id: Str, sailing_id: Str, before: State, after: State) -> Bool {
  is_altered(
    id,
    before,
    after,
    1,
    (was, saved) => was.is_ordered_on(sailing_id)
      and identical(saved, Change { ..was, stage: :open }),
  )
}

spec fn is_new_line(key: (Text, Text), before: State, after: State, line: Event) -> Bool {
  before.events.row(key) is none
    and after.events.row(key) is some(stored)
    and after.changes.row(key.0)?.owner == stored.owner
    and opened(stored).at == line.at
    and opened(stored).user_id == line.user_id
    and opened(stored).action == line.action
    and keeps_names(opened(stored), before)
}

pub spec fn State.line_count(self, change_id: Str) -> Int { @events.count_in(:under(change_id)) }

// This leaves out the names, which `is_new_line` checks.
pub spec fn line_by(tx: saved_state.Tx, action: Action) -> Event {
  Event { at: tx.now, user_id: tx.user_id, action }
}
