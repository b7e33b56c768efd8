// How the tables may change. `State.rules` runs each of these after every save, and the numbers are
// those of the rules in NOTES.md.
//
// `stet prove` shows that no mutation or job can break one that says `proved require`.
part of state

// Rule 13.
fn only_managers_manage(before: State, after: State, edit tx: saved_state.Tx) {
  // A new table won't compile until it's listed here.
  State { charter_fee, names, sailings, weddings, guests, changes: _, events: _, notices: _ } =
    after
  is_manager = tx.role >= Role.manager.rank()

  is_resort_untouched = charter_fee == before.charter_fee
    and names.all_changes(before.names, (_, _, _) => false)
    and sailings.all_changes(before.sailings, (_, _, _) => false)
    and weddings.all_changes(before.weddings, (_, _, _) => false)
    and guests.all_changes(before.guests, (_, _, _) => false)
  kept_resort =
    tx.keeps_rule("only a manager changes the resort's records", is_manager or is_resort_untouched)
  proved require kept_resort

  only_answered = all_edits(before, after, change_rules.only_answers_differ)
  kept_managed =
    tx.keeps_rule("only a manager enters, edits or orders a change", is_manager or only_answered)
  proved require kept_managed
}

// Rules 6 and 7.
fn answers_are_the_payers_own(before: State, after: State, edit tx: saved_state.Tx) {
  is_own = all_edits(
    before,
    after,
    (earlier, saved) => change_rules.only_answers_for(tx.user_id, earlier, saved),
  )
  kept_own = tx.keeps_rule("nobody answers for someone else", is_own)
  proved require kept_own

  is_as_asked = after.changes.all_changes(before.changes, (id, earlier, stored) => {
    (was, saved) = (earlier.map(opened), opened(stored else return true))
    change_rules.has_no_new_answer(was, saved)
      or change_rules.answers_what_is_asked(
        was,
        saved,
        after.conditions(tx.now),
        before.portion_of(id)?.part,
      )
  })

  kept_asked =
    tx.keeps_rule("only a payer answers, and only for the share that they're asked", is_as_asked)
  proved require kept_asked

  none_erased = all_edits(before, after, change_rules.keeps_answers)
  kept_answers = tx.keeps_rule("an answer is only cleared by an edit that outdates it", none_erased)
  proved require kept_answers

  is_same_thing = all_edits(before, after, change_rules.answers_stay_with_the_thing)
  kept_thing = tx.keeps_rule("an approval never carries over to something else", is_same_thing)
  proved require kept_thing
}

// Rule 4.
fn orders_stay_settled(before: State, after: State, edit tx: saved_state.Tx) {
  is_settled = all_edits(before, after, change_rules.stays_settled)
  kept_settled =
    tx.keeps_rule("an order can only be taken back, and a withdrawal is final", is_settled)
  proved require kept_settled
}

// Rule 17 relies on this, since a page sends back the revision that it showed.
fn edits_are_counted(before: State, after: State, edit tx: saved_state.Tx) {
  is_counted = all_edits(before, after, change_rules.counts_edits)
  kept_revision = tx.keeps_rule("each edit makes a new revision", is_counted)
  proved require kept_revision
}

// Rules 8 and 9, and that the timetable's past stays as it was.
fn orders_go_by_the_right_boat(before: State, after: State, edit tx: saved_state.Tx) {
  today = fiji_time.date(tx.now)
  leaves_the_past = after.sailings.all_changes(before.sailings, (_, earlier, saved) => {
    // A sailing is judged by the day that it's given, or if it's canceled, the day that it had.
    arrives_on = saved?.arrives_on else earlier?.arrives_on else today
    today <= arrives_on or saved?.arrives_on == earlier?.arrives_on
  })

  kept_past = tx.keeps_rule(
    "no sailing is put on a day that has passed, or canceled after it",
    leaves_the_past,
  )
  proved require kept_past

  is_not_early =
    all_edits(before, after, (_, saved) => change_rules.is_not_chartered_early(saved, tx.now))
  kept_charter =
    tx.keeps_rule("no charter is ordered more than 30 days before it's needed", is_not_early)
  proved require kept_charter

  is_shippable = all_edits(
    before,
    after,
    (_, saved) => change_rules.goes_the_best_way(saved, after.conditions(tx.now)),
  )
  kept_shippable =
    tx.keeps_rule("an order goes by the last sailing that can bring it, if any can", is_shippable)
  proved require kept_shippable

  is_in_time =
    all_edits(before, after, (_, saved) => change_rules.is_ordered_in_time(saved, tx.now))
  kept_time = tx.keeps_rule("nothing is ordered after the day that it's needed", is_in_time)
  proved require kept_time
}

// Rule 11, at the moment that a change joins or its boat is moved.
fn only_late_changes_share(before: State, after: State, edit tx: saved_state.Tx) {
  is_fit_to_share = all_edits(
    before,
    after,
    (earlier, saved) => change_rules.boards_fairly(earlier, saved, after.conditions(tx.now)),
  )
  kept_berths = tx.keeps_rule(
    "only a late change joins a shared charter, and for a day that suits it",
    is_fit_to_share,
  )
  proved require kept_berths
}

// Rule 16.
fn nothing_is_erased(before: State, after: State, edit tx: saved_state.Tx) {
  State { weddings, changes, events, .. } = after

  weddings_stay = weddings.all_changes(before.weddings, (_, _, saved) => saved is not none)
  kept_weddings = tx.keeps_rule("a wedding is never removed", weddings_stay)
  proved require kept_weddings

  stays = changes.all_changes(
    before.changes,
    (_, earlier, saved) => earlier is none or saved?.owner == earlier?.owner,
  )
  kept_changes = tx.keeps_rule("a change is never erased, or moved to another wedding", stays)
  proved require kept_changes

  kept_history =
    tx.keeps_rule("history is never rewritten", events.all_old_rows(before.events, _ => false))
  proved require kept_history
}

// Rule 16.
fn history_tells_each_action(before: State, after: State, edit tx: saved_state.Tx) {
  State { changes, events, .. } = after

  is_recorded = changes.all_changes(before.changes, (id, earlier, saved) => {
    events.count_under(id) == before.events.count_under(id) + 1
      or change_rules.needs_two_lines(earlier.map(opened), saved.map(opened))
  })

  kept_recorded = tx.keeps_rule("each action on a change adds one line to its history", is_recorded)
  proved require kept_recorded

  has_both_lines = changes.all_changes(before.changes, (id, earlier, saved) => {
    not change_rules.needs_two_lines(earlier.map(opened), saved.map(opened))
      or events.count_under(id) == before.events.count_under(id) + 2
  })

  kept_both = tx.keeps_rule("dropping off a shared charter adds one line more", has_both_lines)
  proved require kept_both

  is_truthful = events.all_changes(before.events, (key, _, saved) => {
    stored = saved else return true
    line = opened(stored)
    line.user_id == tx.user_id
      and line.at == tx.now
      and changes.get(key.0)?.owner == stored.owner
      and tells_what_happened(line, key.0, before, after)
      and keeps_names(line, before)
  })

  kept_truthful = tx.keeps_rule("a new line of history says who did what, and when", is_truthful)
  proved require kept_truthful
}

fn tells_what_happened(line: Event, change_id: Str, before: State, after: State) -> Bool {
  saved = opened(after.changes.get(change_id) else return false)
  request = saved.request
  was = before.changes.get(change_id).map(opened)
    else return line.action == :requested(request) and saved == Change { request }

  is_edited = request != was.request
  match (line.action, was.stage, saved.stage) {
    (:edited(from, to), :open, :open) => is_edited and from == was.request and to == request
    (:answered(answer), :open, :open) => not is_edited and saved.answers.get(line.user_id) == answer
    (:ordered(total, boat), :open, :ordered(order)) => total == request.cost + order.delivery.fee()
      and boat == after.boat_for(order.delivery)
      and saved.berth is none
    (:ordered_aboard(total, part), :open, :ordered(order)) =>
      total == request.cost + part and part == order.delivery.fee() and saved.berth is not none
    (:joined(day), :open, :open) => not is_edited and was.berth is none and saved.berth?.day == day
    (:moved_boat(from, to), :open, :open) =>
      from != to and was.berth?.day == from and saved.berth?.day == to
    (:left(_), _, :open | :withdrawn) => was.berth is not none and saved.berth is none
    (:took_back, :ordered(_), :open) | (:withdrew, :open, :withdrawn) => true
    (:canceled_sailing(boat), :ordered(order), :open) =>
      before.boat_for(order.delivery) == boat and after.boat_for(order.delivery) is none
    else => false
  }
}

fn keeps_names(line: Event, db: State) -> Bool {
  keeps_name(line, line.user_id, db) and match line.action {
    :requested(request) => request.payers.all(payer => keeps_name(line, payer.id, db))
    :edited(was, request) => was.payers.all(payer => keeps_name(line, payer.id, db))
      and request.payers.all(payer => keeps_name(line, payer.id, db))
    else => true
  }
}

fn keeps_name(line: Event, id: Str, db: State) -> Bool { line.names.get(id) == name_of(db, id) }

fn State.boat_for(self, delivery: Delivery) -> Text? {
  :by_sailing(id) = delivery else return none
  @sailings.get(id)?.boat
}

// Whether `rule` holds of each change that was added or edited, as it was and as it is.
fn all_edits(before: State, after: State, rule: fn(Change?, Change) -> Bool) -> Bool {
  after.changes.all_changes(before.changes, (_, earlier, saved) => {
    stored = saved else return true
    rule(earlier.map(opened), opened(stored))
  })
}
