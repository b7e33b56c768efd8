// The words in which shared_charters.stet claims what it saves. None of this runs.
part of shared_charters

spec fn is_update_of(entry: Entry, update: Update) -> Bool {
  update.entry.id == entry.id and update.entry.wedding_id == entry.wedding_id
}

// Whether none of this charter was on order, and all that has happened since `before` is that open
// changes have joined it, left it or moved to its new day.
spec fn only_replans(before: State, after: State, tx: Tx, charter_id: Str) -> Bool {
  is_unordered = every id: Text {
    not (before.is_aboard(id, charter_id) and before.is_on_order(id))
  }

  is_unordered
    and state.only_alters(
      before,
      after,
      tx,
      (was, saved) => is_replanned(was, saved, charter_id, before.conditions(tx.now)),
      tells_of_berth,
    )
}

spec fn is_replanned(was: Change, saved: Change, charter_id: Str, conditions: Conditions) -> Bool {
  was.stage is :open
    and identical(saved, Change { ..was, berth: saved.berth, answers: saved.answers })
    and saved.berth != was.berth
    and (saved.berth is none or saved.berth?.charter_id == charter_id)
    and change_rules.has_no_new_answer(was, saved)
    and change_rules.keeps_answers(was, saved)
    and change_rules.boards_fairly(was, saved, conditions)
}

spec fn tells_of_berth(action: Action, was: Change, saved: Change) -> Bool {
  was.stage is :open and saved.stage is :open and saved.request == was.request and match action {
    :joined(day) => was.berth is none and saved.berth?.day == day
    :moved_boat(from, to) => from != to and was.berth?.day == from and saved.berth?.day == to
    :left(_) => was.berth is not none and saved.berth is none
    else => false
  }
}

spec fn is_ordered_aboard(was: Change, saved: Change, conditions: Conditions) -> Bool {
  was.stage is :open
    and saved.stage is :ordered(order)
    and order.delivery is :by_charter(_)
    and identical(saved, Change { ..was, stage: saved.stage, order_count: saved.order_count })
    and change_rules.shares_add_up(saved)
    and change_rules.charges_are_approved(saved)
    and change_rules.shares_follow_parts(saved)
    and change_rules.goes_the_best_way(saved, conditions)
    and change_rules.is_ordered_in_time(saved, conditions.now)
    and change_rules.is_not_chartered_early(saved, conditions.now)
}

spec fn tells_of_order(action: Action, was: Change, saved: Change) -> Bool {
  was.stage is :open
    and saved.berth is not none
    and saved.stage is :ordered(order)
    and action is :ordered_aboard(total, part)
    and part == order.delivery.fee()
    and total == saved.request.cost + part
}

spec fn is_reopened(was: Change, saved: Change) -> Bool {
  was.stage is :ordered(_) and identical(saved, Change { ..was, stage: :open })
}

// In cents.
spec fn fee_charged(db: State, change_id: Str) -> Int {
  some(:ordered(order)) = db.saved_change(change_id)?.stage else return 0
  order.shares.sum(share => share.charter.units)
}
