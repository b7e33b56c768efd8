// What must be true of each change that's saved. `State.rules` holds every mutation to these.
//
// They're written from NOTES.md, and call none of the code in change.stet that they judge, so that
// one slip can't change both. `earlier` is the change as it was, or none if it's new.
import time
import ../share/fiji_time
import ../share/money { Price }
import ../share/planning { Delivery }
import ../share/shares
import ./change { Answer, Change, Conditions, Request }

pub fn shares_add_up(saved: Change) -> Bool {
  :ordered(order) = saved.stage else return true
  order.shares.size == saved.request.payers.size
    and order.shares.sum(share => share.goods.units) == saved.request.cost.units
    and order.shares.sum(share => share.charter.units) == fee_of(order.delivery).units
}

pub fn shares_follow_parts(saved: Change) -> Bool {
  :ordered(order) = saved.stage else return true
  request = saved.request
  shares.are_in_proportion(order.shares, request.cost, fee_of(order.delivery), request.payers)
}

pub fn goes_the_best_way(saved: Change, conditions: Conditions) -> Bool {
  :ordered(order) = saved.stage else return true
  Conditions { timetable, charter_fee, now } = conditions
  need = saved.request.need
  if saved.berth is not none {
    :by_charter(part) = order.delivery else return false
    return order.whole_fee == charter_fee
      and planning.is_best_plan(order.delivery, need, timetable, part, now)
  }

  order.delivery is not :no_boat_yet
    and planning.is_best_plan(order.delivery, need, timetable, charter_fee, now)
}

pub fn is_ordered_in_time(saved: Change, now: Moment) -> Bool {
  if saved.stage is not :ordered(_) { return true }
  today = fiji_time.date(now)
  today <= saved.request.need.needed_by and today <= (saved.berth?.day else today)
}

pub fn is_not_chartered_early(saved: Change, now: Moment) -> Bool {
  :ordered(order) = saved.stage else return true
  order.delivery is not :by_charter(_)
    or time.days_between(fiji_time.date(now), saved.request.need.needed_by) <= 30
}

fn fee_of(delivery: Delivery) -> Price {
  if delivery is :by_charter(fee) { fee } else { 0 }
}

pub fn charges_are_approved(saved: Change) -> Bool {
  :ordered(order) = saved.stage else return true
  for i, payer in saved.request.payers {
    some(:approved(approved)) = saved.answers.get(payer.id) else return false
    charged = order.shares.get(i) else return false
    if charged.goods > approved.goods or charged.charter > approved.charter { return false }
  }

  true
}

// Nobody gives or alters another's answer. The next rule says when one may be cleared.
pub fn only_answers_for(user_id: Str, earlier: Change?, saved: Change) -> Bool {
  saved.answers.all(
    (id, answer) => id == user_id or (earlier is some(was) and was.answers.get(id) == answer)
  )
}

pub fn has_no_new_answer(earlier: Change?, saved: Change) -> Bool {
  saved.answers.all((id, answer) => earlier is some(was) and was.answers.get(id) == answer)
}

// Only a payer's answer is saved, and only while the change is open and in time. `part` is its part
// of a shared charter's fee, if it's on one.
pub fn answers_what_is_asked(
  earlier: Change?,
  saved: Change,
  conditions: Conditions,
  part: Price?,
) -> Bool {
  saved.answers.all(
    (id, answer) => (earlier is some(was) and was.answers.get(id) == answer)
      or (saved.stage is :open and is_fair_answer(id, answer, saved.request, conditions, part))
  )
}

// An approval is of exactly the share that this payer is asked for at this moment.
pub fn is_fair_answer(
  id: Str,
  answer: Answer,
  request: Request,
  conditions: Conditions,
  part: Price?,
) -> Bool {
  Conditions { timetable, charter_fee, now } = conditions
  position = request.payers.find_where(payer => payer.id == id) else return false
  if request.need.needed_by < fiji_time.date(now) { return false }

  :approved(share) = answer else return true
  fee = fee_of(planning.plan(request.need, timetable, part else charter_fee, now))
  shares.split(request.cost, fee, request.payers).get(position) == share
}

// Only an edit clears an answer. It spares the approval of someone who still pays for that thing.
// Joining a shared charter clears refusals too.
pub fn keeps_answers(earlier: Change?, saved: Change) -> Bool {
  was = earlier else return true
  was.answers.all((id, answer) => {
    is_outdated = answer is :declined(_)
      or not is_same_thing(was.request, saved.request)
      or saved.request.payers.all(payer => payer.id != id)
    saved.answers.has(id)
      or (saved.request != was.request and is_outdated)
      or (was.berth is none and saved.berth is not none and answer is :declined(_))
  })
}

// A change joins a shared charter only while it's open, in time and needs a charter, for a day that
// suits it, and with no refusal left. It never goes straight from one to another.
pub fn boards_fairly(earlier: Change?, saved: Change, conditions: Conditions) -> Bool {
  berth = saved.berth else return true
  was = earlier else return false
  if was.berth == berth { return true }

  Conditions { timetable, charter_fee, now } = conditions
  need = saved.request.need
  saved.stage is :open
    and (need.not_before else berth.day) <= berth.day <= need.needed_by
    and if was.berth is some(last) {
      last.charter_id == berth.charter_id and fiji_time.date(now) <= berth.day
    } else {
      fiji_time.date(now) <= need.needed_by
        and planning.is_best_plan(:by_charter(charter_fee), need, timetable, charter_fee, now)
        and saved.answers.all((_, answer) => answer is :approved(_))
    }
}

pub fn answers_stay_with_the_thing(earlier: Change?, saved: Change) -> Bool {
  was = earlier else return true
  saved.answers.size == 0 or is_same_thing(was.request, saved.request)
}

// An approval is compared with the share, so who pays what may differ. Nothing else may, including
// any field that a request is given later.
pub fn is_same_thing(a: Request, b: Request) -> Bool {
  Request { ..a, cost: b.cost, payers: b.payers } == b
}

// An answer names the revision that its payer saw, so no two requests may share one.
pub fn counts_edits(earlier: Change?, saved: Change) -> Bool {
  was = earlier else return true
  if saved.request == was.request {
    saved.revision == was.revision
  } else {
    saved.revision > was.revision
  }
}

// An order that's taken back may drop off its shared charter as it's planned again.
pub fn stays_settled(earlier: Change?, saved: Change) -> Bool {
  was = earlier else return true
  was.stage is :open
    or saved == was
    or (was.stage is :ordered(_) and saved == Change { ..was, stage: :open })
    or (was.stage is :ordered(_) and saved == Change { ..was, stage: :open, berth: none })
}

// Leaving a shared charter has a line of its own, besides that of whatever caused it.
pub fn needs_two_lines(earlier: Change?, saved: Change?) -> Bool {
  (some(was), some(now)) = (earlier, saved) else return false
  now.berth != was.berth and (now.request != was.request or now.stage != was.stage)
}

pub fn only_answers_differ(earlier: Change?, saved: Change) -> Bool {
  earlier is some(was)
    and saved.request == was.request
    and saved.revision == was.revision
    and saved.stage == was.stage
    and saved.berth == was.berth
    and saved.order_count == was.order_count
}

// ## All the changes that are on one shared charter

pub fn is_ordered_whole(aboard: [Change]) -> Bool {
  orders = aboard.filter_map(saved => if saved.stage is :ordered(order) { order } else { none })
  paid = orders.sum(order => fee_of(order.delivery).units)
  orders.is_empty()
    or (orders.size == aboard.size
      and orders.all(order => order.delivery is :by_charter(_) and order.whole_fee?.units == paid))
}

pub fn is_one_boat(aboard: [Change]) -> Bool {
  aboard.size != 1 and aboard.all(saved => {
    (need, berth) = (saved.request.need, saved.berth else return false)
    saved.stage is not :withdrawn
      and berth == aboard[0].berth
      and (need.not_before else berth.day) <= berth.day <= need.needed_by
  })
}
