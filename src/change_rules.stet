// What must be true of each change that's saved. `State.rules` holds every mutation to these.
//
// They're written from NOTES.md, and call none of the code in change.stet that they judge, so that
// one slip can't change both. `earlier` is the change as it was, or none if it's new.
import ./change { Change }

pub fn shares_add_up(saved: Change) -> Bool {
  :ordered(order) = saved.stage else return true
  fee = if order.delivery is :by_charter(charged) { charged.units } else { 0 }
  order.shares.size == saved.request.payers.size
    and order.shares.sum(share => share.goods.units) == saved.request.cost.units
    and order.shares.sum(share => share.charter.units) == fee
}

pub fn charges_are_approved(saved: Change) -> Bool {
  :ordered(order) = saved.stage else return true
  for i, payer in saved.request.payers {
    some(:approved(approved)) = saved.answers.get(payer.id) else return false
    charged = order.shares.get(i) else return false
    if charged.goods > approved.goods or charged.charter > approved.charter { return false }
  }

  true
}

// An answer may be cleared by someone else, but never given or altered.
pub fn only_answers_for(user_id: Str, earlier: Change?, saved: Change) -> Bool {
  saved.answers.all(
    (id, answer) => id == user_id or (earlier is some(was) and was.answers.get(id) == answer)
  )
}

pub fn answers_stay_with_the_thing(earlier: Change?, saved: Change) -> Bool {
  was = earlier else return true
  saved.answers.size == 0
    or (saved.request.title == was.request.title
      and saved.request.notes == was.request.notes
      and saved.request.need.cargo == was.request.need.cargo)
}

pub fn stays_settled(earlier: Change?, saved: Change) -> Bool {
  was = earlier else return true
  was.stage is :open or saved == was or (was.stage is :ordered(_) and saved.stage is :open)
}

pub fn only_answers_differ(earlier: Change?, saved: Change) -> Bool {
  earlier is some(was)
    and saved.request == was.request
    and saved.revision == was.revision
    and saved.stage == was.stage
}
