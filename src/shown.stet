// A change as the page is sent it, with today's sailing, shares and status worked out.
import time
import ../share/boat_days
import ../share/boats { Sailing }
import ../share/fiji_time
import ../share/money { Fjd, Price }
import ../share/planning { Delivery, Need }
import ../share/shares { Share }
import ./access { Viewer }
import ./account { name_of }
import ./change { Change, Conditions, Quote, Request, Standing, Status }
import ./change_rules
import ./state { Entry, State }
import ../share/sharing { Berth }

// `missed` is a boat that's still to come and would have done, but whose orders have closed.
pub type Passage =
  | by_sailing(Sailing)
  | by_charter(fee: Price, missed: Sailing?)
  | by_shared_charter(day: time.Date, whole_fee: Price, part: Price)
  | no_boat_yet(fee_starts_on: time.Date)

// What the list of payers says of each. It's their `Standing`, except that nobody is called asked
// again once the change's day has passed, since they can't answer.
pub type ShownStanding = unanswered | asked_again | too_late_to_ask | agreed | declined

table shown_standing(standing: Standing, is_overdue: Bool) -> ShownStanding {
  :unanswered  | _     => :unanswered
  :asked_again | false => :asked_again
  :asked_again | true  => :too_late_to_ask
  :agreed      | _     => :agreed
  :declined    | _     => :declined
}

pub data ShownShare {
  key payer_id: Text,
  name: Text,
  is_mine: Bool,
  parts: Int,
  share: Share,
  standing: ShownStanding,
  reason: Text,  // why they declined
}

// What a payer answers. The page sends it back, so that they can't approve what they haven't seen.
// It has the plain `Standing`, which midnight doesn't alter, so an answer that comes too late is
// told that the day has passed, and not that its share has changed.
pub data Ask {
  change_id: Text,
  revision: Int,
  answer_count: Int,
  share: Share,
  standing: Standing,
  approved: Share?,
}

// What a manager decides on, which the page sends back in the same way.
pub data Terms {
  change_id: Text,
  revision: Int,
  order_count: Int,
  status: Status,
  quote: Quote?,
  berth: Berth?,
}

pub data ShownChange {
  key id: Text,
  wedding_id: Text,
  couple: Text,
  wedding_day: time.Date,
  request: Request,
  terms: Terms,
  total: Fjd,
  passage: Passage?,  // A withdrawn change has none, and no shares.
  shares: List<ShownShare>,
  ask: Ask?,  // This is none unless the viewer is one of the payers.
  needs_my_answer: Bool,
  may_see_charter: Bool,  // whether they may see all of a shared charter that it's on
  order_by: Moment,       // its boat's deadline, or else the end of the day that it's needed
}

pub fn show(db: State, viewer: Viewer, entry: Entry, conditions: Conditions) -> ShownChange {
  // Nobody is shown as asked again once it's too late for them to answer.
  claim if entry.change.request.need.needed_by < fiji_time.date(conditions.now) {
    every shown in result.shares { shown.standing is not :asked_again }
  }

  (request, wedding) = (entry.change.request, access.wedding_of(db, entry))
  quote = entry.quote(conditions)
  passage = quote.map(it => passage_at(it, entry.change, conditions))
  (terms, ask) = (terms_of(entry, conditions), ask_of(entry, viewer.id, conditions))
  ShownChange {
    id: entry.id,
    wedding_id: entry.wedding_id,
    couple: wedding.couple,
    wedding_day: wedding.day,
    request,
    terms,
    total: request.cost + (quote?.delivery.fee() else 0),
    passage,
    shares: quote.map(it => shares_of(db, viewer, entry, it, conditions.now)) else [],
    ask,
    needs_my_answer: terms.status is not :overdue
      and ask?.standing is some(:unanswered | :asked_again),
    may_see_charter: viewer.sees_all_of(db, entry.wedding_id),
    order_by: order_by(passage, entry.change),
  }
}

fn order_by(passage: Passage?, change: Change) -> Moment {
  if passage is some(:by_sailing(sailing)) { return sailing.deadline() }
  fiji_time.end_of(boat_days.charter_day(change.request.need, change.berth))
}

pub fn terms_of(entry: Entry, conditions: Conditions) -> Terms {
  Terms {
    change_id: entry.id,
    revision: entry.change.revision,
    order_count: entry.change.order_count,
    status: entry.status(conditions),
    quote: entry.quote(conditions),
    berth: entry.change.berth,
  }
}

pub fn ask_of(entry: Entry, payer_id: Str, conditions: Conditions) -> Ask? {
  claim if result is some(ask) {
    ask.change_id == entry.id
      and ask.revision == entry.change.revision
      and ask.answer_count == entry.change.answer_count(payer_id)
  }

  // While it's open and in time, a payer is asked for the one share that the store will accept.
  claim if entry.change.stage is :open and not entry.change.request.is_overdue(conditions.now) {
    if result is some(ask) {
      change_rules.is_fair_answer(
        payer_id,
        :approved(ask.share),
        entry.change.request,
        conditions,
        entry.portion?.part,
      )
    } else {
      not entry.change.request.is_paid_by(payer_id)
    }
  }

  share = try entry.change.request.share_of(payer_id, try entry.quote(conditions))
  Ask {
    change_id: entry.id,
    revision: entry.change.revision,
    answer_count: entry.change.answer_count(payer_id),
    share,
    standing: entry.change.standing(payer_id, share),
    approved: if entry.change.answers.get(payer_id) is some(:approved(earlier)) {
      earlier
    } else {
      none
    },
  }
}

fn passage_at(quote: Quote, change: Change, conditions: Conditions) -> Passage {
  if change.berth is some(berth)
      and quote.whole_fee is some(whole_fee)
      and quote.delivery is :by_charter(part) {
    return :by_shared_charter(berth.day, whole_fee, part)
  }

  passage_of(quote.delivery, change.request.need, conditions)
}

pub fn passage_of(delivery: Delivery, need: Need, conditions: Conditions) -> Passage {
  match delivery {
    :by_sailing(id) => {
      listed = conditions.timetable.first_where(it => it.0 == id)
        else panic("a sailing that has orders is never removed")
      :by_sailing(listed.1)
    }
    :by_charter(fee) => :by_charter(fee, missed_sailing(need, conditions))
    :no_boat_yet => :no_boat_yet(need.fee_starts_on())
  }
}

fn missed_sailing(need: Need, conditions: Conditions) -> Sailing? {
  now = conditions.now
  conditions.timetable
    .map(it => it.1)
    .filter(
      it => it.deadline() <= now and not boat_days.has_passed(it.arrives_on, fiji_time.date(now))
    )
    .filter(it => planning.obstacle(it, need) is none)
    .max_by(it => it.deadline())
}

fn shares_of(
  db: State,
  viewer: Viewer,
  entry: Entry,
  quote: Quote,
  now: Moment,
) -> List<ShownShare> {
  (payers, is_overdue) = (entry.change.request.payers, entry.change.request.is_overdue(now))
  List.filled_by(payers.size, i => {
    id = payers[i].id
    ShownShare {
      payer_id: id,
      name: name_of(db, id),
      is_mine: id == viewer.id,
      parts: payers[i].parts,
      share: quote.shares[i],
      standing: shown_standing(entry.change.standing(id, quote.shares[i]), is_overdue),
      reason: if entry.change.answers.get(id) is some(:declined(reason)) { reason } else { "" },
    }
  })
}
