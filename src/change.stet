// A change to a wedding, from the day that it's entered until it's ordered.
//
// An open change doesn't save its sailing, its shares or its status. They're worked out from the
// timetable and the clock whenever they're needed, so they can't be out of date. What's saved is
// the share that each payer approved, and that either covers today's share or it doesn't.
import calls
import ../share/boat_days
import ../share/boats { Sailing }
import ../share/fiji_time
import ../share/money { Price }
import ../share/planning { Delivery, Need }
import ../share/shares { Payers, Share, split }
import ../share/sharing { Berth }
import ./change_rules

pub type Title = Text
  where not it.is_blank() and it.char_count() <= 100, "Say what's wanted, in up to 100 characters."

pub type Note = Text where it.char_count() <= 1_000, "Keep this to 1,000 characters."

// What the couple want, as a manager enters it.
pub data Request { title: Title, notes: Note, need: Need, cost: Price, payers: Payers }

pub type Answer = approved(Share) | declined(reason: Note)

// How a change gets to the island, and what that comes to for each payer, in their order. On a
// shared charter, the delivery's fee is this change's part of `whole_fee`.
pub data Quote { delivery: Delivery, shares: List<Share>, whole_fee: Price? = none }

// All that an open change's berth lets it know of the others on board. It's never saved.
pub data Portion { part: Price, are_all_agreed: Bool }

pub type Stage = open | ordered(Quote) | withdrawn

pub data Change {
  request: Request,
  revision: Int = 1,                   // This goes up whenever the request is edited.
  answers: Map<Text, Answer> = Map(),  // by payer id
  stage: Stage = :open,
  berth: Berth? = none,

  // An answer or an order can be undone, which leaves the change looking as it did before. These
  // only go up, so a request that was held up on the way can be told from a new one.
  answer_counts: Map<Text, Int> = Map(),  // by payer id
  order_count: Int = 0,
}

// All that a quote depends on, besides the change itself and its portion.
pub data Conditions { timetable: List<(Text, Sailing)>, charter_fee: Price, now: Moment }

// How a payer's answer compares with their share. `asked_again` means that the share has outgrown
// their approval.
pub type Standing = unanswered | asked_again | agreed | declined

pub type Status =
  | ready
  | declined
  | overdue
  | waiting
  | awaiting_sailing
  | awaiting_others   // Its own payers have agreed, but not everyone on its shared charter has.
  | awaiting_new_day  // Its shared charter's day has passed.
  | ordered
  | withdrawn

// Returns a portion for each of a shared charter's changes, which are given oldest first.
pub fn portions(aboard: [Change], fee: Price) -> List<Portion> {
  claim result.size == aboard.size
  claim if aboard.size > 0 { result.sum(portion => portion.part.units) == fee.units }

  parts = sharing.divide_fee(fee, aboard.map(change => change.request.cost))
  agreed = List.filled_by(aboard.size, i => aboard[i].is_agreed_at(parts[i]))
  are_all_agreed = not agreed.has(false)
  parts.map(part => Portion { part, are_all_agreed })
}

fn Change.is_agreed_at(self, part: Price) -> Bool {
  shares = split(@request.cost, part, @request.payers)
  @standings(Quote { delivery: :by_charter(part), shares }).all(standing => standing is :agreed)
}

// `portion` is none for a change that's planned alone, here and below.
pub fn Request.quote(self, conditions: Conditions, portion: Portion? = none) -> Quote {
  claim result.shares.size == @payers.size
  claim is_fair_quote(result, self, conditions, portion?.part else conditions.charter_fee)
  claim result.whole_fee == if portion is none { none } else { some(conditions.charter_fee) }

  fee = portion?.part else conditions.charter_fee
  delivery = planning.plan(@need, conditions.timetable, fee, conditions.now)
  Quote {
    shares: split(@cost, delivery.fee(), @payers),
    delivery,
    whole_fee: portion.map(_ => conditions.charter_fee),
  }
}

// Whether it goes by the best plan, and each payer has a share in proportion to their parts, and
// those total the cost and any charter fee exactly.
spec fn is_fair_quote(
  quote: Quote,
  request: Request,
  conditions: Conditions,
  charter_fee: Price,
) -> Bool {
  opaque

  Conditions { timetable, now, .. } = conditions
  fee = quote.delivery.fee()
  planning.is_best_plan(quote.delivery, request.need, timetable, charter_fee, now)
    and shares.are_in_proportion(quote.shares, request.cost, fee, request.payers)
    and quote.shares.sum(share => share.goods.units) == request.cost.units
    and quote.shares.sum(share => share.charter.units) == fee.units
}

pub fn Request.is_paid_by(self, person_id: Str) -> Bool {
  @payers.any(payer => payer.id == person_id)
}

pub fn Request.share_of(self, person_id: Str, quote: Quote) -> Share? {
  quote.shares[try @payers.find_where(payer => payer.id == person_id)]
}

pub fn Request.is_overdue(self, now: Moment) -> Bool {
  boat_days.has_passed(@need.needed_by, fiji_time.date(now))
}

pub spec fn Change.is_ordered_on(self, sailing_id: Str) -> Bool {
  @stage is :ordered(order) and order.delivery is :by_sailing(id) and id == sailing_id
}

// An order keeps the quote that it was placed at. A withdrawn change has none.
pub fn Change.quote(self, conditions: Conditions, portion: Portion? = none) -> Quote? {
  match @stage {
    :open => @request.quote(conditions, portion)
    :ordered(quote) => quote
    :withdrawn => none
  }
}

pub fn Change.standing(self, payer_id: Str, asked: Share) -> Standing {
  match @answers.get(payer_id) {
    none => :unanswered
    some(:declined(_)) => :declined
    some(:approved(share)) => if share.covers(asked) { :agreed } else { :asked_again }
  }
}

pub fn Change.answer_count(self, payer_id: Str) -> Int { @answer_counts.get(payer_id) else 0 }

fn Change.standings(self, quote: Quote) -> List<Standing> {
  payers = @request.payers
  List.filled_by(payers.size, i => @standing(payers[i].id, quote.shares[i]))
}

pub fn Change.status(self, conditions: Conditions, portion: Portion? = none) -> Status {
  spec is_in_time = fiji_time.date(conditions.now) <= @request.need.needed_by
  spec is_live = @stage is :open and is_in_time
  spec has_boat = @request.quote(conditions, portion).delivery is not :no_boat_yet
  spec is_boat_to_come = not (@berth is some(berth) and berth.day < fiji_time.date(conditions.now))
  spec is_cleared =
    is_live and has_boat and is_boat_to_come and @is_agreed(@request.quote(conditions, portion))
  claim (result is :ordered) == (@stage is :ordered(_))
  claim (result is :withdrawn) == (@stage is :withdrawn)
  claim (result is :overdue) == (@stage is :open and not is_in_time)
  claim (result is :declined) == (is_live and @is_declined())
  claim (result is :awaiting_sailing) == (is_live and not @is_declined() and not has_boat)
  claim (result is :awaiting_new_day)
    == (is_live and not @is_declined() and has_boat and not is_boat_to_come)
  claim (result is :awaiting_others) == (is_cleared and portion?.are_all_agreed == false)
  claim (result is :ready) == (is_cleared and portion?.are_all_agreed != false)

  if @stage is :withdrawn { return :withdrawn }
  if @stage is :ordered(_) { return :ordered }
  if @request.is_overdue(conditions.now) { return :overdue }

  quote = @request.quote(conditions, portion)
  standings = @standings(quote)
  if standings.has(:declined) { return :declined }
  if quote.delivery is :no_boat_yet { return :awaiting_sailing }
  if boat_days.has_missed_charter(@request.need, @berth, fiji_time.date(conditions.now)) {
    return :awaiting_new_day
  }

  if not standings.all(standing => standing is :agreed) { return :waiting }
  if portion?.are_all_agreed == false { :awaiting_others } else { :ready }
}

spec fn Change.is_declined(self) -> Bool {
  any payer in @request.payers { @answers.get(payer.id) is some(:declined(_)) }
}

// Whether every payer has approved at least their part of the cost, and at least their part of the
// fee.
spec fn Change.is_agreed(self, quote: Quote) -> Bool {
  every i, payer in @request.payers {
    @answers.get(payer.id) is some(:approved(approved))
      and quote.shares.get(i) is some(asked)
      and asked.goods <= approved.goods
      and asked.charter <= approved.charter
  }
}

// ## What can be done to a change

pub fn Change.revise(edit self, request: Request) {
  claim succeeds == (old @stage is :open)
  claim if succeeds { @request == request and @stage is :open }
  claim @berth == old @berth
  claim change_rules.answers_stay_with_the_thing(old self, self)

  // An edit keeps just the approvals of those who still pay for the same thing.
  claim if succeeds and request != old @request {
    every id: Text {
      was = (old @answers).get(id)
      still_stands = was is some(:approved(_))
        and change_rules.is_same_thing(old @request, request)
        and any payer in request.payers { payer.id == id }
      @answers.get(id) == if still_stands { was } else { none }
    }
  }

  @check_open()
  if request == @request { return }

  is_same_thing = request.title == @request.title
    and request.notes == @request.notes
    and request.need == @request.need
  @answers.retain(
    (id, answer) => is_same_thing and answer is :approved(_) and request.is_paid_by(id)
  )
  @request = request
  @revision += 1
}

pub fn Change.answer(edit self, payer_id: Str, answer: Answer, now: Moment) {
  claim change_rules.only_answers_for(payer_id, old self, self)
  claim change_rules.keeps_answers(old self, self)
  claim if succeeds { @answers.get(payer_id) == answer }
  claim every id, other in old @answers { id == payer_id or @answers.get(id) == other }
  claim identical(self, Change { ..old self, answers: @answers, answer_counts: @answer_counts })

  @check_in_time(now)
  @answers[payer_id] = answer
  @answer_counts[payer_id] = @answer_count(payer_id) + 1
}

pub fn Change.order(edit self, conditions: Conditions) {
  // The store's rules would all hold if every order were refused, so this says when one isn't.
  claim succeeds == ((old self).status(conditions) is :ready and old @berth is none)
  claim if succeeds { @stage == :ordered(@request.quote(conditions)) }
  claim identical(self, Change { ..old self, stage: @stage, order_count: @order_count })
  claim if succeeds { change_rules.shares_add_up(self) }
  claim if succeeds { change_rules.shares_follow_parts(self) }
  claim if succeeds { change_rules.charges_are_approved(self) }
  claim if succeeds { change_rules.goes_the_best_way(self, conditions) }
  claim if succeeds { change_rules.is_not_chartered_early(self, conditions.now) }

  @check_in_time(conditions.now)
  if @berth is not none {
    fail calls.invalid("This is on a shared charter, so it can't be ordered alone.")
  }

  quote = @request.quote(conditions)
  if quote.delivery is :no_boat_yet {
    fail calls.invalid("This is waiting for a sailing, so it can't be ordered yet.")
  }

  if not @standings(quote).all(standing => standing is :agreed) {
    fail calls.invalid("This can't be ordered until everyone who pays has approved their share.")
  }

  @stage = :ordered(quote)
  @order_count += 1
}

// This is only for ordering every change on a shared charter at once.
pub fn Change.order_aboard(edit self, conditions: Conditions, portion: Portion?) {
  claim identical(self, Change { ..old self, stage: @stage, order_count: @order_count })
  claim if succeeds {
    old @stage is :open
      and @stage is :ordered(order)
      and order.delivery is :by_charter(part)
      and portion?.part == part
  }

  claim if succeeds { change_rules.shares_add_up(self) }
  claim if succeeds { change_rules.shares_follow_parts(self) }
  claim if succeeds { change_rules.charges_are_approved(self) }
  claim if succeeds { @stage == :ordered(@request.quote(conditions, portion)) }
  claim if succeeds and @berth is not none { change_rules.goes_the_best_way(self, conditions) }
  claim if succeeds { change_rules.is_not_chartered_early(self, conditions.now) }
  claim if succeeds { change_rules.is_ordered_in_time(self, conditions.now) }

  quote = @request.quote(conditions, portion)
  if portion is none
      or quote.delivery is not :by_charter(_)
      or @status(conditions, portion) is not :ready {
    fail calls.invalid("“{@request.title}” isn't ready to order on this charter.")
  }

  @stage = :ordered(quote)
  @order_count += 1
}

// The approvals stay, and count for as long as they cover the new quote.
pub fn Change.take_back_order(edit self) {
  if @stage is not :ordered(_) { fail calls.invalid("This change isn't on order.") }
  @stage = :open
}

// Its refusals are cleared, so that those payers see the new price.
pub fn Change.join(edit self, berth: Berth) {
  claim identical(self, Change { ..old self, berth, answers: @answers })
  claim every id: Text {
    was = (old @answers).get(id)
    @answers.get(id) == if was is some(:approved(_)) { was } else { none }
  }

  @answers.retain((_, answer) => answer is :approved(_))
  @berth = berth
}

pub fn Change.withdraw(edit self) {
  @check_open()
  @stage = :withdrawn
}

pub fn Change.check_open(self) {
  if @stage is :ordered(_) { fail calls.invalid("This change has already been ordered.") }
  if @stage is :withdrawn { fail calls.invalid("This change has been withdrawn.") }
}

fn Change.check_in_time(self, now: Moment) {
  @check_open()
  if @request.is_overdue(now) {
    fail calls.invalid("The day that this was needed has passed. A manager can move it.")
  }
}
