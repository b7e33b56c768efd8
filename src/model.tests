// A plain model of the book, written from NOTES.md. It calls none of the app's code. Generated
// steps are taken in both, and after each one everybody's changes, bills and history are compared.
import calls { Edit, Seen }
import time
import server/scenarios { Call, kill, start, wait }
import ../share/boats { sailing }
import ../share/fiji_time { march }
import ../share/money { Price }
import ../share/planning { Need }
import ../share/shares { Payer }
import ./answers
import ./bills
import ./change { Request, Status }
import ./changes
import ./history
import ./main { play }
import ./orders
import ./resort { Actor, Resort, open_resort }
import ./sailings
import ./shared_charters { Plan }

with scenarios

// There are few of each thing, so that steps often meet. Amounts are in cents, and days are counted
// from the start of March.
table Person | title: Str {
  mere       | "Mere"
  raj        | "Raj"
  sue        | "Sue"
}

table Cost | cents: Int {
  free     | 0
  cent     | 1
  odd      | 10_000
  dear     | 30_001
}

table Due     | day: Int {
  soon        | 3
  later       | 5
  wedding_eve | 19
  april       | 33
}

table Boat | arrives: Int | closes: Int {
  trader   | 18           | 2
  ferry    | 3            | 2
  barge    | 5            | 3
  flyer    | 5            | 5
}

type Split = raj_alone | two_to_one | all_three

// Each payer, with their parts.
table Split.payers(self) -> List<(Person, Int)> {
  :raj_alone  => [(:raj, 1)]
  :two_to_one => [(:mere, 2), (:raj, 1)]
  :all_three  => [(:sue, 1), (:raj, 1), (:mere, 1)]
}

data Wish { is_roses: Bool, cost: Cost, due: Due, split: Split, wont_keep: Bool = false }

table Shift    | days: Int {
  much_earlier | -3
  earlier      | -1
  not_at_all   | 0
  later        | 1
  much_later   | 14
}

type Which = first | second | newest
type Pick = all | oldest_two | newest_two | only_newest

type Step =
  | enter(Wish)
  | revise(Which, Wish)
  | reprice(Which, Cost)
  | move(Which, Due, wont_keep: Bool)
  | move_wedding(Shift, is_ticked: Bool)
  | approve(Which, Person)
  | decline(Which, Person)
  | all_approve(Which)
  | order(Which)
  | take_back(Which)
  | withdraw(Which)
  | share(Pick, Due)
  | alter_charter(Pick, Due)  // This and the next three are for the newest that hasn't ended.
  | break_up_charter
  | order_charter
  | take_back_charter
  | everyone_approves
  | add_sailing(Boat)
  | cancel_sailing(Boat)
  | set_fee(Cost)
  | pass_half_a_day
  | pass_a_day
  | restart
  | deliver_late

type Steps = List<Step> where it.size <= 30

// ## The model

data Amount { goods: Int, fee: Int }
data Bargain { boat: Boat?, fee: Int }

data Item {
  id: Text,
  wish: Wish,
  days_moved: Int = 0,  // with the wedding, since its days were last chosen
  approvals: Map<Person, Amount> = Map(),
  refusals: Set<Person> = Set(),
  order: Bargain? = none,
  is_withdrawn: Bool = false,
  charter_id: Text? = none,
  actors: List<Text> = ["Admin"],  // who wrote each line of its history
}

fn Item.needed_by(self) -> Int { @wish.due.day + @days_moved }

fn Item.first_day(self) -> Int? {
  if @wish.wont_keep { @needed_by() - 1 } else { none }
}

// It's 9 pm on the 1st, and then always 9 am or 9 pm. Orders close at noon.
data Book {
  items: List<Item> = [],
  sailings: Map<Boat, Text>,
  charter_days: Map<Text, Int> = Map(),  // by id
  fee: Int = 85_000,
  wedding_day: Int = 20,
  hour: Int = 24 + 21,
  // every answer, order, taking back, withdrawal and move that was accepted
  decisions: List<Call> = [],
}

fn Book.today(self) -> Int { @hour / 24 }

fn Book.bargain(self, item: Item) -> Bargain {
  if item.order is some(placed) { return placed }
  usable = @sailings.keys()
    .filter(boat => @hour < boat.closes * 24 + 12 and boat.arrives <= item.needed_by())
    .filter(boat => (item.first_day() else 1) <= boat.arrives)
  boat = usable.max_by(it => it.arrives * 100 + it.closes)
  is_late = item.needed_by() <= @today() + 30
  Bargain { boat, fee: if boat is none and is_late { @part_of_fee(item) } else { 0 } }
}

fn Book.aboard(self, charter_id: Str) -> List<Item> {
  @items.filter(item => item.charter_id == charter_id)
}

// Odd cents go to the changes that lost most by rounding down, and then to the earliest entered.
fn Book.part_of_fee(self, item: Item) -> Int {
  aboard = @aboard(item.charter_id else return @fee)
  position = aboard.find_where(it => it.id == item.id) else panic("it's on board")
  are_free = aboard.all(it => it.wish.cost.cents == 0)
  weights = aboard.map(it => if are_free { 1 } else { it.wish.cost.cents })
  odd_cents = @fee - weights.sum(weight => @fee * weight / weights.sum())
  losses = weights.map(weight => @fee * weight % weights.sum())
  ahead = losses.count(loss => loss > losses[position])
    + losses[..position].count(loss => loss == losses[position])
  @fee * weights[position] / weights.sum() + if ahead < odd_cents { 1 } else { 0 }
}

fn Book.could_come_on(self, item: Item, day: Int) -> Bool {
  not item.is_withdrawn
    and @bargain(item).boat is none
    and item.needed_by() <= @today() + 30
    and (item.first_day() else day) <= day <= item.needed_by()
}

// This follows every step, whatever it was.
fn Book.drop_off(edit self) {
  for id, day in copy @charter_days {
    if @aboard(id).any(item => item.order is not none) { continue }
    staying = @aboard(id).filter(item => @could_come_on(item, day)).map(item => item.id)
    for edit item in @items {
      if item.charter_id == id and (staying.size < 2 or not staying.has(item.id)) {
        item.charter_id = none
        item.actors.push("Admin")
      }
    }
  }
}

// Rounds down, and gives the odd cents to those who lost most by that, and then to the first
// listed.
fn portion(cents: Int, split: Split, person: Person) -> Int? {
  payers = split.payers()
  position = try payers.find_where(it => it.0 == person)
  whole = payers.sum(it => it.1)
  odd_cents = cents - payers.sum(it => cents * it.1 / whole)
  losses = payers.map(it => cents * it.1 % whole)
  ahead = losses.count(loss => loss > losses[position])
    + losses[..position].count(loss => loss == losses[position])
  cents * payers[position].1 / whole + if ahead < odd_cents { 1 } else { 0 }
}

fn Book.share(self, item: Item, person: Person) -> Amount? {
  Amount {
    goods: try portion(item.wish.cost.cents, item.wish.split, person),
    fee: try portion(@bargain(item).fee, item.wish.split, person),
  }
}

fn Book.agrees(self, item: Item, person: Person) -> Bool {
  item.approvals.get(person) is some(approved)
    and @share(item, person) is some(share)
    and share.goods <= approved.goods
    and share.fee <= approved.fee
}

fn Book.is_asked_again(self, item: Item, person: Person) -> Bool {
  item.approvals.has(person) and not @agrees(item, person) and item.needed_by() >= @today()
}

fn Book.status(self, item: Item) -> Status {
  if item.is_withdrawn { return :withdrawn }
  if item.order is not none { return :ordered }
  if item.needed_by() < @today() { return :overdue }
  if item.refusals.size > 0 { return :declined }
  if @bargain(item).boat is none and item.needed_by() > @today() + 30 { return :awaiting_sailing }
  id = item.charter_id else return if @all_agree(item) { :ready } else { :waiting }
  if @charter_days[id] < @today() { return :awaiting_new_day }
  if not @all_agree(item) { return :waiting }
  if @aboard(id).all(other => @all_agree(other)) { :ready } else { :awaiting_others }
}

fn Book.all_agree(self, item: Item) -> Bool {
  item.wish.split.payers().all(it => @agrees(item, it.0))
}

// What's charged to them, what they've approved besides, and what they're asked for.
fn Book.bill(self, person: Person) -> (Int, Int, Int) {
  var charged = 0, approved = 0, asked = 0
  for item in @items {
    share = @share(item, person) else continue
    status = @status(item)
    if status is :withdrawn | :overdue or item.refusals.has(person) { continue }
    edit total = if status is :ordered {
      charged
    } else if @agrees(item, person) {
      approved
    } else {
      asked
    }

    total += share.goods + share.fee
  }

  (charged, approved, asked)
}

// ## Taking a step in both

fn Resort.actor(self, person: Person) -> Actor {
  match person {
    :mere => @mere
    :raj => @raj
    :sue => @sue
  }
}

fn price(cents: Int) -> Price { money.Fjd.units(cents) }

fn date(day: Int) -> time.Date { march(1).plus_days(day - 1) else panic("that's this year") }

fn Resort.request_for(self, wish: Wish, days_moved: Int = 0) -> Request {
  item = Item { id: "", wish, days_moved }
  Request {
    title: if wish.is_roses { "Roses" } else { "Orchids" },
    notes: "",
    need: Need {
      cargo: :flowers,
      needed_by: date(item.needed_by()),
      not_before: item.first_day().map(date),
    },
    cost: price(wish.cost.cents),
    payers: wish.split.payers().map(((person, parts)) => Payer { id: @actor(person).id, parts }),
  }
}

// Expects that the call is accepted just when the model allows it, and returns whether it was.
fn attempt(is_allowed: Bool, call: fn() fails calls.CallError) -> Bool {
  call() catch refusal {
    expect not is_allowed and refusal.kind is :invalid
    return false
  }

  expect is_allowed
  true
}

fn Book.position(self, which: Which) -> Int {
  match which {
    :first => 0
    :second => 1
    :newest => @items.size - 1
  }
}

fn Book.picked(self, pick: Pick) -> List<Item> {
  match pick {
    :all => @items
    :oldest_two => @items[..2]
    :newest_two => @items[@items.size - 2..]
    :only_newest => @items[@items.size - 1..]
  }
}

fn Book.take_step(edit self, resort: Resort, step: Step) {
  match step {
    :enter(wish) => if wish.due.day >= @today() {
      @items.push(Item { id: resort.enter(resort.request_for(wish)), wish })
    } else {
      expect resort.enter(resort.request_for(wish)) fails e and e.kind is :invalid
    }
    :revise(which, wish) => @revise(resort, which, wish)
    :reprice(which, cost) => {
      item = copy @items[@position(which)]
      @revise(resort, which, Wish { ..item.wish, cost }, days_moved: item.days_moved)
    }
    :move(which, due, wont_keep) =>
      @revise(resort, which, Wish { ..@items[@position(which)].wish, due, wont_keep })
    :move_wedding(shift, is_ticked) => @move_wedding(resort, shift.days, is_ticked)
    :approve(which, person) => @answer(resort, which, person, true)
    :decline(which, person) => @answer(resort, which, person, false)
    :all_approve(which) => for person in Person.all { @answer(resort, which, person, true) }
    :order(which) | :take_back(which) | :withdraw(which) => @decide(resort, which, step)
    :share(pick, due) => @make_charter(resort, @picked(pick), due.day)
    :alter_charter(_, _)
      | :break_up_charter
      | :order_charter
      | :take_back_charter => if @charter_days.keys().last_where(id => @aboard(id).size > 0)
          is some(id) {
            if step is :alter_charter(pick, due) {
              @alter_charter(resort, id, @picked(pick), due.day)
            } else {
              @decide_on_charter(resort, id, step)
            }
          }
    :everyone_approves => for which in Which.all { @take_step(resort, :all_approve(which)) }
    :add_sailing(boat) => if not @sailings.has(boat) and boat.arrives >= @today() {
      listed = sailing(boat.name, boat.arrives, boat.closes)
      @sailings[boat] = resort.manager.send(Server.sailings.add(listed))
    }
    :cancel_sailing(boat) => @cancel(resort, boat)
    :set_fee(fee) => {
      _ = resort.manager.send(
        Server.sailings.set_charter_fee(Edit.of(price(@fee), price(fee.cents)))
      )
      @fee = fee.cents
    }
    :pass_half_a_day => @pass(12)
    :pass_a_day => @pass(24)
    :restart => {
      kill()
      start([])
    }

    // Each was decided on a screen that's since been acted on, however the change looks by now.
    :deliver_late => for decision in @decisions {
      expect decision.send().status() is 400 | 403 | 404 | 409
    }
  }
}

fn Book.pass(edit self, hours: Int) {
  wait(1h * hours)
  @hour += hours
}

fn Book.revise(edit self, resort: Resort, which: Which, wish: Wish, days_moved: Int = 0) {
  was = copy @items[@position(which)]
  var item = Item { ..was, wish, days_moved }
  request = resort.request_for(wish, days_moved: days_moved)
  if request == resort.request_for(was.wish, days_moved: was.days_moved) { return }
  is_allowed = @status(was) is not :ordered | :withdrawn and item.needed_by() >= @today()
  if not attempt(is_allowed, () => resort.revise(item.id, request)) { return }

  are_days_moved = item.needed_by() != was.needed_by() or item.first_day() != was.first_day()
  if wish.is_roses != was.wish.is_roses or are_days_moved { item.approvals.clear() }
  item.approvals.retain((person, _) => wish.split.payers().any(it => it.0 == person))
  item.refusals = Set()
  @save(which, item, "Admin")
}

fn Book.move_wedding(edit self, resort: Resort, days: Int, is_ticked: Bool) {
  moving =
    @items.filter(item => is_ticked and days != 0 and item.order is none and not item.is_withdrawn)
  is_allowed = moving.all(item => item.needed_by() + days >= @today())
  call = resort.move_call(date(@wedding_day + days), is_ticked: is_ticked)
  if not attempt(is_allowed, () => _ = resort.manager.send(call)) { return }
  if not moving.is_empty() { @decisions.push(resort.manager.new_call(call)) }

  @wedding_day += days
  for edit item in @items {
    if not moving.any(it => it.id == item.id) { continue }
    item.days_moved += days
    item.approvals.clear()
    item.refusals = Set()
    item.actors.push("Admin")
  }
}

fn Book.answer(edit self, resort: Resort, which: Which, person: Person, is_yes: Bool) {
  var item = @items[@position(which)]
  share = @share(item, person) else return
  if item.is_withdrawn { return }  // They're shown nothing to answer.
  payer = resort.actor(person)
  is_allowed = @status(item) is not :ordered | :overdue
  seen = Seen.of(payer.ask(item.id))
  call = if is_yes { Server.answers.approve(seen) } else { Server.answers.decline(seen, "No.") }
  if not attempt(is_allowed, () => payer.client.send(call)) { return }
  @decisions.push(payer.client.new_call(call))

  _ = item.approvals.swap_remove(person)
  _ = item.refusals.swap_remove(person)
  if is_yes { item.approvals[person] = share } else { item.refusals.add(person) }
  @save(which, item, person.title)
}

fn Book.decide(edit self, resort: Resort, which: Which, step: Step) {
  var item = @items[@position(which)]
  status = @status(item)
  seen = Seen.of(resort.shown(item.id).terms)
  (is_allowed, call) = match step {
    :order(_) => (status is :ready and item.charter_id is none, Server.orders.place(seen))
    :take_back(_) => (status is :ordered and item.charter_id is none, Server.orders.take_back(seen))
    else => (status is not :ordered | :withdrawn, Server.orders.withdraw(seen))
  }

  if not attempt(is_allowed, () => resort.manager.send(call)) { return }
  @decisions.push(resort.manager.new_call(call))

  item.order = if step is :order(_) { @bargain(item) } else { none }
  item.is_withdrawn = step is :withdraw(_)
  @save(which, item, "Admin")
}

fn Book.may_join(self, item: Item, day: Int) -> Bool {
  item.charter_id is none and @status(item) is not :ordered | :overdue and @could_come_on(item, day)
}

fn Book.make_charter(edit self, resort: Resort, picked: [Item], day: Int) {
  is_allowed = picked.size >= 2 and day >= @today() and picked.all(item => @may_join(item, day))
  plan = Plan { day: date(day), change_ids: picked.map(item => item.id) }
  var id: Text = ""
  if attempt(is_allowed, () => {
    id = resort.manager.send(Server.shared_charters.make(resort.wedding_id, plan))
  }) {
    @load(id, plan.change_ids, day)
  }
}

fn Book.alter_charter(edit self, resort: Resort, id: Str, picked: [Item], day: Int) {
  (aboard, was_day) = (@aboard(id), @charter_days[id])
  do_all_fit = (day == was_day or day >= @today()) and picked.all(item => if item.charter_id == id {
    @could_come_on(item, day)
  } else {
    @may_join(item, day)
  })

  was = Plan { day: date(was_day), change_ids: aboard.map(item => item.id) }
  plan = Plan { day: date(day), change_ids: picked.map(item => item.id) }
  call = Server.shared_charters.alter(id, Edit.of(was, plan))
  is_allowed = aboard[0].order is none and (picked.size < 2 or do_all_fit)
  if attempt(is_allowed, () => _ = resort.manager.send(call)) {
    @load(id, if picked.size < 2 { [] } else { plan.change_ids }, day)
  }
}

// Leaves just these changes on the charter.
fn Book.load(edit self, id: Str, change_ids: [Text], day: Int) {
  is_moved = @charter_days.get(id) != day
  @charter_days[id] = day
  for edit item in @items {
    (was_on, is_on) = (item.charter_id == id, change_ids.has(item.id))
    if was_on != is_on or (is_on and is_moved) { item.actors.push("Admin") }
    if was_on and not is_on { item.charter_id = none }
    if is_on and not was_on {
      item.charter_id = id
      item.refusals = Set()
    }
  }
}

fn Book.decide_on_charter(edit self, resort: Resort, id: Str, step: Step) {
  (aboard, earlier) = (@aboard(id), copy self)
  seen = Seen.of(aboard.map(item => resort.shown(item.id).terms))
  (is_allowed, call) = match step {
    :order_charter =>
      (aboard.all(item => @status(item) is :ready), Server.shared_charters.place(id, seen))
    :take_back_charter => (aboard[0].order is not none, Server.shared_charters.take_back(id, seen))
    else => (aboard[0].order is none, Server.shared_charters.break_up(id, seen))
  }

  if not attempt(is_allowed, () => resort.manager.send(call)) { return }
  @decisions.push(resort.manager.new_call(call))
  for edit item in @items {
    if item.charter_id != id { continue }
    item.order = if step is :order_charter { earlier.bargain(item) } else { none }
    if step is :break_up_charter { item.charter_id = none }
    item.actors.push("Admin")
  }
}

fn Book.cancel(edit self, resort: Resort, boat: Boat) {
  id = copy @sailings.get(boat) else return
  if not attempt(boat.arrives >= @today(), () => resort.cancel_sailing(id)) { return }
  _ = @sailings.swap_remove(boat)
  for edit item in @items {
    if item.order?.boat == boat {
      item.order = none
      item.actors.push("Admin")
    }
  }
}

fn Book.save(edit self, which: Which, take item: Item, actor: Str) {
  item.actors.push(actor)
  @items[@position(which)] = item
}

// ## Comparing them

fn Book.expect_same(self, resort: Resort) {
  for item in @items {
    shown = resort.shown(item.id)
    expect shown.request == resort.request_for(item.wish, days_moved: item.days_moved)
    expect shown.wedding_day == date(@wedding_day)
    expect shown.terms.status == @status(item)
    expect shown.terms.berth.map(it => (it.charter_id, it.day))
      == item.charter_id.map(id => (id, date(@charter_days[id])))
    lines = resort.ana.client.send(Server.history.list(item.id))
    expect lines.map(line => Text(line.text.cut(' ').0)) == item.actors
    if item.is_withdrawn { continue }

    boat: Text? = if shown.passage is some(:by_sailing(listed)) {
      listed.boat.lower_ascii()
    } else {
      none
    }

    expect boat == @bargain(item).boat.map(it => Text(it.name))
    expect shown.shares.map(it => it.standing is :asked_again)
      == item.wish.split.payers().map(it => @is_asked_again(item, it.0))
    expect shown.total.units == item.wish.cost.cents + @bargain(item).fee
    expect shown.shares.map(it => some(Amount {
      goods: it.share.goods.units,
      fee: it.share.charter.units,
    })) == item.wish.split.payers().map(it => @share(item, it.0))
  }

  for person in Person.all {
    client = resort.actor(person).client
    expect client.send(Server.changes.list(resort.wedding_id)).map(it => it.id).reversed()
      == @items.filter(item => @share(item, person) is not none).map(item => item.id)
    own = client.send(Server.bills.list(resort.wedding_id))
    expect own.map(it => (it.charged.units, it.approved.units, it.asked.units)) == [@bill(person)]
  }

  ordered = @items.sum(item => if item.order is some(placed) {
    item.wish.cost.cents + placed.fee
  } else {
    0
  })

  expect resort.ana.client.send(Server.bills.list(resort.wedding_id)).sum(it => it.charged.units)
    == ordered
}

// The book begins with one change that's on order, and one that both payers have agreed to.
fn compare(steps: [Step]) {
  play(() => {
    resort = open_resort()
    var book = Book { sailings: Map() }
    book.sailings[:trader] = resort.trader_id
    opening: List<Step> = [
      :add_sailing(:barge),
      :enter(Wish { is_roses: false, cost: :odd, due: :later, split: :all_three }),
      :all_approve(:first),
      :order(:first),
      :enter(Wish { is_roses: true, cost: :dear, due: :wedding_eve, split: :two_to_one }),
      :all_approve(:newest),
    ]
    for step in opening + steps + [:deliver_late] {
      book.take_step(resort, step)
      book.drop_off()
      book.expect_same(resort)
    }
  })
}

test "the book agrees with a plain model" (steps: Steps) {
  set_time_limit(5m)
  compare(steps)
}

// These leave three changes on one charter for the 3rd, with everyone's approval.
fn sharing_steps() -> List<Step> {
  [
    :cancel_sailing(:trader),
    :cancel_sailing(:barge),
    :enter(Wish { is_roses: false, cost: :odd, due: :wedding_eve, split: :raj_alone }),
    :share(:all, :soon),
    :everyone_approves,
  ]
}

test "the book agrees with a plain model once there's a shared charter" (
  steps: Steps,
  is_ordered: Bool,
) {
  set_time_limit(5m)
  compare(sharing_steps() + (if is_ordered { [:order_charter] } else { [] }) + steps)
}

test "the model holds while a shared charter is reloaded, misses its day, is ordered and dwindles" {
  compare(
    sharing_steps() + [
      :decline(:newest, :raj), :alter_charter(:oldest_two, :soon), :order_charter, :pass_a_day,
      :pass_a_day, :pass_a_day, :alter_charter(:all, :soon), :everyone_approves, :order_charter,
      :alter_charter(:all, :later), :order_charter, :set_fee(:odd), :take_back(:first), :restart,
      :take_back_charter, :reprice(:first, :free), :move(:first, :later, true), :everyone_approves,
      :order_charter, :add_sailing(:flyer), :take_back_charter, :cancel_sailing(:flyer),
      :share(:newest_two, :wedding_eve), :reprice(:second, :free), :reprice(:newest, :free),
      :break_up_charter, :share(:all, :later), :withdraw(:second), :move(:newest, :soon, false),
    ]
  )
}

// Generated steps seldom get this far.
test "the model holds through a canceled sailing, a charter, a new fee and a day that passes" {
  compare([
    :pass_a_day, :pass_a_day, :cancel_sailing(:barge), :order(:first), :all_approve(:first),
    :set_fee(:odd), :order(:first), :set_fee(:dear), :all_approve(:newest), :order(:newest),
    :restart, :take_back(:first), :add_sailing(:flyer), :reprice(:first, :cent), :order(:first),
    :pass_a_day, :pass_a_day, :pass_half_a_day, :cancel_sailing(:flyer), :take_back(:first),
    :approve(:first, :raj), :withdraw(:first),
  ])
}

test "the model holds when answers and orders go back and forth, and then arrive again" {
  compare([
    :decline(:newest, :raj), :approve(:newest, :raj), :deliver_late, :decline(:newest, :raj),
    :take_back(:first), :deliver_late, :order(:first),
  ])
}

test "the model holds when each day is moved, and then moved back" {
  compare([
    :move(:newest, :later, false), :move(:newest, :wedding_eve, false), :order(:newest),
    :all_approve(:newest), :move(:newest, :wedding_eve, true), :order(:newest),
    :all_approve(:newest), :move(:newest, :wedding_eve, false), :order(:newest), :deliver_late,
  ])
}

test "the model holds while a change waits for a sailing, gets one, loses it and then gets the fee" {
  compare([
    :move(:newest, :april, false), :cancel_sailing(:trader), :cancel_sailing(:barge),
    :decline(:newest, :raj), :all_approve(:newest), :order(:newest), :add_sailing(:flyer),
    :order(:newest), :cancel_sailing(:flyer), :pass_a_day, :order(:newest), :pass_half_a_day,
    :order(:newest), :all_approve(:newest), :order(:newest),
  ])
}

test "the model holds while a wedding moves around a shared charter, ordered or not" {
  compare(
    sharing_steps() + [
      :move_wedding(:earlier, true),
      :everyone_approves,
      :order_charter,
      :enter(Wish { is_roses: true, cost: :odd, due: :soon, split: :all_three, wont_keep: true }),
      :move_wedding(:much_earlier, true),
      :move_wedding(:later, true),
      :move_wedding(:earlier, false),
      :deliver_late,
      :take_back_charter,
      :decline(:first, :raj),
      :reprice(:newest, :cent),
      :alter_charter(:all, :soon),
      :move_wedding(:not_at_all, true),
      :move_wedding(:later, true),
      :move_wedding(:much_later, true),
      :withdraw(:second),
      :move_wedding(:much_later, true),
    ]
  )
}
