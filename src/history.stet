// Who did what to a change, and when. It settles any later doubt about what was approved.
import time
import server/backend { User }
import ../share/money { Fjd, dollars }
import ../share/shares { Payer }
import ./access
import ./account { name_of }
import ./change { Answer, Request }
import ./state { State }

pub type Action =
  | requested(Request)
  | edited(was: Request, request: Request)
  | answered(Answer)
  | ordered(total: Fjd, boat: Text?)  // A charter has no boat's name.
  | took_back
  | canceled_sailing(boat: Text)
  | withdrew
  | joined(day: time.Date)  // a shared charter
  | moved_boat(was: time.Date, day: time.Date)
  | left(Departure)
  | ordered_aboard(total: Fjd, part: Fjd)
  // Earlier releases saved these in place of `requested` and `edited`.
  | entered(title: Text, cost: Fjd)
  | revised(title: Text, cost: Fjd)

// Why a change left its shared charter.
pub type Departure = taken_off | withdrawn | has_sailing | too_far_off | wrong_day | ended

pub data Event {
  at: Moment,
  user_id: Text,
  action: Action,

  // What everyone in the line was called at the time, by id. Earlier releases saved none.
  names: Map<Text, Text> = Map(),
}

pub fn Action.payers(self) -> List<Payer> {
  match self {
    :requested(request) => request.payers
    :edited(was, request) => was.payers + request.payers
    else => []
  }
}

// The page writes a day, so that this query needn't be run again as time passes.
pub type Value = words(Text) | day(time.Date)

// One field of a request, or a shared charter's day. `was` is none if that's first given here.
pub data Detail { key label: Text, was: Value?, value: Value }

pub data ShownEvent { at: Moment, text: Text, details: List<Detail> }

// Lists the oldest first.
export query list(user: User, db: State, change_id: Text) -> List<ShownEvent> {
  access.viewer(user).history(db, change_id).map(event => show(db, event))
}

fn show(db: State, event: Event) -> ShownEvent {
  ShownEvent {
    at: event.at,
    text: "{event.name(db, event.user_id)} {describe(event.action)}",
    details: event.details(db),
  }
}

fn Event.name(self, db: State, id: Str) -> Text {
  then = @names.get(id) else return name_of(db, id)

  // Someone whose invitation has been deleted has no name today.
  if db.names.get(id) is some(today) and today != then { "{then}, now {today}," } else { then }
}

fn describe(action: Action) -> Text {
  match action {
    :requested(_) => "entered it"
    :edited(_, _) => "edited it"
    :entered(title, cost) => "entered “{title}” at {dollars(cost)}"
    :revised(title, cost) => "edited it to “{title}” at {dollars(cost)}"
    :answered(:approved(share)) if share.charter > 0 =>
      "approved {dollars(share.total())}, with a charter fee"
    :answered(:approved(share)) => "approved {dollars(share.total())}"
    :answered(:declined(reason)) if reason.is_blank() => "declined"
    :answered(:declined(reason)) => "declined: “{reason}”"
    :ordered(total, some(boat)) => "ordered it on {boat}, for {dollars(total)}"
    :ordered(total, none) => "ordered it by charter, for {dollars(total)}"
    :ordered_aboard(total, part) =>
      "ordered it on a shared charter, for {dollars(total)}, with {dollars(part)} of the fee"
    :took_back => "took back the order"
    :canceled_sailing(boat) => "canceled the sailing of {boat}, which took back the order"
    :withdrew => "withdrew it"
    :joined(_) => "put it on a shared charter"
    :moved_boat(_, _) => "moved its shared charter"
    :left(departure) => "took it off the shared charter{cause(departure)}"
  }
}

// None of these tells of another change.
table cause(departure: Departure) -> Str {
  :taken_off   => ""
  :withdrawn   => ", since it's withdrawn"
  :has_sailing => ", since a sailing can bring it"
  :too_far_off => ", since it's needed more than 30 days ahead"
  :wrong_day   => ", since the boat's day is outside its days"
  :ended       => ", which has ended"
}

table RequestField | label: Str {
  title            | "Title"
  notes            | "Notes"
  cargo            | "Cargo"
  needed_by        | "Needed by"
  not_before       | "Not before"
  cost             | "Cost"
  payers           | "Payers"
}

fn Event.details(self, db: State) -> List<Detail> {
  match @action {
    :requested(request) => RequestField.all.map(field => Detail {
      label: field.label,
      was: none,
      value: @value(db, field, request),
    })
    :edited(was, request) => RequestField.all.filter_map(field => {
      (earlier, value) = (@value(db, field, was), @value(db, field, request))

      // Two payers may have the same name.
      is_changed = if field is :payers { was.payers != request.payers } else { earlier != value }
      if is_changed { Detail { label: field.label, was: earlier, value } } else { none }
    })
    :joined(day) => [Detail { label: "Boat's day", was: none, value: :day(day) }]
    :moved_boat(was, day) => [Detail { label: "Boat's day", was: :day(was), value: :day(day) }]
    else => []
  }
}

fn Event.value(self, db: State, field: RequestField, request: Request) -> Value {
  // A new field won't compile until it's here.
  Request { title, notes, need, cost, payers } = request
  match field {
    :title => :words("“{title}”")
    :notes => :words(if notes.is_empty() { "none" } else { "“{notes}”" })
    :cargo => :words(need.cargo.label)
    :needed_by => :day(need.needed_by)
    :not_before => if need.not_before is some(first_day) { :day(first_day) } else { :words("none") }
    :cost => :words(dollars(cost))
    :payers => :words(payers.map(payer => @payer_text(db, payer)).join("; "))
  }
}

fn Event.payer_text(self, db: State, payer: Payer) -> Text {
  "{@name(db, payer.id)} with {payer.parts.with_noun("part", "parts")}"
}
