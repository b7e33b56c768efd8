// Who did what to a change, and when. It settles any later doubt about what was approved.
import server/backend { User }
import ../share/money { Fjd, dollars }
import ./access
import ./account { name_of }
import ./change { Answer }
import ./state { State }

pub type Action =
  | entered(title: Text, cost: Fjd)
  | revised(title: Text, cost: Fjd)
  | answered(Answer)
  | ordered(total: Fjd, boat: Text?)  // A charter has no boat's name.
  | took_back
  | canceled_sailing(boat: Text)
  | withdrew

pub data Event { at: Moment, user_id: Text, action: Action }

pub data ShownEvent { at: Moment, text: Text }

// Lists the oldest first.
export query list(user: User, db: State, change_id: Text) -> List<ShownEvent> {
  access.viewer(user).history(db, change_id).map(event => ShownEvent {
    at: event.at,
    text: "{name_of(db, event.user_id)} {describe(event.action)}",
  })
}

fn describe(action: Action) -> Text {
  match action {
    :entered(title, cost) => "entered “{title}” at {dollars(cost)}"
    :revised(title, cost) => "edited it to “{title}” at {dollars(cost)}"
    :answered(:approved(share)) if share.charter > 0 =>
      "approved {dollars(share.total())}, with a charter fee"
    :answered(:approved(share)) => "approved {dollars(share.total())}"
    :answered(:declined(reason)) if reason.is_blank() => "declined"
    :answered(:declined(reason)) => "declined: “{reason}”"
    :ordered(total, some(boat)) => "ordered it on {boat}, for {dollars(total)}"
    :ordered(total, none) => "ordered it by charter, for {dollars(total)}"
    :took_back => "took back the order"
    :canceled_sailing(boat) => "canceled the sailing of {boat}, which took back the order"
    :withdrew => "withdrew it"
  }
}
