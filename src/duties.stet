// Who has to do what about the open changes, and what counts as news to them.
import server/members { Member }
import server/store
import ../share/money { Price }
import ./access
import ./change { Conditions, Status }
import ./shown { ShownChange, show }
import ./state { State }

const last_call = 24h

pub type Duty = answer | order | replan

// What someone has been told about one change. If any of this differs, they're told again.
pub data Notice {
  change_id: Text,
  revision: Int,
  duty: Duty,
  charter_fee: Price,
  answer_count: Int = 0,          // Once they've answered, what they were told before is done with.
  last_call_for: Moment? = none,  // the deadline, once that's near
  has_no_boat: Bool = false,
}

pub Notice is store.Row { removed = ["is_last_call"] }

// Lists them by change, oldest first. Someone who is disabled has none.
pub fn duties_of(member: Member, db: State, conditions: Conditions) -> List<(Duty, ShownChange)> {
  viewer = access.recipient(member) else return []
  var duties = List<(Duty, ShownChange)>()
  for entry in viewer.open_changes(db) {
    // One whose day has passed can't be answered or ordered, so it gives nobody a duty. Those pile
    // up over the years, and skipping them here saves planning each at every sweep.
    if entry.change.request.is_overdue(conditions.now) { continue }
    change = show(db, viewer, entry, conditions)
    if change.needs_my_answer { duties.push((:answer, change)) }
    if viewer.is_manager and managers_duty(change.terms.status) is some(duty) {
      duties.push((duty, change))
    }
  }

  duties
}

table managers_duty(status: Status) -> Duty? {
  :ready    => :order
  :declined => :replan
  else      => none
}

pub fn notices_of(duties: [(Duty, ShownChange)], now: Moment) -> List<Notice> {
  duties.map(((duty, change)) => Notice {
    change_id: change.id,
    revision: change.terms.revision,
    duty,
    charter_fee: change.terms.quote?.delivery.fee() else 0,
    answer_count: change.ask?.answer_count else 0,
    last_call_for: if change.order_by - now <= last_call { change.order_by } else { none },
    has_no_boat: change.passage is some(:no_boat_yet(_)),
  })
}
