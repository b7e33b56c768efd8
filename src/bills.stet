// Each person's running bill. It's worked out from the changes, and never saved.
import calls
import server/backend { Now, User }
import ../share/boats { Cargo }
import ../share/money { Fjd }
import ../share/shares { Share }
import ./access { Viewer }
import ./account { name_of }
import ./change { Conditions, Standing, Status }
import ./change_rules
import ./state { Entry, State }

// Only what's `charged` is owed. The other two show where the bill may be heading.
pub type Heading = charged | approved | asked

pub data Line { key change_id: Text, title: Text, cargo: Cargo, share: Share, heading: Heading }

pub data Bill {
  wedding_id: Text,
  couple: Text,
  person_id: Text,
  name: Text,
  lines: List<Line>,
  charged: Fjd,
  approved: Fjd,
  asked: Fjd,
}

// Lists the bills of one wedding that the user may see.
export query list(user: User, db: State, now: Now, wedding_id: Text) -> List<Bill> {
  bills_in(db, access.viewer(user), wedding_id, db.conditions(now))
}

export query one(user: User, db: State, now: Now, wedding_id: Text, person_id: Text) -> Bill {
  visible = bills_in(db, access.viewer(user), wedding_id, db.conditions(now))
  visible.first_where(bill => bill.person_id == person_id)
    else fail calls.not_found("That isn't your bill.")
}

pub fn bills_in(db: State, viewer: Viewer, wedding_id: Str, conditions: Conditions) -> List<Bill> {
  couple = viewer.wedding(db, wedding_id).couple
  entries = viewer.changes_in(db, wedding_id)
  viewer.billed_people(db, wedding_id).map(person_id => {
    lines = entries.filter_map(entry => line_for(person_id, entry, conditions))
    Bill {
      wedding_id,
      couple,
      person_id,
      name: name_of(db, person_id),
      charged: total_under(:charged, lines),
      approved: total_under(:approved, lines),
      asked: total_under(:asked, lines),
      lines,
    }
  })
}

fn line_for(person_id: Str, entry: Entry, conditions: Conditions) -> Line? {
  // A person is charged for a change exactly when it's ordered and they're one of its payers.
  claim (result?.heading == :charged)
    == (entry.change.stage is :ordered(_) and entry.change.request.is_paid_by(person_id))

  // If the order keeps the store's rule, the bill has no more than this very person approved.
  claim if result is some(line)
      and line.heading is :charged
      and change_rules.charges_are_approved(entry.change) {
    entry.change.answers.get(person_id) is some(:approved(approved))
      and line.share.total() <= approved.total()
  }

  request = entry.change.request
  share = try request.share_of(person_id, try entry.change.quote(conditions))
  heading =
    try heading_for(entry.change.status(conditions), entry.change.standing(person_id, share))
  Line { change_id: entry.id, title: request.title, cargo: request.need.cargo, share, heading }
}

table heading_for(status: Status, standing: Standing) -> Heading? {
  :ordered               | _         => :charged
  :withdrawn or :overdue | _         => none
  _                      | :declined => none
  _                      | :agreed   => :approved
  _                      | _         => :asked
}

fn total_under(heading: Heading, lines: [Line]) -> Fjd {
  lines.filter(line => line.heading == heading).sum(line => line.share.total())
}
