// What a manager orders in one step: a change that's on its own, or all of a shared charter.
import locale
import ../../share/money { Fjd }
import ../../src/change { Status }
import ../../src/shown { ShownChange, ShownShare, Terms }
import ./change_lists { name_or_you }
import ../../share/sharing { Berth }

// `id` is the shared charter's, or else the one change's. The changes are oldest first.
pub data DeskItem { key id: Text, changes: List<ShownChange> }

// The items come in the order of their first changes.
pub fn gather(changes: [ShownChange]) -> List<DeskItem> {
  var by_id = Map<Text, List<ShownChange>>()
  for change in changes {
    by_id.get_or_insert(change.terms.berth?.charter_id else change.id, []).push(change)
  }

  by_id.map((id, aboard) => DeskItem { id, changes: aboard.sorted_by(change => change.id[..]) })
}

pub fn DeskItem.berth(self) -> Berth? { @changes[0].terms.berth }

pub fn DeskItem.terms(self) -> List<Terms> { @changes.map(change => change.terms) }

pub fn DeskItem.fee(self) -> Fjd { @total() - @changes.sum(change => change.request.cost) }

pub fn DeskItem.total(self) -> Fjd { @changes.sum(change => change.total) }

// This is the status of whichever change is furthest from being ordered.
pub fn DeskItem.status(self) -> Status {
  statuses = @changes.map(change => change.terms.status)
  worst_first: List<Status> = [:overdue, :awaiting_new_day, :declined, :waiting]
  worst_first.first_where(status => statuses.has(status)) else statuses[0]
}

// Says who or what holds up a shared charter.
pub fn DeskItem.progress(self) -> Text {
  match @status() {
    :ordered => "Ordered"
    :ready => "Everyone has agreed"
    :overdue | :awaiting_new_day => "The boat's day has passed"
    :declined => "Declined by {@names(it => it.standing is :declined)}"
    else => "Waiting for {@names(it => it.standing is not :agreed)}"
  }
}

// Someone who pays for several of the changes is named once.
fn DeskItem.names(self, is_named: fn(ShownShare) -> Bool) -> Text {
  named = @changes.flat_map(change => change.shares).filter(is_named)
  locale.list(Map.of(named, it => (copy it.payer_id, name_or_you(it))).values())
}
