// Finds the late changes that could share a boat.
import time
import ../../share/money { Fjd }
import ../../share/planning { Need }
import ../../share/sharing
import ../../src/shown { ShownChange }
import ./desk_items { DeskItem }

// `late` would share a new charter on `day`, or else join `charter`. The id is one of theirs.
pub data Offer {
  key id: Text,
  late: List<ShownChange>,
  charter: DeskItem?,
  day: time.Date,
  saving: Fjd,
}

pub fn Offer.late_ids(self) -> List<Text> { @late.map(change => change.id) }

// Whether it pays a whole charter fee, and could share one instead.
pub fn is_late(change: ShownChange) -> Bool {
  change.passage is some(:by_charter(_, _)) and change.terms.status is not :ordered | :overdue
}

// A boat keeps its day for as long as that suits everything on it.
pub fn suggested_day(needs: [Need], kept: time.Date?, today: time.Date) -> time.Date? {
  if kept is some(day) and today <= day and needs.all(need => sharing.can_arrive(day, need)) {
    return day
  }

  sharing.latest_day(needs, today)
}

// Whatever is needed soonest takes along all that can come by then, which leaves the fewest boats.
pub fn find(changes: [ShownChange], today: time.Date) -> List<Offer> {
  var left = desk_items.gather(changes)
    .filter(
      item => is_late(item.changes[0])
        or (item.berth() is not none and item.status() is not :ordered)
    )
    .filter_map(item => (try sharing.latest_day(needs_of(item), today), item))
    .sorted_by(((latest, item)) => (latest, item.id[..]))
  var offers = List<Offer>()
  while not left.is_empty() {
    (day, wedding_id) = (left[0].0, copy left[0].1.changes[0].wedding_id)
    fitting = left
      .map(it => it.1)
      .filter(
        item => item.changes[0].wedding_id == wedding_id
          and needs_of(item).all(need => sharing.can_arrive(day, need))
      )
    charter = copy fitting.first_where(item => item.berth() is not none)
    late = fitting.filter(item => item.berth() is none).sorted_by(item => item.id[..])
    taken = Set.of(late.map(item => item.id))
    left.retain(((_, item)) => not taken.has(item.id) and item.id != charter?.id)

    boats_saved = if charter is none { late.size - 1 } else { late.size }
    if boats_saved == 0 { continue }
    needs = late.flat_map(needs_of) + (charter.map(needs_of) else [])
    offers.push(Offer {
      id: late[0].id,
      late: late.map(item => item.changes[0]),
      day: suggested_day(needs, charter?.berth()?.day, today) else panic("`day` suits them all"),
      saving: late[0].fee() * boats_saved,
      charter,
    })
  }

  offers
}

fn needs_of(item: DeskItem) -> List<Need> { item.changes.map(change => change.request.need) }
