// A manager's view of every open change, grouped by what has to happen next.
import icons { Icon }
import locale
import time
import widgets/relative_time { RelativeTime }
import ../../share/boat_days { charter_day, has_missed_charter }
import ../../share/money { dollars }
import ../../src/absentees { Absentee }
import ../../src/shown { ShownChange }
import ./change_lists { ChangeSummary, Group }
import ./charter_buttons { OrderCharterButton }
import ./dates
import ./desk_items { DeskItem }
import ./offers { Offer }
import ./order_buttons { OrderButton }

// `open` has the most urgent first.
pub view OrderDesk(open: [ShownChange]) {
  live listed = Server.absentees.list()
  live absent = @listed else []
  live items = desk_items.gather(open)
  live on_offer = offers.find(open, dates.today)

  <hgroup class="greeting">
    <h1>"Order desk"</h1>
    <NextDeadline open={open}/>
  </hgroup>
  if open.is_empty() {
    <div class="empty">
      <p>
        "No changes are open. List the " <a href="/sailings">"sailings"</a>
        ", and then enter changes under each " <a href="/weddings">"wedding"</a> "."
      </p>
    </div>
  }
  <Group class="offers" title="Could share a boat" count={@on_offer.size}>
    for offer in @on_offer { <OfferRow offer={offer}/> }
  </Group>
  <DeskGroup
    class="ready"
    title="Ready to order"
    items={@items.filter(it => it.status() is :ready)}
  />
  <DeskGroup
    class="stuck"
    title="Needs a new plan"
    absentees={@absent}
    items={@items.filter(it => it.status() is :declined | :overdue | :awaiting_new_day)}
  />
  <DeskGroup
    class="waiting"
    title="With the relatives"
    absentees={@absent}
    items={@items.filter(it => it.status() is :waiting)}
  />
  <DeskGroup
    class="boatless"
    title="Waiting for a sailing"
    absentees={@absent}
    items={@items.filter(it => it.status() is :awaiting_sailing)}
  />
}

view DeskGroup(title: Str, items: [DeskItem], absentees: [Absentee] = [], ...div) {
  <Group title={title} count={items.size} ...>
    for item in items {
      if item.berth() is some(berth) {
        <li class="shared-charter">
          <CharterSummary charter={item} day={berth.day}/>
          if item.status() is :ready { <OrderCharterButton charter={item}/> }
          <ul class="list aboard">
            for change in item.changes {
              <li><ChangeSummary change={change} absentees={absentees}/></li>
            }
          </ul>
        </li>
      } else {
        <li>
          <ChangeSummary change={item.changes[0]} absentees={absentees}/>
          if item.status() is :ready { <OrderButton change={item.changes[0]}/> }
        </li>
      }
    }
  </Group>
}

view CharterSummary(charter: DeskItem, day: time.Date) {
  <div class="summary">
    <span class="buoy"><Icon name={icons.sailboat}/></span>
    <div>
      <a href="/charters/{charter.id}">"Shared charter on {dates.day_text(day)}"</a>
      <small class="progress-text">"{charter.changes[0].couple} · {charter.progress()}"</small>
      <small class="route chartered">
        "{charter.changes.size} changes share one {dollars(charter.fee())} fee"
      </small>
    </div>
    <span class="end">
      <strong class="number">{dollars(charter.total())}</strong><span class="muted">" in all"</span>
    </span>
  </div>
}

view OfferRow(offer: Offer) {
  first = offer.late[0]
  (titles, day) =
    (locale.list(offer.late.map(change => change.request.title)), dates.day_text(offer.day))

  <li>
    <div class="summary">
      <span class="buoy"><Icon name={icons.piggy_bank}/></span>
      <div>
        <strong>"Save {dollars(offer.saving)} for {first.couple}"</strong>
        <small>
          match offer.charter?.berth() {
            none => "{titles} could share one charter on {day}."
            some(berth)
              if berth.day == offer.day => "{titles} could join the shared charter on {day}."
            some(_) => "{titles} could join the shared charter, if that's moved to {day}."
          }
        </small>
      </div>
    </div>
    if offer.charter is some(charter) {
      <a
        class="button"
        href="/weddings/{first.wedding_id}/edit-charter/{charter.id}?offer={offer.id}"
      >
        "Add to the charter"
      </a>
    } else {
      <a class="button" href="/weddings/{first.wedding_id}/new-charter?offer={offer.id}">
        "Share a charter"
      </a>
    }
  </li>
}

// A sailing wins a tie.
view NextDeadline(open: [ShownChange]) {
  live racing = open.filter(change => is_racing(change, dates.today))
  live next = @racing.min_by(it => (it.order_by, it.passage is not some(:by_sailing(_))))

  <p>
    if @next?.passage is some(:by_sailing(sailing)) {
      <StillToOrder
        count={@racing.count(it => it.passage == @next?.passage)}
        how="for {sailing.boat}"
      />
      " Its orders close " <RelativeTime at={sailing.deadline()}/>
      ", on {dates.moment_text(sailing.deadline())}."
    } else if @next is some(first) {
      due = @racing.filter(it => it.order_by == first.order_by)
      is_one_boat =
        first.terms.berth is not none and due.all(it => it.terms.berth == first.terms.berth)
      <StillToOrder
        count={due.size}
        how={if is_one_boat { "for a shared charter" } else { "by charter" }}
      />
      if is_one_boat { " Its deadline is " } else { " The deadline is " }
      <RelativeTime at={first.order_by}/>
      ", at the midnight that ends {dates.day_text(charter_day(first.request.need, first.terms.berth))}."
    } else {
      "No change is racing a boat's deadline."
    }
  </p>
}

view StillToOrder(count: Int, how: Str) {
  <strong>"{count.with_noun("change is", "changes are")} still to order {how}."</strong>
}

// Whether it has a boat whose deadline is still to come. A sailing that has closed is never
// planned.
fn is_racing(change: ShownChange, today: time.Date) -> Bool {
  match change.passage {
    some(:by_sailing(_)) => true
    some(:by_charter(_, _) | :by_shared_charter(_, _, _)) =>
      not has_missed_charter(change.request.need, change.terms.berth, today)
    some(:no_boat_yet(_)) | none => false
  }
}
