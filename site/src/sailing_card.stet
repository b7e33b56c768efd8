// One sailing in the timetable, with what it's to carry.
import calls
import widgets/dialog
import widgets/relative_time { RelativeTime }
import ../../share/boats { Cargo }
import ../../src/sailings { ListedSailing, Load }
import ../../src/shown { ShownChange }
import ./change_parts { StatusBadge }
import ./dates
import ./parts { CargoIcon, DateTile }
import ./sailing_forms { EditSailingDialog, NewSailingDialog }

// `planned` are the open changes for which this is the last boat.
pub view SailingCard(listed: ListedSailing, planned: [ShownChange]) {
  live sailing = listed.sailing
  live deadline = dates.moment_text(@sailing.deadline())

  <article class="card sailing" class.closed={listed.phase is not :taking_orders}>
    <DateTile day={@sailing.arrives_on}/>
    <div class="sailing-facts">
      <h2>{@sailing.boat}</h2>
      <p>
        if listed.phase is :taking_orders {
          <span class="deadline">"Orders close {@deadline}"</span>
          <span class="muted">" · " <RelativeTime at={@sailing.deadline()}/></span>
        } else {
          <span class="deadline muted">"Orders closed {@deadline}"</span>
        }
      </p>
      <p class="cargoes">
        for cargo in Cargo.all if @sailing.carries.has(cargo) {
          <span class="cargo"><CargoIcon cargo={cargo}/>{cargo.label}</span>
        }
      </p>
    </div>
    if listed.phase is not :arrived { <SailingButtons listed={listed}/> }
    <Manifest orders={listed.orders} planned={planned}/>
  </article>
}

view Manifest(orders: [Load], planned: [ShownChange]) {
  if orders.is_empty() and planned.is_empty() { return }
  <ul class="list manifest">
    for load in orders {
      <li>
        <div><a href="/changes/{load.change_id}">{load.title}</a><small>{load.couple}</small></div>
        <StatusBadge status={:ordered}/>
      </li>
    }
    for change in planned {
      <li>
        <div>
          <a href="/changes/{change.id}">{change.request.title}</a><small>{change.couple}</small>
        </div>
        <StatusBadge status={change.terms.status}/>
      </li>
    }
  </ul>
}

view SailingButtons(listed: ListedSailing) {
  live decision = calls.deciding_on(listed)
  live name = "{listed.sailing.boat} on {dates.day_text(listed.sailing.arrives_on)}"
  var is_editing = false
  var is_repeating = false

  fn cancel() {
    effect = if listed.orders.is_empty() {
      "Nothing is ordered on it."
    } else {
      "{listed.orders.size.with_noun("order comes", "orders come")} off the bills, and will have to be placed again."
    }

    detail = "{effect} If a change then needs a charter, its payers are asked again."
    if await dialog.confirm(
      "Cancel {@name}?",
      detail,
      accept: "Cancel sailing",
      decline: "Keep it",
      is_destructive: true,
    ) {
      await Server.sailings.cancel(@decision.seen)
    }
  }

  <div class="row">
    <button class="ghost small" aria-label="Repeat {@name}" on.click={@is_repeating = true}>
      "Repeat"
    </button>
    <button class="ghost small" aria-label="Edit {@name}" on.click={@is_editing = true}>
      "Edit"
    </button>
    <button class="ghost small" aria-label="Cancel {@name}" on.click={await cancel()}>
      "Cancel"
    </button>
  </div>
  if @is_editing {
    <EditSailingDialog listed={listed} on.close={@is_editing = false}/>
  }
  if @is_repeating {
    <NewSailingDialog suggestion={listed.sailing.a_week_later()} on.close={@is_repeating = false}/>
  }
}
