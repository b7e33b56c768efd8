// The timetable of supply boats.
import icons { Icon }
import widgets/relative_time { RelativeTime }
import widgets/tabs
import ../../share/boats { Cargo }
import ../../share/fiji_time
import ../../src/sailings { ListedSailing }
import ./layout { Shell }
import ./parts { CargoIcon, DateTile }
import ./sailing_forms { NewSailingDialog }

table Period | label: Str | if_empty: Str {
  coming     | "Coming"   | "No boats are due. Until you list one, every change needs a charter."
  past       | "Past"     | "No boats have arrived yet."
}

view SailingsScreen(edit period: Period = :coming) at "/sailings" in Shell {
  live timetable = await Server.sailings.list()
  live shown = match @period {
    :coming => @timetable.filter(listed => listed.phase is not :arrived)
    :past => @timetable.filter(listed => listed.phase is :arrived).reversed()
  }

  var is_adding = false

  <title>"Sailings"</title>
  <header>
    <hgroup>
      <h1>"Sailings"</h1>
      <p>"Each change goes on the last boat that can bring it. Times are Fiji time."</p>
    </hgroup>
    <button class="primary" on.click={@is_adding = true}>
      <Icon name={icons.plus}/>"Add a sailing"
    </button>
  </header>
  if @is_adding { <NewSailingDialog on.close={@is_adding = false}/> }

  <tabs.Tabs
    id="period"
    aria-label="Period"
    items={Period.all}
    selected={@period}
    on.select={@period = value}
  >
    view label(item) { {item.label} }
  </tabs.Tabs>
  <tabs.Panel id="period" class="stack">
    if @shown.is_empty() { <p class="empty">{@period.if_empty}</p> }
    for listed in @shown { <SailingCard listed={listed}/> }
  </tabs.Panel>
}

view SailingCard(listed: ListedSailing) {
  live sailing = listed.sailing
  live deadline = fiji_time.moment_text(@sailing.deadline())

  <article class="card sailing" class.closed={listed.phase is not :taking_orders}>
    <DateTile day={@sailing.arrives_on}/>
    <div class="sailing-facts">
      <h2>{@sailing.boat}</h2>
      <p>
        if listed.phase is :taking_orders {
          <span class="deadline">"Orders close {@deadline}"</span>
          <span class="muted">" · " <RelativeTime at={@sailing.deadline()}/></span>
        } else {
          <span class="deadline muted">"Orders closed {@deadline}"</span>
        }
      </p>
      <p class="cargoes">
        for cargo in Cargo.all if @sailing.carries.has(cargo) {
          <span class="cargo"><CargoIcon cargo={cargo}/>{cargo.label}</span>
        }
      </p>
    </div>
  </article>
}
