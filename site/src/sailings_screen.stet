// The timetable of supply boats.
import icons { Icon }
import time
import widgets/tabs
import ../../share/money { dollars }
import ../../src/chartered { ListedCharter }
import ../../src/home
import ../../src/sailings { ListedSailing }
import ./charter_card { CharterCard }
import ./layout { Shell }
import ./sailing_card { SailingCard }
import ./sailing_forms { CharterFeeDialog, NewSailingDialog }

table Period | label: Str | if_empty: Str {
  coming     | "Coming"   | "No boats are due. Until you list one, every change waits or needs a charter."
  past       | "Past"     | "No boats have arrived yet."
}

type Boat = sailing(ListedSailing) | charter(ListedCharter)
data Arrival { key id: Text, day: time.Date, has_passed: Bool, boat: Boat }

// On any one day, the sailings come first.
fn arrivals(timetable: [ListedSailing], charters: [ListedCharter]) -> List<Arrival> {
  by_sailing = timetable.map(it => Arrival {
    id: it.id,
    day: it.sailing.arrives_on,
    has_passed: it.phase is :arrived,
    boat: :sailing(it),
  })

  by_charter = charters.map(it => Arrival {
    id: it.id,
    day: it.day,
    has_passed: it.has_passed,
    boat: :charter(it),
  })

  (by_sailing + by_charter).sorted_by(arrival => arrival.day)
}

view SailingsScreen(edit period: Period = :coming) at "/sailings" in Shell {
  live timetable = await Server.sailings.list()
  live charters = await Server.chartered.list()
  live fee = await Server.sailings.charter_fee()
  live open = await Server.home.open_changes()
  live shown = match @period {
    :coming => arrivals(@timetable, @charters).filter(it => not it.has_passed)
    :past => arrivals(@timetable, @charters).filter(it => it.has_passed).reversed()
  }

  var is_adding = false
  var is_setting_fee = false

  <title>"Sailings"</title>
  <header>
    <hgroup>
      <h1>"Sailings"</h1>
      <p>"Each change goes on the last boat that can bring it. Times are Fiji time."</p>
    </hgroup>
    <button on.click={@is_setting_fee = true}>
      <Icon name={icons.pencil}/>"Charter fee: {dollars(@fee)}"
    </button>
    <button class="primary" on.click={@is_adding = true}>
      <Icon name={icons.plus}/>"Add a sailing"
    </button>
  </header>
  if @is_setting_fee {
    <CharterFeeDialog fee={@fee} on.close={@is_setting_fee = false}/>
  }
  if @is_adding { <NewSailingDialog on.close={@is_adding = false}/> }

  <tabs.Tabs
    id="period"
    aria-label="Period"
    items={Period.all}
    selected={@period}
    on.select={@period = value}
  >
    view label(item) { {item.label} }
  </tabs.Tabs>
  <tabs.Panel id="period" class="stack">
    if @shown.is_empty() { <p class="empty">{@period.if_empty}</p> }
    for arrival in @shown {
      match arrival.boat {
        :sailing(listed) => {
          planned = @open.filter(change => change.terms.quote?.delivery == :by_sailing(listed.id))
          <SailingCard listed={listed} planned={planned}/>
        }
        :charter(listed) => <CharterCard listed={listed}/>
      }
    }
  </tabs.Panel>
}
