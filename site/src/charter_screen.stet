// One shared charter, for a manager or the couple.
import ../../share/money { dollars }
import ../../src/account
import ../../src/shared_charters
import ./change_lists { ChangeSummary }
import ./change_parts { StatusBadge }
import ./charter_buttons { CharterButtons }
import ./dates
import ./desk_items { DeskItem }
import ./layout { Shell }
import ./parts { BackLink }

view CharterScreen(id: Text) at "/charters/{id}" in Shell {
  live aboard = await Server.shared_charters.one(id)
  live is_manager = await Server.account.is_manager()
  live charter = DeskItem { id, changes: @aboard }

  berth = @charter.berth() else return
  first = @aboard[0]

  <title>"Shared charter"</title>
  <header>
    <hgroup>
      <BackLink href="/weddings/{first.wedding_id}" label={first.couple}/>
      <h1>"Shared charter on {dates.day_text(berth.day)}"</h1>
      <p class="row">
        <StatusBadge status={@charter.status()}/>
        if @charter.status() is :ready | :waiting | :declined {
          <span class="held-up">{@charter.progress()}</span>
        }
      </p>
    </hgroup>
    if @is_manager { <CharterButtons charter={@charter}/> }
  </header>
  <div class="card stack">
    <h2>"On board"</h2>
    <ul class="list aboard">
      for change in @aboard { <li><ChangeSummary change={change}/></li> }
    </ul>
    <p class="sum">
      <span>
        "{dollars(@charter.total() - @charter.fee())} plus one {dollars(@charter.fee())} charter fee"
      </span>
      <strong>{dollars(@charter.total())}</strong>
    </p>
  </div>
}
