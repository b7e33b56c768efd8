// One change: what it is, how it gets to the island, and who pays.
import ../../share/money { dollars }
import ../../src/absentees
import ../../src/changes
import ../../src/history { Detail, ShownEvent, Value }
import ../../src/shared_charters
import ../../src/shown { ShownChange }
import ./answer_box { AnswerBox }
import ./change_lists { ChangeSummary }
import ./change_parts { AbsentPayers, AfterWedding, StatusBadge, Voyage }
import ./dates
import ./layout { Shell }
import ./order_buttons { ManagerButtons }
import ./parts { BackLink, CargoIcon }
import ./shares_table { SharesTable }
import ../../src/account

view ChangeScreen(id: Text) at "/changes/{id}" in Shell {
  live change = await Server.changes.one(id)
  live events = await Server.history.list(id)
  live is_manager = await Server.account.is_manager()
  live request = @change.request
  live status = @change.terms.status

  <title>{@request.title}</title>
  <header>
    <hgroup>
      <BackLink href="/weddings/{@change.wedding_id}" label={@change.couple}/>
      <h1>{@request.title}</h1>
      <p class="row">
        <StatusBadge status={@status}/>
        <span class="cargo">
          <CargoIcon cargo={@request.need.cargo}/>{@request.need.cargo.label}
        </span>
      </p>
    </hgroup>
    if @is_manager { <ManagerButtons change={@change}/> }
  </header>
  if not @request.notes.is_blank() { <p class="notes">{@request.notes}</p> }
  <AfterWedding needed_by={@request.need.needed_by} wedding_day={@change.wedding_day}/>
  for shown in @change.shares if shown.standing is :declined {
    <p class="alert danger">
      if shown.reason.is_blank() {
        "{shown.name} declined."
      } else {
        "{shown.name} declined: “{shown.reason}”"
      }
    </p>
  }
  if @is_manager and @status is not :ordered | :withdrawn { <AbsenceAlerts change={@change}/> }
  if @change.ask is some(ask) {
    <AnswerBox title={@request.title} status={@status} ask={ask}/>
  }
  if @change.passage is some(passage) {
    <div class="card stack">
      <h2>"Getting it here"</h2>
      <Voyage passage={passage} need={@request.need} is_ordered={@status is :ordered}/>
    </div>
    <WhoPays change={@change}/>
    if @change.may_see_charter and @change.terms.berth is some(berth) {
      <OnTheSameBoat charter_id={berth.charter_id}/>
    }
  } else {
    <p class="empty">"This would have cost {dollars(@request.cost)}. Nobody is charged for it."</p>
  }
  <History events={@events}/>
}

// Only a manager may call this query.
view AbsenceAlerts(change: ShownChange) {
  live listed = Server.absentees.list()

  <AbsentPayers shares={change.shares} absentees={@listed else []}/>
}

// Only a manager and the couple may call this query.
view OnTheSameBoat(charter_id: Text) {
  live aboard = Server.shared_charters.one(charter_id)

  <div class="card stack">
    <h2>"On the " <a href="/charters/{charter_id}">"shared charter"</a></h2>
    <ul class="list aboard">
      for change in @aboard else [] { <li><ChangeSummary change={change}/></li> }
    </ul>
  </div>
}

view WhoPays(change: ShownChange) {
  <div class="card stack">
    <h2>"Who pays"</h2>
    <SharesTable shares={change.shares}/>
    <p class="sum">
      if change.passage is some(:by_charter(fee, _)) {
        <span>"{dollars(change.request.cost)} plus the {dollars(fee)} charter fee"</span>
      } else if change.passage is some(:by_shared_charter(_, _, part)) {
        <span>
          "{dollars(change.request.cost)} plus {dollars(part)} of the shared charter's fee"
        </span>
      } else {
        <span>"Total"</span>
      }
      <strong>{dollars(change.total)}</strong>
    </p>
  </div>
}

view History(events: [ShownEvent]) {
  <div class="card stack">
    <h2>"History " <small class="muted">"in Fiji time"</small></h2>
    <ol class="history">
      for i, happened in events key i {
        <li>
          <small class="muted">{dates.moment_text(happened.at)}</small>
          <div>
            <span>{happened.text}</span>
            if not happened.details.is_empty() {
              <dl>
                for detail in happened.details {
                  <dt>{detail.label}</dt><dd>{detail_text(detail)}</dd>
                }
              </dl>
            }
          </div>
        </li>
      }
    </ol>
  </div>
}

fn detail_text(detail: Detail) -> Text {
  was = detail.was else return value_text(detail.value)
  "{value_text(was)} → {value_text(detail.value)}"
}

fn value_text(value: Value) -> Text {
  match value {
    :words(text) => text
    :day(day) => dates.day_text(day)
  }
}
