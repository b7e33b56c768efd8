// Short accounts of open changes, for the first screen.
import locale
import ../../share/money { dollars }
import ../../src/absentees { Absentee }
import ../../src/shown { ShownChange, ShownShare }
import ./change_parts { AbsentPayers }
import ./dates { day_text, moment_text }
import ./parts { CargoIcon }

pub view ChangeList(title: Str, changes: [ShownChange]) {
  <Group title={title} count={changes.size}>
    for change in changes { <li><ChangeSummary change={change}/></li> }
  </Group>
}

pub view Group(title: Str, count: Int, children: view(), ...div) {
  if count == 0 { return }
  <div class="stack group" ...>
    <h2>{title} " " <span class="badge">"{count}"</span></h2>
    <ul class="list card">children()</ul>
  </div>
}

pub view ChangeSummary(change: ShownChange, absentees: [Absentee] = []) {
  <div class="summary">
    <span class="buoy"><CargoIcon cargo={change.request.need.cargo}/></span>
    <div>
      <a href="/changes/{change.id}">{change.request.title}</a>
      <small class="progress-text">"{change.couple} · {progress(change)}"</small>
      <small
        class="route"
        class.chartered={change.passage is some(:by_charter(_, _) | :by_shared_charter(_, _, _))}
      >
        {route(change)}
      </small>
      <AbsentPayers shares={change.shares} absentees={absentees}/>
    </div>
    <span class="end">
      <strong class="number">{dollars(change.total)}</strong><span class="muted">" in all"</span>
    </span>
  </div>
}

fn progress(change: ShownChange) -> Text {
  declined = change.shares.filter(it => it.standing is :declined).map(name_or_you)
  awaited = change.shares.filter(it => it.standing is not :agreed).map(name_or_you)
  match change.terms.status {
    :ordered => "Ordered"
    :overdue => "Its day has passed"
    :declined => "Declined by {locale.list(declined)}"
    :awaiting_new_day => "The boat's day has passed"
    :awaiting_others => "Waiting for others on the shared charter"
    _ if not awaited.is_empty() => "Waiting for {locale.list(awaited)}"
    else => "Everyone has agreed"
  }
}

pub fn name_or_you(shown: ShownShare) -> Text {
  if shown.is_mine { "you" } else { shown.name }
}

fn route(change: ShownChange) -> Text {
  match change.passage {
    some(:by_sailing(sailing)) =>
      "{sailing.boat}, if ordered by {moment_text(sailing.deadline())} Fiji time"
    some(:by_charter(fee, _)) =>
      "Includes a {dollars(fee)} charter, to be here by {day_text(change.request.need.needed_by)}"
    some(:by_shared_charter(day, whole_fee, part)) =>
      "Includes {dollars(part)} of a {dollars(whole_fee)} charter, shared on {day_text(day)}"
    some(:no_boat_yet(fee_day)) =>
      "There's no boat yet. A charter fee would start on {day_text(fee_day)}."
    none => ""
  }
}
