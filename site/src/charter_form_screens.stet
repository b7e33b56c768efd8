// Where a manager makes or alters a shared charter. `offer` is the id of one that the desk made.
//
// A preset is worked out again whenever what it reads changes, so each form keeps its offer in a
// var.
import calls { Edit }
import editing { Draft }
import router
import ../../share/money { Price, dollars }
import ../../share/shares { split }
import ../../share/sharing
import ../../src/changes
import ../../src/sailings
import ../../src/setbacks
import ../../src/shared_charters { Plan }
import ../../src/shown { ShownChange }
import ../../src/weddings
import ./dates { day_text }
import ./known_setbacks { known_setbacks }
import ./layout { Field, Shell }
import ./offers { Offer, is_late }
import ./parts { BackLink, FormButtons }
import ./taking_back { overdue_warning }

view NewCharterScreen(id: Text, offer: Text = "") at "/weddings/{id}/new-charter" in Shell {
  live listed = await Server.weddings.one(id)
  live book = await Server.changes.list(id)
  live fee = await Server.sailings.charter_fee()
  live known_at_first = await Server.setbacks.line_counts(id)
  live known = known_setbacks(id, @known_at_first)
  var offered = offer_named(offer, @book)
  var draft = Draft<Plan>.blank().preset((edit new) => {
    if @offered is some(found) {
      new.set(Plan { day: found.day, change_ids: found.late_ids() })
    }
  })

  fn save(plan: Plan) {
    charter_id = await @known.send(it => await Server.shared_charters.make(id, plan, known: it))
    router.push("/charters/{charter_id}")
  }

  <title>"Share a charter"</title>
  <hgroup>
    <BackLink href="/weddings/{id}" label={@listed.wedding.couple}/>
    <h1>"Share a charter"</h1>
    <p>"One {dollars(@fee)} fee is divided among the changes, in proportion to their costs."</p>
  </hgroup>
  <form class="change-form" edits={edit @draft} key={id} on.submit={await save(form)}>
    <PlanFields plan={edit @draft} book={@book} fee={@fee}/>
    <FormButtons save="Share the charter" on.cancel={router.push("/")}/>
  </form>
}

view EditCharterScreen(
  wedding_id: Text,
  id: Text,
  offer: Text = "",
) at "/weddings/{wedding_id}/edit-charter/{id}" in Shell {
  live saved = await Server.shared_charters.saved_plan(id)
  live book = await Server.changes.list(wedding_id)
  live fee = await Server.sailings.charter_fee()
  live known_at_first = await Server.setbacks.line_counts(wedding_id)
  live known = known_setbacks(wedding_id, @known_at_first)
  var offered = offer_named(offer, @book)
  var draft = Draft.of(@saved).preset((edit new) => {
    if @offered is some(found) and found.charter?.id == id { new.set(added_to(@saved, found)) }
  })

  fn save(edited: Edit<Plan>) {
    is_ending = @draft.change_ids.size < 2
    await @known.send(it => await Server.shared_charters.alter(id, edited, known: it))
    if is_ending { router.push("/") } else { router.push("/charters/{id}") }
  }

  <title>"Edit the shared charter"</title>
  <hgroup>
    <BackLink href="/charters/{id}" label="Shared charter"/>
    <h1>"Edit the shared charter"</h1>
    <p>"Anyone whose share goes up is asked again. Moving the boat's day asks nobody again."</p>
    if ticked(@book, @saved.change_ids).any(change => change.terms.status is :overdue) {
      <p>{overdue_warning}</p>
    }
  </hgroup>
  <form class="change-form" edits={edit @draft} key={id} on.submit={await save(form)}>
    <PlanFields plan={edit @draft} book={@book} fee={@fee} charter_id={id}/>
    <FormButtons save="Save" on.cancel={router.push("/charters/{id}")}/>
  </form>
}

fn offer_named(id: Str, book: [ShownChange]) -> Offer? {
  offers.find(book, dates.today).first_where(offer => offer.late.any(change => change.id == id))
}

// Whatever another manager has done to the load or the day since the offer was made stands.
fn added_to(saved: Plan, offer: Offer) -> Plan {
  Plan {
    day: if saved.day == offer.charter?.berth()?.day { offer.day } else { saved.day },
    change_ids: saved.change_ids + offer.late_ids().filter(id => not saved.change_ids.has(id)),
  }
}

// `book` has the newest first, and `charter_id` is none for a new charter.
view PlanFields(edit plan: Draft<Plan>, book: [ShownChange], fee: Price, charter_id: Text? = none) {
  live chosen = ticked(book, @plan.change_ids.value() else [])
  live latest = sharing.latest_day(@chosen.map(change => change.request.need), dates.today)
  var is_day_typed = false

  // A new charter's day follows what's ticked, until the manager has chosen one.
  fn suggest_day() {
    if charter_id is not none or @is_day_typed { return }
    needs = ticked(book, @plan.change_ids.value() else []).map(change => change.request.need)
    if sharing.latest_day(needs, dates.today) is some(day) { @plan.day.set(day) }
  }

  // One that's ticked stays listed whatever becomes of it, so that it can be unticked.
  fn is_listed(change: ShownChange) -> Bool {
    is_late(change)
      or (charter_id is not none and change.terms.berth?.charter_id == charter_id)
      or @chosen.any(it => it.id == change.id)
  }

  <div class="card stack">
    <fieldset class="load">
      <legend>"On board"</legend>
      for change in book.reversed() if is_listed(change) {
        <label>
          <input
            type="checkbox"
            aria-label={change.request.title}
            value={change.id}
            checked={edit @plan.change_ids}
            on.change={suggest_day()}
          />
          <span>{change.request.title} <small class="muted">{facts(change)}</small></span>
        </label>
      }
    </fieldset>
    <Field
      label="The boat arrives on"
      type="date"
      value={edit @plan.day}
      on.input={@is_day_typed = true}
      required
    />
    if @latest is some(day) {
      <p class="muted">"The latest day that suits them all is {day_text(day)}."</p>
    } else if @chosen.size > 0 {
      <p class="alert warning">"No day from today on suits them all."</p>
    }
  </div>
  <aside class="card stack preview">
    <h2>"What they'll be asked"</h2>
    if @chosen.size >= 2 {
      <SharesPreview aboard={@chosen} fee={fee}/>
    } else if charter_id is none {
      <p class="muted">"Choose two or more changes, to see everyone's shares."</p>
    } else {
      <p class="alert warning">
        "With fewer than two changes, this ends, and each pays a whole fee."
      </p>
    }
  </aside>
}

// Lists the oldest first, as the server does when it divides the fee.
fn ticked(book: [ShownChange], ids: [Text]) -> List<ShownChange> {
  book.filter(change => ids.has(change.id)).reversed()
}

fn facts(change: ShownChange) -> Text {
  need = change.request.need
  from = need.not_before.map(day => Text(", not before {day_text(day)}")) else ""
  "{dollars(change.request.cost)}, needed by {day_text(need.needed_by)}{from}"
}

view SharesPreview(aboard: [ShownChange], fee: Price) {
  parts = sharing.divide_fee(fee, aboard.map(change => change.request.cost))

  for i, change in aboard {
    <div class="portion">
      <h3>
        {change.request.title} " " <small class="muted">"{dollars(parts[i])} of the fee"</small>
      </h3>
      <ul class="list">
        for j, share in split(change.request.cost, parts[i], change.request.payers) key j {
          <li>
            <div>{change.shares.get(j)?.name else ""}</div>
            <span class="number">{dollars(share.total())}</span>
          </li>
        }
      </ul>
    </div>
  }
  <p class="sum">
    <span>"Total"</span><strong>{dollars(aboard.sum(change => change.request.cost) + fee)}</strong>
  </p>
}
