// A change's fields, and beside them the sailing and the shares that they'd come to.
import calls
import editing { Draft }
import text_search
import time
import widgets/combobox { MultiSelect, Option }
import ../../share/boats { Cargo }
import ../../share/money { Price, dollars }
import ../../share/planning { Need }
import ../../share/shares { Payer, Payers, split }
import ../../src/change { Request }
import ../../src/changes { Recosted }
import ../../src/family { Relative }
import ./change_parts { AfterWedding, Voyage }
import ./layout { Field }

// `saved` is none for a new change. `shared_id` is the change's id, if it's on a shared charter.
pub view ChangeFields(
  edit request: Draft<Request>,
  relatives: [Relative],
  wedding_day: time.Date,
  saved: Need? = none,
  shared_id: Text? = none,
) {
  live needed_by = @request.need.needed_by.value()
  live are_days_moved = saved is some(was)
    and (@needed_by != was.needed_by or @request.need.not_before.value() != was.not_before)

  <div class="card stack">
    <h2>"What's wanted"</h2>
    <Field
      label="Title"
      placeholder="20 more chairs for the beach"
      value={edit @request.title}
      required
    />
    <label>"Notes" <textarea value={edit @request.notes}></textarea></label>
    <div class="pair">
      <label>
        "Kind of cargo"
        <select value={edit @request.need.cargo}>
          for cargo in Cargo.all { <option value={cargo.name}>{cargo.label}</option> }
        </select>
      </label>
      <Field label="Cost (FJ$)" inputmode="decimal" value={edit @request.cost} required/>
      <Field label="Needed by" type="date" value={edit @request.need.needed_by} required/>
      <Field
        label="Not before (if it won't keep)"
        type="date"
        value={edit @request.need.not_before}
      />
    </div>
    if @needed_by is some(day) {
      <AfterWedding needed_by={day} wedding_day={wedding_day}/>
    }
    if @are_days_moved {
      <p class="alert warning">
        "Saving these days clears every answer, so everyone is asked again."
      </p>
    }
    <h2>"Who pays"</h2>
    <PayerFields payers={edit @request.payers} relatives={relatives}/>
  </div>
  <aside class="card stack preview">
    <h2>"What they'll be asked"</h2>
    if @request.need.value() is some(need) {
      <Preview
        need={need}
        cost={@request.cost.value()}
        payers={@request.payers.value()}
        relatives={relatives}
        shared_id={shared_id}
      />
    } else {
      <p class="muted">"Choose when it's needed, to see which boat can bring it."</p>
    }
  </aside>
}

view PayerFields(edit payers: Draft<Payers>, relatives: [Relative]) {
  var search = ""
  live chosen = @payers.map(payer => option_for(payer.id.text(), relatives))
  live offered = relatives
    .filter(relative => text_search.contains(relative.name, @search))
    .map(relative => Option { value: relative.id, label: relative.name })

  fn choose(options: [Option]) {
    @payers.retain(payer => options.any(option => option.value == payer.id.text()))
    for option in options {
      if not @payers.any(payer => payer.id.text() == option.value) {
        @payers.push(Draft.of(Payer { id: option.value }))
      }
    }
  }

  <div form-part={edit @payers}>
    <MultiSelect
      aria-label="Payers"
      placeholder="Add a payer"
      no_options="Nobody else is in this wedding's family."
      chosen={@chosen}
      options={@offered}
      on.search={@search = value}
      on.change={choose(value)}
    />
  </div>
  if @payers.size > 1 {
    <p class="muted">"Give each their parts, such as 2 and 1, or 60 and 40."</p>
    <div class="pair">
      for i, payer in @payers {
        <Field
          label="Parts for {option_for(payer.id.text(), relatives).label}"
          inputmode="numeric"
          value={edit @payers[i].parts}
          required
        />
      }
    </div>
  }
}

fn option_for(id: Str, relatives: [Relative]) -> Option {
  Option {
    value: id,
    label: relatives.first_where(it => it.id == id)?.name else "Someone who has left",
  }
}

view Preview(need: Need, cost: Price?, payers: Payers?, relatives: [Relative], shared_id: Text?) {
  live edited = shared_id.map(change_id => Recosted { change_id, cost: cost else 0 })
  live latest = Server.changes.preview(need, @edited)
  live planned = calls.keep_previous(@latest)

  passage = @planned.value else return

  <Voyage passage={passage} need={need}/>
  if passage is :by_shared_charter(_, _, _) {
    <p class="muted">"A new cost also moves the other changes' parts of the fee."</p>
  } else if shared_id is not none {
    <p class="alert warning">"Saving this takes it off its shared charter."</p>
  }
  if cost is some(amount) and payers is some(everyone) {
    fee: Price = if passage is :by_charter(charged, _) | :by_shared_charter(_, _, charged) {
      charged
    } else {
      0
    }
    <ul class="list">
      for i, share in split(amount, fee, everyone) key i {
        <li>
          <div>{option_for(everyone[i].id, relatives).label}</div>
          <span class="number">{dollars(share.total())}</span>
        </li>
      }
    </ul>
    <p class="sum"><span>"Total"</span><strong>{dollars(amount + fee)}</strong></p>
  }
}
