// The timetable's dialogs.
import editing { Draft }
import widgets/dialog { Dialog }
import ../../share/boats { Cargo, Sailing }
import ../../share/money { Price }
import ../../share/planning { charter_days }
import ../../src/sailings { ListedSailing }
import ./layout { Field }
import ./parts { FormButtons }

// Most boats keep a weekly round, so the form can start from a `suggestion`.
pub view NewSailingDialog(suggestion: Sailing? = none, on.close) {
  var at_first = suggestion  // The preset would otherwise follow someone else's edit.
  var draft = Draft<Sailing>.blank().preset((edit new) => {
    if @at_first is some(sailing) { new.set(sailing) } else { new.carries.set(Cargo.all) }
  })

  <Dialog aria-label="New sailing" on.close={on.close()}>
    <form
      edits={edit @draft}
      key={1}
      on.submit={
        _ = await Server.sailings.add(form)
        on.close()
      }
    >
      <h2>"New sailing"</h2>
      <SailingFields sailing={edit @draft}/>
      <FormButtons save="Add sailing" on.cancel={on.close()}/>
    </form>
  </Dialog>
}

pub view EditSailingDialog(listed: ListedSailing, on.close) {
  var draft = Draft.of(listed.sailing)

  <Dialog aria-label="Edit the sailing" on.close={on.close()}>
    <form
      edits={edit @draft}
      key={listed.id}
      on.submit={
        await Server.sailings.update(listed.id, form)
        on.close()
      }
    >
      <h2>"Edit the sailing"</h2>
      <SailingFields sailing={edit @draft}/>
      <FormButtons save="Save" on.cancel={on.close()}/>
    </form>
  </Dialog>
}

pub view CharterFeeDialog(fee: Price, on.close) {
  var draft = Draft.of(fee)

  <Dialog aria-label="Charter fee" on.close={on.close()}>
    <form
      edits={edit @draft}
      key={1}
      on.submit={
        await Server.sailings.set_charter_fee(form)
        on.close()
      }
    >
      <h2>"Charter fee"</h2>
      <p class="muted">
        "It's added to each open change that no sailing can bring, once it's needed within {charter_days} days. If you raise it, their payers are asked again."
      </p>
      <Field label="Fee (FJ$)" inputmode="decimal" value={edit @draft} required autofocus/>
      <FormButtons save="Save" on.cancel={on.close()}/>
    </form>
  </Dialog>
}

view SailingFields(edit sailing: Draft<Sailing>) {
  <div class="pair">
    <Field label="Boat" value={edit @sailing.boat} required autofocus/>
    <Field label="Arrives on" type="date" value={edit @sailing.arrives_on} required/>
    <Field label="Orders close on" type="date" value={edit @sailing.closes_on} required/>
    <Field label="At (Fiji time)" type="time" value={edit @sailing.closes_at} required/>
  </div>
  <fieldset>
    <legend>"Carries"</legend>
    for cargo in Cargo.all {
      <label>
        <input type="checkbox" value={cargo.name} checked={edit @sailing.carries}/>
        {cargo.label}
      </label>
    }
  </fieldset>
}
