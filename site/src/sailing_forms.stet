// The timetable's dialogs.
import editing { Draft }
import widgets/dialog { Dialog }
import ../../share/boats { Cargo, Sailing }
import ../../src/sailings
import ./layout { Field }
import ./parts { FormButtons }

pub view NewSailingDialog(on.close) {
  var draft = Draft<Sailing>.blank().preset((edit new) => new.carries.set(Cargo.all))

  <Dialog aria-label="New sailing" on.close={on.close()}>
    <form
      edits={edit @draft}
      key={1}
      on.submit={
        _ = await Server.sailings.add(form)
        on.close()
      }
    >
      <h2>"New sailing"</h2>
      <SailingFields sailing={edit @draft}/>
      <FormButtons save="Add sailing" on.cancel={on.close()}/>
    </form>
  </Dialog>
}

view SailingFields(edit sailing: Draft<Sailing>) {
  <div class="pair">
    <Field label="Boat" value={edit @sailing.boat} required autofocus/>
    <Field label="Arrives on" type="date" value={edit @sailing.arrives_on} required/>
    <Field label="Orders close on" type="date" value={edit @sailing.closes_on} required/>
    <Field label="At (Fiji time)" type="time" value={edit @sailing.closes_at} required/>
  </div>
  <fieldset>
    <legend>"Carries"</legend>
    for cargo in Cargo.all {
      <label>
        <input type="checkbox" value={cargo.name} checked={edit @sailing.carries}/>
        {cargo.label}
      </label>
    }
  </fieldset>
}
