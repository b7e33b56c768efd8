// Who is in a wedding. A manager adds, edits and removes them here.
import avatar { Avatar }
import editing { Draft }
import icons { Icon }
import widgets/dialog { Dialog }
import ../../src/family { Guest, Relative }
import ./layout { Field }
import ./parts { FormButtons }

pub view FamilyPanel(wedding_id: Text, relatives: [Relative], is_manager: Bool) {
  var is_adding = false

  if relatives.is_empty() {
    <p class="empty">"Add the couple, and each relative who may pay for a change."</p>
  } else {
    <ul class="list card family">
      for relative in relatives {
        <RelativeRow wedding_id={wedding_id} relative={relative} is_manager={is_manager}/>
      }
    </ul>
  }
  if is_manager {
    <p><button on.click={@is_adding = true}><Icon name={icons.user_plus}/>"Add someone"</button></p>
  }
  if @is_adding {
    <NewcomerDialog wedding_id={wedding_id} on.close={@is_adding = false}/>
  }
}

view RelativeRow(wedding_id: Text, relative: Relative, is_manager: Bool) {
  var is_editing = false

  fn remove() {
    if await dialog.confirm(
      "Remove {relative.name} from this wedding?",
      accept: "Remove",
      is_destructive: true,
    ) {
      await Server.family.remove(wedding_id, relative.id)
    }
  }

  <li>
    <Avatar name={relative.name}/>
    <div><strong>{relative.name}</strong><small>{relative.guest.relation}</small></div>
    if relative.guest.place is :couple { <span class="badge primary">"Couple"</span> }
    if is_manager {
      <button class="ghost icon" aria-label="Edit {relative.name}" on.click={@is_editing = true}>
        <Icon name={icons.pencil}/>
      </button>
      <button class="ghost icon" aria-label="Remove {relative.name}" on.click={await remove()}>
        <Icon name={icons.trash_2}/>
      </button>
    }
    if @is_editing {
      <EditRelativeDialog
        wedding_id={wedding_id}
        relative={relative}
        on.close={@is_editing = false}
      />
    }
  </li>
}

view NewcomerDialog(wedding_id: Text, on.close) {
  var draft = Draft.of(Guest { place: :relative, relation: "" })

  <Dialog aria-label="Add to the family" on.close={on.close()}>
    <form
      edits={edit @draft}
      key={wedding_id}
      on.submit={
        await Server.family.add(wedding_id, form)
        on.close()
      }
    >
      <h2>"Add to the family"</h2>
      <p class="muted">
        "If they have no account yet, they're emailed a link to choose a password."
      </p>
      <Field label="Name" name="name" required autocomplete="off" autofocus/>
      <Field label="Email" name="email" type="email" required autocomplete="off"/>
      <GuestFields guest={edit @draft}/>
      <FormButtons save="Add" on.cancel={on.close()}/>
    </form>
  </Dialog>
}

view EditRelativeDialog(wedding_id: Text, relative: Relative, on.close) {
  var draft = Draft.of(relative.guest)

  <Dialog aria-label={relative.name} on.close={on.close()}>
    <form
      edits={edit @draft}
      key={relative.id}
      on.submit={
        await Server.family.update(wedding_id, relative.id, form)
        on.close()
      }
    >
      <h2>{relative.name}</h2>
      <GuestFields guest={edit @draft}/>
      <FormButtons save="Save" on.cancel={on.close()}/>
    </form>
  </Dialog>
}

view GuestFields(edit guest: Draft<Guest>) {
  <Field label="Relation" placeholder="Mother of the bride" value={edit @guest.relation}/>
  <label>
    "They are"
    <select value={edit @guest.place}>
      <option value="relative">"A relative, who sees what they pay for"</option>
      <option value="couple">"One of the couple, who sees everything"</option>
    </select>
  </label>
}
