// The dialogs of the list of accounts.
import editing { Draft }
import widgets/dialog { Dialog }
import ../../src/people { Person }
import ../../src/roles { Role }
import ./layout { Field }
import ./parts { FormButtons }

pub view InviteDialog(is_admin: Bool, on.close) {
  <Dialog aria-label="New invitation" on.close={on.close()}>
    <form
      on.submit={
        await Server.people.invite(form)
        on.close()
      }
    >
      <h2>"New invitation"</h2>
      <Field label="Their name" name="name" required autocomplete="off"/>
      <Field label="Their email" name="email" type="email" required autocomplete="off"/>
      <label>
        "Their role"
        <select name="role">
          for role in Role.all.filter(it => is_admin or it is :guest) key role {
            <option value={role}>{role.name}</option>
          }
        </select>
      </label>
      if is_admin {
        <p class="muted">"An admin can demote or disable any other admin, including you."</p>
      }
      <FormButtons save="Invite" on.cancel={on.close()}/>
    </form>
  </Dialog>
}

pub view RenameDialog(person: Person, on.close) {
  var draft = Draft.of(person.name)

  <Dialog aria-label="Rename {person.name}" on.close={on.close()}>
    <form
      edits={edit @draft}
      key={person.id}
      on.submit={
        await Server.people.rename(person.id, form)
        on.close()
      }
    >
      <h2>"Rename {person.name}"</h2>
      <Field label="Their name" value={edit @draft} required autofocus/>
      <FormButtons save="Save" on.cancel={on.close()}/>
    </form>
  </Dialog>
}
