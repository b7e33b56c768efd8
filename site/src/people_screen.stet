// The managers' list of accounts. For anyone else the query is refused, and they get the error
// page.
import avatar { Avatar }
import fields
import icons { Icon }
import extra/data_table { column }
import widgets/menus { Menu, MenuItem }
import widgets/toasts
import ../../src/account
import ../../src/people { Person }
import ../../src/roles { Role }
import ./layout { Shell }
import ./people_forms { InviteDialog, RenameDialog }

data Row { id: Text, name: Text, email: Text, role: Role, account: Text }

Row is fields.Fields

view PeopleScreen() at "/people" in Shell {
  live everyone = await Server.people.list()
  live is_admin = await Server.account.is_admin()
  live columns = [
    column("name", "Name"),
    column("email", "Email"),
    column("role", "Role"),
    column("account", "Account"),
    data_table.actions_column("Actions"),
  ]
  live table =
    data_table.table(@everyone.map(row_of), row => row.id, @columns, default_sort: "name")
  var is_inviting = false

  <title>"People"</title>
  <header>
    <hgroup>
      <h1>"People"</h1>
      <p>"Everyone who has an account. Add relatives from their wedding's Family tab."</p>
    </hgroup>
    <button class="primary" on.click={@is_inviting = true}>
      <Icon name={icons.user_plus}/>"Invite someone"
    </button>
  </header>
  if @is_inviting {
    <InviteDialog is_admin={@is_admin} on.close={@is_inviting = false}/>
  }
  <div class="card stack">
    <div class="row"><data_table.Search table={@table}/></div>
    <data_table.Table table={@table} label="Accounts">
      view cell(row, field) {
        match field {
          "name" => <span class="person"><Avatar name={row.name}/>{row.name}</span>
          "actions" => if @everyone.first_where(it => it.id == row.id) is some(person) {
            <PersonMenu person={person} is_admin={@is_admin}/>
          }
          else => "{@table.cell_text(row, field)}"
        }
      }
    </data_table.Table>
    <data_table.Footer table={@table}/>
  </div>
}

fn row_of(person: Person) -> Row {
  Person { id, name, email, role, is_disabled, is_invited, .. } = person
  state = if is_disabled { "Disabled" } else if is_invited { "Invited" } else { "Active" }
  Row { id, name, email, role, account: state }
}

view PersonMenu(person: Person, is_admin: Bool) {
  var is_renaming = false

  fn invite_again() {
    await Server.people.invite_again(person.id)
    toasts.show("A new link is on its way to {person.email}.", kind: :success)
  }

  <Menu class="ghost icon" aria-label="Manage {person.email}">
    view label() { <Icon name={icons.ellipsis}/> }
    <MenuItem on.click={@is_renaming = true}>"Rename"</MenuItem>
    if person.may_change {
      for role in Role.all.filter(it => is_admin and it != person.role) key role {
        <MenuItem on.click={await Server.people.set_role(person.id, role)}>
          "Make {role.name}"
        </MenuItem>
      }
      <MenuItem on.click={await Server.people.set_disabled(person.id, not person.is_disabled)}>
        if person.is_disabled { "Enable" } else { "Disable" }
      </MenuItem>
      if person.is_invited {
        <MenuItem on.click={await invite_again()}>"Invite again"</MenuItem>
        <MenuItem on.click={await Server.people.withdraw(person.id)}>"Delete invitation"</MenuItem>
      }
    }
  </Menu>
  if @is_renaming {
    <RenameDialog person={person} on.close={@is_renaming = false}/>
  }
}
