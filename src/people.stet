// What managers and admins do to other people's accounts. Each can change those of a lower rank,
// and admins can also demote or disable each other. Nobody can change their own, so an admin is
// always left.
//
// Nothing here sets a password or an address, since whoever can do that can sign in as anyone, and
// read what's private to them. People choose their own passwords, by a link that's mailed to them.
import calls { Edit }
import unicode
import server/backend { After, Staff, Tx }
import server/members { Member }
import server/password_reset
import ./access
import ./account
import ./account { UserName }
import ./account_mail
import ./roles
import ./roles { Role }
import ./state { database, State }

// If the role went to whoever joined first, a stranger could take over a new server. If no admin
// can sign in, a new ADMIN_EMAIL adds another, who can then disable the old ones.
pub fn add_first_admin() {
  members.add_admin_from_env_with(
    "ADMIN_EMAIL",
    "ADMIN_PASSWORD",
    database,
    Role.admin.rank(),
    (draft, admin) => { draft.state.names.insert(admin.id, "Admin") },
  )
}

pub data Person {
  key id: Text,
  name: UserName,
  email: Text,
  role: Role,
  is_invited: Bool,
  is_disabled: Bool,
  may_change: Bool,
}

export query list(staff: Staff) -> List<Person> {
  database.members().list().items.map(member => Person {
    id: member.id,
    name: account.name_of(database.state(), member.id),
    email: member.name,
    role: roles.with_rank(member.role),
    is_invited: member.invited,
    is_disabled: member.disabled,
    may_change: member.role < staff.role
      or (member.role == staff.role and staff.role >= Role.admin.rank() and member.id != staff.id),
  })
}

// Adds a member, and mails them a link. Until they've used it, inviting them again sends a new one.
// Checking the mail settings needs a port, which a transaction can't use. So this returns `After`,
// and Invitation's `save` is the transaction.
export mutation invite(_: Staff, name: UserName, email: Text, role: Role) -> After<Invitation, ()> {
  account_mail.check_can_send()
  After(Invitation { name, email, role })
}

data Invitation { name: UserName, email: Text, role: Role }

Invitation is backend.Change {
  fn save(self, staff: Staff, edit db: State, edit tx: Tx) {
    if @role is not :guest { roles.check_at_least(staff.role, :admin) }
    member = let_in(staff, edit db, edit tx, @name, @email, needs_link: _ => true)
    members.set_role(edit tx, member.id, @role.rank(), members.as_staff(staff), database)
  }
}

// Every way of adding someone goes through this, as a claim in main.stet says. It returns the
// account at `email`, which has to be of this name, or else invites a new one. `needs_link` says
// whether one that's already there is invited too.
pub fn let_in(
  staff: Staff,
  edit db: State,
  edit tx: Tx,
  name: UserName,
  email: Str,
  needs_link: fn(Member) -> Bool,
) -> Member {
  found = tx.members.any_by_name(email)

  // A mistyped address may be someone else's, who would be given what was meant for `name`.
  if found is some(known)
      and db.names.get(known.id) is some(owner)
      and unicode.name_key(owner) != unicode.name_key(name) {
    fail calls.invalid("That address belongs to {owner}.", field: "email")
  }

  member = if found is some(known) and not needs_link(known) {
    known
  } else {
    password_reset.invite(edit tx, email, members.as_staff(staff), database)
  }

  if not db.names.has(member.id) { db.names.insert(member.id, name) }
  member
}

// An invitation lasts a week. This ends the old link, and mails a new one.
export mutation invite_again(_: Staff, id: Text) -> After<Renewal, ()> {
  account_mail.check_can_send()
  After(Renewal { id })
}

data Renewal { id: Text }

Renewal is backend.Change {
  fn save(self, staff: Staff, edit _db: State, edit tx: Tx) {
    member = tx.members.get(@id) else fail calls.not_found("That invitation has been deleted.")
    if not member.invited {
      fail calls.invalid("They've already accepted their invitation.")
    }

    if member.disabled {
      fail calls.invalid("That account is disabled. Enable it first.")
    }

    _ = password_reset.invite(edit tx, member.name, members.as_staff(staff), database)
  }
}

// Any manager may correct anyone's name, including their own.
export mutation rename(_: Staff, edit db: State, id: Text, edited: Edit<UserName>) -> UserName {
  name =
    edited.over(db.names.get(id) else fail calls.not_found("That invitation has been deleted."))
  db.names.put(id, name)
  name
}

// Removes someone who hasn't accepted, which ends their link and frees their address.
export mutation withdraw(staff: Staff, edit db: State, edit tx: Tx, id: Text) {
  if access.is_in_a_wedding(db, staff, id) {
    fail calls.invalid(
      "{account.name_of(db, id)} is in a wedding. Remove them from its family first."
    )
  }

  members.withdraw_invitation(edit tx, id, members.as_staff(staff), database)
  db.names.remove(id)
}

export mutation set_role(staff: Staff, edit _db: State, edit tx: Tx, id: Text, role: Role) {
  roles.check_at_least(staff.role, :admin)
  members.set_role(edit tx, id, role.rank(), members.as_staff(staff), database)
}

// For someone who has left. They're signed out and can't sign in, and their rows stay.
export mutation set_disabled(
  staff: Staff,
  edit _db: State,
  edit tx: Tx,
  id: Text,
  is_disabled: Bool,
) {
  if is_disabled {
    members.disable(edit tx, id, members.as_staff(staff), database)
  } else {
    members.enable(edit tx, id, members.as_staff(staff), database)
  }
}
