// The couple and the paying relatives of each wedding.
import calls { Edit }
import server/backend { After, Staff, Tx, User }
import server/members { Member }
import ./access
import ./account { UserName, name_of }
import ./account_mail
import ./people
import ./roles { Role }
import ./state { State }

pub type Guest = state.Guest
pub type Place = state.Place

pub data Relative { key id: Text, name: Text, guest: Guest }

// Lists the couple first.
export query list(user: User, db: State, wedding_id: Text) -> List<Relative> {
  access.viewer(user)
    .family(db, wedding_id)
    .map(((id, guest)) => Relative { id, name: name_of(db, id), guest })
    .sorted_by(relative => (relative.guest.place is :relative, relative.name[..]))
}

// Someone who can't sign in yet is invited by mail. Checking the mail settings needs a port, so
// Newcomer's `save` is the transaction.
// allow(mass-assignment): A manager sets every field of a guest.
export mutation add(
  _: Staff,
  wedding_id: Text,
  name: UserName,
  email: Text,
  guest: Guest,
) -> After<Newcomer, ()> {
  account_mail.check_can_send()
  After(Newcomer { wedding_id, name, email, guest })
}

data Newcomer { wedding_id: Text, name: UserName, email: Text, guest: Guest }

Newcomer is backend.Change {
  fn save(self, staff: Staff, edit db: State, edit tx: Tx) {
    _ = access.manager(staff).wedding(db, @wedding_id)
    if tx.members.any_by_name(@email) is some(known) and db.guests.has((@wedding_id, known.id)) {
      fail calls.invalid(
        "{name_of(db, known.id)} is already in this wedding, with that address.",
        field: "email",
      )
    }

    member = people.let_in(staff, edit db, edit tx, @name, @email, needs_link: needs_new_link)
    if member.disabled {
      fail calls.invalid("That account is disabled. Enable it under People first.", field: "email")
    }

    db.guests.insert((@wedding_id, member.id), @guest)
  }
}

// Their first link may have expired. Only an admin may renew a manager's, so that's left alone.
fn needs_new_link(member: Member) -> Bool {
  member.invited and not member.disabled and member.role == Role.guest.rank()
}

// allow(mass-assignment): A manager sets every field of a guest.
export mutation update(
  _: Staff,
  edit db: State,
  wedding_id: Text,
  id: Text,
  change: Edit<Guest>,
) -> Guest {
  saved =
    db.guests.get((wedding_id, id)) else fail calls.not_found("They're no longer in this wedding.")
  guest = change.over(saved)
  db.guests.put((wedding_id, id), guest)
  guest
}

export mutation remove(staff: Staff, edit db: State, wedding_id: Text, id: Text) {
  for entry in access.manager(staff).changes_in(db, wedding_id) {
    request = entry.change.request
    if entry.change.stage is not :withdrawn and request.is_paid_by(id) {
      fail calls.invalid("{name_of(db, id)} has a share of “{request.title}”, so can't be removed.")
    }
  }

  db.guests.remove((wedding_id, id))
}
