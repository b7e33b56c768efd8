// The payers who can't sign in, and so can't answer. Only a manager may know of anyone's account,
// so this is no part of a ShownChange, which guests are sent too.
import server/backend { Staff }
import ./access
import ./state { database }

pub type Absence = disabled | not_accepted

pub data Absentee { key id: Text, absence: Absence }

// Lists those who pay for an open change.
export query list(staff: Staff) -> List<Absentee> {
  members = database.members()
  var absentees = List<Absentee>()
  for id in access.manager(staff).open_payer_ids(database.state()) {
    member = members.get(id) else continue
    if member.disabled {
      absentees.push(Absentee { id, absence: :disabled })
    } else if member.invited {
      absentees.push(Absentee { id, absence: :not_accepted })
    }
  }

  absentees
}
