// What the server saves, and the rules that it follows. Rows are held in memory, and each change is
// synced to a log on disk before the reply is sent.
import json { Json }
import time
import server/members
import server/saved_state
import server/store
import ../share/boats { Sailing }
import ./roles { Role }

// A form shows the message that follows each `where`.
pub type UserName = Text
  where not it.is_blank() and it.char_count() <= 100, "Enter a name of up to 100 characters."

pub type Label = Text where it.char_count() <= 60, "Keep this to 60 characters."

// `couple` is how they're written on the invitation, such as "Ana & Tom".
pub data Wedding { couple: UserName, day: time.Date }

// The couple see all of their wedding's changes, and a relative only those that they pay for.
pub type Place = relative | couple

// Someone's part in one wedding. `relation` is, say, "Mother of the bride".
pub data Guest { place: Place, relation: Label }

// Everyone in a wedding sees every field of these.
pub Wedding is Json
pub Guest is Json

pub type State {
  // By user id. Show these to others, and not email addresses.
  pub names: store.Table<Text, UserName> = store.Table(),
  pub sailings: store.Table<Text, Sailing> = store.Table(),      // by id
  pub weddings: store.Table<Text, Wedding> = store.Table(),      // by id
  pub guests: store.Table<(Text, Text), Guest> = store.Table(),  // by wedding id and user id
}

pub State is store.Tables

pub const database = saved_state.Database<State>.new()

// Users sign in with an email address that they've shown is theirs. Their session is in a cookie.
pub const store_options: saved_state.Options = saved_state.Options {
  members: members.Options {
    token_transport: :cookie,
    names: :confirmed_emails,
    // So that an admin who leaves can be removed by another. Any admin can then demote or disable
    // the rest.
    top_role: Role.admin.rank(),
  },
}

pub State is saved_state.Stored {
  keeps_members = true
  keeps_jobs = true
  staff_role = Role.manager.rank()  // The lowest rank for an export that takes `Staff`.

  // This runs after every change, whichever mutation, job or sign-up made it. If a rule is broken,
  // nothing is saved. `stet prove` shows that no change can break one that says `proved require`.
  fn rules(before: State, after: State, edit tx: saved_state.Tx) {
    State { names, sailings, weddings, guests } = after
    is_manager = tx.role >= Role.manager.rank()

    is_resort_untouched = names.all_changes(before.names, (_, _, _) => false)
      and sailings.all_changes(before.sailings, (_, _, _) => false)
      and weddings.all_changes(before.weddings, (_, _, _) => false)
      and guests.all_changes(before.guests, (_, _, _) => false)
    kept_resort = tx.keeps_rule(
      "only a manager changes the resort's records",
      is_manager or is_resort_untouched,
    )
    proved require kept_resort
  }
}
