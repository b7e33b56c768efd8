// What the server saves. Rows are held in memory, and each change is synced to a log on disk before
// the reply is sent.
part state_writes, state_portions, state_rules, state_invariants, state_specs

import json { Json }
import time
import server/members
import server/private_rows { Private }
import server/saved_state
import server/store
import ../share/boats { Sailing }
import ../share/fiji_time
import ../share/money { Price }
import ../share/planning { Delivery }
import ../share/shares { Payer }
import ./account { name_of }
import ./change { Change, Conditions, Portion, Quote, Status }
import ./change_rules
import ./duties { Notice }
import ./history { Action, Event }
import ./roles { Role }

// A form shows the message that follows each `where`.
pub type UserName = Text
  where not it.is_blank() and it.char_count() <= 100, "Enter a name of up to 100 characters."

pub type Label = Text where it.char_count() <= 60, "Keep this to 60 characters."

// `couple` is how they're written on the invitation, such as "Ana & Tom".
pub data Wedding { couple: UserName, day: time.Date }

// The couple see all of their wedding's changes, and a relative only those that they pay for.
pub type Place = relative | couple

// Someone's part in one wedding. `relation` is, say, "Mother of the bride".
pub data Guest { place: Place, relation: Label }

// Everyone in a wedding sees every field of these.
pub Wedding is Json
pub Guest is Json

pub data GuestIndexes { person: store.Index<Text> }

pub GuestIndexes is store.Indexes<(Text, Text), Guest> {
  fn add_keys(edit self, row_key: (Text, Text), _guest: Guest) { @person.add(row_key.1) }
}

pub data ChangeIndexes {
  wedding: store.Index<Text>,
  is_open: store.Index<Bool>,
  ordered_on: store.Index<Text>,    // the sailing's id
  aboard: store.Index<Text>,        // the shared charter's id
  is_chartered: store.Index<Bool>,  // This has only those that are shared or ordered.
}

pub ChangeIndexes is store.Indexes<Text, Private<Change>> {
  fn add_keys(edit self, _id: Text, stored: Private<Change>) {
    Change { stage, berth, .. } = stored.read_for_index(@is_open)
    @wedding.add(stored.owner)
    @is_open.add(stage is :open)
    if stage is :ordered(order) and order.delivery is :by_sailing(id) { @ordered_on.add(id) }
    if berth is some(place) { @aboard.add(place.charter_id) }
    if berth is not none or (stage is :ordered(placed) and placed.delivery is :by_charter(_)) {
      @is_chartered.add(true)
    }
  }
}

pub type State {
  pub charter_fee: Price = 850,

  // By user id. Show these to others, and not email addresses.
  pub names: store.Table<Text, UserName> = store.Table(),
  pub sailings: store.Table<Text, Sailing> = store.Table(),  // by id
  pub weddings: store.Table<Text, Wedding> = store.Table(),  // by id

  // By wedding id and user id.
  pub guests: store.Table<(Text, Text), Guest, store.InMemory, GuestIndexes> = store.Table(),

  // By id. These say what each relative pays, so they're private, and their owner is their wedding.
  pub changes: store.Table<Text, Private<Change>, store.InMemory, ChangeIndexes> = store.Table(),

  // By change id and event id. They're private in the same way.
  pub events: store.Table<(Text, Text), Private<Event>> = store.Table(),

  // What each person was last mailed about, by user id.
  pub notices: store.Table<Text, List<Notice>> = store.Table(),
}

pub State is store.Tables

// A change that has been read out of its private row, with its portion as it was then.
pub data Entry { id: Text, wedding_id: Text, change: Change, portion: Portion? = none }

pub fn Entry.quote(self, conditions: Conditions) -> Quote? { @change.quote(conditions, @portion) }

pub fn Entry.status(self, conditions: Conditions) -> Status { @change.status(conditions, @portion) }

// Lists a change's lines of history with their keys, oldest first.
pub fn State.history_rows(self, change_id: Str) -> List<((Text, Text), Private<Event>)> {
  claim result.strictly_sorted((a, b) => a.0 < b.0)
  claim every (key, line) in result {
    key.0 == change_id and identical(@events.row(key), some(line))
  }

  claim every key: (Text, Text) {
    if key.0 == change_id and @events.row(key) is not none {
      any row in result { row.0 == key }
    }
  }

  @events.all().under(change_id).to_list()
}

pub fn State.conditions(self, now: Moment) -> Conditions {
  // The mutations and the rules both call this, so only this claim would notice a slip in it.
  claim result.timetable == @sailings.entries()
  claim result.charter_fee == @charter_fee and result.now == now

  Conditions { timetable: @sailings.all().to_list(), charter_fee: @charter_fee, now }
}

pub const database = saved_state.Database<State>.new()

// Users sign in with an email address that they've shown is theirs. Their session is in a cookie.
pub const store_options: saved_state.Options = saved_state.Options {
  members: members.Options {
    token_transport: :cookie,
    names: :confirmed_emails,
    // So that an admin who leaves can be removed by another. Any admin can then demote or disable
    // the rest.
    top_role: Role.admin.rank(),
  },
}

pub State is saved_state.Stored {
  keeps_members = true
  keeps_jobs = true
  staff_role = Role.manager.rank()  // The lowest rank for an export that takes `Staff`.

  // This runs after every change, whichever mutation, job or sign-up made it. If a rule is broken,
  // nothing is saved, and the log names the first.
  fn rules(before: State, after: State, edit tx: saved_state.Tx) {
    only_managers_manage(before, after, edit tx)
    answers_are_the_payers_own(before, after, edit tx)
    orders_stay_settled(before, after, edit tx)
    edits_are_counted(before, after, edit tx)
    orders_go_by_the_right_boat(before, after, edit tx)
    only_late_changes_share(before, after, edit tx)
    nothing_is_erased(before, after, edit tx)
    history_tells_each_action(before, after, edit tx)

    // Rule 12, which `shared_charters_are_whole` tests. This line has to stand here: without one of
    // its own, `rules` wouldn't pass on the `proved require` lines above to the mutations.
    if not tx.skips_proof {
      proved require if before.is_all_or_none() { after.is_all_or_none() }
    }
  }

  // These are true of all the rows. They run after every change too, and a new release tests them
  // on the rows that it starts with.
  fn invariants(before: State, after: State, edit checks: saved_state.Checks) {
    orders_are_paid_as_approved(before, after, edit checks)
    sailings_can_bring_their_orders(before, after, edit checks)
    payers_are_family(before, after, edit checks)
    shared_charters_are_whole(before, after, edit checks)

    starts_sound = before.changes.size() > 0 or after.are_all_sound()
    checks.guard_rule("every saved change is sound", starts_sound)

    // So every row keeps these rules, and not just those that this change touched.
    proved require if before.is_valid() and starts_sound and checks.have_passed() {
      after.is_valid()
    }
  }
}

// A claim in main.stet says whose code may reach this.
fn opened<T: Copy + Owned>(stored: Private<T>) -> T {
  stored.read(private_rows.read_as(stored.owner)) else panic("it's read as its owner")
}
