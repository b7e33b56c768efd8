// What the server saves. Rows are held in memory, and each change is synced to a log on disk before
// the reply is sent.
part state_writes, state_portions, state_specs

import json { Json }
import time
import server/members
import server/private_rows { Private }
import server/saved_state
import server/store
import ../share/boats { Sailing }
import ../share/fiji_time
import ../share/money { Price }
import ../share/planning { Delivery }
import ../share/shares { Payer }
import ./account { name_of }
import ./change { Change, Conditions, Portion, Quote, Status }
import ./change_rules
import ./history { Action, Event }
import ./reminders { Notice }
import ./roles { Role }

// A form shows the message that follows each `where`.
pub type UserName = Text
  where not it.is_blank() and it.char_count() <= 100, "Enter a name of up to 100 characters."

pub type Label = Text where it.char_count() <= 60, "Keep this to 60 characters."

// `couple` is how they're written on the invitation, such as "Ana & Tom".
pub data Wedding { couple: UserName, day: time.Date }

// The couple see all of their wedding's changes, and a relative only those that they pay for.
pub type Place = relative | couple

// Someone's part in one wedding. `relation` is, say, "Mother of the bride".
pub data Guest { place: Place, relation: Label }

// Everyone in a wedding sees every field of these.
pub Wedding is Json
pub Guest is Json

pub data GuestIndexes { person: store.Index<Text> }

pub GuestIndexes is store.Indexes<(Text, Text), Guest> {
  fn add_keys(edit self, row_key: (Text, Text), _guest: Guest) { @person.add(row_key.1) }
}

pub data ChangeIndexes {
  wedding: store.Index<Text>,
  is_open: store.Index<Bool>,
  ordered_on: store.Index<Text>,    // the sailing's id
  aboard: store.Index<Text>,        // the shared charter's id
  is_chartered: store.Index<Bool>,  // This has only those that are shared or ordered.
}

pub ChangeIndexes is store.Indexes<Text, Private<Change>> {
  fn add_keys(edit self, _id: Text, stored: Private<Change>) {
    Change { stage, berth, .. } = stored.read_for_index(@is_open)
    @wedding.add(stored.owner)
    @is_open.add(stage is :open)
    if stage is :ordered(order) and order.delivery is :by_sailing(id) { @ordered_on.add(id) }
    if berth is some(place) { @aboard.add(place.charter_id) }
    if berth is not none or (stage is :ordered(placed) and placed.delivery is :by_charter(_)) {
      @is_chartered.add(true)
    }
  }
}

pub type State {
  pub charter_fee: Price = 850,

  // By user id. Show these to others, and not email addresses.
  pub names: store.Table<Text, UserName> = store.Table(),
  pub sailings: store.Table<Text, Sailing> = store.Table(),  // by id
  pub weddings: store.Table<Text, Wedding> = store.Table(),  // by id

  // By wedding id and user id.
  pub guests: store.Table<(Text, Text), Guest, store.InMemory, GuestIndexes> = store.Table(),

  // By id. These say what each relative pays, so they're private, and their owner is their wedding.
  pub changes: store.Table<Text, Private<Change>, store.InMemory, ChangeIndexes> = store.Table(),

  // By change id and event id. They're private in the same way.
  pub events: store.Table<(Text, Text), Private<Event>> = store.Table(),

  // What each person was last mailed about, by user id.
  pub notices: store.Table<Text, List<Notice>> = store.Table(),
}

pub State is store.Tables

// A change that has been read out of its private row, with its portion as it was then.
pub data Entry { id: Text, wedding_id: Text, change: Change, portion: Portion? = none }

pub fn Entry.quote(self, conditions: Conditions) -> Quote? { @change.quote(conditions, @portion) }

pub fn Entry.status(self, conditions: Conditions) -> Status { @change.status(conditions, @portion) }

// Lists a change's lines of history with their keys, oldest first.
pub fn State.history_rows(self, change_id: Str) -> List<((Text, Text), Private<Event>)> {
  claim result.strictly_sorted((a, b) => a.0 < b.0)
  claim every (key, line) in result {
    key.0 == change_id and identical(@events.row(key), some(line))
  }

  claim every key: (Text, Text) {
    if key.0 == change_id and @events.row(key) is not none {
      any row in result { row.0 == key }
    }
  }

  @events.all().under(change_id).to_list()
}

pub fn State.conditions(self, now: Moment) -> Conditions {
  // The mutations and the rules both call this, so only this claim would notice a slip in it.
  claim result.timetable == @sailings.entries()
  claim result.charter_fee == @charter_fee and result.now == now

  Conditions { timetable: @sailings.all().to_list(), charter_fee: @charter_fee, now }
}

pub const database = saved_state.Database<State>.new()

// Users sign in with an email address that they've shown is theirs. Their session is in a cookie.
pub const store_options: saved_state.Options = saved_state.Options {
  members: members.Options {
    token_transport: :cookie,
    names: :confirmed_emails,
    // So that an admin who leaves can be removed by another. Any admin can then demote or disable
    // the rest.
    top_role: Role.admin.rank(),
  },
}

pub State is saved_state.Stored {
  keeps_members = true
  keeps_jobs = true
  staff_role = Role.manager.rank()  // The lowest rank for an export that takes `Staff`.

  // This runs after every change, whichever mutation, job or sign-up made it. If a rule is broken,
  // nothing is saved. `stet prove` shows that no change can break one that says `proved require`.
  fn rules(before: State, after: State, edit tx: saved_state.Tx) {
    State { charter_fee, names, sailings, weddings, guests, changes, events, notices: _ } = after
    is_manager = tx.role >= Role.manager.rank()

    is_resort_untouched = charter_fee == before.charter_fee
      and names.all_changes(before.names, (_, _, _) => false)
      and sailings.all_changes(before.sailings, (_, _, _) => false)
      and weddings.all_changes(before.weddings, (_, _, _) => false)
      and guests.all_changes(before.guests, (_, _, _) => false)
    kept_resort = tx.keeps_rule(
      "only a manager changes the resort's records",
      is_manager or is_resort_untouched,
    )
    proved require kept_resort

    today = fiji_time.date(tx.now)
    leaves_the_past = sailings.all_changes(before.sailings, (_, earlier, saved) => {
      // A sailing is judged by the day that it's given, or if it's canceled, the day that it had.
      arrives_on = saved?.arrives_on else earlier?.arrives_on else today
      today <= arrives_on or saved?.arrives_on == earlier?.arrives_on
    })

    kept_past = tx.keeps_rule(
      "no sailing is put on a day that has passed, or canceled after it",
      leaves_the_past,
    )
    proved require kept_past

    only_answered = all_edits(before, after, change_rules.only_answers_differ)
    kept_managed =
      tx.keeps_rule("only a manager enters, edits or orders a change", is_manager or only_answered)
    proved require kept_managed

    is_own = all_edits(
      before,
      after,
      (earlier, saved) => change_rules.only_answers_for(tx.user_id, earlier, saved),
    )
    kept_own = tx.keeps_rule("nobody answers for someone else", is_own)
    proved require kept_own

    is_as_asked = changes.all_changes(before.changes, (id, earlier, stored) => {
      (was, saved) = (earlier.map(opened), opened(stored else return true))
      change_rules.has_no_new_answer(was, saved)
        or change_rules.answers_what_is_asked(
          was,
          saved,
          after.conditions(tx.now),
          before.portion_of(id)?.part,
        )
    })

    kept_asked =
      tx.keeps_rule("only a payer answers, and only for the share that they're asked", is_as_asked)
    proved require kept_asked

    none_erased = all_edits(before, after, change_rules.keeps_answers)
    kept_answers =
      tx.keeps_rule("an answer is only cleared by an edit that outdates it", none_erased)
    proved require kept_answers

    is_same_thing = all_edits(before, after, change_rules.answers_stay_with_the_thing)
    kept_thing = tx.keeps_rule("an approval never carries over to something else", is_same_thing)
    proved require kept_thing

    is_settled = all_edits(before, after, change_rules.stays_settled)
    kept_settled =
      tx.keeps_rule("an order can only be taken back, and a withdrawal is final", is_settled)
    proved require kept_settled

    is_fit_to_share = all_edits(
      before,
      after,
      (earlier, saved) => change_rules.boards_fairly(earlier, saved, after.conditions(tx.now)),
    )
    kept_berths = tx.keeps_rule(
      "only a late change joins a shared charter, and for a day that suits it",
      is_fit_to_share,
    )
    proved require kept_berths

    is_counted = all_edits(before, after, change_rules.counts_edits)
    kept_revision = tx.keeps_rule("each edit makes a new revision", is_counted)
    proved require kept_revision

    is_not_early =
      all_edits(before, after, (_, saved) => change_rules.is_not_chartered_early(saved, tx.now))
    kept_charter =
      tx.keeps_rule("no charter is ordered more than 30 days before it's needed", is_not_early)
    proved require kept_charter

    is_shippable = all_edits(
      before,
      after,
      (_, saved) => change_rules.goes_the_best_way(saved, after.conditions(tx.now)),
    )
    kept_shippable =
      tx.keeps_rule("an order goes by the last sailing that can bring it, if any can", is_shippable)
    proved require kept_shippable

    is_in_time =
      all_edits(before, after, (_, saved) => change_rules.is_ordered_in_time(saved, tx.now))
    kept_time = tx.keeps_rule("nothing is ordered after the day that it's needed", is_in_time)
    proved require kept_time

    weddings_stay = weddings.all_changes(before.weddings, (_, _, saved) => saved is not none)
    kept_weddings = tx.keeps_rule("a wedding is never removed", weddings_stay)
    proved require kept_weddings

    stays = changes.all_changes(
      before.changes,
      (_, earlier, saved) => earlier is none or saved?.owner == earlier?.owner,
    )
    kept_changes = tx.keeps_rule("a change is never erased, or moved to another wedding", stays)
    proved require kept_changes

    kept_history =
      tx.keeps_rule("history is never rewritten", events.all_old_rows(before.events, _ => false))
    proved require kept_history

    is_recorded = changes.all_changes(before.changes, (id, earlier, saved) => {
      events.count_under(id) == before.events.count_under(id) + 1
        or change_rules.needs_two_lines(earlier.map(opened), saved.map(opened))
    })

    kept_recorded =
      tx.keeps_rule("each action on a change adds one line to its history", is_recorded)
    proved require kept_recorded

    has_both_lines = changes.all_changes(before.changes, (id, earlier, saved) => {
      not change_rules.needs_two_lines(earlier.map(opened), saved.map(opened))
        or events.count_under(id) == before.events.count_under(id) + 2
    })

    kept_both = tx.keeps_rule("dropping off a shared charter adds one line more", has_both_lines)
    proved require kept_both

    is_truthful = events.all_changes(before.events, (key, _, saved) => {
      stored = saved else return true
      line = opened(stored)
      line.user_id == tx.user_id
        and line.at == tx.now
        and changes.get(key.0)?.owner == stored.owner
        and tells_what_happened(line, key.0, before, after)
        and keeps_names(line, before)
    })

    kept_truthful = tx.keeps_rule("a new line of history says who did what, and when", is_truthful)
    proved require kept_truthful

    // `invariants` tests this too, of the charters that were touched.
    if not tx.skips_proof {
      proved require if before.is_all_or_none() { after.is_all_or_none() }
    }
  }

  // These are true of all the rows. They run after every change too, and a new release tests them
  // on the rows that it starts with.
  fn invariants(before: State, after: State, edit checks: saved_state.Checks) {
    State { sailings, guests, changes, .. } = after

    adds_up = all_edits(before, after, (_, saved) => change_rules.shares_add_up(saved))
    kept_total = checks.keeps_rule("an order's shares total its cost exactly", adds_up)
    proved require kept_total

    is_approved = all_edits(before, after, (_, saved) => change_rules.charges_are_approved(saved))
    kept_approved =
      checks.keeps_rule("every payer has approved all that they're charged", is_approved)
    proved require kept_approved

    is_in_proportion =
      all_edits(before, after, (_, saved) => change_rules.shares_follow_parts(saved))
    kept_parts =
      checks.keeps_rule("an order's shares are in proportion to the parts", is_in_proportion)
    proved require kept_parts

    still_sail = all_edits(before, after, (_, saved) => after.can_deliver(saved))
      and sailings.all_changes(
        before.sailings,
        (id, earlier, _) => earlier is none or after.can_bring_its_orders(id),
      )
    kept_sailing =
      checks.keeps_rule("no order is left on a sailing that can't bring it", still_sail)
    proved require kept_sailing

    are_family = changes.all_changes(before.changes, (_, earlier, saved) => {
      stored = saved else return true
      has_same_payers =
        earlier is some(was) and was.owner == stored.owner and payers_of(was) == payers_of(stored)
      has_same_payers or payers_of(stored).all(payer => guests.has((stored.owner, payer.id)))
    })
      and guests.all_changes(
        before.guests,
        (key, _, guest) => guest is not none or not after.has_share(key.0, key.1),
      )
    kept_family = checks.keeps_rule("every payer belongs to the wedding", are_family)
    proved require kept_family

    touched = charters_touched(before, after)
    checks.guard_rule(
      "a shared charter is ordered whole or not at all, and its parts total one fee",
      touched.all(rows => change_rules.is_ordered_whole(rows.map(opened))),
    )
    checks.guard_rule(
      "a shared charter brings two or more changes of one wedding, on a day that suits them all",
      touched.all(
        rows => change_rules.is_one_boat(rows.map(opened))
          and rows.all(row => row.owner == rows[0].owner)
      ),
    )

    // A start has tested every row by now, but its proof can only follow a plain walk.
    starts_sound = before.changes.size() > 0 or after.are_all_sound()
    checks.guard_rule("every saved change is sound", starts_sound)

    // So every row keeps these rules, and not just those that this change touched.
    proved require if before.is_valid() and starts_sound and checks.have_passed() {
      after.is_valid()
    }
  }
}

// Whether `rule` holds of each change that was added or edited, as it was and as it is.
fn all_edits(before: State, after: State, rule: fn(Change?, Change) -> Bool) -> Bool {
  after.changes.all_changes(before.changes, (_, earlier, saved) => {
    stored = saved else return true
    rule(earlier.map(opened), opened(stored))
  })
}

// The rows of each shared charter that an added or edited change is on, or has just left.
fn charters_touched(before: State, after: State) -> List<List<Private<Change>>> {
  var ids = Set<Text>()
  _ = all_edits(before, after, (earlier, saved) => {
    if earlier?.berth is some(berth) { ids.add(berth.charter_id) }
    if saved.berth is some(berth) { ids.add(berth.charter_id) }
    true
  })

  ids.keys().map(id => after.changes.all_with_key(it => it.aboard, id).values())
}

fn tells_what_happened(line: Event, change_id: Str, before: State, after: State) -> Bool {
  saved = opened(after.changes.get(change_id) else return false)
  request = saved.request
  was = before.changes.get(change_id).map(opened)
    else return line.action == :requested(request) and saved == Change { request }

  is_edited = request != was.request
  match (line.action, was.stage, saved.stage) {
    (:edited(from, to), :open, :open) => is_edited and from == was.request and to == request
    (:answered(answer), :open, :open) => not is_edited and saved.answers.get(line.user_id) == answer
    (:ordered(total, boat), :open, :ordered(order)) => total == request.cost + order.delivery.fee()
      and boat == after.boat_for(order.delivery)
      and saved.berth is none
    (:ordered_aboard(total, part), :open, :ordered(order)) =>
      total == request.cost + part and part == order.delivery.fee() and saved.berth is not none
    (:joined(day), :open, :open) => not is_edited and was.berth is none and saved.berth?.day == day
    (:moved_boat(from, to), :open, :open) =>
      from != to and was.berth?.day == from and saved.berth?.day == to
    (:left(_), _, :open | :withdrawn) => was.berth is not none and saved.berth is none
    (:took_back, :ordered(_), :open) | (:withdrew, :open, :withdrawn) => true
    (:canceled_sailing(boat), :ordered(order), :open) =>
      before.boat_for(order.delivery) == boat and after.boat_for(order.delivery) is none
    else => false
  }
}

fn keeps_names(line: Event, db: State) -> Bool {
  keeps_name(line, line.user_id, db) and match line.action {
    :requested(request) => request.payers.all(payer => keeps_name(line, payer.id, db))
    :edited(was, request) => was.payers.all(payer => keeps_name(line, payer.id, db))
      and request.payers.all(payer => keeps_name(line, payer.id, db))
    else => true
  }
}

fn keeps_name(line: Event, id: Str, db: State) -> Bool { line.names.get(id) == name_of(db, id) }

fn State.boat_for(self, delivery: Delivery) -> Text? {
  :by_sailing(id) = delivery else return none
  @sailings.get(id)?.boat
}

fn opened<T: Copy + Owned>(stored: Private<T>) -> T {
  stored.read(private_rows.read_as(stored.owner)) else panic("it's read as its owner")
}

fn State.are_all_sound(self) -> Bool {
  claim if result { @is_valid() }

  @changes.all().values().all(stored => @is_sound(stored))
}

fn State.is_sound(self, stored: Private<Change>) -> Bool {
  saved = opened(stored)
  change_rules.shares_add_up(saved)
    and change_rules.charges_are_approved(saved)
    and change_rules.shares_follow_parts(saved)
    and @can_deliver(saved)
    and payers_of(stored).all(payer => @guests.has((stored.owner, payer.id)))
}

fn State.can_deliver(self, saved: Change) -> Bool {
  :ordered(order) = saved.stage else return true
  :by_sailing(id) = order.delivery else return true
  @sailings.get(id) is some(sailing) and planning.obstacle(sailing, saved.request.need) is none
}

fn State.can_bring_its_orders(self, sailing_id: Str) -> Bool {
  claim result == every id: Text {
    if @saved_change(id) is some(saved) and saved.is_ordered_on(sailing_id) { @can_deliver(saved) }
  }

  orders = @changes.all_with_key(it => it.ordered_on, sailing_id).values()
  orders.all(stored => @can_deliver(opened(stored)))
}

fn State.has_share(self, wedding_id: Str, person_id: Str) -> Bool {
  claim result == any id: Text {
    @changes.row(id) is some(stored)
      and stored.owner == wedding_id
      and any payer in payers_of(stored) { payer.id == person_id }
  }

  rows = @changes.all_with_key(it => it.wedding, wedding_id).values()
  rows.any(stored => payers_of(stored).any(payer => payer.id == person_id))
}

// Nobody pays for a change that has been withdrawn.
fn payers_of(stored: Private<Change>) -> List<Payer> {
  saved = opened(stored)
  if saved.stage is :withdrawn { [] } else { saved.request.payers }
}
