// What's true of all the rows. `State.invariants` runs each of these after every save, and on the
// rows that a new release starts with. The numbers are those of the rules in NOTES.md.
part of state

// Rules 1, 2 and 3.
fn orders_are_paid_as_approved(before: State, after: State, edit checks: saved_state.Checks) {
  adds_up = all_edits(before, after, (_, saved) => change_rules.shares_add_up(saved))
  kept_total = checks.keeps_rule("an order's shares total its cost exactly", adds_up)
  proved require kept_total

  is_approved = all_edits(before, after, (_, saved) => change_rules.charges_are_approved(saved))
  kept_approved =
    checks.keeps_rule("every payer has approved all that they're charged", is_approved)
  proved require kept_approved

  is_in_proportion = all_edits(before, after, (_, saved) => change_rules.shares_follow_parts(saved))
  kept_parts =
    checks.keeps_rule("an order's shares are in proportion to the parts", is_in_proportion)
  proved require kept_parts
}

// Rule 10.
fn sailings_can_bring_their_orders(before: State, after: State, edit checks: saved_state.Checks) {
  still_sail = all_edits(before, after, (_, saved) => after.can_deliver(saved))
    and after.sailings.all_changes(
      before.sailings,
      (id, earlier, _) => earlier is none or after.can_bring_its_orders(id),
    )
  kept_sailing = checks.keeps_rule("no order is left on a sailing that can't bring it", still_sail)
  proved require kept_sailing
}

fn State.can_deliver(self, saved: Change) -> Bool {
  :ordered(order) = saved.stage else return true
  :by_sailing(id) = order.delivery else return true
  @sailings.get(id) is some(sailing) and planning.obstacle(sailing, saved.request.need) is none
}

fn State.can_bring_its_orders(self, sailing_id: Str) -> Bool {
  claim result == every id: Text {
    if @saved_change(id) is some(saved) and saved.is_ordered_on(sailing_id) { @can_deliver(saved) }
  }

  orders = @changes.all_with_key(it => it.ordered_on, sailing_id).values()
  orders.all(stored => @can_deliver(opened(stored)))
}

// Rule 14.
fn payers_are_family(before: State, after: State, edit checks: saved_state.Checks) {
  State { guests, changes, .. } = after

  are_family = changes.all_changes(before.changes, (_, earlier, saved) => {
    stored = saved else return true
    has_same_payers =
      earlier is some(was) and was.owner == stored.owner and payers_of(was) == payers_of(stored)
    has_same_payers or payers_of(stored).all(payer => guests.has((stored.owner, payer.id)))
  })
    and guests.all_changes(
      before.guests,
      (key, _, guest) => guest is not none or not after.has_share(key.0, key.1),
    )
  kept_family = checks.keeps_rule("every payer belongs to the wedding", are_family)
  proved require kept_family
}

fn State.has_share(self, wedding_id: Str, person_id: Str) -> Bool {
  claim result == any id: Text {
    @changes.row(id) is some(stored)
      and stored.owner == wedding_id
      and any payer in payers_of(stored) { payer.id == person_id }
  }

  rows = @changes.all_with_key(it => it.wedding, wedding_id).values()
  rows.any(stored => payers_of(stored).any(payer => payer.id == person_id))
}

// Nobody pays for a change that has been withdrawn.
fn payers_of(stored: Private<Change>) -> List<Payer> {
  saved = opened(stored)
  if saved.stage is :withdrawn { [] } else { saved.request.payers }
}

// Rules 11 and 12.
fn shared_charters_are_whole(before: State, after: State, edit checks: saved_state.Checks) {
  touched = charters_touched(before, after)
  checks.guard_rule(
    "a shared charter is ordered whole or not at all, and its parts total one fee",
    touched.all(rows => change_rules.is_ordered_whole(rows.map(opened))),
  )
  checks.guard_rule(
    "a shared charter brings two or more changes of one wedding, on a day that suits them all",
    touched.all(
      rows => change_rules.is_one_boat(rows.map(opened))
        and rows.all(row => row.owner == rows[0].owner)
    ),
  )
}

// The rows of each shared charter that an added or edited change is on, or has just left.
fn charters_touched(before: State, after: State) -> List<List<Private<Change>>> {
  var ids = Set<Text>()
  _ = all_edits(before, after, (earlier, saved) => {
    if earlier?.berth is some(berth) { ids.add(berth.charter_id) }
    if saved.berth is some(berth) { ids.add(berth.charter_id) }
    true
  })

  ids.keys().map(id => after.changes.all_with_key(it => it.aboard, id).values())
}

// A start's proof can only follow a plain walk, so this repeats the tests of rules 1, 2, 3, 10 and
// 14 as one.
fn State.are_all_sound(self) -> Bool {
  claim if result { @is_valid() }

  @changes.all().values().all(stored => @is_sound(stored))
}

fn State.is_sound(self, stored: Private<Change>) -> Bool {
  saved = opened(stored)
  change_rules.shares_add_up(saved)
    and change_rules.charges_are_approved(saved)
    and change_rules.shares_follow_parts(saved)
    and @can_deliver(saved)
    and payers_of(stored).all(payer => @guests.has((stored.owner, payer.id)))
}
