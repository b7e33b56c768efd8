// These tests break each rule in `State.rules` and `State.invariants` on purpose. The mutations
// never do, so nothing else would notice if a rule were weakened or removed.
import ../share/boats { sailing }
import ../share/fiji_time { day_of, march }
import ../share/shares { Share, split }
import ./change { Answer, Quote, Request, agreed_orchids, on_day, orchids }
import ../share/sharing { Berth }

// Mere and Raj have approved 200 and 100 for orchids, which the Trader can bring.
fn sample_state(orchids_now: Change = agreed_orchids()) -> State {
  var db = State {}
  for name in ["Litia", "Mere", "Raj"] { db.names.put(name.lower_ascii(), name) }
  db.sailings.put("trader", sailing("Trader", 18, 10))
  for id in ["mere", "raj"] {
    db.guests.put(("wedding", id), Guest { place: :relative, relation: "" })
  }

  db.changes.put("orchids", Private("wedding", orchids_now))
  db
}

// Returns the name of the first rule that this edit breaks, or "". Litia is the manager.
fn broken_rule(
  user_id: Str,
  before: State = sample_state(),
  day: Int = 1,
  make_edit: fn(edit State),
) -> Text {
  role = if user_id == "litia" { Role.manager } else { Role.guest }
  var after = copy before, tx = saved_state.fake_tx(user_id, on_day(day).now, role.rank())
  make_edit(edit after)
  saved_state.run_rules(before, after, edit tx)
  if tx.broken_rule is some(broken) { "{broken.text()}" } else { "" }
}

fn broken_by_saving(
  user_id: Str,
  saved: Change,
  before: State = sample_state(),
  day: Int = 1,
) -> Text {
  line = before.new_line(user_id, on_day(day).now, action_behind(saved, user_id, before))
  broken_rule(user_id, before, day, db => {
    db.changes.put("orchids", Private("wedding", saved))
    db.events.put(("orchids", "1"), Private("wedding", line))
  })
}

// What an honest mutation would write in the history.
fn action_behind(saved: Change, user_id: Str, before: State) -> Action {
  was = opened(before.changes.get("orchids") else panic("it's in every sample"))
  request = saved.request
  match saved.stage {
    :ordered(order) if saved.berth is not none =>
      :ordered_aboard(request.cost + order.delivery.fee(), order.delivery.fee())
    :ordered(order) =>
      :ordered(request.cost + order.delivery.fee(), before.boat_for(order.delivery))
    :withdrawn => :withdrew
    :open if was.berth is not none and saved.berth is none => :left(:taken_off)
    :open if was.stage is not :open => :took_back
    :open if was.berth is none and saved.berth is some(berth) => :joined(berth.day)
    :open if request == was.request and saved.answers.get(user_id) is some(answer) =>
      :answered(answer)
    :open => :edited(was.request, request)
  }
}

fn on_trader(mere: Price, raj: Price) -> Change {
  shares: List<Share> = [Share { goods: mere, charter: 0 }, Share { goods: raj, charter: 0 }]
  Change { ..agreed_orchids(), stage: :ordered(Quote { delivery: :by_sailing("trader"), shares }) }
}

// They're ordered by a charter for 900, with the approvals that were given on `day`.
fn on_charter(day: Int) -> Change {
  Change { ..agreed_orchids(day), stage: :ordered(orchids().quote(on_day(11))) }
}

test "only a manager changes the resort's records" {
  rule = "only a manager changes the resort's records"
  expect broken_rule("litia", db => db.sailings.put("1", sailing("Raft", 9, 5))) == ""
  expect broken_rule("mere", db => db.sailings.put("1", sailing("Raft", 9, 5))) == rule
  expect broken_rule("mere", db => { db.charter_fee = 0 }) == rule
  expect broken_rule("mere", db => db.names.put("mere", "Litia")) == rule
  expect broken_rule("mere", db => db.weddings.put("2", Wedding { couple: "Us", day: march(9) }))
    == rule
  expect broken_rule("mere", db => db.guests.put(("wedding", "mere"), Guest {
    place: :couple,
    relation: "",
  })) == rule
}

test "no sailing is put on a day that has passed, or canceled after it" {
  rule = "no sailing is put on a day that has passed, or canceled after it"
  (id, raft) = (each("trader", "raft"), sailing("Raft", 9, 5))
  expect broken_rule("litia", day: 9, db => db.sailings.put(id, raft)) == ""
  expect broken_rule("litia", day: 10, db => db.sailings.put(id, raft)) == rule
  expect broken_rule("litia", day: 18, db => db.sailings.remove("trader")) == ""
  expect broken_rule("litia", day: 19, db => db.sailings.remove("trader")) == rule

  // One that was due yesterday may still be corrected, or delayed.
  expect broken_rule("litia", day: 19, db => db.sailings.put("trader", sailing("Trad", 18, 10)))
    == ""
  expect broken_rule("litia", day: 19, db => db.sailings.put("trader", sailing("Trader", 19, 10)))
    == ""
}

test "only a manager enters, edits or orders a change" {
  expect broken_by_saving("litia", on_trader(200, 100)) == ""
  var cheaper = agreed_orchids()
  cheaper.request.cost = 1
  expect broken_by_saving("mere", each(cheaper, on_trader(200, 100))).starts_with("only a manager")
}

test "an order's shares total its cost exactly" {
  var short_of_fee = on_trader(200, 100)
  if edit short_of_fee.stage is :ordered(order) { order.delivery = :by_charter(850) }
  expect broken_by_saving("litia", on_trader(200, 99.99)).contains("total its cost")
  expect broken_by_saving("litia", short_of_fee, day: 11).contains("total its cost")
}

test "every payer has approved all that they're charged" {
  var unanswered = on_trader(200, 100)
  _ = unanswered.answers.swap_remove("raj")
  (saved, day) = each((unanswered, 1), (on_trader(199.99, 100.01), 1), (on_charter(1), 11))
  var before = sample_state(Change { ..saved, stage: :open })
  before.charter_fee = 900
  expect broken_by_saving("litia", saved, before, day).starts_with("every payer has approved")
}

test "nobody answers for someone else" {
  var saved = agreed_orchids()
  saved.answers["raj"] =
    each(Answer.approved(Share { goods: 100, charter: 283.33 }), Answer.declined(""))
  expect broken_by_saving("raj", saved, day: 11) == ""
  expect broken_by_saving(each("mere", "litia"), saved, day: 11)
    == "nobody answers for someone else"
}

const only_as_asked = "only a payer answers, and only for the share that they're asked"

test "an approval of more or less than Raj is asked for isn't saved" {
  var saved = agreed_orchids()
  (goods, charter) = each<(Price, Price)>((100.01, 0), (99.99, 0), (200, 0), (100, 283.33))
  saved.answers["raj"] = :approved(Share { goods, charter })
  expect broken_by_saving("raj", saved) == only_as_asked
}

test "an answer isn't saved from someone who doesn't pay, or after the day has passed" {
  (user_id, day) = each(("sue", 1), ("raj", 20))
  var saved = agreed_orchids()
  saved.answers[user_id] = :declined("")
  expect broken_by_saving(user_id, saved, day: day) == only_as_asked
}

test "nobody's approval or refusal is wiped out, by a relative or a manager" {
  var was = agreed_orchids()
  if each(true, false) { was.answers["raj"] = :declined("Too much") }
  var saved = copy was
  _ = saved.answers.swap_remove("raj")
  expect broken_by_saving(each("mere", "raj", "litia"), saved, sample_state(was))
    == "an answer is only cleared by an edit that outdates it"
}

test "an edit may clear a refusal, but not the approval of someone who still pays" {
  var cheaper = Change { ..agreed_orchids(), revision: 2 }, declined = agreed_orchids()
  cheaper.request.cost = 150
  _ = cheaper.answers.swap_remove("raj")
  declined.answers["raj"] = :declined("Too much")
  expect broken_by_saving("litia", cheaper, sample_state(declined)) == ""
  expect broken_by_saving("litia", cheaper).contains("only cleared by an edit")
  cheaper.request.payers = [Payer { id: "mere" }]
  expect broken_by_saving("litia", cheaper) == ""
}

test "each edit makes a new revision" {
  var saved = agreed_orchids()
  if each(true, false) { saved.request.cost = 150 } else { saved.revision = 0 }
  expect broken_by_saving("litia", saved) == "each edit makes a new revision"
}

test "an approval never carries over to something else" {
  var saved = agreed_orchids()
  match each("title", "day", "first day") {
    "title" => saved.request.title = "Fireworks"
    "day" => saved.request.need.needed_by = march(29)
    else => saved.request.need.not_before = march(17)
  }

  expect broken_by_saving("litia", saved).contains("never carries over")
}

test "an order can only be taken back, and a withdrawal is final" {
  (ordered, withdrawn) = (on_trader(200, 100), Change { ..agreed_orchids(), stage: :withdrawn })
  expect broken_by_saving("litia", agreed_orchids(), sample_state(ordered)) == ""
  expect broken_by_saving("litia", withdrawn, sample_state(ordered)).contains("only be taken back")
  expect broken_by_saving("litia", agreed_orchids(), sample_state(withdrawn)).contains("is final")

  var edited_too = Change { ..agreed_orchids(), revision: 2 }
  edited_too.request.cost = 150
  expect broken_by_saving("litia", edited_too, sample_state(ordered)).contains("only be taken back")
}

test "an order's shares are in proportion to the parts, even if both approved more" {
  var generous = agreed_orchids(), uneven = on_trader(199.99, 100.01)
  generous.answers["raj"] = :approved(Share { goods: 300, charter: 0 })
  uneven.answers = generous.answers
  expect broken_by_saving("litia", uneven, sample_state(generous)).contains("in proportion")
}

test "an order doesn't go by a sailing if another arrives or closes later" {
  var before = sample_state()
  before.sailings.put("flyer", each(sailing("Flyer", 19, 5), sailing("Flyer", 18, 11)))
  expect broken_by_saving("litia", on_trader(200, 100), before).contains("the last sailing")
  before.sailings.put("flyer", sailing("Flyer", 20, 11))  // This one is too late to be of use.
  expect broken_by_saving("litia", on_trader(200, 100), before) == ""
}

test "an order goes by a sailing that can bring it, if any can" {
  rule = "an order goes by the last sailing that can bring it, if any can"
  expect broken_by_saving("litia", on_trader(200, 100), day: 11) == rule

  var before = sample_state(agreed_orchids(11))
  expect broken_by_saving("litia", on_charter(11), before, 11) == rule  // The fee is 850.
  before.charter_fee = 900
  expect broken_by_saving("litia", on_charter(11), before, 11) == ""
  expect broken_by_saving("litia", on_charter(11), before, 10) == rule
}

test "nothing is ordered after the day that it's needed, even by charter" {
  var before = sample_state(agreed_orchids(11))
  before.charter_fee = 900
  expect broken_by_saving("litia", on_charter(11), before, 19) == ""
  expect broken_by_saving("litia", on_charter(11), before, 20)
    == "nothing is ordered after the day that it's needed"
}

// The orchids are ordered by charter on 11 March, when the Trader's orders have closed.
fn broken_by_chartering(needed_by: Str) -> Text {
  var saved = on_charter(11)
  saved.request.need.needed_by = day_of(needed_by)
  var before = sample_state(Change { ..saved, stage: :open })
  before.charter_fee = 900
  broken_by_saving("litia", saved, before, 11)
}

test "no charter is ordered more than 30 days before it's needed" {
  expect broken_by_chartering("2027-04-10") == ""
  expect broken_by_chartering(each("2027-04-11", "2028-03-12"))
    == "no charter is ordered more than 30 days before it's needed"
}

test "nothing is ordered while it's waiting for a sailing" {
  var was = agreed_orchids()
  was.request.need.needed_by = day_of("2027-08-28")
  saved = Change { ..was, stage: :ordered(was.request.quote(on_day(11))) }
  expect broken_by_saving("litia", saved, sample_state(was), 11).starts_with("an order goes by")
}

test "a charter that an earlier release ordered long ahead stands, and can be taken back" {
  var early = on_charter(11)
  early.request.need.needed_by = day_of("2027-08-28")
  before = sample_state(early)
  expect before.are_all_sound()
  expect broken_by_saving("litia", Change { ..early, stage: :open }, before) == ""
}

test "a wedding is never removed" {
  var before = sample_state()
  before.weddings.put("wedding", Wedding { couple: "Ana & Tom", day: march(20) })
  expect broken_rule("litia", before, db => db.weddings.remove("wedding"))
    == "a wedding is never removed"
}

test "a change is never erased, or moved to another wedding" {
  expect broken_rule("litia", db => db.changes.remove("orchids")).contains("never erased")
  moved = Private("another", agreed_orchids())
  expect broken_rule("litia", db => db.changes.put("orchids", moved)).contains("never erased")
}

test "no order is left on a sailing that can't bring it" {
  (before, delayed) = (sample_state(on_trader(200, 100)), sailing("Trader", 20, 10))
  expect broken_rule("litia", before, db => db.sailings.remove("trader"))
    .starts_with("no order is left")
  expect broken_rule("litia", before, db => db.sailings.put("trader", delayed))
    .starts_with("no order is left")
  expect broken_rule("litia", before, db => db.sailings.put("trader", sailing("Trader", 19, 10)))
    == ""
}

test "every payer belongs to the wedding" {
  rule = "every payer belongs to the wedding"
  expect broken_rule("litia", db => db.guests.remove(("wedding", "raj"))) == rule
  withdrawn = sample_state(Change { ..agreed_orchids(), stage: :withdrawn })
  expect broken_rule("litia", withdrawn, db => db.guests.remove(("wedding", "raj"))) == ""
  expect broken_by_saving(
    "litia",
    Change { request: orchids("mere", "zoe"), revision: 2 },
    sample_state(Change { request: orchids() }),
  ) == rule
}

test "history is never rewritten" {
  var before = sample_state()
  event = Event { at: on_day(1).now, user_id: "litia", action: :took_back }
  before.events.put(("orchids", "1"), Private("wedding", event))
  expect broken_rule("litia", before, db => db.events.remove(("orchids", "1")))
    == "history is never rewritten"
}

// Litia saves the orchids, and adds these lines to their history.
fn broken_by_recording(
  saved: Change,
  lines: [Event],
  before: State = sample_state(),
  owner: Str = "wedding",
) -> Text {
  broken_rule("litia", before, db => {
    db.changes.put("orchids", Private("wedding", saved))
    for i, line in lines { db.events.put(("orchids", "{i}"), Private(owner, line)) }
  })
}

fn by_litia(action: Action) -> Event { sample_state().new_line("litia", on_day(1).now, action) }

const truthful = "a new line of history says who did what, and when"

test "each action on a change adds one line to its history" {
  (ordered, line) = (on_trader(200, 100), by_litia(:ordered(300, "Trader")))
  expect broken_by_recording(ordered, [line]) == ""
  expect broken_by_recording(ordered, List.filled(each(0, 2), line)).contains("adds one line")
}

test "a line of history names the person who acted, at that time, in that wedding" {
  (ordered, line) = (on_trader(200, 100), by_litia(:ordered(300, "Trader")))
  expect broken_by_recording(ordered, [Event { ..line, user_id: "mere" }]) == truthful
  expect broken_by_recording(ordered, [Event { ..line, at: line.at - 1h }]) == truthful
  expect broken_by_recording(ordered, [line], owner: "another") == truthful
}

test "a line of history keeps the names of whoever acted, and of the old and the new payers" {
  var alone = Change { request: orchids(), revision: 2 }
  alone.request.payers = [Payer { id: "mere" }]
  shared = Change { request: orchids(), revision: 2 }
  (was, saved) = each((shared, alone), (alone, shared))
  before = sample_state(Change { ..was, revision: 1 })
  var line = by_litia(:edited(was.request, saved.request))
  expect broken_by_recording(saved, [line], before) == ""

  id = each("litia", "raj")
  if each(true, false) { line.names[id] = "Mere" } else { _ = line.names.swap_remove(id) }
  expect broken_by_recording(saved, [line], before) == truthful
}

test "a line of history doesn't tell of something that didn't happen" {
  (open, ordered) = (agreed_orchids(), on_trader(200, 100))
  cheaper = Change { ..open, request: Request { ..orchids(), cost: 150 }, revision: 2 }
  (was, saved, action) = each<(Change, Change, Action)>(
    (open, ordered, :ordered(299, "Trader")),
    (open, ordered, :ordered(300, none)),
    (open, ordered, :withdrew),
    (open, cheaper, :edited(orchids(), orchids())),
    (open, cheaper, :edited(Request { ..orchids(), cost: 200 }, cheaper.request)),
    (open, cheaper, :revised("Orchids", 150)),
    (open, cheaper, :requested(cheaper.request)),
    (open, open, :edited(orchids(), orchids())),
    (open, open, :answered(:declined(""))),
    (open, open, :took_back),
    (ordered, open, :canceled_sailing("Trader")),
  )
  expect broken_by_recording(saved, [by_litia(action)], sample_state(was)) == truthful
}

// ## Shared charters

fn on_boat(change: Change, day: Int = 19, charter_id: Str = "boat") -> Change {
  Change { ..change, berth: Berth { charter_id, day: march(day) } }
}

// The same orchids are also entered as "twin", and are on the shared charter.
fn with_twin(orchids_now: Change, twin: Change = on_boat(agreed_orchids(11))) -> State {
  var db = sample_state(orchids_now)
  db.charter_fee = 900
  db.changes.put("twin", Private("wedding", twin))
  db
}

test "only a late change joins a shared charter, for a day that suits it, and with no refusal" {
  rule = "only a late change joins a shared charter, and for a day that suits it"
  (alone, joined) = (agreed_orchids(11), on_boat(agreed_orchids(11)))
  expect broken_by_saving("litia", joined, with_twin(alone), 11) == ""
  expect broken_by_saving("mere", joined, with_twin(alone), 11).starts_with("only a manager")
  expect broken_by_saving("litia", joined, with_twin(alone), each(10, 20)) == rule
  expect broken_by_saving("litia", on_boat(alone, 20), with_twin(alone, on_boat(alone, 20)), 11)
    == rule

  var declined = copy alone, cleared = copy joined
  declined.answers["raj"] = :declined("Too much")
  _ = cleared.answers.swap_remove("raj")
  expect broken_by_saving("litia", on_boat(declined), with_twin(declined), 11) == rule
  expect broken_by_saving("litia", cleared, with_twin(declined), 11) == ""
  expect broken_by_saving("litia", cleared, with_twin(alone), 11)
    .contains("only cleared by an edit")
}

test "on a shared charter, an approval is of that payer's share of their change's part" {
  was = on_boat(Change { request: orchids() })
  (charter, broken) = each<(Price, Str)>((150, ""), (300, only_as_asked))
  var saved = copy was
  saved.answers["raj"] = :approved(Share { goods: 100, charter })
  expect broken_by_saving("raj", saved, with_twin(was), 11) == broken
}

// Litia saves the orchids and their twin, each with one line of history.
fn broken_by_saving_both(before: State, saved: Change, action: Action, day: Int = 11) -> Text {
  line = Private("wedding", before.new_line("litia", on_day(day).now, action))
  broken_rule("litia", before, day, db => {
    for id in ["orchids", "twin"] {
      db.changes.put(id, Private("wedding", saved))
      db.events.put((id, "1"), line)
    }
  })
}

fn ordered_aboard(part: Price, whole_fee: Price = 900, day: Int = 19) -> Change {
  quote = Quote {
    delivery: :by_charter(part),
    shares: split(300, part, orchids().payers),
    whole_fee,
  }

  Change { ..on_boat(agreed_orchids(11), day), stage: :ordered(quote) }
}

fn broken_by_ordering_both(
  part: Price,
  whole_fee: Price,
  boat_day: Int = 19,
  day: Int = 11,
) -> Text {
  (open, ordered) =
    (on_boat(agreed_orchids(11), boat_day), ordered_aboard(part, whole_fee, boat_day))
  broken_by_saving_both(with_twin(open, open), ordered, :ordered_aboard(300 + part, part), day)
}

const only_whole = "a shared charter is ordered whole or not at all, and its parts total one fee"

test "a shared charter's parts total the resort's fee, and it isn't ordered after the boat's day" {
  expect broken_by_ordering_both(450, 900) == ""
  expect broken_by_ordering_both(each<Price>(449.99, 450.01, 900), 900) == only_whole
  expect broken_by_ordering_both(400, 800).starts_with("an order goes by")
  expect broken_by_ordering_both(450, 900, day: 10).starts_with("an order goes by")
  expect broken_by_ordering_both(450, 900, boat_day: 12, day: 12) == ""
  expect broken_by_ordering_both(450, 900, boat_day: 12, day: 13)
    .starts_with("nothing is ordered after")
}

test "a change on a shared charter isn't ordered alone, taken back alone or added to an order" {
  (alone, open, ordered) = (agreed_orchids(11), on_boat(agreed_orchids(11)), ordered_aboard(450))
  expect broken_by_saving("litia", ordered_aboard(900), with_twin(open), 11) == only_whole
  expect broken_by_saving("litia", open, with_twin(ordered, ordered), 11) == only_whole
  lines = [by_litia(:took_back), by_litia(:left(:taken_off))]
  expect broken_by_recording(alone, lines, with_twin(ordered, ordered)) == only_whole
  expect broken_by_saving("litia", open, with_twin(alone, ordered_aboard(900)), 11) == only_whole
  expect broken_by_saving_both(with_twin(ordered, ordered), open, :took_back) == ""
}

test "a shared charter brings two or more changes of one wedding, on a day that suits them all" {
  rule = "a shared charter brings two or more changes of one wedding, on a day that suits them all"
  (alone, open) = (agreed_orchids(11), on_boat(agreed_orchids(11)))
  var two_weddings = with_twin(alone)
  two_weddings.changes.put("twin", Private("another", open))
  expect broken_by_saving("litia", open, two_weddings, 11) == rule
  expect broken_by_saving("litia", alone, with_twin(open), 11) == rule
  expect broken_by_saving("litia", on_boat(alone, 18), with_twin(alone), 11) == rule
  expect broken_by_saving("litia", Change { ..open, stage: :withdrawn }, with_twin(open), 11)
    == rule

  var sooner = on_boat(Change { request: orchids(), revision: 2 })
  sooner.request.need.needed_by = march(18)
  expect broken_by_saving("litia", sooner, with_twin(open), 11) == rule
}

test "a shared charter's lines of history are true, and leaving has one of its own" {
  (alone, open, ordered) = (agreed_orchids(11), on_boat(agreed_orchids(11)), ordered_aboard(450))
  (was, saved, honest, false_line) = each<(Change, Change, Action, Action)>(
    (alone, open, :joined(march(19)), :joined(march(18))),
    (open, on_boat(alone, 18), :moved_boat(march(19), march(18)), :left(:ended)),
    (open, alone, :left(:ended), :joined(march(19))),
    (open, ordered, :ordered_aboard(750, 450), :ordered_aboard(750, 900)),
    (open, ordered, :ordered_aboard(750, 450), :ordered(750, none)),
  )
  expect broken_by_saving_both(with_twin(was, was), saved, honest) == ""
  expect broken_by_saving_both(with_twin(was, was), saved, false_line) == truthful
  expect broken_by_saving_both(with_twin(ordered, ordered), alone, :took_back)
    == "dropping off a shared charter adds one line more"
}
