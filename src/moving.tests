// Ana and Tom's wedding moves from 20 March. Trader arrives on the 18th, and Voyager on the 25th.
//
//     Orchids  300  Mere 2 parts, Raj 1  needed on the 19th, and not before the 17th
//     Chairs   80   Raj                  needed on the 19th
//     Cake     150  Sue                  needed on the 5th
//     Drums    40   Raj                  needed on the 19th, and withdrawn
import tasks
import time
import server/scenarios { checkpoint, wait }
import ../share/boats { sailing }
import ../share/fiji_time { day_of, march }
import ../share/money { Fjd }
import ../share/planning { Need }
import ./bills
import ./changes
import ./history { Detail, ShownEvent }
import ./main { play }
import ./reminders { last_mail }
import ./resort { Resort, add_guest, evenly, open_resort }
import ./sailings
import ./shared_charters { Plan }
import ./shown { ShownChange }
import ./weddings { Wedding }
import ./answers

with scenarios

pub data Booked {
  resort: Resort,
  voyager_id: Text,
  orchids: Text,
  chairs: Text,
  cake: Text,
  drums: Text,
}

pub fn booked() -> Booked {
  resort = open_resort()
  var orchids = resort.orchids()
  orchids.need.not_before = march(17)
  book = Booked {
    voyager_id: resort.manager.send(Server.sailings.add(sailing("Voyager", 25, 15))),
    orchids: resort.enter(orchids),
    chairs: resort.enter(evenly("Chairs", 80, [resort.raj])),
    cake: resort.enter(evenly("Cake", 150, [resort.sue], needed_by: march(5))),
    drums: resort.enter(evenly("Drums", 40, [resort.raj])),
    resort,
  }

  book.resort.withdraw(book.drums)
  book
}

// When the orchids, the chairs and the cake are needed.
pub fn Booked.days(self) -> List<time.Date> {
  [@orchids, @chairs, @cake].map(id => @resort.shown(id).request.need.needed_by)
}

fn Booked.totals(self) -> List<Fjd> {
  [@orchids, @chairs, @cake].map(id => @resort.shown(id).total)
}

fn Resort.boat_of(self, id: Str) -> Text {
  match @shown(id).passage {
    some(:by_sailing(listed)) => listed.boat
    some(:by_charter(_, _)) => "charter"
    some(:by_shared_charter(day, _, part)) => "{part} of the charter on {day}"
    else => "none"
  }
}

// All that a manager is shown of each of these, apart from the wedding's own names and day.
fn Resort.records(self, ids: [Text]) -> List<(ShownChange, List<ShownEvent>)> {
  ids.map(id => (ShownChange { ..@shown(id), couple: "", wedding_day: march(1) }, @history(id)))
}

pub fn Booked.records(self) -> List<(ShownChange, List<ShownEvent>)> {
  @resort.records([@orchids, @chairs, @cake, @drums])
}

fn moved_day(label: Str, was: Int, day: Int) -> Detail {
  Detail { label, was: :day(march(was)), value: :day(march(day)) }
}

test "a week later, the open changes move and are planned again, and no others are touched" {
  play(() => {
    book = booked()
    resort = book.resort
    other_id =
      resort.manager.send(Server.weddings.add(Wedding { couple: "Zoe & Kit", day: march(20) }))
    zoe = add_guest(resort.manager, other_id, "Zoe", :couple)
    kava = resort.manager.send(Server.changes.enter(other_id, evenly("Kava", 70, [zoe])))
    (untouched, orchids) = (resort.records([book.drums, kava]), resort.shown(book.orchids).request)

    resort.move_to(march(27))
    expect resort.wedding().day == march(27) and book.days() == [march(26), march(26), march(12)]
    need = Need { cargo: :flowers, needed_by: march(26), not_before: march(24) }
    expect resort.shown(book.orchids).request == Request { ..orchids, need }
    expect [book.orchids, book.chairs, book.cake].map(id => resort.boat_of(id))
      == ["Voyager", "Voyager", "charter"]
    expect book.totals() == [300, 80, 1000]
    needed = moved_day("Needed by", 19, 26)
    expect resort.history(book.orchids)[1..].map(it => (it.text, it.details))
      == [("Admin edited it", [needed, moved_day("Not before", 17, 24)])]
    expect resort.history(book.chairs)[1..].map(it => it.details) == [[needed]]
    expect resort.records([book.drums, kava]) == untouched
  })
}

test "three days earlier, Trader is too late, and the payers are mailed for the fee" {
  play(() => {
    book = booked()
    wait(6m)
    since = checkpoint()
    book.resort.move_to(march(17))
    expect book.days() == [march(16), march(16), march(2)]
    expect book.resort.shown(book.orchids).request.need.not_before == march(14)
    wait(5m)
    expect last_mail("mere", since).contains("share of FJ$766.67")
    expect last_mail("raj", since).contains("share of FJ$383.33")
    expect last_mail("raj", since).contains("share of FJ$930.00")
  })
}

test "a move that would put the cake in the past is refused whole, but one to today isn't" {
  play(() => {
    book = booked()
    before = book.records()
    expect book.resort.move_to(march(15)) fails e
      and e.message
        == "“Cake” would then be needed on Sun 28 Feb, which has already passed in Fiji."
    expect book.resort.wedding().day == march(20) and book.records() == before
    book.resort.move_to(march(16))
    expect book.days() == [march(15), march(15), march(1)]
  })
}

test "a move that would take a change past the year 9999 is refused" {
  play(() => {
    resort = open_resort()
    _ = resort.enter(evenly("Brunch", 70, [resort.sue], needed_by: march(21)))
    expect resort.move_to(day_of("9999-12-31")) fails e
      and e.message == "“Brunch” can't be moved that far."
  })
}

test "on 1 May, the cake loses its fee and the orchids wait for a sailing" {
  play(() => {
    book = booked()
    resort = book.resort
    resort.move_to(day_of("2027-05-01"))
    expect book.days() == ["2027-04-30", "2027-04-30", "2027-04-16"].map(day_of)
    expect resort.shown(book.orchids).request.need.not_before == day_of("2027-04-28")
    expect resort.shown(book.orchids).terms.status is :awaiting_sailing
    expect resort.boat_of(book.chairs) == "Voyager" and resort.boat_of(book.cake) == "Voyager"
    expect book.totals() == [300, 80, 150]
  })
}

test "a shared charter keeps its day, and ends once that's too early for the orchids" {
  play(() => {
    book = booked()
    resort = book.resort
    for id in [resort.trader_id, book.voyager_id] { resort.cancel_sailing(id) }
    plan = Plan { day: march(19), change_ids: [book.orchids, book.chairs] }
    _ = resort.manager.send(Server.shared_charters.make(resort.wedding_id, plan))

    resort.move_to(march(21))
    expect book.days()[..2] == [march(20), march(20)]
    expect resort.boat_of(book.orchids) == "671.05 of the charter on 2027-03-19"
    expect resort.boat_of(book.chairs) == "178.95 of the charter on 2027-03-19"

    resort.move_to(march(27))
    expect book.totals()[..2] == [1150, 930]
    expect resort.story(book.orchids)[3..] == [
      "Admin edited it",
      "Admin took it off the shared charter, since the boat's day is outside its days",
    ]
    expect resort.story(book.chairs)[3..]
      == ["Admin edited it", "Admin took it off the shared charter, which has ended"]
  })
}

test "a change whose day has passed moves too, so long as its new day hasn't" {
  play(() => {
    book = booked()
    wait(24h * 5)
    expect book.resort.shown(book.cake).terms.status is :overdue
    since = checkpoint()
    book.resort.move_to(march(27))
    expect book.days()[2] == march(12)
    wait(5m)
    expect last_mail("sue", since).contains("share of FJ$1,000.00")

    wait(24h * 8)
    expect book.resort.move_to(march(28)) fails e and e.message.starts_with("“Cake”")
  })
}

test "a move clears approvals and refusals, and an approval of the old days is refused" {
  play(() => {
    book = booked()
    resort = book.resort
    resort.raj.approve(book.chairs)
    resort.sue.decline(book.cake)
    late = Server.answers.approve(Seen.of(resort.mere.ask(book.orchids)))
    resort.move_to(march(27))
    expect resort.raj.ask(book.chairs).standing is :unanswered
    expect resort.sue.ask(book.cake).standing is :unanswered
    expect resort.mere.client.send(late) fails e and e.kind is :invalid
    expect resort.order(book.chairs) fails _
  })
}

test "an order keeps its days and its charges, and its day passing stops no move" {
  play(() => {
    book = booked()
    resort = book.resort
    resort.raj.approve(book.chairs)
    resort.sue.approve(book.cake)
    for id in [book.chairs, book.cake] { resort.order(id) }
    wait(24h * 5)
    orders = resort.records([book.chairs, book.cake])
    resort.move_to(march(each(17, 27)))
    expect book.days()[0] == resort.wedding().day.plus_days(-1)
    expect resort.records([book.chairs, book.cake]) == orders
    expect resort.manager.send(Server.bills.list(resort.wedding_id)).sum(it => it.charged) == 1080
  })
}

test "a save moves the changes once, even if it arrives again after the wedding is put back" {
  play(() => {
    book = booked()
    resort = book.resort
    save = resort.move_call(march(27))
    _ = resort.manager.send(save)
    if each(false, true) { resort.move_to(march(20), is_ticked: each(false, true)) }
    (wedding, before) = (resort.wedding(), book.records())
    expect resort.manager.send(save) fails e and e.code == "changed_elsewhere"
    expect resort.wedding() == wedding and book.records() == before
  })
}

test "of three saves at once, one moves the changes, and Ana's never does" {
  play(() => {
    book = booked()
    resort = book.resort
    days = [27, 22, 27]
    saves = days.map(day => resort.move_call(march(day)))
    expect resort.ana.client.send(saves[0]) fails e and e.kind is :forbidden
    went_through = simulate(
      only: [],
      () => tasks.map_index(3, i => resort.manager.post_call(saves[i]).status() == 200),
    )

    expect went_through.count(it => it) == 1
    day = days[went_through.find(true) else panic("one did")]
    expect resort.wedding().day == march(day)
    expect book.days() == [march(day - 1), march(day - 1), march(day - 15)]
  })
}

test "the wedding and its changes move together and once, even if the server crashes or its disk fails" {
  set_time_limit(5m)
  play(() => {
    book = booked()
    save = book.resort.move_call(march(27))
    same_call = book.resort.manager.with_header("idempotency-key", "the-move")
    _ = simulate(() => same_call.post_call(save))
    (unmoved, moved) = ([19, 19, 5].map(march), [26, 26, 12].map(march))
    expect book.days() == if book.resort.wedding().day == march(20) { unmoved } else { moved }
    _ = same_call.send(save)
    expect book.resort.wedding().day == march(27) and book.days() == moved
    expect book.resort.history(book.chairs).size == 2
  })
}
