import calls { Edit }
import server/scenarios { checkpoint, wait }
import ../share/boats { Sailing, sailing }
import ../share/fiji_time { day_of, march }
import ./late_changes { Late, late_changes }
import ./main { play }
import ./reminders { last_mail }
import ./sailings
import ../share/planning
import ./resort

with scenarios

pub fn flower_boat() -> Sailing { Sailing { ..sailing("Petal", 18, 10), carries: [:flowers] } }

test "the orchids drop off for a sailing and don't return, and a withdrawal ends the charter" {
  play(() => {
    late = late_changes()
    resort = late.resort
    _ = late.share()
    late.all_approve()
    since = checkpoint()
    petal = resort.manager.send(Server.sailings.add(flower_boat()))
    expect resort.story(late.orchids).last()
      == "Admin took it off the shared charter, since a sailing can bring it"
    expect late.statuses() == [:ready, :waiting, :waiting]
    expect resort.shown(late.orchids).total == 300
    (chairs, kava) = (resort.raj.ask(late.chairs), resort.sue.ask(late.kava))
    expect chairs.standing is :asked_again and chairs.share.total() == 533.33
    expect kava.standing is :asked_again and kava.share.total() == 466.67
    wait(5m)
    expect last_mail("raj", since).contains("share of FJ$533.33")
    expect last_mail("sue", since).contains("share of FJ$466.67")

    resort.cancel_sailing(petal)
    expect resort.shown(late.orchids).total == 1150
    expect resort.shown(late.orchids).terms.berth is none

    resort.withdraw(late.chairs)
    expect resort.story(late.chairs)[3..]
      == ["Admin withdrew it", "Admin took it off the shared charter, since it's withdrawn"]
    expect resort.story(late.kava)[3..] == ["Admin took it off the shared charter, which has ended"]
    expect resort.shown(late.kava).terms.berth is none
    wait(5m)
    expect last_mail("sue", since).contains("share of FJ$920.00")
  })
}

test "an edit drops a change off if it's then too far ahead, or the boat's day is outside its days" {
  play(() => {
    late = late_changes()
    _ = late.share(17)
    var kava = late.resort.shown(late.kava).request
    (not_before, needed_by, cause) = each<(Int?, Str, Str)>(
      (18, "2027-03-19", "the boat's day is outside its days"),
      (none, "2027-03-16", "the boat's day is outside its days"),
      (none, "2027-04-01", "it's needed more than 30 days ahead"),
    )
    kava.need = planning.Need {
      cargo: :food,
      needed_by: day_of(needed_by),
      not_before: not_before.map(march),
    }

    late.resort.revise(late.kava, kava)
    expect late.parts()[..2] == [671.05, 178.95]
    expect late.resort.story(late.kava)[2..]
      == ["Admin edited it", "Admin took it off the shared charter, since {cause}"]
    expect late.resort.story(late.chairs).size == 2
  })
}

test "an edit that leaves a change on board moves everyone's part" {
  play(() => {
    late = late_changes()
    _ = late.share(17)
    late.all_approve()
    var kava = late.resort.shown(late.kava).request
    kava.need = planning.Need { cargo: :food, needed_by: march(31), not_before: march(17) }
    kava.cost = 20
    late.resort.revise(late.kava, kava)
    expect late.parts() == [637.50, 170, 42.50]
    expect late.resort.mere.ask(late.orchids).standing is :asked_again
  })
}

test "a change drops off when a sailing is edited to carry it, or it's edited to suit a sailing" {
  play(() => {
    late = late_changes()
    _ = late.share()
    raft = Sailing { ..flower_boat(), carries: [:other] }
    id = late.resort.manager.send(Server.sailings.add(raft))
    expect late.parts() == [566.67, 151.11, 132.22]
    if each(true, false) {
      _ = late.resort.manager.send(Server.sailings.update(id, Edit.of(raft, Sailing {
        ..raft,
        carries: [:food],
      })))
    } else {
      late.resort.revise(late.kava, resort.evenly("Kava", 70, [late.resort.sue]))
    }

    expect late.parts() == [671.05, 178.95, 0]
  })
}

test "one sailing can end one shared charter and leave another as it was" {
  play(() => {
    late = late_changes()
    cake = late.resort.enter(resort.evenly("Cake", 70, [late.resort.sue]))
    _ = late.share_only([late.orchids, late.chairs])
    _ = late.share_only([late.kava, cake])
    _ = late.resort.manager.send(Server.sailings.add(flower_boat()))
    expect late.parts() == [0, 850, 425]
    expect late.resort.shown(late.chairs).terms.berth is none
  })
}
