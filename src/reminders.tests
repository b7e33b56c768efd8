import calls { Edit }
import server/scenarios { Checkpoint, checkpoint, kill, last_as_reply, set_peer, start, wait }
import ../share/boats { sailing }
import ../share/fiji_time { march, moment_text }
import ../share/money { dollars }
import ./changes
import ./family { Guest }
import ./main { play }
import ./people
import ./resort { Actor, Resort, evenly, open_resort }
import ./sailings
import ./shown { ShownChange }
import ./weddings

with scenarios

pub fn mail_count(name: Str, since: Checkpoint) -> Int {
  since.outgoing_calls("MAIL {name}@example.com").size
}

pub fn last_mail(name: Str, since: Checkpoint) -> Text {
  last_as_reply(since.outgoing_calls("MAIL {name}@example.com")).body
}

test "each payer gets one mail with just their own changes, even across a restart" {
  play(() => {
    (resort, since) = (open_resort(), checkpoint())
    _ = resort.enter(resort.orchids())
    _ = resort.enter(evenly("Kava", 70, [resort.raj]))
    wait(6m)
    kill()
    start([])
    wait(20m)
    expect ["raj", "mere", "sue", "ana", "admin"].map(name => mail_count(name, since))
      == [1, 1, 0, 0, 0]
    for words in ["share of FJ$100.00", "share of FJ$70.00", "close Tue 2 Mar, 12:00 pm"] {
      expect last_mail("raj", since).contains(words)
    }

    expect not last_mail("mere", since).contains("Kava")
  })
}

test "the manager is told when all have agreed, and the payers when the boat is then missed" {
  play(() => {
    (resort, since) = (open_resort(), checkpoint())
    id = resort.agreed_orchids()
    wait(6m)
    expect last_mail("admin", since).contains("ready to order") and mail_count("raj", since) == 0
    wait(15h)
    expect last_mail("raj", since).contains("share of FJ$383.33")
    expect last_mail("raj", since).contains("so it has a charter fee")
    expect last_mail("raj", since).contains("https://app.example/changes/{id}")
    resort.raj.decline(id)
    wait(6m)
    expect last_mail("admin", since).contains("needs a new plan")
  })
}

test "a day before the deadline there's a last call, but not for someone who is disabled" {
  play(() => {
    (resort, since) = (open_resort(), checkpoint())
    _ = resort.manager.send(Server.sailings.add(sailing("Flyer", 19, 3)))
    _ = resort.enter(resort.orchids())
    wait(14h)
    expect mail_count("raj", since) == 1
    resort.manager.send(Server.people.set_disabled(resort.mere.id, true))
    wait(2h)
    expect mail_count("raj", since) == 2 and mail_count("mere", since) == 1
  })
}

test "a payer who has answered is mailed again, even if it's for the share that they were first asked" {
  play(() => {
    (resort, since) = (open_resort(), checkpoint())
    id = resort.enter(evenly("Ice", 10, [resort.sue], needed_by: march(9)))
    wait(6m)
    raft_id = resort.manager.send(Server.sailings.add(sailing("Raft", 9, 5)))
    resort.sue.approve(id)
    resort.cancel_sailing(raft_id)
    wait(6m)
    expect resort.sue.ask(id).standing is :asked_again and mail_count("sue", since) == 2
  })
}

test "there's another last call if the deadline is brought forward" {
  play(() => {
    (resort, since) = (open_resort(), checkpoint())
    _ = resort.enter(resort.orchids())
    wait(6m)
    trader = sailing("Trader", 18, 2)
    sooner = boats.Sailing { ..trader, closes_at: fiji_time.oclock(7) }
    _ = resort.manager.send(Server.sailings.update(resort.trader_id, Edit.of(trader, sooner)))
    wait(6m)
    expect last_mail("raj", since).contains("close Tue 2 Mar, 7:00 am")
  })
}

test "after the mail relay has been down, a payer gets one mail with all that they missed" {
  play(() => {
    (resort, titles) = (open_resort(), ["Kava", "Ice", "Drums"])
    set_peer("smtp", :down)
    for title in titles {
      _ = resort.enter(evenly(title, 70, [resort.raj]))
      wait(6m)
    }

    since = checkpoint()
    set_peer("smtp", :ok)
    wait(30m)
    expect mail_count("raj", since) == 1
    expect titles.all(title => last_mail("raj", since).contains(title))
  })
}

test "a change that's entered between a sweep and its mail isn't mailed a second time" {
  play(() => {
    resort = open_resort()
    set_peer("smtp", :down)
    _ = resort.enter(evenly("Kava", 70, [resort.raj]))
    wait(sweep_period + 10s)
    _ = resort.enter(evenly("Ice", 50, [resort.raj]))
    since = checkpoint()
    set_peer("smtp", :ok)
    wait(10m)
    expect mail_count("raj", since) == 1 and last_mail("raj", since).contains("Ice")
  })
}

test "a sweep reaches everyone once, though it takes several jobs and follows a restart" {
  set_time_limit(2m)
  play(() => {
    resort = open_resort()
    names = List.filled_by(people_per_job + 1, i => Text("guest{i}"))
    for name in names {
      payer = Actor { client: resort.manager, id: resort.invite(name) }
      _ = resort.enter(evenly("Kava", 70, [payer]))
    }

    wait(1m)
    since = checkpoint()
    kill()
    start([])
    wait(4m)
    expect names.all(name => last_mail(name, since).contains("share of FJ$70.00"))
    wait(10m)
    expect names.all(name => mail_count(name, since) == 1)
  })
}

test "someone in two weddings gets one mail, with the open changes of both as they were entered" {
  play(() => {
    (resort, since) = (open_resort(), checkpoint())
    other = state.Wedding { couple: "Zoe & Kit", day: march(20) }
    other_id = resort.manager.send(Server.weddings.add(other))
    uncle = Guest { place: :relative, relation: "Uncle" }
    resort.manager.send(Server.family.add(other_id, "Raj", "raj@example.com", uncle))
    _ = resort.enter(evenly("Kava", 70, [resort.raj]))
    _ = resort.manager.send(Server.changes.enter(other_id, evenly("Drums", 40, [resort.raj])))
    resort.withdraw(resort.enter(evenly("Cake", 150, [resort.raj])))
    _ = resort.enter(evenly("Ice", 50, [resort.raj]))
    wait(10m)
    expect mail_count("raj", since) == 1
    expect last_mail("raj", since).lines().filter(line => line.contains(", for "))
      == ["Kava, for Ana & Tom", "Drums, for Zoe & Kit", "Ice, for Ana & Tom"]
  })
}

// Makes the manager one of the family.
fn Resort.manager_as_relative(self) -> Actor {
  aunt = Guest { place: :relative, relation: "Aunt" }
  @manager.send(Server.family.add(@wedding_id, "Admin", "admin@example.com", aunt))
  listed = @manager.send(Server.family.list(@wedding_id)).first_where(it => it.name == "Admin")
  Actor { client: @manager, id: listed?.id else panic("not listed") }
}

test "a manager is told of a refusal even while their own share is unanswered" {
  play(() => {
    (resort, since) = (open_resort(), checkpoint())
    id = resort.enter(evenly("Kava", 70, [resort.manager_as_relative(), resort.raj]))
    wait(6m)
    resort.raj.decline(id)
    wait(6m)
    expect last_mail("admin", since).contains("needs a new plan")
  })
}

// ## Whatever happens, everyone's last mail has what they need

type Person = raj | admin

// Their orders close on the 2nd, which begins three hours into the scene.
table Boat | arrives: Int | closing_hour: Int {
  dawn     | 17           | 7
  noon     | 18           | 12
  dusk     | 19           | 22
}

type Step =
  | approve(Person)
  | decline(Person)
  | add_or_cancel(Boat)
  | pass_five_minutes
  | pass_six_hours

type Steps = List<Step> where it.size <= 20

// `since` is when they last answered.
fn expect_well_informed(person: Person, change: ShownChange, since: Checkpoint, now: Moment) {
  if change.needs_my_answer and change.ask is some(ask) {
    expect mail_count(person.name, since) > 0
    letter = last_mail(person.name, since)
    expect letter.contains("share of {dollars(ask.share.total())}")
    if change.passage is some(:by_sailing(boat)) and boat.deadline() - now <= 24h {
      expect letter.contains(moment_text(boat.deadline(), fiji_time.date(now)))
    }
  }
}

test "after any steps and five minutes, each person's last mail says what's waiting for them" (
  steps: Steps,
) {
  set_time_limit(5m)
  play(() => {
    (resort, at_first) = (open_resort(), checkpoint())
    people = [resort.raj, resort.manager_as_relative()]
    id = resort.enter(evenly("Kava", 70, people))
    var answered = [at_first, at_first], sailing_ids = Map<Boat, Text>()
    sailing_ids[:noon] = resort.trader_id

    // This has the first mails sent.
    wait(7m)
    var now = fiji_time.moment_at(march(1), fiji_time.oclock(21)) + 7m
    for step in steps + [:pass_five_minutes] {
      match step {
        :approve(person) | :decline(person) => {
          payer = people[Int(person)]
          if step is :approve(_) { payer.approve(id) } else { payer.decline(id) }
          answered[Int(person)] = checkpoint()
        }
        :add_or_cancel(boat) => if sailing_ids.swap_remove(boat) is some(sailing_id) {
          resort.cancel_sailing(sailing_id)
        } else {
          closes_at = fiji_time.oclock(boat.closing_hour)
          listed = boats.Sailing { ..sailing(boat.name, boat.arrives, 2), closes_at }
          sailing_ids[boat] = resort.manager.send(Server.sailings.add(listed))
        }
        :pass_five_minutes | :pass_six_hours => {
          pause = if step is :pass_five_minutes { 5m } else { 6h }
          wait(pause)
          now = now + pause
          for person in Person.all {
            change = people[Int(person)].client.send(Server.changes.one(id))
            expect_well_informed(person, change, answered[Int(person)], now)
          }

          status = resort.shown(id).terms.status
          if status is :ready {
            expect last_mail("admin", at_first).contains("ready to order")
          }

          if status is :declined {
            expect last_mail("admin", at_first).contains("needs a new plan")
          }
        }
      }
    }
  })
}
