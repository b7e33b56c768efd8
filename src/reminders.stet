// Mails people about the changes that are waiting for them.
//
// A deadline passes without any mutation, so no mutation sends mail. A sweep looks every few
// minutes at what each person has to do, and writes to them if any of it is news. Several changes
// that are entered together therefore come in one mail.
//
// Saves wait for any change to the store, so the looking is done outside one, and only what it
// finds is saved, for a few people at a time.
import cores
import error
import smtp
import tasks
import time
import server/backend
import server/jobs
import server/mail
import server/members { Member }
import server/saved_state { Tx }
import server/store
import ../share/boat_days
import ../share/fiji_time { day_text, moment_text }
import ../share/money { Price, dollars }
import ../share/planning
import ./access
import ./account { name_of }
import ./change { Conditions, Status }
import ./mail_settings
import ./shown { ShownChange, show }
import ./state { database, State }

const sweep_period = 4m  // Mail is due within five minutes, and this leaves one to send it in.
const people_per_job = 100
const last_call = 24h

pub type Duty = answer | order | replan

// What someone has been told about one change. If any of this differs, they're told again.
pub data Notice {
  change_id: Text,
  revision: Int,
  duty: Duty,
  charter_fee: Price,
  answer_count: Int = 0,          // Once they've answered, what they were told before is done with.
  last_call_for: Moment? = none,  // the deadline, once that's near
  has_no_boat: Bool = false,
}

pub Notice is store.Row { removed = ["is_last_call"] }

// Each job holds a place in the list of accounts, from which a sweep goes on.
data Sweeps {}

Sweeps is jobs.Queue { name = "sweeps" }

// Each job holds the id of the person to write to.
data Reminders {}

Reminders is jobs.Queue { name = "reminders" }

// A manager's duties take a look at the whole book, so a large one needs more than the usual time.
const patient = jobs.Options { limits: tasks.Limits { cpu: :total(1m) } }

pub fn add_jobs(edit router: backend.Router) {
  router.background(() => jobs.every(database, "look for reminders", sweep_period, start_sweep))
  router.background(() => Sweeps {}.run(database, :one_peer, job => look(job.value), note, patient))
  router.background(
    () => Reminders {}.run(database, :one_peer, job => remind(job.value), remember, patient)
  )
}

fn start_sweep(edit _db: State, edit tx: Tx) {
  if Sweeps {}.count_for(tx, "") == 0 { Sweeps {}.add(edit tx, "", "") }
}

// Returns what's waiting for each of the next few people, with their ids.
fn look(place: Str) -> store.Page<(Text, List<Notice>)> {
  (page, db) = (database.members().list(place, people_per_job), database.state())
  conditions = db.conditions(Clock.now())
  items = aside(
    () => page.items.map(
      member => (copy member.id, notices_of(duties_of(member, db, conditions), conditions.now))
    )
  )
  store.Page { items, next: page.next }
}

fn note(edit db: State, edit tx: Tx, _place: Text, found: store.Page<(Text, List<Notice>)>) {
  for (member_id, notices) in found.items {
    told = Set.of(db.notices.get(member_id) else [])
    if notices.any(notice => not told.has(notice)) {
      Reminders {}.remove_for(edit tx, member_id)  // One that's held up would say the same.
      Reminders {}.add(edit tx, member_id, member_id)
    }

    remember(edit db, edit tx, member_id, notices)
  }

  if found.next is some(place) { Sweeps {}.add(edit tx, "", place) }
}

fn remember(edit db: State, edit _tx: Tx, member_id: Text, notices: List<Notice>) {
  if notices != (db.notices.get(member_id) else []) { db.notices.put(member_id, notices) }
}

// Requests are served while `work` runs.
fn aside<T: Copy + Owned>(work: pure fn() -> T) -> T {
  cores.compute(() => work()) else fail error.other("it was stopped")
}

fn duties_of(member: Member, db: State, conditions: Conditions) -> List<(Duty, ShownChange)> {
  viewer = access.recipient(member) else return []
  var duties = List<(Duty, ShownChange)>()
  for entry in viewer.open_changes(db) {
    if entry.change.request.is_overdue(conditions.now) { continue }
    change = show(db, viewer, entry, conditions)
    if change.needs_my_answer { duties.push((:answer, change)) }
    if viewer.is_manager and managers_duty(change.terms.status) is some(duty) {
      duties.push((duty, change))
    }
  }

  duties
}

table managers_duty(status: Status) -> Duty? {
  :ready    => :order
  :declined => :replan
  else      => none
}

fn notices_of(duties: [(Duty, ShownChange)], now: Moment) -> List<Notice> {
  duties.map(((duty, change)) => Notice {
    change_id: change.id,
    revision: change.terms.revision,
    duty,
    charter_fee: change.terms.quote?.delivery.fee() else 0,
    answer_count: change.ask?.answer_count else 0,
    last_call_for: if change.order_by - now <= last_call { change.order_by } else { none },
    has_no_boat: change.passage is some(:no_boat_yet(_)),
  })
}

// The mail is written afresh at each try, so one that's held up never has an old amount. It
// may then tell of more than the sweep found, so this returns what it told of.
fn remind(member_id: Str) -> List<Notice> {
  member = database.members().get(member_id) else return []
  (db, now, site_url) = (database.state(), Clock.now(), mail_settings.site_url())
  (text, notices) = aside(() => {
    duties = duties_of(member, db, db.conditions(now))
    (letter_for(name_of(db, member_id), duties, now, site_url), notices_of(duties, now))
  })

  if notices.is_empty() { return [] }
  address =
    smtp.Address.parse_international(member.name) else fail jobs.give_up(error.other("bad address"))
  mailer = mail_settings.mailer()
  message = smtp.Mail {
    sender: smtp.Mailbox { name: "Last Boat", address: mailer.sender },
    to: [smtp.Mailbox { name: "", address }],
    subject: "A wedding change is waiting for you",
    text,
  }

  with mail.Transport = mailer.relay { jobs.require_sent(mail.try_send("", message)) }
  notices
}

fn letter_for(name: Str, duties: [(Duty, ShownChange)], now: Moment, site_url: Href) -> Text {
  var letter: Text = "Bula {name},\n"
  for (duty, change) in duties {
    link: Href = "{site_url}/changes/{change.id}"
    letter.add("\n{change.request.title}, for {change.couple}\n")
    letter.add("{duty_text(duty, change)}\n{deadline_text(change, fiji_time.date(now))}\n{link}\n")
  }

  letter
}

fn duty_text(duty: Duty, change: ShownChange) -> Text {
  match duty {
    :answer => {
      ask = change.ask else panic("only a payer has to answer")
      asking: Text = "Please approve or decline your share of {dollars(ask.share.total())}."
      warning = planning.after_wedding_text(change.request.need.needed_by, change.wedding_day)
        else return asking
      "{warning}\n{asking}"
    }
    :order if change.terms.berth is not none =>
      "Everyone on its shared charter has agreed, so that's ready to order."
    :order => "Everyone has agreed, so it's ready to order."
    :replan => "A payer has declined, so it needs a new plan."
  }
}

fn deadline_text(change: ShownChange, today: time.Date) -> Text {
  match change.passage {
    some(:by_sailing(sailing)) =>
      "Orders for {sailing.boat} close {moment_text(sailing.deadline(), today)}, Fiji time."
    some(:by_shared_charter(day, whole_fee, part)) => {
      when = if boat_days.has_passed(day, today) { "that was due on" } else { "that arrives on" }
      "It shares a charter {when} {day_text(day, today)}. Its part of the {dollars(whole_fee)} fee is {dollars(part)}."
    }
    some(:no_boat_yet(fee_day)) =>
      "There's no boat yet. A charter fee would start on {day_text(fee_day, today)}."
    else => "No sailing can bring it by {day_text(change.request.need.needed_by, today)}, so it has a charter fee."
  }
}
