// Mails people about the changes that are waiting for them.
//
// A deadline passes without any mutation, so no mutation sends mail. A sweep looks every few
// minutes at what each person has to do, and writes to them if any of it is news. Several changes
// that are entered together therefore come in one mail.
import error
import smtp
import time
import server/backend
import server/jobs
import server/mail
import server/members { Member }
import server/saved_state { Tx }
import server/store
import ../share/fiji_time { day_text, moment_text }
import ../share/money { Price, dollars }
import ../share/planning
import ./access
import ./account { name_of }
import ./change { Conditions, Status }
import ./mail_settings
import ./roles { Role }
import ./shown { ShownChange, show }
import ./state { database, State }

const sweep_period = 5m
const last_call = 24h

pub type Duty = answer | order | replan

// What someone has been told about one change. If any of this differs, they're told again.
pub data Notice {
  change_id: Text,
  revision: Int,
  duty: Duty,
  charter_fee: Price,
  answer_count: Int = 0,          // Once they've answered, what they were told before is done with.
  last_call_for: Moment? = none,  // the deadline, once that's near
  has_no_boat: Bool = false,
}

pub Notice is store.Row { removed = ["is_last_call"] }

// Each job holds the id of the person to write to.
data Reminders {}

Reminders is jobs.Queue { name = "reminders" }

pub fn add_jobs(edit router: backend.Router) {
  router.background(() => jobs.every(database, "look for reminders", sweep_period, sweep))
  router.background(() => Reminders {}.run_calls(database, :one_peer, job => remind(job.value)))
}

fn sweep(edit db: State, edit tx: Tx) {
  (conditions, payer_ids) = (db.conditions(tx.now), access.payers_of_open_changes(db))
  for member in tx.members.list().items {
    // Every write waits for the sweep, and most accounts are of weddings that are long past.
    may_have_duties = payer_ids.has(member.id) or member.role >= Role.manager.rank()
    duties = if may_have_duties { duties_of(member, db, conditions) } else { [] }
    notices = duties.map(((duty, change)) => notice_of(duty, change, tx.now))
    told = db.notices.get(member.id) else []
    if notices.any(notice => not told.has(notice)) {
      Reminders {}.remove_for(edit tx, member.id)  // One that's held up would say the same.
      Reminders {}.add(edit tx, member.id, member.id)
    }

    if notices != told { db.notices.put(member.id, notices) }
  }
}

fn duties_of(member: Member, db: State, conditions: Conditions) -> List<(Duty, ShownChange)> {
  viewer = access.recipient(member) else return []
  var duties = List<(Duty, ShownChange)>()
  for entry in viewer.open_changes(db) {
    change = show(db, viewer, entry, conditions)
    if change.needs_my_answer { duties.push((:answer, change)) }
    if viewer.is_manager and managers_duty(change.terms.status) is some(duty) {
      duties.push((duty, change))
    }
  }

  duties
}

table managers_duty(status: Status) -> Duty? {
  :ready    => :order
  :declined => :replan
  else      => none
}

fn notice_of(duty: Duty, change: ShownChange, now: Moment) -> Notice {
  Notice {
    change_id: change.id,
    revision: change.terms.revision,
    duty,
    charter_fee: change.terms.quote?.delivery.fee() else 0,
    answer_count: change.ask?.answer_count else 0,
    last_call_for: if change.order_by - now <= last_call { change.order_by } else { none },
    has_no_boat: change.passage is some(:no_boat_yet(_)),
  }
}

// The mail is written afresh at each try, so one that's held up never has an old amount.
fn remind(member_id: Str) {
  member = database.members().get(member_id) else return
  text = letter_for(member, database.state(), Clock.now(), mail_settings.site_url()) else return
  address =
    smtp.Address.parse_international(member.name) else fail jobs.give_up(error.other("bad address"))
  mailer = mail_settings.mailer()
  message = smtp.Mail {
    sender: smtp.Mailbox { name: "Last Boat", address: mailer.sender },
    to: [smtp.Mailbox { name: "", address }],
    subject: "A wedding change is waiting for you",
    text,
  }

  with mail.Transport = mailer.relay { jobs.require_sent(mail.try_send("", message)) }
}

// Returns none if nothing is waiting for them any more.
fn letter_for(member: Member, db: State, now: Moment, site_url: Href) -> Text? {
  duties = duties_of(member, db, db.conditions(now))
  if duties.is_empty() { return none }

  var letter: Text = "Bula {name_of(db, member.id)},\n"
  for (duty, change) in duties {
    link: Href = "{site_url}/changes/{change.id}"
    letter.add("\n{change.request.title}, for {change.couple}\n")
    letter.add("{duty_text(duty, change)}\n{deadline_text(change, fiji_time.date(now))}\n{link}\n")
  }

  letter
}

fn duty_text(duty: Duty, change: ShownChange) -> Text {
  match duty {
    :answer => {
      ask = change.ask else panic("only a payer has to answer")
      asking: Text = "Please approve or decline your share of {dollars(ask.share.total())}."
      warning = planning.after_wedding_text(change.request.need.needed_by, change.wedding_day)
        else return asking
      "{warning}\n{asking}"
    }
    :order if change.terms.berth is not none =>
      "Everyone on its shared charter has agreed, so that's ready to order."
    :order => "Everyone has agreed, so it's ready to order."
    :replan => "A payer has declined, so it needs a new plan."
  }
}

fn deadline_text(change: ShownChange, today: time.Date) -> Text {
  match change.passage {
    some(:by_sailing(sailing)) =>
      "Orders for {sailing.boat} close {moment_text(sailing.deadline(), today)}, Fiji time."
    some(:by_shared_charter(day, whole_fee, part)) => {
      when = if day < today { "that was due on" } else { "that arrives on" }
      "It shares a charter {when} {day_text(day, today)}. Its part of the {dollars(whole_fee)} fee is {dollars(part)}."
    }
    some(:no_boat_yet(fee_day)) =>
      "There's no boat yet. A charter fee would start on {day_text(fee_day, today)}."
    else => "No sailing can bring it by {day_text(change.request.need.needed_by, today)}, so it has a charter fee."
  }
}
