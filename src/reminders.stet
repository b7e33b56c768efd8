// The queues that mail people about the changes that are waiting for them. duties.stet says who has
// to do what, and letters.stet has the words.
//
// A deadline passes without any mutation, so no mutation sends mail. A sweep looks every few
// minutes at what each person has to do, and writes to them if any of it is news. Several changes
// that are entered together therefore come in one mail.
//
// Other saves wait while a step that takes `edit db` runs, so those steps only write down what the
// slow ones have found, for a few people at a time.
//
//     1. start_sweep      holds up saves  Queues a sweep, unless one is under way.
//     2. find_notices     doesn't         Works out the duties of the next few people.
//     3. queue_reminders  holds up saves  Queues a mail for each who has news, and the next few.
//     4. send_reminder    doesn't         Writes and sends one person's mail.
//     5. save_notices     holds up saves  Records what they were told.
import cores
import error
import smtp
import tasks
import server/backend
import server/jobs
import server/mail
import server/saved_state { Tx }
import server/store
import ./account { name_of }
import ./duties { Notice, duties_of, notices_of }
import ./letters
import ./mail_settings
import ./state { database, State }

const sweep_period = 4m  // Mail is due within five minutes, and this leaves one to send it in.
const people_per_job = 100

// Each job holds a place in the list of accounts, from which a sweep goes on.
data Sweeps {}

Sweeps is jobs.Queue { name = "sweeps" }

// Each job holds the id of the person to write to.
data Reminders {}

Reminders is jobs.Queue { name = "reminders" }

// A manager's duties take a look at the whole book, so a large one needs more than the usual time.
const long_jobs = jobs.Options { limits: tasks.Limits { cpu: :total(1m) } }

pub fn add_jobs(edit router: backend.Router) {
  router.background(() => jobs.every(database, "look for reminders", sweep_period, start_sweep))
  router.background(
    () => Sweeps {}.run(
      database,
      :one_peer,
      job => find_notices(job.value),
      queue_reminders,
      long_jobs,
    )
  )
  router.background(
    () => Reminders {}.run(
      database,
      :one_peer,
      job => send_reminder(job.value),
      save_notices,
      long_jobs,
    )
  )
}

fn start_sweep(edit _db: State, edit tx: Tx) {
  if Sweeps {}.count_for(tx, "") == 0 { Sweeps {}.add(edit tx, "", "") }
}

// Returns what's waiting for each of the next few people, with their ids.
fn find_notices(place: Str) -> store.Page<(Text, List<Notice>)> {
  (page, db) = (database.members().list(place, people_per_job), database.state())
  conditions = db.conditions(Clock.now())
  items = while_serving(
    () => page.items.map(
      member => (copy member.id, notices_of(duties_of(member, db, conditions), conditions.now))
    )
  )
  store.Page { items, next: page.next }
}

fn queue_reminders(
  edit db: State,
  edit tx: Tx,
  _place: Text,
  found: store.Page<(Text, List<Notice>)>,
) {
  for (member_id, notices) in found.items {
    told = Set.of(db.notices.get(member_id) else [])
    if notices.any(notice => not told.has(notice)) {
      Reminders {}.remove_for(edit tx, member_id)  // One that's held up would say the same.
      Reminders {}.add(edit tx, member_id, member_id)
    }

    save_notices(edit db, edit tx, member_id, notices)
  }

  if found.next is some(place) { Sweeps {}.add(edit tx, "", place) }
}

// The mail is written afresh at each try, so one that's held up never has an old amount. It
// may then tell of more than the sweep found, so this returns what it told of.
fn send_reminder(member_id: Str) -> List<Notice> {
  member = database.members().get(member_id) else return []
  (db, now, site_url) = (database.state(), Clock.now(), mail_settings.site_url())
  (text, notices) = while_serving(() => {
    waiting = duties_of(member, db, db.conditions(now))
    (letters.letter_for(name_of(db, member_id), waiting, now, site_url), notices_of(waiting, now))
  })

  if notices.is_empty() { return [] }
  address =
    smtp.Address.parse_international(member.name) else fail jobs.give_up(error.other("bad address"))
  mailer = mail_settings.mailer()
  message = smtp.Mail {
    sender: smtp.Mailbox { name: "Last Boat", address: mailer.sender },
    to: [smtp.Mailbox { name: "", address }],
    subject: letters.subject,
    text,
  }

  with mail.Transport = mailer.relay { jobs.require_sent(mail.try_send("", message)) }
  notices
}

fn save_notices(edit db: State, edit _tx: Tx, member_id: Text, notices: List<Notice>) {
  if notices != (db.notices.get(member_id) else []) { db.notices.put(member_id, notices) }
}

// Requests are served while `work` runs.
fn while_serving<T: Copy + Owned>(work: pure fn() -> T) -> T {
  cores.compute(() => work()) else fail error.other("it was stopped")
}
