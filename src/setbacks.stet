// Keeps an old form from undoing a setback that its manager hasn't heard of. Editing a change, or
// putting it on a shared charter, clears its refusals, and the second also undoes its taking off.
//
// A change can look the same after a setback as before, so this goes by its history.
import calls
import server/backend { Staff }
import ./access { Viewer }
import ./account { name_of }
import ./history { Event }
import ./state { Entry, State }

// How many lines each change's history had when a form was opened, by id. A caller that has no form
// sends none in place of these, and isn't stopped.
pub type LineCounts = Map<Text, Int>

export query line_counts(staff: Staff, db: State, wedding_id: Text) -> LineCounts {
  book = access.manager(staff).changes_in(db, wedding_id)
  Map.of(book, entry => (copy entry.id, db.events.count_under(entry.id)))
}

pub fn check_edit(db: State, manager: Viewer, entry: Entry, known: LineCounts?) {
  stop_for(refusals(db, entry, lines_since(db, manager, entry, known)))
}

pub fn check_joining(db: State, manager: Viewer, joining: [Entry], known: LineCounts?) {
  var news = List<Text>()
  for entry in joining {
    lines = lines_since(db, manager, entry, known)
    news += refusals(db, entry, lines)
    if lines.any(line => line.action is :left(_)) {
      news.push("“{entry.change.request.title}” has been taken off a shared charter.")
    }
  }

  stop_for(news)
}

fn lines_since(db: State, manager: Viewer, entry: Entry, known: LineCounts?) -> List<Event> {
  counts = known else return []
  var lines = List<Event>()
  for i, line in manager.history(db, entry.id) {
    if i >= (counts.get(entry.id) else 0) { lines.push(line) }
  }

  lines
}

// Tells of each refusal that was given in these lines, and that still stands.
fn refusals(db: State, entry: Entry, lines: [Event]) -> List<Text> {
  entry.change.request.payers
    .filter(payer => entry.change.answers.get(payer.id) is some(:declined(_)))
    .filter(payer => lines.any(line => line.user_id == payer.id and line.action is :answered(_)))
    .map(payer => Text("{name_of(db, payer.id)} has declined “{entry.change.request.title}”."))
}

fn stop_for(news: [Text]) {
  if news.is_empty() { return }
  fail calls.invalid(
    "That wasn't saved, because this has changed since you opened it. {news.join(" ")} Save again if you still want to."
  ).with_code("setback")
}
