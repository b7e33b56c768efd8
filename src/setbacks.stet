// A setback is a payer's refusal, or a change's being taken off a shared charter. Editing a change
// undoes the first, and putting it on a shared charter undoes both. This stops a form from doing
// that to a setback that its manager doesn't know of.
//
// An `Edit` can't tell, since a setback is no part of what the form edits. Nor can a `Seen`, since
// a change can look the same after one as before. So this goes by the history.
import calls
import server/backend { Staff }
import ./access { Viewer }
import ./account { name_of }
import ./history { Event }
import ./state { Entry, State }

// A manager knows of the setbacks in the first so many lines of each change's history, by id. A
// caller that has no form sends none in place of this, and isn't stopped.
pub type KnownSetbacks = Map<Text, Int>

export query line_counts(staff: Staff, db: State, wedding_id: Text) -> KnownSetbacks {
  book = access.manager(staff).changes_in(db, wedding_id)
  Map.of(book, entry => (copy entry.id, db.events.count_under(entry.id)))
}

pub fn check_edit(db: State, manager: Viewer, entry: Entry, known: KnownSetbacks?) {
  stop_for(refusals(db, entry, unknown_lines(db, manager, entry, known)))
}

pub fn check_joining(db: State, manager: Viewer, joining: [Entry], known: KnownSetbacks?) {
  var unknown = List<Text>()
  for entry in joining {
    lines = unknown_lines(db, manager, entry, known)
    unknown += refusals(db, entry, lines)
    if lines.any(line => line.action is :left(_)) {
      unknown.push("“{entry.change.request.title}” has been taken off a shared charter.")
    }
  }

  stop_for(unknown)
}

fn unknown_lines(db: State, manager: Viewer, entry: Entry, known: KnownSetbacks?) -> List<Event> {
  counts = known else return []
  var lines = List<Event>()
  for i, line in manager.history(db, entry.id) {
    if i >= (counts.get(entry.id) else 0) { lines.push(line) }
  }

  lines
}

// Tells of each refusal that was given in these lines, and that still stands.
fn refusals(db: State, entry: Entry, lines: [Event]) -> List<Text> {
  entry.change.request.payers
    .filter(payer => entry.change.answers.get(payer.id) is some(:declined(_)))
    .filter(payer => lines.any(line => line.user_id == payer.id and line.action is :answered(_)))
    .map(payer => Text("{name_of(db, payer.id)} has declined “{entry.change.request.title}”."))
}

fn stop_for(unknown: [Text]) {
  if unknown.is_empty() { return }
  fail calls.invalid(
    "That wasn't saved, because this has changed since you opened it. {unknown.join(" ")} Save again if you still want to."
  ).with_code("setback")
}
