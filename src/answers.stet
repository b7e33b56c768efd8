// Payers approve and decline their shares.
import calls { Seen }
import server/backend { Tx, User }
import ../share/money { dollars }
import ./access
import ./change { Answer, Note }
import ./shown { Ask }
import ./state { State }

export mutation approve(user: User, edit db: State, edit tx: Tx, seen: Seen<Ask>) {
  record(user, edit db, edit tx, seen, :approved(seen.value.share))
}

export mutation decline(user: User, edit db: State, edit tx: Tx, seen: Seen<Ask>, reason: Note) {
  record(user, edit db, edit tx, seen, :declined(reason))
}

fn record(user: User, edit db: State, edit tx: Tx, seen: Seen<Ask>, answer: Answer) {
  var entry = access.viewer(user).change(db, seen.value.change_id)
  entry.change.check_open()
  ask = shown.ask_of(entry, tx.user_id, db.conditions(tx.now))
    else fail calls.forbidden("You aren't one of those who pay for this change.")
  seen.check_unchanged(
    ask,
    "This has changed since you saw it, and your share is {dollars(ask.share.total())}. Please look again.",
  )

  entry.change.answer(tx.user_id, answer, tx.now)
  db.put_change(edit tx, entry, :answered(answer))
}
