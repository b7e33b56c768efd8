// Payers approve and decline their shares.
import calls { Seen }
import server/backend { Tx, User }
import ../share/fiji_time
import ../share/money { dollars }
import ./access
import ./change { Answer, Change, Note, Standing }
import ./change_rules
import ./history { Event }
import ./shown { Ask }
import ./state { Entry, State }

// Each answer adds a line of history that's never erased. So once a payer has given this many for a
// change, they can only answer when they're asked, take back an approval, or approve after a pause.
const max_answers = 50
const pause = 24h

export mutation approve(user: User, edit db: State, edit tx: Tx, seen: Seen<Ask>) {
  claim if succeeds {
    has_answered(db, tx.user_id, seen.value, :approved(seen.value.share))
  }

  record(user, edit db, edit tx, seen, :approved(seen.value.share))
}

export mutation decline(user: User, edit db: State, edit tx: Tx, seen: Seen<Ask>, reason: Note) {
  claim if succeeds { has_answered(db, tx.user_id, seen.value, :declined(reason)) }

  record(user, edit db, edit tx, seen, :declined(reason))
}

// Whether this is their saved answer, to the very revision that they were shown.
spec fn has_answered(db: State, payer_id: Str, seen: Ask, answer: Answer) -> Bool {
  db.saved_change(seen.change_id) is some(saved)
    and saved.revision == seen.revision
    and saved.answers.get(payer_id) == answer
}

spec fn has_waited_a_day(db: State, payer_id: Str, change_id: Str, now: Moment) -> Bool {
  every key: (Text, Text) {
    if key.0 == change_id
        and db.saved_line(key) is some(line)
        and line.user_id == payer_id
        and line.action is :answered(_) {
      line.at + 24h <= now
    }
  }
}

fn record(user: User, edit db: State, edit tx: Tx, seen: Seen<Ask>, answer: Answer) {
  spec id = seen.value.change_id
  proved require answer is not :approved(_) or answer == :approved(seen.value.share)
  claim if succeeds { has_answered(db, tx.user_id, seen.value, answer) }
  claim if succeeds {
    state.only_edits(id, old db, db, state.line_by(tx, :answered(answer)))
      and (old db).saved_change(id) is some(was)
      and db.saved_change(id) is some(saved)
      and was.stage is :open
      and identical(saved, Change {
        ..was,
        answers: saved.answers,
        answer_counts: saved.answer_counts,
      })
      and change_rules.only_answers_for(tx.user_id, was, saved)
      and change_rules.keeps_answers(was, saved)
  }

  claim if succeeds and db.saved_change(id) is some(saved) {
    change_rules.is_fair_answer(
      tx.user_id,
      answer,
      saved.request,
      db.conditions(tx.now),
      (old db).portion_of(id)?.part,
    )
  }

  // A payer can always answer what their screen shows, while the change is open and in time.
  // However often they've answered, they can do so when they're asked, and take back an approval.
  // Nor are they held to a refusal for more than a day.
  claim every entry: Entry {
    if (old db).has_saved(entry)
        and (old db).has_portion(entry)
        and (old db).guests.row((entry.wedding_id, user.id)) is not none
        and user.id == old tx.user_id
        and entry.change.stage is :open
        and not entry.change.request.is_overdue(old tx.now)
        and shown.ask_of(entry, user.id, (old db).conditions(old tx.now)) == seen.value
        and (entry.change.answer_count(user.id) < max_answers
          or seen.value.standing is :unanswered | :asked_again
          or (seen.value.standing is :agreed and answer is :declined(_))
          or (seen.value.standing is :declined
            and answer is :approved(_)
            and has_waited_a_day(old db, user.id, id, old tx.now))) {
      succeeds
    }
  }

  viewer = access.viewer(user)
  var entry = viewer.change(db, seen.value.change_id)
  entry.change.check_open()
  ask = shown.ask_of(entry, tx.user_id, db.conditions(tx.now))
    else fail calls.forbidden("You aren't one of those who pay for this change.")
  seen.check_unchanged(
    ask,
    "This has changed since you saw it, and your share is {dollars(ask.share.total())}. Please look again.",
  )

  if ask.answer_count >= max_answers and not is_always_heard(ask.standing, answer) {
    if ask.standing is :agreed or answer is :declined(_) {
      fail calls.invalid("You've answered this many times, and that's already your answer.")
    }

    check_pause(viewer.history(db, entry.id), user.id, tx.now)
  }

  entry.change.answer(tx.user_id, answer, tx.now)
  db.put_change(edit tx, entry, :answered(answer))
}

// The history has the time of every answer, including those that earlier releases saved.
fn check_pause(lines: [Event], payer_id: Str, now: Moment) {
  last = lines.last_where(line => line.user_id == payer_id and line.action is :answered(_))
    else panic("each answer adds a line")
  ends_at = last.at + pause
  if now < ends_at {
    // This is rounded up to a whole minute, so that it's never too soon.
    when = fiji_time.moment_text(ends_at + 1m - 1ms, fiji_time.date(now))
    fail calls.invalid(
      "You've answered this many times. You can change your answer from {when}, Fiji time."
    )
  }
}

table is_always_heard(standing: Standing, answer: Answer) -> Bool {
  :unanswered or :asked_again | _            => true
  :agreed                     | :declined(_) => true
  _                           | _            => false
}
