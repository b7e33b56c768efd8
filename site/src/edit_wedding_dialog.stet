// Where a manager edits a wedding, and may move its changes along with its day.
import calls { Edit, Seen }
import editing { Draft }
import time
import widgets/dialog { Dialog }
import ../../src/shown { ShownChange }
import ../../src/weddings { ListedWedding, Wedding }
import ./dates { day_text }
import ./parts { FormButtons }
import ./weddings_screen { WeddingFields }

// `book` has the wedding's changes, newest first.
pub view EditWeddingDialog(listed: ListedWedding, book: [ShownChange], on.close) {
  var draft = Draft.of(listed.wedding)
  var is_ticked = true

  // Until the typing begins, the draft follows someone else's move, so its `Edit` doesn't stop for
  // that. But the changes would go by the wrong number of days, so this is the day that the manager
  // has seen, as the form opened or in a refusal.
  var seen_day = listed.wedding.day
  live days = time.days_between(listed.wedding.day, @draft.day.value() else listed.wedding.day)
  live open = book.filter(change => change.terms.status is not :ordered | :withdrawn)
  live orders = book.filter(change => change.terms.status is :ordered).reversed()
  live may_move = @days != 0 and not @open.is_empty()

  fn save(edited: Edit<Wedding>, has_moved_unseen: Bool) {
    if @may_move and @is_ticked and has_moved_unseen {
      fail calls.invalid(
        "That wasn't saved, because someone else has moved the wedding to {day_text(@seen_day)}. Please check it and try again."
      )
    }

    // This is sent even if it's empty, since there may be a change to move by the time it arrives.
    revisions = Map.of(@open, change => (copy change.id, change.terms.revision))

    // allow(unchecked-edit): The count follows the book, and every open change is meant to move.
    changes_to_move = Seen.of(if @is_ticked { some(revisions) } else { none })
    await Server.weddings.update(listed.id, edited, changes_to_move)
  }

  <Dialog aria-label="Edit the wedding" on.close={on.close()}>
    <form
      edits={edit @draft}
      key={listed.id}
      on.submit={
        has_moved_unseen = @seen_day != listed.wedding.day

        // A press that's stopped by a field that doesn't fit tells them nothing of the move.
        if @draft.value() is not none { @seen_day = listed.wedding.day }
        await save(form, has_moved_unseen: has_moved_unseen)
        on.close()
      }
    >
      <h2>"Edit the wedding"</h2>
      <WeddingFields wedding={edit @draft}/>
      if @may_move {
        <label><input type="checkbox" checked={edit @is_ticked}/> "Move its changes too"</label>
        <p class="muted" role="status">
          if @is_ticked {
            {move_text(@open.size, @days)}
          } else {
            "Only the wedding will move, so check when each change is needed."
          }
        </p>
      }
      if @days != 0 and not @orders.is_empty() {
        <p class="alert warning">{orders_text(@orders)}</p>
      }
      <FormButtons save="Save" on.cancel={on.close()}/>
    </form>
  </Dialog>
}

fn move_text(count: Int, days: Int) -> Text {
  how_far = days.abs().with_noun("day", "days")
  which_way = if days > 0 { "later" } else { "earlier" }
  "{count.with_noun("change", "changes")} will move {how_far} {which_way}. Moving a change clears its answers, so its payers are asked again."
}

fn orders_text(orders: [ShownChange]) -> Text {
  titles = orders.map(change => Text("“{change.request.title}”")).join(", ")
  "What's ordered keeps its days: {titles}. To move an order too, take it back first."
}
