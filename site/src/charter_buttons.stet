// A manager's buttons for a shared charter. Each sends back the terms that were on the screen.
import calls
import router
import widgets/dialog
import widgets/toasts
import ../../share/money { dollars }
import ../../src/shared_charters
import ./desk_items { DeskItem }
import ./taking_back { charter_detail, overdue_warning }

pub view OrderCharterButton(charter: DeskItem) {
  live decision = calls.deciding_on(charter.terms())

  fn place() {
    done = "The shared charter is ordered, and {dollars(charter.total())} is on the bills."
    await Server.shared_charters.place(charter.id, @decision.seen)
    toasts.show(done, kind: :success)
  }

  <button
    class="primary"
    aria-label="Place order for the charter with {charter.changes[0].request.title}"
    on.click={await place()}
  >
    "Place order"
  </button>
}

pub view CharterButtons(charter: DeskItem) {
  live decision = calls.deciding_on(charter.terms())

  fn break_up() {
    var detail: Text = "Each change is planned alone, with a whole charter fee. Anyone whose share goes up is asked again."
    if charter.status() is :overdue { detail.add(" {overdue_warning}") }
    if await dialog.confirm(
      "Break up this shared charter?",
      detail,
      accept: "Break it up",
      is_destructive: true,
    ) {
      await Server.shared_charters.break_up(charter.id, @decision.seen)
      router.push("/")
    }
  }

  fn take_back() {
    if await taking_back.confirm(
      "Take back this whole charter?",
      today => charter_detail(charter, today),
    ) {
      await Server.shared_charters.take_back(charter.id, @decision.seen)
    }
  }

  <div class="row">
    if charter.status() is :ordered {
      <button on.click={await take_back()}>"Take back order"</button>
    } else {
      <button class="ghost" on.click={await break_up()}>"Break up"</button>
      <a class="button" href="/weddings/{charter.changes[0].wedding_id}/edit-charter/{charter.id}">
        "Change load or day"
      </a>
      if charter.status() is :ready { <OrderCharterButton charter={charter}/> }
    }
  </div>
}
