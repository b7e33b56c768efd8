// A manager's buttons for a change. Each sends back the terms that were on the screen.
import calls
import widgets/dialog
import widgets/toasts
import ../../share/money { dollars }
import ../../src/orders
import ../../src/shown { ShownChange }
import ./taking_back { change_detail }

pub view OrderButton(change: ShownChange) {
  live decision = calls.deciding_on(change.terms)

  fn place() {
    done = "{change.request.title} is ordered, and {dollars(change.total)} is on the bills."
    await Server.orders.place(@decision.seen)
    toasts.show(done, kind: :success)
  }

  <button
    class="primary"
    aria-label="Place order for {change.request.title}"
    on.click={await place()}
  >
    "Place order"
  </button>
}

pub view ManagerButtons(change: ShownChange) {
  live decision = calls.deciding_on(change.terms)

  fn withdraw() {
    var detail: Text = "Nobody will be charged for it, and it can't be brought back."
    if change.terms.berth is not none {
      detail.add(" It leaves its shared charter, so the others on that may be asked for more.")
    }

    if await dialog.confirm(
      "Withdraw {change.request.title}?",
      detail,
      accept: "Withdraw it",
      is_destructive: true,
    ) {
      await Server.orders.withdraw(@decision.seen)
    }
  }

  fn take_back() {
    if await taking_back.confirm("Take back this order?", today => change_detail(change, today)) {
      await Server.orders.take_back(@decision.seen)
    }
  }

  <div class="row">
    if change.terms.status is :ordered {
      if change.terms.berth is none {
        <button on.click={await take_back()}>"Take back order"</button>
      }
    } else if change.terms.status is not :withdrawn {
      <button class="ghost" on.click={await withdraw()}>"Withdraw"</button>
      <a class="button" href="/weddings/{change.wedding_id}/edit-change/{change.id}">"Edit"</a>
      if change.terms.status is :ready and change.terms.berth is none {
        <OrderButton change={change}/>
      }
    }
    if change.terms.berth is some(berth) {
      <a class="button" href="/charters/{berth.charter_id}">"Open its shared charter"</a>
    }
  </div>
}
