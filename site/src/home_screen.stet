// The first screen. A guest sees what's waiting for their answer, and a manager what's to order.
import ../../src/account
import ../../src/bills { Bill }
import ../../src/home
import ../../src/shown { ShownChange }
import ./answer_box { AnswerBox }
import ./bill_screen { BillTotals }
import ./change_lists { ChangeList, ChangeSummary }
import ./change_parts { AfterWedding }
import ./layout { Shell }
import ./order_desk { OrderDesk }

view HomeScreen() at "/" in Shell {
  live name = await Server.account.my_name()
  live is_manager = await Server.account.is_manager()
  live open = await Server.home.open_changes()
  live my_bills = await Server.home.my_bills()
  live to_answer = @open.filter(change => change.needs_my_answer)

  <title>"Last Boat"</title>
  if @is_manager {
    <OrderDesk open={@open}/>
  } else {
    <hgroup class="greeting">
      <h1>"Bula, {@name}"</h1>
      <p>
        if @to_answer.is_empty() {
          "Nothing is waiting for your answer."
        } else {
          "{@to_answer.size.with_noun("change is", "changes are")} waiting for your answer."
        }
      </p>
    </hgroup>
  }
  for change in @to_answer { <AskCard change={change}/> }
  for bill in @my_bills key bill.wedding_id { <OwnBill bill={bill}/> }
  if not @is_manager {
    <ChangeList
      title="Not yet ordered"
      changes={@open.filter(change => not change.needs_my_answer)}
    />
  }
}

view AskCard(change: ShownChange) {
  ask = change.ask else return

  <article class="card stack ask">
    <ChangeSummary change={change}/>
    if not change.request.notes.is_blank() { <p class="notes">{change.request.notes}</p> }
    <AfterWedding needed_by={change.request.need.needed_by} wedding_day={change.wedding_day}/>
    <AnswerBox title={change.request.title} status={change.terms.status} ask={ask}/>
  </article>
}

view OwnBill(bill: Bill) {
  <div class="stack group">
    <div class="row">
      <h2>"Your bill for {bill.couple}"</h2>
      <a class="end" href="/weddings/{bill.wedding_id}/bills/{bill.person_id}">"See each item"</a>
    </div>
    <BillTotals bills={[bill]}/>
  </div>
}
