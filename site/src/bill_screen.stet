// One person's running bill.
import icons { Icon }
import ../../share/money { Fjd, dollars }
import ../../src/bills { Bill, Heading }
import ./layout { Shell }
import ./parts { BackLink, CargoIcon }

view BillScreen(
  wedding_id: Text,
  person_id: Text,
) at "/weddings/{wedding_id}/bills/{person_id}" in Shell {
  live bill = await Server.bills.one(wedding_id, person_id)

  <title>"{@bill.name}'s bill"</title>
  <header>
    <hgroup>
      <BackLink href="/weddings/{wedding_id}?section=bills" label={@bill.couple}/>
      <h1>"{@bill.name}'s bill"</h1>
      <p>"A share is charged only when its change is ordered."</p>
    </hgroup>
    <button class="screen-only" on.click={Window.print()}>
      <Icon name={icons.printer}/>"Print"
    </button>
  </header>
  <BillTotals bills={[@bill]}/>
  if @bill.lines.is_empty() { <p class="empty">"There's nothing on this bill yet."</p> }
  <Lines bill={@bill} heading={:charged} title="Charged" total={@bill.charged}/>
  <Lines bill={@bill} heading={:approved} title="Approved, not yet ordered" total={@bill.approved}/>
  <Lines bill={@bill} heading={:asked} title="Awaiting an answer" total={@bill.asked}/>
}

pub view BillTotals(bills: [Bill]) {
  <dl class="stats card">
    <div><dt>"Charged"</dt><dd>{dollars(bills.sum(bill => bill.charged))}</dd></div>
    <div>
      <dt>"Approved, to order"</dt><dd>{dollars(bills.sum(bill => bill.approved))}</dd>
    </div>
    <div><dt>"Awaiting an answer"</dt><dd>{dollars(bills.sum(bill => bill.asked))}</dd></div>
  </dl>
}

view Lines(bill: Bill, heading: Heading, title: Str, total: Fjd) {
  live lines = bill.lines.filter(line => line.heading == heading)

  if @lines.is_empty() { return }
  <div class="card stack lines-{heading.name}">
    <h2>{title}</h2>
    <ul class="list">
      for line in @lines {
        <li>
          <span class="buoy"><CargoIcon cargo={line.cargo}/></span>
          <div>
            <a href="/changes/{line.change_id}">{line.title}</a>
            if line.share.charter > 0 {
              <small>"Includes {dollars(line.share.charter)} of a charter fee"</small>
            }
          </div>
          <span class="number">{dollars(line.share.total())}</span>
        </li>
      }
    </ul>
    <p class="sum"><span>"Total"</span><strong>{dollars(total)}</strong></p>
  </div>
}
