// The table of a wedding's bills.
import avatar { Avatar }
import fields
import extra/data_table { column }
import ../../share/money { Fjd, dollars }
import ../../src/bills { Bill }
import ./bill_screen { BillTotals }

data Row { id: Text, name: Text, charged: Fjd, approved: Fjd, asked: Fjd }

Row is fields.Fields

pub view BillsPanel(wedding_id: Text, bills: [Bill]) {
  live columns = [
    column("name", "Payer"),
    column("charged", "Charged"),
    column("approved", "Approved, to order"),
    column("asked", "Awaiting an answer"),
  ]
  live table =
    data_table.table(bills.map(row_of), row => row.id, @columns, default_sort: "-charged")

  <BillTotals bills={bills}/>
  <div class="card stack">
    <data_table.Table
      table={@table}
      label="Bills"
      empty="Nobody is in this wedding yet."
      class="bills"
    >
      view cell(row, field) {
        match field {
          "name" => <a
            class="row-link person"
            href="/weddings/{wedding_id}/bills/{row.id}"
            aria-label="{row.name}'s bill"
          >
            <Avatar name={row.name}/>{row.name}
          </a>
          "charged" => <strong>{dollars(row.charged)}</strong>
          "approved" => "{dollars(row.approved)}"
          else => "{dollars(row.asked)}"
        }
      }
    </data_table.Table>
    if @table.page_count > 1 { <data_table.Footer table={@table}/> }
  </div>
}

fn row_of(bill: Bill) -> Row {
  Bill { person_id, name, charged, approved, asked, .. } = bill
  Row { id: person_id, name, charged, approved, asked }
}
