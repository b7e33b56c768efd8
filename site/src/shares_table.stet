// Who pays what for a change, and what each of them has answered.
import avatar { Avatar }
import fields
import extra/data_table { column }
import ../../share/money { dollars }
import ../../src/shown { ShownShare, ShownStanding }
import ./change_parts { StandingBadge }

data Row {
  id: Text,
  name: Text,
  parts: Int,
  goods: Text,
  charter: Text,
  total: Text,
  standing: ShownStanding,
}

Row is fields.Fields

pub view SharesTable(shares: [ShownShare]) {
  live has_fee = shares.any(it => it.share.charter > 0)
  live columns = [
    column("name", "Payer", sortable: false),
    column("standing", "Answer", sortable: false, cell_class: "card-top"),
    column("parts", "Parts", sortable: false, cell_class: "wide-only"),
    column("goods", "Cost", sortable: false, hidden: not @has_fee, numeric: true),
    column("charter", "Charter fee", sortable: false, hidden: not @has_fee, numeric: true),
    column("total", "Share", sortable: false, numeric: true),
  ]
  live rows = shares.map(row_of)
  live table = data_table.table(@rows, row => row.id, @columns, data_table.Query { page_size: 100 })

  <data_table.Table table={@table} label="Shares" class="shares">
    view cell(row, field) {
      match field {
        "name" => <span class="person"><Avatar name={row.name}/>{row.name}</span>
        "total" => <strong>{row.total}</strong>
        "standing" => <StandingBadge standing={row.standing}/>
        else => "{@table.cell_text(row, field)}"
      }
    }
  </data_table.Table>
}

fn row_of(shown: ShownShare) -> Row {
  Row {
    id: shown.payer_id,
    name: shown.name,
    parts: shown.parts,
    goods: dollars(shown.share.goods),
    charter: dollars(shown.share.charter),
    total: dollars(shown.share.total()),
    standing: shown.standing,
  }
}
