// The table of a wedding's changes.
import fields
import time
import extra/data_table { FilterOption, column }
import ../../share/boats { Cargo }
import ../../share/money { Fjd, dollars }
import ../../src/change { Status }
import ../../src/shown { ShownChange }
import ./change_parts { StatusBadge, status_label }
import ./dates
import ./parts { CargoIcon }

data Row {
  id: Text,
  title: Text,
  cargo: Cargo,
  status: Status,
  approvals: Text,
  boat: Text,
  needed_by: time.Date,
  total: Fjd,
}

Row is fields.Fields

pub view ChangesPanel(changes: [ShownChange], if_empty: Str) {
  live statuses = Status.all.map(it => FilterOption { value: it.name, label: status_label(it) })
  live columns = [
    column("title", "Change", cell_class: "wrap"),
    column("status", "Status", options: @statuses, cell_class: "card-top"),
    column("approvals", "Approved", sortable: false, cell_class: "wide-only"),
    column("boat", "Boat"),
    column("needed_by", "Needed by"),
    column("total", "Total"),
  ]
  live table = data_table.table(changes.map(row_of), row => row.id, @columns)

  if changes.is_empty() {
    <p class="empty">{if_empty}</p>
    return
  }

  <div class="card stack">
    <div class="row">
      <data_table.Search table={@table}/>
      <data_table.Filter table={@table} field="status"/>
    </div>
    <data_table.Table table={@table} label="Changes" class="changes">
      view cell(row, field) {
        match field {
          "title" => <a class="row-link titled" href="/changes/{row.id}">
            <CargoIcon cargo={row.cargo}/>{row.title}
          </a>
          "status" => <StatusBadge status={row.status}/>
          "needed_by" => "{dates.day_text(row.needed_by)}"
          "total" => "{dollars(row.total)}"
          else => "{@table.cell_text(row, field)}"
        }
      }
    </data_table.Table>
    <data_table.Footer table={@table}/>
  </div>
}

fn row_of(change: ShownChange) -> Row {
  agreed = change.shares.count(it => it.standing is :agreed)
  Row {
    id: change.id,
    title: change.request.title,
    cargo: change.request.need.cargo,
    status: change.terms.status,
    approvals: if change.shares.is_empty() { "" } else { "{agreed} of {change.shares.size}" },
    boat: match change.passage {
      some(:by_sailing(sailing)) => sailing.boat
      some(:by_charter(_, _)) => "Charter"
      some(:by_shared_charter(_, _, _)) => "Shared charter"
      some(:no_boat_yet(_)) => "None yet"
      none => ""
    },
    needed_by: change.request.need.needed_by,
    total: change.total,
  }
}
