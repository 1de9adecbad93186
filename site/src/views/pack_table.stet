// Every pack in the city, to sort, search and pick from.
import extra/data_table { DataTable, column }
import ../console
import ./pack_facts

pub view PackTable() {
  live rows = List.filled_by(
    console.planned.fleet.packs.size,
    id => pack_facts.facts_of(id, console.planned, console.plans),
  )
  live columns = [
    column("serial", "Pack", width: 62),
    column("batch", "Batch", filter: true, width: 66),
    column("place", "Where", width: 148),
    column("state", "State", filter: true, width: 84),
    column("percent", "Charge", width: 76, searchable: false),
    column("degrees", "°C", width: 48, searchable: false),
    column("cycles", "Cycles", width: 70, searchable: false),
  ]

  live table = data_table.table(@rows, row => row.serial, @columns, is_paged: false)

  <div class="packs">
    <DataTable table={@table} label="Packs" cards={false} style.max-height="446px">
      view cell(row, field) {
        match field {
          "serial" => <button
            class="link"
            aria-pressed={console.followed == row.id}
            on.click={console.follow(row.id)}
          >
            {row.serial}
          </button>
          "percent" => "{row.percent}%"
          else => "{@table.cell_text(row, field)}"
        }
      }
    </DataTable>
  </div>
}
