// A list of tire records, to sort, search and filter.
import fields
import icons { Icon }
import extra/data_table { column }
import ../rules/serial { Serial }
import ../rules/tire { Depth, Tire }
import ./words

// `name` has what was read beside a tag, so that a search finds the tire by either.
data Row {
  serial: Serial,
  name: Text,
  place: Text,
  status: Text,
  size: Text,
  tread: Depth,
  remarks: Text,
}

Row is fields.Fields

fn row_for(tire: Tire) -> Row {
  mark = if tire.needs_measuring { "Measure first" } else { "" }
  work = tire.work_before().map(words.work) else ""
  later_work =
    tire.work_after().map(it => "{words.work(it)} after this audit's measurement") else ""
  Row {
    serial: tire.serial,
    name: words.tire_name(tire.serial, tire.read_as),
    place: words.place(tire.place),
    status: match tire.place {
      :fitted(_) => "Fitted"
      :in_store => "In the store"
      :missing(_) => "Unaccounted for"
    },
    size: tire.size,
    tread: tire.tread,
    remarks: [mark, work, later_work, tire.note].filter(part => not part.is_empty()).join(". "),
  }
}

pub view TireTable(tires: List<Tire>, on.edit: Tire) {
  live columns = [
    column("name", "Serial"),
    column("place", "Position"),
    column("status", "Status", filter: true, hidden: true),
    column("size", "Size", filter: true),
    column("tread", "Tread (mm)", numeric: true),
    column("remarks", "Remarks"),
    data_table.actions_column("Edit"),
  ]

  live table =
    data_table.table(tires.map(row_for), row => row.serial, @columns, default_sort: "place")

  <data_table.DataTable table={@table} label="Tires" empty="No tires are on record yet.">
    view cell(row, field) {
      if field == "actions" {
        <button
          class="ghost icon small"
          aria-label="Edit {row.serial}"
          on.click={on.edit(tires.first_where(it => it.serial == row.serial) else return)}
        >
          <Icon name={icons.pencil}/>
        </button>
      } else {
        <span class.serial={field == "name"}>{@table.cell_text(row, field)}</span>
      }
    }
  </data_table.DataTable>
}

// A short list needs no toolbar, and is all on one page so that it prints.
pub view TireList(tires: List<Tire>, label: Str, empty: Str) {
  live columns = [
    column("name", "Serial"),
    column("place", "Position"),
    column("size", "Size"),
    column("tread", "Last tread (mm)", numeric: true),
    column("remarks", "Remarks"),
  ]

  live table = data_table.table(tires.map(row_for), row => row.serial, @columns, is_paged: false)

  <data_table.Table table={@table} label={label} empty={empty}>
    view cell(row, field) {
      <span class.serial={field == "name"}>{@table.cell_text(row, field)}</span>
    }
  </data_table.Table>
}
