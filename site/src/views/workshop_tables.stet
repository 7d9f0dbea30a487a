// The workshop list, as it stands or as a closed report kept it.
import fields
import extra/data_table { column }
import ../rules/fitting
import ../rules/limits { Limits }
import ../rules/mounted { Mounted }
import ../rules/spares { Proposal, Spare }
import ../rules/workshop { Part, WorkshopList }
import ../state
import ./words

data Row { wheel: Text, tire: Text, size: Text, depth: Text, advice: Text }
Row is fields.Fields

pub view WorkshopTables(list: WorkshopList, is_closed: Bool = false) {
  orders = list.orders().map((size, count) => "{count} × {size}")

  <p class="muted limits">{limits_in_words(list.limits)}</p>
  if list.is_empty() {
    <p class="empty">"The list is empty. No tire needs changing, and no twins are uneven."</p>
  }
  if not list.now.is_empty() {
    <PartTable
      part={:now}
      advice="Spare"
      rows={list.now.map(it => row_for(it.tire, it.spare.map(spare_in_words) else "Order"))}
      to_fit={if is_closed { list.proposals() } else { [] }}
    />
  }
  if not orders.is_empty() {
    <p class="orders"><b>"To order: "</b>{orders.join(", ")}</p>
  }
  if not list.soon.is_empty() {
    <PartTable
      part={:soon}
      advice="Left"
      rows={list.soon.map(it => row_for(it, "{it.km_left(list.limits).with_commas()} km"))}
    />
  }
  if not list.twins.is_empty() {
    <PartTable
      part={:twins}
      advice="Difference"
      rows={list.twins.flat_map(it => [twin_row(it.left, it.right), twin_row(it.right, it.left)])}
    />
  }
}

// The order is part of the list, so the columns don't sort.
view PartTable(part: Part, advice: Str, rows: List<Row>, to_fit: List<Proposal> = []) {
  live columns = [
    column("wheel", "Wheel", sortable: false),
    column("tire", "Tire", sortable: false),
    column("size", "Size", sortable: false),
    column("depth", "Depth", sortable: false),
    column("advice", advice, sortable: false),
  ]

  live proposals = Map.of(to_fit, it => (it.worn.wheel.label(), it))
  live table = data_table.table(rows, row => row.wheel, @columns, is_paged: false)

  <div class="part" data-part={part.name}>
    <h3>{part.label}</h3>
    if to_fit.is_empty() {
      <data_table.Table table={@table} label={part.label}>
        view cell(row, field) {
          <Cell text={@table.cell_text(row, field)} field={field}/>
        }
      </data_table.Table>
    } else {
      // A long table draws only the rows in view, and then leaves one that has just lost the focus
      // out of a printout. So one that has buttons draws them all.
      <data_table.Table table={@table} label={part.label}>
        view body() {
          for index, shown in @table.page key shown.id {
            <data_table.TableRow table={@table} index={index} row={shown}>
              view cell(row, field) {
                <Cell text={@table.cell_text(row, field)} field={field}/>
                if field == "advice" and @proposals.get(row.wheel) is some(proposal) {
                  <Fitting proposal={proposal}/>
                }
              }
            </data_table.TableRow>
          }
        }
      </data_table.Table>
    }
  </div>
}

view Cell(text: Str, field: Str) { <span class.serial={field == "tire"}>{text}</span> }

// The tabindex keeps the focus in the row when the button goes.
view Fitting(proposal: Proposal) {
  <div class="fitting" tabindex="-1">
    if fitting.is_fitted(state.fleet, proposal) {
      <b class="success">"Fitted"</b>
    } else {
      <button
        class="small screen-only"
        aria-description={proposal.worn.wheel.label()}
        on.click={state.mark_fitted(proposal)}
      >
        "Mark as fitted"
      </button>
    }
  </div>
}

fn row_for(tire: Mounted, advice: Text) -> Row {
  Row {
    wheel: tire.wheel.label(),
    tire: if tire.serial is some(serial) {
      words.tire_name(serial, tire.read_as)
    } else {
      "Read as {tire.read_as else ""}"
    },
    size: tire.size,
    depth: words.depth(tire),
    advice,
  }
}

fn twin_row(tire: Mounted, twin: Mounted) -> Row {
  other = twin.wheel.code()
  var notes = List<Text>()
  if tire.size != twin.size { notes.push("Not the size of {other}") }
  if tire.depth > twin.depth {
    notes.push("{tire.depth - twin.depth} mm deeper than {other}")
  }

  if tire.depth < twin.depth {
    notes.push("{twin.depth - tire.depth} mm shallower than {other}")
  }

  row_for(tire, notes.join(". "))
}

fn spare_in_words(spare: Spare) -> Text {
  "{words.tire_name(spare.serial, spare.read_as)}, {spare.depth} mm"
}

fn limits_in_words(limits: Limits) -> Text {
  "Minimum tread is {limits.steer} mm on steer axles, {limits.drive} on drive and {limits.trailing} on trailing. "
    + "Twins may differ by {limits.twins} mm. The look-ahead is {limits.look_ahead.with_commas()} km."
}
