// The workshop list as a spreadsheet, with a row for each entry's wheel and each size to order.
import ./limits { Limits }
import ./mounted { Mounted }
import ./sheet
import ./workshop { Part, WorkshopList }

const columns: List<Text> = [
  "list", "vehicle", "position", "serial", "serial_read_as", "size", "depth_mm", "estimated",
  "minimum_mm", "km_left", "spare", "spare_read_as", "spare_mm", "quantity",
]

const word_columns: List<Text> = ["vehicle", "serial", "serial_read_as", "spare", "spare_read_as"]

pub fn write(list: WorkshopList) -> Text {
  limits = list.limits
  var rows = List<List<Text>>()
  for change in list.now {
    advice: List<Text> = if change.spare is some(spare) {
      ["", spare.serial, spare.read_as else "", "{spare.depth}"]
    } else {
      ["", "Order"]
    }

    rows.push(row_for(:now, change.tire, limits) + advice)
  }

  for tire in list.soon {
    rows.push(row_for(:soon, tire, limits) + ["{tire.km_left(limits)}"])
  }

  for tire in list.tires_in(:twins) { rows.push(row_for(:twins, tire, limits)) }

  for size, count in list.orders() {
    rows.push(columns.map(column => match column {
      "list" => "To order"
      "size" => size
      "quantity" => "{count}"
      else => ""
    }))
  }

  sheet.write_table(columns, word_columns, rows)
}

fn row_for(part: Part, tire: Mounted, limits: Limits) -> List<Text> {
  [
    part.label,
    tire.wheel.vehicle,
    tire.wheel.code(),
    tire.serial else "",
    tire.read_as else "",
    tire.size,
    "{tire.depth}",
    if tire.is_estimated { "estimated" } else { "" },
    "{limits.minimum(tire.axle)}",
  ]
}
