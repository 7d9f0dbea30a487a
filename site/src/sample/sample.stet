// A made-up yard for a first visit, with one of each thing that an audit can turn up.
import csv
import ../rules/audit { Audit }
import ../rules/serial { Pattern }
import ../rules/sheet
import ../rules/tire { Depth, Odometer, Reading, TireSize }
import ../rules/vehicle { Name }

const records: Str = embed "records.csv"
const findings: Str = embed "findings.csv"

const odometers: List<(Name, Odometer)> = [
  ("TK-14", 448_000),
  ("TK-22", 310_500),
  ("TK-31", 183_000),
  ("TR-05", 560_000),
  ("TR-08", 331_000),
  ("TR-11", 136_000),
]

data Row { vehicle: Name, position: Text, serial: Pattern, size: TireSize, tread_mm: Depth }
Row is csv.Csv

pub const yard: Audit = build() catch _ { panic("the sample's files have a mistake") }

fn build() -> Audit {
  var audit = Audit(sheet.read_records(records))
  for (name, odometer) in odometers { audit.set_odometer(name, odometer) }

  for row in csv.decode<Row>(findings, ',') {
    wheel = vehicle.read_wheel(row.vehicle, row.position) else panic("that isn't a position")
    audit.enter(wheel, :tire(Reading { serial: row.serial, size: row.size, tread: row.tread_mm }))
  }

  audit
}
