import csv
import ./audit { Audit }
import ./fleet { Fleet }
import ./helpers { driven, fitted, stored, tagged, tires_with_retread, vehicle_with }
import ./identify
import ./tire { Depth, Tire }

fn lines(audit: Audit) -> List<Text> {
  list = workshop.draw_up(audit, identify.identify(audit), Limits {})
  csv.rows(write(list), ',').map(row => row.join(","))
}

test "the sheet has each part, and then the orders" {
  found: List<(Str, Str, Depth)> = [
    ("T1 2LO", "DA100001", 11.0), ("T1 2LI", "DB200002", 2.0), ("T1 1L", "N*", 0.8),
  ]
  expect lines(driven(tires_with_retread(), found)) == [
    "list,vehicle,position,serial,serial_read_as,size,depth_mm,estimated,minimum_mm,km_left,spare,spare_read_as,spare_mm,quantity",
    "Change now,T1,1L,,N*,315/80R22.5,0.8,,3.0,,SA500001,,15.0,",
    "Change now,T1,2LI,DB200002,,315/80R22.5,2.0,,2.0,,SB600002,,9.0,",
    "Change soon,T1,1R,GY271049,,315/80R22.5,3.2,estimated,3.0,2500,,,,",
    "Uneven twins,T1,2LO,DA100001,,315/80R22.5,11.0,,2.0,,,,,",
    "Uneven twins,T1,2LI,DB200002,,315/80R22.5,2.0,,2.0,,,,,",
  ]

  expect lines(driven([fitted("R1 1L", "A1", 1.0), fitted("R1 1R", "A2", 1.0)], []))[1..] == [
    "Change now,R1,1L,A1,,315/80R22.5,0.5,estimated,2.0,,Order,,,",
    "Change now,R1,1R,A2,,315/80R22.5,0.5,estimated,2.0,,Order,,,",
    "To order,,,,,315/80R22.5,,,,,,,,2",
  ]
}

test "a spreadsheet won't take a spare's serial for a number" {
  kept = Tire { ..tagged("T1 1L", "TAG0001", "0713", 9.0), place: :in_store }
  worn: List<Tire> = [fitted("R1 1L", "A1", 1.0), fitted("R1 1R", "A2", 1.0)]
  rows = lines(driven(worn + [stored("0712E4", 9.0), kept], []))
  expect rows[1].contains(",'0712E4,") and rows[2].contains(",TAG0001,'0713,")
}

test "it won't take a worn tire's serial, its reading or its vehicle for one either" {
  var fleet = Fleet()
  fleet.add_vehicle(vehicle_with("007", "T2"))
  fleet.save_tire(fitted("007 1L", "0712E4", 1.0))
  fleet.save_tire(tagged("007 1R", "TAG0001", "0713", 1.0))
  rows = lines(Audit(fleet))
  expect rows[1].contains(",'007,1L,'0712E4,") and rows[2].contains(",TAG0001,'0713,")
}
