import ./helpers { fitted, fleet_of, stored, wheel }
import ./tire { Work }

const header = "vehicle,axles,position,serial,size,tread_mm"

fn problem_in(rows: Str) -> Text {
  _ = read_records("{header}\n{rows}") catch problem { return problem.message }
  "none"
}

test "the records read back as they were written" {
  fleet = fleet_of([
    Tire { ..fitted("T1 2LO", "0712E4", 3.0), work: Work { kind: :regrooved, tread: 6.0 } },
    Tire { ..stored("S1", 15.0), note: "=1+1, \"spare\"" },
    Tire { ..stored("M1", 9.0), place: :missing(wheel("Sold 1L")) },
  ])

  text = write_records(fleet)
  expect csv.rows(text, ',')[3].join(",")
    == "T1,S2-D4,2LO,'0712E4,315/80R22.5,3.0,100000,fitted,regrooved,6.0,"
  expect read_records(text) == fleet
}

test "a sheet from a European spreadsheet is read" {
  fleet = read_records(
    "Serial;Vehicle;Position;Axles;Size;Tread_mm\nmx-1;T1;1l;s2-d4;315/80 R22,5;7,5\n;;;;;\n"
  )
  expect fleet.tires.values() == [Tire { ..fitted("T1 1L", "MX1", 7.5), odometer: none }]
}

test "a bad row is refused by its number" {
  first = "T1,S2-D4,1L,A1,11R22.5,9\n"
  expect problem_in(first) == "none"
  expect problem_in(first + "T1,S2-D4,1R,A1,11R22.5,9")
    == "Row 3: There's already a tire with that serial."
  expect problem_in(first + "T1,S2-D4,1L,A2,11R22.5,9")
    == "Row 3: A1 is already recorded in that position."
  expect problem_in(first + "T1,S2-D2,1R,A2,11R22.5,9")
    == "Row 3: An earlier row gives T1 the axles S2-D4."
  expect problem_in("T1,S2-D4,2L,A1,11R22.5,9") == "Row 2: The vehicle has no such position."
  expect problem_in("T1,S2-D4,1L,A?,11R22.5,9") == "Row 2: A serial is 1 to 24 letters and digits."
  expect problem_in("T1,S2-D4,1L,,11R22.5,9") == "Row 2: A serial is 1 to 24 letters and digits."
  expect problem_in("T1,T2-T2-T2-T2-T2-T2-T2,,,,") == "Row 2: A vehicle has at most 6 axles."
  expect problem_in("") == "The file has no records in it."
  expect read_records("a,b\n1,2") fails Problem {
    message: "The first row has to name a column “vehicle”.",
  }
}

test "no row makes the reader panic" (cells: [Text; 6]) { _ = problem_in(cells.join(",")) }
