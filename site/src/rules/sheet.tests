import unicode
import ./helpers { fitted, fleet_of, stored, wheel }
import ./serial { Serial }
import ./tire { Depth, Odometer, Work }
import ./vehicle { Axle }

const header = "vehicle,axles,position,serial,size,tread_mm"

fn problem_in(rows: Str) -> Text {
  _ = read_records("{header}\n{rows}") catch problem { return problem.message }
  "none"
}

test "the records read back as they were written" {
  fleet = fleet_of([
    Tire { ..fitted("T1 2LO", "0712E4", 3.0), work: Work { kind: :regrooved, tread: 6.0 } },
    Tire { ..stored("S1", 15.0), note: "=1+1, \"spare\"" },
    Tire { ..stored("TAG0001", 15.0), read_as: "0712E5" },
    Tire { ..stored("TAG0002", 15.0), read_as: "*" },
    Tire { ..stored("M1", 9.0), place: :missing(wheel("Sold 1L")) },
  ])

  text = write_records(fleet)
  expect csv.rows(text, ',')[3].join(",")
    == "T1,S2-D4,2LO,'0712E4,315/80R22.5,3.0,100000,fitted,regrooved,6.0,,,"
  expect read_records(text) == fleet
}

// These are what a spreadsheet, or a guess at its separator, could trip over.
const awkward: List<Text> = [
  "=", "+", "-", "@", "'", "\"", ",", ";", "|", "\t", "\n", " ", "0", "1E4", "é", "a",
]

type Part = Int where 0 <= it <= 15
type Awkward = List<Part> where it.size <= 4

fn typed(parts: Awkward) -> Text { parts.map(part => awkward[part]).join("").trim() }

test "whatever the forms accept reads back from an export" (
  name: Awkward,
  size: Awkward,
  note: Awkward,
  axle: Axle,
  serial: Serial,
  tread: Depth,
  odometer: Odometer?,
  work: Work?,
  needs_measuring: Bool,
) {
  vehicle = Vehicle { name: Name.of(typed(name)) else "T1", axles: [:steer, axle] }
  last = vehicle.wheels().last() else panic("it has wheels")
  for place in [Place.fitted(last), :in_store, :missing(last)] {
    var fleet = Fleet()
    fleet.add_vehicle(vehicle)
    fleet.save_tire(Tire {
      serial,
      size: tire.read_size(typed(size)) else "11R22.5",
      place,
      tread,
      odometer,
      work,
      needs_measuring,
      note: typed(note),
    })

    expect read_records(write_records(fleet)) == fleet
  }
}

test "a sheet from a European spreadsheet is read" {
  fleet = read_records(
    "Serial;Vehicle;Position;Axles;Size;Tread_mm\nmx-1;T1;1l;s2-d4;315/80 R22,5;7,5\n;;;;;\n"
  )
  expect fleet.tires.values() == [Tire { ..fitted("T1 1L", "MX1", 7.5), odometer: none }]
}

test "a space that doesn't break is read as any other" {
  text = "{header},odometer_km\nT 1,S2,1L,MX 1,315/80 R22.5,9,412 000\nT 1 ,S2,1R,A2,11R22.5 ,9,"
  for space in ["\u{a0}", "\u{202f}"] {
    expect read_records(text.replace("R22.5 ", "R22.5{space}").replace("T 1 ", "T 1{space}"))
      == read_records(text)
    expect read_records(text.replace(" ", space)) == read_records(text)
  }
}

test "no kind of space changes what any cell means" {
  plain = " T 1 , S2 - D4 , 1L , MX 1 , 315/80 R22.5 , 3 , 412 000 , fitted , regrooved , 6 , A cut , , yes "
  heading = (required_columns + optional_columns).join(",")
  for code in 0..=0x3000 {
    space = Char.of(code) else continue
    if unicode.category(space) is not :space_separator { continue }
    expect read_records("{heading}\n{plain.replace(" ", "{space}")}")
      == read_records("{heading}\n{plain}")
  }
}

test "a bad row is refused by its number" {
  first = "T1,S2-D4,1L,A1,11R22.5,9\n"
  expect problem_in(first) == "none"
  expect problem_in(first + "T1,S2-D4,1R,A1,11R22.5,9")
    == "Row 3: There's already a tire with that serial."
  expect problem_in(first + "T1,S2-D4,1L,A2,11R22.5,9")
    == "Row 3: A1 is already recorded in that position."
  expect problem_in(first + "T1,S2-D2,1R,A2,11R22.5,9")
    == "Row 3: An earlier row gives T1 the axles S2-D4."
  expect problem_in("T1,S2-D4,2L,A1,11R22.5,9") == "Row 2: The vehicle has no such position."
  expect problem_in("T1,S2-D4,1L,A?,11R22.5,9") == "Row 2: A serial is 1 to 24 letters and digits."
  expect problem_in("T1,S2-D4,1L,,11R22.5,9") == "Row 2: A serial is 1 to 24 letters and digits."
  expect problem_in("T1,T2-T2-T2-T2-T2-T2-T2,,,,") == "Row 2: A vehicle has at most 6 axles."
  expect problem_in("T1,S2-D4,1L,A1,11R22.5,41")
    == "Row 2: Give the tread in mm, from 0 to 40, to one decimal place."
  expect problem_in("") == "The file has no records in it."
  expect read_records("a,b\n1,2") fails Problem {
    message: "The first row has to name a column “vehicle”.",
  }
}

test "a position with no vehicle isn't taken for the store" {
  expect problem_in("T1,S2-D4,1L,A1,11R22.5,9\n,,1R,A2,11R22.5,9")
    == "Row 3: It has a position but no vehicle. Name the vehicle, or give it the status store."
}

test "the tread that work left isn't dropped for want of the kind of work" {
  expect read_records("{header},work,work_tread_mm\nT1,S2,1L,A1,11R22.5,3,,6") fails Problem {
    message: "Row 2: The work has to be regrooved or retreaded.",
  }
}

test "a mark that can't be read isn't taken for none" {
  start = "{header},measure_first\n,,,A1,11R22.5,9,"
  expect ["Yes", "no", ""].map(it => read_records(start + it).tires["A1"].needs_measuring)
    == [true, false, false]
  expect read_records(start + "x") fails Problem {
    message: "Row 2: Under measure_first, write yes or no, or leave it blank.",
  }
}

// The cells that are written for a fleet's only tire.
fn cells_of(fleet: Fleet) -> List<Text> {
  csv.rows(write_tires(fleet, fleet.tires.values()), ',')[1]
}

test "whichever of a tire's cells are blank, the rest are kept or the row is refused" {
  columns = required_columns + optional_columns
  for place in [Place.fitted(wheel("T1 1R")), :in_store, :missing(wheel("T1 1R"))] {
    work = Work { kind: :regrooved, tread: 6.0 }
    tire = Tire { ..fitted("T1 1R", "A1", 3.0), place, work, needs_measuring: true, note: "Cut" }
    full = cells_of(fleet_of([tire]))
    for blanks in 0..1 << full.size {
      given = List.filled_by(full.size, at => if (blanks >> at) % 2 == 1 { "" } else { full[at] })
      if not given.has("A1") { continue }  // A row with no serial may be just an empty wheel.
      fleet = read_records(
        "{columns.join(",")}\nT1,S2-D4,1L,,,,,,,,,,\n{given.join(",")}"
      ) catch _ {
        expect blanks != 0
        continue
      }

      kept = cells_of(fleet)
      for at, cell in given { expect cell.is_empty() or cell == kept[at] }
    }
  }
}

test "no row makes the reader panic" (cells: [Text; 6]) { _ = problem_in(cells.join(",")) }

test "a tag that's changed to the real serial in a spreadsheet drops what was read" {
  text = write_records(fleet_of([Tire { ..stored("TAG0001", 15.0), read_as: "LL88*15" }]))
  expect read_records(text.replace("TAG0001", "LL880315")) == fleet_of([stored("LL880315", 15.0)])
  expect read_records(text.replace("LL88*15", "LL88…15")) fails Problem { .. }
}

test "an older export has a tagged tire's reading in its note" {
  rows = "T1,S2,1L,TAG0001,11R22.5,9,Serial read as LL88*15\n,,,A1,11R22.5,9,Serial read as A*\n,,,TAG0002,11R22.5,9,CUT"
  expect read_records("{header},note\n{rows}").tires
      .values()
      .map(it => (it.read_as else "", it.note))
    == [("LL88*15", ""), ("", "Serial read as A*"), ("", "CUT")]
}
