import ./helpers { audit_of, fitted, reading, stored, wheel }
import ./tire { Depth, Work }

// The truck has gone 50,000 km, and the first trailer 20,000. The second has no hubometer.
fn after_driving() -> Audit {
  var audit = audit_of([fitted("T1 1R", "T", 9.0), fitted("R1 1R", "R", 9.0)], [])
  audit.set_odometer("T1", 150_000)
  audit.set_odometer("R1", 120_000)
  audit
}

fn seen(label: Str, tread: Depth) -> Sighting {
  sighting(after_driving(), wheel(label), reading("*", tread))
}

fn expected(tire: Tire, label: Str) -> Text {
  span = expected_tread(after_driving(), tire, seen(label, 0.0)) else return "unknown"
  "{span.low} to {span.high}"
}

test "a tire that stayed wears at its axle's rate" {
  expect expected(fitted("T1 1L", "A", 12.0), "T1 1L") == "8.0 to 8.0"
  expect expected(fitted("T1 2LO", "A", 12.0), "T1 2LO") == "7.0 to 7.0"
  expect expected(fitted("R1 1L", "A", 12.0), "R1 1L") == "11.0 to 11.0"
  expect expected(fitted("T1 1L", "A", 3.0), "T1 1L") == "0.0 to 0.0"
}

test "a tire that moved may have done so at any time" {
  expect expected(fitted("T1 1L", "A", 12.0), "T1 2LO") == "7.0 to 8.0"
  expect expected(fitted("T1 2LO", "A", 12.0), "R1 1L") == "7.0 to 11.0"
  expect expected(stored("A", 12.0), "T1 1L") == "8.0 to 12.0"
}

test "a regrooved tire wears from the depth that the work left" {
  tire = Tire { ..fitted("T1 1L", "A", 3.0), work: Work { kind: :regrooved, tread: 6.0 } }
  expect expected(tire, "T1 1L") == "2.0 to 6.0"
}

test "a tire that the last audit skipped has run from its own odometer reading" {
  expect expected(Tire { ..fitted("T1 1L", "A", 12.0), odometer: 50_000 }, "T1 1L") == "4.0 to 4.0"
}

test "wear says nothing when a distance is unknown" {
  expect expected(fitted("R2 1L", "A", 12.0), "T1 1L") == "unknown"
  expect wear_doubt(after_driving(), fitted("T1 1L", "A", 12.0), seen("R2 1L", 1.0)) == 0
}

test "doubt grows with the miss, up to a limit" {
  tire = fitted("T1 1L", "A", 12.0)
  treads: List<Depth> = [8.0, 9.3, 6.7, 10.6, 0.0]
  expect treads.map(it => wear_doubt(after_driving(), tire, seen("T1 1L", it))) == [0, 5, 5, 20, 60]
}
