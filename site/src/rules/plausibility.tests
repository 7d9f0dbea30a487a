import time
import ./closing
import ./helpers { audit_of, fitted, reading, stored, wheel }
import ./limits { Limits }
import ./tire { Depth, Work }

// The truck has gone 50,000 km, and the first trailer 20,000. The second has no hubometer.
fn after_driving() -> Audit {
  var audit = audit_of([fitted("T1 1R", "T", 9.0), fitted("R1 1R", "R", 9.0)], [])
  audit.set_odometer("T1", 150_000)
  audit.set_odometer("R1", 120_000)
  audit
}

fn seen(label: Str, tread: Depth) -> Sighting {
  sighting(after_driving(), wheel(label), reading("*", tread))
}

fn expected(tire: Tire, label: Str) -> Text {
  span = expected_tread(after_driving(), tire, seen(label, 0.0)) else return "unknown"
  "{span.low} to {span.high}"
}

test "a tire that stayed wears at its axle's rate" {
  expect expected(fitted("T1 1L", "A", 12.0), "T1 1L") == "8.0 to 8.0"
  expect expected(fitted("T1 2LO", "A", 12.0), "T1 2LO") == "7.0 to 7.0"
  expect expected(fitted("R1 1L", "A", 12.0), "R1 1L") == "11.0 to 11.0"
  expect expected(fitted("T1 1L", "A", 3.0), "T1 1L") == "0.0 to 0.0"
}

test "a tire that moved may have done so at any time" {
  expect expected(fitted("T1 1L", "A", 12.0), "T1 2LO") == "7.0 to 8.0"
  expect expected(fitted("T1 2LO", "A", 12.0), "R1 1L") == "7.0 to 11.0"
  expect expected(stored("A", 12.0), "T1 1L") == "8.0 to 12.0"
}

test "a regrooved tire wears from the depth that the work left" {
  tire = Tire { ..fitted("T1 1L", "A", 3.0), work: Work { kind: :regrooved, tread: 6.0 } }
  expect expected(tire, "T1 1L") == "2.0 to 6.0"
}

test "a tire that the last audit skipped has run from its own odometer reading" {
  expect expected(Tire { ..fitted("T1 1L", "A", 12.0), odometer: 50_000 }, "T1 1L") == "4.0 to 4.0"
}

test "a wheel with no tire on record, or no reading, goes by its vehicle's lowest" {
  tires = [
    Tire { ..fitted("T1 1L", "A", 9.0), odometer: 170_000 },
    fitted("T1 1R", "B", 9.0),
    Tire { ..fitted("T1 2LI", "C", 9.0), odometer: none },
    Tire { ..fitted("R1 1L", "D", 9.0), odometer: 5_000 },
    Tire { ..stored("E", 9.0), place: :missing(wheel("T1 2LO")), odometer: 50_000 },
  ]

  var audit = audit_of(tires, [])
  for name in ["T1", "R2"] { audit.set_odometer(name, 180_000) }

  cases: List<(Text, Millimeters?)> = [
    ("T1 1L", 0.8), ("T1 2LI", 8.0), ("T1 2LO", 8.0), ("R2 1L", none),
  ]
  for (label, wear) in cases {
    expect sighting(audit, wheel(label), reading("*", 9.0)).wear == wear
  }
}

test "wear says nothing when a distance is unknown" {
  expect expected(fitted("R2 1L", "A", 12.0), "T1 1L") == "unknown"
  expect wear_doubt(after_driving(), fitted("T1 1L", "A", 12.0), seen("R2 1L", 1.0)) == 0
}

test "doubt grows with the miss, up to a limit" {
  tire = fitted("T1 1L", "A", 12.0)
  treads: List<Depth> = [8.0, 9.3, 6.7, 10.6, 0.0]
  expect treads.map(it => wear_doubt(after_driving(), tire, seen("T1 1L", it))) == [0, 5, 5, 20, 60]
}

// The tie rule is proved for any scores, so only this holds them to the ones that were chosen.
test "each story has its own doubt, to which odd wear and an unchecked wheel add" {
  var audit = after_driving()
  audit.enter(wheel("T1 1R"), :bare)
  audit.enter(wheel("R1 1R"), :bare)
  cases: List<(Tire, Depth, Int)> = [
    (fitted("T1 1L", "A", 12.0), 8.0, 0),
    (fitted("T1 1L", "A", 12.0), 10.6, 20),
    (fitted("T1 1R", "A", 12.0), 8.0, 20),
    (fitted("T1 2LO", "A", 12.0), 8.0, 20 + 30),
    (fitted("R1 1R", "A", 12.0), 8.0, 40),
    (fitted("R1 2R", "A", 12.0), 8.0, 40 + 30),
    (stored("A", 12.0), 8.0, 40),
    (Tire { ..stored("A", 12.0), place: :missing(wheel("T1 1L")) }, 1.0, 50),
  ]

  for (tire, tread, points) in cases { expect doubt(audit, tire, seen("T1 1L", tread)) == points }
}

test "a new tire is the harder to believe, the more of its serial agrees with a record" {
  expect ["*", "??", "A*", "A?1*", "A1"].map(it => stranger_doubt(reading(it, 9.0)))
    == [50, 50, 65, 80, 1000]
}

// A true history of T1. Before each audit it goes some km, and then some of its wheels are read.
type Leg = Int where 0 <= it <= 30_000
data Visit { km: Leg, reads: [Bool; 3] }
type Visits = List<Visit> where it.size <= 3
type Pick = Int where 0 <= it <= 2
type Percent = Int where 0 <= it <= 100

const labels: List<Text> = ["T1 1L", "T1 2LO", "T1 2LI"]
const wear_rates: List<Int> = [80, 100, 100]

// The newcomer went on at any time after its wheel was last seen. R1 has stood still all along.
test "a tire from elsewhere has the tread that's expected, whichever wheels were skipped" (
  visits: Visits,
  last_leg: Leg,
  at: Pick,
  share: Percent,
  is_from_store: Bool,
) {
  today = time.Date { year: 2027, month: 1, day: 9 }
  newcomer = if is_from_store { stored("N", 15.0) } else { fitted("R1 1L", "N", 15.0) }
  var audit = audit_of(List.filled_by(3, it => fitted(labels[it], "A{it}", 9.0)) + [newcomer], [])
  var now = 100_000, last_seen = 100_000
  for visit in visits {
    now += visit.km
    audit.set_odometer("T1", now)
    for index, label in labels {
      if visit.reads[index] { audit.enter(wheel(label), :tire(reading("A{index}", 9.0))) }
    }

    if visit.reads[at] { last_seen = now }
    audit = Audit(closing.close(audit, today, Limits {})?.fleet else panic("all are in place"))
  }

  now += last_leg
  audit.set_odometer("T1", now)
  audit.set_odometer("R1", 100_000)
  run = (now - last_seen) * share / 100
  tread: Depth = Millimeters.units(150 - run * wear_rates[at] / 100_000)
  found = sighting(audit, wheel(labels[at]), reading("N", tread))
  span = expected_tread(audit, newcomer, found) else panic("every distance is known")
  expect span.low <= tread <= span.high
  if share == 100 { expect span.low == tread }
}
