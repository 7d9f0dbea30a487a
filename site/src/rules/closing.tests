import json
import ./audit { Identity }
import ./fitting
import ./fleet { Fleet }
import ./helpers { audit_of, fitted, reading, stored, tagged, vehicle_with, wheel }
import ./plausibility
import ./sheet
import ./small_yard { Setup, small_yard }
import ./tire { NewWork, Timing, Tire, Work }

const today = time.Date { year: 2027, month: 1, day: 8 }

fn closed(audit: Audit) -> Fleet {
  close(audit, today, Limits {})?.fleet else panic("the audit is still open")
}

test "an audit closes only once its moves are confirmed" {
  tires = [fitted("T1 1L", "A1", 9.0), fitted("T1 1R", "A2", 9.0)]
  var audit = audit_of(tires, [("T1 1L", "*2", 8.0), ("T1 1R", "*1", 7.0)])
  audit.set_odometer("T1", 120_000)
  audit.confirm(wheel("T1 1L"), :recorded("A2"))
  expect close(audit, today, Limits {}) is none
  audit.confirm(wheel("T1 1R"), :recorded("A1"))
  expect closed(audit).tires.values() == [
    Tire { ..fitted("T1 1R", "A1", 7.0), odometer: 120_000 },
    Tire { ..fitted("T1 1L", "A2", 8.0), odometer: 120_000 },
  ]
}

test "a tie, a recheck or a new tire stops the closing until it's settled" {
  for (pattern, chosen) in [("S?", Identity.recorded("S2")), ("N7", Identity.unrecorded)] {
    var audit = audit_of([stored("S1", 9.0), stored("S2", 9.0)], [("T1 1L", pattern, 8.0)])
    expect close(audit, today, Limits {}) is none
    audit.confirm(wheel("T1 1L"), chosen)
    expect close(audit, today, Limits {}) is not none
  }

  var grown = audit_of([fitted("T1 1L", "A1", 9.0)], [("T1 1L", "A1", 9.6)])
  expect close(grown, today, Limits {}) is none
  grown.enter(wheel("T1 1L"), :tire(reading("A1", 9.5)))
  expect close(grown, today, Limits {}) is not none
}

test "a retread excuses growth at one audit, and not again at the next" {
  tire = Tire { ..fitted("T1 1L", "A1", 3.0), work: Work { kind: :retreaded, tread: 14.0 } }
  var next = Audit(closed(audit_of([tire], [("T1 1L", "A1", 10.0)])))
  next.enter(wheel("T1 1L"), :tire(reading("A1", 13.0)))
  expect identify.identify(next).values() == [:recheck(:ruled_out(:tread_grew))]
}

test "measuring error doesn't add up from one audit to the next" {
  var next = Audit(closed(audit_of([fitted("T1 1L", "A1", 9.0)], [("T1 1L", "A1", 9.5)])))
  next.enter(wheel("T1 1L"), :tire(reading("A1", 10.0)))
  expect identify.identify(next).values() == [:recheck(:ruled_out(:tread_grew))]
}

test "the next audit judges a moved tire's wear from its new vehicle's odometer" {
  var audit = audit_of([fitted("T1 1L", "A1", 12.0)], [("R1 1L", "A1", 10.0)])
  audit.set_odometer("T1", 120_000)
  audit.set_odometer("R1", 500_000)
  audit.confirm(wheel("R1 1L"), :recorded("A1"))
  var next = Audit(closed(audit))
  next.set_odometer("R1", 540_000)
  sighting = plausibility.sighting(next, wheel("R1 1L"), reading("A1", 8.0))
  expect plausibility.expected_tread(next, next.fleet.tires["A1"], sighting)
    == plausibility.Span { low: 8.0, high: 8.0 }
}

test "a tire that stayed needs no confirming, and its work is used up" {
  tire = Tire {
    ..fitted("T1 1L", "A1", 3.0),
    work: Work { kind: :regrooved, tread: 6.0 },
    note: "Cut",
  }

  expect closed(audit_of([tire], [("T1 1L", "A?", 5.0)])).tires.values()
    == [Tire { ..fitted("T1 1L", "A1", 5.0), odometer: none, note: "Cut" }]
}

test "a replaced tire is unaccounted for, and those that weren't looked at are left alone" {
  tires = [fitted("T1 1L", "A1", 9.0), fitted("T1 1R", "A2", 9.0), stored("S1", 9.0)]
  var audit = audit_of(tires, [("T1 1L", "N*7", 15.0)])
  audit.confirm(wheel("T1 1L"), :unrecorded)
  expect closed(audit).tires.values() == [
    Tire { ..tires[0], place: :missing(wheel("T1 1L")) },
    tires[1],
    tires[2],
    Tire { ..fitted("T1 1L", "TAG0001", 15.0), odometer: none, read_as: "N*7" },
  ]
}

test "an unchecked wheel is left empty if its tire is confirmed at another" {
  tires = [fitted("T1 1L", "AA1", 9.0), fitted("T1 1R", "BB2", 9.0), fitted("R1 1L", "CC3", 9.0)]
  var audit = audit_of(tires, [("T1 1L", "BB2", 8.0)])
  expect corrections.taken_from_unchecked(audit).is_empty()
  audit.confirm(wheel("T1 1L"), :recorded("BB2"))
  expect corrections.taken_from_unchecked(audit) == [tires[1]]
  expect closed(audit).tires.values() == [
    Tire { ..tires[0], place: :missing(wheel("T1 1L")) },
    Tire { ..fitted("T1 1L", "BB2", 8.0), odometer: none },
    tires[2],
  ]
}

test "a tagged tire keeps the fuller reading, or the earlier, and none that agrees with its tag" {
  cases: List<(Text, Text, Text)> = [
    ("LL88*15", "LL880315", "LL880315"),
    ("LL88*15", "*880315", "LL88*15"),
    ("LL88*15", "*0315", "LL88*15"),
    ("LL88*15", "TAG0001", "LL88*15"),
    ("*", "*001", "*"),
  ]

  for (earlier, pattern, kept) in cases {
    audit = audit_of([tagged("T1 1L", "TAG0001", earlier, 15.0)], [("T1 1L", pattern, 14.2)])
    expect closed(audit).tires.values()
      == [Tire { ..tagged("T1 1L", "TAG0001", kept, 14.2), odometer: none }]
  }
}

// A small world in which readings often collide.
type Index = Int where 0 <= it <= 4
type Step = find(Index, Index, Index) | find_bare(Index) | choose(Index, Index) | finish

const labels: List<Text> = ["T1 1L", "T1 1R", "T1 2LO", "R1 1L", "R1 1R"]
const serials: List<Text> = ["A1", "A2", "B1", "B2", "N1"]
const patterns: List<Text> = ["*", "A?", "*1", "B2", "N1"]

// Accepts a suggestion, takes the first choice in a tie, and gives up on a recheck, until all's
// done.
fn settle(edit audit: Audit) {
  loop {
    open = identify.identify(audit)
      .filter((at, verdict) => status.at(audit, at, verdict).holds_up_closing)
    at = open.keys().first() else return
    match open.get(at) {
      some(:suggested(identity)) => audit.confirm(at, identity)
      some(:undecided(choices)) => audit.confirm(at, choices[0])
      else => audit.enter(at, :bare)
    }
  }
}

test "any audit can be settled, and then closes as its preview said" (steps: List<Step>) {
  var audit = audit_of(List.filled_by(4, i => fitted(labels[i], serials[i], 9.0)), [])
  for step in steps + [:finish] {
    match step {
      :find(at, pattern, depth) => {
        audit.enter(
          wheel(labels[at]),
          :tire(reading(patterns[pattern], tire.Millimeters.units(70 + 10 * depth))),
        )
      }
      :find_bare(at) => audit.enter(wheel(labels[at]), :bare)
      :choose(at, serial) => audit.confirm(wheel(labels[at]), :recorded(serials[serial])) catch _ {}
      :finish => {
        settle(edit audit)
        report = close(audit, today, Limits {}) else panic("nothing is open")
        preview = moves.unaccounted(audit, identify.identify(audit))
        expect report.unaccounted().map(it => it.serial) == preview.map(it => it.serial)
        for at, finding in audit.findings {
          expect (report.fleet.tire_at(at) is none) == (finding is :bare)
        }

        audit = Audit(report.fleet)
      }
    }
  }
}

// This yard has regrooves, a store and missing tires too.
test "the corrected records agree with what was found, and can be exported" (setup: Setup) {
  var audit = small_yard(setup)
  settle(edit audit)
  fleet = closed(audit)
  imported = sheet.read_records(sheet.write_records(fleet))
  expect imported.vehicles == fleet.vehicles and imported.tires == fleet.tires
  expect imported.kept_odometers.is_empty()
  for at, finding in audit.findings {
    if finding is :tire(found) and fleet.tire_at(at) is some(tire) { expect tire.fits(found) }
  }
}

// These limits make some of the yard's tires worn out, and the rest good enough for spares.
test "every spare in a report can be marked as fitted, in place of its row's tire" (setup: Setup) {
  var audit = small_yard(setup)
  settle(edit audit)
  limits = Limits { steer: 8.5, drive: 8.5, trailing: 8.5, look_ahead: 0 }
  report = close(audit, today, limits) else panic("nothing is open")
  audit = Audit(report.fleet)
  for row in report.workshop_list?.proposals() else [] {
    fitting.mark_fitted(edit audit, row)
    expect audit.fleet.tire_at(row.worn.wheel)?.serial == row.spare.serial
    expect audit.fleet.tires.get(row.worn.serial else "")?.place == :in_store
  }

  expect audit.fleet.tires.keys() == report.fleet.tires.keys()
}

test "no wheel has more tread after closing than the list gave it before" (setup: Setup) {
  var audit = small_yard(setup)
  settle(edit audit)
  after = mounted.in_yard(Audit(closed(audit)), Map())
  for at, before in mounted.in_yard(audit, identify.identify(audit)) {
    expect after[at].depth <= before.depth
  }
}

type Tread = Int where 0 <= it <= 12
type Jobs = List<(Tread, Timing)> where it.size <= 3

test "however much work an audit records, the next starts from the last thing done" (
  earlier: Tread?,
  jobs: Jobs,
  found: Tread?,
) {
  var tire = Tire { ..fitted("T1 1L", "A1", 6.0), work: earlier.map(regroove) }
  var before = earlier else 6, after: Tread? = none
  for (tread, timing) in jobs {
    tire.new_work.push(NewWork { work: regroove(tread), timing })
    if timing is :before { before = tread } else { after = tread }
  }

  var audit = audit_of([tire], [])
  exported = sheet.read_records(sheet.write_records(audit.fleet))
  expect exported.tires["A1"].tread_before_reading().units == 10 * (after else before)

  audit.enter(wheel("T1 1L"), found.map(tread => :tire(reading("A1", regroove(tread).tread))))
  report = close(audit, today, Limits {})
  expect (report is none) == ((found else 0) > before)
  if report?.fleet.tires.get("A1") is some(next) {
    expect next.tread_before_reading().units == 10 * (after else (found else before))
    expect next.tread.units == 10 * (found else 6)
  }
}

fn regroove(tread: Tread) -> Work {
  Work { kind: :regrooved, tread: tire.Millimeters.units(10 * tread) }
}

// How each character of a serial looks to the fitter on one day.
type Legibility = clear | smudged | hidden
data Glimpse { characters: [Legibility; 8] }

fn as_read(glimpse: Glimpse) -> Text {
  var typed = ""
  for at, legibility in glimpse.characters {
    typed.push(match legibility {
      :clear => "LL880315".bytes[at]
      :smudged => '?'
      :hidden => '*'
    })
  }

  serial.read_pattern(typed) else panic("that's a reading")
}

test "a tire that stays put is in place at every audit, whatever is read of it each time" (
  first: Glimpse,
  later: [Glimpse; 3],
) {
  at = wheel("T1 1L")
  var audit = audit_of([], [("T1 1L", as_read(first), 15.0)])
  audit.confirm(at, :unrecorded)
  for glimpse in later {
    audit = Audit(sheet.read_records(sheet.write_records(closed(audit))))
    audit.enter(at, :tire(reading(as_read(glimpse), 14.2)))
    expect status.at(audit, at, identify.identify(audit).get(at)) == :in_place
  }

  expect closed(audit).tires.size == 1
}

type Fate = stays | renamed | removed | leaves_with_vehicle
type Fates = List<Fate> where it.size <= 8

test "no tag is given out twice, whatever becomes of each record" (fates: Fates) {
  var fleet = Fleet(), given = Set<Text>()
  for index, fate in fates {
    at = wheel("V{index} 1L")
    fleet.add_vehicle(vehicle_with(at.vehicle, "T2"))
    var audit = Audit(fleet)
    audit.enter(at, :tire(reading("N{index}*", 15.0)))
    audit.confirm(at, :unrecorded)
    audit = Audit(closed(audit))
    tire = copy audit.fleet.tire_at(at) else panic("it was confirmed there")
    expect not given.has(tire.serial)
    given.add(tire.serial)
    fleet = audit.fleet
    match fate {
      :stays => {}
      :renamed => fleet.save_tire(fitted(at.label(), "N{index}1", 15.0), replacing: tire)
      :removed => fleet.remove_tire(tire)
      :leaves_with_vehicle => fleet.remove_vehicle(at.vehicle)
    }

    fleet = json.decode<Fleet>(json.encode(fleet))
  }
}
