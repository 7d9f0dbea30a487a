import json
import time
import ./closing
import ./helpers {
  audit_of, driven, fitted, one_worn, reading, regroove, stored, tires_with_spares, truck_at,
  vehicle_with, wheel, tires_with_retread,
}
import ./limits { Limits }
import ./sheet
import ./tire { Place }
import ./tire_form { TireForm }

// Returns the next audit, and the closed report's rows that have a spare.
fn closed(audit: Audit) -> (Audit, List<Proposal>) {
  today = time.Date.parse("2027-03-01") else panic("that's a date")
  report = closing.close(audit, today, Limits {}) else panic("the audit is settled")
  (Audit(report.fleet), report.workshop_list?.proposals() else panic("a new report has a list"))
}

// The row proposes SA500001 in place of GY271049, at T1 1R.
fn one_row() -> (Audit, Proposal) {
  (audit, rows) = closed(one_worn())
  (audit, rows[0])
}

fn moved(audit: Audit, serial: Str, place: Place) -> Audit {
  var after = copy audit
  after.save_tire(Tire { ..audit.fleet.tires[serial], place }, audit.fleet.tires[serial])
  after
}

fn without(audit: Audit, serial: Str) -> Audit {
  var fleet = copy audit.fleet
  fleet.remove_tire(audit.fleet.tires[serial])
  Audit(fleet)
}

fn marked(audit: Audit, row: Proposal) -> Audit {
  var after = copy audit
  mark_fitted(edit after, row)
  after
}

fn changed_records(before: Audit, after: Audit) -> List<Tire> {
  after.fleet.tires.values().filter(tire => before.fleet.tires.get(tire.serial) != tire)
}

fn spare_on_wheel() -> Tire {
  Tire { ..fitted("T1 1R", "SA500001", 15.0), odometer: 110_000 }
}

test "the spare takes the vehicle's last reading, even if only the worn tire had it" {
  (audit, row) = one_row()
  after = marked(audit, row)
  expect changed_records(audit, after) == [stored("GY271049", 3.0), spare_on_wheel()]
  expect is_fitted(after.fleet, row) and not is_fitted(audit.fleet, row)
  expect marked(after, row) == after
}

test "with no odometer entered, a spare takes an earlier reading of its own vehicle, or none" {
  records = tires_with_retread() + [Tire { ..fitted("R2 1L", "A1", 9.0), odometer: none }]
  (audit, rows) = closed(audit_of(records, [("T1 1R", "GY271049", 3.0), ("R2 1L", "A1", 1.0)]))
  tires = marked(marked(audit, rows[0]), rows[1]).fleet.tires
  expect tires["SA500001"] == fitted("T1 1R", "SA500001", 15.0)
  expect tires["SC700003"].wheel() == wheel("R2 1L") and tires["SC700003"].odometer is none
}

test "a new tire that closing tagged goes to the store with what was read of it" {
  var first = driven(tires_with_retread(), [("R1 1R", "ZZ9*", 1.0)])
  first.confirm(wheel("R1 1R"), :unrecorded)
  (audit, rows) = closed(first)
  expect marked(audit, rows[0]).fleet.tires["TAG0001"]
    == Tire { ..stored("TAG0001", 1.0), read_as: "ZZ9*" }
}

test "a worn tire that has since been moved or removed is left so, and the spare still goes on" {
  (audit, row) = one_row()
  for later in [
    moved(audit, "GY271049", :in_store),
    moved(audit, "GY271049", :fitted(wheel("R1 2L"))),
    without(audit, "GY271049"),
  ] {
    expect changed_records(later, marked(later, row)) == [spare_on_wheel()]
  }
}

test "a spare that has left the store isn't taken off another wheel, or brought back" {
  (audit, row) = one_row()
  for later in [moved(audit, "SA500001", :fitted(wheel("R1 2L"))), without(audit, "SA500001")] {
    expect not is_fitted(later.fleet, row)
    expect marked(later, row) fails Refusal.not_in_store("SA500001")
  }
}

test "a tire that has since been put on the wheel isn't taken off" {
  (audit, row) = one_row()
  later = moved(moved(audit, "GY271049", :in_store), "SB600002", :fitted(wheel("T1 1R")))
  expect marked(later, row) fails Refusal.wheel_taken("SB600002")
}

test "a spare isn't fitted to a wheel that has gone" {
  (audit, row) = one_row()
  var fleet = copy audit.fleet
  fleet.remove_vehicle("T1")
  expect marked(Audit(fleet), row) fails Refusal.no_such_wheel
  fleet.add_vehicle(vehicle_with("T1", "D4"))
  expect marked(Audit(fleet), row) fails Refusal.no_such_wheel
}

test "the next audit keeps its readings and confirmations, and both tires their work and notes" {
  (first, row) = one_row()
  var audit = copy first
  audit.set_odometer("T1", 130_000)
  audit.enter(wheel("T1 1R"), :tire(reading("SA5*001", 13.4)))
  audit.confirm(wheel("T1 1R"), :recorded("SA500001"))
  for serial in ["GY271049", "SA500001"] {
    regroove(edit audit, serial, 14.0, :after)
    before = copy audit.fleet.tires[serial]
    audit.save_tire(Tire { ..before, note: "Plugged" }, before)
  }

  after = marked(audit, row)
  new_work = audit.fleet.tires["SA500001"].new_work
  expect changed_records(audit, after) == [
    Tire { ..stored("GY271049", 3.0), new_work, note: "Plugged" },
    Tire { ..spare_on_wheel(), new_work, note: "Plugged" },
  ]

  expect (after.findings, after.entered_odometers, after.confirmed)
    == (audit.findings, audit.entered_odometers, audit.confirmed)
}

test "a spare that's in a tie, or is read in full and sent back, isn't fitted" {
  (first, row) = one_row()
  for found in [reading("S*", 8.0), reading("SA500001", 16.0)] {
    var audit = copy first
    audit.enter(wheel("R1 1R"), :tire(found))
    expect identify.identify(audit).values() is [:undecided(_) | :recheck(_)]
    expect marked(audit, row) fails Refusal.found_elsewhere("SA500001", _)
  }
}

test "of several reasons to refuse, the one that's given is the first that `Refusal` lists" {
  (first, row) = one_row()
  var audit = copy first
  audit.enter(wheel("T1 1R"), :bare)
  expect marked(audit, row) fails Refusal.wheel_checked(_, _)
  audit.enter(wheel("R1 1R"), :tire(reading("SA500001", 15.0)))
  expect marked(audit, row) fails Refusal.found_elsewhere(_, _)
  audit = moved(moved(audit, "GY271049", :in_store), "SB600002", :fitted(wheel("T1 1R")))
  expect marked(audit, row) fails Refusal.wheel_taken(_)
  var fleet = copy audit.fleet
  fleet.remove_vehicle("T1")
  audit.change_records(fleet)
  expect marked(audit, row) fails Refusal.no_such_wheel
  expect marked(moved(audit, "SA500001", :fitted(wheel("R1 2L"))), row) fails Refusal.not_in_store(
    _
  )
}

test "a tagged spare is read in full by the serial that it keeps, unless another keeps it too" {
  spare = Tire { ..stored("TAG0001", 15.0), read_as: "LL880315" }
  (first, rows) = closed(audit_of([fitted("T1 1R", "A1", 4.0), spare], [("T1 1R", "A1", 3.0)]))
  var audit = copy first
  audit.enter(wheel("T1 1R"), :tire(reading("LL880315", 14.9)))
  expect marked(audit, rows[0]) succeeds
  audit.save_tire(Tire { ..spare, serial: "TAG0002" }, none)
  expect marked(audit, rows[0]) fails Refusal.wheel_checked("TAG0001", _)
}

// What can befall a tire once it has come off.
type Event =
  | noted
  | put_on
  | put_back
  | reloaded
  | imported
  | audited_elsewhere
  | read
  | audited
  | measured
  | regrooved

type Events = List<Event> where it.size <= 8

// Saves the tire's dialog, as changed by `fill`.
fn correct(edit audit: Audit, serial: Str, fill: fn(edit TireForm)) {
  seen = copy audit.fleet.tires[serial]
  var form = TireForm.of(seen)
  fill(edit form)
  audit.save_tire(form.read(), seen)
}

test "a tire that came off on an estimate is no spare until more is known of it" (events: Events) {
  (first, rows) = closed(truck_at(200_000, tires_with_spares(), [("T1 2LO", "DA100001", 4.0)]))
  worn = "GY271049"
  var audit = marked(first, rows[0]), is_known = false
  for event in events + [:put_back] {
    match event {
      :noted => correct(edit audit, worn, form => form.note = "Bay 2")
      :put_on => correct(edit audit, worn, form => form.place = :fitted(wheel("R1 2L")))
      :put_back => correct(edit audit, worn, form => form.place = :in_store)
      :measured => correct(edit audit, worn, form => form.tread = "4.0")
      :regrooved =>
        correct(edit audit, worn, form => (form.work, form.work_tread) = (:regrooved, "6.0"))
      :reloaded => audit = Audit(json.decode<Fleet>(json.encode(audit.fleet)))
      :imported => audit = Audit(sheet.read_records(sheet.write_records(audit.fleet)))
      :audited_elsewhere => {
        audit.enter(wheel("R1 1L"), :tire(reading("BR518206", 9.0)))
        audit = closed(audit).0
      }
      :read | :audited => {
        audit.enter(wheel("R1 2L"), :tire(reading(worn, 1.0)))
        audit.confirm(wheel("R1 2L"), :recorded(worn))
        if event is :audited { audit = closed(audit).0 }
        audit.enter(wheel("R1 2L"), none)
      }
    }

    is_known = is_known or event is :audited | :measured | :regrooved
    is_spare = spares.in_store(audit, identify.identify(audit)).any(spare => spare.serial == worn)
    expect is_spare == (is_known and audit.fleet.tires[worn].place is :in_store)
  }
}
