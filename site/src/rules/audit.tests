import ./helpers { audit_of, fitted, fleet_of, reading, stored, tagged, wheel }
import ./tire { Depth, NewWork, Tire, Work }

fn two_readings() -> Audit {
  audit_of([fitted("T1 1L", "A1", 9.0)], [("T1 1L", "A*", 8.0), ("T1 1R", "*1", 8.0)])
}

test "a tire is confirmed at one wheel at a time" {
  var audit = two_readings()
  audit.confirm(wheel("T1 1L"), :recorded("A1"))
  expect audit.confirm(wheel("T1 1R"), :recorded("A1")) fails Refusal.confirmed_elsewhere
  audit.unconfirm(wheel("T1 1L"))
  audit.confirm(wheel("T1 1R"), :recorded("A1"))
  expect audit.wheel_confirmed_for("A1") == wheel("T1 1R")
}

test "what the reading rules out can't be confirmed" {
  var audit = audit_of([stored("A1", 9.0)], [("T1 1L", "A1", 12.0)])
  expect audit.confirm(wheel("T1 1L"), :recorded("A1")) fails Refusal.does_not_fit
  expect audit.confirm(wheel("T1 1L"), :recorded("Z9")) fails Refusal.does_not_fit
  expect audit.confirm(wheel("T1 1L"), :unrecorded) fails Refusal.already_on_record
  expect audit.confirm(wheel("T1 1R"), :unrecorded) fails Refusal.nothing_read
}

test "a new tire keeps its serial if that was read in full, and otherwise gets an unused tag" {
  found: List<(Str, Str, Depth)> = [
    ("T1 1L", "N7", 14.0), ("T1 1R", "N?", 14.0), ("R1 1L", "*", 9.0),
  ]
  var audit = audit_of([stored("TAG0001", 3.0)], found)
  for (label, _, _) in found { audit.confirm(wheel(label), :unrecorded) }

  expect audit.confirmed.values() == ["N7", "TAG0002", "TAG0003"]
}

test "a tag that was read on one tire isn't given to another" {
  var audit = audit_of([], [("T1 1L", "N*7", 14.0), ("T1 1R", "TAG0001", 9.0)])
  audit.confirm(wheel("T1 1L"), :unrecorded)
  audit.confirm(wheel("T1 1R"), :unrecorded)
  expect audit.confirmed.values() == ["TAG0002", "TAG0001"]
}

test "a confirmation goes when its reading changes, and stays when that's saved again" {
  var audit = two_readings()
  audit.confirm(wheel("T1 1L"), :recorded("A1"))
  audit.enter(wheel("T1 1L"), :tire(reading("A*", 8.0)))
  expect audit.confirmed.size == 1
  audit.enter(wheel("T1 1L"), :tire(reading("A*", 7.0)))
  expect audit.confirmed.is_empty()
}

test "a confirmation goes when the tire's record is removed or stops fitting" {
  cases: List<(List<Tire>, Int)> = [([], 0), ([stored("A1", 5.0)], 0), ([stored("A1", 8.0)], 1)]
  for (tires, kept) in cases {
    var audit = two_readings()
    audit.confirm(wheel("T1 1L"), :recorded("A1"))
    audit.change_records(fleet_of(tires))
    expect audit.confirmed.size == kept and audit.findings.size == 2
  }
}

test "a vehicle that leaves takes its findings with it" {
  var audit = two_readings(), fleet = copy audit.fleet
  audit.set_odometer("T1", 5)
  fleet.remove_vehicle("T1")
  audit.change_records(fleet)
  expect audit.findings.is_empty() and audit.entered_odometers.is_empty()
}

test "distance is unknown without two readings, or if the odometer went back" {
  var audit = two_readings()
  expect audit.distance_for_identifying("T1", 100_000) is none
  audit.set_odometer("T1", 130_000)
  expect audit.distance_for_identifying("T1", 100_000) == 30_000
  expect audit.distance_for_identifying("T1", 130_001) is none
    and audit.distance_for_identifying("T1", none) is none
}

test "a saved audit that breaks a rule isn't read" {
  var audit = audit_of(
    [stored("A1", 9.0), stored("A2", 9.0)],
    [("T1 1L", "A*", 8.0), ("T1 1R", "A?", 7.0), ("R1 2L", "*", 6.0)],
  )
  audit.confirm(wheel("T1 1L"), :recorded("A1"))
  audit.confirm(wheel("T1 1R"), :recorded("A2"))
  saved = json.encode(audit)
  expect json.try_decode<Audit>(saved) == audit

  (rest, confirmations) = saved.cut_text(`"confirmed"`)
  for broken in [
    rest + `"confirmed"` + (confirmations else "").replace("A2", "A1"),  // It's at two wheels.
    saved.replace("A*", "B*"),                                           // Its serial disagrees.
    saved.replace("8.0", "9.6"),                                         // Its tread grew.
    saved.replace(`"axle":2`, `"axle":3`),                               // There's no such wheel.
  ] {
    expect broken != saved and json.try_decode<Audit>(broken) is none
  }
}

test "an answer about work is for the open audit, and can be changed while it has no reading" {
  work = Work { kind: :regrooved, tread: 6.0 }
  plain = stored("A1", 3.0)
  answered = Tire { ..plain, new_work: [NewWork { work, timing: :after }] }
  var closed = audit_of([plain], []), cleared = audit_of([answered], [])
  expect closed.save_tire(answered, plain) fails fleet.Refusal.audit_changed
  expect cleared.save_tire(
    Tire { ..plain, new_work: [NewWork { work, timing: :before }] },
    answered,
  ) succeeds
}

test "a whole serial that's on record can't be confirmed as any other tire" {
  unread = tagged("R1 1R", "TAG0001", "*", 15.0)
  for owner in [stored("MX1", 9.0), tagged("T1 1L", "TAG0002", "MX1", 9.0)] {
    var audit = audit_of([unread, owner], [("R1 1R", "MX1", 8.5)])
    expect audit.confirm(wheel("R1 1R"), :recorded("TAG0001")) fails Refusal.does_not_fit
    expect audit.confirm(wheel("R1 1R"), :unrecorded) fails Refusal.already_on_record

    // Nor does a confirmation outlast that serial's coming on record.
    for identity in [Identity.recorded("TAG0001"), :unrecorded] {
      audit.change_records(fleet_of([unread]))
      audit.confirm(wheel("R1 1R"), identity)
      audit.change_records(fleet_of([unread, owner]))
      expect audit.confirmed.is_empty()
    }
  }
}
