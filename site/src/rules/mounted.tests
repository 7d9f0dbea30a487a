import ./helpers { audit_of, driven, fitted, regroove, wheel, tires_with_retread }
import ./sheet
import ./tire { Work }

fn at(audit: Audit, label: Str) -> Mounted? {
  mounted_at(audit, identify.identify(audit), wheel(label))
}

fn depth_at(audit: Audit, label: Str) -> Text {
  found = at(audit, label) else return "no tire"
  if found.is_estimated { "{found.depth} estimated" } else { "{found.depth}" }
}

test "an unchecked tire loses the usual wear over any known distance, down to 0" {
  var audit = audit_of(tires_with_retread(), [])
  cases: List<(Odometer?, Text)> = [
    (none, "4.0"), (99_999, "4.0"), (109_999, "3.3"), (110_000, "3.2"), (9_999_999, "0.0"),
  ]
  for (km, depth) in cases {
    audit.set_odometer("T1", km)
    expect depth_at(audit, "T1 1R") == "{depth} estimated"
  }
}

test "an unchecked tire wears down from earlier work, and not from work after the measurement" {
  tire = Tire { ..fitted("T1 2LO", "A1", 3.0), work: Work { kind: :regrooved, tread: 6.0 } }
  var audit = driven([tire], [("R1 1L", "N1", 9.0)])
  expect depth_at(audit, "T1 2LO") == "5.0 estimated"
  regroove(edit audit, "A1", 7.0, :after)
  expect depth_at(audit, "T1 2LO") == "7.0"
}

test "a tire in place has the tread that closing would record, or what later work left" {
  var audit = audit_of(tires_with_retread(), [("T1 1R", "GY*", 4.4)])
  expect depth_at(audit, "T1 1R") == "4.0" and at(audit, "T1 1R")?.serial == "GY271049"
  regroove(edit audit, "GY271049", 6.0, :after)
  expect depth_at(audit, "T1 1R") == "6.0"
}

test "a move, a tie or a recheck goes by the reading alone" {
  for (label, pattern, tread) in [("R1 1R", "GY271049", "4.4"), ("T1 1R", "GY271049", "9.0")] {
    var audit = driven(tires_with_retread(), [(label, pattern, tire.read_depth(tread) else 0)])
    regroove(edit audit, "GY271049", 6.0, :after)
    expect depth_at(audit, label) == tread
    expect at(audit, label)?.serial is none and at(audit, label)?.read_as == pattern
  }

  tied = audit_of(tires_with_retread(), [("R1 2L", "S?*", 1.0)])
  expect identify.identify(tied).values() is [:undecided(_)]
  expect depth_at(tied, "R1 2L") == "1.0" and at(tied, "R1 2L")?.serial is none
}

test "a wheel has no tire if it's bare, has no record, or its tire is confirmed elsewhere" {
  var audit = driven(tires_with_retread(), [("R1 1R", "GY271049", 1.8)])
  audit.enter(wheel("T1 1L"), :bare)
  expect depth_at(audit, "T1 1R") == "3.2 estimated"
  audit.confirm(wheel("R1 1R"), :recorded("GY271049"))
  for label in ["T1 1L", "T1 1R", "T1 2RO"] { expect depth_at(audit, label) == "no tire" }
}

test "a new tire is known by the tag that it was confirmed under" {
  var audit = driven([], [("T1 1L", "N*7", 2.0)])
  audit.confirm(wheel("T1 1L"), :unrecorded)
  expect at(audit, "T1 1L")?.serial == "TAG0001" and at(audit, "T1 1L")?.read_as == "N*7"
}

test "a tire's own wear counts if it's faster, in place, free of work and over 10,000 km" {
  usual = usual_rate(:steer)
  fast = driven(tires_with_retread(), [("T1 1L", "MX730417", 7.5)])
  expect at(fast, "T1 1L")?.rate == Rate { tenths: 15, km: 10_000 }
  expect at(driven(tires_with_retread(), [("T1 1L", "MX730417", 8.3)]), "T1 1L")?.rate == usual

  var short = copy fast
  short.set_odometer("T1", 109_999)
  expect at(short, "T1 1L")?.rate == usual
  for timing in tire.Timing.all {
    var worked = copy fast
    regroove(edit worked, "MX730417", 9.0, timing)
    expect at(worked, "T1 1L")?.rate == usual
  }

  var moved = driven(tires_with_retread(), [("T1 1R", "MX730417", 7.5)])
  moved.confirm(wheel("T1 1R"), :recorded("MX730417"))
  expect at(moved, "T1 1R")?.rate == usual
}

test "the wheels are in the order of the exported records" {
  audit = driven(tires_with_retread().reversed(), [])
  exported = sheet.read_records(sheet.write_records(audit.fleet)).tires.values()
  expect in_yard(audit, Map()).keys() == exported.filter_map(tire => tire.wheel())
}
