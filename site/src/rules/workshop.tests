import ./helpers { audit_of, driven, fitted, reading, regroove, wheel, tires_with_retread }
import ./tire { Depth, Reading }

fn lines(audit: Audit, limits: Limits = Limits {}) -> List<Text> {
  list = draw_up(audit, identify.identify(audit), limits)
  list.now.map(it => "now {it.tire.wheel.label()} {it.tire.depth}")
    + list.soon.map(it => "soon {it.wheel.label()} {it.depth} {it.km_left(limits)}")
    + list.twins.map(it => "twins {it.left.wheel.label()} {it.right.wheel.code()}")
}

fn found(readings: [(Str, Str, Depth)]) -> Audit { driven(tires_with_retread(), readings) }

test "a tire is to be changed soon until it's at its minimum, and then now" {
  expect lines(found([])) == ["soon T1 1R 3.2 2500"]
  var audit = found([("T1 1R", "GY271049", 3.1)])
  expect lines(audit) == ["soon T1 1R 3.1 1100"]
  audit.set_odometer("T1", 109_999)
  expect lines(audit) == ["soon T1 1R 3.1 1200"]
  expect lines(found([("T1 1R", "GY271049", 3.0)])) == ["now T1 1R 3.0"]
  expect lines(found([("T1 1R", "GY271049", 3.0)]), limits: Limits { steer: 1.6 })
    == ["soon T1 1R 3.0 14000"]
}

test "a tire that reaches its minimum exactly at the look-ahead is listed" {
  expect lines(found([("T1 1L", "MX730417", 7.5)]))
    == ["soon T1 1R 3.2 2500", "soon T1 1L 7.5 30000"]
  expect lines(found([("T1 1L", "MX730417", 7.6)])) == ["soon T1 1R 3.2 2500"]
  expect lines(audit_of(tires_with_retread(), [("T1 1R", "GY271049", 4.4)]))
    == ["soon T1 1R 4.0 12500"]
}

test "the distance is rounded only to be shown, and not for the order or the look-ahead" {
  // These have 1,111.1 km and 1,111 km left.
  var audit = driven(
    [fitted("T1 1L", "A1", 4.0), fitted("R1 1L", "B1", 3.1)],
    [("T1 1L", "A1", 3.1), ("R1 1L", "B1", 2.1)],
  )
  audit.set_odometer("R1", 111_110)
  expect lines(audit) == ["soon R1 1L 2.1 1100", "soon T1 1L 3.1 1100"]
  expect lines(audit, limits: Limits { look_ahead: 1111 }) == ["soon R1 1L 2.1 1100"]
}

test "equal entries are in the order of the exported records, whatever order they were read in" {
  labels = ["R1 1L", "T1 2RO", "T1 2RI", "T1 2LI", "T1 2LO"]
  for (tread, part, rest) in [(Depth(1.0), "now", ""), (Depth(2.5), "soon", " 5000")] {
    var audit = audit_of([], [])
    for index, label in labels { audit.enter(wheel(label), :tire(reading("N{index}", tread))) }

    expect lines(audit)[..4] == labels.reversed()[..4].map(it => "{part} {it} {tread}{rest}")
  }
}

test "twins are uneven if they differ by more than the limit, after any later work" {
  audit = found([("T1 2LO", "DA100001", 11.0), ("T1 2LI", "DB200002", 2.0)])
  expect lines(audit) == ["now T1 2LI 2.0", "soon T1 1R 3.2 2500", "twins T1 2LO 2LI"]
  var even = copy audit, uneven = copy audit
  regroove(edit even, "DB200002", 7.0, :after)
  regroove(edit uneven, "DB200002", 6.9, :after)
  expect lines(even) == ["soon T1 1R 3.2 2500"]
  expect lines(uneven) == ["soon T1 1R 3.2 2500", "twins T1 2LO 2LI"]
}

test "twins are compared only side by side and once both are read, and in size too" {
  var audit = audit_of(
    [fitted("T1 2LO", "A1", 18.0)],
    [("T1 2LI", "N1", 9.0), ("T1 2RI", "N2", 18.0), ("T1 1L", "N3", 18.0), ("T1 1R", "N4", 9.0)],
  )
  expect lines(audit).is_empty()
  audit.enter(wheel("T1 2RO"), :tire(Reading { ..reading("N5", 18.0), size: "11R22.5" }))
  expect lines(audit) == ["twins T1 2RI 2RO"]
}
