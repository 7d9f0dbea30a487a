import ./helpers {
  driven, fitted, four_worn, reading, regroove, stored, usual_size, wheel, tires_with_retread,
}
import ./tire { Reading }
import ./workshop { WorkshopList }

fn list_for(audit: Audit) -> WorkshopList {
  workshop.draw_up(audit, identify.identify(audit), Limits {})
}

fn proposals(audit: Audit) -> List<Text> {
  list_for(audit).now.map(it => "{it.tire.wheel.label()} {it.spare?.serial else "Order"}")
}

test "the shallowest wheel chooses first, and a steer axle gets no retread" {
  expect proposals(four_worn())
    == ["R1 1L SC700003", "R1 1R Order", "T1 1R SA500001", "T1 1L SB600002"]
  expect list_for(four_worn()).orders().map((size, count) => "{count} {size}") == ["1 385/65R22.5"]
}

test "a spare that's suggested or confirmed at a wheel isn't proposed" {
  var audit = four_worn()
  audit.enter(wheel("R1 2L"), :tire(reading("SA5*001", 14.5)))
  expected: List<Text> = ["R1 1L SC700003", "R1 1R Order", "T1 1R SB600002", "T1 1L Order"]
  expect proposals(audit) == expected
  audit.confirm(wheel("R1 2L"), :recorded("SA500001"))
  expect proposals(audit) == expected
  expect list_for(audit).orders().map((size, count) => "{count} {size}")
    == ["1 385/65R22.5", "1 {usual_size}"]
}

test "nor is one that's in a tie, or was read in full, even by a serial that two tags keep" {
  worn = fitted("T1 1L", "A1", 2.0)
  plain: List<Tire> = [stored("S1", 9.0)]
  twice_kept = ["TAG0001", "TAG0002"].map(tag => Tire { ..stored(tag, 9.0), read_as: "S1" })
  for store in [plain, twice_kept] {
    expect proposals(driven([worn] + store, [])) == ["T1 1L {store[0].serial}"]
    expect proposals(driven([worn] + store, [("R1 1L", "S1", 20.0)])) == ["T1 1L Order"]
  }

  tied = driven([worn, stored("S1", 9.0), stored("S2", 9.0)], [("R1 1L", "S?", 8.8)])
  expect proposals(tied) == ["T1 1L Order"]
}

fn twins(outer: Depth) -> List<(Str, Str, Depth)> {
  [("T1 2LO", "DA100001", outer), ("T1 2LI", "DB200002", 2.0)]
}

test "a spare matches its neighbor, or the spare that its neighbor is getting" {
  expect proposals(driven(tires_with_retread(), twins(11.0))) == ["T1 2LI SA500001"]
  expect proposals(driven(tires_with_retread(), twins(2.0)))
    == ["T1 2LO SC700003", "T1 2LI SA500001"]
  fewer = tires_with_retread().filter(tire => tire.serial != "SA500001")
  expect proposals(driven(fewer, twins(2.0))) == ["T1 2LO SC700003", "T1 2LI Order"]

  // This neighbor is unchecked, and is estimated at 11.0 mm.
  expect proposals(driven(tires_with_retread(), twins(2.0)[1..])) == ["T1 2LI SA500001"]
}

test "a spare has to outlast the look-ahead at that wheel" {
  for (tread, spare) in [(Depth(3.0), "Order"), (Depth(5.4), "Order"), (Depth(5.5), "S1")] {
    expect proposals(driven([fitted("T1 1L", "A1", 2.0), stored("S1", tread)], []))
      == ["T1 1L {spare}"]
  }
}

test "a spare goes by its last work, and then by its serial" {
  tires = [fitted("R1 1L", "A1", 2.0), stored("SB", 9.0), stored("SA", 9.0), stored("SC", 3.0)]
  var audit = driven(tires, [("T1 1L", "N1", 15.0)])
  expect proposals(audit) == ["R1 1L SA"]
  regroove(edit audit, "SC", 9.1, :after)
  expect proposals(audit) == ["R1 1L SC"]
}

test "a spare has the size that was read, and not the one on record" {
  narrow = Tire { ..stored("S2", 9.0), size: "11R22.5" }
  var audit = driven([fitted("R1 1L", "A1", 2.0), stored("S1", 9.0), narrow], [])
  expect proposals(audit) == ["R1 1L S1"]
  audit.enter(wheel("R1 1L"), :tire(Reading { ..reading("A1", 2.0), size: "11R22.5" }))
  expect proposals(audit) == ["R1 1L S2"]
}
