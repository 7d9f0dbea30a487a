import ./helpers { audit_of, fitted, stored, vehicle_with, wheel }
import ./small_yard { Setup, small_yard }

fn told(audit: Audit) -> List<Text> {
  stories(audit, identify.identify(audit)).map(story => {
    "{story.title()} ({story.moves.map(move => move.to.label()).join(", ")})"
  })
}

fn lost(audit: Audit) -> List<Text> {
  unaccounted(audit, identify.identify(audit)).map(tire => tire.serial)
}

fn yard(found: [(Str, Str)]) -> Audit {
  tires = [
    fitted("T1 1L", "A1", 9.0),
    fitted("T1 1R", "A2", 9.0),
    fitted("T1 2LO", "B1", 9.0),
    fitted("T1 2RO", "B2", 9.0),
    fitted("R1 1L", "C1", 9.0),
    fitted("R2 1L", "D1", 9.0),
    stored("S1", 9.0),
    Tire { ..stored("M1", 9.0), place: :missing(wheel("R2 2L")) },
  ]

  audit_of(tires, found.map(((label, pattern)) => (label, pattern, 8.0)))
}

test "a tire that stayed put makes no story" { expect told(yard([("T1 1L", "A1")])).is_empty() }

test "two exchanges on one vehicle are one rotation" {
  audit = yard([("T1 1L", "A2"), ("T1 1R", "A1"), ("T1 2LO", "B2"), ("T1 2RO", "B1")])
  expect told(audit) == ["Rotation: T1 (T1 1L, T1 1R, T1 2LO, T1 2RO)"]
}

test "an exchange between vehicles is a swap, and a move one way is a transfer" {
  expect told(yard([("R1 1L", "D1"), ("R2 1L", "C1")]))
    == ["Trailer swap: R1 and R2 (R1 1L, R2 1L)"]
  expect told(yard([("R1 1L", "D1")])) == ["Transfer: R1 and R2 (R1 1L)"]
}

test "a swap with no trailer in it isn't called a trailer swap" {
  var audit = yard([("T1 1L", "E1")]), fleet = copy audit.fleet
  fleet.add_vehicle(vehicle_with("T2", "S2-D4"))
  fleet.save_tire(fitted("T2 1L", "E1", 9.0))
  audit.change_records(fleet)
  audit.enter(wheel("T2 1L"), :tire(helpers.reading("A1", 8.0)))
  expect told(audit) == ["Swap between trucks: T1 and T2 (T1 1L, T2 1L)"]
}

test "a replacement is told from the new tire on to the one that's gone" {
  audit = yard([("T1 1L", "C1"), ("R1 1L", "N9")])
  expect told(audit) == ["Replacement: T1 and R1 (R1 1L, T1 1L)"]
  expect lost(audit) == ["A1", "M1"]
}

test "tires come from the store, and back from being lost" {
  audit = yard([("T1 1L", "S1"), ("R1 1L", "M1")])
  expect told(audit) == ["Replacement: T1 (T1 1L)", "Missing tire found: R1 (R1 1L)"]
  expect lost(audit) == ["A1", "C1"]
}

test "a tire isn't called unaccounted for while it may be one that was found" {
  var audit = yard([("R1 1L", "A?")])
  audit.enter(wheel("T1 1L"), :bare)
  audit.enter(wheel("T1 1R"), :bare)
  audit.enter(wheel("T1 2LO"), :tire(helpers.reading("B1", 15.0)))
  expect lost(audit) == ["C1", "M1"]
  audit.confirm(wheel("R1 1L"), :recorded("A2"))
  expect lost(audit) == ["A1", "C1", "M1"]
}

test "each move is told once, and all can be confirmed together" (setup: Setup) {
  var audit = small_yard(setup)
  all = stories(audit, identify.identify(audit)).flat_map(story => story.moves)
  expect Set.of(all.map(move => move.to)).size == all.size
  for move in all { expect audit.confirm(move.to, move.identity()) succeeds }

  after = stories(audit, identify.identify(audit)).flat_map(story => story.moves)
  for move in all {
    expect after.count(
      it => it.to == move.to and it.identity() == move.identity() and it.is_confirmed
    ) == 1
  }
}
