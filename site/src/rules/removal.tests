import ./helpers { audit_of, fitted, tagged, wheel }
import ./tire { Depth }

fn yard(found: [(Str, Str, Depth)]) -> Audit {
  var audit = audit_of([fitted("R1 1L", "BR11", 10.0), fitted("R2 1L", "BR12", 10.0)], found)
  for label in ["R1 1L", "R2 1L"] { audit.enter(wheel(label), :bare) }

  audit
}

test "a tire that's suggested, in a tie or read in full on another vehicle holds up a removal" {
  for (pattern, tread) in [("*11", Depth(9.0)), ("BR1?", Depth(9.0)), ("BR11", Depth(15.0))] {
    var audit = yard([("T1 2LO", pattern, tread)])
    expect remove_vehicle(edit audit, "R1") fails FoundElsewhere {
      finds: [Find { serial: "BR11", wheel: wheel("T1 2LO") }],
    }
  }
}

test "a tire that has moved on its own vehicle doesn't, and nor does another vehicle's" {
  var audit = yard([("R1 2R", "BR11", 9.0), ("R1 2L", "BR12", 9.0), ("T1 1L", "N*", 9.0)])
  remove_vehicle(edit audit, "R1")
  expect audit.fleet.tires.keys() == ["BR12"]
}

test "a tagged tire is read in full by the whole serial that it keeps" {
  var audit = audit_of([tagged("R1 1L", "TAG0001", "LL1", 9.0)], [("T1 1L", "LL1", 15.0)])
  expect remove_vehicle(edit audit, "R1") fails FoundElsewhere { .. }
}
