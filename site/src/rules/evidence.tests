import ./helpers { audit_of, fitted, reading, stored, tagged, tires_with_spares, truck_at, wheel }
import ./identify

fn yard() -> Audit {
  tires = [
    stored("MX103", 9.0),
    fitted("T1 1R", "MX102", 9.0),
    fitted("T1 1L", "MX101", 9.0),
    fitted("R1 1L", "MX104", 3.0),
    fitted("R1 1R", "MX105", 3.0),
  ]

  audit_of(tires, [("R1 1R", "*5", 3.0)])
}

fn at_first_wheel(pattern: Str) -> Sighting {
  plausibility.sighting(yard(), wheel("T1 1L"), reading(pattern, 8.0))
}

fn missed(pattern: Str) -> List<(Text, Objection)> {
  near_misses(yard(), at_first_wheel(pattern)).map(miss => ("{miss.tire.serial}", miss.objection))
}

test "candidates come in order of plausibility" {
  expect candidates(yard(), at_first_wheel("MX*")).map(it => it.serial)
    == ["MX101", "MX103", "MX102"]
}

test "a near miss is the recorded tire, or a stray one with a telling serial" {
  expect missed("MX*").is_empty()
  expect missed("MX1*") == [("MX104", :tread_grew)]
  expect missed("ZZ*") == [("MX101", :other_serial)]
}

test "a fragment with no * is noticed" {
  expect looks_cut_short(yard(), "103")
  expect ["*103", "MX103", "999"].all(pattern => not looks_cut_short(yard(), pattern))
}

test "the wheel that's being typed in doesn't count as unchecked" {
  audit = audit_of([fitted("T1 1R", "A2", 9.0), fitted("T1 1L", "A1", 9.0)], [("T1 1R", "A*", 8.0)])
  typed = plausibility.sighting(audit, wheel("T1 1L"), reading("A*", 8.0))
  expect candidates(audit, typed).map(it => it.serial) == ["A1", "A2"]
}

test "a tagged tire is a near miss only by the characters that both readings share" {
  tires = [tagged("R1 1L", "TAG0001", "*", 3.0), tagged("R1 1R", "TAG0002", "LL88*15", 3.0)]
  audit = audit_of(tires, [])
  for (pattern, count) in [("LL880315", 1), ("ZZ123456", 0), ("*0315", 0)] {
    sighting = plausibility.sighting(audit, wheel("T1 1L"), reading(pattern, 8.0))
    expect near_misses(audit, sighting).size == count
  }

  expect looks_cut_short(audit, "LL88")
}

test "unusual wear holds back any move on a Replacement card, and none on another kind" {
  for (serial, left) in [("NEW1", 1), ("DA100001", 0)] {
    audit =
      truck_at(110_000, tires_with_spares(), [("T1 1L", serial, 11.0), ("T1 2LO", "MX730417", 3.0)])
    stories = moves.stories(audit, identify.identify(audit))
    expect stories.map(story => story.moves.size) == [2]
    expect left_for_a_look(audit, stories).map(move => move.to)
      == List.filled(left, wheel("T1 2LO"))
  }
}
