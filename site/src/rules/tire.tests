import ./helpers { reading, stored }

expect read_size(" 315/80 r22,5") == "315/80R22.5"
expect read_size(" ") is none
expect read_depth(" 7,5") == 7.5 and read_depth("12") == 12.0
expect ["", "-1", "40.1", "7.55", "deep"].all(typed => read_depth(typed) is none)
expect read_odometer("1,204,500") == 1_204_500 and read_odometer("98 000") == 98_000
expect ["", "-1", "1204,5", "12.5", "10000000"].all(typed => read_odometer(typed) is none)

test "tread may seem to grow by the measuring error, and no more" {
  tire = stored("MX1", 8.0)
  expect tire.fits(reading("*", 0.0)) and tire.fits(reading("*", 8.5))
  expect tire.objection(reading("MX1", 8.6)) == :tread_grew
}

test "recorded work explains growth up to the tread that it left" {
  tire = Tire { ..stored("MX1", 3.0), work: Work { kind: :regrooved, tread: 6.0 } }
  expect tire.fits(reading("*", 6.5))
  expect tire.objection(reading("*", 6.6)) == :tread_grew
}

test "tread can't grow after recorded work, even back to what was measured before it" {
  tire = Tire { ..stored("MX1", 9.0), work: Work { kind: :regrooved, tread: 6.0 } }
  expect tire.fits(reading("*", 6.5))
  expect tire.objection(reading("*", 6.6)) == :tread_grew
  expect tire.objection(reading("*", 9.0)) == :tread_grew
}

test "the size and the serial have to agree too" {
  tire = stored("MX1", 8.0)
  expect tire.objection(reading("*2", 8.0)) == :other_serial
  expect tire.objection(Reading { ..reading("MX1", 8.0), size: "11R22.5" }) == :other_size
}
