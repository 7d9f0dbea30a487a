// Why the length of the shortest overlap says whether two readings have a serial in common.
part of serial

spec fn width(mark: u8) -> Int {
  if mark == gap { 0 } else { 1 }
}

spec fn shortest(one: [u8], other: [u8]) -> Int {
  decreases one.size + other.size
  claim result >= 0

  if one.first() == gap or other.first() == gap {
    return min(
      if one.is_empty() { too_long } else { width(one[0]) + shortest(one[1..], other) },
      if other.is_empty() { too_long } else { width(other[0]) + shortest(one, other[1..]) },
    )
  }

  if one.is_empty() and other.is_empty() { return 0 }
  if one.is_empty() or other.is_empty() or not can_coincide(one[0], other[0]) { return too_long }
  1 + shortest(one[1..], other[1..])
}

// Any character will do for a smudge.
spec fn filled(mark: u8) -> [u8] {
  if mark == gap { [] } else if mark == smudge { ['A'] } else { [mark] }
}

spec fn example(one: [u8], other: [u8]) -> [u8] {
  decreases one.size + other.size

  if one.first() == gap or other.first() == gap {
    if one.size > 0 and shortest(one, other) == width(one[0]) + shortest(one[1..], other) {
      return filled(one[0]) + example(one[1..], other)
    }

    return if other.is_empty() { [] } else { filled(other[0]) + example(one, other[1..]) }
  }

  if one.is_empty() or other.is_empty() { return [] }
  filled(if one[0] == smudge { other[0] } else { one[0] }) + example(one[1..], other[1..])
}

proof fn the_example_agrees(one: [u8], other: [u8]) {
  require one.all(is_mark) and other.all(is_mark)
  decreases one.size + other.size
  claim if shortest(one, other) < too_long {
    example(one, other).size == shortest(one, other)
      and example(one, other).all(is_readable)
      and lines_up(one, example(one, other))
      and lines_up(other, example(one, other))
  }

  if one.size > 0 { the_example_agrees(one[1..], other) }
  if other.size > 0 { the_example_agrees(one, other[1..]) }
  if one.size > 0 and other.size > 0 { the_example_agrees(one[1..], other[1..]) }
}

proof fn no_serial_is_shorter(one: [u8], other: [u8], serial: [u8]) {
  decreases one.size + other.size + serial.size
  claim if lines_up(one, serial) and lines_up(other, serial) { shortest(one, other) <= serial.size }

  if one.size > 0 { no_serial_is_shorter(one[1..], other, serial) }
  if other.size > 0 { no_serial_is_shorter(one, other[1..], serial) }
  if serial.size > 0 {
    no_serial_is_shorter(
      if one.size > 0 and one[0] != gap { one[1..] } else { one },
      if other.size > 0 and other[0] != gap { other[1..] } else { other },
      serial[1..],
    )
  }
}

proof fn the_shortest_decides(one: [u8], other: [u8]) {
  require one.size > 0 and one.all(is_mark) and other.size > 0 and other.all(is_mark)
  claim (shortest(one, other) < too_long) == have_common_serial(one, other)

  the_example_agrees(one, other)

  // Two readings of nothing but gaps agree with the empty text, which isn't a serial.
  spec serial = if shortest(one, other) == 0 { ['A'] } else { example(one, other) }
  prove if shortest(one, other) < too_long { is_common_serial(serial, one, other) }
  prove every common: List<u8> {
    if is_common_serial(common, one, other) { shortest(one, other) < too_long }
  } by {
    no_serial_is_shorter(one, other, common)
  }
}
