// Whether two readings can be of one serial, and how much they have in common.
part of serial

// The shortest text that agrees with two readings, and how many of its characters both have read.
data Overlap { length: Size, shared: Size } where shared <= length <= too_long

// No serial is this long, so it also stands for readings that clash.
const too_long = max_length + 1

pub spec fn have_common_serial(one: [u8], other: [u8]) -> Bool {
  any serial: List<u8> { is_common_serial(serial, one, other) }
}

spec fn is_common_serial(serial: [u8], one: [u8], other: [u8]) -> Bool {
  1 <= serial.size <= max_length
    and serial.all(is_readable)
    and lines_up(one, serial)
    and lines_up(other, serial)
}

// Counts the characters that two readings share, when they're laid over each other as closely as
// they go. It's none if no serial agrees with both.
pub fn shared_count(one: Pattern, other: Pattern) -> Size? {
  claim (result is not none) == have_common_serial(one.bytes, other.bytes)

  // For each place in `other`, this is how its rest overlaps the marks of `one` that are done.
  var tails = List<Overlap>()
  for index in reverse 0..one.size + 1 {
    // There are no tails before the first pass.
    invariant index == one.size + 1 or are_overlaps(tails, one.bytes[index..], other.bytes)

    tails = overlaps(tails, one.bytes[index..], other.bytes)
  }

  proof the_shortest_decides(one.bytes, other.bytes)
  if tails[0].length < too_long { tails[0].shared } else { none }
}

// Works out the overlaps of `one` from those of all but its first mark.
fn overlaps(tails: [Overlap], one: [u8], other: [u8]) -> List<Overlap> {
  proved require one.is_empty() or are_overlaps(tails, one[1..], other)
  claim are_overlaps(result, one, other)

  mark = one.first()
  clash = Overlap { length: too_long, shared: 0 }
  var longer = List.filled(other.size + 1, clash)
  for at in reverse 0..other.size + 1 {
    invariant every done in at..=other.size {
      longer[done].length == min(shortest(one, other[done..]), too_long)
    }

    facing = other.get(at)
    longer[at] = if mark == gap or facing == gap {
      // A gap either ends here, or takes in the mark that faces it.
      closer(
        if mark is some(own) { tails[at].after(own) } else { clash },
        if facing is some(own) { longer[at + 1].after(own) } else { clash },
      )
    } else if mark is some(own) and facing is some(theirs) and can_coincide(own, theirs) {
      tails[at + 1].after(own, is_shared: own == theirs and own != smudge)
    } else if mark is none and facing is none {
      Overlap { length: 0, shared: 0 }
    } else {
      clash
    }
  }

  longer
}

fn can_coincide(one: u8, other: u8) -> Bool { one == other or one == smudge or other == smudge }

fn Overlap.after(self, mark: u8, is_shared: Bool = false) -> Overlap {
  if mark == gap or @length == too_long { return self }
  Overlap { length: @length + 1, shared: @shared + if is_shared { 1 } else { 0 } }
}

fn closer(one: Overlap, other: Overlap) -> Overlap {
  if one.length < other.length or (one.length == other.length and one.shared > other.shared) {
    one
  } else {
    other
  }
}

spec fn are_overlaps(tails: [Overlap], one: [u8], other: [u8]) -> Bool {
  tails.size == other.size + 1 and every at in 0..=other.size {
    tails[at].length == min(shortest(one, other[at..]), too_long)
  }
}
