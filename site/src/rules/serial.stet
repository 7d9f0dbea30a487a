// Serial numbers, and what a fitter can read of one.
part overlap
part proofs/overlap
part proofs/serial

const max_length = 24

// A reading has this for one character that can't be made out.
pub const smudge: u8 = '?'

// It has this for a stretch of unknown length, which may turn out to be empty.
pub const gap: u8 = '*'

pub type Serial = Text
  where 1 <= it.size <= max_length and it.bytes.all(is_readable),
    "must be 1 to 24 letters and digits"

pub type Pattern = Text where 1 <= it.size <= max_length and it.bytes.all(is_mark)

pub fn is_readable(mark: u8) -> Bool { mark is 'A'..='Z' | '0'..='9' }

fn is_mark(mark: u8) -> Bool { is_readable(mark) or mark == smudge or mark == gap }

// The letters, digits and signs that were typed, in their order and in capitals.
spec fn marks_in(typed: [u8]) -> [u8] { typed.map(byte => byte.upper_ascii()).filter(is_mark) }

// Makers print the same serial with or without spaces and dashes, so those don't count.
fn tidy(typed: Str) -> Text {
  claim result.bytes.filter(is_mark) == marks_in(typed.bytes)

  capitals = typed.trim().upper_ascii()
  proof trimming_keeps_the_marks(typed.bytes)

  // Capitals are made a byte at a time, just as in `marks_in`.
  prove capitals.bytes == typed.trim().bytes.map(byte => byte.upper_ascii())
  proof removing_keeps_the_marks(capitals.bytes, " ")
  proof removing_keeps_the_marks(capitals.replace(" ", "").bytes, "-")  // Nor is a dash a mark.
  capitals.replace(" ", "").replace("-", "")
}

pub fn read_serial(typed: Str) -> Serial? {
  claim if result is some(serial) { serial.bytes == marks_in(typed.bytes) }

  Serial.of(tidy(typed))
}

// A blank means that nothing could be read.
pub fn read_pattern(typed: Str) -> Pattern? {
  spec typed_marks = marks_in(typed.bytes)

  // No readable character is dropped, added or moved.
  claim if result is some(pattern) {
    pattern.bytes.filter(is_readable) == typed_marks.filter(is_readable)
  }

  // The reading agrees with just the serials that what was typed does.
  claim if result is some(pattern) {
    if typed_marks.is_empty() {
      pattern == "*"
    } else {
      every serial: Serial {
        lines_up(pattern.bytes, serial.bytes) == lines_up(typed_marks, serial.bytes)
      }
    }
  }

  var marks = tidy(typed)
  spec tidied = marks.bytes
  while marks.contains("**") {
    invariant marks.bytes.filter(is_readable) == tidied.filter(is_readable)
    invariant marks.bytes.all(is_mark) == tidied.all(is_mark)
    invariant marks.is_empty() == tidied.is_empty()
    invariant every serial: Serial {
      lines_up(marks.bytes, serial.bytes) == lines_up(tidied, serial.bytes)
    }

    proof joining_gaps_keeps_the_rest(marks.bytes)
    prove every serial: Serial {
      lines_up(marks.bytes.replace("**", "*"), serial.bytes) == lines_up(marks.bytes, serial.bytes)
    } by {
      joining_gaps_keeps_the_meaning([], marks.bytes, serial.bytes)
    }

    marks = marks.replace("**", "*")
  }

  prove if tidied.all(is_mark) { tidied == typed_marks }
  Pattern.of(if marks.is_empty() { "*" } else { marks })
}

// A tire whose serial can't be read in full goes by a number of the fleet's own, such as TAG0001.
pub fn is_tag(serial: Str) -> Bool {
  serial.size > 3 and serial.starts_with("TAG") and serial.bytes[3..].all(byte => byte.is_digit())
}

pub fn is_whole(pattern: Str) -> Bool { pattern.bytes.all(is_readable) }

pub fn readable_count(pattern: Str) -> Size { pattern.bytes.count(is_readable) }

// This is what it means for a reading to agree with a serial.
spec fn lines_up(marks: [u8], serial: [u8]) -> Bool {
  if marks.is_empty() { return serial.is_empty() }
  if marks[0] == gap {
    return lines_up(marks[1..], serial) or (serial.size > 0 and lines_up(marks, serial[1..]))
  }

  serial.size > 0
    and (marks[0] == smudge or marks[0] == serial[0])
    and lines_up(marks[1..], serial[1..])
}

// This never backtracks, so it can be asked of a whole fleet.
pub fn agrees(pattern: Str, serial: Str) -> Bool {
  claim result == lines_up(pattern.bytes, serial.bytes)

  // For each place in the serial, this says whether the marks that are done agree from there on.
  var tails = List.filled_by(serial.size + 1, at => at == serial.size)
  for index in reverse 0..pattern.size {
    invariant are_tails(tails, pattern.bytes[index..], serial.bytes)

    tails = with_mark(tails, pattern.bytes[index..], serial.bytes)
  }

  tails[0]
}

// Works out the tails of `marks` from those of all but its first.
fn with_mark(tails: [Bool], marks: [u8], serial: [u8]) -> List<Bool> {
  require marks.size > 0
  proved require are_tails(tails, marks[1..], serial)
  claim are_tails(result, marks, serial)

  mark = marks[0]
  var longer = List.filled(tails.size, false)
  longer[serial.size] = mark == gap and tails[serial.size]
  for at in reverse 0..serial.size {
    // The places from `at` on are finished, and a gap relies on the one just after its own.
    invariant every done in at..=serial.size { longer[done] == lines_up(marks, serial[done..]) }

    longer[at] = if mark == gap {
      tails[at] or longer[at + 1]
    } else {
      (mark == smudge or mark == serial[at]) and tails[at + 1]
    }
  }

  longer
}

spec fn are_tails(tails: [Bool], marks: [u8], serial: [u8]) -> Bool {
  tails.size == serial.size + 1
    and every at in 0..=serial.size { tails[at] == lines_up(marks, serial[at..]) }
}

// Lays a reading over a serial, and returns it with each gap written out as smudges. So `*4?1` over
// `MX481` is `??4?1`. It's none if the two disagree.
pub fn line_up(marks: [u8], serial: [u8]) -> List<u8>? {
  claim (result is not none) == lines_up(marks, serial)

  // No character that was read is dropped or out of order, and each lies over the same character.
  claim if result is some(laid) {
    laid.size == serial.size
      and laid.filter(is_readable) == marks.filter(is_readable)
      and every i in 0..laid.size { laid[i] == smudge or laid[i] == serial[i] }
  }

  // Without a gap, the two agree just when they match place by place.
  claim if not marks.has(gap) {
    (result is not none)
      == (marks.size == serial.size
        and every i in 0..marks.size { marks[i] == smudge or marks[i] == serial[i] })
  }

  if marks.is_empty() {
    return if serial.is_empty() { some([]) } else { none }
  }

  mark = marks[0]
  if mark == gap and line_up(marks[1..], serial) is some(laid) { return laid }
  if serial.is_empty() { return none }
  if mark == gap { return [smudge] + try line_up(marks, serial[1..]) }
  if mark != smudge and mark != serial[0] { return none }
  [mark] + try line_up(marks[1..], serial[1..])
}
