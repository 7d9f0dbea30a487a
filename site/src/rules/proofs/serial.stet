// Why tidying what was typed leaves its meaning alone.
part of serial

proof fn trimming_keeps_the_marks(typed: [u8]) { claim marks_in(typed.trim()) == marks_in(typed) }

proof fn removing_keeps_the_marks(text: [u8], removed: [u8]) {
  require removed.size == 1 and not is_mark(removed[0])
  decreases text.size
  claim text.replace(removed, []).filter(is_mark) == text.filter(is_mark)

  if text.find_bytes(removed) is some(at) { removing_keeps_the_marks(text[at + 1..], removed) }
}

proof fn two_gaps_are_one(before: [u8], after: [u8], serial: [u8]) {
  decreases before.size + serial.size
  claim lines_up(before + [gap, gap] + after, serial) == lines_up(before + [gap] + after, serial)

  if before.size > 0 {
    two_gaps_are_one(before[1..], after, serial)
    if serial.size > 0 { two_gaps_are_one(before[1..], after, serial[1..]) }
  }

  if serial.size > 0 { two_gaps_are_one(before, after, serial[1..]) }
}

proof fn joining_gaps_keeps_the_meaning(before: [u8], marks: [u8], serial: [u8]) {
  decreases marks.size
  claim lines_up(before + marks.replace("**", "*"), serial) == lines_up(before + marks, serial)

  if marks.find_bytes("**") is some(at) {
    rest = marks[at + 2..]
    joining_gaps_keeps_the_meaning(before + marks[..at] + [gap], rest, serial)
    two_gaps_are_one(before + marks[..at], rest, serial)
  }
}

proof fn joining_gaps_keeps_the_rest(marks: [u8]) {
  decreases marks.size
  claim marks.replace("**", "*").filter(is_readable) == marks.filter(is_readable)
  claim marks.replace("**", "*").all(is_mark) == marks.all(is_mark)
  claim marks.replace("**", "*").is_empty() == marks.is_empty()

  if marks.find_bytes("**") is some(at) { joining_gaps_keeps_the_rest(marks[at + 2..]) }
}
