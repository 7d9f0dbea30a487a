expect read_serial(" mx 48-21 ") == "MX4821"
expect read_serial("MX48?1") is none
expect read_serial("") is none
expect read_serial("A".repeat(25)) is none

expect read_pattern("mx***4?") == "MX*4?"
expect read_pattern("  ") == "*"
expect read_pattern("MX…21") is none

test "every letter and digit is readable, in either case, and nothing else is" {
  alphabet = "ABCDEFGHIJKLMNOPQRSTUVWXYZ0123456789"
  for byte in u8(0)..=255 { expect is_readable(byte) == alphabet.bytes.has(byte) }

  for letter in alphabet.chars { expect read_serial("{letter}".lower_ascii()) == "{letter}" }
}

// The claims say nothing of a reading that's refused, so this checks that a fair one isn't.
test "whatever is typed with letters, signs, spaces and dashes is read" {
  for typed in texts_from(["a", "7", "?", "*", " ", "-"]) {
    var marks = ""
    for mark in typed.chars {
      if mark is ' ' | '-' or (mark == '*' and marks.ends_with("*")) { continue }
      marks.push_char(if mark == 'a' { 'A' } else { mark })
    }

    expect read_pattern(typed) == if marks.is_empty() { "*" } else { marks }
  }

  expect read_pattern("a-".repeat(24)) == "A".repeat(24)
  expect read_pattern("a".repeat(25)) is none
}

expect line_up("*4?1".bytes, "MX481".bytes) == "??4?1".bytes

test "a reading agrees only if every readable character does" {
  for pattern in ["MX4821", "MX4?21", "??????", "*", "*21", "MX*", "*48*", "M*8?1", "MX*4821"] {
    expect agrees(pattern, "MX4821")
  }

  for pattern in ["MX4822", "MX482", "4821", "?????", "???????", "*48", "X*", "*84*", "MX48*821"] {
    expect not agrees(pattern, "MX4821")
  }
}

// Lists every text of up to four characters from an alphabet.
fn texts_from(alphabet: [Str]) -> List<Text> {
  var texts: List<Text> = [""], longest: List<Text> = [""]
  for _ in 0..4 {
    longest = longest.flat_map(text => alphabet.map(letter => "{text}{letter}"))
    texts.extend(longest)
  }

  texts
}

// Lists the serials of As and Bs that a reading could stand for, with up to four in each gap.
fn spelled_out(pattern: Str) -> List<Text> {
  var serials: List<Text> = [""]
  for mark in pattern.chars {
    endings: List<Text> = match mark {
      '*' => texts_from(["A", "B"])
      '?' => ["A", "B"]
      else => ["{mark}"]
    }

    serials = serials.flat_map(start => endings.map(ending => "{start}{ending}"))
    serials.retain(serial => serial.size <= 4)
  }

  serials
}

test "every short reading agrees with just the serials that it could stand for" {
  for pattern in texts_from(["A", "B", "?", "*"]) {
    possible = Set.of(spelled_out(pattern))
    for serial in texts_from(["A", "B"]) { expect agrees(pattern, serial) == possible.has(serial) }
  }
}

test shared_count {
  "LL88*15", "LL88*15"  => 6
  "LL88*15", "LL880315" => 6
  "LL88*15", "*0315"    => 2
  "LL88*15", "?L?8*"    => 2
  "LL88*", "*0315"      => 0
  "*", "ZZ123456"       => 0
  "*", "*"              => 0
  "LL88*15", "LL89*"    => none
  "LL88*15", "LL881"    => none
  "??", "???"           => none
}

test "two readings clash if only a text that's too long for a serial agrees with both" {
  start = "{"A".repeat(12)}*"
  expect shared_count(start, "*{"B".repeat(12)}") == 0
  expect shared_count(start, "*{"B".repeat(13)}") is none
  expect shared_count(start, "*A{"B".repeat(12)}") == 1
}

test "short readings share the same count either way round, and no more than either has" {
  patterns = texts_from(["A", "B", "?", "*"]).filter(it => 1 <= it.size <= 3)
  for one in patterns {
    expect shared_count(one, one) == readable_count(one)
    for other in patterns {
      shared = shared_count(one, other)
      expect shared == shared_count(other, one) and (shared else 0) <= readable_count(one)
      if is_whole(other) {
        expect shared == if agrees(one, other) { readable_count(one) } else { none }
      }
    }
  }
}
