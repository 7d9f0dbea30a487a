// How the page words the things that several screens mention.
import ../rules/identify { Conflict }
import ../rules/mounted { Mounted }
import ../rules/plausibility { Span }
import ../rules/serial { Pattern }
import ../rules/tire { Objection, Place, Reading, Tire, Work }

pub fn place(at: Place) -> Text {
  match at {
    :fitted(wheel) => wheel.label()
    :in_store => "In the store"
    :missing(wheel) => "Missing from {wheel.label()}"
  }
}

pub fn tread_span(span: Span) -> Text {
  if span.low == span.high { "{span.low}" } else { "{span.low}–{span.high}" }
}

pub fn read_as(kept: Str) -> Text { "(read as {kept})" }

pub fn tire_name(serial: Str, kept: Pattern?) -> Text {
  if kept is some(pattern) { "{serial} {read_as(pattern)}" } else { serial }
}

pub fn depth(tire: Mounted) -> Text {
  if tire.is_estimated { "{tire.depth} mm estimated" } else { "{tire.depth} mm" }
}

pub fn work(done: Work) -> Text { "{done.kind.label} to {done.tread} mm" }

pub fn objection(reason: Objection, tire: Tire, reading: Reading) -> Text {
  match reason {
    :other_serial if tire.agrees(reading.serial) => "That serial is on record for another tire."
    :other_serial => "Its serial doesn't agree with the reading."
    :other_size => "It's a {tire.size}, not a {reading.size}."
    :tread_grew => match tire.work_before() {
      some(done) =>
        "It was {done.kind.name} to {done.tread} mm, so it can't have {reading.tread} mm."
      none if tire.work_after() is some(done) => "Its tread would have grown from {tire.tread} to {reading.tread} mm, and it was only {done.kind.name} after this measurement."
      none => "Its tread would have grown from {tire.tread} to {reading.tread} mm, with no work on record."
    }
  }
}

pub fn conflict(found: Conflict) -> Text {
  match found {
    :read_twice(other) => "The same serial was read at {other.label()}. A tire can't be in two places, so read both again."
    :confirmed_at(other) =>
      "This tire is already confirmed at {other.label()}. Withdraw that, or read this one again."
    :ruled_out(:tread_grew) => "This serial is on record with less tread. Measure it again, or record the regroove or retread."
    :ruled_out(_) =>
      "This serial is on record with another size. Read it again, or correct the record."
  }
}
