// A recorded tire, with the evidence that it's the one that was sighted.
import ../rules/plausibility { Sighting, Span }
import ../rules/serial { Pattern, Serial, line_up, smudge }
import ../rules/tire { Millimeters, Tire }
import ../state
import ./read_as { ReadAs }
import ./words

pub view Candidate(tire: Tire, sighting: Sighting, children: view()) {
  <li class="candidate">
    <div class="who">
      <MarkedSerial serial={tire.serial} pattern={sighting.reading.serial}/>
      <ReadAs tire={tire}/>
      <small>
        match tire.place {
          :fitted(wheel) if wheel == sighting.wheel => "Recorded here"
          :fitted(wheel) => "Recorded at {wheel.label()}"
          else => "{words.place(tire.place)}"
        }
      </small>
    </div>
    <div class="row">children()</div>
    <Wear tire={tire} sighting={sighting}/>
  </li>
}

pub view Stranger(children: view()) {
  <li class="candidate">
    <div class="who">
      <b>"A tire that isn't on record"</b><small>"Fitted without being logged"</small>
    </div>
    <div class="row">children()</div>
  </li>
}

// Picks out the characters that the fitter was able to read.
pub view MarkedSerial(serial: Serial, pattern: Pattern) {
  laid = line_up(pattern.bytes, serial.bytes) else List.filled(serial.size, smudge)

  <span class="serial marked">
    for index, byte in serial.bytes key index {
      if laid[index] == smudge { "{Char(byte)}" } else { <mark>"{Char(byte)}"</mark> }
    }
  </span>
}

pub view Wear(tire: Tire, sighting: Sighting) {
  expected = plausibility.expected_tread(state.audit, tire, sighting)
  found = sighting.reading.tread

  <div class="wear">
    <Gauge before={tire.tread_before_reading()} expected={expected} found={found}/>
    <small>
      if tire.work_before() is some(work) { {words.work(work)} } else { "Was {tire.tread} mm" }
      if expected is some(span) {
        ", expected {words.tread_span(span)}"
      } else {
        ", distance unknown"
      }
      ", found {found}"
      if plausibility.is_odd_wear(state.audit, tire, sighting) {
        <b class="warning">". Unusual wear"</b>
      }
    </small>
  </div>
}

// The bar is the tread on record, the band what should be left of it, and the pin what was found.
view Gauge(before: Millimeters, expected: Span?, found: Millimeters) {
  // Nearly every truck tire is under 20 mm, so most gauges share one scale.
  full = F64(max(max(before, found).units, 200))

  <div class="gauge" aria-hidden="true">
    <i class="before" style.width="{percent(before, full)}%"></i>
    if expected is some(span) {
      <i
        class="expected"
        style.left="{percent(span.low, full)}%"
        style.width="{percent(span.high - span.low, full)}%"
      ></i>
    }
    <i class="found" style.left="{percent(found, full)}%"></i>
  </div>
}

fn percent(depth: Millimeters, full: F64) -> F64 { F64(depth.units) * 100.0 / full }
