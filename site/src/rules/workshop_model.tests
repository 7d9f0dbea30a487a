// A slow, plain workshop list, written from the rules' words, to compare with the real one.
// Depths are in tenths of a millimeter.
import ./audit { Audit }
import ./helpers { fleet_of, wheel }
import ./identify { Verdict }
import ./limits { Limits }
import ./status
import ./tire { Depth, NewWork, Odometer, Place, Reading, Timing, Tire, Work }
import ./workshop
import ./vehicle
import ./mounted

// These are in the order of the exported records.
table Position | label: Str | wear: Int | twin: Str {
  steer        | "T1 1L"    | 80        | ""
  left_outer   | "T1 2LO"   | 100       | "T1 2LI"
  left_inner   | "T1 2LI"   | 100       | "T1 2LO"
  right_inner  | "T1 2RI"   | 100       | "T1 2RO"
  right_outer  | "T1 2RO"   | 100       | "T1 2RI"
  trailing     | "R1 1L"    | 50        | ""
}

type Pick = Int where 0 <= it <= 9
type Job = untouched | earlier(Pick) | during(Pick, Timing)
data Record { tread: Pick, job: Job, kind: Pick }
type Look = unchecked | bare | own(Pick) | other(Pick, Pick, Bool) | unread(Pick)

data Setup {
  records: [Record; 10],
  looks: [Look; 6],
  km: [Pick; 2],
  earlier_km: [Pick; 2],
  is_strict: Bool,
}

const depths: List<Depth> = [2.0, 9.0, 13.0, 3.0, 1.0, 5.0, 3.1, 9.1, 4.0, 16.0]
const odometers: List<Int> = [110_000, 109_999, 130_000, 99_000, 111_111]

fn yard_of(setup: Setup) -> Audit {
  var tires = List<Tire>()
  for at, record in setup.records {
    place: Place = if at < 6 { :fitted(wheel(Position.all[at].label)) } else { :in_store }
    var tire = Tire {
      serial: "S{9 - at}",
      size: if record.kind == 8 { "11R22.5" } else { "315/80R22.5" },
      place: if record.kind == 7 { :missing(wheel("R2 1L")) } else { place },
      tread: depths[if at < 6 { record.tread } else { (record.tread + 1) % 10 }],
      odometer: 100_000,
      needs_measuring: record.kind == 6,
    }

    match record.job {
      :untouched => {}
      :earlier(pick) => tire.work = Work { kind: :regrooved, tread: depths[pick] }
      :during(pick, timing) =>
        tire.new_work.push(NewWork { work: Work { kind: :regrooved, tread: depths[pick] }, timing })
    }

    tires.push(tire)
  }

  var fleet = fleet_of(tires), earlier = Map<vehicle.Name, Odometer>()
  for at, name in ["T1", "R1"] {
    if odometers.get(setup.earlier_km[at]) is some(km) { earlier[name] = km }
  }

  fleet.keep_odometers(earlier)
  var audit = Audit(fleet)
  for at, name in ["T1", "R1"] { audit.set_odometer(name, odometers.get(setup.km[at])) }

  for at, look in setup.looks {
    here = wheel(Position.all[at].label)
    size = tires[at].size
    audit.enter(here, match look {
      :unchecked => none
      :bare => :bare
      :own(pick) => :tire(Reading { serial: tires[at].serial, size, tread: depths[pick] })
      :other(index, pick, _) => :tire(Reading { serial: "*{index}", size, tread: depths[pick] })
      :unread(pick) => :tire(Reading { serial: "*", size, tread: depths[pick] })
    })

    if look is :other(index, _, true) {
      audit.confirm(here, :recorded("S{index}")) catch _ {}
    }
  }

  audit
}

data Entry { at: Position, name: Text, size: Text, depth: Int, is_read: Bool, worn: Int, km: Int }

fn last_work(tire: Tire, timing: Timing) -> Int? {
  tire.new_work.last_where(it => it.timing == timing)?.work.tread.units
}

fn last_known(tire: Tire) -> Int {
  last_work(tire, :before) else tire.work?.tread.units else tire.tread.units
}

fn is_untouched(tire: Tire) -> Bool { tire.work is none and tire.new_work.is_empty() }

fn entry_at(audit: Audit, verdicts: Map<vehicle.Wheel, Verdict>, at: Position) -> Entry? {
  here = wheel(at.label)
  run = max((audit.entered_odometers.get(here.vehicle) else 0) - 100_000, 0)
  var entry = Entry { at, name: "", size: "", depth: 0, is_read: true, worn: at.wear, km: 100_000 }
  if not audit.findings.has(here) {
    tire = try audit.fleet.tires.values().first_where(it => it.place == :fitted(here))
    if audit.confirmed.values().has(tire.serial) { return none }
    latest = audit.entered_odometers.get(here.vehicle) else audit.fleet.kept_odometers[here.vehicle]
    estimate = max(last_known(tire) - max(latest - 100_000, 0) * at.wear / 100_000, 0)
    depth = last_work(tire, :after) else estimate
    name = if last_work(tire, :after) is none { "{tire.serial} estimated" } else { tire.serial }
    return Entry { ..entry, name, size: tire.size, depth, is_read: false }
  }

  reading = try audit.reading_at(here)
  entry = Entry { ..entry, name: "read {reading.serial}", size: reading.size }
  entry.depth = reading.tread.units
  standing = status.at(audit, here, verdicts[here])
  if standing is not :in_place | :confirmed { return entry }
  some(:recorded(serial)) = verdicts[here].identity() else panic("no new tire is confirmed")
  tire = audit.fleet.tires[serial]
  entry.name = serial
  entry.depth = last_work(tire, :after) else min(entry.depth, last_known(tire))
  worn = tire.tread.units - entry.depth
  if standing is :in_place and is_untouched(tire) and run >= 10_000 {
    if worn * entry.km > entry.worn * run { entry = Entry { ..entry, worn, km: run } }
  }

  entry
}

fn minimum(at: Position, limits: Limits) -> Int {
  match at {
    :steer => limits.steer.units
    :trailing => limits.trailing.units
    else => limits.drive.units
  }
}

fn km_left(entry: Entry, limits: Limits) -> F64 {
  F64((entry.depth - minimum(entry.at, limits)) * entry.km) / F64(entry.worn)
}

fn model(audit: Audit, limits: Limits) -> List<Text> {
  verdicts = identify.identify(audit)
  entries = Position.all.filter_map(at => entry_at(audit, verdicts, at))
  now = entries.filter(it => it.depth <= minimum(it.at, limits)).sorted_by(it => it.depth)
  var lines = List<Text>(), fitting = Map<Text, Int>(), store = audit.fleet.tires.values()
  store.retain(tire => {
    tire.place is :in_store
      and not tire.needs_measuring
      and not verdicts.any((_, verdict) => verdict.identities().has(:recorded(tire.serial)))
      and not audit.findings.any((_, it) => it is :tire(reading) and reading.serial == tire.serial)
  })

  for entry in now {
    var beside = entries.first_where(it => it.at.label == entry.at.twin)?.depth
    if now.any(it => it.at.label == entry.at.twin) { beside = fitting.get(entry.at.twin) }
    var best = "Order", deepest = -1
    for tire in store.sorted_by(it => it.serial) {
      depth = last_work(tire, :after) else last_known(tire)
      left = km_left(Entry { ..entry, depth, worn: entry.at.wear, km: 100_000 }, limits)
      if tire.size != entry.size or left <= F64(limits.look_ahead) { continue }
      if entry.at is :steer and not is_untouched(tire) { continue }
      if beside is some(other) and (depth - other).abs() > limits.twins.units { continue }
      if depth > deepest { (best, deepest) = (tire.serial, depth) }
    }

    if deepest >= 0 { fitting[entry.at.label] = deepest }
    store.retain(tire => tire.serial != best)
    lines.push("now {entry.at.label} {entry.name} {entry.size} {entry.depth} {best}")
  }

  for entry in entries.sorted_by(it => km_left(it, limits)) {
    left = km_left(entry, limits)
    if left <= 0.0 or left > F64(limits.look_ahead) { continue }
    shown = ((left / 100.0).floor() * 100.0).to_fixed(0)
    lines.push("soon {entry.at.label} {entry.name} {entry.size} {entry.depth} {shown}")
  }

  for index, one in entries {
    for other in entries[index + 1..] {
      is_uneven = one.size != other.size or (one.depth - other.depth).abs() > limits.twins.units
      if one.at.twin == other.at.label and one.is_read and other.is_read and is_uneven {
        lines.push("twins {one.at.label} {other.at.label}")
      }
    }
  }

  lines
}

fn described(tire: mounted.Mounted) -> Text {
  name = tire.serial else "read {tire.read_as else ""}"
  mark = if tire.is_estimated { " estimated" } else { "" }
  "{tire.wheel.label()} {name}{mark} {tire.size} {tire.depth.units}"
}

test "the workshop list agrees with a plain one" (setup: Setup) {
  audit = yard_of(setup)
  strict = Limits { steer: 4.0, drive: 3.1, trailing: 1.0, twins: 3.9, look_ahead: 59_000 }
  limits = if setup.is_strict { strict } else { Limits {} }
  list = workshop.draw_up(audit, identify.identify(audit), limits)
  lines = list.now.map(it => "now {described(it.tire)} {it.spare?.serial else "Order"}")
    + list.soon.map(it => "soon {described(it)} {it.km_left(limits)}")
    + list.twins.map(it => "twins {it.left.wheel.label()} {it.right.wheel.label()}")
  expect lines == model(audit, limits)
}
