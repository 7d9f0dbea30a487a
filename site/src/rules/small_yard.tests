// A yard of five wheels for generated tests, with serials so alike that readings often collide.
import ./audit { Audit }
import ./helpers { fitted, fleet_of, reading, wheel }
import ./tire { Depth, Place, Reading, Tire, Work }

pub type Index = Int where 0 <= it <= 4

// There's a record for each serial, and something to find at each wheel.
pub data Setup { records: [Record; 5], looks: [Look; 5], distances: [Distance?; 2] }
pub data Record { home: Home, tread: Index, is_regrooved: Bool, tagged_after: Index? }
pub type Home = on_wheel | in_store | missing
pub type Look = unchecked | bare | partly_read(Index, Index) | unread(Index) | read(Index, Index)
pub type Distance = Int where 0 <= it <= 30_000

const labels: List<Text> = ["T1 1L", "T1 1R", "T1 2LO", "R1 1L", "R1 1R"]
const serials: List<Text> = ["A1", "A2", "A3", "B1", "B2"]
const parts: List<Text> = ["A?", "B*", "*1", "?2", "N*"]
const wholes: List<Text> = ["A1", "A2", "B1", "B2", "N1"]
const kept: List<Text> = ["*", "A?", "*2", "A1", "N1"]
const treads: List<Depth> = [9.0, 8.5, 9.6, 7.0, 5.0]

pub fn small_yard(setup: Setup) -> Audit {
  var audit = Audit(fleet_of(List.filled_by(5, at => tire_of(at, setup.records[at]))))
  audit.set_odometer("T1", setup.distances[0].map(km => 100_000 + km))
  audit.set_odometer("R1", setup.distances[1].map(km => 100_000 + km))
  for at, look in setup.looks {
    audit.enter(wheel(labels[at]), match look {
      :unchecked => none
      :bare => :bare
      :partly_read(part, tread) => :tire(reading(parts[part], treads[tread]))
      :unread(tread) => :tire(reading("*", treads[tread]))
      :read(whole, tread) => :tire(reading(wholes[whole], treads[tread]))
    })
  }

  audit
}

fn tire_of(at: Index, record: Record) -> Tire {
  var tire = fitted(labels[at], serials[at], treads[record.tread])
  if record.tagged_after is some(index) {
    tire = Tire { ..tire, serial: "TAG000{at}", read_as: kept[index] }
  }

  if record.home is :in_store { tire.place = :in_store }
  if record.home is :missing { tire.place = :missing(wheel(labels[at])) }
  if record.is_regrooved { tire.work = Work { kind: :regrooved, tread: 8.5 } }
  tire
}

// The fitter confirms a tire at a wheel, if the rules let him.
pub fn try_to_confirm(edit audit: Audit, at: Index, tire: Index?) {
  audit.confirm(
    wheel(labels[at]),
    if tire is some(index) { :recorded(audit.fleet.tires.keys()[index]) } else { :unrecorded },
  ) catch _ {}
}
