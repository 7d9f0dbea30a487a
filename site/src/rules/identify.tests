import random
import ./big_yard { big_yard }
import ./helpers { audit_of, fitted, stored, tagged, wheel }
import ./small_yard { Distance, Index, Setup, small_yard, try_to_confirm }
import ./tire { Place, Work }

fn name_of(identity: Identity) -> Text {
  if identity is :recorded(serial) { serial } else { "new" }
}

// Describes the verdicts in the order of the walk round the yard.
fn outcome(audit: Audit) -> List<Text> {
  verdicts = identify(audit)
  audit.fleet.wheels().filter_map(it => verdicts.get(it).map(verdict => describe(verdict)))
}

fn describe(verdict: Verdict) -> Text {
  match verdict {
    :confirmed(identity) => "{name_of(identity)}!"
    :suggested(identity) => name_of(identity)
    :undecided(choices) => choices.map(it => name_of(it)).sorted().join(" or ")
    :recheck(:read_twice(other)) => "also read at {other.label()}"
    :recheck(:confirmed_at(other)) => "confirmed at {other.label()}"
    :recheck(:ruled_out(objection)) => objection.name
  }
}

fn steer_tires() -> List<Tire> {
  [fitted("T1 1L", "MX11", 12.0), fitted("T1 1R", "MX12", 12.0)]
}

expect outcome(audit_of([], [])).is_empty()

test "with nothing to show that tires moved, they're taken to have stayed" {
  audit = audit_of(steer_tires(), [("T1 1L", "*", 9.0), ("T1 1R", "MX*", 9.0)])
  expect outcome(audit) == ["MX11", "MX12"]
}

test "one readable character identifies both tires of a rotation" {
  audit = audit_of(steer_tires(), [("T1 1L", "*2", 9.0), ("T1 1R", "MX*", 9.0)])
  expect outcome(audit) == ["MX12", "MX11"]
}

// Two tires from the truck have turned up on a trailer, with their last digits scuffed off.
fn twins_on_a_trailer(first: tire.Depth, second: tire.Depth) -> Audit {
  tires = [fitted("T1 1L", "MX11", 12.0), fitted("T1 1R", "MX12", first), fitted("R1 2L", "R", 9.0)]
  var audit = audit_of(tires, [("R1 1L", "MX1?", second), ("R1 1R", "MX1?", 8.0)])
  audit.enter(wheel("T1 1L"), :bare)
  audit.enter(wheel("T1 1R"), :bare)
  audit
}

test "equally plausible identities are left for the fitter, and one choice settles both" {
  var audit = twins_on_a_trailer(12.0, 8.0)
  expect outcome(audit) == ["MX11 or MX12", "MX11 or MX12"]
  audit.confirm(wheel("R1 1R"), :recorded("MX11"))
  expect outcome(audit) == ["MX12", "MX11!"]
}

test "a tie offers every tire in it, however many there are" {
  spares = List.filled_by(8, number => stored("S{number}", 15.0))
  expect outcome(audit_of(spares, [("T1 1L", "S?", 14.0)]))
    == ["S0 or S1 or S2 or S3 or S4 or S5 or S6 or S7"]
}

test "distance driven tells apart two tires that the serial can't" {
  var audit = twins_on_a_trailer(10.0, 10.0)
  expect outcome(audit) == ["MX11 or MX12", "MX11 or MX12"]
  audit.set_odometer("T1", 125_000)
  audit.set_odometer("R1", 140_000)
  expect outcome(audit) == ["MX11", "MX12"]
}

test "tread that grew means another tire, unless work is on record" {
  worn = fitted("T1 1L", "MX11", 3.0)
  regrooved = Tire { ..worn, work: Work { kind: :regrooved, tread: 6.5 } }
  expect outcome(audit_of([worn], [("T1 1L", "MX1?", 6.0)])) == ["new"]
  expect outcome(audit_of([regrooved], [("T1 1L", "MX1?", 6.0)])) == ["MX11"]
}

test "with no serial to go on, a tire from the store is as likely as a stranger" {
  expect outcome(audit_of([stored("S1", 15.0)], [("T1 1L", "*", 14.0)])) == ["S1 or new"]
  expect outcome(audit_of([stored("S1", 15.0)], [("T1 1L", "*1", 14.0)])) == ["S1"]
}

test "a tire isn't taken from an unchecked wheel on no evidence" {
  tires = [fitted("R1 1L", "A1", 15.0)]
  expect outcome(audit_of(tires, [("T1 1L", "*", 14.0)])) == ["new"]
  expect outcome(audit_of(tires, [("T1 1L", "A1", 14.0)])) == ["A1"]
}

test "a whole serial outweighs odd wear" {
  var audit = audit_of(steer_tires(), [("T1 1L", "MX12", 1.0)])
  audit.set_odometer("T1", 100_100)
  expect outcome(audit) == ["MX12"]
}

test "a whole serial that contradicts the record is sent back, and its tire isn't used elsewhere" {
  audit = audit_of(steer_tires(), [("T1 1L", "*11", 9.0), ("T1 1R", "MX11", 14.0)])
  expect outcome(audit) == ["new", "tread_grew"]
}

test "a whole serial can't be at two wheels, whether or not it's on record" {
  for serial in ["MX11", "N7"] {
    audit = audit_of(steer_tires(), [("T1 1L", serial, 9.0), ("R1 1L", serial, 9.0)])
    expect outcome(audit) == ["also read at R1 1L", "also read at T1 1L"]
  }
}

test "a whole serial that turns up after its tire was confirmed elsewhere is sent back" {
  var audit = audit_of(steer_tires(), [("T1 1L", "MX*", 9.0), ("T1 1R", "MX11", 9.0)])
  audit.confirm(wheel("T1 1L"), :recorded("MX11"))
  expect outcome(audit) == ["MX11!", "confirmed at T1 1L"]
}

test "a tagged tire is followed to another wheel by the characters that both readings share" {
  for (pattern, verdict) in [
    ("LL880315", "TAG0001"), ("*0315", "TAG0001"), ("*", "TAG0001 or new"),
  ] {
    var audit = audit_of([tagged("T1 1L", "TAG0001", "LL88*15", 15.0)], [("R1 1L", pattern, 14.0)])
    audit.enter(wheel("T1 1L"), :bare)
    expect outcome(audit) == [verdict]
  }
}

test "a tire of which nothing was read isn't suggested for a new serial, except at its own wheel" {
  unread = tagged("T1 1L", "TAG0001", "*", 15.0)
  cases: List<(Place, Text)> = [
    (:fitted(wheel("T1 1L")), "TAG0001"),
    (:fitted(wheel("T1 1R")), "TAG0001 or new"),
    (:fitted(wheel("R1 1L")), "new"),
    (:in_store, "new"),
    (:missing(wheel("T1 1L")), "new"),
  ]

  for (place, verdict) in cases {
    for pattern in ["ZZ123456", "ZZ1*56"] {
      var audit = audit_of([Tire { ..unread, place }], [("T1 1L", pattern, 14.0)])
      for label in ["T1 1R", "R1 1L"] { audit.enter(wheel(label), :bare) }

      expect outcome(audit) == [verdict]
    }
  }
}

test "a whole serial that a tagged tire keeps is that tire's alone, as its tag is" {
  tires = [tagged("T1 1L", "TAG0001", "LL880315", 9.0), tagged("T1 1R", "TAG0002", "LL88*", 15.0)]
  expect outcome(audit_of(tires, [("T1 1R", "LL880315", 8.0)])) == ["TAG0001"]
  expect outcome(audit_of(tires, [("T1 1R", "LL880315", 14.0)])) == ["tread_grew"]
  expect outcome(audit_of(tires, [("T1 1L", "TAG0001", 8.0), ("R1 1L", "LL880315", 8.0)]))
    == ["also read at R1 1L", "also read at T1 1L"]

  var audit = audit_of(tires, [("T1 1L", "LL*", 8.0), ("R1 1L", "LL880315", 8.0)])
  audit.confirm(wheel("T1 1L"), :recorded("TAG0001"))
  expect outcome(audit) == ["TAG0001!", "confirmed at T1 1L"]
}

test "in a big yard with up to five digits read, the true tire is always named or offered" {
  set_time_limit(2m)
  yard = big_yard(30, 5, 1)
  verdicts = identify(yard.audit)
  for at, serial in yard.truth {
    expect verdicts.get(at) is some(verdict) and verdict.identities().has(:recorded(serial))
  }

  moved = yard.truth.count((at, serial) => yard.audit.fleet.tire_at(at)?.serial != serial)
  undecided = verdicts.count((_, verdict) => verdict is :undecided(_))
  expect moved == 30 and undecided <= 5
}

// This has no time limit of its own, so that it's held to the runner's limit on steps.
test "200 tires that nothing tells apart are all left for the fitter" {
  var audit = big_yard(20, 0, 1).audit, fleet = copy audit.fleet
  for serial, tire in audit.fleet.tires { fleet.save_tire(stored(serial, 16.0), replacing: tire) }

  audit.change_records(fleet)
  expect identify(audit).count((_, verdict) => verdict is :undecided(_)) == 200
}

// Each of these takes away some of what tells tires apart.
data Muddle {
  stored_fifths: Int where 0 <= it <= 5,
  is_shuffled: Bool,
  distance: Distance?,
  most_read: Int where 0 <= it <= 1,
}

// This too is held to the limit on steps.
test "however muddled a yard of 200 tires is, it's worked out" (muddle: Muddle, seed: u64) {
  yard = big_yard(20, muddle.most_read, seed).audit
  var fleet = copy yard.fleet
  for index, tire in yard.fleet.tires.values() {
    if index % 5 < muddle.stored_fifths {
      fleet.save_tire(stored(tire.serial, 16.0), replacing: tire)
    }
  }

  var audit = Audit(fleet), findings = yard.findings.values(), rng = random.new(seed)
  if muddle.is_shuffled { rng.shuffle(edit findings) }
  for index, at in fleet.wheels() {
    audit.enter(at, findings[index])
    audit.set_odometer(at.vehicle, muddle.distance.map(km => 100_000 + km))
  }

  expect identify(audit).size == 200
}

data Account { identities: List<Identity>, doubt: Int }

// The record that has a reading as its whole serial, or else the only one that keeps it.
fn whose(audit: Audit, sighting: Sighting) -> Text? {
  read = sighting.reading.serial
  if audit.fleet.tires.has(read) { return read }
  if read.has('*') or read.has('?') { return none }
  [keeper] = audit.fleet.tires.values().filter(it => it.read_as == read) else return none
  keeper.serial
}

// Tries every tire at every open wheel, with no solver.
fn every_account(audit: Audit, open: [Sighting]) -> List<Account> {
  var all: List<Account> = [Account { identities: [], doubt: 0 }]
  for sighting in open {
    var guesses: List<(Identity, Int)> = [
      (:unrecorded, plausibility.stranger_doubt(sighting.reading)),
    ]
    for serial, tire in audit.fleet.tires {
      is_taken = audit.confirmed.values().has(serial)
        or if whose(audit, sighting) is some(owner) {
          owner != serial
        } else {
          open.any(it => whose(audit, it) == serial)
        }

      if tire.fits(sighting.reading) and not is_taken {
        guesses.push((:recorded(serial), plausibility.doubt(audit, tire, sighting)))
      }
    }

    all = all.flat_map(account => {
      guesses
        .filter(((identity, _)) => identity is :unrecorded or not account.identities.has(identity))
        .map(((identity, doubt)) => Account {
          identities: account.identities + [identity],
          doubt: account.doubt + doubt,
        })
    })
  }

  all
}

// The claims allow a tie that's wider than it need be, and this doesn't.
test "the fitter is offered just what the plausible accounts have" (
  setup: Setup,
  choice: (Index, Index?)?,
) {
  var audit = small_yard(setup)
  if choice is some((at, tire)) { try_to_confirm(edit audit, at, tire) }

  open = audit.fleet.wheels()
    .filter(it => not audit.confirmed.has(it))
    .filter_map(it => plausibility.sighting(audit, it, try audit.reading_at(it)))
  all = every_account(audit, open)
  least = all.map(account => account.doubt).min() else panic("every tire could be a new one")
  plausible = all.filter(account => account.doubt <= least + 15)
  verdicts = identify(audit)
  for at, sighting in open {
    verdict = verdicts.get(sighting.wheel) else panic("a tire was found there")
    if verdict is :recheck(_) { continue }
    names = Set.of(plausible.map(account => name_of(account.identities[at]))).keys().sorted()
    expect describe(verdict) == names.join(" or ")
    expect (verdict is :suggested(_)) == (names.size == 1)
    if whose(audit, sighting) is some(owner) { expect names == [owner] }
  }
}
