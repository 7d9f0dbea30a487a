// What "equally plausible" means, in terms of tires and wheels. Nothing here runs, and it owes
// nothing to how the solver lays a yard out.
import ./audit { Audit, Identity }
import ./plausibility { Sighting }
import ./tire { Tire }

// One explanation of a reading, and how hard it is to believe.
pub data Guess { identity: Identity, doubt: Size }

// A reading may be of a tire that isn't on record, or of any that fits it and is still free.
pub spec fn explains(guess: Guess, audit: Audit, open: [Sighting], sighting: Sighting) -> Bool {
  match guess.identity {
    :unrecorded => guess.doubt == plausibility.stranger_doubt(sighting.reading)
    :recorded(serial) => audit.fleet.tires.get(serial) is some(tire)
      and sighting.can_be(tire)
      and (every _, confirmed in audit.confirmed { confirmed != serial })
      and not is_read_elsewhere(tire, open, sighting)
      and guess.doubt == plausibility.doubt(audit, tire, sighting)
  }
}

// A tire whose whole serial was read at another wheel isn't looked for at this one.
spec fn is_read_elsewhere(tire: Tire, open: [Sighting], sighting: Sighting) -> Bool {
  sighting.owner != tire.serial and open.any(other => other.owner == tire.serial)
}

// An account of the yard explains each open reading, and has no tire at two wheels.
pub spec fn is_account(account: [Guess], audit: Audit, open: [Sighting]) -> Bool {
  account.size == open.size
    and (every at in 0..open.size { explains(account[at], audit, open, open[at]) })
    and every at in 0..open.size {
      every other in 0..at {
        account[at].identity is :unrecorded or account[at].identity != account[other].identity
      }
    }
}

pub spec fn total_doubt(account: [Guess]) -> Int { account.sum(guess => guess.doubt) }

// An account is plausible unless another beats it by more than 15 points.
pub spec fn is_plausible(account: [Guess], audit: Audit, open: [Sighting]) -> Bool {
  is_account(account, audit, open) and every other: List<Guess> {
    if is_account(other, audit, open) { total_doubt(account) <= total_doubt(other) + 15 }
  }
}
