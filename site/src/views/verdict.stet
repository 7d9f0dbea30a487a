// Says which tire is on a wheel, and lets the fitter confirm it or choose another.
import ../rules/audit { Identity }
import ../rules/evidence
import ../rules/identify { Verdict }
import ../rules/plausibility { Sighting }
import ../state
import ./candidate { Candidate, Stranger }
import ./read_as { ReadAs }
import ./tire_dialog
import ./words

// A reading of nothing but * can fit half of the fleet.
const most_listed = 5

pub view VerdictPanel(sighting: Sighting, verdict: Verdict) {
  leading = verdict.identities()
  others = other_choices(sighting, leading)

  <div class="verdict">
    <p class="summary">{summary(sighting, verdict)}</p>
    <Choices sighting={sighting} identities={leading}/>
    <NearMisses sighting={sighting}/>
    if not others.is_empty() and verdict is not :recheck(_) {
      <details>
        <summary>"Other possibilities"</summary>
        <Choices sighting={sighting} identities={others}/>
      </details>
    }
  </div>
}

// Shows what fits a reading that's still being typed.
pub view Preview(sighting: Sighting) {
  tires = evidence.candidates(state.audit, sighting)

  <div class="verdict">
    <p class="summary">
      "Not saved yet. It fits {tires.size.with_noun("tire", "tires")} on record."
    </p>
    <ul>
      for tire in tires[..min(tires.size, 3)] {
        <Candidate tire={tire} sighting={sighting}></Candidate>
      }
    </ul>
    <NearMisses sighting={sighting}/>
  </div>
}

fn summary(sighting: Sighting, verdict: Verdict) -> Text {
  match verdict {
    :recheck(conflict) => words.conflict(conflict)
    :undecided(_) =>
      "These are equally plausible. Read more of the serial if you can, or choose one."
    :confirmed(:unrecorded) => "You confirmed a new tire, to be recorded as {state.audit.confirmed.get(sighting.wheel) else ""}."
    :confirmed(:recorded(_)) => "You confirmed this tire."
    :suggested(:unrecorded) =>
      "No tire on record is a likely match, so this looks like a replacement."
    :suggested(:recorded(_)) if state.status_at(sighting.wheel) is :in_place =>
      "This is the tire that's on record here."
    :suggested(:recorded(_)) => "This tire seems to have been moved here."
  }
}

fn other_choices(sighting: Sighting, leading: [Identity]) -> List<Identity> {
  tires = evidence.candidates(state.audit, sighting)
  var others = tires.map(tire => Identity.recorded(tire.serial))
  others.retain(identity => not leading.has(identity))
  if sighting.owner is none and not leading.has(:unrecorded) { others.insert(0, :unrecorded) }
  others
}

pub view Choices(sighting: Sighting, identities: List<Identity>) {
  var shows_all = false

  live shown = if @shows_all { identities.size } else { min(identities.size, most_listed) }

  <ul>
    for identity in identities[..@shown] key identity {
      match identity {
        :recorded(serial) => if state.fleet.tires.get(serial) is some(tire) {
          <Candidate tire={tire} sighting={sighting}>
            <ChoiceButton sighting={sighting} identity={identity}/>
          </Candidate>
        }
        :unrecorded => <Stranger><ChoiceButton sighting={sighting} identity={identity}/></Stranger>
      }
    }
  </ul>
  if @shown < identities.size {
    <button class="small ghost" on.click={@shows_all = true}>
      "Show {identities.size - @shown} more"
    </button>
  }
}

view ChoiceButton(sighting: Sighting, identity: Identity) {
  wheel = sighting.wheel
  what = "{if identity is :recorded(serial) { serial } else { "a new tire" }} at {wheel.label()}"
  is_suggested = state.verdicts.get(wheel) == :suggested(identity)

  if state.audit.confirmed_identity(wheel) == identity {
    <button class="small" aria-label="Withdraw {what}" on.click={state.withdraw([wheel])}>
      "Withdraw"
    </button>
  } else if identity is :recorded(serial)
      and state.audit.wheel_confirmed_for(serial) is some(other) {
    <small>"Confirmed at {other.label()}"</small>
  } else if not is_suggested or state.status_at(wheel) is :moved {
    <button
      class="small"
      class.primary={is_suggested}
      aria-label="Confirm {what}"
      on.click={state.confirm([(wheel, identity)])}
    >
      "Confirm"
    </button>
  }
}

pub view NearMisses(sighting: Sighting, is_beside_move: Bool = false) {
  pattern = sighting.reading.serial
  misses = evidence.near_misses(state.audit, sighting)
    .filter(miss => not is_beside_move or miss.is_warning())

  if evidence.looks_cut_short(state.audit, pattern) {
    <p class="alert warning">
      "{pattern} is taken as a whole serial. If it's only a part, type *{pattern}*."
    </p>
  }
  for miss in misses[..min(misses.size, most_listed)] key miss.tire.serial {
    <p class="near-miss">
      <b>"Not " <span class="serial">{miss.tire.serial}</span> <ReadAs tire={miss.tire}/> ". "</b>
      {words.objection(miss.objection, miss.tire, sighting.reading)}
    </p>
    match miss.objection {
      :tread_grew => <button class="small mend" on.click={tire_dialog.record_work(miss.tire)}>
        "Record work on {miss.tire.serial}"
      </button>
      :other_size => <button class="small mend" on.click={tire_dialog.edit_tire(miss.tire)}>
        "Correct the record of {miss.tire.serial}"
      </button>
      :other_serial => {}
    }
  }
}
