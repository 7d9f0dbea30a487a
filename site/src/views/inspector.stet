// The panel for one wheel, where the fitter enters what he finds.
import ../drafts { Draft, Mistake }
import ../rules/audit { Finding }
import ../rules/plausibility
import ../rules/vehicle { Wheel }
import ../selection
import ../state
import ./read_as { ReadAs }
import ./size_field { SizeField }
import ./status_badge { StatusBadge }
import ./verdict { Preview, VerdictPanel }
import ./workshop_marks { WorkshopMarks }

pub view Inspector(wheel: Wheel) {
  var just_saved: Wheel? = none

  fn save(finding: Finding?) {
    // Only a reading moves on, or a double click on "No tire here" would mark the next wheel too.
    is_first_look = finding is some(:tire(_)) and state.status_at(wheel) is :unchecked
    state.enter(wheel, finding)
    drafts.discard(wheel)
    @just_saved = wheel
    selection.select(wheel)
    if is_first_look and selection.next_unchecked(wheel) is some(next) {
      selection.select(next)
      Window.focus("serial")
    }
  }

  <section id="inspector" class="card" aria-label="Wheel">
    <div role="status">
      if @just_saved is some(last) and last != wheel and state.audit.findings.has(last) {
        <p class="last-saved">
          <button class="link" on.click={selection.select(last)}>"Saved {last.label()}"</button>
          <StatusBadge status={state.status_at(last)}/>
        </p>
      } else if @just_saved is not none and state.audit.findings.size == state.wheels.size {
        <p class="last-saved">
          "Every wheel is checked. " <a href="?screen=moves">"Review the moves"</a>
        </p>
      }
    </div>
    <header>
      <h2>{wheel.label()}</h2>
      <div class="marks">
        <WorkshopMarks wheel={wheel}/>
        <StatusBadge status={state.status_at(wheel)}/>
      </div>
      <p>
        "Axle {wheel.axle}, {wheel.spot.label}. "
        if state.fleet.tire_at(wheel) is some(tire) {
          "On record: " <span class="serial">{tire.serial}</span> <ReadAs tire={tire}/>
        } else {
          "No tire on record."
        }
      </p>
    </header>
    if not state.audit.entered_odometers.has(wheel.vehicle) {
      <small class="reminder">
        <button class="link" on.click={Window.focus("odometer")}>"Enter the odometer"</button>
        " so that wear can help to identify the tires."
      </small>
    }
    <ReadingForm key={wheel} wheel={wheel} on.save={save(value)}/>
    <Identification key={wheel} wheel={wheel}/>
  </section>
}

view Identification(wheel: Wheel) {
  if drafts.is_unsaved(wheel) {
    reading = drafts.draft_at(wheel).reading() catch _ { return }
    <Preview sighting={plausibility.sighting(state.audit, wheel, reading)}/>
  } else if state.sighting_at(wheel) is some(sighting)
      and state.verdicts.get(wheel) is some(verdict) {
    <VerdictPanel sighting={sighting} verdict={verdict}/>
  }
}

view ReadingForm(wheel: Wheel, on.save: Finding?) {
  var mistake: Mistake? = none

  live draft = drafts.draft_at(wheel)
  live is_checked = state.audit.findings.has(wheel)

  fn submit() {
    reading = @draft.reading() catch found {
      @mistake = found
      return Window.focus(found.name)
    }

    on.save(:tire(reading))
  }

  fn change(draft: Draft) {
    @mistake = none
    drafts.keep(wheel, draft)
  }

  fn discard() {
    @mistake = none
    drafts.discard(wheel)
  }

  // A phone's keyboard hides both signs on another page.
  fn add_mark(mark: Str) {
    change(Draft { ..@draft, serial: "{@draft.serial}{mark}" })
    Window.focus("serial")
  }

  fn save_instead(finding: Finding?) {
    @mistake = none
    on.save(finding)
  }

  <form on.submit={submit()}>
    <div class="serial-row">
      <label>
        "Serial, as far as you can read it"
        <input
          id="serial"
          class="serial"
          autocomplete="off"
          autocapitalize="characters"
          spellcheck="false"
          placeholder="MX7?04*"
          aria-describedby="marks"
          value={@draft.serial}
          on.input={change(Draft { ..@draft, serial: value })}
        />
      </label>
      <button
        type="button"
        class="icon"
        aria-label="Add ? for one character"
        on.click={add_mark("?")}
      >
        "?"
      </button>
      <button type="button" class="icon" aria-label="Add * for a stretch" on.click={add_mark("*")}>
        "*"
      </button>
      <small id="marks">"? is one unreadable character, and * is a stretch."</small>
    </div>
    <div class="pair">
      <label>
        "Tread (mm)"
        <input
          id="tread"
          inputmode="decimal"
          autocomplete="off"
          value={@draft.tread}
          on.input={change(Draft { ..@draft, tread: value })}
        />
      </label>
      <SizeField id="size" text={@draft.size} on.input={change(Draft { ..@draft, size: value })}/>
    </div>
    if @mistake is some(found) { <p class="problem" role="alert">{found.message}</p> }
    <div class="row">
      <button class.primary={not @is_checked or drafts.is_unsaved(wheel)}>"Save reading"</button>
      <button type="button" class="ghost" on.click={save_instead(:bare)}>"No tire here"</button>
      if drafts.is_unsaved(wheel) {
        <button type="button" class="ghost" on.click={discard()}>"Discard"</button>
      } else if @is_checked {
        <button type="button" class="ghost" on.click={save_instead(none)}>"Clear"</button>
      }
    </div>
  </form>
}
