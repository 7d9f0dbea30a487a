// The dialog for adding a tire, or for correcting its record. Any screen can open it.
import widgets/dialog
import widgets/toasts
import ../rules/fleet { Refusal }
import ../rules/serial
import ../rules/tire { Place, Timing, Tire, WorkKind }
import ../rules/tire_form { Mistake, NewWorkForm, TireForm }
import ../state
import ./size_field { SizeField }
import ./words

data Opening { replacing: Tire?, form: TireForm }

var opening: Opening? = none

pub fn add_tire() { @opening = Opening { replacing: none, form: form_for(none) } }

pub fn edit_tire(tire: Tire) { @opening = Opening { replacing: tire, form: form_for(tire) } }

pub fn record_work(tire: Tire) {
  var form = form_for(tire)
  kind: WorkKind = tire.work?.kind else :regrooved
  if edit form.new_work.get(0) is some(first) {
    first.kind = first.kind else kind
  } else {
    form.work = kind
  }

  @opening = Opening { replacing: tire, form }
}

// During an audit, work goes in a row of its own, so that it can't be typed over earlier work.
fn form_for(tire: read Tire?) -> TireForm {
  var form = tire.map(TireForm.of) else TireForm {}
  if state.audit.asks_when_work_came(tire) { form.new_work.push(NewWorkForm {}) }
  form
}

pub view TireDialog() {
  if @opening is some(open) {
    <Editor replacing={open.replacing} first={open.form} on.close={@opening = none}/>
  }
}

view Editor(replacing: Tire?, first: TireForm, on.close) {
  var form = first
  var problem: Text? = none

  live title = if replacing is some(tire) { "Tire {tire.serial}" } else { "Add a tire" }
  live is_renamed = replacing is some(tire) and serial.read_serial(@form.serial) != tire.serial

  fn save() {
    state.save_tire(@form.read(), replacing) catch error {
      @problem = match error {
        Mistake(mistake) => mistake.message
        Refusal(refusal) => refusal.message()
      }

      return
    }

    on.close()
  }

  fn remove(tire: Tire) {
    state.remove_tire(tire) catch refusal {
      @problem = refusal.message()
      return
    }

    toasts.show("{tire.serial} was removed from the records.")
    on.close()
  }

  // An odometer reading means nothing on another vehicle.
  fn move_to(place: Place) {
    vehicle = place.last_wheel()?.vehicle
    if vehicle != @form.place.last_wheel()?.vehicle {
      @form.odometer = state.fleet.last_odometer(vehicle else "").map(it => "{it}") else ""
    }

    @form.place = place
  }

  <dialog.AlertDialog aria-label={@title} on.close={on.close()}>
    <h2>{@title}</h2>
    <form on.submit={save()}>
      if replacing is some(tire) and tire.needs_measuring { <MeasureFirst tire={tire}/> }
      <div class="fields">
        <label>"Serial" <input class="serial" autocomplete="off" value={edit @form.serial}/></label>
        if @form.is_tagged() and not @is_renamed {
          <label>
            "Serial read as"
            <input class="serial" autocomplete="off" value={edit @form.read_as}/>
          </label>
        }
        <SizeField id="record-size" text={@form.size} on.input={@form.size = value}/>
        <PlaceField first={first.place} place={@form.place} on.change={move_to(value)}/>
        <label>
          if first.unmeasured is none { "Last measured tread (mm)" } else { "Measured tread (mm)" }
          <input inputmode="decimal" value={edit @form.tread}/>
        </label>
        if @form.place is :fitted(_) {
          <label>
            "Odometer then (km)" <input inputmode="numeric" value={edit @form.odometer}/>
          </label>
        }
        <label>"Note" <input value={edit @form.note}/></label>
        if @form.new_work.is_empty() {
          <WorkFields is_first={true} kind={edit @form.work} tread={edit @form.work_tread}/>
        } else if @form.work is not none and replacing?.work is some(work) {
          <p class="whole-row row">
            "Earlier work: {words.work(work)}"
            <button type="button" class="link small" on.click={@form.work = none}>
              "Remove earlier work"
            </button>
          </p>
        }
        for index in 0..@form.new_work.size {
          <NewWorkFields
            is_first={index == 0 and @form.work is none}
            form={edit @form.new_work[index]}
          />
        }
      </div>
      if @problem is some(message) { <p class="problem" role="alert">{message}</p> }
      <footer>
        if replacing is some(tire) {
          <button type="button" class="ghost danger remove" on.click={remove(tire)}>
            "Remove"
          </button>
        }
        <button type="button" on.click={on.close()}>"Cancel"</button>
        <button class="primary">"Save tire"</button>
      </footer>
    </form>
  </dialog.AlertDialog>
}

view MeasureFirst(tire: Tire) {
  <p class="alert warning">
    <span>
      <b>"Measure first. "</b>
      "It came off as worn out on an estimate, so it isn't proposed as a spare until you give its measured tread, or new work. "
      "Until then it keeps its {tire.tread} mm."
      if tire.with_work_filed().work is some(work) {
        " A measurement replaces its earlier work: {words.work(work)}."
      }
    </span>
  </p>
}

view WorkFields(is_first: Bool, edit kind: WorkKind?, edit tread: Text) {
  var lacked_tread = @kind is not none and @tread.is_empty()

  <label class="starts-row">
    if is_first { "Work since it was measured" } else { "Further work" }
    <select value={edit @kind}>
      <option value="">"None"</option>
      for choice in WorkKind.all { <option value={choice.name}>{choice.label}</option> }
    </select>
  </label>
  if @kind is not none {
    <label>
      "Tread after the work (mm)"
      <input inputmode="decimal" autofocus={@lacked_tread} value={edit @tread}/>
    </label>
  }
}

view NewWorkFields(is_first: Bool, edit form: NewWorkForm) {
  <WorkFields is_first={is_first} kind={edit @form.kind} tread={edit @form.tread}/>
  if @form.kind is not none {
    <label class="whole-row">
      "Before or after this audit's measurement?"
      <select value={edit @form.timing}>
        <option value="">"Choose"</option>
        for timing in Timing.all { <option value={timing.name}>{timing.label}</option> }
      </select>
    </label>
  }
}

// Offers the place that the tire started in, the store, and every wheel that has no tire.
view PlaceField(first: Place, place: Place, on.change: Place) {
  live places =
    Set.of([first, :in_store] + state.fleet.free_wheels().map(wheel => Place.fitted(wheel))).keys()

  <label>
    "Position"
    <select value={@places.find(place) else 0} on.change={on.change(@places[value])}>
      for index, option in @places key index {
        <option value="{index}">{words.place(option)}</option>
      }
    </select>
  </label>
}
