// The dialog for adding a tire, or for correcting its record. Any screen can open it.
import widgets/dialog
import widgets/toasts
import ../rules/fleet { Refusal }
import ../rules/tire { Place, Tire, WorkKind }
import ../rules/tire_form { Mistake, TireForm }
import ../state
import ./size_field { SizeField }
import ./words

data Opening { replacing: Tire?, form: TireForm }

var opening: Opening? = none

pub fn add_tire() { @opening = Opening { replacing: none, form: TireForm {} } }

pub fn edit_tire(tire: Tire) {
  @opening = Opening { replacing: tire, form: TireForm.of(tire) }
}

pub fn record_work(tire: Tire) {
  form = TireForm { ..TireForm.of(tire), work: tire.work?.kind else :regrooved }
  @opening = Opening { replacing: tire, form }
}

pub view TireDialog() {
  if @opening is some(open) {
    <Editor replacing={open.replacing} first={open.form} on.close={@opening = none}/>
  }
}

view Editor(replacing: Tire?, first: TireForm, on.close) {
  var form = first
  var problem: Text? = none

  live title = if replacing is some(tire) { "Tire {tire.serial}" } else { "Add a tire" }

  fn save() {
    state.save_tire(@form.read(), replacing) catch error {
      @problem = match error {
        Mistake(mistake) => mistake.message
        Refusal(refusal) => refusal.message()
      }

      return
    }

    on.close()
  }

  fn remove(tire: Tire) {
    state.remove_tire(tire) catch refusal {
      @problem = refusal.message()
      return
    }

    toasts.show("{tire.serial} was removed from the records.")
    on.close()
  }

  // An odometer reading means nothing on another vehicle.
  fn move_to(place: Place) {
    vehicle = place.last_wheel()?.vehicle
    if vehicle != @form.place.last_wheel()?.vehicle {
      @form.odometer = state.fleet.last_odometer(vehicle else "").map(it => "{it}") else ""
    }

    @form.place = place
  }

  <dialog.AlertDialog aria-label={@title} on.close={on.close()}>
    <h2>{@title}</h2>
    <form on.submit={save()}>
      <div class="fields">
        <label>"Serial" <input class="serial" autocomplete="off" value={edit @form.serial}/></label>
        <SizeField id="record-size" text={@form.size} on.input={@form.size = value}/>
        <PlaceField first={first.place} place={@form.place} on.change={move_to(value)}/>
        <label>
          "Last measured tread (mm)" <input inputmode="decimal" value={edit @form.tread}/>
        </label>
        if @form.place is :fitted(_) {
          <label>
            "Odometer then (km)" <input inputmode="numeric" value={edit @form.odometer}/>
          </label>
        }
        <label>"Note" <input value={edit @form.note}/></label>
        <label class="starts-row">
          "Work since it was measured"
          <select value={edit @form.work}>
            <option value="">"None"</option>
            for kind in WorkKind.all { <option value={kind.name}>{kind.label}</option> }
          </select>
        </label>
        if @form.work is not none {
          <label>
            "Tread after the work (mm)"
            <input
              inputmode="decimal"
              autofocus={first.work is not none and first.work_tread.is_empty()}
              value={edit @form.work_tread}
            />
          </label>
        }
      </div>
      if @problem is some(message) { <p class="problem" role="alert">{message}</p> }
      <footer>
        if replacing is some(tire) {
          <button type="button" class="ghost danger remove" on.click={remove(tire)}>
            "Remove"
          </button>
        }
        <button type="button" on.click={on.close()}>"Cancel"</button>
        <button class="primary">"Save tire"</button>
      </footer>
    </form>
  </dialog.AlertDialog>
}

// Offers the place that the tire started in, the store, and every wheel that has no tire.
view PlaceField(first: Place, place: Place, on.change: Place) {
  live places =
    Set.of([first, :in_store] + state.fleet.free_wheels().map(wheel => Place.fitted(wheel))).keys()

  <label>
    "Position"
    <select value={@places.find(place) else 0} on.change={on.change(@places[value])}>
      for index, option in @places key index {
        <option value="{index}">{words.place(option)}</option>
      }
    </select>
  </label>
}
