// The fleet's vehicles, and the dialog for adding one.
import icons { Icon }
import unicode
import widgets/dialog
import widgets/toasts
import ../rules/finds { Find }
import ../rules/removal
import ../rules/vehicle { Axle, Name, Vehicle, max_axles }
import ../state
import ./plan { Thumbnail }

table Layout   | label: Str         | axles: Str {
  tractor      | "4×2 truck"        | "S2-D4"
  mid_lift     | "6×2 truck"        | "S2-T2-D4"
  double_drive | "6×4 truck"        | "S2-D4-D4"
  tri_axle     | "Tri-axle trailer" | "T2-T2-T2"
  tandem       | "Tandem trailer"   | "T4-T4"
}

fn Layout.axle_list(self) -> List<Axle> {
  vehicle.read_axles(@axles) else panic("the table has valid codes")
}

pub view Vehicles() {
  var is_adding = false

  <header class="screen-head">
    <h2>"Vehicles"</h2>
    <button on.click={@is_adding = true}><Icon name={icons.plus}/>"Add vehicle"</button>
  </header>
  if state.fleet.vehicles.is_empty() { <p class="empty">"No vehicles are on record yet."</p> }
  <ul class="fleet">
    for vehicle in state.fleet.vehicles.values() {
      <li>
        <Thumbnail vehicle={vehicle} statuses={Map()}/>
        <span>
          <b>{vehicle.name}</b><small>"{vehicle.kind()}, {vehicle.wheels().size} wheels"</small>
        </span>
        <button
          class="ghost icon small"
          aria-label="Remove {vehicle.name}"
          on.click={remove(vehicle.name)}
        >
          <Icon name={icons.trash_2}/>
        </button>
      </li>
    }
  </ul>
  if @is_adding { <NewVehicle on.close={@is_adding = false}/> }
}

action remove(name: Name) {
  skip if running

  finds = removal.found_elsewhere(state.audit, state.verdicts, name)
  if not finds.is_empty() { return refuse_removal(name, finds) }
  detail = "The tires that are recorded on it leave the records too, along with anything found on it in this audit."
  if await dialog.confirm(
    "Remove {name}?",
    detail: detail,
    accept: "Remove",
    is_destructive: true,
  ) {
    // Another tab may have found one of its tires while the question was open.
    state.remove_vehicle(name) catch refusal { refuse_removal(name, refusal.finds) }
  }
}

// A tie can put a tire at any of hundreds of wheels.
const most_named = 5

fn refuse_removal(name: Str, finds: [Find]) {
  var named =
    finds[..min(finds.size, most_named)].map(find => "{find.serial} at {find.wheel.label()}")
  if finds.size > most_named { named.push("and {finds.size - most_named} more") }
  toasts.show(
    "{name} can't be removed yet, since this audit may have found {named.join(", ")}. Close the audit first.",
    kind: :error,
    duration: 15s,
  )
}

view NewVehicle(on.close) {
  var name = ""
  var axles = Layout.tractor.axle_list()
  var problem: Text? = none

  fn add() {
    valid = Name.of(unicode.trim(@name)) else {
      @problem = "Give the vehicle a short name, such as its fleet number."
      return
    }

    state.add_vehicle(Vehicle { name: valid, axles: @axles }) catch refusal {
      @problem = refusal.message()
      return
    }

    on.close()
  }

  <dialog.AlertDialog aria-label="Add a vehicle" on.close={on.close()}>
    <h2>"Add a vehicle"</h2>
    <form on.submit={add()}>
      <label>"Fleet number or plate" <input autocomplete="off" value={edit @name}/></label>
      <div class="row" role="group" aria-label="Usual layouts">
        for layout in Layout.all {
          <button
            type="button"
            class="small"
            aria-pressed={@axles == layout.axle_list()}
            on.click={@axles = layout.axle_list()}
          >
            {layout.label}
          </button>
        }
      </div>
      <AxleFields axles={edit @axles}/>
      if @problem is some(message) { <p class="problem" role="alert">{message}</p> }
      <footer>
        <button type="button" on.click={on.close()}>"Cancel"</button>
        <button class="primary">"Save vehicle"</button>
      </footer>
    </form>
  </dialog.AlertDialog>
}

view AxleFields(edit axles: List<Axle>) {
  <div class="axles">
    <div class="stack">
      for index in 0..@axles.size {
        <select aria-label="Axle {index + 1}" value={edit @axles[index]}>
          for axle in Axle.all { <option value={axle.name}>{axle.label}</option> }
        </select>
      }
      <div class="row">
        <button
          type="button"
          class="small ghost"
          disabled={@axles.size == max_axles}
          on.click={@axles.push(:free_single)}
        >
          "Add axle"
        </button>
        <button
          type="button"
          class="small ghost"
          disabled={@axles.size == 1}
          on.click={_ = @axles.pop()}
        >
          "Remove last axle"
        </button>
      </div>
    </div>
    <Thumbnail vehicle={Vehicle { name: "New", axles: @axles }} statuses={Map()}/>
  </div>
}
